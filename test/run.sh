#!/bin/sh
# Tests the output and exit codes of the built program, $PROGRAM. It runs in an empty folder.
set -eu

# Runs a command, saves what it prints in the files out and err, and checks its exit code.
expect_exit() {
  expected_code=$1
  shift
  code=0
  "$@" > out 2> err || code=$?
  if [ "$code" != "$expected_code" ]; then
    echo "$*: expected exit code $expected_code, but got $code: $(cat err)"
    exit 1
  fi
}

expect_text() {
  grep -qF -- "$2" "$1" || { echo "expected '$2' in $1, but got: $(cat "$1")"; exit 1; }
}

mkdir temp
export TMPDIR="$PWD/temp"
unset VISUAL
umask 0  # The kept text has to be private whatever this is.

# A new ring of two descriptors.
{ printf '\2\0\1\1\0\0\0\0'; head -c 32 /dev/zero; } > ring.bin
cp ring.bin original.bin

expect_exit 0 env EDITOR=true "$PROGRAM" ring.bin -o same.bin
cmp original.bin same.bin

# An unchanged snapshot isn't rewritten, even if -o names it by a link.
ln -s ring.bin link.bin
touch -t 200101010000 ring.bin
before=$(ls -il ring.bin)
expect_exit 0 env EDITOR=true "$PROGRAM" ring.bin
expect_exit 0 env EDITOR=true "$PROGRAM" ring.bin -o link.bin
test "$(ls -il ring.bin)" = "$before"

# This editor misspells a flag, and corrects it when it's shown the error.
cat > editor.sh <<'END'
change='/^desc 1/s/empty/addr 0 len 0 id 0 flags avial/'
if grep -q '^#! Error.*`avial`' "$1"; then change='s/avial/avail/'; fi
sed "$change" "$1" > edited.txt && cp edited.txt "$1"
END
expect_exit 1 env EDITOR="sh editor.sh" "$PROGRAM" ring.bin
expect_text out 'Descriptor 1 contradicts'
{ head -c 38 original.bin; printf '\200\0'; } | cmp - ring.bin
test -z "$(ls -A temp)"

# This one never corrects its mistake, so the text is kept and the snapshot isn't touched.
echo 'size 0' > bad.txt
cp original.bin ring.bin
expect_exit 3 env EDITOR="cp bad.txt" "$PROGRAM" ring.bin
cmp original.bin ring.bin
cmp bad.txt temp/ringedit-*.txt
ls -l temp/ringedit-*.txt > listing
expect_text listing '-rw-------'

# A snapshot from a pipe can't be read twice, and doesn't count as changed. Nor does a file that
# standard input comes from. A file that gives way to a pipe does.
cat ring.bin | expect_exit 0 env EDITOR="sed -i 1d" "$PROGRAM" /dev/stdin
test ! -s err
expect_exit 0 env EDITOR="sed -i 1d" "$PROGRAM" /dev/stdin < ring.bin
test ! -s err
cp ring.bin 'my ring'
expect_exit 0 env EDITOR="rm 'my ring'; mkfifo 'my ring'; true" "$PROGRAM" 'my ring'
expect_text err 'ringedit: my ring changed while you edited'

# The editor and the report write to standard output, so a snapshot can't go there.
expect_exit 2 env EDITOR=true "$PROGRAM" ring.bin -o /dev/stdout
test ! -s out

expect_exit 2 "$PROGRAM" missing
expect_text err 'no such file or folder'

expect_exit 0 "$PROGRAM" --help
expect_text out usage
