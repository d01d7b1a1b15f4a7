#!/usr/bin/env python3
"""Gives the built program, $PROGRAM, each kind of place to save to, with an editor that prints.

- The place that -o names has to get the snapshot and nothing else. If the editor or the report
  would write there too, it has to be refused before the editor opens.
- A pipe or a huge file at -o has to be left alone if it changes during the edit.
- A path has to be refused at once just when the system couldn't write a file there.
- A snapshot that can't be saved in place still has to open.
"""
import itertools
import os
import subprocess
from pathlib import Path

import harness

RING = harness.new_ring(2)
EDITOR = "touch opened; echo screen; echo warning >&2; true"


def run(arguments, setup="", meanwhile="true"):
    """Runs `setup` and the program by a shell in a new folder, and returns the exit code.

    The editor runs `meanwhile`.
    """
    harness.enter_new_folder(RING)
    command = ["bash", "-o", "pipefail", "-c", f'{setup}\n"$PROGRAM" ring.bin {arguments}']
    return harness.run(command, f"{meanwhile}; {EDITOR}", timeout=30).returncode


for arguments in [
    "-o got",
    "-o got > report 2>&1",
    "-o got > /dev/null 2>&1",
    "-o /dev/fd/3 3>&1 >&2 | cat > got",
]:
    assert run(arguments) == 0, arguments
    assert Path("got").read_bytes() == RING, arguments

for arguments in [
    "-o /dev/stdout > got",
    "-o /dev/stdout | cat > got",
    "-o /dev/fd/1 | cat > got",
    "-o /proc/self/fd/1 | cat > got",
    "-o /dev/fd/3 3>&1 | cat > got",
    "-o got > got",
    "-o /dev/stderr 2> got",
    "-o /dev/stderr 2>&1 > report | cat > got",
    "-o got 2> got",
]:
    assert run(arguments) == 2, arguments
    assert not Path("opened").exists() and RING not in Path("got").read_bytes(), arguments

# Nothing can be mixed up in a place that keeps nothing.
assert run("-o /dev/null > /dev/null 2>&1") == 0

# With nowhere to print, the report is lost, and the snapshot is still saved.
assert run("-o got >&- 2>&-") == 101
assert Path("got").read_bytes() == RING

# A regular file that takes a pipe's place is left alone, and so is a pipe that takes a file's.
assert run("-o got", "mkfifo got", "rm got; echo new > got") == 3
assert Path("got").read_text() == "new\n"
assert run("-o got", "echo old > got", "rm got; mkfifo got") == 3
assert Path("got").is_fifo()

# A file that's far too large to hold in memory is still replaced, but not if it has changed.
HUGE = "truncate -s 100G got; touch -t 200101010000 got"
assert run("-o got", HUGE) == 0 and Path("got").read_bytes() == RING
for setup, meanwhile in [
    (HUGE, "sleep 0.1; echo new 1<> got; touch -t 200101010000 got"),
    ("echo old > got", HUGE),
]:
    assert run("-o got", setup, meanwhile) == 3, meanwhile
    assert Path("got").stat().st_size == 100 << 30
    Path("got").unlink()

# Each path that's made of these names is refused at once if the system can't write a file
# there, and is saved otherwise. The links lead to a folder, to a file, and to new names.
TREE = """
    mkdir -p a/b/c/dir; cd a/b/c; mv ../../../ring.bin .; touch file dir/file
    ln -s dir to-dir; ln -s file to-file; ln -s dir/new to-new; ln -s nope/new to-nope
    ln -s file/new to-below-file; ln -s to-nope to-link; ln -s nope/ to-slash
"""
LINKS = ["to-dir", "to-file", "to-new", "to-nope", "to-below-file", "to-link", "to-slash"]
NAMES = ["dir", "file", "new", ".", ".."]
for path in [
    *LINKS,
    *NAMES,
    *map("/".join, itertools.product(LINKS + NAMES, NAMES + [""])),
    *map("/".join, itertools.product(NAMES[:3], ["..", "new"], NAMES[:3])),
]:
    code = run(f"-o {path} > ../out 2> ../err", TREE + "find . > ../before")
    os.chdir("a/b/c")
    if code == 0:
        assert Path(path).read_bytes() == RING, path
    else:
        errors = Path("../err").read_text()
        assert code == 2 and path in errors and errors.count("\n") == 1, (path, code, errors)
        assert subprocess.check_output(["find", "."]) == Path("../before").read_bytes(), path
        assert Path("../out").read_text() == "", path
        assert subprocess.run(["sh", "-c", f"echo > {path}"], capture_output=True).returncode, path

# A snapshot that can't be saved in place still opens.
assert run("", "chmod 444 ring.bin") == 0 and Path("opened").exists()
assert run("", "mv ring.bin from; mkfifo ring.bin; cat from > ring.bin &") == 0
assert Path("opened").exists()
