#!/usr/bin/env python3
"""Gives the built program, $PROGRAM, each kind of place for -o, with an editor that prints.

The place has to get the snapshot and nothing else. If the editor or the report would write there
too, it has to be refused before the editor opens.
"""
import os
import struct
import subprocess
import tempfile
from pathlib import Path

RING = struct.pack("<HBBHH", 2, 1, 1, 0, 0) + bytes(32)
EDITOR = "touch opened; echo screen; echo warning >&2; true"
TOP = os.getcwd()


def run(arguments, setup="", meanwhile="true"):
    """Runs `setup` and the program by a shell in a new folder, and returns the exit code.

    The editor runs `meanwhile`.
    """
    os.chdir(tempfile.mkdtemp(dir=TOP))
    Path("ring.bin").write_bytes(RING)
    return subprocess.run(
        ["bash", "-o", "pipefail", "-c", f'{setup}\n"$PROGRAM" ring.bin {arguments}'],
        env={**os.environ, "VISUAL": f"{meanwhile}; {EDITOR}", "TMPDIR": os.getcwd()},
        capture_output=True,
        timeout=30,
    ).returncode


for arguments in [
    "-o got",
    "-o got > report 2>&1",
    "-o got > /dev/null 2>&1",
    "-o /dev/fd/3 3>&1 >&2 | cat > got",
]:
    assert run(arguments) == 0, arguments
    assert Path("got").read_bytes() == RING, arguments

for arguments in [
    "-o /dev/stdout > got",
    "-o /dev/stdout | cat > got",
    "-o /dev/fd/1 | cat > got",
    "-o /proc/self/fd/1 | cat > got",
    "-o /dev/fd/3 3>&1 | cat > got",
    "-o got > got",
    "-o /dev/stderr 2> got",
    "-o /dev/stderr 2>&1 > report | cat > got",
    "-o got 2> got",
]:
    assert run(arguments) == 2, arguments
    assert not Path("opened").exists() and RING not in Path("got").read_bytes(), arguments

# Nothing can be mixed up in a place that keeps nothing.
assert run("-o /dev/null > /dev/null 2>&1") == 0

# With nowhere to print, the report is lost, and the snapshot is still saved.
assert run("-o got >&- 2>&-") == 101
assert Path("got").read_bytes() == RING

# A regular file that takes a pipe's place is left alone, and so is a pipe that takes a file's.
assert run("-o got", "mkfifo got", "rm got; echo new > got") == 3
assert Path("got").read_text() == "new\n"
assert run("-o got", "echo old > got", "rm got; mkfifo got") == 3
assert Path("got").is_fifo()

# A file that's far too large to hold in memory is still replaced, but not if it has changed.
HUGE = "truncate -s 100G got; touch -t 200101010000 got"
assert run("-o got", HUGE) == 0 and Path("got").read_bytes() == RING
for setup, meanwhile in [
    (HUGE, "sleep 0.1; echo new 1<> got; touch -t 200101010000 got"),
    ("echo old > got", HUGE),
]:
    assert run("-o got", setup, meanwhile) == 3, meanwhile
    assert Path("got").stat().st_size == 100 << 30
    Path("got").unlink()
