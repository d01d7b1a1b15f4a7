#!/usr/bin/env python3
"""Runs the largest ring that a snapshot can hold through the built program, $PROGRAM."""
import os
import random
import struct
import subprocess
from pathlib import Path

SIZE = 65535
AVAIL = 0x80


def snapshot(contradictions):
    """Both sides are at 40000 with their counters at 1, and all else that's free is random."""
    rng = random.Random(1)
    parts = [struct.pack("<HBBHH", SIZE, 1, 1, 40000, 40000)]
    for index in range(SIZE):
        avail = (index < 40000) != (index in contradictions)
        flags = rng.getrandbits(16) & ~AVAIL | (AVAIL if avail else 0)
        fields = rng.getrandbits(64), rng.getrandbits(32), rng.randrange(SIZE), flags
        parts.append(struct.pack("<QIHH", *fields))
    return b"".join(parts)


def run(contents, editor):
    Path("ring.bin").write_bytes(contents)
    return subprocess.run(
        [os.environ["PROGRAM"], "ring.bin", "-o", "out.bin"],
        env={**os.environ, "VISUAL": editor, "TMPDIR": os.getcwd()},
        capture_output=True,
        text=True,
        timeout=60,
    )


for contradictions, code, report in [
    (set(), 0, "No descriptor"),
    ({39999}, 1, "Descriptor 39999 "),
    ({0, 65534}, 1, "Descriptor 65534 "),
]:
    original = snapshot(contradictions)
    result = run(original, "true")
    assert result.returncode == code and result.stdout.startswith(report), result
    assert Path("out.bin").read_bytes() == original

# An error on every descriptor's line.
result = run(snapshot(set()), "sed -i 's/ len / length /'")
assert result.returncode == 3, result.returncode
assert result.stderr.count("expected `desc") == SIZE

result = run(snapshot(set()) + b"\0", "true")
assert result.returncode == 2, result

# A new ring is shown as all empty.
new = struct.pack("<HBBHH", SIZE, 1, 1, 0, 0) + bytes(16 * SIZE)
result = run(new, """sh -c 'cp "$0" shown.txt'""")
assert result.returncode == 0 and Path("out.bin").read_bytes() == new, result
shown = Path("shown.txt").read_text().splitlines()
assert shown[-SIZE:] == [f"desc {index} empty" for index in range(SIZE)]

# It saves the same bytes if every other line is spelled out.
Path("out.bin").unlink()
result = run(new, "sed -i '/^desc .*[02468] /s/empty/addr 0 len 0 id 0 flags/'")
assert result.returncode == 0 and Path("out.bin").read_bytes() == new, result
