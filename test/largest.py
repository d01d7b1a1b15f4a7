#!/usr/bin/env python3
"""Runs the largest ring that a snapshot can hold through the built program, $PROGRAM."""
import random
from pathlib import Path

import harness
from harness import AVAIL, LARGEST_SIZE as SIZE, PROGRAM


def snapshot(contradictions):
    """Both sides are at 40000 with their counters at 1, and all else that's free is random."""
    rng = random.Random(1)
    descriptors = []
    for index in range(SIZE):
        avail = (index < 40000) != (index in contradictions)
        flags = rng.getrandbits(16) & ~AVAIL | (AVAIL if avail else 0)
        descriptors.append((rng.getrandbits(64), rng.getrandbits(32), rng.randrange(SIZE), flags))
    return harness.pack(descriptors, driver=(1, 40000), device=(1, 40000))


def edit(contents, editor):
    Path("ring.bin").write_bytes(contents)
    return harness.run([PROGRAM, "ring.bin", "-o", "out.bin"], editor)


for contradictions, code, report in [
    (set(), 0, "No descriptor"),
    ({39999}, 1, "Descriptor 39999 "),
    ({0, 65534}, 1, "Descriptor 65534 "),
]:
    original = snapshot(contradictions)
    result = edit(original, "true")
    assert result.returncode == code and result.stdout.startswith(report), result
    assert Path("out.bin").read_bytes() == original

# An error on every descriptor's line.
result = edit(snapshot(set()), "sed -i 's/ len / length /'")
assert result.returncode == 3, result.returncode
assert result.stderr.count("expected `desc") == SIZE

result = edit(snapshot(set()) + b"\0", "true")
assert result.returncode == 2, result

# A new ring is shown as all empty.
new = harness.new_ring(SIZE)
result = edit(new, """sh -c 'cp "$0" shown.txt'""")
assert result.returncode == 0 and Path("out.bin").read_bytes() == new, result
shown = Path("shown.txt").read_text().splitlines()
assert shown[-SIZE:] == [f"desc {index} empty" for index in range(SIZE)]

# It saves the same bytes if every other line is spelled out.
Path("out.bin").unlink()
result = edit(new, "sed -i '/^desc .*[02468] /s/empty/addr 0 len 0 id 0 flags/'")
assert result.returncode == 0 and Path("out.bin").read_bytes() == new, result
