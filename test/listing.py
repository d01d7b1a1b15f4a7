#!/usr/bin/env python3
"""Lists the largest ring, chained in several ways, with the built program, $PROGRAM.

Each listing is compared with a plain model's, for the snapshot and for its text.
"""
import random
import resource
from pathlib import Path

import harness
from harness import AVAIL, INDIRECT, LARGEST_SIZE as SIZE, NEXT, PROGRAM, USED, WRITE

START = 40000  # Both sides are here, a lap apart, so the whole ring is pending.
ORDER = [*range(START, SIZE), *range(START)]
LONGEST = 0xFFFFFFFF
UNCHANGED = "ringedit: the text wasn't changed. If your editor is still open, make its command wait.\n"


def snapshot(descriptors):
    """`descriptors` has each one's length, id and flags, without avail and used."""
    offered = [
        (0, length, number, flags | (USED if index < START else AVAIL))
        for index, (length, number, flags) in enumerate(descriptors)
    ]
    return harness.pack(offered, driver=(0, START), device=(1, START))


def model(descriptors):
    """Returns the exit code and the lines of the listing with --in-order."""
    chains = [[]]
    for index in ORDER:
        chains[-1].append(index)
        if not descriptors[index][2] & NEXT:
            chains.append([])

    lines, faults, oldest = [], [], {}
    for chain in filter(None, chains):
        sums = {}
        for index in chain:
            length, number, flags = descriptors[index]
            sort = "indirect" if flags & INDIRECT else "writable" if flags & WRITE else "readable"
            if sort == "readable" and "writable" in sums:
                faults.append(f"Descriptor {index} is readable but follows a writable one.")
            if sort == "indirect" and (flags & NEXT or len(chain) > 1):
                faults.append(f"Descriptor {index} is indirect but is part of a chain.")
            if sort == "indirect" and (length == 0 or length % 16):
                faults.append(
                    f"Descriptor {index} is indirect but its length isn't a positive multiple of 16."
                )
            sums[sort] = sums.get(sort, 0) + length

        last = chain[-1]
        _, number, flags = descriptors[last]
        if flags & NEXT:
            number = "?"
            faults.append(f"Descriptor {last} has next but is the last one offered.")
        elif oldest.setdefault(number, last) != last:
            faults.append(
                f"Descriptor {last} repeats buffer id {number} of descriptor {oldest[number]}."
            )

        totals = (f"{sort} {sums.get(sort, 0)}" for sort in ["readable", "writable", "indirect"])
        lines.append(f"buffer {number} desc {chain[0]} to {last} {' '.join(totals)}")

    lines.append(f"pending buffers {len(lines)} descriptors {SIZE} of {SIZE}")
    lines.append("No descriptor contradicts the driver's wrap counter.")
    return int(bool(faults)), lines + faults


def run(*arguments, **settings):
    """Returns the exit code and the lines that were printed."""
    before = resource.getrusage(resource.RUSAGE_CHILDREN).ru_utime
    result = harness.run([PROGRAM, "--in-order", *arguments], **settings)
    assert result.stderr == ("" if "--buffers" in arguments else UNCHANGED), result.stderr

    # This is processor time, so a busy machine doesn't fail the test.
    seconds = resource.getrusage(resource.RUSAGE_CHILDREN).ru_utime - before
    assert seconds < 1.5, (arguments, seconds)
    return result.returncode, result.stdout.splitlines()


def files():
    return {path: (path.read_bytes(), path.stat().st_mtime_ns) for path in Path().iterdir()}


rng = random.Random(1)
for name, descriptor_at in {
    "single descriptors": lambda index: (LONGEST, index, 0),
    "one id": lambda index: (1, 7, INDIRECT),
    "one chain": lambda index: (LONGEST, 0, 0 if index == ORDER[-1] else NEXT),
    "one writable first": lambda index: (LONGEST, 0, NEXT | (WRITE if index == START else 0)),
    "one indirect chain": lambda index: (LONGEST, 0, NEXT | INDIRECT),
    "random": lambda index: (8 * rng.randrange(5), rng.randrange(SIZE), rng.randrange(8)),
}.items():
    descriptors = [descriptor_at(index) for index in range(SIZE)]
    code, lines = model(descriptors)
    Path("ring.bin").write_bytes(snapshot(descriptors))

    # This editor only keeps a copy of the text. The edit's report stops at the first fault.
    report = [line for line in lines if line[0].isupper()][:2]
    editor = """sh -c 'cp "$0" ring.txt'"""
    assert run("ring.bin", editor=editor) == (code, report), name

    # A listing needs no editor and no temporary folder.
    before = files()
    assert run("--buffers", "ring.bin", temp_folder="missing") == (code, lines), name
    assert run("--buffers", "--text", "ring.txt", temp_folder="missing") == (code, lines), name
    assert files() == before, name
