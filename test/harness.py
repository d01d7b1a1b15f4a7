"""Packs snapshots and starts the built program, $PROGRAM, for the scripts in this folder."""
import os
import struct
import subprocess
import tempfile
from pathlib import Path

PROGRAM = os.environ["PROGRAM"]
TOP = os.getcwd()
LARGEST_SIZE = 65535
NEXT, WRITE, INDIRECT, AVAIL, USED = 1, 2, 4, 0x80, 0x8000


def pack(descriptors, driver=(1, 0), device=(1, 0)):
    """A descriptor is (address, length, id, flags), and a side is (wrap counter, next index)."""
    header = struct.pack("<HBBHH", len(descriptors), driver[0], device[0], driver[1], device[1])
    return header + b"".join(struct.pack("<QIHH", *fields) for fields in descriptors)


def new_ring(size):
    return pack([(0, 0, 0, 0)] * size)


def enter_new_folder(snapshot):
    """The folder has only ring.bin, which holds `snapshot`."""
    os.chdir(tempfile.mkdtemp(dir=TOP))
    Path("ring.bin").write_bytes(snapshot)


def start(command, editor=None, temp_folder=".", **how):
    """`command` is the program, or a shell that runs it. Without `editor`, none is set."""
    settings = {"PATH": os.environ["PATH"], "PROGRAM": PROGRAM}
    settings["TMPDIR"] = os.path.abspath(temp_folder)
    if editor:
        settings["VISUAL"] = editor
    return subprocess.Popen(command, env=settings, text=True, **how)


def run(command, editor=None, temp_folder=".", timeout=60):
    """Like `start`, but waits, and returns the exit code and what was printed."""
    pipes = {"stdout": subprocess.PIPE, "stderr": subprocess.PIPE}
    with start(command, editor, temp_folder, **pipes) as child:
        try:
            stdout, stderr = child.communicate(timeout=timeout)
        finally:
            child.kill()
    return subprocess.CompletedProcess(command, child.returncode, stdout, stderr)
