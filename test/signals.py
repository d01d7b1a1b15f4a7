#!/usr/bin/env python3
"""Interrupts the built program, $PROGRAM, and looks for the user's changes afterward."""
import fcntl
import os
import pty
import signal
import subprocess
import termios
import time
from pathlib import Path

import harness
from harness import PROGRAM, TOP

# A new ring that's more than a pipe can hold.
ORIGINAL = harness.new_ring(8192)

# Pieces of an editor, which is a shell script.
CHANGE = """sed -i '/^desc/s/empty/addr 0 len 77 id 0 flags/' "$1"\n"""
SPOIL_ONCE = """grep -q sise "$1" || exec sed -i 's/^size/sise/' "$1"\n"""
STAY_OPEN = "touch ready; exec sleep 60\n"


def start(editor, *options, **how):
    """Starts the program in a new folder, and in a process group of its own."""
    harness.enter_new_folder(ORIGINAL)
    os.mkdir("temp")
    Path("editor.sh").write_text(editor)
    return harness.start(
        [PROGRAM, "ring.bin", *options],
        editor="exec sh editor.sh",
        temp_folder="temp",
        start_new_session=True,
        **{"stderr": subprocess.PIPE, **how},
    )


def wait_until_ready():
    deadline = time.monotonic() + 30
    while not Path("ready").exists():
        assert time.monotonic() < deadline, "the editor didn't start"
        time.sleep(0.01)


def ended_by(number, program):
    """Returns what the program printed to standard error."""
    _, errors = program.communicate(timeout=30)
    assert program.returncode == -number, (program.returncode, errors)
    assert Path("ring.bin").read_bytes() == ORIGINAL
    return errors


def only_kept_file():
    [kept] = Path("temp").iterdir()
    assert "len 77" in kept.read_text()
    return kept.absolute()


# Under nohup or in the background, the program would inherit these as ignored.
signal.signal(signal.SIGHUP, signal.SIG_DFL)
signal.signal(signal.SIGINT, signal.SIG_DFL)

for number in signal.SIGHUP, signal.SIGTERM:
    # The signal goes to the program alone, or to the editor too.
    for send in os.kill, os.killpg:
        # The change is in the open editor's file, or was made before the editor was reopened.
        for editor in CHANGE + STAY_OPEN, CHANGE + SPOIL_ONCE + STAY_OPEN:
            program = start(editor)
            wait_until_ready()
            send(program.pid, number)
            errors = ended_by(number, program)
            assert errors.endswith(f"your text is in {only_kept_file()}\n"), errors

        program = start(STAY_OPEN)
        wait_until_ready()
        send(program.pid, number)
        assert ended_by(number, program).startswith("ringedit: nothing was saved: ")
        assert not os.listdir("temp")

# The run is suspended while it waits for its editor to close, for longer than any grace period.
program = start(CHANGE + SPOIL_ONCE + "trap '' HUP\n" + STAY_OPEN)
wait_until_ready()
program.terminate()
time.sleep(0.3)
program.send_signal(signal.SIGSTOP)
time.sleep(11)
program.send_signal(signal.SIGCONT)
errors = ended_by(signal.SIGTERM, program)
assert errors.endswith(f"your text is in {only_kept_file()}\n"), errors
assert only_kept_file().stat().st_mode & 0o777 == 0o600

# The terminal's window is closed, so that nothing can be printed any more.
window, terminal = pty.openpty()
program = start(
    CHANGE + SPOIL_ONCE + STAY_OPEN,
    stdin=terminal,
    stdout=terminal,
    stderr=terminal,
    preexec_fn=lambda: fcntl.ioctl(0, termios.TIOCSCTTY, 0),
)
wait_until_ready()
os.close(window)
ended_by(signal.SIGHUP, program)
only_kept_file()

# A signal that was ignored from the start, as under nohup, doesn't stop the edit.
for number in signal.SIGHUP, signal.SIGTERM:
    program = start(
        f"kill -{int(number)} $PPID; sleep 0.2\n" + CHANGE,
        stdout=subprocess.DEVNULL,
        preexec_fn=lambda: signal.signal(number, signal.SIG_IGN),
    )
    assert program.wait(timeout=30) == 0

# Ctrl-C belongs to the editor while that's open, and the edit goes on.
program = start("trap '' INT; kill -INT 0\n" + CHANGE, stdout=subprocess.DEVNULL)
assert program.wait(timeout=30) == 0
assert Path("ring.bin").read_bytes()[16] == 77

# A signal stops a save that's waiting for a pipe to get a reader.
os.mkfifo(f"{TOP}/pipe")
program = start(CHANGE + "touch ready", "-o", f"{TOP}/pipe", stdout=subprocess.DEVNULL)
wait_until_ready()
while os.listdir("temp"):
    time.sleep(0.01)
program.terminate()
assert ended_by(signal.SIGTERM, program).endswith(f"your text is in {only_kept_file()}\n")

# So does Ctrl-C, here while the reader takes nothing.
program = start(CHANGE, "-o", f"{TOP}/pipe", stdout=subprocess.DEVNULL)
with open(f"{TOP}/pipe", "rb"):
    program.send_signal(signal.SIGINT)
    assert ended_by(signal.SIGINT, program).endswith(f"your text is in {only_kept_file()}\n")

# Nobody reads the verdict that follows a failed save, as after `| head`.
reader, writer = os.pipe()
os.close(reader)
program = start(CHANGE + "mkdir out.bin", "-o", "out.bin", stdout=writer)
program.communicate(timeout=30)
only_kept_file()

# Nor does anybody read the errors that the user gave up on.
program = start(CHANGE + SPOIL_ONCE, stderr=writer)
program.wait(timeout=30)
only_kept_file()

# The errors that the user gave up on are more than a pipe holds, and its reader has paused, as
# `2>&1 | less` does. The first byte shows that the program is printing them.
program = start(CHANGE + """sed -i 's/flags$/flags avial/' "$1"\n""")
os.read(program.stderr.fileno(), 1)
program.terminate()
assert program.wait(timeout=30) == -signal.SIGTERM
only_kept_file()

# That pipe is already full when a signal closes the editor. The run still ends.
reader, writer = os.pipe()
os.write(writer, bytes(fcntl.fcntl(writer, fcntl.F_GETPIPE_SZ)))
program = start(CHANGE + SPOIL_ONCE + STAY_OPEN, stderr=writer)
wait_until_ready()
program.terminate()
assert program.wait(timeout=30) == -signal.SIGTERM
only_kept_file()
