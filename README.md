# ringedit

Opens a snapshot of a virtio packed descriptor ring as text in your editor. When you quit, it saves
the snapshot again and names the first descriptor whose avail and used bits contradict the driver's
wrap counter.

    stet build -o tmp/ringedit

    # A new ring of two descriptors, to try it on.
    { printf '\2\0\1\1\0\0\0\0'; head -c 32 /dev/zero; } > ring.bin

    tmp/ringedit ring.bin               # edits it in place, in $VISUAL or $EDITOR
    tmp/ringedit ring.bin -o tried.bin  # leaves ring.bin as it is
    VISUAL=true tmp/ringedit ring.bin   # only checks it

Here the driver's next index has been moved to 1, and descriptor 0 has been given some flags:

    size 2
    driver wrap 1 next 1
    device wrap 1 next 0
    desc 0 addr 0x0000000000000000 len 0 id 0 flags write avail used
    desc 1 addr 0x0000000000000000 len 0 id 0 flags

Saving that prints:

    Descriptor 0 contradicts the driver's wrap counter, 1: it has avail=1 used=1.
    It's below the driver's next index, so it's from this lap and needs avail=1.
    The device hasn't reached it, so it needs used=0.

The editor's command has to wait until you've finished, as `code --wait` does. It shares the
program's input and output, so don't redirect those if it runs in the terminal.

If the text can't be read, the editor opens again with each error marked by `#!`. Quit without a
change to give up, or delete all the text to cancel. If you give up, the editor or the save fails,
or the run gets a hangup or a termination signal, your text is kept in a file, whose name is printed.

| Exit code | Meaning |
|-|-|
| 0 | The ring is consistent. |
| 1 | A descriptor is named, or the device's position is impossible. The snapshot is still saved. |
| 2 | The command line is wrong, or the snapshot is unreadable or invalid. |
| 3 | The edit was canceled, or couldn't be finished or saved. |
| 101 | In place of 0, if the report couldn't be written, as on a full disk. |

After a hangup or a termination signal, the run ends by that signal, once your text has been kept.
While the editor is open, Ctrl-C goes to the editor.

## What counts as a contradiction
- Below the driver's next index, avail must equal the driver's wrap counter. From that index on, the
  descriptors are from the previous lap, so avail must be the opposite.
- From the device's next index up to the driver's, the descriptors are waiting for the device, so
  used must differ from avail. Elsewhere it may be either, since a device skips the rest of a chain.
- If the device is ahead of the driver, the report says so, and no used bit is checked.

The search starts at the driver's next index, and wraps around the ring.

## The snapshot
Every number is little-endian. An 8-byte header is followed by one descriptor for each slot.

| Part | Fields |
|-|-|
| Header | u16 ring size, u8 driver wrap counter, u8 device wrap counter, u16 driver next index, u16 device next index |
| Descriptor | u64 address, u32 length, u16 buffer id, u16 flags |

## What's proved, and what's only tested
Proved, for every input:
- **The snapshot.** It's accepted exactly when it has the layout above, its counters are 0 or 1, and
  every index and buffer id is below the ring size. A ring that's read from text is in range too.
- **An unchanged text.** The editor first gets a text that describes the snapshot that was read.
  Removing error marks from that text, reading it and encoding it gives the original bytes. So does
  any other text that describes the same ring.
- **A changed text.** It's accepted exactly when, apart from comments, blank lines and byte order
  marks, it gives a ring's size, driver, device and descriptors in order, and nothing else. The ring
  that comes back has just the numbers and flags that are written there, and the flags' names stand
  for virtio's bits. Removing the error marks changes none of this. A refusal has at least one
  error.
- **What's saved.** The bytes that go to be saved, and the ring that's checked, are those of the
  text that the editor last returned. So a text that can't be read is never saved. Without `-o`, an
  unchanged snapshot isn't written. The exit code is 0 or 1 only after the save has reported success
  and the ring has been checked.
- **The check.** It finds a descriptor exactly when there's a contradiction, and it finds the first.
- **The report.** The index, wrap counter, bits, lap and pending state that it prints are that
  descriptor's. If you set the bits as it says, any descriptor that's named next is a later one. Of
  the codes 0 and 1, it's 0 exactly when nothing contradicts and the device's position is possible.
- **The rule.** A new ring passes the check, and still does after any correct step by the driver or
  the device. A step writes or skips one descriptor and moves the index past it, so a capture that's
  taken between the two, or partway through a chain, may be blamed. In a ring that passes, the
  device's next descriptor looks available to it exactly when the driver has offered it.
- **Keeping your text.** When the program saves a copy of it, it does so before it prints any of its
  messages, so output that's stalled can't hold that up.
- **Crashes.** No snapshot or text can crash the decoder, the text reader, the adding and removing
  of error marks, or the check, short of running out of memory.

The proofs start at what the library returns from the file and from the editor, and stop at the
bytes that are handed on to be saved. These are only tested:
- that the right file gets those bytes and nothing else, even through links and pipes, and that a
  crash, a failing disk or a second run doesn't damage it;
- that an unchanged snapshot isn't rewritten when `-o` names the snapshot itself;
- that a refused text is reopened with your lines intact, and which errors are marked where;
- that your text is kept after a failure, a signal or a closed pipe, and only you can read it;
- the warning that the device is ahead, the other messages, and the other exit codes.

Your text isn't kept after `kill -9`, a power cut, or an unusual signal such as SIGUSR1. If the
editor was open, its own file may then be left in the temporary folder.
