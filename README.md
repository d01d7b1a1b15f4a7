# ringedit

ringedit helps you debug a virtio driver from a snapshot of its packed descriptor ring. It opens the
snapshot as text in your editor, so that you can try a change by hand, such as flipping a flag or
moving an index. When you quit, it saves the snapshot and checks the ring. Its report names the
first descriptor whose avail and used bits contradict the driver's wrap counter, and the first fault
in a buffer that waits for the device. It can also list those buffers.

    ringedit SNAPSHOT             # edits the snapshot in place
    ringedit SNAPSHOT -o FILE     # saves to FILE, and leaves the snapshot as it is
    ringedit --buffers SNAPSHOT   # lists the pending buffers, and every fault

## An example
Build the program, and make a new ring of two descriptors to try it on.

    $ stet build -o tmp/ringedit
    $ cd tmp
    $ { printf '\2\0\1\1\0\0\0\0'; head -c 32 /dev/zero; } > ring.bin

Run `./ringedit ring.bin`, and your editor opens with some instructions and then this text:

    size 2
    driver wrap 1 next 0
    device wrap 1 next 0
    desc 0 empty
    desc 1 empty

Offer the device a buffer, by moving the driver's next index to 1 and filling in descriptor 0. Make
a driver's mistake too, and set `used`. Here `sed` stands in for your editor, and changes those two
lines. The report names the mistake, and the ring is saved all the same.

    $ cat > offer.sed <<'END'
    s/^driver .*/driver wrap 1 next 1/
    s/^desc 0 .*/desc 0 addr 0x1000 len 1514 id 0 flags write avail used/
    END
    $ VISUAL='sed -i -f offer.sed' ./ringedit ring.bin
    Descriptor 0 contradicts the driver's wrap counter, 1: it has avail=1 used=1.
    It's below the driver's next index, so it's from this lap and needs avail=1.
    The device hasn't reached it, so it needs used=0.

Take `used` out again, and save the result in another file. Its listing shows the buffer that you
offered.

    $ VISUAL="sed -i '/^desc 0/s/ used//'" ./ringedit ring.bin -o mended.bin
    No descriptor contradicts the driver's wrap counter.
    $ ./ringedit --buffers mended.bin
    buffer 0 desc 0 to 0 readable 0 writable 1514 indirect 0
    pending buffers 1 descriptors 1 of 2
    No descriptor contradicts the driver's wrap counter.

To get only the report, use an editor that does nothing. The first line is a warning on standard
error, which you can ignore here.

    $ VISUAL=true ./ringedit mended.bin
    ringedit: the text wasn't changed. If your editor is still open, make its command wait.
    No descriptor contradicts the driver's wrap counter.

## Editing
Set VISUAL or EDITOR to your editor's command, since there's no default. The command has to wait
until you've finished, as `code --wait` does. If the text comes back untouched, you get the warning
above. The editor shares the program's input and output, so don't redirect those if it runs in the
terminal.

The text gives the size, the driver, the device and the descriptors from 0, in that order. To resize
the ring, change the size and add or delete descriptors to match. Numbers are decimal, or
hexadecimal after `0x`. Names are in lower case, and `#` starts a comment. The flags are `next`,
`write`, `indirect`, `avail` and `used`. Bits that virtio doesn't define are kept, and go by number,
as in `bit3`.

`desc N empty` is short for `desc N addr 0 len 0 id 0 flags`, and a descriptor that's all zeros is
shown that way. Any other is shown in full, even if it has no flags, so that nothing in it is lost.
You can write either form. `empty` isn't a flag, and only a comment may follow it, so to fill a
descriptor in, replace that word with the fields.

If the text can't be read, the editor opens again with each error marked by `#!`. Quit without a
change to give up, or delete all the text to cancel.

## What counts as a contradiction
- Below the driver's next index, avail must equal the driver's wrap counter. From that index on, the
  descriptors are from the previous lap, so avail must be the opposite.
- From the device's next index up to the driver's, the descriptors are waiting for the device, so
  used must differ from avail. Elsewhere it may be either, since a device skips the rest of a chain.
- If the device is ahead of the driver, or more than a whole ring behind it, the report says so, and
  no used bit is checked.

The search starts at the driver's next index, and wraps around the ring.

## Buffers and faults
The pending descriptors go from the device's next index up to the driver's, wrapping around the
ring. A buffer ends at a descriptor without `next`, and only that descriptor gives its id. If the
last pending descriptor has `next`, its buffer is unfinished, and has no id. A descriptor with
`indirect` is indirect, whatever its `write` bit. Any other is writable if it has `write`, and
otherwise readable.

Only pending descriptors have faults. They go oldest first, and within one descriptor in this order:
1. `Descriptor N is readable but follows a writable one.` That's anywhere earlier in its buffer.
2. `Descriptor N is indirect but is part of a chain.`
3. `Descriptor N is indirect but its length isn't a positive multiple of 16.`
4. `Descriptor N has next but is the last one offered.`
5. `Descriptor N repeats buffer id I of descriptor M.` M ends the oldest pending buffer with id I.

The fifth is a fault only with `--in-order`, which says that the device finishes buffers in the
order offered. Other devices can leave finished buffers, and the tails of chains, among the pending
descriptors, so don't give it for them. Indirect tables aren't captured, so they aren't checked.

The first fault ends the report after an edit, and the one atop the editor's text. `--in-order`
applies to both, and to the listing.

## The listing
`--buffers` needs no editor and writes no file, so it can't go with `-o`. It prints each pending
buffer, oldest first, with the sum of its lengths of each sort. An unfinished buffer's id is `?`.
Then come the count, and the report with every fault.

The listing is of the pending descriptors as they are now. A device that finishes out of order
writes over the oldest of them, so the listing can leave out the very buffer that's stalled. If ids
0 and 1 were offered and the device finished 1 first, only buffer 1 is listed, though it's done.

With `--buffers --text`, the file is the editor's text, such as a kept text or a ring written by
hand. If it's empty or can't be read, its errors go to standard error, with the file's own line
numbers.

## Exit codes
| Code | Meaning |
|-|-|
| 0 | The ring is consistent. |
| 1 | There's a contradiction or a fault, or the device's position is impossible. An edit is still saved. |
| 2 | The command line is wrong, `-o` is a folder or isn't in one, or the snapshot or the file for `--text` is unreadable or invalid. The editor isn't opened. |
| 3 | The edit was canceled, or couldn't be finished or saved. |
| 101 | The code would have been 0, but the report couldn't be written, as on a full disk. |
| 141 | The listing's reader stopped early, as `head` does. |

## The snapshot
Every number is little-endian. An 8-byte header is followed by one descriptor for each slot.

| Part | Fields |
|-|-|
| Header | u16 ring size, u8 driver wrap counter, u8 device wrap counter, u16 driver next index, u16 device next index |
| Descriptor | u64 address, u32 length, u16 buffer id, u16 flags |

## When something goes wrong
If you give up, the editor or the save fails, or the run gets a hangup or a termination signal, your
text is kept in a file that only you can read, and its name is printed. That holds however long the
run was suspended. After such a signal, the run ends by it, once your text has been kept. While the
editor is open, Ctrl-C goes to the editor.

If a regular file appears where the ring is to be saved, or changes its bytes or is removed, while
you edit, the save fails and that path is left as it is. If the snapshot is a regular file that
changes or is removed, and you aren't saving a change over it, a line on standard error says that
the report is about the ring in the editor.

The program has these limits:
- "couldn't save" can follow a save that replaced the file, if syncing its folder fails. Your text
  is kept and the exit code is 3, but the file's old bytes are gone.
- A symbolic link in the temporary folder is refused if it leads out of that folder, even by
  `--buffers`. So is a link in /tmp that leads elsewhere, even when TMPDIR names another folder.
- Your text isn't kept after `kill -9`, a power cut, or an unusual signal such as SIGUSR1. If the
  editor was open, its own file may then be left in the temporary folder.
- The editor's file may also be left, even after a save, if the run is suspended for long in the
  instant when that file is being removed.

## What's proved, and what's only tested
These things are proved, for every input:
- **The snapshot.** It's decoded exactly when it has the layout above, its counters are 0 or 1, and
  every index and buffer id is below the ring size. A ring that's read from text is in range too.
- **An unchanged text.** The editor first gets a text that describes the snapshot that was read. If
  you leave that as it is, or it still describes the same ring, you get the original bytes.
- **A changed text.** It's accepted exactly when it gives a ring's size, driver, device and
  descriptors in order, and nothing else. Comments, error marks, blank lines and byte order marks
  don't count. The ring has just the numbers and flags that you wrote, with zeros for `empty`, and
  the flags' names stand for virtio's bits. A refusal has at least one error.
- **Empty descriptors.** When a ring is turned into text, a descriptor says `empty` exactly when
  it's all zeros. If you write out those zeros, the text is still accepted or refused as before, and
  gives the same ring to save, check or list.
- **What's saved.** The ring that's saved and checked is the one in the text that the editor last
  returned. So a text that can't be read is never saved. Without `-o`, an unchanged snapshot isn't
  written. An edit ends with the code 0 or 1 only after the save has reported success and the ring
  has been checked.
- **A file that changed.** Every save first compares its path with what was found there before the
  editor opened. That the comparison notices each kind of change is only tested.
- **The check.** It finds a descriptor exactly when there's a contradiction, and it finds the first.
  A ring passes exactly when there's no contradiction or fault and the device's position is
  possible.
- **The report.** What it says of a contradiction is true of that descriptor: its index, the wrap
  counter, its bits, its lap and whether it's pending. If you set the bits as it says, the next
  contradiction, if any, is further on in the search.
- **The buffers.** Every pending descriptor is in exactly one listed buffer, and no other descriptor
  is in any. The buffers go oldest first, and end as described above. Each line has its buffer's id,
  its first and last descriptors and its exact sums, and the counts below them are right.
- **The faults.** Those that are found are exactly those that the five rules give, in that order.
  The report after an edit ends with a line for the first, and the listing with a line for each.
- **The listing.** It's of the ring in the file, which `--text` reads by the editor's rules. So a
  snapshot and its text get the same listing. A listing writes no file and runs no program, and
  prints nothing on standard output if it's refused.
- **A correct driver and device aren't blamed.** A new ring passes, and still does after any correct
  step by either, whichever buffer the device finishes. In one step, the driver writes a whole
  buffer, or the device writes or skips one descriptor, and then it moves its index. A capture
  that's taken partway through a step may be blamed. With `--in-order`, the driver must also give
  each new buffer an id that no pending buffer has.
- **The device isn't misled.** In a ring that passes, the device's next descriptor looks available
  to it exactly when the driver has offered it.
- **Keeping your text.** If the program saves a copy of your text, it does so before it prints any
  message, so stalled output can't hold that up.
- **Crashes.** No snapshot or text can crash the decoder, the text reader, the adding and removing
  of error marks, the checks or the making of a listing, short of running out of memory.

The proofs start at what the library returns from the file and from the editor, and stop at the
bytes that are handed on to be saved. These things are only tested:
- The right file gets those bytes and nothing else, even through links and pipes. A crash, a failing
  disk or a second run doesn't damage it.
- A save is refused just when its file has appeared, changed or gone, even with two runs at once. A
  `-o` that's a folder or isn't in one is refused before the editor opens.
- You're warned at the right times that the text wasn't changed, or that the snapshot was.
- An unchanged snapshot isn't rewritten when `-o` names the snapshot itself.
- The command goes on to open, save or list every valid ring, even one with a fault.
- Each outcome gets its exit code, including 0 for a ring that passes and 1 for one that doesn't.
- A fault's line has the right words, and names the right descriptors and id.
- The instructions and the report atop the editor's text are right.
- A refused text is reopened with your lines intact. Each error is given for the right line, in the
  editor or with `--text`.
- Your text is kept after a failure, a signal or a closed pipe, wherever the run is suspended, and
  only you can read it.
- A successful save leaves nothing in the temporary folder.
- The largest ring is listed in about a second or less.
- The warning that the device is ahead is right, and so are the other messages.

To check all of this, run `stet prove --thorough` and `stet test --thorough --scripts`.
