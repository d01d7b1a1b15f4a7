# Notes

## Open questions about the spec
- **What is the snapshot's byte layout?** The spec lists the fields and no layout. I chose an 8-byte
  header with the fields in the spec's order, and then the descriptors as virtio lays them out. A
  capture tool with another layout needs a change to src/snapshot.stet.
- **When do the two bits "contradict the driver's wrap counter"?** I followed virtio's packed ring.
  The driver's counter fixes every descriptor's avail bit, but it fixes the used bit only until the
  device reaches that descriptor. So the device's next index is read as the place where it will
  write its next used descriptor. If a capture holds the driver's own, later, view of that index, a
  descriptor that the device has just finished with is named as a contradiction. Linux's
  `last_used_idx` is such a view. The alternative is to accept used = avail in a pending descriptor,
  which leaves only the avail bits checked.
- **Should a wrong used bit be named once the device has passed it?** It isn't, since a device skips
  descriptors in a chain or a batch. So a completion that the device never marked passes, and so
  does a stray used bit in a new ring. The alternative is to allow a skip only after a `next` flag,
  which would blame correct devices that complete in batches or out of order.
- **Can a capture be taken while a descriptor or a chain is being written?** I assumed not. Bits
  that were written before the index moved are named as a contradiction.
- **Where does the re-encoded snapshot go?** It replaces the original, unless `-o` names a file.

## Rules that must always hold
1. If I change nothing in the text, I get my original bytes back exactly.
2. The descriptor that's named is the first contradiction, counted from the driver's next index and
   wrapping around the ring. If none is named, there is none.
3. A ring that a correct driver and a correct device produced is never blamed.
4. Every index and buffer id in an accepted snapshot is below the ring size.
5. Text that can't be read is never saved as a snapshot. It comes back to me with its errors.
6. My snapshot is never left half written, and my edits are never thrown away unless I ask.

## Other rules that a user would notice
- The ring size is from 1 to 65,535, and needn't be a power of two.
- A snapshot with an index or a buffer id outside the ring is refused before the editor opens.
- If the device is ahead of the driver, or more than a whole ring behind, the report says so, and
  only the avail bits are checked.
- The text's lines go in a fixed order: size, driver, device, and the descriptors from 0. To resize
  the ring, change the size and add or delete descriptors to match.
- Numbers are decimal, or hexadecimal after `0x`. Names are in lower case, and `#` starts a comment.
- Flag bits that virtio doesn't define are kept, and go by number, as in `bit3`.
- Lines that can't be read are reported first. Ranges and order are checked once they all can be.
- A line that starts with `#!` is taken for an error mark, and is removed, even if the user wrote
  it.
- There's no default editor: VISUAL or EDITOR has to be set.
- An unchanged snapshot isn't rewritten in place. Another file that `-o` names is written either
  way.
- If `-o` names the snapshot itself, or a symbolic link to it, that's an edit in place. A hard link
  counts as another file: a save changes one name, and the others keep the old bytes.
- `-o` may name a pipe, as in `-o >(xxd)`. It can't be the file or pipe that standard output or
  standard error goes to, since the editor and the report print there. That's refused before the
  editor opens, and so is a path that can't be looked up.
- If the snapshot changed on disk while the editor was open, it isn't overwritten. The report is
  still about the ring in the editor, and with no edits to save, nothing mentions the change.
- A symbolic link in the temporary folder is refused if it leads out of that folder.
- A hangup or a termination signal closes the editor, or stops the save. The text that the editor
  last saved is kept, and the run ends by that signal. So does Ctrl-C, once the editor has closed.
- Kept text goes in the temporary folder, and only its owner can read it. If it can't be written
  there, it's printed to standard error.
- If a reopened editor saves a change and then fails, both that text and the one before are kept.
