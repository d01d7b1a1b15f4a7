# Notes

## Open questions about the spec
None.

## Rules that must always hold
1. If I change nothing in the text, I get my original bytes back exactly.
2. The descriptor that's named is the first contradiction, counted from the driver's next index and
   wrapping around the ring. If none is named, there is none.
3. A ring that a correct driver and a correct device produced is never blamed, even if the device
   finishes out of order, unless I gave `--in-order` for such a device.
4. Every index and buffer id in an accepted snapshot is below the ring size.
5. Text that can't be read is never saved as a snapshot. It comes back to me with its errors.
6. My snapshot is never left half written, and my edits are never thrown away unless I ask.
7. Every pending descriptor is in exactly one listed buffer, and no other descriptor is in any.
8. A snapshot and its text get the same listing, and listing changes no file.
9. A fault never stops a snapshot from being opened or saved.
10. A text saves the same bytes, and gets the same report and listing, whether it says `empty` or
    spells out the zeros.
11. Every text that could be read before there was `empty` is still read as the same ring.
12. After a hangup or a termination signal, however long the run was suspended, the change that my
    editor last saved is either saved or in a private file, if the temporary folder can take one.
13. A successful save leaves nothing in the temporary folder.
14. A regular file that changed while the editor was open is never overwritten.

## Other rules that a user would notice
- The device's next index is its own: the place where it will write its next used descriptor. It
  isn't the driver's later view of that, such as Linux's `last_used_idx`.
- `--buffers --text` reads a file as if the editor had saved it, so byte order marks and `#!` lines
  are ignored, and a comment needn't be UTF-8. Its errors count every line of the file, even `#!`
  lines. An empty file's error is that the `size` line is missing.
- The ring size is from 1 to 65,535, and needn't be a power of two.
- A snapshot with an index or a buffer id outside the ring is refused before the editor opens.
- If the device is ahead of the driver, or more than a whole ring behind, the report says so, and
  only the avail bits are checked.
- The text's lines go in a fixed order: size, driver, device, and the descriptors from 0. To resize
  the ring, change the size and add or delete descriptors to match.
- Numbers are decimal, or hexadecimal after `0x`. Names are in lower case, and `#` starts a comment.
- The error for a malformed descriptor's line, such as `desc 1 empty avail`, quotes the long form.
- Flag bits that virtio doesn't define are kept, and go by number, as in `bit3`.
- Lines that can't be read are reported first. Ranges and order are checked once they all can be.
- A line that starts with `#!` is taken for an error mark, and is removed, even if the user wrote
  it.
- There's no default editor: VISUAL or EDITOR has to be set.
- An unchanged snapshot isn't rewritten in place. Another file that `-o` names is written either
  way, so that save can be refused even if the text wasn't changed.
- A file at `-o` that's over 64 MiB, or that the user can't read, isn't compared by its bytes. Any
  write to it, or even a `touch` or a `chmod`, counts as a change.
- If `-o` names the snapshot itself, or a symbolic link to it, that's an edit in place. A hard link
  counts as another file: a save changes one name, and the others keep the old bytes. A symbolic
  link that stops leading to the snapshot during the edit is another file too.
- `-o` may name a pipe, as in `-o >(xxd)`. It can't be the file or pipe that standard output or
  standard error goes to, since the editor and the report print there. That's refused before the
  editor opens, and so is a path that can't be looked up, or a link to a new file in a missing
  folder. A file or a folder that can't be written is only found out by the save.
- A snapshot that can't be read any more when the editor closes counts as changed.
- If `-o` names a snapshot that has changed, and the ring hasn't, there's nothing to save. So the
  run only warns, as it does without `-o`.
- The warnings come before the report: first that the text wasn't changed, and then that the
  snapshot was. With no report, as after a cancel, there's no warning.
- A symbolic link in the temporary folder is refused if it leads out of that folder.
- A hangup or a termination signal closes the editor, or stops the save. The text that the editor
  last saved is kept, and the run ends by that signal. So does Ctrl-C, once the editor has closed.
- After a hangup or a termination signal, keeping the text has no time limit, so the run waits for a
  disk that has hung. If nobody reads its messages, it still ends within about 10 s.
- Kept text goes in the temporary folder, and only its owner can read it. If it can't be written
  there, it's printed to standard error.
- If the editor's file can't be read back, it's made private and named as the kept text.
- If a reopened editor saves a change and then fails, both that text and the one before are kept.
