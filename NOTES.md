# Notes

## Open questions about the spec
None.

## Rules that must always hold
1. If I change nothing in the text, I get my original bytes back exactly.
2. The descriptor that's named is the first contradiction, counted from the driver's next index and
   wrapping around the ring. If none is named, there is none.
3. A ring that a correct driver and a correct device produced is never blamed, even if the device
   finishes out of order, unless I gave `--in-order` for such a device.
4. Every index and buffer id in an accepted snapshot is below the ring size.
5. Text that can't be read is never saved as a snapshot. It comes back to me with its errors.
6. My snapshot is never left half written, and my edits are never thrown away unless I ask. Even
   after a hangup or a termination signal, however long the run was suspended, the change that my
   editor last saved is either saved or in a private file, if the temporary folder can take one.
7. Every pending descriptor is in exactly one listed buffer, and no other descriptor is in any.
8. A snapshot and its text get the same listing, and listing changes no file.
9. A fault never stops a snapshot from being opened or saved.
10. A text saves the same bytes, and gets the same report and listing, whether it says `empty` or
    spells out the zeros.
11. A successful save leaves nothing in the temporary folder. The one exception is the editor's own
    file, which may be left if the run is suspended for long in the instant when it's being removed.
12. A regular file that changed while the editor was open is never overwritten.

## Other rules that a user would notice
- **The ring.** Its size is from 1 to 65,535, and needn't be a power of two. The device's next index
  is its own: the place where it will write its next used descriptor. It isn't the driver's later
  view of that, such as Linux's `last_used_idx`.
- **Errors in the text.** Lines that can't be read are reported first. Ranges and order are checked
  once they all can be. The error for a malformed descriptor's line, such as `desc 1 empty avail`,
  quotes the long form. A line that starts with `#!` is taken for an error mark, and is removed,
  even if the user wrote it.
- **`--text`** reads a file as if the editor had saved it, so byte order marks and `#!` lines are
  ignored, and a comment needn't be UTF-8. An empty file's error is that the `size` line is missing.
- **Where `-o` saves.**
  - If it names the snapshot itself, or a symbolic link to it, that's an edit in place. So an
    unchanged ring isn't saved, and if the snapshot has changed meanwhile, the run only warns.
  - Any other file is written even if the text wasn't changed, so that save can be refused too. A
    hard link is another file: a save changes one name, and the others keep the old bytes. So is a
    symbolic link that stops leading to the snapshot during the edit.
  - It may name a pipe, as in `-o >(xxd)`. It can't be the file or pipe that standard output or
    standard error goes to, since the editor and the report print there. That's refused before the
    editor opens, and so is a path that can't be looked up, or a link to a new file in a missing
    folder. A file or a folder that can't be written is only found out by the save.
- **What counts as a change to a file.** A snapshot that can't be read any more when the editor
  closes has changed. A file at `-o` that's over 64 MiB, or that the user can't read, isn't compared
  by its bytes, so any write to it counts, and so does a `touch` or a `chmod`.
- **Warnings** come before the report: first that the text wasn't changed, and then that the
  snapshot was. With no report, as after a cancel, there's no warning. Nor is there one about the
  snapshot after a failed save, if `-o` led to the snapshot when the editor opened.
- **Signals.** A hangup or a termination signal closes the editor, or stops the save. Keeping the
  text then has no time limit, so the run waits for a disk that has hung, but if nobody reads its
  messages, it still ends within about 10 s. Once the editor has closed, Ctrl-C also stops the save,
  keeps the text and ends the run by that signal.
- **Kept text** goes in the temporary folder, or to standard error if it can't be written there. If
  the editor's file can't be read back, it's made private and named as the kept text. If a reopened
  editor saves a change and then fails, both that text and the one before are kept. Bytes that
  aren't UTF-8, as in a Latin-1 comment, become U+FFFD in a copy that the program writes.
