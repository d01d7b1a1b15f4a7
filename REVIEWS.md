# Reviews

## 2027-01-07, at 1f85584: no bug found

### What I tried, on the built program
- 1,500 random small rings and four of 65,535, against a model written in Python. Each was listed,
  saved unchanged, and then listed and saved from a text with mixed `empty` and long forms, tabs,
  comments and CRLF. Every byte, report and exit code agreed, and no run took much over 0.1 s.
- The 15 given cases, misspelled and misnumbered `empty` lines, numbers past their limits, control
  characters, bytes that aren't UTF-8, and texts with an error on each of 65,535 lines (under 0.3 s).
- Snapshots that were cut short, doubled, reached through links and slow pipes, or replaced or
  deleted during the edit. Six edits at once: one was saved, and five were refused and kept.
- `-o` to a folder, a dangling link and the program's own listing, and a full or closed output.
- vim and ed in a terminal: mending an error, giving up, `:cq`, Ctrl-C, a hangup and other signals.

### For the owner to decide
README.md or NOTES.md names each of these, so none counts as a bug, but each could hurt a user.
1. **An editor that doesn't wait loses the edit, with no warning.** With one that returns at once,
   as `code` does without `--wait`, the run reports on the unchanged ring, exits with 0 and deletes
   the text's file. Should it say when nothing was changed?
2. **A capture that's replaced during an edit can get a stale all-clear.** I replaced a consistent
   snapshot with a contradictory one while the editor was open, and quit with no change. It printed
   "No descriptor contradicts…" and exited with 0, though the file now gives 1. Should it warn?
3. **A link in the temporary folder to a capture elsewhere is refused,** even by `--buffers`. That
   goes for /tmp too when TMPDIR names another folder, which NOTES.md doesn't say. The run exits
   with 2, and its message tells the user to change package.stet. Should such a link be followed?
4. **A comment of the user's that starts with `#!` is dropped** from the reopened and the kept text.
5. **After SIGUSR1, nothing says where the text is.** The editor's own file was still there.
6. **The ticket's `empty` is only partly followed.** A descriptor with no flags, but with an
   address, length or id, keeps the long form. That's the open question in NOTES.md. I'd keep it so,
   since the ticket's way would wipe those fields when the user quits with no change.

### What's called proved
I made four slips in a scratch copy, and all 114 claims were still proved: swapping the exit codes 0
and 1, swapping the two numbers in the line for a repeated id, refusing to edit a valid snapshot of
one size, and reversing `--in-order` for the report atop the editor's text. The program has none of
these slips, but README.md could be read as calling them ruled out.
