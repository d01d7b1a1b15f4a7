# Reviews

## 2027-01-07, at 1f85584: no bug found

### What I tried, on the built program
- 1,500 random small rings and four of 65,535, against a model written in Python. Each was listed,
  saved unchanged, and then listed and saved from a text with mixed `empty` and long forms, tabs,
  comments and CRLF. Every byte, report and exit code agreed, and no run took much over 0.1 s.
- The 15 given cases, misspelled and misnumbered `empty` lines, numbers past their limits, control
  characters, bytes that aren't UTF-8, and texts with an error on each of 65,535 lines (under 0.3 s).
- Snapshots that were cut short, doubled, reached through links and slow pipes, or replaced or
  deleted during the edit. Six edits at once: one was saved, and five were refused and kept.
- `-o` to a folder, a dangling link and the program's own listing, and a full or closed output.
- vim and ed in a terminal: mending an error, giving up, `:cq`, Ctrl-C, a hangup and other signals.

### For the owner to decide
README.md or NOTES.md names each of these, so none counts as a bug, but each could hurt a user.
1. **An editor that doesn't wait loses the edit, with no warning.** With one that returns at once,
   as `code` does without `--wait`, the run reports on the unchanged ring, exits with 0 and deletes
   the text's file. Should it say when nothing was changed?
2. **A capture that's replaced during an edit can get a stale all-clear.** I replaced a consistent
   snapshot with a contradictory one while the editor was open, and quit with no change. It printed
   "No descriptor contradicts…" and exited with 0, though the file now gives 1. Should it warn?
3. **A link in the temporary folder to a capture elsewhere is refused,** even by `--buffers`. That
   goes for /tmp too when TMPDIR names another folder, which NOTES.md doesn't say. The run exits
   with 2, and its message tells the user to change package.stet. Should such a link be followed?
4. **A comment of the user's that starts with `#!` is dropped** from the reopened and the kept text.
5. **After SIGUSR1, nothing says where the text is.** The editor's own file was still there.
6. **The ticket's `empty` is only partly followed.** A descriptor with no flags, but with an
   address, length or id, keeps the long form. That's the open question in NOTES.md. I'd keep it so,
   since the ticket's way would wipe those fields when the user quits with no change.

### What's called proved
I made four slips in a scratch copy, and all 114 claims were still proved: swapping the exit codes 0
and 1, swapping the two numbers in the line for a repeated id, refusing to edit a valid snapshot of
one size, and reversing `--in-order` for the report atop the editor's text. The program has none of
these slips, but README.md could be read as calling them ruled out.

## 2027-01-07, at da991f7: one bug

### The bug: killing a suspended edit can lose the text
Make a change with a mistake in it, such as the flag `avial`, and `:wq`. When vim reopens with the
error, press Ctrl-Z and run `kill %1`. The job stays stopped. Wait 13 s, and close the terminal.

- **The right answer:** the text is in a file in the temporary folder. README.md promises that after
  a termination signal or a hangup, and rule 6 in NOTES.md says that edits are never thrown away.
- **What it did:** in 4 of 100 runs the folder was empty and the snapshot unchanged, so the edit was
  gone. The editor's file held the edit until the `kill`, and the folder was writable and had room.
  With `fg` in place of closing the terminal, 2 of 94 runs kept no file, but printed the text.

This shows it every time (10 runs of 10). It prints "couldn't keep your text in a file, so it's
below: … it was stopped", and leaves `d` empty. So does `sleep 6`, while `sleep 4` keeps the file.

    mkdir d; { printf '\2\0\1\1\0\0\0\0'; head -c 32 /dev/zero; } > ring.bin
    cat > editor.sh <<'END'
    grep -q avial "$1" || exec sed -i 's/^desc 1 empty/desc 1 addr 0 len 77 id 0 flags avial/' "$1"
    trap '' HUP; exec sleep 5
    END
    TMPDIR=d VISUAL='sh editor.sh' tmp/main ring.bin & sleep 1
    kill $!; sleep 0.3; kill -STOP $!; sleep 11; kill -CONT $!; wait $!; ls -A d

### What else I tried, on the built program
- 5,064 captures of a simulated queue with chains, indirect buffers, batches and reused ids. None
  was blamed, and for an in-order device the listed ids were just those that were outstanding.
- 1,600 signals at random moments after the editor had saved, and I/O errors injected into reads,
  syncs and renames. No snapshot was half written, and each change was saved or kept and named.
- Unreadable and read-only files and folders, sticky folders and other owners, as root without its
  power to override modes. Low limits on file size and open files, and locks held by others.
- Odd file names, orders of options, environments and values of TMPDIR. Links, folders and `-o`
  files that changed during the edit. Ctrl-Z, `bg`, `fg` and Ctrl-\ in vim.
- Numbers in other notations, and texts in UTF-16 or with lone CRs or no-break spaces.

### For the owner to decide
These are beside the six above. None counts as a bug, but each could hurt a user.
1. **The listing can leave out the very buffer that's stalled.** Offer ids 0 and 1, and let the
   device finish 1 first, which overwrites descriptor 0. The listing shows only buffer 1, which is
   done. That's the rule as asked, but README.md warns only of extra buffers. Should it say both?
2. **A file that appears or changes at `-o` during the edit is overwritten, with no warning.** I
   replaced one while the editor was open, and the run exited with 0. Should it be refused, as a
   changed snapshot is?
3. **A save that can't work is refused only after the edit,** as for a read-only snapshot, a pipe
   edited in place, or `-o` in a missing folder. The text is kept, but README.md gives no way to
   turn it into a snapshot. Should these be refused before the editor opens?
4. **A comment that isn't UTF-8 is damaged in the kept text.** A Latin-1 `é` became U+FFFD.
5. **"couldn't save" can follow a save that replaced the file,** if syncing its folder then fails.
   The exit code is 3 and the text is kept, but the original bytes are gone.
