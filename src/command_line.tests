import server/scenarios { run_command }
import ./samples { sample_text }
import ./scenes { refused, with_file }

test "--text alone is refused with a pointer to the help" with scenarios {
  text = "size 1\ndriver wrap 1 next 0\ndevice wrap 1 next 0\ndesc 0 empty\n"
  with_file("ring.txt", text, () => {
    expect run_command("--text ring.txt") == refused(2, "--text needs --buffers (see --help)")
  })
}

test "--text is refused without --buffers, or with -o" with scenarios {
  (arguments, reason) = each(
    ("--text ring.txt", "--text needs --buffers"),
    ("--buffers --text ring.txt -o out.bin", "can't go with -o"),
  )

  with_file("ring.txt", sample_text, () => {
    outcome = run_command(arguments)
    expect outcome.exit_code == 2 and outcome.stdout == "" and outcome.stderr.contains(reason)
  })
}
