// What the editor is shown, and what becomes of the text that it returns.
import server/scenarios { CommandResult, read_file_bytes, run_command, write_file }
import ./main
import ./samples { marked_used_bytes, new_ring_bytes, sample_bytes, sample_text }
import ./scenes {
  all_clear, kept_text, mark_used, marked_used_report, not_changed, refused, seen, with_editor,
}

test "an unchanged text gives back the same bytes" with scenarios {
  with_editor(["", ""], () => {
    expect run_command("ring.bin") == CommandResult { stdout: all_clear, stderr: not_changed }
    expect seen().ends_with("# Before your changes:\n# {all_clear}{sample_text}")
    expect read_file_bytes("ring.bin") == sample_bytes()
    expect run_command("ring.bin -o out.bin")
      == CommandResult { stdout: all_clear, stderr: not_changed }
    expect read_file_bytes("out.bin") == sample_bytes()
  })
}

test "an unchanged text keeps the address, length or id of a descriptor without flags"
    with scenarios {
  var bytes = sample_bytes()
  bytes[each(40, 48, 52)] = 1
  with_editor([""], () => {
    write_file("ring.bin", bytes)
    expect run_command("ring.bin") == CommandResult { stdout: all_clear, stderr: not_changed }
    expect read_file_bytes("ring.bin") == bytes
  })
}

test "a new ring opens as empty descriptors, below instructions that explain them" with scenarios {
  text = """
    # Change the ring, then save and quit. To cancel, delete all of this text.
    # Numbers are decimal, or hexadecimal after 0x. A flag is set if it's listed.
    # The flags are next, write, indirect, avail and used, and the other bits go by number, as in bit3.
    # `desc N empty` is short for `desc N addr 0 len 0 id 0 flags`.
    #
    # Before your changes:
    # No descriptor contradicts the driver's wrap counter.
    size 2
    driver wrap 1 next 0
    device wrap 1 next 0
    desc 0 empty
    desc 1 empty

    """
  with_editor([""], () => {
    write_file("ring.bin", new_ring_bytes())
    expect run_command("ring.bin") == CommandResult { stdout: all_clear, stderr: not_changed }
    expect seen() == text
  })
}

test "a descriptor that's emptied in the editor is saved and checked as zeros" with scenarios {
  spelling = each("empty", "addr 0 len 0 id 0 flags")
  with_editor(["addr 0x0000000000002000 len 64 id 1 flags avail>{spelling}"], () => {
    expect run_command("ring.bin") == CommandResult {
      exit_code: 1,
      stdout: marked_used_report.replace("avail=1 used=1", "avail=0 used=0"),
    }

    expect read_file_bytes("ring.bin") == concat([sample_bytes()[..24], List.filled(32, u8(0))])
  })
}

test "an unreadable text is reopened with its errors until it's fixed" with scenarios {
  with_editor(["{mark_used};len 64>len x;id 2>id 3", "len x>len 64", "id 3>id 2"], () => {
    expect run_command("ring.bin") == CommandResult { exit_code: 1, stdout: marked_used_report }
    expect read_file_bytes("ring.bin") == marked_used_bytes()

    // The last text had only the error that was still there.
    expect seen().starts_with("#! This text has 1 error.") and seen().count("#! Error") == 1
    expect seen().contains(
      "id 3 flags write avail used\n#! Error in the line above: the buffer id, 3, isn't below"
    )
  })
}

test "leaving the errors as they are gives up" with scenarios {
  with_editor(["id 2>id 3", ""], () => {
    outcome = run_command("ring.bin")
    expect outcome.exit_code == 3 and outcome.stdout == ""
    expect outcome.stderr.lines()[..2] == [
      "ringedit: line 11: the buffer id, 3, isn't below the ring size, 3",
      "ringedit: nothing was saved: the text still has errors",
    ]

    expect outcome.stderr.lines().size == 3
    expect kept_text(outcome.stderr).lines()[10]
      == "desc 0 addr 0x1122334455667788 len 1500 id 3 flags write avail used"
    expect read_file_bytes("ring.bin") == sample_bytes()
  })
}

test "nothing is saved without an editor" with scenarios {
  scenarios.run(
    main.main,
    autostart: false,
    files: [("ring.bin", sample_bytes()), ("/tmp/other", "".bytes)],
    () => {
      expect run_command("ring.bin")
        == refused(3, "nothing was saved: set VISUAL or EDITOR to the command for your editor")
    },
  )
}

test "nothing is saved if the editor fails, or the text is emptied" with scenarios {
  with_editor(["abort", "clear"], () => {
    expect run_command("ring.bin -o out.bin")
      == refused(3, "nothing was saved: the editor exited with code 1")
    expect run_command("ring.bin -o out.bin")
      == refused(3, "nothing was saved: canceled, since the text is empty")
    expect read_file_bytes("out.bin") is none
  })
}
