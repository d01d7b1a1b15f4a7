// These tests run the real main on a simulated machine, with a scripted editor.
import server/scenarios { CommandResult, read_file, read_file_bytes, run_command, write_file }
import ./samples {
  broken_chain_bytes, marked_used_bytes, new_ring_bytes, sample_bytes, sample_text,
  unmarked_chain_bytes,
}
import ./scenes {
  Meddling, all_clear, changed_meanwhile, contents_of, kept_text, make_names, mark_used,
  marked_used_report, not_changed, refused, run_and_interfere, seen, temporary_files, with_editor,
  with_file,
}

test "an unchanged text gives back the same bytes" with scenarios {
  with_editor(["", ""], () => {
    expect run_command("ring.bin") == CommandResult { stdout: all_clear, stderr: not_changed }
    expect seen().ends_with("# Before your changes:\n# {all_clear}{sample_text}")
    expect read_file_bytes("ring.bin") == sample_bytes()
    expect run_command("ring.bin -o out.bin")
      == CommandResult { stdout: all_clear, stderr: not_changed }
    expect read_file_bytes("out.bin") == sample_bytes()
  })
}

test "the warning is given just when the first editor succeeds with the very text that it got"
    with scenarios {
  (script, is_untouched) = each<(List<Str>, Bool)>(
    ([""], true),
    (["renew"], true),
    (["size>sise;sise>size"], true),
    (["abort"], false),
    (["clear"], false),
    ([mark_used], false),
    (["len 64>len 0x40"], false),
    (["size 3>size 3\r"], false),
    (["size 3>\u{feff}size 3"], false),
    (["size>sise", ""], false),
    (["size>sise", "sise>size"], false),
    (["size>sise", "sise>size;unmark"], false),
  )

  with_editor(script, () => {
    outcome = run_command(each("ring.bin", "ring.bin -o out.bin"))
    expect outcome.stderr.count(not_changed) == Int(is_untouched)
  })
}

test "a flipped flag is saved and named, and can be flipped back" with scenarios {
  with_editor([mark_used, "id 1 flags avail used>id 1 flags avail"], () => {
    expect run_command("ring.bin") == CommandResult { exit_code: 1, stdout: marked_used_report }
    expect read_file_bytes("ring.bin") == marked_used_bytes()
    expect run_command("ring.bin") == CommandResult { stdout: all_clear }
    expect seen().contains("# Descriptor 1 contradicts")
    expect read_file_bytes("ring.bin") == sample_bytes()
  })
}

test "a device that's ahead of the driver is reported, and the snapshot is still saved"
    with scenarios {
  with_editor(["device wrap 1>device wrap 0"], () => {
    outcome = run_command("ring.bin")
    expect outcome.exit_code == 1 and outcome.stdout.starts_with("{all_clear}The device is ahead")
    var moved = sample_bytes()
    moved[3] = 0
    expect read_file_bytes("ring.bin") == moved
  })
}

test "a missing or invalid snapshot is refused" with scenarios {
  with_editor([], () => {
    expect run_command("x") == refused(2, "\"x\": no such file or folder")
    write_file("short.bin", sample_bytes()[..40])
    expect run_command("short.bin") == refused(
      2,
      "short.bin isn't a valid snapshot: it has 40 bytes, but a ring of size 3 takes 56",
    )
  })
}

test "a snapshot with a counter, an index or an id out of range never reaches the editor"
    with scenarios {
  (at, reason) = each(
    (2, "the driver's wrap counter is 3, and must be 0 or 1"),
    (6, "the device's next index, 3, isn't below the ring size, 3"),
    (36, "descriptor 1's buffer id, 3, isn't below the ring size, 3"),
  )

  with_editor([], () => {
    var bytes = sample_bytes()
    bytes[at] = 3
    write_file("bad.bin", bytes)
    expect run_command("bad.bin") == refused(2, "bad.bin isn't a valid snapshot: {reason}")
    expect read_file("seen") is none
  })
}

test "nothing is saved without an editor" with scenarios {
  scenarios.run(
    main,
    autostart: false,
    files: [("ring.bin", sample_bytes()), ("/tmp/other", "".bytes)],
    () => {
      expect run_command("ring.bin")
        == refused(3, "nothing was saved: set VISUAL or EDITOR to the command for your editor")
    },
  )
}

test "nothing is saved if the editor fails, or the text is emptied" with scenarios {
  with_editor(["abort", "clear"], () => {
    expect run_command("ring.bin -o out.bin")
      == refused(3, "nothing was saved: the editor exited with code 1")
    expect run_command("ring.bin -o out.bin")
      == refused(3, "nothing was saved: canceled, since the text is empty")
    expect read_file_bytes("out.bin") is none
  })
}

test "an unreadable text is reopened with its errors until it's fixed" with scenarios {
  with_editor(["{mark_used};len 64>len x;id 2>id 3", "len x>len 64", "id 3>id 2"], () => {
    expect run_command("ring.bin") == CommandResult { exit_code: 1, stdout: marked_used_report }
    expect read_file_bytes("ring.bin") == marked_used_bytes()

    // The last text had only the error that was still there.
    expect seen().starts_with("#! This text has 1 error.") and seen().count("#! Error") == 1
    expect seen().contains(
      "id 3 flags write avail used\n#! Error in the line above: the buffer id, 3, isn't below"
    )
  })
}

test "leaving the errors as they are gives up" with scenarios {
  with_editor(["id 2>id 3", ""], () => {
    outcome = run_command("ring.bin")
    expect outcome.exit_code == 3 and outcome.stdout == ""
    expect outcome.stderr.lines()[..2] == [
      "ringedit: line 11: the buffer id, 3, isn't below the ring size, 3",
      "ringedit: nothing was saved: the text still has errors",
    ]

    expect outcome.stderr.lines().size == 3
    expect kept_text(outcome.stderr).lines()[10]
      == "desc 0 addr 0x1122334455667788 len 1500 id 3 flags write avail used"
    expect read_file_bytes("ring.bin") == sample_bytes()
  })
}

test "the all-clear for a snapshot that has been replaced comes with a warning" with scenarios {
  with_editor(["sleep_then_quit"], () => {
    expect run_and_interfere("ring.bin", _ => write_file("ring.bin", marked_used_bytes()))
      == CommandResult { stdout: all_clear, stderr: not_changed + changed_meanwhile("ring.bin") }
    expect read_file_bytes("ring.bin") == marked_used_bytes()
  })
}

test "a report on a snapshot that has changed never passes for one on the file" with scenarios {
  input = each("ring.bin", "./ring.bin", "to-ring.bin")
  (option, is_in_place) =
    each(("", true), ("-o ring.bin", true), ("-o to-ring.bin", true), ("-o out.bin", false))
  meddling = each(Meddling.all)
  step = each("", "len 64>len 0x40", mark_used)
  with_editor(["{step};sleep_then_quit"], () => {
    make_names()
    outcome = run_and_interfere("{input} {option}", _ => meddling.apply("ring.bin"))
    expect outcome.stdout == if step == mark_used { marked_used_report } else { all_clear }

    left = meddling.result(sample_bytes())
    is_stale = left != sample_bytes()
    if is_stale { expect contents_of("ring.bin") == left }
    if is_stale and is_in_place and step == mark_used {
      expect outcome.exit_code == 3 and outcome.stderr.starts_with("ringedit: couldn't save: ")
      expect outcome.stderr.lines().size == 2
        and kept_text(outcome.stderr).contains("1 flags avail used")
    } else {
      warnings = (if step == "" { not_changed } else { "" })
        + (if is_stale { changed_meanwhile(input) } else { "" })
      expect outcome.exit_code == Int(step == mark_used) and outcome.stderr == warnings
      expect temporary_files().is_empty()
    }
  })
}

test "the warning that the snapshot changed goes with any report, and only with one"
    with scenarios {
  (ending, has_report) = each(("sleep_then_quit", true), ("sleep_then_save;abort", false))
  with_editor(["{mark_used};{ending}"], () => {
    outcome = run_and_interfere("ring.bin -o out.bin", _ => {
      for path in ["ring.bin", "out.bin"] { write_file(path, broken_chain_bytes()) }
    })

    expect outcome.exit_code == 3 and (outcome.stdout == marked_used_report) == has_report
    expect outcome.stderr.count(changed_meanwhile("ring.bin")) == Int(has_report)
  })
}

const first_fault = "Descriptor 1 is indirect but is part of a chain.\n"

test "a broken chain is saved and opened, and both reports end with its first fault"
    with scenarios {
  with_editor(["1 flags avail>1 flags next indirect avail", "next indirect avail>avail"], () => {
    expect run_command("ring.bin")
      == CommandResult { exit_code: 1, stdout: "{all_clear}{first_fault}" }
    expect read_file_bytes("ring.bin") == broken_chain_bytes()
    expect run_command("ring.bin") == CommandResult { stdout: all_clear }
    expect seen().contains("# {all_clear}# {first_fault}size 3\n")
    expect read_file_bytes("ring.bin") == sample_bytes()
  })
}

test "a fault comes after a contradiction" with scenarios {
  with_editor(["1 flags avail>1 flags next indirect avail used"], () => {
    expect run_command("ring.bin")
      == CommandResult { exit_code: 1, stdout: "{marked_used_report}{first_fault}" }
  })
}

// Offers descriptor 2 as well, with the id of the buffer that's already pending.
const repeat_id = "1 next 2>0 next 0;2 empty>2 addr 0 len 0 id 1 flags avail"
const repeated_id = "Descriptor 2 repeats buffer id 1 of descriptor 1.\n"

test "a repeated id is in each report with --in-order, and in none without" with scenarios {
  with_editor([repeat_id, "", ""], () => {
    blamed = CommandResult { exit_code: 1, stdout: "{all_clear}{repeated_id}" }
    expect run_command("--in-order ring.bin") == blamed
    expect run_command("--in-order ring.bin") == CommandResult { ..blamed, stderr: not_changed }
    expect seen().contains("# {all_clear}# {repeated_id}size 3\n")
    expect run_command("ring.bin") == CommandResult { stdout: all_clear, stderr: not_changed }
    expect seen().contains("# {all_clear}size 3\n")

    listed = run_command("--buffers --in-order ring.bin")
    expect listed.exit_code == 1 and listed.stdout.ends_with(blamed.stdout)
    expect run_command("--buffers ring.bin")
      == CommandResult { stdout: listed.stdout.trim_suffix(repeated_id) }
  })
}

test "--in-order applies to the report after a failed save" with scenarios {
  with_editor(["{repeat_id};block"], () => {
    outcome = run_command("--in-order ring.bin -o out.bin")
    expect outcome.exit_code == 3 and outcome.stdout == "{all_clear}{repeated_id}"
  })
}

test "--text is refused without --buffers, or with -o" with scenarios {
  (arguments, reason) = each(
    ("--text ring.txt", "--text needs --buffers"),
    ("--buffers --text ring.txt -o out.bin", "can't go with -o"),
  )

  with_file("ring.txt", sample_text, () => {
    outcome = run_command(arguments)
    expect outcome.exit_code == 2 and outcome.stdout == "" and outcome.stderr.contains(reason)
  })
}

test "a descriptor that's emptied in the editor is saved and checked as zeros" with scenarios {
  spelling = each("empty", "addr 0 len 0 id 0 flags")
  with_editor(["addr 0x0000000000002000 len 64 id 1 flags avail>{spelling}"], () => {
    expect run_command("ring.bin") == CommandResult {
      exit_code: 1,
      stdout: marked_used_report.replace("avail=1 used=1", "avail=0 used=0"),
    }

    expect read_file_bytes("ring.bin") == concat([sample_bytes()[..24], List.filled(32, u8(0))])
  })
}

test "a new ring opens as empty descriptors, below instructions that explain them" with scenarios {
  text = """
    # Change the ring, then save and quit. To cancel, delete all of this text.
    # Numbers are decimal, or hexadecimal after 0x. A flag is set if it's listed.
    # The flags are next, write, indirect, avail and used, and the other bits go by number, as in bit3.
    # `desc N empty` is short for `desc N addr 0 len 0 id 0 flags`.
    #
    # Before your changes:
    # No descriptor contradicts the driver's wrap counter.
    size 2
    driver wrap 1 next 0
    device wrap 1 next 0
    desc 0 empty
    desc 1 empty

    """
  with_editor([""], () => {
    write_file("ring.bin", new_ring_bytes())
    expect run_command("ring.bin") == CommandResult { stdout: all_clear, stderr: not_changed }
    expect seen() == text
  })
}

test "an unchanged text keeps the address, length or id of a descriptor without flags"
    with scenarios {
  var bytes = sample_bytes()
  bytes[each(40, 48, 52)] = 1
  with_editor([""], () => {
    write_file("ring.bin", bytes)
    expect run_command("ring.bin") == CommandResult { stdout: all_clear, stderr: not_changed }
    expect read_file_bytes("ring.bin") == bytes
  })
}

test "a snapshot with an id out of range is refused, and nothing is written to -o" with scenarios {
  var bytes = unmarked_chain_bytes()
  for at, byte in [1, 0, 0, 0, 3] { bytes[32 + at] = u8(byte) }  // Length 1, and id 3.
  with_file("ring.bin", bytes, () => {
    expect run_command("ring.bin -o out.bin") == refused(
      2,
      "ring.bin isn't a valid snapshot: descriptor 1's buffer id, 3, isn't below the ring size, 3",
    )
  })
}

test "a snapshot that's one byte short is refused" with scenarios {
  with_file("ring.bin", unmarked_chain_bytes()[..55], () => {
    expect run_command("ring.bin") == refused(
      2,
      "ring.bin isn't a valid snapshot: it has 55 bytes, but a ring of size 3 takes 56",
    )
  })
}

test "--text alone is refused with a pointer to the help" with scenarios {
  with_file(
    "ring.txt",
    "size 1\ndriver wrap 1 next 0\ndevice wrap 1 next 0\ndesc 0 empty\n",
    () => {
      expect run_command("--text ring.txt") == refused(2, "--text needs --buffers (see --help)")
    },
  )
}
