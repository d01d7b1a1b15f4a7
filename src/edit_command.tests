// What an edit reports, which snapshots it refuses, and when it warns.
import server/scenarios { CommandResult, read_file, read_file_bytes, run_command, write_file }
import ./samples { broken_chain_bytes, marked_used_bytes, sample_bytes, unmarked_chain_bytes }
import ./scenes {
  Meddling, all_clear, changed_meanwhile, contents_of, kept_text, make_names, mark_used,
  marked_used_report, not_changed, refused, run_and_interfere, seen, temporary_files, with_editor,
  with_file,
}

const first_fault = "Descriptor 1 is indirect but is part of a chain.\n"

// Offers descriptor 2 as well, with the id of the buffer that's already pending.
const repeat_id = "1 next 2>0 next 0;2 empty>2 addr 0 len 0 id 1 flags avail"
const repeated_id = "Descriptor 2 repeats buffer id 1 of descriptor 1.\n"

test "a flipped flag is saved and named, and can be flipped back" with scenarios {
  with_editor([mark_used, "id 1 flags avail used>id 1 flags avail"], () => {
    expect run_command("ring.bin") == CommandResult { exit_code: 1, stdout: marked_used_report }
    expect read_file_bytes("ring.bin") == marked_used_bytes()
    expect run_command("ring.bin") == CommandResult { stdout: all_clear }
    expect seen().contains("# Descriptor 1 contradicts")
    expect read_file_bytes("ring.bin") == sample_bytes()
  })
}

test "a device that's ahead of the driver is reported, and the snapshot is still saved"
    with scenarios {
  with_editor(["device wrap 1>device wrap 0"], () => {
    outcome = run_command("ring.bin")
    expect outcome.exit_code == 1 and outcome.stdout.starts_with("{all_clear}The device is ahead")
    var moved = sample_bytes()
    moved[3] = 0
    expect read_file_bytes("ring.bin") == moved
  })
}

test "a broken chain is saved and opened, and both reports end with its first fault"
    with scenarios {
  with_editor(["1 flags avail>1 flags next indirect avail", "next indirect avail>avail"], () => {
    expect run_command("ring.bin")
      == CommandResult { exit_code: 1, stdout: "{all_clear}{first_fault}" }
    expect read_file_bytes("ring.bin") == broken_chain_bytes()
    expect run_command("ring.bin") == CommandResult { stdout: all_clear }
    expect seen().contains("# {all_clear}# {first_fault}size 3\n")
    expect read_file_bytes("ring.bin") == sample_bytes()
  })
}

test "a fault comes after a contradiction" with scenarios {
  with_editor(["1 flags avail>1 flags next indirect avail used"], () => {
    expect run_command("ring.bin")
      == CommandResult { exit_code: 1, stdout: "{marked_used_report}{first_fault}" }
  })
}

test "a repeated id is in each report with --in-order, and in none without" with scenarios {
  with_editor([repeat_id, "", ""], () => {
    blamed = CommandResult { exit_code: 1, stdout: "{all_clear}{repeated_id}" }
    expect run_command("--in-order ring.bin") == blamed
    expect run_command("--in-order ring.bin") == CommandResult { ..blamed, stderr: not_changed }
    expect seen().contains("# {all_clear}# {repeated_id}size 3\n")
    expect run_command("ring.bin") == CommandResult { stdout: all_clear, stderr: not_changed }
    expect seen().contains("# {all_clear}size 3\n")

    listed = run_command("--buffers --in-order ring.bin")
    expect listed.exit_code == 1 and listed.stdout.ends_with(blamed.stdout)
    expect run_command("--buffers ring.bin")
      == CommandResult { stdout: listed.stdout.trim_suffix(repeated_id) }
  })
}

test "--in-order applies to the report after a failed save" with scenarios {
  with_editor(["{repeat_id};block"], () => {
    outcome = run_command("--in-order ring.bin -o out.bin")
    expect outcome.exit_code == 3 and outcome.stdout == "{all_clear}{repeated_id}"
  })
}

test "a missing or invalid snapshot is refused" with scenarios {
  with_editor([], () => {
    expect run_command("x") == refused(2, "\"x\": no such file or folder")
    write_file("short.bin", sample_bytes()[..40])
    expect run_command("short.bin") == refused(
      2,
      "short.bin isn't a valid snapshot: it has 40 bytes, but a ring of size 3 takes 56",
    )
  })
}

test "a snapshot that's one byte short is refused" with scenarios {
  with_file("ring.bin", unmarked_chain_bytes()[..55], () => {
    expect run_command("ring.bin") == refused(
      2,
      "ring.bin isn't a valid snapshot: it has 55 bytes, but a ring of size 3 takes 56",
    )
  })
}

test "a snapshot with a counter, an index or an id out of range never reaches the editor"
    with scenarios {
  (at, reason) = each(
    (2, "the driver's wrap counter is 3, and must be 0 or 1"),
    (6, "the device's next index, 3, isn't below the ring size, 3"),
    (36, "descriptor 1's buffer id, 3, isn't below the ring size, 3"),
  )

  with_editor([], () => {
    var bytes = sample_bytes()
    bytes[at] = 3
    write_file("bad.bin", bytes)
    expect run_command("bad.bin") == refused(2, "bad.bin isn't a valid snapshot: {reason}")
    expect read_file("seen") is none
  })
}

test "a snapshot with an id out of range is refused, and nothing is written to -o" with scenarios {
  var bytes = unmarked_chain_bytes()
  for at, byte in [1, 0, 0, 0, 3] { bytes[32 + at] = u8(byte) }  // Length 1, and id 3.
  with_file("ring.bin", bytes, () => {
    expect run_command("ring.bin -o out.bin") == refused(
      2,
      "ring.bin isn't a valid snapshot: descriptor 1's buffer id, 3, isn't below the ring size, 3",
    )
  })
}

test "the warning is given just when the first editor succeeds with the very text that it got"
    with scenarios {
  (script, is_untouched) = each<(List<Str>, Bool)>(
    ([""], true),
    (["renew"], true),
    (["size>sise;sise>size"], true),
    (["abort"], false),
    (["clear"], false),
    ([mark_used], false),
    (["len 64>len 0x40"], false),
    (["size 3>size 3\r"], false),
    (["size 3>\u{feff}size 3"], false),
    (["size>sise", ""], false),
    (["size>sise", "sise>size"], false),
    (["size>sise", "sise>size;unmark"], false),
  )

  with_editor(script, () => {
    outcome = run_command(each("ring.bin", "ring.bin -o out.bin"))
    expect outcome.stderr.count(not_changed) == Int(is_untouched)
  })
}

test "the all-clear for a snapshot that has been replaced comes with a warning" with scenarios {
  with_editor(["sleep_then_quit"], () => {
    expect run_and_interfere("ring.bin", _ => write_file("ring.bin", marked_used_bytes()))
      == CommandResult { stdout: all_clear, stderr: not_changed + changed_meanwhile("ring.bin") }
    expect read_file_bytes("ring.bin") == marked_used_bytes()
  })
}

test "a report on a snapshot that has changed never passes for one on the file" with scenarios {
  input = each("ring.bin", "./ring.bin", "to-ring.bin")
  (option, is_in_place) =
    each(("", true), ("-o ring.bin", true), ("-o to-ring.bin", true), ("-o out.bin", false))
  meddling = each(Meddling.all)
  step = each("", "len 64>len 0x40", mark_used)
  with_editor(["{step};sleep_then_quit"], () => {
    make_names()
    outcome = run_and_interfere("{input} {option}", _ => meddling.apply("ring.bin"))
    expect outcome.stdout == if step == mark_used { marked_used_report } else { all_clear }

    left = meddling.result(sample_bytes())
    is_stale = left != sample_bytes()
    if is_stale { expect contents_of("ring.bin") == left }
    if is_stale and is_in_place and step == mark_used {
      expect outcome.exit_code == 3 and outcome.stderr.starts_with("ringedit: couldn't save: ")
      expect outcome.stderr.lines().size == 2
        and kept_text(outcome.stderr).contains("1 flags avail used")
    } else {
      warnings = (if step == "" { not_changed } else { "" })
        + (if is_stale { changed_meanwhile(input) } else { "" })
      expect outcome.exit_code == Int(step == mark_used) and outcome.stderr == warnings
      expect temporary_files().is_empty()
    }
  })
}

test "the warning that the snapshot changed goes with any report, and only with one"
    with scenarios {
  (ending, has_report) = each(("sleep_then_quit", true), ("sleep_then_save;abort", false))
  with_editor(["{mark_used};{ending}"], () => {
    outcome = run_and_interfere("ring.bin -o out.bin", _ => {
      for path in ["ring.bin", "out.bin"] { write_file(path, broken_chain_bytes()) }
    })

    expect outcome.exit_code == 3 and (outcome.stdout == marked_used_report) == has_report
    expect outcome.stderr.count(changed_meanwhile("ring.bin")) == Int(has_report)
  })
}
