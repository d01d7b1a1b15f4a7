// How the user's text is kept when it isn't saved. For signals, see signals.tests.
import server/scenarios { read_file, read_file_bytes, run_command, start_command }
import ./samples { sample_bytes, sample_text }
import ./scenes {
  details_of, kept_path, kept_text, mark_used, marked_used_report, run_and_interfere,
  temporary_files, with_editor,
}

test "changes are kept if the editor fails, at once or when it's reopened" with scenarios {
  script = each<List<Str>>(
    ["len 64>len 65;abort"],
    ["len 64>len 65;size>sise", "abort"],
    ["size>sise", "len 64>len 65;abort"],
  )
  with_editor(script, () => {
    outcome = run_command("ring.bin")
    expect outcome.exit_code == 3 and kept_text(outcome.stderr).contains("len 65")
    expect read_file_bytes("ring.bin") == sample_bytes()
  })
}

test "earlier changes are kept if the editor empties its file and then fails" with scenarios {
  with_editor(["len 64>len 65;size>sise", "clear;abort"], () => {
    outcome = run_command("ring.bin")
    expect outcome.exit_code == 3
    expect temporary_files().any(
      path => outcome.stderr.contains("{path}\n") and scenarios.holds(read_file(path), "len 65")
    )
  })
}

test "if the save fails, the ring is still checked and the changes are kept" with scenarios {
  with_editor(["{mark_used};block"], () => {
    outcome = run_command("ring.bin -o out.bin")
    expect outcome.exit_code == 3 and outcome.stdout == marked_used_report
    expect outcome.stderr.starts_with("ringedit: couldn't save: ")
    expect kept_text(outcome.stderr).contains("id 1 flags avail used")
  })
}

test "if the disk is too full to keep the text, it's printed" with scenarios {
  with_editor(["len 64>len 65;sleep_then_quit"], () => {
    outcome = run_and_interfere("ring.bin", _ => scenarios.set_disk_fault(:full))
    expect outcome.exit_code == 3
    expect outcome.stderr.ends_with(sample_text.replace("len 64", "len 65"))
    expect read_file_bytes("ring.bin") == sample_bytes()
  })
}

test "only its owner can read the kept text, and nothing else is left behind" with scenarios {
  // The program writes the file after the user gives up, and the editor wrote it if it failed.
  with_editor(each<List<Str>>(["size>sise", ""], ["len 64>len 65;abort"]), () => {
    path = kept_path(run_command("ring.bin").stderr)
    expect details_of(path).mode == 0o600
    expect temporary_files() == [path]
  })
}

test "the kept text is private even if the editor saved it as a new file" with scenarios {
  with_editor(["len 64>len 65;renew;abort"], () => {
    expect details_of(kept_path(run_command("ring.bin").stderr)).mode == 0o600
  })
}

test "however an edit ends, all that's left behind is private, and is named" with scenarios {
  change = each("len 64>len 65", "len 64>len 65;renew")
  earlier = each<List<Text>>([], ["len 1500>len x"])
  ending = each<List<Text>>(
    ["{change};block", "len x>len 1"],  // The save fails.
    ["{change};size>sise", ""],
    ["{change};size>sise", "abort"],
    ["{change};abort"],
    ["{change};sleep_then_save"],  // The signal comes while the editor is open.
  )
  with_editor((earlier + ending).map(line => line[..]), () => {
    command = start_command("ring.bin -o out.bin")
    if command.wait_for_exit(10s) is none { command.signal(:term) }
    expect command.wait_for_exit(20s) is not none
    expect temporary_files().any(path => scenarios.holds(read_file(path), "len 65"))
    for path in temporary_files() {
      expect details_of(path).mode == 0o600 and command.stderr().contains("{path}\n")
    }
  })
}
