// Which file a save writes, and when it's refused.
import system
import server/scenarios {
  CommandResult, main_host, read_file, read_file_bytes, run_command, start_command, write_file,
}
import ./samples { broken_chain_bytes, marked_used_bytes, new_ring_bytes, sample_bytes }
import ./scenes {
  Meddling, all_clear, changed_meanwhile, contents_of, details_of, kept_text, make_names, mark_used,
  marked_used_report, names, not_changed, refused, run_and_interfere, temporary_files, with_editor,
}

test "a snapshot whose ring is unchanged isn't rewritten in place" with scenarios {
  (step, stderr) = each<(Str, Str)>(("", not_changed), ("len 64>len 0x40", ""))
  with_editor([step], () => {
    before = details_of("ring.bin")
    scenarios.wait(1m)
    expect run_command(each("ring.bin", "ring.bin -o ring.bin", "ring.bin -o ./ring.bin"))
      == CommandResult { stdout: all_clear, stderr }
    after = details_of("ring.bin")
    expect after.is_same_file(before) and after.modified == before.modified
  })
}

test "with -o, the snapshot is left as it is" with scenarios {
  with_editor(["driver wrap 1 next 2>driver wrap 1 next 1"], () => {
    outcome = run_command("ring.bin -o out.bin")
    expect outcome.exit_code == 1 and outcome.stdout.starts_with("Descriptor 1 contradicts")
    var moved = sample_bytes()
    moved[4] = 1
    expect read_file_bytes("out.bin") == moved
    expect read_file_bytes("ring.bin") == sample_bytes()
  })
}

test "-o may be a hard link to the snapshot, which is still left as it is" with scenarios {
  with_editor([mark_used], () => {
    main_host().run_function(() => file_details.make_hard_link("ring.bin", "out.bin"))
    expect run_command("ring.bin -o out.bin").exit_code == 1
    expect read_file_bytes("ring.bin") == sample_bytes()
    expect read_file_bytes("out.bin") == marked_used_bytes()
  })
}

test "a save changes the name that it was asked to, and no other" with scenarios {
  (input, input_leads_to) = names[each(0..names.size)]
  (option, saved_to) = if each(true, false) {
    (out, out_leads_to) = names[each(0..names.size)]
    ("-o {out}", out_leads_to)
  } else {
    ("", input_leads_to)
  }

  with_editor([mark_used], () => {
    make_names()
    expect run_command("{input} {option}").exit_code == 1
    for (name, leads_to) in names {
      expect main_host().run_function(() => io.read(system.any_path(name)))
        == if leads_to == saved_to { marked_used_bytes() } else { sample_bytes() }
    }
  })
}

test "a hopeless -o is refused before the editor opens" with scenarios {
  (arguments, message) = each(
    ("ring.bin -o nope/out.bin", `"nope/out.bin": no such file or folder`),
    ("ring.bin -o captures", `"captures": it's a folder`),
    (
      "--in-order ring.bin --out captures/monday/out.bin",
      `"captures/monday/out.bin": no such file or folder`,
    ),
    ("ring.bin -o captures/old.bin/out.bin", `"captures/old.bin/out.bin": it isn't a folder`),
  )

  with_editor([""], () => {
    for path in ["ring.bin", "captures/old.bin"] { write_file(path, new_ring_bytes()) }
    before = main_host().edit_disk(disk => copy disk.files)
    expect run_command(arguments) == refused(2, message)
    expect main_host().edit_disk(disk => disk.files == before)
    expect run_command("--buffers {each("ring.bin", "captures/old.bin")}")
      == CommandResult { stdout: "pending buffers 0 descriptors 0 of 2\n{all_clear}" }
  })
}

test "a crash or a failing disk leaves the old snapshot or the new one" with scenarios {
  with_editor([mark_used], () => {
    var exit_code: Int? = none
    _ = simulate(() => { exit_code = run_command("ring.bin").exit_code })
    saved = read_file_bytes("ring.bin")
    expect saved == marked_used_bytes() or (saved == sample_bytes() and exit_code != 1)
  })
}

test "a crash or a failing disk leaves the old -o file or the new one" with scenarios {
  with_editor([mark_used], () => {
    write_file("out.bin", "old")
    main_host().run_function(() => {
      io.sync("out.bin")
      io.sync_parent("out.bin")
    })

    var exit_code: Int? = none
    _ = simulate(() => { exit_code = run_command("ring.bin -o out.bin").exit_code })
    saved = read_file_bytes("out.bin")
    expect saved == marked_used_bytes() or (saved == "old".bytes and exit_code != 1)
    expect read_file_bytes("ring.bin") == sample_bytes()
  })
}

test "a snapshot that's replaced while the editor is open stays, and the changes are kept"
    with scenarios {
  with_editor(["sleep_then_save;len 64>len 65"], () => {
    outcome = run_and_interfere("ring.bin", _ => write_file("ring.bin", marked_used_bytes()))
    expect outcome.exit_code == 3 and kept_text(outcome.stderr).contains("len 65")
    expect read_file_bytes("ring.bin") == marked_used_bytes()
  })
}

test "a capture that's written to -o during the edit stays" with scenarios {
  with_editor(["{mark_used};sleep_then_quit"], () => {
    outcome = run_and_interfere("ring.bin -o out.bin", _ => write_file("out.bin", "capture"))
    expect read_file("out.bin") == "capture"
    expect outcome.exit_code == 3 and outcome.stdout == marked_used_report
    expect outcome.stderr.starts_with("ringedit: couldn't save: \"out.bin\": ")
    expect kept_text(outcome.stderr).contains("id 1 flags avail used")
  })
}

test "a save goes ahead just when its file holds what it did before the editor opened"
    with scenarios {
  target = each("ring.bin", "to-ring.bin", "hard.bin", "copy.bin", "to-hard.bin", "new.bin")
  meddling = each(Meddling.all)

  // An unchanged ring is saved too, unless that would be in place.
  is_changed = target == "ring.bin" or each(true, false)
  (step, edited, report, exit_code) = if is_changed {
    (mark_used, marked_used_bytes(), marked_used_report, 1)
  } else {
    ("", sample_bytes(), all_clear, 0)
  }

  with_editor(["{step};sleep_then_quit"], () => {
    make_names()
    before = contents_of(target)
    outcome = run_and_interfere("ring.bin -o {target}", _ => meddling.apply(target))
    expect outcome.stdout == report
    expect outcome.stderr.count(not_changed) == Int(not is_changed)
    if meddling.result(before) == before {
      expect outcome.exit_code == exit_code and contents_of(target) == edited
      expect temporary_files().is_empty()
    } else {
      expect outcome.exit_code == 3 and contents_of(target) == meddling.result(before)
      expect outcome.stderr.contains("ringedit: couldn't save: \"{target}\": ")
      expect temporary_files().size == Int(is_changed)
      if is_changed {
        expect kept_text(outcome.stderr).contains("id 1 flags avail used")
      }
    }
  })
}

// This is where it matters whether -o was the snapshot before the edit, or still is at the save.
test "a link at -o that stops leading to the snapshot is saved to as another file" with scenarios {
  with_editor(["{mark_used};sleep_then_quit"], () => {
    make_names()
    is_refused = each(true, false)
    outcome = run_and_interfere("ring.bin -o to-ring.bin", _ => {
      (if is_refused { Meddling.other_ring } else { :same_bytes }).apply("to-ring.bin")
      write_file("ring.bin", "capture")
    })

    expect read_file("ring.bin") == "capture" and outcome.stdout == marked_used_report
    if is_refused {
      expect outcome.exit_code == 3 and contents_of("to-ring.bin") == broken_chain_bytes()
      expect outcome.stderr.starts_with("ringedit: couldn't save: \"to-ring.bin\": ")
    } else {
      expect outcome.exit_code == 1 and contents_of("to-ring.bin") == marked_used_bytes()
      expect outcome.stderr == changed_meanwhile("ring.bin")
    }
  })
}

test "of two edits that save to one file at once, one is saved and one is kept" with scenarios {
  with_editor(["len 64>len 65;sleep_then_quit", "len 64>len 66;sleep_then_quit"], () => {
    if each(true, false) { write_file("out.bin", "old") }
    first = start_command("ring.bin -o out.bin")
    expect scenarios.becomes_true(
      1s,
      () => read_file("script") == "len 64>len 66;sleep_then_quit\n",
    )
    second = start_command("ring.bin -o out.bin")
    codes = (first.wait_for_exit(5m), second.wait_for_exit(5m))
    expect codes is (some(0), some(3)) | (some(3), some(0))
    (saved, kept, loser) = if codes.0 == 0 { (65, 66, second) } else { (66, 65, first) }
    expect run_command("--buffers out.bin").stdout.contains("readable {saved} ")
    expect kept_text(loser.stderr()).contains("len {kept} ")
  })
}

test "of two edits at once, the later doesn't overwrite the earlier" with scenarios {
  with_editor(["sleep_then_save;len 64>len 65", mark_used], () => {
    slow = run_and_interfere(each("ring.bin", "ring.bin -o ring.bin"), _ => {
      expect run_command("ring.bin").exit_code == 1
    })

    expect slow.exit_code == 3
    expect read_file_bytes("ring.bin") == marked_used_bytes()
  })
}
