// A signal ends an edit, and loses no change. test/signals.py sends real ones.
import sim
import unix
import server/scenarios { read_file_bytes, start_command }
import ./samples { marked_used_bytes, sample_bytes }
import ./scenes {
  details_of, kept_path, kept_text, mark_used, refused, run_and_interfere, temporary_files,
  with_editor,
}

test "a signal keeps the changes, from the open editor or from the one before" with scenarios {
  signal = each(unix.SignalKind.hup, :term)
  script = each<List<Str>>(
    ["len 64>len 65;sleep_then_save"],
    ["len 64>len 65;size>sise", "sleep_then_save"],
    ["size>sise", "len 64>len 65;sleep_then_save"],
  )
  with_editor(script, () => {
    outcome = run_and_interfere("ring.bin", limit: 20s, command => command.signal(signal))
    expect outcome.exit_code == signal.exit_code() and outcome.stdout == ""
    expect outcome.stderr.starts_with("ringedit: nothing was saved: interrupted\n")
    expect kept_text(outcome.stderr).contains("len 65")
    expect temporary_files().all(path => outcome.stderr.contains("{path}\n"))
    expect read_file_bytes("ring.bin") == sample_bytes()
  })
}

test "a signal before any change leaves no file behind" with scenarios {
  signal = each(unix.SignalKind.hup, :term)
  with_editor(["sleep_then_save"], () => {
    outcome = run_and_interfere("ring.bin", limit: 20s, command => command.signal(signal))
    expect outcome == refused(signal.exit_code(), "nothing was saved: interrupted")
    expect temporary_files().is_empty()
  })
}

const most_file_operations = 30

// The editor saves the change and waits. The signal comes then, or just as the run is suspended.
test "wherever a run is suspended, and for however long, a signal doesn't lose the change"
    with scenarios {
  signal = each(unix.SignalKind.hup, :term)
  is_signaled_first = each(true, false)
  operation = each(1..=most_file_operations)
  script = each<List<Str>>(
    ["{mark_used};renew;sleep_then_quit"],
    ["{mark_used};size>sise", "sleep_then_quit"],
    ["size>sise", "sise>size;{mark_used};renew;sleep_then_quit"],
  )
  with_editor(script, () => {
    command = start_command("ring.bin")
    scenarios.wait(1s)
    (exit_code, suspension) = sim.pause_at_file_operation(
      operation,
      2h,
      () => {
        if is_signaled_first { command.signal(signal) }
        command.wait_for_exit(3h)
      },
      _ => {
        if not is_signaled_first { command.signal(signal) }
        scenarios.wait(1h)
      },
    )

    if operation == most_file_operations { expect suspension is none }  // So none was left out.
    if suspension is not none { expect exit_code == signal.exit_code() }
    if read_file_bytes("ring.bin") != marked_used_bytes() {
      expect kept_text(command.stderr()).contains("id 1 flags avail used")
      expect details_of(kept_path(command.stderr())).mode == 0o600
    }
  })
}
