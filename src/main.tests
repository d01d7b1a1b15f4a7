// These tests run the real main on a simulated machine.
import server/scenarios { CommandResult, run_command, write_file }
import ./samples { sample_bytes }

fn with_tool(scene: fn()) {
  scenarios.run(main, autostart: false, files: [("ring.bin", sample_bytes())], scene)
}

const all_clear = "No descriptor contradicts the driver's wrap counter.\n"

test "a consistent ring exits with 0" with scenarios {
  with_tool(() => {
    expect run_command("ring.bin") == CommandResult { stdout: all_clear }
  })
}

test "a contradiction is named, and exits with 1" with scenarios {
  with_tool(() => {
    var bytes = sample_bytes()
    bytes[38] = 0
    write_file("ring.bin", bytes)
    outcome = run_command("ring.bin")
    expect outcome.exit_code == 1 and outcome.stdout.starts_with("Descriptor 1 contradicts")
  })
}

test "a missing or invalid snapshot is refused" with scenarios {
  with_tool(() => {
    expect run_command("x")
      == CommandResult { exit_code: 2, stderr: "ringedit: \"x\": no such file or folder\n" }

    write_file("short.bin", sample_bytes()[..40])
    expect run_command("short.bin") == CommandResult {
      exit_code: 2,
      stderr: "ringedit: short.bin isn't a valid snapshot: it has 40 bytes, but a ring of size 3 takes 56\n",
    }
  })
}
