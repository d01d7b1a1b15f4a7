// These tests run the real main on a simulated machine.
import server/scenarios { CommandResult, run_command, write_file }
import ./samples { sample_bytes }

fn with_tool(scene: fn()) {
  scenarios.run(main, autostart: false, files: [("ring.bin", sample_bytes())], scene)
}

test "a valid snapshot is accepted" with scenarios {
  with_tool(() => {
    expect run_command("ring.bin") == CommandResult { stdout: "The ring size is 3.\n" }
  })
}

test "a missing or invalid snapshot is refused" with scenarios {
  with_tool(() => {
    expect run_command("x")
      == CommandResult { exit_code: 2, stderr: "ringedit: \"x\": no such file or folder\n" }

    write_file("short.bin", sample_bytes()[..40])
    expect run_command("short.bin") == CommandResult {
      exit_code: 2,
      stderr: "ringedit: short.bin isn't a valid snapshot: it has 40 bytes, but a ring of size 3 takes 56\n",
    }
  })
}
