// ringedit SNAPSHOT
//
// Reads a snapshot of a packed descriptor ring, and checks it.
import cli
import io
import system
import ./snapshot
import ./validation

// Checks a snapshot of a packed descriptor ring.
data Options { file: cli.File }

Options is cli.Cli { file as "SNAPSHOT" }

fn report_error(exit_code: u8, message: Str) -> u8 {
  io.report(exit_code, "ringedit: {system.unquoted_line(message)}")
}

fn main() -> u8 {
  options = cli.read<Options>("ringedit") catch e { return cli.report(e) }
  path = options.file.path()
  original = io.read(path, max_bytes: snapshot.max_bytes) catch e { return report_error(2, "{e}") }
  ring = snapshot.decode(original) catch e {
    return report_error(2, "{path} isn't a valid snapshot: {e}")
  }

  verdict = validation.validate(ring)
  Console.print(verdict.lines().join("\n"))
  if verdict.is_consistent() { 0 } else { 1 }
}
