// What the commands print, and the exit code that goes with it. The report goes to standard output,
// and all else to standard error.
import io
import system
import ./buffers
import ./findings
import ./ring { Ring }
import ./ring_text
import ./snapshot

pub table Exit | code: u8 {
  consistent   | 0
  inconsistent | 1
  bad_input    | 2
  not_saved    | 3
}

pub type ReportForm =
  | brief    // the verdict and the first fault, as after an edit
  | listing  // the pending buffers, the verdict and every fault

// Checks the ring, and prints what was found.
pub fn print_report(ring: Ring, is_in_order: Bool, form: ReportForm) -> Exit {
  spec checked = findings.check(ring, is_in_order)
  claim result == if checked.is_consistent() { Exit.consistent } else { :inconsistent }
  claim if form is :brief { io.printed() == ring_text.ended_lines(checked.report()) }
  claim if form is :listing {
    io.printed() == ring_text.ended_lines(buffers.lines(ring) + checked.full_report())
  }

  found = findings.check(ring, is_in_order)
  match form {
    :brief => print_lines(found.report())
    :listing => print_lines(buffers.lines(ring) + found.full_report())
  }

  if found.is_consistent() { :consistent } else { :inconsistent }
}

// Prints a message that doesn't decide the exit code.
pub fn note(message: Str) { io.print_error("ringedit: {message}") }

pub fn note_mistakes(mistakes: [ring_text.Mistake]) {
  for mistake in mistakes { note("{mistake}") }
}

pub fn bad_input(message: Str) -> u8 { error(:bad_input, message) }

pub fn invalid_snapshot(path: Path, reason: snapshot.Invalid) -> u8 {
  bad_input("{path} isn't a valid snapshot: {reason}")
}

// `whereabouts` say where the user's changes were kept.
pub fn not_saved(message: Str, whereabouts: [Text]) -> u8 {
  code = error(:not_saved, message)
  for place in whereabouts { note(place) }
  code
}

fn print_lines(lines: [Text]) {
  claim io.printed() == ring_text.ended_lines(lines)

  for line in lines { Console.print(line) }
}

fn error(exit: Exit, message: Str) -> u8 {
  io.report(exit.code, "ringedit: {system.unquoted_line(message)}")
}
