// Shows a text's mistakes in the text itself, as comments that can be told from the user's own.
import ./ring_text { Mistake }

part proofs/error_marks

must not panic

const mark = "#!"

// Puts a summary at the top, and each mistake below its line.
pub fn add(text: Str, mistakes: [Mistake]) -> Text {
  var marked = "{mark} This text has {mistakes.size.with_noun("error", "errors")}. Look for the lines that start with {mark}.\n"
  marked.add("{mark} To give up, quit without changing anything.\n")

  by_line = mistakes.group_by(mistake => mistake.line)
  for index, line in text.lines() {
    marked.add("{line}\n")
    if by_line.get(index) is some(here) { add_marks(edit marked, "in the line above", here) }
  }

  if by_line.get(none) is some(at_end) { add_marks(edit marked, "at the end", at_end) }
  marked
}

// It also drops byte order marks, and ends every line with a plain LF, so that two texts that
// differ only in how an editor saved them come out equal.
pub fn remove(text: Str) -> Text {
  claim result.bytes == ring_text.ended_lines(unmarked(lines_of(text)))

  var plain = ""
  for at, line in without_byte_order_marks(text).lines() {
    invariant plain.bytes == ring_text.ended_lines(unmarked(lines_of(text)[..at]))

    proof next_line(lines_of(text), at)
    if not line.starts_with(mark) { plain.add("{line.trim_end_chars("\r")}\n") }
  }

  plain
}

pub fn without_byte_order_marks(text: Str) -> Text {
  claim result.lines() == lines_of(text)

  proof no_byte_order_mark_is_left(text)
  text.replace("\u{feff}", "")
}

fn add_marks(edit marked: Text, place: Str, mistakes: [Mistake]) {
  for mistake in mistakes { marked.add("{mark} Error {place}: {mistake.problem}\n") }
}
