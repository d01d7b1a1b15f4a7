// Removing the marks doesn't change which ring a text describes, if any.
part of error_marks

import ../entry
import ../ring { Ring }

pub proof fn removing_keeps_the_meaning(text: Str, ring: Ring) {
  claim ring_text.describe(remove(text).lines(), ring) == ring_text.describe(lines_of(text), ring)

  removed_lines(text)
  unmarked_say_the_same(lines_of(text))
  spec saying = ring_text.saying_lines(lines_of(text))
  prove every i in 0..saying.size {
    every said: entry.Entry {
      entry.says(saying[i].trim_end_chars("\r"), said) == entry.says(saying[i], said)
    }
  } by {
    entry.trailing_returns_are_ignored(saying[i])
  }
}

// The lines of a text that an editor saved.
pub spec fn lines_of(text: [u8]) -> [[u8]] { text.replace("\u{feff}", "").line_list() }

spec fn unmarked(lines: [[u8]]) -> [[u8]] {
  lines.filter(line => not line.starts_with("#!")).map(line => line.trim_end_chars("\r"))
}

proof fn next_line(lines: [[u8]], at: Int) {
  require 0 <= at < lines.size

  spec before = ring_text.ended_lines(unmarked(lines[..at]))
  claim ring_text.ended_lines(unmarked(lines[..at + 1]))
    == if lines[at].starts_with("#!") {
      before
    } else {
      before + lines[at].trim_end_chars("\r") + ['\n']
    }
}

proof fn removed_lines(text: Str) {
  claim remove(text).lines() == unmarked(lines_of(text))

  no_byte_order_mark_is_left(text)
  spec lines = unmarked(lines_of(text))
  prove every line in lines {
    not line.has('\n') and not line.ends_with("\r") and not line.starts_with("\u{feff}")
  }

  ring_text.ended_lines_split(lines)
}

proof fn unmarked_say_the_same(lines: [[u8]]) {
  decreases lines.size
  claim ring_text.saying_lines(unmarked(lines))
    == ring_text.saying_lines(lines).map(line => line.trim_end_chars("\r"))

  if lines.size > 0 {
    unmarked_say_the_same(lines[1..])
    entry.trailing_returns_are_ignored(lines[0])
    prove lines == [lines[0]] + lines[1..]
    prove unmarked(lines) == unmarked([lines[0]]) + unmarked(lines[1..])
    prove if lines[0].starts_with("#!") { entry.says_nothing(lines[0]) }
  }
}

// In valid UTF-8, the bytes on each side of one that's removed can't join up to make another.
proof fn no_byte_order_mark_is_left(text: [u8]) {
  require is_utf8(text)
  decreases text.size
  claim not text.replace("\u{feff}", "").contains("\u{feff}")
  claim not text.replace("\u{feff}", "").starts_with("\u{feff}")

  if text.find_bytes("\u{feff}") is some(at) { no_byte_order_mark_is_left(text[at + 3..]) }
}
