// Removing the marks doesn't change which ring a text describes, if any.
part of error_marks

import ../entry
import ../ring { Ring }

pub proof fn removing_keeps_the_meaning(text: Str, ring: Ring) {
  claim ring_text.describe(remove(text).lines(), ring) == ring_text.describe(lines_of(text), ring)

  removed_lines(text)
  unmarked_say_the_same(lines_of(text))
  spec saying = ring_text.saying_lines(lines_of(text))
  prove every i in 0..saying.size {
    every said: entry.Entry {
      entry.says(saying[i].trim_end_chars("\r"), said) == entry.says(saying[i], said)
    }
  } by {
    entry.trailing_returns_are_ignored(saying[i])
  }
}

// The lines of a text that an editor saved.
pub spec fn lines_of(text: [u8]) -> [[u8]] { text.replace("\u{feff}", "").line_list() }

spec fn unmarked(lines: [[u8]]) -> [[u8]] {
  lines.filter(line => not line.starts_with("#!")).map(line => line.trim_end_chars("\r"))
}

proof fn next_line(lines: [[u8]], at: Int) {
  require 0 <= at < lines.size

  spec before = ring_text.ended_lines(unmarked(lines[..at]))
  claim ring_text.ended_lines(unmarked(lines[..at + 1]))
    == if lines[at].starts_with("#!") {
      before
    } else {
      before + lines[at].trim_end_chars("\r") + ['\n']
    }

  prove lines[..at + 1] == lines[..at] + [lines[at]]
  prove unmarked(lines[..at + 1]) == unmarked(lines[..at]) + unmarked([lines[at]])
}

proof fn removed_lines(text: Str) {
  claim remove(text).lines() == unmarked(lines_of(text))

  no_byte_order_mark_is_left(text)
  lines_are_parts(text.bytes.replace("\u{feff}", ""))
  spec lines = unmarked(lines_of(text))
  prove every line in lines {
    not line.has('\n') and not line.ends_with("\r") and not line.starts_with("\u{feff}")
  }

  ring_text.ended_lines_split(lines)
}

proof fn lines_are_parts(text: [u8]) {
  require not text.contains("\u{feff}")
  decreases text.size
  claim every line in text.line_list() { not line.has('\n') and not line.starts_with("\u{feff}") }

  spec end = text.find_or_end('\n')
  prove not appears_at(text, "\u{feff}", 0)
  if end < text.size {
    prove every at in 0..text.size {
      if appears_at(text[end + 1..], "\u{feff}", at) { appears_at(text, "\u{feff}", end + 1 + at) }
    }

    lines_are_parts(text[end + 1..])
  }
}

proof fn unmarked_say_the_same(lines: [[u8]]) {
  decreases lines.size
  claim ring_text.saying_lines(unmarked(lines))
    == ring_text.saying_lines(lines).map(line => line.trim_end_chars("\r"))

  if lines.size > 0 {
    unmarked_say_the_same(lines[1..])
    entry.trailing_returns_are_ignored(lines[0])
    prove lines == [lines[0]] + lines[1..]
    prove unmarked(lines) == unmarked([lines[0]]) + unmarked(lines[1..])
    prove if lines[0].starts_with("#!") { entry.says_nothing(lines[0]) }
  }
}

// In valid UTF-8, the bytes on each side of one that's removed can't join up to make another.
proof fn no_byte_order_mark_is_left(text: [u8]) {
  require is_utf8(text)
  decreases text.size
  claim not text.replace("\u{feff}", "").contains("\u{feff}")
  claim not text.replace("\u{feff}", "").starts_with("\u{feff}")

  if text.find_bytes("\u{feff}") is some(at) {
    utf8_match(text, "\u{feff}", at)
    utf8_chars_cut(text, at + 3)
    no_byte_order_mark_is_left(text[at + 3..])
    utf8_replaced(text[at + 3..], "\u{feff}", "")
    spec rest = text[at + 3..].replace("\u{feff}", "")
    prove not is_continuation_byte(rest, 0)
    prove text.replace("\u{feff}", "") == text[..at] + rest
    prove every i in 0..at + rest.size + 1 { not appears_at(text[..at] + rest, "\u{feff}", i) } by {
      prove if i + 3 <= at { not appears_at(text, "\u{feff}", i) }
      prove not appears_at(rest, "\u{feff}", i - at)
    }
  }

  prove not appears_at(text.replace("\u{feff}", ""), "\u{feff}", 0)
}
