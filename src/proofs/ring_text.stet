// What a text means, and that parsing undoes formatting.
part of ring_text

import ../snapshot

pub proof fn parsing_undoes_formatting(ring: Ring, comment: Str) {
  claim parse(format(ring, comment)) == ring

  written_lines_describe(format(ring, comment).lines(), ring)
}

// This is the format's own round trip, with any comment. Users rely on the one that goes through
// the editor, `editing.unchanged_text_gives_original_bytes`.
pub proof fn bytes_survive_formatting_and_parsing(bytes: [u8], comment: Str) {
  claim if snapshot.decode(bytes) returns ring {
    snapshot.encode(parse(format(ring, comment))) == bytes
  }

  snapshot.encoding_undoes_decoding(bytes)
  if snapshot.decode(bytes) returns ring { parsing_undoes_formatting(ring, comment) }
}

// Writing out the zeros of a line that says `empty` changes neither whether a text can be read, nor
// its ring. What's saved, reported and listed depends only on that ring.
pub proof fn empty_means_the_same_as_zeros(
  before: [[u8]],
  short: [u8],
  long: [u8],
  after: [[u8]],
  ring: Ring,
) {
  require entry.is_short_for(short, long)
  claim describe(before + [short] + after, ring) == describe(before + [long] + after, ring)

  entry.both_forms_say_the_same(short, long)
}

// Whether the lines, apart from those that are blank or only a comment, say the ring's size, its
// driver, its device and each of its descriptors, in that order, and nothing else.
pub spec fn describe(lines: [[u8]], ring: Ring) -> Bool {
  opaque

  saying = saying_lines(lines)
  saying.size == 3 + ring.descriptors.size
    and every i in 0..saying.size { entry.says(saying[i], entry_at(ring, i)) }
}

pub spec fn saying_lines(lines: [[u8]]) -> [[u8]] {
  lines.filter(line => not entry.says_nothing(line))
}

spec fn are_read_from(entries: [Located], lines: [[u8]]) -> Bool {
  entries.size == lines.size and every i in 0..lines.size { entry.says(lines[i], entries[i].entry) }
}

proof fn next_saying_line(lines: [[u8]], at: Int) {
  require 0 <= at < lines.size

  spec before = saying_lines(lines[..at])
  claim saying_lines(lines[..at + 1])
    == if entry.says_nothing(lines[at]) { before } else { before + [lines[at]] }
  claim if not entry.says_nothing(lines[at]) { saying_lines(lines).get(before.size) == lines[at] }
}

pub proof fn written_lines_describe(lines: [[u8]], ring: Ring) {
  require are_lines_for(lines, ring)
  claim describe(lines, ring)

  spec comments = comment_count(lines, ring)

  // Each line after the comments says its entry, so none of them is left out.
  prove saying_lines(lines[comments..]) == lines[comments..]
}

// Whether the lines are some comments, and then one for each of the ring's entries.
pub spec fn are_lines_for(lines: [[u8]], ring: Ring) -> Bool {
  comments = comment_count(lines, ring)
  comments >= 0
    and (every i in 0..comments { lines[i].starts_with("#") })
    and every i in comments..lines.size {
      entry.is_line_for(lines[i], entry_at(ring, i - comments))
    }
}

spec fn comment_count(lines: [[u8]], ring: Ring) -> Int { lines.size - 3 - ring.descriptors.size }

spec fn entry_at(ring: Ring, at: Int) -> Entry {
  if 3 <= at < 3 + ring.descriptors.size {
    return :descriptor(u16(at - 3), ring.descriptors[at - 3])
  }

  match at {
    1 => :driver(ring.driver)
    2 => :device(ring.device)
    else => :size(u16(ring.descriptors.size))
  }
}

spec fn are_first_entries(entries: [Located], ring: Ring) -> Bool {
  every i in 0..entries.size { entries[i].entry == entry_at(ring, i) }
}

spec fn are_in_order(entries: [Located], ring_size: Int) -> Bool {
  every i in 0..entries.size {
    entries[i].entry is :descriptor(index, descriptor) and index == i and descriptor.id < ring_size
  }
}

spec fn are_collected(descriptors: [Descriptor], entries: [Located]) -> Bool {
  descriptors.size == entries.size and every i in 0..entries.size {
    entries[i].entry is :descriptor(_, descriptor) and descriptors[i] == descriptor
  }
}

pub spec fn ended_lines(lines: [[u8]]) -> [u8] { lines.flat_map(line => line + ['\n']) }

pub proof fn ended_lines_split(lines: [[u8]]) {
  require every line in lines { not line.has('\n') and not line.ends_with("\r") }
  claim ended_lines(lines).line_list() == lines
  claim if lines.size > 0 { ended_lines(lines).starts_with(lines[0] + ['\n']) }

  if lines.size > 0 {
    ended_lines_split(lines[1..])
    prove ended_lines(lines) == lines[0] + ['\n'] + ended_lines(lines[1..])
  }
}

pub spec fn is_ascii(text: [u8]) -> Bool {
  every c in text { c < 128 }
}

proof fn lines_are_ascii(text: [u8]) {
  decreases text.size
  claim if is_ascii(text) {
    every line in text.line_list() { is_ascii(line) }
  }

  spec end = text.find_or_end('\n')
  if end < text.size { lines_are_ascii(text[end + 1..]) }
}

// It has the s of "size".
pub proof fn description_is_not_blank(text: Str, ring: Ring) {
  require describe(text.lines(), ring)
  claim not text.is_blank()

  spec line = saying_lines(text.lines())[0]
  prove entry.says(line, entry_at(ring, 0))
  lines_have_no_other_bytes(text, 's')
}

proof fn lines_have_no_other_bytes(text: [u8], byte: u8) {
  decreases text.size
  claim text.has(byte) or every line in text.line_list() { not line.has(byte) }

  spec end = text.find_or_end('\n')
  if end < text.size { lines_have_no_other_bytes(text[end + 1..], byte) }
}
