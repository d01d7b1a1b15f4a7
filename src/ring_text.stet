// The whole text of a ring: its size, the driver, the device, and then each descriptor in order.
import ./entry { BadLine, Entry, Keyword }
import ./ring { Descriptor, Ring }

part proofs/ring_text

must not panic

// Everything that's wrong with a text.
pub data Unreadable { mistakes: List<Mistake> } where mistakes.size > 0

// `line` counts from 0, and is none if the mistake is that the text ends too soon.
pub data Mistake { line: Size?, problem: Problem }

Mistake is Shown {
  fn text(self) -> Text {
    if @line is some(line) { "line {line + 1}: {@problem}" } else { "at the end: {@problem}" }
  }
}

pub type Problem =
  | bad_line(BadLine)
  | expected(Keyword)
  | wrong_count(ring_size: u16, count: Size)
  | out_of_order(expected: Int)
  | next_out_of_range(next: u16, ring_size: u16)
  | id_out_of_range(id: u16, ring_size: u16)

Problem is Shown {
  fn text(self) -> Text {
    match self {
      :bad_line(reason) => "{reason}"
      :expected(keyword) => "expected a line of the form `{keyword.form}`"
      :wrong_count(ring_size, count) => "the ring size is {ring_size}, but the text has {count.with_noun("descriptor", "descriptors")}"
      :out_of_order(expected) => "expected descriptor {expected}, since they go in order from 0"
      :next_out_of_range(next, ring_size) =>
        "the next index, {next}, isn't below the ring size, {ring_size}"
      :id_out_of_range(id, ring_size) =>
        "the buffer id, {id}, isn't below the ring size, {ring_size}"
    }
  }
}

// An entry, and the line that it was on.
data Located { line: Size, entry: Entry }

// Each line of `comment` goes above the ring, after a #.
pub fn format(ring: Ring, comment: Str) -> Text {
  claim are_lines_for(result.bytes.line_list(), ring) and not result.starts_with("\u{feff}")
  claim if is_ascii(comment) { is_ascii(result) }

  proof lines_are_ascii(comment)
  comments = comment.lines().map(line => comment_line(line))
  prove if is_ascii(comment) {
    every line in comments { is_ascii(line) }
  }

  lines = comments + entry_lines(ring)
  proof ended_lines_split(lines)
  prove if is_ascii(comment) {
    every line in lines { is_ascii(line) }
  }

  end_lines(lines)
}

// Reports every line that can't be read. If they all can, it reports where they don't make a ring.
pub fn parse(text: Str) -> Ring fails Unreadable {
  claim if succeeds { describe(text.lines(), result) }
  claim every ring: Ring {
    if describe(text.lines(), ring) { succeeds and result == ring }
  }

  assemble(parse_lines(text.lines()))
}

fn comment_line(line: Str) -> Text {
  content = line.trim_end()
  if content.is_empty() { "#" } else { "# {content}" }
}

fn entry_lines(ring: Ring) -> List<Text> {
  claim result.size == 3 + ring.size()
  claim every i in 0..result.size { entry.is_line_for(result[i].bytes, entry_at(ring, i)) }

  var lines: List<Text> = [
    entry.format(:size(u16(ring.size()))),
    entry.format(:driver(ring.driver)),
    entry.format(:device(ring.device)),
  ]

  for index, descriptor in ring.descriptors {
    lines.push(entry.format(:descriptor(u16(index), descriptor)))
  }

  lines
}

fn end_lines(lines: [Text]) -> Text {
  claim result.bytes == ended_lines(lines)

  var text = ""
  for line in lines { text.add("{line}\n") }
  text
}

fn parse_lines(lines: [Str]) -> List<Located> fails Unreadable {
  claim if succeeds { are_read_from(result, saying_lines(lines)) }
  claim every ring: Ring {
    if describe(lines, ring) { succeeds and are_first_entries(result, ring) }
  }

  var entries = List<Located>(), mistakes = List<Mistake>()
  for line, content in lines {
    invariant if mistakes.size == 0 { are_read_from(entries, saying_lines(lines[..line])) }

    proof next_saying_line(lines, line)
    parsed = entry.parse(content) catch reason {
      mistakes.push(Mistake { line, problem: :bad_line(reason) })
      continue
    }

    if parsed is some(found) { entries.push(Located { line, entry: found }) }
  }

  if not mistakes.is_empty() { fail Unreadable { mistakes } }
  entries
}

fn assemble(entries: [Located]) -> Ring fails Unreadable {
  claim if succeeds {
    entries.size == 3 + result.size() and are_first_entries(entries, result)
  }

  claim every ring: Ring {
    if entries.size == 3 + ring.size() and are_first_entries(entries, ring) {
      succeeds and result == ring
    }
  }

  some(:size(size)) = entries.get(0)?.entry else fail missing(:size, entries, 0)
  some(:driver(driver)) = entries.get(1)?.entry else fail missing(:driver, entries, 1)
  some(:device(device)) = entries.get(2)?.entry else fail missing(:device, entries, 2)

  var mistakes = List<Mistake>()
  if driver.next >= size {
    mistakes.push(entries[1].mistake(:next_out_of_range(driver.next, size)))
  }

  if device.next >= size {
    mistakes.push(entries[2].mistake(:next_out_of_range(device.next, size)))
  }

  descriptors = collect_descriptors(entries[3..], size, edit mistakes)
  if descriptors.size != size {
    mistakes.insert(0, entries[0].mistake(:wrong_count(size, descriptors.size)))
  }

  if not mistakes.is_empty() { fail Unreadable { mistakes } }
  Ring { driver, device, descriptors }
}

fn collect_descriptors(
  entries: [Located],
  ring_size: u16,
  edit mistakes: List<Mistake>,
) -> List<Descriptor> {
  claim if mistakes.size == 0 {
    old mistakes.size == 0
      and are_in_order(entries, ring_size)
      and are_collected(result, entries)
      and every descriptor in result { descriptor.id < ring_size }
  }

  claim if old mistakes.size == 0 and are_in_order(entries, ring_size) {
    mistakes.size == 0 and are_collected(result, entries)
  }

  var descriptors = List<Descriptor>(), expected = 0
  for at, located in entries {
    invariant if mistakes.size == 0 {
      expected == at
        and are_in_order(entries[..at], ring_size)
        and are_collected(descriptors, entries[..at])
    }

    :descriptor(index, descriptor) = located.entry else {
      mistakes.push(located.mistake(:expected(:desc)))
      continue
    }

    if index != expected { mistakes.push(located.mistake(:out_of_order(expected))) }
    if descriptor.id >= ring_size {
      mistakes.push(located.mistake(:id_out_of_range(descriptor.id, ring_size)))
    }

    descriptors.push(descriptor)

    // Counting on from the number that was written keeps one deleted line from upsetting the rest.
    expected = Int(index) + 1
  }

  descriptors
}

fn Located.mistake(self, take problem: Problem) -> Mistake { Mistake { line: @line, problem } }

// Says that the entry at `position` should have started with `keyword`.
fn missing(keyword: Keyword, entries: [Located], position: Size) -> Unreadable {
  Unreadable {
    mistakes: [Mistake { line: entries.get(position)?.line, problem: :expected(keyword) }],
  }
}
