// One line of a ring's text. Words are separated by any spaces, and # starts a comment.
//
//   size 3
//   driver wrap 1 next 2
//   device wrap 1 next 1
//   desc 0 addr 0x0000000000001000 len 1500 id 2 flags write avail used
//   desc 1 empty
import ./ring { Descriptor, Flag, Position }

part proofs/entry

must not panic

pub type Entry =
  | size(u16)
  | driver(Position)
  | device(Position)
  | descriptor(index: u16, descriptor: Descriptor)

// What `desc N empty` stands for.
const empty_descriptor = Descriptor { address: 0, length: 0, id: 0, flags: 0 }

// Why a line can't be read.
pub type BadLine =
  | unknown_keyword(Text)
  | wrong_form(Keyword)
  | bad_number(field: Text, word: Text, largest: u64)
  | unknown_flag(Text)

pub table Keyword | form: Str {
  size            | "size N"
  driver          | "driver wrap 0|1 next N"
  device          | "device wrap 0|1 next N"
  desc            | "desc N addr N len N id N flags NAME..."
}

BadLine is Shown {
  fn text(self) -> Text {
    match self {
      :unknown_keyword(word) => "a line starts with size, driver, device or desc, and not `{word}`"
      :wrong_form(keyword) => "expected `{keyword.form}`"
      :bad_number(field, word, largest) =>
        "{field} must be a number from 0 to {largest}, and not `{word}`"
      :unknown_flag(word) => "`{word}` isn't a flag. The flags are next, write, indirect, avail, used, bit3 to bit6 and bit8 to bit14"
    }
  }
}

pub fn format(entry: Entry) -> Text {
  claim is_line_for(result.bytes, entry)

  words_of(entry).join(" ")
}

// Returns none for a line that's blank or only a comment.
pub fn parse(line: Str) -> Entry? fails BadLine {
  claim if succeeds {
    if result is some(entry) { says(line.bytes, entry) } else { says_nothing(line.bytes) }
  }

  claim every entry: Entry {
    if says(line.bytes, entry) { succeeds and result == entry }
  }

  claim if says_nothing(line.bytes) { succeeds and result is none }

  (content, _) = line.cut('#')
  words = content.words().list()
  if words.is_empty() { none } else { parse_words(words) }
}

fn words_of(entry: Entry) -> List<Text> {
  claim spells(result, entry) and every word in result { is_word(word) }
  claim is_shortest(result, entry)

  match entry {
    :size(size) => ["size", "{size}"]
    :driver(position) => ["driver", "wrap", "{Int(position.wrap)}", "next", "{position.next}"]
    :device(position) => ["device", "wrap", "{Int(position.wrap)}", "next", "{position.next}"]
    // Having no flags isn't enough, since the other fields have to be read back too.
    :descriptor(index, descriptor) if descriptor == empty_descriptor => ["desc", "{index}", "empty"]
    :descriptor(index, descriptor) => {
      Descriptor { address, length, id, .. } = descriptor
      fields: List<Text> = [
        "desc",
        "{index}",
        "addr",
        "0x{address.hex(16)}",
        "len",
        "{length}",
        "id",
        "{id}",
        "flags",
      ]
      fields + flag_names(descriptor)
    }
  }
}

fn flag_names(descriptor: Descriptor) -> List<Text> {
  claim flags_named(result) == descriptor.flags and every name in result { is_word(name) }

  var names = List<Text>()
  for bit, flag in Flag.all {
    invariant flags_named(names) == low_bits(descriptor.flags, bit)

    proof next_flag(descriptor, bit)
    if descriptor.has(flag) { names.push(flag.name) }
  }

  names
}

fn parse_words(words: [Str]) -> Entry fails BadLine {
  require words.size > 0
  claim if succeeds { spells(words, result) }
  claim every entry: Entry {
    if spells(words, entry) { succeeds and result == entry }
  }

  match words {
    ["size", size] => :size(u16(parse_number("size", size, 0xffff)))
    ["driver", "wrap", wrap, "next", next] => :driver(parse_position(wrap, next))
    ["device", "wrap", wrap, "next", next] => :device(parse_position(wrap, next))
    ["desc", index, "empty"] =>
      :descriptor(u16(parse_number("desc", index, 0xffff)), empty_descriptor)
    ["desc", index, "addr", address, "len", length, "id", id, "flags", ..] => :descriptor(
      u16(parse_number("desc", index, 0xffff)),
      Descriptor {
        address: parse_number("addr", address, 0xffff_ffff_ffff_ffff),
        length: u32(parse_number("len", length, 0xffff_ffff)),
        id: u16(parse_number("id", id, 0xffff)),
        flags: parse_flags(words[9..]),
      },
    )
    else => fail :wrong_form(Keyword.from_name(words[0]) else fail :unknown_keyword(words[0]))
  }
}

fn parse_position(wrap: Str, next: Str) -> Position fails BadLine {
  Position {
    wrap: parse_number("wrap", wrap, 1) == 1,
    next: u16(parse_number("next", next, 0xffff)),
  }
}

// Reads a decimal number, or a hexadecimal one after 0x.
fn parse_number(field: Str, word: Str, largest: u64) -> u64 fails BadLine {
  claim if succeeds { result <= largest and is_number(word, result) }
  claim if number_in(word) is some(value) and value <= largest { succeeds and result == value }

  number = if word.strip_prefix("0x") is some(digits) {
    digits.bytes.parse_digits_u64(16)
  } else {
    word.to_u64()
  }

  if number is some(value) and value <= largest { return value }
  fail :bad_number(field, word, largest)
}

fn parse_flags(names: [Str]) -> u16 fails BadLine {
  claim if flags_named(names) is some(named) { succeeds and result == named } else { fails }

  var flags = u16(0)
  for at, name in names {
    invariant flags_named(names[..at]) == flags

    flag = Flag.from_name(name) else fail :unknown_flag(name)
    flags |= flag.mask()
  }

  flags
}
