fn with_flags(flags: u16) -> Entry {
  :descriptor(7, Descriptor { address: 0xabc, length: 64, id: 2, flags })
}

const before_flags = "desc 7 addr 0x0000000000000abc len 64 id 2 flags"

test "each kind of line" {
  expect format(:size(256)) == "size 256"
  expect format(:driver(Position { wrap: true, next: 2 })) == "driver wrap 1 next 2"
  expect format(:device(Position { wrap: false, next: 9 })) == "device wrap 0 next 9"
  expect format(with_flags(0)) == before_flags
}

test "the flags have virtio's names and bits" {
  (flags, names) = each(
    (0x0001, "next"),
    (0x0002, "write"),
    (0x0004, "indirect"),
    (0x0080, "avail"),
    (0x8000, "used"),
    (0x4188, "bit3 avail bit8 bit14"),
  )

  expect format(with_flags(u16(flags))) == "{before_flags} {names}"
}

test "a line reads back" (entry: Entry) { expect parse(format(entry)) == entry }

test "the largest values read back" {
  entry: Entry = :descriptor(0xffff, Descriptor {
    address: 0xffff_ffff_ffff_ffff,
    length: 0xffff_ffff,
    id: 0xffff,
    flags: 0xffff,
  })

  expect parse(format(entry)) == entry
}

test "spacing, comments, the base of a number and the order of flags are free" {
  expect parse(each("", " \t", "# size 3", "  #")) is none
  expect parse("\tdesc  0x7 addr 2748 len 0x40 id 02 flags used avail# next") == with_flags(0x8080)
  expect parse("desc 7 addr 0xABC len 64 id 2 flags") == with_flags(0)
}

test "a number that's malformed or too large for its field is refused" {
  word = each("65536", "0x10000", "-1", "+1", "0x", "1.0", "ff", "99999999999999999999999")
  expect parse("size {word}") fails :bad_number("size", _, 0xffff)
  expect parse("driver wrap 1 next {word}") fails :bad_number("next", _, 0xffff)
  expect parse("desc {word} addr 0 len 0 id 0 flags") fails :bad_number("desc", _, 0xffff)
  expect parse("desc {word} empty") fails :bad_number("desc", _, 0xffff)
  expect parse("desc 0 addr 0 len 0 id {word} flags") fails :bad_number("id", _, 0xffff)
  expect parse("device wrap 2 next 0") fails :bad_number("wrap", "2", 1)
  expect parse("desc 0 addr 0 len 0x100000000 id 0 flags") fails :bad_number("len", _, _)
  expect parse("desc 0 addr 0x10000000000000000 len 0 id 0 flags") fails :bad_number("addr", _, _)
}

test "a line of the wrong form is refused" {
  expect parse("sise 3") fails :unknown_keyword("sise")
  expect parse(each("size", "size 3 4")) fails :wrong_form(:size)
  expect parse("driver next 1 wrap 1") fails :wrong_form(:driver)
  expect parse("desc 0 addr 0 len 0 id 0") fails :wrong_form(:desc)
  expect parse("{before_flags} avail usde") fails :unknown_flag("usde")
}

const zeros = Descriptor { address: 0, length: 0, id: 0, flags: 0 }

test "empty stands for zeros, with any descriptor's number, spacing and comment" {
  line = each(
    "desc 7 empty",
    " \tdesc\t0x7   empty  # spare",
    "desc 07 empty# avail",
    "desc 7 addr 0 len 0 id 0 flags",
  )

  expect parse(line) == :descriptor(7, zeros)
  expect parse("desc 65535 empty") == :descriptor(0xffff, zeros)
}

test "empty is in lower case, ends its line, and isn't a flag" {
  rest = each("0 Empty", "0 EMPTY", "empty", "0 empty avail", "0 empty empty", "0 empty flags")
  expect parse("desc {rest}") fails :wrong_form(:desc)
  expect parse("desc 0 empty addr 0 len 0 id 0 flags") fails :wrong_form(:desc)
  expect parse("desc 0 addr 0 len 0 id 0 flags empty") fails :unknown_flag("empty")
}

test "a descriptor is shown as empty only if it's all zeros" {
  (descriptor, shown) = each(
    (zeros, "empty"),
    (Descriptor { ..zeros, address: 1 }, "addr 0x0000000000000001 len 0 id 0 flags"),
    (Descriptor { ..zeros, length: 1 }, "addr 0x0000000000000000 len 1 id 0 flags"),
    (Descriptor { ..zeros, id: 1 }, "addr 0x0000000000000000 len 0 id 1 flags"),
    (Descriptor { ..zeros, flags: 0x0008 }, "addr 0x0000000000000000 len 0 id 0 flags bit3"),
  )

  expect format(:descriptor(7, descriptor)) == "desc 7 {shown}"
}
