// What a line means, whether the program or the user wrote it.
part of entry

// The flags' names stand for virtio's bits, and `bitN` for bit N.
pub proof fn flags_are_virtios() {
  claim Flag.next.mask() == 0x0001
    and Flag.write.mask() == 0x0002
    and Flag.indirect.mask() == 0x0004
  claim Flag.avail.mask() == 0x0080 and Flag.used.mask() == 0x8000
  claim Flag.all.size == 16
  claim every bit in 0..16 {
    bit is 0 | 1 | 2 | 7 | 15
      or (Flag.all[bit].name == "bit{bit}" and Flag.all[bit].mask() == 1 << bit)
  }
}

// Whether the words before any comment spell this entry, with none left over.
pub spec fn says(line: [u8], entry: Entry) -> Bool { spells(words_before_comment(line), entry) }

pub spec fn says_nothing(line: [u8]) -> Bool { words_before_comment(line).size == 0 }

spec fn words_before_comment(line: [u8]) -> [[u8]] { line[..line.find_or_end('#')].word_list() }

// What `format` promises about a line.
pub spec fn is_line_for(line: [u8], entry: Entry) -> Bool {
  is_plain(line) and spells(line.word_list(), entry) and is_shortest(line.word_list(), entry)
}

// Whether a descriptor says `empty` exactly when it's all zeros.
spec fn is_shortest(words: [[u8]], entry: Entry) -> Bool {
  if entry is :descriptor(index, descriptor) {
    spells_empty(words, index) == is_all_zeros(descriptor)
  } else {
    true
  }
}

// Whether the text is printable ASCII with no comment.
pub spec fn is_plain(text: [u8]) -> Bool {
  every c in text { ' ' <= c <= '~' and c != '#' }
}

spec fn is_word(word: [u8]) -> Bool {
  word.size > 0 and every c in word { '#' < c <= '~' }
}

spec fn spells(words: [[u8]], entry: Entry) -> Bool {
  match entry {
    :size(size) => words.size == 2 and words[0] == "size" and is_number(words[1], size)
    :driver(position) => spells_position(words, position) and words[0] == "driver"
    :device(position) => spells_position(words, position) and words[0] == "device"
    :descriptor(index, descriptor) => spells_in_full(words, index, descriptor)
      or (spells_empty(words, index) and is_all_zeros(descriptor))
  }
}

spec fn spells_in_full(words: [[u8]], index: Int, descriptor: Descriptor) -> Bool {
  words.size >= 9
    and words[0] == "desc"
    and is_number(words[1], index)
    and words[2] == "addr"
    and is_number(words[3], descriptor.address)
    and words[4] == "len"
    and is_number(words[5], descriptor.length)
    and words[6] == "id"
    and is_number(words[7], descriptor.id)
    and words[8] == "flags"
    and flags_named(words[9..]) == descriptor.flags
}

spec fn spells_empty(words: [[u8]], index: Int) -> Bool {
  words.size == 3 and words[0] == "desc" and is_number(words[1], index) and words[2] == "empty"
}

spec fn is_all_zeros(descriptor: Descriptor) -> Bool {
  descriptor.address == 0
    and descriptor.length == 0
    and descriptor.id == 0
    and descriptor.flags == 0
}

// Whether one line is `desc N empty`, and the other is `desc N addr 0 len 0 id 0 flags`.
pub spec fn is_short_for(short: [u8], long: [u8]) -> Bool {
  words_before_comment(short) is ["desc", number, "empty"]
    and words_before_comment(long) is ["desc", same, "addr", "0", "len", "0", "id", "0", "flags"]
    and number == same
}

pub proof fn both_forms_say_the_same(short: [u8], long: [u8]) {
  require is_short_for(short, long)
  claim not says_nothing(short) and not says_nothing(long)
  claim every entry: Entry { says(short, entry) == says(long, entry) }
}

spec fn spells_position(words: [[u8]], position: Position) -> Bool {
  words.size == 5
    and words[1] == "wrap"
    and is_number(words[2], Int(position.wrap))
    and words[3] == "next"
    and is_number(words[4], position.next)
}

spec fn is_number(word: [u8], value: Int) -> Bool { number_in(word) == value }

spec fn number_in(word: [u8]) -> Int? {
  if word.size >= 2 and word[0] == '0' and word[1] == 'x' {
    digits_in(word[2..], 16)
  } else {
    digits_in(word, 10)
  }
}

spec fn digits_in(digits: [u8], radix: Int) -> Int? {
  if digits.size > 0 and every c in digits { digit_of(c) < radix } {
    value_of_digits(digits, radix)
  } else {
    none
  }
}

spec fn flags_named(names: [[u8]]) -> u16? {
  claim (result is not none) == every name in names { flag_named(name) is not none }

  last = names.last() else return 0
  (try flags_named(names[..names.size - 1])) | (try flag_named(last)).mask()
}

spec fn flag_named(name: [u8]) -> Flag? { Flag.all.first_where(flag => flag.name.bytes == name) }

spec fn low_bits(flags: u16, count: Int) -> u16 {
  if 0 <= count < 16 { flags & ((u16(1) << count) - 1) } else { flags }
}

proof fn next_flag(descriptor: Descriptor, bit: Int) {
  require 0 <= bit < 16

  spec flag = Flag.all[bit]
  spec done = low_bits(descriptor.flags, bit)
  claim flag_named(flag.name.bytes) == flag and is_word(flag.name.bytes) by { cases bit }
  claim low_bits(descriptor.flags, bit + 1)
    == if descriptor.has(flag) { done | flag.mask() } else { done }
}

pub proof fn trailing_returns_are_ignored(line: [u8]) {
  spec trimmed = line.trim_end_chars("\r")
  claim says_nothing(trimmed) == says_nothing(line)
  claim every entry: Entry { says(trimmed, entry) == says(line, entry) }

  if not trimmed.has('#') { words_ignore_returns(line, trimmed.size) }
}

proof fn words_ignore_returns(line: [u8], size: Int) {
  require 0 <= size <= line.size, every at in size..line.size { line[at] == '\r' }
  decreases size
  claim line[..size].word_list() == line.word_list()

  spec start = line.word_start(0)
  if start < line.size {
    spec end = line.word_end(start + 1)
    words_ignore_returns(line[end..], size - end)
  }
}
