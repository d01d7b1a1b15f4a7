import ./samples { RingParts, sample_ring, sample_text }
import ./snapshot

// Returns each mistake as "LINE: MESSAGE".
fn mistakes_in(text: Str) -> List<Text> {
  _ = parse(text) catch e {
    return e.mistakes.map(one => "{one.line.map(line => "{line}") else "end"}: {one.problem}")
  }

  []
}

test "the text, worked by hand" {
  expect format(sample_ring(), "") == sample_text
  expect format(sample_ring(), "one\ntwo") == "# one\n# two\n" + sample_text
  expect parse(sample_text) == sample_ring()
}

test "a text from before there was `empty` is read as the same ring" {
  text = sample_text.replace("empty", "addr 0x0000000000000000 len 0 id 0 flags")
  expect parse(text) == sample_ring()
}

test "an unchanged text gives back the snapshot's bytes" (parts: RingParts, comment: Text) {
  bytes = snapshot.encode(parts.ring())
  expect snapshot.encode(parse(format(snapshot.decode(bytes), comment))) == bytes
}

test "what editors do to line endings doesn't matter" {
  text = each(
    sample_text.replace("\n", "\r\n"),
    sample_text.replace("\n", "\n\n"),
    "\u{feff}" + sample_text,
    sample_text.trim_end(),
  )

  expect parse(text) == sample_ring()
}

test "a ring can be resized" {
  text = sample_text.replace("size 3", "size 4") + "desc 3 addr 1 len 2 id 3 flags next"
  expect parse(text).descriptors
    == sample_ring().descriptors + [Descriptor { address: 1, length: 2, id: 3, flags: 1 }]
}

test "comments and blank lines may go anywhere" (parts: RingParts, comment: Text) {
  remark = comment.replace("\n", " ")
  text = format(parts.ring(), "").replace("\n", " #{remark}\n \t\n#{remark}\n")
  expect parse(text) == parts.ring()
}

test "every unreadable line is reported" {
  expect mistakes_in("\n" + sample_text.replace("len 64", "len x").replace("size", "sise")) == [
    "1: a line starts with size, driver, device or desc, and not `sise`",
    "5: len must be a number from 0 to 4294967295, and not `x`",
  ]
}

test "every index and id outside the ring is reported" {
  text = sample_text.replace("next 2", "next 3").replace("next 1", "next 4").replace("id 1", "id 3")
  expect mistakes_in(text) == [
    "1: the next index, 3, isn't below the ring size, 3",
    "2: the next index, 4, isn't below the ring size, 3",
    "4: the buffer id, 3, isn't below the ring size, 3",
  ]
}

test "a missing, repeated or misplaced line is reported" {
  expect mistakes_in("") == ["end: expected a line of the form `size N`"]
  expect mistakes_in(sample_text.replace("driver", "#"))
    == ["2: expected a line of the form `driver wrap 0|1 next N`"]
  expect mistakes_in(sample_text.replace("device", "driver"))
    == ["2: expected a line of the form `device wrap 0|1 next N`"]
  expect mistakes_in(sample_text + "size 3")
    == ["6: expected a line of the form `desc N addr N len N id N flags NAME...`"]
  expect mistakes_in(sample_text.replace("desc 0", "#")) == [
    "0: the ring size is 3, but the text has 2 descriptors",
    "4: expected descriptor 0, since they go in order from 0",
  ]

  expect mistakes_in(sample_text.replace("desc 2", "desc 1"))
    == ["5: expected descriptor 2, since they go in order from 0"]
}

test "a ring of size 0 is refused" {
  expect mistakes_in("size 0\ndriver wrap 1 next 0\ndevice wrap 1 next 0").size == 2
}

test "a damaged text is refused with a reason, or makes a valid snapshot" (at: u8, byte: u8) {
  var bytes = copy sample_text.bytes
  bytes[Int(at) % bytes.size] = byte
  ring = parse(bytes.utf8_lossy()) catch e {
    expect e.mistakes.size > 0
    return
  }

  expect snapshot.decode(snapshot.encode(ring)) == ring
}
