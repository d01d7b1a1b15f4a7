import ./samples { RingParts, sample_bytes, sample_ring }

fn sample_with(at: Size, byte: u8) -> List<u8> {
  var bytes = sample_bytes()
  bytes[at] = byte
  bytes
}

test "the layout, worked by hand" {
  expect decode(sample_bytes()) == sample_ring()
  expect encode(sample_ring()) == sample_bytes()
  expect decode(sample_with(2, 0)).driver == Position { wrap: false, next: 2 }
  expect decode(sample_with(3, 0)).device == Position { wrap: false, next: 1 }
}

test "a snapshot has exactly the length that its header gives" {
  expect decode(sample_bytes()[..each(0..8)]) fails :no_header
  expect decode(sample_bytes()[..each(8..56)]) fails :wrong_length(3, _)
  expect decode(sample_bytes() + [0]) fails :wrong_length(3, 57)
}

test "a wrap counter is 0 or 1" {
  expect decode(sample_with(2, 2)) fails :bad_wrap(:driver, 2)
  expect decode(sample_with(3, 255)) fails :bad_wrap(:device, 255)
}

test "an index or an id that isn't below the ring size is refused" {
  expect decode(sample_with(4, 3)) fails :next_out_of_range(:driver, 3, 3)
  expect decode(sample_with(7, 1)) fails :next_out_of_range(:device, 257, 3)
  expect decode(sample_with(52, 3)) fails :id_out_of_range(2, 3, 3)
  expect decode([0; 8]) fails :next_out_of_range(:driver, 0, 0)
}

test "decoding undoes encoding" (parts: RingParts) {
  expect decode(encode(parts.ring())) == parts.ring()
}

test "a damaged snapshot is refused, or encodes to the same bytes" (at: u8, byte: u8) {
  bytes = sample_with(Int(at) % sample_bytes().size, byte)
  ring = decode(bytes) catch _ { return }
  expect encode(ring) == bytes
}
