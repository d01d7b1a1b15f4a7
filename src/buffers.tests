import ./samples { descriptor, indirect_bit, next_bit, ring_with_pending, write_bit }

test "the pending descriptors start at the device's next index, and wrap around" {
  start = each(0..3)
  count = each(0..4)
  ring = ring_with_pending(start, count, List.filled(3, descriptor(0)))
  expect pending(ring).map(slot => slot.index) == [0, 1, 2, 0, 1][start..start + count]
}

test "nothing is pending if the device is ahead" {
  var ring = ring_with_pending(1, 0, List.filled(3, descriptor(0)))
  if each(true, false) {
    ring.driver.next = 0
  } else {
    ring.driver.wrap = false
    ring.driver.next = 2
  }

  expect lines(ring) == ["pending buffers 0 descriptors 0 of 3"]
}

test "a buffer ends at a descriptor without next, which alone gives its id" {
  descriptors: List<Descriptor> = [
    descriptor(write_bit, length: 1, id: 3),
    descriptor(0, length: 20, id: 2),
    descriptor(next_bit, length: 300),
    descriptor(next_bit, length: 4000, id: 1),
  ]

  expect lines(ring_with_pending(3, 3, descriptors)) == [
    "buffer 3 desc 3 to 0 readable 4000 writable 1 indirect 0",
    "buffer 2 desc 1 to 1 readable 20 writable 0 indirect 0",
    "pending buffers 2 descriptors 3 of 4",
  ]
}

test "a buffer whose last pending descriptor has next is unfinished" {
  expect lines(ring_with_pending(0, 2, List.filled(each(2, 3), descriptor(next_bit))))[0]
    == "buffer ? desc 0 to 1 readable 32 writable 0 indirect 0"
}

test "an indirect descriptor is indirect whatever its write bit, and sums are exact" {
  descriptors: List<Descriptor> = [
    descriptor(next_bit | indirect_bit, length: 0xffff_ffff),
    descriptor(write_bit | indirect_bit, length: 0xffff_ffff),
  ]

  expect lines(ring_with_pending(0, 2, descriptors))[0]
    == "buffer 0 desc 0 to 1 readable 0 writable 0 indirect 8589934590"
}
