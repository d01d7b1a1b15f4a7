import ./ring { Descriptor }
import ./samples { descriptor, indirect_bit, next_bit, ring_with_pending, write_bit }

// Returns the faults of a ring in which all of these are pending.
fn faults_in(descriptors: List<Descriptor>, is_in_order: Bool = false) -> List<Text> {
  find(ring_with_pending(0, descriptors.size, descriptors), is_in_order).map(fault => fault.line())
}

test "a readable descriptor can't follow a writable one anywhere in its buffer" {
  expect faults_in([descriptor(next_bit | write_bit), descriptor(next_bit), descriptor(0)]) == [
    "Descriptor 1 is readable but follows a writable one.",
    "Descriptor 2 is readable but follows a writable one.",
  ]

  expect faults_in([descriptor(next_bit), descriptor(write_bit), descriptor(0)]).is_empty()
}

test "an indirect descriptor has to stand alone, and is neither readable nor writable" {
  indirect = indirect_bit | each(0, write_bit)
  expect faults_in([descriptor(0), descriptor(indirect), descriptor(0)]).is_empty()
  expect faults_in([descriptor(indirect | next_bit), descriptor(0)])
    == ["Descriptor 0 is indirect but is part of a chain."]
  expect faults_in([descriptor(write_bit | next_bit), descriptor(indirect)])
    == ["Descriptor 1 is indirect but is part of a chain."]
}

test "only an indirect descriptor's length has to be a positive multiple of 16" {
  length = each<u32>(0, 8, 15, 17, 0xffff_ffff)
  expect faults_in([descriptor(indirect_bit, length)])
    == ["Descriptor 0 is indirect but its length isn't a positive multiple of 16."]
  expect faults_in([descriptor(0, length), descriptor(write_bit, length)]).is_empty()
  expect faults_in([descriptor(indirect_bit, length: each(16, 48, 0xffff_fff0))]).is_empty()
}

test "faults go from the device's next index, and then in the order of the rules" {
  descriptors: List<Descriptor> = [
    descriptor(next_bit | indirect_bit, length: 0),
    descriptor(next_bit | write_bit),
    descriptor(next_bit),
  ]

  expect find(ring_with_pending(1, 3, descriptors), is_in_order: false).map(fault => fault.line())
    == [
      "Descriptor 2 is readable but follows a writable one.",
      "Descriptor 0 is indirect but is part of a chain.",
      "Descriptor 0 is indirect but its length isn't a positive multiple of 16.",
      "Descriptor 0 has next but is the last one offered.",
    ]
}

test "a descriptor that isn't pending has no fault, and causes none" {
  outside = descriptor(next_bit | each(write_bit, indirect_bit), length: 1)
  inside = descriptor(each(0, indirect_bit))
  expect find(ring_with_pending(1, 1, [outside, inside, outside]), is_in_order: true).is_empty()
}

test "a repeated id is a fault only for an in-order device, and names the oldest buffer's end" {
  descriptors: List<Descriptor> = [
    descriptor(next_bit, id: 3),
    descriptor(0, id: 2),
    descriptor(0, id: 3),
    descriptor(next_bit, id: 2),
    descriptor(0, id: 2),
    descriptor(indirect_bit, length: 1, id: 2),
    descriptor(next_bit, id: 2),
  ]

  expect faults_in(descriptors, is_in_order: true) == [
    "Descriptor 4 repeats buffer id 2 of descriptor 1.",
    "Descriptor 5 is indirect but its length isn't a positive multiple of 16.",
    "Descriptor 5 repeats buffer id 2 of descriptor 1.",
    "Descriptor 6 has next but is the last one offered.",
  ]

  expect not faults_in(descriptors, is_in_order: false).any(line => line.contains("repeats"))
}

test "the oldest buffer is the first from the device's next index, not the lowest" {
  expect find(ring_with_pending(1, 2, [descriptor(0), descriptor(0)]), is_in_order: true)
    == [Fault { index: 0, problem: :repeated_id(0, 1) }]
}
