// The words of the report are true of the ring, and its advice works.
part of validation

pub proof fn report_describes_the_descriptor(ring: Ring, found: Contradiction) {
  require validate(ring).contradiction == found

  spec lines = validate(ring).lines()
  spec descriptor = ring.descriptors[found.index]
  spec wrap = wrap_when_written(ring, found.index)
  claim lines[0]
    == "Descriptor {found.index} contradicts the driver's wrap counter, {Int(ring.driver.wrap)}: it has avail={Int(avail_of(descriptor))} used={Int(used_of(descriptor))}."
  claim lines[1]
    == if found.index < ring.driver.next {
      "It's below the driver's next index, so it's from this lap and needs avail={Int(wrap)}."
    } else {
      "It's at or past the driver's next index, so it's from the previous lap and needs avail={Int(wrap)}."
    }

  // If the device is ahead, two more lines say so.
  claim if awaits_device(ring, found.index) {
    lines[2..] == ["The device hasn't reached it, so it needs used={Int(not wrap)}."]
  } else {
    lines.size == if backlog(ring) > ring.size() { 4 } else { 2 }
  }
}

pub proof fn all_clear_is_true(ring: Ring) {
  claim (validate(ring).lines()[0] == "No descriptor contradicts the driver's wrap counter.")
    == has_no_contradiction(ring)
  claim validate(ring).is_consistent()
    == (has_no_contradiction(ring) and backlog(ring) <= ring.size())
}

// A user who sets the bits as the report says has changed something, isn't told about that
// descriptor again, and has spoiled no other.
pub proof fn following_the_advice_helps(
  before: Ring,
  found: Contradiction,
  mended: Descriptor,
  after: Ring,
) {
  require validate(before).contradiction == found
  require avail_of(mended) == found.expected_avail()
  require if found.is_pending { used_of(mended) != found.expected_avail() }
  require after.descriptors == before.descriptors.with_item_at(found.index, mended)
  require after.driver == before.driver, after.device == before.device

  claim mended.flags != before.descriptors[found.index].flags
  claim if validate(after).contradiction is some(next) {
    contradicts(before, next.index)
      and steps_from_driver(before, next.index) > steps_from_driver(before, found.index)
  }
}
