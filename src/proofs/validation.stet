// The rule for the avail and used bits agrees with virtio. No correct step of one descriptor makes
// those bits contradict it, and a ring that passes can't mislead a device. The lemmas in
// proofs/findings.stet cover the whole check, with its faults, from a new ring on.
part of validation

// The driver fills its next descriptor, unless the ring is full.
pub proof fn offering_passes(before: Ring, after: Ring, offered: Descriptor) {
  require validate(before).is_consistent()
  require before.driver.next != before.device.next or before.driver.wrap == before.device.wrap
  require has_bits(offered, avail: before.driver.wrap, used: not before.driver.wrap)
  require after.descriptors == before.descriptors.with_item_at(before.driver.next, offered)
  require is_one_step(before.driver, after.driver, before.size()), after.device == before.device

  claim validate(after).is_consistent()
}

// The device passes a pending descriptor. It marks it as used, or skips it as part of a chain.
pub proof fn using_passes(before: Ring, after: Ring, written: Descriptor) {
  require validate(before).is_consistent(), before.device != before.driver
  require has_bits(written, avail: before.device.wrap, used: before.device.wrap)
    or written == before.descriptors[before.device.next]
  require after.descriptors == before.descriptors.with_item_at(before.device.next, written)
  require is_one_step(before.device, after.device, before.size()), after.driver == before.driver

  claim validate(after).is_consistent()
}

// The device's next descriptor looks available to it exactly when the driver has offered it.
pub proof fn device_is_not_misled(ring: Ring) {
  require validate(ring).is_consistent()

  claim has_bits(
    ring.descriptors[ring.device.next],
    avail: ring.device.wrap,
    used: not ring.device.wrap,
  ) == (ring.device != ring.driver)
}

pub spec fn has_bits(descriptor: Descriptor, avail: Bool, used: Bool) -> Bool {
  ((descriptor.flags & 0x0080) != 0) == avail and ((descriptor.flags & 0x8000) != 0) == used
}

pub spec fn is_one_step(from: Position, to: Position, ring_size: Int) -> Bool {
  if from.next + 1 == ring_size {
    to.next == 0 and to.wrap != from.wrap
  } else {
    to.next == from.next + 1 and to.wrap == from.wrap
  }
}
