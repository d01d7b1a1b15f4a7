// The report leaves nothing out. And a correct driver and device are never blamed, however long
// they run, and in whatever order the device finishes buffers.
part of findings

import ../buffers { Slot }
import ../ring { Descriptor, Position }

pub proof fn reports_end_with_the_faults(ring: Ring, is_in_order: Bool) {
  spec found = check(ring, is_in_order)
  spec verdict = validation.validate(ring)
  spec fault_lines = faults.find(ring, is_in_order).map(fault => fault.line())
  claim found.full_report() == verdict.lines() + fault_lines
  claim found.report() == verdict.lines() + fault_lines[..min(1, fault_lines.size)]
  claim found.is_consistent() == (verdict.is_consistent() and fault_lines.size == 0)
}

pub proof fn new_ring_passes(ring: Ring, is_in_order: Bool) {
  require ring.driver == Position { wrap: true, next: 0 }, ring.device == ring.driver
  require every descriptor in ring.descriptors { descriptor.flags == 0 }

  claim check(ring, is_in_order).is_consistent()
}

// The driver writes a whole buffer from its next index on, if there's room, and moves past it.
pub proof fn offering_passes(before: Ring, after: Ring, chain: [Descriptor], is_in_order: Bool) {
  require check(before, is_in_order).is_consistent()
  require is_well_built(chain), validation.backlog(before) + chain.size <= before.size()
  require is_offered(chain, before, after)

  // An in-order device has finished none of the pending buffers, so their ids aren't free.
  require if is_in_order {
    every slot in buffers.pending(before) {
      buffers.has_next(slot) or slot.descriptor.id != chain[chain.size - 1].id
    }
  }

  claim check(after, is_in_order).is_consistent()

  spec earlier = buffers.pending(before)
  spec slots = buffers.pending(after)
  prove validation.backlog(after) == validation.backlog(before) + chain.size
  prove every index in 0..after.size() { not validation.contradicts(after, index) }

  prove slots.size == earlier.size + chain.size
  prove every at in 0..earlier.size { slots[at] == earlier[at] }
  prove every at in earlier.size..slots.size { slots[at].descriptor == chain[at - earlier.size] }
  faults.none_if_sound(earlier, is_in_order)
  faults.none_if_sound(slots, is_in_order)
}

// The device passes a pending descriptor, which needn't be from the buffer that it finished. It
// writes a used descriptor there, or skips it.
pub proof fn using_passes(before: Ring, after: Ring, written: Descriptor, is_in_order: Bool) {
  require check(before, is_in_order).is_consistent(), before.device != before.driver
  require validation.has_bits(written, avail: before.device.wrap, used: before.device.wrap)
    or written == before.descriptors[before.device.next]
  require after.descriptors == before.descriptors.with_item_at(before.device.next, written)
  require validation.is_one_step(before.device, after.device, before.size())
  require after.driver == before.driver

  claim check(after, is_in_order).is_consistent()

  validation.using_passes(before, after, written)
  spec earlier = buffers.pending(before)
  spec slots = buffers.pending(after)
  prove every at in 0..slots.size { slots[at] == earlier[at + 1] }
  faults.none_if_sound(earlier, is_in_order)
  faults.none_if_sound(slots, is_in_order)
}

// As virtio has it: one indirect descriptor for a table of 16-byte entries, or else a chain of
// direct ones with the readable first. All but the last have `next`.
spec fn is_well_built(chain: [Descriptor]) -> Bool {
  chain.size > 0 and every at in 0..chain.size {
    flags = chain[at].flags
    ((flags & 0x0001) != 0) == (at + 1 < chain.size)
      and if (flags & 0x0004) != 0 {
        chain.size == 1 and chain[at].length >= 16 and chain[at].length % 16 == 0
      } else {
        (flags & 0x0002) != 0 or every earlier in 0..at { (chain[earlier].flags & 0x0002) == 0 }
      }
  }
}

// Whether `after` is `before` with the chain written in it, marked as available, and passed.
spec fn is_offered(chain: [Descriptor], before: Ring, after: Ring) -> Bool {
  size = before.descriptors.size
  end = before.driver.next + chain.size
  after.descriptors.size == size
    and after.device == before.device
    and after.driver.next == (if end < size { end } else { end - size })
    and after.driver.wrap == (before.driver.wrap == (end < size))
    and every index in 0..size {
      steps = validation.steps_from_driver(before, index)
      wrap = before.driver.wrap == (index >= before.driver.next)
      if steps < chain.size {
        after.descriptors[index] == chain[steps]
          and validation.has_bits(chain[steps], avail: wrap, used: not wrap)
      } else {
        after.descriptors[index] == before.descriptors[index]
      }
    }
}
