// What the listing has to say, in terms of distances and virtio's own masks.
part of buffers

pub proof fn each_pending_descriptor_is_listed_once(ring: Ring, index: Int) {
  spec is_pending = 0 <= index < ring.size() and validation.awaits_device(ring, index)
  claim slots_in(list(ring)).count(slot => slot.index == index) == if is_pending { 1 } else { 0 }

  spec steps = index - ring.device.next + if index < ring.device.next { ring.size() } else { 0 }
  count_of_one_place(pending(ring), index, if is_pending { steps } else { -1 })
}

proof fn count_of_one_place(slots: [Slot], index: Int, place: Int) {
  require every at in 0..slots.size { (slots[at].index == index) == (at == place) }
  decreases slots.size
  claim slots.count(slot => slot.index == index) == if 0 <= place < slots.size { 1 } else { 0 }

  if slots.size > 0 { count_of_one_place(slots[..slots.size - 1], index, place) }
}

pub proof fn line_describes_the_buffer(buffer: Buffer) {
  spec first = buffer.slots[0]
  spec last = buffer.slots[buffer.slots.size - 1]
  spec readable =
    buffer.slots.sum(slot => if is_readable(slot) { Int(slot.descriptor.length) } else { 0 })
  spec writable =
    buffer.slots.sum(slot => if is_writable(slot) { Int(slot.descriptor.length) } else { 0 })
  spec indirect =
    buffer.slots.sum(slot => if is_indirect(slot) { Int(slot.descriptor.length) } else { 0 })
  claim buffer.line()
    == if has_next(last) {
      "buffer ? desc {first.index} to {last.index} readable {readable} writable {writable} indirect {indirect}"
    } else {
      "buffer {last.descriptor.id} desc {first.index} to {last.index} readable {readable} writable {writable} indirect {indirect}"
    }
}

// Whether these are the descriptors that the device passes on its way to the driver, in order.
pub spec fn are_pending(slots: [Slot], ring: Ring) -> Bool {
  backlog = validation.backlog(ring)
  slots.size == (if backlog <= ring.descriptors.size { backlog } else { 0 })
    and every at in 0..slots.size {
      slots[at].index == index_after(ring, at)
        and slots[at].descriptor == ring.descriptors[slots[at].index]
    }
}

// Where the device will be after this many steps, up to a lap.
pub spec fn index_after(ring: Ring, steps: Int) -> Int {
  index = ring.device.next + steps
  if index < ring.descriptors.size { index } else { index - ring.descriptors.size }
}

spec fn slots_in(buffers: [Buffer]) -> [Slot] { buffers.flat_map(buffer => buffer.slots) }

spec fn is_chain(slots: [Slot]) -> Bool {
  every at in 0..slots.size - 1 { has_next(slots[at]) }
}

spec fn is_finished(slots: [Slot]) -> Bool {
  slots.size > 0 and not has_next(slots[slots.size - 1])
}

pub spec fn has_next(slot: Slot) -> Bool { (slot.descriptor.flags & 0x0001) != 0 }
pub spec fn is_readable(slot: Slot) -> Bool { (slot.descriptor.flags & 0x0006) == 0 }
pub spec fn is_writable(slot: Slot) -> Bool { (slot.descriptor.flags & 0x0006) == 0x0002 }
pub spec fn is_indirect(slot: Slot) -> Bool { (slot.descriptor.flags & 0x0004) != 0 }
