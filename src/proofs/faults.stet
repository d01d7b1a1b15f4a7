// The five rules, each in terms of one descriptor and those that are pending before it.
part of faults

import ../buffers { Slot }

// The faults of the first `end` pending descriptors.
pub spec fn faults_before(slots: [Slot], end: Int, is_in_order: Bool) -> [Fault] {
  if not 0 < end <= slots.size { return [] }
  faults_before(slots, end - 1, is_in_order) + faults_at(slots, end - 1, is_in_order)
}

pub spec fn faults_at(slots: [Slot], at: Int, is_in_order: Bool) -> [Fault] {
  slot = slots.get(at) else return []
  Descriptor { id, length, .. } = slot.descriptor
  has_next = buffers.has_next(slot)
  is_indirect = buffers.is_indirect(slot)
  fault_if(
    buffers.is_readable(slot) and has_writable_before(slots, at),
    slot,
    :readable_after_writable,
  )
    + fault_if(is_indirect and (has_next or not starts_buffer(slots, at)), slot, :indirect_in_chain)
    + fault_if(is_indirect and not (length > 0 and length % 16 == 0), slot, :bad_table_length)
    + fault_if(has_next and at == slots.size - 1, slot, :unfinished)
    + if oldest_end(slots[..at], id) is some(oldest) {
      fault_if(is_in_order and not has_next, slot, :repeated_id(id, oldest))
    } else {
      []
    }
}

spec fn fault_if(applies: Bool, slot: Slot, problem: Problem) -> [Fault] {
  if applies { [Fault { index: slot.index, problem }] } else { [] }
}

spec fn starts_buffer(slots: [Slot], at: Int) -> Bool {
  not (slots.get(at - 1) is some(previous) and buffers.has_next(previous))
}

// Whether a writable descriptor is linked to this one by an unbroken run of `next`.
spec fn has_writable_before(slots: [Slot], at: Int) -> Bool {
  at <= slots.size and any writable in 0..at {
    buffers.is_writable(slots[writable]) and every i in writable..at { buffers.has_next(slots[i]) }
  }
}

// The descriptor that ends the oldest buffer with this id.
spec fn oldest_end(slots: [Slot], id: u16) -> Size? {
  slots.first_where(slot => not buffers.has_next(slot) and slot.descriptor.id == id)?.index
}

pub proof fn none_if_sound(slots: [Slot], is_in_order: Bool) {
  claim (faults_before(slots, slots.size, is_in_order).size == 0)
    == every at in 0..slots.size { is_sound(slots, at, is_in_order) }

  none_before(slots, slots.size, is_in_order)
}

proof fn none_before(slots: [Slot], end: Int, is_in_order: Bool) {
  require 0 <= end <= slots.size
  decreases end
  claim (faults_before(slots, end, is_in_order).size == 0)
    == every at in 0..end { is_sound(slots, at, is_in_order) }

  if end > 0 { none_before(slots, end - 1, is_in_order) }
}

// A simpler test, which agrees with the rules up to the first fault. It looks back only one
// descriptor in a chain.
pub spec fn is_sound(slots: [Slot], at: Int, is_in_order: Bool) -> Bool {
  slot = slots.get(at) else return false
  Descriptor { id, length, .. } = slot.descriptor
  is_chained = at > 0 and buffers.has_next(slots[at - 1])
  not (buffers.is_readable(slot) and is_chained and buffers.is_writable(slots[at - 1]))
    and (if buffers.is_indirect(slot) {
      not is_chained and not buffers.has_next(slot) and length > 0 and length % 16 == 0
    })
    and if buffers.has_next(slot) {
      at + 1 < slots.size
    } else {
      not is_in_order
        or every i in 0..at { buffers.has_next(slots[i]) or slots[i].descriptor.id != id }
    }
}
