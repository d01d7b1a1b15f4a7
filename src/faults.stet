// Finds the pending descriptors that break virtio's rules for building a buffer.
//
// A device that finishes buffers out of order can leave its next index partway through a chain. So
// every rule here has to hold of any tail of a correct chain too.
import ./buffers
import ./ring { Descriptor, Ring }

part proofs/faults

must not panic

// An indirect descriptor points to a table of descriptors of this size.
const table_entry_bytes = 16

pub data Fault { index: Size, problem: Problem }

pub type Problem =
  | readable_after_writable
  | indirect_in_chain
  | bad_table_length
  | unfinished
  | repeated_id(id: u16, oldest: Size)

// Returns the faults from the device's next index on. One descriptor's are in `Problem`'s order.
//
// `is_in_order` says that the device finishes buffers in the order offered. Any other device can
// leave a finished buffer among the pending descriptors, and the driver may have used its id again.
pub fn find(ring: Ring, is_in_order: Bool) -> List<Fault> {
  claim result == faults_before(buffers.pending(ring), buffers.pending(ring).size, is_in_order)

  slots = buffers.pending(ring)
  var faults = List<Fault>(), is_first = true, follows_writable = false
  var oldest_ends = Map<u16, Size>()  // For each id, the descriptor that ends its oldest buffer.
  for at, slot in slots {
    invariant faults == faults_before(slots, at, is_in_order)
    invariant is_first == starts_buffer(slots, at)
    invariant follows_writable == has_writable_before(slots, at)
    invariant every id: u16 {
      if is_in_order { oldest_ends.get(id) == oldest_end(slots[..at], id) }
    }

    index = slot.index
    length = slot.descriptor.length
    sort = slot.descriptor.sort()
    has_next = slot.descriptor.has(:next)
    if sort is :readable and follows_writable {
      faults.push(Fault { index, problem: :readable_after_writable })
    }

    if sort is :indirect and (has_next or not is_first) {
      faults.push(Fault { index, problem: :indirect_in_chain })
    }

    if sort is :indirect and (length == 0 or length % table_entry_bytes != 0) {
      faults.push(Fault { index, problem: :bad_table_length })
    }

    if has_next and at + 1 == slots.size { faults.push(Fault { index, problem: :unfinished }) }

    if is_in_order and not has_next {
      id = slot.descriptor.id
      if oldest_ends.get(id) is some(oldest) {
        faults.push(Fault { index, problem: :repeated_id(id, oldest) })
      } else {
        oldest_ends[id] = index
      }
    }

    is_first = not has_next
    follows_writable = has_next and (follows_writable or sort is :writable)
  }

  faults
}

pub fn Fault.line(self) -> Text {
  match @problem {
    :readable_after_writable => "Descriptor {@index} is readable but follows a writable one."
    :indirect_in_chain => "Descriptor {@index} is indirect but is part of a chain."
    :bad_table_length =>
      "Descriptor {@index} is indirect but its length isn't a positive multiple of 16."
    :unfinished => "Descriptor {@index} has next but is the last one offered."
    :repeated_id(id, oldest) => "Descriptor {@index} repeats buffer id {id} of descriptor {oldest}."
  }
}
