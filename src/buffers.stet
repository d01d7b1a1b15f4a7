// The buffers that wait for the device. Each is a chain of pending descriptors, linked by `next`.
import ./ring { Descriptor, Ring, Sort }
import ./validation

part proofs/buffers

must not panic

// A descriptor, and its place in the ring.
pub data Slot { index: Size, descriptor: Descriptor }

pub data Buffer { slots: List<Slot> } where 1 <= slots.size <= 0xffff

// Returns the pending descriptors, oldest first.
pub fn pending(ring: Ring) -> List<Slot> {
  claim are_pending(result, ring)

  var slots = List<Slot>()
  for step in 0..ring.size() {
    index = (ring.device.next + step) % ring.size()
    if not validation.is_pending(ring, index) { break }
    slots.push(Slot { index, descriptor: ring.descriptors[index] })
  }

  slots
}

// Returns the pending buffers, oldest first.
pub fn list(ring: Ring) -> List<Buffer> {
  claim slots_in(result) == pending(ring)
  claim every buffer in result { is_chain(buffer.slots) }
  claim every at in 0..result.size - 1 { is_finished(result[at].slots) }

  slots = pending(ring)
  var buffers = List<Buffer>(), start = 0
  for at, slot in slots {
    invariant 0 <= start <= at and slots_in(buffers) == slots[..start]
    invariant every i in start..at { has_next(slots[i]) }
    invariant if at == slots.size { start == at }
    invariant every i in 0..buffers.size {
      is_finished(buffers[i].slots) or (i + 1 == buffers.size and at == slots.size)
    }

    if not slot.descriptor.has(:next) or at + 1 == slots.size {
      buffers.push(Buffer { slots: copy slots[start..at + 1] })
      start = at + 1
    }
  }

  buffers
}

// Returns a line for each pending buffer, and then their count.
pub fn lines(ring: Ring) -> List<Text> {
  spec count = list(ring).size
  claim result.size == count + 1
  claim every at in 0..count { result[at] == list(ring)[at].line() }
  claim result[count] == "pending buffers {count} descriptors {pending(ring).size} of {ring.size()}"

  buffers = list(ring)
  total = "pending buffers {buffers.size} descriptors {pending(ring).size} of {ring.size()}"
  buffers.map(buffer => buffer.line()) + [total]
}

fn Buffer.line(self) -> Text {
  first = @slots[0]
  last = @slots[@slots.size - 1]
  id = if last.descriptor.has(:next) { "?" } else { "{last.descriptor.id}" }
  "buffer {id} desc {first.index} to {last.index} readable {@length_of(:readable)} writable {@length_of(:writable)} indirect {@length_of(:indirect)}"
}

fn Buffer.length_of(self, sort: Sort) -> Int {
  @slots.sum(slot => if slot.descriptor.sort() == sort { Int(slot.descriptor.length) } else { 0 })
}
