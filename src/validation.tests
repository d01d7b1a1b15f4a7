import ./ring { Descriptor, Position }
import ./samples { RingParts, SmallSize, avail_bit, both_bits, position_after, used_bit }

fn at(wrap: Int, next: u16) -> Position { Position { wrap: wrap == 1, next } }

fn ring_of(driver: Position, device: Position, flags: List<u16>) -> Ring {
  descriptors = flags.map(bits => Descriptor { address: 0, length: 0, id: 0, flags: bits })
  Ring { driver, device, descriptors }
}

fn named(ring: Ring) -> Size? { validate(ring).contradiction?.index }

test "the search starts at the driver's next index, and wraps around" {
  expect named(ring_of(at(1, 2), at(1, 2), [0, 0, avail_bit, avail_bit])) == 2
  expect named(ring_of(at(1, 2), at(1, 2), [0, 0, 0, avail_bit])) == 3
  expect named(ring_of(at(1, 2), at(1, 2), [0, 0, 0, 0])) == 0
  expect named(ring_of(at(1, 2), at(1, 2), [both_bits, 0, 0, 0])) == 1
  expect named(ring_of(at(1, 2), at(1, 2), [both_bits, both_bits, 0, 0])) is none
}

test "the used bit matters only until the device reaches the descriptor" {
  expect named(ring_of(at(1, 1), at(1, 0), [both_bits, 0])) == 0
  expect named(ring_of(at(1, 1), at(1, 1), [each(avail_bit, both_bits), 0])) is none

  // With equal indexes and different counters, the whole ring is pending.
  expect named(ring_of(at(0, 1), at(1, 1), [used_bit, avail_bit])) is none
  expect named(ring_of(at(0, 1), at(1, 1), [used_bit, both_bits])) == 1
  expect named(ring_of(at(0, 1), at(1, 1), [0, avail_bit])) == 0
}

test "the report explains what each bit should be" {
  expect validate(ring_of(at(1, 1), at(1, 0), [both_bits, 0])).lines() == [
    "Descriptor 0 contradicts the driver's wrap counter, 1: it has avail=1 used=1.",
    "It's below the driver's next index, so it's from this lap and needs avail=1.",
    "The device hasn't reached it, so it needs used=0.",
  ]

  expect validate(ring_of(at(0, 0), at(0, 0), [both_bits, used_bit])).lines() == [
    "Descriptor 1 contradicts the driver's wrap counter, 0: it has avail=0 used=1.",
    "It's at or past the driver's next index, so it's from the previous lap and needs avail=1.",
  ]
}

test "a device that's ahead of the driver makes the ring inconsistent" {
  verdict =
    validate(each(ring_of(at(1, 0), at(1, 1), [0, 0]), ring_of(at(1, 1), at(0, 0), [both_bits, 0])))

  expect not verdict.is_consistent()
  expect verdict.lines() == [
    "No descriptor contradicts the driver's wrap counter.",
    "The device is ahead of the driver, or more than a whole ring behind it.",
    "So no descriptor counts as pending, and only the avail bits were checked.",
  ]
}

// A driver and a device that follow virtio. They count descriptors from the start, without
// wrapping.
type Queue { flags: List<u16>, offered: Int = 0, finished: Int = 0 }

// The device skips the later descriptors of a chain, and leaves their flags alone.
type Step = offer | mark_used | skip

fn Queue.step(edit self, step: Step) {
  if step is :offer {
    if @offered - @finished == @flags.size { return }
    driver = position_after(@offered, @flags.size)
    @flags[driver.next] = if driver.wrap { avail_bit } else { used_bit }
    @offered += 1
  } else if @finished < @offered {
    device = position_after(@finished, @flags.size)
    if step is :mark_used {
      @flags[device.next] = if device.wrap { both_bits } else { 0 }
    }

    @finished += 1
  }
}

fn Queue.ring(self) -> Ring {
  ring_of(position_after(@offered, @flags.size), position_after(@finished, @flags.size), @flags)
}

fn Queue.flipped(self, index: Size, bit: u16) -> Ring {
  var ring = @ring()
  ring.descriptors[index].flags ^= bit
  ring
}

test "a correct driver and device are never blamed, and one wrong bit is" (
  size: SmallSize,
  steps: List<Step>,
) {
  var queue = Queue { flags: List.filled(size, u16(0)) }
  expect validate(queue.ring()).is_consistent()
  for step in steps {
    queue.step(step)
    expect validate(queue.ring()).is_consistent()
    for index in 0..size { expect named(queue.flipped(index, avail_bit)) == index }
    for count in queue.finished..queue.offered {
      expect named(queue.flipped(count % size, used_bit)) == count % size
    }
  }
}

test "only the avail and used bits count" (parts: RingParts) {
  ring = parts.ring()
  bare = ring_of(ring.driver, ring.device, ring.descriptors.map(one => one.flags & both_bits))
  expect validate(ring) == validate(bare)
}
