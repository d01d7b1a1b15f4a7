// Checks a ring's avail and used bits against the driver's wrap counter.
//
// The driver offers a descriptor by setting avail to its wrap counter, and used to the opposite.
// When the device is done, it makes used equal to avail, but only in one descriptor of a chain or a
// batch. So avail always shows the lap in which the driver last wrote a descriptor, and used is
// only certain while the descriptor is pending, which is until the device reaches it. A new ring is
// all zeros with both counters at 1, and so looks like one that was fully used in the lap before.
import ./ring { Descriptor, Position, Ring }

part proofs/validation, proofs/report

must not panic

pub data Contradiction {
  index: Size,
  avail: Bool,
  used: Bool,
  driver_wrap: Bool,
  is_in_this_lap: Bool,  // It's below the driver's next index.
  is_pending: Bool,
}

pub data Verdict { contradiction: Contradiction?, is_device_ahead: Bool }

pub fn validate(ring: Ring) -> Verdict {
  // A descriptor is named unless there's no contradiction, and it's the first from the driver's
  // next.
  claim (result.contradiction is none) == has_no_contradiction(ring)
  claim if result.contradiction is some(found) {
    found.index < ring.size() and contradicts(ring, found.index) and every index in 0..ring.size() {
      if contradicts(ring, index) {
        steps_from_driver(ring, found.index) <= steps_from_driver(ring, index)
      }
    }
  }

  claim if result.contradiction is some(found) { is_true_of(found, ring) }
  claim result.is_device_ahead == (backlog(ring) > ring.size())

  Verdict { contradiction: first_contradiction(ring), is_device_ahead: is_device_ahead(ring) }
}

// The rule, in terms of distances and virtio's own masks.
pub spec fn contradicts(ring: Ring, index: Int) -> Bool {
  if not 0 <= index < ring.descriptors.size { return false }
  descriptor = ring.descriptors[index]
  wrap = wrap_when_written(ring, index)
  avail_of(descriptor) != wrap or (awaits_device(ring, index) and used_of(descriptor) == wrap)
}

// Whether all that `found` says about its descriptor is so.
pub spec fn is_true_of(found: Contradiction, ring: Ring) -> Bool {
  found.index < ring.descriptors.size
    and found.avail == avail_of(ring.descriptors[found.index])
    and found.used == used_of(ring.descriptors[found.index])
    and found.driver_wrap == ring.driver.wrap
    and found.is_in_this_lap == (wrap_when_written(ring, found.index) == ring.driver.wrap)
    and found.is_pending == awaits_device(ring, found.index)
}

spec fn avail_of(descriptor: Descriptor) -> Bool { (descriptor.flags & 0x0080) != 0 }
spec fn used_of(descriptor: Descriptor) -> Bool { (descriptor.flags & 0x8000) != 0 }

// How many steps ago the driver wrote this descriptor.
spec fn age(ring: Ring, index: Int) -> Int {
  ring.descriptors.size - steps_from_driver(ring, index)
}

// The driver has wrapped since then if that many steps back is before index 0.
spec fn wrap_when_written(ring: Ring, index: Int) -> Bool {
  ring.driver.wrap != (age(ring, index) > ring.driver.next)
}

pub spec fn awaits_device(ring: Ring, index: Int) -> Bool {
  age(ring, index) <= backlog(ring) <= ring.descriptors.size
}

pub spec fn has_no_contradiction(ring: Ring) -> Bool {
  every index in 0..ring.descriptors.size { not contradicts(ring, index) }
}

pub spec fn steps_from_driver(ring: Ring, index: Int) -> Int {
  steps = index - ring.driver.next
  if steps < 0 { steps + ring.descriptors.size } else { steps }
}

// How many steps the device has to take to have the driver's index and wrap counter.
pub spec fn backlog(ring: Ring) -> Int {
  size = ring.descriptors.size
  steps = Int(ring.driver.next)
    - ring.device.next
    + if ring.driver.wrap == ring.device.wrap { 0 } else { size }
  if steps < 0 { steps + 2 * size } else { steps }
}

pub fn Verdict.is_consistent(self) -> Bool { @contradiction is none and not @is_device_ahead }

fn first_contradiction(ring: Ring) -> Contradiction? {
  start = Int(ring.driver.next)
  for index in start..ring.size() {
    if contradiction_at(ring, index) is some(found) { return found }
  }

  for index in 0..start {
    if contradiction_at(ring, index) is some(found) { return found }
  }

  none
}

fn contradiction_at(ring: Ring, index: Size) -> Contradiction? {
  require index < ring.size()
  claim (result is not none) == contradicts(ring, index)
  claim if result is some(found) { found.index == index and is_true_of(found, ring) }

  descriptor = ring.descriptors[index]
  suspect = Contradiction {
    index,
    avail: descriptor.has(:avail),
    used: descriptor.has(:used),
    driver_wrap: ring.driver.wrap,
    is_in_this_lap: index < ring.driver.next,
    is_pending: is_pending(ring, index),
  }

  is_avail_wrong = suspect.avail != suspect.expected_avail()
  is_used_wrong = suspect.is_pending and suspect.used == suspect.expected_avail()
  if is_avail_wrong or is_used_wrong { suspect } else { none }
}

// Returns the value that the driver's wrap counter had when the driver last wrote this descriptor.
fn Contradiction.expected_avail(self) -> Bool {
  if @is_in_this_lap { @driver_wrap } else { not @driver_wrap }
}

// Returns true if the driver has offered this descriptor, and the device hasn't reached it.
pub fn is_pending(ring: Ring, index: Size) -> Bool {
  if is_device_ahead(ring) { return false }
  if ring.device.wrap == ring.driver.wrap {
    ring.device.next <= index < ring.driver.next
  } else {
    index >= ring.device.next or index < ring.driver.next
  }
}

// A device that's more than a whole ring behind has the same counters as one that's ahead.
fn is_device_ahead(ring: Ring) -> Bool {
  if ring.device.wrap == ring.driver.wrap {
    ring.device.next > ring.driver.next
  } else {
    ring.device.next < ring.driver.next
  }
}

// Returns the report for the user.
pub fn Verdict.lines(self) -> List<Text> {
  claim every line in result {
    every c in line.bytes { c < 128 }
  }

  var lines: List<Text> = if @contradiction is some(found) {
    found.lines()
  } else {
    ["No descriptor contradicts the driver's wrap counter."]
  }

  if @is_device_ahead {
    lines.push("The device is ahead of the driver, or more than a whole ring behind it.")
    lines.push("So no descriptor counts as pending, and only the avail bits were checked.")
  }

  lines
}

fn Contradiction.lines(self) -> List<Text> {
  side = if @is_in_this_lap { "below" } else { "at or past" }
  lap = if @is_in_this_lap { "this" } else { "the previous" }
  avail = @expected_avail()
  var lines: List<Text> = [
    "Descriptor {@index} contradicts the driver's wrap counter, {Int(@driver_wrap)}: it has avail={Int(@avail)} used={Int(@used)}.",
    "It's {side} the driver's next index, so it's from {lap} lap and needs avail={Int(avail)}.",
  ]

  if @is_pending {
    lines.push("The device hasn't reached it, so it needs used={Int(not avail)}.")
  }

  lines
}
