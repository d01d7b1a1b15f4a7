// Rings, and the parts to build them from, that the tests of several modules share.
import codec
import ./ring { Descriptor, Position, Ring }

// The device has used descriptor 0, descriptor 1 is waiting for it, and descriptor 2 is untouched.
pub fn sample_ring() -> Ring {
  Ring {
    driver: Position { wrap: true, next: 2 },
    device: Position { wrap: true, next: 1 },
    descriptors: [
      Descriptor { address: 0x1122_3344_5566_7788, length: 1500, id: 2, flags: 0x8082 },
      Descriptor { address: 0x2000, length: 64, id: 1, flags: 0x0080 },
      Descriptor { address: 0, length: 0, id: 0, flags: 0 },
    ],
  }
}

// The snapshot of `sample_ring`, worked out by hand.
pub fn sample_bytes() -> List<u8> {
  from_hex([
    "0300 01 01 0200 0100",
    "8877665544332211 dc050000 0200 8280",
    "0020000000000000 40000000 0100 8000",
    "0000000000000000 00000000 0000 0000",
  ])
}

// The sample, with the used bit set in its pending descriptor.
pub fn marked_used_bytes() -> List<u8> {
  var bytes = sample_bytes()
  bytes[39] = 0x80
  bytes
}

// The sample, with next and indirect set in its pending descriptor, which makes two faults.
pub fn broken_chain_bytes() -> List<u8> {
  var bytes = sample_bytes()
  bytes[38] = 0x85
  bytes
}

// A pending chain of two descriptors, neither of which is marked as available.
pub fn unmarked_chain_bytes() -> List<u8> {
  from_hex([
    "0300 01 01 0200 0000",
    "0010000000000000 02010000 0000 0100",
    "0020000000000000 04030201 0200 0200",
    "0000000000000000 00000000 0000 0000",
  ])
}

// A ring of two descriptors that nobody has used yet.
pub fn new_ring_bytes() -> List<u8> { concat([[2, 0, 1, 1], List.filled(36, u8(0))]) }

fn from_hex(lines: [Str]) -> List<u8> {
  codec.from_hex(lines.join("").replace(" ", "")) else panic("the sample is hexadecimal")
}

// Generated values, from which `ring` makes a ring by bringing each index and id into range.
pub data RingParts { driver: Position, device: Position, first: Descriptor, rest: List<Descriptor> }

pub fn RingParts.ring(self) -> Ring {
  var descriptors = copy @rest
  descriptors.insert(0, @first)
  size = u16(descriptors.size)
  Ring {
    driver: Position { ..@driver, next: @driver.next % size },
    device: Position { ..@device, next: @device.next % size },
    descriptors: descriptors.map(descriptor => Descriptor {
      ..descriptor,
      id: descriptor.id % size,
    }),
  }
}

// The text of `sample_ring`.
pub const sample_text = """
  size 3
  driver wrap 1 next 2
  device wrap 1 next 1
  desc 0 addr 0x1122334455667788 len 1500 id 2 flags write avail used
  desc 1 addr 0x0000000000002000 len 64 id 1 flags avail
  desc 2 empty

  """

// The masks are virtio's, written out so that the tests don't rely on `Flag`.
pub const next_bit: u16 = 0x0001
pub const write_bit: u16 = 0x0002
pub const indirect_bit: u16 = 0x0004
pub const avail_bit: u16 = 0x0080
pub const used_bit: u16 = 0x8000
pub const both_bits = avail_bit | used_bit

// A ring this small wraps around within a few steps.
pub type SmallSize = Int where 1 <= it <= 6

// Where a driver or a device is once it has passed `count` descriptors of a new ring.
pub fn position_after(count: Int, ring_size: Int) -> Position {
  Position { wrap: count / ring_size % 2 == 0, next: u16(count % ring_size) }
}

pub fn descriptor(flags: u16, length: u32 = 16, id: u16 = 0) -> Descriptor {
  Descriptor { address: 0, length, id, flags }
}

// A ring in which `count` descriptors are pending, from `start` on.
pub fn ring_with_pending(start: Int, count: Int, take descriptors: List<Descriptor>) -> Ring {
  size = descriptors.size
  Ring {
    driver: position_after(start + count, size),
    device: position_after(start, size),
    descriptors,
  }
}
