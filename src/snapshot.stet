// The binary form of a ring. Every number is little-endian.
//
//   header      u16 ring size, u8 driver wrap, u8 device wrap, u16 driver next, u16 device next
//   descriptor  u64 address, u32 length, u16 buffer id, u16 flags
//
// The header is followed by exactly as many descriptors as the ring size says.
import ./ring { Descriptor, Position, Ring }

part proofs/snapshot

must not panic

const header_bytes = 8
const descriptor_bytes = 16

// The size of the largest snapshot that a header can describe.
pub const max_bytes = header_bytes + descriptor_bytes * 0xffff

pub type Side = driver | device

// Why some bytes aren't a snapshot.
pub type Invalid =
  | no_header
  | wrong_length(ring_size: u16, length: Size)
  | bad_wrap(side: Side, wrap: u8)
  | next_out_of_range(side: Side, next: u16, ring_size: u16)
  | id_out_of_range(index: Size, id: u16, ring_size: u16)

Invalid is Shown {
  fn text(self) -> Text {
    match self {
      :no_header => "it's shorter than the {header_bytes}-byte header"
      :wrong_length(ring_size, length) =>
        "it has {length} bytes, but a ring of size {ring_size} takes {length_for(ring_size)}"
      :bad_wrap(side, wrap) => "the {side.name}'s wrap counter is {wrap}, and must be 0 or 1"
      :next_out_of_range(side, next, ring_size) =>
        "the {side.name}'s next index, {next}, isn't below the ring size, {ring_size}"
      :id_out_of_range(index, id, ring_size) =>
        "descriptor {index}'s buffer id, {id}, isn't below the ring size, {ring_size}"
    }
  }
}

pub fn decode(bytes: [u8]) -> Ring fails Invalid {
  claim if succeeds { holds(bytes, result) }
  claim every ring: Ring {
    if holds(bytes, ring) { succeeds }
  }

  if bytes.size < header_bytes { fail :no_header }
  size = bytes.load_le16(0)
  if bytes.size != length_for(size) { fail :wrong_length(size, bytes.size) }
  driver = decode_position(:driver, bytes[2], bytes.load_le16(4), size)
  device = decode_position(:device, bytes[3], bytes.load_le16(6), size)

  var descriptors = List<Descriptor>()
  for index in 0..Int(size) {
    descriptor = descriptor_at(bytes, header_bytes + descriptor_bytes * index)
    if descriptor.id >= size { fail :id_out_of_range(index, descriptor.id, size) }
    descriptors.push(descriptor)
  }

  Ring { driver, device, descriptors }
}

pub fn encode(ring: Ring) -> List<u8> {
  claim holds(result, ring)

  var bytes = List<u8>()
  bytes.put_le16(u16(ring.size()))
  bytes.push(u8(ring.driver.wrap))
  bytes.push(u8(ring.device.wrap))
  bytes.put_le16(ring.driver.next)
  bytes.put_le16(ring.device.next)
  for index, descriptor in ring.descriptors {
    invariant bytes.size == 8 + 16 * index and holds_header(bytes, ring)
    invariant every i in 0..index { holds_descriptor(bytes, 8 + 16 * i, ring.descriptors[i]) }

    put_descriptor(edit bytes, descriptor)
  }

  bytes
}

// Whether these bytes are this ring, in the layout that's described at the top of the file.
pub spec fn holds(bytes: [u8], ring: Ring) -> Bool {
  bytes.size == 8 + 16 * ring.descriptors.size
    and holds_header(bytes, ring)
    and every i in 0..ring.descriptors.size {
      holds_descriptor(bytes, 8 + 16 * i, ring.descriptors[i])
    }
}

spec fn holds_header(bytes: [u8], ring: Ring) -> Bool {
  bytes.size >= 8
    and bytes.load_le16(0) == ring.descriptors.size
    and bytes[2] == Int(ring.driver.wrap)
    and bytes[3] == Int(ring.device.wrap)
    and bytes.load_le16(4) == ring.driver.next
    and bytes.load_le16(6) == ring.device.next
}

spec fn holds_descriptor(bytes: [u8], at: Int, descriptor: Descriptor) -> Bool {
  0 <= at <= bytes.size - 16
    and bytes.load_le64(at) == descriptor.address
    and bytes.load_le32(at + 8) == descriptor.length
    and bytes.load_le16(at + 12) == descriptor.id
    and bytes.load_le16(at + 14) == descriptor.flags
}

fn length_for(ring_size: u16) -> Size { header_bytes + descriptor_bytes * Int(ring_size) }

fn decode_position(side: Side, wrap: u8, next: u16, ring_size: u16) -> Position fails Invalid {
  if wrap > 1 { fail :bad_wrap(side, wrap) }
  if next >= ring_size { fail :next_out_of_range(side, next, ring_size) }
  Position { wrap: wrap == 1, next }
}

fn descriptor_at(bytes: [u8], at: Size) -> Descriptor {
  require at + descriptor_bytes <= bytes.size

  Descriptor {
    address: bytes.load_le64(at),
    length: bytes.load_le32(at + 8),
    id: bytes.load_le16(at + 12),
    flags: bytes.load_le16(at + 14),
  }
}

fn put_descriptor(edit bytes: List<u8>, descriptor: Descriptor) {
  claim bytes.size == old bytes.size + 16 and bytes[..old bytes.size] == old bytes
  claim holds_descriptor(bytes, old bytes.size, descriptor)

  bytes.put_le64(descriptor.address)
  bytes.put_le32(descriptor.length)
  bytes.put_le16(descriptor.id)
  bytes.put_le16(descriptor.flags)
}
