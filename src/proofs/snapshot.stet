// Each ring has exactly one snapshot, so encoding and decoding undo each other.
part of snapshot

pub proof fn encoding_undoes_decoding(bytes: [u8]) {
  claim if decode(bytes) returns ring { encode(ring) == bytes }

  if decode(bytes) returns ring { one_snapshot(encode(ring), bytes, ring) }
}

pub proof fn decoding_undoes_encoding(ring: Ring) { claim decode(encode(ring)) == ring }

pub proof fn accepted_snapshot_is_in_range(bytes: [u8]) {
  claim if decode(bytes) returns ring {
    ring.size() == bytes.load_le16(0)
      and ring.driver.next < ring.size()
      and ring.device.next < ring.size()
      and every descriptor in ring.descriptors { descriptor.id < ring.size() }
  }
}

proof fn one_snapshot(a: [u8], b: [u8], ring: Ring) {
  require holds(a, ring), holds(b, ring)
  claim a == b

  prove every at in 8..a.size { a[at] == b[at] } by {
    spec index = (at - 8) / 16
    one_descriptor(a, b, 8 + 16 * index, ring.descriptors[index])
  }
}

proof fn one_descriptor(a: [u8], b: [u8], start: Int, descriptor: Descriptor) {
  require holds_descriptor(a, start, descriptor), holds_descriptor(b, start, descriptor)
  claim every at in start..start + 16 { a[at] == b[at] }
}
