// The text's whole trip: from a snapshot to the editor, and back through the removal of marks.
part of editing

import ../snapshot

// This is the round trip that users rely on, since it's of the very text that the editor gets.
pub proof fn unchanged_text_gives_original_bytes(bytes: [u8], is_in_order: Bool) {
  claim if snapshot.decode(bytes) returns ring {
    snapshot.encode(ring_text.parse(error_marks.remove(opening_text(ring, is_in_order)))) == bytes
  }

  snapshot.encoding_undoes_decoding(bytes)
  if snapshot.decode(bytes) returns ring {
    error_marks.removing_keeps_the_meaning(opening_text(ring, is_in_order), ring)
  }
}

// A listing depends only on the ring, so a snapshot and its text get the same one.
pub proof fn text_is_listed_as_its_snapshot(ring: Ring, is_in_order: Bool) {
  claim parse_saved(opening_text(ring, is_in_order)) == ring
}

// Whether a text, just as the editor saved it, describes this ring.
pub spec fn means(text: [u8], ring: Ring) -> Bool {
  ring_text.describe(error_marks.lines_of(text), ring)
}

proof fn written_text_means(ring: Ring, comment: Str) {
  require ring_text.is_ascii(comment)
  claim means(ring_text.format(ring, comment), ring)

  spec text = ring_text.format(ring, comment)
  prove text.bytes.find_bytes("\u{feff}") is none
  ring_text.written_lines_describe(text.bytes.line_list(), ring)
}

spec fn mean_the_same(saved: [u8], unmarked: Str) -> Bool {
  every ring: Ring {
    means(saved, ring) == ring_text.describe(unmarked.lines(), ring)
  }
}

proof fn unmarked_text_means_the_same(saved: Str, unmarked: Str) {
  require error_marks.remove(saved) returns _, error_marks.remove(saved) == unmarked
  claim mean_the_same(saved, unmarked)
  claim every ring: Ring {
    if means(saved, ring) { not unmarked.is_blank() }
  }

  prove every ring: Ring {
    means(saved, ring) == ring_text.describe(unmarked.lines(), ring)
  } by {
    error_marks.removing_keeps_the_meaning(saved, ring)
  }

  prove every ring: Ring {
    if ring_text.describe(unmarked.lines(), ring) { not unmarked.is_blank() }
  } by {
    ring_text.description_is_not_blank(unmarked, ring)
  }
}
