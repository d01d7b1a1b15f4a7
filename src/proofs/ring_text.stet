// A text that wasn't changed gives back the ring, and the snapshot, that it came from.
part of ring_text

import ../snapshot

pub proof fn parsing_undoes_formatting(ring: Ring, comment: Str) {
  claim parse(format(ring, comment)) == ring
}

pub proof fn unchanged_text_gives_original_bytes(bytes: [u8], comment: Str) {
  claim if snapshot.decode(bytes) returns ring {
    snapshot.encode(parse(format(ring, comment))) == bytes
  }

  snapshot.encoding_undoes_decoding(bytes)
}

// Whether the lines are some comments, and then one for each of the ring's entries.
pub spec fn are_lines_for(lines: [[u8]], ring: Ring) -> Bool {
  comments = comment_count(lines, ring)
  comments >= 0
    and (every i in 0..comments { lines[i].starts_with("#") })
    and every i in comments..lines.size {
      entry.is_line_for(lines[i], entry_at(ring, i - comments))
    }
}

spec fn comment_count(lines: [[u8]], ring: Ring) -> Int { lines.size - 3 - ring.descriptors.size }

spec fn entry_at(ring: Ring, at: Int) -> Entry {
  if 3 <= at < 3 + ring.descriptors.size {
    return :descriptor(u16(at - 3), ring.descriptors[at - 3])
  }

  match at {
    1 => :driver(ring.driver)
    2 => :device(ring.device)
    else => :size(u16(ring.descriptors.size))
  }
}

spec fn are_first_entries(entries: [Located], ring: Ring) -> Bool {
  every i in 0..entries.size { entries[i].entry == entry_at(ring, i) }
}

spec fn are_in_order(entries: [Located], ring_size: Int) -> Bool {
  every i in 0..entries.size {
    entries[i].entry is :descriptor(index, descriptor) and index == i and descriptor.id < ring_size
  }
}

spec fn are_collected(descriptors: [Descriptor], entries: [Located]) -> Bool {
  descriptors.size == entries.size and every i in 0..entries.size {
    entries[i].entry is :descriptor(_, descriptor) and descriptors[i] == descriptor
  }
}

spec fn ended_lines(lines: [[u8]]) -> [u8] { lines.flat_map(line => line + ['\n']) }

proof fn ended_lines_split(lines: [[u8]]) {
  require every line in lines { not line.has('\n') and not line.ends_with("\r") }
  claim ended_lines(lines).line_list() == lines
  claim if lines.size > 0 { ended_lines(lines).starts_with(lines[0] + ['\n']) }

  if lines.size > 0 {
    ended_lines_split(lines[1..])
    prove ended_lines(lines) == lines[0] + ['\n'] + ended_lines(lines[1..])
  }
}
