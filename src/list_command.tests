// What --buffers prints, for a snapshot and for a text.
import server/scenarios { CommandResult, read_file, run_command, write_file }
import ./samples {
  RingParts, broken_chain_bytes, marked_used_bytes, new_ring_bytes, sample_bytes, sample_text,
  unmarked_chain_bytes,
}
import ./scenes { all_clear, marked_used_report, refused, with_editor, with_file }

const sample_listing = """
  buffer 1 desc 1 to 1 readable 64 writable 0 indirect 0
  pending buffers 1 descriptors 1 of 3

  """

fn expect_listing(options: Str, text: Str, exit_code: Int, stdout: Str) {
  with_file("ring.txt", text, () => {
    expect run_command("--buffers --text {options} ring.txt") == CommandResult { exit_code, stdout }
  })
}

test "--buffers lists the pending buffers, and then the report" with scenarios {
  (bytes, exit_code, report) =
    each((sample_bytes(), 0, all_clear), (marked_used_bytes(), 1, marked_used_report))
  with_file("ring.bin", bytes, () => {
    expect run_command("--buffers ring.bin")
      == CommandResult { exit_code, stdout: "{sample_listing}{report}" }
  })
}

test "--buffers gives the count even if nothing is pending" with scenarios {
  with_file("ring.bin", new_ring_bytes(), () => {
    expect run_command("--buffers ring.bin")
      == CommandResult { stdout: "pending buffers 0 descriptors 0 of 2\n{all_clear}" }
  })
}

test "--buffers reports every fault" with scenarios {
  with_file("ring.bin", broken_chain_bytes(), () => {
    expect run_command("--buffers ring.bin") == CommandResult {
      exit_code: 1,
      stdout: """
        buffer ? desc 1 to 1 readable 0 writable 0 indirect 64
        pending buffers 1 descriptors 1 of 3
        No descriptor contradicts the driver's wrap counter.
        Descriptor 1 is indirect but is part of a chain.
        Descriptor 1 has next but is the last one offered.

        """,
    }
  })
}

test "a snapshot's lengths are listed with their bytes in the right order" with scenarios {
  listing = """
    buffer 2 desc 0 to 1 readable 258 writable 16909060 indirect 0
    pending buffers 1 descriptors 2 of 3
    Descriptor 0 contradicts the driver's wrap counter, 1: it has avail=0 used=0.
    It's below the driver's next index, so it's from this lap and needs avail=1.
    The device hasn't reached it, so it needs used=0.

    """
  with_file("ring.bin", unmarked_chain_bytes(), () => {
    expect run_command("--buffers ring.bin") == CommandResult { exit_code: 1, stdout: listing }
  })
}

test "--buffers refuses a missing or invalid snapshot, and -o" with scenarios {
  with_file("short.bin", sample_bytes()[..40], () => {
    expect run_command("--buffers x") == refused(2, "\"x\": no such file or folder")
    expect run_command("--buffers short.bin") == refused(
      2,
      "short.bin isn't a valid snapshot: it has 40 bytes, but a ring of size 3 takes 56",
    )

    outcome = run_command("--buffers short.bin -o out.bin")
    expect outcome.exit_code == 2 and outcome.stdout == ""
    expect outcome.stderr.contains("--buffers saves nothing, so it can't go with -o")
  })
}

test "a snapshot and its text get the same listing, and an edit's exit code" (
  parts: RingParts,
  is_in_order: Bool,
) with scenarios {
  option = if is_in_order { "--in-order" } else { "" }
  with_editor([""], () => {
    write_file("ring.bin", snapshot.encode(parts.ring()))
    listed = run_command("--buffers {option} ring.bin")
    expect read_file("seen") is none
    expect run_command("{option} ring.bin").exit_code == listed.exit_code
    expect run_command("--buffers --text {option} seen") == listed
  })
}

test "a healthy queue that wraps around is listed" with scenarios {
  text = """
    # a healthy queue
    size 6
    driver wrap 0 next 3
    device wrap 1 next 4
    desc 0 addr 0x1000 len 4294967295 id 0 flags next write used
    desc 1 addr 0x2000 len 4294967295 id 2 flags write used
    desc 2 addr 0x3000 len 48 id 5 flags write indirect used
    desc 3 addr 0x4000 len 7 id 5 flags next indirect avail used
    desc 4 addr 0x5000 len 1514 id 1 flags avail
    desc 5 addr 0x6000 len 16 id 1 flags next avail

    """
  listing = """
    buffer 1 desc 4 to 4 readable 1514 writable 0 indirect 0
    buffer 2 desc 5 to 1 readable 16 writable 8589934590 indirect 0
    buffer 5 desc 2 to 2 readable 0 writable 0 indirect 48
    pending buffers 3 descriptors 5 of 6
    No descriptor contradicts the driver's wrap counter.

    """
  expect_listing("--in-order", text, 0, listing)
}

test "a full ring is listed with every fault" with scenarios {
  text = """
    size 5
    driver wrap 0 next 2
    device wrap 1 next 2
    desc 0 addr 0x1000 len 16 id 0 flags used
    desc 1 addr 0x2000 len 0 id 3 flags next indirect used
    desc 2 addr 0x3000 len 512 id 0 flags next write avail
    desc 3 addr 0x4000 len 32 id 0 flags next indirect avail
    desc 4 addr 0x5000 len 8 id 0 flags next avail

    """
  listing = """
    buffer 0 desc 2 to 0 readable 24 writable 512 indirect 32
    buffer ? desc 1 to 1 readable 0 writable 0 indirect 0
    pending buffers 2 descriptors 5 of 5
    No descriptor contradicts the driver's wrap counter.
    Descriptor 3 is indirect but is part of a chain.
    Descriptor 4 is readable but follows a writable one.
    Descriptor 0 is readable but follows a writable one.
    Descriptor 1 is indirect but is part of a chain.
    Descriptor 1 is indirect but its length isn't a positive multiple of 16.
    Descriptor 1 has next but is the last one offered.

    """
  expect_listing("", text, 1, listing)
}

test "a full ring of one descriptor is listed, with the longest table" with scenarios {
  text = """
    size 1
    driver wrap 0 next 0
    device wrap 1 next 0
    desc 0 addr 0xffffffffffffffff len 4294967280 id 0 flags indirect avail

    """
  listing = """
    buffer 0 desc 0 to 0 readable 0 writable 0 indirect 4294967280
    pending buffers 1 descriptors 1 of 1
    No descriptor contradicts the driver's wrap counter.

    """
  expect_listing("--in-order", text, 0, listing)
}

test "a repeated id is listed, and isn't a fault without --in-order" with scenarios {
  text = """
    size 5
    driver wrap 1 next 4
    device wrap 1 next 1
    desc 0 addr 0x1000 len 0 id 1 flags avail used
    desc 1 addr 0x2000 len 512 id 0 flags write avail
    desc 2 addr 0x3000 len 60 id 1 flags avail
    desc 3 addr 0x4000 len 90 id 1 flags avail
    desc 4 addr 0x5000 len 0 id 0 flags

    """
  listing = """
    buffer 0 desc 1 to 1 readable 0 writable 512 indirect 0
    buffer 1 desc 2 to 2 readable 60 writable 0 indirect 0
    buffer 1 desc 3 to 3 readable 90 writable 0 indirect 0
    pending buffers 3 descriptors 3 of 5
    No descriptor contradicts the driver's wrap counter.

    """
  expect_listing("", text, 0, listing)
}

test "a stalled buffer isn't listed once the device has written over it" with scenarios {
  text = """
    # Ids 0 and 1 were offered, and the device finished 1 first.
    size 3
    driver wrap 1 next 2
    device wrap 1 next 1
    desc 0 addr 0x1000 len 0 id 1 flags avail used
    desc 1 addr 0x2000 len 60 id 1 flags avail
    desc 2 empty

    """
  listing = """
    buffer 1 desc 1 to 1 readable 60 writable 0 indirect 0
    pending buffers 1 descriptors 1 of 3
    No descriptor contradicts the driver's wrap counter.

    """
  expect_listing("", text, 0, listing)
}

test "faults are listed after a contradiction" with scenarios {
  text = """
    size 6
    driver wrap 1 next 5
    device wrap 1 next 0
    desc 0 addr 0x1000 len 10 id 2 flags next avail
    desc 1 addr 0x2000 len 20 id 4 flags avail
    desc 2 addr 0x3000 len 30 id 4 flags avail used
    desc 3 addr 0x4000 len 24 id 4 flags indirect avail
    desc 4 addr 0x5000 len 40 id 4 flags next avail
    desc 5 addr 0x6000 len 0 id 4 flags

    """
  listing = """
    buffer 4 desc 0 to 1 readable 30 writable 0 indirect 0
    buffer 4 desc 2 to 2 readable 30 writable 0 indirect 0
    buffer 4 desc 3 to 3 readable 0 writable 0 indirect 24
    buffer ? desc 4 to 4 readable 40 writable 0 indirect 0
    pending buffers 4 descriptors 5 of 6
    Descriptor 2 contradicts the driver's wrap counter, 1: it has avail=1 used=1.
    It's below the driver's next index, so it's from this lap and needs avail=1.
    The device hasn't reached it, so it needs used=0.
    Descriptor 2 repeats buffer id 4 of descriptor 1.
    Descriptor 3 is indirect but its length isn't a positive multiple of 16.
    Descriptor 3 repeats buffer id 4 of descriptor 1.
    Descriptor 4 has next but is the last one offered.

    """
  expect_listing("--in-order", text, 1, listing)
}

test "a device that's ahead has no pending buffers, and so no faults" with scenarios {
  text = """
    size 3
    driver wrap 1 next 1
    device wrap 1 next 2
    desc 0 addr 0x1000 len 5 id 0 flags next indirect avail
    desc 1 addr 0x2000 len 0 id 0 flags
    desc 2 addr 0x3000 len 0 id 0 flags

    """
  listing = """
    pending buffers 0 descriptors 0 of 3
    No descriptor contradicts the driver's wrap counter.
    The device is ahead of the driver, or more than a whole ring behind it.
    So no descriptor counts as pending, and only the avail bits were checked.

    """
  expect_listing("", text, 1, listing)
}

test "a ring of empty descriptors is listed" with scenarios {
  text = """
    size 2
    driver wrap 1 next 0
    device wrap 1 next 0
    desc 0 empty
    desc 1 empty

    """
  listing = """
    pending buffers 0 descriptors 0 of 2
    No descriptor contradicts the driver's wrap counter.

    """
  expect_listing("", text, 0, listing)
}

test "one text may mix empty descriptors with the long form" with scenarios {
  text = """
    size 5
    driver wrap 1 next 2
    device wrap 1 next 0
    desc 0 addr 0x1000 len 16 id 0 flags next avail
    desc 1 addr 0x2000 len 512 id 3 flags write avail
      desc\t0x2   empty  # spare
    desc 3 addr 0 len 0 id 0 flags
    desc 4 empty# last

    """
  listing = """
    buffer 3 desc 0 to 1 readable 16 writable 512 indirect 0
    pending buffers 1 descriptors 2 of 5
    No descriptor contradicts the driver's wrap counter.

    """
  expect_listing("", text, 0, listing)
}

test "an empty descriptor that's pending is checked, and ends its chain" with scenarios {
  text = """
    size 3
    driver wrap 1 next 2
    device wrap 1 next 0
    desc 0 addr 0x1000 len 512 id 2 flags next write avail
    desc 1 empty
    desc 2 empty

    """
  listing = """
    buffer 0 desc 0 to 1 readable 0 writable 512 indirect 0
    pending buffers 1 descriptors 2 of 3
    Descriptor 1 contradicts the driver's wrap counter, 1: it has avail=0 used=0.
    It's below the driver's next index, so it's from this lap and needs avail=1.
    The device hasn't reached it, so it needs used=0.
    Descriptor 1 is readable but follows a writable one.

    """
  expect_listing("", text, 1, listing)
}

test "an empty descriptor that's pending is a buffer with id 0" with scenarios {
  text = """
    size 3
    driver wrap 0 next 1
    device wrap 1 next 2
    desc 0 empty
    desc 1 addr 0x2000 len 60 id 1 flags avail used
    desc 2 empty

    """
  listing = """
    buffer 0 desc 2 to 2 readable 0 writable 0 indirect 0
    buffer 0 desc 0 to 0 readable 0 writable 0 indirect 0
    pending buffers 2 descriptors 2 of 3
    Descriptor 2 contradicts the driver's wrap counter, 0: it has avail=0 used=0.
    It's at or past the driver's next index, so it's from the previous lap and needs avail=1.
    The device hasn't reached it, so it needs used=0.
    Descriptor 0 repeats buffer id 0 of descriptor 2.

    """
  expect_listing("--in-order", text, 1, listing)
}

test "--text reads what the editor could have saved" with scenarios {
  text = each(
    concat([sample_text.replace("\n", "\r\r\n")]),
    concat([sample_text.replace("de", "\u{feff}d\u{feff}e")]),
    concat(["#! an old mark\n", sample_text, "# caf", [0xe9]]),
    concat([sample_text, "#".repeat(snapshot.max_bytes)]),
  )

  with_file("ring.txt", text, () => {
    expect run_command("--buffers --text ring.txt")
      == CommandResult { stdout: "{sample_listing}{all_clear}" }
  })
}

test "--text reads marks, CRLF, either base and numbered flags in one text" with scenarios {
  lines = [
    "\u{feff}#! an old mark",
    "size 0x2",
    "driver wrap 1 next 1",
    "",
    "device wrap 1 next 0 # stuck",
    "desc 0 addr 4096 len 0x5EA id 1 flags bit14 avail write bit3",
    "desc 1 empty",
  ]

  listing = """
    buffer 1 desc 0 to 0 readable 0 writable 1514 indirect 0
    pending buffers 1 descriptors 1 of 2
    No descriptor contradicts the driver's wrap counter.

    """
  expect_listing("", lines.join("\r\n"), 0, listing)
}

test "--text gives its errors with the file's own line numbers" with scenarios {
  text = """
    #! an old mark

    size 2
    driver wrap 1 next 0
    device wrap 1 next 0
    desc 0 addr 0x1000 len 0 id 0 flags
    desc 1 addr 0x2000 len 0 id 2 flags

    """
  with_file("ring.txt", text, () => {
    expect run_command("--buffers --text ring.txt")
      == refused(2, "line 7: the buffer id, 2, isn't below the ring size, 2")
  })
}

test "--text blames the size line for a missing descriptor" with scenarios {
  text = "size 3\ndriver wrap 1 next 0\ndevice wrap 1 next 0\ndesc 0 empty\ndesc 1 empty\n"
  with_file("ring.txt", text, () => {
    expect run_command("--buffers --text ring.txt")
      == refused(2, "line 1: the ring size is 3, but the text has 2 descriptors")
  })
}

test "a misused or misnumbered empty is an error on its line" with scenarios {
  (size, descriptors, error) = each(
    (
      2,
      "desc 0 empty\ndesc 1 empty avail\n",
      "line 5: expected `desc N addr N len N id N flags NAME...`",
    ),
    (
      2,
      "desc 0 addr 0 len 0 id 0 flags empty\ndesc 1 empty\n",
      "line 4: `empty` isn't a flag. The flags are next, write, indirect, avail, used, bit3 to bit6 and bit8 to bit14",
    ),
    (
      3,
      "desc 0 empty\ndesc 1 empty\ndesc 3 empty\n",
      "line 6: expected descriptor 2, since they go in order from 0",
    ),
  )

  text = "size {size}\ndriver wrap 1 next 0\ndevice wrap 1 next 0\n{descriptors}"
  with_file("ring.txt", text, () => {
    expect run_command("--buffers --text ring.txt") == refused(2, error)
  })
}

test "--text refuses an empty or missing file" with scenarios {
  with_file("ring.txt", each("", " \n", "\u{feff}#! an old mark\n"), () => {
    expect run_command("--buffers --text ring.txt")
      == refused(2, "at the end: expected a line of the form `size N`")
    expect run_command("--buffers --text x") == refused(2, "\"x\": no such file or folder")
  })
}
