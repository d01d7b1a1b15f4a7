test "each mistake goes below its line" {
  mistakes: List<Mistake> = [
    Mistake { line: 0, problem: :out_of_order(0) },
    Mistake { line: 0, problem: :id_out_of_range(5, 2) },
    Mistake { line: none, problem: :expected(:size) },
  ]

  expect add("first\nsecond", mistakes).lines() == [
    "#! This text has 3 errors. Look for the lines that start with #!.",
    "#! To give up, quit without changing anything.",
    "first",
    "#! Error in the line above: expected descriptor 0, since they go in order from 0",
    "#! Error in the line above: the buffer id, 5, isn't below the ring size, 2",
    "second",
    "#! Error at the end: expected a line of the form `size N`",
  ]
}

test "the user's own comments stay" {
  expect remove("#! old\n# mine\r\nsize 1 #! mine too") == "# mine\nsize 1 #! mine too\n"
}

test "stray carriage returns and byte order marks are dropped" {
  expect remove(each("\r", "\r\r\n", "\u{feff}\u{feff}\n")) == "\n"
}

// Otherwise an editor that changes nothing would be reopened forever.
test "removing the marks gives back the text that was marked" (pieces: List<Piece>) {
  text = remove(pieces.map(piece => piece.text).join(""))
  _ = ring_text.parse(text) catch e {
    expect remove(add(text, e.mistakes)) == text
    return
  }
}

table Piece       | text: Str {
  word            | "size"
  number          | " 1"
  comment         | "#"
  bang            | "!"
  line_feed       | "\n"
  carriage_return | "\r"
  byte_order_mark | "\u{feff}"
}
