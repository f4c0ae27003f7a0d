import ./testing/values { line_of }

fn packed(text: Str, size_limit: Int) -> List<Text> {
  pack(text.lines().map(line_of), size_limit).map(datagram => datagram.utf8_lossy())
}

test "a datagram is filled to its last byte, and no further" {
  expect packed("ab\ncd\ne\n", 6) == ["ab\ncd\n", "e\n"]
  expect packed("ab\ncd\ne\n", 5) == ["ab\n", "cd\ne\n"]
  expect packed("", 5).is_empty()
}

type ShortSize = Int where 1 <= it <= 10

test "no datagram had room for the line that follows it" (sizes: List<ShortSize>) {
  lines = sizes.map(size => "{"x".repeat(size - 1)}\n")
  datagrams = packed(lines.join(""), 10)
  expect datagrams.join("") == lines.join("")
  for at in 1..datagrams.size {
    next_line = datagrams[at].cut('\n').0
    expect datagrams[at - 1].size + next_line.size + 1 > 10
  }
}
