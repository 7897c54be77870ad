// Each block as "heading < field < field", with the number of each item's first line.
fn sketch(input: [u8]) -> List<Text> {
  blocks(input).map(block => {
    heading = block.heading.map(item => "{item.first.number} {item.text()}") else "-"
    heading + block.fields.map(item => " < {item.first.number} {item.text()}").join("")
  })
}

test "indented lines belong to the heading above, across blank lines" {
  expect sketch("a\n  b\n\n\tc\nd") == ["1 a < 2 b < 4 c", "5 d"]
  expect sketch("").is_empty() and sketch("\n  \n# only a comment").is_empty()
}

test "a bar continues a heading or a field" {
  expect sketch("a\n  | b\n  c\n  |\n| # d") == ["1 a b < 3 c # d"]
}

test "a comment at the margin ends a block, and an indented one doesn't" {
  expect sketch("a\n  # note\n  b\n# c\n  d") == ["1 a < 3 b", "- < 5 d"]
}

test "lines with nothing above them make a block with no heading" {
  expect sketch("  a\n  b\nc") == ["- < 1 a < 2 b", "3 c"]
  expect sketch("| a") == ["- < 1 a"]
}

test "a byte order mark, CR LF and odd spaces make no difference" {
  expect sketch("\u{feff}a \t b\r\n\u{a0}c\r\n") == ["1 a b < 2 c"]
}

test "a line that isn't UTF-8 is marked, and the others are kept" {
  found = blocks(concat(["a", [u8(0xff)], "\nb"]))
  expect found.map(block => block.heading?.first.is_utf8) == [false, true]
}
