// Each block as "heading < field < field", with the number of each item's first line.
fn sketch(input: [u8]) -> List<Text> {
  blocks(input).map(block => {
    heading = block.heading.map(item => "{item.first.number} {item.text()}") else "-"
    heading + block.fields.map(item => " < {item.first.number} {item.text()}").join("")
  })
}

test "indented lines belong to the heading above, across blank lines" {
  expect sketch("a\n  b\n\n\tc\nd") == ["1 a < 2 b < 4 c", "5 d"]
  expect sketch("").is_empty() and sketch("\n  \n# only a comment").is_empty()
}

test "a bar continues a heading or a field" {
  expect sketch("a\n  | b\n  c\n  |\n| # d") == ["1 a b < 3 c # d"]
}

test "a comment at the margin ends a block, and an indented one doesn't" {
  expect sketch("a\n  # note\n  b\n# c\n  d") == ["1 a < 3 b", "- < 5 d"]
}

test "a commented-out heading ends a block, and a commented-out field's lines" {
  expect sketch("a\n  # cites: b\n  # source c: C\n  | d\n  e") == ["1 a", "- < 4 d < 5 e"]
  expect sketch(concat(["a\n  # source c: ", [u8(0xff)], "\n  d"])) == ["1 a", "- < 3 d"]
}

test "lines with nothing above them make a block with no heading" {
  expect sketch("  a\n  b\nc") == ["- < 1 a < 2 b", "3 c"]
  expect sketch("| a") == ["- < 1 a"]
}

test "a byte order mark, CR LF and odd spaces make no difference" {
  expect sketch("\u{feff}a \t b\r\n\u{a0}c\r\n") == ["1 a b < 2 c"]
}

test "a line that isn't UTF-8 is marked, and the others are kept" {
  found = blocks(concat(["a", [u8(0xff)], "\nb"]))
  expect found.map(block => block.heading?.first.is_utf8) == [false, true]
}

table Layout     | start: Str | is_kept: Bool {
  heading        | ""         | true
  field          | "\t"       | true
  bar            | " | "      | true
  margin_bar     | "|"        | true
  comment        | "  # "     | false
  margin_comment | "#"        | false
}

test "each line is kept once, with its own number, under its own heading" (layouts: List<Layout?>) {
  var input = "", expected = List<(Line, Int?)>(), heading: Int? = none
  for at, drawn in layouts {
    number = at + 1
    if drawn is some(layout) {
      input.add("{layout.start}{number}")
      if layout is :heading { heading = number }
      if layout is :margin_comment { heading = none }
      if layout.is_kept { expected.push((Line { number, text: "{number}" }, heading)) }
    }

    input.add("\n")
  }

  var found = List<(Line, Int?)>()
  for block in blocks(input) {
    lines = (block.heading?.lines() else []) + block.fields.flat_map(item => item.lines())
    expect lines.size > 0
    for line in lines { found.push((line, block.heading?.first.number)) }
  }

  expect found == expected
}

table Ending | text: Str {
  lf         | "\n"
  cr_lf      | "\r\n"
  cr         | "\r"
  cr_cr_lf   | "\r\r\n"  // Converting CR LF a second time gives this.
}

test "how each line ends makes no difference to the blocks, or to the lines' numbers" (
  lines: List<(Layout?, Ending)>,
) {
  var plain = "", mixed = ""
  for at, (layout, ending) in lines {
    text = layout.map(drawn => "{drawn.start}{at}") else ""

    // Without a space, a CR and the end of an empty line after it would be just one line end.
    if text.is_empty() and mixed.ends_with("\r") and ending is not :cr { mixed.add(" ") }
    mixed.add("{text}{ending.text}")
    plain.add("{text}\n")
  }

  expect blocks(mixed) == blocks(plain)
}

// Joining a file that has only its mark to another leaves two in a row.
type MarkCount = Int where 0 <= it <= 3

test "byte order marks at the start of any lines make no difference to the blocks" (
  lines: List<(MarkCount, Layout?, Ending)>,
) {
  var plain = "", marked = ""
  for at, (count, layout, ending) in lines {
    // The label makes an indented comment a commented-out field. The space keeps a blank line's end
    // apart from a CR before it.
    text = layout.map(drawn => "{drawn.start}cites: {at}") else " "
    plain.add("{text}{ending.text}")
    marked.add("{"\u{feff}".repeat(count)}{text}{ending.text}")
  }

  expect blocks(marked) == blocks(plain)
}

test "a line that has only a byte order mark is blank, and keeps its number" {
  (before, after) = (each(Ending.all), each(Ending.all))
  expect sketch("a{before.text}\u{feff}{after.text}  b") == ["1 a < 3 b"]
}

test "a byte order mark is ignored before a line that isn't UTF-8" {
  bad = [u8(0xff)]
  expect blocks(concat(["a\n\u{feff} b", bad])) == blocks(concat(["a\n b", bad]))
}
