fn parse_text(text: Str) -> Passage {
  lines = text.lines()
  parse(List.filled_by(lines.size, at => Line { number: at + 1, text: lines[at] }))
}

// Each qualifier, as "qualifier < statement".
fn governed(text: Str) -> List<Text> {
  passage = parse_text(text)
  passage.tags.qualifiers.map(q => "{passage.excerpt(q.words)} < {passage.excerpt(q.statement)}")
}

fn mistake(text: Str) -> Text {
  _ = parse_text(text) catch problem { return "{problem.line}: {problem.message}" }
  "none"
}

test "a qualifier governs its sentence" {
  expect governed("We tried it. It worked, \{only\nin mice}. It was \{never} safe.")
    == ["only in mice < It worked, only in mice", "never < It was never safe"]
}

test "brackets make a statement narrower or wider, and may nest" {
  expect governed(`It's cheap, and [[it {never} fails]].`) == ["never < it never fails"]
  expect governed(`[[[[It {never} fails]]. {In mice}.]] Good.`)
    == ["never < It never fails", "In mice < It never fails. In mice"]
}

test "a tag on a part of a word covers the word" {
  expect governed(`It did{n't} work`) == ["didn't < It didn't work"]
}

test "single brackets are plain text, and a backslash makes any bracket plain" {
  expect parse_text(`a [1] \{b\} \[[c\]] \\ \d`).text == `a [1] {b} [[c]] \ \d`
}

test "a mistake in the tags is reported at its line" {
  unclosed = "2: a \{ isn't closed before the next tag or the end"
  expect mistake(each("a\n\{b\nc", "a\n\{b\n\{c}}", "[[a\n\{b]] c}")) == unclosed
  expect mistake("a\nb}") == "2: a } has no \{ before it"
  expect mistake("a\nb]]") == "2: a ]] has no [[ before it"
  expect mistake("[[a\n\{b}") == "1: a [[ is never closed"
  expect mistake("[[a]] \{b}") == "1: a [[statement]] has no \{qualifier} of its own"
  expect mistake(each("a \{,} b", "a\{}b c", "\{}")) == "1: a qualifier has no words"
}

test "a qualifier that's a sentence by itself needs its statement marked" {
  expect mistake(`It works. {Only in mice}.`).contains("governs no other words")
}

test "a statement can't begin inside a qualifier" {
  expect mistake(`a {b [[c} d]]`) == "1: a \{ isn't closed before the next tag or the end"
}

test "a qualifier that spans lines is reported at its first" {
  expect mistake("a\n\{,\n} b") == "2: a qualifier has no words"
}

test "an empty line adds nothing" { expect parse_text("a\n\nb").text == "a b" }
