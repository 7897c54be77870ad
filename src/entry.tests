import ./outline

fn read_one(input: [u8]) -> (Entry?, List<Text>) {
  var problems = List<Problem>()
  entry = parse(outline.blocks(input)[0], edit problems)
  (entry, problems.map(problem => "{problem.line}: {problem.message}"))
}

fn well_formed(input: Str) -> Entry {
  (entry, problems) = read_one(input)
  expect problems.is_empty() and entry?.is_malformed == false
  entry else panic("it was just checked")
}

// The problems of an entry that has a name, and is malformed.
fn mistakes(input: [u8]) -> List<Text> {
  (entry, problems) = read_one(input)
  expect entry?.is_malformed == true
  problems
}

test "a source can be firsthand, and cite others" {
  expect well_formed(
    "Source lee: Mice: a study\n | (2019)\n Firsthand\n cites: a,\n | b\n cites: c"
  )
    == Entry {
      kind: :source,
      name: "lee",
      line: 1,
      text: "Mice: a study (2019)",
      is_firsthand: true,
      references: [
        Reference { name: "a", line: 4, alternative: 0 },
        Reference { name: "b", line: 5, alternative: 1 },
        Reference { name: "c", line: 6, alternative: 2 },
      ],
    }
}

test "a claim or a conclusion may rest on something, or on nothing" {
  expect well_formed("claim a: A").references.is_empty()
  expect well_formed("conclusion müller-2.b: A\n rests on: b, c").references.size == 2
}

test "a heading without a kind and a name makes no entry" {
  (entry, problems) =
    read_one(each("sorce a: A\n firsthand", "claim: A", "claim a b: A", " claim a: A"))
  expect entry is none and problems.size == 1 and problems[0].starts_with("1: ")
}

test "a heading needs its text" {
  expect mistakes(each("claim a", "claim a:"))
    == ["1: claim a is malformed: its name must be followed by a colon and its text"]
}

test "only a source can be firsthand, and only by the bare word" {
  expect mistakes("claim a: A\n firsthand")
    == ["2: claim a is malformed: expected \"rests on\", or \"|\" to continue the line above"]
  expect mistakes(each("source a: A\n firsthand: no", "source a: A\n firsthand\n | not"))
    == ["2: source a is malformed: nothing may follow \"firsthand\""]
}

test "each bad field is reported at its own line" {
  expect mistakes("source a: A\n cites: ,\n cites: b\n | c d\n firsthand\n firsthand") == [
    "2: source a is malformed: \"cites\" must be followed by a colon and a value",
    "4: source a is malformed: \"c d\" isn't a name, which has only letters, digits, \"-\", \"_\" and \".\"",
    "6: source a is malformed: \"firsthand\" is given twice",
  ]
}

test "an entry that isn't UTF-8 is malformed" {
  expect mistakes(concat(["source a: A\n | ", [u8(0xe9)]]))
    == ["2: source a is malformed: this line isn't UTF-8"]
}

test "a quote needs words, and exactly one source" {
  expect well_formed("quote q: Words\n from: s").references.size == 1
  expect mistakes("quote q: ...\n from: s") == ["1: quote q is malformed: it has no words"]
  expect mistakes("quote q: Words")
    == ["1: quote q is malformed: it needs \"from\", with the name of its source"]
  expect mistakes("quote q: Words\n from: s, t")
    == ["2: quote q is malformed: a quote is from just one source"]
}

test "a mistake in a passage's tags makes its source malformed" {
  expect mistakes("source s: S\n passage:\n | It is\n | not} safe")
    == ["4: source s is malformed: a } has no \{ before it"]
}

test "a second passage can't replace the first, nor a second source a quote's" {
  expect mistakes("source s: S\n passage: It is \{not} safe\n passage: It is safe")
    == ["3: source s is malformed: \"passage\" is given twice"]
  expect mistakes("quote q: Words\n from: s\n from: t")
    == ["3: quote q is malformed: \"from\" is given twice"]
}

test "a name may have underscores and vowel signs, and a space before its colon" {
  name = each("lee_2019", "दवा")
  expect well_formed("source {name} : S").name == name
}

test "each field that has no entry is reported" {
  (entry, problems) = read_one("# source s: S\n firsthand\n\n cites: t")
  expect entry is none and problems.map(problem => copy problem.cut(':').0) == ["2", "4"]
}

test "a commented-out field is known however it's spelled, in any kind of entry" {
  title = each("source a", "claim a", "conclusion a")
  marks = each("  # ", "\t#", "\u{a0}###\t", " # # ")
  label = each("rests on", "Rests \u{a0}ON", "cites", "CITES", "passage", "Passage")
  value = each(":", ":b", " \t: b: c,")
  expect mistakes("{title}: A\n{marks}{label}{value}\n  | d")
    == ["3: {title} is malformed: this line continues a field that's commented out"]
}

test "a bar after any other indented comment continues the line above that" {
  comment = each(
    "#",
    "# page 4: cites: x",
    "# | cites: x",
    "# rests on",
    "# rests on x",
    "# restson: x",
    "# passages: x",
    "# old passage: x",
    "# cites #: x",
    "# from: x",
    "# firsthand",
    "# source x",
    "# source: page 4",
    "# sourcex: X",
    "# sources x: X",
    "# quote this one: later",
    "# claim x/y: X",
    "# old source x: X",
  )
  expect well_formed("claim a: A\n  rests on: b,\n  {comment}\n  | c").references.size == 2
}

test "neither a commented-out field nor its bars are checked for being UTF-8" {
  bad = [u8(0xe9)]
  expect mistakes(concat(["source a: A\n # passage: ", bad, "\n | ", bad, "\n | ", bad]))
    == ["3: source a is malformed: this line continues a field that's commented out"]
}

fn groups_in(value: Str) -> List<Text> {
  entry = well_formed("claim a: A\n rests on: {value}")
  entry.alternatives().map(members => members.map(member => copy member.name).join(" "))
}

test "a plus joins names into a group, with or without spaces, and across a line end" {
  plus = each("+", " + ", " +\n | ", "\n | + ", "+\n\n # note\n |", "+\n |\n |", "\n |\n |+")
  expect groups_in("b{plus}c{plus}d, e") == ["b c d", "e"]
}

test "a comma, a line end or a repeated field separates alternatives" {
  gap = each(",", " ,, ", "\n | ", ",\n | ", "\n rests on: ")
  expect groups_in("b + c{gap}d + d{gap}e") == ["b c", "d d", "e"]
}

test "a plus without a name on each side is a mistake at its own line" {
  (value, line) = each(
    ("+", 2),
    ("+ b", 2),
    ("b +", 2),
    ("b ++ c", 2),
    ("b +, c", 2),
    ("b, + c", 2),
    ("b +\n | , c", 2),
    ("b +\n | + c", 2),
    ("b +\n rests on: c", 2),
    ("b\n rests on: + c", 3),
    ("b,\n | + c", 3),
    ("\n | + c", 3),
    ("b\n | +", 3),
  )
  expect mistakes("claim a: A\n rests on: {value}")
    == ["{line}: claim a is malformed: a \"+\" needs a name on each side"]
}

test "a field's first mistake is reported, whether that's a plus or a name" {
  (value, word) = each(("+ b c", "a \"+\""), ("b c +", "\"b c\""), ("d + b c", "\"b c\""))
  found = mistakes("claim a: A\n rests on: {value}")
  expect found.size == 1 and found[0].starts_with("2: claim a is malformed: {word}")
}

test "a source or a quote takes no groups" {
  (title, label) = each(("source a", "cites"), ("quote a", "from"))
  name = each("b + c", "b+", "+")
  reason = "isn't a name, which has only letters, digits, \"-\", \"_\" and \".\""
  expect mistakes("{title}: A\n {label}: {name}")
    == ["2: {title} is malformed: \"{name}\" {reason}"]
}
