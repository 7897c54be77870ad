import random { Rng }
import ./passage { Passage }

fn Notebook.messages(self) -> List<Text> {
  @problems.map(problem => "{problem.line}: {problem.message}")
}

fn Notebook.targets(self, at: Size) -> List<Size?> {
  @entries[at].references.map(reference => reference.target)
}

test "a name can be used before its entry, in any case and however its accents are typed" {
  notebook = parse("conclusion c: C\n rests on: MU\u{308}LLER, c\nsource müller: M")
  expect notebook.targets(0) == [1, 0] and notebook.problems.is_empty()
}

test "an unknown reference is reported at its own line, and the others are kept" {
  notebook = parse("claim a: A\n rests on: s,\n | lost\nsource s: S")
  expect notebook.targets(0) == [1, none] and not notebook.entries[0].is_malformed
  expect notebook.messages() == ["3: claim a has an unknown reference: no entry is named lost"]
}

test "a source can only cite a source" {
  notebook = parse("source s: S\n cites: a\nclaim a: A")
  expect notebook.targets(0) == [none]
  expect notebook.messages() == ["2: source s has a wrong reference: a is a claim, not a source"]
}

test "entries that share a name are all malformed" {
  notebook = parse("source a: A\nclaim A: B\nsource a: C\nsource b: D")
  expect notebook.entries.map(each => each.is_malformed) == [true, true, true, false]
  expect notebook.messages() == [
    "1: source a is malformed: its name is also used at line 2",
    "2: claim A is malformed: its name is also used at line 1",
    "3: source a is malformed: its name is also used at line 1",
  ]
}

test "a malformed entry's unknown references are reported too, in the order of the lines" {
  notebook = parse("claim a: A\n rests on: lost\n oops")
  expect notebook.problems.map(problem => problem.line) == [2, 3]
}

test "a bad name doesn't hide the unknown references after it" {
  notebook = parse("claim a: A\n rests on: b c,\n | lost")
  expect notebook.problems.map(problem => problem.line) == [2, 3]
  expect notebook.messages()[1] == "3: claim a has an unknown reference: no entry is named lost"
}

test "a bad plus doesn't hide the unknown references beside it" {
  expect parse("claim a: A\n rests on: lost + +\n | gone").messages() == [
    "2: claim a is malformed: a \"+\" needs a name on each side",
    "2: claim a has an unknown reference: no entry is named lost",
    "3: claim a has an unknown reference: no entry is named gone",
  ]
}

test "a line that isn't UTF-8 doesn't hide the unknown references on its field's other lines" {
  notebook = parse(concat(["claim a: A\n rests on: lost,\n | caf", [u8(0xe9)]]))
  expect notebook.messages().first_items(2) == [
    "2: claim a has an unknown reference: no entry is named lost",
    "3: claim a is malformed: this line isn't UTF-8",
  ]
}

test "the fields of a misspelled or commented heading don't pass to the entry above" {
  notebook = parse("source a: A\n{each("sorce b: B", "# source b: B")}\n  firsthand")
  expect notebook.entries.size == 1 and not notebook.entries[0].is_firsthand
  expect notebook.problems.size == 1
}

// A `stray` line is at the margin, and begins no entry. An `aside` changes nothing.
type Role = heading | stray | field | commented_out | bar | aside

table Row     | role: Role     | text: Str {
  source      | :heading       | "source n?: S"
  assertion   | :heading       | "claim n?: C"
  quote       | :heading       | "quote n?: Q"
  misspelled  | :stray         | "sorce n?: S"
  margin_note | :stray         | "# cites: n1,"
  firsthand   | :field         | "  firsthand"
  cites       | :field         | "  cites: n1,"
  rests_on    | :field         | "  rests on: n1,"
  passage     | :field         | "  passage: It works"
  no_cites    | :commented_out | "  # cites: n1,"
  no_rests_on | :commented_out | "  # rests on: n1,"
  no_passage  | :commented_out | "  # passage: It works"
  bar         | :bar           | "    | n?,"
  margin_bar  | :bar           | "| n1,"
  empty_bar   | :bar           | "    |"
  blank       | :aside         | ""
  note        | :aside         | "  # page ?"
  no_bar      | :aside         | "    # | n1,"
}

// The position of the commented-out field that this `|` line is left over from, within an entry.
fn left_over_from(rows: [Row], at: Size) -> Size? {
  margin = try rows[..at].last_where(row => row.role is :heading | :stray)
  owner = try rows[..at].find_last_where(row => row.role is not (:bar | :aside))
  if rows[at].role is :bar and margin.role is :heading and rows[owner].role is :commented_out {
    owner
  } else {
    none
  }
}

test "a notebook reads as if comments and leftover lines were blank, and the latter are reported" {
  var rng = random.new(11), reported = 0
  for _ in 0..5000 {
    rows = List.filled_by(rng.below(24), _ => Row.all[rng.below(Row.all.size)])
    var input = "", tidy = "", first_leftovers = Map<Size, Int>()
    for at, row in rows {
      text = row.text.replace("?", "{at + 1}")
      owner = left_over_from(rows, at)
      if owner is some(field) { _ = first_leftovers.get_or_insert(field, at + 1) }
      input.add("{text}\n")
      if owner is none and row.role is not (:commented_out | :aside) { tidy.add(text) }
      tidy.add("\n")
    }

    var expected = parse(tidy)
    for _, line in first_leftovers {
      edit holder = expected.entries.last_where(each => each.line < line) else panic("no heading")
      holder.is_malformed = true
      reason = "this line continues a field that's commented out"
      expected.problems.push(Problem { line, message: "{holder.title()} is malformed: {reason}" })
      reported += 1
    }

    expected.problems.sort_by(problem => problem.line)
    expect (input, parse(input)) == (input, expected)
  }

  expect reported >= 500
}

// What an entry says, whatever its references lead to.
fn Entry.own_fields(self) -> (Int, Bool, List<Text>, Passage?) {
  (@line, @is_firsthand, @references.map(reference => copy reference.name), @passage)
}

fn draw_spaces(edit rng: Rng) -> Text {
  List.filled_by(rng.below(3), _ => [" ", "\t", "\u{a0}"][rng.below(3)]).join("")
}

test "commenting out a heading, however it's indented, gives no other entry its fields" {
  var rng = random.new(27), withdrawn = 0
  for _ in 0..3000 {
    rows = List.filled_by(1 + rng.below(16), _ => Row.all[rng.below(Row.all.size)])
    at = rows.find_last_where(row => row.role is :heading) else continue
    var lines = List.filled_by(rows.size, each => rows[each].text.replace("?", "{each + 1}"))
    others = parse(lines.join("\n")).entries.filter(each => each.line != at + 1)

    kind = ["source", "Quote", "CLAIM", "conclusion"][rng.below(4)]
    name = ["n", "Müller-2.b_", "药"][rng.below(3)]
    rest = ["", " S", "a: b # c"][rng.below(3)]
    marks = List.filled_by(1 + rng.below(3), _ => "#{draw_spaces(edit rng)}").join("")
    lines[at] = "{marks}{kind} {draw_spaces(edit rng)}{name}{draw_spaces(edit rng)}:{rest}"
    at_margin = parse(lines.join("\n"))
    lines[at] = draw_spaces(edit rng) + lines[at]
    input = lines.join("\n")
    found = parse(input)
    expect (input, found.entries.map(each => each.own_fields()))
      == (input, others.map(each => each.own_fields()))
    expect (input, found) == (input, at_margin)
    withdrawn += 1
  }

  expect withdrawn >= 1500
}
