// Draws small notebooks that have every kind of entry, and writes them out.
import random { Rng }

pub const passage = `In rats it was {not} safe. In dogs it was quite safe.`

// What a quote says, and so how it compares with `passage`.
pub table Wording | text: Str {
  fair            | "dogs it was ... safe"
  clipped         | "rats it was ... safe"
  vague           | "it was ... safe"
  invented        | "cats it was ... safe"
}

pub table Sort | word: Str    | label: Str {
  source       | "source"     | "cites"
  quote        | "quote"      | "from"
  assertion    | "claim"      | "rests on"
  conclusion   | "conclusion" | "rests on"
}

// An entry takes a line for its heading, one for each reference, and one for each other field. It
// may end with a commented-out field, and a `|` line that's left over from that.
pub data Sketch {
  sort: Sort,
  name: Text,
  line: Int,
  references: List<Text>,
  has_bad_field: Bool,
  is_firsthand: Bool,
  has_passage: Bool,
  has_comment: Bool,
  has_leftover: Bool,
  wording: Wording,
}

pub fn Sketch.line_of_reference(self, at: Size) -> Int { @line + 1 + at }

pub fn Sketch.line_of_bad_field(self) -> Int { @line + 1 + @references.size }

pub fn Sketch.line_of_leftover(self) -> Int { @line + @lines().size - 1 }

fn Sketch.lines(self) -> List<Text> {
  var lines: List<Text> = ["{@sort.word} {@name}: {@wording.text}"]
  for name in @references { lines.push("  {@sort.label}: {name}") }

  if @has_bad_field {
    lines.push(if @sort is :source { "  rests on: n0" } else { "  firsthand" })
  }

  if @is_firsthand { lines.push("  firsthand") }
  if @has_passage { lines.push("  passage: {passage}") }
  if @has_comment {
    lines.push(if @has_passage { "  # passage: In" } else { "  # rests on: n1," })
  }

  if @has_leftover {
    lines.push(if @has_passage { "    | cats it was safe." } else { "    | n0" })
  }

  lines
}

pub fn written(all: [Sketch]) -> Text {
  var lines = List<Text>()
  for sketch in all {
    while lines.size + 1 < sketch.line {
      lines.push(if lines.size % 2 == 0 { "" } else { "# note" })
    }

    lines.append(sketch.lines())
  }

  lines.join("\n")
}

// Most references name an entry that they may, or few notebooks would have a long chain or a loop.
pub fn draw(edit rng: Rng) -> List<Sketch> {
  choices = [Sort.source, :source, :quote, :assertion, :conclusion]
  sorts = List.filled_by(1 + rng.below(9), _ => choices[rng.below(choices.size)])
  var all = List<Sketch>(), line = 1
  for at, sort in sorts {
    count = if sort is :quote { 1 } else { [0, 1, 1, 2, 2, 3][rng.below(6)] }
    has_comment = rng.below(8) == 0
    sketch = Sketch {
      sort,
      name: spell(if rng.below(25) == 0 { 0 } else { at }, edit rng),
      line,
      references: List.filled_by(count, _ => spell(draw_target(sort, sorts, edit rng), edit rng)),
      has_bad_field: rng.below(15) == 0,
      is_firsthand: sort is :source and rng.below(5) < 2,
      has_passage: sort is :source and rng.below(4) > 0,
      has_comment,
      has_leftover: has_comment and rng.below(4) == 0,
      wording: Wording.all[rng.below(4)],
    }

    line += sketch.lines().size + rng.below(3)
    all.push(sketch)
  }

  all
}

fn spell(number: Int, edit rng: Rng) -> Text {
  if rng.below(4) == 0 { "N{number}" } else { "n{number}" }
}

fn draw_target(sort: Sort, sorts: [Sort], edit rng: Rng) -> Int {
  if rng.below(12) == 0 { return rng.below(sorts.size + 2) }
  allowed = List
    .filled_by(sorts.size, at => at)
    .filter(at => sort is :assertion | :conclusion or sorts[at] is :source)
  rng.choice(allowed) else 0
}
