// Draws small notebooks that have every kind of entry, and writes them out.
import random { Rng }

pub const passage = `In rats it was {not} safe. In dogs it was quite safe.`

// What a quote says, and so how it compares with `passage`.
pub table Wording | text: Str {
  fair            | "dogs it was ... safe"
  clipped         | "rats it was ... safe"
  vague           | "it was ... safe"
  invented        | "cats it was ... safe"
}

pub table Sort | word: Str    | label: Str {
  source       | "source"     | "cites"
  quote        | "quote"      | "from"
  assertion    | "claim"      | "rests on"
  conclusion   | "conclusion" | "rests on"
}

// Whether a reference is in a group with the one before it, and if so, which line has the `+`.
pub type Join = apart | plus_above | plus_here

// An entry takes a line for its heading, one for each reference, and one for each other field. It
// may end with a commented-out field, and a `|` line that's left over from that.
pub data Sketch {
  sort: Sort,
  name: Text,
  line: Int,
  references: List<Text>,
  joins: List<Join>,  // There's one for each reference.
  has_bad_field: Bool,
  is_firsthand: Bool,
  has_passage: Bool,
  has_comment: Bool,
  has_leftover: Bool,
  wording: Wording,
}

pub fn Sketch.line_of_reference(self, at: Size) -> Int { @line + 1 + at }

pub fn Sketch.line_of_bad_field(self) -> Int { @line + 1 + @references.size }

pub fn Sketch.line_of_leftover(self) -> Int { @line + @lines().size - 1 }

fn Sketch.lines(self) -> List<Text> {
  var lines: List<Text> = ["{@sort.word} {@name}: {@wording.text}"]
  for at, name in @references {
    match @joins[at] {
      :apart => lines.push("  {@sort.label}: {name}")
      :plus_here => lines.push("    | + {name}")
      :plus_above => {
        lines[lines.size - 1].add("+")
        lines.push("    | {name}")
      }
    }
  }

  if @has_bad_field {
    lines.push(if @sort is :source { "  rests on: n0" } else { "  firsthand" })
  }

  if @is_firsthand { lines.push("  firsthand") }
  if @has_passage { lines.push("  passage: {passage}") }
  if @has_comment {
    lines.push(if @has_passage { "  # passage: In" } else { "  # rests on: n1," })
  }

  if @has_leftover {
    lines.push(if @has_passage { "    | cats it was safe." } else { "    | n0" })
  }

  lines
}

pub fn written(all: [Sketch]) -> Text {
  var lines = List<Text>()
  for sketch in all {
    while lines.size + 1 < sketch.line {
      lines.push(if lines.size % 2 == 0 { "" } else { "# note" })
    }

    lines.append(sketch.lines())
  }

  lines.join("\n")
}

// Most references name an entry that they may, or few notebooks would have a long chain or a loop.
pub fn draw(edit rng: Rng, with_groups: Bool) -> List<Sketch> {
  var choices: List<Sort> = [:source, :source, :quote, :assertion, :conclusion]
  if with_groups { choices.push(:assertion) }

  // Unless there are more entries, and more of them are firsthand, a group seldom has evidence.
  size = if with_groups { 5 + rng.below(5) } else { 1 + rng.below(9) }
  firsthand_odds = if with_groups { 4 } else { 2 }
  sorts = List.filled_by(size, _ => choices[rng.below(choices.size)])
  var all = List<Sketch>(), line = 1
  for at, sort in sorts {
    can_join = with_groups and sort is :assertion | :conclusion
    counts = if can_join { [1, 2, 2, 3, 3, 4] } else { [0, 1, 1, 2, 2, 3] }
    count = if sort is :quote { 1 } else { counts[rng.below(6)] }
    has_comment = rng.below(8) == 0
    sketch = Sketch {
      sort,
      name: spell(if rng.below(25) == 0 { 0 } else { at }, edit rng),
      line,
      references: List.filled_by(count, _ => spell(draw_target(sort, sorts, edit rng), edit rng)),
      joins: List.filled_by(count, position => {
        if can_join and position > 0 { Join.all[rng.below(3)] } else { :apart }
      }),
      has_bad_field: rng.below(15) == 0,
      is_firsthand: sort is :source and rng.below(5) < firsthand_odds,
      has_passage: sort is :source and rng.below(4) > 0,
      has_comment,
      has_leftover: has_comment and rng.below(4) == 0,
      wording: Wording.all[rng.below(4)],
    }

    line += sketch.lines().size + rng.below(3)
    all.push(sketch)
  }

  all
}

fn spell(number: Int, edit rng: Rng) -> Text {
  if rng.below(4) == 0 { "N{number}" } else { "n{number}" }
}

fn draw_target(sort: Sort, sorts: [Sort], edit rng: Rng) -> Int {
  if rng.below(12) == 0 { return rng.below(sorts.size + 2) }
  allowed = List
    .filled_by(sorts.size, at => at)
    .filter(at => sort is :assertion | :conclusion or sorts[at] is :source)
  rng.choice(allowed) else 0
}
