// Draws a tagged passage and a quotation of it, writes them as a researcher might, and works out
// the report by listing every fit. It shares no code with the program.
import random { Rng }

// Each word has two spellings, of which only `other` can begin a sentence.
table Term | plain: Str | other: Str {
  rats     | "rats"     | "RATS"
  cafe     | "café"     | "Cafe\u{301}"
  cannot   | "can't"    | "Can’t"
  number   | "-2.5"     | "−2.5"
}

// What comes before a word of a passage, as it's written and as a report shows it.
table Gap  | written: Str | shown: Str | is_stop: Bool {
  space    | " "          | " "        | false
  comma    | ",  "        | ", "       | false
  dash     | "—"          | "—"        | false
  new_line | "\n  | "     | " "        | false
  escapes  | ` \{\]] `    | ` {]] `    | false
  ellipsis | " ... "      | " ... "    | false
  period   | ". "         | ". "       | true
  question | "”?\n  | ("  | "”? ("     | true
  title    | "?”\n  | ("  | "?” ("     | false
}

const ellipses: List<Text> = [" ... ", "…", " . . . ", " [...] ", ". … "]
const spaces: List<Text> = [" ", ", ", ". ", "\n  | "]

data Token { gap: Gap, term: Term, is_plain: Bool }

// Both ends are included.
data Stretch { first: Int, last: Int }

pub type Draft {
  tokens: List<Token>,
  braces: List<Stretch> = [],
  brackets: List<Stretch> = [],
  runs: List<List<Term>> = [],
}

fn Token.spelling(self) -> Str {
  if @is_plain { @term.plain } else { @term.other }
}

fn Token.starts_sentence(self) -> Bool { @gap.is_stop and not @is_plain and @term is not :number }

fn Stretch.holds(self, other: Stretch) -> Bool { @first <= other.first and other.last <= @last }

fn Stretch.avoids(self, other: Stretch) -> Bool { @last < other.first or other.last < @first }

pub fn draw(edit rng: Rng) -> Draft {
  size = 2 + rng.below(11)
  var draft = Draft {
    tokens: List.filled_by(size, _ => Token {
      gap: Gap.all[rng.below(Gap.all.size)],
      term: Term.all[rng.below(Term.all.size)],
      is_plain: rng.below(3) == 0,
    }),
  }

  for _ in 0..1 + rng.below(4) { draft.draw_tag(edit rng) }

  draft.braces.sort_by(brace => brace.first)
  draft.brackets = draft.brackets.filter(
    bracket => draft.braces.any(brace => draft.statement_of(brace) == bracket)
  )
  for _ in 0..1 + rng.below(3) {
    start = rng.below(size)
    draft.runs.push(draft.tokens[start..min(start + 1 + rng.below(3), size)].map(each => each.term))
  }

  draft
}

// Adds a qualifier and perhaps a statement, unless they would cross a tag that's there.
fn Draft.draw_tag(edit self, edit rng: Rng) {
  first = rng.below(@tokens.size)
  brace = Stretch { first, last: min(first + rng.below(2), @tokens.size - 1) }
  if not @braces.all(other => other.avoids(brace)) { return }
  if not @brackets.all(other => other.avoids(brace) or other.holds(brace)) { return }
  @braces.push(brace)

  bracket = Stretch {
    first: max(first - rng.below(5), 0),
    last: min(brace.last + rng.below(5), @tokens.size - 1),
  }

  if rng.below(2) == 0
      and not @brackets.has(bracket)
      and @braces.all(other => bracket.avoids(other) or bracket.holds(other))
      and @brackets.all(
        other => bracket.avoids(other) or bracket.holds(other) or other.holds(bracket)
      ) {
    @brackets.push(bracket)
  }
}

fn Draft.statement_of(self, brace: Stretch) -> Stretch {
  around = @brackets.filter(bracket => bracket.holds(brace))
  if around.min_by(bracket => bracket.last - bracket.first) is some(nearest) { return nearest }

  var first = brace.first, last = brace.last
  while first > 0 and not @tokens[first].starts_sentence() { first -= 1 }
  while last + 1 < @tokens.size and not @tokens[last + 1].starts_sentence() { last += 1 }

  Stretch { first, last }
}

pub fn Draft.written_passage(self) -> Text {
  var text = ""
  for at, token in @tokens {
    if at > 0 { text.add(token.gap.written) }
    text.add("[[".repeat(@brackets.count(bracket => bracket.first == at)))
    text.add(`{`.repeat(@braces.count(brace => brace.first == at)))
    text.add(token.spelling())
    text.add("}".repeat(@braces.count(brace => brace.last == at)))
    text.add("]]".repeat(@brackets.count(bracket => bracket.last == at)))
  }

  text
}

// Its spelling and punctuation owe nothing to the passage's.
pub fn Draft.written_quotation(self, edit rng: Rng) -> Text {
  var text = if rng.below(4) == 0 { "... " } else { "" }
  for run_at, run in @runs {
    if run_at > 0 { text.add(ellipses[rng.below(ellipses.size)]) }
    for at, term in run {
      if at > 0 { text.add(spaces[rng.below(spaces.size)]) }
      text.add(if rng.below(2) == 0 { term.plain } else { term.other })
    }
  }

  if rng.below(4) == 0 { text + " …" } else { text }
}

// What a writer can do with a word that they quote.
type Edit =
  | kept
  | recased    // Its first letter is in brackets.
  | bracketed  // All of it is in brackets.
  | replaced   // A remark takes its place.
  | remarked   // A remark touches its end.

// No passage has any of their words.
const remarks: List<Text> = ["[sic]", "[s]", "[The\n  | drug]", "[a ... b]", "[a [b]"]

// Writes the quotation with an editor's brackets, and changes `runs` to what has to fit.
pub fn Draft.adapt_quotation(edit self, edit rng: Rng) -> Text {
  var text = "", outside = List<List<Term>>(), has_new_words = false
  for run in @runs {
    text.add(ellipses[rng.below(ellipses.size)])
    outside.push([])
    for term in run {
      var change = if rng.below(2) == 0 { Edit.kept } else { Edit.all[rng.below(Edit.all.size)] }
      if change is :recased and term is :number { change = :bracketed }
      word = if rng.below(2) == 0 { term.plain } else { term.other }
      remark = remarks[rng.below(remarks.size)]
      text.add(match change {
        :kept => copy word
        :recased => "[{word[..1]}]{word[1..]}"
        :bracketed => "[{word}]"
        :replaced => copy remark
        :remarked => "{word}{remark}"
      })

      text.add(spaces[rng.below(spaces.size)])
      if change is :kept | :recased | :remarked { outside[outside.size - 1].push(term) }
      if change is :bracketed | :replaced | :remarked { outside.push([]) }
      if change is :recased | :replaced | :remarked { has_new_words = true }
    }
  }

  fits_as_written = not has_new_words and @fits(@runs, 0).size > 0
  if not fits_as_written { @runs = outside.filter(run => run.size > 0) }
  text
}

// Each fit is the positions of the words that it keeps.
fn Draft.fits(self, runs: [List<Term>], from: Int) -> List<List<Int>> {
  run = runs.first() else return [[]]
  var found = List<List<Int>>()
  for start in from..@tokens.size - run.size + 1 {
    kept = List.filled_by(run.size, at => start + at)
    if kept.map(at => @tokens[at].term) != run { continue }
    for rest in @fits(runs[1..], start + run.size) { found.push(kept + rest) }
  }

  found
}

fn Draft.dropped_by(self, fit: [Int]) -> List<Stretch> {
  @braces.filter(brace => {
    statement = @statement_of(brace)
    fit.any(at => statement.first <= at <= statement.last) and missing(brace, fit).size > 0
  })
}

fn missing(stretch: Stretch, fit: [Int]) -> List<Stretch> {
  var found = List<Stretch>()
  for at in stretch.first..=stretch.last {
    if fit.has(at) { continue }
    if at == stretch.first or fit.has(at - 1) { found.push(Stretch { first: at, last: at }) }
    found[found.size - 1].last = at
  }

  found
}

fn Draft.shown(self, stretches: [Stretch]) -> Text {
  var parts = List<Text>()
  for each in stretches {
    rest = @tokens[each.first + 1..each.last + 1].map(token => token.gap.shown + token.spelling())
    parts.push("\"{@tokens[each.first].spelling()}{rest.join("")}\"")
  }

  parts.join(", ")
}

fn Draft.accusation(self, fit: [Int]) -> List<Text> {
  var lines = List<Text>()
  for statement, braces in @dropped_by(fit).group_by(brace => @statement_of(brace)) {
    lines.push("    Statement: {@shown([statement])}")
    lines.push("      Dropped qualifier: {@shown(braces)}")
    lines.push("      Missing words: {@shown(missing(statement, fit))}")
  }

  lines
}

pub table Expected | totals: Str                          | phrase: Str {
  ungoverned       | "0 faithful, 0 flagged, 1 unchecked" | "a qualifier governs no other words"
  absent           | "0 faithful, 0 flagged, 0 unchecked" | "doesn't have these words in this order"
  faithful         | "1 faithful, 0 flagged, 0 unchecked" | "Problems: 0"
  certain          | "0 faithful, 1 flagged, 0 unchecked" | "It drops a qualifier"
  ambiguous        | "0 faithful, 1 flagged, 0 unchecked" | "[ambiguous]"
}

pub fn Draft.expected(self) -> Expected {
  if @braces.any(brace => @statement_of(brace) == brace) { return :ungoverned }
  fits = @fits(@runs, 0)
  if @runs.is_empty() or fits.is_empty() { return :absent }
  dropping = fits.count(fit => @dropped_by(fit).size > 0)
  if dropping == 0 { :faithful } else if dropping == fits.size { :certain } else { :ambiguous }
}

// The lines that a report may show under its flag. They're those of the first fit, with its runs
// close together, if that drops a qualifier, and otherwise those of any fit that does.
pub fn Draft.fair_accusations(self) -> List<List<Text>> {
  if @expected() is :ungoverned | :absent | :faithful { return [[]] }
  fits = @fits(@runs, 0)
  closest = fits.last_where(fit => fit.last() == fits[0].last()) else panic("the first one does")
  if @dropped_by(closest).size > 0 { return [@accusation(closest)] }
  fits.map(fit => @accusation(fit)).filter(lines => lines.size > 0)
}
