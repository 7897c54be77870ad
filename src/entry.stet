// Reads one entry of a notebook. Its references are only names until the notebook resolves them.
import ./keywords { Field, Kind, is_field_of }
import ./outline { Block, Item, Line, Problem, has_number, has_problem_at }
import ./passage { Passage }
import ./quotation { Finding }

// `target` is the position of the entry that's named, if there is one and its kind is allowed here.
// References that are all needed together are neighbors, with the same number for `alternative`.
pub data Reference { name: Text, line: Int, alternative: Size, target: Size? = none }

// A malformed entry keeps whatever could be read, so that its other mistakes are reported too.
pub data Entry {
  kind: Kind,
  name: Text,
  line: Int,
  text: Text = "",
  is_firsthand: Bool = false,
  references: List<Reference> = [],
  passage: Passage? = none,
  finding: Finding = :unchecked,  // This is only for a quote.
  is_malformed: Bool = false,
}

// The name as its entry spells it, if it has an entry.
pub fn Reference.shown_name(self, entries: [Entry]) -> Text {
  if @target is some(at) { entries[at].name } else { @name }
}

pub fn Entry.title(self) -> Text { "{@kind.word} {@name}" }

pub fn Entry.is_well_formed_quote(self) -> Bool { @kind is :quote and not @is_malformed }

pub fn Entry.is_flagged(self) -> Bool { @finding is :flagged(_) | :ambiguous(_) }

pub fn Entry.alternatives(self) -> List<[Reference]> {
  @references.chunks_by(reference => reference.alternative)
}

pub fn Entry.description(self, labels: Str = "") -> Text {
  heading = "{@title()} (line {@line}){labels}"
  if @text.is_empty() { heading } else { "{heading}: {@text}" }
}

pub fn Entry.mark_malformed(edit self, problem: Problem, edit problems: List<Problem>) {
  @is_malformed = true
  problems.push(Problem { ..problem, message: "{@title()} is malformed: {problem.message}" })
}

// Whether its lines are the block's, and it's only firsthand if it's a source that says so.
pub spec fn Entry.is_from(self, block: Block) -> Bool {
  block.heading?.first.number == @line
    and (every reference in @references { block.reads_line(reference.line) })
    and if @is_firsthand {
      @kind is :source and any item in block.fields { says_firsthand(item) }
    }
}

spec fn says_firsthand(item: Item) -> Bool {
  "firsthand".equals_no_case_ascii(item.first.text) and item.rest.size == 0
}

pub spec fn Entry.is_unresolved(self) -> Bool {
  @finding is :unchecked and every reference in @references { reference.target is none }
}

// Returns none if the block doesn't even give a kind and a name.
pub fn parse(block: Block, edit problems: List<Problem>) -> Entry? {
  // A block gets a problem exactly when it doesn't give a well-formed entry, and at its own lines.
  claim (old problems).is_prefix_of(problems)
  claim block.is_empty() or (problems.size == old problems.size) == (result?.is_malformed == false)
  claim every at in (old problems.size)..problems.size { block.has_line(problems[at].line) }
  claim if result is some(entry) { entry.is_from(block) and entry.is_unresolved() }

  // What's left over from a commented-out field is never passed over in silence.
  claim if result is some(entry) {
    every line in block.leftovers { entry.is_malformed and has_problem_at(problems, line) }
  }

  heading = block.heading else {
    message = "this line isn't part of any entry "
      + "(a comment at the margin, or a commented-out heading, ends the one above)"
    for item in block.fields { problems.push(Problem { line: item.first.number, message }) }
    return none
  }

  var entry = parse_heading(heading) catch problem {
    problems.push(problem)
    return none
  }

  if entry.text.is_empty() {
    message = "its name must be followed by a colon and its text"
    entry.mark_malformed(Problem { line: entry.line, message }, edit problems)
  } else if entry.kind is :quote and not quotation.has_words(entry.text) {
    entry.mark_malformed(Problem { line: entry.line, message: "it has no words" }, edit problems)
  }

  check_encoding(heading) catch problem { entry.mark_malformed(problem, edit problems) }
  var seen = List<Field>()
  for item in block.fields {
    check_encoding(item) catch problem { entry.mark_malformed(problem, edit problems) }
    entry.read_field(item, edit seen) catch problem { entry.mark_malformed(problem, edit problems) }
  }

  for line in block.leftovers {
    message = "this line continues a field that's commented out"
    entry.mark_malformed(Problem { line, message }, edit problems)
  }

  if entry.kind is :quote and not seen.has(:from) {
    message = "it needs \"from\", with the name of its source"
    entry.mark_malformed(Problem { line: entry.line, message }, edit problems)
  }

  entry
}

fn parse_heading(heading: Item) -> Entry {
  line = heading.first.number
  (label, value) = heading.cut_label()
  (word, after) = label.cut(' ')
  kind = keywords.kind_of(word) else {
    kinds = quoted_choices(Kind.all.map(each => each.word))
    fail Problem { line, message: "an entry must begin with {kinds}, and its fields be indented" }
  }

  name = after else fail Problem { line, message: "this {kind.word} has no name" }
  check_name(name, line)
  Entry { kind, name, line, text: value.map(item => item.text()) else "" }
}

fn Entry.read_field(edit self, item: Item, edit seen: List<Field>) {
  claim if fails problem { item.has_line(problem.line) }
  claim @kind == old @kind
    and @line == old @line
    and @is_malformed == old @is_malformed
    and @finding == old @finding
  claim if @is_firsthand {
    old @is_firsthand or (@kind is :source and says_firsthand(item))
  }

  claim every reference in @references {
    (old @references).has(reference) or (item.has_line(reference.line) and reference.target is none)
  }

  line = item.first.number
  (label, value) = item.cut_label()
  allowed = Field.all.filter(each => is_field_of(@kind, each))
  field = allowed.first_where(each => each.label.equals_no_case_ascii(label)) else {
    labels = quoted_choices(allowed.map(each => each.label))
    fail Problem { line, message: "expected {labels}, or \"|\" to continue the line above" }
  }

  if seen.has(field) and not field.can_repeat {
    fail Problem { line, message: "\"{field.label}\" is given twice" }
  }

  seen.push_unique(field)
  match field {
    :firsthand => {
      if value is not none or item.rest.size > 0 {
        fail Problem { line, message: "nothing may follow \"firsthand\"" }
      }

      @is_firsthand = true
    }
    :cites | :rests_on => @read_references(required_value(item, field), field)
    :from => {
      @read_references(required_value(item, field), field)
      if @references.size > 1 {
        fail Problem { line, message: "a quote is from just one source" }
      }
    }
    :passage => @passage = passage.parse(required_value(item, field))
  }
}

// The lines of what follows the field's colon.
fn required_value(item: Item, field: Field) -> List<Line> {
  (_, value) = item.cut_label()
  if value is some(given) and not given.text().trim_chars(separators).is_empty() {
    return given.lines()
  }

  fail Problem {
    line: item.first.number,
    message: "\"{field.label}\" must be followed by a colon and a value",
  }
}

const separators = ascii_set(", ")
const comma = ascii_set(",")
const comma_or_plus = ascii_set(",+")

type Symbol = name(Str) | comma | plus

data Token { symbol: Symbol, line: Int }

// A line end gives no token, since two names in a row are alternatives anyway. In a field that
// takes no groups, a `+` is left as a part of a name.
fn tokens_of(lines: [Line], field: Field) -> List<Token> {
  claim every token in result { has_number(lines, token.line) }

  var tokens = List<Token>()
  for line in lines {
    var rest: Str = line.text
    loop {
      end = rest.find_in(if field.takes_groups { comma_or_plus } else { comma }) else rest.size
      name = rest[..end].trim()
      if not name.is_empty() {
        tokens.push(Token { symbol: :name(name), line: line.number })
      }

      if end == rest.size { break }
      tokens.push(Token {
        symbol: if rest[end] == '+' { :plus } else { :comma },
        line: line.number,
      })

      rest = rest[end + 1..]
    }
  }

  tokens
}

// Fails with the first bad name or `+`, but only after reading the other names, since they may be
// unknown.
fn Entry.read_references(edit self, lines: [Line], field: Field) {
  claim if fails problem { has_number(lines, problem.line) }
  claim every reference in @references {
    (old @references).has(reference)
      or (has_number(lines, reference.line) and reference.target is none)
  }

  tokens = tokens_of(lines, field)
  var mistakes = List<Problem>(), alternative = @references.size
  for at, token in tokens {
    before = tokens.get(at - 1)?.symbol
    match token.symbol {
      :comma => {}
      :plus => if before is not some(:name(_)) or tokens.get(at + 1)?.symbol is not some(:name(_)) {
        mistakes.push(Problem { line: token.line, message: "a \"+\" needs a name on each side" })
      }
      :name(name) => {
        if before is not some(:plus) { alternative = @references.size }
        check_name(name, token.line) catch problem {
          mistakes.push(problem)
          continue
        }

        @references.push(Reference { name, line: token.line, alternative })
      }
    }
  }

  if mistakes.size > 0 { fail mistakes[0] }
}

fn check_name(name: Str, line: Int) {
  if not keywords.is_name(name) {
    message = "\"{name}\" isn't a name, which has only letters, digits, \"-\", \"_\" and \".\""
    fail Problem { line, message }
  }
}

fn check_encoding(item: Item) {
  if item.lines().first_where(line => not line.is_utf8) is some(line) {
    fail Problem { line: line.number, message: "this line isn't UTF-8" }
  }
}

fn quoted_choices(words: [Str]) -> Text { words.map(word => "\"{word}\"").join(" or ") }
