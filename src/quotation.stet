// Checks a quotation against its source's passage, and finds the words that it leaves out.
import ./fitting { Run }
import ./passage { Passage }
import ./span { Span }
import ./tags { keeps }
import ./words

pub type Finding =
  | unchecked  // There's no passage to check it against.
  | absent     // Its words aren't in the passage, in its order.
  | faithful
  | flagged(List<Omission>)    // However it fits, it drops a qualifier.
  | ambiguous(List<Omission>)  // One way that it fits drops these, and another drops none.

// A statement that a quotation keeps some of, the qualifiers of it that are dropped, and each
// stretch of its words that's missing.
pub data Omission { statement: Text, qualifiers: List<Text>, missing: List<Text> }

pub fn has_words(quotation: Str) -> Bool { words.split(quotation).size > 0 }

pub fn check(quotation: Str, passage: Passage) -> Finding {
  require has_words(quotation)

  var runs = List<Run>()
  for keys in words.runs(quotation) {
    var numbers = List<Int>()
    for key in keys { numbers.push(passage.number_of(key) else return :absent) }

    runs.push(Run(numbers))
  }

  match fitting.judge(passage.numbers, passage.tags, runs) {
    :absent => :absent
    :faithful => :faithful
    :always_drops(fit) => :flagged(omissions(passage, fit))
    :sometimes_drops(fit) => :ambiguous(omissions(passage, fit))
  }
}

spec fn is_in_order(spans: [Span]) -> Bool {
  every later in 0..spans.size {
    every earlier in 0..later { spans[earlier].end <= spans[later].start }
  }
}

fn omissions(passage: Passage, kept: [Span]) -> List<Omission> {
  proved require is_in_order(kept)

  var dropped = Map<Span, List<Text>>()
  for qualifier in passage.tags.dropped_by(kept) {
    dropped.get_or_insert(qualifier.statement, []).push(passage.excerpt(qualifier.words))
  }

  dropped.map((statement, qualifiers) => Omission {
    statement: passage.excerpt(statement),
    qualifiers,
    missing: gaps_in(statement, kept).map(gap => copy passage.excerpt(gap)),
  })
}

// The stretches of `statement` that aren't kept.
fn gaps_in(statement: Span, kept: [Span]) -> List<Span> {
  proved require is_in_order(kept)
  claim every word: Int {
    result.any(gap => gap.has(word)) == (statement.has(word) and not keeps(kept, word))
  }

  var gaps = List<Span>(), start = statement.start
  for done, each in kept {
    invariant start == statement.start or any span in kept[..done] { span.end == start }
    invariant every word: Int {
      gaps.any(gap => gap.has(word))
        == (statement.has(word) and word < start and not keeps(kept, word))
    }

    if not each.overlaps(statement) { continue }
    if start < each.start { gaps.push(Span { start, end: each.start }) }
    start = each.end
  }

  if start < statement.end { gaps.push(Span { start, end: statement.end }) }
  gaps
}
