// Checks a quotation against its source's passage, and finds the words that it leaves out.
import ./brackets
import ./fitting { Run, drops_a_qualifier, is_fit }
import ./passage { Passage }
import ./span { Span }
import ./tags { Qualifier, drops, keeps }
import ./words

pub type Finding =
  | unchecked  // There's no passage to check it against.
  | absent     // Its words aren't in the passage, in its order.
  | faithful
  | flagged(List<Omission>)    // However it fits, it drops a qualifier.
  | ambiguous(List<Omission>)  // One way that it fits drops these, and another drops none.

// A statement that a quotation keeps some of, the qualifiers of it that are dropped, and each
// stretch of its words that's missing.
pub data Omission { statement: Text, qualifiers: List<Text>, missing: List<Text> }

pub fn has_words(quotation: Str) -> Bool { words.split(quotation).size > 0 }

// Whether the spans of `fit` are in order, and each has the words of its run of the quotation.
spec fn fits(passage: Passage, quoted: [List<Text>], fit: [Span]) -> Bool {
  fit.size == quoted.size
    and is_in_order(fit)
    and every at in 0..fit.size { has_keys(passage, fit[at], quoted[at]) }
}

spec fn has_keys(passage: Passage, span: Span, keys: [Text]) -> Bool {
  span.end == span.start + keys.size
    and span.end <= passage.words.size
    and every at in 0..keys.size { passage.words[span.start + at].key == keys[at] }
}

// Whether there's an omission for each statement that loses a qualifier, and for no other.
spec fn shows_all(shown: [Omission], passage: Passage, kept: [Span]) -> Bool {
  (every qualifier in passage.tags.qualifiers {
    if drops(kept, qualifier) {
      any each in shown { each.shows(qualifier.statement, passage, kept) }
    }
  })
    and every each in shown {
      any qualifier in passage.tags.qualifiers {
        drops(kept, qualifier) and each.shows(qualifier.statement, passage, kept)
      }
    }
}

spec fn Omission.shows(self, statement: Span, passage: Passage, kept: [Span]) -> Bool {
  passage.reads(statement, @statement)
    and (any lost: List<Span> {
      are_dropped(lost, statement, passage.tags.qualifiers, kept)
        and are_excerpts(@qualifiers, lost, passage)
    })
    and any gaps: List<Span> {
      are_gaps(gaps, statement, kept) and are_excerpts(@missing, gaps, passage)
    }
}

// Whether `lost` has the words of just those qualifiers of the statement that are dropped.
spec fn are_dropped(lost: [Span], statement: Span, qualifiers: [Qualifier], kept: [Span]) -> Bool {
  (every each in qualifiers {
    if each.statement == statement and drops(kept, each) { lost.has(each.words) }
  })
    and every span in lost {
      any each in qualifiers {
        each.words == span and each.statement == statement and drops(kept, each)
      }
    }
}

// Whether `gaps` has just the words of the statement that aren't kept, once each and in order.
spec fn are_gaps(gaps: [Span], statement: Span, kept: [Span]) -> Bool {
  is_in_order(gaps) and every word: Int {
    gaps.any(gap => gap.has(word)) == (statement.has(word) and not keeps(kept, word))
  }
}

spec fn are_excerpts(texts: [Text], spans: [Span], passage: Passage) -> Bool {
  texts.size == spans.size and every at in 0..spans.size { passage.reads(spans[at], texts[at]) }
}

// What each finding means, for a quotation that has these runs of words.
spec fn describes(finding: Finding, quoted: [List<Text>], passage: Passage) -> Bool {
  match finding {
    :unchecked => false
    :absent => every fit: List<Span> { not fits(passage, quoted, fit) }
    :faithful => (any fit: List<Span> { fits(passage, quoted, fit) }) and every fit: List<Span> {
      if fits(passage, quoted, fit) { not drops_a_qualifier(passage.tags, fit) }
    }
    :flagged(shown) | :ambiguous(shown) => any fit: List<Span> {
      fits(passage, quoted, fit)
        and drops_a_qualifier(passage.tags, fit)
        and shows_all(shown, passage, fit)
    }
  }
}

spec fn fits_as_written(quotation: Str, passage: Passage) -> Bool {
  any fit: List<Span> { fits(passage, words.runs(quotation), fit) }
}

pub spec fn is_true_finding(finding: Finding, quotation: Str, passage: Passage) -> Bool {
  if fits_as_written(quotation, passage) {
    describes(finding, words.runs(quotation), passage)
  } else if has_words(brackets.resolve(quotation)) {
    describes(finding, words.runs(brackets.resolve(quotation)), passage)
  } else {
    finding is :absent
  }
}

// Square brackets are only read as an editor's if the quotation doesn't fit as it's written, since
// they may be the passage's own.
pub fn check(quotation: Str, passage: Passage) -> Finding {
  require has_words(quotation)
  claim is_true_finding(result, quotation, passage)

  // Reading the brackets never changes the finding of a quotation that fits without it.
  claim if fits_as_written(quotation, passage) { result == compare(quotation, passage) }

  as_written = compare(quotation, passage)
  if as_written is not :absent { return as_written }
  resolved = brackets.resolve(quotation)
  if resolved == quotation or not has_words(resolved) { return :absent }
  compare(resolved, passage)
}

// Takes any square brackets as punctuation.
fn compare(quotation: Str, passage: Passage) -> Finding {
  require has_words(quotation)
  claim describes(result, words.runs(quotation), passage)

  quoted = words.runs(quotation)
  runs = in_numbers(quoted, passage) else return :absent

  // The numbers fit just where the words do.
  prove every fit: List<Span> {
    is_fit(passage.numbers, runs, fit) == fits(passage, quoted, fit)
  }

  match fitting.judge(passage.numbers, passage.tags, runs) {
    :absent => :absent
    :faithful => :faithful
    :always_drops(fit) => :flagged(omissions(passage, fit))
    :sometimes_drops(fit) => :ambiguous(omissions(passage, fit))
  }
}

spec fn stands_for(run: [Int], keys: [Text], passage: Passage) -> Bool {
  run.size == keys.size and every at in 0..keys.size { passage.number_of(keys[at]) == run[at] }
}

// Returns none if the passage lacks one of the words.
fn in_numbers(quoted: [List<Text>], passage: Passage) -> List<Run>? {
  claim if result is some(runs) {
    runs.size == quoted.size
      and every at in 0..runs.size { stands_for(runs[at], quoted[at], passage) }
  } else {
    any keys in quoted {
      any key in keys { passage.number_of(key) is none }
    }
  }

  var runs = List<Run>()
  for keys in quoted {
    var numbers = List<Int>()
    for key in keys { numbers.push(try passage.number_of(key)) }

    runs.push(Run(numbers))
  }

  runs
}

spec fn is_in_order(spans: [Span]) -> Bool {
  every later in 0..spans.size {
    every earlier in 0..later { spans[earlier].end <= spans[later].start }
  }
}

fn omissions(passage: Passage, kept: [Span]) -> List<Omission> {
  proved require is_in_order(kept)
  claim shows_all(result, passage, kept)

  dropped_by_statement(passage, kept)
    .map((statement, lost) => omission(passage, statement, lost, kept))
}

fn dropped_by_statement(passage: Passage, kept: [Span]) -> Map<Span, List<Span>> {
  claim every each in passage.tags.qualifiers {
    if drops(kept, each) { result.has(each.statement) }
  }

  claim every statement, lost in result {
    lost.size > 0 and are_dropped(lost, statement, passage.tags.qualifiers, kept)
  }

  dropped = passage.tags.dropped_by(kept)
  var groups = Map<Span, List<Span>>()
  for done, qualifier in dropped {
    invariant every each in dropped[..done] {
      groups.get(each.statement) is some(lost) and lost.has(each.words)
    }

    invariant every statement, lost in groups {
      lost.size > 0 and every span in lost {
        any each in dropped { each.words == span and each.statement == statement }
      }
    }

    groups.get_or_insert(qualifier.statement, []).push(qualifier.words)
  }

  groups
}

fn omission(passage: Passage, statement: Span, lost: List<Span>, kept: [Span]) -> Omission {
  proved require is_in_order(kept) and are_dropped(lost, statement, passage.tags.qualifiers, kept)
  claim result.shows(statement, passage, kept)

  Omission {
    statement: passage.excerpt(statement),
    qualifiers: excerpts(passage, lost),
    missing: excerpts(passage, gaps_in(statement, kept)),
  }
}

fn excerpts(passage: Passage, spans: [Span]) -> List<Text> {
  claim are_excerpts(result, spans, passage)

  spans.map(each => copy passage.excerpt(each))
}

// The stretches of `statement` that aren't kept.
fn gaps_in(statement: Span, kept: [Span]) -> List<Span> {
  proved require is_in_order(kept)
  claim are_gaps(result, statement, kept)

  var gaps = List<Span>(), start = statement.start
  for done, each in kept {
    invariant start == statement.start or any span in kept[..done] { span.end == start }

    // The gaps so far are exact for the words before `start`.
    invariant every word: Int {
      gaps.any(gap => gap.has(word))
        == (statement.has(word) and word < start and not keeps(kept, word))
    }

    if not each.overlaps(statement) { continue }
    if start < each.start { gaps.push(Span { start, end: each.start }) }
    start = each.end
  }

  if start < statement.end { gaps.push(Span { start, end: statement.end }) }
  gaps
}
