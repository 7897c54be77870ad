// Reads a whole notebook, and resolves the names by which its entries refer to each other.
import unicode
import ./entry { Entry, Kind, Reference }
import ./outline { Block, Problem }
import ./quotation { Finding, is_true_finding }
import ./words

// The problems are in the order of their lines.
pub data Notebook { entries: List<Entry>, problems: List<Problem> }

spec fn is_same_name(a: Str, b: Str) -> Bool { unicode.name_key(a) == unicode.name_key(b) }

spec fn has_problem_at(problems: [Problem], line: Int) -> Bool {
  any problem in problems { problem.line == line }
}

spec fn could_mean(referrer: Kind, name: Str, target: Entry) -> Bool {
  is_same_name(name, target.name)
    and (referrer is :assertion | :conclusion or target.kind is :source)
}

// A reference leads to an entry that it could mean. Or else no well-formed entry is one, and its
// line has a problem.
spec fn is_settled(
  referrer: Kind,
  reference: Reference,
  entries: [Entry],
  problems: [Problem],
) -> Bool {
  if reference.target is some(at) {
    at < entries.size and could_mean(referrer, reference.name, entries[at])
  } else {
    has_problem_at(problems, reference.line) and every other in entries {
      other.is_malformed or not could_mean(referrer, reference.name, other)
    }
  }
}

spec fn are_all_settled(entries: [Entry], problems: [Problem]) -> Bool {
  every referrer in entries {
    every reference in referrer.references {
      is_settled(referrer.kind, reference, entries, problems)
    }
  }
}

spec fn are_namesakes_malformed(entries: [Entry]) -> Bool {
  every a in 0..entries.size {
    every b in 0..entries.size {
      if a != b and is_same_name(entries[a].name, entries[b].name) { entries[a].is_malformed }
    }
  }
}

spec fn has_problem_in(problems: [Problem], block: Block) -> Bool {
  any problem in problems { block.has_line(problem.line) }
}

// Each entry comes from a block, which has a problem if the entry is malformed. So does a block
// that gives no entry.
spec fn account_for(entries: [Entry], problems: [Problem], blocks: [Block]) -> Bool {
  (every each in entries {
    any block in blocks {
      each.is_from(block) and (not each.is_malformed or has_problem_in(problems, block))
    }
  })
    and every block in blocks {
      block.is_empty()
        or has_problem_in(problems, block)
        or any each in entries { each.is_from(block) }
    }
}

// Whether a well-formed quote has been compared with the passage of its own source, if that's
// well-formed and has one. Any other finding comes from that passage too.
spec fn is_checked(quote: Entry, entries: [Entry]) -> Bool {
  if quote.kind is not :quote { return quote.finding is :unchecked }
  at = quote.references.first()?.target else return quote.finding is :unchecked
  source = entries.get(at) else return quote.finding is :unchecked
  passage = source.passage else return quote.finding is :unchecked
  if quote.finding is :unchecked { return quote.is_malformed or source.is_malformed }
  is_true_finding(quote.finding, words.runs(quote.text), passage)
    and quote.is_malformed == (quote.finding is :absent)
}

pub fn parse(input: [u8]) -> Notebook {
  claim account_for(result.entries, result.problems, outline.blocks(input))
  claim every each in result.entries {
    if each.is_firsthand { each.kind is :source }
  }

  claim are_all_settled(result.entries, result.problems)
  claim are_namesakes_malformed(result.entries)
  claim every each in result.entries { is_checked(each, result.entries) }
  claim every at in 1..result.problems.size {
    result.problems[at - 1].line <= result.problems[at].line
  }

  var problems = List<Problem>()
  var entries = read_entries(outline.blocks(input), edit problems)
  spec blocks = outline.blocks(input)
  positions = index_names(edit entries, edit problems)
  prove account_for(entries, problems, blocks)
  resolve_references(edit entries, positions, edit problems)
  prove account_for(entries, problems, blocks)
  check_quotations(edit entries, edit problems)
  prove account_for(entries, problems, blocks)
  problems.sort_by(problem => problem.line)
  Notebook { entries, problems }
}

fn read_entries(blocks: [Block], edit problems: List<Problem>) -> List<Entry> {
  claim account_for(result, problems, blocks)
  claim every each in result { each.is_unresolved() }

  blocks.filter_map(block => entry.parse(block, edit problems))
}

spec fn is_index(positions: Map<Text, Size>, entries: [Entry]) -> Bool {
  (every each in entries { positions.has(unicode.name_key(each.name)) })
    and every key, at in positions {
      at < entries.size and unicode.name_key(entries[at].name) == key
    }
}

// Whether `now` is `was`, apart from its finding, and from being found malformed with a problem at
// its heading.
spec fn is_only_judged(was: Entry, now: Entry, problems: [Problem]) -> Bool {
  identical(now, Entry { ..was, finding: now.finding, is_malformed: now.is_malformed })
    and (now.is_malformed == was.is_malformed
      or (now.is_malformed and has_problem_at(problems, now.line)))
}

spec fn are_only_judged(was: [Entry], now: [Entry], problems: [Problem]) -> Bool {
  now.size == was.size and every at in 0..now.size { is_only_judged(was[at], now[at], problems) }
}

// Maps each name's key to its entry's position. Entries that share a name are all malformed, since
// nothing says which of them a reference means.
fn index_names(edit entries: List<Entry>, edit problems: List<Problem>) -> Map<Text, Size> {
  claim is_index(result, entries) and are_namesakes_malformed(entries)
  claim are_only_judged(old entries, entries, problems) and (old problems).is_prefix_of(problems)

  namesakes = group_by_name(entries)
  var positions = Map<Text, Size>()
  for key, group in namesakes {
    invariant are_only_judged(old entries, entries, problems)
    invariant every name, at in positions {
      at < entries.size and unicode.name_key((old entries)[at].name) == name
    }

    invariant every name, members in namesakes {
      _rest.has(name)
        or (positions.has(name)
          and (members.size == 1 or every at in members { entries[at].is_malformed }))
    }

    positions[key] = group[0]
    if group.size > 1 { mark_namesakes(edit entries, group, edit problems) }
  }

  positions
}

fn group_by_name(entries: [Entry]) -> Map<Text, List<Size>> {
  claim every key, group in result {
    every at in group {
      at < entries.size and unicode.name_key(entries[at].name) == key
    }
  }

  claim every at, each in entries {
    result.get(unicode.name_key(each.name)) is some(group) and group.has(at)
  }

  var groups = Map<Text, List<Size>>()
  for at, each in entries {
    groups.get_or_insert(unicode.name_key(each.name), []).push(at)
  }

  groups
}

fn mark_namesakes(edit entries: List<Entry>, group: [Size], edit problems: List<Problem>) {
  claim are_only_judged(old entries, entries, problems) and (old problems).is_prefix_of(problems)
  claim every at in group { at < entries.size and entries[at].is_malformed }

  for at in group {
    other = if at == group[0] { group[1] } else { group[0] }
    message = "its name is also used at line {entries[other].line}"
    problem = Problem { line: entries[at].line, message }
    entries[at].mark_malformed(problem, edit problems)
  }
}

table can_refer(referrer: Kind, target: Kind) -> Bool {
  :assertion or :conclusion | _       => true
  :source or :quote         | :source => true
  :source or :quote         | _       => false
}

type BadReference = unknown | not_a_source(Kind)

fn BadReference.text(self, name: Str) -> Text {
  match self {
    :unknown => "has an unknown reference: no entry is named {name}"
    :not_a_source(kind) => "has a wrong reference: {name} is a {kind.word}, not a source"
  }
}

fn resolve_references(
  edit entries: List<Entry>,
  positions: Map<Text, Size>,
  edit problems: List<Problem>,
) {
  proved require is_index(positions, entries) and are_namesakes_malformed(entries)
  claim are_all_settled(entries, problems) and (old problems).is_prefix_of(problems)
  claim entries.size == old entries.size
  claim every at in 0..entries.size { is_only_resolved((old entries)[at], entries[at]) }

  kinds = entries.map(each => each.kind)
  for at in 0..entries.size {
    invariant every done in 0..at { is_looked_up(entries[done], positions, kinds, problems) }

    look_up_references(edit entries[at], positions, kinds, edit problems)
  }
}

spec fn is_looked_up(
  referrer: Entry,
  positions: Map<Text, Size>,
  kinds: [Kind],
  problems: [Problem],
) -> Bool {
  every reference in referrer.references {
    if positions.get(unicode.name_key(reference.name)) is some(at)
        and at < kinds.size
        and can_refer(referrer.kind, kinds[at]) {
      reference.target == at
    } else {
      reference.target is none and has_problem_at(problems, reference.line)
    }
  }
}

fn look_up_references(
  edit referrer: Entry,
  positions: Map<Text, Size>,
  kinds: [Kind],
  edit problems: List<Problem>,
) {
  claim is_only_resolved(old referrer, referrer) and (old problems).is_prefix_of(problems)
  claim is_looked_up(referrer, positions, kinds, problems)

  for edit reference in referrer.references {
    reference.target = resolve(reference, referrer.kind, positions, kinds) catch reason {
      message = "{referrer.kind.word} {referrer.name} {reason.text(reference.name)}"
      problems.push(Problem { line: reference.line, message })
      none
    }
  }
}

// Whether `now` is `was`, apart from the targets of its references.
spec fn is_only_resolved(was: Entry, now: Entry) -> Bool {
  identical(now, Entry { ..was, references: now.references })
    and now.references.size == was.references.size
    and every at, reference in now.references {
      reference.name == was.references[at].name and reference.line == was.references[at].line
    }
}

fn resolve(
  reference: Reference,
  referrer: Kind,
  positions: Map<Text, Size>,
  kinds: [Kind],
) -> Size {
  target = positions.get(unicode.name_key(reference.name)) else fail BadReference.unknown
  if not can_refer(referrer, kinds[target]) { fail BadReference.not_a_source(kinds[target]) }
  target
}

// A quote whose words aren't in its source's passage is malformed, so that it supports nothing.
fn check_quotations(edit entries: List<Entry>, edit problems: List<Problem>) {
  proved require every each in entries { each.finding is :unchecked }
  claim every each in entries { is_checked(each, entries) }
  claim are_only_judged(old entries, entries, problems) and (old problems).is_prefix_of(problems)

  for at in 0..entries.size {
    if entries[at].kind is not :quote or entries[at].is_malformed { continue }
    source = entries[at].references[0].target else continue
    entries[at].finding = finding_for(entries[at], entries[source])
    if entries[at].finding is :absent {
      message = "the passage of {entries[source].title()} doesn't have these words in this order"
      problem = Problem { line: entries[at].line, message }
      entries[at].mark_malformed(problem, edit problems)
    }
  }
}

fn finding_for(quote: Entry, source: Entry) -> Finding {
  if source.passage is some(passage) and not source.is_malformed {
    quotation.check(quote.text, passage)
  } else {
    :unchecked
  }
}
