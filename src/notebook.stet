// Reads a whole notebook, and resolves the names by which its entries refer to each other.
import unicode
import ./entry { Entry, Kind, Reference }
import ./outline { Problem }
import ./quotation { Finding }

// The problems are in the order of their lines.
pub data Notebook { entries: List<Entry>, problems: List<Problem> }

pub fn parse(input: [u8]) -> Notebook {
  var problems = List<Problem>()
  var entries = outline.blocks(input).filter_map(block => entry.parse(block, edit problems))
  positions = index_names(edit entries, edit problems)
  kinds = entries.map(each => each.kind)
  for edit referrer in entries {
    for edit reference in referrer.references {
      reference.target = resolve(reference, referrer.kind, positions, kinds) catch reason {
        message = "{referrer.kind.word} {referrer.name} {reason.text(reference.name)}"
        problems.push(Problem { line: reference.line, message })
        none
      }
    }
  }

  check_quotations(edit entries, edit problems)
  problems.sort_by(problem => problem.line)
  Notebook { entries, problems }
}

// Maps each name's key to its entry's position. Entries that share a name are all malformed, since
// nothing says which of them a reference means.
fn index_names(edit entries: List<Entry>, edit problems: List<Problem>) -> Map<Text, Size> {
  var namesakes = Map<Text, List<Size>>()
  for at, each in entries {
    namesakes.get_or_insert(unicode.name_key(each.name), []).push(at)
  }

  var positions = Map<Text, Size>()
  for key, group in namesakes {
    positions[key] = group[0]
    if group.size == 1 { continue }
    for at in group {
      other = if at == group[0] { group[1] } else { group[0] }
      message = "its name is also used at line {entries[other].line}"
      problem = Problem { line: entries[at].line, message }
      entries[at].mark_malformed(problem, edit problems)
    }
  }

  positions
}

table can_refer(referrer: Kind, target: Kind) -> Bool {
  :assertion or :conclusion | _       => true
  :source or :quote         | :source => true
  :source or :quote         | _       => false
}

type BadReference = unknown | not_a_source(Kind)

fn BadReference.text(self, name: Str) -> Text {
  match self {
    :unknown => "has an unknown reference: no entry is named {name}"
    :not_a_source(kind) => "has a wrong reference: {name} is a {kind.word}, not a source"
  }
}

fn resolve(
  reference: Reference,
  referrer: Kind,
  positions: Map<Text, Size>,
  kinds: [Kind],
) -> Size {
  target = positions.get(unicode.name_key(reference.name)) else fail BadReference.unknown
  if not can_refer(referrer, kinds[target]) { fail BadReference.not_a_source(kinds[target]) }
  target
}

// A quote whose words aren't in its source's passage is malformed, so that it supports nothing.
fn check_quotations(edit entries: List<Entry>, edit problems: List<Problem>) {
  for at in 0..entries.size {
    if entries[at].kind is not :quote or entries[at].is_malformed { continue }
    source = entries[at].references[0].target else continue
    entries[at].finding = finding_for(entries[at], entries[source])
    if entries[at].finding is :absent {
      message = "the passage of {entries[source].title()} doesn't have these words in this order"
      problem = Problem { line: entries[at].line, message }
      entries[at].mark_malformed(problem, edit problems)
    }
  }
}

fn finding_for(quote: Entry, source: Entry) -> Finding {
  if source.passage is some(passage) and not source.is_malformed {
    quotation.check(quote.text, passage)
  } else {
    :unchecked
  }
}
