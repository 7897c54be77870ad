// Finds the entry that each reference names.
part of notebook

import unicode
import ./entry { Reference }
import ./keywords { Kind }

spec fn is_same_name(a: Str, b: Str) -> Bool { unicode.name_key(a) == unicode.name_key(b) }

spec fn could_mean(referrer: Kind, name: Str, target: Entry) -> Bool {
  is_same_name(name, target.name)
    and (referrer is :assertion | :conclusion or target.kind is :source)
}

// A reference leads to an entry that it could mean. Or else no well-formed entry is one, and its
// line has a problem.
spec fn is_settled(
  referrer: Kind,
  reference: Reference,
  entries: [Entry],
  problems: [Problem],
) -> Bool {
  if reference.target is some(at) {
    at < entries.size and could_mean(referrer, reference.name, entries[at])
  } else {
    has_problem_at(problems, reference.line) and every other in entries {
      other.is_malformed or not could_mean(referrer, reference.name, other)
    }
  }
}

spec fn are_all_settled(entries: [Entry], problems: [Problem]) -> Bool {
  every referrer in entries {
    every reference in referrer.references {
      is_settled(referrer.kind, reference, entries, problems)
    }
  }
}

spec fn are_namesakes_malformed(entries: [Entry]) -> Bool {
  every a in 0..entries.size {
    every b in 0..entries.size {
      if a != b and is_same_name(entries[a].name, entries[b].name) { entries[a].is_malformed }
    }
  }
}

spec fn is_index(positions: Map<Text, Size>, entries: [Entry]) -> Bool {
  (every each in entries { positions.has(unicode.name_key(each.name)) })
    and every key, at in positions {
      at < entries.size and unicode.name_key(entries[at].name) == key
    }
}

// Maps each name's key to its entry's position. Entries that share a name are all malformed, since
// nothing says which of them a reference means.
fn index_names(edit entries: List<Entry>, edit problems: List<Problem>) -> Map<Text, Size> {
  claim is_index(result, entries) and are_namesakes_malformed(entries)
  claim are_only_judged(old entries, entries, problems) and (old problems).is_prefix_of(problems)

  namesakes = group_by_name(entries)
  var positions = Map<Text, Size>()
  for key, group in namesakes {
    invariant are_only_judged(old entries, entries, problems)
    invariant every name, at in positions {
      at < entries.size and unicode.name_key((old entries)[at].name) == name
    }

    invariant every name, members in namesakes {
      _rest.has(name)
        or (positions.has(name)
          and (members.size == 1 or every at in members { entries[at].is_malformed }))
    }

    positions[key] = group[0]
    if group.size > 1 { mark_namesakes(edit entries, group, edit problems) }
  }

  positions
}

fn group_by_name(entries: [Entry]) -> Map<Text, List<Size>> {
  claim every key, group in result {
    every at in group {
      at < entries.size and unicode.name_key(entries[at].name) == key
    }
  }

  claim every at, each in entries {
    result.get(unicode.name_key(each.name)) is some(group) and group.has(at)
  }

  var groups = Map<Text, List<Size>>()
  for at, each in entries {
    groups.get_or_insert(unicode.name_key(each.name), []).push(at)
  }

  groups
}

fn mark_namesakes(edit entries: List<Entry>, group: [Size], edit problems: List<Problem>) {
  claim are_only_judged(old entries, entries, problems) and (old problems).is_prefix_of(problems)
  claim every at in group { at < entries.size and entries[at].is_malformed }

  for at in group {
    other = if at == group[0] { group[1] } else { group[0] }
    message = "its name is also used at line {entries[other].line}"
    problem = Problem { line: entries[at].line, message }
    entries[at].mark_malformed(problem, edit problems)
  }
}

table can_refer(referrer: Kind, target: Kind) -> Bool {
  :assertion or :conclusion | _       => true
  :source or :quote         | :source => true
  :source or :quote         | _       => false
}

type BadReference = unknown | not_a_source(Kind)

fn BadReference.text(self, name: Str) -> Text {
  match self {
    :unknown => "has an unknown reference: no entry is named {name}"
    :not_a_source(kind) => "has a wrong reference: {name} is a {kind.word}, not a source"
  }
}

fn resolve_references(
  edit entries: List<Entry>,
  positions: Map<Text, Size>,
  edit problems: List<Problem>,
) {
  proved require is_index(positions, entries) and are_namesakes_malformed(entries)
  claim are_all_settled(entries, problems) and (old problems).is_prefix_of(problems)
  claim entries.size == old entries.size
  claim every at in 0..entries.size { is_only_resolved((old entries)[at], entries[at]) }

  kinds = entries.map(each => each.kind)
  for at in 0..entries.size {
    invariant every done in 0..at { is_looked_up(entries[done], positions, kinds, problems) }

    look_up_references(edit entries[at], positions, kinds, edit problems)
  }
}

spec fn is_looked_up(
  referrer: Entry,
  positions: Map<Text, Size>,
  kinds: [Kind],
  problems: [Problem],
) -> Bool {
  every reference in referrer.references {
    if positions.get(unicode.name_key(reference.name)) is some(at)
        and at < kinds.size
        and can_refer(referrer.kind, kinds[at]) {
      reference.target == at
    } else {
      reference.target is none and has_problem_at(problems, reference.line)
    }
  }
}

fn look_up_references(
  edit referrer: Entry,
  positions: Map<Text, Size>,
  kinds: [Kind],
  edit problems: List<Problem>,
) {
  claim is_only_resolved(old referrer, referrer) and (old problems).is_prefix_of(problems)
  claim is_looked_up(referrer, positions, kinds, problems)

  for edit reference in referrer.references {
    reference.target = resolve(reference, referrer.kind, positions, kinds) catch reason {
      message = "{referrer.kind.word} {referrer.name} {reason.text(reference.name)}"
      problems.push(Problem { line: reference.line, message })
      none
    }
  }
}

// Whether `now` is `was`, apart from the targets of its references.
spec fn is_only_resolved(was: Entry, now: Entry) -> Bool {
  identical(now, Entry { ..was, references: now.references })
    and now.references.size == was.references.size
    and every at, reference in now.references {
      reference == Reference { ..was.references[at], target: reference.target }
    }
}

fn resolve(
  reference: Reference,
  referrer: Kind,
  positions: Map<Text, Size>,
  kinds: [Kind],
) -> Size {
  target = positions.get(unicode.name_key(reference.name)) else fail BadReference.unknown
  if not can_refer(referrer, kinds[target]) { fail BadReference.not_a_source(kinds[target]) }
  target
}
