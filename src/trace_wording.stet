// Words the rows of a conclusion's trace.
import ./entry { Entry, Reference }
import ./support { Support }
import ./tracing { Outcome, TraceRow }

// Deeper rows of a trace show their depth as a number, and aren't indented any further.
const max_indented_depth = 16

pub fn line(support: Support, row: TraceRow) -> Text {
  indent = "  ".repeat(2 + min(row.depth, max_indented_depth))
  level = if row.depth > max_indented_depth { "(level {row.depth + 1}) " } else { "" }
  entries = support.entries
  link = entries[row.referrer].kind.link
  text = match row.subject {
    :single(reference) => "{link} {reference_text(entries, reference, row.outcome)}"
    :group(members) => "{link} {group_text(support, members)}"
    :member(reference) => "needs {reference_text(entries, reference, row.outcome)}"
  }

  "{indent}{level}{text}"
}

fn reference_text(entries: [Entry], reference: Reference, outcome: Outcome?) -> Text {
  (some(target), some(known)) = (reference.target, outcome)
    else return "{reference.name} [bad reference at line {reference.line}]"

  entry = entries[target]
  entry.description("{finding_label(entry)}{outcome_label(known)}")
}

fn group_text(support: Support, members: [Reference]) -> Text {
  names = members.map(member => member.shown_name(support.entries)).join(" + ")
  lacking = support.lacking_members(members).map(member => member.shown_name(support.entries))
  if lacking.is_empty() { names } else { "{names} [lacks {lacking.join(", ")}]" }
}

fn finding_label(entry: Entry) -> Str {
  if not entry.is_well_formed_quote() { return "" }
  match entry.finding {
    :unchecked => " [unchecked]"
    :absent => panic("a quote that isn't in its passage is malformed")
    :faithful => " [faithful]"
    :flagged(_) | :ambiguous(_) => " [flagged]"
  }
}

table outcome_label(outcome: Outcome) -> Str {
  :followed     => ""
  :firsthand    => " [firsthand]"
  :malformed    => " [malformed]"
  :dead_end     => " [dead end]"
  :loops_back   => " [loops back]"
  :traced_above => " [traced above]"
  :own_trace    => " [has its own trace]"
}
