// Words what was found in a notebook.
import printf
import ./entry { Entry }
import ./notebook { Notebook }
import ./outline { Problem }
import ./quotation { Finding, Omission }
import ./support { Support, Verdict, has_evidence }
import ./tracing { Outcome, Step, Tracer }

// Deeper steps of a trace show their depth as a number, and aren't indented any further.
const max_indented_depth = 16

pub data Totals {
  standing: Int = 0,
  rejected: Int = 0,
  faithful: Int = 0,
  flagged: Int = 0,
  unchecked: Int = 0,
  problems: Int = 0,
}

pub fn Totals.is_clean(self) -> Bool { @rejected == 0 and @flagged == 0 and @problems == 0 }

spec fn Totals.count_conclusions(self, entries: [Entry], end: Int) -> Bool {
  @standing
      == range_list(0, end).count(at => is_conclusion(entries, at) and has_evidence(entries, at))
    and @rejected == range_list(0, end)
      .count(at => is_conclusion(entries, at) and not has_evidence(entries, at))
}

spec fn is_conclusion(entries: [Entry], at: Int) -> Bool { entries.get(at)?.kind == :conclusion }

spec fn Totals.count_quotations(self, entries: [Entry]) -> Bool {
  @faithful == entries.count(each => finding_of(each) is some(:faithful))
    and @flagged == entries.count(each => finding_of(each) is some(:flagged(_) | :ambiguous(_)))
    and @unchecked == entries.count(each => finding_of(each) is some(:unchecked))
}

spec fn finding_of(entry: Entry) -> Finding? {
  if entry.kind is :quote and not entry.is_malformed { entry.finding } else { none }
}

// Whether there's no problem, no flagged quotation, and no conclusion that lacks evidence.
pub spec fn is_all_well(notebook: Notebook) -> Bool {
  notebook.problems.size == 0 and every at, entry in notebook.entries {
    finding_of(entry) is not some(:flagged(_) | :ambiguous(_))
      and (entry.kind is not :conclusion or has_evidence(notebook.entries, at))
  }
}

// Passes the report to `add` a line at a time, since it can be much longer than the notebook.
pub fn write<E>(take notebook: Notebook, add: fn([u8]) fails E) -> Totals fails E {
  claim if succeeds { result.is_clean() == is_all_well(old notebook) }

  // The notebook may be someone else's, so every line is made safe for a terminal.
  write_sections(notebook, line => add("{printf.replace_control_chars(line)}\n"))
}

fn write_sections<E>(take notebook: Notebook, print: fn(Str) fails E) -> Totals fails E {
  spec entries = old notebook.entries
  claim if succeeds {
    result.count_conclusions(entries, entries.size)
      and result.count_quotations(entries)
      and result.problems == old notebook.problems.size
  }

  var totals = Totals { problems: notebook.problems.size }
  support = Support(take notebook.entries)
  write_conclusions(support, edit totals, print)
  write_quotations(support.entries, edit totals, print)
  write_problems(notebook.problems, print)
  print("Conclusions: {totals.standing} standing, {totals.rejected} rejected")
  print(
    "Quotations: {totals.faithful} faithful, {totals.flagged} flagged, {totals.unchecked} unchecked"
  )
  print("Problems: {totals.problems}")
  totals
}

fn write_conclusions<E>(support: Support, edit totals: Totals, print: fn(Str) fails E) fails E {
  proved require totals.standing == 0 and totals.rejected == 0
  claim if succeeds {
    totals.count_conclusions(support.entries, support.entries.size)
  }

  var tracer = Tracer(support.entries)
  for at, entry in support.entries {
    invariant totals.count_conclusions(support.entries, at)

    if entry.kind is not :conclusion { continue }
    verdict = support.verdict(at)
    if verdict is :stands(_) { totals.standing += 1 } else { totals.rejected += 1 }
    print("{if verdict is :stands(_) { "STANDS" } else { "REJECTED" }}: {entry.description()}")
    for line in explanation(support.entries, verdict) { print("  {line}") }

    if verdict is not :malformed and entry.references.size > 0 {
      print("  Trace:")
      for step in tracer.trace(support.entries, at) { print(trace_line(support.entries, step)) }
    }

    print("")
  }
}

fn explanation(entries: [Entry], verdict: Verdict) -> List<Text> {
  match verdict {
    :stands(route) => {
      var lines: List<Text> = ["It reaches firsthand evidence: {chain(entries, route)}"]
      if route.any(at => entries[at].is_flagged()) {
        lines.push("Warning: every way to its evidence goes through a flagged quotation.")
      }

      lines
    }
    :circular(way) => {
      entrance = way.find(way[way.size - 1]) else panic("a list has its own last item")
      var lines: List<Text> = ["Its support is circular, and reaches no firsthand evidence."]
      if entrance > 0 { lines.push("Way in: {chain(entries, way[..entrance + 1])}") }
      lines.push("Loop: {chain(entries, way[entrance..])}")
      lines
    }
    :unsupported => ["It reaches no firsthand evidence."]
    :malformed => ["It's malformed. See the problems below."]
  }
}

fn chain(entries: [Entry], positions: [Size]) -> Text {
  positions.map(at => copy entries[at].name).join(" -> ")
}

fn trace_line(entries: [Entry], step: Step) -> Text {
  indent = "  ".repeat(2 + min(step.depth, max_indented_depth))
  level = if step.depth > max_indented_depth { "(level {step.depth + 1}) " } else { "" }
  referrer = entries[step.referrer]
  reference = referrer.references[step.reference]
  start = "{indent}{level}{referrer.kind.link}"
  (some(target), some(outcome)) = (reference.target, step.outcome)
    else return "{start} {reference.name} [bad reference at line {reference.line}]"

  entry = entries[target]
  quote_label = if is_well_formed_quote(entry) { finding_label(entry.finding) } else { "" }
  "{start} {entry.description("{quote_label}{label(outcome)}")}"
}

fn is_well_formed_quote(entry: Entry) -> Bool { entry.kind is :quote and not entry.is_malformed }

table finding_label(finding: Finding) -> Str {
  :unchecked                   => " [unchecked]"
  :absent                      => " [not in its passage]"
  :faithful                    => " [faithful]"
  :flagged(_) or :ambiguous(_) => " [flagged]"
}

table label(outcome: Outcome) -> Str {
  :followed     => ""
  :firsthand    => " [firsthand]"
  :malformed    => " [malformed]"
  :dead_end     => " [dead end]"
  :loops_back   => " [loops back]"
  :traced_above => " [traced above]"
  :own_trace    => " [has its own trace]"
}

fn write_quotations<E>(entries: [Entry], edit totals: Totals, print: fn(Str) fails E) fails E {
  proved require totals.count_quotations([])
  claim if succeeds { totals.count_quotations(entries) }

  for done, quote in entries {
    invariant totals.count_quotations(entries[..done])

    if not is_well_formed_quote(quote) { continue }
    match quote.finding {
      :unchecked => totals.unchecked += 1
      :absent => panic("a quote that isn't in its passage is malformed")
      :faithful => totals.faithful += 1
      :flagged(omissions) | :ambiguous(omissions) => {
        totals.flagged += 1
        write_flag(quote, omissions, print)
      }
    }
  }
}

fn write_flag<E>(quote: Entry, omissions: [Omission], print: fn(Str) fails E) fails E {
  source = quote.references[0].name
  if quote.finding is :ambiguous(_) {
    print("FLAGGED: {quote.description(" [ambiguous]")}")
    print("  It fits the passage of {source} in several ways, and some of them drop a qualifier.")
    print("  Quote more words to show which is meant. This is one that does:")
  } else {
    print("FLAGGED: {quote.description()}")
    print("  It drops a qualifier from the passage of {source}.")
  }

  for omission in omissions {
    print("    Statement: \"{omission.statement}\"")
    print("      Dropped qualifier: {quoted_list(omission.qualifiers)}")
    print("      Missing words: {quoted_list(omission.missing)}")
  }

  print("")
}

fn quoted_list(texts: [Text]) -> Text { texts.map(text => "\"{text}\"").join(", ") }

fn write_problems<E>(problems: [Problem], print: fn(Str) fails E) fails E {
  for problem in problems { print("PROBLEM: line {problem.line}: {problem.message}") }

  if problems.size > 0 { print("") }
}
