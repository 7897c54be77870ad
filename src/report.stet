// Puts the report together, and words its flags, problems and totals.
import printf
import ./entry { Entry }
import ./notebook { Notebook }
import ./outline { Problem }
import ./quotation { Finding, Omission }
import ./ruling { Ruling, is_true_ruling }
import ./support { Support, has_evidence }
import ./trace_wording
import ./tracing { Tracer }

pub data Totals {
  standing: Int = 0,
  rejected: Int = 0,
  faithful: Int = 0,
  flagged: Int = 0,
  unchecked: Int = 0,
  problems: Int = 0,
}

pub fn Totals.is_clean(self) -> Bool { @rejected == 0 and @flagged == 0 and @problems == 0 }

spec fn Totals.count_conclusions(self, entries: [Entry], end: Int) -> Bool {
  @standing
      == range_list(0, end).count(at => is_conclusion(entries, at) and has_evidence(entries, at))
    and @rejected == range_list(0, end)
      .count(at => is_conclusion(entries, at) and not has_evidence(entries, at))
}

spec fn is_conclusion(entries: [Entry], at: Int) -> Bool { entries.get(at)?.kind == :conclusion }

spec fn Totals.count_quotations(self, entries: [Entry]) -> Bool {
  @faithful == entries.count(each => finding_of(each) is some(:faithful))
    and @flagged == entries.count(each => finding_of(each) is some(:flagged(_) | :ambiguous(_)))
    and @unchecked == entries.count(each => finding_of(each) is some(:unchecked))
}

spec fn finding_of(entry: Entry) -> Finding? {
  if entry.kind is :quote and not entry.is_malformed { entry.finding } else { none }
}

// Whether there's no problem, no flagged quotation, and no conclusion that lacks evidence.
pub spec fn is_all_well(notebook: Notebook) -> Bool {
  notebook.problems.size == 0 and every at, entry in notebook.entries {
    finding_of(entry) is not some(:flagged(_) | :ambiguous(_))
      and (entry.kind is not :conclusion or has_evidence(notebook.entries, at))
  }
}

// Passes the report to `add` a line at a time, since it can be much longer than the notebook.
pub fn write<E>(take notebook: Notebook, add: fn([u8]) fails E) -> Totals fails E {
  claim if succeeds { result.is_clean() == is_all_well(old notebook) }

  write_sections(notebook, line => add(safe_line(line)))
}

// The notebook may be someone else's, so every line is made safe for a terminal.
fn safe_line(line: Str) -> Text {
  claim every c in result.chars { c == '\n' or not c.is_unsafe_to_print() }
  claim result == "{line}\n" or any c in line.chars { c.is_unsafe_to_print() }

  "{printf.replace_control_chars(line)}\n"
}

spec fn is_ruling_printed(entries: [Entry], at: Int) -> Bool {
  not is_conclusion(entries, at)
    or any print_all(lines, _) returned _ { is_true_ruling(lines, entries, at) }
}

spec fn is_flag_printed(quote: Entry) -> Bool {
  if finding_of(quote) is some(:flagged(omissions) | :ambiguous(omissions)) {
    any print_all(lines, _) returned _ { lines == flag_lines(quote, omissions) }
  } else {
    true
  }
}

spec fn is_problem_printed(problem: Problem) -> Bool {
  any print_all(lines, _) returned _ {
    lines.first() == "PROBLEM: line {problem.line}: {problem.message}"
  }
}

fn write_sections<E>(take notebook: Notebook, print: fn(Str) fails E) -> Totals fails E {
  spec entries = old notebook.entries
  claim if succeeds {
    result.count_conclusions(entries, entries.size)
      and result.count_quotations(entries)
      and result.problems == old notebook.problems.size
  }

  // Every verdict, flag and problem is printed, and then the totals.
  claim if succeeds {
    (every at in 0..entries.size { is_ruling_printed(entries, at) })
      and (every quote in entries { is_flag_printed(quote) })
      and every problem in old notebook.problems { is_problem_printed(problem) }
  }

  claim if succeeds {
    last print_all(lines, _) returned _ and lines == result.lines()
  }

  var totals = Totals { problems: notebook.problems.size }
  support = Support(take notebook.entries)
  write_conclusions(support, edit totals, print)
  write_quotations(support.entries, edit totals, print)
  write_problems(notebook.problems, print)
  print_all(totals.lines(), print)
  totals
}

fn Totals.lines(self) -> List<Text> {
  [
    "Conclusions: {@standing} standing, {@rejected} rejected",
    "Quotations: {@faithful} faithful, {@flagged} flagged, {@unchecked} unchecked",
    "Problems: {@problems}",
  ]
}

// A claim can't name the calls of `print`, so the lines that claims are about go through here.
fn print_all<E>(lines: [Text], print: fn(Str) fails E) fails E {
  for line in lines { print(line) }
}

fn write_conclusions<E>(support: Support, edit totals: Totals, print: fn(Str) fails E) fails E {
  proved require totals.standing == 0 and totals.rejected == 0
  claim if succeeds {
    totals.count_conclusions(support.entries, support.entries.size)
  }

  claim if succeeds {
    every at in 0..support.entries.size { is_ruling_printed(support.entries, at) }
  }

  var tracer = Tracer(support.entries)
  for at, entry in support.entries {
    if entry.kind is not :conclusion { continue }
    ruled = Ruling(support, at)
    if ruled.stands { totals.standing += 1 } else { totals.rejected += 1 }
    print_all(ruled.lines, print)

    if not entry.is_malformed and entry.references.size > 0 {
      print("  Trace:")
      for row in tracer.trace(support.entries, at) { print(trace_wording.line(support, row)) }
    }

    print("")
  }
}

fn write_quotations<E>(entries: [Entry], edit totals: Totals, print: fn(Str) fails E) fails E {
  proved require totals.count_quotations([])
  claim if succeeds { totals.count_quotations(entries) }
  claim if succeeds {
    every quote in entries { is_flag_printed(quote) }
  }

  for quote in entries {
    if not quote.is_well_formed_quote() { continue }
    match quote.finding {
      :unchecked => totals.unchecked += 1
      :absent => panic("a quote that isn't in its passage is malformed")
      :faithful => totals.faithful += 1
      :flagged(omissions) | :ambiguous(omissions) => {
        totals.flagged += 1
        print_all(flag_lines(quote, omissions), print)
      }
    }
  }
}

spec fn shows_omission(lines: [Text], omission: Omission) -> Bool {
  any at in 0..lines.size - 2 {
    lines[at] == "    Statement: \"{omission.statement}\""
      and lines[at + 1] == "      Dropped qualifier: {quoted_list(omission.qualifiers)}"
      and lines[at + 2] == "      Missing words: {quoted_list(omission.missing)}"
  }
}

fn flag_lines(quote: Entry, omissions: [Omission]) -> List<Text> {
  claim result.size > 0 and result[0].starts_with("FLAGGED: ")
  claim every omission in omissions { shows_omission(result, omission) }

  source = quote.references[0].name
  var lines: List<Text> = if quote.finding is :ambiguous(_) {
    [
      "FLAGGED: {quote.description(" [ambiguous]")}",
      "  It fits the passage of {source} in several ways, and some of them drop a qualifier.",
      "  Quote more words to show which is meant. This is one that does:",
    ]
  } else {
    ["FLAGGED: {quote.description()}", "  It drops a qualifier from the passage of {source}."]
  }

  for omission in omissions {
    lines.push("    Statement: \"{omission.statement}\"")
    lines.push("      Dropped qualifier: {quoted_list(omission.qualifiers)}")
    lines.push("      Missing words: {quoted_list(omission.missing)}")
  }

  lines.push("")
  lines
}

fn quoted_list(texts: [Text]) -> Text { texts.map(text => "\"{text}\"").join(", ") }

fn write_problems<E>(problems: [Problem], print: fn(Str) fails E) fails E {
  claim if succeeds {
    every problem in problems { is_problem_printed(problem) }
  }

  for problem in problems {
    print_all(["PROBLEM: line {problem.line}: {problem.message}"], print)
  }

  if problems.size > 0 { print("") }
}
