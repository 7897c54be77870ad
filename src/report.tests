import random
import ./drafts
import ./model { Model }
import ./notebook
import ./sketches

const example: [u8] = embed "../examples/drug.txt"
const example_report: [u8] = embed "../examples/drug.report.txt"
const first_example: [u8] = embed "../examples/cure.txt"
const readme: [u8] = embed "../README.md"

fn report_on(input: [u8]) -> Text {
  var output = List<u8>()
  _ = write(notebook.parse(input), bytes => output.extend(bytes))
  output.into_text() else panic("a report is UTF-8")
}

test "reports each verdict, and then the problems" {
  input = """
    conclusion good: Good
      rests on: lab, lost
    conclusion round: Round
      rests on: a
    conclusion bare: Bare
    conclusion broken
    source lab: Lab
      firsthand
    source a: A
      cites: b
    source b: B
      cites: a
    """
  expect report_on(input) == """
    STANDS: conclusion good (line 1): Good
      It reaches firsthand evidence: good -> lab
      Trace:
        rests on source lab (line 7) [firsthand]: Lab
        rests on lost [bad reference at line 2]

    REJECTED: conclusion round (line 3): Round
      Its support is circular, and reaches no firsthand evidence.
      Way in: round -> a
      Loop: a -> b -> a
      Trace:
        rests on source a (line 9): A
          cites source b (line 11): B
            cites source a (line 9) [loops back]: A

    REJECTED: conclusion bare (line 5): Bare
      It reaches no firsthand evidence.

    REJECTED: conclusion broken (line 6)
      It's malformed. See the problems below.

    PROBLEM: line 2: conclusion good has an unknown reference: no entry is named lost
    PROBLEM: line 6: conclusion broken is malformed: its name must be followed by a colon and its text

    Conclusions: 1 standing, 3 rejected
    Quotations: 0 faithful, 0 flagged, 0 unchecked
    Problems: 2

    """
}

test "a notebook can't send commands to the terminal" {
  output = report_on("conclusion c: \u{1b}[2J\u{202e}\n rests on: \u{1b}[0m")
  expect not output.contains("\u{1b}") and not output.contains("\u{202e}")
}

test "a line that has a control character is still printed, with just that replaced" {
  input = """
    conclusion c: C?
      rests on: q, lost?
    quote q: It? is ... safe
      from: s
    source s: S?
      passage: It? is \{not} safe
    claim a: A
      rests on: q
    conclusion d: D?
      rests on: a
    """
  unsafe = each("\u{1b}", "\u{7}", "\u{9b}")
  expect report_on(input.replace("?", unsafe)) == report_on(input).replace("?", "\u{fffd}")
}

test "shared support is traced once, and a conclusion only under its own heading" {
  input = """
    conclusion first: First
      rests on: shared, second, broken
    conclusion second: Second
      rests on: shared
    claim shared: Shared
      rests on: rumor
    source rumor: Rumor
    claim broken
      rests on: shared
    """
  expect report_on(input).starts_with("""
    REJECTED: conclusion first (line 1): First
      It reaches no firsthand evidence.
      Trace:
        rests on claim shared (line 5): Shared
          rests on source rumor (line 7) [dead end]: Rumor
        rests on conclusion second (line 3) [has its own trace]: Second
        rests on claim broken (line 8) [malformed]

    REJECTED: conclusion second (line 3): Second
      It reaches no firsthand evidence.
      Trace:
        rests on claim shared (line 5) [traced above]: Shared

    """)
}

test "a deep trace numbers its levels" {
  var input = "conclusion c: C\n rests on: s1\n"
  for level in 1..20 { input.add("source s{level}: S\n cites: s{level + 1}\n") }

  output = report_on(input)
  margin = " ".repeat(36)
  expect output.contains("\n{margin}cites source s17 ")
  expect output.contains("\n{margin}(level 18) cites source s18 ")
}

test "a group has a line in the trace, which lists the members that lack evidence" {
  input = """
    conclusion c: C
      rests on: LAB + Lost + rumor, a
    claim a: A
      rests on: lab + lab
    source lab: Lab
      firsthand
    source rumor: Rumor
    """
  expect report_on(input).starts_with("""
    STANDS: conclusion c (line 1): C
      It reaches firsthand evidence: c -> a -> lab + lab
      Trace:
        rests on lab + Lost + rumor [lacks Lost, rumor]
          needs source lab (line 5) [firsthand]: Lab
          needs Lost [bad reference at line 2]
          needs source rumor (line 7) [dead end]: Rumor
        rests on claim a (line 3): A
          rests on lab + lab
            needs source lab (line 5) [firsthand]: Lab
            needs source lab (line 5) [firsthand]: Lab

    """)
}

test "a group's line takes a level of a deep trace" {
  var input = "conclusion c: C\n rests on: a1\nsource s: S\n firsthand\n"
  for level in 1..12 {
    input.add("claim a{level}: A\n rests on: a{level + 1} + s\n")
  }

  output = report_on(input)
  margin = " ".repeat(36)
  expect output.contains("\n{margin}needs claim a9 ")
  expect output.contains("\n{margin}(level 18) rests on a10 + s [lacks a10]\n")
  expect output.contains("\n{margin}(level 19) needs claim a10 ")
}

test "a flagged quotation is shown with its missing words, even if nothing rests on it" {
  input = """
    source lab: Lab
      passage: In rats it was \{not} at all safe.
      | In dogs it was quite safe.
    quote rats: rats it was ... safe
      from: lab
    quote either: In ... it was ... safe
      from: lab
    quote dogs: dogs it was ... safe
      from: lab
    """
  expect report_on(input) == """
    FLAGGED: quote rats (line 4): rats it was ... safe
      It drops a qualifier from the passage of lab.
        Statement: "In rats it was not at all safe"
          Dropped qualifier: "not"
          Missing words: "In", "not at all"

    FLAGGED: quote either (line 6) [ambiguous]: In ... it was ... safe
      It fits the passage of lab in several ways, and some of them drop a qualifier.
      Quote more words to show which is meant. This is one that does:
        Statement: "In rats it was not at all safe"
          Dropped qualifier: "not"
          Missing words: "rats", "not at all"

    Conclusions: 0 standing, 0 rejected
    Quotations: 1 faithful, 2 flagged, 0 unchecked
    Problems: 0

    """
}

test "a quotation with no passage supports a conclusion, and a misquotation doesn't" {
  input = """
    conclusion c: C
      rests on: invented, trusted
    quote invented: It never works
      from: lab
    quote trusted: It works
      from: diary
    source lab: Lab
      firsthand
      passage: It works.
    source diary: Diary
      firsthand
    """
  expect report_on(input) == """
    STANDS: conclusion c (line 1): C
      It reaches firsthand evidence: c -> trusted -> diary
      Trace:
        rests on quote invented (line 3) [malformed]: It never works
        rests on quote trusted (line 5) [unchecked]: It works
          is from source diary (line 10) [firsthand]: Diary

    PROBLEM: line 3: quote invented is malformed: the passage of source lab doesn't have these words in this order

    Conclusions: 1 standing, 0 rejected
    Quotations: 0 faithful, 0 flagged, 1 unchecked
    Problems: 1

    """
}

test "a conclusion is warned about a flagged quotation only if it has no other way to evidence" {
  input = """
    conclusion c: C
      rests on: clipped, longer
    quote clipped: It is ... safe
      from: lab
    source lab: Lab
      firsthand
      passage: It is \{not} safe.
    claim longer: A longer way
      rests on: review
    source review: Review
    """
  expect report_on(input).starts_with("""
    STANDS: conclusion c (line 1): C
      It reaches firsthand evidence: c -> clipped -> lab
      Warning: every way to its evidence goes through a flagged quotation.
    """)
  expect report_on(input + "\n  cites: lab").starts_with("""
    STANDS: conclusion c (line 1): C
      It reaches firsthand evidence: c -> longer -> review -> lab
      Trace:
        rests on quote clipped (line 3) [flagged]: It is ... safe
    """)
}

test "the example notebook gives the example report" {
  expect report_on(example).bytes == example_report
}

fn as_code_block(text: Str) -> Text {
  text.lines().map(line => if line.is_empty() { "\n" } else { "    {line}\n" }).join("")
}

test "the README shows its first notebook and that one's report as they are" {
  expect readme.contains("\n\n{as_code_block(first_example.utf8_lossy())}\n")
  expect readme.contains("\n\n{as_code_block(report_on(first_example))}\n")
}

test "a drawn notebook gets the model's report, to the letter" {
  var rng = random.new(5), reports = List<Text>()
  for _ in 0..4000 {
    all = sketches.draw(edit rng, with_groups: false)
    report = report_on(sketches.written(all))
    expect report == Model { all }.report()
    reports.push(report)
  }

  // The drawing has to keep reaching the rarer parts of a report.
  rare_parts = [
    "Warning:", "Way in:", "[ambiguous]", "[faithful]", "also used", "wrong reference",
    "commented out",
  ]
  for part in rare_parts { expect reports.count(report => report.contains(part)) >= 50 }
}

test "a drawn notebook with groups gets the model's report, to the letter" {
  var rng = random.new(14), reports = List<Text>()
  for _ in 0..8000 {
    all = sketches.draw(edit rng, with_groups: true)
    report = report_on(sketches.written(all))
    expect report == Model { all }.report()
    reports.push(report)
  }

  // The drawing has to keep reaching the rarer kinds of verdict.
  verdicts = reports.flat_map(report => {
    report.split_text("\n\n").map(section => copy section.cut_text("  Trace:").0)
  })

  rare_pairs = [
    ("It needs", "Way in:"),
    ("It needs", "Loop:"),
    (" + ", "Warning:"),
    (" + ", "\n    n"),
  ]
  for (first, second) in rare_pairs {
    expect verdicts.count(verdict => verdict.contains(first) and verdict.contains(second)) >= 50
  }

  expect verdicts.count(verdict => verdict.count(" + ") >= 2 and verdict.count("\n    n") >= 2)
    >= 10
}

fn compare_with_draft(draft: drafts.Draft, quotation: Str) -> drafts.Expected {
  source = "source s: S\n  passage: {draft.written_passage()}"
  report = report_on("{source}\nquote q: {quotation}\n  from: s")
  expected = draft.expected()
  expect report.contains("Quotations: {expected.totals}") and report.contains(expected.phrase)

  accusation = report.lines().filter(line => line.starts_with("    ")).map(line => copy line)
  expect draft.fair_accusations().has(accusation)
  expected
}

test "a written passage and quotation get the flag and the missing words of a real fit" {
  var rng = random.new(45), counts = [0; 5]
  for _ in 0..6000 {
    draft = drafts.draw(edit rng)
    counts[Int(compare_with_draft(draft, draft.written_quotation(edit rng)))] += 1
  }

  expect counts.all(count => count > 200)
}

test "a quotation with an editor's brackets gets the flag and the missing words of a real fit" {
  var rng = random.new(46), counts = [0; 5]
  for _ in 0..6000 {
    var draft = drafts.draw(edit rng)
    quotation = draft.adapt_quotation(edit rng)
    counts[Int(compare_with_draft(draft, quotation))] += 1
  }

  expect counts.all(count => count > 200)
}

const damage: List<Text> = [
  "",
  "\n",
  "\n  ",
  "\n|",
  "\r",
  " ",
  ":",
  ",",
  "+",
  " + safe",
  "#",
  "\{",
  "}",
  "[[",
  "]]",
  "[",
  "]",
  "[é]",
  "\\",
  "...",
  "…",
  ". A",
  "-.5",
  "'",
  "药",
  "\u{301}",
  "\u{ad}",
  "\u{1b}",
  "\n  firsthand\n",
  "\n  from: blog\n",
  "\n  rests on: safe\n",
  "\n  # passage:\n",
  "\nsource trial: T\n",
  "\nquote q: X ... the\n  from: trial\n",
]

fn expect_safe_report(input: [u8]) {
  lines = report_on(input).lines().map(line => copy line)
  expect lines[lines.size - 1].starts_with("Problems: ")
  expect not lines.any(line => line.char_list().any(c => c.is_unsafe_to_print()))
}

test "any bytes get a report" (input: List<u8>) { expect_safe_report(input) }

test "a damaged notebook still gets a report" {
  var rng = random.new(6)
  for _ in 0..2000 {
    var input = copy example
    for _ in 0..1 + rng.below(6) {
      start = rng.below(input.size)
      end = min(start + rng.below(4), input.size)
      input = concat([input[..start], damage[rng.below(damage.size)], input[end..]])
    }

    expect_safe_report(input)
  }
}

test "a notebook whose lines end in CR alone is checked like any other" {
  output = report_on("source s: S\r  cites: s\rconclusion c: C\r  rests on: s\r")
  expect output.starts_with("REJECTED: conclusion c (line 3): C\n")
}
