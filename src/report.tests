import ./notebook

fn report_on(input: [u8]) -> Text {
  var output = List<u8>()
  _ = write(notebook.parse(input), bytes => output.extend(bytes))
  output.into_text() else panic("a report is UTF-8")
}

test "reports each verdict, and then the problems" {
  input = """
    conclusion good: Good
      rests on: lab, lost
    conclusion round: Round
      rests on: a
    conclusion bare: Bare
    conclusion broken
    source lab: Lab
      firsthand
    source a: A
      cites: b
    source b: B
      cites: a
    """
  expect report_on(input) == """
    STANDS: conclusion good (line 1): Good
      It reaches firsthand evidence: good -> lab

    REJECTED: conclusion round (line 3): Round
      Its support is circular, and reaches no firsthand evidence.
      Way in: round -> a
      Loop: a -> b -> a

    REJECTED: conclusion bare (line 5): Bare
      It reaches no firsthand evidence.

    REJECTED: conclusion broken (line 6)
      It's malformed. See the problems below.

    PROBLEM: line 2: conclusion good has an unknown reference: no entry is named lost
    PROBLEM: line 6: conclusion broken is malformed: its name must be followed by a colon and its text

    Conclusions: 1 standing, 3 rejected
    Problems: 2

    """
}

test "a notebook can't send commands to the terminal" {
  output = report_on("conclusion c: \u{1b}[2J\u{202e}\n rests on: \u{1b}[0m")
  expect not output.contains("\u{1b}") and not output.contains("\u{202e}")
}
