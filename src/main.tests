// These tests run the real main on a simulated machine.
import random
import server/scenarios { CommandResult, run_command, start_command, write_file }
import ./model { Model }
import ./sketches

const sound = "conclusion c: C\n  rests on: s\nsource s: S\n  firsthand\n"

fn with_tool(scene: fn()) {
  scenarios.run(main, autostart: false, files: [("notes.txt", sound)], scene)
}

// Runs the command on a notebook, both as a file and on standard input.
pub fn expect_report(input: Str, stdout: Str, exit_code: u8) {
  with_tool(() => {
    expected = CommandResult { exit_code, stdout }
    write_file("notes.txt", input)
    expect run_command("notes.txt") == expected
    expect run_command("", input: input) == expected
    expect run_command("-", input: input) == expected
  })
}

test "reads a file, or standard input" with scenarios {
  with_tool(() => {
    from_file = run_command("notes.txt")
    expect from_file.exit_code == 0 and from_file.stdout.starts_with("STANDS: conclusion c")
    expect run_command("", input: sound) == from_file
      and run_command("-", input: sound) == from_file
  })
}

test "a rejected conclusion, a flagged quotation or a problem exits with 1" with scenarios {
  with_tool(() => {
    expect run_command("", input: "conclusion c: C").exit_code == 1
    expect run_command("", input: sound + "oops").exit_code == 1
    flagged = sound + "  passage: It's \{not} safe\nquote q: It's ... safe\n  from: s"
    expect run_command("", input: flagged).exit_code == 1
    expect run_command("", input: "").exit_code == 0
  })
}

test "a drawn notebook gets the model's output and exit code" (seed: u32) with scenarios {
  with_tool(() => {
    var rng = random.new(seed)
    for round in 0..10 {
      model = Model { all: sketches.draw(edit rng, with_groups: round >= 5) }
      expect run_command("", input: sketches.written(model.all))
        == CommandResult { exit_code: model.exit_code(), stdout: model.report() }
    }
  })
}

test "a notebook that can't be read, or a wrong option, exits with 2" with scenarios {
  with_tool(() => {
    expect run_command("x")
      == CommandResult { exit_code: 2, stderr: "claimcheck: \"x\": no such file or folder\n" }
    expect run_command("--oops").exit_code == 2
  })
}

test "a reader that goes away ends the tool with 141" with scenarios {
  with_tool(() => {
    process = start_command("notes.txt")
    process.close_output()
    expect process.wait_for_exit(1m) == 141
  })
}

test "a change of case is faithful" with scenarios {
  input = """
    source trial: Ruiz (2021)
      firsthand
      passage: In our trial, the drug was \{never} toxic.
    quote mild: [T]he drug was never toxic.
      from: trial
    quote short: [N]ever toxic
      from: trial
    conclusion safe: The drug is safe.
      rests on: mild

    """
  stdout = """
    STANDS: conclusion safe (line 8): The drug is safe.
      It reaches firsthand evidence: safe -> mild -> trial
      Trace:
        rests on quote mild (line 4) [faithful]: [T]he drug was never toxic.
          is from source trial (line 1) [firsthand]: Ruiz (2021)

    Conclusions: 1 standing, 0 rejected
    Quotations: 2 faithful, 0 flagged, 0 unchecked
    Problems: 0

    """
  expect_report(input, stdout, exit_code: 0)
}

test "an insertion may replace words of the passage" with scenarios {
  input = """
    source trial: Ruiz (2021)
      firsthand
      passage: It shrank tumors \{only in mice}. We found that the new compound was \{never} toxic.
    quote shrank: [The drug] shrank tumors only in mice.
      from: trial
    quote mild: We found that [Zenol] was never toxic.
      from: trial

    """
  stdout = """
    Conclusions: 0 standing, 0 rejected
    Quotations: 2 faithful, 0 flagged, 0 unchecked
    Problems: 0

    """
  expect_report(input, stdout, exit_code: 0)
}

test "an insertion may replace nothing, touch a word or cross a line" with scenarios {
  input = """
    source trial: Ruiz (2021)
      firsthand
      passage: Doctors give it to childern \{only at night}.
    quote typo: Doctors give it to childern [sic] only at night.
      from: trial
    quote stress: Doctors give it to childern only at night [emphasis
      | added].
      from: trial
    quote tense: [The ward] give[s] it to [...] only at night.
      from: trial

    """
  stdout = """
    Conclusions: 0 standing, 0 rejected
    Quotations: 3 faithful, 0 flagged, 0 unchecked
    Problems: 0

    """
  expect_report(input, stdout, exit_code: 0)
}

test "a flag shows a quotation's brackets, and the words that they replace" with scenarios {
  input = """
    source trial: Ruiz (2021)
      firsthand
      passage: It was \{not} safe for children.
    quote kids: [The drug] was ... safe for children [sic].
      from: trial
    conclusion give: Give it to children.
      rests on: kids

    """
  stdout = """
    STANDS: conclusion give (line 6): Give it to children.
      It reaches firsthand evidence: give -> kids -> trial
      Warning: every way to its evidence goes through a flagged quotation.
      Trace:
        rests on quote kids (line 4) [flagged]: [The drug] was ... safe for children [sic].
          is from source trial (line 1) [firsthand]: Ruiz (2021)

    FLAGGED: quote kids (line 4): [The drug] was ... safe for children [sic].
      It drops a qualifier from the passage of trial.
        Statement: "It was not safe for children"
          Dropped qualifier: "not"
          Missing words: "It", "not"

    Conclusions: 1 standing, 0 rejected
    Quotations: 0 faithful, 1 flagged, 0 unchecked
    Problems: 0

    """
  expect_report(input, stdout, exit_code: 1)
}

test "a quotation with brackets that still doesn't fit is malformed" with scenarios {
  input = """
    source trial: Ruiz (2021)
      firsthand
      passage: The compound shrank tumors in mice.
    quote wrong: [The drug] cured tumors in mice.
      from: trial
    quote letter: [S]he compound shrank tumors.
      from: trial
    quote order: tumors [it] shrank
      from: trial
    quote own: [The drug works.]
      from: trial
    quote open: [The drug shrank tumors in mice.
      from: trial

    """
  stdout = """
    PROBLEM: line 4: quote wrong is malformed: the passage of source trial doesn't have these words in this order
    PROBLEM: line 6: quote letter is malformed: the passage of source trial doesn't have these words in this order
    PROBLEM: line 8: quote order is malformed: the passage of source trial doesn't have these words in this order
    PROBLEM: line 10: quote own is malformed: the passage of source trial doesn't have these words in this order
    PROBLEM: line 12: quote open is malformed: the passage of source trial doesn't have these words in this order

    Conclusions: 0 standing, 0 rejected
    Quotations: 0 faithful, 0 flagged, 0 unchecked
    Problems: 5

    """
  expect_report(input, stdout, exit_code: 1)
}

test "a passage's own brackets can be quoted, and with no passage nothing is checked"
    with scenarios {
  input = """
    source trial: Ruiz (2021)
      firsthand
      passage: Uptake of [3H]thymidine fell [12], and tumors shrank [\{only in mice}].
    quote exact: Uptake of [3H]thymidine fell [12], and tumors shrank [only in mice].
      from: trial
    quote part: [tumors shrank only in mice]
      from: trial
    source talk: A lecture
      firsthand
    quote heard: [T]he drug [sic] works.
      from: talk

    """
  stdout = """
    Conclusions: 0 standing, 0 rejected
    Quotations: 2 faithful, 0 flagged, 1 unchecked
    Problems: 0

    """
  expect_report(input, stdout, exit_code: 0)
}

test "a decimal point or a percent sign of any script can't be lost" with scenarios {
  input = """
    source trial: A paper
      passage: In all, 0·5% of patients died.
    quote tenfold: 5% of patients died
      from: trial
    quote typed: 0.5% of patients died
      from: trial
    source tokyo: A paper
      passage: 死亡率は０．５％だった。
    quote cut: 死亡率は…５％だった
      from: tokyo
    quote bare: 死亡率は０．５だった
      from: tokyo
    quote narrow: 死亡率は０.５%だった
      from: tokyo
    source cairo: A paper
      passage: توفي ٠٫٥ من المرضى
    quote five: ٥ من المرضى
      from: cairo

    """
  stdout = """
    PROBLEM: line 3: quote tenfold is malformed: the passage of source trial doesn't have these words in this order
    PROBLEM: line 9: quote cut is malformed: the passage of source tokyo doesn't have these words in this order
    PROBLEM: line 11: quote bare is malformed: the passage of source tokyo doesn't have these words in this order
    PROBLEM: line 17: quote five is malformed: the passage of source cairo doesn't have these words in this order

    Conclusions: 0 standing, 0 rejected
    Quotations: 2 faithful, 0 flagged, 0 unchecked
    Problems: 4

    """
  expect_report(input, stdout, exit_code: 1)
}

test "a sign before a currency symbol can't be lost, and an ellipsis adds no decimal point"
    with scenarios {
  input = """
    source books: A paper
      passage: Profit was -$5 million.
    quote gain: Profit was $5 million
      from: books
    quote late: 5 million
      from: books
    quote loss: Profit was −$5 million
      from: books
    source shop: A paper
      passage: It cost $5-$10 a day.
    quote most: $10 a day
      from: shop
    source trial: A paper
      passage: It cured \{only} 5 mice.
    quote cured: It cured . . .5 mice
      from: trial

    """
  stdout = """
    FLAGGED: quote cured (line 15): It cured . . .5 mice
      It drops a qualifier from the passage of trial.
        Statement: "It cured only 5 mice"
          Dropped qualifier: "only"
          Missing words: "only"

    PROBLEM: line 3: quote gain is malformed: the passage of source books doesn't have these words in this order
    PROBLEM: line 5: quote late is malformed: the passage of source books doesn't have these words in this order

    Conclusions: 0 standing, 0 rejected
    Quotations: 2 faithful, 1 flagged, 0 unchecked
    Problems: 2

    """
  expect_report(input, stdout, exit_code: 1)
}

test "a word that begins with a dot hides no flag" with scenarios {
  input = """
    source audit: A paper
      passage: There is \{no} evidence that .NET is insecure. We still use it.
    quote weak: .NET is insecure
      from: audit
    quote used: We still use it.
      from: audit
    source alert: A paper
      passage: The bug is exploitable in .NET \{only with physical access}.
    quote open: The bug is exploitable
      from: alert

    """
  stdout = """
    FLAGGED: quote weak (line 3): .NET is insecure
      It drops a qualifier from the passage of audit.
        Statement: "There is no evidence that .NET is insecure"
          Dropped qualifier: "no"
          Missing words: "There is no evidence that"

    FLAGGED: quote open (line 9): The bug is exploitable
      It drops a qualifier from the passage of alert.
        Statement: "The bug is exploitable in .NET only with physical access"
          Dropped qualifier: "only with physical access"
          Missing words: "in .NET only with physical access"

    Conclusions: 0 standing, 0 rejected
    Quotations: 1 faithful, 2 flagged, 0 unchecked
    Problems: 0

    """
  expect_report(input, stdout, exit_code: 1)
}

test "a quoted title hides no flag, whatever comes after it" with scenarios {
  input = """
    source s1: A paper
      passage: There is \{no} evidence that "Got Milk?" — America's campaign — raised sales.
    quote q1: sales
      from: s1
    source s2: A paper
      passage: There is \{no} evidence that "Got Milk?" (Goodby 1993) TV ads raised sales.
    quote q2: sales
      from: s2
    source s3: A paper
      passage: There is \{no} evidence that "Stop! Think!"—the campaign— raised sales.
    quote q3: sales
      from: s3
    source s4: A paper
      passage: There is \{no} evidence that "... stop! Think" raised sales.
    quote q4: sales
      from: s4

    """
  stdout = """
    FLAGGED: quote q1 (line 3): sales
      It drops a qualifier from the passage of s1.
        Statement: "There is no evidence that "Got Milk?" — America's campaign — raised sales"
          Dropped qualifier: "no"
          Missing words: "There is no evidence that "Got Milk?" — America's campaign — raised"

    FLAGGED: quote q2 (line 7): sales
      It drops a qualifier from the passage of s2.
        Statement: "There is no evidence that "Got Milk?" (Goodby 1993) TV ads raised sales"
          Dropped qualifier: "no"
          Missing words: "There is no evidence that "Got Milk?" (Goodby 1993) TV ads raised"

    FLAGGED: quote q3 (line 11): sales
      It drops a qualifier from the passage of s3.
        Statement: "There is no evidence that "Stop! Think!"—the campaign— raised sales"
          Dropped qualifier: "no"
          Missing words: "There is no evidence that "Stop! Think!"—the campaign— raised"

    FLAGGED: quote q4 (line 15): sales
      It drops a qualifier from the passage of s4.
        Statement: "There is no evidence that "... stop! Think" raised sales"
          Dropped qualifier: "no"
          Missing words: "There is no evidence that "... stop! Think" raised"

    Conclusions: 0 standing, 0 rejected
    Quotations: 0 faithful, 4 flagged, 0 unchecked
    Problems: 0

    """
  expect_report(input, stdout, exit_code: 1)
}

test "a title in the quotation marks of another language hides no flag" with scenarios {
  input = """
    source s1: A paper
      passage: There is \{no} evidence that »Achtung! Baby« raised sales.
    quote q1: sales
      from: s1
    source s2: A paper
      passage: There is \{no} evidence that „Achtung! Baby” raised sales.
    quote q2: sales
      from: s2
    source novel: A paper
      passage: \{没有}证据表明《谁杀了他？》是抄袭的。
    quote copied: 抄袭的
      from: novel
    source diary: A paper
      passage: Er las »Faust« gern. Das Mittel war \{nie} giftig. Sie las »Werther« gern.
    quote read: Sie las »Werther« gern.
      from: diary

    """
  stdout = """
    FLAGGED: quote q1 (line 3): sales
      It drops a qualifier from the passage of s1.
        Statement: "There is no evidence that »Achtung! Baby« raised sales"
          Dropped qualifier: "no"
          Missing words: "There is no evidence that »Achtung! Baby« raised"

    FLAGGED: quote q2 (line 7): sales
      It drops a qualifier from the passage of s2.
        Statement: "There is no evidence that „Achtung! Baby” raised sales"
          Dropped qualifier: "no"
          Missing words: "There is no evidence that „Achtung! Baby” raised"

    FLAGGED: quote copied (line 11): 抄袭的
      It drops a qualifier from the passage of novel.
        Statement: "没有证据表明《谁杀了他？》是抄袭的"
          Dropped qualifier: "没有"
          Missing words: "没有证据表明《谁杀了他？》是"

    Conclusions: 0 standing, 0 rejected
    Quotations: 1 faithful, 3 flagged, 0 unchecked
    Problems: 0

    """
  expect_report(input, stdout, exit_code: 1)
}

test "a typed hyphen matches a minus sign after a word, and neither can be lost" with scenarios {
  input = """
    source mice: A paper
      passage: Tumors shrank \{only in p53−/− mice}. The dose−response curve was flat.
    quote null: Tumors shrank only in p53-/- mice
      from: mice
    quote curve: The dose-response curve was flat
      from: mice
    source printed: A paper
      passage: HER2− tumors \{never} shrank.
    quote exact: HER2- tumors never shrank
      from: printed
    quote cut: HER2- tumors ... shrank
      from: printed
    quote lost: HER2 tumors never shrank
      from: printed
    source typed: A paper
      passage: HER2- tumors grew.
    quote minus: HER2− tumors grew
      from: typed
    quote bare: HER2 tumors grew
      from: typed
    source press: A paper
      passage: The anti-aspirin campaign failed.
    quote ads: The anti-[drug] campaign failed
      from: press

    """
  stdout = """
    FLAGGED: quote cut (line 11): HER2- tumors ... shrank
      It drops a qualifier from the passage of printed.
        Statement: "HER2− tumors never shrank"
          Dropped qualifier: "never"
          Missing words: "never"

    PROBLEM: line 13: quote lost is malformed: the passage of source printed doesn't have these words in this order
    PROBLEM: line 19: quote bare is malformed: the passage of source typed doesn't have these words in this order

    Conclusions: 0 standing, 0 rejected
    Quotations: 5 faithful, 1 flagged, 0 unchecked
    Problems: 2

    """
  expect_report(input, stdout, exit_code: 1)
}
