// These tests run the real main on a simulated machine.
import random
import server/scenarios { CommandResult, run_command, start_command, write_file }
import ./model { Model }
import ./sketches

const sound = "conclusion c: C\n  rests on: s\nsource s: S\n  firsthand\n"

fn with_tool(scene: fn()) {
  scenarios.run(main, autostart: false, files: [("notes.txt", sound)], scene)
}

// Runs the command on a notebook, both as a file and on standard input.
pub fn expect_report(input: Str, stdout: Str, exit_code: u8) {
  with_tool(() => {
    expected = CommandResult { exit_code, stdout }
    write_file("notes.txt", input)
    expect run_command("notes.txt") == expected
    expect run_command("", input: input) == expected
    expect run_command("-", input: input) == expected
  })
}

test "reads a file, or standard input" with scenarios {
  with_tool(() => {
    from_file = run_command("notes.txt")
    expect from_file.exit_code == 0 and from_file.stdout.starts_with("STANDS: conclusion c")
    expect run_command("", input: sound) == from_file
      and run_command("-", input: sound) == from_file
  })
}

test "a rejected conclusion, a flagged quotation or a problem exits with 1" with scenarios {
  with_tool(() => {
    expect run_command("", input: "conclusion c: C").exit_code == 1
    expect run_command("", input: sound + "oops").exit_code == 1
    flagged = sound + "  passage: It's \{not} safe\nquote q: It's ... safe\n  from: s"
    expect run_command("", input: flagged).exit_code == 1
    expect run_command("", input: "").exit_code == 0
  })
}

test "a drawn notebook gets the model's output and exit code" (seed: u32) with scenarios {
  with_tool(() => {
    var rng = random.new(seed)
    for round in 0..10 {
      model = Model { all: sketches.draw(edit rng, with_groups: round >= 5) }
      expect run_command("", input: sketches.written(model.all))
        == CommandResult { exit_code: model.exit_code(), stdout: model.report() }
    }
  })
}

test "a notebook that can't be read, or a wrong option, exits with 2" with scenarios {
  with_tool(() => {
    expect run_command("x")
      == CommandResult { exit_code: 2, stderr: "claimcheck: \"x\": no such file or folder\n" }
    expect run_command("--oops").exit_code == 2
  })
}

test "a reader that goes away ends the tool with 141" with scenarios {
  with_tool(() => {
    process = start_command("notes.txt")
    process.close_output()
    expect process.wait_for_exit(1m) == 141
  })
}

test "a half commented out field gives no support, and is reported" with scenarios {
  input = """
    source trial: Trial
      firsthand
    source blog: Blog
      cites: blog
    source memo: Memo
    conclusion c: It works.
      rests on: blog
      # rests on: memo,
        | trial

    """
  stdout = """
    REJECTED: conclusion c (line 6): It works.
      It's malformed. See the problems below.

    PROBLEM: line 9: conclusion c is malformed: this line continues a field that's commented out

    Conclusions: 0 standing, 1 rejected
    Quotations: 0 faithful, 0 flagged, 0 unchecked
    Problems: 1

    """
  expect_report(input, stdout, exit_code: 1)
}

test "a quotation of a half commented out passage isn't faithful" with scenarios {
  input = """
    source trial: Trial
      firsthand
      passage: The drug is \{not} safe.
      # passage: An early draft said this.
        | The drug is safe for all.
    quote q: The drug is safe for all
      from: trial
    conclusion c: It is safe.
      rests on: q

    """
  stdout = """
    REJECTED: conclusion c (line 8): It is safe.
      It reaches no firsthand evidence.
      Trace:
        rests on quote q (line 6) [unchecked]: The drug is safe for all
          is from source trial (line 1) [malformed]: Trial

    PROBLEM: line 5: source trial is malformed: this line continues a field that's commented out

    Conclusions: 0 standing, 1 rejected
    Quotations: 0 faithful, 0 flagged, 1 unchecked
    Problems: 1

    """
  expect_report(input, stdout, exit_code: 1)
}

test "each half commented out field is reported once, beside other mistakes" with scenarios {
  input = """
    source trial: Trial
      firsthand
    source blog: Blog
      ##CITES: memo,

        # ask the library
        | trial,
        | nowhere
      cites: lost
      # passage:
        | It \{never} failed.
    conclusion c: It works.
      rests on: blog

    """
  stdout = """
    REJECTED: conclusion c (line 12): It works.
      It reaches no firsthand evidence.
      Trace:
        rests on source blog (line 3) [malformed]: Blog

    PROBLEM: line 7: source blog is malformed: this line continues a field that's commented out
    PROBLEM: line 9: source blog has an unknown reference: no entry is named lost
    PROBLEM: line 11: source blog is malformed: this line continues a field that's commented out

    Conclusions: 0 standing, 1 rejected
    Quotations: 0 faithful, 0 flagged, 0 unchecked
    Problems: 3

    """
  expect_report(input, stdout, exit_code: 1)
}

test "a wholly commented out field, or a comment within a field, is no problem" with scenarios {
  input = """
    source trial: Trial
      firsthand
      passage: The drug works
        # passage goes on at page 4
        | \{only in mice}.
    source memo: Memo
    quote q: The drug works only in mice
      from: trial
    conclusion c: It works in mice.
      # rests on: old,
        # | older
      rests on: memo,
        # | blog,
        | q

    """
  stdout = """
    STANDS: conclusion c (line 9): It works in mice.
      It reaches firsthand evidence: c -> q -> trial
      Trace:
        rests on source memo (line 6) [dead end]: Memo
        rests on quote q (line 7) [faithful]: The drug works only in mice
          is from source trial (line 1) [firsthand]: Trial

    Conclusions: 1 standing, 0 rejected
    Quotations: 1 faithful, 0 flagged, 0 unchecked
    Problems: 0

    """
  expect_report(input, stdout, exit_code: 0)
}

test "two notebooks that each begin with a byte order mark can be joined" with scenarios {
  input = "\u{feff}conclusion c: It works.\n  rests on: s\n\u{feff}source s: Trial\n  firsthand\n"
  stdout = """
    STANDS: conclusion c (line 1): It works.
      It reaches firsthand evidence: c -> s
      Trace:
        rests on source s (line 3) [firsthand]: Trial

    Conclusions: 1 standing, 0 rejected
    Quotations: 0 faithful, 0 flagged, 0 unchecked
    Problems: 0

    """
  expect_report(input, stdout, exit_code: 0)
}

test "a byte order mark may begin a blank line, a comment or a field" with scenarios {
  input = "\u{feff}# Findings\r\nconclusion c: It works.\r\n  rests on: s\r\n\u{feff}\r\n"
    + "\u{feff}# Sources\r\nsource s: Trial\r\n\u{feff}  firsthand\r\n"
  stdout = """
    STANDS: conclusion c (line 2): It works.
      It reaches firsthand evidence: c -> s
      Trace:
        rests on source s (line 6) [firsthand]: Trial

    Conclusions: 1 standing, 0 rejected
    Quotations: 0 faithful, 0 flagged, 0 unchecked
    Problems: 0

    """
  expect_report(input, stdout, exit_code: 0)
}

test "a conclusion is rejected if one member of its group only goes around in a circle"
    with scenarios {
  input = """
    source trial: Ruiz (2021)
      firsthand
    source leaflet: Maker's leaflet
      cites: review
    source review: Narrative review
      cites: leaflet
    claim works: It works.
      rests on: trial
    claim safe: It is safe.
      rests on: review
    claim cheap: It is cheap.
    conclusion adopt: Adopt the drug.
      rests on: works + safe + cheap

    """
  stdout = """
    REJECTED: conclusion adopt (line 12): Adopt the drug.
      It needs a premise that lacks evidence: adopt -> safe
      Way in: adopt -> safe -> review
      Loop: review -> leaflet -> review
      Trace:
        rests on works + safe + cheap [lacks safe, cheap]
          needs claim works (line 7): It works.
            rests on source trial (line 1) [firsthand]: Ruiz (2021)
          needs claim safe (line 9): It is safe.
            rests on source review (line 5): Narrative review
              cites source leaflet (line 3): Maker's leaflet
                cites source review (line 5) [loops back]: Narrative review
          needs claim cheap (line 11) [dead end]: It is cheap.

    Conclusions: 0 standing, 1 rejected
    Quotations: 0 faithful, 0 flagged, 0 unchecked
    Problems: 0

    """
  expect_report(input, stdout, exit_code: 1)
}

test "an argument gives each member of its groups a chain, and leads on from an entry once"
    with scenarios {
  input = """
    source trial: Trial
      firsthand
    source audit: Audit
      firsthand
    source review: Review
      cites: trial
    claim works: It works.
      rests on: review
    claim safe: It is safe.
      rests on: review
    claim worth: It is worth its price.
      rests on: works + audit
    conclusion adopt: Adopt the drug.
      rests on: worth+safe + works
    conclusion fund: Fund it.
      rests on: adopt

    """
  stdout = """
    STANDS: conclusion adopt (line 13): Adopt the drug.
      It reaches firsthand evidence: adopt -> worth + safe + works
        worth -> works + audit
        works -> review -> trial
        safe -> review
      Trace:
        rests on worth + safe + works
          needs claim worth (line 11): It is worth its price.
            rests on works + audit
              needs claim works (line 7): It works.
                rests on source review (line 5): Review
                  cites source trial (line 1) [firsthand]: Trial
              needs source audit (line 3) [firsthand]: Audit
          needs claim safe (line 9): It is safe.
            rests on source review (line 5) [traced above]: Review
          needs claim works (line 7) [traced above]: It works.

    STANDS: conclusion fund (line 15): Fund it.
      It reaches firsthand evidence: fund -> adopt -> worth + safe + works
        worth -> works + audit
        works -> review -> trial
        safe -> review
      Trace:
        rests on conclusion adopt (line 13) [has its own trace]: Adopt the drug.

    Conclusions: 2 standing, 0 rejected
    Quotations: 0 faithful, 0 flagged, 0 unchecked
    Problems: 0

    """
  expect_report(input, stdout, exit_code: 0)
}

test "a group can't give evidence to one of its own members" with scenarios {
  input = """
    source trial: Trial
      firsthand
    claim a: The marker tracks the disease.
      rests on: trial + b
    claim b: The assay is valid.
      rests on: a
    conclusion c: Use the marker.
      rests on: a
    conclusion d: Study the marker.
      rests on: a + trial, trial

    """
  stdout = """
    REJECTED: conclusion c (line 7): Use the marker.
      It needs a premise that lacks evidence: c -> a -> b
      Way in: c -> a
      Loop: a -> b -> a
      Trace:
        rests on claim a (line 3): The marker tracks the disease.
          rests on trial + b [lacks b]
            needs source trial (line 1) [firsthand]: Trial
            needs claim b (line 5): The assay is valid.
              rests on claim a (line 3) [loops back]: The marker tracks the disease.

    STANDS: conclusion d (line 9): Study the marker.
      It reaches firsthand evidence: d -> trial
      Trace:
        rests on a + trial [lacks a]
          needs claim a (line 3) [traced above]: The marker tracks the disease.
          needs source trial (line 1) [firsthand]: Trial
        rests on source trial (line 1) [firsthand]: Trial

    Conclusions: 1 standing, 1 rejected
    Quotations: 0 faithful, 0 flagged, 0 unchecked
    Problems: 0

    """
  expect_report(input, stdout, exit_code: 1)
}

test "a flagged member earns a warning, unless there's an argument without it" with scenarios {
  input = """
    source trial: Trial
      firsthand
      passage: The drug works \{only in mice}.
    source audit: Audit
      firsthand
    quote q: The drug works
      from: trial
    claim cheap: It is cheap.
      rests on: audit
    claim worth: It is worth its price.
      rests on: cheap
    conclusion c: Adopt the drug.
      rests on: q + cheap
    conclusion d: Stock the drug.
      rests on: q + audit, worth + trial

    """
  stdout = """
    STANDS: conclusion c (line 12): Adopt the drug.
      It reaches firsthand evidence: c -> q + cheap
        q -> trial
        cheap -> audit
      Warning: every way to its evidence goes through a flagged quotation.
      Trace:
        rests on q + cheap
          needs quote q (line 6) [flagged]: The drug works
            is from source trial (line 1) [firsthand]: Trial
          needs claim cheap (line 8): It is cheap.
            rests on source audit (line 4) [firsthand]: Audit

    STANDS: conclusion d (line 14): Stock the drug.
      It reaches firsthand evidence: d -> worth + trial
        worth -> cheap -> audit
      Trace:
        rests on q + audit
          needs quote q (line 6) [flagged] [traced above]: The drug works
          needs source audit (line 4) [firsthand]: Audit
        rests on worth + trial
          needs claim worth (line 10): It is worth its price.
            rests on claim cheap (line 8) [traced above]: It is cheap.
          needs source trial (line 1) [firsthand]: Trial

    FLAGGED: quote q (line 6): The drug works
      It drops a qualifier from the passage of trial.
        Statement: "The drug works only in mice"
          Dropped qualifier: "only in mice"
          Missing words: "only in mice"

    Conclusions: 2 standing, 0 rejected
    Quotations: 0 faithful, 1 flagged, 0 unchecked
    Problems: 0

    """
  expect_report(input, stdout, exit_code: 1)
}

test "an unknown or malformed member spoils its own group, and a loop with evidence isn't blamed"
    with scenarios {
  input = """
    source trial: Trial
      firsthand
    source blog: Blog
      cites: blog, trial
    source memo: Memo
      firsthand
      # cites: blog,
        | trial
    conclusion c: It works.
      rests on: blog + lost + memo
    conclusion d: It may work.
      rests on: trial + lost, blog

    """
  stdout = """
    REJECTED: conclusion c (line 9): It works.
      It needs a premise that lacks evidence: c -> lost
      Trace:
        rests on blog + lost + memo [lacks lost, memo]
          needs source blog (line 3): Blog
            cites source blog (line 3) [loops back]: Blog
            cites source trial (line 1) [firsthand]: Trial
          needs lost [bad reference at line 10]
          needs source memo (line 5) [malformed]: Memo

    STANDS: conclusion d (line 11): It may work.
      It reaches firsthand evidence: d -> blog -> trial
      Trace:
        rests on trial + lost [lacks lost]
          needs source trial (line 1) [firsthand]: Trial
          needs lost [bad reference at line 12]
        rests on source blog (line 3) [traced above]: Blog

    PROBLEM: line 8: source memo is malformed: this line continues a field that's commented out
    PROBLEM: line 10: conclusion c has an unknown reference: no entry is named lost
    PROBLEM: line 12: conclusion d has an unknown reference: no entry is named lost

    Conclusions: 1 standing, 1 rejected
    Quotations: 0 faithful, 0 flagged, 0 unchecked
    Problems: 3

    """
  expect_report(input, stdout, exit_code: 1)
}

test "a group crosses line ends, and the alternative with the shortest longest chain is used"
    with scenarios {
  input = """
    source x: X
      firsthand
    source y: Y
      firsthand
    claim near: Near.
      rests on: x
    claim far: Far.
      rests on: near
    conclusion c: C.
      rests on: x + far, y +
        # checked twice
        | near
        | + x
        | near + y
    conclusion d: D.
      rests on: far
      rests on: x + y

    """
  stdout = """
    STANDS: conclusion c (line 9): C.
      It reaches firsthand evidence: c -> y + near + x
        near -> x
      Trace:
        rests on x + far
          needs source x (line 1) [firsthand]: X
          needs claim far (line 7): Far.
            rests on claim near (line 5): Near.
              rests on source x (line 1) [firsthand]: X
        rests on y + near + x
          needs source y (line 3) [firsthand]: Y
          needs claim near (line 5) [traced above]: Near.
          needs source x (line 1) [firsthand]: X
        rests on near + y
          needs claim near (line 5) [traced above]: Near.
          needs source y (line 3) [firsthand]: Y

    STANDS: conclusion d (line 15): D.
      It reaches firsthand evidence: d -> x + y
      Trace:
        rests on claim far (line 7) [traced above]: Far.
        rests on x + y
          needs source x (line 1) [firsthand]: X
          needs source y (line 3) [firsthand]: Y

    Conclusions: 2 standing, 0 rejected
    Quotations: 0 faithful, 0 flagged, 0 unchecked
    Problems: 0

    """
  expect_report(input, stdout, exit_code: 0)
}

test "a plus needs a name on each side, and a source can't cite a group" with scenarios {
  input = """
    source x: X
      firsthand
    source y: Y
      cites: x + x
    conclusion a: A.
      rests on: x +
        # | y
      rests on: x
    conclusion b: B.
      rests on: x,
        | + y
    conclusion c: C.
      rests on: x + + y, lost

    """
  stdout = """
    REJECTED: conclusion a (line 5): A.
      It's malformed. See the problems below.

    REJECTED: conclusion b (line 9): B.
      It's malformed. See the problems below.

    REJECTED: conclusion c (line 12): C.
      It's malformed. See the problems below.

    PROBLEM: line 4: source y is malformed: "x + x" isn't a name, which has only letters, digits, "-", "_" and "."
    PROBLEM: line 6: conclusion a is malformed: a "+" needs a name on each side
    PROBLEM: line 11: conclusion b is malformed: a "+" needs a name on each side
    PROBLEM: line 13: conclusion c is malformed: a "+" needs a name on each side
    PROBLEM: line 13: conclusion c has an unknown reference: no entry is named lost

    Conclusions: 0 standing, 3 rejected
    Quotations: 0 faithful, 0 flagged, 0 unchecked
    Problems: 5

    """
  expect_report(input, stdout, exit_code: 1)
}

test "a change of case is faithful" with scenarios {
  input = """
    source trial: Ruiz (2021)
      firsthand
      passage: In our trial, the drug was \{never} toxic.
    quote mild: [T]he drug was never toxic.
      from: trial
    quote short: [N]ever toxic
      from: trial
    conclusion safe: The drug is safe.
      rests on: mild

    """
  stdout = """
    STANDS: conclusion safe (line 8): The drug is safe.
      It reaches firsthand evidence: safe -> mild -> trial
      Trace:
        rests on quote mild (line 4) [faithful]: [T]he drug was never toxic.
          is from source trial (line 1) [firsthand]: Ruiz (2021)

    Conclusions: 1 standing, 0 rejected
    Quotations: 2 faithful, 0 flagged, 0 unchecked
    Problems: 0

    """
  expect_report(input, stdout, exit_code: 0)
}

test "an insertion may replace words of the passage" with scenarios {
  input = """
    source trial: Ruiz (2021)
      firsthand
      passage: It shrank tumors \{only in mice}. We found that the new compound was \{never} toxic.
    quote shrank: [The drug] shrank tumors only in mice.
      from: trial
    quote mild: We found that [Zenol] was never toxic.
      from: trial

    """
  stdout = """
    Conclusions: 0 standing, 0 rejected
    Quotations: 2 faithful, 0 flagged, 0 unchecked
    Problems: 0

    """
  expect_report(input, stdout, exit_code: 0)
}

test "an insertion may replace nothing, touch a word or cross a line" with scenarios {
  input = """
    source trial: Ruiz (2021)
      firsthand
      passage: Doctors give it to childern \{only at night}.
    quote typo: Doctors give it to childern [sic] only at night.
      from: trial
    quote stress: Doctors give it to childern only at night [emphasis
      | added].
      from: trial
    quote tense: [The ward] give[s] it to [...] only at night.
      from: trial

    """
  stdout = """
    Conclusions: 0 standing, 0 rejected
    Quotations: 3 faithful, 0 flagged, 0 unchecked
    Problems: 0

    """
  expect_report(input, stdout, exit_code: 0)
}

test "a flag shows a quotation's brackets, and the words that they replace" with scenarios {
  input = """
    source trial: Ruiz (2021)
      firsthand
      passage: It was \{not} safe for children.
    quote kids: [The drug] was ... safe for children [sic].
      from: trial
    conclusion give: Give it to children.
      rests on: kids

    """
  stdout = """
    STANDS: conclusion give (line 6): Give it to children.
      It reaches firsthand evidence: give -> kids -> trial
      Warning: every way to its evidence goes through a flagged quotation.
      Trace:
        rests on quote kids (line 4) [flagged]: [The drug] was ... safe for children [sic].
          is from source trial (line 1) [firsthand]: Ruiz (2021)

    FLAGGED: quote kids (line 4): [The drug] was ... safe for children [sic].
      It drops a qualifier from the passage of trial.
        Statement: "It was not safe for children"
          Dropped qualifier: "not"
          Missing words: "It", "not"

    Conclusions: 1 standing, 0 rejected
    Quotations: 0 faithful, 1 flagged, 0 unchecked
    Problems: 0

    """
  expect_report(input, stdout, exit_code: 1)
}

test "a quotation with brackets that still doesn't fit is malformed" with scenarios {
  input = """
    source trial: Ruiz (2021)
      firsthand
      passage: The compound shrank tumors in mice.
    quote wrong: [The drug] cured tumors in mice.
      from: trial
    quote letter: [S]he compound shrank tumors.
      from: trial
    quote order: tumors [it] shrank
      from: trial
    quote own: [The drug works.]
      from: trial
    quote open: [The drug shrank tumors in mice.
      from: trial

    """
  stdout = """
    PROBLEM: line 4: quote wrong is malformed: the passage of source trial doesn't have these words in this order
    PROBLEM: line 6: quote letter is malformed: the passage of source trial doesn't have these words in this order
    PROBLEM: line 8: quote order is malformed: the passage of source trial doesn't have these words in this order
    PROBLEM: line 10: quote own is malformed: the passage of source trial doesn't have these words in this order
    PROBLEM: line 12: quote open is malformed: the passage of source trial doesn't have these words in this order

    Conclusions: 0 standing, 0 rejected
    Quotations: 0 faithful, 0 flagged, 0 unchecked
    Problems: 5

    """
  expect_report(input, stdout, exit_code: 1)
}

test "a passage's own brackets can be quoted, and with no passage nothing is checked"
    with scenarios {
  input = """
    source trial: Ruiz (2021)
      firsthand
      passage: Uptake of [3H]thymidine fell [12], and tumors shrank [\{only in mice}].
    quote exact: Uptake of [3H]thymidine fell [12], and tumors shrank [only in mice].
      from: trial
    quote part: [tumors shrank only in mice]
      from: trial
    source talk: A lecture
      firsthand
    quote heard: [T]he drug [sic] works.
      from: talk

    """
  stdout = """
    Conclusions: 0 standing, 0 rejected
    Quotations: 2 faithful, 0 flagged, 1 unchecked
    Problems: 0

    """
  expect_report(input, stdout, exit_code: 0)
}

test "a decimal point or a percent sign of any script can't be lost" with scenarios {
  input = """
    source trial: A paper
      passage: In all, 0·5% of patients died.
    quote tenfold: 5% of patients died
      from: trial
    quote typed: 0.5% of patients died
      from: trial
    source tokyo: A paper
      passage: 死亡率は０．５％だった。
    quote cut: 死亡率は…５％だった
      from: tokyo
    quote bare: 死亡率は０．５だった
      from: tokyo
    quote narrow: 死亡率は０.５%だった
      from: tokyo
    source cairo: A paper
      passage: توفي ٠٫٥ من المرضى
    quote five: ٥ من المرضى
      from: cairo

    """
  stdout = """
    PROBLEM: line 3: quote tenfold is malformed: the passage of source trial doesn't have these words in this order
    PROBLEM: line 9: quote cut is malformed: the passage of source tokyo doesn't have these words in this order
    PROBLEM: line 11: quote bare is malformed: the passage of source tokyo doesn't have these words in this order
    PROBLEM: line 17: quote five is malformed: the passage of source cairo doesn't have these words in this order

    Conclusions: 0 standing, 0 rejected
    Quotations: 2 faithful, 0 flagged, 0 unchecked
    Problems: 4

    """
  expect_report(input, stdout, exit_code: 1)
}

test "a sign before a currency symbol can't be lost, and an ellipsis adds no decimal point"
    with scenarios {
  input = """
    source books: A paper
      passage: Profit was -$5 million.
    quote gain: Profit was $5 million
      from: books
    quote late: 5 million
      from: books
    quote loss: Profit was −$5 million
      from: books
    source shop: A paper
      passage: It cost $5-$10 a day.
    quote most: $10 a day
      from: shop
    source trial: A paper
      passage: It cured \{only} 5 mice.
    quote cured: It cured . . .5 mice
      from: trial

    """
  stdout = """
    FLAGGED: quote cured (line 15): It cured . . .5 mice
      It drops a qualifier from the passage of trial.
        Statement: "It cured only 5 mice"
          Dropped qualifier: "only"
          Missing words: "only"

    PROBLEM: line 3: quote gain is malformed: the passage of source books doesn't have these words in this order
    PROBLEM: line 5: quote late is malformed: the passage of source books doesn't have these words in this order

    Conclusions: 0 standing, 0 rejected
    Quotations: 2 faithful, 1 flagged, 0 unchecked
    Problems: 2

    """
  expect_report(input, stdout, exit_code: 1)
}

test "a commented-out heading ends the entry above, even if it's indented" with scenarios {
  input = """
    source blog: Wellness Daily
     # source trial: Ruiz (2021)
      firsthand
    conclusion cure: It cures.
      rests on: blog
    source lab: Lab book
      # source: page 4
      # quote this one: later
      firsthand
    conclusion safe: It is safe.
      rests on: lab
    conclusion cheap: It is cheap.
      rests on: blog
      ## CLAIM  old : It was cheap.
      rests on: lab

    """
  stdout = """
    REJECTED: conclusion cure (line 4): It cures.
      It reaches no firsthand evidence.
      Trace:
        rests on source blog (line 1) [dead end]: Wellness Daily

    STANDS: conclusion safe (line 10): It is safe.
      It reaches firsthand evidence: safe -> lab
      Trace:
        rests on source lab (line 6) [firsthand]: Lab book

    REJECTED: conclusion cheap (line 12): It is cheap.
      It reaches no firsthand evidence.
      Trace:
        rests on source blog (line 1) [dead end]: Wellness Daily

    PROBLEM: line 3: this line isn't part of any entry (a comment at the margin, or a commented-out heading, ends the one above)
    PROBLEM: line 15: this line isn't part of any entry (a comment at the margin, or a commented-out heading, ends the one above)

    Conclusions: 1 standing, 2 rejected
    Quotations: 0 faithful, 0 flagged, 0 unchecked
    Problems: 2

    """
  expect_report(input, stdout, exit_code: 1)
}

test "a word that begins with a dot hides no flag" with scenarios {
  input = """
    source audit: A paper
      passage: There is \{no} evidence that .NET is insecure. We still use it.
    quote weak: .NET is insecure
      from: audit
    quote used: We still use it.
      from: audit
    source alert: A paper
      passage: The bug is exploitable in .NET \{only with physical access}.
    quote open: The bug is exploitable
      from: alert

    """
  stdout = """
    FLAGGED: quote weak (line 3): .NET is insecure
      It drops a qualifier from the passage of audit.
        Statement: "There is no evidence that .NET is insecure"
          Dropped qualifier: "no"
          Missing words: "There is no evidence that"

    FLAGGED: quote open (line 9): The bug is exploitable
      It drops a qualifier from the passage of alert.
        Statement: "The bug is exploitable in .NET only with physical access"
          Dropped qualifier: "only with physical access"
          Missing words: "in .NET only with physical access"

    Conclusions: 0 standing, 0 rejected
    Quotations: 1 faithful, 2 flagged, 0 unchecked
    Problems: 0

    """
  expect_report(input, stdout, exit_code: 1)
}

test "a quoted title hides no flag, whatever comes after it" with scenarios {
  input = """
    source s1: A paper
      passage: There is \{no} evidence that "Got Milk?" — America's campaign — raised sales.
    quote q1: sales
      from: s1
    source s2: A paper
      passage: There is \{no} evidence that "Got Milk?" (Goodby 1993) TV ads raised sales.
    quote q2: sales
      from: s2
    source s3: A paper
      passage: There is \{no} evidence that "Stop! Think!"—the campaign— raised sales.
    quote q3: sales
      from: s3
    source s4: A paper
      passage: There is \{no} evidence that "... stop! Think" raised sales.
    quote q4: sales
      from: s4

    """
  stdout = """
    FLAGGED: quote q1 (line 3): sales
      It drops a qualifier from the passage of s1.
        Statement: "There is no evidence that "Got Milk?" — America's campaign — raised sales"
          Dropped qualifier: "no"
          Missing words: "There is no evidence that "Got Milk?" — America's campaign — raised"

    FLAGGED: quote q2 (line 7): sales
      It drops a qualifier from the passage of s2.
        Statement: "There is no evidence that "Got Milk?" (Goodby 1993) TV ads raised sales"
          Dropped qualifier: "no"
          Missing words: "There is no evidence that "Got Milk?" (Goodby 1993) TV ads raised"

    FLAGGED: quote q3 (line 11): sales
      It drops a qualifier from the passage of s3.
        Statement: "There is no evidence that "Stop! Think!"—the campaign— raised sales"
          Dropped qualifier: "no"
          Missing words: "There is no evidence that "Stop! Think!"—the campaign— raised"

    FLAGGED: quote q4 (line 15): sales
      It drops a qualifier from the passage of s4.
        Statement: "There is no evidence that "... stop! Think" raised sales"
          Dropped qualifier: "no"
          Missing words: "There is no evidence that "... stop! Think" raised"

    Conclusions: 0 standing, 0 rejected
    Quotations: 0 faithful, 4 flagged, 0 unchecked
    Problems: 0

    """
  expect_report(input, stdout, exit_code: 1)
}

test "a title in the quotation marks of another language hides no flag" with scenarios {
  input = """
    source s1: A paper
      passage: There is \{no} evidence that »Achtung! Baby« raised sales.
    quote q1: sales
      from: s1
    source s2: A paper
      passage: There is \{no} evidence that „Achtung! Baby” raised sales.
    quote q2: sales
      from: s2
    source novel: A paper
      passage: \{没有}证据表明《谁杀了他？》是抄袭的。
    quote copied: 抄袭的
      from: novel
    source diary: A paper
      passage: Er las »Faust« gern. Das Mittel war \{nie} giftig. Sie las »Werther« gern.
    quote read: Sie las »Werther« gern.
      from: diary

    """
  stdout = """
    FLAGGED: quote q1 (line 3): sales
      It drops a qualifier from the passage of s1.
        Statement: "There is no evidence that »Achtung! Baby« raised sales"
          Dropped qualifier: "no"
          Missing words: "There is no evidence that »Achtung! Baby« raised"

    FLAGGED: quote q2 (line 7): sales
      It drops a qualifier from the passage of s2.
        Statement: "There is no evidence that „Achtung! Baby” raised sales"
          Dropped qualifier: "no"
          Missing words: "There is no evidence that „Achtung! Baby” raised"

    FLAGGED: quote copied (line 11): 抄袭的
      It drops a qualifier from the passage of novel.
        Statement: "没有证据表明《谁杀了他？》是抄袭的"
          Dropped qualifier: "没有"
          Missing words: "没有证据表明《谁杀了他？》是"

    Conclusions: 0 standing, 0 rejected
    Quotations: 1 faithful, 3 flagged, 0 unchecked
    Problems: 0

    """
  expect_report(input, stdout, exit_code: 1)
}

test "a typed hyphen matches a minus sign after a word, and neither can be lost" with scenarios {
  input = """
    source mice: A paper
      passage: Tumors shrank \{only in p53−/− mice}. The dose−response curve was flat.
    quote null: Tumors shrank only in p53-/- mice
      from: mice
    quote curve: The dose-response curve was flat
      from: mice
    source printed: A paper
      passage: HER2− tumors \{never} shrank.
    quote exact: HER2- tumors never shrank
      from: printed
    quote cut: HER2- tumors ... shrank
      from: printed
    quote lost: HER2 tumors never shrank
      from: printed
    source typed: A paper
      passage: HER2- tumors grew.
    quote minus: HER2− tumors grew
      from: typed
    quote bare: HER2 tumors grew
      from: typed
    source press: A paper
      passage: The anti-aspirin campaign failed.
    quote ads: The anti-[drug] campaign failed
      from: press

    """
  stdout = """
    FLAGGED: quote cut (line 11): HER2- tumors ... shrank
      It drops a qualifier from the passage of printed.
        Statement: "HER2− tumors never shrank"
          Dropped qualifier: "never"
          Missing words: "never"

    PROBLEM: line 13: quote lost is malformed: the passage of source printed doesn't have these words in this order
    PROBLEM: line 19: quote bare is malformed: the passage of source typed doesn't have these words in this order

    Conclusions: 0 standing, 0 rejected
    Quotations: 5 faithful, 1 flagged, 0 unchecked
    Problems: 2

    """
  expect_report(input, stdout, exit_code: 1)
}
