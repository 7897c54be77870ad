// Quotations that a writer has adapted with square brackets.
import server/scenarios
import ../main { expect_report }

test "a change of case is faithful" with scenarios {
  input = """
    source trial: Ruiz (2021)
      firsthand
      passage: In our trial, the drug was \{never} toxic.
    quote mild: [T]he drug was never toxic.
      from: trial
    quote short: [N]ever toxic
      from: trial
    conclusion safe: The drug is safe.
      rests on: mild

    """
  stdout = """
    STANDS: conclusion safe (line 8): The drug is safe.
      It reaches firsthand evidence: safe -> mild -> trial
      Trace:
        rests on quote mild (line 4) [faithful]: [T]he drug was never toxic.
          is from source trial (line 1) [firsthand]: Ruiz (2021)

    Conclusions: 1 standing, 0 rejected
    Quotations: 2 faithful, 0 flagged, 0 unchecked
    Problems: 0

    """
  expect_report(input, stdout, exit_code: 0)
}

test "an insertion may replace words of the passage" with scenarios {
  input = """
    source trial: Ruiz (2021)
      firsthand
      passage: It shrank tumors \{only in mice}. We found that the new compound was \{never} toxic.
    quote shrank: [The drug] shrank tumors only in mice.
      from: trial
    quote mild: We found that [Zenol] was never toxic.
      from: trial

    """
  stdout = """
    Conclusions: 0 standing, 0 rejected
    Quotations: 2 faithful, 0 flagged, 0 unchecked
    Problems: 0

    """
  expect_report(input, stdout, exit_code: 0)
}

test "an insertion may replace nothing, touch a word or cross a line" with scenarios {
  input = """
    source trial: Ruiz (2021)
      firsthand
      passage: Doctors give it to childern \{only at night}.
    quote typo: Doctors give it to childern [sic] only at night.
      from: trial
    quote stress: Doctors give it to childern only at night [emphasis
      | added].
      from: trial
    quote tense: [The ward] give[s] it to [...] only at night.
      from: trial

    """
  stdout = """
    Conclusions: 0 standing, 0 rejected
    Quotations: 3 faithful, 0 flagged, 0 unchecked
    Problems: 0

    """
  expect_report(input, stdout, exit_code: 0)
}

test "a flag shows a quotation's brackets, and the words that they replace" with scenarios {
  input = """
    source trial: Ruiz (2021)
      firsthand
      passage: It was \{not} safe for children.
    quote kids: [The drug] was ... safe for children [sic].
      from: trial
    conclusion give: Give it to children.
      rests on: kids

    """
  stdout = """
    STANDS: conclusion give (line 6): Give it to children.
      It reaches firsthand evidence: give -> kids -> trial
      Warning: every way to its evidence goes through a flagged quotation.
      Trace:
        rests on quote kids (line 4) [flagged]: [The drug] was ... safe for children [sic].
          is from source trial (line 1) [firsthand]: Ruiz (2021)

    FLAGGED: quote kids (line 4): [The drug] was ... safe for children [sic].
      It drops a qualifier from the passage of trial.
        Statement: "It was not safe for children"
          Dropped qualifier: "not"
          Missing words: "It", "not"

    Conclusions: 1 standing, 0 rejected
    Quotations: 0 faithful, 1 flagged, 0 unchecked
    Problems: 0

    """
  expect_report(input, stdout, exit_code: 1)
}

test "a quotation with brackets that still doesn't fit is malformed" with scenarios {
  input = """
    source trial: Ruiz (2021)
      firsthand
      passage: The compound shrank tumors in mice.
    quote wrong: [The drug] cured tumors in mice.
      from: trial
    quote letter: [S]he compound shrank tumors.
      from: trial
    quote order: tumors [it] shrank
      from: trial
    quote own: [The drug works.]
      from: trial
    quote open: [The drug shrank tumors in mice.
      from: trial

    """
  stdout = """
    PROBLEM: line 4: quote wrong is malformed: the passage of source trial doesn't have these words in this order
    PROBLEM: line 6: quote letter is malformed: the passage of source trial doesn't have these words in this order
    PROBLEM: line 8: quote order is malformed: the passage of source trial doesn't have these words in this order
    PROBLEM: line 10: quote own is malformed: the passage of source trial doesn't have these words in this order
    PROBLEM: line 12: quote open is malformed: the passage of source trial doesn't have these words in this order

    Conclusions: 0 standing, 0 rejected
    Quotations: 0 faithful, 0 flagged, 0 unchecked
    Problems: 5

    """
  expect_report(input, stdout, exit_code: 1)
}

test "a passage's own brackets can be quoted, and with no passage nothing is checked"
    with scenarios {
  input = """
    source trial: Ruiz (2021)
      firsthand
      passage: Uptake of [3H]thymidine fell [12], and tumors shrank [\{only in mice}].
    quote exact: Uptake of [3H]thymidine fell [12], and tumors shrank [only in mice].
      from: trial
    quote part: [tumors shrank only in mice]
      from: trial
    source talk: A lecture
      firsthand
    quote heard: [T]he drug [sic] works.
      from: talk

    """
  stdout = """
    Conclusions: 0 standing, 0 rejected
    Quotations: 2 faithful, 0 flagged, 1 unchecked
    Problems: 0

    """
  expect_report(input, stdout, exit_code: 0)
}
