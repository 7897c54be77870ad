// Loops, and the mistakes that keep an entry from giving support.
import server/scenarios
import ../main { expect_report }

test "a loop is rejected, unless it also reaches firsthand evidence" with scenarios {
  input = """
    source blog: Wellness Daily
      cites: wire
    source wire: Newswire item
      cites: blog
    source review: Narrative review
      cites: digest
    source digest: Digest
      cites: review, trial
    source trial: Ruiz (2021)
      firsthand
    conclusion cure: It cures.
      rests on: blog
    conclusion helps: It helps.
      rests on: review

    """
  stdout = """
    REJECTED: conclusion cure (line 11): It cures.
      Its support is circular, and reaches no firsthand evidence.
      Way in: cure -> blog
      Loop: blog -> wire -> blog
      Trace:
        rests on source blog (line 1): Wellness Daily
          cites source wire (line 3): Newswire item
            cites source blog (line 1) [loops back]: Wellness Daily

    STANDS: conclusion helps (line 13): It helps.
      It reaches firsthand evidence: helps -> review -> digest -> trial
      Trace:
        rests on source review (line 5): Narrative review
          cites source digest (line 7): Digest
            cites source review (line 5) [loops back]: Narrative review
            cites source trial (line 9) [firsthand]: Ruiz (2021)

    Conclusions: 1 standing, 1 rejected
    Quotations: 0 faithful, 0 flagged, 0 unchecked
    Problems: 0

    """
  expect_report(input, stdout, exit_code: 1)
}

test "a shared name, a wrong reference and a misquotation give no support" with scenarios {
  input = """
    source lee: Lee (2019)
      firsthand
    source LEE: Lee (2020)
    source blog: Blog
      cites: safe
    source trial: Ruiz (2021)
      firsthand
      passage: It is safe.
    quote wrong: It is cheap
      from: trial
    claim safe: It is safe.
    conclusion c: Adopt it.
      rests on: lee, blog, wrong

    """
  stdout = """
    REJECTED: conclusion c (line 12): Adopt it.
      It reaches no firsthand evidence.
      Trace:
        rests on source lee (line 1) [malformed]: Lee (2019)
        rests on source blog (line 4): Blog
          cites safe [bad reference at line 5]
        rests on quote wrong (line 9) [malformed]: It is cheap

    PROBLEM: line 1: source lee is malformed: its name is also used at line 3
    PROBLEM: line 3: source LEE is malformed: its name is also used at line 1
    PROBLEM: line 5: source blog has a wrong reference: safe is a claim, not a source
    PROBLEM: line 9: quote wrong is malformed: the passage of source trial doesn't have these words in this order

    Conclusions: 0 standing, 1 rejected
    Quotations: 0 faithful, 0 flagged, 0 unchecked
    Problems: 4

    """
  expect_report(input, stdout, exit_code: 1)
}
