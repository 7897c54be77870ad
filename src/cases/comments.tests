// Comments, and the fields and headings that they withdraw.
import server/scenarios
import ../main { expect_report }

test "a wholly commented out field, or a comment within a field, is no problem" with scenarios {
  input = """
    source trial: Trial
      firsthand
      passage: The drug works
        # passage goes on at page 4
        | \{only in mice}.
    source memo: Memo
    quote q: The drug works only in mice
      from: trial
    conclusion c: It works in mice.
      # rests on: old,
        # | older
      rests on: memo,
        # | blog,
        | q

    """
  stdout = """
    STANDS: conclusion c (line 9): It works in mice.
      It reaches firsthand evidence: c -> q -> trial
      Trace:
        rests on source memo (line 6) [dead end]: Memo
        rests on quote q (line 7) [faithful]: The drug works only in mice
          is from source trial (line 1) [firsthand]: Trial

    Conclusions: 1 standing, 0 rejected
    Quotations: 1 faithful, 0 flagged, 0 unchecked
    Problems: 0

    """
  expect_report(input, stdout, exit_code: 0)
}

test "a half commented out field gives no support, and is reported" with scenarios {
  input = """
    source trial: Trial
      firsthand
    source blog: Blog
      cites: blog
    source memo: Memo
    conclusion c: It works.
      rests on: blog
      # rests on: memo,
        | trial

    """
  stdout = """
    REJECTED: conclusion c (line 6): It works.
      It's malformed. See the problems below.

    PROBLEM: line 9: conclusion c is malformed: this line continues a field that's commented out

    Conclusions: 0 standing, 1 rejected
    Quotations: 0 faithful, 0 flagged, 0 unchecked
    Problems: 1

    """
  expect_report(input, stdout, exit_code: 1)
}

test "a quotation of a half commented out passage isn't faithful" with scenarios {
  input = """
    source trial: Trial
      firsthand
      passage: The drug is \{not} safe.
      # passage: An early draft said this.
        | The drug is safe for all.
    quote q: The drug is safe for all
      from: trial
    conclusion c: It is safe.
      rests on: q

    """
  stdout = """
    REJECTED: conclusion c (line 8): It is safe.
      It reaches no firsthand evidence.
      Trace:
        rests on quote q (line 6) [unchecked]: The drug is safe for all
          is from source trial (line 1) [malformed]: Trial

    PROBLEM: line 5: source trial is malformed: this line continues a field that's commented out

    Conclusions: 0 standing, 1 rejected
    Quotations: 0 faithful, 0 flagged, 1 unchecked
    Problems: 1

    """
  expect_report(input, stdout, exit_code: 1)
}

test "each half commented out field is reported once, beside other mistakes" with scenarios {
  input = """
    source trial: Trial
      firsthand
    source blog: Blog
      ##CITES: memo,

        # ask the library
        | trial,
        | nowhere
      cites: lost
      # passage:
        | It \{never} failed.
    conclusion c: It works.
      rests on: blog

    """
  stdout = """
    REJECTED: conclusion c (line 12): It works.
      It reaches no firsthand evidence.
      Trace:
        rests on source blog (line 3) [malformed]: Blog

    PROBLEM: line 7: source blog is malformed: this line continues a field that's commented out
    PROBLEM: line 9: source blog has an unknown reference: no entry is named lost
    PROBLEM: line 11: source blog is malformed: this line continues a field that's commented out

    Conclusions: 0 standing, 1 rejected
    Quotations: 0 faithful, 0 flagged, 0 unchecked
    Problems: 3

    """
  expect_report(input, stdout, exit_code: 1)
}

test "a commented-out heading ends the entry above, even if it's indented" with scenarios {
  input = """
    source blog: Wellness Daily
     # source trial: Ruiz (2021)
      firsthand
    conclusion cure: It cures.
      rests on: blog
    source lab: Lab book
      # source: page 4
      # quote this one: later
      firsthand
    conclusion safe: It is safe.
      rests on: lab
    conclusion cheap: It is cheap.
      rests on: blog
      ## CLAIM  old : It was cheap.
      rests on: lab

    """
  stdout = """
    REJECTED: conclusion cure (line 4): It cures.
      It reaches no firsthand evidence.
      Trace:
        rests on source blog (line 1) [dead end]: Wellness Daily

    STANDS: conclusion safe (line 10): It is safe.
      It reaches firsthand evidence: safe -> lab
      Trace:
        rests on source lab (line 6) [firsthand]: Lab book

    REJECTED: conclusion cheap (line 12): It is cheap.
      It reaches no firsthand evidence.
      Trace:
        rests on source blog (line 1) [dead end]: Wellness Daily

    PROBLEM: line 3: this line isn't part of any entry (a comment at the margin, or a commented-out heading, ends the one above)
    PROBLEM: line 15: this line isn't part of any entry (a comment at the margin, or a commented-out heading, ends the one above)

    Conclusions: 1 standing, 2 rejected
    Quotations: 0 faithful, 0 flagged, 0 unchecked
    Problems: 2

    """
  expect_report(input, stdout, exit_code: 1)
}

test "a comment that only resembles a heading or a field withdraws nothing" with scenarios {
  input = """
    source trial: Ruiz (2021)
      # source to check
      firsthand
    source memo: Memo
    conclusion c: It works.
      rests on: memo,
      # from: page 4
      # firsthand
      # claim x
      | trial
    conclusion d: It is safe.
      rests on: memo,
      # claim x:
      | trial

    """
  stdout = """
    STANDS: conclusion c (line 5): It works.
      It reaches firsthand evidence: c -> trial
      Trace:
        rests on source memo (line 4) [dead end]: Memo
        rests on source trial (line 1) [firsthand]: Ruiz (2021)

    REJECTED: conclusion d (line 11): It is safe.
      It reaches no firsthand evidence.
      Trace:
        rests on source memo (line 4) [dead end]: Memo

    PROBLEM: line 14: this line isn't part of any entry (a comment at the margin, or a commented-out heading, ends the one above)

    Conclusions: 1 standing, 1 rejected
    Quotations: 0 faithful, 0 flagged, 0 unchecked
    Problems: 1

    """
  expect_report(input, stdout, exit_code: 1)
}
