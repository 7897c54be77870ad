// Premises that only count together.
import server/scenarios
import ../main { expect_report }

test "a conclusion is rejected if one member of its group only goes around in a circle"
    with scenarios {
  input = """
    source trial: Ruiz (2021)
      firsthand
    source leaflet: Maker's leaflet
      cites: review
    source review: Narrative review
      cites: leaflet
    claim works: It works.
      rests on: trial
    claim safe: It is safe.
      rests on: review
    claim cheap: It is cheap.
    conclusion adopt: Adopt the drug.
      rests on: works + safe + cheap

    """
  stdout = """
    REJECTED: conclusion adopt (line 12): Adopt the drug.
      It needs a premise that lacks evidence: adopt -> safe
      Way in: adopt -> safe -> review
      Loop: review -> leaflet -> review
      Trace:
        rests on works + safe + cheap [lacks safe, cheap]
          needs claim works (line 7): It works.
            rests on source trial (line 1) [firsthand]: Ruiz (2021)
          needs claim safe (line 9): It is safe.
            rests on source review (line 5): Narrative review
              cites source leaflet (line 3): Maker's leaflet
                cites source review (line 5) [loops back]: Narrative review
          needs claim cheap (line 11) [dead end]: It is cheap.

    Conclusions: 0 standing, 1 rejected
    Quotations: 0 faithful, 0 flagged, 0 unchecked
    Problems: 0

    """
  expect_report(input, stdout, exit_code: 1)
}

test "an argument gives each member of its groups a chain, and leads on from an entry once"
    with scenarios {
  input = """
    source trial: Trial
      firsthand
    source audit: Audit
      firsthand
    source review: Review
      cites: trial
    claim works: It works.
      rests on: review
    claim safe: It is safe.
      rests on: review
    claim worth: It is worth its price.
      rests on: works + audit
    conclusion adopt: Adopt the drug.
      rests on: worth+safe + works
    conclusion fund: Fund it.
      rests on: adopt

    """
  stdout = """
    STANDS: conclusion adopt (line 13): Adopt the drug.
      It reaches firsthand evidence: adopt -> worth + safe + works
        worth -> works + audit
        works -> review -> trial
        safe -> review
      Trace:
        rests on worth + safe + works
          needs claim worth (line 11): It is worth its price.
            rests on works + audit
              needs claim works (line 7): It works.
                rests on source review (line 5): Review
                  cites source trial (line 1) [firsthand]: Trial
              needs source audit (line 3) [firsthand]: Audit
          needs claim safe (line 9): It is safe.
            rests on source review (line 5) [traced above]: Review
          needs claim works (line 7) [traced above]: It works.

    STANDS: conclusion fund (line 15): Fund it.
      It reaches firsthand evidence: fund -> adopt -> worth + safe + works
        worth -> works + audit
        works -> review -> trial
        safe -> review
      Trace:
        rests on conclusion adopt (line 13) [has its own trace]: Adopt the drug.

    Conclusions: 2 standing, 0 rejected
    Quotations: 0 faithful, 0 flagged, 0 unchecked
    Problems: 0

    """
  expect_report(input, stdout, exit_code: 0)
}

test "a group can't give evidence to one of its own members" with scenarios {
  input = """
    source trial: Trial
      firsthand
    claim a: The marker tracks the disease.
      rests on: trial + b
    claim b: The assay is valid.
      rests on: a
    conclusion c: Use the marker.
      rests on: a
    conclusion d: Study the marker.
      rests on: a + trial, trial

    """
  stdout = """
    REJECTED: conclusion c (line 7): Use the marker.
      It needs a premise that lacks evidence: c -> a -> b
      Way in: c -> a
      Loop: a -> b -> a
      Trace:
        rests on claim a (line 3): The marker tracks the disease.
          rests on trial + b [lacks b]
            needs source trial (line 1) [firsthand]: Trial
            needs claim b (line 5): The assay is valid.
              rests on claim a (line 3) [loops back]: The marker tracks the disease.

    STANDS: conclusion d (line 9): Study the marker.
      It reaches firsthand evidence: d -> trial
      Trace:
        rests on a + trial [lacks a]
          needs claim a (line 3) [traced above]: The marker tracks the disease.
          needs source trial (line 1) [firsthand]: Trial
        rests on source trial (line 1) [firsthand]: Trial

    Conclusions: 1 standing, 1 rejected
    Quotations: 0 faithful, 0 flagged, 0 unchecked
    Problems: 0

    """
  expect_report(input, stdout, exit_code: 1)
}

test "a flagged member earns a warning, unless there's an argument without it" with scenarios {
  input = """
    source trial: Trial
      firsthand
      passage: The drug works \{only in mice}.
    source audit: Audit
      firsthand
    quote q: The drug works
      from: trial
    claim cheap: It is cheap.
      rests on: audit
    claim worth: It is worth its price.
      rests on: cheap
    conclusion c: Adopt the drug.
      rests on: q + cheap
    conclusion d: Stock the drug.
      rests on: q + audit, worth + trial

    """
  stdout = """
    STANDS: conclusion c (line 12): Adopt the drug.
      It reaches firsthand evidence: c -> q + cheap
        q -> trial
        cheap -> audit
      Warning: every way to its evidence goes through a flagged quotation.
      Trace:
        rests on q + cheap
          needs quote q (line 6) [flagged]: The drug works
            is from source trial (line 1) [firsthand]: Trial
          needs claim cheap (line 8): It is cheap.
            rests on source audit (line 4) [firsthand]: Audit

    STANDS: conclusion d (line 14): Stock the drug.
      It reaches firsthand evidence: d -> worth + trial
        worth -> cheap -> audit
      Trace:
        rests on q + audit
          needs quote q (line 6) [flagged] [traced above]: The drug works
          needs source audit (line 4) [firsthand]: Audit
        rests on worth + trial
          needs claim worth (line 10): It is worth its price.
            rests on claim cheap (line 8) [traced above]: It is cheap.
          needs source trial (line 1) [firsthand]: Trial

    FLAGGED: quote q (line 6): The drug works
      It drops a qualifier from the passage of trial.
        Statement: "The drug works only in mice"
          Dropped qualifier: "only in mice"
          Missing words: "only in mice"

    Conclusions: 2 standing, 0 rejected
    Quotations: 0 faithful, 1 flagged, 0 unchecked
    Problems: 0

    """
  expect_report(input, stdout, exit_code: 1)
}

test "an unknown or malformed member spoils its own group, and a loop with evidence isn't blamed"
    with scenarios {
  input = """
    source trial: Trial
      firsthand
    source blog: Blog
      cites: blog, trial
    source memo: Memo
      firsthand
      # cites: blog,
        | trial
    conclusion c: It works.
      rests on: blog + lost + memo
    conclusion d: It may work.
      rests on: trial + lost, blog

    """
  stdout = """
    REJECTED: conclusion c (line 9): It works.
      It needs a premise that lacks evidence: c -> lost
      Trace:
        rests on blog + lost + memo [lacks lost, memo]
          needs source blog (line 3): Blog
            cites source blog (line 3) [loops back]: Blog
            cites source trial (line 1) [firsthand]: Trial
          needs lost [bad reference at line 10]
          needs source memo (line 5) [malformed]: Memo

    STANDS: conclusion d (line 11): It may work.
      It reaches firsthand evidence: d -> blog -> trial
      Trace:
        rests on trial + lost [lacks lost]
          needs source trial (line 1) [firsthand]: Trial
          needs lost [bad reference at line 12]
        rests on source blog (line 3) [traced above]: Blog

    PROBLEM: line 8: source memo is malformed: this line continues a field that's commented out
    PROBLEM: line 10: conclusion c has an unknown reference: no entry is named lost
    PROBLEM: line 12: conclusion d has an unknown reference: no entry is named lost

    Conclusions: 1 standing, 1 rejected
    Quotations: 0 faithful, 0 flagged, 0 unchecked
    Problems: 3

    """
  expect_report(input, stdout, exit_code: 1)
}

test "a group crosses line ends, and the alternative with the shortest longest chain is used"
    with scenarios {
  input = """
    source x: X
      firsthand
    source y: Y
      firsthand
    claim near: Near.
      rests on: x
    claim far: Far.
      rests on: near
    conclusion c: C.
      rests on: x + far, y +
        # checked twice
        | near
        | + x
        | near + y
    conclusion d: D.
      rests on: far
      rests on: x + y

    """
  stdout = """
    STANDS: conclusion c (line 9): C.
      It reaches firsthand evidence: c -> y + near + x
        near -> x
      Trace:
        rests on x + far
          needs source x (line 1) [firsthand]: X
          needs claim far (line 7): Far.
            rests on claim near (line 5): Near.
              rests on source x (line 1) [firsthand]: X
        rests on y + near + x
          needs source y (line 3) [firsthand]: Y
          needs claim near (line 5) [traced above]: Near.
          needs source x (line 1) [firsthand]: X
        rests on near + y
          needs claim near (line 5) [traced above]: Near.
          needs source y (line 3) [firsthand]: Y

    STANDS: conclusion d (line 15): D.
      It reaches firsthand evidence: d -> x + y
      Trace:
        rests on claim far (line 7) [traced above]: Far.
        rests on x + y
          needs source x (line 1) [firsthand]: X
          needs source y (line 3) [firsthand]: Y

    Conclusions: 2 standing, 0 rejected
    Quotations: 0 faithful, 0 flagged, 0 unchecked
    Problems: 0

    """
  expect_report(input, stdout, exit_code: 0)
}

test "a plus needs a name on each side, and a source can't cite a group" with scenarios {
  input = """
    source x: X
      firsthand
    source y: Y
      cites: x + x
    conclusion a: A.
      rests on: x +
        # | y
      rests on: x
    conclusion b: B.
      rests on: x,
        | + y
    conclusion c: C.
      rests on: x + + y, lost

    """
  stdout = """
    REJECTED: conclusion a (line 5): A.
      It's malformed. See the problems below.

    REJECTED: conclusion b (line 9): B.
      It's malformed. See the problems below.

    REJECTED: conclusion c (line 12): C.
      It's malformed. See the problems below.

    PROBLEM: line 4: source y is malformed: "x + x" isn't a name, which has only letters, digits, "-", "_" and "."
    PROBLEM: line 6: conclusion a is malformed: a "+" needs a name on each side
    PROBLEM: line 11: conclusion b is malformed: a "+" needs a name on each side
    PROBLEM: line 13: conclusion c is malformed: a "+" needs a name on each side
    PROBLEM: line 13: conclusion c has an unknown reference: no entry is named lost

    Conclusions: 0 standing, 3 rejected
    Quotations: 0 faithful, 0 flagged, 0 unchecked
    Problems: 5

    """
  expect_report(input, stdout, exit_code: 1)
}
