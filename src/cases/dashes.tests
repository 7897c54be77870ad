// Hyphens, en dashes and minus signs that come after a word.
import server/scenarios
import ../main { expect_report }

test "a typed hyphen matches a minus sign after a word, and neither can be lost" with scenarios {
  input = """
    source mice: A paper
      passage: Tumors shrank \{only in p53−/− mice}. The dose−response curve was flat.
    quote null: Tumors shrank only in p53-/- mice
      from: mice
    quote curve: The dose-response curve was flat
      from: mice
    source printed: A paper
      passage: HER2− tumors \{never} shrank.
    quote exact: HER2- tumors never shrank
      from: printed
    quote cut: HER2- tumors ... shrank
      from: printed
    quote lost: HER2 tumors never shrank
      from: printed
    source typed: A paper
      passage: HER2- tumors grew.
    quote minus: HER2− tumors grew
      from: typed
    quote bare: HER2 tumors grew
      from: typed
    source press: A paper
      passage: The anti-aspirin campaign failed.
    quote ads: The anti-[drug] campaign failed
      from: press

    """
  stdout = """
    FLAGGED: quote cut (line 11): HER2- tumors ... shrank
      It drops a qualifier from the passage of printed.
        Statement: "HER2− tumors never shrank"
          Dropped qualifier: "never"
          Missing words: "never"

    PROBLEM: line 13: quote lost is malformed: the passage of source printed doesn't have these words in this order
    PROBLEM: line 19: quote bare is malformed: the passage of source typed doesn't have these words in this order

    Conclusions: 0 standing, 0 rejected
    Quotations: 5 faithful, 1 flagged, 0 unchecked
    Problems: 2

    """
  expect_report(input, stdout, exit_code: 1)
}
