// A number's sign and decimals, which a quotation can't lose or add.
import server/scenarios
import ../main { expect_report }

test "a decimal point or a percent sign of any script can't be lost" with scenarios {
  input = """
    source trial: A paper
      passage: In all, 0·5% of patients died.
    quote tenfold: 5% of patients died
      from: trial
    quote typed: 0.5% of patients died
      from: trial
    source tokyo: A paper
      passage: 死亡率は０．５％だった。
    quote cut: 死亡率は…５％だった
      from: tokyo
    quote bare: 死亡率は０．５だった
      from: tokyo
    quote narrow: 死亡率は０.５%だった
      from: tokyo
    source cairo: A paper
      passage: توفي ٠٫٥ من المرضى
    quote five: ٥ من المرضى
      from: cairo

    """
  stdout = """
    PROBLEM: line 3: quote tenfold is malformed: the passage of source trial doesn't have these words in this order
    PROBLEM: line 9: quote cut is malformed: the passage of source tokyo doesn't have these words in this order
    PROBLEM: line 11: quote bare is malformed: the passage of source tokyo doesn't have these words in this order
    PROBLEM: line 17: quote five is malformed: the passage of source cairo doesn't have these words in this order

    Conclusions: 0 standing, 0 rejected
    Quotations: 2 faithful, 0 flagged, 0 unchecked
    Problems: 4

    """
  expect_report(input, stdout, exit_code: 1)
}

test "a sign before a currency symbol can't be lost, and an ellipsis adds no decimal point"
    with scenarios {
  input = """
    source books: A paper
      passage: Profit was -$5 million.
    quote gain: Profit was $5 million
      from: books
    quote late: 5 million
      from: books
    quote loss: Profit was −$5 million
      from: books
    source shop: A paper
      passage: It cost $5-$10 a day.
    quote most: $10 a day
      from: shop
    source trial: A paper
      passage: It cured \{only} 5 mice.
    quote cured: It cured . . .5 mice
      from: trial

    """
  stdout = """
    FLAGGED: quote cured (line 15): It cured . . .5 mice
      It drops a qualifier from the passage of trial.
        Statement: "It cured only 5 mice"
          Dropped qualifier: "only"
          Missing words: "only"

    PROBLEM: line 3: quote gain is malformed: the passage of source books doesn't have these words in this order
    PROBLEM: line 5: quote late is malformed: the passage of source books doesn't have these words in this order

    Conclusions: 0 standing, 0 rejected
    Quotations: 2 faithful, 1 flagged, 0 unchecked
    Problems: 2

    """
  expect_report(input, stdout, exit_code: 1)
}
