// A number's sign and decimals, which a quotation can't lose or add.
import random { Rng }
import server/scenarios
import ../helpers { pick }
import ../main { expect_report }
import ../quotation { Finding, check_against }

test "a decimal point or a percent sign of any script can't be lost" with scenarios {
  input = """
    source trial: A paper
      passage: In all, 0·5% of patients died.
    quote tenfold: 5% of patients died
      from: trial
    quote typed: 0.5% of patients died
      from: trial
    source tokyo: A paper
      passage: 死亡率は０．５％だった。
    quote cut: 死亡率は…５％だった
      from: tokyo
    quote bare: 死亡率は０．５だった
      from: tokyo
    quote narrow: 死亡率は０.５%だった
      from: tokyo
    source cairo: A paper
      passage: توفي ٠٫٥ من المرضى
    quote five: ٥ من المرضى
      from: cairo

    """
  stdout = """
    PROBLEM: line 3: quote tenfold is malformed: the passage of source trial doesn't have these words in this order
    PROBLEM: line 9: quote cut is malformed: the passage of source tokyo doesn't have these words in this order
    PROBLEM: line 11: quote bare is malformed: the passage of source tokyo doesn't have these words in this order
    PROBLEM: line 17: quote five is malformed: the passage of source cairo doesn't have these words in this order

    Conclusions: 0 standing, 0 rejected
    Quotations: 2 faithful, 0 flagged, 0 unchecked
    Problems: 4

    """
  expect_report(input, stdout, exit_code: 1)
}

test "a sign before a currency symbol can't be lost, and an ellipsis adds no decimal point"
    with scenarios {
  input = """
    source books: A paper
      passage: Profit was -$5 million.
    quote gain: Profit was $5 million
      from: books
    quote late: 5 million
      from: books
    quote loss: Profit was −$5 million
      from: books
    source shop: A paper
      passage: It cost $5-$10 a day.
    quote most: $10 a day
      from: shop
    source trial: A paper
      passage: It cured \{only} 5 mice.
    quote cured: It cured . . .5 mice
      from: trial

    """
  stdout = """
    FLAGGED: quote cured (line 15): It cured . . .5 mice
      It drops a qualifier from the passage of trial.
        Statement: "It cured only 5 mice"
          Dropped qualifier: "only"
          Missing words: "only"

    PROBLEM: line 3: quote gain is malformed: the passage of source books doesn't have these words in this order
    PROBLEM: line 5: quote late is malformed: the passage of source books doesn't have these words in this order

    Conclusions: 0 standing, 0 rejected
    Quotations: 2 faithful, 1 flagged, 0 unchecked
    Problems: 2

    """
  expect_report(input, stdout, exit_code: 1)
}

// What a number is worth. Its digits are ASCII, and either run of them may be empty.
data Amount { is_negative: Bool, whole: Text, decimals: Text }

fn draw_amount(edit rng: Rng) -> Amount {
  decimals = pick(["", "0", "5"], edit rng)
  whole = if decimals.is_empty() {
    pick(["0", "5"], edit rng)
  } else {
    pick(["", "0", "5"], edit rng)
  }

  Amount { is_negative: rng.below(2) == 0, whole, decimals }
}

// Each of these is a 0 and a 5.
const scripts: List<(Text, Text)> = [("0", "5"), ("０", "５"), ("٠", "٥"), ("०", "५")]

fn Amount.written(self, currency: Str, script: (Text, Text), edit rng: Rng) -> Text {
  sign = if @is_negative { pick(["-", "−", "–", "－", "−\u{2060}"], edit rng) } else { "" }
  point = if @whole.is_empty() { "." } else { pick([".", "·", "．", "٫", ".\u{200b}"], edit rng) }
  digits = if @decimals.is_empty() { copy @whole } else { "{@whole}{point}{@decimals}" }
  "{sign}{currency}{digits.replace("0", script.0).replace("5", script.1)}"
}

// The answer comes from the two amounts, and not from a rule about their characters.
test "a quoted number fits exactly when it has the sign and the decimals of the passage's" {
  var rng = random.new(27), fitting = 0
  for _ in 0..6000 {
    (printed, quoted) = (draw_amount(edit rng), draw_amount(edit rng))
    script = scripts[rng.below(scripts.size)]
    currency = pick(["", "", "$", "€", "￥", "US$", "R$ "], edit rng)
    percent = pick(["%", "％"], edit rng)
    text = "It was {printed.written(currency, script, edit rng)}{percent} then."

    // A quotation that starts late may leave out the currency, but not a sign that's before it.
    start = pick(["It was ", "", "It ... ", "It . . . ", "It…", "It [rose by] "], edit rng)
    has_currency = start == "It was " or quoted.is_negative or rng.below(2) == 0
    number = quoted.written(if has_currency { currency } else { "" }, script, edit rng)
    quotation = "{start}{number}{pick(["%", "％"], edit rng)} then"
    expected: Finding = if quoted == printed { :faithful } else { :absent }
    expect (text, quotation, check_against(text, quotation)) == (text, quotation, expected)
    if quoted == printed { fitting += 1 }
  }

  expect fitting > 200
}

test "an ellipsis that touches a number adds nothing to it, and takes nothing from it" {
  ellipsis = each(" ...", "...", " . . .", " .. .", "…", " [...]", ". ...", " ... . . .")
  number = each("5", "５", "0·5", "-5", "-$5")
  expect check_against("It cured \{only} {number} mice.", "It cured{ellipsis}{number} mice")
    is :flagged(_)
  expect check_against("It cured .5 mice.", "It cured{ellipsis}5 mice") == :absent
}
