// Hyphens, en dashes and minus signs, which may be typed for each other.
import server/scenarios
import ../main { expect_report }
import ../quotation { Finding, check_against }

test "a typed hyphen matches a minus sign after a word, and neither can be lost" with scenarios {
  input = """
    source mice: A paper
      passage: Tumors shrank \{only in p53−/− mice}. The dose−response curve was flat.
    quote null: Tumors shrank only in p53-/- mice
      from: mice
    quote curve: The dose-response curve was flat
      from: mice
    source printed: A paper
      passage: HER2− tumors \{never} shrank.
    quote exact: HER2- tumors never shrank
      from: printed
    quote cut: HER2- tumors ... shrank
      from: printed
    quote lost: HER2 tumors never shrank
      from: printed
    source typed: A paper
      passage: HER2- tumors grew.
    quote minus: HER2− tumors grew
      from: typed
    quote bare: HER2 tumors grew
      from: typed
    source press: A paper
      passage: The anti-aspirin campaign failed.
    quote ads: The anti-[drug] campaign failed
      from: press

    """
  stdout = """
    FLAGGED: quote cut (line 11): HER2- tumors ... shrank
      It drops a qualifier from the passage of printed.
        Statement: "HER2− tumors never shrank"
          Dropped qualifier: "never"
          Missing words: "never"

    PROBLEM: line 13: quote lost is malformed: the passage of source printed doesn't have these words in this order
    PROBLEM: line 19: quote bare is malformed: the passage of source typed doesn't have these words in this order

    Conclusions: 0 standing, 0 rejected
    Quotations: 5 faithful, 1 flagged, 0 unchecked
    Problems: 2

    """
  expect_report(input, stdout, exit_code: 1)
}

test "a dash before a number may be a hyphen, a sign or punctuation, and a dot a decimal point"
    with scenarios {
  input = """
    source paper: A paper
      passage: Interleukin (IL)−6 fell by −0.4 in rats--5 of them. We lost -US$5 at p < .05 or so.
    quote hyphen: Interleukin IL-6 fell by -0.4
      from: paper
    quote unsigned: fell by 0.4
      from: paper
    quote doubled: in rats, 5 of them
      from: paper
    quote loss: We lost –US$5
      from: paper
    quote gain: We lost US$5
      from: paper
    quote point: We lost . . . .05 or so
      from: paper
    quote whole: We lost . . .05 or so
      from: paper

    """
  stdout = """
    PROBLEM: line 5: quote unsigned is malformed: the passage of source paper doesn't have these words in this order
    PROBLEM: line 11: quote gain is malformed: the passage of source paper doesn't have these words in this order
    PROBLEM: line 15: quote whole is malformed: the passage of source paper doesn't have these words in this order

    Conclusions: 0 standing, 0 rejected
    Quotations: 4 faithful, 0 flagged, 0 unchecked
    Problems: 3

    """
  expect_report(input, stdout, exit_code: 1)
}

test "a typeset minus sign or apostrophe is the same as a typed one" {
  expect check_against("The change was –5 points.", "The change was 5 points") == :absent
  expect check_against("The change was –5 points.", "The change was -5 points") == :faithful
  expect check_against("It cured 10%–20% of them.", "It cured 10%-20%") == :faithful
  expect check_against(`It {canʼt} cure.`, "It can't cure") == :faithful
}

// What comes directly after a dash, and whether that makes it a hyphen.
table Sequel | text: Str      | is_hyphen: Bool {
  word       | "rich"         | true
  number     | "5"            | true
  symbol     | "$5"           | true
  unspaced   | "的"           | true
  breakable  | "\u{200b}rich" | true
  bracket    | "[3H]rich"     | true
  space      | " rich"        | false
  comma      | ", rich"       | false
  slash      | "/rich"        | false
  round      | "(rich)"       | false
  em_dash    | "—rich"        | false
}

const dashes: List<Text> = ["-", "−", "–", "\u{2010}"]

test "after a word, every dash fits every other, and only a hyphen may be left out" {
  sequel = each(Sequel.all)
  for word in ["HER2", "cafe\u{301}", "5%", "p53-/", "CD4+", "药"] {
    // Only a letter, a digit or a percent sign keeps a dash from being a number's sign.
    is_sign = sequel is :number | :symbol and ["p53-/", "CD4+", "药"].has(word)
    for printed in dashes {
      text = "In {word}{printed}{sequel.text} mice"
      for typed in dashes {
        quotation = "In {word}{typed}{sequel.text} mice"
        expect (text, quotation, check_against(text, quotation)) == (text, quotation, :faithful)
      }

      without: Finding = if sequel.is_hyphen and not is_sign { :faithful } else { :absent }
      expect (text, check_against(text, "In {word} {sequel.text} mice")) == (text, without)
    }
  }
}

test "a dash before an editor's brackets is a hyphen" {
  text = "The anti{each(dashes)}aspirin campaign failed."
  adapted = each("[drug]", "[A]spirin", "[...]", "[sic] aspirin")
  expect check_against(text, "The anti{each(dashes)}{adapted} campaign") == :faithful
}
