import random { Rng }
import ./helpers { pick }
import ./outline { Line }

const study = `We ran two trials. The drug shrank tumors, though {only in mice}, within a week. It was {never} toxic.`

fn check_against(text: Str, quotation: Str) -> Finding {
  check(quotation, passage.parse([Line { number: 1, text }]))
}

// The missing words of a quotation of the study that has to be flagged.
fn missing_from(quotation: Str) -> List<Text> {
  :flagged(found) = check_against(study, quotation) else panic("it should be flagged")
  found.flat_map(omission => copy omission.missing)
}

test "an ellipsis that drops a qualifier and keeps its statement is flagged" {
  expect check_against(study, "The drug shrank tumors ... within a week") == :flagged([
    Omission {
      statement: "The drug shrank tumors, though only in mice, within a week",
      qualifiers: ["only in mice"],
      missing: ["though only in mice"],
    },
  ])
}

test "an ellipsis may drop other words, or a qualifier along with its whole statement" {
  expect check_against(study, "the drug shrank tumors … only in mice") == :faithful
  expect check_against(study, "We ran two trials. ... It was never toxic.") == :faithful
  expect check_against(study, "It was never ... toxic") == :faithful
}

test "dropping a part of a qualifier is flagged" {
  expect missing_from("The drug shrank tumors ... in mice within a week") == ["though only"]
}

test "cutting a qualifier off at either end is flagged, with an ellipsis or without" {
  expect missing_from(each("The drug shrank tumors ...", "The drug shrank tumors."))
    == ["though only in mice, within a week"]
  expect missing_from(each("... toxic", "toxic")) == ["It was never"]
}

test "each statement that loses a qualifier is shown, with all of its missing words" {
  expect missing_from("drug shrank tumors ... within a week. It was ... toxic")
    == ["The", "though only in mice", "never"]
}

test "words that aren't in the passage, or not in that order, are absent" {
  quotation = each("It was very toxic", "It was toxic", "toxic ... It was", "week ... week")
  expect check_against(study, quotation) == :absent
  expect check_against("...", "a") == :absent
}

test "a quotation that fits both faithfully and not is ambiguous, until it says which is meant" {
  text = `In rats it was {not} safe. In dogs it was quite safe.`
  expect check_against(text, "it was ... safe")
    is :ambiguous([Omission { qualifiers: ["not"], .. }])
  expect check_against(text, "dogs it was ... safe") == :faithful
  expect check_against(text, "rats it was ... safe") is :flagged(_)
}

test "the same qualifier elsewhere in a quotation doesn't excuse it" {
  expect check_against(`It is {not} cheap and {not} safe.`, "It is not cheap and ... safe")
    is :flagged(_)
}

test "a passage's own ellipsis can be quoted" {
  expect check_against(`It was ... {never} toxic`, "It was ... never toxic") == :faithful
}

test "a stop in the middle of a sentence doesn't part a qualifier from its statement" {
  text = each(
    `The drug is safe (Lee, J. Clin. Oncol. 2019) {only in mice}.`,
    `The drug is safe for 10 min. (Table 2), but {only in mice}.`,
    `The drug is safe with Bacillus sp. PS3 {only in mice}.`,
    `"The drug is safe!" Lee {falsely} claimed.`,
    `It is {not} true, as Drs. Lee and Okafor say, that the drug is safe.`,
    `It is {not} by "Yahoo! Mail" that we heard the drug is safe.`,
  )
  expect check_against(text, "the drug is safe ...") is :flagged(_)
  expect check_against(`「安全だ。」とは{言えない}。`, "安全だ…") is :flagged(_)
}

test "a stop in a quoted title doesn't part a qualifier from its statement" {
  title = each(
    `"Got Milk?" — America's campaign —`,
    `"Got Milk?" (Goodby 1993) TV ads`,
    `"Stop! Think!"—the campaign—`,
    `"Stop! Think!" TV ads`,
    `"... stop! Think"`,
    "»Achtung! Baby«",
    "‚Achtung! Baby‘",
    "„Achtung! Baby”",
    "”Achtung! Baby”",
  )
  expect check_against("There is \{no} evidence that {title} raised sales.", "raised sales")
    is :flagged(_)
}

test "nor does one in a Chinese title, which has no spaces around it" {
  title = each("《谁杀了他？》", "【谁杀了他？】", `"谁杀了他？"`)
  expect check_against("\{没有}证据表明{title}是抄袭的。", "是抄袭的") is :flagged(_)
}

test "a typeset minus sign or apostrophe is the same as a typed one" {
  expect check_against("The change was –5 points.", "The change was 5 points") == :absent
  expect check_against("The change was –5 points.", "The change was -5 points") == :faithful
  expect check_against("It cured 10%–20% of them.", "It cured 10%-20%") == :faithful
  expect check_against(`It {canʼt} cure.`, "It can't cure") == :faithful
}

test "a word with a change of case is compared whole" {
  expect check_against(study, each("[N]ever toxic", "[i]t was [n]ever toxic")) == :faithful
  expect check_against(study, each("[S]he drug shrank", "[T]wo [T]ran", "[A]drug")) == :absent
  expect missing_from("[T]oxic") == ["It was never"]
}

test "a passage's brackets are still punctuation" {
  expect check_against("[T]he drug works.", "[T]he drug works") == :faithful
  expect check_against("[T]he drug works.", each("The drug", "[T]he [d]rug")) == :absent
}

test "an insertion may replace any number of words, or none" {
  quotation = each(
    "It was never [sic] toxic",
    "[The drug] was never toxic [emphasis added]",
    "We ran [a trial, and the drug] was never toxic",
    "It was[] never toxic[ity]",
  )
  expect check_against(study, quotation) == :faithful
}

test "an insertion that replaces a qualifier drops it, even if it says the same" {
  expect missing_from("It was [{each("very", "not ever", "")}] toxic") == ["never"]
  expect missing_from("[The drug] was [never] toxic") == ["It", "never"]
  expect missing_from("The drug shrank tumors [in people]")
    == ["though only in mice, within a week"]
  expect missing_from("[Always] toxic") == ["It was never"]
}

test "an insertion that may have replaced a qualifier is ambiguous" {
  text = `In rats it was {not} safe. In dogs it was quite safe.`
  expect check_against(text, "it was [very] safe") is :ambiguous(_)
  expect check_against(text, "dogs it was [very] safe") == :faithful
}

test "the words outside of the insertions have to be in the passage, in their order" {
  quotation =
    each("[It] is never toxic", "toxic [and] never", "[a] It was toxic", "tox[in]", "[a]]b")
  expect check_against(study, quotation) == :absent
}

test "a quotation that's all insertions is absent, unless it fits as it's written" {
  expect check_against(study, each("[It works.]", "[a] ... [b]!", "[toxic] [We]")) == :absent
  expect check_against(study, "[never toxic]") == :faithful
}

test "a quotation that fits as it's written keeps that finding" {
  // As an insertion, the first would drop a qualifier, and the second wouldn't keep its statement.
  expect check_against(study, "It was [never] toxic") == :faithful
  expect check_against(study, "We ran two trials. [The drug shrank tumors.]") is :flagged(_)
}

// What a number is worth. Its digits are ASCII, and either run of them may be empty.
data Amount { is_negative: Bool, whole: Text, decimals: Text }

fn draw_amount(edit rng: Rng) -> Amount {
  decimals = pick(["", "0", "5"], edit rng)
  whole = if decimals.is_empty() {
    pick(["0", "5"], edit rng)
  } else {
    pick(["", "0", "5"], edit rng)
  }

  Amount { is_negative: rng.below(2) == 0, whole, decimals }
}

// Each of these is a 0 and a 5.
const scripts: List<(Text, Text)> = [("0", "5"), ("０", "５"), ("٠", "٥"), ("०", "५")]

fn Amount.written(self, currency: Str, script: (Text, Text), edit rng: Rng) -> Text {
  sign = if @is_negative { pick(["-", "−", "–", "－", "−\u{2060}"], edit rng) } else { "" }
  point = if @whole.is_empty() { "." } else { pick([".", "·", "．", "٫", ".\u{200b}"], edit rng) }
  digits = if @decimals.is_empty() { copy @whole } else { "{@whole}{point}{@decimals}" }
  "{sign}{currency}{digits.replace("0", script.0).replace("5", script.1)}"
}

// The answer comes from the two amounts, and not from a rule about their characters.
test "a quoted number fits exactly when it has the sign and the decimals of the passage's" {
  var rng = random.new(27), fitting = 0
  for _ in 0..6000 {
    (printed, quoted) = (draw_amount(edit rng), draw_amount(edit rng))
    script = scripts[rng.below(scripts.size)]
    currency = pick(["", "", "$", "€", "￥", "US$", "R$ "], edit rng)
    percent = pick(["%", "％"], edit rng)
    text = "It was {printed.written(currency, script, edit rng)}{percent} then."

    // A quotation that starts late may leave out the currency, but not a sign that's before it.
    start = pick(["It was ", "", "It ... ", "It . . . ", "It…", "It [rose by] "], edit rng)
    has_currency = start == "It was " or quoted.is_negative or rng.below(2) == 0
    number = quoted.written(if has_currency { currency } else { "" }, script, edit rng)
    quotation = "{start}{number}{pick(["%", "％"], edit rng)} then"
    expected: Finding = if quoted == printed { :faithful } else { :absent }
    expect (text, quotation, check_against(text, quotation)) == (text, quotation, expected)
    if quoted == printed { fitting += 1 }
  }

  expect fitting > 200
}

test "an ellipsis that touches a number adds nothing to it, and takes nothing from it" {
  ellipsis = each(" ...", "...", " . . .", " .. .", "…", " [...]", ". ...", " ... . . .")
  number = each("5", "５", "0·5", "-5", "-$5")
  expect check_against("It cured \{only} {number} mice.", "It cured{ellipsis}{number} mice")
    is :flagged(_)
  expect check_against("It cured .5 mice.", "It cured{ellipsis}5 mice") == :absent
}

// What comes directly after a dash, and whether that makes it a hyphen.
table Sequel | text: Str      | is_hyphen: Bool {
  word       | "rich"         | true
  number     | "5"            | true
  symbol     | "$5"           | true
  unspaced   | "的"           | true
  breakable  | "\u{200b}rich" | true
  bracket    | "[3H]rich"     | true
  space      | " rich"        | false
  comma      | ", rich"       | false
  slash      | "/rich"        | false
  round      | "(rich)"       | false
  em_dash    | "—rich"        | false
}

const dashes: List<Text> = ["-", "−", "–", "\u{2010}"]

test "after a word, every dash fits every other, and only a hyphen may be left out" {
  sequel = each(Sequel.all)
  for word in ["HER2", "cafe\u{301}", "5%", "p53-/", "CD4+", "药"] {
    // Only a letter, a digit or a percent sign keeps a dash from being a number's sign.
    is_sign = sequel is :number | :symbol and ["p53-/", "CD4+", "药"].has(word)
    for printed in dashes {
      text = "In {word}{printed}{sequel.text} mice"
      for typed in dashes {
        quotation = "In {word}{typed}{sequel.text} mice"
        expect (text, quotation, check_against(text, quotation)) == (text, quotation, :faithful)
      }

      without: Finding = if sequel.is_hyphen and not is_sign { :faithful } else { :absent }
      expect (text, check_against(text, "In {word} {sequel.text} mice")) == (text, without)
    }
  }
}

test "a dash before an editor's brackets is a hyphen" {
  text = "The anti{each(dashes)}aspirin campaign failed."
  adapted = each("[drug]", "[A]spirin", "[...]", "[sic] aspirin")
  expect check_against(text, "The anti{each(dashes)}{adapted} campaign") == :faithful
}
