// The tests of numbers, dashes and stops are in cases/.
import ./outline { Line }

const study = `We ran two trials. The drug shrank tumors, though {only in mice}, within a week. It was {never} toxic.`

pub fn check_against(text: Str, quotation: Str) -> Finding {
  check(quotation, passage.parse([Line { number: 1, text }]))
}

// The missing words of a quotation of the study that has to be flagged.
fn missing_from(quotation: Str) -> List<Text> {
  :flagged(found) = check_against(study, quotation) else panic("it should be flagged")
  found.flat_map(omission => copy omission.missing)
}

test "an ellipsis that drops a qualifier and keeps its statement is flagged" {
  expect check_against(study, "The drug shrank tumors ... within a week") == :flagged([
    Omission {
      statement: "The drug shrank tumors, though only in mice, within a week",
      qualifiers: ["only in mice"],
      missing: ["though only in mice"],
    },
  ])
}

test "an ellipsis may drop other words, or a qualifier along with its whole statement" {
  expect check_against(study, "the drug shrank tumors … only in mice") == :faithful
  expect check_against(study, "We ran two trials. ... It was never toxic.") == :faithful
  expect check_against(study, "It was never ... toxic") == :faithful
}

test "dropping a part of a qualifier is flagged" {
  expect missing_from("The drug shrank tumors ... in mice within a week") == ["though only"]
}

test "cutting a qualifier off at either end is flagged, with an ellipsis or without" {
  expect missing_from(each("The drug shrank tumors ...", "The drug shrank tumors."))
    == ["though only in mice, within a week"]
  expect missing_from(each("... toxic", "toxic")) == ["It was never"]
}

test "each statement that loses a qualifier is shown, with all of its missing words" {
  expect missing_from("drug shrank tumors ... within a week. It was ... toxic")
    == ["The", "though only in mice", "never"]
}

test "words that aren't in the passage, or not in that order, are absent" {
  quotation = each("It was very toxic", "It was toxic", "toxic ... It was", "week ... week")
  expect check_against(study, quotation) == :absent
  expect check_against("...", "a") == :absent
}

test "a quotation that fits both faithfully and not is ambiguous, until it says which is meant" {
  text = `In rats it was {not} safe. In dogs it was quite safe.`
  expect check_against(text, "it was ... safe")
    is :ambiguous([Omission { qualifiers: ["not"], .. }])
  expect check_against(text, "dogs it was ... safe") == :faithful
  expect check_against(text, "rats it was ... safe") is :flagged(_)
}

test "the same qualifier elsewhere in a quotation doesn't excuse it" {
  expect check_against(`It is {not} cheap and {not} safe.`, "It is not cheap and ... safe")
    is :flagged(_)
}

test "a passage's own ellipsis can be quoted" {
  expect check_against(`It was ... {never} toxic`, "It was ... never toxic") == :faithful
}

test "a word with a change of case is compared whole" {
  expect check_against(study, each("[N]ever toxic", "[i]t was [n]ever toxic")) == :faithful
  expect check_against(study, each("[S]he drug shrank", "[T]wo [T]ran", "[A]drug")) == :absent
  expect missing_from("[T]oxic") == ["It was never"]
}

test "a passage's brackets are still punctuation" {
  expect check_against("[T]he drug works.", "[T]he drug works") == :faithful
  expect check_against("[T]he drug works.", each("The drug", "[T]he [d]rug")) == :absent
}

test "an insertion may replace any number of words, or none" {
  quotation = each(
    "It was never [sic] toxic",
    "[The drug] was never toxic [emphasis added]",
    "We ran [a trial, and the drug] was never toxic",
    "It was[] never toxic[ity]",
  )
  expect check_against(study, quotation) == :faithful
}

test "an insertion that replaces a qualifier drops it, even if it says the same" {
  expect missing_from("It was [{each("very", "not ever", "")}] toxic") == ["never"]
  expect missing_from("[The drug] was [never] toxic") == ["It", "never"]
  expect missing_from("The drug shrank tumors [in people]")
    == ["though only in mice, within a week"]
  expect missing_from("[Always] toxic") == ["It was never"]
}

test "an insertion that may have replaced a qualifier is ambiguous" {
  text = `In rats it was {not} safe. In dogs it was quite safe.`
  expect check_against(text, "it was [very] safe") is :ambiguous(_)
  expect check_against(text, "dogs it was [very] safe") == :faithful
}

test "the words outside of the insertions have to be in the passage, in their order" {
  quotation =
    each("[It] is never toxic", "toxic [and] never", "[a] It was toxic", "tox[in]", "[a]]b")
  expect check_against(study, quotation) == :absent
}

test "a quotation that's all insertions is absent, unless it fits as it's written" {
  expect check_against(study, each("[It works.]", "[a] ... [b]!", "[toxic] [We]")) == :absent
  expect check_against(study, "[never toxic]") == :faithful
}

test "a quotation that fits as it's written keeps that finding" {
  // As an insertion, the first would drop a qualifier, and the second wouldn't keep its statement.
  expect check_against(study, "It was [never] toxic") == :faithful
  expect check_against(study, "We ran two trials. [The drug shrank tumors.]") is :flagged(_)
}
