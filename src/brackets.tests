test "one letter that begins a longer word is that word's first letter" {
  word = each("[T]he", "[t]he", "[I]'m", "[I]t’s", "[B]12", "[É]tude", "[E\u{301}]tude", "[Я]д")
  before = each("", "so ", "“", "'", "non-", "...", "] ", "药")
  expect resolve("{before}{word} drug") == "{before}{word.replace("[", "").replace("]", "")} drug"
}

test "a quotation may have several changes of case" {
  expect resolve("[T]he drug ... [w]as [s]afe") == "The drug ... was safe"
}

test "a bracket with no partner is left as it is" {
  quotation = each("", "a b", "[T he", "T]he", "a] [b", "[[a")
  expect resolve(quotation) == quotation
  expect resolve("a] [T]he [b") == "a] The [b"
}
