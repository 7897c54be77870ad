test "one letter that begins a longer word is that word's first letter" {
  word = each("[T]he", "[t]he", "[I]'m", "[I]t’s", "[B]12", "[É]tude", "[E\u{301}]tude", "[Я]д")
  before = each("", "so ", "“", "'", "non-", "...", "] ", "药")
  expect resolve("{before}{word} drug") == "{before}{word.replace("[", "").replace("]", "")} drug"
}

test "a quotation may have several changes of case" {
  expect resolve("[T]he drug ... [w]as [s]afe") == "The drug ... was safe"
}

test "a bracket with no partner is left as it is" {
  quotation = each("", "a b", "[T he", "T]he", "a] [b", "[[a")
  expect resolve(quotation) == quotation
  expect resolve("a] [T]he [b") == "a] The [b"
}

test "any other text in brackets is an insertion" {
  inside = each("sic", "The drug", "", " ", "...", "3", "药", " T", "T.", "a ... b", "a [b", "[T")
  expect resolve("it [{inside}]he") == "it …he"
}

test "a letter that doesn't begin a longer word is an insertion" {
  (before, after) = each(
    ("", ""),
    ("so ", " am"),
    ("give", " it"),
    ("wom", "n"),
    ("cafe\u{301}", "n"),
    ("l'", "au"),
    ("2", "d"),
    ("", "-ray"),
    ("", "' x"),
    ("", "\u{200e} x"),
    ("", "药"),
  )
  expect resolve("{before}[e]{after}") == "{before}…{after}"
}

test "an insertion ends at the next closing bracket" {
  expect resolve("[a [b] c] d") == "… c] d"
  expect resolve("[sic][T]he[y] [a][b]") == "…The… ……"
}

test "an insertion leaves the words beside it as they were" {
  (before, after) = (each("", "5", "5.", "5,", "a'", "-"), each("", "5", ".5", "-5", "-.5", "'s"))
  keys = words.split(resolve("{before}[sic]{after}")).map(word => copy word.key)
  expect keys == words.split("{before}[]{after}").map(word => copy word.key)
}
