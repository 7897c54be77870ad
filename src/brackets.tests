test "one letter that begins a longer word is that word's first letter" {
  word = each("[T]he", "[t]he", "[I]'m", "[I]t’s", "[B]12", "[É]tude", "[E\u{301}]tude", "[Я]д")
  before = each("", "so ", "“", "'", "non-", "...", "] ", "药")
  expect resolve("{before}{word} drug") == "{before}{word.replace("[", "").replace("]", "")} drug"
}

test "a quotation may have several changes of case" {
  expect resolve("[T]he drug ... [w]as [s]afe") == "The drug ... was safe"
}

test "a change of case may come between a sign and its number" {
  expect resolve("We lost -[U]S$5") == "We lost -US$5"
}

test "a bracket with no partner is left as it is" {
  quotation = each("", "a b", "[T he", "T]he", "a] [b", "[[a")
  expect resolve(quotation) == quotation
  expect resolve("a] [T]he [b") == "a] The [b"
}

test "any other text in brackets is an insertion" {
  inside = each("sic", "The drug", "", " ", "...", "3", "药", " T", "T.", "a ... b", "a [b", "[T")
  expect resolve("it [{inside}]he") == "it […]he"
}

test "a letter that doesn't begin a longer word is an insertion" {
  (before, after) = each(
    ("", ""),
    ("so ", " am"),
    ("give", " it"),
    ("wom", "n"),
    ("cafe\u{301}", "n"),
    ("l'", "au"),
    ("2", "d"),
    ("", "-ray"),
    ("", "' x"),
    ("", "\u{200e} x"),
    ("", "药"),
  )
  expect resolve("{before}[e]{after}") == "{before}[…]{after}"
}

test "an insertion ends at the next closing bracket" {
  expect resolve("[a [b] c] d") == "[…] c] d"
  expect resolve("[sic][T]he[y] [a][b]") == "[…]The[…] […][…]"
}

test "an insertion leaves the words beside it as they were" {
  (before, after) =
    (each("", "5", "5.", "5,", "a'", "-", "a-"), each("", "5", ".5", "-5", "-.5", "'s"))
  keys = words.split(resolve("{before}[sic]{after}")).map(word => copy word.key)
  expect keys == words.split("{before}[]{after}").map(word => copy word.key)
}

// The words outside of the insertions, for text whose only letter is `a`. An `[a]` that begins a
// longer word is a change of case, and anything else from a `[` to the next `]` is an insertion.
fn quoted_words(text: [u8]) -> List<Text> {
  var plain = "", at = 0
  while at < text.size {
    if text[at..].starts_with("[a]a") and not plain.ends_with("a") {
      plain.add("a")
      at += 3
    } else if text[at] == '[' and text[at..].find(']') is some(length) {
      plain.add(" ")
      at += length + 1
    } else {
      plain.add(if text[at] == 'a' { "a" } else { " " })
      at += 1
    }
  }

  plain.words().map(word => copy word)
}

test "every short text keeps just the words outside of its insertions" {
  var texts: List<Text> = [""]
  for _ in 0..8 {
    texts = texts.flat_map(text => ["a", " ", "[", "]"].map(next => text + next))
    for text in texts {
      expect words.split(resolve(text)).map(word => copy word.key) == quoted_words(text)
    }
  }
}
