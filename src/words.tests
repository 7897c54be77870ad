fn keys(text: Str) -> Text { split(text).map(word => copy word.key).join("|") }

fn sketch_runs(text: Str) -> Text { runs(text).map(run => run.join(" ")).join("|") }

test "case, punctuation and the way a letter was typed make no difference" {
  expect keys("“Non-toxic,” she SAID (twice).") == "non|toxic|she|said|twice"
  expect keys("Cafe\u{301} e\u{fb00}ec\u{ad}tive") == keys("café effective")
  expect keys("") == "" and keys("\u{301} -- ") == ""
}

test "an apostrophe inside a word is part of it" {
  expect keys("It can’t, 'really' can't") == "it|can't|really|can't"
  expect keys("‘Think’是") == "think|是"
}

test "a number keeps its sign and its decimals, and symbols are words" {
  expect keys("-5, −2.5 or 1,000. 3-4") == "-5|-2.5|or|1,000|3|4"
  expect keys("p<.05 r=-.3 at 5%") == "p|<|.05|r|=|-.3|at|5|%"
}

test "each character is a word in a script that has no spaces" {
  expect keys("药物不安全。") == "药|物|不|安|全"
}

test "an ellipsis can be written in any of the usual ways" {
  ellipsis = each("...", " ... ", "…", " . . . ", " [...] ", " […] ", ". ... ")
  expect sketch_runs("a b{ellipsis}5 c") == "a b|5 c"
}

test "an ellipsis at an end, or beside another, makes no empty run" {
  expect sketch_runs("... a … … b. c ...") == "a|b c"
  expect runs("...").is_empty()
}

test "any text splits into words that are in order" (text: Text) {
  var end = 0
  for word in split(text) {
    expect end <= word.bytes.start < word.bytes.end <= text.size
    end = word.bytes.end
  }
}

test "a currency, a degree sign, a fraction or a vowel sign is never ignored" {
  expect keys("$5 at 37° for ½ day") == "$|5|at|37|°|for|½|day"
  expect keys("काम कम") == "काम|कम"
}

test "Japanese and Thai are split into letters too" {
  expect keys("ないダメยา") == "な|い|ダ|メ|ย|า"
}

test "punctuation that only happens to come before a number isn't part of it" {
  expect keys(each("rats--5", "rats.5", "rats,5")) == "rats|5"
}

test "two periods aren't an ellipsis" { expect sketch_runs("etc.. Then") == "etc then" }

table Form   | typed: Str | keys: Str {
  negative   | "-5"       | "-5"
  fraction   | "-.5"      | "-.5"
  range      | "10-20"    | "10|20"
  percents   | "10%-20%"  | "10|%|20|%"
  degrees    | "5°-9°"    | "5|°|9|°"
  bracketed  | "(IL)-6"   | "il|6"
  numbered   | "café-5"   | "café|5"
  footnoted  | "café.5"   | "café|5"
  contracted | "can't"    | "can't"
  accented   | "café's"   | "café's"
  possessive | "rats'"    | "rats"
  quoted     | "'safe'"   | "safe"
}

test "a word is the same with any dash, apostrophe or way to type an accent" {
  form = each(Form.all)
  written = form.typed
    .replace("-", each("-", "\u{2010}", "\u{2011}", "\u{2012}", "–", "−", "﹣", "－"))
    .replace("'", each("'", "’", "‘", "ʼ", "´", "`", "′", "＇"))
    .replace("é", each("é", "e\u{301}"))
  expect keys(written) == form.keys
  expect keys("at ({written}), \u{200e}{written} too") == "at|{form.keys}|{form.keys}|too"
}

test "a minus sign is still a symbol by itself, and a sign after a range's dash" {
  expect keys("HER2− at 3 − 2") == "her2|-|at|3|-|2"
  expect keys("−9{each("–", "-")}−5") == "-9|-5"
}

test "a sign joins a currency symbol to its number, and a range's dash doesn't" {
  expect keys("-$5, −€.5, -R$ 5 or -½") == "-$5|-€.5|-r$5|or|-½"
  expect keys("$5{each("-", "–")}$10, 5％-9％") == "$|5|$|10|5|%|9|%"
  expect keys("-$ or -US, --$5") == "$|or|us|$|5"
}

test "only a period is a decimal point where no digit comes before it" {
  expect keys("col·lecció ·5 した．５ ٠,٥") == "col|lecció|5|し|た|５|٠,٥"
}

test "the dot after a whole ellipsis is a decimal point, if a space parts them" {
  expect sketch_runs("p {each("...", ". . .", "…")} .05") == "p|.05"
}

test "a dash that follows no word, or is doubled, is read as it's written" {
  expect keys("3 - 2, 3 – 2, (a)- b, a-- b, a–– b, a— b") == "3|2|3|2|a|b|a|b|a|b|a|b"
  expect keys("(a)− b") == "a|-|b"
}

test "a dash after a word or a slash is a word, unless one follows it" {
  dash = each("-", "–", "−")
  expect keys("p53{dash}/{dash} pre{dash} and +/{dash}5 x{dash}") == "p53|-|-|pre|-|and|+|-5|x|-"
  expect keys("$5{dash}$10 or 1{dash}.5") == "$|5|$|10|or|1|.5"
}
