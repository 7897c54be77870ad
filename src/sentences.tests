// The number of words in each sentence.
fn sizes(text: Str) -> List<Int> {
  var spans = around_each(text, words.split(text))
  spans.dedup()
  spans.map(each => each.end - each.start)
}

test "a sentence ends at a stop that a capital follows" {
  expect sizes("It works. Does it? “Yes!” (It cured 5.) Good") == [2, 2, 1, 3, 1]
  expect sizes("药物有效。不安全。") == [4, 3]
  expect sizes("").is_empty()
}

test "abbreviations, initials, numbers and ellipses don't end one" {
  expect sizes("Dr. J. Lee et al. (Yale) saw approx. 2.5 cases in the U.S. Army... Twice").size == 1
  expect sizes("It grew in E. coli, Salmonella spp., Listeria and max. 5 others").size == 1
}

test "the stops of Chinese, Japanese, Hindi and Arabic end one" {
  expect sizes("有效！安全？はい") == [2, 2, 2]
  expect sizes("दवा सुरक्षित है। यह सस्ती") == [3, 2]
  expect sizes("هل هو آمن؟ نعم هو") == [3, 2]
}

test "a stop doesn't end one without a space, or before a semicolon" {
  expect sizes(each("It runs on ASP.NET", "It grew in Salmonella spp.; Listeria too")).size == 1
}

test "an abbreviation only excuses its own period" {
  abbreviation = each("Fig", "vs", "cf", "No", "Prof", "etc", "X")
  expect sizes("See {abbreviation}. Then stop") == [4]
  expect sizes("See {abbreviation}{each("!", ").")} Then stop") == [2, 2]
}
