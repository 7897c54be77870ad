import random { Rng }
import ./helpers { pick }

// The number of words in each sentence.
fn sizes(text: Str) -> List<Int> {
  var spans = around_each(text, words.split(text))
  spans.dedup()
  spans.map(each => each.end - each.start)
}

test "a sentence ends at a stop that a capital follows" {
  expect sizes("It works. Does it? “Yes{each(".”", "”!")} (It cured 5.) Good") == [2, 2, 1, 3, 1]
  expect sizes("It works. Does it? “Yes!” (It cured 5.) Good") == [2, 2, 4, 1]
  expect sizes("药物有效。不安全。") == [4, 3]
  expect sizes("").is_empty()
}

test "abbreviations, initials, numbers and ellipses don't end one" {
  expect sizes("Dr. J. Lee et al. (Yale) saw approx. 2.5 cases in the U.S. Army... Twice").size == 1
  expect sizes("It grew in E. coli, Salmonella spp., Listeria and max. 5 others").size == 1
}

test "the stops of Chinese, Japanese, Hindi and Arabic end one" {
  expect sizes("有效！安全？はい") == [2, 2, 2]
  expect sizes("दवा सुरक्षित है। यह सस्ती") == [3, 2]
  expect sizes("هل هو آمن؟ نعم هو") == [3, 2]
}

test "a stop doesn't end one without a space, or before a semicolon" {
  expect sizes(
    each("It runs on ASP.NET", "It grew in Salmonella spp.; Listeria too", "For 5 min.; Lee too")
  ).size == 1
}

test "an abbreviation only excuses its own period" {
  abbreviation = each("Fig", "vs", "cf", "No", "Prof", "etc", "X")
  expect sizes("See {abbreviation}. Then stop") == [4]
  expect sizes("See {abbreviation}{each("!", ").")} Then stop") == [2, 2]
}

test "a mark that has no partner doesn't join sentences" {
  expect sizes("It {each("(", "\"", "“", "'", "[")}works. It cured rats. Good") == [2, 3, 1]
  expect sizes("It is 5\" long. It is 6\" wide. The rats' cage. The dogs' too") == [4, 4, 3, 3]
}

test "a sentence can start with brackets or quotation marks" {
  expect sizes("It works. “It is cheap,” he said. (Lee 2019) It sells") == [2, 5, 4]
  expect sizes("He said “It works.” Then stop") == [4, 2]
  expect sizes("\"It works. It is cheap.\" (p. 12)") == [2, 5]
  expect sizes("药物有效。“不安全。”") == [4, 3]
}

test "a mark closes if its partner is open, where spacing can't tell" {
  expect sizes(
    each("It is « Stop ! Pense » too", "It is « Stop ! Pense »[1]", "It is \" Stop! Think \" too")
  ) == [5]
  expect sizes("«It works. »‘Stop! Think’ too« she said»") == [2, 1, 4]
  expect sizes("他说“停！想 ”好。对") == [5, 1]
  expect sizes("他说\"停！想\"好。\"是？\"对") == [5, 2]
  expect sizes("It is \"a\"/\"b\". Good") == [4, 1]
}

test "a prime, an inch mark or a stray closing mark opens nothing" {
  measure = each("5'-end", "10'000", "6\"-wide", "6” wide", "Faust», too")
  expect sizes("It is {measure}. It is {measure}. Good") == [4, 4, 1]
  expect sizes("有效？”他说。“安全") == [4, 2]
  expect sizes("有效。\"安全") == [2, 2]
}

test "speech that closes with a ? or a ! has sentences of its own, after a colon" {
  expect sizes("She said: “I took it. It helped!” Then stop") == [5, 4]
  expect sizes("他说：“我吃了。有效！”然后") == [5, 4]
  expect sizes("Its slogan: “Stop! Think!” (Lee 1993) TV ads") == [8]
  expect sizes("She said{each("", ",")} “I took it. It helped!” Then stop") == [9]
  expect sizes("表明，《停！想！》是") == [5]
}

test "quoted speech has sentences of its own, unless the one around it goes on" {
  expect sizes("She said: “I took it. It helped.”") == [5, 2]
  expect sizes("She said: “I took it. It helped{each(".”", "”.")} Then stop") == [5, 2, 2]
  expect sizes("It is in “Clin. Oncol.{each("” only", "”, Lee")} says") == [7]
}

const brackets: List<(Text, Text)> = [("(", ")"), ("[", "]"), ("（", "）")]

const quotation_marks: List<(Text, Text)> = [
  ("\"", "\""),
  ("'", "'"),
  ("“", "”"),
  ("‘", "’"),
  ("„", "“"),
  ("«", "»"),
  ("「", "」"),
  ("『", "』"),
  ("»", "«"),
  ("‚", "‘"),
  ("„", "”"),
  ("”", "”"),
  ("《", "》"),
  ("【", "】"),
]

// Whether the text has a title whose spacing doesn't show that its mark opens, so that it would
// close this one.
fn would_close(text: Str, open: Str) -> Bool {
  quotation_marks.any(((partner, mark)) => {
    forms = ["that—{mark}", "that/{mark}", "表明{mark}", " {mark}…", " {mark}..."]
    partner == open and forms.any(each => text.contains(each))
  })
}

fn enclose(text: Str, pairs: [(Text, Text)], edit rng: Rng) -> Text {
  usable = pairs.filter(((open, _)) => not would_close(text, open))
  (open, close) = usable[rng.below(usable.size)]
  "{open}{text}{close}"
}

// Words that look like several sentences, as a journal's name or a title can.
fn draw_aside(pairs: [(Text, Text)], edit rng: Rng) -> Text {
  var text = "Clin"
  for _ in 0..rng.below(4) {
    text.add(pick([" ", ". ", "! ", "? ", "。 ", "؟ "], edit rng))
    text.add(if rng.below(4) == 0 { draw_aside(brackets, edit rng) } else { "Oncol" })
  }

  enclose(text, pairs, edit rng)
}

// A title with stops in it, along with the words and the punctuation on both sides.
fn draw_title(edit rng: Rng) -> Text {
  start = pick(["Stop", "Stop! Think", "Stop。想", "... stop? Think", "…Stop. Think"], edit rng)
  title = enclose(
    start + pick(["", "?", "!", "?!", "？", "！", "؟"], edit rng),
    quotation_marks,
    edit rng,
  )
  before = pick([" that ", " that—", " that — ", " 表明", " that/"], edit rng)
  after = pick(
    [" TV", " — Lee", "—Lee", "—the", " (Goodby 1993) TV", "[12] TV", "是 TV", ", Lee"],
    edit rng,
  )
  "{before}{title}{after}"
}

// A name that begins with a stop.
fn dotted(edit rng: Rng) -> Text { pick([".NET", "!Kung", "?Query", "(.NET)"], edit rng) }

fn draw_sentence(edit rng: Rng) -> Text {
  var text = if rng.below(8) == 0 { ".NET" } else { "It" }
  if rng.below(4) == 0 { text = enclose("Safe!", quotation_marks, edit rng) + " Lee" }
  for _ in 0..rng.below(4) {
    text.add(match rng.below(7) {
      0 => " {draw_aside(brackets + quotation_marks, edit rng)} Lee"
      1 => " min. {draw_aside(brackets, edit rng)}{pick([" only", ", Lee", "; Lee"], edit rng)}"
      2 => " {enclose(pick(["sic!", "Safe?", "Safe。"], edit rng), brackets + quotation_marks, edit rng)} Lee"
      3 => " {pick(["Drs", "Messrs", "Hon", "Sept", "Tab", "Exp", "sp", "subsp"], edit rng)}. Lee"
      4 => " {pick(["", "{draw_aside(quotation_marks, edit rng)} "], edit rng)}{dotted(edit rng)}"
      5 => draw_title(edit rng)
      else => " worked"
    })
  }

  if rng.below(5) == 0 {
    return enclose("{text} well.", brackets + quotation_marks, edit rng)
  }

  text + pick([".", "!", "?"], edit rng)
}

// The answer comes from how the passage was put together, and not from a rule about its stops.
test "a passage is divided into the sentences that it was made of, whatever is inside them" {
  var rng = random.new(8)
  for _ in 0..3000 {
    written = List.filled_by(1 + rng.below(4), _ => draw_sentence(edit rng))
    var text = written.join(" ")
    if rng.below(4) == 0 { text = enclose(text, quotation_marks, edit rng) }
    expect sizes(text) == written.map(sentence => Int(words.split(sentence).size))
  }
}

// Every text of up to four of these, in any order.
fn short_gaps(marks: [Text]) -> List<Text> {
  var gaps: List<Text> = [""]
  for _ in 0..4 {
    gaps = [""] + gaps.flat_map(gap => marks.map(mark => gap + mark))
  }

  gaps
}

test "between any two words, a stop only ends a sentence if a space comes after it" {
  for gap in short_gaps([" ", ".", "!", "?", "(", "—", "/", "*"]) {
    text = "It runs{gap}NET well"
    stop = gap.find_in(ascii_set(".!?")) else gap.size
    if not gap[stop..].has(' ') { expect (text, sizes(text).size) == (text, 1) }
  }
}

test "no sentence ends at a ? or a ! just before a closing mark, whatever comes after that" {
  (open, close) = each(brackets + quotation_marks)
  start = each("It is ", "", "表明")
  for stop in ["?", "!", "？", "！", ".?"] {
    for gap in short_gaps([" ", "—", "("]) {
      text = "{start}{open}Got Milk{stop}{close}{gap}TV ads"
      expect (text, sizes(text).size) == (text, 1)
    }
  }
}
