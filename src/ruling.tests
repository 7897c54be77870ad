import ./notebook

const premises = """
  source trial: Trial
    firsthand
    passage: It works \{only in mice}.
  source review: Review
    cites: trial
  claim works: It works.
    rests on: review
  claim safe: It is safe.
    rests on: review
  quote clipped: It works
    from: trial
  source blog: Blog
    cites: blog, trial
  source rumor: Rumor
    cites: rumor
  claim Cheap: It is cheap.
  claim worth: It is worth it.
    rests on: cheap, works + cheap
  claim wise: It is wise.
    rests on: worth
  claim broken
    rests on: cheap + cheap
  """

// The lines below the heading of a conclusion's verdict.
fn explained(support: Str) -> List<Text> {
  input = "conclusion c: C\n  rests on: {support}\n{premises}"
  copy Ruling(Support(notebook.parse(input).entries), 0).lines[1..]
}

test "each member of a group gets a chain, unless it's firsthand or has been led on from" {
  expect explained("works + trial + safe + review + works") == [
    "  It reaches firsthand evidence: c -> works + trial + safe + review + works",
    "    works -> review -> trial",
    "    safe -> review",
  ]
}

test "a group is only as near to evidence as its farthest member" {
  expect explained("trial + works, review + review, review")
    == ["  It reaches firsthand evidence: c -> review + review", "    review -> trial"]
}

test "one flagged member earns the warning, unless another alternative has none" {
  expect explained("trial + clipped")
    == ["  It reaches firsthand evidence: c -> trial + clipped", "    clipped -> trial", warning]
  expect explained("trial + clipped, works")
    == ["  It reaches firsthand evidence: c -> works -> review -> trial"]
}

test "a bad member spoils its group, and no other alternative" {
  expect explained("trial + {each("lost", "c")}, review")
    == ["  It reaches firsthand evidence: c -> review -> trial"]
}

const needs = "  It needs a premise that lacks evidence:"

test "the first member that lacks evidence is blamed, even if it's unknown or malformed" {
  (written, shown) = each(("CHEAP", "Cheap"), ("Lost", "Lost"), ("broken", "broken"))
  expect explained("gone, works + {written} + wise, worth + trial") == ["{needs} c -> {shown}"]
}

test "the chain to a missing premise is the shortest, and ends at a group's member" {
  expect explained("cheap, wise") == ["{needs} c -> wise -> worth -> Cheap"]
  expect explained("wise, worth") == ["{needs} c -> worth -> Cheap"]
  expect explained("worth, trial + wise") == ["{needs} c -> wise"]
}

test "a group in a malformed entry explains nothing" {
  expect explained("broken") == ["  It reaches no firsthand evidence."]
}

test "a loop follows the missing premise, unless its entries have evidence" {
  expect explained("blog + cheap") == ["{needs} c -> Cheap"]
  expect explained("blog + cheap + rumor")
    == ["{needs} c -> Cheap", "  Way in: c -> rumor", "  Loop: rumor -> rumor"]
  expect explained("trial + c") == ["{needs} c -> c", "  Loop: c -> c"]
}
