import ./notebook

const premises = """
  source trial: Trial
    firsthand
    passage: It works \{only in mice}.
  source review: Review
    cites: trial
  claim works: It works.
    rests on: review
  claim safe: It is safe.
    rests on: review
  quote clipped: It works
    from: trial
  """

// The lines below the heading of a conclusion's verdict.
fn explained(support: Str) -> List<Text> {
  input = "conclusion c: C\n  rests on: {support}\n{premises}"
  copy Ruling(Support(notebook.parse(input).entries), 0).lines[1..]
}

test "each member of a group gets a chain, unless it's firsthand or has been led on from" {
  expect explained("works + trial + safe + review + works") == [
    "  It reaches firsthand evidence: c -> works + trial + safe + review + works",
    "    works -> review -> trial",
    "    safe -> review",
  ]
}

test "a group is only as near to evidence as its farthest member" {
  expect explained("trial + works, review + review, review")
    == ["  It reaches firsthand evidence: c -> review + review", "    review -> trial"]
}

test "one flagged member earns the warning, unless another alternative has none" {
  expect explained("trial + clipped")
    == ["  It reaches firsthand evidence: c -> trial + clipped", "    clipped -> trial", warning]
  expect explained("trial + clipped, works")
    == ["  It reaches firsthand evidence: c -> works -> review -> trial"]
}

test "a bad member spoils its group, and no other alternative" {
  expect explained("trial + {each("lost", "c")}, review")
    == ["  It reaches firsthand evidence: c -> review -> trial"]
}
