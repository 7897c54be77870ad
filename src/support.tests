import ./notebook

fn first_verdict(input: Str) -> Verdict { Support(notebook.parse(input).entries).verdict(0) }

// The entries that an argument passes, if it has no group.
fn route_of(start: Size, verdict: Verdict) -> List<Size> {
  :stands(steps, _) = verdict else panic("it should stand")
  route = [start] + steps.flat_map(step => copy step.premises)
  expect steps.map(step => step.thesis) == route[..route.size - 1]
  route
}

test "support that only goes around in a circle is rejected, with its loop" {
  expect first_verdict("conclusion c: C\n rests on: c") == :circular([0, 0])
  expect first_verdict(
    "conclusion c: C\n rests on: a\nsource a: A\n cites: b\nsource b: B\n cites: a"
  ) == :circular([0, 1, 2, 1])
}

test "a circle that also reaches firsthand evidence stands" {
  input = """
    conclusion c: C
      rests on: a
    source a: A
      cites: b
    source b: B
      cites: a, lab
    source lab: Lab
      firsthand
    """
  expect route_of(0, first_verdict(input)) == [0, 1, 2, 3]
}

test "two ways to the same dead end aren't a loop" {
  expect first_verdict("conclusion c: C\n rests on: a, b\nclaim a: A\n rests on: b\nsource b: B")
    == :unsupported
}

test "a malformed entry is neither evidence nor a way to it" {
  expect first_verdict("conclusion c: C\n rests on: s\nsource s: S\n firsthand\n oops")
    == :unsupported
  expect first_verdict(
    "conclusion c: C\n rests on: a\nclaim a\n rests on: s\nsource s: S\n firsthand"
  ) == :unsupported
  expect first_verdict("conclusion c\n rests on: s\nsource s: S\n firsthand") == :malformed
}

type Name = a | b | c | d | e
data DrawnSource { is_firsthand: Bool, is_broken: Bool, cites: List<Name> }

// The sources are named a to d. No entry is named e.
fn written(sources: [DrawnSource]) -> Text {
  var text = ""
  for at, source in sources {
    text.add("source {Name.all[at].name}: Title\n")
    if source.is_firsthand { text.add("  firsthand\n") }
    for name in source.cites { text.add("  cites: {name.name}\n") }

    if source.is_broken { text.add("  oops\n") }
  }

  text
}

fn leads(sources: [DrawnSource], from: Int, to: Int) -> Bool {
  not sources[from].is_broken
    and not sources[to].is_broken
    and sources[from].cites.has(Name.all[to])
}

// Tries every walk of up to `steps` links.
fn reaches_evidence(sources: [DrawnSource], from: Int, steps: Int) -> Bool {
  if sources[from].is_firsthand { return true }
  steps > 0
    and [0, 1, 2, 3].any(
      to => leads(sources, from, to) and reaches_evidence(sources, to, steps - 1)
    )
}

fn can_walk(sources: [DrawnSource], from: Int, steps: Int) -> Bool {
  steps == 0
    or [0, 1, 2, 3].any(to => leads(sources, from, to) and can_walk(sources, to, steps - 1))
}

fn expect_walk(sources: [DrawnSource], start: Int, way: [Size]) {
  expect way[0] == start
  for step in 1..way.size { expect leads(sources, way[step - 1], way[step]) }
}

test "agrees with trying every walk" (sources: [DrawnSource; 4]) {
  support = Support(notebook.parse(written(sources)).entries)
  for start in 0..4 {
    verdict = support.verdict(start)
    if sources[start].is_broken {
      expect verdict == :malformed
    } else if reaches_evidence(sources, start, 4) {
      route = route_of(start, verdict)
      expect_walk(sources, start, route)
      expect sources[route[route.size - 1]].is_firsthand
    } else if can_walk(sources, start, 4) {  // Among four entries, such a walk repeats one.
      :circular(way) = verdict else panic("it should be circular")
      expect_walk(sources, start, way)
      expect way[..way.size - 1].has(way[way.size - 1]) and Set.of(way).size == way.size - 1
    } else {
      expect verdict == :unsupported
    }
  }
}
