import ./notebook

fn first_verdict(input: Str) -> Verdict { Support(notebook.parse(input).entries).verdict(0) }

// The entries that an argument passes, if it has no group.
fn route_of(start: Size, verdict: Verdict) -> List<Size> {
  :stands(steps, _) = verdict else panic("it should stand")
  route = [start] + steps.flat_map(step => copy step.premises)
  expect steps.map(step => step.thesis) == route[..route.size - 1]
  route
}

test "support that only goes around in a circle is rejected, with its loop" {
  expect first_verdict("conclusion c: C\n rests on: c") == :circular([0, 0])
  expect first_verdict(
    "conclusion c: C\n rests on: a\nsource a: A\n cites: b\nsource b: B\n cites: a"
  ) == :circular([0, 1, 2, 1])
}

test "a circle that also reaches firsthand evidence stands" {
  input = """
    conclusion c: C
      rests on: a
    source a: A
      cites: b
    source b: B
      cites: a, lab
    source lab: Lab
      firsthand
    """
  expect route_of(0, first_verdict(input)) == [0, 1, 2, 3]
}

test "two ways to the same dead end aren't a loop" {
  expect first_verdict("conclusion c: C\n rests on: a, b\nclaim a: A\n rests on: b\nsource b: B")
    == :unsupported
}

test "a malformed entry is neither evidence nor a way to it" {
  expect first_verdict("conclusion c: C\n rests on: s\nsource s: S\n firsthand\n oops")
    == :unsupported
  expect first_verdict(
    "conclusion c: C\n rests on: a\nclaim a\n rests on: s\nsource s: S\n firsthand"
  ) == :unsupported
  expect first_verdict("conclusion c\n rests on: s\nsource s: S\n firsthand") == :malformed
}

type Name = a | b | c | d | e
data Sketch { is_firsthand: Bool, is_broken: Bool, cites: List<Name> }

// Sketches a to d become sources. No entry is named e.
fn written(sketches: [Sketch]) -> Text {
  var text = ""
  for at, sketch in sketches {
    text.add("source {Name.all[at].name}: Title\n")
    if sketch.is_firsthand { text.add("  firsthand\n") }
    for name in sketch.cites { text.add("  cites: {name.name}\n") }

    if sketch.is_broken { text.add("  oops\n") }
  }

  text
}

fn leads(sketches: [Sketch], from: Int, to: Int) -> Bool {
  not sketches[from].is_broken
    and not sketches[to].is_broken
    and sketches[from].cites.has(Name.all[to])
}

// Tries every walk of up to `steps` links.
fn reaches_evidence(sketches: [Sketch], from: Int, steps: Int) -> Bool {
  if sketches[from].is_firsthand { return true }
  steps > 0
    and [0, 1, 2, 3].any(
      to => leads(sketches, from, to) and reaches_evidence(sketches, to, steps - 1)
    )
}

fn can_walk(sketches: [Sketch], from: Int, steps: Int) -> Bool {
  steps == 0
    or [0, 1, 2, 3].any(to => leads(sketches, from, to) and can_walk(sketches, to, steps - 1))
}

fn expect_walk(sketches: [Sketch], start: Int, way: [Size]) {
  expect way[0] == start
  for step in 1..way.size { expect leads(sketches, way[step - 1], way[step]) }
}

test "agrees with trying every walk" (sketches: [Sketch; 4]) {
  support = Support(notebook.parse(written(sketches)).entries)
  for start in 0..4 {
    verdict = support.verdict(start)
    if sketches[start].is_broken {
      expect verdict == :malformed
    } else if reaches_evidence(sketches, start, 4) {
      route = route_of(start, verdict)
      expect_walk(sketches, start, route)
      expect sketches[route[route.size - 1]].is_firsthand
    } else if can_walk(sketches, start, 4) {  // Among four entries, such a walk repeats one.
      :circular(way) = verdict else panic("it should be circular")
      expect_walk(sketches, start, way)
      expect way[..way.size - 1].has(way[way.size - 1]) and Set.of(way).size == way.size - 1
    } else {
      expect verdict == :unsupported
    }
  }
}
