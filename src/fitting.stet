// Weighs every way that a quotation fits its passage. There can be astronomically many, so they're
// never listed. Here a word is a number, and a quotation is the runs of words between its ellipses.
import ./span { Span }
import ./tags { Tags }

pub type Run = List<Int> where it.size > 0

// The span of the passage that each run is taken from. They're in order, and don't overlap.
pub type Fit = List<Span>

pub type Fitting =
  | absent
  | faithful              // It fits, and no fit drops a qualifier.
  | always_drops(Fit)     // Every fit drops a qualifier, as this one does.
  | sometimes_drops(Fit)  // This fit drops a qualifier, and another drops none.

pub fn judge(passage: [Int], tags: Tags, runs: [Run]) -> Fitting {
  require tags.word_count == passage.size and runs.size > 0

  earliest = earliest_fit(passage, runs) else return :absent
  latest = latest_fit(passage, runs, earliest, passage.size)
  dropping = dropping_fit(passage, tags, runs, earliest, latest) else return :faithful

  // A reader would expect the first fit, with its runs close together, so show that if it will do.
  closest = latest_fit(passage, runs, earliest, earliest[runs.size - 1].end)
  shown = if tags.dropped_by(closest).is_empty() { dropping } else { closest }
  if has_faithful_fit(passage, tags, runs, earliest, latest) {
    :sometimes_drops(shown)
  } else {
    :always_drops(shown)
  }
}

fn is_at(passage: [Int], run: Run, start: Size) -> Bool {
  start + run.size <= passage.size and passage[start..start + run.size] == run
}

fn span_at(run: Run, start: Size) -> Span { Span { start, end: start + run.size } }

// No fit has any run earlier than this one has it.
fn earliest_fit(passage: [Int], runs: [Run]) -> Fit? {
  var fit = List<Span>(), start: Size = 0
  for run in runs {
    while not is_at(passage, run, start) {
      if start >= passage.size { return none }
      start += 1
    }

    fit.push(span_at(run, start))
    start += run.size
  }

  fit
}

// No fit that ends by `end` has any run later than this one has it. `known` is one such fit.
fn latest_fit(passage: [Int], runs: [Run], known: Fit, end: Size) -> Fit {
  var fit = copy known
  for at in reverse 0..runs.size {
    limit = if at + 1 < runs.size { fit[at + 1].start } else { end }
    var start: Size = limit - runs[at].size
    while not is_at(passage, runs[at], start) { start -= 1 }

    fit[at] = span_at(runs[at], start)
  }

  fit
}

// Wherever a run is, the gaps beside it are widest when the runs before it are at their earliest,
// and those after it at their latest. So if any fit drops a qualifier, one of that shape does.
fn dropping_fit(passage: [Int], tags: Tags, runs: [Run], earliest: Fit, latest: Fit) -> Fit? {
  for at, run in runs {
    before = if at > 0 { earliest[at - 1].end } else { 0 }
    after = if at + 1 < runs.size { latest[at + 1].start } else { passage.size }
    for start in earliest[at].start..latest[at].start + 1 {
      if not is_at(passage, run, start) { continue }
      if not (tags.may_skip(before, start) and tags.may_skip(start + run.size, after)) {
        return earliest[..at] + [span_at(run, start)] + latest[at + 1..]
      }
    }
  }

  none
}

// Works through the runs, keeping the places where those so far can end without dropping anything.
fn has_faithful_fit(passage: [Int], tags: Tags, runs: [Run], earliest: Fit, latest: Fit) -> Bool {
  var ends: List<Size> = [0]
  for at, run in runs {
    ends = next_ends(passage, tags, run, ends, earliest[at].start, latest[at].start)
  }

  ends.any(end => tags.may_skip(end, passage.size))
}

// Where `run` can end, if it starts from `first` to `last`, after a safe gap from one of `ends`.
fn next_ends(
  passage: [Int],
  tags: Tags,
  run: Run,
  ends: [Size],
  first: Size,
  last: Size,
) -> List<Size> {
  var found = List<Size>(), passed = List<Size>(), next = 0
  for start in first..last + 1 {
    if not is_at(passage, run, start) { continue }
    while next < ends.size and ends[next] <= start {
      passed.push(ends[next])
      next += 1
    }

    // Of the ends that can resume this late, the nearest leaves out the least.
    while passed.last() is some(end) and not tags.may_resume(end, start) { _ = passed.pop() }

    if passed.last() is some(end) and tags.may_skip(end, start) { found.push(start + run.size) }
  }

  found
}
