// Weighs every way that a quotation fits its passage. There can be astronomically many, so they're
// never listed. Here a word is a number, and a quotation is the runs of words between its ellipses.
import ./span { Span }
import ./tags { Qualifier, Tags, breaks_off_before, drops, keeps, resumes_after }

pub type Run = List<Int> where it.size > 0

// The span of the passage that each run is taken from. They're in order, and don't overlap.
pub type Fit = List<Span>

pub type Fitting =
  | absent
  | faithful              // It fits, and no fit drops a qualifier.
  | always_drops(Fit)     // Every fit drops a qualifier, as this one does.
  | sometimes_drops(Fit)  // This fit drops a qualifier, and another drops none.

spec fn occurs(passage: [Int], run: [Int], start: Int) -> Bool {
  0 <= start and start + run.size <= passage.size and passage[start..start + run.size] == run
}

spec fn holds_run(passage: [Int], run: [Int], span: Span) -> Bool {
  span.end == span.start + run.size and occurs(passage, run, span.start)
}

pub spec fn is_fit(passage: [Int], runs: [Run], fit: [Span]) -> Bool {
  fit.size == runs.size
    and (every at in 0..fit.size { holds_run(passage, runs[at], fit[at]) })
    and every later in 0..fit.size {
      every earlier in 0..later { fit[earlier].end <= fit[later].start }
    }
}

pub spec fn drops_a_qualifier(tags: Tags, fit: [Span]) -> Bool {
  any qualifier in tags.qualifiers { drops(fit, qualifier) }
}

pub fn judge(passage: [Int], tags: Tags, runs: [Run]) -> Fitting {
  require tags.word_count == passage.size and runs.size > 0

  // A quotation is never passed if it could have dropped a qualifier, and never absent if it fits.
  claim every fit: List<Span> {
    if is_fit(passage, runs, fit) {
      result is not :absent and (result is not :faithful or not drops_a_qualifier(tags, fit))
    }
  }

  claim if result is :faithful {
    any fit: List<Span> { is_fit(passage, runs, fit) }
  }

  // What it's accused of is real.
  claim if result is :always_drops(fit) | :sometimes_drops(fit) {
    is_fit(passage, runs, fit) and drops_a_qualifier(tags, fit)
  }

  earliest = earliest_fit(passage, runs) else return :absent
  latest = latest_fit(passage, runs, earliest, passage.size)
  dropping = dropping_fit(passage, tags, runs, earliest, latest) else return :faithful

  // A reader would expect the first fit, with its runs close together, so show that if it will do.
  closest = latest_fit(passage, runs, earliest, earliest[runs.size - 1].end)
  shown = if tags.dropped_by(closest).is_empty() { dropping } else { closest }
  if has_faithful_fit(passage, tags, runs, earliest, latest) {
    :sometimes_drops(shown)
  } else {
    :always_drops(shown)
  }
}

fn is_at(passage: [Int], run: Run, start: Size) -> Bool {
  claim result == occurs(passage, run, start)

  start + run.size <= passage.size and passage[start..start + run.size] == run
}

fn span_at(run: Run, start: Size) -> Span { Span { start, end: start + run.size } }

// No fit has any run earlier than this one has it.
fn earliest_fit(passage: [Int], runs: [Run]) -> Fit? {
  claim if result is some(found) { is_fit(passage, runs, found) }
  claim every other: List<Span> {
    if is_fit(passage, runs, other) {
      result is some(found) and every at in 0..runs.size { found[at].start <= other[at].start }
    }
  }

  var fit = List<Span>(), start: Size = 0
  for done, run in runs {
    invariant every other: List<Span> {
      if is_fit(passage, runs, other) {
        (every at in 0..done { fit[at].start <= other[at].start })
          and (done == runs.size or start <= other[done].start)
      }
    }

    while not is_at(passage, run, start) {
      if start >= passage.size { return none }
      start += 1
    }

    fit.push(span_at(run, start))
    start += run.size
  }

  fit
}

// No fit that ends by `end` has any run later than this one has it. `known` is one such fit.
fn latest_fit(passage: [Int], runs: [Run], known: Fit, end: Size) -> Fit {
  proved require is_fit(passage, runs, known) and every span in known { span.end <= end }
  claim is_fit(passage, runs, result)
  claim every other: List<Span> {
    if is_fit(passage, runs, other) and (every span in other { span.end <= end }) {
      every at in 0..runs.size { other[at].start <= result[at].start }
    }
  }

  var fit = copy known
  for at in reverse 0..runs.size {
    invariant every other: List<Span> {
      if is_fit(passage, runs, other) and (every span in other { span.end <= end }) {
        every done in at..runs.size { other[done].start <= fit[done].start }
      }
    }

    limit = if at + 1 < runs.size { fit[at + 1].start } else { end }
    var start: Size = limit - runs[at].size
    while not is_at(passage, runs[at], start) { start -= 1 }

    fit[at] = span_at(runs[at], start)
  }

  fit
}

// Wherever a run is, the gaps beside it are widest when the runs before it are at their earliest,
// and those after it at their latest. So if any fit drops a qualifier, one of that shape does.
fn dropping_fit(passage: [Int], tags: Tags, runs: [Run], earliest: Fit, latest: Fit) -> Fit? {
  proved require tags.word_count == passage.size
  proved require is_fit(passage, runs, earliest) and is_fit(passage, runs, latest)
  claim if result is some(fit) { is_fit(passage, runs, fit) and drops_a_qualifier(tags, fit) }
  claim if result is none {
    every fit: List<Span> {
      if is_fit(passage, runs, fit) and is_between(earliest, fit, latest) {
        not drops_a_qualifier(tags, fit)
      }
    }
  }

  for at, run in runs {
    invariant every fit: List<Span> {
      if is_fit(passage, runs, fit) and is_between(earliest, fit, latest) {
        every done in 0..at { has_safe_gaps(tags, fit, done) }
      }
    }

    before = if at > 0 { earliest[at - 1].end } else { 0 }
    after = if at + 1 < runs.size { latest[at + 1].start } else { passage.size }
    for start in earliest[at].start..latest[at].start + 1 {
      invariant every fit: List<Span> {
        if is_fit(passage, runs, fit)
            and is_between(earliest, fit, latest)
            and fit[at].start < start {
          has_safe_gaps(tags, fit, at)
        }
      }

      if not is_at(passage, run, start) { continue }
      if not (tags.may_skip(before, start) and tags.may_skip(start + run.size, after)) {
        widest = earliest[..at] + [span_at(run, start)] + latest[at + 1..]

        // The statement may be in this run, or in the one on the far side of the gap.
        proof unsafe_gap_drops(passage, tags, runs, widest, at - 1)
        proof unsafe_gap_drops(passage, tags, runs, widest, at)
        proof unsafe_gap_drops(passage, tags, runs, widest, at + 1)
        return widest
      }
    }
  }

  prove every fit: List<Span> {
    if is_fit(passage, runs, fit) and is_between(earliest, fit, latest) {
      not drops_a_qualifier(tags, fit)
    }
  } by {
    if is_fit(passage, runs, fit) and is_between(earliest, fit, latest) {
      safe_gaps_drop_nothing(passage, tags, runs, fit)
    }
  }

  none
}

// Works through the runs, keeping the places where those so far can end without dropping anything.
fn has_faithful_fit(passage: [Int], tags: Tags, runs: [Run], earliest: Fit, latest: Fit) -> Bool {
  var ends: List<Size> = [0]
  for at, run in runs {
    ends = next_ends(passage, tags, run, ends, earliest[at].start, latest[at].start)
  }

  ends.any(end => tags.may_skip(end, passage.size))
}

// Where `run` can end, if it starts from `first` to `last`, after a safe gap from one of `ends`.
fn next_ends(
  passage: [Int],
  tags: Tags,
  run: Run,
  ends: [Size],
  first: Size,
  last: Size,
) -> List<Size> {
  var found = List<Size>(), passed = List<Size>(), next = 0
  for start in first..last + 1 {
    if not is_at(passage, run, start) { continue }
    while next < ends.size and ends[next] <= start {
      passed.push(ends[next])
      next += 1
    }

    // Of the ends that can resume this late, the nearest leaves out the least.
    while passed.last() is some(end) and not tags.may_resume(end, start) { _ = passed.pop() }

    if passed.last() is some(end) and tags.may_skip(end, start) { found.push(start + run.size) }
  }

  found
}

spec fn is_between(earliest: [Span], fit: [Span], latest: [Span]) -> Bool {
  earliest.size == fit.size
    and latest.size == fit.size
    and every at in 0..fit.size { earliest[at].start <= fit[at].start <= latest[at].start }
}

// Whether no statement that goes on into this run has a word of its qualifier in a gap beside the
// run.
spec fn has_safe_gaps(tags: Tags, fit: [Span], at: Int) -> Bool {
  0 <= at < fit.size and every qualifier in tags.qualifiers {
    not resumes_after(qualifier, if at > 0 { fit[at - 1].end } else { 0 }, fit[at].start)
      and not breaks_off_before(
        qualifier,
        fit[at].end,
        if at + 1 < fit.size { fit[at + 1].start } else { tags.word_count },
      )
  }
}

// How many of the fit's spans come before this word.
spec fn spans_before(fit: [Span], word: Int) -> Int {
  claim 0 <= result <= fit.size
  claim result == 0 or fit[result - 1].end <= word
  claim every at in result..fit.size { word < fit[at].end }

  last = fit.last() else return 0
  if last.end <= word { fit.size } else { spans_before(fit[..fit.size - 1], word) }
}

proof fn safe_gaps_drop_nothing(passage: [Int], tags: Tags, runs: [Run], fit: [Span]) {
  require tags.word_count == passage.size and is_fit(passage, runs, fit)
  require every at in 0..fit.size { has_safe_gaps(tags, fit, at) }
  claim not drops_a_qualifier(tags, fit)

  prove every qualifier in tags.qualifiers {
    every word in qualifier.words.start..qualifier.words.end {
      keeps(fit, word) or every span in fit { not span.overlaps(qualifier.statement) }
    }
  } by {
    spec gap = spans_before(fit, word)
    prove gap == 0 or has_safe_gaps(tags, fit, gap - 1)
    prove gap == fit.size or has_safe_gaps(tags, fit, gap)
  }
}

proof fn unsafe_gap_drops(passage: [Int], tags: Tags, runs: [Run], fit: [Span], at: Int) {
  require is_fit(passage, runs, fit)
  claim if 0 <= at < fit.size and not has_safe_gaps(tags, fit, at) { drops_a_qualifier(tags, fit) }

  if not 0 <= at < fit.size { return }
  spec before = if at > 0 { fit[at - 1].end } else { 0 }
  spec after = if at + 1 < fit.size { fit[at + 1].start } else { tags.word_count }
  prove keeps(fit, fit[at].start) and keeps(fit, fit[at].end - 1)
  prove every qualifier in tags.qualifiers {
    if resumes_after(qualifier, before, fit[at].start) {
      not keeps(fit, max(qualifier.words.start, before)) and drops(fit, qualifier)
    }
  }

  prove every qualifier in tags.qualifiers {
    if breaks_off_before(qualifier, fit[at].end, after) {
      not keeps(fit, max(qualifier.words.start, fit[at].end)) and drops(fit, qualifier)
    }
  }
}
