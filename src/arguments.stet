// Finds an argument for each thesis that has one. A thesis holds if it's given, or if all the
// premises in one of its alternatives hold. Theses are numbered by their positions, and may form
// loops.

pub data Thesis { is_given: Bool, alternatives: List<List<Size>> }

// One thesis of an argument, and the alternative that it uses.
pub data Step { thesis: Size, premises: List<Size>, height: Size }

pub type Arguments {
  pub readonly theses: List<Thesis>,
  // The length of the longest chain in each thesis's best argument, or none if it has no argument.
  pub readonly heights: List<Size?>,
  // The alternative that each thesis uses, unless it's given or has no argument.
  choices: List<Size?>,
}
  claim @heights.size == @theses.size and @choices.size == @theses.size
  claim are_earned(@theses, @heights) and is_none_missed(@theses, @heights)
  claim every at in 0..@theses.size {
    if @choices[at] is some(choice) {
      choice < @theses[at].alternatives.size
        and @heights[at] is some(height)
        and are_below(@theses[at].alternatives[choice], height, @heights)
    }
  }

spec fn are_below(premises: [Size], height: Int, heights: [Size?]) -> Bool {
  every premise in premises {
    premise < heights.size and heights[premise] is some(lower) and lower < height
  }
}

// A thesis only has a height if it's given, or has an alternative whose premises are all lower.
spec fn are_earned(theses: [Thesis], heights: [Size?]) -> Bool {
  heights.size == theses.size and every at in 0..theses.size {
    if heights[at] is some(height) {
      theses[at].is_given
        or (height > 0
          and any premises in theses[at].alternatives { are_below(premises, height, heights) })
    }
  }
}

// A thesis only lacks a height if it isn't given, and each alternative has a premise that lacks
// one.
spec fn is_none_missed(theses: [Thesis], heights: [Size?]) -> Bool {
  heights.size == theses.size and every at in 0..theses.size {
    if heights[at] is none {
      not theses[at].is_given and every premises in theses[at].alternatives {
        any premise in premises { premise < heights.size and heights[premise] is none }
      }
    }
  }
}

pub fn Arguments.new(take theses: List<Thesis>) -> Arguments {
  claim result.theses == old theses

  heights = heights_of(theses)
  choices = List.filled_by(theses.size, at => choice_of(theses[at], heights[at], heights))
  Arguments { theses, heights, choices }
}

fn choice_of(thesis: Thesis, height: Size?, heights: [Size?]) -> Size? {
  claim if result is some(choice) {
    choice < thesis.alternatives.size
      and height is some(known)
      and are_below(thesis.alternatives[choice], known, heights)
  }

  known = try height
  if thesis.is_given { return none }
  thesis.alternatives.find_where(premises => {
    premises.all(premise => heights[premise] is some(lower) and lower < known)
  })
}

// An alternative of a thesis. Its first `met` premises are known to hold.
data Candidate { thesis: Size, alternative: Size, met: Size = 0 }

spec fn is_sound(candidate: Candidate, theses: [Thesis], heights: [Size?]) -> Bool {
  thesis = theses.get(candidate.thesis) else return false
  premises = thesis.alternatives.get(candidate.alternative) else return false
  candidate.met <= premises.size and every at in 0..candidate.met {
    premises[at] < heights.size and heights[premises[at]] is not none
  }
}

spec fn are_sound(candidates: [Candidate], theses: [Thesis], heights: [Size?]) -> Bool {
  every candidate in candidates { is_sound(candidate, theses, heights) }
}

spec fn is_shown(at: Size, theses: [Thesis], heights: [Size?]) -> Bool {
  at < theses.size and any premises in theses[at].alternatives {
    every premise in premises { premise < heights.size and heights[premise] is not none }
  }
}

spec fn lists(candidates: [Candidate], thesis: Int, alternative: Int) -> Bool {
  any candidate in candidates {
    candidate.thesis == thesis and candidate.alternative == alternative
  }
}

// Whether the alternative waits for one of its premises that has no height.
spec fn is_waiting(
  thesis: Int,
  alternative: Int,
  premises: [Size],
  heights: [Size?],
  waiting: [List<Candidate>],
) -> Bool {
  any premise in premises {
    premise < heights.size
      and premise < waiting.size
      and heights[premise] is none
      and lists(waiting[premise], thesis, alternative)
  }
}

// Works upward from what's given, a height at a time, so that a loop can never vouch for itself. A
// candidate waits for one premise at a time, so each of its premises is looked at twice at most.
fn heights_of(theses: [Thesis]) -> List<Size?> {
  claim are_earned(theses, result) and is_none_missed(theses, result)

  var heights: List<Size?> = theses.map(thesis => if thesis.is_given { 0 } else { none })
  var waiting = List.filled(theses.size, List<Candidate>())
  var woken = all_candidates(theses), height = 0
  while woken.size > 0 {
    invariant height >= 0 and waiting.size == theses.size and are_earned(theses, heights)
    invariant every at in 0..theses.size {
      if heights[at] is some(known) { known <= height } else { not theses[at].is_given }
    }

    // No candidate has passed over a premise that lacks a height.
    invariant are_sound(woken, theses, heights)
      and every others in waiting { are_sound(others, theses, heights) }

    // No alternative is forgotten until its thesis has a height.
    invariant every at in 0..theses.size {
      every alternative, premises in theses[at].alternatives {
        heights[at] is not none
          or lists(woken, at, alternative)
          or is_waiting(at, alternative, premises, heights, waiting)
      }
    }

    shown = advance(theses, heights, woken, edit waiting)
    height += 1
    woken = settle(shown, height, edit heights, waiting)
  }

  heights
}

fn all_candidates(theses: [Thesis]) -> List<Candidate> {
  claim every candidate in result {
    candidate.met == 0
      and candidate.thesis < theses.size
      and candidate.alternative < theses[candidate.thesis].alternatives.size
  }

  claim every at in 0..theses.size {
    every alternative in 0..theses[at].alternatives.size { lists(result, at, alternative) }
  }

  var candidates = List<Candidate>()
  for at, thesis in theses {
    for alternative in 0..thesis.alternatives.size {
      candidates.push(Candidate { thesis: at, alternative })
    }
  }

  candidates
}

// Has each candidate wait for its next premise that has no height yet. Returns the theses of those
// that have no such premise.
fn advance(
  theses: [Thesis],
  heights: [Size?],
  candidates: [Candidate],
  edit waiting: List<List<Candidate>>,
) -> List<Size> {
  proved require waiting.size == theses.size and heights.size == theses.size
  proved require are_sound(candidates, theses, heights)
  proved require every others in waiting { are_sound(others, theses, heights) }
  claim waiting.size == theses.size
  claim every others in waiting { are_sound(others, theses, heights) }
  claim every at in 0..waiting.size {
    every candidate in (old waiting)[at] { waiting[at].has(candidate) }
  }

  claim every at in result { is_shown(at, theses, heights) }
  claim every candidate in candidates {
    result.has(candidate.thesis)
      or is_waiting(
        candidate.thesis,
        candidate.alternative,
        theses[candidate.thesis].alternatives[candidate.alternative],
        heights,
        waiting,
      )
  }

  var shown = List<Size>()
  for candidate in candidates {
    premises = theses[candidate.thesis].alternatives[candidate.alternative]
    var met = candidate.met
    while met < premises.size and heights[premises[met]] is not none {
      invariant is_sound(Candidate { ..candidate, met }, theses, heights)

      met += 1
    }

    if met < premises.size {
      waiting[premises[met]].push(Candidate { ..candidate, met })
    } else {
      shown.push(candidate.thesis)
    }
  }

  shown
}

// Gives `height` to those theses that have none yet, and returns the candidates that waited for
// them.
fn settle(
  shown: [Size],
  height: Size,
  edit heights: List<Size?>,
  waiting: [List<Candidate>],
) -> List<Candidate> {
  proved require waiting.size == heights.size
  claim heights.size == old heights.size
  claim every at in 0..heights.size {
    if (old heights)[at] is none and shown.has(at) {
      heights[at] == height and every candidate in waiting[at] { result.has(candidate) }
    } else {
      heights[at] == (old heights)[at]
    }
  }

  claim every candidate in result {
    any others in waiting { others.has(candidate) }
  }

  var woken = List<Candidate>()
  for at in shown {
    if heights[at] is none {
      heights[at] = height
      woken.extend(waiting[at])
    }
  }

  woken
}

pub fn Arguments.holds(self, at: Size) -> Bool { @heights[at] is not none }

pub spec fn is_given(theses: [Thesis], at: Int) -> Bool { theses.get(at)?.is_given == true }

// The steps are in depth-first order, and no thesis has two. One that's given needs no step.
pub fn Arguments.argument(self, start: Size) -> List<Step>? {
  claim (result is not none) == @holds(start)
  claim if result is some(steps) {
    (if steps.size == 0 { is_given(@theses, start) } else { steps[0].thesis == start })
      and every step in steps {
        step.thesis < @theses.size
          and @theses[step.thesis].alternatives.has(step.premises)
          and @heights[step.thesis] == step.height
          and every premise in step.premises {
            is_given(@theses, premise)
              or any lower in steps { lower.thesis == premise and lower.height < step.height }
          }
      }
  }

  if not @holds(start) { return none }
  var steps = List<Step>(), pending: List<Size> = [start], argued = Set<Size>()
  while pending.pop() is some(at) {
    invariant if steps.size == 0 {
      argued.size == 0 and (pending == [start] or (pending.size == 0 and is_given(@theses, start)))
    } else {
      steps[0].thesis == start
    }

    invariant every done in argued {
      any step in steps { step.thesis == done }
    }

    invariant every step in steps {
      step.thesis < @theses.size
        and @theses[step.thesis].alternatives.has(step.premises)
        and @heights[step.thesis] == step.height
        and are_below(step.premises, step.height, @heights)
    }

    invariant every step in steps {
      every premise in step.premises {
        is_given(@theses, premise) or argued.has(premise) or pending.has(premise)
      }
    }

    if @theses[at].is_given or not argued.add(at) { continue }
    (some(height), some(choice)) =
      (@heights[at], @choices[at]) else panic("the premises of a chosen alternative hold")
    premises = @theses[at].alternatives[choice]
    for premise in reverse premises { pending.push(premise) }

    steps.push(Step { thesis: at, premises, height })
  }

  steps
}
