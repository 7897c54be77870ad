// Finds an argument for each thesis that has one. A thesis holds if it's given, or if all the
// premises in one of its alternatives hold. Theses are numbered by their positions, and may form
// loops.

pub data Thesis { is_given: Bool, alternatives: List<List<Size>> }

// One thesis of an argument, and the alternative that it uses.
pub data Step { thesis: Size, premises: List<Size>, height: Size }

pub type Arguments {
  pub readonly theses: List<Thesis>,
  // The length of the longest chain in each thesis's best argument, or none if it has no argument.
  pub readonly heights: List<Size?>,
  // The alternative that each thesis uses, unless it's given or has no argument.
  choices: List<Size?>,
}

// Whether all the premises have a height, and it's less than `height`.
fn are_below(premises: [Size], height: Size, heights: [Size?]) -> Bool {
  premises.all(premise => heights[premise] is some(lower) and lower < height)
}

pub fn Arguments.new(take theses: List<Thesis>) -> Arguments {
  heights = heights_of(theses)
  choices = List.filled_by(theses.size, at => choice_of(theses[at], heights[at], heights))
  Arguments { theses, heights, choices }
}

fn choice_of(thesis: Thesis, height: Size?, heights: [Size?]) -> Size? {
  known = try height
  if thesis.is_given { return none }
  thesis.alternatives.find_where(premises => are_below(premises, known, heights))
}

// An alternative of a thesis. Its first `met` premises are known to hold.
data Candidate { thesis: Size, alternative: Size, met: Size = 0 }

// Works upward from what's given, a height at a time, so that a loop can never vouch for itself. A
// candidate waits for one premise at a time, so each of its premises is looked at just twice.
fn heights_of(theses: [Thesis]) -> List<Size?> {
  var heights: List<Size?> = theses.map(thesis => if thesis.is_given { 0 } else { none })
  var waiting = List.filled(theses.size, List<Candidate>())
  var woken = all_candidates(theses), height = 0
  while woken.size > 0 {
    shown = advance(theses, heights, woken, edit waiting)
    height += 1
    woken = settle(shown, height, edit heights, waiting)
  }

  heights
}

fn all_candidates(theses: [Thesis]) -> List<Candidate> {
  var candidates = List<Candidate>()
  for at, thesis in theses {
    for alternative in 0..thesis.alternatives.size {
      candidates.push(Candidate { thesis: at, alternative })
    }
  }

  candidates
}

// Has each candidate wait for its next premise that has no height yet. Returns the theses of those
// that have no such premise.
fn advance(
  theses: [Thesis],
  heights: [Size?],
  candidates: [Candidate],
  edit waiting: List<List<Candidate>>,
) -> List<Size> {
  var shown = List<Size>()
  for candidate in candidates {
    premises = theses[candidate.thesis].alternatives[candidate.alternative]
    var met = candidate.met
    while met < premises.size and heights[premises[met]] is not none { met += 1 }

    if met < premises.size {
      waiting[premises[met]].push(Candidate { ..candidate, met })
    } else {
      shown.push(candidate.thesis)
    }
  }

  shown
}

// Gives `height` to those theses that have none yet, and returns the candidates that waited for
// them.
fn settle(
  shown: [Size],
  height: Size,
  edit heights: List<Size?>,
  waiting: [List<Candidate>],
) -> List<Candidate> {
  var woken = List<Candidate>()
  for at in shown {
    if heights[at] is none {
      heights[at] = height
      woken.extend(waiting[at])
    }
  }

  woken
}

pub fn Arguments.holds(self, at: Size) -> Bool { @heights[at] is not none }

// The steps are in depth-first order, and no thesis has two. One that's given needs no step.
pub fn Arguments.argument(self, start: Size) -> List<Step>? {
  if not @holds(start) { return none }
  var steps = List<Step>(), pending: List<Size> = [start], argued = Set<Size>()
  while pending.pop() is some(at) {
    if @theses[at].is_given or not argued.add(at) { continue }
    (some(height), some(choice)) =
      (@heights[at], @choices[at]) else panic("the premises of a chosen alternative hold")
    premises = @theses[at].alternatives[choice]
    for premise in reverse premises { pending.push(premise) }

    steps.push(Step { thesis: at, premises, height })
  }

  steps
}
