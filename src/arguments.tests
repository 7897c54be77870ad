import random

fn given() -> Thesis { Thesis { is_given: true, alternatives: [] } }

fn resting_on(take alternatives: List<List<Size>>) -> Thesis {
  Thesis { is_given: false, alternatives }
}

// Each step of the argument for the first thesis, as its thesis and then its premises.
fn first_argument(take theses: List<Thesis>) -> List<List<Size>>? {
  steps = try Arguments(theses).argument(0)
  steps.map(step => [step.thesis] + step.premises)
}

test "an alternative needs all of its premises, and a thesis just one alternative" {
  expect first_argument([resting_on([[1, 2]]), given(), resting_on([])]) is none
  expect first_argument([resting_on([[1, 2], [1, 1]]), given(), resting_on([])]) == [[0, 1, 1]]
}

test "nothing holds by way of itself" {
  expect first_argument([resting_on([[1, 2]]), given(), resting_on([[0]])]) is none
  expect first_argument([resting_on([[0, 1], [1]]), given()]) == [[0, 1]]
}

test "the alternative is the one whose longest chain is shortest, and then the first" {
  theses: List<Thesis> = [
    resting_on([[3, 1], [2, 3, 3], [2]]),
    resting_on([[2]]),
    resting_on([[3]]),
    given(),
  ]
  expect first_argument(theses) == [[0, 2, 3, 3], [2, 3]]
}

test "a shared premise gets one step, where a depth-first walk first meets it" {
  theses: List<Thesis> = [
    resting_on([[1, 2, 3]]),
    resting_on([[3]]),
    resting_on([[4]]),
    resting_on([[4]]),
    given(),
  ]
  expect first_argument(theses) == [[0, 1, 2, 3], [1, 3], [3, 4], [2, 4]]
}

fn holds_within(theses: [Thesis], at: Size, depth: Int) -> Bool {
  theses[at].is_given
    or (depth > 0 and theses[at].alternatives.any(premises => {
      premises.all(premise => holds_within(theses, premise, depth - 1))
    }))
}

test "a height is the least depth at which a search from the top finds an argument" {
  var rng = random.new(14)
  for _ in 0..5000 {
    theses = List.filled_by(5, _ => Thesis {
      is_given: rng.below(4) == 0,
      alternatives: List.filled_by(rng.below(3), _ => {
        List.filled_by(1 + rng.below(3), _ => Size(rng.below(5)))
      }),
    })

    arguments = Arguments(theses)
    for at in 0..5 {
      expect arguments.heights[at]
        == [0, 1, 2, 3, 4, 5].find_where(depth => { holds_within(theses, at, depth) })
    }
  }
}
