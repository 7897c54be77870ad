import random
import ./helpers { between }
import ./tags { Qualifier }

fn every_fit(passage: [Int], runs: [Run], from: Size) -> List<Fit> {
  run = runs.first() else return [[]]
  var fits = List<Fit>()
  for start in from..passage.size {
    if passage.slice(start, start + run.size) != run[..] { continue }
    for rest in every_fit(passage, runs[1..], start + run.size) {
      fits.push([between(start, start + run.size)] + rest)
    }
  }

  fits
}

fn drops_any(word_count: Size, qualifiers: [Qualifier], fit: Fit) -> Bool {
  var is_kept = List.filled(word_count, false)
  for kept in fit {
    for at in kept.start..kept.end { is_kept[at] = true }
  }

  qualifiers.any(q => {
    is_kept[q.words.start..q.words.end].has(false)
      and is_kept[q.statement.start..q.statement.end].has(true)
  })
}

// Returns the kind of answer, as a number from 0 to 3.
fn compare_with_every_fit(passage: [Int], qualifiers: [Qualifier], runs: [Run]) -> Int {
  fits = every_fit(passage, runs, 0)
  dropping = fits.filter(fit => drops_any(passage.size, qualifiers, fit))
  match judge(passage, Tags(passage.size, copy qualifiers), runs) {
    :absent => {
      expect fits.is_empty()
      0
    }
    :faithful => {
      expect fits.size > 0 and dropping.is_empty()
      1
    }
    :always_drops(fit) => {
      expect dropping.has(fit) and dropping.size == fits.size
      2
    }
    :sometimes_drops(fit) => {
      expect dropping.has(fit) and dropping.size < fits.size
      3
    }
  }
}

test "agrees with listing every fit, in passages of few different words" {
  var rng = random.new(2027), answers = [0; 4]
  for _ in 0..30_000 {
    size = 1 + rng.below(12)
    passage = List.filled_by(size, _ => Int(rng.below(2)))
    runs: List<Run> = List.filled_by(
      1 + rng.below(4),
      _ => Run(List.filled_by(1 + rng.below(2), _ => Int(rng.below(2)))),
    )
    qualifiers = List.filled_by(rng.below(4), _ => {
      start = rng.below(size)
      end = min(start + 1 + rng.below(2), size)
      statement = between(max(start - rng.below(4), 0), min(end + rng.below(4), size))
      Qualifier { words: between(start, end), statement }
    })

    answers[compare_with_every_fit(passage, qualifiers, runs)] += 1
  }

  expect answers.all(count => count > 1000)
}

test "the fit that's shown is the first, with its runs close together" {
  tags = Tags(6, [Qualifier { words: between(3, 4), statement: between(0, 6) }])
  expect judge([1, 9, 1, 0, 2, 2], tags, [[1], [2]])
    == :always_drops([between(2, 3), between(4, 5)])
}

test "a quotation with too many fits to list is still judged" {
  tags = Tags(1000, [Qualifier { words: between(500, 501), statement: between(0, 1000) }])
  expect judge(List.filled(1000, 7), tags, List.filled(100, Run([7]))) is :sometimes_drops(_)
}
