import ./helpers { between }

test "a qualifier is dropped if any of it is lost, and any of its statement is kept" {
  qualifier = Qualifier { words: between(3, 5), statement: between(1, 6) }
  expect qualifier.is_dropped_by([between(1, 3), between(5, 6)])
  expect qualifier.is_dropped_by([between(1, 4)]) and qualifier.is_dropped_by([between(5, 8)])
  expect not qualifier.is_dropped_by([between(0, 1), between(6, 8)])
  expect not qualifier.is_dropped_by([between(1, 2), between(3, 4), between(4, 5)])
}

test "a gap may be skipped exactly when the words beside it drop nothing in it" {
  start = each(0..5)
  end = each(start + 1..6)
  statement = between(each(0..start + 1), each(end..6))
  tags = Tags(5, [Qualifier { words: between(start, end), statement }])
  for from in 0..=5 {
    for to in from..=5 {
      is_beside = statement.has(from - 1) or statement.has(to)
      expect tags.may_skip(from, to)
        == not (is_beside and between(from, to).overlaps(between(start, end)))
    }
  }
}
