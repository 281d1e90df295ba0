fn set_of(ends: [(Int, Int)]) -> ValueSet {
  ValueSet(ends.map(((a, b)) => Span { low: min(a, b), high: max(a, b) }))
}

test "spans that overlap or touch become one" {
  expect set_of([(7, 9), (1, 3), (4, 5), (8, 8)]).spans
    == [Span { low: 1, high: 5 }, Span { low: 7, high: 9 }]
}

test "a set can reach both ends of Int" {
  (least, most) = (Int.min_value(), Int.max_value())
  expect set_of([]).complement() == set_of([(least, most)])
  expect set_of([(least, most)]).complement().is_empty()
  expect set_of([(least, least), (most, most)]).complement() == set_of([(least + 1, most - 1)])
}

test "the quick comparisons agree with the intersection" (a: [(Int, Int)], b: [(Int, Int)]) {
  (first, second) = (set_of(a), set_of(b))
  expect first.overlaps(second) == not first.intersection(second).is_empty()
  expect first.is_within(second) == (first.intersection(second) == first)
  expect first.is_within(first.union(second))
}
