import random

fn set_of(ends: [(Int, Int)]) -> ValueSet {
  ValueSet(ends.map(((a, b)) => Span { low: min(a, b), high: max(a, b) }))
}

test "spans that overlap or touch become one" {
  expect set_of([(7, 9), (1, 3), (4, 5), (8, 8)]).spans
    == [Span { low: 1, high: 5 }, Span { low: 7, high: 9 }]
}

test "a set can reach both ends of Int" {
  (least, most) = (Int.min_value(), Int.max_value())
  expect set_of([]).complement() == set_of([(least, most)])
  expect set_of([(least, most)]).complement().is_empty()
  expect set_of([(least, least), (most, most)]).complement() == set_of([(least + 1, most - 1)])
}

test "the quick comparisons agree with the intersection" (a: [(Int, Int)], b: [(Int, Int)]) {
  (first, second) = (set_of(a), set_of(b))
  expect first.overlaps(second) == not first.intersection(second).is_empty()
  expect first.is_within(second) == (first.intersection(second) == first)
  expect first.is_within(ValueSet(first.spans + second.spans))
}

test "scattered sets compare by their bits as they would by their spans" (seed: u64) {
  var rng = random.new(seed)
  runs = List.filled_by(100, at => (100 * at, 100 * at + [0, 1, 70][rng.below(3)]))

  // Each takes a stretch of the runs, so two often share none or one, or one is within the other.
  sets = List.filled_by(2, _ => {
    start = [0, 1, 49, 50][rng.below(4)]
    set_of(runs[start..start + 49 + rng.below(2)])
  })

  (first, second) = (sets[0], sets[1])
  expect first.bits is not none and second.bits is not none
  expect first.overlaps(second) == not first.intersection(second).is_empty()
  expect first.is_within(second) == (first.intersection(second) == first)
}

test "numbers that are negative or far apart get no bits" {
  step = each(-2, 1 << 50)
  expect set_of(List.filled_by(100, at => (step * at, step * at))).bits is none
}
