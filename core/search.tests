import ./space { Limit }
import ./value_set { Span, ValueSet }

fn cube(fields: Size, high: Int) -> Space {
  Space(List.filled(fields, ValueSet([Span { low: 0, high }])))
}

// Each limit is a field, and its lowest and highest values.
fn cover(limits: [(Size, Int, Int)]) -> Frozen<Region> {
  Frozen.of(Region {
    limits: limits.map(((field, low, high)) => Limit {
      field,
      values: Frozen.of(ValueSet([Span { low, high }])),
    }),
  })
}

test "the one point in the middle of a pinwheel is found" {
  var covers: List<Frozen<Region>> = [
    cover([(0, 0, 5), (1, 0, 4)]),
    cover([(0, 6, 9), (1, 0, 5)]),
    cover([(0, 5, 9), (1, 6, 9)]),
    cover([(0, 0, 4), (1, 5, 9)]),
  ]
  expect find_uncovered(cube(2, 9), covers) == [5, 5]

  covers.push(cover([(0, 5, 5)]))
  expect find_uncovered(cube(2, 9), covers) is none
}

test "a cover that contradicts itself covers nothing" {
  expect find_uncovered(cube(1, 1), [cover([(0, 0, 0), (0, 1, 1)]), cover([(0, 0, 0)])]) == [1]
}

test "the one point that's left of 2^200 is found" {
  covers = List.filled_by(200, field => cover([(field, 0, 0)]))
  expect find_uncovered(cube(200, 1), covers) == List.filled(200, 1)
}

test "covers that don't matter aren't tried in every combination" {
  bystanders = List.filled_by(50, at => cover([(3 + 2 * at, 0, 0), (4 + 2 * at, 0, 0)]))
  corners = List.filled_by(
    8,
    at => cover(List.filled_by(3, field => (field, (at >> field) & 1, (at >> field) & 1))),
  )
  expect find_uncovered(cube(103, 1), bystanders + corners) is none
}
