// Each side is its lowest and highest values.
fn rectangle(sides: [(Int, Int)]) -> Space {
  Space(sides.map(((low, high)) => ValueSet([Span { low, high }])))
}

fn square() -> Space { rectangle([(0, 9), (0, 9)]) }

test "a hole in a corner leaves two parts, which each narrow one field" {
  parts = carve(square(), [rectangle([(0, 4), (0, 6)])], [])
  expect parts.size == 2
  expect parts.has(rectangle([(5, 9), (0, 9)])) and parts.has(rectangle([(0, 9), (7, 9)]))
}

test "no holes leave the whole, and holes that fill it leave nothing" {
  expect carve(square(), [], []) == [square()]
  expect carve(square(), [rectangle([(0, 4), (0, 9)]), rectangle([(5, 20), (0, 9)])], []).is_empty()
}

test "hidden points need no part, and don't narrow one" {
  hidden = Frozen.of(region_in(square(), rectangle([(0, 9), (7, 9)])))
  expect carve(square(), [rectangle([(0, 4), (0, 6)])], [hidden]) == [rectangle([(5, 9), (0, 9)])]
}

test "carving out all that's around a hole gives the hole back" {
  hole = rectangle([(3, 4), (2, 6)])
  expect carve(square(), carve(square(), [hole], []), []) == [hole]
}
