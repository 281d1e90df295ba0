// The cuts of x, where x and y both go from 1 to 9.
fn cuts_of_x(
  rules: [(List<Condition>, Char)],
  fixed: [Condition] = [],
  keep_apart: [Condition] = [],
) -> List<Int> {
  list = RuleList(
    [number_field("x", 1, 9), number_field("y", 1, 9)],
    rules.map(((when, outcome)) => Rule { name: "", when, outcome }),
  )
  area = list.schema.inputs.intersect_region(list.schema.region_of(fixed)) else panic("no inputs")
  list.cuts_of(area, 0, list.schema.region_of(keep_apart).limits)
}

test "a field is cut where the outcome changes, and not where only the rule does" {
  expect cuts_of_x([([at_most("x", 2)], 'a'), ([at_most("x", 4)], 'a'), ([at_most("x", 7)], 'b')])
    == [5, 8]
}

test "a hidden rule makes no cut" {
  expect cuts_of_x([([at_most("y", 4)], 'a'), ([at_least("y", 5)], 'b'), ([exactly("x", 3)], 'c')])
    .is_empty()
}

test "neighbors that are mixed in different ways stay apart" {
  expect cuts_of_x([
    ([at_most("x", 4), at_most("y", 4)], 'a'),
    ([at_least("x", 5), at_least("y", 5)], 'a'),
    ([], 'b'),
  ]) == [5]
}

test "a difference outside the fixed values makes no cut" {
  rules: List<(List<Condition>, Char)> = [([exactly("x", 5), exactly("y", 1)], 'a')]
  expect cuts_of_x(rules) == [5, 6]
  expect cuts_of_x(rules, fixed: [exactly("y", 2)]).is_empty()

  allowed = Allowed.ranges([Span { low: 1, high: 4 }, Span { low: 6, high: 9 }])
  expect cuts_of_x(rules, fixed: [Condition { field: "x", allowed }]).is_empty()
}

test "values that agree can be kept apart" {
  expect cuts_of_x([], keep_apart: [between("x", 3, 4), exactly("y", 7), at_least("x", 20)])
    == [3, 5]
}
