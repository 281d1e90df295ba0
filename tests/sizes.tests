// Lists of a real rate chart's size. Work that grows too fast runs into the limit on a test's
// steps.

import rulegrid { Layout, Rule, RuleList, at_most, block, number_field }

test "two thousand \"up to\" weights can be shown and painted" {
  rules = List.filled_by(2000, at => Rule { name: "", when: [at_most("kg", at + 1)], outcome: at })
  grid = RuleList([number_field("kg", 1, 2000)], rules).grid(Layout { down: ["kg"] })
  expect grid.cells().map(row => row[0].sources) == List.filled_by(2000, at => [at].list())
  expect grid.paint(block((0, 0), (9, 0)), -1).removed == List.filled_by(10, at => at)
}
