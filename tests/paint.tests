import rulegrid {
  Edit, Layout, Rule, RuleList, at_least, at_most, between, block, exactly, number_field, one_cell,
  one_of,
}
import ./helpers/shipping { chart_of, eu_apart, plain_rates, rates }

test "a block becomes one rule, which keeps to the fixed values" {
  grid =
    rates().grid(Layout { across: ["zone"], down: ["kg"], fixed: [one_of("speed", ["standard"])] })
  edited = grid.paint(block((2, 2), (1, 1)), 20, "sale")
  when =
    [one_of("zone", ["EU", "world"]), one_of("speed", ["standard"]), between("kg", 3, 30)].list()
  expect edited.list.rules[0] == Rule { name: "sale", when, outcome: 20 }
  expect edited.list.rules[1..] == rates().rules
}

test "a whole grid becomes one rule, however ragged its headings are" {
  grid = rates().grid(Layout { across: ["speed"], down: ["zone", "member", "kg"] })
  edited = grid.paint(block((0, 0), (grid.rows.size() - 1, grid.columns.size() - 1)), 7)
  expect edited.list.rules == [Rule { name: "painted", when: [], outcome: 7 }]
  expect edited.removed == [0, 1, 2, 3, 4]
}

test "painting a cell with its own outcome changes no rule" {
  expect rates()
      .grid(Layout { across: ["zone"], down: ["kg"] })
      .paint(one_cell(2, 1), 30).list.rules
    == rates().rules
}

test "the pieces of a block that have the outcome already add no rule" {
  grid = rates().grid(Layout { down: ["zone", "kg"], fixed: [one_of("speed", ["standard"])] })

  // The heavy parcels for the EU, at 30, and the light ones for the world, at 12.
  cells = block((3, 0), (4, 0))
  expect grid.paint(cells, 99).added == 2
  expect grid.paint(cells, each(12, 30)).added == 1
}

test "painting a cell again and again doesn't pile up rules" {
  var list = rates()
  for price in 40..50 {
    list = list.grid(Layout { across: ["zone"], down: ["kg"] }).paint(one_cell(2, 2), price).list
  }

  expect list.rules.size == rates().rules.size + 1
}

test "painting a cell back to its old outcome replaces the first painted rule" {
  dearer = plain_rates().grid(eu_apart()).paint(one_cell(0, 1), 20).list
  restored = dearer.grid(eu_apart()).paint(one_cell(0, 1), 12)
  expect restored.added == 1 and restored.removed == [0]

  when = [one_of("zone", ["EU"]), between("kg", 1, 10)].list()
  expect restored.list.rules == [Rule { name: "painted", when, outcome: 12 }] + plain_rates().rules
  expect chart_of(restored.list, eu_apart()) == chart_of(plain_rates(), eu_apart())
}

test "a list can be painted from nothing, out to the ends of Int" {
  (least, most) = (Int.min_value(), Int.max_value())
  grid = RuleList<Text>.new([number_field("n")], [])
    .grid(Layout { down: ["n"], keep_apart: [at_most("n", least), at_least("n", most)] })
  for row, expected in [
    exactly("n", least),
    between("n", least + 1, most - 1),
    exactly("n", most),
  ] {
    expect grid.paint(one_cell(row, 0), "yes").list.rules[0].when == [expected]
  }
}

// Gives 1 to 5 the outcome 0. Each rule is a name, and its lowest and highest values.
fn paint_low_half(rules: [(Str, Int, Int)]) -> Edit<Int> {
  list = RuleList([number_field("n", 1, 10)], rules.map(((name, low, high)) => Rule {
    name,
    when: [between("n", low, high)],
    outcome: 1,
  }))

  list.grid(Layout { fixed: [at_most("n", 5)] }).paint(one_cell(0, 0), 0, "new")
}

test "the new rule goes first, and one that it only partly hides stays" {
  edited = paint_low_half([("wide", 4, 6)])
  expect edited.added == 1 and edited.removed.is_empty()
  expect edited.list.rules == [
    Rule { name: "new", when: [between("n", 1, 5)], outcome: 0 },
    Rule { name: "wide", when: [between("n", 4, 6)], outcome: 1 },
  ]
}

test "a rule dies when the new rule and the earlier ones hide it together" {
  edited = paint_low_half([("inside", 2, 3), ("high", 6, 10), ("fallback", 1, 10)])
  expect edited.removed == [0, 2]
  expect edited.list.rules.map(rule => rule.name) == ["new", "high"]
}

test "a rule that was dead already stays" {
  edited = paint_low_half([("inside", 2, 3), ("hidden", 2, 2), ("out of range", 11, 12)])
  expect edited.list.rules.map(rule => rule.name) == ["new", "hidden", "out of range"]
}
