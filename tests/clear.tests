import rulegrid {
  Condition, Layout, Rule, RuleList, Value, at_least, at_most, between, block, choice_field,
  number_field, none_of, one_cell, one_of,
}
import ./helpers/shipping {
  account, plain_rates, rates_with_dead_rules, rates_with_staff, zone_by_kg,
}

test "no later rule takes over a cleared cell" {
  cleared = plain_rates().grid(zone_by_kg()).clear(one_cell(0, 1))
  expect account(cleared)
    == ["home 5, kept from 0", "light 12, piece from 1", "heavy EU 30, piece from 2"]
  expect cleared.removed.is_empty()
  expect cleared.list.grid(zone_by_kg()).chart(price => "{price}").trim_end() == """
    zone:     home  EU       world
    kg
    1 to 10   5     (empty)  12
    11 to 30  5     30       (empty)
    """
}

test "a dead rule is removed if it matches some of the block, and is otherwise kept" {
  cleared = rates_with_dead_rules().grid(zone_by_kg()).clear(one_cell(1, 1))
  expect account(cleared)
    == ["home 5, kept from 0", "light 12, kept from 1", "old home 4, kept from 4"]
  expect cleared.removed == [2, 3]
}

test "clearing keeps to the fixed conditions" {
  grid = rates_with_staff().grid(zone_by_kg([one_of("customer", ["staff"])]))
  expect grid.rows.size() == 1 and grid.columns.size() == 1
  expect grid.cell(0, 0).content == :single(2)

  cleared = grid.clear(one_cell(0, 0))
  expect account(cleared)
    == ["home 5, piece from 1", "light 12, piece from 2", "heavy EU 30, piece from 3"]
  expect cleared.removed == [0]
  expect cleared.list.rules.map(rule => rule.when)
    == plain_rates().rules.map(rule => rule.when + [one_of("customer", ["retail"])])
}

test "clearing an empty cell keeps every rule, and clearing the whole grid removes them all" {
  grid = plain_rates().grid(zone_by_kg())
  untouched = grid.clear(one_cell(1, 2))
  expect untouched.list.rules == plain_rates().rules
  expect untouched.origins.all(origin => origin.role is :kept)

  emptied = grid.clear(block((0, 0), (1, 2)))
  expect emptied.list.rules.is_empty() and emptied.removed == [0, 1, 2]
}

test "a piece has one condition on the field that it narrows, and the rest as they were written" {
  (abroad, from_2, to_99) = (none_of("zone", ["home"]), at_least("kg", 2), at_most("kg", 99))
  list =
    RuleList(plain_rates().fields(), [Rule { name: "", when: [from_2, abroad, to_99], outcome: 9 }])
  var layout = zone_by_kg()
  layout.keep_apart = [one_of("zone", ["EU"]), at_most("kg", 10)]

  pieces = list.grid(layout).clear(one_cell(1, 1)).list.rules.map(rule => rule.when)
  expect pieces.size == 2
  expect pieces.has([abroad, between("kg", 11, 30)])
  expect pieces.has([from_2, to_99, one_of("zone", ["world"])])
}

// Clears the EU column of a list whose one rule has these conditions.
fn without_eu(zones: List<Text>, when: List<Condition>) -> List<Rule<Int>> {
  fields = [choice_field("zone", zones), number_field("kg", 1, 30)].list()
  RuleList(fields, [Rule { name: "", when, outcome: 1 }])
    .grid(Layout { across: ["zone"], keep_apart: [one_of("zone", ["EU"])] })
    .clear(one_cell(0, 1)).list.rules
}

test "a piece of a rule that named no zone also decides a zone that's added later" {
  pieces = without_eu(["home", "EU", "world"], [])
  expect pieces.map(piece => piece.when) == [[none_of("zone", ["EU"])]]

  later = RuleList([choice_field("zone", ["home", "EU", "world", "moon"])], pieces)
  expect later.decide(Map<Text, Value>.of_pairs([("zone", :choice("moon"))]))?.outcome == 1
}

test "a piece lists what it keeps if its rule said \"one of\", or it keeps at most half" {
  three: List<Text> = ["home", "EU", "world"]
  abroad = none_of("zone", ["home"])
  expect without_eu(three, [one_of("zone", three)]).map(piece => piece.when)
    == [[one_of("zone", ["home", "world"])]]
  expect without_eu(three, [abroad]).map(piece => piece.when) == [[one_of("zone", ["world"])]]
  expect without_eu(three + ["moon"], [abroad]).map(piece => piece.when)
    == [[one_of("zone", ["world", "moon"])]]
}

test "a piece says \"none of\" only until it leaves out as many choices as it keeps" {
  list = RuleList(
    [choice_field("zone", ["home", "EU", "world", "moon", "Mars"])],
    [Rule { name: "", when: [none_of("zone", ["Mars"])], outcome: 1 }],
  )

  layout = Layout { across: ["zone"], keep_apart: [one_of("zone", ["EU"])] }
  once = list.grid(layout).clear(one_cell(0, 1))
  expect once.list.rules.map(piece => piece.when) == [[none_of("zone", ["EU", "Mars"])]]

  twice = once.list.grid(layout).clear(one_cell(0, 0))
  expect twice.list.rules.map(piece => piece.when) == [[one_of("zone", ["world", "moon"])]]
  expect (once.origins + twice.origins).all(origin => origin.role is :piece)
}
