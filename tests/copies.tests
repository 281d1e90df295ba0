import rulegrid {
  Block, Condition, Layout, Revision, Rule, RuleList, at_least, at_most, block, one_cell, one_of,
}
import ./helpers/shipping { account, chart_of, eu_apart, plain_rates, rates_with_staff, zone_by_kg }

fn eu_column() -> Block { block((0, 1), (1, 1)) }

fn peak_rates() -> RuleList<Int> {
  plain_rates().grid(zone_by_kg()).adjust(eu_column(), "peak", price => 2 * price).list
}

fn prices(revision: Revision<Int>) -> List<Int> { revision.list.rules.map(rule => rule.outcome) }

test "a copy is dropped when its surcharge comes off" {
  halved = peak_rates().grid(zone_by_kg()).adjust(eu_column(), "off", price => price / 2)
  expect halved.list.rules == plain_rates().rules and halved.removed == [1]
  expect account(halved)
    == ["home 5, kept from 0", "light 12, kept from 2", "heavy EU 30, changed from 3"]
}

test "a surcharge comes off mixed cells without a trace" {
  heavy = block((1, 0), (1, 2))
  fuel = rates_with_staff().grid(zone_by_kg()).adjust(heavy, "fuel", price => price + 3).list
  expect fuel.rules.size == 6

  undone = fuel.grid(zone_by_kg()).adjust(heavy, "off", price => price - 3)
  expect undone.list.rules == rates_with_staff().rules and undone.removed == [0, 2]
}

test "a copy stays if it ends up with another outcome than its original" {
  grid = peak_rates().grid(zone_by_kg())
  lowered = grid.adjust(eu_column(), "off", price => price - 2)
  expect prices(lowered) == [5, 22, 12, 58] and lowered.removed.is_empty()

  halved = grid.adjust(block((0, 1), (1, 2)), "off", price => price / 2)
  expect prices(halved) == [5, 12, 6, 30] and halved.removed.is_empty()
}

test "a copy is dropped if it and its original are changed to one outcome" {
  capped =
    peak_rates().grid(zone_by_kg()).adjust(block((0, 0), (1, 2)), "cap", price => min(price, 10))
  expect capped.removed == [1]
  expect account(capped)
    == ["home 5, kept from 0", "light 10, changed from 2", "heavy EU 10, changed from 3"]
}

test "two surcharges can come off in the order that they went on" {
  layout = Layout { ..zone_by_kg(), keep_apart: [at_most("kg", 5)] }
  (eu, small) = (block((0, 1), (2, 1)), block((0, 0), (0, 2)))
  peak = plain_rates().grid(layout).adjust(eu, "peak", price => price + 10).list
  both = peak.grid(layout).adjust(small, "fuel", price => price + 3).list
  expect both.rules.size == 7

  fuel = both.grid(layout).adjust(eu, "off", price => price - 10)
  expect fuel.removed == [3]
  expect account(fuel) == [
    "home (fuel) 8, kept from 0",
    "home 5, kept from 1",
    "light (peak) (fuel) 15, changed from 2",
    "light (fuel) 15, kept from 4",
    "light 12, kept from 5",
    "heavy EU 30, changed from 6",
  ]

  neither = fuel.list.grid(layout).adjust(small, "off", price => price - 3)
  expect neither.list.rules == plain_rates().rules and neither.removed == [0, 2, 3]
}

test "a surcharge that's taken off a cell at a time can leave a copy" {
  var list =
    plain_rates().grid(eu_apart()).adjust(block((0, 0), (0, 2)), "peak", price => price + 10).list
  for column in [1, 2, 0] {
    list = list.grid(eu_apart()).adjust(one_cell(0, column), "off", price => price - 10).list
  }

  var expected = copy plain_rates().rules
  expected.insert(1, rate("light (off)", [at_most("kg", 10), one_of("zone", ["EU"])], 12))
  expect list.rules == expected
  expect chart_of(list, eu_apart()) == chart_of(plain_rates(), eu_apart())
}

fn rate(name: Str, when: [Condition], outcome: Int) -> Rule<Int> { Rule { name, when, outcome } }

fn light() -> Rule<Int> { plain_rates().rules[1] }

fn raised_by_two(rules: [Rule<Int>], cells: Block) -> Revision<Int> {
  RuleList(plain_rates().fields(), rules)
    .grid(zone_by_kg())
    .adjust(cells, "rise", price => price + 2)
}

test "a rule is a copy by its name alone" {
  (name, is_copy) = each(
    ("letters", false),
    ("lighter (letters)", false),
    ("light", false),
    ("light(letters)", false),
    ("light (letters) only", false),
    ("Light (letters)", false),
    ("lighé (letters)", false),
    ("light (letters)", true),
    ("light ()", true),
    ("light (A4) or (A5)", true),
  )

  letters = rate(name, [at_most("kg", 2)], 10)
  raised = raised_by_two([letters, light()], block((0, 0), (0, 0)))
  if is_copy {
    expect raised.list.rules == [light()] and raised.removed == [0]
  } else {
    expect account(raised) == ["{name} 12, changed from 0", "light 12, kept from 1"]
  }
}

test "a copy that isn't changed stays, even if it repeats its original" {
  var rules = copy plain_rates().rules
  rules.insert(1, rate("light (old)", [one_of("zone", ["EU"]), at_most("kg", 10)], 12))
  raised = RuleList(plain_rates().fields(), rules)
    .grid(zone_by_kg())
    .adjust(block((0, 0), (1, 0)), "rise", price => price + 1)
  expect raised.removed.is_empty()
  expect account(raised) == [
    "home 6, changed from 0",
    "light (old) 12, kept from 1",
    "light 12, kept from 2",
    "heavy EU 30, kept from 3",
  ]
}

fn light_letters() -> Rule<Int> { rate("light (letters)", [at_most("kg", 2)], 10) }

test "an earlier rule isn't an original" {
  raised = raised_by_two([light(), rate("light (or not)", [], 10)], one_cell(1, 0))
  expect prices(raised) == [12, 12]
}

test "a rule in between only holds a copy back if it would give another outcome" {
  cheaper = rate("small", [at_most("kg", 5)], 11)
  expect prices(raised_by_two([light_letters(), cheaper, light()], one_cell(0, 0))) == [12, 11, 12]

  alike = Rule { ..cheaper, outcome: 12 }
  expect raised_by_two([light_letters(), alike, cheaper, light()], one_cell(0, 0)).removed == [0]
}

test "a copy stays if some of its inputs would be left with no outcome" {
  narrower = rate("light", [at_least("kg", 2)], 12)
  expect prices(raised_by_two([light_letters(), narrower], one_cell(0, 0))) == [12, 12]
}

test "a copy stays if a new copy of its original would take its inputs" {
  raised = RuleList(plain_rates().fields(), [light_letters(), light()])
    .grid(Layout { down: ["kg"], keep_apart: [at_most("kg", 5)] })
    .adjust(block((0, 0), (1, 0)), "rise", price => price + 2)
  expect account(raised) == [
    "light (letters) 12, changed from 0",
    "light (rise) 14, copy from 1",
    "light 12, kept from 1",
  ]
}

test "a copy that the same adjustment adds isn't an original" {
  letters = Rule { ..light_letters(), name: "light (rise) (letters)", outcome: 20 }
  leveled = RuleList(plain_rates().fields(), [letters, light()])
    .grid(Layout { down: ["kg"], keep_apart: [at_most("kg", 5)] })
    .adjust(block((0, 0), (1, 0)), "rise", _ => 25)
  expect prices(leveled) == [25, 25, 12]
}
