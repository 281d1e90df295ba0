import rulegrid { Layout, at_most, block, one_cell, one_of }
import ./helpers/shipping {
  account, plain_rates, rates_with_dead_rules, rates_with_staff, zone_by_kg,
}

test "adjusting the whole grid changes each rule where it stands, and fills no gap" {
  raised =
    plain_rates().grid(zone_by_kg()).adjust(block((0, 0), (1, 2)), "rise", price => price + 1)
  expect account(raised)
    == ["home 6, changed from 0", "light 13, changed from 1", "heavy EU 31, changed from 2"]
  expect raised.list.rules.map(rule => rule.when) == plain_rates().rules.map(rule => rule.when)
  expect raised.list.grid(zone_by_kg()).cell(1, 2).content is :empty
}

test "a rule that also decides other inputs gets a copy, and only the first time" {
  eu = block((0, 1), (1, 1))
  peak = plain_rates().grid(zone_by_kg()).adjust(eu, "peak", price => 2 * price)
  expect account(peak) == [
    "home 5, kept from 0",
    "light (peak) 24, copy from 1",
    "light 12, kept from 1",
    "heavy EU 60, changed from 2",
  ]
  expect peak.list.rules[1].when == [at_most("kg", 10), one_of("zone", ["EU"])]

  again = peak.list.grid(zone_by_kg()).adjust(eu, "again", price => 2 * price)
  expect account(again) == [
    "home 5, kept from 0",
    "light (peak) 48, changed from 1",
    "light 12, kept from 2",
    "heavy EU 120, changed from 3",
  ]
}

test "the exceptions in a mixed cell are each adjusted" {
  grid = rates_with_staff().grid(zone_by_kg())
  expect grid.cells().sum(row => row.count(cell => cell.content is :mixed)) == 6

  fuel = grid.adjust(block((1, 0), (1, 2)), "fuel", price => price + 3)
  expect account(fuel) == [
    "staff (fuel) 5, copy from 0",
    "staff 2, kept from 0",
    "home (fuel) 8, copy from 1",
    "home 5, kept from 1",
    "light 12, kept from 2",
    "heavy EU 33, changed from 3",
  ]
  expect fuel.list.grid(Layout { across: ["customer", "zone"], down: ["kg"] })
      .chart(price => "{price}")
      .trim_end()
    == """
      customer:  retail               staff
      zone:      home    EU  world    any
      kg
      1 to 10    5       12  12       2
      11 to 30   8       33  (empty)  5
      """
}

test "the change is only tried on the rules that decide some of the block" {
  grid = rates_with_staff().grid(zone_by_kg([one_of("customer", ["retail"])]))
  var tried = List<Int>()
  raised = grid.adjust(block((0, 0), (1, 2)), "minimum", price => {
    tried.push(price)
    max(price, 12)
  })

  expect tried == [5, 12, 30]
  expect account(raised) == [
    "staff 2, kept from 0",
    "home 12, changed from 1",
    "light 12, kept from 2",
    "heavy EU 30, kept from 3",
  ]
}

test "adjusting keeps dead rules as they are" {
  list = rates_with_dead_rules()
  raised = list.grid(zone_by_kg()).adjust(block((0, 0), (1, 2)), "rise", price => price + 1)
  expect account(raised)[3..] == ["old EU 25, kept from 3", "old home 4, kept from 4"]
  expect raised.list.rules[3..] == list.rules[3..] and raised.removed.is_empty()
}

test "adjusting an empty cell keeps every rule" {
  raised = plain_rates().grid(zone_by_kg()).adjust(one_cell(1, 2), "rise", price => price + 1)
  expect raised.list.rules == plain_rates().rules
  expect raised.origins.all(origin => origin.role is :kept)
}

type TooDear { price: Int }

test "a change's own failure reaches the caller" {
  grid = plain_rates().grid(zone_by_kg())
  expect grid.adjust(block((0, 0), (1, 2)), "rise", price => {
    if price > 20 { fail TooDear { price } }
    price + 1
  }) fails TooDear { price: 30 }
}
