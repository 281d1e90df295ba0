// Fields of very many choices, in zones that may be scattered. Work that grows too fast runs into a
// test's limits.

import random
import rulegrid {
  Cell, Edit, Grid, Layout, Origin, Revision, Role, Rule, RuleList, Span, Value, at_most, block,
  choice_field, exactly, none_of, number_field, one_cell, one_of,
}

fn postcodes(count: Size) -> List<Text> { List.filled_by(count, at => "{1_000_000 + at}") }

// Zone z has the postcodes whose positions leave z when they're divided by the number of zones.
fn zones_in_turn(all: [Text], count: Size) -> List<List<Text>> {
  List.filled_by(count, zone => List.filled_by(all.size / count, at => all[count * at + zone]))
}

// For each zone z, and then each weight k, a rule gives 100 z + k for up to k kg.
fn tariff(all: [Text], zones: [List<Text>], weights: Size) -> RuleList<Int> {
  rules = List.filled_by(zones.size * weights, at => {
    (zone, kg) = (at / weights, at % weights + 1)
    Rule {
      name: "",
      when: [one_of("to", zones[zone]), at_most("kg", kg)],
      outcome: 100 * zone + kg,
    }
  })

  RuleList([choice_field("to", all), number_field("kg", 1, weights)], rules)
}

test "zones that list 200,000 postcodes can be loaded and painted" {
  all = postcodes(200_000)
  rules = List.filled_by(8, zone => Rule {
    name: "",
    when: [one_of("to", all[25_000 * zone..25_000 * (zone + 1)])],
    outcome: zone,
  })

  grid = RuleList([choice_field("to", all)], rules).grid(Layout { down: ["to"] })
  expect grid.paint(one_cell(7, 0), -1).removed == [7]
}

test "no call goes through all of a field's choices for each one of them" {
  // The zones take turns, so each postcode has a heading of its own.
  all = postcodes(200_000)
  rules = List.filled_by(2, zone => Rule {
    name: "",
    when: [none_of("to", List.filled_by(all.size / 2, at => all[2 * at + 1 - zone]))],
    outcome: zone,
  })

  list = RuleList([choice_field("to", all)], rules)
  grid = list.grid(Layout { down: ["to"] })
  for row, postcode in all {
    expect grid.rows.levels[0][row].label == postcode
    expect grid.conditions(row, 0) == [one_of("to", [postcode])]
    expect grid.cell(row, 0).content == :single(row % 2)
    expect list.decide(Map<Text, Value>.of_pairs([("to", :choice(postcode))]))?.outcome == row % 2
  }

  rest = block((1, 0), (all.size - 1, 0))
  expect grid.paint(rest, -1).removed == [1]
  expect grid.clear(rest).removed == [1]
  expect grid.adjust(rest, "rise", zone => zone + 2).list.rules.map(rule => rule.outcome)
    == [2, 0, 3]
}

test "an edit that sets one postcode apart names only that one in each rule" {
  all = postcodes(200_000)
  rules =
    List.filled_by(400, at => Rule { name: "", when: [at_most("kg", at + 1)], outcome: at + 1 })
  (first, others) = (one_of("to", [all[0]]), none_of("to", [all[0]]))
  grid = RuleList([choice_field("to", all), number_field("kg", 1, 400)], rules)
    .grid(Layout { down: ["to"], keep_apart: [first] })
  expect grid.rows.size() == 2

  for (revision, role, narrowed) in [
    (grid.clear(one_cell(0, 0)), Role.piece, others),
    (grid.adjust(one_cell(1, 0), "rise", price => price + 1), Role.copy, others),
    (grid.adjust(one_cell(0, 0), "rise", price => price + 1), Role.copy, first),
  ] {
    expect revision.origins.count(origin => origin.role == role) == 400
    for at, origin in revision.origins {
      if origin.role != role { continue }
      expect revision.list.rules[at].when == rules[origin.from].when + [narrowed]
    }
  }
}

test "weights can be nested under each of 200,000 postcodes" {
  all = postcodes(200_000)
  grid = tariff(all, zones_in_turn(all, 2), 5).grid(Layout { down: ["to", "kg"] })
  expect grid.rows.size() == 1_000_000
  for at, heading in grid.rows.levels[0] {
    expect heading.label == all[at] and heading.lines == Span { low: 5 * at, high: 5 * at + 4 }
  }

  expect grid.conditions(7, 0) == [one_of("to", [all[1]]), exactly("kg", 3)]
  expect grid.cell(7, 0) == Cell { content: :single(103), sources: [7], has_gap: false }
  expect grid.cell(999_999, 0) == Cell { content: :single(105), sources: [9], has_gap: false }
}

test "no layout goes through a whole zone for each postcode" {
  all = postcodes(150_000)
  zones = zones_in_turn(all, 3)
  var layout = each(
    Layout { down: ["to", "kg"] },
    Layout { across: ["kg", "to"] },
    Layout { down: ["to"], across: ["kg"] },
  )

  is_fixed = each(false, true)
  if is_fixed { layout.fixed = [none_of("to", zones[2])] }
  cells = tariff(all, zones, 2).grid(layout).cells().sum(row => row.size)
  expect cells == if is_fixed { 200_000 } else { 300_000 }
}

test "a block of 100,000 scattered postcodes is painted as one rule" {
  all = postcodes(150_000)
  zones = zones_in_turn(all, 3)
  grid = tariff(all, zones, 1).grid(Layout { down: ["to"], fixed: [none_of("to", zones[2])] })
  edited = grid.paint(block((0, 0), (99_999, 0)), 9)
  expect edited.added == 1 and edited.removed == [0, 1]
}

test "eight zones that take turns over 200,000 postcodes can be shown, painted and cleared" {
  set_time_limit(120s)
  all = postcodes(200_000)
  zones = zones_in_turn(all, 8)
  list = tariff(all, zones, 50)
  grid = list.grid(Layout { down: ["kg"] })
  expect grid.cells().map(row => row[0]) == List.filled_by(50, row => Cell<Int> {
    content: :mixed,
    sources: List.filled_by(8, zone => 50 * zone + row),
    has_gap: false,
  })

  lightest = List.filled_by(8, zone => 50 * zone)
  expect grid.paint(one_cell(0, 0), 9) is Edit { added: 1, removed, .. } and removed == lightest
  expect grid.clear(one_cell(0, 0)) is Revision { origins, removed, .. }
    and removed == lightest
    and origins.map(origin => origin.role) == List.filled(392, Role.piece)

  in_zone_3 = list.grid(Layout { down: ["kg"], fixed: [one_of("to", zones[3])] }).cells()
  expect in_zone_3.map(row => row[0]) == List.filled_by(50, row => Cell<Int> {
    content: :single(301 + row),
    sources: [150 + row],
    has_gap: false,
  })
}

// The cells of a grid, and the accounts of three edits of its first few rows.
fn cells_and_accounts(grid: Grid<Int>) -> (List<List<Cell<Int>>>, List<Int>, List<Origin>) {
  light = block((0, 0), (9, 0))
  origins = grid.clear(light).origins + grid.adjust(light, "rise", price => price + 1).origins
  (grid.cells(), grid.paint(light, 0).removed, origins)
}

test "zones that are scattered at random show and edit as they would if they were neighbors" {
  var rng = random.new(1), all = postcodes(24_000)
  zones = List.filled_by(8, zone => copy all[3000 * zone..3000 * (zone + 1)])
  layout = Layout {
    down: ["kg"],
    fixed: each([], [one_of("to", zones[3])], [none_of("to", zones[3])]),
  }

  together = cells_and_accounts(tariff(all, zones, 50).grid(layout))
  rng.shuffle(edit all)
  expect cells_and_accounts(tariff(all, zones, 50).grid(layout)) == together
}
