// Lists of many rules or fields. Work that grows too fast runs into the limit on a test's steps.

import rulegrid {
  Condition, Layout, Rule, RuleList, at_least, at_most, between, block, exactly, number_field,
}

test "two thousand \"up to\" weights can be shown and painted" {
  rules = List.filled_by(2000, at => Rule { name: "", when: [at_most("kg", at + 1)], outcome: at })
  grid = RuleList([number_field("kg", 1, 2000)], rules).grid(Layout { down: ["kg"] })
  expect grid.cells().map(row => row[0].sources) == List.filled_by(2000, at => [at].list())
  expect grid.paint(block((0, 0), (9, 0)), -1).removed == List.filled_by(10, at => at)
}

type Wording = up_to | or_more | within

// Each tier has all of the values of the one before it.
fn Wording.tier(self, field: Str, at: Int) -> Condition {
  match self {
    :up_to => at_most(field, at)
    :or_more => at_least(field, -at)
    :within => between(field, -at, at)
  }
}

test "tiers stay quick, however they're worded and whichever fields are shown" {
  (wording, height, width, is_b_shown) = each(
    (Wording.up_to, 50, 50, true),
    (Wording.or_more, 2000, 1, true),
    (Wording.within, 1000, 2, false),
    (Wording.within, 40, 40, false),
    (Wording.or_more, 2, 1000, false),
  )

  // Pairs of tiers share a price, so they merge.
  rules = List.filled_by(height * width, at => Rule {
    name: "",
    when: [wording.tier("a", at / width), wording.tier("b", at % width)],
    outcome: at / width / 2 + at % width / 2,
  })

  grid = RuleList([number_field("a"), number_field("b")], rules).grid(Layout {
    down: ["a"],
    across: if is_b_shown { ["b"] } else { [] },
    fixed: rules[rules.size - 1].when,
  })

  expect grid.rows.size() == if wording is :within { height - 1 } else { height / 2 }
  sources = grid.cells().flat_map(row => row.flat_map(cell => cell.sources))
  expect Set.of(sources).size == rules.size

  all = block((0, 0), (grid.rows.size() - 1, grid.columns.size() - 1))
  expect grid.paint(all, -1).removed.size == rules.size
}

// A rule for each of 50 by 50 cells, row by row, whose outcome is its position.
fn full_table(is_tiered: Bool) -> RuleList<Int> {
  rules = List.filled_by(2500, at => Rule {
    name: "cell {at}",
    when: if is_tiered {
      [at_most("a", at / 50), at_most("b", at % 50)]
    } else {
      [exactly("a", at / 50), exactly("b", at % 50)]
    },
    outcome: at,
  })

  RuleList([number_field("a", 0, 49), number_field("b", 0, 49)], rules)
}

test "half of a table with a rule for each cell can be adjusted and cleared" {
  list = full_table(is_tiered: each(false, true))
  rules = list.rules
  grid = list.grid(Layout { down: ["a"], across: ["b"] })
  half = block((0, 10), (49, 34))
  is_in_half = List.filled_by(2500, at => 10 <= at % 50 <= 34)

  expect grid.adjust(half, "rise", price => price + 1).list.rules
    == rules.map(rule => if is_in_half[rule.outcome] {
      Rule { ..rule, outcome: rule.outcome + 1 }
    } else {
      rule
    })

  cleared = grid.clear(half)
  expect cleared.removed == List.filled_by(2500, at => at).filter(at => is_in_half[at])
  expect cleared.list.rules.size == 1250
}

test "a surcharge comes off a table that has a rule and a copy for each cell" {
  by_row = full_table(is_tiered: each(false, true))

  // They go from the cheapest to the dearest, which is a harder order than row by row.
  rules = by_row.rules
    .map(rule => Rule { ..rule, outcome: rule.outcome / 50 + rule.outcome % 50 })
    .sorted_by(rule => rule.outcome)

  list = RuleList(by_row.fields() + [number_field("c")], rules)
  layout = Layout { down: ["a"], across: ["b"], fixed: [exactly("c", 0)] }
  all = block((0, 0), (49, 49))
  peak = list.grid(layout).adjust(all, "peak", price => price + 1).list
  expect peak.rules.size == 5000
  expect peak.grid(layout).adjust(all, "off", price => price - 1).list.rules == rules
}

test "a block that cuts through thirty nested headings makes a few rules for each" {
  // Each flag is only cut where all of the outer ones are 0. The last field is the outermost.
  names = List.filled_by(30, at => "f{at}")
  flags = List.filled_by(30, at => Rule {
    name: "",
    when: [exactly(names[at], 1), exactly("hidden", 1)],
    outcome: at,
  })

  grid = RuleList(
    (names + ["hidden"]).reversed().map(name => number_field(name, 0, 1)),
    flags + [Rule { name: "fallback", when: [], outcome: -1 }],
  ).grid(Layout { down: names })

  cells = block((1, 0), (29, 0))
  raised = grid.adjust(cells, "rise", price => price + 1)
  expect raised.origins.count(origin => origin.role is :copy) == 29
  expect grid.clear(cells).origins.map(origin => origin.from) == [0, 30, 30]
}
