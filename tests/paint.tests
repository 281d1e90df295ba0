import random
import rulegrid {
  Axis, Block, Layout, Rule, RuleList, Span, at_least, at_most, between, block, exactly,
  number_field, one_cell, one_of,
}
import ./helpers/model { decider, headings_over, meets, outcome_of }
import ./helpers/worlds { Scale, World }
import ./helpers/shipping { chart_of, eu_apart, plain_rates, rates }

test "a block becomes one rule, which keeps to the fixed values" {
  grid =
    rates().grid(Layout { across: ["zone"], down: ["kg"], fixed: [one_of("speed", ["standard"])] })
  edited = grid.paint(block((2, 2), (1, 1)), 20, "sale")
  when =
    [one_of("zone", ["EU", "world"]), one_of("speed", ["standard"]), between("kg", 3, 30)].list()
  expect edited.list.rules[0] == Rule { name: "sale", when, outcome: 20 }
  expect edited.list.rules[1..] == rates().rules
}

test "a whole grid becomes one rule, however ragged its headings are" {
  grid = rates().grid(Layout { across: ["speed"], down: ["zone", "member", "kg"] })
  edited = grid.paint(block((0, 0), (grid.rows.size() - 1, grid.columns.size() - 1)), 7)
  expect edited.list.rules == [Rule { name: "painted", when: [], outcome: 7 }]
  expect edited.removed == [0, 1, 2, 3, 4]
}

test "painting a cell with its own outcome changes no rule" {
  expect rates()
      .grid(Layout { across: ["zone"], down: ["kg"] })
      .paint(one_cell(2, 1), 30).list.rules
    == rates().rules
}

test "the pieces of a block that have the outcome already add no rule" {
  grid = rates().grid(Layout { down: ["zone", "kg"], fixed: [one_of("speed", ["standard"])] })

  // The heavy parcels for the EU, at 30, and the light ones for the world, at 12.
  cells = block((3, 0), (4, 0))
  expect grid.paint(cells, 99).added == 2
  expect grid.paint(cells, each(12, 30)).added == 1
}

test "painting a cell again and again doesn't pile up rules" {
  var list = rates()
  for price in 40..50 {
    list = list.grid(Layout { across: ["zone"], down: ["kg"] }).paint(one_cell(2, 2), price).list
  }

  expect list.rules.size == rates().rules.size + 1
}

test "painting a cell back to its old outcome replaces the first painted rule" {
  dearer = plain_rates().grid(eu_apart()).paint(one_cell(0, 1), 20).list
  restored = dearer.grid(eu_apart()).paint(one_cell(0, 1), 12)
  expect restored.added == 1 and restored.removed == [0]

  when = [one_of("zone", ["EU"]), between("kg", 1, 10)].list()
  expect restored.list.rules == [Rule { name: "painted", when, outcome: 12 }] + plain_rates().rules
  expect chart_of(restored.list, eu_apart()) == chart_of(plain_rates(), eu_apart())
}

test "a block that isn't on the grid is refused" {
  grid = rates().grid(Layout { across: ["zone"] })
  expect grid.paint(
    each(one_cell(-1, 0), one_cell(1, 0), block((0, 0), (0, 3))),
    1,
  ) fails :outside_grid
  expect grid.paint(
    Block { rows: Span { low: 0, high: 0 }, columns: Span { low: 1, high: 0 } },
    1,
  ) fails :outside_grid
}

test "a list can be painted from nothing, out to the ends of Int" {
  (least, most) = (Int.min_value(), Int.max_value())
  grid = RuleList<Text>.new([number_field("n")], [])
    .grid(Layout { down: ["n"], keep_apart: [at_most("n", least), at_least("n", most)] })
  for row, expected in [
    exactly("n", least),
    between("n", least + 1, most - 1),
    exactly("n", most),
  ] {
    expect grid.paint(one_cell(row, 0), "yes").list.rules[0].when == [expected]
  }
}

test "each of a run of edits changes its own inputs, and removes the rules that it kills" (
  seed: u64,
) {
  var rng = random.new(seed)
  world = World(each(Scale.all), edit rng)
  var list = RuleList(world.fields(), world.random_rules(edit rng))
  inputs = world.inputs
  for _ in 0..4 {
    layout = world.random_layout(edit rng)
    if not inputs.any(input => meets(input, layout.fixed)) { continue }
    grid = list.grid(layout)
    (height, width) = (grid.rows.size(), grid.columns.size())
    cells = block((rng.below(height), rng.below(width)), (rng.below(height), rng.below(width)))
    outcome = rng.below(3)
    edited = grid.paint(cells, outcome)
    (before, after) = (list.rules, edited.list.rules)

    rows = List.filled_by(height, row => headings_over(grid.rows, row))
    columns = List.filled_by(width, column => headings_over(grid.columns, column))
    for input in inputs {
      is_painted = meets(input, layout.fixed)
        and rows[cells.rows.low..=cells.rows.high].any(row => meets(input, row))
        and columns[cells.columns.low..=cells.columns.high].any(column => meets(input, column))
      expect outcome_of(after, input)
        == if is_painted { some(outcome) } else { outcome_of(before, input) }
    }

    live_before = inputs.filter_map(input => decider(before, input))
    live_after = inputs.filter_map(input => decider(after, input))
    kept = List.filled_by(before.size, at => at).filter(at => not edited.removed.has(at))
    expect after[edited.added..] == kept.map(at => before[at])
    expect edited.removed.is_sorted() and edited.removed.all(at => live_before.has(at))
    changed = inputs.filter(input => outcome_of(after, input) != outcome_of(before, input))
    for at in 0..edited.added { expect changed.any(input => decider(after, input) == at) }
    for at, was_at in kept {
      expect live_after.has(edited.added + at) == live_before.has(was_at)
    }

    list = edited.list
  }
}

test "whole outer headings are painted by one rule, which names only the fields that it limits" (
  seed: u64,
) {
  var rng = random.new(seed)
  world = World(each(Scale.all), edit rng)
  layout = world.random_layout(edit rng)
  if not world.inputs.any(input => meets(input, layout.fixed)) { return }
  grid = RuleList(world.fields(), world.random_rules(edit rng)).grid(layout)
  rows = whole_headings(grid.rows, edit rng)
  columns = whole_headings(grid.columns, edit rng)

  edited = grid.paint(Block { rows, columns }, -1)
  expect edited.added == 1
  when = edited.list.rules[0].when
  expect Set.of(when.map(condition => condition.field)).size == when.size
  for condition in when {
    expect world.has_ends_of(condition) and not world.inputs.all(input => meets(input, [condition]))
  }
}

// The lines under a random run of the outermost headings.
fn whole_headings(axis: Axis, edit rng: random.Rng) -> Span {
  headings = axis.levels.first() else return Span { low: 0, high: 0 }
  (a, b) = (rng.below(headings.size), rng.below(headings.size))
  Span { low: headings[min(a, b)].lines.low, high: headings[max(a, b)].lines.high }
}
