// Checks random paintings against every input.

import random
import rulegrid { Axis, Block, RuleList, Span }
import ./helpers/model { decider, meets, outcome_of }
import ./helpers/selections { Selection, random_selection, usable_layout }
import ./helpers/worlds { Scale, World }

test "each of a run of edits changes its own inputs, and removes the rules that it kills" (
  seed: u64,
) {
  var rng = random.new(seed)
  world = World(each(Scale.all), edit rng)
  var list = RuleList(world.fields(), world.random_rules(edit rng))
  inputs = world.inputs
  for _ in 0..4 {
    Selection { grid, cells, inside, outside } =
      random_selection(world, list, edit rng) else continue
    outcome = rng.below(3)
    edited = grid.paint(cells, outcome)
    (before, after) = (list.rules, edited.list.rules)

    for input in inside { expect outcome_of(after, input) == outcome }
    for input in outside { expect outcome_of(after, input) == outcome_of(before, input) }

    live_before = inputs.filter_map(input => decider(before, input))
    live_after = inputs.filter_map(input => decider(after, input))
    kept = List.filled_by(before.size, at => at).filter(at => not edited.removed.has(at))
    expect after[edited.added..] == kept.map(at => before[at])
    expect edited.removed.is_sorted() and edited.removed.all(at => live_before.has(at))
    changed = inputs.filter(input => outcome_of(after, input) != outcome_of(before, input))
    for at in 0..edited.added { expect changed.any(input => decider(after, input) == at) }
    for at, was_at in kept {
      expect live_after.has(edited.added + at) == live_before.has(was_at)
    }

    list = edited.list
  }
}

test "whole outer headings are painted by one rule, which names only the fields that it limits" (
  seed: u64,
) {
  var rng = random.new(seed)
  world = World(each(Scale.all), edit rng)
  layout = usable_layout(world, edit rng) else return
  grid = RuleList(world.fields(), world.random_rules(edit rng)).grid(layout)
  rows = whole_headings(grid.rows, edit rng)
  columns = whole_headings(grid.columns, edit rng)

  edited = grid.paint(Block { rows, columns }, -1)
  expect edited.added == 1
  when = edited.list.rules[0].when
  expect Set.of(when.map(condition => condition.field)).size == when.size
  for condition in when {
    expect world.has_ends_of(condition) and not world.inputs.all(input => meets(input, [condition]))
  }
}

// The lines under a random run of the outermost headings.
fn whole_headings(axis: Axis, edit rng: random.Rng) -> Span {
  headings = axis.levels.first() else return Span { low: 0, high: 0 }
  (a, b) = (rng.below(headings.size), rng.below(headings.size))
  Span { low: headings[min(a, b)].lines.low, high: headings[max(a, b)].lines.high }
}
