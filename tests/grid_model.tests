// Checks random grids against every input that they stand for.

import random
import rulegrid { Axis, Cell, Content, Grid, Layout, Rule, RuleList }
import ./helpers/model { Input, decider, headings_over, meets, outcome_of }
import ./helpers/worlds { Scale, World }

test "decide agrees with a plain reading of the rules" (seed: u64) {
  var rng = random.new(seed)
  world = World(each(Scale.all), edit rng)
  rules = world.random_rules(edit rng)
  list = RuleList(world.fields(), rules)
  for input in world.inputs { expect list.decide(input)?.rule == decider(rules, input) }
}

test "a grid's cells and headings are true of every input" (seed: u64) {
  var rng = random.new(seed)
  world = World(each(Scale.all), edit rng)
  rules = world.random_rules(edit rng)
  layout = world.random_layout(edit rng)
  list = RuleList(world.fields(), rules)
  shown = world.inputs.filter(input => meets(input, layout.fixed))
  if shown.is_empty() {
    expect list.grid(layout) fails :nothing_to_show
    return
  }

  grid = list.grid(layout)
  for row, cells in grid.cells() {
    expect cells.size == grid.columns.size()
    for column, cell in cells {
      headings = headings_over(grid.rows, row) + headings_over(grid.columns, column)
      expect cell == plain_cell(rules, shown.filter(input => meets(input, headings)))
    }
  }

  for (axis, names) in [(grid.rows, layout.down), (grid.columns, layout.across)] {
    check_tiling(axis, names, shown)
    check_merging(axis, rules, layout, shown)
    check_wording(axis, world)
  }

  check_chart(grid, layout)
}

fn plain_cell(rules: [Rule<Int>], inputs: [Input]) -> Cell<Int> {
  deciders = inputs.map(input => decider(rules, input))
  outcomes = inputs.map(input => outcome_of(rules, input))
  content: Content<Int> = match outcomes[0] {
    _ if outcomes.any(outcome => outcome != outcomes[0]) => :mixed
    some(outcome) => :single(outcome)
    none => :empty
  }

  Cell {
    content,
    sources: Set.of(deciders.filter_map(at => at)).keys().sorted(),
    has_gap: deciders.has(none),
  }
}

// Each line has a heading for each field in turn, and each input is under just one line's headings.
fn check_tiling(axis: Axis, names: [Text], shown: [Input]) {
  lines = List.filled_by(axis.size(), line => headings_over(axis, line))
  for line in lines { expect line.map(condition => condition.field) == names }
  for input in shown { expect lines.count(line => meets(input, line)) == 1 }
}

// Among headings with the same parents, a value and the next share one just if they agree, and
// otherwise the next is under the next heading.
fn check_merging(axis: Axis, rules: [Rule<Int>], layout: Layout, shown: [Input]) {
  for level, headings in axis.levels {
    for at, heading in headings {
      name = heading.condition.field
      parents = headings_over(axis, heading.lines.low)
      inputs = shown.filter(input => meets(input, parents[..level]))

      // The inputs are in order, so these are too.
      values = Set.of(inputs.map(input => input[name])).keys()
      for next in 1..values.size {
        before = inputs.filter(input => input[name] == values[next - 1])
        if not meets(before[0], [heading.condition]) { continue }
        after = before.map(input => model.with_value(input, name, values[next]))
        agree = before.map(input => outcome_of(rules, input))
          == after.map(input => outcome_of(rules, input))
        is_kept = layout.keep_apart.any(kept => meets(before[0], [kept]) != meets(after[0], [kept]))
        expect meets(after[0], [heading.condition]) == (agree and not is_kept)
        if is_kept or not agree { expect meets(after[0], [headings[at + 1].condition]) }
      }
    }
  }
}

fn check_wording(axis: Axis, world: World) {
  for headings in axis.levels {
    for heading in headings {
      has_all = world.inputs.all(input => meets(input, [heading.condition]))
      expect heading.label == if has_all { "any" } else { heading.condition.allowed.label() }
      expect world.has_ends_of(heading.condition)
    }
  }
}

// Each line of the chart has its labels and its cells, in order. Examples check how they line up.
fn check_chart(grid: Grid<Int>, layout: Layout) {
  var expected = List<List<Text>>()
  for level, name in layout.across {
    expected.push(["{name}:"] + grid.columns.levels[level].map(heading => heading.label))
  }

  if not layout.down.is_empty() { expected.push(layout.down) }
  for row, cells in grid.cells() {
    starting = grid.rows.levels.flat_map(level => level.filter(heading => heading.lines.low == row))
    expected.push(
      starting.map(heading => heading.label) + cells.map(cell => match cell.content {
        :single(outcome) => "{outcome}"
        :mixed => "(mixed)"
        :empty => "(empty)"
      })
    )
  }

  chart = grid.chart(outcome => "{outcome}")
  expect chart.lines().map(line => line.words().list().join(" "))
    == expected.map(line => line.join(" "))
}
