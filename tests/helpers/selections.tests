// Draws blocks to edit, and works out from their headings which inputs they hold.

import random { Rng }
import rulegrid { Block, Grid, Layout, RuleList, block }
import ./model { Input, headings_over, meets }
import ./worlds { World }

// A block of a grid, with the inputs on each side of its edge.
pub data Selection { grid: Grid<Int>, cells: Block, inside: List<Input>, outside: List<Input> }

// Returns none if no input meets the fixed conditions.
pub fn usable_layout(world: World, edit rng: Rng) -> Layout? {
  layout = world.random_layout(edit rng)
  if world.inputs.any(input => meets(input, layout.fixed)) { layout } else { none }
}

pub fn random_block(grid: Grid<Int>, edit rng: Rng) -> Block {
  (height, width) = (grid.rows.size(), grid.columns.size())
  block((rng.below(height), rng.below(width)), (rng.below(height), rng.below(width)))
}

pub fn random_selection(world: World, list: RuleList<Int>, edit rng: Rng) -> Selection? {
  layout = try usable_layout(world, edit rng)
  select(world, list, layout, random_block(list.grid(layout), edit rng))
}

pub fn select(world: World, list: RuleList<Int>, layout: Layout, cells: Block) -> Selection {
  grid = list.grid(layout)
  rows = List.filled_by(grid.rows.size(), row => headings_over(grid.rows, row))
  columns = List.filled_by(grid.columns.size(), column => headings_over(grid.columns, column))

  var inside = List<Input>(), outside = List<Input>()
  for input in world.inputs {
    is_inside = meets(input, layout.fixed)
      and rows[cells.rows.low..=cells.rows.high].any(row => meets(input, row))
      and columns[cells.columns.low..=cells.columns.high].any(column => meets(input, column))
    if is_inside { inside.push(input) } else { outside.push(input) }
  }

  Selection { grid, cells, inside, outside }
}
