// Turns a block of painted cells into a few rules.

part of rulegrid

// A heading's `lines` can be used for either side.
pub data Block { rows: Span, columns: Span }

pub fn one_cell(row: Int, column: Int) -> Block {
  claim every at: Int {
    result.rows.has(at) == (at == row) and result.columns.has(at) == (at == column)
  }

  block((row, column), (row, column))
}

// The block between two opposite corners, in either order. Each is a row and a column.
pub fn block(from: (Int, Int), to: (Int, Int)) -> Block {
  claim every row: Int {
    result.rows.has(row) == (from.0 <= row <= to.0 or to.0 <= row <= from.0)
  }

  claim every column: Int {
    result.columns.has(column) == (from.1 <= column <= to.1 or to.1 <= column <= from.1)
  }

  Block {
    rows: Span { low: min(from.0, to.0), high: max(from.0, to.0) },
    columns: Span { low: min(from.1, to.1), high: max(from.1, to.1) },
  }
}

spec fn Grid.has_block(self, cells: Block) -> Bool {
  0 <= cells.rows.low <= cells.rows.high < @rows.lines.size
    and 0 <= cells.columns.low <= cells.columns.high < @columns.lines.size
}

spec fn Grid.is_in_block(self, cells: Block, point: [Int]) -> Bool {
  any row in cells.rows.low..=cells.rows.high {
    any column in cells.columns.low..=cells.columns.high { @stands_for(row, column, point) }
  }
}

spec fn RuleList.is_changed_by(self, rule: Rule<Outcome>) -> Bool {
  any point: List<Int> {
    @schema.inputs.has(point)
      and @schema.meets_all(point, rule.when)
      and @outcome_at(point) != rule.outcome
  }
}

// Returns the list in which these cells have this outcome. New rules get the name. This grid
// doesn't change, so make another from the new list, whose headings may be different.
pub fn Grid.paint(self, cells: Block, outcome: Outcome, name: Str = "painted") -> Edit<Outcome>
    fails Problem {
  claim succeeds == @has_block(cells)
  claim if succeeds {
    identical(result.list.schema, @list.schema) and @list.is_pruned_in(result)
  }

  claim if succeeds {
    every point: List<Int> {
      if @list.schema.inputs.has(point) {
        if @is_in_block(cells, point) {
          result.list.gives(point, outcome)
        } else {
          identical(result.list.outcome_at(point), @list.outcome_at(point))
        }
      }
    }
  }

  // Each new rule has the name and the outcome, and matches an input that didn't get that before.
  claim if succeeds {
    every rule in result.list.rules[..result.added] {
      rule.name == name and identical(rule.outcome, outcome) and @list.is_changed_by(rule)
    }
  }

  areas = @areas_of(cells)
  @list.overridden(@list.needing_change(areas, outcome), outcome, name)
}

fn Grid.areas_of(self, cells: Block) -> List<Space> {
  claim succeeds == @has_block(cells)
  claim if succeeds {
    every point: List<Int> { in_any(result, point) == @is_in_block(cells, point) }
  }

  claim if succeeds {
    every area in result { area.is_part_of(@list.schema.inputs) }
  }

  crossings(@rows.areas_of(cells.rows), @columns.areas_of(cells.columns))
}

// Returns the inputs of some lines, as a few areas. Inner fields are joined first, so that outer
// headings that are wholly painted can then be joined too.
fn Axis.areas_of(self, lines: Span) -> List<Space> {
  claim succeeds == (0 <= lines.low <= lines.high < @size())
  claim if succeeds {
    every point: List<Int> {
      in_any(result, point) == any line in lines.low..=lines.high { @lines[line].has(point) }
    }
  }

  claim if succeeds {
    every area in result { area.includes_one_of(@lines) }
  }

  if not (0 <= lines.low <= lines.high < @size()) { fail Problem.outside_grid }
  var areas = copy @lines[lines.low..=lines.high]
  for field in reverse @fields { areas = joined_along(areas, field) }

  areas
}

fn crossings(rows: [Space], columns: [Space]) -> List<Space> {
  proved require every row in rows {
    every column in columns { row.crosses(column) }
  }

  claim every point: List<Int> {
    in_any(result, point) == (in_any(rows, point) and in_any(columns, point))
  }

  // An importer's proof can't follow a `flat_map` here.
  var areas = List<Space>()
  for row in rows { areas.append(columns.map(column => crossing(row, column))) }

  areas
}

// Leaves out the areas that have the outcome already.
fn RuleList.needing_change(self, areas: [Space], outcome: Outcome) -> List<Space> {
  proved require every area in areas { area.is_part_of(@schema.inputs) }
  claim every point: List<Int> {
    if in_any(result, point) { in_any(areas, point) }
  }

  claim every point: List<Int> {
    if in_any(areas, point) { in_any(result, point) or @outcome_at(point) == outcome }
  }

  claim every area in result {
    any point: List<Int> { area.has(point) and @outcome_at(point) != outcome }
  }

  areas.filter(area => @would_change(area, outcome))
}

fn RuleList.would_change(self, area: Space, outcome: Outcome) -> Bool {
  proved require area.is_part_of(@schema.inputs)
  claim result == any point: List<Int> { area.has(point) and @outcome_at(point) != outcome }

  proof space.has_a_point(area)
  @cell_of(area).content != :single(outcome)
}
