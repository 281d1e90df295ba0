// The blocks of cells that all three edits take, and the inputs that they hold.

part of rulegrid

// A heading's `lines` can be used for either side.
pub data Block { rows: Span, columns: Span }

pub fn one_cell(row: Int, column: Int) -> Block {
  claim every at: Int {
    result.rows.has(at) == (at == row) and result.columns.has(at) == (at == column)
  }

  block((row, column), (row, column))
}

// The block between two opposite corners, in either order. Each is a row and a column.
pub fn block(from: (Int, Int), to: (Int, Int)) -> Block {
  claim every row: Int {
    result.rows.has(row) == (from.0 <= row <= to.0 or to.0 <= row <= from.0)
  }

  claim every column: Int {
    result.columns.has(column) == (from.1 <= column <= to.1 or to.1 <= column <= from.1)
  }

  Block {
    rows: Span { low: min(from.0, to.0), high: max(from.0, to.0) },
    columns: Span { low: min(from.1, to.1), high: max(from.1, to.1) },
  }
}

spec fn Grid.has_block(self, cells: Block) -> Bool {
  0 <= cells.rows.low <= cells.rows.high < @rows.lines.size
    and 0 <= cells.columns.low <= cells.columns.high < @columns.lines.size
}

spec fn Grid.is_in_block(self, cells: Block, point: [Int]) -> Bool {
  any row in cells.rows.low..=cells.rows.high {
    any column in cells.columns.low..=cells.columns.high { @stands_for(row, column, point) }
  }
}

fn Grid.areas_of(self, cells: Block) -> List<Space> {
  claim succeeds == @has_block(cells)
  claim if succeeds {
    every point: List<Int> { in_any(result, point) == @is_in_block(cells, point) }
  }

  claim if succeeds {
    every area in result { area.is_part_of(@list.schema.inputs) }
  }

  crossings(@rows.areas_of(cells.rows), @columns.areas_of(cells.columns))
}

// Returns the inputs of some lines, as a few areas. Inner fields are joined first, so that outer
// headings that are wholly in the block can then be joined too.
fn Axis.areas_of(self, lines: Span) -> List<Space> {
  claim succeeds == (0 <= lines.low <= lines.high < @size())
  claim if succeeds {
    every point: List<Int> {
      in_any(result, point) == any line in lines.low..=lines.high { @lines[line].has(point) }
    }
  }

  claim if succeeds {
    every area in result { includes_one_of(area, @lines) }
  }

  if not (0 <= lines.low <= lines.high < @size()) { fail Problem.outside_grid }
  var areas = copy @lines[lines.low..=lines.high]
  for field in reverse @fields { areas = joined_along(areas, field) }

  areas
}

fn crossings(rows: [Space], columns: [Space]) -> List<Space> {
  proved require every row in rows {
    every column in columns { row.shares_a_point_with(column) }
  }

  claim every point: List<Int> {
    in_any(result, point) == (in_any(rows, point) and in_any(columns, point))
  }

  // An importer's proof can't follow a `flat_map` here.
  var areas = List<Space>()
  for row in rows { areas.append(columns.map(column => crossing(row, column))) }

  areas
}
