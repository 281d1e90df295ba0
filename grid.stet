// A rule list, laid out in rows and columns.

part of rulegrid

// A field that's left out may have any value, and a cell is mixed if that value matters.
pub data Layout {
  // The names of fields, outermost first.
  across: List<Text> = [],
  down: List<Text> = [],
  // The grid only stands for the inputs that meet all of these. One that's on a field that goes
  // across or down narrows its headings.
  fixed: List<Condition> = [],
  // Values that meet one of these never merge with values that don't, so that they can be painted
  // by themselves. One that's on a field that isn't across or down does nothing.
  keep_apart: List<Condition> = [],
}

// It has its own copy of the rules, so it can never be painted onto a list that it doesn't show.
pub type Grid<Outcome: Owned + Copy + Equal> {
  pub readonly list: RuleList<Outcome>,
  pub readonly rows: Axis,
  pub readonly columns: Axis,
}
  claim every line in @rows.lines { line.is_part_of(@list.schema.inputs) }
  // Every cell stands for some input.
  claim every row in @rows.lines {
    every column in @columns.lines { row.shares_a_point_with(column) }
  }

spec fn Grid.stands_for(self, row: Int, column: Int, point: [Int]) -> Bool {
  0 <= row < @rows.lines.size
    and @rows.lines[row].has(point)
    and 0 <= column < @columns.lines.size
    and @columns.lines[column].has(point)
}

spec fn Schema.can_show(self, layout: Layout) -> Bool {
  names = layout.across + layout.down
  are_distinct(names)
    and (every name in names {
      any field in @fields { field.name == name }
    })
    and all_fit(layout.keep_apart, @fields)
    and all_fit(layout.fixed, @fields)
    and any point: List<Int> { @inputs.has(point) and @meets_all(point, layout.fixed) }
}

pub fn RuleList.grid(self, layout: Layout) -> Grid<Outcome> fails Problem {
  claim succeeds == @schema.can_show(layout)
  claim if succeeds { identical(result.list, self) }

  // An input with the fixed values is in one row and one column, and any other is in none.
  claim if succeeds {
    every point: List<Int> {
      count_holding(result.rows.lines, point) == count_holding(result.columns.lines, point)
        and count_holding(result.rows.lines, point)
          == if @schema.inputs.has(point) and @schema.meets_all(point, layout.fixed) {
            1
          } else {
            0
          }
    }
  }

  claim if succeeds {
    @schema.has_true_headings(result.rows, layout.down, layout.fixed)
      and @schema.has_true_headings(result.columns, layout.across, layout.fixed)
  }

  claim if succeeds {
    @merges_what_agrees(result.rows, layout) and @merges_what_agrees(result.columns, layout)
  }

  across = layout.across.map(name => @schema.position_of(name))
  down = layout.down.map(name => @schema.position_of(name))
  if repeated(layout.across + layout.down) is some(name) { fail Problem.repeated_field(name) }
  keep_apart = layout.keep_apart.map(condition => @schema.limit_of(condition))
  view = @schema.inputs.intersect_region(@schema.region_of(layout.fixed))
    else fail Problem.nothing_to_show
  proof has_a_point(view)

  rows = @axis_of(view, down, keep_apart)
  columns = @axis_of(view, across, keep_apart)
  proof headings_are_true(@schema, rows, view, layout.down, layout.fixed)
  proof headings_are_true(@schema, columns, view, layout.across, layout.fixed)
  proof axis_is_merged(self, rows, view, keep_apart, layout)
  proof axis_is_merged(self, columns, view, keep_apart, layout)

  prove every row in rows.lines {
    every column in columns.lines { row.shares_a_point_with(column) }
  } by {
    narrowings_share_a_point(view, row, down, column, across)
  }

  Grid { list: self, rows, columns }
}

// Rows and columns count from 0. A cell is worked out on each call, so a grid that scrolls only
// pays for what's in sight.
pub fn Grid.cell(self, row: Int, column: Int) -> Cell<Outcome> {
  require 0 <= row < @rows.size() and 0 <= column < @columns.size()
  claim @list.is_true_cell(result, @area_of(row, column))

  // Nobody reads one outcome off the grid and is given another.
  claim if result.content is :single(outcome) {
    every point: List<Int> {
      if @stands_for(row, column, point) { @list.gives(point, outcome) }
    }
  }

  @list.cell_of(@area_of(row, column))
}

// Returns a list for each row.
pub fn Grid.cells(self) -> List<List<Cell<Outcome>>> {
  claim result.size == @rows.size() and every row, cells in result {
    cells.size == @columns.size()
      and every column, cell in cells { identical(cell, @cell(row, column)) }
  }

  List.filled_by(@rows.size(), row => List.filled_by(@columns.size(), column => @cell(row, column)))
}

// Says which inputs a cell stands for. Hold these fixed in another grid to look inside a mixed
// cell.
pub fn Grid.conditions(self, row: Int, column: Int) -> List<Condition> {
  require 0 <= row < @rows.size() and 0 <= column < @columns.size()
  claim all_fit(result, @list.schema.fields)
  claim every point: List<Int> {
    if @list.schema.inputs.has(point) {
      @list.schema.meets_all(point, result) == @stands_for(row, column, point)
    }
  }

  @list.schema.conditions_of(@area_of(row, column))
}

fn Grid.area_of(self, row: Int, column: Int) -> Space {
  require 0 <= row < @rows.size() and 0 <= column < @columns.size()
  claim every point: List<Int> { result.has(point) == @stands_for(row, column, point) }

  crossing(@rows.lines[row], @columns.lines[column])
}

fn crossing(rows: Space, columns: Space) -> Space {
  proved require rows.shares_a_point_with(columns)
  claim never panics
  claim every point: List<Int> {
    result.has(point) == (rows.has(point) and columns.has(point))
  }

  rows.intersect_space(columns)
    else panic("rows and columns narrow different fields, so they cross")
}
