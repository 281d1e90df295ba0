// Claims that a user might make, which rest on those of each of the package's calls.

import rulegrid {
  Block, Cell, Decision, Edit, Field, Grid, Layout, Revision, Rule, RuleList, Value,
}

pub fn load(fields: List<Field>, rules: List<Rule<Text>>) -> RuleList<Text> {
  claim if succeeds { result.rules == rules and result.fields() == fields }

  RuleList(fields, rules)
}

pub fn decide(list: RuleList<Text>, input: Map<Text, Value>) -> Decision<Text>? {
  claim if succeeds and result is some(decision) {
    list.rules.get(decision.rule)?.outcome == decision.outcome
  }

  list.decide(input)
}

pub fn lay_out(list: RuleList<Text>, layout: Layout) -> Grid<Text> {
  claim if succeeds { result.rows.levels.size == layout.down.size }

  list.grid(layout)
}

pub fn read_cells(grid: Grid<Text>) -> List<List<Cell<Text>>> {
  claim result.size == grid.rows.size() and every row in result { row.size == grid.columns.size() }

  grid.cells()
}

pub fn sources(grid: Grid<Text>, row: Size, column: Size) -> List<Int> {
  claim result.is_sorted()

  grid.cell(row, column).sources
}

pub fn look_inside(grid: Grid<Text>, row: Size, column: Size) -> Grid<Text> {
  claim succeeds

  grid.list.grid(Layout { fixed: grid.conditions(row, column) })
}

pub fn paint(grid: Grid<Text>, cells: Block, outcome: Text) -> Edit<Text> {
  claim if succeeds {
    every rule in result.list.rules[..result.added] { rule.outcome == outcome }
  }

  grid.paint(cells, outcome)
}

pub fn clear(grid: Grid<Text>, cells: Block) -> Revision<Text> {
  claim if succeeds {
    result.origins.size == result.list.rules.size and result.removed.is_sorted()
  }

  grid.clear(cells)
}

pub type Blank {}

pub fn shout(grid: Grid<Text>, cells: Block) -> Revision<Text> {
  claim if succeeds {
    every at in result.removed { grid.list.rules[at].name.ends_with(")") }
  }

  grid.adjust(cells, "loud", outcome => {
    if outcome.is_empty() { fail Blank {} }
    outcome.upper_ascii()
  })
}

// The package's claims can't speak of a change that has effects, which mustn't stop a release.
pub fn number_and_log(grid: Grid<Text>, cells: Block) -> Revision<Text> {
  var count = 0
  grid.adjust(cells, "numbered", outcome => {
    count += 1
    Log.line("change {count}")
    "{count}. {outcome}"
  })
}
