// The cell for all of 1 to 9. Each rule is its lowest and highest values, and its outcome.
fn whole_cell(rules: [(Int, Int, Char)]) -> Cell<Char> {
  list = RuleList([number_field("n", 1, 9)], rules.map(((low, high, outcome)) => Rule {
    name: "",
    when: [between("n", low, high)],
    outcome,
  }))

  list.cell_of(list.schema.inputs)
}

test "rules that share a cell and an outcome show that outcome" {
  expect whole_cell([(1, 4, 'a'), (5, 9, 'a')])
    == Cell { content: :single('a'), sources: [0, 1], has_gap: false }
}

test "a rule that's hidden by several others together isn't a source" {
  expect whole_cell([(1, 4, 'a'), (5, 9, 'a'), (3, 7, 'b')])
    == Cell { content: :single('a'), sources: [0, 1], has_gap: false }
}

test "one input with another outcome, or with none, makes a cell mixed" {
  expect whole_cell([(5, 5, 'b'), (1, 9, 'a')])
    == Cell { content: :mixed, sources: [0, 1], has_gap: false }
  expect whole_cell([(1, 4, 'a'), (6, 9, 'a')])
    == Cell { content: :mixed, sources: [0, 1], has_gap: true }
}

test "a cell that no rule reaches is empty" {
  expect whole_cell([(10, 20, 'a')]) == Cell { content: :empty, sources: [], has_gap: true }
}
