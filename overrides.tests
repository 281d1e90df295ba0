// Gives 1 to 5 the outcome 0. Each rule is a name, and its lowest and highest values.
fn override_low_half(rules: [(Str, Int, Int)]) -> Edit<Int> {
  list = RuleList([number_field("n", 1, 10)], rules.map(((name, low, high)) => Rule {
    name,
    when: [between("n", low, high)],
    outcome: 1,
  }))

  list.overridden(list.schema.inputs.split(0, [6])[..1], 0, "new")
}

test "the new rule goes first, and one that it only partly hides stays" {
  edited = override_low_half([("wide", 4, 6)])
  expect edited.added == 1 and edited.removed.is_empty()
  expect edited.list.rules == [
    Rule { name: "new", when: [between("n", 1, 5)], outcome: 0 },
    Rule { name: "wide", when: [between("n", 4, 6)], outcome: 1 },
  ]
}

test "a rule dies when the new rule and the earlier ones hide it together" {
  edited = override_low_half([("inside", 2, 3), ("high", 6, 10), ("fallback", 1, 10)])
  expect edited.removed == [0, 2]
  expect edited.list.rules.map(rule => rule.name) == ["new", "high"]
}

test "a rule that was dead already stays" {
  edited = override_low_half([("inside", 2, 3), ("hidden", 2, 2), ("out of range", 11, 12)])
  expect edited.list.rules.map(rule => rule.name) == ["new", "hidden", "out of range"]
}
