// Each heading's label, first line and last line.
fn outline(axis: Axis) -> List<List<Text>> {
  axis.levels.map(
    level => level.map(heading => "{heading.label} @{heading.lines.low}-{heading.lines.high}")
  )
}

fn tickets() -> RuleList<Int> {
  RuleList(
    [choice_field("day", ["Thu", "Fri", "Sat", "Sun"]), number_field("age")],
    [
      Rule {
        name: "child",
        when: [none_of("day", ["Sat", "Sun"]), at_most("age", 11)],
        outcome: 4,
      },
      Rule { name: "Saturday", when: [one_of("day", ["Sat"])], outcome: 12 },
      Rule { name: "usual", when: [], outcome: 9 },
    ],
  )
}

test "an inner field is only cut under the headings where it matters" {
  expect outline(tickets().axis_of(tickets().schema.inputs, [0, 1], [])) == [
    ["Thu, Fri @0-1", "Sat @2-2", "Sun @3-3"],
    ["up to 11 @0-0", "12 or more @1-1", "any @2-2", "any @3-3"],
  ]
}

test "an axis with no fields has one line and no headings" {
  axis = tickets().axis_of(tickets().schema.inputs, [], [])
  expect axis.size() == 1 and axis.levels.is_empty()
}
