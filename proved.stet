// A generic function is only proved for the types that it's given. So this gives every call three
// kinds of outcome: a whole number, a float, which may not equal itself, and a caller's own type.

import ./rulegrid { Block, Field, Layout, Rule, RuleList, Value }

pub data Quote { carrier: Text, price: F64 }
pub type Offer = refused | quoted(Quote)

pub data Arguments<Outcome: Owned> {
  fields: List<Field>,
  rules: List<Rule<Outcome>>,
  input: Map<Text, Value>,
  layout: Layout,
  block: Block,
  outcome: Outcome,
  name: Text,
  change: fn(Outcome) -> Outcome,
}

pub fn with_whole_numbers(arguments: Arguments<Int>) { make_every_call(arguments) }
pub fn with_floats(arguments: Arguments<F64>) { make_every_call(arguments) }
pub fn with_offers(arguments: Arguments<Offer>) { make_every_call(arguments) }

fn make_every_call<Outcome: Owned + Copy + Equal>(arguments: Arguments<Outcome>) {
  list = RuleList(arguments.fields, arguments.rules)
  _ = list.decide(arguments.input)
  grid = list.grid(arguments.layout)
  _ = grid.cells()
  _ = grid.conditions(0, 0)
  _ = grid.paint(arguments.block, arguments.outcome)
  _ = grid.adjust(arguments.block, arguments.name, arguments.change)
  _ = grid.clear(arguments.block)
}
