import json { Json }
import rulegrid { Field, Layout, Rule, RuleList, at_most, number_field, one_cell }

type Usd = Decimal(2)
type Rate = refused | price(Usd)
data Saved { fields: List<Field>, rules: List<Rule<Rate>> }

Saved is Json

test "a caller can save painted rules, with outcomes of its own type, and load them again" {
  list = RuleList(
    [number_field("kg")],
    [Rule { name: "light", when: [at_most("kg", 10)], outcome: Rate.price(1.50) }],
  )
  layout = Layout { across: ["kg"] }
  painted = list.grid(layout).paint(one_cell(0, 1), :refused).list
  saved = json.decode<Saved>(json.encode(Saved { fields: painted.fields(), rules: painted.rules }))
  expect saved.rules == painted.rules

  cells = RuleList(saved.fields, saved.rules).grid(layout).cells()
  expect cells[0].map(cell => cell.content) == [:single(:price(1.50)), :single(:refused)]
}
