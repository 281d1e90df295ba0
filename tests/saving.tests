import json { Json }
import random
import rulegrid {
  Condition, Field, Layout, Rule, RuleList, Span, at_least, at_most, number_field, one_cell,
}
import ./helpers/selections { random_block }
import ./helpers/shipping { plain_rates }
import ./helpers/worlds { World }

type Usd = Decimal(2)
type Rate = refused | price(Usd)
data Saved { fields: List<Field>, rules: List<Rule<Rate>> }

Saved is Json

test "a caller can save painted rules, with outcomes of its own type, and load them again" {
  list = RuleList(
    [number_field("kg")],
    [Rule { name: "light", when: [at_most("kg", 10)], outcome: Rate.price(1.50) }],
  )
  layout = Layout { across: ["kg"] }
  painted = list.grid(layout).paint(one_cell(0, 1), :refused).list
  saved = json.decode<Saved>(json.encode(Saved { fields: painted.fields(), rules: painted.rules }))
  expect saved.rules == painted.rules

  cells = RuleList(saved.fields, saved.rules).grid(layout).cells()
  expect cells[0].map(cell => cell.content) == [:single(:price(1.50)), :single(:refused)]
}

data Tariff is Json { fields: List<Field>, rules: List<Rule<Int>> }

fn tariff_of(list: RuleList<Int>) -> Tariff { Tariff { fields: list.fields(), rules: list.rules } }

// Writes the JSON again, as a tool would that keeps numbers as doubles.
fn rounded(node: json.Node) -> Text {
  match node.value() {
    :number(_) => "{node.float()}"
    :list(items) => "[{items.map(rounded).join(",")}]"
    :object(members) => {
      written = members.map(member => "{json.quote(member.name)}:{rounded(member.value)}")
      "\{{written.join(",")}}"
    }
    else => node.json()
  }
}

fn through_doubles(list: RuleList<Int>) -> Tariff {
  saved = json.parse(json.encode(tariff_of(list)))
  json.decode<Tariff>(rounded(saved.root()))
}

test "a list that says \"at most\" comes back from a tool that keeps numbers as doubles" {
  expect through_doubles(plain_rates()) == tariff_of(plain_rates())
}

test "a painted list whose field has no bounds comes back from such a tool" {
  list = RuleList([number_field("n")], [Rule { name: "", when: [at_least("n", 100)], outcome: 1 }])
  layout = Layout { down: ["n"] }
  painted = list.grid(layout).paint(one_cell(0, 0), 2).list
  loaded = through_doubles(painted)
  expect loaded == tariff_of(painted)
  expect RuleList(loaded.fields, loaded.rules).grid(layout).chart(outcome => "{outcome}").lines()
    == ["n", "up to 99     2", "100 or more  1"]
}

test "an open end is left out of the JSON, and no other is" {
  expect json.encode(Span { low: Int.min_value(), high: 10 }) == `{"high":10}`
  expect json.encode(Span { low: 100, high: Int.max_value() }) == `{"low":100}`
  expect json.encode(Span { low: Int.min_value(), high: Int.max_value() }) == `{}`
  expect json.encode(Span { low: 0, high: 0 }) == `{"low":0,"high":0}`
}

test "a list that was saved with a number for its open end still loads" {
  saved = [
    `{"fields":[{"name":"zone","domain":{"choices":["home","EU","world"]}},`,
    `{"name":"kg","domain":{"numbers":{"low":1,"high":30}}}],"rules":[`,
    `{"name":"home","when":[{"field":"zone","allowed":{"one_of":["home"]}}],"outcome":5},`,
    `{"name":"light","when":[{"field":"kg","allowed":`,
    `{"ranges":[{"low":-9223372036854775808,"high":10}]}}],"outcome":12},`,
    `{"name":"heavy EU","when":[{"field":"zone","allowed":{"one_of":["EU"]}}],"outcome":30}]}`,
  ]
  expect json.decode<Tariff>(saved.join("")) == tariff_of(plain_rates())
}

data SavedCondition is Json { condition: Condition }

test "a misspelled end is refused if it's loaded strictly, and is otherwise open" {
  saved = `{"condition":{"field":"kg","allowed":{"ranges":[{"low":3,"hihg":10}]}}}`
  expect json.decode_strict<SavedCondition>(saved) fails json.Error {
    path: "condition.allowed.ranges[0].hihg",
    ..,
  }

  expect json.decode<SavedCondition>(saved).condition.label() == "kg: 3 or more"
}

test "any list whose own numbers have at most 15 digits comes back, edited or not" (seed: u64) {
  var rng = random.new(seed)
  world = World(:lifelike, edit rng, farthest: 999_999_999_999_999)
  var list = RuleList(world.fields(), world.random_rules(edit rng))
  expect through_doubles(list) == tariff_of(list)

  for _ in 0..4 {
    grid = list.grid(world.random_layout(edit rng))
    cells = random_block(grid, edit rng)
    list = match rng.below(3) {
      0 => grid.paint(cells, 9).list
      1 => grid.adjust(cells, "rise", outcome => outcome + 1).list
      else => grid.clear(cells).list
    }

    expect through_doubles(list) == tariff_of(list)
  }
}
