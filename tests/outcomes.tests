// Outcomes whose `==` is odd: floats round, a NaN isn't equal to itself, and nor is a record that
// holds one.

import rulegrid { Layout, Origin, Rule, RuleList, at_most, number_field, one_cell }
import ./helpers/shipping { eu_apart, plain_rates }

data Quote { carrier: Text, price: F64 }

fn nan() -> F64 { 0.0 / 0.0 }

// One rule gives 1 to 10 kg the first outcome, and another gives 11 to 30 kg the second.
fn by_weight<Outcome: Owned + Copy + Equal>(light: Outcome, heavy: Outcome) -> RuleList<Outcome> {
  RuleList(
    [number_field("kg", 1, 30)],
    [
      Rule { name: "light", when: [at_most("kg", 10)], outcome: light },
      Rule { name: "heavy", when: [], outcome: heavy },
    ],
  )
}

test "a cell whose inputs all get NaN from one rule shows NaN" {
  grid = by_weight(nan(), 2.5).grid(Layout { down: ["kg"] })
  expect grid.chart(price => "{price}") == "kg\n1 to 10   NaN\n11 to 30  2.5\n"
}

test "different outcomes that both hold a NaN are never taken for one" {
  list = by_weight(Quote { carrier: "post", price: nan() }, Quote { carrier: "van", price: nan() })
  expect list.grid(Layout {}).cell(0, 0).content is :mixed

  grid = list.grid(Layout { down: ["kg"] })
  expect grid.chart(quote => quote.carrier) == "kg\n1 to 10   post\n11 to 30  van\n"
  expect grid.paint(one_cell(0, 0), Quote { carrier: "bike", price: nan() }).added == 1
}

test "NaNs from different rules count as different outcomes" {
  list = by_weight(nan(), nan())
  expect list.grid(Layout {}).cell(0, 0).content is :mixed
  expect list.grid(Layout { down: ["kg"] }).rows.size() == 2
}

test "a cell can be painted with NaN, again and again, without piling up rules" {
  var list = by_weight(1.5, 2.5)
  layout = Layout { down: ["kg"] }
  for _ in 0..3 { list = list.grid(layout).paint(one_cell(1, 0), nan()).list }

  expect list.grid(layout).chart(price => "{price}") == "kg\n1 to 10   1.5\n11 to 30  NaN\n"
  expect list.rules.size == 2
}

test "zero and negative zero are one outcome" {
  grid = by_weight(0.0, -0.0).grid(Layout { down: ["kg"] })
  expect grid.rows.size() == 1 and grid.cell(0, 0).content == :single(0.0)
  expect grid.paint(one_cell(0, 0), -0.0).added == 0
}

test "a NaN can be adjusted again and again, without piling up rules" {
  var list = by_weight(nan(), 2.5)
  layout = Layout { down: ["kg"], keep_apart: [at_most("kg", 5)] }
  for _ in 0..3 {
    list = list.grid(layout).adjust(one_cell(0, 0), "rise", price => price * 1.05).list
  }

  expect list.rules.map(rule => rule.name) == ["light (rise)", "light", "heavy"]
}

test "a copy isn't dropped just because it and its original both hold a NaN" {
  (post, van) = (Quote { carrier: "post", price: nan() }, Quote { carrier: "van", price: nan() })
  layout = Layout { down: ["kg"], keep_apart: [at_most("kg", 5)] }
  copied = by_weight(post, post).grid(layout).adjust(one_cell(0, 0), "van", _ => van).list
  expect copied.grid(layout).adjust(one_cell(0, 0), "again", _ => van).removed.is_empty()
}

test "a copy stays if its surcharge comes off with a rounding error" {
  list = RuleList(plain_rates().fields(), [Rule { name: "light", when: [], outcome: 0.1 }])
  peak = list.grid(eu_apart()).adjust(one_cell(0, 1), "peak", price => price + 10.0).list
  undone = peak.grid(eu_apart()).adjust(one_cell(0, 1), "off", price => price - 10.0)
  expect undone.list.rules.map(rule => rule.name) == ["light (peak)", "light"]
  expect undone.list.rules.map(rule => rule.outcome) == [0.09999999999999964, 0.1]
  expect undone.origins == [Origin { from: 0, role: :changed }, Origin { from: 1, role: :kept }]
}
