import rulegrid { Cell, Layout, Rule, RuleList, at_least, at_most, between, number_field, one_of }
import ./helpers/shipping { chart_of, plain_rates, rates }

fn by_zone_and_weight() -> Layout {
  Layout { across: ["zone"], down: ["kg"], fixed: [one_of("speed", ["standard"])] }
}

test "a grid has headings, and cells with their outcomes and sources" {
  grid = rates().grid(by_zone_and_weight())
  expect grid.columns.levels[0].map(heading => heading.label) == ["home", "EU", "world"]
  expect grid.rows.levels[0].map(heading => heading.label) == ["1 to 2", "3 to 10", "11 to 30"]
  expect grid.cell(0, 0) == Cell { content: :mixed, sources: [0, 1], has_gap: false }
  expect grid.cells()[2] == [
    Cell { content: :single(5), sources: [1], has_gap: false },
    Cell { content: :single(30), sources: [4], has_gap: false },
    Cell { content: :empty, sources: [], has_gap: true },
  ]
}

test "a mixed cell opens into a grid of its own" {
  fixed = rates().grid(by_zone_and_weight()).conditions(0, 0)
  expect fixed == [one_of("zone", ["home"]), one_of("speed", ["standard"]), between("kg", 1, 2)]

  inside = rates().grid(Layout { across: ["member"], fixed })
  expect inside.cells()[0].map(cell => cell.content) == [:single(5), :single(0)]
}

test "sixty weight bands in grams merge where their prices repeat" {
  rules = List.filled_by(60, at => Rule {
    name: "",
    when: [at_most("g", 500 * (at + 1))],
    outcome: at / 2,
  })

  grid = RuleList([number_field("g", 1, 30_000)], rules).grid(Layout { down: ["g"] })
  expect grid.rows.size() == 30
  for kg, heading in grid.rows.levels[0] {
    expect heading.label == "{1000 * kg + 1} to {1000 * (kg + 1)}"
    expect grid.cell(kg, 0)
      == Cell { content: :single(kg), sources: [2 * kg, 2 * kg + 1], has_gap: false }
  }
}

test "a list with no fields has one cell" {
  list = RuleList([], [Rule { name: "all", when: [], outcome: 1 }])
  expect list.grid(Layout {}).cell(0, 0).content == :single(1)
}

test "keeping a hidden field's choice apart does nothing, but the choice has to exist" {
  layout = Layout { down: ["kg"], keep_apart: [one_of("zone", ["EU"])] }
  expect chart_of(plain_rates(), layout) == "kg\n1 to 10   (mixed)\n11 to 30  (mixed)\n"

  moon_apart = Layout { ..layout, keep_apart: [one_of("zone", ["moon"])] }
  expect plain_rates().grid(moon_apart) fails :unknown_choice("zone", "moon")
}

test "a layout that makes no sense is refused" {
  expect rates().grid(Layout { down: ["lb"] }) fails :unknown_field("lb")
  expect rates().grid(Layout { across: ["kg"], down: ["kg"] }) fails :repeated_field("kg")
  expect plain_rates().grid(Layout { down: ["kg", "kg"] }) fails :repeated_field("kg")
  expect rates().grid(Layout { fixed: [at_least("kg", 31)] }) fails :nothing_to_show
  expect rates().grid(Layout { keep_apart: [at_least("zone", 1)] }) fails :wrong_kind("zone")
}

test "a chart may have no fields on one side, or on either" {
  fixed = [between("kg", 11, 30)].list()
  expect rates().grid(Layout { across: ["zone"], fixed }).chart(price => "{price}")
    == "zone:  home  EU  world\n       5     30  (empty)\n"
  expect rates().grid(Layout { down: ["zone"], fixed }).chart(price => "{price}")
    == "zone\nhome   5\nEU     30\nworld  (empty)\n"
  expect rates().grid(Layout { fixed }).chart(price => "{price}") == "  (mixed)\n"
}
