// Shows some shipping rules as a rate chart. Then it paints, adjusts and clears blocks of its
// cells, and shows what each edit changed.

import rulegrid {
  Layout, Revision, Rule, RuleList, at_least, at_most, block, choice_field, number_field, one_of,
}

fn shipping_rates() -> RuleList<Int> {
  RuleList(
    [
      choice_field("zone", ["home", "EU", "world"]),
      choice_field("speed", ["standard", "express"]),
      number_field("kg", 1, 30),
      choice_field("member", ["no", "yes"]),
      choice_field("season", ["usual", "peak"]),
    ],
    [
      Rule { name: "peak", when: [one_of("season", ["peak"]), at_least("kg", 21)], outcome: 90 },
      Rule {
        name: "members",
        when: [one_of("member", ["yes"]), one_of("zone", ["home"]), at_most("kg", 2)],
        outcome: 0,
      },
      Rule { name: "home", when: [one_of("zone", ["home"])], outcome: 5 },
      Rule {
        name: "express",
        when: [one_of("speed", ["express"]), at_most("kg", 10)],
        outcome: 25,
      },
      Rule { name: "light", when: [at_most("kg", 10)], outcome: 12 },
      Rule { name: "heavy EU", when: [one_of("zone", ["EU"])], outcome: 30 },
    ],
  )
}

fn dollars(price: Int) -> Text { "${price}" }

fn describe(rule: Rule<Int>) -> Text {
  when = rule.when.map(condition => condition.label()).join("; ")
  "{rule.name}: {dollars(rule.outcome)} for {when}"
}

fn print_account(before: RuleList<Int>, revision: Revision<Int>) {
  for at, origin in revision.origins {
    (was, now) = (before.rules[origin.from], describe(revision.list.rules[at]))
    match origin.role {
      :kept => {}
      :changed => Console.print("Changed {now} (was {dollars(was.outcome)})")
      :copy => Console.print("Copied {was.name} as {now}")
      :piece => Console.print("Narrowed {now}")
    }
  }

  for at in revision.removed { Console.print("Removed {before.rules[at].name}") }
}

fn main() {
  rates = shipping_rates()

  // This leaves out "member", so the cell where that matters is mixed.
  layout = Layout { across: ["zone", "speed"], down: ["kg"], fixed: [one_of("season", ["usual"])] }
  Console.print(rates.grid(layout).chart(dollars))

  // The block is the parcels over 10 kg that go abroad, apart from those at the peak rate.
  all_year = Layout { across: ["zone", "speed"], down: ["kg", "season"] }
  grid = rates.grid(all_year)
  Console.print(grid.chart(dollars))

  edited = grid.paint(block((2, 1), (3, 4)), 45, "heavy abroad")
  for rule in edited.list.rules[..edited.added] { Console.print("Added {describe(rule)}") }
  for at in edited.removed { Console.print("Removed {rates.rules[at].name}") }
  painted = edited.list.grid(all_year)
  Console.print("\n{painted.chart(dollars)}")

  // Parcels of up to 10 kg cost $2 more. That includes the members' rate, in the mixed cell.
  fuel = painted.adjust(block((0, 0), (1, 2)), "fuel", price => price + 2)
  print_account(painted.list, fuel)
  adjusted = fuel.list.grid(all_year)
  Console.print("\n{adjusted.chart(dollars)}")

  // Parcels over 20 kg no longer go abroad.
  withdrawn = adjusted.clear(block((3, 1), (4, 2)))
  print_account(adjusted.list, withdrawn)
  Console.print("\n{withdrawn.list.grid(all_year).chart(dollars)}")
}
