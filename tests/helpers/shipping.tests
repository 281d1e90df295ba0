// Small rate charts that the example tests share.

import rulegrid {
  Condition, Layout, Revision, Rule, RuleList, Value, at_least, at_most, choice_field, number_field,
  one_of,
}

pub fn rates() -> RuleList<Int> {
  RuleList(
    [
      choice_field("zone", ["home", "EU", "world"]),
      choice_field("speed", ["standard", "express"]),
      number_field("kg", 1, 30),
      choice_field("member", ["no", "yes"]),
    ],
    [
      Rule {
        name: "members",
        when: [one_of("member", ["yes"]), one_of("zone", ["home"]), at_most("kg", 2)],
        outcome: 0,
      },
      Rule { name: "home", when: [one_of("zone", ["home"])], outcome: 5 },
      Rule {
        name: "express",
        when: [one_of("speed", ["express"]), at_most("kg", 10)],
        outcome: 25,
      },
      Rule { name: "light", when: [at_most("kg", 10)], outcome: 12 },
      Rule { name: "heavy EU", when: [one_of("zone", ["EU"]), at_least("kg", 5)], outcome: 30 },
    ],
  )
}

pub fn parcel(zone: Str, speed: Str, kg: Int, member: Str) -> Map<Text, Value> {
  Map<Text, Value>.of_pairs([
    ("zone", :choice(zone)),
    ("speed", :choice(speed)),
    ("kg", :number(kg)),
    ("member", :choice(member)),
  ])
}

pub fn zone_by_kg(take fixed: List<Condition> = []) -> Layout {
  Layout { across: ["zone"], down: ["kg"], fixed }
}

pub fn eu_apart() -> Layout {
  Layout { ..zone_by_kg(), keep_apart: [one_of("zone", ["EU"])] }
}

pub fn chart_of(list: RuleList<Int>, layout: Layout) -> Text {
  list.grid(layout).chart(price => "{price}")
}

pub fn plain_rates() -> RuleList<Int> {
  RuleList(
    [choice_field("zone", ["home", "EU", "world"]), number_field("kg", 1, 30)],
    [
      Rule { name: "home", when: [one_of("zone", ["home"])], outcome: 5 },
      Rule { name: "light", when: [at_most("kg", 10)], outcome: 12 },
      Rule { name: "heavy EU", when: [one_of("zone", ["EU"])], outcome: 30 },
    ],
  )
}

pub fn rates_with_staff() -> RuleList<Int> {
  plain = plain_rates()
  RuleList(
    plain.fields() + [choice_field("customer", ["retail", "staff"])],
    [Rule { name: "staff", when: [one_of("customer", ["staff"])], outcome: 2 }] + plain.rules,
  )
}

pub fn rates_with_dead_rules() -> RuleList<Int> {
  plain = plain_rates()
  RuleList(
    plain.fields(),
    plain.rules + [
      Rule { name: "old EU", when: [one_of("zone", ["EU"]), at_least("kg", 20)], outcome: 25 },
      Rule { name: "old home", when: [one_of("zone", ["home"]), at_most("kg", 3)], outcome: 4 },
    ],
  )
}

// A line for each rule of the new list.
pub fn account(revision: Revision<Int>) -> List<Text> {
  List.filled_by(revision.list.rules.size, at => {
    (rule, origin) = (revision.list.rules[at], revision.origins[at])
    "{rule.name} {rule.outcome}, {origin.role.name} from {origin.from}"
  })
}
