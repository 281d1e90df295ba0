// A small rate chart that the example tests share.

import rulegrid { Rule, RuleList, Value, at_least, at_most, choice_field, number_field, one_of }

pub fn rates() -> RuleList<Int> {
  RuleList(
    [
      choice_field("zone", ["home", "EU", "world"]),
      choice_field("speed", ["standard", "express"]),
      number_field("kg", 1, 30),
      choice_field("member", ["no", "yes"]),
    ],
    [
      Rule {
        name: "members",
        when: [one_of("member", ["yes"]), one_of("zone", ["home"]), at_most("kg", 2)],
        outcome: 0,
      },
      Rule { name: "home", when: [one_of("zone", ["home"])], outcome: 5 },
      Rule {
        name: "express",
        when: [one_of("speed", ["express"]), at_most("kg", 10)],
        outcome: 25,
      },
      Rule { name: "light", when: [at_most("kg", 10)], outcome: 12 },
      Rule { name: "heavy EU", when: [one_of("zone", ["EU"]), at_least("kg", 5)], outcome: 30 },
    ],
  )
}

pub fn parcel(zone: Str, speed: Str, kg: Int, member: Str) -> Map<Text, Value> {
  Map<Text, Value>.of_pairs([
    ("zone", :choice(zone)),
    ("speed", :choice(speed)),
    ("kg", :number(kg)),
    ("member", :choice(member)),
  ])
}
