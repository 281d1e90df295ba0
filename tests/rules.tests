import rulegrid { Decision, Rule, RuleList, Value, exactly, number_field }
import ./helpers/shipping { parcel, plain_rates, rates }

test "the first rule that matches decides" {
  expect rates().decide(parcel("home", "express", 2, "yes")) == Decision { rule: 0, outcome: 0 }
  expect rates().decide(parcel("home", "express", 3, "yes")) == Decision { rule: 1, outcome: 5 }
  expect rates().decide(parcel("EU", "standard", 10, "no")) == Decision { rule: 3, outcome: 12 }
  expect rates().decide(parcel("world", "standard", 11, "no")) is none
}

test "an input's entry that isn't for a field is ignored" {
  input = Map<Text, Value>.of_pairs([
    ("zone", :choice("EU")),
    ("kg", :number(11)),
    ("color", :choice("red")),
  ])
  expect plain_rates().decide(input) == Decision { rule: 2, outcome: 30 }
}

test "an input that doesn't fit the fields is refused" {
  expect rates().decide(parcel("home", "express", 31, "no")) fails :out_of_range("kg", 31)
  expect rates().decide(parcel("moon", "express", 1, "no")) fails :unknown_choice("zone", "moon")
  expect rates().decide(Map()) fails :missing_value("zone")

  var input = parcel("home", "express", 1, "no")
  input["kg"] = :choice("1")
  expect rates().decide(input) fails :wrong_kind("kg")
}

test "a bad rule is reported with its position" {
  rules: List<Rule<Int>> = [
    Rule { name: "good", when: [], outcome: 1 },
    Rule { name: "bad", when: [exactly("lb", 1)], outcome: 2 },
  ]

  var message = ""
  _ = RuleList([number_field("kg")], rules) catch problem { message = "{problem}" }
  expect message == `in the rule at position 1, there's no field called "lb"`
}
