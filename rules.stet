// An ordered list of rules, and what it decides for one input.

part of rulegrid

// Matches the inputs that meet all of its conditions. The name is only for people, and needn't be
// unique.
pub data Rule<Outcome: Owned> { name: Text, when: List<Condition>, outcome: Outcome }

// Rules that have been checked against their fields. The first that matches an input decides it.
pub type RuleList<Outcome: Owned + Copy + Equal> {
  pub readonly rules: List<Rule<Outcome>>,
  schema: Schema,
  regions: List<Frozen<Region>>,
}
  claim every rule in @rules { all_fit(rule.when, @schema.fields) }
  claim @regions.size == @rules.size
  claim every at in 0..@rules.size {
    every point: List<Int> {
      if @schema.inputs.has(point) {
        @regions[at].has(point) == @schema.meets_all(point, @rules[at].when)
      }
    }
  }

// The position of the rule that decides an input.
spec fn RuleList.decider(self, point: [Int]) -> Int? {
  @rules.find_where(rule => @schema.meets_all(point, rule.when))
}

spec fn RuleList.outcome_at(self, point: [Int]) -> Outcome? {
  first_outcome(@schema, @rules, point)
}

spec fn first_outcome<Outcome: Owned + Copy>(
  schema: Schema,
  rules: [Rule<Outcome>],
  point: [Int],
) -> Outcome? {
  at = try rules.find_where(rule => schema.meets_all(point, rule.when))
  rules[at].outcome
}

// A NaN isn't `==` to itself, and nor is an outcome that holds one.
spec fn RuleList.gives(self, point: [Int], outcome: Outcome) -> Bool {
  @outcome_at(point) is some(given) and (given == outcome or identical(given, outcome))
}

// Two inputs get equal outcomes, or none, or are decided by one rule, whose outcome may be a NaN.
spec fn RuleList.treats_alike(self, a: [Int], b: [Int]) -> Bool {
  @outcome_at(a) == @outcome_at(b) or @decider(a) == @decider(b)
}

pub fn RuleList.new(take fields: List<Field>, take rules: List<Rule<Outcome>>) -> RuleList<Outcome>
    fails Problem {
  claim succeeds
    == (are_valid_fields(old fields) and every rule in old rules { all_fit(rule.when, old fields) })
  claim if succeeds {
    identical(result.rules, old rules) and result.fields() == old fields
  }

  RuleList.of_schema(Schema(fields), rules)
}

fn RuleList.of_schema(take schema: Schema, take rules: List<Rule<Outcome>>) -> RuleList<Outcome> {
  var regions = List<Frozen<Region>>()
  for at, rule in rules {
    region = schema.region_of(rule.when) catch problem { fail Problem.in_rule(at, problem) }
    regions.push(Frozen.of(region))
  }

  RuleList { rules, schema, regions }
}

// Returns a list with the same fields, and the rules that an edit has made.
fn RuleList.with_rules(self, take rules: List<Rule<Outcome>>) -> RuleList<Outcome> {
  proved require every rule in rules { all_fit(rule.when, @schema.fields) }
  claim identical(result.schema, @schema) and identical(result.rules, old rules)

  RuleList.of_schema(@schema, rules) catch _ { panic("an edit's rules always fit the fields") }
}

pub fn RuleList.fields(self) -> [Field] { @schema.fields }

// `rule` is a position in the list.
pub data Decision<Outcome: Owned> { rule: Int, outcome: Outcome }

// Returns none if no rule matches. The input needs a value for every field, and may have others.
pub fn RuleList.decide(self, input: Map<Text, Value>) -> Decision<Outcome>? fails Problem {
  claim succeeds == any point: List<Int> { @schema.is_point_of(point, input) }
  claim every point: List<Int> {
    if @schema.is_point_of(point, input) {
      succeeds
        and result?.rule == @decider(point)
        and identical(result?.outcome, @outcome_at(point))
    }
  }

  codes = @schema.point_of(input)
  rule = try @regions.find_where(region => region.contains(codes))
  Decision { rule, outcome: @rules[rule].outcome }
}
