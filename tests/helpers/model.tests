// A plain reading of rules and headings. It uses the package's types, and none of its logic.

import rulegrid { Axis, Condition, Rule, Value }

pub type Input = Map<Text, Value>

pub fn with_value(take input: Input, field: Str, value: Value) -> Input {
  input[field] = value
  input
}

pub fn meets(input: Input, conditions: [Condition]) -> Bool {
  conditions.all(condition => {
    value = input[condition.field]
    match condition.allowed {
      :ranges(spans) => value is :number(n) and spans.any(span => span.low <= n <= span.high)
      :one_of(choices) => value is :choice(choice) and choices.has(choice)
      :none_of(choices) => value is :choice(choice) and not choices.has(choice)
    }
  })
}

pub fn decider(rules: [Rule<Int>], input: Input) -> Int? {
  rules.find_where(rule => meets(input, rule.when))
}

pub fn outcome_of(rules: [Rule<Int>], input: Input) -> Int? {
  rules[try decider(rules, input)].outcome
}

// What a person reads in the headings over one line, outermost first.
pub fn headings_over(axis: Axis, line: Int) -> List<Condition> {
  axis.levels.map(level => {
    [heading] = level.filter(each => each.lines.low <= line <= each.lines.high)
      else panic("a line needs one heading at each level")
    heading.condition
  })
}
