// A world that's small enough to try every input, and a plain reading of rules and headings in it.
// It uses the package's types, and none of its logic.

import random { Rng }
import rulegrid { Axis, Condition, Field, Layout, Rule, Span, Value, choice_field, number_field }

pub type Input = Map<Text, Value>

pub fn fields() -> List<Field> {
  [
    number_field("a", 0, 4),
    choice_field("b", ["x", "y", "z"]),
    number_field("c", -1, 1),
    choice_field("d", ["y", "x"]),
  ]
}

pub fn values_of(field: Field) -> List<Value> {
  match field.domain {
    :numbers(span) => List.filled_by(span.high - span.low + 1, at => Value.number(span.low + at))
    :choices(choices) => choices.map(choice => Value.choice(choice))
  }
}

pub fn all_inputs() -> List<Input> {
  var inputs: List<Input> = [Map()]
  for field in fields() {
    inputs =
      inputs.flat_map(input => values_of(field).map(value => with_value(input, field.name, value)))
  }

  inputs
}

pub fn with_value(take input: Input, field: Str, value: Value) -> Input {
  input[field] = value
  input
}

pub fn meets(input: Input, conditions: [Condition]) -> Bool {
  conditions.all(condition => {
    value = input[condition.field]
    match condition.allowed {
      :ranges(spans) => value is :number(n) and spans.any(span => span.low <= n <= span.high)
      :one_of(choices) => value is :choice(choice) and choices.has(choice)
      :none_of(choices) => value is :choice(choice) and not choices.has(choice)
    }
  })
}

pub fn decider(rules: [Rule<Int>], input: Input) -> Int? {
  rules.find_where(rule => meets(input, rule.when))
}

pub fn outcome_of(rules: [Rule<Int>], input: Input) -> Int? {
  rules[try decider(rules, input)].outcome
}

// What a person reads in the headings over one line, outermost first.
pub fn headings_over(axis: Axis, line: Int) -> List<Condition> {
  axis.levels.map(level => {
    [heading] = level.filter(each => each.lines.low <= line <= each.lines.high)
      else panic("a line needs one heading at each level")
    heading.condition
  })
}

// With only three outcomes, different rules often agree.
pub fn random_rules(edit rng: Rng) -> List<Rule<Int>> {
  List.filled_by(rng.below(10), at => Rule {
    name: "{at}",
    when: random_conditions(edit rng, 4),
    outcome: rng.below(3),
  })
}

pub fn random_layout(edit rng: Rng) -> Layout {
  var names = fields().map(field => field.name)
  rng.shuffle(edit names)
  var layout = Layout {
    fixed: random_conditions(edit rng, 2),
    keep_apart: random_conditions(edit rng, 2),
  }

  for name in names {
    match rng.below(3) {
      0 => layout.across.push(name)
      1 => layout.down.push(name)
      else => {}
    }
  }

  layout
}

// They may repeat a field, contradict each other, or go past a field's range.
fn random_conditions(edit rng: Rng, most: Int) -> List<Condition> {
  List.filled_by(rng.below(most + 1), _ => {
    field = fields()[rng.below(fields().size)]
    Condition {
      field: field.name,
      allowed: match field.domain {
        :numbers(span) => :ranges(List.filled_by(1 + rng.below(2), _ => {
          low = span.low - 1 + rng.below(span.high - span.low + 2)
          Span { low, high: low + rng.below(3) }
        }))
        :choices(choices) => {
          chosen = choices.filter(_ => rng.below(2) == 0)
          if rng.below(2) == 0 { :one_of(chosen) } else { :none_of(chosen) }
        }
      },
    }
  })
}
