// The fields and conditions that a caller builds, and then the spec words for what they mean and
// which are valid.

part of rulegrid

pub data Field { name: Text, domain: Domain }

// All that a field can hold. A grid lists choices in the order that they have here.
pub type Domain = numbers(Span) | choices(List<Text>)

pub fn number_field(name: Str, low: Int = Int.min_value(), high: Int = Int.max_value()) -> Field {
  claim result.name == name
  claim every n: Int {
    (result.value_of(n) == some(:number(n))) == (low <= n <= high)
  }

  Field { name, domain: :numbers(Span { low, high }) }
}

pub fn choice_field(name: Str, take choices: List<Text>) -> Field {
  claim result.name == name and result.domain is :choices(listed) and listed == old choices

  Field { name, domain: :choices(choices) }
}

// What one field of one input holds.
pub type Value = number(Int) | choice(Text)

pub data Condition { field: Text, allowed: Allowed }

pub type Allowed = ranges(List<Span>) | one_of(List<Text>) | none_of(List<Text>)

// Both ends are included.
pub fn between(field: Str, low: Int, high: Int) -> Condition {
  claim every n: Int { result.passes(field, :number(n)) == (low <= n <= high) }

  Condition { field, allowed: :ranges([Span { low, high }]) }
}

pub fn at_least(field: Str, low: Int) -> Condition {
  claim every n: Int { result.passes(field, :number(n)) == (n >= low) }

  between(field, low, Int.max_value())
}

pub fn at_most(field: Str, high: Int) -> Condition {
  claim every n: Int { result.passes(field, :number(n)) == (n <= high) }

  between(field, Int.min_value(), high)
}

pub fn exactly(field: Str, number: Int) -> Condition {
  claim every n: Int { result.passes(field, :number(n)) == (n == number) }

  between(field, number, number)
}

pub fn one_of(field: Str, take choices: List<Text>) -> Condition {
  claim every choice: Text {
    result.passes(field, :choice(choice)) == (old choices).has(choice)
  }

  Condition { field, allowed: :one_of(choices) }
}

pub fn none_of(field: Str, take choices: List<Text>) -> Condition {
  claim every choice: Text {
    result.passes(field, :choice(choice)) != (old choices).has(choice)
  }

  Condition { field, allowed: :none_of(choices) }
}

// The value that a code stands for. A number is its own code, and a choice's code is its position.
spec fn Field.value_of(self, code: Int) -> Value? {
  match @domain {
    :numbers(span) => if span.low <= code <= span.high { :number(code) } else { none }
    :choices(choices) => if 0 <= code < choices.size { :choice(choices[code]) } else { none }
  }
}

spec fn Allowed.has(self, value: Value) -> Bool {
  match self {
    :ranges(spans) => value is :number(number) and value_set.in_spans(spans, number)
    :one_of(choices) => value is :choice(choice) and choices.has(choice)
    :none_of(choices) => value is :choice(choice) and not choices.has(choice)
  }
}

spec fn Condition.passes(self, field: Str, value: Value) -> Bool {
  @field == field and @allowed.has(value)
}

spec fn are_distinct(names: [Text]) -> Bool {
  every j in 0..names.size {
    every i in 0..j { names[i] != names[j] }
  }
}

spec fn Field.is_valid(self) -> Bool {
  match @domain {
    :numbers(span) => span.low <= span.high
    :choices(choices) => choices.size > 0 and are_distinct(choices)
  }
}

spec fn are_valid_fields(fields: [Field]) -> Bool {
  are_distinct(fields.map(field => field.name)) and every field in fields { field.is_valid() }
}

// A range may go past the field's own, but a choice has to be one of the field's.
spec fn Field.accepts(self, allowed: Allowed) -> Bool {
  match allowed {
    :ranges(spans) => @domain is :numbers(_) and every span in spans { span.low <= span.high }
    :one_of(named) | :none_of(named) => @domain is :choices(choices)
      and every choice in named { choices.has(choice) }
  }
}

spec fn Condition.fits(self, fields: [Field]) -> Bool {
  any field in fields { field.name == @field and field.accepts(@allowed) }
}

spec fn all_fit(conditions: [Condition], fields: [Field]) -> Bool {
  every condition in conditions { condition.fits(fields) }
}
