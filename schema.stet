// Checks fields, conditions and inputs, and turns them into the geometry of core/.

part of rulegrid

// Fields that have been checked. An input is a point in `inputs`, with a code for each field, as
// `Field.value_of` defines them.
type Schema { fields: List<Field>, inputs: Space, indexes: List<ChoiceIndex> }
  claim @inputs.sides.size == @fields.size and @indexes.size == @fields.size
  claim every at, field in @fields { field.is_indexed_by(@indexes[at]) }
  claim are_distinct(@fields.map(field => field.name))
  claim every field in @fields { field.is_valid() }
  claim every at, field in @fields {
    every code: Int {
      @inputs.sides[at].has(code) == (field.value_of(code) is not none)
    }
  }

// The code of each of a field's choices.
type ChoiceIndex = Map<Text, Int>

spec fn Field.is_indexed_by(self, index: ChoiceIndex) -> Bool {
  if @domain is :choices(choices) {
    every choice: Text { index.get(choice) == choices.find(choice) }
  } else {
    true
  }
}

spec fn Field.has_distinct_choices(self) -> Bool {
  if @domain is :choices(choices) { are_distinct(choices) } else { true }
}

spec fn Field.allows(self, allowed: Allowed, code: Int) -> Bool {
  @value_of(code) is some(value) and allowed.has(value)
}

// The condition is about this field, and of the field's values it allows just these.
spec fn Schema.says(self, condition: Condition, field: Int, codes: ValueSet) -> Bool {
  0 <= field < @fields.size and condition.field == @fields[field].name and every code: Int {
    if @inputs.sides[field].has(code) {
      @fields[field].allows(condition.allowed, code) == codes.has(code)
    }
  }
}

// What a condition means, as it's written. The package's claims all rest on this.
spec fn Schema.meets(self, point: [Int], condition: Condition) -> Bool {
  at = @fields.find_where(field => field.name == condition.field) else return false
  at < point.size
    and @fields[at].value_of(point[at]) is some(value)
    and condition.allowed.has(value)
}

spec fn Schema.meets_all(self, point: [Int], conditions: [Condition]) -> Bool {
  every condition in conditions { @meets(point, condition) }
}

fn Schema.new(take fields: List<Field>) -> Schema {
  claim succeeds == are_valid_fields(old fields)
  claim if succeeds { result.fields == old fields }

  if repeated(fields.map(field => field.name)) is some(name) { fail Problem.repeated_field(name) }
  inputs = Space(fields.map(field => field.all_codes()))
  indexes = fields.map(field => field.index())
  Schema { fields, inputs, indexes }
}

fn Field.index(self) -> ChoiceIndex {
  proved require @has_distinct_choices()
  claim @is_indexed_by(result)

  var index = Map<Text, Int>()
  if @domain is :choices(choices) {
    for code, choice in choices {
      invariant every other: Text { index.get(other) == choices[..code].find(other) }

      index[choice] = code
    }
  }

  index
}

fn repeated(names: [Text]) -> Text? {
  claim (result is none) == are_distinct(names)

  var seen = Set<Text>()
  for at, name in names {
    invariant every other: Text { seen.has(other) == names[..at].has(other) }

    if seen.has(name) { return name }
    seen.add(name)
  }

  none
}

fn Field.all_codes(self) -> ValueSet {
  claim succeeds == @is_valid()
  claim if succeeds { @has_distinct_choices() }
  claim if succeeds {
    every code: Int { result.has(code) == (@value_of(code) is not none) }
  }

  span = match @domain {
    :numbers(numbers) => numbers
    :choices(choices) => {
      if repeated(choices) is some(choice) { fail Problem.repeated_choice(@name, choice) }
      Span { low: 0, high: choices.size - 1 }
    }
  }

  if span.low > span.high { fail Problem.no_values(@name) }
  ValueSet([span])
}

fn Schema.position_of(self, name: Str) -> Size {
  @fields.find_where(field => field.name == name) else fail Problem.unknown_field(name)
}

fn Schema.region_of(self, conditions: [Condition]) -> Region {
  claim succeeds == all_fit(conditions, @fields)
  claim if succeeds {
    every point: List<Int> {
      if @inputs.has(point) { result.has(point) == @meets_all(point, conditions) }
    }
  }

  Region { limits: conditions.map(condition => @limit_of(condition)) }
}

fn Schema.limit_of(self, condition: Condition) -> Limit {
  claim succeeds == condition.fits(@fields)
  claim if succeeds { @says(condition, result.field, result.values.value) }
  claim if succeeds {
    every point: List<Int> {
      if @inputs.has(point) { result.has(point) == @meets(point, condition) }
    }
  }

  field = @position_of(condition.field)
  codes = @fields[field].codes_of(condition.allowed, @indexes[field], @inputs.sides[field].value)
  Limit { field, values: Frozen.of(codes) }
}

// "None of" is taken from the field's own codes, since a scattered set is only quick to compare if
// it has no open end.
fn Field.codes_of(self, allowed: Allowed, index: ChoiceIndex, all_codes: ValueSet) -> ValueSet {
  proved require @has_distinct_choices() and @is_indexed_by(index)
  proved require every code: Int { all_codes.has(code) == (@value_of(code) is not none) }
  claim succeeds == @accepts(allowed)
  claim if succeeds {
    every code: Int {
      if @value_of(code) is some(value) { result.has(code) == allowed.has(value) }
    }
  }

  match allowed {
    :ranges(spans) => {
      if @domain is not :numbers(_) { fail Problem.wrong_kind(@name) }
      if spans.any(span => span.low > span.high) { fail Problem.backward_range(@name) }
      ValueSet(spans)
    }
    :one_of(choices) => @codes_of_choices(choices, index)
    :none_of(choices) => all_codes.without(@codes_of_choices(choices, index))
  }
}

fn Field.codes_of_choices(self, wanted: [Text], index: ChoiceIndex) -> ValueSet {
  if @domain is not :choices(_) { fail Problem.wrong_kind(@name) }
  ValueSet(wanted.map(choice => {
    code = index.get(choice) else fail Problem.unknown_choice(@name, choice)
    Span { low: code, high: code }
  }))
}

spec fn Schema.is_point_of(self, point: [Int], input: Map<Text, Value>) -> Bool {
  @inputs.has(point)
    and every at, field in @fields { field.value_of(point[at]) == input.get(field.name) }
}

fn Schema.point_of(self, input: Map<Text, Value>) -> List<Int> {
  claim if succeeds { @is_point_of(result, input) }
  claim every point: List<Int> {
    if @is_point_of(point, input) { succeeds and result == point }
  }

  var codes = List<Int>()
  for at, field in @fields {
    value = input.get(field.name) else fail Problem.missing_value(field.name)
    codes.push(field.code_of(value, @indexes[at]))
  }

  codes
}

fn Field.code_of(self, value: Value, index: ChoiceIndex) -> Int {
  proved require @has_distinct_choices() and @is_indexed_by(index)
  claim if succeeds { @value_of(result) == value }
  claim every code: Int {
    if @value_of(code) == value { succeeds and result == code }
  }

  match value {
    :number(number) => {
      :numbers(span) = @domain else fail Problem.wrong_kind(@name)
      if not span.has(number) { fail Problem.out_of_range(@name, number) }
      number
    }
    :choice(choice) => {
      if @domain is not :choices(_) { fail Problem.wrong_kind(@name) }
      index.get(choice) else fail Problem.unknown_choice(@name, choice)
    }
  }
}
