// Turns areas back into conditions, for headings and for the rules that edits make.

part of rulegrid

// Returns a condition for each field that the area limits.
fn Schema.conditions_of(self, area: Space) -> List<Condition> {
  require area.sides.size == @fields.size
  claim all_fit(result, @fields)
  claim every point: List<Int> {
    if @inputs.has(point) { @meets_all(point, result) == area.has(point) }
  }

  var conditions = List<Condition>()
  for field in 0..@fields.size {
    invariant every point: List<Int> {
      if @inputs.has(point) {
        @meets_all(point, conditions)
          == every done in 0..field { area.sides[done].has(point[done]) }
      }
    }

    if @is_limited(field, area) { conditions.push(@condition_on(field, area)) }
  }

  conditions
}

// The area has just the inputs that meet the conditions.
spec fn Schema.is_area_of(self, area: Space, conditions: [Condition]) -> Bool {
  every point: List<Int> {
    area.has(point) == (@inputs.has(point) and @meets_all(point, conditions))
  }
}

// The conditions on this field, by themselves, only allow values that the area has.
spec fn Schema.holds_to(self, conditions: [Condition], at: Int, area: Space) -> Bool {
  0 <= at < @fields.size and at < area.sides.size and every code: Int {
    if @inputs.sides[at].has(code) and not area.sides[at].has(code) {
      any condition in conditions {
        condition.field == @fields[at].name and not @fields[at].allows(condition.allowed, code)
      }
    }
  }
}

spec fn Condition.names_at_most_half(self, fields: [Field]) -> Bool {
  every field in fields {
    if field.name == @field
        and field.domain is :choices(choices)
        and @allowed is :one_of(named) | :none_of(named) {
      2 * named.size <= choices.size
    }
  }
}

// No new condition names most of a field's choices, unless a written one listed some of them.
spec fn Schema.is_brief(self, conditions: [Condition], written: [Condition]) -> Bool {
  every condition in conditions {
    written.has(condition) or condition.names_at_most_half(@fields) or any other in written {
      other.field == condition.field and other.allowed is :one_of(_)
    }
  }
}

// Rewords the conditions that the whole meets so that only a part of it does.
fn Schema.narrowed(self, written: [Condition], whole: Space, part: Space) -> List<Condition> {
  proved require all_fit(written, @fields)
    and @is_area_of(whole, written)
    and part.is_part_of(whole)
  claim all_fit(result, @fields) and @is_area_of(part, result)
  claim @is_brief(result, written)

  proof sides_are_parts(part, whole)
  proof sides_are_parts(whole, @inputs)
  prove every at in 0..@fields.size { @holds_to(written, at, whole) } by {
    conditions_hold_to_area(self, written, at, whole)
  }

  var conditions = copy written
  for at, field in @fields {
    invariant all_fit(conditions, @fields) and @is_brief(conditions, written)
    invariant every point: List<Int> {
      if part.has(point) { @meets_all(point, conditions) }
    }

    invariant every later in at..@fields.size { @holds_to(conditions, later, whole) }
    invariant every done in 0..at { @holds_to(conditions, done, part) }

    if whole.sides[at].is_within(part.sides[at].value) { continue }
    conditions.retain(condition => condition.field != field.name)
    conditions.push(
      if has_one_of(written, field.name) {
        @condition_on(at, part)
      } else {
        @shortest_condition_on(at, part)
      }
    )
  }

  conditions
}

// A rule that lists its choices mustn't come to match one that's added to the field later.
fn has_one_of(conditions: [Condition], field: Str) -> Bool {
  conditions.any(condition => condition.field == field and condition.allowed is :one_of(_))
}

// Names the choices that the area leaves out, if they're fewer than those that it has.
fn Schema.shortest_condition_on(self, field: Size, area: Space) -> Condition {
  require field < @fields.size and field < area.sides.size
  proved require area.is_part_of(@inputs)
  claim result.fits(@fields) and @says(result, field, area.sides[field].value)
  claim every point: List<Int> {
    if @inputs.has(point) { @meets(point, result) == area.sides[field].has(point[field]) }
  }

  claim result.names_at_most_half(@fields)

  kept = area.sides[field]
  if @fields[field].domain is :choices(choices) and choices.size < 2 * kept.count() {
    left_out = @inputs.sides[field].without(kept.value)
    proof sides_are_parts(area, @inputs)
    prove every span in kept.spans { kept.has(span.low) and kept.has(span.high) }
    prove every span in left_out.spans { left_out.has(span.low) and left_out.has(span.high) }
    proof value_set.counts_fit(kept.spans, left_out.spans, choices.size)
    return none_of(@fields[field].name, choices_at(choices, left_out))
  }

  @condition_on(field, area)
}

fn Schema.is_limited(self, field: Size, area: Space) -> Bool {
  not @inputs.sides[field].is_within(area.sides[field].value)
}

fn Schema.condition_on(self, field: Size, area: Space) -> Condition {
  require field < @fields.size and field < area.sides.size
  claim result.fits(@fields) and @says(result, field, area.sides[field].value)
  claim every point: List<Int> {
    if @inputs.has(point) { @meets(point, result) == area.sides[field].has(point[field]) }
  }

  Condition {
    field: @fields[field].name,
    allowed: @fields[field].allowing(area.sides[field].value),
  }
}

fn Field.allowing(self, codes: ValueSet) -> Allowed {
  proved require @has_distinct_choices()
  claim @accepts(result)
  claim every code: Int {
    if @value_of(code) is some(value) { result.has(value) == codes.has(code) }
  }

  :choices(choices) = @domain else return :ranges(codes.spans)
  :one_of(choices_at(choices, codes))
}

fn choices_at(choices: [Text], codes: ValueSet) -> List<Text> {
  claim result.size == value_set.count_in(codes.spans)

  codes.spans.flat_map(span => copy choices[span.low..=span.high])
}
