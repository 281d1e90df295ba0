// Why a rule's conditions can be narrowed one field at a time.

part of rulegrid

proof fn conditions_hold_to_area(schema: Schema, conditions: [Condition], at: Int, area: Space) {
  require schema.is_area_of(area, conditions) and 0 <= at < schema.fields.size
  claim schema.holds_to(conditions, at, area)

  field = schema.fields[at]
  prove schema.inputs.has(area.corner()) and schema.meets_all(area.corner(), conditions)
  prove every code: Int {
    if schema.inputs.sides[at].has(code) and not area.sides[at].has(code) {
      any condition in conditions {
        condition.field == field.name and not field.allows(condition.allowed, code)
      }
    }
  } by {
    point = area.corner().with_item_at(at, code)
    prove schema.inputs.has(point) and not area.has(point)
  }
}
