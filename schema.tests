fn parcels() -> Schema {
  Schema([choice_field("zone", ["home", "EU", "world"]), number_field("kg", 1, 30)])
}

test "fields that make no sense are refused" {
  expect Schema([number_field("kg"), choice_field("kg", ["a"])]) fails :repeated_field("kg")
  expect Schema([choice_field("zone", ["a", "b", "a"])]) fails :repeated_choice("zone", "a")
  expect Schema([choice_field("zone", [])]) fails :no_values("zone")
  expect Schema([number_field("kg", 2, 1)]) fails :no_values("kg")
}

test "conditions that don't fit the fields are refused" {
  expect parcels().limit_of(exactly("lb", 1)) fails :unknown_field("lb")
  expect parcels().limit_of(none_of("zone", ["moon"])) fails :unknown_choice("zone", "moon")
  expect parcels().limit_of(exactly("zone", 1)) fails :wrong_kind("zone")
  expect parcels().limit_of(one_of("kg", [])) fails :wrong_kind("kg")
  expect parcels().limit_of(between("kg", 9, 3)) fails :backward_range("kg")
}

test "the codes of a \"none of\" have no open end" {
  expect parcels().limit_of(none_of("zone", ["EU"])).values.spans
    == [Span { low: 0, high: 0 }, Span { low: 2, high: 2 }]
}

test "choices are numbered in the field's order" {
  expect parcels().limit_of(one_of("zone", ["world", "EU", "EU"])).values.spans
    == [Span { low: 1, high: 2 }]
}
