// Why comparing two values on the split rules tells whether the whole list treats them alike.

part of rulegrid

proof fn split_rules_agree<Outcome: Owned + Copy + Equal>(
  list: RuleList<Outcome>,
  rules: [SplitRule<Outcome>],
  area: Space,
  field: Int,
  a: Int,
  b: Int,
) {
  require list.is_split_into(rules, area, field)
  claim if area.sides[field].has(a) and area.sides[field].has(b) {
    list.agree_within(area, field, a, b) == agree_everywhere(rules, area, a, b)
  }

  prove every from: List<Int>, to: List<Int> {
    if area.has(from) and area.has(to) and differ_only_in(field, from, to) {
      list.treats_alike(from, to) == agree_at(rules, from[field], to[field], from)
    }
  } by {
    field_is_ignored(rules, field, from, to)
  }

  if area.sides[field].has(a)
      and area.sides[field].has(b)
      and list.agree_within(area, field, a, b) {
    prove every point: List<Int> {
      if area.has(point) { agree_at(rules, a, b, point) }
    } by {
      from = point.with_item_at(field, a)
      to = point.with_item_at(field, b)
      prove area.has(from) and area.has(to) and differ_only_in(field, from, to)
      prove agree_at(rules, a, b, from)
      field_is_ignored(rules, field, point, from)
    }
  }
}

proof fn field_is_ignored<Outcome: Owned>(
  rules: [SplitRule<Outcome>],
  field: Int,
  from: [Int],
  to: [Int],
) {
  require every rule in rules {
    every limit in rule.rest.limits { limit.field != field }
  }

  claim if differ_only_in(field, from, to) {
    every value: Int {
      first_match(rules, value, from) == first_match(rules, value, to)
    }
  }
}
