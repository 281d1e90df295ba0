// Lemmas about spaces, which all follow from the fact that a space has a point.

part of rulegrid

proof fn has_a_point(area: Space) {
  claim any point: List<Int> { area.has(point) }

  prove area.has(area.corner())
}

// Each value of a side is in some point, so it's within the limits that all the points are.
proof fn side_is_within(area: Space, region: Region, field: Int, value: Int) {
  require 0 <= field < area.sides.size
  require every point: List<Int> {
    if area.has(point) { region.has(point) }
  }

  claim if area.sides[field].has(value) {
    every limit in region.limits { limit.field != field or limit.values.has(value) }
  }

  if area.sides[field].has(value) {
    point = area.corner().with_item_at(field, value)
    prove area.has(point)
  }
}

proof fn sides_are_parts(part: Space, whole: Space) {
  require part.is_part_of(whole)
  claim part.sides.size == whole.sides.size
    and every field in 0..part.sides.size { part.sides[field].is_part_of(whole.sides[field].value) }

  prove whole.has(part.corner())
  prove every field in 0..part.sides.size {
    every value: Int {
      if part.sides[field].has(value) { whole.sides[field].has(value) }
    }
  } by {
    point = part.corner().with_item_at(field, value)
    prove part.has(point)
  }
}

// Two parts that narrow different fields share a point, which takes each field from its own part.
proof fn narrowings_share_a_point(
  whole: Space,
  a: Space,
  a_fields: [Size],
  b: Space,
  b_fields: [Size],
) {
  require a.narrows(whole, a_fields) and b.narrows(whole, b_fields)
  require every field in a_fields { not b_fields.has(field) }
  claim a.shares_a_point_with(b)

  (in_a, in_b) = (a.corner(), b.corner())
  point = range_list(0, whole.sides.size)
    .map(field => if a.sides[field] == whole.sides[field] { in_b[field] } else { in_a[field] })
  prove a.has(point) and b.has(point)
}
