// Joins spaces that lie side by side, so that a block of many cells becomes a few areas.

import ./space { Space, in_any }
import ./value_set { ValueSet }

pub spec fn includes_one_of(whole: Space, parts: [Space]) -> Bool {
  any part in parts { part.is_part_of(whole) }
}

// Joins each run of parts that only differ in one field.
pub fn joined_along(parts: [Space], field: Size) -> List<Space> {
  claim every point: List<Int> { in_any(result, point) == in_any(parts, point) }
  claim every whole in result { includes_one_of(whole, parts) }

  var joined = List<Space>(), start = 0
  for at, part in parts {
    // The run that begins at `start` is still to be joined, and none is left over at the end.
    invariant 0 <= start <= at and (start == at or at < parts.size)
    invariant every point: List<Int> { in_any(joined, point) == in_any(parts[..start], point) }

    if parts.get(at + 1) is some(next) and line_up(next, parts[start], field) { continue }
    joined.push(if at == start { part } else { union_along(parts[start..=at], field) })
    start = at + 1
  }

  joined
}

// Whether the two only differ in this field.
fn line_up(a: Space, b: Space, field: Size) -> Bool {
  claim result
    == (a.sides.size == b.sides.size
      and every at, side in a.sides { at == field or side == b.sides[at] })

  if a.sides.size != b.sides.size { return false }
  for at, side in a.sides {
    if at != field and side != b.sides[at] { return false }
  }

  true
}

// The run is joined all at once, since adding a part at a time would keep copying a scattered side.
fn union_along(run: [Space], field: Size) -> Space {
  require run.size > 0 and field < run[0].sides.size
  proved require every part in run { line_up(part, run[0], field) }
  claim every point: List<Int> { result.has(point) == in_any(run, point) }

  values = ValueSet(run.flat_map(part => copy part.sides[field].spans))
  prove every value: Int {
    values.has(value) == any part in run { part.sides[field].has(value) }
  }

  run[0].with_side(field, Frozen.of(values))
}
