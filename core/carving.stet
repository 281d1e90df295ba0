// Describes what's left of a space when holes are cut in it, as a few wide parts.

import ./search { find_uncovered, is_covered }
import ./space { Limit, Region, Space, in_any }
import ./value_set { Span, ValueSet }

pub spec fn shows_through(parts: [Space], at: Int, hidden: [Frozen<Region>]) -> Bool {
  any point: List<Int> {
    parts.find_where(part => part.has(point)) == at and not is_covered(hidden, point)
  }
}

// Returns parts of the whole that miss the holes, and have all of its other points that aren't
// hidden. They may have hidden points too, and overlap, but each has a point that's neither hidden
// nor in an earlier part. Since none could be wider, one hole leaves at most one for each field.
pub fn carve(whole: Space, holes: [Space], hidden: [Frozen<Region>]) -> List<Space> {
  claim every point: List<Int> {
    if in_any(result, point) { whole.has(point) and not in_any(holes, point) }
  }

  claim every point: List<Int> {
    if whole.has(point) {
      in_any(result, point) or in_any(holes, point) or is_covered(hidden, point)
    }
  }

  claim every at in 0..result.size { shows_through(result, at, hidden) }

  var parts = List<Space>()
  var taken = holes.map(hole => Frozen.of(region_in(whole, hole)))

  // The first search is short, and often saves one through thousands of hidden regions.
  while find_uncovered(whole, taken) is not none
      and find_uncovered(whole, hidden + copy taken) is some(seed) {
    invariant every point: List<Int> {
      if in_any(parts, point) { whole.has(point) and not in_any(holes, point) }
    }

    invariant every point: List<Int> {
      if whole.has(point) {
        is_covered(taken, point) == (in_any(holes, point) or in_any(parts, point))
      }
    }

    part = widest_around(whole, seed, holes)
    taken.push(Frozen.of(region_in(whole, part)))
    parts.push(part)
  }

  parts
}

// Returns a limit for each field in which the part lacks some of the whole's values.
fn region_in(whole: Space, part: Space) -> Region {
  require part.sides.size == whole.sides.size
  claim every point: List<Int> {
    if whole.has(point) { result.has(point) == part.has(point) }
  }

  var limits = List<Limit>()
  for field, side in part.sides {
    if not whole.sides[field].is_within(side.value) { limits.push(Limit { field, values: side }) }
  }

  Region { limits }
}

// In some field, the two have no value in common.
spec fn are_apart_in_some_field(a: Space, b: Space) -> Bool {
  a.sides.size == b.sides.size and any field in 0..a.sides.size {
    every value: Int {
      not (a.sides[field].has(value) and b.sides[field].has(value))
    }
  }
}

fn compute_are_apart_in_some_field(a: Space, b: Space) -> Bool {
  require a.sides.size == b.sides.size
  claim result == are_apart_in_some_field(a, b)

  for field, side in a.sides {
    if not side.overlaps(b.sides[field].value) { return true }
  }

  false
}

// Returns a part that has the seed, and couldn't have one more value without meeting a hole.
fn widest_around(whole: Space, seed: [Int], holes: [Space]) -> Space {
  require holes.all(hole => hole.sides.size == whole.sides.size)
  proved require whole.has(seed) and not in_any(holes, seed)
  claim result.has(seed)
  claim every point: List<Int> {
    if result.has(point) { whole.has(point) and not in_any(holes, point) }
  }

  var part = Space(seed.map(value => ValueSet([Span { low: value, high: value }])))
  for field in 0..whole.sides.size {
    invariant part.has(seed)
    invariant every at in 0..whole.sides.size { part.sides[at].is_part_of(whole.sides[at].value) }
    invariant every hole in holes { are_apart_in_some_field(part, hole) }

    part = stretched(part, field, whole, holes)
  }

  part
}

// Gives one field of the part all of the whole's values that the holes leave free.
fn stretched(part: Space, field: Size, whole: Space, holes: [Space]) -> Space {
  require field < part.sides.size and field < whole.sides.size
  proved require part.sides[field].is_part_of(whole.sides[field].value)
  proved require every hole in holes { are_apart_in_some_field(part, hole) }
  claim part.narrows(result, [field]) and result.sides[field].is_part_of(whole.sides[field].value)
  claim every hole in holes { are_apart_in_some_field(result, hole) }

  var wider = (copy part).with_side(field, whole.sides[field])
  for hole in holes {
    if compute_are_apart_in_some_field(wider, hole) { continue }
    wider = wider.outside(Limit { field, values: hole.sides[field] })
      else panic("the values that it started with are still free")
  }

  wider
}
