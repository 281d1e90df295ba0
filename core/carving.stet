// Describes what's left of a space when holes are cut in it, as a few wide parts.

import ./search { find_uncovered, is_covered }
import ./space { Region, Space, in_any }

pub spec fn shows_through(parts: [Space], at: Int, hidden: [Frozen<Region>]) -> Bool {
  any point: List<Int> {
    parts.find_where(part => part.has(point)) == at and not is_covered(hidden, point)
  }
}

// Returns parts of the whole that miss the holes, and have all of its other points that aren't
// hidden. They may have hidden points too, and overlap, but each has a point that's neither hidden
// nor in an earlier part. Since none could be wider, one hole leaves at most one for each field.
pub fn carve(whole: Space, holes: [Space], hidden: [Frozen<Region>]) -> List<Space> {
  claim every point: List<Int> {
    if in_any(result, point) { whole.has(point) and not in_any(holes, point) }
  }

  claim every point: List<Int> {
    if whole.has(point) {
      in_any(result, point) or in_any(holes, point) or is_covered(hidden, point)
    }
  }

  claim every at in 0..result.size { shows_through(result, at, hidden) }

  var parts = List<Space>()
  var taken = holes.map(hole => Frozen.of(hole.region_in(whole)))

  // The first search is short, and often saves one through thousands of hidden regions.
  while find_uncovered(whole, taken) is not none
      and find_uncovered(whole, hidden + copy taken) is some(seed) {
    invariant every point: List<Int> {
      if in_any(parts, point) { whole.has(point) and not in_any(holes, point) }
    }

    invariant every point: List<Int> {
      if whole.has(point) {
        is_covered(taken, point) == (in_any(holes, point) or in_any(parts, point))
      }
    }

    part = whole.widest_around(seed, holes)
    taken.push(Frozen.of(part.region_in(whole)))
    parts.push(part)
  }

  parts
}
