// Describes what's left of a space when holes are cut in it, as a few wide parts.

import ./search { find_uncovered }
import ./space { Region, Space }

// Returns parts of the whole that miss the holes, and have all of its other points that aren't
// hidden. They may have hidden points too, and overlap, but each has a point that's neither hidden
// nor in an earlier part. Since none could be wider, one hole leaves at most one for each field.
pub fn carve(whole: Space, holes: [Space], hidden: [Frozen<Region>]) -> List<Space> {
  var parts = List<Space>()
  var taken = holes.map(hole => Frozen.of(hole.region_in(whole)))

  // The first search is short, and often saves one through thousands of hidden regions.
  while find_uncovered(whole, taken) is not none
      and find_uncovered(whole, hidden + taken) is some(seed) {
    part = whole.widest_around(seed, holes)
    taken.push(Frozen.of(part.region_in(whole)))
    parts.push(part)
  }

  parts
}
