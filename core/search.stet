// The one hard question, which every other comes down to: does any point escape all of some
// regions? It's as hard as SAT, and is answered much as a SAT solver would.

import ./space { Region, Space, in_any }

pub spec fn is_covered(covers: [Frozen<Region>], point: [Int]) -> Bool {
  any cover in covers { cover.has(point) }
}

// Returns a point of the space that no cover has, or none if there's no such point.
pub fn find_uncovered(whole: Space, covers: [Frozen<Region>]) -> List<Int>? {
  claim if result is some(point) {
    whole.has(point) and not is_covered(covers, point)
  } else {
    every point: List<Int> {
      if whole.has(point) { is_covered(covers, point) }
    }
  }

  if is_within_one(whole, covers) { return none }
  nearby = overlapping(whole, covers)
  var pending: List<Space> = [whole], finishes = List.filled(nearby.size, 0)
  while pending.pop() is some(part) {
    invariant every point: List<Int> {
      if in_any(pending, point) { whole.has(point) }
    }

    invariant every point: List<Int> {
      if whole.has(point) { in_any(pending, point) or is_covered(nearby, point) }
    }

    at = best_cover(part, nearby, finishes) else return part.corner()
    waiting = pending.size
    push_remainder(edit pending, part, nearby[at].value)
    if pending.size == waiting { finishes[at] += 1 }
  }

  none
}

// Whether `find_uncovered` would find a point. Before it searches, it takes away each cover that
// leaves a single piece, all in one pass. That settles a table of tiers, in whatever order they
// come, but it's extra work where the covers are tangled. So ask `find_uncovered`, even for a yes
// or no, unless the question proves slow on tiers.
pub fn has_uncovered(whole: Space, covers: [Frozen<Region>]) -> Bool {
  claim result == any point: List<Int> { whole.has(point) and not is_covered(covers, point) }

  if is_within_one(whole, covers) { return false }
  var rest = whole, others = List<Frozen<Region>>()
  for at, cover in reverse covers {
    invariant every point: List<Int> {
      (rest.has(point) and not is_covered(others, point))
        == (whole.has(point) and not is_covered(covers[at..], point))
    }

    if not rest.may_overlap(cover.value) { continue }
    edge = cover.limits.find_where(limit => not rest.is_within(limit)) else return false
    if cover.limits[edge + 1..].all(limit => rest.is_within(limit)) {
      rest = rest.outside(cover.limits[edge]) else return false
    } else {
      others.push(cover)
    }
  }

  others.reverse()
  find_uncovered(rest, others) is not none
}

fn is_within_one(whole: Space, covers: [Frozen<Region>]) -> Bool {
  // Of tiers such as "up to 1" and "up to 2", the last is the widest, and often enough alone.
  for cover in reverse covers {
    if cover.limits.all(limit => whole.is_within(limit)) { return true }
  }

  false
}

pub fn overlapping(part: Space, covers: [Frozen<Region>]) -> List<Frozen<Region>> {
  claim every point: List<Int> {
    if part.has(point) { is_covered(result, point) == is_covered(covers, point) }
  }

  covers.filter(cover => part.may_overlap(cover.value))
}

// Picks an overlapping cover to take away. Any would give the right answer, but the choice is what
// keeps the search short. One that leaves a single piece adds no work. Otherwise it favors those
// that leave few pieces and have often finished a part off, or it would try every combination of
// covers that have nothing to do with why the space is covered. A tie goes to the last, so that
// tiers are taken away all at once.
fn best_cover(part: Space, covers: [Frozen<Region>], finishes: [Int]) -> Int? {
  claim if result is none {
    every point: List<Int> { not (part.has(point) and is_covered(covers, point)) }
  }

  var best: Int? = none, lowest = 0.0
  for at, cover in covers {
    if not part.may_overlap(cover.value) { continue }
    pieces = cover.limits.count(limit => not part.is_within(limit))
    if pieces == 0 { return at }
    score = F64(pieces - 1) / F64(finishes[at] + 1)
    if best is none or score <= lowest {
      best = at
      lowest = score
    }
  }

  best
}

// Adds the pieces that are left of a part when a cover is taken away.
fn push_remainder(edit pieces: List<Space>, part: Space, cover: Region) {
  claim every point: List<Int> {
    in_any(pieces, point) == (in_any(old pieces, point) or part.has(point) and not cover.has(point))
  }

  var rest = part
  for at, limit in cover.limits {
    invariant every point: List<Int> {
      rest.has(point) == (part.has(point) and every done in cover.limits[..at] { done.has(point) })
    }

    invariant every point: List<Int> {
      in_any(pieces, point)
        == (in_any(old pieces, point) or part.has(point) and not rest.has(point))
    }

    if rest.is_within(limit) { continue }
    if rest.outside(limit) is some(piece) { pieces.push(piece) }
    rest = rest.inside(limit) else return
  }
}
