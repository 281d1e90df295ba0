// The geometry of inputs. Fields are numbered here, and so are their values, so an input is a
// point: a list with one number for each field.

import ./value_set { Span, ValueSet }

pub spec fn differ_only_in(field: Int, a: [Int], b: [Int]) -> Bool {
  0 <= field < a.size
    and a.size == b.size
    and every at in 0..a.size { at == field or a[at] == b[at] }
}

// Asks that one field has one of some values. Its copies share them, since there may be very many.
pub data Limit { field: Size, values: Frozen<ValueSet> }

pub spec fn Limit.has(self, point: [Int]) -> Bool {
  @field < point.size and @values.has(point[@field])
}

// The points that are within all of some limits. It says nothing of the other fields, so it's as
// small as the rule or the heading that it stands for.
pub data Region { limits: List<Limit> }

pub spec fn Region.has(self, point: [Int]) -> Bool {
  every limit in @limits { limit.has(point) }
}

pub fn Region.contains(self, point: [Int]) -> Bool {
  claim result == @has(point)

  @limits.all(limit => limit.values.contains(point[limit.field]))
}

// Every combination of some values of each field. Unlike a Region, it always has a point.
pub type Space { pub readonly sides: List<Frozen<ValueSet>> }
  claim every side in @sides { side.spans.size > 0 }

pub spec fn Space.has(self, point: [Int]) -> Bool {
  point.size == @sides.size and every field in 0..@sides.size { @sides[field].has(point[field]) }
}

// Looks only at these fields of the point.
pub spec fn Space.has_in(self, fields: [Size], point: [Int]) -> Bool {
  every field in fields {
    field < @sides.size and field < point.size and @sides[field].has(point[field])
  }
}

pub spec fn Space.is_part_of(self, whole: Space) -> Bool {
  every point: List<Int> {
    if @has(point) { whole.has(point) }
  }
}

pub spec fn Space.shares_a_point_with(self, other: Space) -> Bool {
  any point: List<Int> { @has(point) and other.has(point) }
}

// It has some of the whole's values in these fields, and all of them in the others.
pub spec fn Space.narrows(self, whole: Space, fields: [Size]) -> Bool {
  @sides.size == whole.sides.size and every field in 0..@sides.size {
    @sides[field].is_part_of(whole.sides[field].value)
      and (@sides[field] == whole.sides[field] or any narrowed in fields { narrowed == field })
  }
}

pub fn Space.new(sides: [ValueSet]) -> Space {
  require sides.all(side => not side.is_empty())

  Space { sides: sides.map(side => Frozen.of(side)) }
}

pub fn Space.corner(self) -> List<Int> {
  claim @has(result)

  @sides.map(side => side.spans[0].low)
}

pub fn Space.with_side(take self, field: Size, take side: Frozen<ValueSet>) -> Space {
  require field < @sides.size
  proved require side.spans.size > 0
  claim identical(result.sides, (old self).sides.with_item_at(field, old side))

  var sides = @sides
  sides[field] = side
  Space { sides }
}

// Returns the part that's within the limit, or none if there's no such part.
pub fn Space.inside(take self, limit: Limit) -> Space? {
  require limit.field < @sides.size
  claim if result is some(part) {
    part.narrows(old self, [limit.field]) and every value: Int {
      part.sides[limit.field].has(value)
        == ((old self).sides[limit.field].has(value) and limit.values.has(value))
    }
  }

  claim every point: List<Int> {
    (result is some(part) and part.has(point)) == ((old self).has(point) and limit.has(point))
  }

  if @is_within(limit) { return self }
  side = if limit.values.is_within(@sides[limit.field].value) {
    limit.values
  } else {
    Frozen.of(@sides[limit.field].intersection(limit.values.value))
  }

  if side.is_empty() { return none }
  @with_side(limit.field, side)
}

pub fn Space.outside(self, limit: Limit) -> Space? {
  require limit.field < @sides.size
  claim if result is some(part) {
    part.narrows(self, [limit.field]) and every value: Int {
      part.sides[limit.field].has(value)
        == (@sides[limit.field].has(value) and not limit.values.has(value))
    }
  }

  claim every point: List<Int> {
    (result is some(part) and part.has(point)) == (@has(point) and not limit.has(point))
  }

  (copy self).inside(Limit { field: limit.field, values: Frozen.of(limit.values.complement()) })
}

// Returns the part that's in the region, or none if there's no such part.
pub fn Space.intersect_region(self, region: Region) -> Space? {
  claim if result is some(part) { part.sides.size == @sides.size }
  claim every point: List<Int> {
    (result is some(part) and part.has(point)) == (@has(point) and region.has(point))
  }

  if not @may_overlap(region) { return none }
  var rest = self
  for at, limit in region.limits {
    invariant every point: List<Int> {
      rest.has(point) == (@has(point) and every done in region.limits[..at] { done.has(point) })
    }

    rest = try rest.inside(limit)
  }

  rest
}

// The same, for the part that's in another space.
pub fn Space.intersect_space(self, other: Space) -> Space? {
  require @sides.size == other.sides.size
  claim every point: List<Int> {
    (result is some(part) and part.has(point)) == (@has(point) and other.has(point))
  }

  var sides = List<Frozen<ValueSet>>()
  for field, side in @sides {
    common = side.intersection(other.sides[field].value)
    if common.is_empty() { return none }
    sides.push(Frozen.of(common))
  }

  Space { sides }
}

// A quick test, which looks at each limit alone. So it passes a region whose limits contradict
// each other.
pub fn Space.may_overlap(self, region: Region) -> Bool {
  claim result or every point: List<Int> { not (@has(point) and region.has(point)) }

  // The search would never end if it kept taking away a region that missed the space.
  claim if result {
    every limit in region.limits {
      limit.field < @sides.size
        and any value: Int { @sides[limit.field].has(value) and limit.values.has(value) }
    }
  }

  for limit in region.limits {
    if not @sides[limit.field].overlaps(limit.values.value) { return false }
  }

  true
}

pub fn Space.is_within(self, limit: Limit) -> Bool {
  claim limit.field < @sides.size and result == @sides[limit.field].is_part_of(limit.values.value)
  claim if result {
    every point: List<Int> {
      if @has(point) { limit.has(point) }
    }
  }

  @sides[limit.field].is_within(limit.values.value)
}

pub spec fn in_any(parts: [Space], point: [Int]) -> Bool {
  any part in parts { part.has(point) }
}

pub spec fn count_holding(parts: [Space], point: [Int]) -> Int {
  parts.count(part => part.has(point))
}

// Each of the space's points is in exactly one of the parts, and they have no other points.
pub spec fn Space.is_tiled_by(self, parts: [Space]) -> Bool {
  every point: List<Int> {
    count_holding(parts, point) == if @has(point) { 1 } else { 0 }
  }
}

// Slices the space into bands along a field, starting a new one at each cut.
pub fn Space.split(self, field: Size, cuts: [Int]) -> List<Space> {
  require field < @sides.size
  proved require cuts.is_sorted()
  claim @is_tiled_by(result)
  claim every band in result {
    band.narrows(self, [field]) and band.sides[field].is_slice_of(@sides[field].value, cuts)
  }

  // Each band is taken from the whole, since making the rest each time would copy a scattered side.
  var bands = List<Space>(), low = Int.min_value()
  for at, cut in cuts {
    invariant low == if at == 0 { Int.min_value() } else { cuts[at - 1] }
    invariant every point: List<Int> {
      count_holding(bands, point) == if @has(point) and point[field] < low { 1 } else { 0 }
    }

    invariant every band in bands {
      band.narrows(self, [field]) and band.sides[field].is_slice_of(@sides[field].value, cuts)
    }

    if low < cut and @between(field, low, cut - 1) is some(band) { bands.push(band) }
    low = cut
  }

  if @between(field, low, Int.max_value()) is some(band) { bands.push(band) }
  bands
}

fn Space.between(self, field: Size, low: Int, high: Int) -> Space? {
  (copy self).inside(Limit { field, values: Frozen.of(ValueSet([Span { low, high }])) })
}
