// The geometry of inputs. Fields are numbered here, and so are their values, so an input is a
// point: a list with one number for each field.

import ./value_set { Span, ValueSet }

pub spec fn differ_only_in(field: Int, a: [Int], b: [Int]) -> Bool {
  0 <= field < a.size
    and a.size == b.size
    and every at in 0..a.size { at == field or a[at] == b[at] }
}

// Asks that one field has one of some values. Its copies share them, since there may be very many.
pub data Limit { field: Size, values: Frozen<ValueSet> }

pub spec fn Limit.has(self, point: [Int]) -> Bool {
  @field < point.size and @values.has(point[@field])
}

// The points that are within all of some limits. It says nothing of the other fields, so it's as
// small as the rule or the heading that it stands for.
pub data Region { limits: List<Limit> }

pub spec fn Region.has(self, point: [Int]) -> Bool {
  every limit in @limits { limit.has(point) }
}

pub fn Region.contains(self, point: [Int]) -> Bool {
  claim result == @has(point)

  @limits.all(limit => limit.values.contains(point[limit.field]))
}

// Every combination of some values of each field. Unlike a Region, it always has a point.
pub type Space { pub readonly sides: List<Frozen<ValueSet>> }
  claim every side in @sides { side.spans.size > 0 }

pub spec fn Space.has(self, point: [Int]) -> Bool {
  point.size == @sides.size and every field in 0..@sides.size { @sides[field].has(point[field]) }
}

// Looks only at these fields of the point.
pub spec fn Space.has_in(self, fields: [Size], point: [Int]) -> Bool {
  every field in fields {
    field < @sides.size and field < point.size and @sides[field].has(point[field])
  }
}

pub spec fn Space.is_part_of(self, whole: Space) -> Bool {
  every point: List<Int> {
    if @has(point) { whole.has(point) }
  }
}

pub spec fn Space.crosses(self, other: Space) -> Bool {
  any point: List<Int> { @has(point) and other.has(point) }
}

// It has some of the whole's values in these fields, and all of them in the others.
pub spec fn Space.narrows(self, whole: Space, fields: [Size]) -> Bool {
  @sides.size == whole.sides.size and every field in 0..@sides.size {
    @sides[field].is_part_of(whole.sides[field].value)
      and (@sides[field] == whole.sides[field] or any narrowed in fields { narrowed == field })
  }
}

pub fn Space.new(sides: [ValueSet]) -> Space {
  require sides.all(side => not side.is_empty())

  Space { sides: sides.map(side => Frozen.of(side)) }
}

pub fn Space.corner(self) -> List<Int> {
  claim @has(result)

  @sides.map(side => side.spans[0].low)
}

pub proof fn has_a_point(space: Space) {
  claim any point: List<Int> { space.has(point) }

  prove space.has(space.corner())
}

// Each value of a side is in some point, so it's within the limits that all the points are.
pub proof fn side_is_within(space: Space, region: Region, field: Int, value: Int) {
  require 0 <= field < space.sides.size
  require every point: List<Int> {
    if space.has(point) { region.has(point) }
  }

  claim if space.sides[field].has(value) {
    every limit in region.limits { limit.field != field or limit.values.has(value) }
  }

  if space.sides[field].has(value) {
    point = space.corner().with_item_at(field, value)
    prove space.has(point)
  }
}

pub proof fn sides_are_parts(part: Space, whole: Space) {
  require part.is_part_of(whole)
  claim part.sides.size == whole.sides.size
    and every field in 0..part.sides.size { part.sides[field].is_part_of(whole.sides[field].value) }

  prove whole.has(part.corner())
  prove every field in 0..part.sides.size {
    every value: Int {
      if part.sides[field].has(value) { whole.sides[field].has(value) }
    }
  } by {
    point = part.corner().with_item_at(field, value)
    prove part.has(point)
  }
}

// Two parts that narrow different fields share a point, which takes each field from its own part.
pub proof fn narrowings_cross(
  whole: Space,
  a: Space,
  a_fields: [Size],
  b: Space,
  b_fields: [Size],
) {
  require a.narrows(whole, a_fields) and b.narrows(whole, b_fields)
  require every field in a_fields { not b_fields.has(field) }
  claim a.crosses(b)

  (in_a, in_b) = (a.corner(), b.corner())
  point = range_list(0, whole.sides.size)
    .map(field => if a.sides[field] == whole.sides[field] { in_b[field] } else { in_a[field] })
  prove a.has(point) and b.has(point)
}

// Returns the part that's within the limit, or none if there's no such part.
pub fn Space.inside(take self, limit: Limit) -> Space? {
  require limit.field < @sides.size
  claim if result is some(part) {
    part.narrows(old self, [limit.field]) and every value: Int {
      part.sides[limit.field].has(value)
        == ((old self).sides[limit.field].has(value) and limit.values.has(value))
    }
  }

  claim every point: List<Int> {
    (result is some(part) and part.has(point)) == ((old self).has(point) and limit.has(point))
  }

  if @is_within(limit) { return self }
  side = if limit.values.is_within(@sides[limit.field].value) {
    limit.values
  } else {
    Frozen.of(@sides[limit.field].intersection(limit.values.value))
  }

  if side.is_empty() { return none }
  var sides = @sides
  sides[limit.field] = side
  Space { sides }
}

pub fn Space.outside(self, limit: Limit) -> Space? {
  require limit.field < @sides.size
  claim if result is some(part) {
    part.narrows(self, [limit.field]) and every value: Int {
      part.sides[limit.field].has(value)
        == (@sides[limit.field].has(value) and not limit.values.has(value))
    }
  }

  claim every point: List<Int> {
    (result is some(part) and part.has(point)) == (@has(point) and not limit.has(point))
  }

  (copy self).inside(Limit { field: limit.field, values: Frozen.of(limit.values.complement()) })
}

pub fn Space.intersection(self, region: Region) -> Space? {
  claim if result is some(part) { part.sides.size == @sides.size }
  claim every point: List<Int> {
    (result is some(part) and part.has(point)) == (@has(point) and region.has(point))
  }

  if not @may_overlap(region) { return none }
  var rest = self
  for at, limit in region.limits {
    invariant every point: List<Int> {
      rest.has(point) == (@has(point) and every done in region.limits[..at] { done.has(point) })
    }

    rest = try rest.inside(limit)
  }

  rest
}

pub fn Space.shared_with(self, other: Space) -> Space? {
  require @sides.size == other.sides.size
  claim every point: List<Int> {
    (result is some(part) and part.has(point)) == (@has(point) and other.has(point))
  }

  var sides = List<Frozen<ValueSet>>()
  for field, side in @sides {
    common = side.intersection(other.sides[field].value)
    if common.is_empty() { return none }
    sides.push(Frozen.of(common))
  }

  Space { sides }
}

// A quick test, which looks at each limit alone. So it passes a region whose limits contradict
// each other.
pub fn Space.may_overlap(self, region: Region) -> Bool {
  claim result or every point: List<Int> { not (@has(point) and region.has(point)) }

  // The search would never end if it kept taking away a region that missed the space.
  claim if result {
    every limit in region.limits {
      limit.field < @sides.size
        and any value: Int { @sides[limit.field].has(value) and limit.values.has(value) }
    }
  }

  for limit in region.limits {
    if not @sides[limit.field].overlaps(limit.values.value) { return false }
  }

  true
}

pub fn Space.is_within(self, limit: Limit) -> Bool {
  claim limit.field < @sides.size and result == @sides[limit.field].is_part_of(limit.values.value)
  claim if result {
    every point: List<Int> {
      if @has(point) { limit.has(point) }
    }
  }

  @sides[limit.field].is_within(limit.values.value)
}

pub spec fn in_any(parts: [Space], point: [Int]) -> Bool {
  any part in parts { part.has(point) }
}

pub spec fn count_holding(parts: [Space], point: [Int]) -> Int {
  parts.count(part => part.has(point))
}

// Each of the space's points is in exactly one of the parts, and they have no other points.
pub spec fn Space.is_tiled_by(self, parts: [Space]) -> Bool {
  every point: List<Int> {
    count_holding(parts, point) == if @has(point) { 1 } else { 0 }
  }
}

// Slices the space into bands along a field, starting a new one at each cut.
pub fn Space.split(self, field: Size, cuts: [Int]) -> List<Space> {
  require field < @sides.size
  proved require cuts.is_sorted()
  claim @is_tiled_by(result)
  claim every band in result {
    band.narrows(self, [field]) and band.sides[field].is_slice_of(@sides[field].value, cuts)
  }

  // Each band is taken from the whole, since making the rest each time would copy a scattered side.
  var bands = List<Space>(), low = Int.min_value()
  for at, cut in cuts {
    invariant low == if at == 0 { Int.min_value() } else { cuts[at - 1] }
    invariant every point: List<Int> {
      count_holding(bands, point) == if @has(point) and point[field] < low { 1 } else { 0 }
    }

    invariant every band in bands {
      band.narrows(self, [field]) and band.sides[field].is_slice_of(@sides[field].value, cuts)
    }

    if low < cut and @between(field, low, cut - 1) is some(band) { bands.push(band) }
    low = cut
  }

  if @between(field, low, Int.max_value()) is some(band) { bands.push(band) }
  bands
}

fn Space.between(self, field: Size, low: Int, high: Int) -> Space? {
  (copy self).inside(Limit { field, values: Frozen.of(ValueSet([Span { low, high }])) })
}

pub spec fn Space.includes_one_of(self, parts: [Space]) -> Bool {
  any part in parts { part.is_part_of(self) }
}

// Joins each run of parts that only differ in one field.
pub fn joined_along(parts: [Space], field: Size) -> List<Space> {
  claim every point: List<Int> { in_any(result, point) == in_any(parts, point) }
  claim every whole in result { whole.includes_one_of(parts) }

  var joined = List<Space>(), start = 0
  for at, part in parts {
    invariant 0 <= start <= at and (start == at or at < parts.size)
    invariant every point: List<Int> { in_any(joined, point) == in_any(parts[..start], point) }

    if parts.get(at + 1) is some(next) and next.lines_up_with(parts[start], field) { continue }
    joined.push(if at == start { part } else { union_along(parts[start..=at], field) })
    start = at + 1
  }

  joined
}

// Whether the two only differ in this field.
fn Space.lines_up_with(self, other: Space, field: Size) -> Bool {
  claim result
    == (@sides.size == other.sides.size
      and every at, side in @sides { at == field or side == other.sides[at] })

  if @sides.size != other.sides.size { return false }
  for at, side in @sides {
    if at != field and side != other.sides[at] { return false }
  }

  true
}

// The run is joined all at once, since adding a part at a time would keep copying a scattered side.
fn union_along(run: [Space], field: Size) -> Space {
  require run.size > 0 and field < run[0].sides.size
  proved require every part in run { part.lines_up_with(run[0], field) }
  claim every point: List<Int> { result.has(point) == in_any(run, point) }

  values = ValueSet(run.flat_map(part => copy part.sides[field].spans))
  prove every value: Int {
    values.has(value) == any part in run { part.sides[field].has(value) }
  }

  var sides = run[0].sides
  sides[field] = Frozen.of(values)
  Space { sides }
}

// In some field, the two have no value in common.
spec fn Space.misses(self, other: Space) -> Bool {
  @sides.size == other.sides.size and any field in 0..@sides.size {
    every value: Int {
      not (@sides[field].has(value) and other.sides[field].has(value))
    }
  }
}

fn Space.overlaps(self, other: Space) -> Bool {
  require @sides.size == other.sides.size
  claim result == not @misses(other)

  for field, side in @sides {
    if not side.overlaps(other.sides[field].value) { return false }
  }

  true
}

// Returns a limit for each field in which the space lacks some of the whole's values.
pub fn Space.region_in(self, whole: Space) -> Region {
  require @sides.size == whole.sides.size
  claim every point: List<Int> {
    if whole.has(point) { result.has(point) == @has(point) }
  }

  var limits = List<Limit>()
  for field, side in @sides {
    if not whole.sides[field].is_within(side.value) { limits.push(Limit { field, values: side }) }
  }

  Region { limits }
}

// Returns a part that has the seed, and couldn't have one more value without meeting a hole.
pub fn Space.widest_around(self, seed: [Int], holes: [Space]) -> Space {
  require holes.all(hole => hole.sides.size == @sides.size)
  proved require @has(seed) and not in_any(holes, seed)
  claim result.has(seed)
  claim every point: List<Int> {
    if result.has(point) { @has(point) and not in_any(holes, point) }
  }

  var part = Space(seed.map(value => ValueSet([Span { low: value, high: value }])))
  for field in 0..@sides.size {
    invariant part.has(seed)
    invariant every at in 0..@sides.size { part.sides[at].is_part_of(@sides[at].value) }
    invariant every hole in holes { part.misses(hole) }

    part = part.stretched(field, self, holes)
  }

  part
}

// Gives one field all of the whole's values that the holes leave free.
fn Space.stretched(self, field: Size, whole: Space, holes: [Space]) -> Space {
  require field < @sides.size and field < whole.sides.size
  proved require @sides[field].is_part_of(whole.sides[field].value)
  proved require every hole in holes { @misses(hole) }
  claim @narrows(result, [field]) and result.sides[field].is_part_of(whole.sides[field].value)
  claim every hole in holes { result.misses(hole) }

  var sides = copy @sides
  sides[field] = whole.sides[field]
  var wider = Space { sides }
  for hole in holes {
    if not wider.overlaps(hole) { continue }
    wider = wider.outside(Limit { field, values: hole.sides[field] })
      else panic("the values that it started with are still free")
  }

  wider
}
