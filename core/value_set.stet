// Sets of whole numbers, kept as spans so that a wide range costs no more than a narrow one.

import bitset { BitSet }
import json { Json }

// The numbers from low to high, including both. An end that's left out is open.
pub data Span { low: Int = Int.min_value(), high: Int = Int.max_value() }

// A tool that keeps numbers as doubles would round Int's extremes out of range.
pub Span is Json { omits_defaults = true }

pub fn Span.has(self, value: Int) -> Bool {
  claim result == (@low <= value and value <= @high)

  @low <= value <= @high
}

// The spans are in order and never touch, so equal sets have equal spans.
pub type ValueSet {
  pub readonly spans: List<Span>,
  // A scattered set has its numbers as bits too, so that two can be compared 64 numbers at a time.
  bits: Frozen<BitSet>?,
}
  claim is_tidy(@spans)
  claim if @bits is some(bits) {
    every value: Int { bits.has(value) == in_spans(@spans, value) }
  }

// The bits follow from the spans, and a BitSet has no `==`.
pub ValueSet is Equal {
  fn equals(self, other: ValueSet) -> Bool { @spans == other.spans }
}

spec fn is_tidy(spans: [Span]) -> Bool {
  (every span in spans { span.low <= span.high }) and every j in 0..spans.size {
    every i in 0..j { spans[i].high + 1 < spans[j].low }
  }
}

pub spec fn is_rising(numbers: [Int]) -> Bool {
  every j in 0..numbers.size {
    every i in 0..j { numbers[i] < numbers[j] }
  }
}

// This mustn't call `Span.has`, or an importer would have to prove that the value fits in an Int.
pub spec fn in_spans(spans: [Span], value: Int) -> Bool {
  any span in spans { span.low <= value <= span.high }
}

pub spec fn ValueSet.has(self, value: Int) -> Bool { in_spans(@spans, value) }

pub spec fn ValueSet.is_part_of(self, whole: ValueSet) -> Bool {
  every value: Int {
    if @has(value) { whole.has(value) }
  }
}

// The spans may overlap, and be in any order.
pub fn ValueSet.new(spans: [Span]) -> ValueSet {
  require spans.all(span => span.low <= span.high)
  claim every value: Int { result.has(value) == in_spans(spans, value) }

  sorted = spans.sorted_by(span => span.low)
  var merged = List<Span>()
  for at, span in sorted {
    invariant every value: Int { in_spans(merged, value) == in_spans(sorted[..at], value) }
    invariant if at < sorted.size {
      every done in merged { done.low <= sorted[at].low }
    }

    add_span(edit merged, span)
  }

  ValueSet.of_tidy(merged)
}

fn ValueSet.of_tidy(take spans: List<Span>) -> ValueSet {
  proved require is_tidy(spans)
  claim result.spans == old spans

  bits = if is_scattered(spans) { Frozen.of(bits_of(spans)) } else { none }
  ValueSet { spans, bits }
}

// Bits pay where there are many spans, and at most eight words of bits for each.
fn is_scattered(spans: [Span]) -> Bool {
  spans.size >= 32
    and spans[0].low >= 0
    and spans[spans.size - 1].high < min(8 * 64 * spans.size, Size.largest())
}

fn bits_of(spans: [Span]) -> BitSet {
  proved require every span in spans { 0 <= span.low <= span.high < Size.largest() }
  claim every value: Int { result.has(value) == in_spans(spans, value) }

  // The highest span goes in first, so that the set grows to its full size at once.
  var bits = BitSet.new()
  for at, span in reverse spans {
    invariant every value: Int { bits.has(value) == in_spans(spans[at..], value) }

    if span.low == span.high {
      bits.add(span.low)
    } else {
      _ = bits.add_range(span.low, span.high + 1)
    }
  }

  bits
}

fn add_span(edit spans: List<Span>, span: Span) {
  proved require is_tidy(spans) and span.low <= span.high
  proved require every earlier in spans { earlier.low <= span.low }
  claim is_tidy(spans)
  claim every value: Int {
    in_spans(spans, value) == (in_spans(old spans, value) or span.has(value))
  }

  if edit spans.last() is some(last) and (span.low <= last.high or span.low - 1 == last.high) {
    last.high = max(last.high, span.high)
  } else {
    spans.push(span)
  }
}

pub fn ValueSet.lowest(self) -> Int? {
  claim if result is some(value) {
    @has(value)
  } else {
    every value: Int { not @has(value) }
  }

  @spans.first()?.low
}

pub fn ValueSet.is_empty(self) -> Bool { @spans.is_empty() }

pub spec fn count_in(spans: [Span]) -> Int { spans.sum(span => span.high - span.low + 1) }

pub fn ValueSet.count(self) -> Int {
  claim result == count_in(@spans)

  @spans.sum(span => span.high - span.low + 1)
}

// Two sets of numbers in 0..end that share none can't have more than that many between them.
pub proof fn counts_fit(a: [Span], b: [Span], end: Int) {
  require is_tidy(a) and is_tidy(b) and end >= 0
  require every span in a {
    0 <= span.low and span.high < end and not in_spans(b, span.low)
  }

  require every span in b {
    0 <= span.low and span.high < end and not in_spans(a, span.low)
  }

  decreases a.size + b.size
  claim count_in(a) + count_in(b) <= end

  if a.last() is some(last) and every span in b { span.high < last.low } {
    counts_fit(a[..a.size - 1], b, last.low)
  } else if b.last() is some(last) {
    counts_fit(a, b[..b.size - 1], last.low)
  }
}

pub fn ValueSet.contains(self, value: Int) -> Bool {
  claim result == @has(value)

  @spans.get(@first_reaching(value)) is some(span) and span.low <= value
}

pub fn ValueSet.overlaps(self, other: ValueSet) -> Bool {
  claim result == any value: Int { @has(value) and other.has(value) }

  // Most sets are one span, and searches spend most of their time here and in `is_within`.
  if @spans is [a] and other.spans is [b] {
    spec shared = max(a.low, b.low)
    prove if shared <= min(a.high, b.high) { @has(shared) and other.has(shared) }
    return a.low <= b.high and b.low <= a.high
  }

  if @bits is some(mine) and other.bits is some(theirs) { return mine.has_any(theirs.value) }
  if @spans.size <= other.spans.size { @reaches_into(other) } else { other.reaches_into(self) }
}

// Searches the other set once for each of this one's spans.
fn ValueSet.reaches_into(self, other: ValueSet) -> Bool {
  claim result == any value: Int { @has(value) and other.has(value) }

  for span in @spans {
    at = other.first_reaching(span.low)
    if at < other.spans.size and other.spans[at].low <= span.high {
      spec common = max(span.low, other.spans[at].low)
      prove @has(common) and other.has(common)
      return true
    }
  }

  false
}

pub fn ValueSet.is_within(self, other: ValueSet) -> Bool {
  claim result == @is_part_of(other)

  if @spans is [a] and other.spans is [b] {
    prove @has(a.low) and @has(a.high)
    return b.low <= a.low and a.high <= b.high
  }

  if @bits is some(mine) and other.bits is some(theirs) { return theirs.has_all(mine.value) }
  for span in @spans {
    prove @has(span.high) and @has(span.low)
    around = other.spans.get(other.first_reaching(span.high)) else return false
    prove if span.low < around.low <= span.high {
      @has(around.low - 1) and not other.has(around.low - 1)
    }

    if span.low < around.low { return false }
  }

  true
}

// Returns the position of the first span that isn't wholly below the value.
fn ValueSet.first_reaching(self, value: Int) -> Int {
  claim 0 <= result <= @spans.size
  claim every at, span in @spans { (span.high < value) == (at < result) }

  @spans.partition_point(span => span.high < value)
}

pub fn ValueSet.intersection(self, other: ValueSet) -> ValueSet {
  claim every value: Int { result.has(value) == (@has(value) and other.has(value)) }

  lowest = max(@lowest() else return self, other.lowest() else return other)
  var spans = List<Span>(), i = @first_reaching(lowest), j = other.first_reaching(lowest)
  while i < @spans.size and j < other.spans.size {
    invariant if i < @spans.size and j < other.spans.size {
      every done in spans { done.high + 1 < max(@spans[i].low, other.spans[j].low) }
    }

    invariant every value: Int {
      every a, mine in @spans {
        every b, theirs in other.spans {
          if (a < i or b < j) and mine.has(value) and theirs.has(value) { in_spans(spans, value) }
        }
      }
    }

    (mine, theirs) = (@spans[i], other.spans[j])
    common = Span { low: max(mine.low, theirs.low), high: min(mine.high, theirs.high) }
    if common.low <= common.high { spans.push(common) }
    if mine.high < theirs.high { i += 1 } else { j += 1 }
  }

  ValueSet.of_tidy(spans)
}

pub fn ValueSet.complement(self) -> ValueSet {
  claim every value: Int { result.has(value) == not @has(value) }

  var gaps = List<Span>(), low = Int.min_value()
  for at, span in @spans {
    invariant low == if at == 0 { Int.min_value() } else { @spans[at - 1].high + 1 }
    invariant every value: Int { in_spans(gaps, value) == (value < low and not @has(value)) }

    if low < span.low { gaps.push(Span { low, high: span.low - 1 }) }
    if span.high == Int.max_value() { return ValueSet.of_tidy(gaps) }
    low = span.high + 1
  }

  gaps.push(Span { low, high: Int.max_value() })
  ValueSet.of_tidy(gaps)
}

pub fn ValueSet.without(self, other: ValueSet) -> ValueSet {
  claim every value: Int { result.has(value) == (@has(value) and not other.has(value)) }

  @intersection(other.complement())
}

// Returns each number that's in the set when the one below it isn't, or the reverse.
pub fn ValueSet.edges(self) -> List<Int> {
  claim every a: Int, b: Int {
    if a < b and @has(a) != @has(b) {
      any edge in result { a < edge <= b }
    }
  }

  var edges = List<Int>()
  for at, span in @spans {
    invariant every done in @spans[..at] {
      (done.low == Int.min_value() or edges.has(done.low))
        and (done.high == Int.max_value() or edges.has(done.high + 1))
    }

    if span.low > Int.min_value() { edges.push(span.low) }
    if span.high < Int.max_value() { edges.push(span.high + 1) }
  }

  edges
}

// b is the next member after a.
pub spec fn ValueSet.has_neighbors(self, a: Int, b: Int) -> Bool {
  a < b and @has(a) and @has(b) and every value: Int { not (a < value < b and @has(value)) }
}

// It's one of the pieces of a set that's sliced just below each cut.
pub spec fn ValueSet.is_slice_of(self, whole: ValueSet, cuts: [Int]) -> Bool {
  every a: Int, b: Int {
    if @has(a) and whole.has(b) {
      @has(b) == every cut in cuts { (a < cut) == (b < cut) }
    }
  }
}

// It skips none of the whole's members.
pub spec fn ValueSet.is_run_of(self, whole: ValueSet) -> Bool {
  every a: Int, value: Int, b: Int {
    if @has(a) and @has(b) and a < value < b and whole.has(value) { @has(value) }
  }
}

// Returns the highest member below the edge and the member after that, if there are both.
pub fn ValueSet.around(self, edge: Int) -> (Int, Int)? {
  claim if result is some((a, b)) { @has_neighbors(a, b) }
  claim every a: Int, b: Int {
    if @has_neighbors(a, b) and a < edge <= b { result == (a, b) }
  }

  at = @first_reaching(edge)
  next = try @spans.get(at)
  if next.low < edge { return (edge - 1, edge) }
  previous = try @spans.get(at - 1)
  (previous.high, next.low)
}

// Returns pairs of neighbors, in order, and among them every pair that one of the sets tells apart.
pub fn ValueSet.neighbors_across(self, sets: [ValueSet]) -> List<(Int, Int)> {
  claim every pair in result { @has_neighbors(pair.0, pair.1) }
  claim every j in 0..result.size {
    every i in 0..j { result[i].1 <= result[j].1 }
  }

  claim every a: Int, b: Int {
    if @has_neighbors(a, b) and any set in sets { set.has(a) != set.has(b) } { result.has((a, b)) }
  }

  edges = sets.flat_map(set => set.edges())

  prove every a: Int, b: Int {
    every set in sets {
      if a < b and set.has(a) != set.has(b) {
        any edge in edges { a < edge <= b }
      }
    }
  }

  pairs = edges.filter_map(edge => @around(edge))

  var neighbors = pairs.sorted()
  neighbors.dedup()
  neighbors
}
