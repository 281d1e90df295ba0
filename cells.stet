// What the rules do with a whole space of inputs.

part of rulegrid

pub type Content<Outcome: Owned> =
  | single(Outcome)  // Every input gets this outcome.
  | mixed            // The inputs get different outcomes, or only some of them get one.
  | empty            // No rule matches any of the inputs.

pub data Cell<Outcome: Owned> {
  content: Content<Outcome>,
  // The positions of the rules that decide at least one of the inputs, in order.
  sources: List<Int>,
  // Whether any of the inputs matches no rule.
  has_gap: Bool,
}

spec fn RuleList.is_true_content(self, content: Content<Outcome>, area: Space) -> Bool {
  match content {
    :single(outcome) => every point: List<Int> {
      if area.has(point) { @gives(point, outcome) }
    }
    :empty => every point: List<Int> {
      if area.has(point) { @outcome_at(point) is none }
    }
    :mixed => any a: List<Int> {
      any b: List<Int> { area.has(a) and area.has(b) and not @treats_alike(a, b) }
    }
  }
}

// With none for the rule, this says that some input matches no rule.
spec fn RuleList.decides_within(self, rule: Int?, area: Space) -> Bool {
  any point: List<Int> { area.has(point) and @decider(point) == rule }
}

spec fn RuleList.is_true_cell(self, cell: Cell<Outcome>, area: Space) -> Bool {
  @is_true_content(cell.content, area)
    and is_rising(cell.sources)
    and cell.has_gap == @decides_within(none, area)
    and every rule: Int { cell.sources.has(rule) == @decides_within(rule, area) }
}

fn RuleList.cell_of(self, area: Space) -> Cell<Outcome> {
  proved require area.is_part_of(@schema.inputs)
  claim @is_true_cell(result, area)

  sources = @sources_in(area)
  has_gap = @has_gap_in(area)
  prove every point: List<Int> {
    if area.has(point) {
      if @decider(point) is some(rule) { sources.has(rule) } else { has_gap }
    }
  }

  Cell { content: @content_of(sources, has_gap), sources, has_gap }
}

fn RuleList.content_of(self, sources: [Int], has_gap: Bool) -> Content<Outcome> {
  first = sources.first() else return :empty
  outcome = @rules[first].outcome

  // The first isn't compared with itself, since a NaN would differ.
  if has_gap or sources[1..].any(rule => @rules[rule].outcome != outcome) {
    :mixed
  } else {
    :single(outcome)
  }
}

fn RuleList.sources_in(self, area: Space) -> List<Int> {
  proved require area.is_part_of(@schema.inputs)
  claim is_rising(result)
  claim every rule: Int { result.has(rule) == @decides_within(rule, area) }

  var sources = List<Int>()
  for at in 0..@rules.size {
    if @compute_decides_within(at, area) { sources.push(at) }
  }

  sources
}

fn RuleList.compute_decides_within(self, rule: Int, area: Space) -> Bool {
  proved require area.is_part_of(@schema.inputs)
  claim result == @decides_within(rule, area)

  matched = area.intersect_region(@regions[rule].value) else return false

  // This is asked of every rule, and a tier overlaps all of those before it, so the first pass
  // pays.
  has_uncovered(matched, @regions[..rule])
}

fn RuleList.has_gap_in(self, area: Space) -> Bool {
  proved require area.is_part_of(@schema.inputs)
  claim result == @decides_within(none, area)

  // The first pass of `has_uncovered` would make the cells of a few tangled rules slower.
  find_uncovered(area, @regions) is not none
}
