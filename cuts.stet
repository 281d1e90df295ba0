// Finds the values of a field that matter.
//
// Two values agree if swapping one for the other never changes an input's outcome. A field is only
// cut between neighbors that don't agree, so there's nothing to merge afterward, and the cuts
// depend on what the rules decide and not on how they're written.

part of rulegrid

// A rule, with what it asks of the field that's being cut set apart from what it asks of the rest.
data SplitRule<Outcome: Owned> { values: ValueSet, rest: Frozen<Region>, outcome: Outcome }

// Returns the first value of each band but the first, in order.
fn RuleList.cuts_of(self, area: Space, field: Size, keep_apart: [Limit]) -> List<Int> {
  rules = @split_rules(area, field)
  kept = keep_apart.filter(limit => limit.field == field).map(limit => limit.values)

  // Only the values on either side of some set's edge can disagree.
  edges = rules.flat_map(rule => rule.values.edges()) + kept.flat_map(values => values.edges())
  var neighbors = edges.filter_map(edge => area.sides[field].around(edge)).sorted()
  neighbors.dedup()
  neighbors.retain(((below, above)) => {
    kept.any(values => values.contains(below) != values.contains(above))
      or disagree(rules, area, below, above)
  })

  neighbors.map(((_, above)) => above)
}

fn RuleList.split_rules(self, area: Space, field: Size) -> List<SplitRule<Outcome>> {
  var rules = List<SplitRule<Outcome>>()
  for at, region in @regions {
    matched = area.intersection(region.value) else continue
    rules.push(SplitRule {
      values: matched.sides[field].value,
      rest: Frozen.of(Region { limits: region.limits.filter(limit => limit.field != field) }),
      outcome: @rules[at].outcome,
    })
  }

  rules
}

// Take any values for the other fields, and the first rule that then matches with a or with b. The
// outcomes can only differ if that rule matches with just one of the two.
fn disagree<Outcome: Owned + Equal>(
  rules: [SplitRule<Outcome>],
  area: Space,
  a: Int,
  b: Int,
) -> Bool {
  var earlier = List<Frozen<Region>>()
  for at, rule in rules {
    (has_a, has_b) = (rule.values.contains(a), rule.values.contains(b))
    if has_a != has_b and area.intersection(rule.rest.value) is some(matched) {
      other = if has_a { b } else { a }
      if not always_gives(rules[at + 1..], other, rule.outcome, matched, copy earlier) {
        return true
      }
    }

    if has_a or has_b { earlier.push(rule.rest) }
  }

  false
}

// Whether the rules give this outcome when the field has this value, everywhere in the area that
// isn't settled already.
fn always_gives<Outcome: Owned + Equal>(
  rules: [SplitRule<Outcome>],
  value: Int,
  outcome: Outcome,
  area: Space,
  take settled: List<Frozen<Region>>,
) -> Bool {
  for rule in rules {
    if not rule.values.contains(value) { continue }
    if rule.outcome == outcome {
      settled.push(rule.rest)
    } else if area.intersection(rule.rest.value) is some(matched) {
      if find_uncovered(matched, settled) is not none { return false }
    }
  }

  find_uncovered(area, settled) is none
}
