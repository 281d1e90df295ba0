// Tells whether two values of a field agree, whatever the other fields hold.

part of rulegrid

// A rule, with what it asks of the field that's being cut set apart from what it asks of the rest.
data SplitRule<Outcome: Owned> {
  values: ValueSet,
  rest: Frozen<Region>,
  outcome: Outcome,
  // Where it is in the whole list.
  position: ProofOnly<Int>,
}

// The first rule that matches a point, once the field that's being cut is given this value.
spec fn first_match<Outcome: Owned>(rules: [SplitRule<Outcome>], value: Int, point: [Int]) -> Int? {
  rules.find_where(rule => rule.values.has(value) and rule.rest.has(point))
}

spec fn agree_at<Outcome: Owned + Equal>(
  rules: [SplitRule<Outcome>],
  a: Int,
  b: Int,
  point: [Int],
) -> Bool {
  (with_a, with_b) = (first_match(rules, a, point), first_match(rules, b, point))
  with_a == with_b
    or with_a is some(i) and with_b is some(j) and rules[i].outcome == rules[j].outcome
}

spec fn agree_everywhere<Outcome: Owned + Equal>(
  rules: [SplitRule<Outcome>],
  area: Space,
  a: Int,
  b: Int,
) -> Bool {
  every point: List<Int> {
    if area.has(point) { agree_at(rules, a, b, point) }
  }
}

// The split rules decide the area's inputs just as the list does.
spec fn RuleList.is_split_into(self, rules: [SplitRule<Outcome>], area: Space, field: Int) -> Bool {
  0 <= field < area.sides.size
    and (every rule in rules {
      0 <= rule.position < @rules.size
        and identical(rule.outcome, @rules[rule.position].outcome)
        and every limit in rule.rest.limits { limit.field != field }
    })
    and (every j in 0..rules.size {
      every i in 0..j { rules[i].position < rules[j].position }
    })
    and every point: List<Int> {
      if area.has(point) {
        if first_match(rules, point[field], point) is some(at) {
          @decider(point) == rules[at].position
        } else {
          @decider(point) is none
        }
      }
    }
}

fn RuleList.split_rules(self, area: Space, field: Size) -> List<SplitRule<Outcome>> {
  require field < area.sides.size
  proved require area.is_part_of(@schema.inputs)
  claim @is_split_into(result, area, field)

  var rules = List<SplitRule<Outcome>>()
  for at in 0..@rules.size {
    // The rules that have been split decide just the inputs that their originals do.
    invariant every point: List<Int> {
      if area.has(point) {
        if first_match(rules, point[field], point) is some(first) {
          @decider(point) == rules[first].position
        } else {
          not (@decider(point) is some(rule) and rule < at)
        }
      }
    }

    if @split_rule(at, area, field) is some(rule) { rules.push(rule) }
  }

  rules
}

// Returns none if the rule matches nothing in the area.
fn RuleList.split_rule(self, at: Size, area: Space, field: Size) -> SplitRule<Outcome>? {
  require at < @rules.size and field < area.sides.size
  proved require area.is_part_of(@schema.inputs)
  claim if result is some(rule) {
    rule.position == at
      and identical(rule.outcome, @rules[at].outcome)
      and every limit in rule.rest.limits { limit.field != field }
  }

  claim every point: List<Int> {
    if area.has(point) {
      @schema.meets_all(point, @rules[at].when)
        == (result is some(rule) and rule.values.has(point[field]) and rule.rest.has(point))
    }
  }

  region = @regions[at]
  matched = try area.intersect_region(region.value)
  rest = Region { limits: region.limits.filter(limit => limit.field != field) }
  prove every point: List<Int> {
    if area.has(point) {
      region.has(point) == (matched.sides[field].has(point[field]) and rest.has(point))
    }
  } by {
    side_is_within(matched, region.value, field, point[field])
  }

  SplitRule {
    values: matched.sides[field].value,
    rest: Frozen.of(rest),
    outcome: @rules[at].outcome,
    position: proof_only(at),
  }
}

// Take any values for the other fields, and the first rule that then matches with a or with b. The
// outcomes can only differ if that rule matches with just one of the two.
fn disagree<Outcome: Owned + Equal>(
  rules: [SplitRule<Outcome>],
  area: Space,
  a: Int,
  b: Int,
) -> Bool {
  claim result == not agree_everywhere(rules, area, a, b)

  var earlier = List<Frozen<Region>>()
  for at, rule in rules {
    invariant every point: List<Int> {
      is_covered(earlier, point)
        == (first_match(rules, a, point) is some(i) and i < at
          or first_match(rules, b, point) is some(j) and j < at)
    }

    invariant every point: List<Int> {
      if area.has(point) and is_covered(earlier, point) { agree_at(rules, a, b, point) }
    }

    (has_a, has_b) = (rule.values.contains(a), rule.values.contains(b))
    if has_a != has_b and area.intersect_region(rule.rest.value) is some(matched) {
      other = if has_a { b } else { a }
      if not always_gives(rules[at + 1..], other, rule.outcome, matched, copy earlier) {
        return true
      }
    }

    if has_a or has_b { earlier.push(rule.rest) }
  }

  false
}

// Whether the rules give this outcome when the field has this value, everywhere in the area that
// isn't settled already.
fn always_gives<Outcome: Owned + Equal>(
  rules: [SplitRule<Outcome>],
  value: Int,
  outcome: Outcome,
  area: Space,
  take settled: List<Frozen<Region>>,
) -> Bool {
  claim result == every point: List<Int> {
    if area.has(point) and not is_covered(old settled, point) {
      first_match(rules, value, point) is some(first) and rules[first].outcome == outcome
    }
  }

  for at, rule in rules {
    invariant every point: List<Int> {
      if area.has(point) {
        is_covered(settled, point)
          == (is_covered(old settled, point)
            or first_match(rules, value, point) is some(first) and first < at)
      }
    }

    invariant every point: List<Int> {
      if area.has(point)
          and not is_covered(old settled, point)
          and first_match(rules, value, point) is some(first)
          and first < at {
        rules[first].outcome == outcome
      }
    }

    if not rule.values.contains(value) { continue }
    if rule.outcome == outcome {
      settled.push(rule.rest)
    } else if area.intersect_region(rule.rest.value) is some(matched) {
      if find_uncovered(matched, settled) is not none { return false }
    }
  }

  find_uncovered(area, settled) is none
}
