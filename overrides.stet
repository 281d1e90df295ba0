// Gives some inputs a new outcome, by putting rules in front of the list and dropping those that
// they leave with nothing to decide.

part of rulegrid

pub data Edit<Outcome: Owned + Copy + Equal> {
  list: RuleList<Outcome>,
  // How many rules at the front of the list are new.
  added: Int,
  // The positions that the newly dead rules had in the old list, in order.
  removed: List<Int>,
}

// After the new rules come the old ones, unchanged and in order, less just those that were killed.
spec fn RuleList.is_pruned_in(self, edited: Edit<Outcome>) -> Bool {
  rules = edited.list.rules
  0 <= edited.added <= rules.size
    and is_rising(edited.removed)
    and identical(rules[edited.added..], all_but(@rules, edited.removed))
    and every rule: Int {
      edited.removed.has(rule) == @is_killed_by(rule, rules[..edited.added])
    }
}

// The rule decides some inputs, and the new rules match all of those.
spec fn RuleList.is_killed_by(self, rule: Int, added: [Rule<Outcome>]) -> Bool {
  @decides_within(rule, @schema.inputs) and every point: List<Int> {
    if @schema.inputs.has(point) and @decider(point) == rule {
      any patch in added { @schema.meets_all(point, patch.when) }
    }
  }
}

spec fn all_but<Item: Exact>(items: [Item], removed: [Int]) -> [Item] {
  last = items.last() else return []
  earlier = all_but(items[..items.size - 1], removed)
  if removed.has(items.size - 1) { earlier } else { earlier + [last] }
}

// The rule gives the outcome to the area's inputs, and matches no others.
spec fn RuleList.is_patch(
  self,
  rule: Rule<Outcome>,
  area: Space,
  outcome: Outcome,
  name: Str,
) -> Bool {
  rule.name == name and identical(rule.outcome, outcome) and every point: List<Int> {
    if @schema.inputs.has(point) { @schema.meets_all(point, rule.when) == area.has(point) }
  }
}

fn RuleList.overridden(self, areas: [Space], outcome: Outcome, name: Str) -> Edit<Outcome> {
  claim identical(result.list.schema, @schema)
  claim every point: List<Int> {
    if @schema.inputs.has(point) {
      identical(
        result.list.outcome_at(point),
        if in_any(areas, point) { some(outcome) } else { @outcome_at(point) },
      )
    }
  }

  claim @is_pruned_in(result)
  claim result.added == areas.size
  claim every at, area in areas { @is_patch(result.list.rules[at], area, outcome, name) }

  patches = @patches_for(areas, outcome, name)
  var removed = List<Int>()
  for at in 0..@rules.size {
    invariant every rule: Int {
      removed.has(rule) == (rule < at and @is_killed_by(rule, patches.rules))
    }

    if @dies_behind(at, patches.regions) { removed.push(at) }
  }

  Edit { list: @with_rules(patches.rules + @rules_without(removed)), added: areas.size, removed }
}

// Returns a list with a rule for each area, and no others.
fn RuleList.patches_for(self, areas: [Space], outcome: Outcome, name: Str) -> RuleList<Outcome> {
  claim identical(result.schema, @schema) and result.rules.size == areas.size
  claim every at, area in areas { @is_patch(result.rules[at], area, outcome, name) }
  claim every point: List<Int> {
    if @schema.inputs.has(point) {
      is_covered(result.regions, point) == in_any(areas, point)
        and identical(
          first_outcome(@schema, result.rules, point),
          if in_any(areas, point) { some(outcome) } else { none },
        )
    }
  }

  @with_rules(areas.map(area => Rule { name, when: @schema.conditions_of(area), outcome }))
}

// Whether a rule decides something now, and would decide nothing with these regions in front of it.
fn RuleList.dies_behind(self, rule: Int, patches: [Frozen<Region>]) -> Bool {
  claim result
    == (@decides_within(rule, @schema.inputs) and every point: List<Int> {
      if @schema.inputs.has(point) and @decider(point) == rule { is_covered(patches, point) }
    })

  matched = @schema.inputs.intersection(@regions[rule].value) else return false
  nearby = overlapping(matched, patches)
  not nearby.is_empty()
    and find_uncovered(matched, nearby + @regions[..rule]) is none
    and @is_source(rule, @schema.inputs)
}

fn RuleList.rules_without(self, removed: [Int]) -> List<Rule<Outcome>> {
  claim identical(result, all_but(@rules, removed))
  claim every rule in result { all_fit(rule.when, @schema.fields) }
  claim every point: List<Int> {
    (@decider(point) is some(first) and removed.has(first))
      or identical(first_outcome(@schema, result, point), @outcome_at(point))
  }

  var rules = List<Rule<Outcome>>()
  for at, rule in @rules {
    invariant every point: List<Int> {
      (@decider(point) is some(first) and removed.has(first))
        or identical(
          first_outcome(@schema, rules, point),
          first_outcome(@schema, @rules[..at], point),
        )
    }

    if not removed.has(at) { rules.push(rule) }
  }

  rules
}
