// Gives a block's inputs one outcome, by putting painted rules in front of the list and removing
// the rules that they leave with nothing to decide.

part of rulegrid

pub data Edit<Outcome: Owned + Copy + Equal> {
  list: RuleList<Outcome>,
  // How many rules at the front of the list are new.
  added: Int,
  // The positions that the newly dead rules had in the old list, in order.
  removed: List<Int>,
}

// After the new rules come the old ones, unchanged and in order, less just those that were killed.
spec fn RuleList.is_pruned_in(self, edited: Edit<Outcome>) -> Bool {
  rules = edited.list.rules
  0 <= edited.added <= rules.size
    and is_rising(edited.removed)
    and identical(rules[edited.added..], all_but(@rules, edited.removed))
    and every rule: Int {
      edited.removed.has(rule) == @is_killed_by(rule, rules[..edited.added])
    }
}

// The rule decides some inputs, and the new rules match all of those.
spec fn RuleList.is_killed_by(self, rule: Int, added: [Rule<Outcome>]) -> Bool {
  @decides_within(rule, @schema.inputs) and every point: List<Int> {
    if @schema.inputs.has(point) and @decider(point) == rule {
      any painted in added { @schema.meets_all(point, painted.when) }
    }
  }
}

spec fn all_but<Item: Exact>(items: [Item], removed: [Int]) -> [Item] {
  last = items.last() else return []
  earlier = all_but(items[..items.size - 1], removed)
  if removed.has(items.size - 1) { earlier } else { earlier + [last] }
}

spec fn RuleList.is_changed_by(self, rule: Rule<Outcome>) -> Bool {
  any point: List<Int> {
    @schema.inputs.has(point)
      and @schema.meets_all(point, rule.when)
      and @outcome_at(point) != rule.outcome
  }
}

// Returns the list in which these cells have this outcome. New rules get the name. This grid
// doesn't change, so make another from the new list, whose headings may be different.
pub fn Grid.paint(self, cells: Block, outcome: Outcome, name: Str = "painted") -> Edit<Outcome>
    fails Problem {
  claim succeeds == @has_block(cells)
  claim if succeeds {
    identical(result.list.schema, @list.schema) and @list.is_pruned_in(result)
  }

  claim if succeeds {
    every point: List<Int> {
      if @list.schema.inputs.has(point) {
        if @is_in_block(cells, point) {
          result.list.gives(point, outcome)
        } else {
          identical(result.list.outcome_at(point), @list.outcome_at(point))
        }
      }
    }
  }

  // Each new rule has the name and the outcome, and matches an input that didn't get that before.
  claim if succeeds {
    every rule in result.list.rules[..result.added] {
      rule.name == name and identical(rule.outcome, outcome) and @list.is_changed_by(rule)
    }
  }

  areas = @areas_of(cells)
  @list.painted(@list.needing_change(areas, outcome), outcome, name)
}

// Leaves out the areas that have the outcome already.
fn RuleList.needing_change(self, areas: [Space], outcome: Outcome) -> List<Space> {
  proved require every area in areas { area.is_part_of(@schema.inputs) }
  claim every point: List<Int> {
    if in_any(result, point) { in_any(areas, point) }
  }

  claim every point: List<Int> {
    if in_any(areas, point) { in_any(result, point) or @outcome_at(point) == outcome }
  }

  claim every area in result {
    any point: List<Int> { area.has(point) and @outcome_at(point) != outcome }
  }

  areas.filter(area => @would_change(area, outcome))
}

fn RuleList.would_change(self, area: Space, outcome: Outcome) -> Bool {
  proved require area.is_part_of(@schema.inputs)
  claim result == any point: List<Int> { area.has(point) and @outcome_at(point) != outcome }

  proof has_a_point(area)
  @cell_of(area).content != :single(outcome)
}

// The rule gives the outcome to the area's inputs, and matches no others.
spec fn RuleList.is_painted_rule(
  self,
  rule: Rule<Outcome>,
  area: Space,
  outcome: Outcome,
  name: Str,
) -> Bool {
  rule.name == name and identical(rule.outcome, outcome) and every point: List<Int> {
    if @schema.inputs.has(point) { @schema.meets_all(point, rule.when) == area.has(point) }
  }
}

fn RuleList.painted(self, areas: [Space], outcome: Outcome, name: Str) -> Edit<Outcome> {
  claim identical(result.list.schema, @schema)
  claim every point: List<Int> {
    if @schema.inputs.has(point) {
      identical(
        result.list.outcome_at(point),
        if in_any(areas, point) { some(outcome) } else { @outcome_at(point) },
      )
    }
  }

  claim @is_pruned_in(result)
  claim result.added == areas.size
  claim every at, area in areas { @is_painted_rule(result.list.rules[at], area, outcome, name) }

  added = @painted_rules_for(areas, outcome, name)
  var removed = List<Int>()
  for at in 0..@rules.size {
    invariant every rule: Int {
      removed.has(rule) == (rule < at and @is_killed_by(rule, added.rules))
    }

    if @dies_behind(at, added.regions) { removed.push(at) }
  }

  Edit { list: @with_rules(added.rules + @rules_without(removed)), added: areas.size, removed }
}

// Returns a list with a rule for each area, and no others.
fn RuleList.painted_rules_for(
  self,
  areas: [Space],
  outcome: Outcome,
  name: Str,
) -> RuleList<Outcome> {
  claim identical(result.schema, @schema) and result.rules.size == areas.size
  claim every at, area in areas { @is_painted_rule(result.rules[at], area, outcome, name) }
  claim every point: List<Int> {
    if @schema.inputs.has(point) {
      is_covered(result.regions, point) == in_any(areas, point)
        and identical(
          first_outcome(@schema, result.rules, point),
          if in_any(areas, point) { some(outcome) } else { none },
        )
    }
  }

  @with_rules(areas.map(area => Rule { name, when: @schema.conditions_of(area), outcome }))
}

// Whether a rule decides something now, and would decide nothing with these regions in front of it.
fn RuleList.dies_behind(self, rule: Int, added: [Frozen<Region>]) -> Bool {
  claim result
    == (@decides_within(rule, @schema.inputs) and every point: List<Int> {
      if @schema.inputs.has(point) and @decider(point) == rule { is_covered(added, point) }
    })

  matched = @schema.inputs.intersect_region(@regions[rule].value) else return false
  nearby = overlapping(matched, added)
  not nearby.is_empty()
    and find_uncovered(matched, nearby + @regions[..rule]) is none
    and @compute_decides_within(rule, @schema.inputs)
}

fn RuleList.rules_without(self, removed: [Int]) -> List<Rule<Outcome>> {
  claim identical(result, all_but(@rules, removed))
  claim every rule in result { all_fit(rule.when, @schema.fields) }
  claim every point: List<Int> {
    (@decider(point) is some(first) and removed.has(first))
      or identical(first_outcome(@schema, result, point), @outcome_at(point))
  }

  var rules = List<Rule<Outcome>>()
  for at, rule in @rules {
    invariant every point: List<Int> {
      (@decider(point) is some(first) and removed.has(first))
        or identical(
          first_outcome(@schema, rules, point),
          first_outcome(@schema, @rules[..at], point),
        )
    }

    if not removed.has(at) { rules.push(rule) }
  }

  rules
}
