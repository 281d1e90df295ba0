// Turns a block of painted cells into a few rules.

part of rulegrid

spec fn RuleList.is_changed_by(self, rule: Rule<Outcome>) -> Bool {
  any point: List<Int> {
    @schema.inputs.has(point)
      and @schema.meets_all(point, rule.when)
      and @outcome_at(point) != rule.outcome
  }
}

// Returns the list in which these cells have this outcome. New rules get the name. This grid
// doesn't change, so make another from the new list, whose headings may be different.
pub fn Grid.paint(self, cells: Block, outcome: Outcome, name: Str = "painted") -> Edit<Outcome>
    fails Problem {
  claim succeeds == @has_block(cells)
  claim if succeeds {
    identical(result.list.schema, @list.schema) and @list.is_pruned_in(result)
  }

  claim if succeeds {
    every point: List<Int> {
      if @list.schema.inputs.has(point) {
        if @is_in_block(cells, point) {
          result.list.gives(point, outcome)
        } else {
          identical(result.list.outcome_at(point), @list.outcome_at(point))
        }
      }
    }
  }

  // Each new rule has the name and the outcome, and matches an input that didn't get that before.
  claim if succeeds {
    every rule in result.list.rules[..result.added] {
      rule.name == name and identical(rule.outcome, outcome) and @list.is_changed_by(rule)
    }
  }

  areas = @areas_of(cells)
  @list.overridden(@list.needing_change(areas, outcome), outcome, name)
}

// Leaves out the areas that have the outcome already.
fn RuleList.needing_change(self, areas: [Space], outcome: Outcome) -> List<Space> {
  proved require every area in areas { area.is_part_of(@schema.inputs) }
  claim every point: List<Int> {
    if in_any(result, point) { in_any(areas, point) }
  }

  claim every point: List<Int> {
    if in_any(areas, point) { in_any(result, point) or @outcome_at(point) == outcome }
  }

  claim every area in result {
    any point: List<Int> { area.has(point) and @outcome_at(point) != outcome }
  }

  areas.filter(area => @would_change(area, outcome))
}

fn RuleList.would_change(self, area: Space, outcome: Outcome) -> Bool {
  proved require area.is_part_of(@schema.inputs)
  claim result == any point: List<Int> { area.has(point) and @outcome_at(point) != outcome }

  proof space.has_a_point(area)
  @cell_of(area).content != :single(outcome)
}
