// Leaves a block's inputs with no outcome, by cutting the block out of every rule.

part of rulegrid

spec fn RuleList.matches_in_any(self, rule: Int, areas: [Space]) -> Bool {
  0 <= rule < @rules.size and any point: List<Int> {
    in_any(areas, point) and @schema.meets_all(point, @rules[rule].when)
  }
}

// Clearing the areas may put this rule in the old one's place.
spec fn RuleList.is_cleared_to(
  self,
  from: Int,
  areas: [Space],
  rule: Rule<Outcome>,
  role: Role,
) -> Bool {
  original = @rules.get(from) else return false
  if not @matches_in_any(from, areas) { return role is :kept }
  role is :piece
    and rule.name == original.name
    and identical(rule.outcome, original.outcome)
    and @is_narrowing(rule.when, from, areas)
    and @schema.is_brief(rule.when, original.when)
}

// Returns the list in which no rule matches these cells' inputs. This grid doesn't change.
pub fn Grid.clear(self, cells: Block) -> Revision<Outcome> fails Problem {
  claim succeeds == @has_block(cells)
  claim if succeeds {
    @list.is_accounted_for_in(result) and result.makes_no_dead_rule()
  }

  claim if succeeds {
    every point: List<Int> {
      if @list.schema.inputs.has(point) {
        identical(
          result.list.outcome_at(point),
          if @is_in_block(cells, point) { none } else { @list.outcome_at(point) },
        )
      }
    }
  }

  claim if succeeds {
    every at, origin in result.origins {
      @list.is_cleared_to(origin.from, @areas_of(cells), result.list.rules[at], origin.role)
    }
  }

  claim if succeeds {
    every rule in result.removed { @list.matches_in_any(rule, @areas_of(cells)) }
  }

  areas = @areas_of(cells)
  @list.revised(List.filled_by(@list.rules.size, at => @list.cleared_rule(at, areas)))
}

// A rule that decides nothing in the areas is cut too, or it would take them over.
fn RuleList.cleared_rule(self, at: Int, areas: [Space]) -> List<Successor<Outcome>> {
  proved require every area in areas { area.is_part_of(@schema.inputs) }
  claim @can_succeed(result, at)
  claim every successor in result { @is_cleared_to(at, areas, successor.rule, successor.role) }
  claim result.size > 0 or @matches_in_any(at, areas)
  claim every point: List<Int> {
    if in_any(areas, point) {
      @heir(result, point) is none
    } else if @schema.inputs.has(point) and @decider(point) == at {
      @heir(result, point) is some(first)
        and identical(result[first].rule.outcome, @rules[at].outcome)
    }
  }

  rule = @rules[at]
  if not @compute_matches_in_any(at, areas) { return [Successor { rule, role: :kept }] }

  @narrowings(at, areas).map(when => Successor { rule: Rule { ..rule, when }, role: :piece })
}

fn RuleList.compute_matches_in_any(self, rule: Int, areas: [Space]) -> Bool {
  require 0 <= rule < @rules.size
  proved require every area in areas { area.is_part_of(@schema.inputs) }
  claim result == @matches_in_any(rule, areas)

  for area in areas {
    matched = area.intersect_region(@regions[rule].value) else continue
    proof has_a_point(matched)
    return true
  }

  false
}
