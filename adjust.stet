// Changes each of a block's outcomes by the caller's function, while keeping the caller's rules.

part of rulegrid

spec fn RuleList.decides_in_any(self, rule: Int, areas: [Space]) -> Bool {
  any point: List<Int> { in_any(areas, point) and @decider(point) == rule }
}

spec fn RuleList.decides_outside(self, rule: Int, areas: [Space]) -> Bool {
  any point: List<Int> {
    @schema.inputs.has(point) and not in_any(areas, point) and @decider(point) == rule
  }
}

// Giving this outcome to what the old rule decides in the areas may put this rule in its place.
spec fn RuleList.is_adjusted_to(
  self,
  from: Int,
  areas: [Space],
  name: Str,
  outcome: Outcome,
  rule: Rule<Outcome>,
  role: Role,
) -> Bool {
  original = @rules.get(from) else return false
  if outcome == original.outcome { return role is :kept }
  if not @decides_outside(from, areas) {
    return role is :changed and identical(rule, Rule { ..original, outcome })
  }

  role is :kept
    or role is :copy
      and rule.name == "{original.name} ({name})"
      and identical(rule.outcome, outcome)
      and @schema.is_brief(rule.when, original.when)
      and every point: List<Int> {
        if @schema.inputs.has(point) and @schema.meets_all(point, rule.when) {
          in_any(areas, point) and @schema.meets_all(point, original.when)
        }
      }
}

// Each rule is still there, and not just copies of it, unless it's listed as removed.
spec fn RuleList.loses_no_rule_in(self, revision: Revision<Outcome>) -> Bool {
  every from in 0..@rules.size {
    revision.removed.has(from)
      or any origin in revision.origins { origin.from == from and origin.role is :kept | :changed }
  }
}

// Returns the list in which each of these cells' inputs gets its old outcome, changed once. The
// change is called once for each rule that decides some of them, and copies get the name in
// parentheses. A copy that's changed to its original's outcome is dropped, unless some input needs
// it. This grid doesn't change.
pub fn Grid.adjust<Outcome: Owned + Copy + Equal, E>(
  self,
  cells: Block,
  name: Str,
  change: fn(Outcome) -> Outcome fails E,
) -> Revision<Outcome> fails Problem | E {
  claim succeeds
    == (@has_block(cells) and every at, rule in @list.rules {
      if @list.decides_in_any(at, @areas_of(cells)) { change(rule.outcome) returns _ }
    })

  claim if succeeds {
    @list.is_accounted_for_in(result)
      and result.makes_no_dead_rule()
      and @list.loses_no_rule_in(result)
  }

  claim if succeeds {
    every point: List<Int> {
      if @list.schema.inputs.has(point) {
        if @is_in_block(cells, point) and @list.outcome_at(point) is some(was) {
          result.list.gives(point, change(was))
        } else {
          identical(result.list.outcome_at(point), @list.outcome_at(point))
        }
      }
    }
  }

  claim if succeeds {
    every at, origin in result.origins {
      if @list.decides_in_any(origin.from, @areas_of(cells)) {
        @list.is_adjusted_to(
          origin.from,
          @areas_of(cells),
          name,
          change(@list.rules[origin.from].outcome),
          result.list.rules[at],
          origin.role,
        )
      } else {
        origin.role is :kept
      }
    }
  }

  // It only drops a copy that it would change where it stands, and keeps an equal original.
  claim if succeeds {
    every from in result.removed {
      @list.decides_in_any(from, @areas_of(cells))
        and not @list.decides_outside(from, @areas_of(cells))
        and change(@list.rules[from].outcome) != @list.rules[from].outcome
        and result.keeps_original(from, @list.rules[from].name, change(@list.rules[from].outcome))
    }
  }

  claim if succeeds {
    every at in 0..result.origins.size { not result.has_droppable_copy_at(at) }
  }

  areas = @areas_of(cells)
  var outcomes = List<Outcome?>()
  for at, rule in @list.rules {
    invariant outcomes.size == at
    invariant every done, outcome in outcomes {
      (outcome is not none) == @list.decides_in_any(done, areas)
    }

    invariant every done, outcome in outcomes {
      if outcome is some(changed) { identical(changed, change(@list.rules[done].outcome)) }
    }

    outcomes.push(if @list.compute_decides_in_any(at, areas) { change(rule.outcome) } else { none })
  }

  @list.with_copies_dropped(@list.adjusted(areas, name, outcomes))
}

// Takes a new outcome for each rule that decides something in the areas, and none for each other.
fn RuleList.adjusted(self, areas: [Space], name: Str, outcomes: [Outcome?]) -> Revision<Outcome> {
  proved require every area in areas { area.is_part_of(@schema.inputs) }
  proved require outcomes.size == @rules.size
  proved require every at, outcome in outcomes {
    if outcome is not none { @decides_in_any(at, areas) }
  }

  claim @is_accounted_for_in(result) and result.makes_no_dead_rule() and @loses_no_rule_in(result)
  claim result.removed.size == 0
  claim every point: List<Int> {
    if @schema.inputs.has(point) and result.list.decider(point) is some(at) {
      @decider(point) == result.origins[at].from
    }
  }

  claim every point: List<Int> {
    if @schema.inputs.has(point) {
      if in_any(areas, point)
          and @decider(point) is some(rule)
          and outcomes[rule] is some(outcome) {
        result.list.gives(point, outcome)
      } else {
        identical(result.list.outcome_at(point), @outcome_at(point))
      }
    }
  }

  claim every at, origin in result.origins {
    if outcomes[origin.from] is some(outcome) {
      @is_adjusted_to(origin.from, areas, name, outcome, result.list.rules[at], origin.role)
    } else {
      origin.role is :kept
    }
  }

  split = Partition { inside: areas, outside: carve(@schema.inputs, areas, []) }
  @revised(List.filled_by(@rules.size, at => if outcomes[at] is some(outcome) {
    @adjusted_rule(at, split, name, outcome)
  } else {
    [Successor { rule: @rules[at], role: :kept }]
  }))
}

// A block's inputs, and all of the others.
data Partition { inside: List<Space>, outside: List<Space> }

// Gives the outcome to the inputs that a rule decides inside the block.
fn RuleList.adjusted_rule(
  self,
  at: Int,
  split: Partition,
  name: Str,
  outcome: Outcome,
) -> List<Successor<Outcome>> {
  proved require every area in split.inside { area.is_part_of(@schema.inputs) }
  proved require @decides_in_any(at, split.inside)
  proved require every point: List<Int> {
    in_any(split.outside, point) == (@schema.inputs.has(point) and not in_any(split.inside, point))
  }

  claim @can_succeed(result, at)
  claim every successor in result {
    @is_adjusted_to(at, split.inside, name, outcome, successor.rule, successor.role)
  }

  claim result.last() is some(last) and last.role is :kept | :changed
  claim every point: List<Int> {
    if @schema.inputs.has(point) and @decider(point) == at {
      @heir(result, point) is some(first)
        and identical(
          result[first].rule.outcome,
          if in_any(split.inside, point) and outcome != @rules[at].outcome {
            outcome
          } else {
            @rules[at].outcome
          },
        )
    }
  }

  rule = @rules[at]
  kept = Successor { rule, role: :kept }
  if outcome == rule.outcome { return [kept] }
  if not @compute_decides_in_any(at, split.outside) {
    changed: List<Successor<Outcome>> = [
      Successor { rule: Rule { ..rule, outcome }, role: :changed },
    ]
    prove every point: List<Int> {
      if @decider(point) == at { @heir(changed, point) == 0 }
    }

    return changed
  }

  narrowings = @narrowings(at, split.outside)
  copies = narrowings.map(when => Successor {
    rule: Rule { name: "{rule.name} ({name})", when, outcome },
    role: :copy,
  })

  successors = copies + [kept]
  prove every point: List<Int> {
    if narrowings.find_where(when => @schema.meets_all(point, when)) is some(first) {
      @heir(successors, point) == first
    }
  }

  successors
}

fn RuleList.compute_decides_in_any(self, rule: Int, areas: [Space]) -> Bool {
  proved require every area in areas { area.is_part_of(@schema.inputs) }
  claim result == @decides_in_any(rule, areas)

  areas.any(area => @compute_decides_within(rule, area))
}
