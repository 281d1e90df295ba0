// What adjusting and clearing share. Each replaces every rule, where it stands, by a few rules or
// none, and keeps an account of that.

part of rulegrid

pub data Revision<Outcome: Owned + Copy + Equal> {
  list: RuleList<Outcome>,
  // One for each rule of the new list.
  origins: List<Origin>,
  // The old positions that no rule came from, in order.
  removed: List<Int>,
}

// `from` is a position in the old list.
pub data Origin { from: Int, role: Role }

pub type Role =
  | kept  // The old rule, just as it was.
  | changed  // The old rule, with an adjusted outcome.
  | copy  // Gives some of the old rule's inputs an adjusted outcome, from directly in front of it.
  | piece  // Some of what clearing left of the old rule.

spec fn RuleList.is_accounted_for_in(self, revision: Revision<Outcome>) -> Bool {
  Revision { list, origins, removed } = revision
  identical(list.schema, @schema)
    and origins.size == list.rules.size
    and (every at, origin in origins {
      0 <= origin.from < @rules.size
        and (origin.role is not :kept or identical(list.rules[at], @rules[origin.from]))
    })
    // Only a copy or a piece is followed by more from the same rule, and a changed one is alone.
    and (every j in 0..origins.size {
      every i in 0..j {
        origins[i].from < origins[j].from
          or origins[i].from == origins[j].from
            and origins[i].role is :copy | :piece
            and origins[j].role is not :changed
      }
    })
    and is_rising(removed)
    and every rule: Int {
      removed.has(rule)
        == (0 <= rule < @rules.size and every origin in origins { origin.from != rule })
    }
}

spec fn Revision.makes_no_dead_rule(self) -> Bool {
  every at, origin in @origins {
    origin.role is :kept or @list.decides_within(at, @list.schema.inputs)
  }
}

// The conditions only match inputs that the rule does, and none that are in the holes.
spec fn RuleList.is_narrowing(self, when: [Condition], rule: Int, holes: [Space]) -> Bool {
  0 <= rule < @rules.size and all_fit(when, @schema.fields) and every point: List<Int> {
    if @schema.inputs.has(point) and @schema.meets_all(point, when) {
      @schema.meets_all(point, @rules[rule].when) and not in_any(holes, point)
    }
  }
}

// A rule that stands in an old one's place.
data Successor<Outcome: Owned> { rule: Rule<Outcome>, role: Role }

// The position of the first of a rule's successors that matches an input.
spec fn RuleList.heir(self, group: [Successor<Outcome>], point: [Int]) -> Int? {
  group.find_where(successor => @schema.meets_all(point, successor.rule.when))
}

spec fn RuleList.inherits_some(self, group: [Successor<Outcome>], at: Int, from: Int) -> Bool {
  any point: List<Int> {
    @schema.inputs.has(point) and @decider(point) == from and @heir(group, point) == at
  }
}

// The group matches nothing that the old rule didn't, and each new rule in it takes over some
// input.
spec fn RuleList.can_succeed(self, group: [Successor<Outcome>], from: Int) -> Bool {
  0 <= from < @rules.size and every at, successor in group {
    @is_narrowing(successor.rule.when, from, [])
      and (at == group.size - 1 or successor.role is :copy | :piece)
      and (at == 0 or successor.role is not :changed)
      and if successor.role is :kept {
        identical(successor.rule, @rules[from])
      } else {
        @inherits_some(group, at, from)
      }
  }
}

// Takes a list of successors for each rule.
fn RuleList.revised(self, successors: [List<Successor<Outcome>>]) -> Revision<Outcome> {
  proved require successors.size == @rules.size
  proved require every from, group in successors { @can_succeed(group, from) }
  claim @is_accounted_for_in(result) and result.makes_no_dead_rule()
  claim every from, group in successors { result.removed.has(from) == (group.size == 0) }
  claim every from, group in successors {
    every successor in group {
      any origin in result.origins { origin.from == from and origin.role == successor.role }
    }
  }

  claim every at, origin in result.origins {
    any successor in successors[origin.from] {
      identical(successor.rule, result.list.rules[at]) and successor.role == origin.role
    }
  }

  claim every point: List<Int> {
    if @schema.inputs.has(point) { @is_handed_on(point, successors, result) }
  }

  var rules = List<Rule<Outcome>>(), origins = List<Origin>(), removed = List<Int>()
  spec var starts = List<Int>()
  for from, group in successors {
    invariant starts.size == from and are_laid_out(successors, starts, rules, origins)
    invariant every rule: Int {
      removed.has(rule) == (0 <= rule < from and successors[rule].size == 0)
    }

    spec starts = starts + [rules.size]
    if group.is_empty() { removed.push(from) }
    rules.append(group.map(successor => successor.rule))
    origins.append(group.map(successor => Origin { from, role: successor.role }))
  }

  prove every from, group in successors {
    every at, successor in group {
      origins[starts[from] + at].from == from and origins[starts[from] + at].role == successor.role
    }
  }

  revision = Revision { list: @with_rules(rules), origins, removed }
  proof account_is_true(self, successors, starts, revision)
  proof no_rule_is_dead(self, successors, starts, revision)
  prove every point: List<Int> {
    if @schema.inputs.has(point) { @is_handed_on(point, successors, revision) }
  } by {
    heir_decides(self, successors, starts, revision, point)
  }

  revision
}

// An input goes to a successor of the rule that decided it, if one matches.
spec fn RuleList.is_handed_on(
  self,
  point: [Int],
  successors: [List<Successor<Outcome>>],
  after: Revision<Outcome>,
) -> Bool {
  if @decider(point) is some(from)
      and from < successors.size
      and @heir(successors[from], point) is some(at) {
    identical(after.list.outcome_at(point), some(successors[from][at].rule.outcome))
      and after.list.decider(point) is some(now)
      and after.origins.get(now)?.from == from
  } else {
    after.list.outcome_at(point) is none
      or any group in successors { @heir(group, point) is not none }
  }
}

// Returns the conditions of narrower rules, which match nothing in the holes. In the rule's place
// they'd each decide some of its other inputs, and together all of them.
fn RuleList.narrowings(self, rule: Int, holes: [Space]) -> List<List<Condition>> {
  require 0 <= rule < @rules.size
  claim every when in result { @is_narrowing(when, rule, holes) }
  claim every when in result { @schema.is_brief(when, @rules[rule].when) }
  claim every point: List<Int> {
    if @schema.inputs.has(point) and @decider(point) == rule and not in_any(holes, point) {
      any when in result { @schema.meets_all(point, when) }
    }
  }

  claim every at in 0..result.size {
    any point: List<Int> {
      @schema.inputs.has(point)
        and @decider(point) == rule
        and result.find_where(when => @schema.meets_all(point, when)) == at
    }
  }

  matched = @schema.inputs.intersect_region(@regions[rule].value) else return []
  parts = carve(matched, holes, @regions[..rule])
  conditions = parts.map(part => @schema.narrowed(@rules[rule].when, matched, part))
  prove every point: List<Int> {
    if parts.find_where(part => part.has(point)) is some(at)
        and not is_covered(@regions[..rule], point) {
      @schema.inputs.has(point)
        and @decider(point) == rule
        and conditions.find_where(when => @schema.meets_all(point, when)) == at
    }
  }

  conditions
}
