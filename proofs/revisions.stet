// Lemmas for adjusting and clearing.

part of rulegrid

// The rules and their origins are the first few groups, end to end, and each group has a start.
spec fn are_laid_out<Outcome: Owned>(
  successors: [List<Successor<Outcome>>],
  starts: [Int],
  rules: [Rule<Outcome>],
  origins: [Origin],
) -> Bool {
  starts.size <= successors.size
    and origins.size == rules.size
    and (every from, start in starts {
      0 <= start
        and start + successors[from].size <= rules.size
        and every at in start..start + successors[from].size { origins[at].from == from }
    })
    and (every at, origin in origins {
      0 <= origin.from < starts.size
        and successors[origin.from].get(at - starts[origin.from]) is some(successor)
        and identical(successor.rule, rules[at])
        and successor.role == origin.role
    })
    and every j in 0..origins.size {
      every i in 0..j { origins[i].from <= origins[j].from }
    }
}

spec fn RuleList.is_revised_by(
  self,
  successors: [List<Successor<Outcome>>],
  starts: [Int],
  revision: Revision<Outcome>,
) -> Bool {
  successors.size == @rules.size
    and starts.size == @rules.size
    and identical(revision.list.schema, @schema)
    and are_laid_out(successors, starts, revision.list.rules, revision.origins)
    and every from, group in successors { @can_succeed(group, from) }
}

proof fn account_is_true<Outcome: Owned + Copy + Equal>(
  list: RuleList<Outcome>,
  successors: [List<Successor<Outcome>>],
  starts: [Int],
  revision: Revision<Outcome>,
) {
  require list.is_revised_by(successors, starts, revision) and is_rising(revision.removed)
  require every rule: Int {
    revision.removed.has(rule) == (0 <= rule < successors.size and successors[rule].size == 0)
  }

  claim list.is_accounted_for_in(revision)
}

// No successor of an earlier rule matches the input, since that rule didn't.
proof fn heir_decides<Outcome: Owned + Copy + Equal>(
  list: RuleList<Outcome>,
  successors: [List<Successor<Outcome>>],
  starts: [Int],
  revision: Revision<Outcome>,
  point: List<Int>,
) {
  require list.is_revised_by(successors, starts, revision) and list.schema.inputs.has(point)
  claim if list.decider(point) is some(from) and list.heir(successors[from], point) is some(at) {
    revision.list.decider(point) is some(now) and now == starts[from] + at
  }

  claim list.is_handed_on(point, successors, revision)

  if list.decider(point) is some(from) and list.heir(successors[from], point) is some(at) {
    now = starts[from] + at
    prove revision.origins[now].from == from
    prove list.schema.meets_all(point, revision.list.rules[now].when)
    prove every earlier in 0..now {
      revision.origins[earlier].from <= from
        and not list.schema.meets_all(point, revision.list.rules[earlier].when)
    }
  } else if revision.list.decider(point) is some(now) {
    prove list.heir(successors[revision.origins[now].from], point) is not none
  }
}

proof fn no_rule_is_dead<Outcome: Owned + Copy + Equal>(
  list: RuleList<Outcome>,
  successors: [List<Successor<Outcome>>],
  starts: [Int],
  revision: Revision<Outcome>,
) {
  require list.is_revised_by(successors, starts, revision)
  claim revision.makes_no_dead_rule()

  prove every at, origin in revision.origins {
    if origin.role is not :kept {
      revision.list.decides_within(at, revision.list.schema.inputs)
    }
  } by {
    prove every point: List<Int> {
      if list.schema.inputs.has(point)
          and list.decider(point) == origin.from
          and list.heir(successors[origin.from], point) == at - starts[origin.from] {
        revision.list.decider(point) == at
      }
    } by {
      heir_decides(list, successors, starts, revision, point)
    }
  }
}
