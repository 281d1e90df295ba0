// Drops the copies that an adjustment has changed to their originals' outcomes.

part of rulegrid

// A saved list has no history, so only the names can tell.
spec fn names_a_copy(name: Str, original: Str) -> Bool {
  name.ends_with(")") and (original.bytes + " (").is_prefix_of(name.bytes)
}

// The rule here is an old one, which could be an original of that name, and now has the outcome.
spec fn Revision.has_original_at(self, at: Int, name: Str, outcome: Outcome) -> Bool {
  0 <= at < @origins.size
    and at < @list.rules.size
    and @origins[at].role is not :copy
    and names_a_copy(name, @list.rules[at].name)
    and @list.rules[at].outcome == outcome
}

// `from` is the copy's position in the old list.
spec fn Revision.keeps_original(self, from: Int, name: Str, outcome: Outcome) -> Bool {
  any at, origin in @origins { origin.from > from and @has_original_at(at, name, outcome) }
}

// Later rules would give this one's outcome to all of the inputs that it decides.
spec fn RuleList.can_spare(self, rule: Int) -> Bool {
  0 <= rule < @rules.size and every point: List<Int> {
    if @schema.inputs.has(point) and @decider(point) == rule {
      first_outcome(@schema, @rules[rule + 1..], point) == @rules[rule].outcome
    }
  }
}

spec fn Revision.has_droppable_copy_at(self, at: Int) -> Bool {
  @origins.get(at) is some(origin)
    and origin.role is :changed
    and @list.rules.get(at) is some(rule)
    and @keeps_original(origin.from, rule.name, rule.outcome)
    and @list.can_spare(at)
}

// Only changed copies have been dropped, and their originals are still there.
spec fn Revision.only_drops_copies_in(self, after: Revision<Outcome>) -> Bool {
  @origins.size == @list.rules.size
    and after.origins.size == after.list.rules.size
    and (every now, origin in after.origins {
      any at in 0..@origins.size {
        @origins[at] == origin and identical(@list.rules[at], after.list.rules[now])
      }
    })
    and (every origin in @origins { after.origins.has(origin) or after.removed.has(origin.from) })
    and every from in after.removed {
      any at, rule in @list.rules {
        @origins[at].from == from
          and @origins[at].role is :changed
          and after.keeps_original(from, rule.name, rule.outcome)
      }
    }
}

// Each input has the very same outcome, or if a changed rule decided it, an equal one.
spec fn Revision.has_outcomes_of(self, after: RuleList<Outcome>) -> Bool {
  every point: List<Int> {
    if @list.schema.inputs.has(point) {
      identical(after.outcome_at(point), @list.outcome_at(point))
        or after.outcome_at(point) == @list.outcome_at(point)
          and @list.decider(point) is some(at)
          and at < @origins.size
          and @origins[at].role is :changed
    }
  }
}

// Takes an adjustment of this list.
fn RuleList.with_copies_dropped(self, take revision: Revision<Outcome>) -> Revision<Outcome> {
  proved require @is_accounted_for_in(revision) and revision.makes_no_dead_rule()
  proved require revision.removed.size == 0
  claim @is_accounted_for_in(result) and result.makes_no_dead_rule()
  claim (old revision).only_drops_copies_in(result) and (old revision).has_outcomes_of(result.list)
  claim every at in 0..result.origins.size { not result.has_droppable_copy_at(at) }

  // It starts from the end, since a copy's inputs may have to fall past later ones that go too.
  for at in reverse 0..revision.origins.size {
    invariant @has_dropped_copies_from(at, old revision, revision)

    if revision.origins[at].role is :changed
        and revision.has_equal_original(at)
        and revision.list.compute_can_spare(at) {
      spec before = revision
      revision.list.remove(at)
      revision.removed.insert(0, revision.origins.remove(at).from)
      proof dropping_makes_progress(self, at, old revision, before, revision)
    }
  }

  revision
}

fn Revision.has_equal_original(self, at: Int) -> Bool {
  proved require 0 <= at < @origins.size and @origins.size == @list.rules.size
  claim result == any later in at + 1..@origins.size {
    @has_original_at(later, @list.rules[at].name, @list.rules[at].outcome)
  }

  rule = @list.rules[at]
  for later in at + 1..@origins.size {
    original = @list.rules[later]
    if compute_names_a_copy(rule.name, original.name)
        and @origins[later].role is not :copy
        and original.outcome == rule.outcome {
      return true
    }
  }

  false
}

fn compute_names_a_copy(name: Str, original: Str) -> Bool {
  claim result == names_a_copy(name, original)

  name.ends_with(")") and name.bytes.strip_prefix(original) is some(rest) and rest.starts_with(" (")
}

fn RuleList.compute_can_spare(self, rule: Int) -> Bool {
  claim result == @can_spare(rule)

  matched = @schema.inputs.intersect_region(@regions[rule].value) else return true

  // These have the inputs that the rule doesn't decide, and those that are known not to need it.
  var settled = overlapping(matched, @regions[..rule])
  for later in rule + 1..@rules.size {
    invariant every point: List<Int> {
      if matched.has(point) {
        if @decider(point) != rule {
          is_covered(settled, point)
        } else if is_covered(settled, point) {
          first_outcome(@schema, @rules[rule + 1..], point) == @rules[rule].outcome
        } else {
          every passed in rule + 1..later { not @schema.meets_all(point, @rules[passed].when) }
        }
      }
    }

    shared = matched.intersect_region(@regions[later].value) else continue
    if @rules[later].outcome == @rules[rule].outcome {
      if shared == matched { return true }
      settled.push(@regions[later])
    } else if find_uncovered(shared, settled) is not none {
      return false
    }
  }

  find_uncovered(matched, settled) is none
}

fn RuleList.remove(edit self, rule: Int) {
  require 0 <= rule < @rules.size
  claim identical(@schema, old @schema)
  claim identical(@rules, (old @rules)[..rule] + (old @rules)[rule + 1..])

  @rules.remove(rule)
  @regions.remove(rule)
}
