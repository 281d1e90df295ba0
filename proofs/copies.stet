// Lemmas for dropping copies.

part of rulegrid

// No droppable copy is left from this position on, and the rules before it are untouched.
spec fn RuleList.has_dropped_copies_from(
  self,
  start: Int,
  first: Revision<Outcome>,
  now: Revision<Outcome>,
) -> Bool {
  @is_accounted_for_in(now)
    and identical(first.list.schema, @schema)
    and now.makes_no_dead_rule()
    and first.only_drops_copies_in(now)
    and first.has_outcomes_of(now.list)
    and first.is_untouched_before(start, now)
    and every at in start..now.origins.size { not now.has_droppable_copy_at(at) }
}

spec fn Revision.is_untouched_before(self, start: Int, now: Revision<Outcome>) -> Bool {
  0 <= start <= now.origins.size
    and start <= now.list.rules.size
    and start <= @origins.size
    and start <= @list.rules.size
    and every at in 0..start {
      now.origins[at] == @origins[at]
        and identical(now.list.rules[at], @list.rules[at])
        and every from in now.removed { now.origins[at].from < from }
    }
}

spec fn is_without<Item: Exact>(after: [Item], before: [Item], gone: Int) -> Bool {
  0 <= gone < before.size
    and after.size == before.size - 1
    and (every at, item in after {
      identical(item, before[if at < gone { at } else { at + 1 }])
    })
    and every at, item in before {
      at == gone or identical(item, after[if at < gone { at } else { at - 1 }])
    }
}

spec fn Revision.drops(self, gone: Int, after: Revision<Outcome>) -> Bool {
  @origins.size == @list.rules.size
    and identical(after.list.schema, @list.schema)
    and is_without(after.list.rules, @list.rules, gone)
    and is_without(after.origins, @origins, gone)
    and after.removed == [@origins[gone].from] + @removed
}

proof fn dropping_makes_progress<Outcome: Owned + Copy + Equal>(
  list: RuleList<Outcome>,
  gone: Int,
  first: Revision<Outcome>,
  before: Revision<Outcome>,
  after: Revision<Outcome>,
) {
  require list.has_dropped_copies_from(gone + 1, first, before)
  require before.has_droppable_copy_at(gone) and before.drops(gone, after)
  claim list.has_dropped_copies_from(gone, first, after)

  dropping_keeps_account(list, gone, before, after)
  dropping_keeps_originals(gone, first, before, after)
  dropping_keeps_outcomes(gone, first, before, after)
  dropping_kills_no_rule(gone, before, after)
  prove every at in gone..after.origins.size { not after.has_droppable_copy_at(at) } by {
    dropping_frees_no_later_copy(gone, before, after, at)
  }
}

proof fn dropping_keeps_account<Outcome: Owned + Copy + Equal>(
  list: RuleList<Outcome>,
  gone: Int,
  before: Revision<Outcome>,
  after: Revision<Outcome>,
) {
  require before.drops(gone, after) and before.origins[gone].role is :changed
  require list.is_accounted_for_in(before)
  require every from in before.removed { before.origins[gone].from < from }
  claim list.is_accounted_for_in(after)
}

proof fn dropping_keeps_originals<Outcome: Owned + Copy + Equal>(
  gone: Int,
  first: Revision<Outcome>,
  before: Revision<Outcome>,
  after: Revision<Outcome>,
) {
  require before.has_droppable_copy_at(gone) and before.drops(gone, after)
  require first.only_drops_copies_in(before) and first.is_untouched_before(gone + 1, before)
  claim first.only_drops_copies_in(after)
}

// The dropped rule's inputs go to later rules, and every other input keeps its rule.
proof fn dropping_moves_deciders<Outcome: Owned + Copy + Equal>(
  gone: Int,
  before: Revision<Outcome>,
  after: Revision<Outcome>,
  point: List<Int>,
) {
  require before.drops(gone, after)
  claim if before.list.decider(point) is some(at) and at != gone {
    after.list.decider(point) is some(now) and now == if at < gone { at } else { at - 1 }
  }

  claim identical(
    after.list.outcome_at(point),
    if before.list.decider(point) == gone {
      first_outcome(before.list.schema, before.list.rules[gone + 1..], point)
    } else {
      before.list.outcome_at(point)
    },
  )
}

proof fn dropping_keeps_outcomes<Outcome: Owned + Copy + Equal>(
  gone: Int,
  first: Revision<Outcome>,
  before: Revision<Outcome>,
  after: Revision<Outcome>,
) {
  require before.has_droppable_copy_at(gone) and before.drops(gone, after)
  require identical(first.list.schema, before.list.schema)
  require first.has_outcomes_of(before.list) and first.is_untouched_before(gone + 1, before)
  claim first.has_outcomes_of(after.list)

  prove every point: List<Int> {
    if before.list.schema.inputs.has(point) {
      if before.list.decider(point) == gone {
        first.list.decider(point) == gone
          and after.list.outcome_at(point) == first.list.outcome_at(point)
      } else {
        identical(after.list.outcome_at(point), before.list.outcome_at(point))
      }
    }
  } by {
    dropping_moves_deciders(gone, before, after, point)
  }
}

proof fn dropping_kills_no_rule<Outcome: Owned + Copy + Equal>(
  gone: Int,
  before: Revision<Outcome>,
  after: Revision<Outcome>,
) {
  require before.drops(gone, after) and before.makes_no_dead_rule()
  claim after.makes_no_dead_rule()

  prove every point: List<Int> {
    if before.list.decider(point) is some(at) and at != gone {
      after.list.decider(point) is some(now) and now == if at < gone { at } else { at - 1 }
    }
  }
}

// A later rule doesn't become droppable, since it only gains inputs, and the rules behind it are
// the same.
proof fn dropping_frees_no_later_copy<Outcome: Owned + Copy + Equal>(
  gone: Int,
  before: Revision<Outcome>,
  after: Revision<Outcome>,
  at: Int,
) {
  require before.drops(gone, after) and gone <= at < after.origins.size
  claim if after.has_droppable_copy_at(at) { before.has_droppable_copy_at(at + 1) }

  prove every point: List<Int> {
    if before.list.decider(point) == at + 1 { after.list.decider(point) == at }
  }
}
