// Finds the values of a field that matter.
//
// Two values agree if swapping one for the other never changes an input's outcome. A field is only
// cut between neighbors that don't agree, so there's nothing to merge afterward, and the cuts
// depend on what the rules decide and not on how they're written.

part of rulegrid

spec fn RuleList.agree_within(self, area: Space, field: Int, a: Int, b: Int) -> Bool {
  every from: List<Int>, to: List<Int> {
    if area.has(from)
        and area.has(to)
        and differ_only_in(field, from, to)
        and from[field] == a
        and to[field] == b {
      @treats_alike(from, to)
    }
  }
}

spec fn are_kept_apart(keep_apart: [Limit], field: Int, a: Int, b: Int) -> Bool {
  any limit in keep_apart {
    limit.field == field and limit.values.has(a) != limit.values.has(b)
  }
}

spec fn RuleList.should_merge(
  self,
  area: Space,
  field: Int,
  keep_apart: [Limit],
  a: Int,
  b: Int,
) -> Bool {
  @agree_within(area, field, a, b) and not are_kept_apart(keep_apart, field, a, b)
}

// These values of the field are a run of neighbors that should merge, which can't be made longer.
spec fn RuleList.is_band(
  self,
  values: ValueSet,
  area: Space,
  field: Int,
  keep_apart: [Limit],
) -> Bool {
  0 <= field < area.sides.size
    and values.is_run_of(area.sides[field].value)
    and every a: Int, b: Int {
      if area.sides[field].has_neighbors(a, b) and (values.has(a) or values.has(b)) {
        (values.has(a) and values.has(b)) == @should_merge(area, field, keep_apart, a, b)
      }
    }
}

fn RuleList.bands_of(self, area: Space, field: Size, keep_apart: [Limit]) -> List<Space> {
  require field < area.sides.size
  proved require area.is_part_of(@schema.inputs)
  claim area.is_tiled_by(result)
  claim every band in result {
    band.narrows(area, [field]) and @is_band(band.sides[field].value, area, field, keep_apart)
  }

  cuts = @cuts_of(area, field, keep_apart)
  prove every a: Int, b: Int {
    if area.sides[field].has_neighbors(a, b) {
      cuts.has(b) == not every cut in cuts { (a < cut) == (b < cut) }
    }
  }

  area.split(field, cuts)
}

// Returns the first value of each band but the first, in order.
fn RuleList.cuts_of(self, area: Space, field: Size, keep_apart: [Limit]) -> List<Int> {
  require field < area.sides.size
  proved require area.is_part_of(@schema.inputs)
  claim result.is_sorted()
  claim every cut in result { area.sides[field].has(cut) }
  claim every a: Int, b: Int {
    if area.sides[field].has_neighbors(a, b) {
      result.has(b) == not @should_merge(area, field, keep_apart, a, b)
    }
  }

  rules = @split_rules(area, field)
  kept = keep_apart.filter(limit => limit.field == field).map(limit => limit.values.value)
  prove every a: Int, b: Int {
    are_kept_apart(keep_apart, field, a, b) == any values in kept { values.has(a) != values.has(b) }
  }

  prove every a: Int, b: Int {
    if area.sides[field].has(a) and area.sides[field].has(b) {
      @agree_within(area, field, a, b) == agree_everywhere(rules, area, a, b)
    }
  } by {
    split_rules_agree(self, rules, area, field, a, b)
  }

  cuts_among(rules, kept, area, area.sides[field].value)
}

fn cuts_among<Outcome: Owned + Equal>(
  rules: [SplitRule<Outcome>],
  kept: [ValueSet],
  area: Space,
  side: ValueSet,
) -> List<Int> {
  claim result.is_sorted()
  claim every cut in result { side.has(cut) }
  claim every a: Int, b: Int {
    if side.has_neighbors(a, b) {
      result.has(b)
        == (not agree_everywhere(rules, area, a, b)
          or any values in kept { values.has(a) != values.has(b) })
    }
  }

  // Only the values on either side of some set's edge can disagree.
  sets = rules.map(rule => rule.values) + kept
  var neighbors = side.neighbors_across(sets)
  neighbors.retain(((below, above)) => {
    kept.any(values => values.contains(below) != values.contains(above))
      or disagree(rules, area, below, above)
  })

  neighbors.map(((_, above)) => above)
}
