// Drops the copies that an adjustment has changed back to their originals' outcomes.

part of rulegrid

// It starts from the end, since a copy's inputs may have to fall past later ones that go too.
fn Revision.without_spent_copies(take self) -> Revision<Outcome> {
  for at in reverse 0..@origins.size {
    if @origins[at].role is :changed and @has_equal_original(at) and @list.is_redundant(at) {
      @list.rules.remove(at)
      @list.regions.remove(at)
      @removed.insert(0, @origins.remove(at).from)
    }
  }

  self
}

fn Revision.has_equal_original(self, at: Int) -> Bool {
  rule = @list.rules[at]
  for later in at + 1..@origins.size {
    original = @list.rules[later]
    if is_copy_name(rule.name, original.name)
        and @origins[later].role is not :copy
        and original.outcome == rule.outcome {
      return true
    }
  }

  false
}

// A saved list has no history, so only the names can tell.
fn is_copy_name(name: Str, original: Str) -> Bool {
  name.ends_with(")") and name.strip_prefix(original) is some(rest) and rest.starts_with(" (")
}

// Whether later rules would give this one's outcome to all of the inputs that it decides.
fn RuleList.is_redundant(self, rule: Int) -> Bool {
  matched = @schema.inputs.intersection(@regions[rule].value) else return true
  var settled = overlapping(matched, @regions[..rule])
  for later in rule + 1..@rules.size {
    shared = matched.intersection(@regions[later].value) else continue
    if @rules[later].outcome == @rules[rule].outcome {
      if shared == matched { return true }
      settled.push(@regions[later])
    } else if find_uncovered(shared, settled) is not none {
      return false
    }
  }

  find_uncovered(matched, settled) is none
}
