// What adjusting and clearing share. Each replaces every rule, where it stands, by a few rules or
// none, and keeps an account of that.

part of rulegrid

pub data Revision<Outcome: Owned + Copy + Equal> {
  list: RuleList<Outcome>,
  // One for each rule of the new list.
  origins: List<Origin>,
  // The old positions that no rule came from, in order.
  removed: List<Int>,
}

// `from` is a position in the old list.
pub data Origin { from: Int, role: Role }

pub type Role =
  | kept  // The old rule, just as it was.
  | changed  // The old rule, with an adjusted outcome.
  | copy  // Gives some of the old rule's inputs an adjusted outcome, from directly in front of it.
  | piece  // Some of what clearing left of the old rule.

// A rule that stands in an old one's place.
data Successor<Outcome: Owned> { rule: Rule<Outcome>, role: Role }

// Takes a list of successors for each rule.
fn RuleList.revised(self, successors: [List<Successor<Outcome>>]) -> Revision<Outcome> {
  var rules = List<Rule<Outcome>>(), origins = List<Origin>(), removed = List<Int>()
  for from, group in successors {
    if group.is_empty() { removed.push(from) }
    rules.append(group.map(successor => successor.rule))
    origins.append(group.map(successor => Origin { from, role: successor.role }))
  }

  Revision { list: @with_rules(rules), origins, removed }
}

// Returns the conditions of narrower rules, which match nothing in the holes. In the rule's place
// they'd each decide some of its other inputs, and together all of them.
fn RuleList.narrowings(self, rule: Int, holes: [Space]) -> List<List<Condition>> {
  matched = @schema.inputs.intersection(@regions[rule].value) else return []
  carve(matched, holes, @regions[..rule])
    .map(part => @schema.narrowed(@rules[rule].when, matched, part))
}
