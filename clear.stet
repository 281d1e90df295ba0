// Leaves a block's inputs with no outcome, by cutting the block out of every rule.

part of rulegrid

// Returns the list in which no rule matches these cells' inputs. This grid doesn't change.
pub fn Grid.clear(self, cells: Block) -> Revision<Outcome> fails Problem {
  @list.cleared(@areas_of(cells))
}

fn RuleList.cleared(self, areas: [Space]) -> Revision<Outcome> {
  @revised(List.filled_by(@rules.size, at => @cleared_rule(at, areas)))
}

// A rule that decides nothing in the areas is cut too, or it would take them over.
fn RuleList.cleared_rule(self, at: Int, areas: [Space]) -> List<Successor<Outcome>> {
  rule = @rules[at]
  if areas.all(area => area.intersection(@regions[at].value) is none) {
    return [Successor { rule, role: :kept }]
  }

  @narrowings(at, areas).map(when => Successor { rule: Rule { ..rule, when }, role: :piece })
}
