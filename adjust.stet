// Changes each of a block's outcomes by the caller's function, while keeping the caller's rules.

part of rulegrid

// Returns the list in which each of these cells' inputs gets its old outcome, changed once. The
// change is called once for each rule that decides some of them, and copies get the name in
// parentheses. This grid doesn't change.
pub fn Grid.adjust<Outcome: Owned + Copy + Equal, E>(
  self,
  cells: Block,
  name: Str,
  change: fn(Outcome) -> Outcome fails E,
) -> Revision<Outcome> fails Problem | E {
  @list.adjusted(@areas_of(cells), name, change)
}

fn RuleList.adjusted<Outcome: Owned + Copy + Equal, E>(
  self,
  areas: [Space],
  name: Str,
  change: fn(Outcome) -> Outcome fails E,
) -> Revision<Outcome> {
  elsewhere = carve(@schema.inputs, areas, [])
  var successors = List<List<Successor<Outcome>>>()
  for at, rule in @rules {
    if @is_source_in_any(at, areas) {
      successors.push(@adjusted_rule(at, elsewhere, name, change(rule.outcome)))
    } else {
      successors.push([Successor { rule, role: :kept }])
    }
  }

  @revised(successors)
}

// Gives the outcome to the inputs that a rule decides, apart from those that are elsewhere.
fn RuleList.adjusted_rule(
  self,
  at: Int,
  elsewhere: [Space],
  name: Str,
  outcome: Outcome,
) -> List<Successor<Outcome>> {
  rule = @rules[at]
  kept = Successor { rule, role: :kept }
  if outcome == rule.outcome { return [kept] }
  if not @is_source_in_any(at, elsewhere) {
    return [Successor { rule: Rule { ..rule, outcome }, role: :changed }]
  }

  copies = @narrowings(at, elsewhere).map(when => Successor {
    rule: Rule { name: "{rule.name} ({name})", when, outcome },
    role: :copy,
  })

  copies + [kept]
}

fn RuleList.is_source_in_any(self, rule: Int, areas: [Space]) -> Bool {
  areas.any(area => @is_source(rule, area))
}
