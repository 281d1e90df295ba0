// Changes each of a block's outcomes by the caller's function, while keeping the caller's rules.

part of rulegrid

// Returns the list in which each of these cells' inputs gets its old outcome, changed once. The
// change is called once for each rule that decides some of them, and copies get the name in
// parentheses. This grid doesn't change.
pub fn Grid.adjust<Outcome: Owned + Copy + Equal, E>(
  self,
  cells: Block,
  name: Str,
  change: fn(Outcome) -> Outcome fails E,
) -> Revision<Outcome> fails Problem | E {
  @list.adjusted(@areas_of(cells), name, change)
}

fn RuleList.adjusted<Outcome: Owned + Copy + Equal, E>(
  self,
  areas: [Space],
  name: Str,
  change: fn(Outcome) -> Outcome fails E,
) -> Revision<Outcome> {
  elsewhere = carve(@schema.inputs, areas, [])
  var successors = List<List<Successor<Outcome>>>()
  for at, rule in @rules {
    inside = @narrowings(at, elsewhere)
    if inside.is_empty() {
      successors.push([Successor { rule, role: :kept }])
    } else {
      successors.push(@adjusted_rule(at, areas, inside, name, change(rule.outcome)))
    }
  }

  @revised(successors)
}

// Gives the outcome to the inputs that a rule decides in the areas. `inside` has the conditions of
// its copies, in case it needs them.
fn RuleList.adjusted_rule(
  self,
  at: Int,
  areas: [Space],
  inside: [List<Condition>],
  name: Str,
  outcome: Outcome,
) -> List<Successor<Outcome>> {
  rule = @rules[at]
  kept = Successor { rule, role: :kept }
  if outcome == rule.outcome { return [kept] }
  if not @is_source_outside(at, areas) {
    return [Successor { rule: Rule { ..rule, outcome }, role: :changed }]
  }

  inside.map(when => Successor {
    rule: Rule { name: "{rule.name} ({name})", when, outcome },
    role: :copy,
  }) + [kept]
}

fn RuleList.is_source_outside(self, rule: Int, areas: [Space]) -> Bool {
  not @narrowings(rule, areas).is_empty()
}
