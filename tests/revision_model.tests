// Checks random adjustments and clearings against what should become of each rule, which is worked
// out input by input.

import random { Rng }
import rulegrid { Field, Layout, Revision, Role, Rule, RuleList, none_of, one_cell, one_of }
import ./helpers/model { Input, decider, meets, outcome_of, with_value }
import ./helpers/selections { Selection, random_block, random_selection, select, usable_layout }
import ./helpers/worlds { Scale, World }

// The rules that it takes to paint the block.
fn painted_rules(selection: Selection) -> List<Rule<Int>> {
  edited = selection.grid.paint(selection.cells, -1)
  edited.list.rules[..edited.added]
}

fn deciders(rules: [Rule<Int>], inputs: [Input]) -> Set<Int> {
  Set.of(inputs.filter_map(input => decider(rules, input)))
}

// The new rules that the account traces to one old position, and what it calls them.
fn successors(revision: Revision<Int>, from: Int) -> (List<Rule<Int>>, List<Role>) {
  positions =
    List.filled_by(revision.origins.size, at => at).filter(at => revision.origins[at].from == from)
  (positions.map(at => revision.list.rules[at]), positions.map(at => revision.origins[at].role))
}

fn check_positions(revision: Revision<Int>, old_size: Size) {
  sources = revision.origins.map(origin => origin.from)
  expect sources.size == revision.list.rules.size
  expect sources.is_sorted() and sources.all(from => 0 <= from < old_size)
  expect revision.removed == List.filled_by(old_size, at => at).filter(at => not sources.has(at))
}

// The rule is the original, narrowed only in the fields that keep it off the unwanted inputs.
fn check_narrowing(rule: Rule<Int>, original: Rule<Int>, wanted: [Input], unwanted: [Input]) {
  expect not unwanted.any(input => meets(input, rule.when))
  expect wanted.all(input => meets(input, original.when) or not meets(input, rule.when))
  for field in Set.of((rule.when + original.when).map(condition => condition.field)) {
    written = original.when.filter(condition => condition.field == field)
    now = rule.when.filter(condition => condition.field == field)
    if now == written { continue }
    expect now.size == 1
    restored = rule.when.filter(condition => condition.field != field) + written
    expect unwanted.any(input => meets(input, restored))
  }
}

// A narrowed field of choices names those that it keeps, in order. But if the original has no "one
// of" on it, and fewer are left out, it names those.
fn check_choices(rule: Rule<Int>, original: Rule<Int>, fields: [Field]) {
  for field in fields {
    :choices(choices) = field.domain else continue
    written = original.when.filter(condition => condition.field == field.name)
    now = rule.when.filter(condition => condition.field == field.name)
    if now == written { continue }

    kept = choices.filter(choice => meets(with_value(Map(), field.name, :choice(choice)), now))
    left_out = choices.filter(choice => not kept.has(choice))
    if written.any(condition => condition.allowed is :one_of(_)) or kept.size <= left_out.size {
      expect now == [one_of(field.name, kept)]
    } else {
      expect now == [none_of(field.name, left_out)]
    }
  }
}

fn check_clearing(selection: Selection) -> RuleList<Int> {
  Selection { grid, cells, inside, outside } = selection
  painted = painted_rules(selection)
  cleared = grid.clear(cells)
  (before, after) = (grid.list.rules, cleared.list.rules)
  expect inside.all(input => outcome_of(after, input) is none)
  expect outside.all(input => outcome_of(after, input) == outcome_of(before, input))
  check_positions(cleared, before.size)

  live = deciders(after, outside)
  for at, origin in cleared.origins { expect origin.role is :kept or live.has(at) }

  for at, original in before {
    (rules, roles) = successors(cleared, at)
    if not inside.any(input => meets(input, original.when)) {
      expect rules == [original] and roles == [:kept]
      continue
    }

    expect roles.all(role => role is :piece)
    if painted is [only] { expect rules.size <= only.when.size }
    for piece in rules {
      expect piece.name == original.name and piece.outcome == original.outcome
      check_narrowing(piece, original, outside, inside)
      check_choices(piece, original, grid.list.fields())
    }
  }

  cleared.list
}

// Leaves the spared outcome alone. Any other shows how many times it was changed.
fn raised(outcome: Int, spared: Int) -> Int {
  if outcome == spared { outcome } else { outcome + 1 }
}

// Whether a rule that would be changed to this outcome where it stands should be dropped instead.
fn should_drop(selection: Selection, adjusted: Revision<Int>, from: Int, outcome: Int) -> Bool {
  before = selection.grid.list.rules
  name = before[from].name
  var later = List<Rule<Int>>(), has_original = false
  for at, origin in adjusted.origins {
    if origin.from <= from { continue }
    rule = adjusted.list.rules[at]
    later.push(rule)
    if origin.role is not :copy and name.starts_with("{rule.name} (") and rule.outcome == outcome {
      has_original = true
    }
  }

  name.ends_with(")") and has_original and selection.inside.all(input => {
    decider(before, input) != from or outcome_of(later, input) == outcome
  })
}

fn check_adjusting(selection: Selection, change: fn(Int) -> Int) -> RuleList<Int> {
  Selection { grid, cells, inside, outside } = selection
  painted = painted_rules(selection)
  var tried = List<Int>()
  adjusted = grid.adjust(cells, "rise", outcome => {
    tried.push(outcome)
    change(outcome)
  })

  (before, after) = (grid.list.rules, adjusted.list.rules)
  for input in inside {
    expect outcome_of(after, input) == outcome_of(before, input).map(was => change(was))
  }

  expect outside.all(input => outcome_of(after, input) == outcome_of(before, input))
  check_positions(adjusted, before.size)

  live = deciders(after, inside)
  for at, origin in adjusted.origins { expect origin.role is :kept or live.has(at) }

  (decide_inside, decide_outside) = (deciders(before, inside), deciders(before, outside))
  expect tried == decide_inside.keys().sorted().map(at => before[at].outcome)
  for at, original in before {
    (rules, roles) = successors(adjusted, at)
    outcome = change(original.outcome)
    if not decide_inside.has(at) or outcome == original.outcome {
      expect rules == [original] and roles == [:kept]
    } else if not decide_outside.has(at) {
      if should_drop(selection, adjusted, at, outcome) {
        expect rules.is_empty()
      } else {
        expect rules == [Rule { ..original, outcome }] and roles == [:changed]
      }
    } else {
      copies = rules[..rules.size - 1]
      expect rules.last() == original and roles == List.filled(copies.size, Role.copy) + [:kept]
      if painted.size == 1 { expect copies.size == 1 }
      for rule in copies {
        expect rule.name == "{original.name} (rise)" and rule.outcome == outcome
        check_narrowing(rule, original, inside, outside)
        check_choices(rule, original, grid.list.fields())
      }
    }
  }

  adjusted.list
}

test "each of a run of edits does just what it should to every input and every rule" (seed: u64) {
  var rng = random.new(seed)
  world = World(each(Scale.all), edit rng)
  var list = RuleList(world.fields(), world.random_rules(edit rng))
  for _ in 0..4 {
    selection = random_selection(world, list, edit rng) else continue
    list = if rng.below(2) == 0 {
      check_clearing(selection)
    } else {
      spared = rng.below(5)
      check_adjusting(selection, outcome => raised(outcome, spared))
    }
  }
}

fn rules_named(names: [Str], world: World, edit rng: Rng) -> List<Rule<Int>> {
  world.random_rules(edit rng).map(rule => Rule { ..rule, name: names[rng.below(names.size)] })
}

test "of rules that are named like copies, just the right ones are dropped" (seed: u64) {
  var rng = random.new(seed)
  world = World(each(Scale.all), edit rng)
  names = ["a", "a (rise)", "a (rise) (é)", "a (b)", "a (b) c", "ab (c)", "", " ()"]
  rules = rules_named(names, world, edit rng)
  var list = RuleList(world.fields(), rules)
  for step in 0..4 {
    // Adjusting every input changes many rules where they stand, which a small block seldom does.
    selection = if step % 2 == 0 {
      select(world, list, Layout {}, one_cell(0, 0))
    } else {
      random_selection(world, list, edit rng) else continue
    }

    changes = List.filled_by(3, _ => rng.below(3))
    list = check_adjusting(selection, outcome => changes[outcome])
  }
}

// Keeps all of the grid's headings apart, so that a block has the same inputs after an adjustment.
fn pinned(layout: Layout, list: RuleList<Int>) -> Layout {
  grid = list.grid(layout)
  headings = (grid.rows.levels + grid.columns.levels).flat_map(level => level)
  Layout { ..layout, keep_apart: headings.map(heading => heading.condition) }
}

test "putting a surcharge on and taking it off gives the list back as it was written" (seed: u64) {
  var rng = random.new(seed)
  world = World(each(Scale.all), edit rng)

  // Names repeat, and some come close to being a copy's.
  names = ["a", "b", "a (b", "ab (c)", "a(b)", ""]
  rules = rules_named(names, world, edit rng)
  list = RuleList(world.fields(), rules)
  layout = pinned(usable_layout(world, edit rng) else return, list)
  cells = random_block(list.grid(layout), edit rng)

  surcharged = list.grid(layout).adjust(cells, "peak", outcome => outcome + 1).list
  undone = check_adjusting(select(world, surcharged, layout, cells), outcome => outcome - 1)
  expect undone.rules == rules
}
