// Times each call on large and awkward rule lists.

import random { Rng }
import rulegrid {
  Block, Condition, Field, Grid, Layout, Rule, RuleList, Value, at_most, between, block,
  choice_field, exactly, number_field, one_of,
}

// Rules that each limit three fields at random, so that they overlap in every way.
fn tangle(rule_count: Size, field_count: Size, values: Int) -> RuleList<Int> {
  var rng = random.new(1)
  rules = List.filled_by(rule_count, _ => {
    when = List.filled_by(3, _ => {
      (a, b) = (rng.below(values), rng.below(values))
      between("f{rng.below(field_count)}", min(a, b), max(a, b))
    })

    Rule { name: "", when, outcome: rng.below(5) }
  })

  RuleList(List.filled_by(field_count, at => number_field("f{at}", 0, values - 1)), rules)
}

// A rule for each cell, and a fallback that they hide together.
fn full_table(zones: Size, weights: Size) -> RuleList<Int> {
  var rules = List.filled_by(zones * weights, at => Rule {
    name: "",
    when: [one_of("f0", ["zone {at % zones}"]), exactly("f1", at / zones)],
    outcome: at,
  })

  rules.push(Rule { name: "fallback", when: [], outcome: 0 })
  RuleList(
    [
      choice_field("f0", List.filled_by(zones, at => "zone {at}")),
      number_field("f1", 0, weights - 1),
    ],
    rules,
  )
}

// A table that's written with "up to", so each rule overlaps all of the others. Pairs of rows and
// of columns agree.
fn tiers(width: Size, height: Size) -> RuleList<Int> {
  rules = List.filled_by(width * height, at => Rule {
    name: "",
    when: [at_most("f0", at % width), at_most("f1", at / width)],
    outcome: at % width / 2 + at / width / 2,
  })

  RuleList([number_field("f0"), number_field("f1")], rules)
}

// Exceptions that each have two fields to themselves, and then a table that leaves no gap. A search
// that works through the exceptions first tries every combination of them.
fn exceptions_then_table(exceptions: Size, values: Size) -> RuleList<Int> {
  first = List.filled_by(exceptions, at => Rule {
    name: "",
    when: [exactly("f{2 * at}", 0), exactly("f{2 * at + 1}", 0)],
    outcome: at,
  })

  rest = List.filled_by(values.pow(3), at => Rule {
    name: "",
    when: List.filled_by(
      3,
      digit => exactly("f{2 * exceptions + digit}", at / values.pow(digit) % values),
    ),
    outcome: at,
  })

  RuleList(
    List.filled_by(2 * exceptions + 3, at => number_field("f{at}", 0, values - 1)),
    first + rest,
  )
}

// Zones that take turns over 200,000 postcodes, with tiers of weights for each.
fn scattered_zones(zones: Size, weights: Size) -> RuleList<Int> {
  all = List.filled_by(200_000, at => "{1_000_000 + at}")
  rules = List.filled_by(zones * weights, at => {
    zone = List.filled_by(all.size / zones, member => all[zones * member + at / weights])
    Rule { name: "", when: [one_of("to", zone), at_most("kg", at % weights + 1)], outcome: at }
  })

  RuleList([choice_field("to", all), number_field("kg", 1, weights)], rules)
}

fn measure(
  title: Str,
  list: RuleList<Int>,
  layout: Layout = Layout { across: ["f0"], down: ["f1"] },
) {
  start = Clock.monotonic()
  grid = list.grid(layout)
  laid_out = Clock.monotonic()
  mixed = grid.cells().sum(row => row.count(cell => cell.content is :mixed))
  filled = Clock.monotonic()
  (height, width) = (grid.rows.size(), grid.columns.size())
  edited = grid.paint(block((0, 0), (height / 2, width / 2)), -1)
  painted = Clock.monotonic()

  Console.print(
    "{title}: {height} by {width}, {mixed} mixed, {edited.added} added, {edited.removed.size} removed"
  )
  Console.print(
    "  headings {(laid_out - start).ms()} ms, cells {(filled - laid_out).ms()} ms, paint {(painted - filled).ms()} ms"
  )
  measure_half("left", grid, block((0, 0), (height - 1, (width - 1) / 2)))
  measure_half("bottom", grid, block((height / 2, 0), (height - 1, width - 1)))
  _ = Stdout.flush()
}

fn measure_half(title: Str, grid: Grid<Int>, half: Block) {
  start = Clock.monotonic()
  raised = grid.adjust(half, "rise", outcome => outcome + 1).list.rules.size
  adjusted = Clock.monotonic()
  left = grid.clear(half).list.rules.size
  cleared = Clock.monotonic()

  Console.print(
    "  {title} half: adjust {(adjusted - start).ms()} ms to {raised} rules, clear {(cleared - adjusted).ms()} ms to {left}"
  )
}

// Takes a surcharge off a table that has a rule and a retail copy for each cell. The copies stand
// where adjusting put them, and then all at the front.
fn measure_undoing(title: Str, plain: RuleList<Int>) {
  fields = plain.fields() + [choice_field("customer", ["retail", "staff"])]
  layout = Layout { across: ["f0"], down: ["f1"], fixed: [one_of("customer", ["retail"])] }
  named = List.filled_by(plain.rules.size, at => Rule {
    ..plain.rules[at],
    name: "cell {at}",
    outcome: at,
  })

  all = block((0, 0), (49, 49))
  peak = RuleList(fields, named).grid(layout).adjust(all, "peak", outcome => outcome + 1).list.rules
  moved = peak.sorted_by(rule => not rule.name.ends_with(")"))
  for (order, rules) in [("copies in place", peak), ("copies at the front", moved)] {
    list = RuleList(copy fields, rules)
    start = Clock.monotonic()
    grid = list.grid(layout)
    cells = grid.cells().sum(row => row.size)
    shown = Clock.monotonic()
    removed = grid.adjust(all, "off", outcome => outcome - 1).removed.size
    Console.print(
      "{title}, {order}: {cells} cells in {(shown - start).ms()} ms, {removed} copies dropped in {(Clock.monotonic() - shown).ms()} ms"
    )
  }
}

fn main() {
  measure("40 rules, 5 fields", tangle(40, 5, 100))
  measure("40 rules, 20 fields", tangle(40, 20, 100))
  measure("40 rules, nested", tangle(40, 6, 20), Layout {
    across: ["f0", "f1"],
    down: ["f2", "f3"],
  })

  measure("200 rules, 6 fields", tangle(200, 6, 20))
  measure("200 rules, 12 fields", tangle(200, 12, 20))
  measure("200 rules, 30 flags", tangle(200, 30, 2))
  measure("2,500 rules in a table", full_table(50, 50))
  measure("2,500 rules in a row", full_table(2500, 1))
  measure("2,500 tiers in a table", tiers(50, 50))
  measure("2,500 tiers in a row", tiers(2500, 1))
  measure("1,000 rules, 6 fields", tangle(1000, 6, 20))
  measure("200 rules, 20 fields", tangle(200, 20, 20))
  measure("32 exceptions, table of 8", exceptions_then_table(32, 2))
  measure("30 exceptions, table of 125", exceptions_then_table(30, 5))
  measure("8 scattered zones", scattered_zones(8, 50), Layout { down: ["kg"] })
  measure("weight under postcode", scattered_zones(2, 5), Layout { down: ["to", "kg"] })
  measure("postcode under weight", scattered_zones(2, 5), Layout { down: ["kg", "to"] })
  measure_undoing("surcharged table", full_table(50, 50))
  measure_undoing("surcharged tiers", tiers(50, 50))
}
