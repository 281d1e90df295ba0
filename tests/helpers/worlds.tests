// Draws fields, rules and layouts. Conditions start and stop at only a few numbers, so a few inputs
// stand for all of them, however wide the fields are.

import random { Rng }
import rulegrid { Condition, Field, Layout, Rule, Span, Value, choice_field, number_field }
import ./model { Input, meets, with_value }

// A tiny world always has the same four fields, and lists every input. A lifelike one has up to
// seven, whose numbers are of any size.
pub table Scale | most_rules: Int | most_fixed: Int | most_kept_apart: Int {
  tiny          | 9               | 2               | 2
  lifelike      | 70              | 12              | 5
}

// A condition takes or leaves each of the stretches whole. They may go past the field's range.
data Dimension { field: Field, stretches: List<Span> = [] }

pub type World { scale: Scale, dimensions: List<Dimension>, pub readonly inputs: List<Input> }

// Apart from open ends, no number is farther from 0 than `farthest`.
pub fn World.new(scale: Scale, edit rng: Rng, farthest: Int = 1 << 61) -> World {
  dimensions = match scale {
    :tiny => tiny_dimensions()
    :lifelike => random_dimensions(edit rng, farthest)
  }

  var inputs: List<Input> = [Map()]
  for dimension in dimensions {
    name = dimension.field.name
    inputs =
      inputs.flat_map(input => dimension.values().map(value => with_value(input, name, value)))
  }

  World { scale, dimensions, inputs }
}

pub fn World.fields(self) -> List<Field> { @dimensions.map(dimension => dimension.field) }

// Every choice, or both ends of each stretch that's in range.
fn Dimension.values(self) -> List<Value> {
  match @field.domain {
    :numbers(range) => {
      var ends = @stretches.flat_map(stretch => [stretch.low, stretch.high].list())
      ends.dedup()
      ends.filter(end => range.low <= end <= range.high).map(end => Value.number(end))
    }
    :choices(choices) => choices.map(choice => Value.choice(choice))
  }
}

fn tiny_dimensions() -> List<Dimension> {
  [
    one_by_one("a", 0, 4),
    Dimension { field: choice_field("b", ["x", "y", "z"]) },
    one_by_one("c", -1, 1),
    Dimension { field: choice_field("d", ["y", "x"]) },
  ]
}

fn one_by_one(name: Str, low: Int, high: Int) -> Dimension {
  Dimension {
    field: number_field(name, low, high),
    stretches: List.filled_by(high - low + 3, at => Span { low: low - 1 + at, high: low - 1 + at }),
  }
}

// The fewer the fields, the more values each has, which keeps the inputs to a few hundred.
fn random_dimensions(edit rng: Rng, farthest: Int) -> List<Dimension> {
  shapes: List<List<Size>> = [[90], [24, 8], [10, 5, 4], [6, 4, 3, 3], [4, 2, 2, 2, 2, 2, 1]]
  var sizes = copy shapes[rng.below(shapes.size)]
  rng.shuffle(edit sizes)
  List.filled_by(sizes.size, at => if rng.below(3) == 0 {
    Dimension { field: choice_field("f{at}", List.filled_by(sizes[at], choice => "c{choice}")) }
  } else {
    random_numbers(edit rng, "f{at}", sizes[at].ceil_div(2), farthest)
  })
}

fn random_numbers(edit rng: Rng, name: Str, stretch_count: Int, farthest: Int) -> Dimension {
  (below, above) = (rng.below(2), rng.below(2))
  var drawn = Set.of([Int.min_value()])
  while drawn.size < below + stretch_count + above {
    reach = [5, 30_000, 30_000, farthest][rng.below(4)]
    drawn.add(rng.below(2 * reach) - reach)
  }

  starts = drawn.keys().sorted()
  stretches = List.filled_by(starts.size, at => Span {
    low: starts[at],
    high: starts.get(at + 1).map(next => next - 1) else Int.max_value(),
  })

  field = number_field(name, stretches[below].low, stretches[below + stretch_count - 1].high)
  Dimension { field, stretches }
}

// With only three outcomes, different rules often agree.
pub fn World.random_rules(self, edit rng: Rng) -> List<Rule<Int>> {
  rules = List.filled_by(rng.below(@scale.most_rules + 1), at => Rule {
    name: "{at}",
    when: @random_conditions(edit rng, 4),
    outcome: rng.below(3),
  })

  if @scale is :tiny { return rules }

  // Narrow rules go first, as in a real list. Otherwise the first few would hide the rest.
  sized = rules.map(rule => (@inputs.count(input => meets(input, rule.when)), rule))
  sized.sorted_by(((size, _)) => size).map(((_, rule)) => rule)
}

pub fn World.random_layout(self, edit rng: Rng) -> Layout {
  var names = @fields().map(field => field.name)
  rng.shuffle(edit names)
  var layout = Layout {
    fixed: @random_conditions(edit rng, @scale.most_fixed),
    keep_apart: @random_conditions(edit rng, @scale.most_kept_apart),
  }

  // So many fixed conditions would nearly always contradict each other.
  if @scale is :lifelike {
    shown = @inputs[rng.below(@inputs.size)]
    layout.fixed.retain(condition => meets(shown, [condition]))
  }

  for name in names {
    match rng.below(3) {
      0 => layout.across.push(name)
      1 => layout.down.push(name)
      else => {}
    }
  }

  layout
}

// They may repeat a field, contradict each other, or go past a field's range.
fn World.random_conditions(self, edit rng: Rng, most: Int) -> List<Condition> {
  List.filled_by(rng.below(most + 1), _ => {
    Dimension { field, stretches } = @dimensions[rng.below(@dimensions.size)]
    Condition {
      field: field.name,
      allowed: match field.domain {
        :numbers(_) => :ranges(List.filled_by(1 + rng.below(2), _ => {
          first = rng.below(stretches.size)
          last = min(first + rng.below(max(3, stretches.size / 3)), stretches.size - 1)
          Span { low: stretches[first].low, high: stretches[last].high }
        }))
        :choices(choices) => {
          chosen = choices.filter(_ => rng.below(2) == 0)
          if rng.below(2) == 0 { :one_of(chosen) } else { :none_of(chosen) }
        }
      },
    }
  })
}

// Whether each of the condition's ranges starts and stops at an input, and so within its field.
pub fn World.has_ends_of(self, condition: Condition) -> Bool {
  :ranges(spans) = condition.allowed else return true
  values = @inputs.map(input => input[condition.field])
  spans.all(span => values.has(:number(span.low)) and values.has(:number(span.high)))
}
