// The English that people read for a condition or a heading.

import json
import random
import unicode
import rulegrid {
  Allowed, Layout, Rule, RuleList, Span, at_least, between, choice_field, exactly, none_of, one_of,
}
import ./helpers/shipping { rates }

test "conditions read as English" {
  expect between("age", -5, -1).label() == "age: -5 to -1"
  expect exactly("age", 7).label() == "age: 7"
  expect at_least("age", Int.min_value()).label() == "age: any"
  expect none_of("day", ["Sat", "Sun"]).label() == "day: any but Sat, Sun"
  expect none_of("day", []).label() == "day: any"
  expect one_of("day", []).label() == "day: nothing"
}

fn read_number(text: Str) -> Int { text.to_int() else panic("not a number") }

fn read_span(label: Str) -> Span {
  (least, most) = (Int.min_value(), Int.max_value())
  match label.words().list() {
    ["any"] => Span { low: least, high: most }
    ["up", "to", high] => Span { low: least, high: read_number(high) }
    [low, "or", "more"] => Span { low: read_number(low), high: most }
    [low, "to", high] => Span { low: read_number(low), high: read_number(high) }
    else => Span { low: read_number(label), high: read_number(label) }
  }
}

test "a label of ranges reads back as those ranges" (ends: [(Int, Int)]) {
  spans = ends.map(((a, b)) => Span { low: min(a, b), high: max(a, b) })
  label = Allowed.ranges(spans).label()
  if spans.is_empty() {
    expect label == "nothing"
  } else {
    expect label.split_text(", ").map(read_span) == spans
  }
}

// What a person sees of a label: some characters leave no mark, and all white space looks alike.
fn as_seen(label: Str) -> Text {
  var seen = ""
  for c in label.chars {
    if c.is_space() {
      seen.push(' ')
    } else if not unicode.is_default_ignorable(c) and unicode.category(c) is not :control {
      seen.push_char(c)
    }
  }

  seen
}

// Reads a list of choices as a person would, who sees no whitespace that's outside quotes as more
// than a gap between words.
fn read_choices(label: Str) -> List<Text> {
  var parts: List<Text> = [""], is_quoted = false, is_escaped = false
  for c in label.chars {
    if c == ',' and not is_quoted { parts.push("") } else { parts[parts.size - 1].push_char(c) }
    if c == '"' and not is_escaped { is_quoted = not is_quoted }
    is_escaped = is_quoted and c == '\\' and not is_escaped
  }

  parts.filter(part => unicode.display_width(unicode.trim(part)) > 0).map(part => {
    if part.trim().starts_with(`"`) {
      json.decode<Text>(part)
    } else {
      unicode.words(part).join(" ")
    }
  })
}

fn read_allowed(label: Str) -> Allowed {
  if label == "any" { return :none_of([]) }
  if label == "nothing" { return :one_of([]) }
  if label.strip_prefix("any but ") is some(rest) { return :none_of(read_choices(rest)) }
  :one_of(read_choices(label))
}

test "a label of choices reads back as those choices, whatever they're called" (
  seed: u64,
  other: Text,
) {
  var rng = random.new(seed)
  pieces: List<Text> = [
    "any",
    " but ",
    "nothing",
    "EU",
    ",",
    " ",
    `"`,
    `\`,
    "\n",
    "\u{a0}",
    "\u{200b}",
    "\u{85}",
    "\u{e0001}",
    "any but",
    other,
  ]
  for _ in 0..30 {
    choices = List.filled_by(rng.below(4), _ => {
      List.filled_by(rng.below(4), _ => pieces[rng.below(pieces.size)]).join("")
    })

    for allowed in [Allowed.one_of(choices), Allowed.none_of(choices)] {
      expect as_seen(allowed.label()) == allowed.label()
      expect read_allowed(allowed.label()) == allowed
    }
  }
}

test "a label shows any character that a choice holds, and reads back as that choice" {
  for code in 0..=0x10_ffff {
    c = Char.of(u32(code)) else continue
    label = label_of("E{c}U")
    expect as_seen(label) == label
    expect read_allowed(label) == :one_of(["E{c}U"])
  }
}

fn label_of(choice: Str) -> Text { Allowed.one_of([choice]).label() }

test label_of {
  "EU"               => `EU`
  "\u{feff}EU"       => `"\ufeffEU"`
  "EU\u{200b}"       => `"EU\u200b"`
  "E\u{ad}U"         => `"E\u00adU"`
  "E\u{202e}U"       => `"E\u202eU"`
  "EU\u{e0001}"      => `"EU\udb40\udc01"`
  "\u{200b}"         => `"\u200b"`
  " EU"              => `" EU"`
  "\u{a0}EU"         => `"\u00a0EU"`
  "E\u{7f}U"         => `"E\u007fU"`
  "E\nU"             => `"E\nU"`
  "any but"          => `"any but"`
  "any butter"       => `any butter`
  "café"             => `café`
  "café, bar"        => `"café, bar"`
  "\u{395}U"         => "\u{395}U"
  "\u{2764}\u{fe0f}" => `"❤\ufe0f"`
  "E  U"             => `"E  U"`
  `a\u200b`          => `a\u200b`
}

test "a label lists all of its choices" {
  choices = List.filled_by(each(1..60), at => "zone {at}")
  listed = Allowed.one_of(choices).label()
  expect listed.split_text(", ").map(choice => "{choice}") == choices
  expect Allowed.none_of(choices).label() == "any but {listed}"
}

test "a sole heading reads \"any\" only if no fixed condition narrows it" {
  narrowed = rates().grid(Layout {
    across: ["zone"],
    down: ["kg"],
    fixed: [one_of("zone", ["home"]), between("kg", 5, 99)],
  })

  expect narrowed.chart(price => "{price}") == "zone:    home\nkg\n5 to 30  5\n"

  whole = rates().grid(Layout {
    down: ["kg"],
    fixed: [one_of("zone", ["home"]), one_of("member", ["no"]), at_least("kg", 0)],
  })

  expect whole.chart(price => "{price}") == "kg\nany  5\n"
}

test "a choice's heading can't be taken for all choices, for two, or for its neighbor's" {
  plans: List<Text> = ["gold", "", "any", "gold, silver"]
  rules = List.filled_by(plans.size, at => Rule {
    name: "",
    when: [one_of("plan", [plans[at]])],
    outcome: at,
  })

  grid = RuleList([choice_field("plan", plans)], rules).grid(Layout { down: ["plan"] })
  expect grid.chart(price => "{price}").lines()
    == [`plan`, `gold            0`, `""              1`, `"any"           2`, `"gold, silver"  3`]
}
