// Conditions in English, with quotes around any choice that could be misread.

part of rulegrid

// In English, as in "kg: 3 to 10". These types aren't Shown, since callers then couldn't save them
// as JSON.
pub fn Condition.label(self) -> Text { "{@field}: {@allowed.label()}" }

pub fn Allowed.label(self) -> Text {
  match self {
    :ranges([]) | :one_of([]) => "nothing"
    :none_of([]) => "any"
    :ranges(spans) => spans.map(span_label).join(", ")
    :one_of(choices) => choices.map(choice_label).join(", ")
    :none_of(choices) => "any but {choices.map(choice_label).join(", ")}"
  }
}

fn choice_label(choice: Text) -> Text {
  if could_be_misread(choice) { quoted(choice) } else { choice }
}

// Returns a JSON string in which every character can be seen.
fn quoted(choice: Str) -> Text {
  claim result.starts_with(`"`)

  var text = `"`
  for c in json.quote(choice)[1..].chars {
    if is_invisible(c) {
      for unit in "{c}".to_utf16() { text.add("\\u{unit.hex(4)}") }
    } else {
      text.push_char(c)
    }
  }

  text
}

// Whether it leaves no mark, or could be taken for a plain space.
fn is_invisible(c: Char) -> Bool {
  c is not ' '..='~'
    and (unicode.is_default_ignorable(c) or unicode.category(c) is :control or c.is_space())
}

// Whether it looks like a label's own words or punctuation, or has parts that can't be seen.
fn could_be_misread(choice: Str) -> Bool {
  choice is "any" | "any but" | "nothing"
    or choice.starts_with("any but ")
    or choice.chars.any(c => c is ',' | '"' or c.is_unsafe_to_print() or is_invisible(c))
    or unicode.display_width(choice) == 0
    or unicode.words(choice).join(" ") != choice
}

fn span_label(span: Span) -> Text {
  if span.low == span.high { return "{span.low}" }
  match (span.low == Int.min_value(), span.high == Int.max_value()) {
    (true, true) => "any"
    (true, false) => "up to {span.high}"
    (false, true) => "{span.low} or more"
    (false, false) => "{span.low} to {span.high}"
  }
}
