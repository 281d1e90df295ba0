// Words an axis's lines as headings, and says what makes those true.

part of rulegrid

pub data Heading {
  condition: Condition,
  // The condition's values in English, such as "3 to 10", or "any" if it has all of the field's.
  label: Text,
  // The lines that it's over.
  lines: Span,
}

// A line stands for just the inputs that meet the fixed conditions and the headings over it.
spec fn Schema.has_true_headings(self, axis: Axis, names: [Text], fixed: [Condition]) -> Bool {
  axis.levels.size == names.size
    and (every level, headings in axis.levels {
      span_each_line_once(headings, axis.size()) and every heading in headings {
        heading.condition.field == names[level] and every at, line in axis.lines {
          if heading.is_over(at) {
            any field in 0..@fields.size { @describes(heading, field, line) }
          }
        }
      }
    })
    and every line in 0..axis.lines.size {
      every point: List<Int> {
        axis.lines[line].has(point) == @is_under(point, fixed, axis.levels, line)
      }
    }
}

// The input meets the fixed conditions, and each of these levels' headings that's over the line.
spec fn Schema.is_under(
  self,
  point: [Int],
  fixed: [Condition],
  levels: [List<Heading>],
  line: Int,
) -> Bool {
  @inputs.has(point) and @meets_all(point, fixed) and every headings in levels {
    every heading in headings {
      if heading.is_over(line) { @meets(point, heading.condition) }
    }
  }
}

spec fn Heading.is_over(self, line: Int) -> Bool { @lines.low <= line <= @lines.high }

spec fn span_each_line_once(headings: [Heading], size: Int) -> Bool {
  (every heading in headings { 0 <= heading.lines.low <= heading.lines.high < size })
    and (every line in 0..size {
      any heading in headings { heading.is_over(line) }
    })
    and every j in 0..headings.size {
      every i in 0..j { headings[i].lines.high < headings[j].lines.low }
    }
}

// The heading allows just the values that the field has in the line. It's labeled "any" just if
// those are all that the field can hold, and otherwise it lists them.
spec fn Schema.describes(self, heading: Heading, field: Int, line: Space) -> Bool {
  0 <= field < line.sides.size
    and heading.condition.fits(@fields)
    and @says(heading.condition, field, line.sides[field].value)
    and if @inputs.sides[field].is_part_of(line.sides[field].value) {
      heading.label == "any"
    } else {
      heading.label != "any" and heading.label == heading.condition.allowed.label()
    }
}

spec fn Schema.are_headings_of(
  self,
  headings: [Heading],
  lines: [Space],
  outer: [Size],
  field: Size,
) -> Bool {
  span_each_line_once(headings, lines.size) and every heading in headings {
    every at, line in lines {
      if heading.is_over(at) {
        @describes(heading, field, line)
          and heading.is_over(at - 1)
            == (at > 0 and are_alike_in(lines[at - 1], line, outer, field))
      }
    }
  }
}

spec fn are_alike_in(a: Space, b: Space, outer: [Size], field: Size) -> Bool {
  a.sides.get(field) == b.sides.get(field)
    and every at in outer { a.sides.get(at) == b.sides.get(at) }
}

// The field gets a heading for each run of lines that are alike in it, and in the outer fields.
fn Schema.headings_of(self, lines: [Space], outer: [Size], field: Size) -> List<Heading> {
  claim @are_headings_of(result, lines, outer, field)

  var headings = List<Heading>()
  for at, line in lines {
    invariant @are_headings_of(headings, lines[..at], outer, field)

    if edit headings.last() is some(last)
        and compute_are_alike_in(lines[at - 1], line, outer, field) {
      last.lines.high = at
    } else {
      headings.push(@heading_for(field, line, at))
    }
  }

  headings
}

fn compute_are_alike_in(a: Space, b: Space, outer: [Size], field: Size) -> Bool {
  claim result == are_alike_in(a, b, outer, field)

  a.sides[field] == b.sides[field] and outer.all(at => a.sides[at] == b.sides[at])
}

fn Schema.heading_for(self, field: Size, line: Space, at: Int) -> Heading {
  claim @describes(result, field, line) and result.lines.low == at and result.lines.high == at

  condition = @condition_on(field, line)
  label = if @is_limited(field, line) { condition.allowed.label() } else { "any" }
  Heading { condition, label, lines: Span { low: at, high: at } }
}
