// Carries what's known of an axis's geometry over to the headings and the layout that people read.

part of rulegrid

spec fn Schema.are_positions_of(self, fields: [Size], names: [Text]) -> Bool {
  fields.size == names.size
    and every at, field in fields { field < @fields.size and @fields[field].name == names[at] }
}

spec fn Schema.is_view_of(self, view: Space, fixed: [Condition]) -> Bool {
  every point: List<Int> {
    view.has(point) == (@inputs.has(point) and @meets_all(point, fixed))
  }
}

// The heading over a line asks of an input just what the line's side does.
proof fn heading_means_side(
  schema: Schema,
  headings: [Heading],
  lines: [Space],
  outer: [Size],
  field: Size,
  line: Int,
  point: [Int],
) {
  require schema.are_headings_of(headings, lines, outer, field)
  require 0 <= line < lines.size and schema.inputs.has(point)
  claim field < point.size
    and field < lines[line].sides.size
    and lines[line].sides[field].has(point[field]) == every heading in headings {
      if heading.is_over(line) { schema.meets(point, heading.condition) }
    }

  prove any heading in headings { heading.is_over(line) }
  prove field < point.size and field < lines[line].sides.size
  prove schema.fields.find_where(each => each.name == schema.fields[field].name) == field
  prove every heading in headings {
    if heading.is_over(line) {
      schema.meets(point, heading.condition) == lines[line].sides[field].has(point[field])
    }
  }
}

proof fn headings_mean_sides(
  schema: Schema,
  axis: Axis,
  view: Space,
  fixed: [Condition],
  depth: Int,
  line: Int,
  point: List<Int>,
) {
  require schema.is_axis_of(axis, view) and schema.is_view_of(view, fixed)
  require 0 <= depth <= axis.levels.size and 0 <= line < axis.lines.size
  claim schema.is_under(point, fixed, axis.levels[..depth], line)
    == (view.has(point) and axis.lines[line].has_in(axis.fields[..depth], point))

  if schema.inputs.has(point) {
    prove every level in 0..depth {
      axis.fields[level] < point.size
        and axis.fields[level] < axis.lines[line].sides.size
        and axis.lines[line].sides[axis.fields[level]].has(point[axis.fields[level]])
          == every heading in axis.levels[level] {
            if heading.is_over(line) { schema.meets(point, heading.condition) }
          }
    } by {
      heading_means_side(
        schema,
        axis.levels[level],
        axis.lines,
        axis.fields[..level],
        axis.fields[level],
        line,
        point,
      )
    }
  }
}

proof fn headings_are_true(
  schema: Schema,
  axis: Axis,
  view: Space,
  names: [Text],
  fixed: [Condition],
) {
  require schema.is_axis_of(axis, view) and schema.is_view_of(view, fixed)
  require schema.are_positions_of(axis.fields, names)
  claim schema.has_true_headings(axis, names, fixed)

  prove every level, headings in axis.levels {
    every heading in headings {
      0 <= heading.lines.low < axis.lines.size
        and heading.is_over(heading.lines.low)
        and schema.describes(heading, axis.fields[level], axis.lines[heading.lines.low])
    }
  }

  prove every line in 0..axis.lines.size {
    every point: List<Int> {
      axis.lines[line].has(point) == schema.is_under(point, fixed, axis.levels, line)
    }
  } by {
    headings_mean_sides(schema, axis, view, fixed, axis.levels.size, line, point)
    prove axis.lines[line].has(point)
      == (view.has(point) and axis.lines[line].has_in(axis.fields, point))
  }
}
