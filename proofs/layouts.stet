// Carries what's known of an axis's geometry over to the headings and the layout that people read.

part of rulegrid

spec fn Schema.are_positions_of(self, fields: [Size], names: [Text]) -> Bool {
  fields.size == names.size
    and every at, field in fields { field < @fields.size and @fields[field].name == names[at] }
}

// The heading over a line asks of an input just what the line's side does.
proof fn heading_means_side(
  schema: Schema,
  headings: [Heading],
  lines: [Space],
  outer: [Size],
  field: Size,
  line: Int,
  point: [Int],
) {
  require schema.are_headings_of(headings, lines, outer, field)
  require 0 <= line < lines.size and schema.inputs.has(point)
  claim field < point.size
    and field < lines[line].sides.size
    and lines[line].sides[field].has(point[field]) == every heading in headings {
      if heading.is_over(line) { schema.meets(point, heading.condition) }
    }

  prove any heading in headings { heading.is_over(line) }
}

// The same, for all of a line's headings down to some depth.
proof fn headings_mean_sides(
  schema: Schema,
  axis: Axis,
  view: Space,
  fixed: [Condition],
  depth: Int,
  line: Int,
  point: List<Int>,
) {
  require schema.is_axis_of(axis, view) and schema.is_area_of(view, fixed)
  require 0 <= depth <= axis.levels.size and 0 <= line < axis.lines.size
  claim schema.is_under(point, fixed, axis.levels[..depth], line)
    == (view.has(point) and axis.lines[line].has_in(axis.fields[..depth], point))

  if schema.inputs.has(point) {
    prove every level in 0..depth {
      axis.fields[level] < point.size
        and axis.fields[level] < axis.lines[line].sides.size
        and axis.lines[line].sides[axis.fields[level]].has(point[axis.fields[level]])
          == every heading in axis.levels[level] {
            if heading.is_over(line) { schema.meets(point, heading.condition) }
          }
    } by {
      heading_means_side(
        schema,
        axis.levels[level],
        axis.lines,
        axis.fields[..level],
        axis.fields[level],
        line,
        point,
      )
    }
  }
}

proof fn headings_are_true(
  schema: Schema,
  axis: Axis,
  view: Space,
  names: [Text],
  fixed: [Condition],
) {
  require schema.is_axis_of(axis, view) and schema.is_area_of(view, fixed)
  require schema.are_positions_of(axis.fields, names)
  claim schema.has_true_headings(axis, names, fixed)

  prove every level, headings in axis.levels {
    every heading in headings {
      0 <= heading.lines.low < axis.lines.size
        and heading.is_over(heading.lines.low)
        and schema.describes(heading, axis.fields[level], axis.lines[heading.lines.low])
    }
  }

  prove every line in 0..axis.lines.size {
    every point: List<Int> {
      axis.lines[line].has(point) == schema.is_under(point, fixed, axis.levels, line)
    }
  } by {
    headings_mean_sides(schema, axis, view, fixed, axis.levels.size, line, point)
  }
}

// Cutting an inner field leaves the outer fields' values as they were, so they're still bands.
proof fn band_is_cut_deeper<Outcome: Owned + Copy + Equal>(
  list: RuleList<Outcome>,
  depth: Int,
  line: Space,
  band: Space,
  view: Space,
  fields: [Size],
  keep_apart: [Limit],
) {
  require 0 <= depth < fields.size and every level in 0..depth { fields[level] != fields[depth] }
  require list.is_cut_to(depth, line, view, fields, keep_apart)
  require band.narrows(line, [fields[depth]]) and fields[depth] < band.sides.size
  require list.is_band(band.sides[fields[depth]].value, line, fields[depth], keep_apart)
  claim list.is_cut_to(depth + 1, band, view, fields, keep_apart)

  prove every level in 0..depth {
    fields[level] < line.sides.size and band.sides[fields[level]] == line.sides[fields[level]]
  }

  prove every level in 0..=depth {
    every point: List<Int> {
      band.has_in(fields[..level], point) == line.has_in(fields[..level], point)
    }
  }

  prove every point: List<Int> {
    line.has(point) == (view.has(point) and line.has_in(fields[..depth], point))
  }
}

spec fn Schema.are_limits_of(self, limits: [Limit], conditions: [Condition]) -> Bool {
  limits.size == conditions.size
    and every at, limit in limits { @says(conditions[at], limit.field, limit.values.value) }
}

// The limits keep two values apart just if the conditions that they were made from do.
proof fn limits_keep_apart(
  schema: Schema,
  limits: [Limit],
  conditions: [Condition],
  field: Int,
  a: Int,
  b: Int,
) {
  require schema.are_limits_of(limits, conditions) and 0 <= field < schema.fields.size
  claim if schema.inputs.sides[field].has(a) and schema.inputs.sides[field].has(b) {
    are_kept_apart(limits, field, a, b) == schema.fields[field].is_told_apart(conditions, a, b)
  }
}

// A condition that allows a band's values has merged the neighbors that it should.
proof fn band_is_merged<Outcome: Owned + Copy + Equal>(
  list: RuleList<Outcome>,
  condition: Condition,
  values: ValueSet,
  area: Space,
  field: Int,
  limits: [Limit],
  keep_apart: [Condition],
) {
  require list.schema.are_limits_of(limits, keep_apart)
    and list.schema.says(condition, field, values)
  claim if area.is_part_of(list.schema.inputs) and list.is_band(values, area, field, limits) {
    list.is_merged_within(area, field, condition, keep_apart)
  }

  if area.is_part_of(list.schema.inputs) and list.is_band(values, area, field, limits) {
    sides_are_parts(area, list.schema.inputs)
    prove every a: Int, b: Int {
      if area.sides[field].has(a) and area.sides[field].has(b) {
        are_kept_apart(limits, field, a, b)
          == list.schema.fields[field].is_told_apart(keep_apart, a, b)
      }
    } by {
      limits_keep_apart(list.schema, limits, keep_apart, field, a, b)
    }
  }
}

// The area that a heading's band was cut from is the one under its outer headings.
proof fn heading_is_merged<Outcome: Owned + Copy + Equal>(
  list: RuleList<Outcome>,
  axis: Axis,
  view: Space,
  limits: [Limit],
  layout: Layout,
  level: Int,
  at: Int,
) {
  require list.is_axis_for(layout, axis, view, limits)
  require 0 <= level < axis.levels.size and 0 <= at < axis.levels[level].size
  claim list.is_merged_under(axis.levels[..level], axis.levels[level][at], layout)

  heading = axis.levels[level][at]
  field = axis.fields[level]
  first = heading.lines.low
  line = axis.lines[first]
  prove list.is_banded_at(level, line, view, axis.fields, limits)
  prove every point: List<Int> {
    list.schema.is_under(point, layout.fixed, axis.levels[..level], first)
      == (view.has(point) and line.has_in(axis.fields[..level], point))
  } by {
    headings_mean_sides(list.schema, axis, view, layout.fixed, level, first, point)
  }

  prove every area: Space {
    if area.is_part_of(list.schema.inputs)
        and list.is_band(line.sides[field].value, area, field, limits) {
      list.is_merged_within(area, field, heading.condition, layout.keep_apart)
    }
  } by {
    band_is_merged(
      list,
      heading.condition,
      line.sides[field].value,
      area,
      field,
      limits,
      layout.keep_apart,
    )
  }
}

spec fn RuleList.is_axis_for(
  self,
  layout: Layout,
  axis: Axis,
  view: Space,
  limits: [Limit],
) -> Bool {
  @schema.is_axis_of(axis, view)
    and @schema.is_area_of(view, layout.fixed)
    and @schema.are_limits_of(limits, layout.keep_apart)
    and every line in axis.lines {
      @is_cut_to(axis.fields.size, line, view, axis.fields, limits)
    }
}

proof fn axis_is_merged<Outcome: Owned + Copy + Equal>(
  list: RuleList<Outcome>,
  axis: Axis,
  view: Space,
  limits: [Limit],
  layout: Layout,
) {
  require list.is_axis_for(layout, axis, view, limits)
  claim list.merges_what_agrees(axis, layout)

  prove every level in 0..axis.levels.size {
    every at in 0..axis.levels[level].size {
      list.is_merged_under(axis.levels[..level], axis.levels[level][at], layout)
    }
  } by {
    heading_is_merged(list, axis, view, limits, layout, level, at)
  }
}
