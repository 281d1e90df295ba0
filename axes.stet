// The nested headings on one side of a grid. A line is a row or a column.

part of rulegrid

pub type Axis {
  // The headings of each field, outermost first. Those of one level are over each line once.
  pub readonly levels: List<List<Heading>>,
  fields: List<Size>,
  lines: List<Space>,
}

// The number of lines. An axis with no fields has one.
pub fn Axis.size(self) -> Size { @lines.size }

// Neighbors under the same outer headings share a heading just if they agree and aren't kept apart.
spec fn RuleList.merges_what_agrees(self, axis: Axis, layout: Layout) -> Bool {
  every level, headings in axis.levels {
    every heading in headings { @is_merged_under(axis.levels[..level], heading, layout) }
  }
}

spec fn RuleList.is_merged_under(
  self,
  outer: [List<Heading>],
  heading: Heading,
  layout: Layout,
) -> Bool {
  any area: Space, field: Int {
    @is_merged_within(area, field, heading.condition, layout.keep_apart)
      and every point: List<Int> {
        area.has(point) == @schema.is_under(point, layout.fixed, outer, heading.lines.low)
      }
  }
}

spec fn RuleList.is_merged_within(
  self,
  area: Space,
  at: Int,
  heading: Condition,
  keep_apart: [Condition],
) -> Bool {
  field = @schema.fields.get(at) else return false
  side = area.sides.get(at) else return false
  allowed = heading.allowed
  field.name == heading.field
    and (every a: Int, b: Int {
      if side.has_neighbors(a, b) and (field.allows(allowed, a) or field.allows(allowed, b)) {
        (field.allows(allowed, a) and field.allows(allowed, b))
          == (@agree_within(area, at, a, b) and not field.is_told_apart(keep_apart, a, b))
      }
    })
    // Only neighbors merge.
    and every a: Int, code: Int, b: Int {
      if field.allows(allowed, a) and field.allows(allowed, b) and a < code < b and side.has(code) {
        field.allows(allowed, code)
      }
    }
}

spec fn Field.is_told_apart(self, conditions: [Condition], a: Int, b: Int) -> Bool {
  any condition in conditions {
    condition.field == @name and @allows(condition.allowed, a) != @allows(condition.allowed, b)
  }
}

spec fn Schema.is_axis_of(self, axis: Axis, view: Space) -> Bool {
  (every line in axis.lines { line.narrows(view, axis.fields) })
    and axis.levels.size == axis.fields.size
    and every level, headings in axis.levels {
      @are_headings_of(headings, axis.lines, axis.fields[..level], axis.fields[level])
    }
}

// The line's values at one level are a band of the area that its outer levels leave.
spec fn RuleList.is_banded_at(
  self,
  level: Int,
  line: Space,
  view: Space,
  fields: [Size],
  keep_apart: [Limit],
) -> Bool {
  0 <= level < fields.size and fields[level] < line.sides.size and any area: Space {
    (every point: List<Int> {
      area.has(point) == (view.has(point) and line.has_in(fields[..level], point))
    }) and @is_band(line.sides[fields[level]].value, area, fields[level], keep_apart)
  }
}

// The line is what's left of the view after this many of the fields have been cut.
spec fn RuleList.is_cut_to(
  self,
  depth: Int,
  line: Space,
  view: Space,
  fields: [Size],
  keep_apart: [Limit],
) -> Bool {
  0 <= depth <= fields.size
    and line.narrows(view, fields[..depth])
    and every level in 0..depth { @is_banded_at(level, line, view, fields, keep_apart) }
}

// An inner field is cut again under each outer heading, at the values that matter there.
fn RuleList.axis_of(self, view: Space, fields: [Size], keep_apart: [Limit]) -> Axis {
  proved require view.is_part_of(@schema.inputs)
  proved require every j in 0..fields.size {
    every i in 0..j { fields[i] != fields[j] }
  }

  claim view.is_tiled_by(result.lines)
  claim every line in result.lines { @is_cut_to(fields.size, line, view, fields, keep_apart) }
  claim result.fields == fields and @schema.is_axis_of(result, view)

  var lines: List<Space> = [view]
  for level, field in fields {
    invariant every line in lines { @is_cut_to(level, line, view, fields, keep_apart) }

    bands = @split_lines(lines, field, keep_apart)
    prove every band in bands { @is_cut_to(level + 1, band, view, fields, keep_apart) } by {
      prove every line in lines {
        if band.narrows(line, [field])
            and field < band.sides.size
            and @is_band(band.sides[field].value, line, field, keep_apart) {
          @is_cut_to(level + 1, band, view, fields, keep_apart)
        }
      } by {
        band_is_cut_deeper(self, level, line, band, view, fields, keep_apart)
      }
    }

    lines = bands
  }

  levels =
    List.filled_by(fields.size, level => @schema.headings_of(lines, fields[..level], fields[level]))
  Axis { levels, fields, lines }
}

fn RuleList.split_lines(self, lines: [Space], field: Size, keep_apart: [Limit]) -> List<Space> {
  proved require every line in lines { line.is_part_of(@schema.inputs) }
  claim every point: List<Int> { count_holding(result, point) == count_holding(lines, point) }
  claim every band in result {
    any line in lines {
      band.narrows(line, [field])
        and field < band.sides.size
        and @is_band(band.sides[field].value, line, field, keep_apart)
    }
  }

  var bands = List<Space>()
  for line in lines { bands.append(@bands_of(line, field, keep_apart)) }

  bands
}
