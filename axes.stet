// The nested headings on one side of a grid. A line is a row or a column.

part of rulegrid

pub type Axis {
  // The headings of each field, outermost first. Those of one level are over each line once.
  pub readonly levels: List<List<Heading>>,
  fields: List<Size>,
  lines: List<Space>,
}

// The number of lines. An axis with no fields has one.
pub fn Axis.size(self) -> Size { @lines.size }

spec fn Schema.is_axis_of(self, axis: Axis, view: Space) -> Bool {
  (every line in axis.lines { line.narrows(view, axis.fields) })
    and axis.levels.size == axis.fields.size
    and every level, headings in axis.levels {
      @are_headings_of(headings, axis.lines, axis.fields[..level], axis.fields[level])
    }
}

// An inner field is cut again under each outer heading, at the values that matter there.
fn RuleList.axis_of(self, view: Space, fields: [Size], keep_apart: [Limit]) -> Axis {
  proved require view.is_part_of(@schema.inputs)
  claim view.is_tiled_by(result.lines)
  claim result.fields == fields and @schema.is_axis_of(result, view)

  var lines: List<Space> = [view]
  for level, field in fields {
    invariant every line in lines { line.narrows(view, fields[..level]) }

    lines = @split_lines(lines, field, keep_apart)
  }

  levels =
    List.filled_by(fields.size, level => @schema.headings_of(lines, fields[..level], fields[level]))
  Axis { levels, fields, lines }
}

fn RuleList.split_lines(self, lines: [Space], field: Size, keep_apart: [Limit]) -> List<Space> {
  proved require every line in lines { line.is_part_of(@schema.inputs) }
  claim every point: List<Int> { count_holding(result, point) == count_holding(lines, point) }
  claim every band in result {
    any line in lines { band.narrows(line, [field]) }
  }

  var bands = List<Space>()
  for line in lines {
    bands.append(line.split(field, @cuts_of(line, field, keep_apart)))
  }

  bands
}
