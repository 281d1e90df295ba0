// The nested headings on one side of a grid. A line is a row or a column.

part of rulegrid

pub data Heading {
  condition: Condition,
  // The condition's values in English, such as "3 to 10", or "any" if it has all of the field's.
  label: Text,
  // The lines that it's over.
  lines: Span,
}

pub type Axis {
  // The headings of each field, outermost first. Those of one level are over each line once.
  pub readonly levels: List<List<Heading>>,
  fields: List<Size>,
  lines: List<Space>,
}

// The number of lines. An axis with no fields has one.
pub fn Axis.size(self) -> Size { @lines.size }

// An inner field is cut again under each outer heading, at the values that matter there.
fn RuleList.axis_of(self, view: Space, fields: [Size], keep_apart: [Limit]) -> Axis {
  proved require view.is_part_of(@schema.inputs)
  claim view.is_tiled_by(result.lines)

  var lines: List<Space> = [view]
  for field in fields { lines = @split_lines(lines, field, keep_apart) }

  levels = List.filled_by(fields.size, level => @schema.headings_of(lines, fields[..=level]))
  Axis { levels, fields, lines }
}

fn RuleList.split_lines(self, lines: [Space], field: Size, keep_apart: [Limit]) -> List<Space> {
  proved require every line in lines { line.is_part_of(@schema.inputs) }
  claim every point: List<Int> { count_holding(result, point) == count_holding(lines, point) }

  var bands = List<Space>()
  for line in lines {
    bands.append(line.split(field, @cuts_of(line, field, keep_apart)))
  }

  bands
}

// The last field gets a heading for each run of lines that are alike in all of these fields.
fn Schema.headings_of(self, lines: [Space], fields: [Size]) -> List<Heading> {
  field = fields[fields.size - 1]
  var headings = List<Heading>(), first = 0
  for run in lines.chunks_by(line => fields.map(outer => line.sides[outer].spans)) {
    condition = @condition_on(field, run[0])
    label = if @is_limited(field, run[0]) { condition.allowed.label() } else { "any" }
    headings.push(Heading {
      condition,
      label,
      lines: Span { low: first, high: first + run.size - 1 },
    })

    first += run.size
  }

  headings
}
