// A grid as plain text, for a terminal or a test.

part of rulegrid

// `show` words an outcome. Other cells read "(mixed)" or "(empty)".
pub fn Grid.chart(self, show: fn(Outcome) -> Text) -> Text {
  // The columns' fields are named in the margin, so there's one even if no field goes down.
  margin = max(@rows.levels.size, 1)
  blank = List.filled(margin, Text())
  var lines = List<List<Text>>()
  for level in @columns.levels {
    lines.push(
      blank[1..] + ["{level[0].condition.field}:"] + labels_by_line(level, @columns.size())
    )
  }

  if not @rows.levels.is_empty() {
    lines.push(@rows.levels.map(level => level[0].condition.field))
  }

  row_labels = @rows.levels.map(level => labels_by_line(level, @rows.size()))
  for row, cells in @cells() {
    labels = row_labels.map(level => level[row]) + blank[row_labels.size..]
    lines.push(
      labels + cells.map(cell => match cell.content {
        :single(outcome) => show(outcome)
        :mixed => "(mixed)"
        :empty => "(empty)"
      })
    )
  }

  unicode.format_table(lines, [])
}

// Puts each label on its heading's first line.
fn labels_by_line(headings: [Heading], size: Size) -> List<Text> {
  var labels = List.filled(size, Text())
  for heading in headings { labels[heading.lines.low] = heading.label }
  labels
}
