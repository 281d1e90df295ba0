import rulegrid { Block, Layout, Span, block, one_cell }
import ./helpers/shipping { plain_rates, rates, zone_by_kg }

test "every edit refuses a block that has no cells, or isn't wholly on the grid" {
  grid = each(rates().grid(Layout { across: ["zone"] }), plain_rates().grid(zone_by_kg()))
  (height, width) = (grid.rows.size(), grid.columns.size())
  cells = each(
    one_cell(-1, 0),
    one_cell(0, -1),
    one_cell(height, 0),
    one_cell(0, width),
    block((0, 0), (height, 0)),
    block((0, 0), (0, width)),
    Block { rows: Span { low: 0, high: 0 }, columns: Span { low: 1, high: 0 } },
  )

  expect grid.paint(cells, 1) fails :outside_grid
  expect grid.adjust(cells, "rise", price => price + 1) fails :outside_grid
  expect grid.clear(cells) fails :outside_grid
}
