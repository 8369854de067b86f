import test_tabs { BrowserTab, wait }
import ../buildings { Kind }
import ../city { City }
import ../grid { Cell }
import ../helpers { globe, let_snow_settle, open_page }
import ../part { Part }
import ../terrain { Terrain }

const names = ["Kyoto", "Québec"]

expect Kind.all.all(kind => names.any(name => City(name).kinds.has(kind)))

// The share of a cell that's painted over, in a globe that's upside down. There are four pixels to
// a cell, and the sky behind them is three tenths opaque.
fn painted_share(tab: BrowserTab, cell: Cell) -> F64 {
  (x, y) = (346.5 + F64(240 - cell.column), 348.0 + F64(240 - cell.row))
  quarters = [(-0.25, -0.25), (0.25, -0.25), (-0.25, 0.25), (0.25, 0.25)]
  alpha = quarters.sum(((across, down)) => tab.color_at(globe(), x + across, y + down).a)
  (F64(alpha) / 4.0 / 255.0 - 0.3) / 0.7
}

fn is_near(cell: Cell, reach: Int, is_sought: fn(Cell) -> Bool) -> Bool {
  for column in cell.column - reach..=cell.column + reach {
    for row in cell.row - reach..=cell.row + reach {
      if is_sought(Cell { column, row }) { return true }
    }
  }

  false
}

fn is_near_edge(terrain: Terrain, cell: Cell) -> Bool {
  is_near(cell, 2, other => terrain.is_water(other) != terrain.is_water(cell))
}

// The least and the most of a cell that should be painted over.
fn allowed_share(terrain: Terrain, slopes: [Part], cell: Cell) -> (F64, F64) {
  // A slope cuts through the cells along it, and under a bulge it can cover one that it touches.
  if is_near(cell, 1, other => slopes.any(part => part.covers(other))) {
    return if terrain.is_water(cell) { (0.0, 1.0) } else { (0.4, 1.0) }
  }

  if not terrain.is_water(cell) { return (0.85, 1.0) }

  // Each part's foot is painted half a cell too low, to hide the seam.
  if not terrain.is_water(cell.next(:north)) { return (0.0, 0.55) }

  // The glass adds a little haze, and near its rim a gleam.
  (0.0, if (cell.position() - grid.center).length() < 210.0 { 0.15 } else { 0.4 })
}

test "the buildings and the street are painted just where the snow is kept out" with test_tabs {
  set_time_limit(300s)
  name = names[each(0..names.size)]
  tab = open_page(address: "/?name={name}")
  tab.click("Turn over")
  let_snow_settle(tab)
  tab.click("Show the currents")
  tab.resize(1100, 640, pixel_ratio: 2.0)
  wait(200ms)
  expect tab.bounding_box(globe()).width == 693.0

  parts = City(name).parts
  terrain = Terrain(parts)
  slopes = parts.filter(part => part.outline != :block)

  // Reading a pixel is slow, so this takes every seventh cell of each row and column.
  cells = List.filled_by(381 * 250, n => Cell { column: 50 + n % 381, row: 118 + n / 381 })
  edges =
    cells.filter(cell => (cell.column + 3 * cell.row) % 7 == 0 and is_near_edge(terrain, cell))
  expect edges.size > 1000
  for cell in edges {
    (least, most) = allowed_share(terrain, slopes, cell)
    expect least <= painted_share(tab, cell) <= most
  }
}
