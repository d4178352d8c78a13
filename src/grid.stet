// The spreader's grid of square cells. Columns count from the west, and rows from the south.
import ./frame { Frame }
import ./geometry { Coordinate, Outline }

pub const max_cells_across = 4096  // The file holds a run's length in 12 bits.

pub type CellCount = Int where 1 <= it <= max_cells_across
pub type CellSize = Int where 1 <= it <= 65_535  // In centimetres, which the file holds in 16 bits.

pub data Grid {
  west: Coordinate,
  south: Coordinate,
  cell_size: CellSize,
  columns: CellCount,
  rows: CellCount,
}

pub fn Grid.frame(self) -> Frame {
  Frame { west: @west, south: @south, cell_size: @cell_size, columns: @columns, rows: @rows }
}

// Returns the smallest grid that starts at the outlines' south-west corner and covers them all, or
// none if it would have no cells or too many.
pub fn Grid.covering(outlines: [Outline], cell_size: CellSize) -> Grid? {
  claim if result is some(grid) {
    grid.cell_size == cell_size and every outline in outlines { grid.frame().covers(outline) }
  }

  corners = outlines.flat_map(outline => outline.edges.map(edge => edge.from))
  xs = corners.map(corner => corner.x)
  ys = corners.map(corner => corner.y)
  (west, east) = (try xs.min(), try xs.max())
  (south, north) = (try ys.min(), try ys.max())
  Grid {
    west,
    south,
    cell_size,
    columns: try CellCount.of((east - west).ceil_div(cell_size)),
    rows: try CellCount.of((north - south).ceil_div(cell_size)),
  }
}
