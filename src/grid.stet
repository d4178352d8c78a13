// The spreader's grid of square cells. Columns count from the left, and rows from the bottom.
import ./frame { Frame, Margin }
import ./geometry { Outline, max_coordinate }
import ./tramline { Site, Tramline, mm_per_cm }

pub const max_cells_across = 4096  // The file holds a run's length in 12 bits.

pub type CellCount = Int where 1 <= it <= max_cells_across
pub type CellSize = Int where 1 <= it <= 65_535  // In centimetres, which the file holds in 16 bits.

// No two places in a plan are further apart than this many of the smallest cells.
pub type CellIndex = Int where -3 * max_coordinate <= it <= 3 * max_coordinate

// A tramline sets out an endless pattern of cells. Row 0 has the line along its middle, and the
// rows count up to the driver's left. Column 0 starts at A, and the columns count up toward B.
pub data Block { line: Tramline, first_column: CellIndex, first_row: CellIndex }

pub type Place =
  | upright(Site)  // The rows run east, from this south-west corner.
  | turned(Block)

pub data Grid { place: Place, cell_size: CellSize, columns: CellCount, rows: CellCount }

// An upright grid's frame is the plan's own. A turned one's has the millimetres of `Tramline.turn`.
pub fn Grid.frame(self) -> Frame {
  match @place {
    :upright(corner) => Frame {
      west: corner.east,
      south: corner.north,
      cell_size: @cell_size,
      columns: @columns,
      rows: @rows,
    }
    :turned(block) => {
      side = @cell_size * mm_per_cm
      Frame {
        west: block.first_column * side,
        south: block.first_row * side - side / 2,
        cell_size: side,
        columns: @columns,
        rows: @rows,
      }
    }
  }
}

// The margin that a strip needs in the frame. It's a centimetre more if the strip's corners were
// taken to the nearest one, which moves them by at most 7.1 mm in any direction.
pub fn Grid.margin(self, is_rounded: Bool) -> Margin {
  :turned(block) = @place else return if is_rounded { 1 } else { 0 }
  (if block.line.is_slanting() { 1 } else { 0 }) + (if is_rounded { mm_per_cm } else { 0 })
}

pub fn Grid.tramline(self) -> Tramline? {
  claim if @place is :turned(block) { result == block.line } else { result is none }

  if @place is :turned(block) { block.line } else { none }
}

// Returns the smallest grid that covers the outlines, or none if it would have no cells or too
// many. With no tramline, it starts at their south-west corner. With one, they have to be turned
// already.
pub fn Grid.covering(outlines: [Outline], cell_size: CellSize, line: Tramline? = none) -> Grid? {
  claim if result is some(grid) {
    grid.cell_size == cell_size
      and grid.tramline() == line
      and every outline in outlines { grid.frame().covers(outline) }
  }

  corners = outlines.flat_map(outline => outline.edges.map(edge => edge.from))
  xs = corners.map(corner => corner.x)
  ys = corners.map(corner => corner.y)
  (west, east) = (try xs.min(), try xs.max())
  (south, north) = (try ys.min(), try ys.max())
  if line is some(given) {
    side = cell_size * mm_per_cm
    (first_column, columns) = try span(west, east, side)
    (first_row, rows) = try span(south + side / 2, north + side / 2, side)
    return Grid {
      place: :turned(Block { line: given, first_column, first_row }),
      cell_size,
      columns,
      rows,
    }
  }

  Grid {
    place: :upright(Site { east: west, north: south }),
    cell_size,
    columns: try CellCount.of((east - west).ceil_div(cell_size)),
    rows: try CellCount.of((north - south).ceil_div(cell_size)),
  }
}

// Of cells that start at each multiple of `side`, returns the first that's needed, and how many.
fn span(low: Int, high: Int, side: Int) -> (Int, CellCount)? {
  require side > 0
  claim if result is some((first, count)) { first * side <= low and high <= (first + count) * side }

  first = low.floor_div(side)

  // A sliver of a zone still needs a cell if it's rounded onto the line between two.
  (first, try CellCount.of(max(high.ceil_div(side) - first, 1)))
}
