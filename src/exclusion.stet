// Finds the cells that overlap an excluded strip. Any sliver counts, but touching doesn't.
//
// A strip overlaps a cell if its outline passes through the cell's inside. If it doesn't, the cell
// is wholly in the strip or wholly out of it, and its centre says which.
//
// strip_guarantees.stet says what's proved of that on the ground, and which file has each step.
part in_frame, on_ground, proofs/drawing, proofs/exclusion, proofs/on_ground, proofs/tracing

import ./frame { Frame, Margin, Strip }
import ./geometry { Edge, Outline, Point }
import ./grid { Grid }
import ./tramline {
  Tramline, ahead, doubt, is_less, is_more, left, length_of, length_scale, square_of,
}

type ColumnOrRow = Int where 0 <= it < grid.max_cells_across

data Cell { west: Int, south: Int, east: Int, north: Int }

// The cell with a strip's margin around it, so that a rounded corner can't hide a sliver.
fn cell_at(frame: Frame, column: ColumnOrRow, row: ColumnOrRow, margin: Margin) -> Cell {
  // The claims about cells rely on this function to put each cell where the spreader will.
  claim result.west - frame.west == column * frame.cell_size - margin
  claim result.east - frame.west == (column + 1) * frame.cell_size + margin
  claim result.south - frame.south == row * frame.cell_size - margin
  claim result.north - frame.south == (row + 1) * frame.cell_size + margin

  west = frame.west + column * frame.cell_size - margin
  south = frame.south + row * frame.cell_size - margin
  size = frame.cell_size + 2 * margin
  Cell { west, south, east: west + size, north: south + size }
}

// The rule, for one cell and every edge of one strip.
pub spec fn overlaps(strip: Strip, frame: Frame, column: ColumnOrRow, row: ColumnOrRow) -> Bool {
  covers(strip.outline.edges, cell_at(frame, column, row, strip.margin))
}

pub spec fn is_idle(strip: Strip, frame: Frame) -> Bool {
  every row in 0..frame.rows {
    every column in 0..frame.columns { not overlaps(strip, frame, column, row) }
  }
}

spec fn covers(edges: [Edge], cell: Cell) -> Bool {
  edges.any(edge => passes_through(edge, cell))
    or edges.sum(edge => turns_around_centre(edge, cell)) != 0
}

// Returns, for each cell of the row, whether it overlaps any of the strips.
pub fn blocked_cells(strips: [Strip], frame: Frame, row: ColumnOrRow) -> List<Bool> {
  claim result.size == frame.columns
  claim every column in 0..frame.columns {
    result[column] == any strip in strips { overlaps(strip, frame, column, row) }
  }

  var blocked = List.filled(frame.columns, false)
  for strip in strips { block(edit blocked, strip, frame, row) }

  blocked
}

fn block(edit blocked: List<Bool>, strip: Strip, frame: Frame, row: ColumnOrRow) {
  require blocked.size == frame.columns
  claim blocked.size == frame.columns
  claim every column in 0..frame.columns {
    blocked[column] == ((old blocked)[column] or overlaps(strip, frame, column, row))
  }

  // Only the edges that reach into the row can matter, and most strips have none.
  first = cell_at(frame, 0, row, strip.margin)
  edges = strip.outline.edges.filter(edge => reaches_row(edge, first))
  prove every column in 0..frame.columns {
    overlaps(strip, frame, column, row) == covers(edges, cell_at(frame, column, row, strip.margin))
  } by {
    far_edges_are_idle(strip.outline.edges, first, cell_at(frame, column, row, strip.margin))
  }

  if edges.is_empty() { return }

  for column in 0..frame.columns {
    cell = cell_at(frame, column, row, strip.margin)
    if blocked[column] { continue }
    blocked[column] = is_blocked(cell, edges)
  }
}

// Whether the strip overlaps any of the frame's cells.
pub fn blocks_a_cell(strip: Strip, frame: Frame) -> Bool {
  claim result == not is_idle(strip, frame)

  blocks_one_of(strip, frame, (0, frame.columns - 1), (0, frame.rows - 1))
}

// The first and the last of some columns or rows.
type Span = (ColumnOrRow, ColumnOrRow)

// A strip that misses these cells as a whole misses each of them. One that doesn't may still only
// have a spike that runs between two, so they're halved until a single cell settles it.
fn blocks_one_of(strip: Strip, frame: Frame, columns: Span, rows: Span) -> Bool {
  require columns.0 <= columns.1, rows.0 <= rows.1
  claim result == any row in rows.0..=rows.1 {
    any column in columns.0..=columns.1 { overlaps(strip, frame, column, row) }
  }

  first = cell_at(frame, columns.0, rows.0, strip.margin)
  last = cell_at(frame, columns.1, rows.1, strip.margin)
  whole = Cell { ..first, east: last.east, north: last.north }
  if not is_blocked(whole, strip.outline.edges) {
    prove every row in rows.0..=rows.1 {
      every column in columns.0..=columns.1 { not overlaps(strip, frame, column, row) }
    } by {
      part_of_clear_cell_is_clear(strip.outline, whole, cell_at(frame, column, row, strip.margin))
    }

    return false
  }

  if first == last { return true }
  if columns.1 - columns.0 > rows.1 - rows.0 {
    middle = (columns.0 + columns.1) / 2
    blocks_one_of(strip, frame, (columns.0, middle), rows)
      or blocks_one_of(strip, frame, (middle + 1, columns.1), rows)
  } else {
    middle = (rows.0 + rows.1) / 2
    blocks_one_of(strip, frame, columns, (rows.0, middle))
      or blocks_one_of(strip, frame, columns, (middle + 1, rows.1))
  }
}

fn is_blocked(cell: Cell, edges: [Edge]) -> Bool {
  edges.any(edge => passes_through(edge, cell))
    or edges.sum(edge => turns_around_centre(edge, cell)) != 0
}

fn reaches_row(edge: Edge, cell: Cell) -> Bool {
  edge.north() > cell.south and edge.south() < cell.north
}

// Whether some part of the edge is strictly inside the cell.
fn passes_through(edge: Edge, cell: Cell) -> Bool {
  if not reaches_row(edge, cell) or edge.east() <= cell.west or edge.west() >= cell.east {
    return false
  }

  a = edge.side_of(cell.west, cell.south)
  b = edge.side_of(cell.east, cell.south)
  c = edge.side_of(cell.east, cell.north)
  d = edge.side_of(cell.west, cell.north)
  (a > 0 or b > 0 or c > 0 or d > 0) and (a < 0 or b < 0 or c < 0 or d < 0)
}

fn turns_around_centre(edge: Edge, cell: Cell) -> Int {
  edge.turns_around_middle((cell.west, cell.south), (cell.east, cell.north))
}
