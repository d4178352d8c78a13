// Finds the cells that overlap an excluded strip. Any sliver counts, but touching doesn't.
//
// A strip overlaps a cell if its outline passes through the cell's inside. If it doesn't, the cell
// is wholly in the strip or wholly out of it, and its centre says which.
part on_ground, proofs/exclusion, proofs/on_ground, proofs/tracing

import ./frame { Frame, Margin, Strip }
import ./geometry { Edge, Outline, Point }
import ./grid { Grid }
import ./tramline {
  Tramline, ahead, doubt, length_scale, is_less, is_more, left, length_of, square_of,
}

type ColumnOrRow = Int where 0 <= it < grid.max_cells_across

data Cell { west: Int, south: Int, east: Int, north: Int }

// The cell with a strip's margin around it, so that a rounded corner can't hide a sliver.
fn cell_at(frame: Frame, column: ColumnOrRow, row: ColumnOrRow, margin: Margin) -> Cell {
  // The claims below rely on this function to put each cell where the spreader will.
  claim result.west - frame.west == column * frame.cell_size - margin
  claim result.east - frame.west == (column + 1) * frame.cell_size + margin
  claim result.south - frame.south == row * frame.cell_size - margin
  claim result.north - frame.south == (row + 1) * frame.cell_size + margin

  west = frame.west + column * frame.cell_size - margin
  south = frame.south + row * frame.cell_size - margin
  size = frame.cell_size + 2 * margin
  Cell { west, south, east: west + size, north: south + size }
}

// The rule, for one cell and every edge of one strip.
pub spec fn overlaps(strip: Strip, frame: Frame, column: ColumnOrRow, row: ColumnOrRow) -> Bool {
  covers(strip.outline.edges, cell_at(frame, column, row, strip.margin))
}

pub spec fn is_idle(strip: Strip, frame: Frame) -> Bool {
  every row in 0..frame.rows {
    every column in 0..frame.columns { not overlaps(strip, frame, column, row) }
  }
}

spec fn covers(edges: [Edge], cell: Cell) -> Bool {
  edges.any(edge => passes_through(edge, cell))
    or edges.sum(edge => turns_around_centre(edge, cell)) != 0
}

// Returns, for each cell of the row, whether it overlaps any of the strips.
pub fn blocked_cells(strips: [Strip], frame: Frame, row: ColumnOrRow) -> List<Bool> {
  claim result.size == frame.columns
  claim every column in 0..frame.columns {
    result[column] == any strip in strips { overlaps(strip, frame, column, row) }
  }

  var blocked = List.filled(frame.columns, false)
  for strip in strips { block(edit blocked, strip, frame, row) }

  blocked
}

fn block(edit blocked: List<Bool>, strip: Strip, frame: Frame, row: ColumnOrRow) {
  require blocked.size == frame.columns
  claim blocked.size == frame.columns
  claim every column in 0..frame.columns {
    blocked[column] == ((old blocked)[column] or overlaps(strip, frame, column, row))
  }

  // Only the edges that reach into the row can matter, and most strips have none.
  first = cell_at(frame, 0, row, strip.margin)
  edges = strip.outline.edges.filter(edge => reaches_row(edge, first))
  prove every column in 0..frame.columns {
    overlaps(strip, frame, column, row) == covers(edges, cell_at(frame, column, row, strip.margin))
  } by {
    far_edges_are_idle(strip.outline.edges, first, cell_at(frame, column, row, strip.margin))
  }

  if edges.is_empty() { return }

  for column in 0..frame.columns {
    cell = cell_at(frame, column, row, strip.margin)
    if blocked[column] { continue }
    blocked[column] = is_blocked(cell, edges)
  }
}

// Whether the strip overlaps any of the frame's cells.
pub fn blocks_a_cell(strip: Strip, frame: Frame) -> Bool {
  claim result == not is_idle(strip, frame)

  blocks_one_of(strip, frame, (0, frame.columns - 1), (0, frame.rows - 1))
}

// The first and the last of some columns or rows.
type Span = (ColumnOrRow, ColumnOrRow)

// A strip that misses these cells as a whole misses each of them. One that doesn't may still only
// have a spike that runs between two, so they're halved until a single cell settles it.
fn blocks_one_of(strip: Strip, frame: Frame, columns: Span, rows: Span) -> Bool {
  require columns.0 <= columns.1, rows.0 <= rows.1
  claim result == any row in rows.0..=rows.1 {
    any column in columns.0..=columns.1 { overlaps(strip, frame, column, row) }
  }

  first = cell_at(frame, columns.0, rows.0, strip.margin)
  last = cell_at(frame, columns.1, rows.1, strip.margin)
  whole = Cell { ..first, east: last.east, north: last.north }
  if not is_blocked(whole, strip.outline.edges) {
    prove every row in rows.0..=rows.1 {
      every column in columns.0..=columns.1 { not overlaps(strip, frame, column, row) }
    } by {
      part_of_clear_cell_is_clear(strip.outline, whole, cell_at(frame, column, row, strip.margin))
    }

    return false
  }

  if first == last { return true }
  if columns.1 - columns.0 > rows.1 - rows.0 {
    middle = (columns.0 + columns.1) / 2
    blocks_one_of(strip, frame, (columns.0, middle), rows)
      or blocks_one_of(strip, frame, (middle + 1, columns.1), rows)
  } else {
    middle = (rows.0 + rows.1) / 2
    blocks_one_of(strip, frame, columns, (rows.0, middle))
      or blocks_one_of(strip, frame, columns, (middle + 1, rows.1))
  }
}

fn is_blocked(cell: Cell, edges: [Edge]) -> Bool {
  edges.any(edge => passes_through(edge, cell))
    or edges.sum(edge => turns_around_centre(edge, cell)) != 0
}

fn reaches_row(edge: Edge, cell: Cell) -> Bool {
  edge.north() > cell.south and edge.south() < cell.north
}

// Whether some part of the edge is strictly inside the cell.
fn passes_through(edge: Edge, cell: Cell) -> Bool {
  if not reaches_row(edge, cell) or edge.east() <= cell.west or edge.west() >= cell.east {
    return false
  }

  a = edge.side_of(cell.west, cell.south)
  b = edge.side_of(cell.east, cell.south)
  c = edge.side_of(cell.east, cell.north)
  d = edge.side_of(cell.west, cell.north)
  (a > 0 or b > 0 or c > 0 or d > 0) and (a < 0 or b < 0 or c < 0 or d < 0)
}

fn turns_around_centre(edge: Edge, cell: Cell) -> Int {
  edge.turns_around_middle((cell.west, cell.south), (cell.east, cell.north))
}

proof fn far_edges_are_idle(edges: [Edge], first: Cell, cell: Cell) {
  require first.south == cell.south, first.north == cell.north, cell.south < cell.north

  spec near = edges.filter(edge => reaches_row(edge, first))
  claim near.sum(edge => turns_around_centre(edge, cell))
    == edges.sum(edge => turns_around_centre(edge, cell))
  claim covers(near, cell) == covers(edges, cell)

  if edges.size > 0 { far_edges_are_idle(edges[..edges.size - 1], first, cell) }
}

// Whether the point that's `step / steps` of the way along the edge is strictly inside the cell.
spec fn is_inside(edge: Edge, step: Int, steps: Int, cell: Cell) -> Bool {
  x = edge.from.x * steps + (edge.to.x - edge.from.x) * step
  y = edge.from.y * steps + (edge.to.y - edge.from.y) * step
  cell.west * steps < x < cell.east * steps and cell.south * steps < y < cell.north * steps
}

// The harm that must never happen: some point of a strip's outline, however fine the fraction that
// names it, is inside a cell that doesn't count as overlapping.
pub proof fn no_sliver_is_missed(
  strip: Strip,
  edge: Edge,
  step: Int,
  steps: Int,
  frame: Frame,
  column: ColumnOrRow,
  row: ColumnOrRow,
) {
  require strip.outline.edges.has(edge), 0 <= step <= steps
  require is_inside(edge, step, steps, cell_at(frame, column, row, strip.margin))
  claim overlaps(strip, frame, column, row)

  point_inside_is_found(edge, step, steps, cell_at(frame, column, row, strip.margin))
}

proof fn point_inside_is_found(edge: Edge, step: Int, steps: Int, cell: Cell) {
  require edge.from != edge.to, 0 <= step <= steps, is_inside(edge, step, steps, cell)
  claim passes_through(edge, cell)

  spec dx = edge.to.x - edge.from.x
  spec dy = edge.to.y - edge.from.y
  spec x = edge.from.x * steps + dx * step
  spec y = edge.from.y * steps + dy * step
  prove edge.west() * steps <= x <= edge.east() * steps
  prove edge.south() * steps <= y <= edge.north() * steps

  // The point is on the edge's line, so each corner's side can be measured from the point. The
  // corners lie in all four directions from it, so they can't all be on one side.
  prove edge.side_of(cell.west, cell.south) * steps
    == dx * (cell.south * steps - y) - dy * (cell.west * steps - x)
}

// The point (x / scale, y / scale), which may be on any fraction of a centimetre.
pub spec data Spot { x: Int, y: Int, scale: Int }

spec fn is_in_cell(spot: Spot, cell: Cell) -> Bool {
  spot.scale > 0
    and cell.west * spot.scale < spot.x < cell.east * spot.scale
    and cell.south * spot.scale < spot.y < cell.north * spot.scale
}

// A spot is in a strip if the outline winds around it. This shares nothing with the code.
pub spec fn is_in_strip(spot: Spot, strip: Outline) -> Bool {
  strip.edges.sum(edge => crossing(edge, spot)) != 0
}

// How an edge crosses the ray that goes east from the spot: 1 for northward, and -1 for southward.
spec fn crossing(edge: Edge, spot: Spot) -> Int {
  (from_x, from_y) = (edge.from.x * spot.scale - spot.x, edge.from.y * spot.scale - spot.y)
  (to_x, to_y) = (edge.to.x * spot.scale - spot.x, edge.to.y * spot.scale - spot.y)
  if from_y <= 0 < to_y and from_x * to_y > to_x * from_y { return 1 }
  if to_y <= 0 < from_y and from_x * to_y < to_x * from_y { return -1 }
  0
}

// The other harm: some spot is both in a strip and in a cell that doesn't count as overlapping.
pub proof fn no_ground_is_missed(
  strip: Strip,
  spot: Spot,
  frame: Frame,
  column: ColumnOrRow,
  row: ColumnOrRow,
) {
  require is_in_strip(spot, strip.outline),
    is_in_cell(spot, cell_at(frame, column, row, strip.margin))
  claim overlaps(strip, frame, column, row)

  spec cell = cell_at(frame, column, row, strip.margin)
  if not strip.outline.edges.any(edge => passes_through(edge, cell)) {
    winding_is_like_centre(strip.outline.edges, spot, cell)
  }
}

pub spec data Fraction { step: Int, steps: Int }

// The opposite harm: a cell goes without, though no part of it is on the outline or in the strip.
pub proof fn no_cell_is_lost(strip: Strip, frame: Frame, column: ColumnOrRow, row: ColumnOrRow) {
  spec cell = cell_at(frame, column, row, strip.margin)

  require overlaps(strip, frame, column, row)

  claim is_in_strip(centre_of(cell), strip.outline) or any edge in strip.outline.edges {
    any at: Fraction {
      0 <= at.step <= at.steps and is_inside(edge, at.step, at.steps, cell)
    }
  }

  if strip.outline.edges.first_where(edge => passes_through(edge, cell)) is some(edge) {
    middle_is_inside(edge, cell)
  } else {
    winding_is_like_centre(strip.outline.edges, centre_of(cell), cell)
  }
}

// A check on `is_in_strip` itself: a rectangle holds all that's between its sides.
pub proof fn rectangle_holds_its_ground(strip: Outline, a: Point, c: Point, spot: Spot) {
  spec b = Point { x: c.x, y: a.y }
  spec d = Point { x: a.x, y: c.y }

  require strip.edges.size == 4
  require strip.edges[0].from == a, strip.edges[1].from == b
  require strip.edges[2].from == c, strip.edges[3].from == d
  require spot.scale > 0
  require min(a.x, c.x) * spot.scale < spot.x < max(a.x, c.x) * spot.scale
  require min(a.y, c.y) * spot.scale < spot.y < max(a.y, c.y) * spot.scale

  claim is_in_strip(spot, strip)

  spec edges = strip.edges
  prove crossing(edges[0], spot) == 0 and crossing(edges[2], spot) == 0
  upright_crossing(edges[1], spot)
  upright_crossing(edges[3], spot)
}
