// What `overlaps` means in the frame, for a strip whose corners are already rounded and turned: a
// cell overlaps it exactly if the cell and its margin have a point of its outline or of its ground.
//
// The guarantees in strip_guarantees.stet don't use these three theorems, and don't replace them.
// Those leave open what happens to a cell that's just beside a strip, and these settle it.
part of exclusion

// No point of the outline is missed, however small the fraction that names it. Unlike
// `strips_get_nothing`, this covers a point that's only in the margin, so a strip that has a margin
// excludes the cells that it touches.
pub proof fn no_sliver_is_missed(
  strip: Strip,
  edge: Edge,
  step: Int,
  steps: Int,
  frame: Frame,
  column: ColumnOrRow,
  row: ColumnOrRow,
) {
  require strip.outline.edges.has(edge), 0 <= step <= steps
  require is_inside(edge, step, steps, cell_at(frame, column, row, strip.margin))
  claim overlaps(strip, frame, column, row)

  point_inside_is_found(edge, step, steps, cell_at(frame, column, row, strip.margin))
}

// No spot of the strip's ground is missed. This also adds the spots that are only in the margin.
pub proof fn no_ground_is_missed(
  strip: Strip,
  spot: Spot,
  frame: Frame,
  column: ColumnOrRow,
  row: ColumnOrRow,
) {
  require is_in_strip(spot, strip.outline),
    is_in_cell(spot, cell_at(frame, column, row, strip.margin))
  claim overlaps(strip, frame, column, row)

  spec cell = cell_at(frame, column, row, strip.margin)
  if not strip.outline.edges.any(edge => passes_through(edge, cell)) {
    winding_is_like_centre(strip.outline.edges, spot, cell)
  }
}

// No other cell overlaps. This holds a strip to its own margin, such as 1 cm, where
// `strips_cost_no_clear_cell` has to allow 2 cm from the outline as it was written.
pub proof fn no_cell_is_lost(strip: Strip, frame: Frame, column: ColumnOrRow, row: ColumnOrRow) {
  spec cell = cell_at(frame, column, row, strip.margin)

  require overlaps(strip, frame, column, row)

  claim is_in_strip(centre_of(cell), strip.outline) or any edge in strip.outline.edges {
    any at: Fraction {
      0 <= at.step <= at.steps and is_inside(edge, at.step, at.steps, cell)
    }
  }

  if strip.outline.edges.first_where(edge => passes_through(edge, cell)) is some(edge) {
    middle_is_inside(edge, cell)
  } else {
    winding_is_like_centre(strip.outline.edges, centre_of(cell), cell)
  }
}

// ## The terms that they use

// Whether the point that's `step / steps` of the way along the edge is strictly inside the cell.
spec fn is_inside(edge: Edge, step: Int, steps: Int, cell: Cell) -> Bool {
  x = edge.from.x * steps + (edge.to.x - edge.from.x) * step
  y = edge.from.y * steps + (edge.to.y - edge.from.y) * step
  cell.west * steps < x < cell.east * steps and cell.south * steps < y < cell.north * steps
}

spec fn is_in_cell(spot: Spot, cell: Cell) -> Bool {
  spot.scale > 0
    and cell.west * spot.scale < spot.x < cell.east * spot.scale
    and cell.south * spot.scale < spot.y < cell.north * spot.scale
}

// A spot is in a strip if the outline winds around it. This shares nothing with the code.
pub spec fn is_in_strip(spot: Spot, strip: Outline) -> Bool {
  strip.edges.sum(edge => crossing(edge, spot)) != 0
}

// How an edge crosses the ray that goes east from the spot: 1 for northward, and -1 for southward.
spec fn crossing(edge: Edge, spot: Spot) -> Int {
  (from_x, from_y) = (edge.from.x * spot.scale - spot.x, edge.from.y * spot.scale - spot.y)
  (to_x, to_y) = (edge.to.x * spot.scale - spot.x, edge.to.y * spot.scale - spot.y)
  if from_y <= 0 < to_y and from_x * to_y > to_x * from_y { return 1 }
  if to_y <= 0 < from_y and from_x * to_y < to_x * from_y { return -1 }
  0
}

// A check on `is_in_strip` itself: a rectangle holds all that's between its sides.
pub proof fn rectangle_holds_its_ground(strip: Outline, a: Point, c: Point, spot: Spot) {
  spec b = Point { x: c.x, y: a.y }
  spec d = Point { x: a.x, y: c.y }

  require strip.edges.size == 4
  require strip.edges[0].from == a, strip.edges[1].from == b
  require strip.edges[2].from == c, strip.edges[3].from == d
  require spot.scale > 0
  require min(a.x, c.x) * spot.scale < spot.x < max(a.x, c.x) * spot.scale
  require min(a.y, c.y) * spot.scale < spot.y < max(a.y, c.y) * spot.scale

  claim is_in_strip(spot, strip)

  spec edges = strip.edges
  prove crossing(edges[0], spot) == 0 and crossing(edges[2], spot) == 0
  upright_crossing(edges[1], spot)
  upright_crossing(edges[3], spot)
}
