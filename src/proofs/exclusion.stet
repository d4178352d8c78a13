// Why a cell that no edge passes through is wholly in a strip or wholly out of it.
//
// Each edge that reaches the cell's row is then to the east of the cell or to the west. So the rays
// from a spot and from the centre only disagree about an edge that has an end in the band between
// them, on the east. The next edge shares that end, and disagrees the opposite way.
part of exclusion

spec fn centre_of(cell: Cell) -> Spot {
  Spot { x: cell.west + cell.east, y: cell.south + cell.north, scale: 2 }
}

spec fn north_of(point: Point, spot: Spot) -> Int {
  if point.y * spot.scale > spot.y { 1 } else { 0 }
}

// 1 or -1 if the point is east of the cell, in the band between the two rays.
spec fn in_band(point: Point, spot: Spot, cell: Cell) -> Int {
  if point.x >= cell.east { north_of(point, spot) - north_of(point, centre_of(cell)) } else { 0 }
}

spec fn side(edge: Edge, x: Int, y: Int) -> Int {
  (edge.to.x - edge.from.x) * (y - edge.from.y) - (edge.to.y - edge.from.y) * (x - edge.from.x)
}

// Whether no corner of the cell is on the edge's right, for 1, or on its left, for -1.
spec fn is_on_hand(hand: Int, edge: Edge, cell: Cell) -> Bool {
  hand * side(edge, cell.west, cell.south) >= 0
    and hand * side(edge, cell.east, cell.south) >= 0
    and hand * side(edge, cell.east, cell.north) >= 0
    and hand * side(edge, cell.west, cell.north) >= 0
}

spec fn is_outside(point: Point, cell: Cell) -> Bool {
  not (cell.west < point.x < cell.east and cell.south < point.y < cell.north)
}

// An edge of no length never passes through a cell, so this also says where it is.
spec fn stays_out(edge: Edge, cell: Cell) -> Bool {
  not passes_through(edge, cell) and is_outside(edge.from, cell)
}

spec fn is_east_of(edge: Edge, cell: Cell) -> Bool {
  if edge.west() >= cell.east { return true }
  if edge.east() <= cell.west { return false }
  if edge.from.y < edge.to.y { is_on_hand(1, edge, cell) } else { is_on_hand(-1, edge, cell) }
}

proof fn winding_is_like_centre(edges: [Edge], spot: Spot, cell: Cell) {
  require is_in_cell(spot, cell), edges.size > 0, geometry.is_chain(edges)
  require every edge in edges { edge.from != edge.to and not passes_through(edge, cell) }
  claim edges.sum(edge => crossing(edge, spot))
    == edges.sum(edge => turns_around_centre(edge, cell))
      + in_band(edges[edges.size - 1].to, spot, cell)
      - in_band(edges[0].from, spot, cell)

  rays_differ_at_ends(edges[edges.size - 1], spot, cell)
  if edges.size > 1 { winding_is_like_centre(edges[..edges.size - 1], spot, cell) }
}

proof fn rays_differ_at_ends(edge: Edge, spot: Spot, cell: Cell) {
  require is_in_cell(spot, cell), edge.from != edge.to, not passes_through(edge, cell)
  claim crossing(edge, spot) - turns_around_centre(edge, cell)
    == in_band(edge.to, spot, cell) - in_band(edge.from, spot, cell)

  prove cell.west < cell.east and cell.south < cell.north

  centre_is_counted(edge, cell)

  // Each ray meets the edge only if the edge is on the east.
  crosses_if_east(edge, spot, cell)
  crosses_if_east(edge, centre_of(cell), cell)
  end_shows_side(edge, edge.from, cell)
  end_shows_side(edge, edge.to, cell)
}

proof fn band_is_in_row(point: Point, spot: Spot, cell: Cell) {
  require is_in_cell(spot, cell)
  claim if point.y <= cell.south { north_of(point, spot) == 0 }
  claim if point.y >= cell.north { north_of(point, spot) == 1 }
}

proof fn centre_is_counted(edge: Edge, cell: Cell) {
  claim turns_around_centre(edge, cell) == crossing(edge, centre_of(cell))
}

proof fn end_shows_side(edge: Edge, end: Point, cell: Cell) {
  require cell.west < cell.east, not passes_through(edge, cell)
  require edge.from != edge.to or is_outside(edge.from, cell)
  require end == edge.from or end == edge.to
  claim if cell.south < end.y < cell.north { is_east_of(edge, cell) == (end.x >= cell.east) }
}

proof fn crosses_if_east(edge: Edge, spot: Spot, cell: Cell) {
  require is_in_cell(spot, cell), not passes_through(edge, cell)
  claim crossing(edge, spot)
    == if is_east_of(edge, cell) { north_of(edge.to, spot) - north_of(edge.from, spot) } else { 0 }

  if north_of(edge.to, spot) == north_of(edge.from, spot) { return }
  band_is_in_row(edge.from, spot, cell)
  band_is_in_row(edge.to, spot, cell)
  if edge.west() >= cell.east {
    prove edge.from.x * spot.scale > spot.x and edge.to.x * spot.scale > spot.x
  } else if edge.east() <= cell.west {
    prove edge.from.x * spot.scale < spot.x and edge.to.x * spot.scale < spot.x
  } else {
    spot_is_on_corners_hand(edge, spot, cell)
  }
}

spec fn turn(edge: Edge, spot: Spot) -> Int {
  (edge.from.x * spot.scale - spot.x) * (edge.to.y * spot.scale - spot.y)
    - (edge.to.x * spot.scale - spot.x) * (edge.from.y * spot.scale - spot.y)
}

proof fn spot_is_on_corners_hand(edge: Edge, spot: Spot, cell: Cell) {
  require is_in_cell(spot, cell), edge.from.y != edge.to.y
  claim if is_on_hand(1, edge, cell) { turn(edge, spot) > 0 }
  claim if is_on_hand(-1, edge, cell) { turn(edge, spot) < 0 }

  spec dx = edge.to.x - edge.from.x
  spec dy = edge.to.y - edge.from.y
  spec own = dx * (spot.y - edge.from.y * spot.scale) - dy * (spot.x - edge.from.x * spot.scale)
  spec west = cell.west * spot.scale - spot.x
  spec east = cell.east * spot.scale - spot.x
  spec south = cell.south * spot.scale - spot.y
  spec north = cell.north * spot.scale - spot.y
  prove side(edge, cell.west, cell.south) * spot.scale == own + dx * south - dy * west
  prove side(edge, cell.east, cell.south) * spot.scale == own + dx * south - dy * east
  prove side(edge, cell.west, cell.north) * spot.scale == own + dx * north - dy * west
  prove side(edge, cell.east, cell.north) * spot.scale == own + dx * north - dy * east
  prove if is_on_hand(1, edge, cell) { own > 0 }
  prove if is_on_hand(-1, edge, cell) { own < 0 }
}

proof fn upright_crossing(edge: Edge, spot: Spot) {
  require edge.from.x == edge.to.x
  claim crossing(edge, spot)
    == if edge.from.x * spot.scale > spot.x {
      north_of(edge.to, spot) - north_of(edge.from, spot)
    } else {
      0
    }
}

// ## A point that shows that an edge passes through a cell

proof fn point_inside_is_found(edge: Edge, step: Int, steps: Int, cell: Cell) {
  require edge.from != edge.to, 0 <= step <= steps, is_inside(edge, step, steps, cell)
  claim passes_through(edge, cell)

  spec dx = edge.to.x - edge.from.x
  spec dy = edge.to.y - edge.from.y
  spec x = edge.from.x * steps + dx * step
  spec y = edge.from.y * steps + dy * step
  prove edge.west() * steps <= x <= edge.east() * steps
  prove edge.south() * steps <= y <= edge.north() * steps

  // The point is on the edge's line, so each corner's side can be measured from the point. The
  // corners lie in all four directions from it, so they can't all be on one side.
  prove edge.side_of(cell.west, cell.south) * steps
    == dx * (cell.south * steps - y) - dy * (cell.west * steps - x)
}

// On one axis, an edge is between the cell's sides from `enter / length` of the way along it, until
// `leave / length`.
spec data Stretch { enter: Int, leave: Int, length: Int }

spec fn stretch(from: Int, to: Int, low: Int, high: Int) -> Stretch {
  if from == to { return Stretch { enter: 0, leave: 1, length: 1 } }
  if from < to {
    return Stretch { enter: low - from, leave: high - from, length: to - from }
  }

  Stretch { enter: from - high, leave: from - low, length: from - to }
}

proof fn stretch_is_between(from: Int, to: Int, low: Int, high: Int, step: Int, scale: Int) {
  spec part = stretch(from, to, low, high)
  spec steps = part.length * scale

  require scale > 0, max(from, to) > low, min(from, to) < high
  require part.enter * scale < step < part.leave * scale

  claim low * steps < from * steps + (to - from) * step < high * steps

  if from > to {
    prove (from - high) * scale * (from - to)
      < step * (from - to)
      < (from - low) * scale * (from - to)
  }
}

proof fn stretches_meet(edge: Edge, cell: Cell) {
  spec x = stretch(edge.from.x, edge.to.x, cell.west, cell.east)
  spec y = stretch(edge.from.y, edge.to.y, cell.south, cell.north)

  require cell.west < cell.east, cell.south < cell.north, passes_through(edge, cell)

  claim x.enter * y.length < y.leave * x.length and y.enter * x.length < x.leave * y.length

  prove not is_on_hand(1, edge, cell) and not is_on_hand(-1, edge, cell)
}

// The middle of what the two stretches share is inside the cell.
proof fn middle_is_inside(edge: Edge, cell: Cell) {
  require cell.west < cell.east, cell.south < cell.north, passes_through(edge, cell)
  claim any at: Fraction {
    0 <= at.step <= at.steps and is_inside(edge, at.step, at.steps, cell)
  }

  spec x = stretch(edge.from.x, edge.to.x, cell.west, cell.east)
  spec y = stretch(edge.from.y, edge.to.y, cell.south, cell.north)
  prove y.length > 0 and y.enter < y.leave and y.enter < y.length and 0 < y.leave
  stretches_meet(edge, cell)
  spec enter = max(0, max(x.enter * y.length, y.enter * x.length))
  spec leave = min(x.length * y.length, min(x.leave * y.length, y.leave * x.length))
  spec at = Fraction { step: enter + leave, steps: 2 * x.length * y.length }
  stretch_is_between(edge.from.x, edge.to.x, cell.west, cell.east, at.step, 2 * y.length)
  stretch_is_between(edge.from.y, edge.to.y, cell.south, cell.north, at.step, 2 * x.length)
}

// ## The edges and the cells that the code skips

proof fn far_edges_are_idle(edges: [Edge], first: Cell, cell: Cell) {
  require first.south == cell.south, first.north == cell.north, cell.south < cell.north

  spec near = edges.filter(edge => reaches_row(edge, first))
  claim near.sum(edge => turns_around_centre(edge, cell))
    == edges.sum(edge => turns_around_centre(edge, cell))
  claim covers(near, cell) == covers(edges, cell)

  if edges.size > 0 { far_edges_are_idle(edges[..edges.size - 1], first, cell) }
}

proof fn part_of_clear_cell_is_clear(strip: Outline, whole: Cell, inner: Cell) {
  require whole.west <= inner.west < inner.east <= whole.east
  require whole.south <= inner.south < inner.north <= whole.north
  require not covers(strip.edges, whole)
  claim not covers(strip.edges, inner)

  prove every edge in strip.edges { not passes_through(edge, inner) } by {
    edge_in_part_is_in_whole(edge, whole, inner)
  }

  // With no edge inside, the outline winds alike around both centres.
  winding_is_like_centre(strip.edges, centre_of(inner), whole)
  winding_is_like_centre(strip.edges, centre_of(inner), inner)
}

proof fn edge_in_part_is_in_whole(edge: Edge, whole: Cell, inner: Cell) {
  require whole.west <= inner.west < inner.east <= whole.east
  require whole.south <= inner.south < inner.north <= whole.north
  claim if passes_through(edge, inner) { passes_through(edge, whole) }
}
