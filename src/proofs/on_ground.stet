// Why a strip's margin makes up for rounding a strip's corners.
//
// A spot's *image* is where it lies in a turned frame, by `length_of` and with no rounding. A
// corner is at most 3/4 of the margin from its image, and so is each point of an edge. A spot in a
// cell has its image at most 1/8 of the margin outside. So if no rounded edge enters the margin,
// then no edge passed over the spot as it was rounded, and the outline winds around it as often as
// it did.
part of exclusion

spec fn image(spot: Spot, line: Tramline) -> Spot {
  Spot {
    x: 10 * fine * ahead(spot.x, spot.y, spot.scale, line),
    y: 10 * fine * left(spot.x, spot.y, spot.scale, line),
    scale: spot.scale * length_of(line),
  }
}

spec fn spot_at(point: Point, scale: Int) -> Spot {
  Spot { x: point.x * scale, y: point.y * scale, scale }
}

// The spots have one scale, and are at most 3/4 of the margin apart on each axis.
spec fn is_near(a: Spot, b: Spot, margin: Int) -> Bool {
  error = 3 * margin * a.scale
  a.scale == b.scale and -error <= 4 * (a.x - b.x) <= error and -error <= 4 * (a.y - b.y) <= error
}

// The spot is further inside the cell than this many eighths of a unit.
spec fn is_within(spot: Spot, cell: Cell, eighths: Int) -> Bool {
  depth = eighths * spot.scale
  spot.scale > 0
    and 8 * cell.west * spot.scale + depth < 8 * spot.x < 8 * cell.east * spot.scale - depth
    and 8 * cell.south * spot.scale + depth < 8 * spot.y < 8 * cell.north * spot.scale - depth
}

spec fn is_edge_view(seen: Edge, drawn: Edge, given: Tramline?) -> Bool {
  line = given else return seen == drawn
  tramline.is_turned(seen.from, drawn.from, line) and tramline.is_turned(seen.to, drawn.to, line)
}

// ## Cells and edges

proof fn upright_cell_is_framed(spot: Spot, grid: Grid, column: Position, row: Position) {
  require grid.place is :upright(_)
  claim lies_in(spot, grid, column, row, 0)
    == is_in_cell(spot, cell_at(grid.frame(), column, row, grid.margin(is_rounded: false)))
}

proof fn turned_cell_is_framed(
  spot: Spot,
  grid: Grid,
  line: Tramline,
  column: Position,
  row: Position,
) {
  spec cell = cell_at(grid.frame(), column, row, grid.margin(is_rounded: false))

  require grid.tramline() == line, spot.scale > 0

  claim if lies_in(spot, grid, column, row, 0) {
    is_within(image(spot, line), cell, 6 * doubt(line))
  }

  claim if is_within(image(spot, line), cell, -6 * doubt(line)) {
    lies_in(spot, grid, column, row, 2 * doubt(line))
  }

  spec x = 10 * ahead(spot.x, spot.y, spot.scale, line)
  spec y = 10 * left(spot.x, spot.y, spot.scale, line)
  turned_cell_has_sides(spot, grid, line, column, row, 0)
  turned_cell_has_sides(spot, grid, line, column, row, 2 * doubt(line))
  sides_are_framed(x, cell.west, cell.east, spot.scale, line)
  sides_are_framed(y, cell.south, cell.north, spot.scale, line)
}

proof fn turned_cell_has_sides(
  spot: Spot,
  grid: Grid,
  line: Tramline,
  column: Position,
  row: Position,
  extra: Int,
) {
  spec cell = cell_at(grid.frame(), column, row, grid.margin(is_rounded: false))
  spec x = 10 * ahead(spot.x, spot.y, spot.scale, line)
  spec y = 10 * left(spot.x, spot.y, spot.scale, line)
  spec inset = doubt(line) - extra

  require grid.tramline() == line, spot.scale > 0

  claim lies_in(spot, grid, column, row, extra)
    == (is_between(x, cell.west + inset, cell.east - inset, spot.scale, line)
      and is_between(y, cell.south + inset, cell.north - inset, spot.scale, line))
  claim -(1 << 52) <= cell.west < cell.east <= 1 << 52
    and -(1 << 52) <= cell.south < cell.north <= 1 << 52
}

proof fn sides_are_framed(n: Int, low: Int, high: Int, scale: Int, line: Tramline) {
  spec margin = doubt(line)
  spec unit = scale * length_of(line)
  spec depth = 6 * margin * unit

  require scale > 0, -(1 << 52) <= low < high <= 1 << 52

  claim unit > 0
  claim if is_between(n, low + margin, high - margin, scale, line) {
    8 * low * unit + depth < 8 * n * fine < 8 * high * unit - depth
  }

  claim if 8 * low * unit - depth < 8 * n * fine < 8 * high * unit + depth {
    is_between(n, low - margin, high + margin, scale, line)
  }

  tramline.compare(n, (low + margin) * scale, scale, line)
  tramline.compare(n, (high - margin) * scale, scale, line)
  tramline.compare(n, (low - margin) * scale, scale, line)
  tramline.compare(n, (high + margin) * scale, scale, line)
}

proof fn corner_is_near_image(seen: Point, drawn: Point, scale: Int, line: Tramline) {
  require tramline.is_turned(seen, drawn, line), scale >= 0
  claim is_near(
    image(spot_at(drawn, scale), line),
    spot_at(seen, scale * length_of(line)),
    doubt(line),
  )

  spec error = 3 * doubt(line) * length_of(line)
  tramline.corner_is_near(seen, drawn, line)
  error_scales(
    4 * (10 * ahead(drawn.x, drawn.y, 1, line) * fine - seen.x * length_of(line)),
    error,
    scale,
  )
  error_scales(
    4 * (10 * left(drawn.x, drawn.y, 1, line) * fine - seen.y * length_of(line)),
    error,
    scale,
  )
}

proof fn error_scales(n: Int, error: Int, scale: Int) {
  require -error <= n <= error, scale >= 0
  claim -error * scale <= n * scale <= error * scale
}

spec fn finer(at: Fraction, factor: Int) -> Fraction {
  Fraction { step: at.step * factor, steps: at.steps * factor }
}

proof fn edge_is_near_image(seen: Edge, drawn: Edge, at: Fraction, line: Tramline) {
  require is_edge_view(seen, drawn, line), 0 <= at.step <= at.steps
  claim is_near(
    image(spot_on(drawn, at), line),
    spot_on(seen, finer(at, length_of(line))),
    doubt(line),
  )

  corner_is_near_image(seen.from, drawn.from, at.steps - at.step, line)
  corner_is_near_image(seen.to, drawn.to, at.step, line)
}

proof fn drawn_slivers_are_found(
  seen: Edge,
  drawn: Edge,
  grid: Grid,
  column: Position,
  row: Position,
) {
  require is_edge_view(seen, drawn, grid.tramline()), seen.from != seen.to
  claim every at: Fraction {
    if 0 <= at.step <= at.steps and lies_in(spot_on(drawn, at), grid, column, row, 0) {
      passes_through(seen, cell_at(grid.frame(), column, row, grid.margin(is_rounded: false)))
    }
  } by {
    drawn_sliver_is_found(seen, drawn, at, grid, column, row)
  }
}

proof fn drawn_sliver_is_found(
  seen: Edge,
  drawn: Edge,
  at: Fraction,
  grid: Grid,
  column: Position,
  row: Position,
) {
  spec cell = cell_at(grid.frame(), column, row, grid.margin(is_rounded: false))

  require is_edge_view(seen, drawn, grid.tramline()), seen.from != seen.to
  require 0 <= at.step <= at.steps, lies_in(spot_on(drawn, at), grid, column, row, 0)

  claim passes_through(seen, cell)

  if grid.tramline() is some(line) {
    spec finely = finer(at, length_of(line))
    turned_cell_is_framed(spot_on(drawn, at), grid, line, column, row)
    edge_is_near_image(seen, drawn, at, line)
    point_inside_is_found(seen, finely.step, finely.steps, cell)
  } else {
    point_inside_is_found(seen, at.step, at.steps, cell)
  }
}

proof fn drawn_edge_is_near(seen: Edge, drawn: Edge, grid: Grid, column: Position, row: Position) {
  spec cell = cell_at(grid.frame(), column, row, grid.margin(is_rounded: false))
  spec extra = 2 * grid.margin(is_rounded: false)

  require is_edge_view(seen, drawn, grid.tramline()), passes_through(seen, cell)

  claim any at: Fraction {
    0 <= at.step <= at.steps and lies_in(spot_on(drawn, at), grid, column, row, extra)
  }

  middle_is_inside(seen, cell)
  prove every at: Fraction {
    if 0 <= at.step <= at.steps and is_inside(seen, at.step, at.steps, cell) {
      lies_in(spot_on(drawn, at), grid, column, row, extra)
    }
  } by {
    drawn_spot_is_near(seen, drawn, at, grid, column, row)
  }
}

proof fn drawn_spot_is_near(
  seen: Edge,
  drawn: Edge,
  at: Fraction,
  grid: Grid,
  column: Position,
  row: Position,
) {
  spec cell = cell_at(grid.frame(), column, row, grid.margin(is_rounded: false))

  require is_edge_view(seen, drawn, grid.tramline())
  require 0 <= at.step <= at.steps, is_inside(seen, at.step, at.steps, cell)

  claim lies_in(spot_on(drawn, at), grid, column, row, 2 * grid.margin(is_rounded: false))

  prove at.steps > 0
  if grid.tramline() is some(line) {
    finer_is_inside(seen, at, length_of(line), cell)
    edge_is_near_image(seen, drawn, at, line)
    turned_cell_is_framed(spot_on(drawn, at), grid, line, column, row)
  }
}

proof fn finer_is_inside(edge: Edge, at: Fraction, factor: Int, cell: Cell) {
  require is_in_cell(spot_on(edge, at), cell), factor > 0
  claim is_in_cell(spot_on(edge, finer(at, factor)), cell)

  spec spot = spot_on(edge, at)
  prove cell.west * at.steps * factor < spot.x * factor < cell.east * at.steps * factor
  prove cell.south * at.steps * factor < spot.y * factor < cell.north * at.steps * factor
}

// ## Winding

// The way from a spot to an end of an edge.
spec data Arrow { x: Int, y: Int }

spec fn arrow(from: Spot, to: Spot) -> Arrow { Arrow { x: to.x - from.x, y: to.y - from.y } }
spec fn cross(a: Arrow, b: Arrow) -> Int { a.x * b.y - b.x * a.y }

spec fn rises(a: Arrow) -> Int {
  if a.y > 0 { 1 } else { 0 }
}

// This is `crossing`, for ends that needn't be whole.
spec fn passing(a: Arrow, b: Arrow) -> Int {
  if a.y <= 0 < b.y and cross(a, b) > 0 { return 1 }
  if b.y <= 0 < a.y and cross(a, b) < 0 { return -1 }
  0
}

spec fn is_on_edge(a: Arrow, b: Arrow) -> Bool {
  cross(a, b) == 0 and min(a.x, b.x) <= 0 <= max(a.x, b.x) and min(a.y, b.y) <= 0 <= max(a.y, b.y)
}

proof fn drawn_winding_is_like_centre(
  seen: Outline,
  drawn: Outline,
  spot: Spot,
  grid: Grid,
  column: Position,
  row: Position,
) {
  spec cell = cell_at(grid.frame(), column, row, grid.margin(is_rounded: false))

  require tramline.is_view(seen.edges, drawn.edges, grid.tramline())
  require lies_in(spot, grid, column, row, 0)
  require every edge in seen.edges { not passes_through(edge, cell) }

  claim drawn.edges.sum(edge => crossing(edge, spot))
    == seen.edges.sum(edge => turns_around_centre(edge, cell))

  if grid.tramline() is some(line) {
    turned_cell_is_framed(spot, grid, line, column, row)
    turning_keeps_winding(seen.edges, drawn.edges, spot, line, cell)
    winding_is_like_centre(seen.edges, image(spot, line), cell)
  } else {
    // Nothing was turned, so the spot is its own image.
    upright_cell_is_framed(spot, grid, column, row)
    winding_is_like_centre(seen.edges, spot, cell)
  }
}

// As in proofs/exclusion, the two counts only differ by an amount at each end of an edge.
spec fn at_end(seen: Point, drawn: Point, spot: Spot, line: Tramline, cell: Cell) -> Int {
  opaque
  end = spot_at(drawn, spot.scale)
  swept(arrow(spot, end), Arrow { x: line.east(), y: line.north() })
    + nudged(seen, image(end, line), image(spot, line), cell)
}

proof fn turning_keeps_winding(
  seen: [Edge],
  drawn: [Edge],
  spot: Spot,
  line: Tramline,
  cell: Cell,
) {
  spec last = seen.size - 1

  require seen.size == drawn.size, seen.size > 0, geometry.is_chain(seen), geometry.is_chain(drawn)
  require spot.scale > 0, is_within(image(spot, line), cell, 6 * doubt(line))
  require every i in 0..seen.size {
    is_edge_view(seen[i], drawn[i], line)
      and seen[i].from != seen[i].to
      and not passes_through(seen[i], cell)
  }

  claim drawn.sum(edge => crossing(edge, spot))
    == seen.sum(edge => crossing(edge, image(spot, line)))
      + at_end(seen[last].to, drawn[last].to, spot, line, cell)
      - at_end(seen[0].from, drawn[0].from, spot, line, cell)

  turned_rays_differ_at_ends(seen[last], drawn[last], spot, line, cell)
  if last > 0 {
    turning_keeps_winding(seen[..last], drawn[..last], spot, line, cell)
  }
}

proof fn turned_rays_differ_at_ends(
  seen: Edge,
  drawn: Edge,
  spot: Spot,
  line: Tramline,
  cell: Cell,
) {
  require spot.scale > 0, is_within(image(spot, line), cell, 6 * doubt(line))
  require is_edge_view(seen, drawn, line), seen.from != seen.to, not passes_through(seen, cell)
  claim crossing(drawn, spot) - crossing(seen, image(spot, line))
    == at_end(seen.to, drawn.to, spot, line, cell) - at_end(seen.from, drawn.from, spot, line, cell)

  spec from = spot_at(drawn.from, spot.scale)
  spec to = spot_at(drawn.to, spot.scale)
  spec way = Arrow { x: line.east(), y: line.north() }
  corner_is_near_image(seen.from, drawn.from, spot.scale, line)
  corner_is_near_image(seen.to, drawn.to, spot.scale, line)
  rounded_rays_differ_at_ends(
    seen,
    image(from, line),
    image(to, line),
    image(spot, line),
    cell,
    doubt(line),
  )
  image_is_swung(spot, from, line)
  image_is_swung(spot, to, line)
  swung_rays_differ_at_ends(arrow(spot, from), arrow(spot, to), way)
  prove crossing(drawn, spot) == passing(arrow(spot, from), arrow(spot, to))
}

// ## Swinging the ray from east to the tramline's way

spec fn swung(a: Arrow, way: Arrow) -> Arrow {
  Arrow { x: 10 * fine * (a.x * way.x + a.y * way.y), y: 10 * fine * cross(way, a) }
}

proof fn image_is_swung(spot: Spot, end: Spot, line: Tramline) {
  require spot.scale == end.scale
  claim arrow(image(spot, line), image(end, line))
    == swung(arrow(spot, end), Arrow { x: line.east(), y: line.north() })
}

// 1 or -1 if the ray passes over this end as it swings.
spec fn swept(a: Arrow, way: Arrow) -> Int {
  if way.y > 0 {
    return if a.y > 0 and cross(way, a) <= 0 { 1 } else { 0 }
  }

  if way.y < 0 {
    return if a.y <= 0 and cross(way, a) > 0 { -1 } else { 0 }
  }

  if way.x < 0 and (a.y > 0 or (a.y == 0 and a.x < 0)) { 1 } else { 0 }
}

proof fn swung_rays_differ_at_ends(a: Arrow, b: Arrow, way: Arrow) {
  require way.x != 0 or way.y != 0, not is_on_edge(swung(a, way), swung(b, way))
  claim passing(a, b) - passing(swung(a, way), swung(b, way)) == swept(b, way) - swept(a, way)

  swinging_keeps_side(a, b, way)
  if way.y == 0 {
    // The ray stays as it is, or is turned right around.
    level_swing_keeps_signs(a, way)
    level_swing_keeps_signs(b, way)
  } else if cross(a, b) == 0 {
    ends_in_line_agree(a, b, way)
  } else {
    prove way.y * cross(a, b) == a.y * cross(way, b) - b.y * cross(way, a)
  }
}

proof fn signs_multiply(a: Int, b: Int) {
  claim (a * b > 0) == ((a > 0 and b > 0) or (a < 0 and b < 0))
  claim (a * b < 0) == ((a > 0 and b < 0) or (a < 0 and b > 0))
}

proof fn swinging_keeps_side(a: Arrow, b: Arrow, way: Arrow) {
  spec turned = cross(swung(a, way), swung(b, way))

  require way.x != 0 or way.y != 0

  claim (turned > 0) == (cross(a, b) > 0) and (turned < 0) == (cross(a, b) < 0)

  spec square = way.x * way.x + way.y * way.y
  prove turned == 100 * fine * fine * (square * cross(a, b))
}

proof fn level_swing_keeps_signs(a: Arrow, way: Arrow) {
  require way.y == 0
  claim swung(a, way).x.sign() == way.x.sign() * a.x.sign()
  claim swung(a, way).y.sign() == way.x.sign() * a.y.sign()
}

// If the edge points at the spot but doesn't reach it, both of its ends lie the same way.
proof fn ends_in_line_agree(a: Arrow, b: Arrow, way: Arrow) {
  spec c = swung(a, way)
  spec d = swung(b, way)

  require cross(a, b) == 0, cross(c, d) == 0, not is_on_edge(c, d), way.y != 0

  claim rises(a) == rises(b) and rises(c) == rises(d)

  prove a.y * d.x == b.y * c.x and a.y * d.y == b.y * c.y
  signs_multiply(a.y, d.x)
  signs_multiply(b.y, c.x)
  signs_multiply(a.y, d.y)
}

// ## Rounding the ends

// 1 or -1 if the corner is east of the cell, and was rounded from one side of the ray to the other.
spec fn nudged(seen: Point, exact: Spot, spot: Spot, cell: Cell) -> Int {
  if seen.x >= cell.east { rises(arrow(spot, exact)) - north_of(seen, spot) } else { 0 }
}

spec fn is_rounding(seen: Edge, from: Spot, to: Spot, spot: Spot, cell: Cell, margin: Int) -> Bool {
  is_near(from, spot_at(seen.from, spot.scale), margin)
    and is_near(to, spot_at(seen.to, spot.scale), margin)
    and is_within(spot, cell, 6 * margin)
    and 0 <= margin <= 1
    and seen.from != seen.to
    and not passes_through(seen, cell)
}

proof fn rounded_rays_differ_at_ends(
  seen: Edge,
  from: Spot,
  to: Spot,
  spot: Spot,
  cell: Cell,
  margin: Int,
) {
  spec a = arrow(spot, from)
  spec b = arrow(spot, to)

  require is_rounding(seen, from, to, spot, cell, margin)

  claim not is_on_edge(a, b)
  claim passing(a, b) - crossing(seen, spot)
    == nudged(seen.to, to, spot, cell) - nudged(seen.from, from, spot, cell)

  crosses_if_east(seen, spot, cell)
  rounded_end_shows_side(seen, seen.from, from, spot, cell, margin)
  rounded_end_shows_side(seen, seen.to, to, spot, cell, margin)
  if a.y <= 0 <= b.y and a.y < b.y {
    ray_meets_if_east(seen, from, to, -a.y, b.y, spot, cell, margin)
  } else if b.y <= 0 <= a.y and b.y < a.y {
    ray_meets_if_east(seen, from, to, a.y, -b.y, spot, cell, margin)
  } else if a.y == 0 and b.y == 0 {
    ray_meets_if_east(seen, from, to, 0, 1, spot, cell, margin)
    ray_meets_if_east(seen, from, to, 1, 0, spot, cell, margin)
  }
}

proof fn rounded_end_shows_side(
  seen: Edge,
  end: Point,
  exact: Spot,
  spot: Spot,
  cell: Cell,
  margin: Int,
) {
  require is_near(exact, spot_at(end, spot.scale), margin), is_within(spot, cell, 6 * margin)
  require cell.west < cell.east, seen.from != seen.to, not passes_through(seen, cell)
  require end == seen.from or end == seen.to
  claim if rises(arrow(spot, exact)) != north_of(end, spot) {
    is_east_of(seen, cell) == (end.x >= cell.east)
  }

  end_shows_side(seen, end, cell)
}

// Where the exact edge is level with the spot, `done` steps from one end and `rest` from the other,
// it's on the same side as the rounded one.
proof fn ray_meets_if_east(
  seen: Edge,
  from: Spot,
  to: Spot,
  done: Int,
  rest: Int,
  spot: Spot,
  cell: Cell,
  margin: Int,
) {
  spec a = arrow(spot, from)
  spec b = arrow(spot, to)
  spec x = a.x * rest + b.x * done

  require is_rounding(seen, from, to, spot, cell, margin)
  require done >= 0, rest >= 0, done + rest > 0, a.y * rest + b.y * done == 0

  claim if is_east_of(seen, cell) { x > 0 } else { x < 0 }

  spec (s, error) = (spot.scale, 3 * margin * spot.scale)
  blend_is_near(
    seen.from.x, seen.to.x, from.x, to.x, spot.x, done, rest, s, error, cell.west, cell.east,
  )
  blend_is_near(
    seen.from.y, seen.to.y, from.y, to.y, spot.y, done, rest, s, error, cell.south, cell.north,
  )
  point_shows_side(seen, Fraction { step: done, steps: done + rest }, cell)
}

// On one axis, a point of the rounded edge that's beyond the cell has its exact one beyond the
// spot.
proof fn blend_is_near(
  seen_from: Int,
  seen_to: Int,
  from: Int,
  to: Int,
  spot: Int,
  done: Int,
  rest: Int,
  scale: Int,
  error: Int,
  low: Int,
  high: Int,
) {
  spec steps = done + rest
  spec seen = seen_from * steps + (seen_to - seen_from) * done
  spec exact = (from - spot) * rest + (to - spot) * done

  require done >= 0, rest >= 0, steps > 0, scale > 0
  require -error <= 4 * (from - seen_from * scale) <= error,
    -error <= 4 * (to - seen_to * scale) <= error
  require 4 * low * scale + error < 4 * spot < 4 * high * scale - error

  claim if seen >= high * steps { exact > 0 }
  claim if seen <= low * steps { exact < 0 }

  // Each end's error counts by its share.
  error_scales(4 * (from - seen_from * scale), error, rest)
  error_scales(4 * (to - seen_to * scale), error, done)
  prove (4 * low * scale + error) * steps < 4 * spot * steps < (4 * high * scale - error) * steps
}

proof fn point_shows_side(edge: Edge, at: Fraction, cell: Cell) {
  spec point = spot_on(edge, at)

  require cell.west < cell.east, edge.from != edge.to, not passes_through(edge, cell)
  require 0 <= at.step <= at.steps,
    at.steps > 0,
    cell.south * at.steps < point.y < cell.north * at.steps

  claim if is_east_of(edge, cell) {
    point.x >= cell.east * at.steps
  } else {
    point.x <= cell.west * at.steps
  }

  spec dx = edge.to.x - edge.from.x
  spec dy = edge.to.y - edge.from.y
  prove reaches_row(edge, cell)
  if edge.west() < cell.east and edge.east() > cell.west {
    spec west = cell.west * at.steps - point.x
    spec east = cell.east * at.steps - point.x
    spec south = cell.south * at.steps - point.y
    spec north = cell.north * at.steps - point.y

    // The point is on the edge's line, so each corner's side can be measured from the point.
    prove side(edge, cell.west, cell.south) * at.steps == dx * south - dy * west
    prove side(edge, cell.east, cell.south) * at.steps == dx * south - dy * east
    prove side(edge, cell.west, cell.north) * at.steps == dx * north - dy * west
    prove side(edge, cell.east, cell.north) * at.steps == dx * north - dy * east
    prove if is_on_hand(1, edge, cell) { dy * west <= 0 and dy * east <= 0 }
    prove if is_on_hand(-1, edge, cell) { dy * west >= 0 and dy * east >= 0 }
  }
}
