// Why a strip's margin makes up for rounding a strip's corners.
//
// A spot's *image* is where it lies in the frame, by `length_of` and with no rounding. A written
// corner is at most 3/4 of the margin from its image, and so is each point of an edge. A spot in a
// cell has its image at most 1/8 of the margin outside. So if no rounded edge enters the margin,
// then no edge passed over the spot as it was rounded, and the outline winds around it as often as
// it did.
part of exclusion

spec fn image(spot: Spot, line: Tramline) -> Spot {
  Spot {
    x: 10 * length_scale * ahead(spot.x, spot.y, spot.scale, line),
    y: 10 * length_scale * left(spot.x, spot.y, spot.scale, line),
    scale: spot.scale * length_of(line),
  }
}

// With no tramline, a spot is its own image.
spec fn framed(spot: Spot, given: Tramline?) -> Spot {
  if given is some(line) { image(spot, line) } else { spot }
}

spec fn spot_on(edge: Edge, at: Fraction) -> Spot {
  Spot {
    x: edge.from.x * at.steps + (edge.to.x - edge.from.x) * at.step,
    y: edge.from.y * at.steps + (edge.to.y - edge.from.y) * at.step,
    scale: at.steps,
  }
}

spec fn spot_at(point: Point, scale: Int) -> Spot {
  Spot { x: point.x * scale, y: point.y * scale, scale }
}

// The spots have one scale, and are at most 3/4 of the margin apart on each axis.
spec fn is_near(a: Spot, b: Spot, margin: Int) -> Bool {
  error = 3 * margin * a.scale
  a.scale == b.scale and -error <= 4 * (a.x - b.x) <= error and -error <= 4 * (a.y - b.y) <= error
}

// The spot is further inside the cell than this many eighths of a unit.
spec fn is_within(spot: Spot, cell: Cell, eighths: Int) -> Bool {
  depth = eighths * spot.scale
  spot.scale > 0
    and 8 * cell.west * spot.scale + depth < 8 * spot.x < 8 * cell.east * spot.scale - depth
    and 8 * cell.south * spot.scale + depth < 8 * spot.y < 8 * cell.north * spot.scale - depth
}

spec fn is_corner_trace(seen: Point, drawn: Spot, line: Tramline?, margin: Int) -> Bool {
  exact = framed(drawn, line)
  exact.scale > 0 and is_near(exact, spot_at(seen, exact.scale), margin)
}

spec fn is_trace(seen: Edge, drawn: Stroke, line: Tramline?, margin: Int) -> Bool {
  drawn.from.scale > 0
    and drawn.from.scale == drawn.to.scale
    and is_corner_trace(seen.from, drawn.from, line, margin)
    and is_corner_trace(seen.to, drawn.to, line, margin)
}

// ## Cells and edges

proof fn cell_is_framed(
  spot: Spot,
  is_rounded: Bool,
  grid: Grid,
  column: ColumnOrRow,
  row: ColumnOrRow,
) {
  spec margin = grid.margin(is_rounded)
  spec cell = cell_at(grid.frame(), column, row, margin)
  spec exact = framed(spot, grid.tramline())

  require spot.scale > 0

  claim if lies_in(spot, grid, column, row, 0) { is_within(exact, cell, 6 * margin) }
  claim if is_within(exact, cell, -6 * margin) {
    lies_in(spot, grid, column, row, allowance(grid, is_rounded))
  }

  if grid.tramline() is some(line) {
    turned_cell_is_framed(spot, is_rounded, grid, line, column, row)
  }
}

proof fn turned_cell_is_framed(
  spot: Spot,
  is_rounded: Bool,
  grid: Grid,
  line: Tramline,
  column: ColumnOrRow,
  row: ColumnOrRow,
) {
  spec margin = grid.margin(is_rounded)
  spec cell = cell_at(grid.frame(), column, row, margin)
  spec extra = allowance(grid, is_rounded)

  require grid.tramline() == line, spot.scale > 0

  claim if lies_in(spot, grid, column, row, 0) { is_within(image(spot, line), cell, 6 * margin) }
  claim if is_within(image(spot, line), cell, -6 * margin) {
    lies_in(spot, grid, column, row, extra)
  }

  spec x = 10 * ahead(spot.x, spot.y, spot.scale, line)
  spec y = 10 * left(spot.x, spot.y, spot.scale, line)
  turned_cell_has_sides(spot, grid, line, column, row, margin, 0)
  turned_cell_has_sides(spot, grid, line, column, row, margin, extra)
  sides_are_framed(x, cell.west, cell.east, spot.scale, line, margin, extra)
  sides_are_framed(y, cell.south, cell.north, spot.scale, line, margin, extra)
}

proof fn turned_cell_has_sides(
  spot: Spot,
  grid: Grid,
  line: Tramline,
  column: ColumnOrRow,
  row: ColumnOrRow,
  margin: Margin,
  extra: Int,
) {
  spec cell = cell_at(grid.frame(), column, row, margin)
  spec x = 10 * ahead(spot.x, spot.y, spot.scale, line)
  spec y = 10 * left(spot.x, spot.y, spot.scale, line)
  spec inset = margin - extra

  require grid.tramline() == line, spot.scale > 0

  claim lies_in(spot, grid, column, row, extra)
    == (is_between(x, cell.west + inset, cell.east - inset, spot.scale, line)
      and is_between(y, cell.south + inset, cell.north - inset, spot.scale, line))
  claim -(1 << 52) <= cell.west < cell.east <= 1 << 52
    and -(1 << 52) <= cell.south < cell.north <= 1 << 52
}

proof fn sides_are_framed(
  n: Int,
  low: Int,
  high: Int,
  scale: Int,
  line: Tramline,
  margin: Int,
  extra: Int,
) {
  spec unit = scale * length_of(line)
  spec depth = 6 * margin * unit
  spec inset = margin - extra

  require scale > 0, -(1 << 52) <= low < high <= 1 << 52
  require (margin == doubt(line) and extra == 2 * margin)
    or (margin == doubt(line) + 10 and extra == 20)

  claim unit > 0
  claim if is_between(n, low + margin, high - margin, scale, line) {
    8 * low * unit + depth < 8 * n * length_scale < 8 * high * unit - depth
  }

  claim if 8 * low * unit - depth < 8 * n * length_scale < 8 * high * unit + depth {
    is_between(n, low + inset, high - inset, scale, line)
  }

  tramline.compare(n, (low + margin) * scale, scale, line)
  tramline.compare(n, (high - margin) * scale, scale, line)
  tramline.compare(n, (low + inset) * scale, scale, line)
  tramline.compare(n, (high - inset) * scale, scale, line)
}

proof fn corner_is_traced(seen: Point, nearest: Point, drawn: Spot, is_rounded: Bool, grid: Grid) {
  require is_corner_view(seen, nearest, grid.tramline())
  require drawn.scale > 0, is_close(nearest, drawn, is_rounded)
  claim is_corner_trace(seen, drawn, grid.tramline(), grid.margin(is_rounded))

  if grid.tramline() is some(line) {
    corner_is_near_image(seen, nearest, drawn.scale, line)
    if is_rounded { rounding_moves_image(nearest, drawn, line) }
  }
}

// Half a centimetre east and north is at most 7.5 mm along the rows, or across them.
proof fn rounding_moves_image(nearest: Point, drawn: Spot, line: Tramline) {
  require drawn.scale > 0, is_close(nearest, drawn, true)
  claim is_near(image(drawn, line), image(spot_at(nearest, drawn.scale), line), 10)

  spec x = drawn.x - nearest.x * drawn.scale
  spec y = drawn.y - nearest.y * drawn.scale
  spec (east, north) = (Int(line.east()), Int(line.north()))
  sides_outrun_length(line)
  halves_add_up(x, y, east, north, drawn.scale, length_of(line))
  halves_add_up(y, -x, east, north, drawn.scale, length_of(line))
}

proof fn sides_outrun_length(line: Tramline) {
  claim 2 * length_scale * (line.east().abs() + line.north().abs()) <= 3 * length_of(line)

  spec both = line.east().abs() + line.north().abs()
  spec length = length_of(line)
  prove both * both <= 2 * square_of(line)
  prove 8 * (length + 1) * (length + 1) <= 9 * length * length
  prove (2 * length_scale * both) * (2 * length_scale * both) <= (3 * length) * (3 * length)
}

proof fn halves_add_up(x: Int, y: Int, east: Int, north: Int, scale: Int, length: Int) {
  require -scale <= 2 * x <= scale, -scale <= 2 * y <= scale
  require 2 * length_scale * (east.abs() + north.abs()) <= 3 * length
  claim -3 * scale * length <= 4 * length_scale * (x * east + y * north) <= 3 * scale * length

  // Each half counts by how far the line goes that way.
  error_scales(2 * x, scale, east.abs())
  error_scales(2 * y, scale, north.abs())
}

proof fn corner_is_near_image(seen: Point, drawn: Point, scale: Int, line: Tramline) {
  require tramline.is_turned(seen, drawn, line), scale >= 0
  claim is_near(
    image(spot_at(drawn, scale), line),
    spot_at(seen, scale * length_of(line)),
    doubt(line),
  )

  spec error = 3 * doubt(line) * length_of(line)
  tramline.corner_is_near(seen, drawn, line)
  error_scales(
    4 * (10 * ahead(drawn.x, drawn.y, 1, line) * length_scale - seen.x * length_of(line)),
    error,
    scale,
  )
  error_scales(
    4 * (10 * left(drawn.x, drawn.y, 1, line) * length_scale - seen.y * length_of(line)),
    error,
    scale,
  )
}

proof fn error_scales(n: Int, error: Int, scale: Int) {
  require -error <= n <= error, scale >= 0
  claim -error * scale <= n * scale <= error * scale
}

spec fn finer(at: Fraction, factor: Int) -> Fraction {
  Fraction { step: at.step * factor, steps: at.steps * factor }
}

proof fn edge_is_near_image(seen: Edge, drawn: Stroke, at: Fraction, line: Tramline?, margin: Int) {
  spec from = framed(drawn.from, line)

  require is_trace(seen, drawn, line, margin), 0 <= at.step <= at.steps

  claim is_near(framed(spot_along(drawn, at), line), spot_on(seen, finer(at, from.scale)), margin)

  framing_keeps_strokes(drawn, at, line)
  edge_is_near_stroke(seen, Stroke { from, to: framed(drawn.to, line) }, at, margin)
}

proof fn framing_keeps_strokes(drawn: Stroke, at: Fraction, line: Tramline?) {
  spec exact = Stroke { from: framed(drawn.from, line), to: framed(drawn.to, line) }

  require drawn.from.scale == drawn.to.scale

  claim exact.from.scale == exact.to.scale
  claim framed(spot_along(drawn, at), line) == spot_along(exact, at)
}

proof fn edge_is_near_stroke(seen: Edge, exact: Stroke, at: Fraction, margin: Int) {
  spec scale = exact.from.scale

  require is_near(exact.from, spot_at(seen.from, scale), margin), 0 <= at.step <= at.steps
  require is_near(exact.to, spot_at(seen.to, scale), margin)

  claim is_near(spot_along(exact, at), spot_on(seen, finer(at, scale)), margin)

  spec error = 3 * margin * scale

  // On each axis, each end's error counts by its share.
  error_scales(4 * (exact.from.x - seen.from.x * scale), error, at.steps - at.step)
  error_scales(4 * (exact.from.y - seen.from.y * scale), error, at.steps - at.step)
  error_scales(4 * (exact.to.x - seen.to.x * scale), error, at.step)
  error_scales(4 * (exact.to.y - seen.to.y * scale), error, at.step)
}

proof fn drawn_slivers_are_found(
  seen: Edge,
  drawn: Stroke,
  is_rounded: Bool,
  grid: Grid,
  column: ColumnOrRow,
  row: ColumnOrRow,
) {
  spec margin = grid.margin(is_rounded)

  require is_trace(seen, drawn, grid.tramline(), margin)
  require stays_out(seen, cell_at(grid.frame(), column, row, margin))

  claim not enters(drawn, grid, column, row, 0)

  prove every at: Fraction {
    if 0 <= at.step <= at.steps { not lies_in(spot_along(drawn, at), grid, column, row, 0) }
  } by {
    drawn_sliver_is_found(seen, drawn, at, is_rounded, grid, column, row)
  }
}

proof fn drawn_sliver_is_found(
  seen: Edge,
  drawn: Stroke,
  at: Fraction,
  is_rounded: Bool,
  grid: Grid,
  column: ColumnOrRow,
  row: ColumnOrRow,
) {
  spec margin = grid.margin(is_rounded)
  spec cell = cell_at(grid.frame(), column, row, margin)

  require is_trace(seen, drawn, grid.tramline(), margin), 0 <= at.step <= at.steps

  claim if lies_in(spot_along(drawn, at), grid, column, row, 0) { not stays_out(seen, cell) }

  if not lies_in(spot_along(drawn, at), grid, column, row, 0) { return }
  spec finely = finer(at, framed(drawn.from, grid.tramline()).scale)
  cell_is_framed(spot_along(drawn, at), is_rounded, grid, column, row)
  edge_is_near_image(seen, drawn, at, grid.tramline(), margin)
  near_spot_is_in_cell(
    framed(spot_along(drawn, at), grid.tramline()),
    spot_on(seen, finely),
    cell,
    margin,
  )
  point_inside_is_noticed(seen, finely, cell)
}

proof fn point_inside_is_noticed(edge: Edge, at: Fraction, cell: Cell) {
  require 0 <= at.step <= at.steps, is_in_cell(spot_on(edge, at), cell)
  claim not stays_out(edge, cell)

  if edge.from != edge.to { point_inside_is_found(edge, at.step, at.steps, cell) }
}

proof fn near_spot_is_in_cell(exact: Spot, seen: Spot, cell: Cell, margin: Int) {
  require is_near(exact, seen, margin)
  claim if is_within(exact, cell, 6 * margin) { is_in_cell(seen, cell) }
  claim if is_in_cell(seen, cell) { is_within(exact, cell, -6 * margin) }
}

proof fn drawn_edge_is_near(
  seen: Edge,
  drawn: Stroke,
  is_rounded: Bool,
  grid: Grid,
  column: ColumnOrRow,
  row: ColumnOrRow,
) {
  spec cell = cell_at(grid.frame(), column, row, grid.margin(is_rounded))
  spec extra = allowance(grid, is_rounded)

  require is_trace(seen, drawn, grid.tramline(), grid.margin(is_rounded)),
    passes_through(seen, cell)

  claim enters(drawn, grid, column, row, extra)

  middle_is_inside(seen, cell)
  prove every at: Fraction {
    if 0 <= at.step <= at.steps and is_inside(seen, at.step, at.steps, cell) {
      lies_in(spot_along(drawn, at), grid, column, row, extra)
    }
  } by {
    drawn_spot_is_near(seen, drawn, at, is_rounded, grid, column, row)
  }
}

proof fn drawn_spot_is_near(
  seen: Edge,
  drawn: Stroke,
  at: Fraction,
  is_rounded: Bool,
  grid: Grid,
  column: ColumnOrRow,
  row: ColumnOrRow,
) {
  spec margin = grid.margin(is_rounded)
  spec cell = cell_at(grid.frame(), column, row, margin)

  require is_trace(seen, drawn, grid.tramline(), margin)
  require 0 <= at.step <= at.steps, is_inside(seen, at.step, at.steps, cell)

  claim lies_in(spot_along(drawn, at), grid, column, row, allowance(grid, is_rounded))

  spec factor = framed(drawn.from, grid.tramline()).scale

  // The seen point is in the cell, so the drawn one's image is near it, and so is the drawn one.
  finer_is_inside(seen, at, factor, cell)
  edge_is_near_image(seen, drawn, at, grid.tramline(), margin)
  near_spot_is_in_cell(
    framed(spot_along(drawn, at), grid.tramline()),
    spot_on(seen, finer(at, factor)),
    cell,
    margin,
  )
  cell_is_framed(spot_along(drawn, at), is_rounded, grid, column, row)
}

proof fn finer_is_inside(edge: Edge, at: Fraction, factor: Int, cell: Cell) {
  require is_in_cell(spot_on(edge, at), cell), factor > 0
  claim is_in_cell(spot_on(edge, finer(at, factor)), cell)

  spec spot = spot_on(edge, at)
  prove cell.west * at.steps * factor < spot.x * factor < cell.east * at.steps * factor
  prove cell.south * at.steps * factor < spot.y * factor < cell.north * at.steps * factor
}

// ## Winding

spec fn rises(a: Arrow) -> Int {
  if a.y > 0 { 1 } else { 0 }
}

spec fn is_on_edge(a: Arrow, b: Arrow) -> Bool {
  cross(a, b) == 0 and min(a.x, b.x) <= 0 <= max(a.x, b.x) and min(a.y, b.y) <= 0 <= max(a.y, b.y)
}

proof fn drawn_winding_is_like_centre(
  seen: Strip,
  drawn: Drawing,
  spot: Spot,
  grid: Grid,
  column: ColumnOrRow,
  row: ColumnOrRow,
) {
  spec cell = cell_at(grid.frame(), column, row, seen.margin)
  spec edges = seen.outline.edges

  require is_seen_as(seen, drawn, grid), spot.scale == drawn.scale
  require lies_in(spot, grid, column, row, 0)
  require every edge in edges { not passes_through(edge, cell) }

  claim strokes_of(drawn.corners).sum(stroke => stroke_crossing(stroke, spot))
    == edges.sum(edge => turns_around_centre(edge, cell))

  spec exact = framed(spot, grid.tramline())
  cell_is_framed(spot, drawn.is_rounded, grid, column, row)
  strip_is_traced(seen, drawn, grid)
  trace_stays_out(seen, drawn, cell)
  framing_keeps_winding(
    traced(seen, drawn),
    strokes_of(drawn.corners),
    spot,
    grid.tramline(),
    cell,
    seen.margin,
  )
  ring_can_be_padded(edges, drawn.nearest, grid.tramline())
  padding_keeps_winding(edges, sides_of(drawn.nearest), edges[0].from, exact)
  winding_is_like_centre(edges, exact, cell)
}

// As in proofs/exclusion, the two counts only differ by an amount at each end of an edge.
spec fn at_end(seen: Point, drawn: Spot, spot: Spot, given: Tramline?, cell: Cell) -> Int {
  opaque
  line = given else return nudged(seen, drawn, spot, cell)
  swept(arrow(spot, drawn), Arrow { x: line.east(), y: line.north() })
    + nudged(seen, image(drawn, line), image(spot, line), cell)
}

proof fn framing_keeps_winding(
  seen: [Edge],
  drawn: [Stroke],
  spot: Spot,
  line: Tramline?,
  cell: Cell,
  margin: Margin,
) {
  spec last = seen.size - 1

  require seen.size == drawn.size, seen.size > 0, geometry.is_chain(seen)
  require every i in 1..drawn.size { drawn[i - 1].to == drawn[i].from }
  require is_within(framed(spot, line), cell, 6 * margin)
  require every i in 0..seen.size {
    is_trace(seen[i], drawn[i], line, margin)
      and drawn[i].from.scale == spot.scale
      and stays_out(seen[i], cell)
  }

  claim drawn.sum(stroke => stroke_crossing(stroke, spot))
    == seen.sum(edge => crossing(edge, framed(spot, line)))
      + at_end(seen[last].to, drawn[last].to, spot, line, cell)
      - at_end(seen[0].from, drawn[0].from, spot, line, cell)

  framed_rays_differ_at_ends(seen[last], drawn[last], spot, line, cell, margin)
  if last > 0 {
    framing_keeps_winding(seen[..last], drawn[..last], spot, line, cell, margin)
  }
}

proof fn framed_rays_differ_at_ends(
  seen: Edge,
  drawn: Stroke,
  spot: Spot,
  given: Tramline?,
  cell: Cell,
  margin: Margin,
) {
  require drawn.from.scale == spot.scale, is_within(framed(spot, given), cell, 6 * margin)
  require is_trace(seen, drawn, given, margin), stays_out(seen, cell)
  claim stroke_crossing(drawn, spot) - crossing(seen, framed(spot, given))
    == at_end(seen.to, drawn.to, spot, given, cell)
      - at_end(seen.from, drawn.from, spot, given, cell)

  rounded_rays_differ_at_ends(
    seen,
    framed(drawn.from, given),
    framed(drawn.to, given),
    framed(spot, given),
    cell,
    margin,
  )

  if given is some(line) {
    spec way = Arrow { x: line.east(), y: line.north() }
    image_is_swung(spot, drawn.from, line)
    image_is_swung(spot, drawn.to, line)
    swung_rays_differ_at_ends(arrow(spot, drawn.from), arrow(spot, drawn.to), way)
  }
}

// ## Swinging the ray from east to the tramline's way

spec fn swung(a: Arrow, way: Arrow) -> Arrow {
  Arrow { x: 10 * length_scale * (a.x * way.x + a.y * way.y), y: 10 * length_scale * cross(way, a) }
}

proof fn image_is_swung(spot: Spot, end: Spot, line: Tramline) {
  require spot.scale == end.scale
  claim arrow(image(spot, line), image(end, line))
    == swung(arrow(spot, end), Arrow { x: line.east(), y: line.north() })
}

// 1 or -1 if the ray passes over this end as it swings.
spec fn swept(a: Arrow, way: Arrow) -> Int {
  if way.y > 0 {
    return if a.y > 0 and cross(way, a) <= 0 { 1 } else { 0 }
  }

  if way.y < 0 {
    return if a.y <= 0 and cross(way, a) > 0 { -1 } else { 0 }
  }

  if way.x < 0 and (a.y > 0 or (a.y == 0 and a.x < 0)) { 1 } else { 0 }
}

proof fn swung_rays_differ_at_ends(a: Arrow, b: Arrow, way: Arrow) {
  require way.x != 0 or way.y != 0, not is_on_edge(swung(a, way), swung(b, way))
  claim passing(a, b) - passing(swung(a, way), swung(b, way)) == swept(b, way) - swept(a, way)

  swinging_keeps_side(a, b, way)
  if way.y == 0 {
    // The ray stays as it is, or is turned right around.
    level_swing_keeps_signs(a, way)
    level_swing_keeps_signs(b, way)
  } else if cross(a, b) == 0 {
    ends_in_line_agree(a, b, way)
  } else {
    prove way.y * cross(a, b) == a.y * cross(way, b) - b.y * cross(way, a)
  }
}

proof fn signs_multiply(a: Int, b: Int) {
  claim (a * b > 0) == ((a > 0 and b > 0) or (a < 0 and b < 0))
  claim (a * b < 0) == ((a > 0 and b < 0) or (a < 0 and b > 0))
}

proof fn swinging_keeps_side(a: Arrow, b: Arrow, way: Arrow) {
  spec turned = cross(swung(a, way), swung(b, way))

  require way.x != 0 or way.y != 0

  claim (turned > 0) == (cross(a, b) > 0) and (turned < 0) == (cross(a, b) < 0)

  spec square = way.x * way.x + way.y * way.y
  prove turned == 100 * length_scale * length_scale * (square * cross(a, b))
}

proof fn level_swing_keeps_signs(a: Arrow, way: Arrow) {
  require way.y == 0
  claim swung(a, way).x.sign() == way.x.sign() * a.x.sign()
  claim swung(a, way).y.sign() == way.x.sign() * a.y.sign()
}

// If the edge points at the spot but doesn't reach it, both of its ends lie the same way.
proof fn ends_in_line_agree(a: Arrow, b: Arrow, way: Arrow) {
  spec c = swung(a, way)
  spec d = swung(b, way)

  require cross(a, b) == 0, cross(c, d) == 0, not is_on_edge(c, d), way.y != 0

  claim rises(a) == rises(b) and rises(c) == rises(d)

  prove a.y * d.x == b.y * c.x and a.y * d.y == b.y * c.y
  signs_multiply(a.y, d.x)
  signs_multiply(b.y, c.x)
  signs_multiply(a.y, d.y)
}

// ## Rounding the ends

// 1 or -1 if the corner is east of the cell, and was rounded from one side of the ray to the other.
spec fn nudged(seen: Point, exact: Spot, spot: Spot, cell: Cell) -> Int {
  if seen.x >= cell.east { rises(arrow(spot, exact)) - north_of(seen, spot) } else { 0 }
}

spec fn is_rounding(seen: Edge, from: Spot, to: Spot, spot: Spot, cell: Cell, margin: Int) -> Bool {
  is_near(from, spot_at(seen.from, spot.scale), margin)
    and is_near(to, spot_at(seen.to, spot.scale), margin)
    and is_within(spot, cell, 6 * margin)
    and 0 <= margin
    and stays_out(seen, cell)
}

proof fn rounded_rays_differ_at_ends(
  seen: Edge,
  from: Spot,
  to: Spot,
  spot: Spot,
  cell: Cell,
  margin: Int,
) {
  spec a = arrow(spot, from)
  spec b = arrow(spot, to)

  require is_rounding(seen, from, to, spot, cell, margin)

  claim not is_on_edge(a, b)
  claim passing(a, b) - crossing(seen, spot)
    == nudged(seen.to, to, spot, cell) - nudged(seen.from, from, spot, cell)

  crosses_if_east(seen, spot, cell)
  rounded_end_shows_side(seen, seen.from, from, spot, cell, margin)
  rounded_end_shows_side(seen, seen.to, to, spot, cell, margin)
  if a.y <= 0 <= b.y and a.y < b.y {
    ray_meets_if_east(seen, from, to, -a.y, b.y, spot, cell, margin)
  } else if b.y <= 0 <= a.y and b.y < a.y {
    ray_meets_if_east(seen, from, to, a.y, -b.y, spot, cell, margin)
  } else if a.y == 0 and b.y == 0 {
    ray_meets_if_east(seen, from, to, 0, 1, spot, cell, margin)
    ray_meets_if_east(seen, from, to, 1, 0, spot, cell, margin)
  }
}

proof fn rounded_end_shows_side(
  seen: Edge,
  end: Point,
  exact: Spot,
  spot: Spot,
  cell: Cell,
  margin: Int,
) {
  require is_near(exact, spot_at(end, spot.scale), margin), is_within(spot, cell, 6 * margin)
  require cell.west < cell.east, stays_out(seen, cell)
  require end == seen.from or end == seen.to
  claim if rises(arrow(spot, exact)) != north_of(end, spot) {
    is_east_of(seen, cell) == (end.x >= cell.east)
  }

  end_shows_side(seen, end, cell)
}

// Where the exact edge is level with the spot, `done` steps from one end and `rest` from the other,
// it's on the same side as the rounded one.
proof fn ray_meets_if_east(
  seen: Edge,
  from: Spot,
  to: Spot,
  done: Int,
  rest: Int,
  spot: Spot,
  cell: Cell,
  margin: Int,
) {
  spec a = arrow(spot, from)
  spec b = arrow(spot, to)
  spec x = a.x * rest + b.x * done

  require is_rounding(seen, from, to, spot, cell, margin)
  require done >= 0, rest >= 0, done + rest > 0, a.y * rest + b.y * done == 0

  claim if is_east_of(seen, cell) { x > 0 } else { x < 0 }

  spec (s, error) = (spot.scale, 3 * margin * spot.scale)
  blend_is_near(
    seen.from.x, seen.to.x, from.x, to.x, spot.x, done, rest, s, error, cell.west, cell.east,
  )
  blend_is_near(
    seen.from.y, seen.to.y, from.y, to.y, spot.y, done, rest, s, error, cell.south, cell.north,
  )
  point_shows_side(seen, Fraction { step: done, steps: done + rest }, cell)
}

// On one axis, a point of the rounded edge that's beyond the cell has its exact one beyond the
// spot.
proof fn blend_is_near(
  seen_from: Int,
  seen_to: Int,
  from: Int,
  to: Int,
  spot: Int,
  done: Int,
  rest: Int,
  scale: Int,
  error: Int,
  low: Int,
  high: Int,
) {
  spec steps = done + rest
  spec seen = seen_from * steps + (seen_to - seen_from) * done
  spec exact = (from - spot) * rest + (to - spot) * done

  require done >= 0, rest >= 0, steps > 0, scale > 0
  require -error <= 4 * (from - seen_from * scale) <= error,
    -error <= 4 * (to - seen_to * scale) <= error
  require 4 * low * scale + error < 4 * spot < 4 * high * scale - error

  claim if seen >= high * steps { exact > 0 }
  claim if seen <= low * steps { exact < 0 }

  // Each end's error counts by its share.
  error_scales(4 * (from - seen_from * scale), error, rest)
  error_scales(4 * (to - seen_to * scale), error, done)
  prove (4 * low * scale + error) * steps < 4 * spot * steps < (4 * high * scale - error) * steps
}

proof fn point_shows_side(edge: Edge, at: Fraction, cell: Cell) {
  spec point = spot_on(edge, at)

  require cell.west < cell.east, stays_out(edge, cell)
  require 0 <= at.step <= at.steps,
    at.steps > 0,
    cell.south * at.steps < point.y < cell.north * at.steps

  claim if is_east_of(edge, cell) {
    point.x >= cell.east * at.steps
  } else {
    point.x <= cell.west * at.steps
  }

  spec dx = edge.to.x - edge.from.x
  spec dy = edge.to.y - edge.from.y
  prove reaches_row(edge, cell)
  if edge.west() < cell.east and edge.east() > cell.west {
    spec west = cell.west * at.steps - point.x
    spec east = cell.east * at.steps - point.x
    spec south = cell.south * at.steps - point.y
    spec north = cell.north * at.steps - point.y

    // The point is on the edge's line, so each corner's side can be measured from the point.
    prove side(edge, cell.west, cell.south) * at.steps == dx * south - dy * west
    prove side(edge, cell.east, cell.south) * at.steps == dx * south - dy * east
    prove side(edge, cell.west, cell.north) * at.steps == dx * north - dy * west
    prove side(edge, cell.east, cell.north) * at.steps == dx * north - dy * east
    prove if is_on_hand(1, edge, cell) { dy * west <= 0 and dy * east <= 0 }
    prove if is_on_hand(-1, edge, cell) { dy * west >= 0 and dy * east >= 0 }
  }
}
