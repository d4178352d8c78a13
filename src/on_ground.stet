// What the rule about strips comes to on the ground, for any grid. `drawn` is a strip as the plan
// gives it, with all of its decimals, and `seen` is that strip in the grid's frame.
part of exclusion

// Whether the spot is inside the cell, or less than `extra` millimetres beyond any of its sides.
// The cell is where README.md says that the file puts it, and this shares nothing with the code.
pub spec fn lies_in(spot: Spot, grid: Grid, column: Int, row: Int, extra: Int) -> Bool {
  size = grid.cell_size
  spot.scale > 0 and match grid.place {
    :upright(corner) => {
      (west, south) = (10 * (corner.east + column * size), 10 * (corner.north + row * size))
      (west - extra) * spot.scale < 10 * spot.x < (west + 10 * size + extra) * spot.scale
        and (south - extra) * spot.scale < 10 * spot.y < (south + 10 * size + extra) * spot.scale
    }
    :turned(block) => {
      line = block.line
      (x, y) = (ahead(spot.x, spot.y, spot.scale, line), left(spot.x, spot.y, spot.scale, line))
      back = 10 * (block.first_column + column) * size
      middle = 10 * (block.first_row + row) * size
      is_between(10 * x, back - extra, back + 10 * size + extra, spot.scale, line)
        and is_between(
          10 * y,
          middle - 5 * size - extra,
          middle + 5 * size + extra,
          spot.scale,
          line,
        )
    }
  }
}

spec fn is_between(n: Int, low: Int, high: Int, scale: Int, line: Tramline) -> Bool {
  is_more(n, low * scale, square_of(line)) and is_less(n, high * scale, square_of(line))
}

// Whether any of the coordinates isn't a whole centimetre.
pub spec fn is_rounded(corners: [Spot]) -> Bool {
  any spot in corners {
    spot.scale > 0 and (spot.x % spot.scale != 0 or spot.y % spot.scale != 0)
  }
}

// A strip's corners as they're written, and each one's nearest centimetre. Any fractions can be
// given one scale, so these share theirs, with each other and with the spot that's asked about.
pub spec data Drawing { corners: List<Spot>, scale: Int, nearest: List<Point>, is_rounded: Bool }

pub spec fn is_seen_as(seen: Strip, drawn: Drawing, grid: Grid) -> Bool {
  drawn.scale > 0
    and drawn.nearest.size == drawn.corners.size
    and (every i, corner in drawn.corners {
      corner.scale == drawn.scale and is_close(drawn.nearest[i], corner, drawn.is_rounded)
    })
    and tramline.is_view(seen.outline.edges, geometry.edges_of(drawn.nearest), grid.tramline())
    and seen.margin == grid.margin(drawn.is_rounded)
}

pub spec fn is_close(nearest: Point, corner: Spot, is_rounded: Bool) -> Bool {
  error = if is_rounded { corner.scale } else { 0 }
  -error <= 2 * (corner.x - nearest.x * corner.scale) <= error
    and -error <= 2 * (corner.y - nearest.y * corner.scale) <= error
}

// An edge whose ends needn't be whole, or apart.
spec data Stroke { from: Spot, to: Spot }

spec fn strokes_of(corners: [Spot]) -> [Stroke] {
  range_list(0, corners.size).map(i => Stroke {
    from: corners[i],
    to: corners[if i + 1 == corners.size { 0 } else { i + 1 }],
  })
}

// Whether some point of the outline, however fine the fraction that names it, lies in the cell.
pub spec fn is_crossed(corners: [Spot], grid: Grid, column: Int, row: Int, extra: Int) -> Bool {
  any stroke in strokes_of(corners) { enters(stroke, grid, column, row, extra) }
}

spec fn enters(stroke: Stroke, grid: Grid, column: Int, row: Int, extra: Int) -> Bool {
  any at: Fraction {
    0 <= at.step <= at.steps and lies_in(spot_along(stroke, at), grid, column, row, extra)
  }
}

spec fn spot_along(stroke: Stroke, at: Fraction) -> Spot {
  Spot {
    x: stroke.from.x * at.steps + (stroke.to.x - stroke.from.x) * at.step,
    y: stroke.from.y * at.steps + (stroke.to.y - stroke.from.y) * at.step,
    scale: stroke.from.scale * at.steps,
  }
}

// This is `is_in_strip`, for corners that needn't be whole.
pub spec fn is_wound_around(spot: Spot, corners: [Spot]) -> Bool {
  strokes_of(corners).sum(stroke => stroke_crossing(stroke, spot)) != 0
}

spec fn stroke_crossing(stroke: Stroke, spot: Spot) -> Int {
  passing(arrow(spot, stroke.from), arrow(spot, stroke.to))
}

// A check on that: for corners that are whole, the two count alike.
pub proof fn whole_strokes_cross_as_edges(edge: Edge, spot: Spot) {
  spec stroke = Stroke { from: spot_at(edge.from, spot.scale), to: spot_at(edge.to, spot.scale) }
  claim stroke_crossing(stroke, spot) == crossing(edge, spot)
}

// The harm: at some angle, a cell has a point of the outline inside it, and isn't excluded.
pub proof fn no_drawn_sliver_is_missed(
  seen: Strip,
  drawn: Drawing,
  grid: Grid,
  column: ColumnOrRow,
  row: ColumnOrRow,
) {
  require is_seen_as(seen, drawn, grid), is_crossed(drawn.corners, grid, column, row, 0)
  claim overlaps(seen, grid.frame(), column, row)

  spec cell = cell_at(grid.frame(), column, row, seen.margin)
  spec strokes = strokes_of(drawn.corners)
  spec edges = traced(seen, drawn)
  if not seen.outline.edges.any(edge => passes_through(edge, cell)) {
    strip_is_traced(seen, drawn, grid)
    trace_stays_out(seen, drawn, cell)
    prove every i, stroke in strokes { not enters(stroke, grid, column, row, 0) } by {
      drawn_slivers_are_found(edges[i], stroke, drawn.is_rounded, grid, column, row)
    }
  }
}

// The same, for ground that the outline winds around.
pub proof fn no_drawn_ground_is_missed(
  seen: Strip,
  drawn: Drawing,
  spot: Spot,
  grid: Grid,
  column: ColumnOrRow,
  row: ColumnOrRow,
) {
  require is_seen_as(seen, drawn, grid), spot.scale == drawn.scale
  require is_wound_around(spot, drawn.corners), lies_in(spot, grid, column, row, 0)
  claim overlaps(seen, grid.frame(), column, row)

  spec cell = cell_at(grid.frame(), column, row, seen.margin)
  if not seen.outline.edges.any(edge => passes_through(edge, cell)) {
    drawn_winding_is_like_centre(seen, drawn, spot, grid, column, row)
  }
}

// How many millimetres beyond a cell's sides a strip may be, and still exclude it. From a corner of
// the cell, 20 is under 3 cm, and 2 is under 3 mm.
pub spec fn allowance(grid: Grid, is_rounded: Bool) -> Int {
  is_slanting = grid.place is :turned(block)
    and block.line.a.east != block.line.b.east
    and block.line.a.north != block.line.b.north
  if is_rounded { 20 } else if is_slanting { 2 } else { 0 }
}

// The opposite harm. An excluded cell has every spot in the strip, or else the outline enters it or
// comes within the allowance.
pub proof fn no_clear_cell_is_lost(
  seen: Strip,
  drawn: Drawing,
  spot: Spot,
  grid: Grid,
  column: ColumnOrRow,
  row: ColumnOrRow,
) {
  require is_seen_as(seen, drawn, grid), spot.scale == drawn.scale
  require overlaps(seen, grid.frame(), column, row), lies_in(spot, grid, column, row, 0)

  claim is_wound_around(spot, drawn.corners)
    or is_crossed(drawn.corners, grid, column, row, allowance(grid, drawn.is_rounded))

  spec cell = cell_at(grid.frame(), column, row, seen.margin)
  spec edges = traced(seen, drawn)
  strip_is_traced(seen, drawn, grid)
  if edges.find_where(edge => passes_through(edge, cell)) is some(i) {
    drawn_edge_is_near(edges[i], strokes_of(drawn.corners)[i], drawn.is_rounded, grid, column, row)
  } else {
    drawn_winding_is_like_centre(seen, drawn, spot, grid, column, row)
  }
}
