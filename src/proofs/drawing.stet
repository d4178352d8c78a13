// The three steps that lead to the guarantees in strip_guarantees.stet. They say the same of one
// strip and `overlaps`, with no JSON and no map. `drawn` is the strip as the plan gives it, with
// all of its decimals, and `seen` is that strip in the grid's frame.
part of exclusion

// A strip's corners as they're written, and each one's nearest centimetre. Any fractions can be
// given one scale, so these share theirs, with each other and with the spot that's asked about.
pub spec data Drawing { corners: List<Spot>, scale: Int, nearest: List<Point>, is_rounded: Bool }

pub spec fn is_seen_as(seen: Strip, drawn: Drawing, grid: Grid) -> Bool {
  drawn.scale > 0
    and drawn.nearest.size == drawn.corners.size
    and (every i, corner in drawn.corners {
      corner.scale == drawn.scale and is_close(drawn.nearest[i], corner, drawn.is_rounded)
    })
    and tramline.is_view(seen.outline.edges, geometry.edges_of(drawn.nearest), grid.tramline())
    and seen.margin == grid.margin(drawn.is_rounded)
}

pub spec fn is_close(nearest: Point, corner: Spot, is_rounded: Bool) -> Bool {
  error = if is_rounded { corner.scale } else { 0 }
  -error <= 2 * (corner.x - nearest.x * corner.scale) <= error
    and -error <= 2 * (corner.y - nearest.y * corner.scale) <= error
}

// At any angle, a cell that has a point of the outline inside it is excluded.
pub proof fn no_drawn_sliver_is_missed(
  seen: Strip,
  drawn: Drawing,
  grid: Grid,
  column: ColumnOrRow,
  row: ColumnOrRow,
) {
  require is_seen_as(seen, drawn, grid), is_crossed(drawn.corners, grid, column, row, 0)
  claim overlaps(seen, grid.frame(), column, row)

  spec cell = cell_at(grid.frame(), column, row, seen.margin)
  spec strokes = strokes_of(drawn.corners)
  spec edges = traced(seen, drawn)
  if not seen.outline.edges.any(edge => passes_through(edge, cell)) {
    strip_is_traced(seen, drawn, grid)
    trace_stays_out(seen, drawn, cell)
    prove every i, stroke in strokes { not enters(stroke, grid, column, row, 0) } by {
      drawn_slivers_are_found(edges[i], stroke, drawn.is_rounded, grid, column, row)
    }
  }
}

// The same, for ground that the outline winds around.
pub proof fn no_drawn_ground_is_missed(
  seen: Strip,
  drawn: Drawing,
  spot: Spot,
  grid: Grid,
  column: ColumnOrRow,
  row: ColumnOrRow,
) {
  require is_seen_as(seen, drawn, grid), spot.scale == drawn.scale
  require is_wound_around(spot, drawn.corners), lies_in(spot, grid, column, row, 0)
  claim overlaps(seen, grid.frame(), column, row)

  spec cell = cell_at(grid.frame(), column, row, seen.margin)
  if not seen.outline.edges.any(edge => passes_through(edge, cell)) {
    drawn_winding_is_like_centre(seen, drawn, spot, grid, column, row)
  }
}

// An excluded cell has every spot in the strip, or else the outline enters it or comes within the
// allowance.
pub proof fn no_clear_cell_is_lost(
  seen: Strip,
  drawn: Drawing,
  spot: Spot,
  grid: Grid,
  column: ColumnOrRow,
  row: ColumnOrRow,
) {
  require is_seen_as(seen, drawn, grid), spot.scale == drawn.scale
  require overlaps(seen, grid.frame(), column, row), lies_in(spot, grid, column, row, 0)

  claim is_wound_around(spot, drawn.corners)
    or is_crossed(drawn.corners, grid, column, row, allowance(grid, drawn.is_rounded))

  spec cell = cell_at(grid.frame(), column, row, seen.margin)
  spec edges = traced(seen, drawn)
  strip_is_traced(seen, drawn, grid)
  if edges.find_where(edge => passes_through(edge, cell)) is some(i) {
    drawn_edge_is_near(edges[i], strokes_of(drawn.corners)[i], drawn.is_rounded, grid, column, row)
  } else {
    drawn_winding_is_like_centre(seen, drawn, spot, grid, column, row)
  }
}
