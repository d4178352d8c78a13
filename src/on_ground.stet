// The terms in which strip_guarantees.stet speaks of the ground: where a cell lies on any grid, and
// what a strip covers as it's written, with all of its decimals.
part of exclusion

// The point (x / scale, y / scale), which may be on any fraction of a centimetre.
pub spec data Spot { x: Int, y: Int, scale: Int }

// How far along an edge a point is.
pub spec data Fraction { step: Int, steps: Int }

// Whether the spot is inside the cell, or less than `extra` millimetres beyond any of its sides.
// The cell is where README.md says that the file puts it, and this shares nothing with the code.
pub spec fn lies_in(spot: Spot, grid: Grid, column: Int, row: Int, extra: Int) -> Bool {
  size = grid.cell_size
  spot.scale > 0 and match grid.place {
    :upright(corner) => {
      (west, south) = (10 * (corner.east + column * size), 10 * (corner.north + row * size))
      (west - extra) * spot.scale < 10 * spot.x < (west + 10 * size + extra) * spot.scale
        and (south - extra) * spot.scale < 10 * spot.y < (south + 10 * size + extra) * spot.scale
    }
    :turned(block) => {
      line = block.line
      (x, y) = (ahead(spot.x, spot.y, spot.scale, line), left(spot.x, spot.y, spot.scale, line))
      back = 10 * (block.first_column + column) * size
      middle = 10 * (block.first_row + row) * size
      is_between(10 * x, back - extra, back + 10 * size + extra, spot.scale, line)
        and is_between(
          10 * y,
          middle - 5 * size - extra,
          middle + 5 * size + extra,
          spot.scale,
          line,
        )
    }
  }
}

spec fn is_between(n: Int, low: Int, high: Int, scale: Int, line: Tramline) -> Bool {
  is_more(n, low * scale, square_of(line)) and is_less(n, high * scale, square_of(line))
}

// Whether any of the coordinates isn't a whole centimetre.
pub spec fn is_rounded(corners: [Spot]) -> Bool {
  any spot in corners {
    spot.scale > 0 and (spot.x % spot.scale != 0 or spot.y % spot.scale != 0)
  }
}

// An edge whose ends needn't be whole, or apart.
spec data Stroke { from: Spot, to: Spot }

spec fn strokes_of(corners: [Spot]) -> [Stroke] {
  range_list(0, corners.size).map(i => Stroke {
    from: corners[i],
    to: corners[if i + 1 == corners.size { 0 } else { i + 1 }],
  })
}

// Whether some point of the outline, however small the fraction that names it, lies in the cell.
pub spec fn is_crossed(corners: [Spot], grid: Grid, column: Int, row: Int, extra: Int) -> Bool {
  any stroke in strokes_of(corners) { enters(stroke, grid, column, row, extra) }
}

spec fn enters(stroke: Stroke, grid: Grid, column: Int, row: Int, extra: Int) -> Bool {
  any at: Fraction {
    0 <= at.step <= at.steps and lies_in(spot_along(stroke, at), grid, column, row, extra)
  }
}

spec fn spot_along(stroke: Stroke, at: Fraction) -> Spot {
  Spot {
    x: stroke.from.x * at.steps + (stroke.to.x - stroke.from.x) * at.step,
    y: stroke.from.y * at.steps + (stroke.to.y - stroke.from.y) * at.step,
    scale: stroke.from.scale * at.steps,
  }
}

// A spot is in a strip if the outline winds around it. This is in_frame.stet's `is_in_strip`, for
// corners that needn't be whole.
pub spec fn is_wound_around(spot: Spot, corners: [Spot]) -> Bool {
  strokes_of(corners).sum(stroke => stroke_crossing(stroke, spot)) != 0
}

spec fn stroke_crossing(stroke: Stroke, spot: Spot) -> Int {
  passing(arrow(spot, stroke.from), arrow(spot, stroke.to))
}

// The way from a spot to an end of an edge.
spec data Arrow { x: Int, y: Int }

spec fn arrow(from: Spot, to: Spot) -> Arrow { Arrow { x: to.x - from.x, y: to.y - from.y } }
spec fn cross(a: Arrow, b: Arrow) -> Int { a.x * b.y - b.x * a.y }

// This is `crossing`, for ends that needn't be whole.
spec fn passing(a: Arrow, b: Arrow) -> Int {
  if a.y <= 0 < b.y and cross(a, b) > 0 { return 1 }
  if b.y <= 0 < a.y and cross(a, b) < 0 { return -1 }
  0
}

// A check on these terms: for corners that are whole, the two ways of counting agree.
pub proof fn whole_strokes_cross_as_edges(edge: Edge, spot: Spot) {
  spec stroke = Stroke { from: spot_at(edge.from, spot.scale), to: spot_at(edge.to, spot.scale) }
  claim stroke_crossing(stroke, spot) == crossing(edge, spot)
}

// How many millimetres beyond a cell's sides a strip may be, and still exclude it. From a corner of
// the cell, 20 is under 3 cm, and 2 is under 3 mm.
pub spec fn allowance(grid: Grid, is_rounded: Bool) -> Int {
  is_slanting = grid.place is :turned(block)
    and block.line.a.east != block.line.b.east
    and block.line.a.north != block.line.b.north
  if is_rounded { 20 } else if is_slanting { 2 } else { 0 }
}
