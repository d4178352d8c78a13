// What the rule about strips comes to on the ground, for any grid. `drawn` is a strip as the plan
// gives it, and `seen` is that strip in the grid's frame.
part of exclusion

// Whether the spot is inside the cell, or less than `extra` millimetres beyond any of its sides.
// The cell is where README.md says that the file puts it, and this shares nothing with the code.
pub spec fn lies_in(spot: Spot, grid: Grid, column: Int, row: Int, extra: Int) -> Bool {
  size = grid.cell_size
  spot.scale > 0 and match grid.place {
    :upright(corner) => {
      (west, south) = (10 * (corner.east + column * size), 10 * (corner.north + row * size))
      (west - extra) * spot.scale < 10 * spot.x < (west + 10 * size + extra) * spot.scale
        and (south - extra) * spot.scale < 10 * spot.y < (south + 10 * size + extra) * spot.scale
    }
    :turned(block) => {
      line = block.line
      (x, y) = (ahead(spot.x, spot.y, spot.scale, line), left(spot.x, spot.y, spot.scale, line))
      back = 10 * (block.first_column + column) * size
      middle = 10 * (block.first_row + row) * size
      is_between(10 * x, back - extra, back + 10 * size + extra, spot.scale, line)
        and is_between(
          10 * y,
          middle - 5 * size - extra,
          middle + 5 * size + extra,
          spot.scale,
          line,
        )
    }
  }
}

spec fn is_between(n: Int, low: Int, high: Int, scale: Int, line: Tramline) -> Bool {
  is_more(n, low * scale, square_of(line)) and is_less(n, high * scale, square_of(line))
}

// Whether some point of the outline, however fine the fraction that names it, lies in the cell.
pub spec fn is_crossed(drawn: Outline, grid: Grid, column: Int, row: Int, extra: Int) -> Bool {
  any edge in drawn.edges {
    any at: Fraction {
      0 <= at.step <= at.steps and lies_in(spot_on(edge, at), grid, column, row, extra)
    }
  }
}

pub spec fn spot_on(edge: Edge, at: Fraction) -> Spot {
  Spot {
    x: edge.from.x * at.steps + (edge.to.x - edge.from.x) * at.step,
    y: edge.from.y * at.steps + (edge.to.y - edge.from.y) * at.step,
    scale: at.steps,
  }
}

// The harm: at some angle, a cell has a point of the outline inside it, and isn't excluded.
pub proof fn no_drawn_sliver_is_missed(
  seen: Outline,
  drawn: Outline,
  grid: Grid,
  column: Position,
  row: Position,
) {
  require tramline.is_view(seen.edges, drawn.edges, grid.tramline())
  require is_crossed(drawn, grid, column, row, 0)
  claim overlaps(
    Strip { outline: seen, margin: grid.margin(is_rounded: false) },
    grid.frame(),
    column,
    row,
  )

  prove every i, edge in drawn.edges {
    every at: Fraction {
      if 0 <= at.step <= at.steps and lies_in(spot_on(edge, at), grid, column, row, 0) {
        passes_through(
          seen.edges[i],
          cell_at(grid.frame(), column, row, grid.margin(is_rounded: false)),
        )
      }
    }
  } by {
    drawn_slivers_are_found(seen.edges[i], edge, grid, column, row)
  }
}

// The same, for ground that the outline winds around.
pub proof fn no_drawn_ground_is_missed(
  seen: Outline,
  drawn: Outline,
  spot: Spot,
  grid: Grid,
  column: Position,
  row: Position,
) {
  require tramline.is_view(seen.edges, drawn.edges, grid.tramline())
  require is_in_strip(spot, drawn), lies_in(spot, grid, column, row, 0)
  claim overlaps(
    Strip { outline: seen, margin: grid.margin(is_rounded: false) },
    grid.frame(),
    column,
    row,
  )

  if not seen.edges.any(
    edge => passes_through(edge, cell_at(grid.frame(), column, row, grid.margin(is_rounded: false)))
  ) {
    drawn_winding_is_like_centre(seen, drawn, spot, grid, column, row)
  }
}

// The opposite harm. An excluded cell has every spot in the strip, or else the outline enters it.
// With a slanting tramline, the outline may only come within 2 mm of its sides, which is under 3 mm
// from a corner.
pub proof fn no_clear_cell_is_lost(
  seen: Outline,
  drawn: Outline,
  spot: Spot,
  grid: Grid,
  column: Position,
  row: Position,
) {
  spec is_slanting = grid.place is :turned(block)
    and block.line.a.east != block.line.b.east
    and block.line.a.north != block.line.b.north
  spec allowance = if is_slanting { 2 } else { 0 }

  require tramline.is_view(seen.edges, drawn.edges, grid.tramline())
  require overlaps(
    Strip { outline: seen, margin: grid.margin(is_rounded: false) },
    grid.frame(),
    column,
    row,
  ),
    lies_in(spot, grid, column, row, 0)

  claim is_in_strip(spot, drawn) or is_crossed(drawn, grid, column, row, allowance)

  if seen.edges.find_where(
    edge => passes_through(edge, cell_at(grid.frame(), column, row, grid.margin(is_rounded: false)))
  ) is some(i) {
    drawn_edge_is_near(seen.edges[i], drawn.edges[i], grid, column, row)
  } else {
    drawn_winding_is_like_centre(seen, drawn, spot, grid, column, row)
  }
}
