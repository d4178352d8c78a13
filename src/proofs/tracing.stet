// Pairs each stroke of a strip as it's written with an edge in the frame. Where two corners fell
// together the outline has no edge, so the stroke gets one of no length.
part of exclusion

spec fn traced(seen: Strip, drawn: Drawing) -> [Edge] {
  padded(seen.outline.edges, sides_of(drawn.nearest), seen.outline.edges[0].from)
}

// This is `edges_of`, before it drops those of no length.
spec fn sides_of(corners: [Point]) -> [Edge] {
  range_list(0, corners.size)
    .map(i => Edge { from: corners[i], to: corners[if i + 1 == corners.size { 0 } else { i + 1 }] })
}

// Puts an edge of no length into `seen` for each such side. The last edge finishes at `end`.
spec fn padded(seen: [Edge], sides: [Edge], end: Point) -> [Edge] {
  claim result.size == sides.size

  side = sides.last() else return []
  if side.from != side.to and seen.last() is some(edge) {
    padded(seen[..seen.size - 1], sides[..sides.size - 1], edge.from) + [edge]
  } else {
    padded(seen, sides[..sides.size - 1], end) + [Edge { from: end, to: end }]
  }
}

spec fn is_corner_view(seen: Point, nearest: Point, given: Tramline?) -> Bool {
  opaque
  line = given else return seen == nearest
  tramline.is_turned(seen, nearest, line)
}

spec fn is_edge_view(seen: Edge, side: Edge, line: Tramline?) -> Bool {
  is_corner_view(seen.from, side.from, line) and is_corner_view(seen.to, side.to, line)
}

spec fn can_pad(seen: [Edge], sides: [Edge], end: Point, line: Tramline?) -> Bool {
  long = sides.filter(side => side.from != side.to)
  seen.size == long.size
    and (every i in 0..seen.size { is_edge_view(seen[i], long[i], line) })
    and geometry.is_chain(seen)
    and geometry.is_chain(sides)
    and (seen.size == 0 or seen[seen.size - 1].to == end)
    and (sides.size == 0 or is_corner_view(end, sides[sides.size - 1].to, line))
}

proof fn padding_follows_sides(seen: [Edge], sides: [Edge], end: Point, line: Tramline?) {
  spec edges = padded(seen, sides, end)

  require can_pad(seen, sides, end, line)

  claim every i in 0..sides.size { is_edge_view(edges[i], sides[i], line) }
  claim geometry.is_chain(edges)
  claim if sides.size > 0 {
    edges[edges.size - 1].to == end
      and edges[0].from == if seen.size > 0 { seen[0].from } else { end }
  }

  side = sides.last() else return
  if side.from != side.to and seen.last() is some(edge) {
    padding_follows_sides(seen[..seen.size - 1], sides[..sides.size - 1], edge.from, line)
  } else {
    padding_follows_sides(seen, sides[..sides.size - 1], end, line)
  }
}

proof fn padding_keeps_edges(seen: [Edge], sides: [Edge], end: Point) {
  spec edges = padded(seen, sides, end)

  require seen.size == sides.filter(side => side.from != side.to).size

  claim every edge in seen { edges.has(edge) }

  side = sides.last() else return
  if side.from != side.to and seen.last() is some(edge) {
    padding_keeps_edges(seen[..seen.size - 1], sides[..sides.size - 1], edge.from)
  } else {
    padding_keeps_edges(seen, sides[..sides.size - 1], end)
  }
}

proof fn padding_keeps_winding(seen: [Edge], sides: [Edge], end: Point, spot: Spot) {
  require seen.size == sides.filter(side => side.from != side.to).size
  claim padded(seen, sides, end).sum(edge => crossing(edge, spot))
    == seen.sum(edge => crossing(edge, spot))

  side = sides.last() else return
  if side.from != side.to and seen.last() is some(edge) {
    padding_keeps_winding(seen[..seen.size - 1], sides[..sides.size - 1], edge.from, spot)
  } else {
    padding_keeps_winding(seen, sides[..sides.size - 1], end, spot)
  }
}

proof fn padding_stays_out(seen: [Edge], sides: [Edge], end: Point, cell: Cell) {
  require is_outside(end, cell), every edge in seen { stays_out(edge, cell) }
  claim every edge in padded(seen, sides, end) { stays_out(edge, cell) }

  side = sides.last() else return
  if side.from != side.to and seen.last() is some(edge) {
    padding_stays_out(seen[..seen.size - 1], sides[..sides.size - 1], edge.from, cell)
  } else {
    padding_stays_out(seen, sides[..sides.size - 1], end, cell)
  }
}

proof fn strip_is_traced(seen: Strip, drawn: Drawing, grid: Grid) {
  spec edges = traced(seen, drawn)
  spec strokes = strokes_of(drawn.corners)

  require is_seen_as(seen, drawn, grid)

  claim edges.size == strokes.size and edges.size > 0
  claim geometry.is_chain(edges) and edges[edges.size - 1].to == edges[0].from
  claim every i in 0..edges.size { is_trace(edges[i], strokes[i], grid.tramline(), seen.margin) }
  claim every edge in seen.outline.edges { edges.has(edge) }

  spec sides = sides_of(drawn.nearest)
  spec end = seen.outline.edges[0].from
  ring_can_be_padded(seen.outline.edges, drawn.nearest, grid.tramline())
  padding_follows_sides(seen.outline.edges, sides, end, grid.tramline())
  padding_keeps_edges(seen.outline.edges, sides, end)
  prove every i in 0..edges.size {
    is_trace(edges[i], strokes[i], grid.tramline(), seen.margin)
  } by {
    corner_is_traced(edges[i].from, sides[i].from, strokes[i].from, drawn.is_rounded, grid)
    corner_is_traced(edges[i].to, sides[i].to, strokes[i].to, drawn.is_rounded, grid)
  }
}

proof fn ring_can_be_padded(seen: [Edge], nearest: [Point], line: Tramline?) {
  require geometry.is_ring(seen), tramline.is_view(seen, geometry.edges_of(nearest), line)
  claim nearest.size > 0 and can_pad(seen, sides_of(nearest), seen[0].from, line)

  spec sides = sides_of(nearest)
  short_sides_go_nowhere(sides)
}

proof fn short_sides_go_nowhere(sides: [Edge]) {
  spec long = sides.filter(side => side.from != side.to)

  require geometry.is_chain(sides)

  claim if long.size > 0 { long[long.size - 1].to == sides[sides.size - 1].to }

  if sides.size > 0 { short_sides_go_nowhere(sides[..sides.size - 1]) }
}

proof fn trace_stays_out(seen: Strip, drawn: Drawing, cell: Cell) {
  require every edge in seen.outline.edges { not passes_through(edge, cell) }
  claim every edge in traced(seen, drawn) { stays_out(edge, cell) }

  // An edge that started inside the cell would pass through it.
  prove every edge in seen.outline.edges { stays_out(edge, cell) } by {
    if not is_outside(edge.from, cell) { point_inside_is_found(edge, 0, 1, cell) }
  }

  padding_stays_out(seen.outline.edges, sides_of(drawn.nearest), seen.outline.edges[0].from, cell)
}
