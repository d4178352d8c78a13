// Goes over some outlines from the south, a band at a time. No edge begins or ends inside a band.
import ./geometry { Edge, Outline }

// An edge of the outline with this index.
pub data Border { edge: Edge, outline: Size }

pub type Sweep {
  pub readonly y: Int,
  pub readonly active: List<Border> = [],  // These span the band that ends at y.
  ahead: List<Border>,                     // The sweep hasn't reached these. The nearest is last.
}

// `south` mustn't be north of any corner.
pub fn Sweep.new(outlines: [Outline], south: Int) -> Sweep {
  var ahead = List<Border>()
  for index, outline in outlines {
    for edge in outline.edges {
      if edge.from.y != edge.to.y { ahead.push(Border { edge, outline: index }) }
    }
  }

  ahead.sort_by_int(border => -border.edge.south())
  Sweep { y: south, ahead }
}

// Moves north to the next corner of any outline, or to the limit.
pub fn Sweep.advance(edit self, limit: Int) {
  bottom = @y
  @active.retain(border => border.edge.north() > bottom)
  while @ahead.last() is some(border) and border.edge.south() <= bottom {
    @active.push(border)
    _ = @ahead.pop()
  }

  var top = limit
  if @ahead.last() is some(border) { top = min(top, border.edge.south()) }
  for border in @active { top = min(top, border.edge.north()) }
  @y = top
}
