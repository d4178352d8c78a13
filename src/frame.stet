// A grid's cells, in coordinates whose axes run along its rows and columns. The outlines that go
// with a frame are in the same coordinates, so the rules about cells needn't know the grid's angle.
// Here, as in those rules, east is along a row and north is toward the later rows.
import ./geometry { Outline }
import ./grid { CellCount }

pub type Bound = Int where -(1 << 52) <= it <= 1 << 52
pub type Side = Int where 1 <= it <= 655_350
pub type Margin = Int where 0 <= it <= 11

pub data Frame { west: Bound, south: Bound, cell_size: Side, columns: CellCount, rows: CellCount }

// Rounding may have moved the outline's corners, but by less than the margin on each axis.
pub data Strip { outline: Outline, margin: Margin = 0 }

pub spec fn Frame.covers(self, outline: Outline) -> Bool {
  every edge in outline.edges {
    @west <= edge.from.x <= @west + @columns * @cell_size
      and @south <= edge.from.y <= @south + @rows * @cell_size
  }
}
