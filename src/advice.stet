// Works out what the adviser asked for in each cell: the mean of the zones' rates, weighted by
// area. Ground outside every zone counts as zero, and where zones overlap, the later one wins.
//
// A sweep cuts each row's ground into trapezoids that have one rate each. A trapezoid is what's
// east of its west side, less what's east of its east side, and those are easy to share among the
// cells. These areas are floats, and no safety rule depends on them.
import ./frame { Frame }
import ./geometry { Edge, Outline }
import ./sweep { Northing, Sweep, Trapezoid }

pub type Rate = u16  // Whole kilograms per hectare.

pub data Zone { outline: Outline, rate: Rate }

// A trapezoid's side. Its ends are measured from the frame's west side.
data Piece { bottom_x: F64, top_x: F64 }

// The floats' rounding can leave a mean of exactly a half a little short. It grows with the rates
// and with the grid's width, and this is some ten times its size for each kg/ha and each column.
const rounding_error = 1e-14

// Returns each row's rates, to the nearest whole number, with a half rounded up. The frame has to
// cover the zones.
pub fn advised_rates(zones: [Zone], frame: Frame) -> List<List<Rate>> {
  claim result.size == frame.rows
  claim every row in result { row.size == frame.columns }

  rates = zones.map(zone => zone.rate)
  highest = rates.max() else 0
  slack = rounding_error * F64(highest) * F64(frame.columns)
  var sweep = Sweep(zones, zone => zone.outline), rows = List<List<Rate>>()
  for row in 0..frame.rows {
    var totals = RowTotals(frame)
    row_top = frame.south + (row + 1) * frame.cell_size
    sweep.advance(row_top, trapezoid => totals.add(trapezoid, rates[trapezoid.outline]))
    rows.push(totals.means(frame, slack))
  }

  rows
}

fn x_at(edge: Edge, northing: Northing, west: Int) -> F64 {
  share = (F64(northing.whole - edge.from.y) + northing.part) / F64(edge.to.y - edge.from.y)
  F64(edge.from.x - west) + share * F64(edge.to.x - edge.from.x)
}

// The area that's east of the piece and west of x, for each unit of the piece's height.
fn Piece.area_up_to(self, x: F64) -> F64 {
  (west, east) = (min(@bottom_x, @top_x), max(@bottom_x, @top_x))
  if x <= west { return 0.0 }
  if x >= east { x - (west + east) / 2.0 } else { (x - west) * (x - west) / (east - west) / 2.0 }
}

// Sums of rate times area. An amount in `own` belongs to that cell, and one in `onward` belongs to
// each cell that's east of it.
type RowTotals { west: Int, cell_size: F64, own: List<F64>, onward: List<F64> }

fn RowTotals.new(frame: Frame) -> RowTotals {
  zeros = List.filled(frame.columns, 0.0)
  RowTotals { west: frame.west, cell_size: F64(frame.cell_size), own: zeros, onward: zeros }
}

fn RowTotals.add(edit self, trapezoid: Trapezoid, rate: Rate) {
  Trapezoid { sides, bottom, top, .. } = trapezoid
  weight = F64(rate) * trapezoid.height()
  for (side, signed) in [(sides.west, weight), (sides.east, -weight)] {
    piece = Piece { bottom_x: x_at(side, bottom, @west), top_x: x_at(side, top, @west) }
    @add_east_of(piece, signed)
  }
}

fn RowTotals.add_east_of(edit self, piece: Piece, weight: F64) {
  first = @column_at(min(piece.bottom_x, piece.top_x))
  last = @column_at(max(piece.bottom_x, piece.top_x))
  for column in first..=last {
    west = F64(column) * @cell_size
    @own[column] += weight * (piece.area_up_to(west + @cell_size) - piece.area_up_to(west))
  }

  @onward[last] += weight * @cell_size
}

// A point on the grid's east side belongs to the last column.
fn RowTotals.column_at(self, x: F64) -> Int { (x / @cell_size).to_int_clamped(0, @own.size - 1) }

fn RowTotals.means(self, frame: Frame, slack: F64) -> List<Rate> {
  var rates = List<Rate>(), from_west = 0.0
  for column in 0..frame.columns {
    mean = (@own[column] + from_west) / (@cell_size * @cell_size)
    rates.push(Rate((mean + slack).round().to_int() else panic("a mean of rates is a number")))
    from_west += @onward[column]
  }

  rates
}
