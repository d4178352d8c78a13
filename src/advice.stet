// Works out what the adviser asked for in each cell: the mean of the zones' rates, weighted by
// area. Ground outside every zone counts as zero, and where zones overlap, the later one wins.
//
// A sweep from the south cuts the field into bands, in which no edge begins, ends or crosses
// another. In a band, each edge changes the rate of all that's east of it by a fixed amount, so a
// cell's total is a sum of trapezoids. These areas are floats, and no safety rule depends on them.
import ./frame { Frame }
import ./geometry { Edge, Outline }
import ./sweep { Sweep }

pub type Rate = u16  // Whole kilograms per hectare.

pub data Zone { outline: Outline, rate: Rate }

// The part of a border that's in a band. Its ends are measured from the frame's west side.
data Piece { bottom_x: F64, top_x: F64, zone: Size, is_northward: Bool }

data Band { height: F64, pieces: List<Piece> }

// Pieces that cross by less than this share of a cell aren't untangled. It's a thousand times the
// floats' rounding in the widest grid, and far too little to move a mean of the highest rates by 1.
const tolerance_in_cells = 1e-9

// The floats' rounding can leave a mean of exactly a half a little short. It grows with the rates
// and with the grid's width, and this is some ten times its size for each kg/ha and each column.
const rounding_error = 1e-14

// Returns each row's rates, to the nearest whole number, with a half rounded up. The frame has to
// cover the zones.
pub fn advised_rates(zones: [Zone], frame: Frame) -> List<List<Rate>> {
  claim result.size == frame.rows
  claim every row in result { row.size == frame.columns }

  tolerance = tolerance_in_cells * F64(frame.cell_size)
  highest = zones.map(zone => zone.rate).max() else 0
  slack = rounding_error * F64(highest) * F64(frame.columns)
  var sweep = Sweep(zones.map(zone => zone.outline), frame.south), rows = List<List<Rate>>()
  for row in 0..frame.rows {
    var totals = RowTotals(frame)
    row_top = frame.south + (row + 1) * frame.cell_size
    while sweep.y < row_top {
      whole = next_band(edit sweep, row_top, frame.west)
      each_untangled(whole, tolerance, band => totals.add_band(band, zones))
    }

    rows.push(totals.means(frame, slack))
  }

  rows
}

// Moves north to the next corner of any zone, or to the limit, and returns the band that it passed.
fn next_band(edit sweep: Sweep, limit: Int, west: Int) -> Band {
  bottom = sweep.y
  sweep.advance(limit)
  top = sweep.y
  pieces = sweep.active.map(border => Piece {
    bottom_x: x_at(border.edge, bottom, west),
    top_x: x_at(border.edge, top, west),
    zone: border.outline,
    is_northward: border.edge.from.y < border.edge.to.y,
  })

  Band { height: F64(top - bottom), pieces }
}

fn x_at(edge: Edge, y: Int, west: Int) -> F64 {
  share = F64(y - edge.from.y) / F64(edge.to.y - edge.from.y)
  F64(edge.from.x - west) + share * F64(edge.to.x - edge.from.x)
}

// Cuts the band wherever two pieces cross, and visits each part with its pieces from west to east.
fn each_untangled(take whole: Band, tolerance: F64, visit: fn(Band)) {
  var pending: List<Band> = [whole]
  loop {
    var band = pending.pop() else return
    band.pieces.sort_by(piece => piece.bottom_x + piece.top_x)
    some(share) = find_crossing(band.pieces, tolerance) else {
      visit(band)
      continue
    }

    pending.push(Band {
      height: band.height * share,
      pieces: band.pieces.map(piece => Piece { ..piece, top_x: piece.x_at(share) }),
    })

    pending.push(Band {
      height: band.height * (1.0 - share),
      pieces: band.pieces.map(piece => Piece { ..piece, bottom_x: piece.x_at(share) }),
    })
  }
}

// Returns how far up the band, from 0 to 1, two of the sorted pieces cross.
fn find_crossing(pieces: [Piece], tolerance: F64) -> F64? {
  for i in 1..pieces.size {
    bottom_gap = pieces[i].bottom_x - pieces[i - 1].bottom_x
    top_gap = pieces[i].top_x - pieces[i - 1].top_x
    if min(bottom_gap, top_gap) < -tolerance { return bottom_gap / (bottom_gap - top_gap) }
  }

  none
}

fn Piece.x_at(self, share: F64) -> F64 { @bottom_x + share * (@top_x - @bottom_x) }

// The area that's east of the piece and west of x, for each unit of the band's height.
fn Piece.area_up_to(self, x: F64) -> F64 {
  (west, east) = (min(@bottom_x, @top_x), max(@bottom_x, @top_x))
  if x <= west { return 0.0 }
  if x >= east { x - (west + east) / 2.0 } else { (x - west) * (x - west) / (east - west) / 2.0 }
}

// Sums of rate times area. An amount in `own` belongs to that cell, and one in `onward` belongs to
// each cell that's east of it.
type RowTotals { cell_size: F64, own: List<F64>, onward: List<F64> }

fn RowTotals.new(frame: Frame) -> RowTotals {
  zeros = List.filled(frame.columns, 0.0)
  RowTotals { cell_size: F64(frame.cell_size), own: zeros, onward: zeros }
}

fn RowTotals.add_band(edit self, band: Band, zones: [Zone]) {
  // The zones that the walk is inside, each with how many times its outline winds around.
  var windings = Map<Size, Int>(), rate = 0
  for piece in band.pieces {
    edit winding = windings.get_or_insert(piece.zone, 0)
    winding += if piece.is_northward { 1 } else { -1 }
    if winding == 0 { _ = windings.swap_remove(piece.zone) }

    new_rate = if windings.keys().max() is some(latest) { Int(zones[latest].rate) } else { 0 }
    if new_rate != rate { @add_east_of(piece, F64(new_rate - rate) * band.height) }
    rate = new_rate
  }
}

fn RowTotals.add_east_of(edit self, piece: Piece, weight: F64) {
  first = @column_at(min(piece.bottom_x, piece.top_x))
  last = @column_at(max(piece.bottom_x, piece.top_x))
  for column in first..=last {
    west = F64(column) * @cell_size
    @own[column] += weight * (piece.area_up_to(west + @cell_size) - piece.area_up_to(west))
  }

  @onward[last] += weight * @cell_size
}

// A point on the grid's east side belongs to the last column.
fn RowTotals.column_at(self, x: F64) -> Int { (x / @cell_size).to_int_clamped(0, @own.size - 1) }

fn RowTotals.means(self, frame: Frame, slack: F64) -> List<Rate> {
  var rates = List<Rate>(), from_west = 0.0
  for column in 0..frame.columns {
    mean = (@own[column] + from_west) / (@cell_size * @cell_size)
    rates.push(Rate((mean + slack).round().to_int() else panic("a mean of rates is a number")))
    from_west += @onward[column]
  }

  rates
}
