// Finds the zones that later ones hide.
//
// Advice only has to be right to a share of a cell, but these areas have to be right to a share of
// the zone, which may be a sliver that's far thinner than a float's rounding across the grid. So
// positions are fixed-point numbers here, and only the gaps between them become floats.
import ./geometry { Edge, Outline, max_coordinate }
import ./sweep { Border, Sweep }

// The thinnest sliver that a grid can hold is a thousand million of these units wide.
const units_per_cm: i128 = 1 << 60

// Crossings that are closer than this share of a band's height only differ by the floats' rounding.
const same_height = 1e-15

// The part of an outline's edge that's in a band. Its ends are in fixed-point units.
data Piece { border: Border, bottom_x: i128, top_x: i128 }

// Returns, for each outline, whether the later ones cover more than 99% of its area. They have to
// be as the plan draws them, and not turned.
pub fn find_hidden(outlines: [Outline]) -> List<Bool> {
  showing = areas_showing(outlines)
  List.filled_by(outlines.size, i => showing[i] < 0.01 * areas_showing(outlines[i..i + 1])[0])
}

// Returns the area of each outline that no later one covers, in square centimetres.
fn areas_showing(outlines: [Outline]) -> List<F64> {
  var sweep = Sweep(outlines, -max_coordinate), totals = Totals(outlines.size)
  var pieces = List<Piece>()  // They're kept from band to band, so they're nearly in order.
  while sweep.y < max_coordinate {
    bottom = sweep.y
    sweep.advance(max_coordinate)
    pieces.retain(piece => piece.border.edge.north() > bottom)
    for border in sweep.active {
      if border.edge.south() != bottom { continue }
      x = x_at(border.edge, bottom)
      pieces.push(Piece { border, bottom_x: x, top_x: x })
    }

    for edit piece in pieces {
      piece.bottom_x = piece.top_x
      piece.top_x = x_at(piece.border.edge, sweep.y)
    }

    totals.add_band(edit pieces, F64(sweep.y - bottom))
  }

  totals.areas.map(area => area / F64(units_per_cm))
}

// This only rounds once, so edges that share a point give the same number there.
fn x_at(edge: Edge, y: Int) -> i128 {
  rise = edge.to.y - edge.from.y
  times_rise = i128(edge.from.x) * rise + i128(edge.to.x - edge.from.x) * (y - edge.from.y)
  times_rise * units_per_cm / rise
}

// How far east the other piece is, at a share of the way up the band.
fn Piece.gap_to(self, other: Piece, share: F64) -> F64 {
  F64(other.bottom_x - @bottom_x) * (1.0 - share) + F64(other.top_x - @top_x) * share
}

// Returns how far up the band this piece crosses one that starts to the east of it, if it does.
fn Piece.crossing(self, other: Piece) -> F64? {
  if @top_x <= other.top_x { return none }
  bottom_gap = other.bottom_x - @bottom_x
  F64(bottom_gap) / F64(bottom_gap + (@top_x - other.top_x))
}

// Each outline's area so far, and how many times it winds around the place that a walk has reached.
type Totals { areas: List<F64>, windings: List<Int> }

fn Totals.new(size: Size) -> Totals {
  Totals { areas: List.filled(size, 0.0), windings: List.filled(size, 0) }
}

// Goes up the band from one crossing to the next, and keeps the pieces in order from west to east.
fn Totals.add_band(edit self, edit ordered: List<Piece>, height: F64) {
  var done = 0.0
  ordered.sort_by(piece => (piece.bottom_x, piece.top_x))
  while next_crossing(ordered) is some(share) {
    @add_slice(ordered, (done + share) / 2.0, (share - done) * height)
    done = share
    for i in 1..ordered.size {
      var at = i
      while at > 0
          and ordered[at - 1].crossing(ordered[at]) is some(s)
          and s <= done + same_height {
        ordered.swap(at - 1, at)
        at -= 1
      }
    }
  }

  @add_slice(ordered, (done + 1.0) / 2.0, (1.0 - done) * height)
}

fn next_crossing(ordered: [Piece]) -> F64? {
  var lowest: F64? = none
  for i in 1..ordered.size {
    share = ordered[i - 1].crossing(ordered[i]) else continue
    lowest = min(share, lowest else share)
  }

  lowest
}

// Walks east over a slice in which no pieces cross, and gives each gap to the latest outline there.
fn Totals.add_slice(edit self, ordered: [Piece], middle: F64, height: F64) {
  var inside = List<Size>()  // It's sorted.
  for i, piece in ordered {
    if inside.last() is some(latest) {
      @areas[latest] += ordered[i - 1].gap_to(piece, middle) * height
    }

    Border { edge, outline } = piece.border
    place = inside.partition_point(other => other < outline)
    if @windings[outline] == 0 { inside.insert(place, outline) }
    @windings[outline] += if edge.from.y < edge.to.y { 1 } else { -1 }
    if @windings[outline] == 0 { _ = inside.remove(place) }
  }
}
