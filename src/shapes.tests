// Outlines for the tests of other modules.
import ./geometry { Outline, Point }

pub fn outline(corners: [(Int, Int)]) -> Outline {
  Outline(corners.map(((x, y)) => Point { x, y }))
}

pub fn rectangle(west: Int, south: Int, east: Int, north: Int) -> Outline {
  outline([(west, south), (east, south), (east, north), (west, north)])
}

// A plain model of the area that an outline shares with a square. It cuts the outline along each
// side of the square, and measures what's left by the shoelace formula.
pub fn area_inside(shape: Outline, west: Int, south: Int, size: Int) -> F64 {
  var ring = shape.edges.map(edge => (F64(edge.from.x - west), F64(edge.from.y - south)))
  ring = clip(ring, p => p.0)
  ring = clip(ring, p => p.1)
  ring = clip(ring, p => F64(size) - p.0)
  ring = clip(ring, p => F64(size) - p.1)

  var twice = 0.0
  for i, a in ring {
    b = ring[(i + 1) % ring.size]
    twice += a.0 * b.1 - b.0 * a.1
  }

  twice.abs() / 2.0
}

// Keeps the part of the ring where `depth` isn't negative.
fn clip(ring: [(F64, F64)], depth: fn((F64, F64)) -> F64) -> List<(F64, F64)> {
  var kept = List<(F64, F64)>()
  for i, a in ring {
    b = ring[(i + 1) % ring.size]
    if depth(a) >= 0.0 { kept.push(a) }
    if depth(a) * depth(b) < 0.0 {
      share = depth(a) / (depth(a) - depth(b))
      kept.push((a.0 + share * (b.0 - a.0), a.1 + share * (b.1 - a.1)))
    }
  }

  kept
}
