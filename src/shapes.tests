// Outlines and places for the tests of other modules.
import ./geometry { Outline, Point }
import ./grid { Block, Place }
import ./tramline { Site, Tramline }

pub fn line(a: (Int, Int), b: (Int, Int)) -> Tramline {
  Tramline { a: Site { east: a.0, north: a.1 }, b: Site { east: b.0, north: b.1 } }
}

pub fn upright(west: Int, south: Int) -> Place { :upright(Site { east: west, north: south }) }

pub fn turned(a: (Int, Int), b: (Int, Int), first_column: Int, first_row: Int) -> Place {
  :turned(Block { line: line(a, b), first_column, first_row })
}

pub fn outline(corners: [(Int, Int)]) -> Outline {
  Outline(corners.map(((x, y)) => Point { x, y }))
}

pub fn rectangle(west: Int, south: Int, east: Int, north: Int) -> Outline {
  outline([(west, south), (east, south), (east, north), (west, north)])
}

// With so few places, the corners and edges of generated triangles often fall together.
pub type Near = Int where -12 <= it <= 12
pub data Triangle { xs: [Near; 3], ys: [Near; 3] }

// It's none if the corners are in a line.
pub fn Triangle.outline(self) -> Outline? {
  outline(List.filled_by(3, i => (Int(@xs[i]), Int(@ys[i])))) catch _ { return none }
}

// Folds the corners into the square from 0 to 12, where triangles overlap more often.
pub fn Triangle.crowded(self) -> Triangle {
  var folded = copy self
  for i in 0..3 { (folded.xs[i], folded.ys[i]) = (@xs[i].abs(), @ys[i].abs()) }
  folded
}

// The rest is a plain model of areas, which cuts a ring of corners along straight lines.
pub type Ring = List<(F64, F64)>

pub fn square(west: Int, south: Int, size: Int) -> Ring {
  rectangle(west, south, west + size, south + size).edges.map(e => (F64(e.from.x), F64(e.from.y)))
}

// This is the shoelace formula.
pub fn ring_area(ring: Ring) -> F64 {
  var twice = 0.0
  for i, a in ring {
    b = ring[(i + 1) % ring.size]
    twice += a.0 * b.1 - b.0 * a.1
  }

  twice.abs() / 2.0
}

pub fn clip_to_convex(ring: Ring, shape: Outline) -> Ring {
  turn = shape.edges.sum(e => e.from.x * e.to.y - e.to.x * e.from.y).sign()
  var kept = copy ring
  for edge in shape.edges {
    (dx, dy) = (F64(turn * (edge.to.x - edge.from.x)), F64(turn * (edge.to.y - edge.from.y)))
    kept = clip(kept, p => dx * (p.1 - F64(edge.from.y)) - dy * (p.0 - F64(edge.from.x)))
  }

  kept
}

// The area of the ring that's in a window, which is convex and goes anticlockwise.
pub fn area_within(ring: Ring, window: Ring) -> F64 { ring_area(clip_to_window(ring, window)) }

// Whether the window has some of the ring's ground, or of its outline, as it may have of a spike.
pub fn reaches(ring: Ring, window: Ring) -> Bool {
  edges: List<Ring> = List.filled_by(ring.size, i => [ring[i], ring[(i + 1) % ring.size]])
  area_within(ring, window) > 1e-9 or edges.any(edge => not clip_to_window(edge, window).is_empty())
}

fn clip_to_window(ring: Ring, window: Ring) -> Ring {
  var kept = copy ring
  for i, a in window {
    b = window[(i + 1) % window.size]
    kept = clip(kept, p => (b.0 - a.0) * (p.1 - a.1) - (b.1 - a.1) * (p.0 - a.0))
  }

  kept
}

// Keeps the part of the ring where `depth` isn't negative.
fn clip(ring: Ring, depth: fn((F64, F64)) -> F64) -> Ring {
  var kept = List<(F64, F64)>()
  for i, a in ring {
    b = ring[(i + 1) % ring.size]
    if depth(a) >= 0.0 { kept.push(a) }
    if depth(a) * depth(b) < 0.0 {
      share = depth(a) / (depth(a) - depth(b))
      kept.push((a.0 + share * (b.0 - a.0), a.1 + share * (b.1 - a.1)))
    }
  }

  kept
}

pub type Reach = Int where 1 <= it <= 9

// A star around (10, 10), which reaches this far in each of eight directions. Most have bays.
pub fn star(reaches: [Reach; 8]) -> Outline {
  ways = [(1, 0), (1, 1), (0, 1), (-1, 1), (-1, 0), (-1, -1), (0, -1), (1, -1)]
  outline(List.filled_by(8, i => (10 + ways[i].0 * reaches[i], 10 + ways[i].1 * reaches[i])))
}

// The area that any simple outline shares with a square.
pub fn area_in_square(shape: Outline, west: Int, south: Int, size: Int) -> F64 {
  ring = shape.edges.map(edge => (F64(edge.from.x), F64(edge.from.y)))
  ring_area(clip_to_convex(ring, rectangle(west, south, west + size, south + size)))
}
