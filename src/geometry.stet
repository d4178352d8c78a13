// Points and outlines on flat ground. Lengths are whole centimetres, so every test here is exact.

pub const max_coordinate = 2_000_000_000  // The file holds a coordinate in 32 bits.

pub type Coordinate = Int where -max_coordinate <= it <= max_coordinate

// A length as people write it. Its `units` are centimetres.
pub type Metres = Decimal(2)

// x grows to the east, and y to the north.
pub data Point { x: Coordinate, y: Coordinate }

pub data Edge { from: Point, to: Point }

pub fn Edge.west(self) -> Coordinate { min(@from.x, @to.x) }
pub fn Edge.east(self) -> Coordinate { max(@from.x, @to.x) }
pub fn Edge.south(self) -> Coordinate { min(@from.y, @to.y) }
pub fn Edge.north(self) -> Coordinate { max(@from.y, @to.y) }

// Positive if (x, y) is to the left of the edge's line, negative to the right, and zero on it.
pub fn Edge.side_of(self, x: Int, y: Int) -> i128 {
  i128(@to.x - @from.x) * (i128(y) - @from.y) - i128(@to.y - @from.y) * (i128(x) - @from.x)
}

// Whether the other edge has an end on each side of this one's line.
fn Edge.separates(self, other: Edge) -> Bool {
  @side_of(other.from.x, other.from.y).sign() * @side_of(other.to.x, other.to.y).sign() < 0
}

// A closed ring of edges, in either direction. It may touch itself.
pub type Outline { pub readonly edges: List<Edge> }
  claim every edge in @edges { edge.from != edge.to }

pub table BadOutline | message: Str {
  no_area            | "the outline has no area"
  crosses_itself     | "the outline crosses itself, so check the order of its corners"
}

// Joins each corner to the next, and the last to the first. Repeats of a corner are ignored.
pub fn Outline.new(corners: [Point]) -> Outline {
  var edges = List<Edge>()
  for i, from in corners {
    to = corners[(i + 1) % corners.size]
    if from != to { edges.push(Edge { from, to }) }
  }

  first = edges.first() else fail BadOutline.no_area
  if corners.all(corner => first.side_of(corner.x, corner.y) == 0) { fail BadOutline.no_area }

  // Two corners in the wrong order make a bow tie, which would leave half of a strip unprotected.
  if has_crossing(edges) { fail BadOutline.crosses_itself }
  Outline { edges }
}

fn has_crossing(edges: [Edge]) -> Bool {
  from_south = edges.sorted_by(edge => edge.south())
  for i, edge in from_south {
    for other in from_south[i + 1..] {
      if other.south() >= edge.north() { break }
      if edge.separates(other) and other.separates(edge) { return true }
    }
  }

  false
}
