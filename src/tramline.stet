// The line from A to B that the tractor follows, and where a point lies as its driver sees it.
//
// The distance from A to B is a square root, so it's never worked out. Only its square is used, and
// each answer is rounded once.
part proofs/tramline

import ./geometry { Coordinate, Edge, Offset, Outline, Point }

pub const mm_per_cm = 10

// A place in the plan, in centimetres.
pub data Site { east: Coordinate, north: Coordinate }

pub data Tramline { a: Site, b: Site } where a != b

pub fn Tramline.east(self) -> Int { @b.east - @a.east }
pub fn Tramline.north(self) -> Int { @b.north - @a.north }

pub fn Tramline.length_squared(self) -> i128 { i128(@east()) * @east() + i128(@north()) * @north() }

// Whether it isn't due north, south, east or west. Only then does `turn` have to round.
pub fn Tramline.is_slanting(self) -> Bool { @east() != 0 and @north() != 0 }

// The ring that's `seen` is the one that's `drawn` in the plan, turned if there's a tramline.
pub spec fn is_view(seen: [Edge], drawn: [Edge], tramline: Tramline?) -> Bool {
  line = tramline else return seen == drawn
  seen.size == drawn.size and every i, edge in drawn {
    is_turned(seen[i].from, edge.from, line) and is_turned(seen[i].to, edge.to, line)
  }
}

pub spec fn is_turned(seen: Point, drawn: Point, line: Tramline) -> Bool {
  is_nearest(seen.x, 10 * ahead(drawn.x, drawn.y, 1, line), square_of(line))
    and is_nearest(seen.y, 10 * left(drawn.x, drawn.y, 1, line), square_of(line))
}

// How far (x / scale, y / scale) is ahead of A, times the scale and the distance from A to B.
pub spec fn ahead(x: Int, y: Int, scale: Int, line: Tramline) -> Int {
  (x - line.a.east * scale) * (line.b.east - line.a.east)
    + (y - line.a.north * scale) * (line.b.north - line.a.north)
}

// The same, for how far it is to the left of the line.
pub spec fn left(x: Int, y: Int, scale: Int, line: Tramline) -> Int {
  (y - line.a.north * scale) * (line.b.east - line.a.east)
    - (x - line.a.east * scale) * (line.b.north - line.a.north)
}

// The square of the distance from A to B.
pub spec fn square_of(line: Tramline) -> Int { ahead(line.b.east, line.b.north, 1, line) }

// Whether n / √square is within a half of the whole number.
pub spec fn is_nearest(whole: Int, n: Int, square: Int) -> Bool {
  not is_less(2 * n, 2 * whole - 1, square) and not is_more(2 * n, 2 * whole + 1, square)
}

// Whether n / √square is more than the limit. Squaring keeps the order, if the signs are kept too.
pub spec fn is_more(n: Int, limit: Int, square: Int) -> Bool {
  signed_square(n) > signed_square(limit) * square
}

pub spec fn is_less(n: Int, limit: Int, square: Int) -> Bool {
  signed_square(n) < signed_square(limit) * square
}

spec fn signed_square(n: Int) -> Int {
  if n < 0 { -(n * n) } else { n * n }
}

// Returns a plan's outline in the coordinates of its grid's frame.
pub fn view(drawn: Outline, tramline: Tramline?) -> Outline {
  claim is_view(result.edges, drawn.edges, tramline)

  line = tramline else return drawn
  prove every edge in drawn.edges {
    every seen: Point {
      not (is_turned(seen, edge.from, line) and is_turned(seen, edge.to, line))
    }
  } by {
    corners_stay_apart(edge, line)
  }

  Outline.rounded(drawn.edges.map(edge => Edge {
    from: line.turn(edge.from),
    to: line.turn(edge.to),
  }))
}

// Takes a point of the plan, and returns how far it is ahead of A, as x, and to the left of the
// line, as y. Both are to the nearest millimetre.
pub fn Tramline.turn(self, point: Point) -> Point {
  claim is_turned(result, point, self)

  (east, north) = (i128(point.x - @a.east) * mm_per_cm, i128(point.y - @a.north) * mm_per_cm)
  Point {
    x: over_root(east * @east() + north * @north(), @length_squared()),
    y: over_root(north * @east() - east * @north(), @length_squared()),
  }
}

// Takes millimetres ahead of A and to the left of the line, and returns that place's east and north
// to the nearest centimetre. They may be beyond where a plan can reach.
pub fn Tramline.turn_back(self, x: Int, y: Int) -> (Int, Int) {
  spec dx = @b.east - @a.east
  spec dy = @b.north - @a.north
  claim is_nearest(result.0 - @a.east, x * dx - y * dy, 100 * square_of(self))
  claim is_nearest(result.1 - @a.north, x * dy + y * dx, 100 * square_of(self))

  square = @length_squared() * mm_per_cm * mm_per_cm
  (
    @a.east + over_root(i128(x) * @east() - i128(y) * @north(), square),
    @a.north + over_root(i128(x) * @north() + i128(y) * @east(), square),
  )
}

// Returns the whole number that's nearest to n / √square. A half is rounded away from zero.
fn over_root(n: i128, square: i128) -> Int {
  require square > 0
  claim is_nearest(result, n, square)

  twice_squared = (2 * n).mul_div(2 * n, square, :floor) else panic("a distance's square fits")
  size = (square_root(twice_squared) + 1) / 2
  proof size_is_nearest(size, n, square, twice_squared)
  if n < 0 { -size } else { size }
}

// It's rounded down. `Int.isqrt` doesn't take a number this large.
fn square_root(n: i128) -> Int {
  require 0 <= n < i128(1) << 124
  claim 0 <= result and result * result <= n < (result + 1) * (result + 1)

  var low = 0, high = 1 << 62
  while high - low > 1 {
    // The root is always at least `low`, and less than `high`.
    invariant 0 <= low < high <= 1 << 62 and low * low <= n < high * high

    middle = (low + high) / 2
    if i128(middle) * middle <= n { low = middle } else { high = middle }
  }

  low
}
