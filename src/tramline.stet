// The line from A to B that the tractor follows, and where a point lies as its driver sees it.
//
// The distance from A to B is a square root, so it's never worked out. Only its square is used, and
// each answer is rounded once.
import ./geometry { Coordinate, Point }

pub const mm_per_cm = 10

// A place in the plan, in centimetres.
pub data Site { east: Coordinate, north: Coordinate }

pub data Tramline { a: Site, b: Site } where a != b

pub fn Tramline.east(self) -> Int { @b.east - @a.east }
pub fn Tramline.north(self) -> Int { @b.north - @a.north }

pub fn Tramline.length_squared(self) -> i128 { i128(@east()) * @east() + i128(@north()) * @north() }

// Whether it isn't due north, south, east or west. Only then does `turn` have to round.
pub fn Tramline.is_slanting(self) -> Bool { @east() != 0 and @north() != 0 }

// Takes a point of the plan, and returns how far it is ahead of A, as x, and to the left of the
// line, as y. Both are to the nearest millimetre.
pub fn Tramline.turn(self, point: Point) -> Point {
  (east, north) = (i128(point.x - @a.east) * mm_per_cm, i128(point.y - @a.north) * mm_per_cm)
  Point {
    x: over_root(east * @east() + north * @north(), @length_squared()),
    y: over_root(north * @east() - east * @north(), @length_squared()),
  }
}

// Takes millimetres ahead of A and to the left of the line, and returns that place's east and north
// to the nearest centimetre. They may be beyond where a plan can reach.
pub fn Tramline.turn_back(self, ahead: Int, left: Int) -> (Int, Int) {
  square = @length_squared() * mm_per_cm * mm_per_cm
  (
    @a.east + over_root(i128(ahead) * @east() - i128(left) * @north(), square),
    @a.north + over_root(i128(ahead) * @north() + i128(left) * @east(), square),
  )
}

// Returns the whole number that's nearest to n / √square. A half is rounded away from zero.
fn over_root(n: i128, square: i128) -> Int {
  require square > 0

  twice_squared = (2 * n).mul_div(2 * n, square, :floor) else panic("a distance's square fits")
  size = (square_root(twice_squared) + 1) / 2
  if n < 0 { -size } else { size }
}

// It's rounded down. `Int.isqrt` doesn't take a number this large.
fn square_root(n: i128) -> Int {
  require 0 <= n < i128(1) << 124

  var low = 0, high = 1 << 62
  while high - low > 1 {
    middle = (low + high) / 2
    if i128(middle) * middle <= n { low = middle } else { high = middle }
  }

  low
}
