// The distance from A to B is seldom a fraction, so proofs use one that's very near to it.
part of tramline

pub const length_scale = 1 << 56

spec fn root(n: Int) -> Int {
  claim result >= 0 and if n >= 0 { result * result <= n < (result + 1) * (result + 1) }

  if n <= 0 { return 0 }
  below = root(n - 1)
  if (below + 1) * (below + 1) <= n { below + 1 } else { below }
}

// The distance from A to B, times `length_scale`. It's rounded down if the line slants.
pub spec fn length_of(line: Tramline) -> Int {
  opaque

  claim result >= length_scale
  claim result * result
    <= square_of(line) * length_scale * length_scale
    <= (result + doubt(line)) * (result + doubt(line))
  claim if not line.is_slanting() {
    result == length_scale * (line.east().abs() + line.north().abs())
  }

  if line.is_slanting() {
    root(square_of(line) * length_scale * length_scale)
  } else {
    length_scale * (line.east().abs() + line.north().abs())
  }
}

pub spec fn doubt(line: Tramline) -> Int {
  if line.is_slanting() { 1 } else { 0 }
}

proof fn squares_keep_order(a: Int, b: Int) {
  claim (a < b) == (signed_square(a) < signed_square(b))
  claim (b < a) == (signed_square(b) < signed_square(a))
}

proof fn square_scales(n: Int, by_: Int) {
  require by_ > 0
  claim signed_square(n * by_) == signed_square(n) * (by_ * by_)
}

// Dividing by the fraction gives the same comparison, unless it's closer than an eighth of a step.
pub proof fn compare(n: Int, limit: Int, step: Int, line: Tramline) {
  spec gap = 8 * (n * length_scale - limit * length_of(line))
  spec error = doubt(line) * step * length_of(line)

  require step > 0, -(1 << 53) * step <= limit <= (1 << 53) * step

  claim if is_more(n, limit, square_of(line)) { gap > -error } else { gap <= error }
  claim if is_less(n, limit, square_of(line)) { gap < error } else { gap >= -error }

  spec short = length_of(line)
  spec long = short + doubt(line)
  spec middle = signed_square(limit) * (square_of(line) * length_scale * length_scale)
  square_scales(n, length_scale)
  square_scales(limit, short)
  square_scales(limit, long)
  squares_keep_order(n * length_scale, limit * short)
  squares_keep_order(n * length_scale, limit * long)
  if limit >= 0 {
    prove signed_square(limit * short) <= middle <= signed_square(limit * long)
  } else {
    prove signed_square(limit * long) <= middle <= signed_square(limit * short)
  }
}

// By the fraction, a turned corner is out by at most three quarters of a millimetre.
pub proof fn corner_is_near(seen: Point, drawn: Point, line: Tramline) {
  spec length = length_of(line)
  spec error = 3 * doubt(line) * length
  spec x = ahead(drawn.x, drawn.y, 1, line)
  spec y = left(drawn.x, drawn.y, 1, line)

  require is_turned(seen, drawn, line)

  claim -error <= 4 * (10 * x * length_scale - seen.x * length) <= error
  claim -error <= 4 * (10 * y * length_scale - seen.y * length) <= error

  spec east = 10 * (drawn.x - line.a.east)
  spec north = 10 * (drawn.y - line.a.north)
  nearest_is_near(seen.x, 10 * x, east * line.east().sign() + north * line.north().sign(), line)
  nearest_is_near(seen.y, 10 * y, north * line.east().sign() - east * line.north().sign(), line)
}

proof fn nearest_is_near(whole: Offset, n: Int, exact: Int, line: Tramline) {
  spec length = length_of(line)
  spec error = 3 * doubt(line) * length

  require is_nearest(whole, n, square_of(line))
  require line.is_slanting() or n == exact * (line.east().abs() + line.north().abs())

  claim -error <= 4 * (n * length_scale - whole * length) <= error

  compare(2 * n, 2 * whole - 1, 1, line)
  compare(2 * n, 2 * whole + 1, 1, line)
  if not line.is_slanting() {
    prove n * length_scale == exact * length
    prove exact == whole
  }
}

// An edge is at least 10 mm long, so its ends aren't rounded to one point.
proof fn corners_stay_apart(edge: Edge, line: Tramline) {
  require edge.from != edge.to
  claim every seen: Point {
    if is_turned(seen, edge.from, line) { not is_turned(seen, edge.to, line) }
  } by {
    if is_turned(seen, edge.to, line) {
      corner_is_near(seen, edge.from, line)
      corner_is_near(seen, edge.to, line)
      edge_is_long(edge, line)
    }
  }
}

proof fn edge_is_long(edge: Edge, line: Tramline) {
  spec x =
    length_scale * (ahead(edge.to.x, edge.to.y, 1, line) - ahead(edge.from.x, edge.from.y, 1, line))
  spec y =
    length_scale * (left(edge.to.x, edge.to.y, 1, line) - left(edge.from.x, edge.from.y, 1, line))
  spec length = length_of(line)

  require edge.from != edge.to

  claim not (-length <= 2 * x <= length and -length <= 2 * y <= length)

  spec dx = edge.to.x - edge.from.x
  spec dy = edge.to.y - edge.from.y
  prove dx * dx + dy * dy >= 1
  prove x * x + y * y == (dx * dx + dy * dy) * (square_of(line) * length_scale * length_scale)
  half_is_short(x, length)
  half_is_short(y, length)
}

proof fn half_is_short(n: Int, length: Int) {
  claim if -length <= 2 * n <= length { 4 * (n * n) <= length * length }
}

proof fn size_is_nearest(size: Int, n: Int, square: Int, quotient: Int) {
  spec (below, above) = (2 * size - 1, 2 * size + 1)

  require square > 0, size >= 0, quotient * square <= 4 * (n * n) < (quotient + 1) * square
  require size == 0 or below * below <= quotient, quotient < above * above

  claim is_nearest(if n < 0 { -size } else { size }, n, square)
}
