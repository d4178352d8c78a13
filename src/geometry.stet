// Points and outlines on flat ground. Lengths are whole centimetres, or whole millimetres once
// they're turned to a tramline, so every test here is exact.
import graph { UnionFind }

pub const max_coordinate = 2_000_000_000  // The file holds a coordinate in 32 bits.

pub type Coordinate = Int where -max_coordinate <= it <= max_coordinate

// A point's x or y. There's room for the millimetres between any two places in a plan.
pub type Offset = Int where -30 * max_coordinate <= it <= 30 * max_coordinate

// A length as people write it. Its `units` are centimetres.
pub type Metres = Decimal(2)

// x grows to the east, and y to the north.
pub data Point { x: Offset, y: Offset }

pub data Edge { from: Point, to: Point }

pub fn Edge.west(self) -> Offset { min(@from.x, @to.x) }
pub fn Edge.east(self) -> Offset { max(@from.x, @to.x) }
pub fn Edge.south(self) -> Offset { min(@from.y, @to.y) }
pub fn Edge.north(self) -> Offset { max(@from.y, @to.y) }

// Positive if (x, y) is to the left of the edge's line, negative to the right, and zero on it.
pub fn Edge.side_of(self, x: Int, y: Int) -> i128 {
  i128(@to.x - @from.x) * (i128(y) - @from.y) - i128(@to.y - @from.y) * (i128(x) - @from.x)
}

// The edge's share of the winding number at the point that's halfway between two others: 1 if it
// passes northward on the east, -1 if it passes southward there, and otherwise 0. That point may be
// on a half centimetre, so the numbers here are doubled.
pub fn Edge.turns_around_middle(self, a: (Int, Int), b: (Int, Int)) -> Int {
  if not (2 * @south() <= i128(a.1) + b.1 < 2 * @north()) { return 0 }
  side = @side_of(a.0, a.1) + @side_of(b.0, b.1)
  if @from.y < @to.y {
    if side > 0 { 1 } else { 0 }
  } else {
    if side < 0 { -1 } else { 0 }
  }
}

// Whether the other edge has an end on each side of this one's line.
fn Edge.separates(self, other: Edge) -> Bool {
  @side_of(other.from.x, other.from.y).sign() * @side_of(other.to.x, other.to.y).sign() < 0
}

// A closed ring of edges, which may touch itself. One from `new` goes the same way around all of
// its inside.
pub type Outline { pub readonly edges: List<Edge> }
  claim is_ring(@edges)

pub spec fn is_ring(edges: [Edge]) -> Bool {
  (every edge in edges { edge.from != edge.to })
    and is_chain(edges)
    and edges.size > 0
    and edges[edges.size - 1].to == edges[0].from
}

pub spec fn is_chain(edges: [Edge]) -> Bool {
  every i in 1..edges.size { edges[i - 1].to == edges[i].from }
}

pub table BadOutline | message: Str {
  no_area            | "the outline has no area"
  crosses_itself     | "the outline crosses itself, so check the order of its corners"
  undoes_itself      | "the outline goes around some ground and back again, which leaves that ground out"
}

pub spec fn edges_of(corners: [Point]) -> [Edge] { edges_before(corners, corners.size) }

spec fn edges_before(corners: [Point], end: Int) -> [Edge] {
  range_list(0, min(end, corners.size))
    .map(i => Edge { from: corners[i], to: corners[if i + 1 == corners.size { 0 } else { i + 1 }] })
    .filter(edge => edge.from != edge.to)
}

// Joins each corner to the next, and the last to the first. Repeats of a corner are ignored.
pub fn Outline.new(corners: [Point]) -> Outline {
  claim if succeeds { result.edges == edges_of(corners) }

  var edges = List<Edge>()
  for i, from in corners {
    invariant edges == edges_before(corners, i)
    invariant is_chain(edges) and every edge in edges { edge.from != edge.to }
    invariant if edges.is_empty() {
      corners.is_empty() or corners[0] == corners[if i == corners.size { 0 } else { i }]
    } else {
      corners.size > 0
        and edges[0].from == corners[0]
        and edges[edges.size - 1].to == corners[if i == corners.size { 0 } else { i }]
    }

    to = corners[if i + 1 == corners.size { 0 } else { i + 1 }]
    if from != to { edges.push(Edge { from, to }) }
  }

  if edges.is_empty() { fail BadOutline.no_area }

  // Two corners in the wrong order make a bow tie, which would leave half of a strip unprotected.
  if has_crossing(edges) { fail BadOutline.crosses_itself }

  passes = count_passes(edges)
  if goes_both_ways(passes) { fail BadOutline.crosses_itself }
  if has_undone_loop(edges, passes) { fail BadOutline.undoes_itself }
  if passes.all((_, count) => count == 0) { fail BadOutline.no_area }
  Outline { edges }
}

// For an accepted outline whose corners were rounded. Close edges may now cross, which is no
// mistake of the farmer's, so it isn't checked again.
pub fn Outline.rounded(take edges: List<Edge>) -> Outline {
  proved require is_ring(edges)

  Outline { edges }
}

fn has_crossing(edges: [Edge]) -> Bool {
  from_south = edges.sorted_by(edge => edge.south())
  for i, edge in from_south {
    for other in from_south[i + 1..] {
      if other.south() >= edge.north() { break }
      if edge.separates(other) and other.separates(edge) { return true }
    }
  }

  false
}

// Cuts the edges at every corner that lies on them. Returns each piece, from its southern or else
// its western end, with how many more times the outline goes along it that way than back.
fn count_passes(edges: [Edge]) -> Map<Edge, Int> {
  var corners = edges.map(edge => edge.from), passes = Map<Edge, Int>()
  corners.sort_by(corner => corner.order())
  corners.dedup()
  for edge in edges {
    (start, end) = (edge.from.order(), edge.to.order())
    first = corners.partition_point(corner => corner.order() < min(start, end))
    after = corners.partition_point(corner => corner.order() <= max(start, end))
    stops = corners[first..after].filter(corner => edge.side_of(corner.x, corner.y) == 0)
    for i in 1..stops.size {
      piece = Edge { from: stops[i - 1], to: stops[i] }
      passes.get_or_insert(piece, 0) += if start < end { 1 } else { -1 }
    }
  }

  passes
}

fn Point.order(self) -> (Offset, Offset) { (@y, @x) }

// Whether the outline goes clockwise around some ground and anticlockwise around some other, as a
// bow tie does that crosses at a corner. Every patch of inside ground has a piece for its east
// side, and no pieces cross, so it's enough to look just west of the middle of each.
fn goes_both_ways(passes: Map<Edge, Int>) -> Bool {
  // With no more pieces than corners there's only one patch, as in most outlines.
  if passes.size <= Set.of(passes.keys().flat_map(piece => [piece.from, piece.to])).size {
    return false
  }

  var sides = passes.entry_list().filter(side => side.key.from.y != side.key.to.y)
  sides.sort_by(side => side.key.south())
  var windings = sides.map(side => side.value)
  for i, side in sides {
    for j in i + 1..sides.size {
      other = sides[j]
      if other.key.south() >= side.key.north() { break }
      windings[i] += other.value * other.key.turns_around(side.key)
      windings[j] += side.value * side.key.turns_around(other.key)
    }
  }

  windings.any(winding => winding > 0) and windings.any(winding => winding < 0)
}

fn Edge.turns_around(self, piece: Edge) -> Int {
  @turns_around_middle((piece.from.x, piece.from.y), (piece.to.x, piece.to.y))
}

// A piece that's drawn there and back bounds nothing. That's harmless if it leads to a hole, to
// another part or to nowhere. But if it closes a loop, with nothing inside on either hand, then
// ground that looks fenced in wouldn't count.
fn has_undone_loop(edges: [Edge], passes: Map<Edge, Int>) -> Bool {
  retraced = passes.filter_map((piece, count) => if count == 0 { piece } else { none })
  if retraced.is_empty() { return false }

  numbers = Map.of_pairs(List.filled_by(edges.size, i => (edges[i].from, Size(i))))
  var joined = UnionFind.new()
  for piece, count in passes {
    if count != 0 { _ = joined.union(numbers[piece.from], numbers[piece.to]) }
  }

  for piece in retraced {
    if edges.sum(edge => edge.turns_around(piece)) != 0 { continue }
    if not joined.union(numbers[piece.from], numbers[piece.to]) { return true }
  }

  false
}
