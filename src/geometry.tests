import ./shapes { outline }

test "an outline is closed, whether or not its first corner is repeated" {
  triangle = outline([(0, 0), (4, 0), (0, 3)])
  expect triangle.edges.size == 3 and triangle.edges[2].to == Point { x: 0, y: 0 }
  expect outline([(0, 0), (4, 0), (4, 0), (0, 3), (0, 0)]) == triangle
}

test "an outline with no area is refused" {
  expect outline([]) fails :no_area
  expect outline([(1, 1), (1, 1), (1, 1)]) fails :no_area
  expect outline([(0, 0), (2, 2), (5, 5)]) fails :no_area
  expect outline([(0, 0), (4, 0), (4, 2), (4, 0)]) fails :no_area
}

test "a bow tie is refused, even at the ends of the earth" {
  n = each(1, max_coordinate)
  expect outline([(-n, -n), (n, n), (n, -n), (-n, n)]) fails :crosses_itself
}

test "an outline may touch itself, as one with a keyhole does" {
  outer = [(0, 0), (9, 0), (9, 9), (0, 9), (0, 0)]
  hole = [(3, 3), (3, 6), (6, 6), (6, 3), (3, 3)]
  expect outline(outer[..] + hole).edges.size == 10
}

test "an outline that goes around and back again is refused" {
  around = [(0, 0), (40, 0), (40, 20), (0, 20), (0, 0)]
  expect outline(around[..] + [(0, 20), (40, 20), (40, 0)]) fails :undoes_itself

  // The way back needn't have the same corners.
  slanting = [(0, 0), (9, 3), (0, 6), (0, 0)]
  expect outline(slanting[..] + [(0, 2), (0, 6), (3, 5), (9, 3), (6, 2)]) fails :undoes_itself

  // Nor does it help if another part has an area, or is one side of the loop.
  expect outline(
    around[..] + [(0, 20), (40, 20), (40, 0), (0, 0), (-9, 0), (0, -9)]
  ) fails :undoes_itself
  expect outline(around[..] + [(0, 20), (40, 20), (40, 0), (20, -9)]) fails :undoes_itself
}

test "an outline may go there and back to reach another part, or to no purpose" {
  pond = [(0, 0), (9, 0), (9, 9), (0, 9), (0, 0)]
  expect outline(pond[..] + [(-5, -1), (-9, -1), (-9, -9), (-5, -1)]) succeeds
  expect outline(pond[..] + [(-5, -1), (-5, -7), (-5, -1)]) succeeds
  expect outline(pond[..] + [(9, 9)]) succeeds
}

test "linked parts that are drawn opposite ways count as crossing, whatever else is wrong" {
  pond = [(0, 0), (9, 0), (9, 9), (0, 9), (0, 0)]
  both = pond[..] + [(-5, -1), (-9, -9), (-9, -1), (-5, -1), (0, 0)]
  expect outline(both) fails :crosses_itself

  undone = [(-1, 9), (-5, 9), (0, 0), (-5, 9), (-1, 9)]
  expect outline(pond[..] + undone) fails :undoes_itself
  expect outline(both[..] + undone) fails :crosses_itself
}

test "a crossing at a corner is let through if all the inside ground goes one way" {
  curl = [(0, 0), (9, 0), (9, 9), (5, 9), (3, 5), (7, 5), (5, 9), (0, 9)]
  spike = [(0, 0), (9, 0), (9, 5), (9, 9), (0, 9), (0, 5), (9, 5), (12, 5), (9, 5), (0, 5)]
  expect outline(curl) succeeds
  expect outline(spike) succeeds
}

type Small = Int where 0 <= it <= 5

test "the sweep finds a crossing if any pair of edges has one" (ends: List<[Small; 4]>) {
  edges = ends.map(n => Edge { from: Point { x: n[0], y: n[1] }, to: Point { x: n[2], y: n[3] } })
  expect has_crossing(edges) == edges.any(a => edges.any(b => a.separates(b) and b.separates(a)))
}

// The rest is a plain model of the rule on crossings, for outlines with a few small corners.
type Corner = (Int, Int)

fn turn(a: Corner, b: Corner, c: Corner) -> Int {
  ((b.0 - a.0) * (c.1 - a.1) - (b.1 - a.1) * (c.0 - a.0)).sign()
}

fn sides(corners: [Corner]) -> List<(Corner, Corner)> {
  List.filled_by(corners.size, i => (corners[i], corners[(i + 1) % corners.size]))
}

fn crosses_between_corners(corners: [Corner]) -> Bool {
  all = sides(corners)
  all.any(((a, b)) => {
    all.any(((c, d)) => turn(a, b, c) * turn(a, b, d) < 0 and turn(c, d, a) * turn(c, d, b) < 0)
  })
}

// This looks north from the spot, where the code looks east. It's none on the outline itself.
fn winding_at(spot: Corner, ring: [(Corner, Corner)]) -> Int? {
  var winding = 0
  for (a, b) in ring {
    if turn(a, b, spot) == 0 and min(a, b) <= spot <= max(a, b) { return none }
    if b.0 <= spot.0 < a.0 and turn(a, b, spot) > 0 { winding += 1 }
    if a.0 <= spot.0 < b.0 and turn(a, b, spot) < 0 { winding -= 1 }
  }

  winding
}

// Each patch of ground holds a triangle of corners, whose centre is on thirds of a centimetre.
fn is_wound_both_ways(corners: [Corner], size: Int) -> Bool {
  ring = sides(corners.map(((x, y)) => (3 * x, 3 * y)))
  var ways = Set<Int>()
  for x in 1..3 * size {
    for y in 1..3 * size {
      _ = ways.add((winding_at((x, y), ring) else continue).sign())
    }
  }

  ways.has(1) and ways.has(-1)
}

fn is_said_to_cross(corners: [Corner]) -> Bool {
  _ = outline(corners) catch problem { return problem is :crosses_itself }
  false
}

test "of all outlines of up to six corners on a 3 by 3 lattice, just the right ones cross" {
  var misjudged = List<List<Corner>>()
  for number in 0..Int(9).pow(6) {
    places = List.filled_by(6, i => number / Int(9).pow(i) % 9)
    if places[0] != places.min() { continue }  // It's the same ring, from another corner.
    corners = places.map(place => (place % 3, place / 3))
    crosses = crosses_between_corners(corners) or is_wound_both_ways(corners, 2)
    if is_said_to_cross(corners) != crosses { misjudged.push(corners) }
  }

  expect misjudged.first() is none
}

type Line = Int where 0 <= it <= 4

test "an outline that only meets itself at corners is refused exactly if it goes both ways" (
  stops: [(Line, Line); 24],
) {
  var corners = List<Corner>()
  for (x, y) in stops {
    corners.push((x, y))
    if crosses_between_corners(corners) { _ = corners.pop() }

    // Stretching it to the ends of the earth changes nothing.
    expected = is_wound_both_ways(corners, 4)
    far = corners.map(((a, b)) => ((a - 2) * max_coordinate / 2, (b - 2) * max_coordinate / 2))
    expect is_said_to_cross(corners) == expected and is_said_to_cross(far) == expected
  }
}
