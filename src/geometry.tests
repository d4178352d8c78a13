import ./shapes { outline }

test "an outline is closed, whether or not its first corner is repeated" {
  triangle = outline([(0, 0), (4, 0), (0, 3)])
  expect triangle.edges.size == 3 and triangle.edges[2].to == Point { x: 0, y: 0 }
  expect outline([(0, 0), (4, 0), (4, 0), (0, 3), (0, 0)]) == triangle
}

test "an outline with no area is refused" {
  expect outline([]) fails :no_area
  expect outline([(1, 1), (1, 1), (1, 1)]) fails :no_area
  expect outline([(0, 0), (2, 2), (5, 5)]) fails :no_area
  expect outline([(0, 0), (4, 0), (4, 2), (4, 0)]) fails :no_area
}

test "a bow tie is refused, even at the ends of the earth" {
  n = each(1, max_coordinate)
  expect outline([(-n, -n), (n, n), (n, -n), (-n, n)]) fails :crosses_itself
}

test "an outline may touch itself, as one with a keyhole does" {
  outer = [(0, 0), (9, 0), (9, 9), (0, 9), (0, 0)]
  hole = [(3, 3), (3, 6), (6, 6), (6, 3), (3, 3)]
  expect outline(outer[..] + hole).edges.size == 10
}

test "an outline that goes around and back again is refused" {
  around = [(0, 0), (40, 0), (40, 20), (0, 20), (0, 0)]
  expect outline(around[..] + [(0, 20), (40, 20), (40, 0)]) fails :undoes_itself

  // The way back needn't have the same corners.
  slanting = [(0, 0), (9, 3), (0, 6), (0, 0)]
  expect outline(slanting[..] + [(0, 2), (0, 6), (3, 5), (9, 3), (6, 2)]) fails :undoes_itself

  // Nor does it help if another part has an area, or is one side of the loop.
  expect outline(
    around[..] + [(0, 20), (40, 20), (40, 0), (0, 0), (-9, 0), (0, -9)]
  ) fails :undoes_itself
  expect outline(around[..] + [(0, 20), (40, 20), (40, 0), (20, -9)]) fails :undoes_itself
}

test "an outline may go there and back to reach another part, or to no purpose" {
  pond = [(0, 0), (9, 0), (9, 9), (0, 9), (0, 0)]
  expect outline(pond[..] + [(-5, -1), (-9, -1), (-9, -9), (-5, -1)]) succeeds
  expect outline(pond[..] + [(-5, -1), (-5, -7), (-5, -1)]) succeeds
  expect outline(pond[..] + [(9, 9)]) succeeds
}

type Small = Int where 0 <= it <= 5

test "the sweep finds a crossing if any pair of edges has one" (ends: List<[Small; 4]>) {
  edges = ends.map(n => Edge { from: Point { x: n[0], y: n[1] }, to: Point { x: n[2], y: n[3] } })
  expect has_crossing(edges) == edges.any(a => edges.any(b => a.separates(b) and b.separates(a)))
}
