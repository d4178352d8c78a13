import ./shapes { outline }

test "an outline is closed, whether or not its first corner is repeated" {
  triangle = outline([(0, 0), (4, 0), (0, 3)])
  expect triangle.edges.size == 3 and triangle.edges[2].to == Point { x: 0, y: 0 }
  expect outline([(0, 0), (4, 0), (4, 0), (0, 3), (0, 0)]) == triangle
}

test "an outline with no area is refused" {
  expect outline([]) fails :no_area
  expect outline([(1, 1), (1, 1), (1, 1)]) fails :no_area
  expect outline([(0, 0), (2, 2), (5, 5)]) fails :no_area
}

test "a bow tie is refused, even at the ends of the earth" {
  n = each(1, max_coordinate)
  expect outline([(-n, -n), (n, n), (n, -n), (-n, n)]) fails :crosses_itself
}

test "an outline may touch itself, as one with a keyhole does" {
  outer = [(0, 0), (9, 0), (9, 9), (0, 9), (0, 0)]
  hole = [(3, 3), (3, 6), (6, 6), (6, 3), (3, 3)]
  expect outline(outer[..] + hole).edges.size == 10
}

type Small = Int where 0 <= it <= 5

test "the sweep finds a crossing if any pair of edges has one" (ends: List<[Small; 4]>) {
  edges = ends.map(n => Edge { from: Point { x: n[0], y: n[1] }, to: Point { x: n[2], y: n[3] } })
  expect has_crossing(edges) == edges.any(a => edges.any(b => a.separates(b) and b.separates(a)))
}
