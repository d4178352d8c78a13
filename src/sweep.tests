import ./shapes { rectangle }

fn trapezoids_of(outlines: [Outline], limits: [Int]) -> List<Trapezoid> {
  var sweep = Sweep(outlines, outline => outline), found = List<Trapezoid>()
  for limit in limits { sweep.advance(limit, trapezoid => found.push(trapezoid)) }
  found
}

test "a corner only cuts the ground that it touches" {
  steps = List.filled_by(100, i => rectangle(20 * i, i, 20 * i + 10, 1000 + i))
  expect trapezoids_of(steps, [2000]).map(trapezoid => trapezoid.area())
    == List.filled(100, 10_000.0)
}

// With so few places, corners and edges often fall together, and several edges cross at one point.
type Near = Int where 0 <= it <= 6

// The ring may cross itself or have no area, as a zone may once it's turned.
fn ring_of(corners: [(Near, Near)]) -> Outline? {
  points = corners.map(((x, y)) => Point { x, y })
  edges = List
    .filled_by(points.size, i => Edge { from: points[i], to: points[(i + 1) % points.size] })
    .filter(edge => edge.from != edge.to)
  if edges.is_empty() { none } else { Outline.rounded(edges) }
}

fn passes_east_of(edge: Edge, x: F64, y: F64) -> Bool {
  F64(edge.south()) < y < F64(edge.north())
    and F64(edge.from.x) + (y - F64(edge.from.y)) * F64(run(edge)) / F64(rise(edge)) > x
}

fn winds_around(outline: Outline, x: F64, y: F64) -> Bool {
  outline.edges.sum(edge => if passes_east_of(edge, x, y) { rise(edge).sign() } else { 0 }) != 0
}

fn Trapezoid.has(self, x: F64, y: F64) -> Bool {
  F64(@bottom.whole) + @bottom.part < y < F64(@top.whole) + @top.part
    and passes_east_of(@sides.east, x, y)
    and not passes_east_of(@sides.west, x, y)
}

test "a spot is in one trapezoid, of the latest outline that winds around it, or else in none" (
  rings: [[(Near, Near); 5]; 5],
  stop: Near,
) {
  outlines = rings.filter_map(corners => ring_of(corners))
  trapezoids = trapezoids_of(outlines, [stop, 6])
  for i in 0..24 {
    for j in 0..24 {
      // No edge goes through these spots.
      (x, y) = (F64(i) / 4.0 + 0.123_457, F64(j) / 4.0 + 0.071_113)
      owners =
        trapezoids.filter(trapezoid => trapezoid.has(x, y)).map(trapezoid => trapezoid.outline)
      expect owners.size <= 1
      expect owners.first() == outlines.find_last_where(outline => winds_around(outline, x, y))
    }
  }
}
