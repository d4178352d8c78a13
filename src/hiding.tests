import ./shapes { Triangle, outline, rectangle }

test "a zone is hidden by later ones, alone or together, and never by earlier ones" {
  (hollow, field) = (rectangle(10, 10, 30, 20), rectangle(0, 0, 40, 30))
  (west, east) = (rectangle(0, 0, 20, 30), rectangle(20, 0, 40, 30))
  expect find_hidden([]) == []
  expect find_hidden([hollow, field]) == [true, false]
  expect find_hidden([field, hollow]) == [false, false]
  expect find_hidden([hollow, west, east]) == [true, false, false]
  expect find_hidden([west, hollow, east]) == [false, false, false]
  expect find_hidden([field, field, field]) == [true, true, false]
}

test "ground that's covered twice only counts once" {
  half = rectangle(0, 0, 20, 30)
  expect find_hidden([rectangle(0, 0, 40, 30), half, half]) == [false, true, false]
}

test "the line is at 99%, to within 0.0001 points" {
  zone = rectangle(0, 0, 1_000_000, 7)
  expect find_hidden([zone, rectangle(0, 0, 990_001, 7)])[0]
  expect not find_hidden([zone, rectangle(0, 0, 989_999, 7)])[0]
}

test "a hole isn't part of a zone, and ground that's wound around twice counts once" {
  outer = [(0, 0), (40, 0), (40, 40), (0, 40), (0, 0)]
  hole = [(10, 10), (10, 30), (30, 30), (30, 10), (10, 10)]
  (frame, middle) = (outline(outer[..] + hole), outline(hole))
  expect find_hidden([middle, frame]) == [false, false]
  expect find_hidden([frame, middle]) == [false, false]
  expect areas_showing([frame]) == [1200.0]
  expect areas_showing([middle, outline(outer[..] + hole.reversed())]) == [0.0, 1600.0]
}

const widest = 4096 * 65_535
type Length = Int where 10_000_000 <= it < widest
type Shift = Int where -max_coordinate <= it <= max_coordinate - widest

test "a sliver of half a square centimetre is measured as well, however long and wherever it is" (
  length: Length,
  shift: Shift,
) {
  // The sliver narrows to its tip, so a tenth of its length there is 1% of its area.
  (tip, end) = (shift, shift + length)
  sliver = outline([(tip, tip), (end, end - 1), (end + 1, end)])
  for (cut, is_hidden) in [
    (length * 99_994 / 1_000_000, true),
    (length * 100_006 / 1_000_000, false),
  ] {
    expect find_hidden([sliver, rectangle(tip + cut, tip, end + 1, end)]) == [is_hidden, false]
  }

  // These share its long sides, and cover none of it.
  above = outline([(tip, tip), (end + 1, end), (tip, end)])
  below = outline([(tip, tip), (end, tip), (end, end - 1)])
  expect (areas_showing([sliver, above, below])[0] - 0.5).abs() < 1e-8
}

// The area of the ring that none of the convex outlines covers.
fn plain_uncovered(ring: shapes.Ring, covers: [Outline]) -> F64 {
  top = covers.last() else return shapes.ring_area(ring)
  others = covers[..covers.size - 1]
  plain_uncovered(ring, others) - plain_uncovered(shapes.clip_to_convex(ring, top), others)
}

type Lean = Int where -10_000_000 <= it <= 10_000_000

test "overlapping triangles agree with plain clipping, even when they're sheared into slivers" (
  triangles: [Triangle; 6],
  lean: Lean,
  shift: Shift,
) {
  drawn = triangles.filter_map(triangle => triangle.crowded().outline())

  // Shearing keeps every area.
  sheared = drawn.map(shape => {
    outline(shape.edges.map(edge => {
      x = edge.from.x + lean.abs() * if lean < 0 { 12 - edge.from.y } else { edge.from.y }
      (shift + x, shift + x + edge.from.y)
    }))
  })

  for outlines in [drawn, sheared] {
    (areas, hidden) = (areas_showing(outlines), find_hidden(outlines))
    for i, shape in drawn {
      ring = shape.edges.map(edge => (F64(edge.from.x), F64(edge.from.y)))
      share = plain_uncovered(ring, drawn[i + 1..]) / shapes.ring_area(ring)
      expect (areas[i] / shapes.ring_area(ring) - share).abs() < 1e-8
      expect hidden[i] == (share < 0.01) or (share - 0.01).abs() < 1e-6
    }
  }
}
