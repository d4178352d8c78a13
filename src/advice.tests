import ./shapes { outline, rectangle }

fn advice_for(zones: [(Outline, Rate)], cell_size: Int = 100) -> List<List<Rate>> {
  area = Grid.covering(zones.map(zone => zone.0), cell_size) else panic("the zones fit a grid")
  advised_rates(zones.map(((outline, rate)) => Zone { outline, rate }), area)
}

test "a cell gets the mean of its zones, weighted by area" {
  expect advice_for([(rectangle(0, 0, 125, 100), 200), (rectangle(125, 0, 300, 100), 40)])
    == [[200, 80, 40]]
}

test "ground outside every zone counts as zero" {
  expect advice_for([(outline([(0, 0), (200, 0), (0, 200)]), 80)]) == [[80, 40], [40, 0]]
  expect advice_for([(outline([(0, 0), (0, 100), (400, 0)]), 80)]) == [[70, 50, 30, 10]]
}

test "the later zone wins, even with a rate of zero" {
  (field, island) = (rectangle(0, 0, 300, 100), rectangle(100, 0, 250, 100))
  expect advice_for([(field, 100), (island, 0)]) == [[100, 0, 50]]
  expect advice_for([(island, 0), (field, 100)]) == [[100, 100, 100]]
}

test "edges may cross in the middle of a cell" {
  // Each triangle is half of the cell, and they share a quarter of it.
  left = outline([(0, 0), (100, 0), (0, 100)])
  right = outline([(0, 0), (100, 0), (100, 100)])
  expect advice_for([(left, 400), (right, 40)]) == [[120]]
}

test "zones that share a slanting border leave no seam, at the largest size and rate" {
  (west, size) = (-geometry.max_coordinate, 4096 * 65_535)
  a = (west, 0)
  b = (west + size, 3 * 65_535)
  on_border = (west + size / 3, 65_535)
  below = outline([a, (b.0, a.1), b, on_border])
  above = outline([a, b, (a.0, b.1)])
  expect advice_for([(below, 65_535), (above, 65_535)], 65_535)
    == List.filled(3, List.filled(4096, Rate(65_535)))
}

test "edges may cross at a very fine angle, in the smallest cells at the highest rate" {
  outlines = [outline([(0, 0), (168, 237), (0, 237)]), outline([(17, 24), (151, 213), (151, 24)])]
  zones = outlines.map(shape => Zone { outline: shape, rate: 65_535 })
  for row, rates in advice_for(outlines.map(shape => (shape, Rate(65_535))), 1) {
    for column, rate in rates {
      expect (plain_total(zones, shapes.square(column, row, 1)) - F64(rate)).abs() < 0.501
    }
  }
}

type Small = Int where 0 <= it <= 12
type SmallSize = Int where 1 <= it <= 7
data Triangle { xs: [Small; 3], ys: [Small; 3], rate: u8 }

fn zones_of(triangles: [Triangle]) -> List<Zone> {
  triangles.first_items(6).filter_map(triangle => {
    corners = List.filled_by(3, i => (Int(triangle.xs[i]), Int(triangle.ys[i])))
    shape = outline(corners) catch _ { return none }
    Zone { outline: shape, rate: Rate(triangle.rate) * 200 }
  })
}

// The rate times the area, in a square, of the convex zones. Each zone adds its own share, and
// takes away what the earlier ones had where it lies.
fn plain_total(zones: [Zone], window: shapes.Ring) -> F64 {
  top = zones.last() else return 0.0
  earlier = zones[..zones.size - 1]
  covered = shapes.clip_to_convex(window, top.outline)
  plain_total(earlier, window)
    - plain_total(earlier, covered)
    + F64(top.rate) * shapes.ring_area(covered)
}

test "overlapping triangles agree with plain clipping" (
  triangles: List<Triangle>,
  size: SmallSize,
) {
  zones = zones_of(triangles)
  area = Grid.covering(zones.map(zone => zone.outline), size) else return
  for row, rates in advised_rates(zones, area) {
    for column, rate in rates {
      cell = shapes.square(area.west + column * size, area.south + row * size, size)
      expect (plain_total(zones, cell) / F64(size * size) - F64(rate)).abs() < 0.500001
    }
  }
}

test "a zone with bays agrees with plain clipping" (reaches: [shapes.Reach; 8], size: SmallSize) {
  star = shapes.star(reaches)
  area = Grid.covering([star], size) else panic("it's small")
  for row, rates in advised_rates([Zone { outline: star, rate: 60_000 }], area) {
    for column, rate in rates {
      shared = shapes.area_in_square(star, area.west + column * size, area.south + row * size, size)
      expect (60_000.0 * shared / F64(size * size) - F64(rate)).abs() < 0.500001
    }
  }
}
