import ./grid { Grid }
import ./shapes { Triangle, outline, rectangle }

fn frame_for(outlines: [Outline], cell_size: Int) -> Frame? {
  Grid.covering(outlines, cell_size).map(grid => grid.frame())
}

fn advice_for(zones: [(Outline, Rate)], cell_size: Int = 100) -> List<List<Rate>> {
  frame = frame_for(zones.map(zone => zone.0), cell_size) else panic("the zones fit a grid")
  advised_rates(zones.map(((outline, rate)) => Zone { outline, rate }), frame)
}

test "a cell gets the mean of its zones, weighted by area" {
  expect advice_for([(rectangle(0, 0, 125, 100), 200), (rectangle(125, 0, 300, 100), 40)])
    == [[200, 80, 40]]
}

test "ground outside every zone counts as zero" {
  expect advice_for([(outline([(0, 0), (200, 0), (0, 200)]), 80)]) == [[80, 40], [40, 0]]
  expect advice_for([(outline([(0, 0), (0, 100), (400, 0)]), 80)]) == [[70, 50, 30, 10]]
}

test "the later zone wins, even with a rate of zero" {
  (field, island) = (rectangle(0, 0, 300, 100), rectangle(100, 0, 250, 100))
  expect advice_for([(field, 100), (island, 0)]) == [[100, 0, 50]]
  expect advice_for([(island, 0), (field, 100)]) == [[100, 100, 100]]
}

test "edges may cross in the middle of a cell" {
  // Each triangle is half of the cell, and they share a quarter of it.
  left = outline([(0, 0), (100, 0), (0, 100)])
  right = outline([(0, 0), (100, 0), (100, 100)])
  expect advice_for([(left, 400), (right, 40)]) == [[120]]
}

test "zones that share a slanting border leave no seam, at the largest size and rate" {
  (west, size) = (-geometry.max_coordinate, 4096 * 65_535)
  a = (west, 0)
  b = (west + size, 3 * 65_535)
  on_border = (west + size / 3, 65_535)
  below = outline([a, (b.0, a.1), b, on_border])
  above = outline([a, b, (a.0, b.1)])
  expect advice_for([(below, 65_535), (above, 65_535)], 65_535)
    == List.filled(3, List.filled(4096, Rate(65_535)))
}

test "edges may cross at a very fine angle, in the smallest cells at the highest rate" {
  outlines = [outline([(0, 0), (168, 237), (0, 237)]), outline([(17, 24), (151, 213), (151, 24)])]
  zones = outlines.map(shape => Zone { outline: shape, rate: 65_535 })
  for row, rates in advice_for(outlines.map(shape => (shape, Rate(65_535))), 1) {
    for column, rate in rates {
      expect (plain_total(zones, shapes.square(column, row, 1)) - F64(rate)).abs() < 0.501
    }
  }
}

test "a mean of exactly a half is rounded up, and one that's just short of it isn't" {
  expect advice_for([(rectangle(0, 0, 50, 100), 125)]) == [[63]]

  // Together, these are half a square centimetre short of half the largest cell.
  parts = [rectangle(0, 0, 65_535, 32_767), rectangle(0, 0, 32_767, 32_768)]
  expect advice_for(parts.map(part => (part, Rate(1))), 65_535) == [[0]]
}

type Column = Int where 0 <= it < grid.max_cells_across
type Odd = Rate where it % 2 == 1

test "a slanting border through a cell's centre gives a half, in any column and at any rate" (
  column: Column,
  size: grid.CellSize,
  lean: u32,
  rate: Odd,
) {
  // The border's ends are equally far from the centre, on opposite sides of it.
  (width, twice_centre) = (grid.max_cells_across * size, (2 * column + 1) * size)
  bottom = max(twice_centre - width, 0) + lean % (min(twice_centre, 2 * width - twice_centre) + 1)
  zone = outline([(0, 0), (bottom, 0), (twice_centre - bottom, size), (0, size)])
  expect advice_for([(rectangle(0, 0, width, size), 0), (zone, rate)], size)[0][column]
    == (Int(rate) + 1) / 2
}

type Lean = Int where 0 <= it <= 20_000

test "thousands of slanting slivers still give exactly a half" (
  column: Column,
  leans: (Lean, Lean),
  rate: Odd,
) {
  // Together, they fill half of the cell.
  (size, count) = (65_534, 2000)
  bottom = column * size + leans.0
  top = column * size + leans.1
  var zones = List<(Outline, Rate)>()
  zones.push((rectangle(0, 0, (column + 1) * size, size), 0))
  for i in 0..count {
    (west, east) = (size / 2 * i / count, size / 2 * (i + 1) / count)
    sliver =
      outline([(bottom + west, 0), (bottom + east, 0), (top + east, size), (top + west, size)])
    zones.push((sliver, rate))
  }

  expect advice_for(zones, size)[0][column] == (Int(rate) + 1) / 2
}

type SmallSize = Int where 1 <= it <= 7

// The rate times the area, in a square, of the convex zones. Each zone adds its own share, and
// takes away what the earlier ones had where it lies.
fn plain_total(zones: [Zone], window: shapes.Ring) -> F64 {
  top = zones.last() else return 0.0
  earlier = zones[..zones.size - 1]
  covered = shapes.clip_to_convex(window, top.outline)
  plain_total(earlier, window)
    - plain_total(earlier, covered)
    + F64(top.rate) * shapes.ring_area(covered)
}

// In such small shapes, a mean that's within a billionth of a half is a half.
fn plain_rounded(mean: F64) -> F64 { (mean + 0.5 + 1e-9).floor() }

test "overlapping triangles agree with plain clipping, and at low rates round just as it does" (
  triangles: List<(Triangle, u8)>,
  size: SmallSize,
) {
  for scale in [Rate(1), 200] {
    zones = triangles.first_items(6).filter_map(((triangle, rate)) => {
      Zone { outline: try triangle.crowded().outline(), rate: Rate(rate) * scale }
    })

    frame = frame_for(zones.map(zone => zone.outline), size) else return
    for row, rates in advised_rates(zones, frame) {
      for column, rate in rates {
        cell = shapes.square(frame.west + column * size, frame.south + row * size, size)
        mean = plain_total(zones, cell) / F64(size * size)
        expect (mean - F64(rate)).abs() < 0.500001
        if scale == 1 { expect F64(rate) == plain_rounded(mean) }
      }
    }
  }
}

test "a zone with bays agrees with plain clipping" (reaches: [shapes.Reach; 8], size: SmallSize) {
  star = shapes.star(reaches)
  frame = frame_for([star], size) else panic("it's small")
  for row, rates in advised_rates([Zone { outline: star, rate: 60_000 }], frame) {
    for column, rate in rates {
      shared =
        shapes.area_in_square(star, frame.west + column * size, frame.south + row * size, size)
      expect (60_000.0 * shared / F64(size * size) - F64(rate)).abs() < 0.500001
    }
  }
}
