import decimal
import ./plan_file
import ./shapes { Near, Ring, Triangle, rectangle }
import ./tramline { Tramline }
import ./geometry { Outline }

// Plans one row of 100 cm cells, from zones and strips that are given by their west and east sides.
fn spread(
  zones: [(Int, Int, Int)],
  strips: [(Int, Int)] = [],
  rate_count: RateCount = 4,
) -> List<Rate> {
  job = Job {
    product: Product { name: "urea", max_rate: 200, bag_kg: 1 },
    rate_step: 5,
    zones: zones.map(((west, east, rate)) => {
      Zone { outline: rectangle(west, 0, east, 100), rate: Rate(rate) }
    }),
  }

  map = make_map(Plan {
    grid: Grid.covering(job.zones.map(zone => zone.outline), 100) else panic("the zones fit"),
    rate_count,
    strips: strips.map(((west, east)) => Strip { outline: rectangle(west, 0, east, 100) }),
    jobs: [job],
  })

  layer = map.layers[0]
  layer.rows[0].map(level => layer.rates[level])
}

test "each cell gets the nearest rate in the table" {
  zones = [(0, 225, 80), (225, 500, 160)]
  expect spread(zones) == [80, 80, 140, 160, 160]
  expect spread(zones, rate_count: 3) == [80, 80, 160, 160, 160]
}

test "a strip wins over every zone" {
  expect spread([(0, 400, 120)], [(199, 201)]) == [120, 0, 0, 120]
  expect spread([(0, 200, 120)], [(0, 200)]) == [0, 0]
}

test "blocked cells don't take a place in the table" {
  expect spread([(0, 300, 180), (300, 400, 60)], [(0, 300)], rate_count: 2) == [0, 0, 0, 60]
}

test "advice above the maximum is capped before it's averaged" {
  expect spread([(0, 150, 900), (150, 300, 100)]) == [200, 150, 100]
}

test "a cell that was advised nothing gets nothing" {
  expect spread([(0, 100, 5), (200, 300, 0), (300, 400, 5)]) == [5, 0, 0, 5]
}

// The model of a turned grid leaves the outlines where they're drawn, and lays each cell on the
// ground with sines and cosines. The cells are tiny, so that slivers and rounding matter.
type SmallSize = Int where 1 <= it <= 7

// A may be 100 m away. Half of the lines run due north, south, east or west.
data Heading { a: (Near, Near), way: (Near, Near), is_far: Bool, is_due: Bool }

fn Heading.line(self) -> Tramline? {
  (x, y) =
    (Int(@a.0) * (if @is_far { 833 } else { 1 }), Int(@a.1) * (if @is_far { 831 } else { 1 }))
  var east = Int(@way.0), north = Int(@way.1)
  if @is_due {
    if east.abs() > north.abs() { north = 0 } else { east = 0 }
  }

  if east == 0 and north == 0 { return none }
  shapes.line((x, y), (x + east, y + north))
}

// The ground under these cells of a grid, and under `extra` centimetres all around them.
fn ground(grid: Grid, columns: (Int, Int), rows: (Int, Int), extra: F64 = 0.0) -> Ring {
  (a, angle, column, row) = match grid.place {
    :upright(corner) => (corner, 0.0, 0.0, 0.0)
    :turned(block) => {
      Tramline { a: from, b: to } = block.line
      heading = F64(to.north - from.north).atan2(F64(to.east - from.east))
      (from, heading, F64(block.first_column), F64(block.first_row) - 0.5)
    }
  }

  size = F64(grid.cell_size)
  back = (column + F64(columns.0)) * size - extra
  front = (column + F64(columns.1)) * size + extra
  right = (row + F64(rows.0)) * size - extra
  left = (row + F64(rows.1)) * size + extra
  [(back, right), (front, right), (front, left), (back, left)].map(
    ((x, y)) => (
      F64(a.east) + x * angle.cos() - y * angle.sin(),
      F64(a.north) + x * angle.sin() + y * angle.cos(),
    )
  )
}

fn shared_area(ring: Ring, shape: Outline) -> F64 {
  shapes.ring_area(shapes.clip_to_convex(ring, shape))
}

test "a turned cell gets nothing if it overlaps a strip on the ground, and its rate if it's clear" (
  heading: Heading,
  triangle: Triangle,
  size: SmallSize,
) {
  line = heading.line() else return
  strip = triangle.outline() else return
  field = tramline.view(rectangle(-30, -30, 30, 30), line)
  job = Job {
    product: Product { name: "urea", max_rate: 100, bag_kg: 1 },
    rate_step: 100,
    zones: [Zone { outline: field, rate: 100 }],
  }

  grid = Grid.covering([field], size, line) else panic("it's small")
  seen = Strip { outline: tramline.view(strip, line), margin: grid.margin(is_rounded: false) }
  map = make_map(Plan { grid, rate_count: 2, strips: [seen], jobs: [job] })
  allowance = if line.is_slanting() { 0.2 } else { 0.0 }
  for row, levels in map.layers[0].rows {
    for column, level in levels {
      cell = ground(map.grid, (column, column + 1), (row, row + 1))
      if shared_area(cell, strip) > 1e-9 { expect level == 0 }

      around = ground(map.grid, (column, column + 1), (row, row + 1), allowance)
      is_in_field = cell.all(((x, y)) => x.abs() < 29.0 and y.abs() < 29.0)
      if is_in_field and shared_area(around, strip) <= 1e-9 { expect level == 1 }
    }
  }
}

// How many tenths of a millimetre a coordinate is from its whole centimetre.
type Nudge = Int where -50 <= it <= 50

fn points_json(points: [(Int, Int)], places: decimal.Places) -> Text {
  "["
    + points.map(((x, y)) => "[{decimal.text(x, places)}, {decimal.text(y, places)}]").join(",")
    + "]"
}

fn Heading.json_field(self) -> Text? {
  Tramline { a, b } = try @line()
  `"tramline": ` + "{points_json([(a.east, a.north), (b.east, b.north)], 2)},"
}

// The corners are in tenths of a millimetre.
fn check_rounded_strip(corners: [(Int, Int)], size: SmallSize, tramline_field: Str = "") {
  source = """
    \{"cell_size": 0.0{size}, "rate_count": 2, {tramline_field}
     "products": [\{"name": "N", "max_rate": 100, "rate_step": 100}],
     "zones": [\{"rates": \{"N": 100}, "outline": [[-0.3,-0.3],[0.3,-0.3],[0.3,0.3],[-0.3,0.3]]}],
     "excluded": [\{"outline": {points_json(corners, 4)}}]}
    """

  reading = plan_file.read(source) catch e {
    expect e.message.starts_with("excluded[0]: the outline")
    return
  }

  strip = corners.map(((x, y)) => (F64(x) / 100.0, F64(y) / 100.0))
  map = make_map(reading.plan)
  for row, levels in map.layers[0].rows {
    for column, level in levels {
      cell = ground(map.grid, (column, column + 1), (row, row + 1))
      if shapes.area_within(strip, cell) > 1e-9 { expect level == 0 }

      is_in_field = cell.all(((x, y)) => x.abs() < 29.0 and y.abs() < 29.0)
      if is_in_field and level == 0 {
        // This is 2 cm beyond each side, which is under 3 cm from a corner.
        around = ground(map.grid, (column, column + 1), (row, row + 1), 2.0)
        expect shapes.reaches(strip, around)
      }
    }
  }
}

test "a rounded strip protects every cell that it overlaps as it's written, and costs none far off" (
  heading: Heading,
  triangle: Triangle,
  nudges: [(Nudge, Nudge); 6],
  size: SmallSize,
) {
  // Each corner is written twice, a little apart, so most of those pairs fall together.
  corners = List.filled_by(6, i => {
    (100 * triangle.xs[i / 2] + nudges[i].0, 100 * triangle.ys[i / 2] + nudges[i].1)
  })

  check_rounded_strip(corners, size, each(some(""), heading.json_field()) else return)
}

type StripShape = plain | spiked | holed

// The corners are in tenths of a millimetre. A spike goes from the first to the tip and back, and a
// hole is the triangle itself, cut out of a much larger square.
fn strip_json(triangle: Triangle, shape: StripShape, tip: (Near, Near), nudge: Nudge) -> Text {
  corners = List.filled_by(4, i => (100 * triangle.xs[i % 3] + nudge, 100 * triangle.ys[i % 3]))
  more: List<(Int, Int)> = match shape {
    :plain => []
    :spiked => [(100 * tip.0, 100 * tip.1), corners[0]]
    :holed => [(-2000, -2000), (2000, -2000), (2000, 2000), (-2000, 2000), (-2000, -2000)]
  }

  `{"outline": ` + "{points_json(corners + more, 4)}}"
}

test "a strip gets a warning exactly if it blocks no cell by itself" (
  heading: Heading,
  strips: [(Triangle, StripShape, (Near, Near), Nudge); 2],
  size: SmallSize,
) {
  tramline_field = each(some(""), heading.json_field()) else return
  is_rounded = each(false, true)
  excluded = strips.map(((triangle, shape, tip, nudge)) => {
    strip_json(triangle, shape, tip, if is_rounded { nudge } else { 0 })
  })

  source = """
    \{"cell_size": 0.0{size}, "rate_count": 2, {tramline_field}
     "products": [\{"name": "N", "max_rate": 100}], "excluded": [{excluded.join(",")}],
     "zones": [\{"rates": \{"N": 100}, "outline": [[0,0],[0.04,0],[0.04,0.03],[0,0.03]]}]}
    """

  reading = plan_file.read(source) catch e {
    expect e.message.starts_with("excluded[") and e.message.contains("]: the outline")
    return
  }

  frame = reading.plan.grid.frame()
  var warnings = List<Text>()
  for i, strip in reading.plan.strips {
    rows = List.filled_by(frame.rows, row => exclusion.blocked_cells([strip], frame, row))
    if not rows.any(row => row.has(true)) {
      warnings.push("excluded[{i}]: it's outside the grid, so it protects nothing")
    }
  }

  expect reading.warnings == warnings
}

test "a rounded strip's spike may be rounded into a sliver" {
  check_rounded_strip([(100, -50), (100, 0), (0, 0), (0, -50), (300, -50)], 1)
}

test "rounding both of a corner's coordinates can't take it out of a diagonal cell" {
  // The tip is 0.9 mm into the last cell, and its nearest centimetre is 6 mm short of it.
  source = """
    \{"cell_size": 10, "rate_count": 2, "tramline": [[0, 0], [1, 1]],
     "products": [\{"name": "N", "max_rate": 100, "rate_step": 100}],
     "zones": [\{"rates": \{"N": 100}, "outline": [[3.53,-3.52],[38.88,31.82],[31.82,38.88],[-3.52,3.53]]}],
     "excluded": [\{"outline": [[28.2849, 28.2849], [25, 26], [26, 25]]}]}
    """

  expect make_map(plan_file.read(source).plan).layers[0].rows == [[1, 1, 1, 0, 0]]
  expect make_map(plan_file.read(source.replace("28.2849", "28.28")).plan).layers[0].rows
    == [[1, 1, 1, 0, 1]]
}

test "a turned grid just covers its zone, and each cell is advised its share of it on the ground" (
  heading: Heading,
  triangle: Triangle,
  size: SmallSize,
) {
  line = heading.line() else return
  zone = triangle.outline() else return
  seen = tramline.view(zone, line)
  grid = Grid.covering([seen], size, line) else panic("it's small")
  allowance = if line.is_slanting() { 0.0501 } else { 0.0 }
  whole = shared_area(shapes.square(-12, -12, 24), zone)
  (columns, rows) = (Int(grid.columns), Int(grid.rows))
  expect shared_area(ground(grid, (0, columns), (0, rows), allowance), zone) > whole - 1e-9
  for (across, up) in [
    ((1, columns), (0, rows)),
    ((0, columns - 1), (0, rows)),
    ((0, columns), (1, rows)),
    ((0, columns), (0, rows - 1)),
  ] {
    expect shared_area(ground(grid, across, up), zone) < whole - 1e-9
  }

  // Each of the three edges may be out by 0.071 cm, along at most the cell's diagonal.
  error = if line.is_slanting() { 3.0 * 0.071 * 1.42 / F64(size) } else { 0.0 }
  for row, rates in advice.advised_rates([Zone { outline: seen, rate: 1000 }], grid.frame()) {
    for column, rate in rates {
      share =
        shared_area(ground(grid, (column, column + 1), (row, row + 1)), zone) / F64(size * size)
      expect (1000.0 * share - F64(rate)).abs() < 1000.0 * error + 0.500001
    }
  }
}
