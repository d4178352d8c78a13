import ./shapes { outline, rectangle }

const four_by_four = Frame { west: 0, south: 0, cell_size: 100, columns: 4, rows: 4 }

// Draws the rows from the north, with # for a blocked cell.
fn picture(outlines: [Outline], margin: Margin = 0) -> Text {
  strips = outlines.map(shape => Strip { outline: shape, margin })
  List
    .filled_by(four_by_four.rows, row => {
      blocked_cells(strips, four_by_four, row)
        .map(is_blocked => if is_blocked { "#" } else { "." })
        .join("")
    })
    .reversed()
    .join(" ")
}

test "a strip that only touches a cell leaves it alone" {
  expect picture([rectangle(100, 100, 200, 300)]) == ".... .#.. .#.. ...."
  expect picture([outline([(0, 0), (400, 0), (0, 400)])]) == "#... ##.. ###. ####"
}

test "a centimetre of overlap blocks a cell" {
  expect picture([rectangle(99, 100, 200, 301)]) == "##.. ##.. ##.. ...."
  expect picture([rectangle(310, 10, 311, 11)]) == ".... .... .... ...#"
}

test "with a margin, a strip blocks the cells that it touches, and none that's further off" {
  expect picture([rectangle(100, 100, 200, 200)], margin: 1) == ".... ###. ###. ###."
  expect picture([rectangle(101, 101, 199, 199)], margin: 1) == ".... .... .#.. ...."
}

test "one strip's margin isn't given to another" {
  rough = Strip { outline: rectangle(0, 0, 100, 100), margin: 1 }
  exact = Strip { outline: rectangle(300, 0, 400, 100) }
  expect blocked_cells([rough, exact], four_by_four, 0) == [true, true, false, true]
}

test "a sliver that holds no corner or centre of a cell still blocks it" {
  expect picture([outline([(-900, 110), (900, 120), (900, 121)])]) == ".... .... #### ...."
}

test "a strip may surround the grid, miss it, or have a bay" {
  n = geometry.max_coordinate
  expect picture([rectangle(-n, -n, n, n)]) == "#### #### #### ####"
  expect picture([rectangle(400, 0, n, n), rectangle(-n, -n, 0, n)]) == ".... .... .... ...."
  bay = [(0, 0), (400, 0), (400, 400), (300, 400), (300, 100), (100, 100), (100, 400), (0, 400)]
  expect picture([outline(bay)]) == "#..# #..# #..# ####"
}

test "a strip that touches the grid blocks no cell, unless it may have been rounded" {
  frame = Frame { west: 0, south: 0, cell_size: 10, columns: 2, rows: 2 }
  (x, y) = each((1, 0), (-1, 0), (0, 1), (0, -1))
  touching = rectangle(20 * x, 20 * y, 20 * x + 20, 20 * y + 20)
  apart = rectangle(21 * x, 21 * y, 21 * x + 20, 21 * y + 20)
  expect not blocks_a_cell(Strip { outline: touching }, frame)
  expect blocks_a_cell(Strip { outline: touching, margin: 1 }, frame)
  expect not blocks_a_cell(Strip { outline: apart, margin: 1 }, frame)
}

test "strips that overlap each other don't cancel out" {
  clockwise = outline([(0, 0), (0, 300), (300, 300), (300, 0)])
  expect picture([rectangle(0, 0, 300, 300), clockwise]) == ".... ###. ###. ###."
}

test "a keyhole's hole isn't in the strip, unless it's drawn the same way around" {
  outer = [(0, 0), (400, 0), (400, 400), (0, 400), (0, 0)]
  hole = [(100, 100), (100, 300), (300, 300), (300, 100), (100, 100)]
  expect picture([outline(outer[..] + hole)]) == "#### #..# #..# ####"
  expect picture([outline(outer[..] + hole.reversed())]) == "#### #### #### ####"
}

test "a strip that goes around twice, or around two parts that touch, protects it all" {
  square = [(200, 200), (400, 200), (400, 400), (200, 400)]
  expect picture([outline(square[..] + square)]) == "..## ..## .... ...."
  other = [(200, 200), (0, 200), (0, 0), (200, 0)]
  expect picture([outline(square[..] + other)]) == "..## ..## ##.. ##.."
  clockwise = [(200, 200), (200, 0), (0, 0), (0, 200)]
  expect outline(square[..] + clockwise) fails :crosses_itself
}

// The model is a walk along the sides of the four by four cells, which goes east or west and then
// north or south to reach each stop. It often goes over its own tracks.
type Line = Int where 0 <= it <= 4
type Stops = List<(Line, Line)> where it.size <= 12
data Side { x: Int, y: Int, is_upright: Bool }  // It goes east or north from (x, y).

fn walk(stops: Stops) -> List<(Int, Int)> {
  var corners = List<(Int, Int)>()
  for i, (x, y) in stops { corners.extend([(x, y), (stops[(i + 1) % stops.size].0, y)]) }
  corners
}

// For each side that's drawn, how many more times it's drawn forward than back.
fn sides_of(corners: [(Int, Int)]) -> Map<Side, Int> {
  var sides = Map<Side, Int>()
  for i, (x, y) in corners {
    (to_x, to_y) = corners[(i + 1) % corners.size]
    for at in min(x, to_x)..max(x, to_x) {
      sides.get_or_insert(Side { x: at, y, is_upright: false }, 0) += (to_x - x).sign()
    }

    for at in min(y, to_y)..max(y, to_y) {
      sides.get_or_insert(Side { x, y: at, is_upright: true }, 0) += (to_y - y).sign()
    }
  }

  sides
}

// This looks south from the cell, where the code looks east.
fn is_wound_around(sides: Map<Side, Int>, x: Int, y: Int) -> Bool {
  List.filled_by(y + 1, at => sides.get(Side { x, y: at, is_upright: false }) else 0).sum() != 0
}

// The cells that can be reached from this one without crossing a side that's drawn.
fn paddock(sides: Map<Side, Int>, start: (Int, Int)) -> Set<(Int, Int)> {
  var reached = Set<(Int, Int)>(), pending: List<(Int, Int)> = [start]
  while pending.pop() is some((x, y)) {
    if not (-1 <= x <= 4 and -1 <= y <= 4) or reached.has((x, y)) { continue }
    _ = reached.add((x, y))
    for (dx, dy) in [(1, 0), (-1, 0), (0, 1), (0, -1)] {
      side = Side { x: x + max(dx, 0), y: y + max(dy, 0), is_upright: dx != 0 }
      if not sides.has(side) { pending.push((x + dx, y + dy)) }
    }
  }

  reached
}

test "a strip that goes over its own edges protects what it winds around, or is refused" (
  stops: Stops,
) {
  sides = sides_of(walk(stops))
  is_undone = sides.any((side, _) => {
    (x, y) = if side.is_upright { (side.x - 1, side.y) } else { (side.x, side.y - 1) }
    not is_wound_around(sides, x, y)
      and not is_wound_around(sides, side.x, side.y)
      and not paddock(sides, (x, y)).has((side.x, side.y))
  })

  strip = outline(walk(stops).map(((x, y)) => (100 * x, 100 * y))) catch problem {
    match problem {
      :undoes_itself => expect is_undone
      :no_area => expect not is_undone and sides.all((_, count) => count == 0)
      :crosses_itself => {}  // geometry.tests has these.
    }

    return
  }

  expect not is_undone and picture([strip]).contains("#")
  for row in 0..4 {
    expect blocked_cells([Strip { outline: strip }], four_by_four, row)
      == List.filled_by(4, column => is_wound_around(sides, column, row))
  }
}

type Small = Int where -2 <= it <= 14
type SmallSize = Int where 1 <= it <= 4

test "a cell is blocked exactly if clipping the strip to it leaves some area" (
  xs: [Small; 3],
  ys: [Small; 3],
  cell_size: SmallSize,
) {
  strip = outline(List.filled_by(3, i => (Int(xs[i]), Int(ys[i])))) catch _ { return }
  frame = Frame { west: -1, south: 1, cell_size, columns: 6, rows: 5 }
  for row in 0..frame.rows {
    for column, is_blocked in blocked_cells([Strip { outline: strip }], frame, row) {
      cell = shapes.square(column * cell_size - 1, row * cell_size + 1, cell_size)
      expect is_blocked == (shapes.ring_area(shapes.clip_to_convex(cell, strip)) > 1e-9)
    }
  }
}

test "a strip with bays agrees with clipping too" (reaches: [shapes.Reach; 8], size: SmallSize) {
  strip = shapes.star(reaches)
  frame = Frame { west: 0, south: 0, cell_size: size, columns: 20 / size, rows: 20 / size }
  for row in 0..frame.rows {
    for column, is_blocked in blocked_cells([Strip { outline: strip }], frame, row) {
      expect is_blocked == (shapes.area_in_square(strip, column * size, row * size, size) > 1e-9)
    }
  }
}
