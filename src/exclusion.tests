import ./shapes { outline, rectangle }

const four_by_four = Grid { west: 0, south: 0, cell_size: 100, columns: 4, rows: 4 }

// Draws the rows from the north, with # for a blocked cell.
fn picture(strips: [Outline], grid: Grid = four_by_four) -> Text {
  List
    .filled_by(grid.rows, row => {
      blocked_cells(strips, grid, row)
        .map(is_blocked => if is_blocked { "#" } else { "." })
        .join("")
    })
    .reversed()
    .join(" ")
}

test "a strip that only touches a cell leaves it alone" {
  expect picture([rectangle(100, 100, 200, 300)]) == ".... .#.. .#.. ...."
  expect picture([outline([(0, 0), (400, 0), (0, 400)])]) == "#... ##.. ###. ####"
}

test "a centimetre of overlap blocks a cell" {
  expect picture([rectangle(99, 100, 200, 301)]) == "##.. ##.. ##.. ...."
  expect picture([rectangle(310, 10, 311, 11)]) == ".... .... .... ...#"
}

test "a sliver that holds no corner or centre of a cell still blocks it" {
  expect picture([outline([(-900, 110), (900, 120), (900, 121)])]) == ".... .... #### ...."
}

test "a strip may surround the grid, miss it, or have a bay" {
  n = geometry.max_coordinate
  expect picture([rectangle(-n, -n, n, n)]) == "#### #### #### ####"
  expect picture([rectangle(400, 0, n, n), rectangle(-n, -n, 0, n)]) == ".... .... .... ...."
  bay = [(0, 0), (400, 0), (400, 400), (300, 400), (300, 100), (100, 100), (100, 400), (0, 400)]
  expect picture([outline(bay)]) == "#..# #..# #..# ####"
}

test "strips that overlap each other don't cancel out" {
  clockwise = outline([(0, 0), (0, 300), (300, 300), (300, 0)])
  expect picture([rectangle(0, 0, 300, 300), clockwise]) == ".... ###. ###. ###."
}

type Small = Int where -2 <= it <= 14
type SmallSize = Int where 1 <= it <= 4

test "a cell is blocked exactly if clipping the strip to it leaves some area" (
  xs: [Small; 3],
  ys: [Small; 3],
  cell_size: SmallSize,
) {
  strip = outline(List.filled_by(3, i => (Int(xs[i]), Int(ys[i])))) catch _ { return }
  area = Grid { west: -1, south: 1, cell_size, columns: 6, rows: 5 }
  for row in 0..area.rows {
    for column, is_blocked in blocked_cells([strip], area, row) {
      cell = shapes.square(column * cell_size - 1, row * cell_size + 1, cell_size)
      expect is_blocked == (shapes.ring_area(shapes.clip_to_convex(cell, strip)) > 1e-9)
    }
  }
}

test "a strip with bays agrees with clipping too" (reaches: [shapes.Reach; 8], size: SmallSize) {
  strip = shapes.star(reaches)
  area = Grid { west: 0, south: 0, cell_size: size, columns: 20 / size, rows: 20 / size }
  for row in 0..area.rows {
    for column, is_blocked in blocked_cells([strip], area, row) {
      expect is_blocked == (shapes.area_in_square(strip, column * size, row * size, size) > 1e-9)
    }
  }
}
