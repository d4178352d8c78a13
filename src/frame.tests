import ./shapes { rectangle }

test "a strip that touches the grid is beside it, unless it may have been rounded" {
  frame = Frame { west: 0, south: 0, cell_size: 10, columns: 2, rows: 2 }
  (x, y) = each((1, 0), (-1, 0), (0, 1), (0, -1))
  touching = rectangle(20 * x, 20 * y, 20 * x + 20, 20 * y + 20)
  apart = rectangle(21 * x, 21 * y, 21 * x + 20, 21 * y + 20)
  expect frame.is_beside(Strip { outline: touching })
  expect not frame.is_beside(Strip { outline: touching, margin: 1 })
  expect frame.is_beside(Strip { outline: apart, margin: 1 })
}
