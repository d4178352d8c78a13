import ./shapes { rectangle }

test "an outline that touches the grid is beside it, unless it may have been rounded" {
  exact = Frame { west: 0, south: 0, cell_size: 10, columns: 2, rows: 2 }
  rough = Frame { ..exact, margin: 1 }
  (x, y) = each((1, 0), (-1, 0), (0, 1), (0, -1))
  touching = rectangle(20 * x, 20 * y, 20 * x + 20, 20 * y + 20)
  expect exact.is_beside(touching) and not rough.is_beside(touching)
  expect rough.is_beside(rectangle(21 * x, 21 * y, 21 * x + 20, 21 * y + 20))
}
