import ./geometry
import ./rate_map { Product }
import ./shapes { turned, upright }

test "the report has north at the top, a legend and the order" {
  urea = Product { name: "urea", max_rate: 200, bag_kg: 25 }
  potash = Product { name: "potash", max_rate: 90, bag_kg: 1 }
  map = RateMap {
    grid: Grid { place: upright(-50, 120_000), cell_size: 2000, columns: 3, rows: 2 },
    layers: [
      Layer(urea, [0, 80, 200], [[0, 1, 1], [2, 2, 1]]),
      Layer(potash, [0, 60], [[0, 0, 0], [0, 0, 1]]),
    ],
  }

  expect full(map) == """
    3 x 2 cells of 20 m, north at the top, south-west corner at (-0.5, 1200)

    urea, at most 200 kg/ha
    221
    .11
      . = 0 kg/ha on 1 cell
      1 = 80 kg/ha on 3 cells
      2 = 200 kg/ha on 2 cells

    potash, at most 90 kg/ha
    ..1
    ...
      . = 0 kg/ha on 5 cells
      1 = 60 kg/ha on 1 cell

    Order
      urea: 2 bags of 25 kg (50 kg)
      potash: 3 kg

    """
}

test "a turned map's first line has its tramline, and its corner in the plan's coordinates" {
  place = turned((10_000, 20_000), (14_000, 23_000), -1, -1)
  expect describe(Grid { place, cell_size: 2000, columns: 5, rows: 4 })
    == "5 x 4 cells of 20 m, tramline from (100, 200) to (140, 230) running left to right, bottom left corner at (102, 164)"
}

test "a turned map's corner may be beyond where a plan can reach" {
  n = geometry.max_coordinate
  place = turned((n, -n), (n, n), 3 * n, -3 * n)
  expect describe(Grid { place, cell_size: 65_534, columns: 1, rows: 1 })
    .ends_with("bottom left corner at (3932060000327.67, 3932020000000)")
}

test "any grid that a file can hold is described" (grid: Grid) {
  expect describe(grid).starts_with("{grid.columns} x {grid.rows} cells of ")
}
