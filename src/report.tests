import ./rate_map { Product }

test "the report has north at the top, a legend and the order" {
  urea = Product { name: "urea", max_rate: 200, bag_kg: 25 }
  potash = Product { name: "potash", max_rate: 90, bag_kg: 1 }
  map = RateMap {
    grid: Grid { west: -50, south: 120_000, cell_size: 2000, columns: 3, rows: 2 },
    layers: [
      Layer(urea, [0, 80, 200], [[0, 1, 1], [2, 2, 1]]),
      Layer(potash, [0, 60], [[0, 0, 0], [0, 0, 1]]),
    ],
  }

  expect full(map) == """
    3 x 2 cells of 20 m, north at the top, south-west corner at (-0.5, 1200)

    urea, at most 200 kg/ha
    221
    .11
      . = 0 kg/ha on 1 cell
      1 = 80 kg/ha on 3 cells
      2 = 200 kg/ha on 2 cells

    potash, at most 90 kg/ha
    ..1
    ...
      . = 0 kg/ha on 5 cells
      1 = 60 kg/ha on 1 cell

    Order
      urea: 2 bags of 25 kg (50 kg)
      potash: 3 kg

    """
}
