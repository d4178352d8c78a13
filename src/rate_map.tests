fn bags(rate: Rate, cells: Int, cell_size: CellSize, bag_kg: BagSize = 1) -> Int {
  product = Product { name: "urea", max_rate: rate, bag_kg }
  Layer(product, [0, rate], [List.filled(cells, Level(1)), [0]]).bags_to_order(cell_size)
}

test "an exact amount isn't rounded, and a little more takes another bag" {
  expect bags(150, 400, 1000) == 600
  expect bags(150, 400, 1000, bag_kg: 600) == 1
  expect bags(150, 401, 1000, bag_kg: 600) == 2
  expect bags(1, 1, 1) == 1
  expect bags(150, 0, 1000) == 0
}

test "the order is rounded once, and not for each cell" {
  expect bags(125, 7, 1000) == 9  // Each cell takes 1.25 kg.
}

test "the largest cells and rates don't overflow" {
  expect bags(65_535, 100_000, 65_535) == 281_462_092_006  // 65,535³ is 281,462,092,005,375.
}

test "a product's name can't hold what would garble the report" {
  expect is_product_name("Kornkali 40 % K₂O") and is_product_name("n".repeat(255))
  expect not is_product_name(each("", "a\nb", "\u{1b}[2J", "n".repeat(256)))
}
