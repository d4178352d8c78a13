import ./shapes { upright }

fn packed_row(row: List<u16>) -> PackedMap {
  product = Product { name: "N", max_rate: 90, bag_kg: 1 }
  PackedMap {
    grid: Grid { place: upright(0, 0), cell_size: 100, columns: 3, rows: 1 },
    layers: [PackedLayer { product, rates: [0, 90], rows: [row] }],
  }
}

test "a row may be cut into more runs than it needs, and is packed into the fewest" {
  map = unpack(packed_row([0x0001, 0x0011])) else panic("the runs fit")
  expect map.layers[0].rows == [[1, 1, 1]]
  expect pack(map) == packed_row([0x0021])
}

test "runs have to fit the grid and the table" {
  expect unpack(packed_row([each(0x0011, 0x0031, 0x0022)])) is none
}
