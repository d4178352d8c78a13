// A rate map as text for the farmer.
import ./geometry { Metres }
import ./grid { CellSize, Grid }
import ./rate_map { Layer, RateMap }

// A character for each place in a table.
const symbols = ".123456789ABCDEF"

// Returns the grid's position, each product's map with north at the top, and the order.
pub fn full(map: RateMap) -> Text {
  var text = "{describe(map.grid)}\n"
  for layer in map.layers {
    text.add("\n{layer.product.name}, at most {layer.product.max_rate} kg/ha\n")
    for row in reverse layer.rows {
      for level in row { text.push(symbols[level]) }
      text.push('\n')
    }

    text.add(legend(layer))
  }

  "{text}\n{order(map)}"
}

// Returns a line for each product.
pub fn order(map: RateMap) -> Text {
  var text = "Order\n"
  for layer in map.layers {
    text.add("  {layer.product.name}: {amount(layer, map.grid.cell_size)}\n")
  }

  text
}

fn amount(layer: Layer, cell_size: CellSize) -> Text {
  (bags, bag_kg) = (layer.bags_to_order(cell_size), layer.product.bag_kg)
  if bag_kg == 1 { return "{bags.with_commas()} kg" }
  "{bags.with_noun("bag", "bags")} of {bag_kg} kg ({(bags * bag_kg).with_commas()} kg)"
}

fn describe(grid: Grid) -> Text {
  size = "{grid.columns} x {grid.rows} cells of {metres(grid.cell_size)} m"
  "{size}, north at the top, south-west corner at ({metres(grid.west)}, {metres(grid.south)})"
}

fn metres(centimetres: Int) -> Text { Metres.units(centimetres).text().without_trailing_zeros() }

fn legend(layer: Layer) -> Text {
  var counts = List.filled(layer.rates.size, 0), text = ""
  for row in layer.rows {
    for level in row { counts[level] += 1 }
  }

  for level, rate in layer.rates {
    cells = counts[level].with_noun("cell", "cells")
    text.add("  {Char(symbols[level])} = {rate} kg/ha on {cells}\n")
  }

  text
}
