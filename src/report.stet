// A rate map as text for the farmer.
import ./geometry { Metres }
import ./grid { CellSize, Grid }
import ./rate_map { Layer, RateMap }
import ./tramline { Tramline }

// A character for each place in a table.
const symbols = ".123456789ABCDEF"

// The order as it's printed, with a line for each product.
pub spec fn order_text(map: RateMap) -> [u8] {
  "Order\n".bytes + map.layers.flat_map(layer => order_line(layer, map.grid.cell_size))
}

spec fn order_line(layer: Layer, cell_size: CellSize) -> List<u8> {
  "  ".bytes + layer.product.name.bytes + ": ".bytes + amount_text(layer, cell_size) + "\n".bytes
}

spec fn amount_text(layer: Layer, cell_size: CellSize) -> [u8] {
  bags = layer.bags_needed(cell_size)
  weight = decimal_with_commas(bags * layer.product.bag_kg) + " kg".bytes
  if layer.product.bag_kg == 1 { return weight }
  noun = if bags == 1 { " bag of ".bytes } else { " bags of ".bytes }
  decimal_with_commas(bags)
    + noun
    + signed_decimal(layer.product.bag_kg)
    + " kg (".bytes
    + weight
    + ")".bytes
}

// Returns the grid's position, each product's map as it's seen from above, and the order.
pub fn full(map: RateMap) -> Text {
  claim result.bytes.ends_with("\n".bytes + order_text(map))

  var text = "{describe(map.grid)}\n"
  for layer in map.layers {
    text.add("\n{layer.product.name}, at most {layer.product.max_rate} kg/ha\n")
    for row in reverse layer.rows {
      for level in row { text.push(symbols[level]) }
      text.push('\n')
    }

    text.add(legend(layer))
  }

  "{text}\n{order(map)}"
}

// Returns a line for each product.
pub fn order(map: RateMap) -> Text {
  claim result.bytes == order_text(map)

  var text = "Order\n"
  for done, layer in map.layers {
    invariant text.bytes
      == "Order\n".bytes
        + map.layers[..done].flat_map(earlier => order_line(earlier, map.grid.cell_size))

    text.add("  {layer.product.name}: {amount(layer, map.grid.cell_size)}\n")
  }

  text
}

fn amount(layer: Layer, cell_size: CellSize) -> Text {
  claim result.bytes == amount_text(layer, cell_size)

  (bags, bag_kg) = (layer.bags_to_order(cell_size), layer.product.bag_kg)
  if bag_kg == 1 { return "{bags.with_commas()} kg" }
  "{bags.with_noun("bag", "bags")} of {bag_kg} kg ({(bags * bag_kg).with_commas()} kg)"
}

// There's a line for each product that has no rate above zero on any cell, and for no other.
pub spec fn are_warnings_for(lines: [Text], map: RateMap) -> Bool {
  unfed = map.layers.filter(layer => not is_fed(layer))
  lines.size == unfed.size and every i, layer in unfed {
    lines[i].bytes == layer.product.name.bytes + " gets nothing on any cell".bytes
  }
}

spec fn is_fed(layer: Layer) -> Bool {
  any row in layer.rows {
    any level in row { layer.rates[level] > 0 }
  }
}

pub fn warnings(map: RateMap) -> List<Text> {
  claim are_warnings_for(result, map)

  var lines = List<Text>()
  for layer in map.layers {
    if layer.rows.all(row => row.all(level => level == 0)) {
      lines.push("{layer.product.name} gets nothing on any cell")
    }
  }

  lines
}

fn describe(grid: Grid) -> Text {
  size = "{grid.columns} x {grid.rows} cells of {metres(grid.cell_size)} m"
  match grid.place {
    :upright(corner) =>
      "{size}, north at the top, south-west corner at {point(corner.east, corner.north)}"
    :turned(block) => {
      Tramline { a, b } = block.line
      line = "tramline from {point(a.east, a.north)} to {point(b.east, b.north)}"
      (east, north) = block.line.turn_back(grid.frame().west, grid.frame().south)
      "{size}, {line} running left to right, bottom left corner at {point(east, north)}"
    }
  }
}

fn point(east: Int, north: Int) -> Text { "({metres(east)}, {metres(north)})" }

fn metres(centimetres: Int) -> Text { Metres.units(centimetres).text().without_trailing_zeros() }

fn legend(layer: Layer) -> Text {
  var counts = List.filled(layer.rates.size, 0), text = ""
  for row in layer.rows {
    for level in row { counts[level] += 1 }
  }

  for level, rate in layer.rates {
    cells = counts[level].with_noun("cell", "cells")
    text.add("  {Char(symbols[level])} = {rate} kg/ha on {cells}\n")
  }

  text
}
