// A rate map with each row as runs, which is how the file holds it.
import ./advice { Rate }
import ./grid { Grid }
import ./rate_map { Layer, Product, RateMap, is_table, max_products }
import ./rate_table { Level }
import ./runs

pub data PackedLayer { product: Product, rates: List<Rate>, rows: List<List<u16>> }
pub data PackedMap { grid: Grid, layers: List<PackedLayer> }

// A row can be cut into runs in many ways, and all of them count.
pub spec fn stands_for(packed: PackedMap, map: RateMap) -> Bool {
  packed.grid == map.grid
    and packed.layers.size == map.layers.size
    and every i, layer in packed.layers { layer_stands_for(layer, map.layers[i]) }
}

spec fn layer_stands_for(packed: PackedLayer, layer: Layer) -> Bool {
  packed.product == layer.product
    and packed.rates == layer.rates
    and packed.rows.size == layer.rows.size
    and every i, row in packed.rows { runs.cells_of(row) == layer.rows[i] }
}

// All that can be told without looking inside a run.
pub spec fn is_well_formed(packed: PackedMap) -> Bool {
  1 <= packed.layers.size <= max_products
    and every layer in packed.layers { is_well_formed_layer(layer, packed.grid) }
}

pub spec fn is_well_formed_layer(layer: PackedLayer, grid: Grid) -> Bool {
  is_table(layer.rates, layer.product.max_rate) and layer.rows.size == grid.rows
}

pub spec fn has_short_rows(rows: [List<u16>]) -> Bool {
  every row in rows { row.size <= grid.max_cells_across }
}

pub fn pack(map: RateMap) -> PackedMap {
  claim stands_for(result, map)

  PackedMap { grid: map.grid, layers: map.layers.map(layer => pack_layer(layer)) }
}

fn pack_layer(layer: Layer) -> PackedLayer {
  claim layer_stands_for(result, layer)

  rows = layer.rows.map(row => runs.from_row(row))
  PackedLayer { product: layer.product, rates: layer.rates, rows }
}

// Returns none if a row's runs don't fit the grid or the rate table.
pub fn unpack(packed: PackedMap) -> RateMap? {
  proved require is_well_formed(packed)
  claim if result is some(map) { stands_for(packed, map) }
  claim every map: RateMap {
    if stands_for(packed, map) { result == map }
  }

  var layers = List<Layer>()
  for done, layer in packed.layers {
    invariant layers.size == done

    layers.push(try unpack_layer(layer, packed.grid.columns))
  }

  RateMap { grid: packed.grid, layers }
}

fn unpack_layer(packed: PackedLayer, columns: Size) -> Layer? {
  proved require is_table(packed.rates, packed.product.max_rate)
  claim if result is some(layer) {
    layer_stands_for(packed, layer) and layer.rows.all(row => row.size == columns)
  }

  claim every layer: Layer {
    if layer_stands_for(packed, layer) and layer.rows.all(row => row.size == columns) {
      result == layer
    }
  }

  var rows = List<List<Level>>()
  for row in packed.rows {
    cells = try runs.to_row(row, columns)
    if cells.any(level => level >= packed.rates.size) { return none }
    rows.push(cells)
  }

  Layer(packed.product, packed.rates, rows)
}
