// The spreader's file. README.md gives its layout.
import crc
import cursor { Cursor }
import ./advice { Rate }
import ./geometry { Coordinate }
import ./grid { CellCount, CellSize, Grid }
import ./packing { PackedLayer, PackedMap }
import ./rate_map { BagSize, Product, ProductName, RateMap }
import ./rate_table { max_rates }

const magic = "FRM1"

pub table Damage | message: Str {
  not_a_map      | "this isn't a rate map"
  bad_checksum   | "the file is damaged or incomplete, since its checksum is wrong"
  truncated      | "the file ends too soon"
  bad_grid       | "the grid's position or size is impossible"
  bad_product    | "a product is missing, or its name or bag size is impossible"
  bad_table      | "a rate table doesn't start with zero and rise to no more than the maximum"
  bad_offsets    | "the row offsets are out of place"
  bad_row        | "a row's runs don't fit the grid or the rate table"
  trailing_bytes | "there's more data after the last product"
}

pub fn encode(map: RateMap) -> List<u8> {
  var out = copy magic.bytes
  out.put_be32(u32.wrap(map.grid.west))
  out.put_be32(u32.wrap(map.grid.south))
  out.put_be16(u16(map.grid.cell_size))
  out.put_be16(u16(map.grid.columns))
  out.put_be16(u16(map.grid.rows))
  out.push(u8(map.layers.size))
  for layer in packing.pack(map).layers { put_layer(edit out, layer) }
  out.put_be32(crc.crc32(0, out))
  out
}

fn put_layer(edit out: List<u8>, layer: PackedLayer) {
  out.push(u8(layer.product.name.size))
  out.extend(layer.product.name.bytes)
  out.put_be16(layer.product.max_rate)
  out.put_be16(u16(layer.product.bag_kg))
  out.push(u8(layer.rates.size))
  for rate in layer.rates { out.put_be16(rate) }

  var body = List<u8>()
  out.put_be32(0)
  for row in layer.rows {
    for run in row { body.put_be16(run) }
    out.put_be32(u32(body.size))
  }

  out.append(body)
}

pub fn decode(file: [u8]) -> RateMap fails Damage {
  if not file.starts_with(magic) { fail :not_a_map }
  end = file.size - 4
  if file.be32(end) != crc.crc32(0, file[..end]) { fail :bad_checksum }
  packed = read_map(file[..end]) catch cursor.Error(_) { fail :truncated }
  packing.unpack(packed) else fail :bad_row
}

fn read_map(bytes: [u8]) -> PackedMap {
  claim if succeeds { packing.is_well_formed(result) }

  var input = cursor.new(bytes)
  _ = input.bytes(magic.size)
  grid = read_grid(edit input)
  count = input.u8()
  if count == 0 { fail Damage.bad_product }

  var layers = List<PackedLayer>()
  for _ in 0..count { layers.push(read_layer(edit input, grid)) }
  if not input.is_at_end() { fail Damage.trailing_bytes }
  PackedMap { grid, layers }
}

fn read_grid(edit input: Cursor) -> Grid {
  west = Coordinate.of(i32.wrap(input.be32())) else fail Damage.bad_grid
  south = Coordinate.of(i32.wrap(input.be32())) else fail Damage.bad_grid
  cell_size = CellSize.of(input.be16()) else fail Damage.bad_grid
  columns = CellCount.of(input.be16()) else fail Damage.bad_grid
  rows = CellCount.of(input.be16()) else fail Damage.bad_grid
  Grid { west, south, cell_size, columns, rows }
}

fn read_layer(edit input: Cursor, grid: Grid) -> PackedLayer {
  claim if succeeds { packing.is_well_formed_layer(result, grid) }

  product = read_product(edit input)
  rates = read_rates(edit input, product.max_rate)
  PackedLayer { product, rates, rows: read_rows(edit input, grid) }
}

fn read_product(edit input: Cursor) -> Product {
  name_size = input.u8()
  text = input.bytes(name_size).utf8() else fail Damage.bad_product
  name = ProductName.of(text) else fail Damage.bad_product
  max_rate = input.be16()
  bag_kg = BagSize.of(input.be16()) else fail Damage.bad_product
  Product { name, max_rate, bag_kg }
}

fn read_rates(edit input: Cursor, max_rate: Rate) -> List<Rate> {
  count = input.u8()
  var rates = List<Rate>()
  for _ in 0..count {
    rate = input.be16()
    if rate > max_rate or (rates.last() is some(lower) and rate <= lower) { fail Damage.bad_table }
    rates.push(rate)
  }

  if rates.is_empty() or rates.size > max_rates or rates[0] != 0 { fail Damage.bad_table }
  rates
}

// A spreader finds a row by its offset, so this does too.
fn read_rows(edit input: Cursor, grid: Grid) -> List<List<u16>> {
  var offsets = List<Int>()
  for _ in 0..=grid.rows { offsets.push(input.be32()) }
  if offsets[0] != 0 or not offsets.is_sorted() or offsets.any(offset => offset % 2 != 0) {
    fail Damage.bad_offsets
  }

  body = input.bytes(offsets[grid.rows])
  var rows = List<List<u16>>()
  for row in 0..grid.rows {
    bytes = body[offsets[row]..offsets[row + 1]]
    rows.push(List.filled_by(bytes.size / 2, i => bytes.load_be16(2 * i)))
  }

  rows
}
