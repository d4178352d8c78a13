// Reads the spreader's file.
//
// Each reader claims two things: what it returns is what it has moved past, and it accepts anything
// of its kind that comes next.
part of map_file

pub fn decode(file: [u8]) -> RateMap fails Damage {
  claim never panics
  claim if succeeds { holds(file, result) }
  claim every map: RateMap {
    if holds(file, map) { succeeds and result == map }
  }

  prove every packed: PackedMap {
    every map: RateMap {
      if packing.stands_for(packed, map) { is_writable(packed) }
    }
  }

  packing.unpack(read_file(file)) else fail :bad_row
}

spec fn is_writable(packed: PackedMap) -> Bool {
  packing.is_well_formed(packed)
    and every layer in packed.layers { packing.has_short_rows(layer.rows) }
}

fn read_file(file: [u8]) -> PackedMap fails Damage {
  claim if succeeds {
    file == file_bytes(result) and packing.is_well_formed(result)
  }

  claim every packed: PackedMap {
    if file == file_bytes(packed) and is_writable(packed) { succeeds and result == packed }
  }

  if not starts_as_map(file) { fail :not_a_map }
  end = file.size - 4
  prove every packed: PackedMap {
    if file == file_bytes(packed) {
      file[..end] == map_bytes(packed) and file[end..] == be32(crc.crc32_of(0, file[..end]))
    }
  }

  if file.be32(end) != crc.crc32(0, file[..end]) { fail :bad_checksum }
  prove file[end..] == be32(crc.crc32_of(0, file[..end]))
  read_map(file[..end]) catch cursor.Error(_) { fail :truncated }
}

fn read_map(bytes: [u8]) -> PackedMap {
  claim if succeeds {
    bytes == map_bytes(result) and packing.is_well_formed(result)
  }

  claim every packed: PackedMap {
    if bytes == map_bytes(packed) and is_writable(packed) { succeeds and result == packed }
  }

  var input = cursor.new(bytes)
  grid = read_grid(edit input)
  layers = read_layers(edit input, grid)
  if not input.is_at_end() { fail Damage.trailing_bytes }
  PackedMap { grid, layers }
}

fn read_grid(edit input: Cursor) -> Grid {
  claim if succeeds { old input.rest == grid_bytes(result) + input.rest }
  claim every grid: Grid {
    if (old input.rest).starts_with(grid_bytes(grid)) { succeeds and result == grid }
  }

  place = read_place(edit input)
  cell_size = CellSize.of(input.be16()) else fail Damage.bad_grid
  columns = CellCount.of(input.be16()) else fail Damage.bad_grid
  rows = CellCount.of(input.be16()) else fail Damage.bad_grid
  Grid { place, cell_size, columns, rows }
}

fn read_place(edit input: Cursor) -> Place {
  claim if succeeds { old input.rest == place_bytes(result) + input.rest }
  claim every place: Place {
    if (old input.rest).starts_with(place_bytes(place)) { succeeds and result == place }
  }

  magic = input.bytes(magic_size)
  if magic == upright_magic.bytes { return :upright(read_site(edit input)) }
  if magic == turned_magic.bytes { return :turned(read_block(edit input)) }
  fail Damage.not_a_map
}

fn read_block(edit input: Cursor) -> Block {
  claim if succeeds { old input.rest == block_bytes(result) + input.rest }
  claim every block: Block {
    if (old input.rest).starts_with(block_bytes(block)) { succeeds and result == block }
  }

  a = read_site(edit input)
  b = read_site(edit input)
  if a == b { fail Damage.bad_grid }
  first_column = read_index(edit input)
  first_row = read_index(edit input)
  Block { line: Tramline { a, b }, first_column, first_row }
}

fn read_index(edit input: Cursor) -> CellIndex {
  claim if succeeds { old input.rest == index_bytes(result) + input.rest }
  claim every index: CellIndex {
    if (old input.rest).starts_with(index_bytes(index)) { succeeds and result == index }
  }

  CellIndex.of(Int.wrap(input.be64())) else fail Damage.bad_grid
}

fn read_site(edit input: Cursor) -> Site {
  claim if succeeds { old input.rest == site_bytes(result) + input.rest }
  claim every site: Site {
    if (old input.rest).starts_with(site_bytes(site)) { succeeds and result == site }
  }

  east = Coordinate.of(i32.wrap(input.be32())) else fail Damage.bad_grid
  north = Coordinate.of(i32.wrap(input.be32())) else fail Damage.bad_grid
  Site { east, north }
}

fn read_layers(edit input: Cursor, grid: Grid) -> List<PackedLayer> {
  claim if succeeds {
    old input.rest == layers_bytes(result) + input.rest
      and packing.is_well_formed(PackedMap { grid, layers: result })
  }

  claim every layers: List<PackedLayer> {
    if (old input.rest).starts_with(layers_bytes(layers))
        and is_writable(PackedMap { grid, layers }) {
      succeeds and result == layers
    }
  }

  count = input.u8()
  if count == 0 { fail Damage.bad_product }

  var found = List<PackedLayer>()
  for done in 0..count {
    invariant found.size == done
      and old input.rest == [count] + found.flat_map(layer_bytes) + input.rest
    invariant every layers: List<PackedLayer> {
      if (old input.rest).starts_with(layers_bytes(layers))
          and is_writable(PackedMap { grid, layers }) {
        count == layers.size and found == layers[..done]
      }
    }

    found.push(read_layer(edit input, grid))
  }

  found
}

fn read_layer(edit input: Cursor, grid: Grid) -> PackedLayer {
  claim if succeeds {
    old input.rest == layer_bytes(result) + input.rest
      and packing.is_well_formed_layer(result, grid)
  }

  claim every layer: PackedLayer {
    if (old input.rest).starts_with(layer_bytes(layer))
        and packing.is_well_formed_layer(layer, grid)
        and packing.has_short_rows(layer.rows) {
      succeeds and result == layer
    }
  }

  product = read_product(edit input)
  rates = read_rates(edit input, product.max_rate)
  PackedLayer { product, rates, rows: read_rows(edit input, grid.rows) }
}

fn read_product(edit input: Cursor) -> Product {
  claim if succeeds { old input.rest == product_bytes(result) + input.rest }
  claim every product: Product {
    if (old input.rest).starts_with(product_bytes(product)) { succeeds and result == product }
  }

  name_size = input.u8()
  text = input.bytes(name_size).utf8() else fail Damage.bad_product
  name = ProductName.of(text) else fail Damage.bad_product
  max_rate = input.be16()
  bag_kg = BagSize.of(input.be16()) else fail Damage.bad_product
  Product { name, max_rate, bag_kg }
}

fn read_rates(edit input: Cursor, max_rate: Rate) -> List<Rate> {
  claim if succeeds {
    old input.rest == table_bytes(result) + input.rest and is_table(result, max_rate)
  }

  claim every rates: List<Rate> {
    if (old input.rest).starts_with(table_bytes(rates)) and is_table(rates, max_rate) {
      succeeds and result == rates
    }
  }

  count = input.u8()
  found = read_words(edit input, count)
  if not (1 <= count <= max_rates) or found[0] != 0 or found.any(rate => rate > max_rate) {
    fail Damage.bad_table
  }

  for i in 1..found.size {
    if found[i] <= found[i - 1] { fail Damage.bad_table }
  }

  found
}

// A spreader finds a row by its offset, so each has to be just where its row starts.
fn read_rows(edit input: Cursor, count: CellCount) -> List<List<u16>> {
  claim if succeeds {
    old input.rest == rows_bytes(result) + input.rest and result.size == count
  }

  claim every rows: List<List<u16>> {
    if (old input.rest).starts_with(rows_bytes(rows))
        and rows.size == count
        and packing.has_short_rows(rows) {
      succeeds and result == rows
    }
  }

  offsets = read_offsets(edit input, count + 1)
  prove every rows: List<List<u16>> {
    if rows.size == count and packing.has_short_rows(rows) { are_offsets(offsets_of(rows), rows) }
  }

  if not are_in_place(offsets) { fail Damage.bad_offsets }
  found = read_runs(edit input, offsets)
  proof offsets_are_unique(offsets, found)
  found
}

fn are_in_place(offsets: [u32]) -> Bool {
  offsets.first() == 0
    and every i in 1..offsets.size { offsets[i - 1] <= offsets[i] and offsets[i] % 2 == 0 }
}

fn read_runs(edit input: Cursor, offsets: [u32]) -> List<List<u16>> {
  proved require are_in_place(offsets)
  claim if succeeds {
    old input.rest == runs_bytes(result) + input.rest and are_offsets(offsets, result)
  }

  claim every rows: List<List<u16>> {
    if (old input.rest).starts_with(runs_bytes(rows)) and are_offsets(offsets, rows) {
      succeeds and result == rows
    }
  }

  var found = List<List<u16>>()
  for done in 0..offsets.size - 1 {
    invariant old input.rest == runs_bytes(found) + input.rest
      and are_offsets(offsets[..done + 1], found)
    invariant every rows: List<List<u16>> {
      if (old input.rest).starts_with(runs_bytes(rows)) and are_offsets(offsets, rows) {
        found == rows[..done]
      }
    }

    found.push(read_words(edit input, Int(offsets[done + 1] - offsets[done]) / 2))
  }

  found
}

fn read_offsets(edit input: Cursor, count: Size) -> List<u32> {
  claim if succeeds {
    old input.rest == result.flat_map(be32) + input.rest and result.size == count
  }

  claim every offsets: List<u32> {
    if (old input.rest).starts_with(offsets.flat_map(be32)) and offsets.size == count {
      succeeds and result == offsets
    }
  }

  var found = List<u32>()
  for done in 0..count {
    invariant old input.rest == found.flat_map(be32) + input.rest and found.size == done
    invariant every offsets: List<u32> {
      if (old input.rest).starts_with(offsets.flat_map(be32)) and offsets.size == count {
        found == offsets[..done]
      }
    }

    found.push(input.be32())
  }

  found
}

fn read_words(edit input: Cursor, count: Size) -> List<u16> {
  claim if succeeds {
    old input.rest == words_bytes(result) + input.rest and result.size == count
  }

  claim every words: List<u16> {
    if (old input.rest).starts_with(words_bytes(words)) and words.size == count {
      succeeds and result == words
    }
  }

  var found = List<u16>()
  for done in 0..count {
    invariant old input.rest == words_bytes(found) + input.rest and found.size == done
    invariant every words: List<u16> {
      if (old input.rest).starts_with(words_bytes(words)) and words.size == count {
        found == words[..done]
      }
    }

    found.push(input.be16())
  }

  found
}
