// The spreader's file. README.md gives its layout.
part map_reader, proofs/map_file

import crc
import cursor { Cursor }
import ./advice { Rate }
import ./geometry { Coordinate }
import ./grid { Block, CellCount, CellIndex, CellSize, Grid, Place }
import ./packing { PackedLayer, PackedMap }
import ./rate_map { BagSize, Product, ProductName, RateMap, is_table }
import ./rate_table { max_rates }
import ./tramline { Site, Tramline }

// A turned map starts differently, so that an older reader can't spread it at the wrong angle.
const upright_magic = "FRM1"
const turned_magic = "FRM2"
pub const magic_size = 4

pub fn starts_as_map(file: [u8]) -> Bool {
  file.starts_with(upright_magic) or file.starts_with(turned_magic)
}

pub table Damage | message: Str {
  not_a_map      | "this isn't a rate map"
  bad_checksum   | "the file is damaged or incomplete, since its checksum is wrong"
  truncated      | "the file ends too soon"
  bad_grid       | "the grid's position or size is impossible"
  bad_product    | "a product is missing, or its name or bag size is impossible"
  bad_table      | "a rate table doesn't start with zero and rise to no more than the maximum"
  bad_offsets    | "the row offsets are out of place"
  bad_row        | "a row's runs don't fit the grid or the rate table"
  trailing_bytes | "there's more data after the last product"
}

// Whether the file is laid out as README.md says, has the right checksum, and has this map's cells.
pub spec fn holds(file: [u8], map: RateMap) -> Bool {
  any packed: PackedMap {
    file == file_bytes(packed) and packing.stands_for(packed, map)
  }
}

pub proof fn reads_back(map: RateMap) { claim decode(encode(map)) == map }

// ## The layout

spec fn file_bytes(packed: PackedMap) -> [u8] {
  map_bytes(packed) + be32(crc.crc32_of(0, map_bytes(packed)))
}

spec fn map_bytes(packed: PackedMap) -> [u8] {
  grid_bytes(packed.grid) + layers_bytes(packed.layers)
}

spec fn grid_bytes(grid: Grid) -> [u8] {
  place_bytes(grid.place)
    + be16(u16(grid.cell_size))
    + be16(u16(grid.columns))
    + be16(u16(grid.rows))
}

spec fn place_bytes(place: Place) -> [u8] {
  match place {
    :upright(corner) => upright_magic.bytes + site_bytes(corner)
    :turned(block) => turned_magic.bytes + block_bytes(block)
  }
}

spec fn block_bytes(block: Block) -> List<u8> {
  site_bytes(block.line.a)
    + site_bytes(block.line.b)
    + index_bytes(block.first_column)
    + index_bytes(block.first_row)
}

spec fn index_bytes(index: CellIndex) -> List<u8> { big_endian_bytes(Int(u64.wrap(index)), 8) }

spec fn site_bytes(site: Site) -> List<u8> {
  be32(u32.wrap(site.east)) + be32(u32.wrap(site.north))
}

spec fn layers_bytes(layers: [PackedLayer]) -> List<u8> {
  [u8.wrap(layers.size)] + layers.flat_map(layer_bytes)
}

spec fn layer_bytes(layer: PackedLayer) -> List<u8> {
  product_bytes(layer.product) + table_bytes(layer.rates) + rows_bytes(layer.rows)
}

spec fn product_bytes(product: Product) -> List<u8> {
  [u8.wrap(product.name.size)]
    + product.name.bytes
    + be16(product.max_rate)
    + be16(u16(product.bag_kg))
}

spec fn table_bytes(rates: [Rate]) -> List<u8> { [u8.wrap(rates.size)] + words_bytes(rates) }

spec fn rows_bytes(rows: [List<u16>]) -> List<u8> {
  offsets_of(rows).flat_map(be32) + runs_bytes(rows)
}

spec fn runs_bytes(rows: [List<u16>]) -> List<u8> { rows.flat_map(row => words_bytes(row)) }

spec fn offsets_of(rows: [List<u16>]) -> [u32] {
  range_list(0, rows.size + 1).map(i => u32.wrap(size_of(rows[..i])))
}

spec fn size_of(rows: [List<u16>]) -> Int { 2 * rows.sum(row => row.size) }

spec fn words_bytes(words: [u16]) -> List<u8> { words.flat_map(be16) }

spec fn be16(n: u16) -> List<u8> { big_endian_bytes(Int(n), 2) }
spec fn be32(n: u32) -> List<u8> { big_endian_bytes(Int(n), 4) }

// ## Writing

pub fn encode(map: RateMap) -> List<u8> {
  claim never panics
  claim holds(result, map)

  packed = packing.pack(map)
  var out = List<u8>()
  put_grid(edit out, packed.grid)
  out.push(u8(packed.layers.size))
  spec head = out
  for done, layer in packed.layers {
    invariant out == head + packed.layers[..done].flat_map(layer_bytes)

    put_layer(edit out, layer)
  }

  out.put_be32(crc.crc32(0, out))
  out
}

fn put_grid(edit out: List<u8>, grid: Grid) {
  claim out == old out + grid_bytes(grid)

  match grid.place {
    :upright(corner) => {
      out.extend(upright_magic)
      put_site(edit out, corner)
    }
    :turned(block) => {
      out.extend(turned_magic)
      put_site(edit out, block.line.a)
      put_site(edit out, block.line.b)
      out.put_be64(u64.wrap(block.first_column))
      out.put_be64(u64.wrap(block.first_row))
    }
  }

  out.put_be16(u16(grid.cell_size))
  out.put_be16(u16(grid.columns))
  out.put_be16(u16(grid.rows))
}

fn put_site(edit out: List<u8>, site: Site) {
  claim out == old out + site_bytes(site)

  out.put_be32(u32.wrap(site.east))
  out.put_be32(u32.wrap(site.north))
}

fn put_layer(edit out: List<u8>, layer: PackedLayer) {
  proved require is_small(layer.rows)
  claim out == old out + layer_bytes(layer)

  out.push(u8(layer.product.name.size))
  out.extend(layer.product.name.bytes)
  out.put_be16(layer.product.max_rate)
  out.put_be16(u16(layer.product.bag_kg))
  out.push(u8(layer.rates.size))
  put_words(edit out, layer.rates)
  put_rows(edit out, layer.rows)
}

// So few runs that each offset fits in 32 bits.
spec fn is_small(rows: [List<u16>]) -> Bool {
  rows.size <= grid.max_cells_across and packing.has_short_rows(rows)
}

fn put_rows(edit out: List<u8>, rows: [List<u16>]) {
  proved require is_small(rows)
  claim out == old out + rows_bytes(rows)

  var offset = 0
  out.put_be32(0)
  for done, row in rows {
    invariant offset == size_of(rows[..done]) and offset <= 2 * grid.max_cells_across * done
    invariant out == old out + offsets_of(rows)[..done + 1].flat_map(be32)

    offset += 2 * row.size
    out.put_be32(u32(offset))
  }

  spec head = out
  for done, row in rows {
    invariant out == head + runs_bytes(rows[..done])

    put_words(edit out, row)
  }
}

fn put_words(edit out: List<u8>, words: [u16]) {
  claim out == old out + words_bytes(words)

  for word in words { out.put_be16(word) }
}
