import ./rate_map { Layer }
import ./rate_table { Level }
import ./shapes { turned, upright }

fn sample() -> RateMap {
  RateMap {
    grid: Grid { place: upright(-2, 258), cell_size: 1000, columns: 3, rows: 2 },
    layers: [
      Layer(Product { name: "N", max_rate: 300, bag_kg: 25 }, [0, 80, 300], [[0, 1, 1], [2, 2, 2]]),
    ],
  }
}

// The sample's file, without its checksum.
const by_hand: List<u8> = concat([
  "FRM1",
  [0xff, 0xff, 0xff, 0xfe, 0, 0, 1, 2],  // 4: west and south
  [0x03, 0xe8, 0, 3, 0, 2, 1],           // 12: cell size, columns, rows and products
  [1, 'N', 0x01, 0x2c, 0, 25],           // 19: name, maximum and bag
  [3, 0, 0, 0, 80, 0x01, 0x2c],          // 25: rates
  [0, 0, 0, 0, 0, 0, 0, 4, 0, 0, 0, 6],  // 32: offsets
  [0x00, 0x00, 0x00, 0x11, 0x00, 0x22],  // 44: runs
])

fn turned_sample() -> RateMap {
  RateMap {
    ..sample(),
    grid: Grid { ..sample().grid, place: turned((-2, 258), (7, 258), -3, 5_000_000_000) },
  }
}

const turned_by_hand: List<u8> = concat([
  "FRM2",
  [0xff, 0xff, 0xff, 0xfe, 0, 0, 1, 2],              // 4: A
  [0, 0, 0, 7, 0, 0, 1, 2],                          // 12: B
  [0xff, 0xff, 0xff, 0xff, 0xff, 0xff, 0xff, 0xfd],  // 20: first column
  [0, 0, 0, 1, 0x2a, 0x05, 0xf2, 0x00],              // 28: first row
  by_hand[12..],
])

fn sealed(bytes: [u8]) -> List<u8> { concat([bytes, crc.crc32(0, bytes).be_bytes()]) }

fn with_byte(at: Int, byte: u8, original: [u8] = by_hand) -> List<u8> {
  var bytes = copy original
  bytes[at] = byte
  sealed(bytes)
}

test "the format, worked by hand" {
  expect encode(sample()) == sealed(by_hand)
  expect decode(sealed(by_hand)) == sample()
  expect encode(turned_sample()) == sealed(turned_by_hand)
  expect decode(sealed(turned_by_hand)) == turned_sample()
}

type Few = Int where 1 <= it <= 4

test "a map reads back" (place: Grid, rows: Few, products: List<Product>, cells: List<Level>) {
  if products.is_empty() or cells.is_empty() { return }
  layers = products.first_items(3).map(product => {
    var rates = List.filled_by(max_rates, i => Rate(i * product.max_rate / 15))
    rates.dedup()
    level = List.filled_by(cells.size, i => Level(Int(cells[i]) % rates.size))
    Layer(product, rates, List.filled_by(rows, row => {
      List.filled_by(place.columns, column => level[(row + column / (row + 1)) % level.size])
    }))
  })

  map = RateMap { grid: Grid { ..place, rows }, layers }
  expect decode(encode(map)) == map
}

fn damage_of(file: [u8]) -> Damage? {
  _ = decode(file) catch damage { return damage }
  none
}

test "any flipped bit or lost ending is noticed" {
  file = encode(each(sample(), turned_sample()))
  for at in 0..file.size {
    expected = if at < 4 { Damage.not_a_map } else { Damage.bad_checksum }
    expect damage_of(file[..at]) == expected
    for bit in 0..8 {
      var damaged = copy file
      damaged[at] ^= u8(1) << bit
      expect damage_of(damaged) == expected
    }
  }
}

test "an impossible file is refused even if its checksum is right" {
  expect decode(with_byte(each(4, 8), 0x7f)) fails :bad_grid
  expect decode(with_byte(each(15, 17), 0)) fails :bad_grid
  expect decode(with_byte(each(14, 16), 0x10)) fails :bad_grid
  expect decode(with_byte(each(18, 20, 24), 0)) fails :bad_product
  expect decode(with_byte(22, 0x2b)) fails :bad_table  // The maximum is below a rate.
  expect decode(with_byte(27, 1)) fails :bad_table     // The first rate isn't zero.
  expect decode(with_byte(each(25, 29), 0)) fails :bad_table
  expect decode(with_byte(35, 2)) fails :bad_offsets
  expect decode(with_byte(39, each(3, 8))) fails :bad_offsets
  expect decode(with_byte(39, 2)) fails :bad_row
  expect decode(with_byte(49, each(0x12, 0x32, 0x23))) fails :bad_row
  expect decode(with_byte(18, 2)) fails :truncated
  expect decode(with_byte(40, 0xff)) fails :truncated
  expect decode(sealed(by_hand + [0])) fails :trailing_bytes
}

test "an impossible tramline or place is refused, and so is a map with the other kind's start" {
  expect decode(with_byte(each(4, 8, 12, 16, 20, 28), 0x7f, turned_by_hand)) fails :bad_grid
  expect decode(sealed(concat([
    turned_by_hand[..12],
    turned_by_hand[4..12],
    turned_by_hand[20..],
  ]))) fails :bad_grid
  expect decode(with_byte(3, '1', turned_by_hand)) fails :bad_grid
  expect decode(with_byte(3, '2')) fails :bad_grid
  expect decode(with_byte(3, '3', turned_by_hand)) fails :not_a_map
}

test "with any byte changed and a right checksum, a file is refused or is a whole map" {
  original = each(by_hand, turned_by_hand)
  for at in 0..original.size {
    for byte in 0..256 {
      map = decode(with_byte(at, u8(byte), original)) catch _ { continue }
      expect decode(encode(map)) == map
    }
  }
}
