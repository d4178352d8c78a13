// A rate map, which is all that the spreader's file holds, and the amounts to order for it.
import ./advice { Rate }
import ./grid { CellSize, Grid }
import ./rate_table { Level, max_rates }

// The file holds each of these numbers in 8 or 16 bits.
pub const max_products = 255
pub type BagSize = Int where 1 <= it <= 65_535  // In kilograms.

pub type ProductName = Text
  where is_product_name(it), "must be 1 to 255 bytes, with no control characters"

pub fn is_product_name(name: Str) -> Bool {
  1 <= name.size <= 255 and not name.char_list().any(c => c.is_unsafe_to_print())
}

pub data Product { name: ProductName, max_rate: Rate, bag_kg: BagSize }

// One product's table of rates, and each cell's place in it, in rows from the bottom.
pub type Layer {
  pub readonly product: Product,
  pub readonly rates: List<Rate>,
  pub readonly rows: List<List<Level>>,
}
  claim is_sound(@product, @rates, @rows)

pub spec fn is_sound(product: Product, rates: [Rate], rows: [List<Level>]) -> Bool {
  is_table(rates, product.max_rate)
    and (every row in rows {
      every level in row { level < rates.size }
    })
}

pub spec fn is_table(rates: [Rate], max_rate: Rate) -> Bool {
  1 <= rates.size <= max_rates
    and rates[0] == 0
    and rate_table.is_rising(rates)
    and every rate in rates { rate <= max_rate }
}

pub fn Layer.new(
  take product: Product,
  take rates: List<Rate>,
  take rows: List<List<Level>>,
) -> Layer {
  proved require is_sound(product, rates, rows)

  Layer { product, rates, rows }
}

pub data RateMap { grid: Grid, layers: List<Layer> }
  where 1 <= layers.size <= max_products
    and layers.all(layer => layer.rows.size == grid.rows)
    and layers.all(layer => layer.rows.all(row => row.size == grid.columns))

pub const square_cm_per_hectare = 100_000_000

// The rates of all the cells, times a cell's area, in bags and rounded up.
pub spec fn Layer.bags_needed(self, cell_size: CellSize) -> Int {
  spread = @rows.sum(row => row.sum(level => Int(@rates[level]))) * cell_size * cell_size
  spread.ceil_div(@product.bag_kg * 100_000_000)
}

// Returns how many bags to order. Nothing is divided until the last step, which rounds up.
pub fn Layer.bags_to_order(self, cell_size: CellSize) -> Int {
  // Both are in hundred-millionths of a kilogram, which is 1 kg/ha on a square centimetre.
  spec spread = @rows.sum(row => row.sum(level => Int(@rates[level]))) * cell_size * cell_size
  spec bag = @product.bag_kg * 100_000_000

  // The order is never short, and one bag fewer would be.
  claim (result - 1) * bag < spread <= result * bag
  claim result == @bags_needed(cell_size)

  rate_sum = @rows.sum(row => row.sum(level => Int(@rates[level])))
  total = i128(rate_sum) * cell_size * cell_size
  per_bag = i128(@product.bag_kg) * square_cm_per_hectare
  Int((total + per_bag - 1) / per_bag)
}
