// Turns a plan into a rate map.
import ./advice { Rate, Zone }
import ./exclusion
import ./frame { Strip }
import ./grid { Grid }
import ./rate_map { Layer, Product, RateMap, max_products }
import ./rate_table { Level, Limits, RateCount, RateStep }

// One product to spread, and the zones that the adviser gave a rate for it.
pub data Job { product: Product, rate_step: RateStep, zones: List<Zone> }

// The strips and the zones are in the grid's frame, which has to cover every job's zones.
pub data Plan { grid: Grid, rate_count: RateCount, strips: List<Strip>, jobs: List<Job> }
  where 1 <= jobs.size <= max_products

// What the farmer relies on, for every product.
pub spec fn is_safe(map: RateMap, plan: Plan) -> Bool {
  map.grid == plan.grid
    and map.layers.size == plan.jobs.size
    and every i in 0..plan.jobs.size { is_safe_layer(map.layers[i], plan.jobs[i], plan) }
}

spec fn is_safe_layer(layer: Layer, job: Job, plan: Plan) -> Bool {
  layer.product == job.product
    and layer.rates.size <= plan.rate_count
    and has_shape(layer.rows, plan.grid)
    and every row in 0..plan.grid.rows {
      every column in 0..plan.grid.columns {
        rate = layer.rates[layer.rows[row][column]]
        rate <= job.product.max_rate
          and Int(rate) % job.rate_step == 0
          and (rate == 0 or not is_excluded(plan, column, row))
      }
    }
}

spec fn is_excluded(plan: Plan, column: Int, row: Int) -> Bool {
  0 <= column < plan.grid.columns
    and 0 <= row < plan.grid.rows
    and any strip in plan.strips { exclusion.overlaps(strip, plan.grid.frame(), column, row) }
}

// A map of zeros would be safe. So this says what the cells that aren't excluded do get: the
// nearest rate in the best table.
pub spec fn follows_advice(map: RateMap, plan: Plan) -> Bool {
  map.layers.size == plan.jobs.size
    and every i in 0..plan.jobs.size { layer_follows_advice(map.layers[i], plan.jobs[i], plan) }
}

spec fn layer_follows_advice(layer: Layer, job: Job, plan: Plan) -> Bool {
  advised = advice_for(job, plan.grid)
  is_nearest_everywhere(layer, advised, plan)
    and is_best_table(layer.rates, open_advice(advised, plan, plan.grid.rows), job, plan)
}

spec fn is_nearest_everywhere(layer: Layer, advised: [List<Rate>], plan: Plan) -> Bool {
  has_shape(layer.rows, plan.grid)
    and has_shape(advised, plan.grid)
    and every row in 0..plan.grid.rows {
      every column in 0..plan.grid.columns {
        rate = layer.rates[layer.rows[row][column]]
        is_excluded(plan, column, row)
          or rate_table.is_nearest(rate, layer.rates, advised[row][column])
      }
    }
}

// No table that the farmer and the spreader permit would bring these cells nearer to their advice.
spec fn is_best_table(rates: [Rate], cells: [Rate], job: Job, plan: Plan) -> Bool {
  limits = Limits { max_rate: job.product.max_rate, step: job.rate_step, count: plan.rate_count }
  every other: List<Rate> {
    if rate_table.is_permitted(other, limits) {
      cells.sum(advised => rate_table.distance(rates, advised))
        <= cells.sum(advised => rate_table.distance(other, advised))
    }
  }
}

// The harm: a field that was advised a rate which the spreader can give, and gets nothing anywhere.
// A cell whose nearest rate is less than its advice away doesn't get zero.
pub proof fn some_cell_is_fed(rates: [Rate], cells: [Rate], job: Job, plan: Plan) {
  require is_best_table(rates, cells, job, plan)
  require job.rate_step <= job.product.max_rate, cells.any(advised => advised >= job.rate_step)
  claim cells.any(advised => rate_table.distance(rates, advised) < advised)

  spec lowest: List<Rate> = [0, Rate(job.rate_step)]
  prove cells.sum(advised => rate_table.distance(rates, advised))
    <= cells.sum(advised => rate_table.distance(lowest, advised))
}

// The advice for each cell that isn't excluded, in this many rows.
spec fn open_advice(advised: [List<Rate>], plan: Plan, rows: Int) -> [Rate] {
  if rows <= 0 { return [] }
  open_advice(advised, plan, rows - 1) + open_in_row(advised, plan, rows - 1, plan.grid.columns)
}

spec fn open_in_row(advised: [List<Rate>], plan: Plan, row: Int, columns: Int) -> [Rate] {
  if not (0 <= row < advised.size and 0 < columns <= advised[row].size) { return [] }
  earlier = open_in_row(advised, plan, row, columns - 1)
  if is_excluded(plan, columns - 1, row) { earlier } else { earlier + [advised[row][columns - 1]] }
}

spec fn marks_excluded(blocked: [List<Bool>], plan: Plan) -> Bool {
  has_shape(blocked, plan.grid) and every row in 0..plan.grid.rows {
    every column in 0..plan.grid.columns { blocked[row][column] == is_excluded(plan, column, row) }
  }
}

spec fn has_shape<T: Exact>(rows: [List<T>], grid: Grid) -> Bool {
  rows.size == grid.rows and every row in rows { row.size == grid.columns }
}

pub fn make_map(plan: Plan) -> RateMap {
  claim is_safe(result, plan)
  claim follows_advice(result, plan)

  blocked = List.filled_by(
    plan.grid.rows,
    row => exclusion.blocked_cells(plan.strips, plan.grid.frame(), row),
  )
  RateMap { grid: plan.grid, layers: plan.jobs.map(job => make_layer(job, plan, blocked)) }
}

fn make_layer(job: Job, plan: Plan, blocked: [List<Bool>]) -> Layer {
  proved require marks_excluded(blocked, plan)
  claim is_safe_layer(result, job, plan)
  claim layer_follows_advice(result, job, plan)

  advised = advice_for(job, plan.grid)
  limits = Limits { max_rate: job.product.max_rate, step: job.rate_step, count: plan.rate_count }
  demand = count_demand(advised, blocked, plan)
  rates = rate_table.choose(demand, limits)
  spec cells = open_advice(advised, plan, plan.grid.rows)
  proof rate_table.misplaced_is_a_sum(rates, cells, demand)

  Layer(job.product, rates, assign(advised, blocked, rates, plan.grid))
}

fn advice_for(job: Job, grid: Grid) -> List<List<Rate>> {
  advice.advised_rates(capped_zones(job), grid.frame())
}

// Advice is capped before it's averaged, so that one zone's excess isn't spread on its neighbour.
fn capped_zones(job: Job) -> List<Zone> {
  claim result.size == job.zones.size
  claim every i, zone in job.zones {
    result[i].outline == zone.outline
      and result[i].rate
        == if zone.rate > job.product.max_rate { job.product.max_rate } else { zone.rate }
  }

  job.zones.map(zone => Zone { ..zone, rate: min(zone.rate, job.product.max_rate) })
}

// Counts the cells that were advised each rate. Blocked cells have no say in the table.
fn count_demand(advised: [List<Rate>], blocked: [List<Bool>], plan: Plan) -> List<Size> {
  proved require has_shape(advised, plan.grid) and marks_excluded(blocked, plan)
  claim rate_table.is_demand_of(open_advice(advised, plan, plan.grid.rows), result)

  var demand = List.filled(rate_table.possible_rates, Size(0))
  for row in 0..plan.grid.rows {
    for column, rate in advised[row] {
      invariant rate_table.is_demand_of(
        open_advice(advised, plan, row) + open_in_row(advised, plan, row, column),
        demand,
      )

      if not blocked[row][column] { demand[rate] += 1 }
    }
  }

  demand
}

fn assign(
  advised: [List<Rate>],
  blocked: [List<Bool>],
  rates: [Rate],
  grid: Grid,
) -> List<List<Level>> {
  require 1 <= rates.size <= rate_table.max_rates
  proved require has_shape(advised, grid) and has_shape(blocked, grid)
  claim has_shape(result, grid)
  claim every row in 0..grid.rows {
    every column in 0..grid.columns {
      level = result[row][column]
      level < rates.size
        and if blocked[row][column] {
          level == 0
        } else {
          rate_table.is_nearest(rates[level], rates, advised[row][column])
        }
    }
  }

  List.filled_by(grid.rows, row => {
    List.filled_by(grid.columns, column => {
      if blocked[row][column] { Level(0) } else { rate_table.nearest(rates, advised[row][column]) }
    })
  })
}
