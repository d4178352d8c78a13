// Reads and checks the farmer's plan, which is JSON. README.md describes its fields.
import json { Json }
import ./advice { Rate, Zone }
import ./geometry { Metres, Outline, Point }
import ./grid { Grid }
import ./planner { Job, Plan }
import ./rate_map { BagSize, Product, ProductName }
import ./rate_table { RateCount, RateStep }

type Position = Metres
  where -20_000_000 <= it <= 20_000_000, "must be within 20,000,000 metres of zero"

type CellSide = Metres where 0.01 <= it <= 655.35, "must be 0.01 to 655.35 metres"
type Corners = List<(Position, Position)>

// `excluded` has no default, so that a plan can't leave its strips out by accident.
data PlanEntry is Json {
  cell_size: CellSide,
  rate_count: RateCount,
  products: List<ProductEntry>,
  zones: List<ZoneEntry>,
  excluded: List<StripEntry>,
}

data ProductEntry {
  name: ProductName,
  max_rate: Rate,
  rate_step: RateStep = 1,
  bag_kg: BagSize = 1,
}

data ZoneEntry { name: Text?, rates: Map<Text, Rate>, outline: Corners }
data StripEntry { name: Text?, outline: Corners }

// A plan, and what looks wrong in it but doesn't stop it from being used.
pub data Reading { plan: Plan, warnings: List<Text> }

pub data BadPlan { message: Text }

pub fn read(source: [u8]) -> Reading fails BadPlan {
  entry = json.decode_strict<PlanEntry>(source) catch e { fail BadPlan { message: "{e}" } }
  var jobs = empty_jobs(entry.products), outlines = List<Outline>(), warnings = List<Text>()
  for index, zone in entry.zones {
    place = label("zones", index, zone.name)
    outline = read_outline(zone.outline, place)
    for name, rate in zone.rates {
      edit job = jobs.first_where(job => job.product.name == name)
        else fail BadPlan { message: "{place}: {json.quote(name)} isn't among the products" }
      job.zones.push(Zone { outline, rate })
      if rate > job.product.max_rate {
        warnings.push("{place}: {rate} kg/ha of {name} is capped at {job.product.max_rate}")
      }
    }

    outlines.push(outline)
  }

  if outlines.is_empty() {
    fail BadPlan { message: "zones: there has to be at least one" }
  }

  area = Grid.covering(outlines, entry.cell_size.units) else fail BadPlan {
    message: "the zones are more than {grid.max_cells_across} cells across, which is the most that the file holds",
  }

  var strips = List<Outline>()
  for index, strip in entry.excluded {
    place = label("excluded", index, strip.name)
    outline = read_outline(strip.outline, place)
    if is_beside(outline, area) {
      warnings.push("{place}: it's outside the grid, so it protects nothing")
    }

    strips.push(outline)
  }

  Reading { plan: Plan { grid: area, rate_count: entry.rate_count, strips, jobs }, warnings }
}

fn empty_jobs(products: [ProductEntry]) -> List<Job> {
  if not (1 <= products.size <= rate_map.max_products) {
    fail BadPlan { message: "products: there have to be 1 to {rate_map.max_products}" }
  }

  var jobs = List<Job>()
  for entry in products {
    if jobs.any(job => job.product.name == entry.name) {
      fail BadPlan { message: "products: {json.quote(entry.name)} is listed twice" }
    }

    product = Product { name: entry.name, max_rate: entry.max_rate, bag_kg: entry.bag_kg }
    jobs.push(Job { product, rate_step: entry.rate_step, zones: [] })
  }

  jobs
}

fn read_outline(corners: Corners, place: Str) -> Outline {
  Outline(corners.map(((x, y)) => Point { x: x.units, y: y.units })) catch problem {
    fail BadPlan { message: "{place}: {problem.message}" }
  }
}

fn label(list: Str, index: Int, name: Text?) -> Text {
  if name is some(given) { "{list}[{index}] {json.quote(given)}" } else { "{list}[{index}]" }
}

// Whether the outline is wholly to one side of the grid, as it is if its coordinates were mixed up.
fn is_beside(outline: Outline, area: Grid) -> Bool {
  outline.edges.all(edge => edge.east() <= area.west)
    or outline.edges.all(edge => edge.north() <= area.south)
    or outline.edges.all(edge => edge.west() >= area.west + area.columns * area.cell_size)
    or outline.edges.all(edge => edge.south() >= area.south + area.rows * area.cell_size)
}
