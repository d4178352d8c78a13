// Reads and checks the farmer's plan, which is JSON.
part plan_meaning, strip_guarantees, proofs/strip_guarantees

import json
import ./advice { Zone }
import ./exclusion { Drawing, Spot }
import ./frame { Strip }
import ./geometry { Edge, Outline }
import ./grid { Grid, max_cells_across }
import ./numeral { Ratio, Rounded }
import ./plan_entry {
  Corners, Measure, PlanEntry, ProductEntry, StripEntry, TramlineCoordinate, TramlineEntry,
  ZoneEntry, is_rounded, label, nearest_point, rounded,
}
import ./plan_warnings
import ./planner { Job, Plan }
import ./rate_map { Product, RateMap }
import ./tramline { Site, Tramline }

// A plan, and what looks wrong in it but doesn't stop it from being used.
pub data Reading { plan: Plan, warnings: List<Text> }

pub data BadPlan { message: Text }

pub fn read(source: [u8]) -> Reading fails BadPlan {
  claim if succeeds { says(source, result.plan) }

  entry = json.decode_strict<PlanEntry>(source) catch e { fail BadPlan { message: explain(e) } }
  check_products(entry.products)
  line = entry.tramline.map(points => Tramline { a: site(points[0]), b: site(points[1]) })
  drawn = read_zones(entry.zones, entry.products)
  outlines = drawn.map(outline => tramline.view(outline, line))
  grid = Grid.covering(outlines, entry.cell_size.units, line) else fail BadPlan {
    message: "the zones are more than {max_cells_across} cells across, which is the most that the file holds",
  }

  strips = read_strips(entry.excluded, grid)
  warnings = plan_warnings.find(entry, drawn, strips, grid.frame())
  turned_to: ProofOnly<Tramline?> = proof_only(line)
  jobs = entry.products.map(product => job_for(product, entry.zones, outlines, turned_to))
  Reading { plan: Plan { grid, rate_count: entry.rate_count, strips, jobs }, warnings }
}

// The library reads a Numeral as text, so for `true` or `[1]` it would ask the farmer for a string.
fn explain(error: json.Error) -> Text {
  field = error.path.cut('.').1 else ""
  is_coordinate =
    field.starts_with("outline[") and (field.ends_with("][0]") or field.ends_with("][1]"))
  if is_coordinate and error.cause != :not_json and not error.has_own_message() {
    return "{json.quote(error.path)}: must be a number"
  }

  "{error}"
}

fn site(point: (TramlineCoordinate, TramlineCoordinate)) -> Site {
  Site { east: point.0.units, north: point.1.units }
}

fn check_products(products: [ProductEntry]) {
  if not (1 <= products.size <= rate_map.max_products) {
    fail BadPlan { message: "products: there have to be 1 to {rate_map.max_products}" }
  }

  for index, product in products {
    if products[..index].any(earlier => earlier.name == product.name) {
      fail BadPlan { message: "products: {json.quote(product.name)} is listed twice" }
    }
  }
}

// Returns each zone's outline, and checks its rates.
fn read_zones(zones: [ZoneEntry], products: [ProductEntry]) -> List<Outline> {
  claim if succeeds {
    result.size == zones.size and every i, zone in zones { is_drawn(result[i], zone.outline) }
  }

  if zones.is_empty() {
    fail BadPlan { message: "zones: there has to be at least one" }
  }

  var outlines = List<Outline>()
  for index, zone in zones {
    outlines.push(read_outline(zone.outline, "zones", index, zone.name))
    for name, _ in zone.rates {
      if not products.any(product => product.name == name) {
        place = label("zones", index, zone.name)
        fail BadPlan { message: "{place}: {json.quote(name)} isn't among the products" }
      }
    }
  }

  outlines
}

fn read_strips(strips: [StripEntry], grid: Grid) -> List<Strip> {
  claim if succeeds {
    result.size == strips.size
      and every i, strip in strips { is_strip_for(result[i], strip.outline, grid) }
  }

  var found = List<Strip>()
  for index, strip in strips {
    drawn = read_outline(strip.outline, "excluded", index, strip.name)
    outline = tramline.view(drawn, grid.tramline())
    found.push(Strip { outline, margin: grid.margin(is_rounded(strip.outline)) })
  }

  found
}

fn job_for(
  entry: ProductEntry,
  zones: [ZoneEntry],
  outlines: [Outline],
  line: ProofOnly<Tramline?>,
) -> Job {
  require outlines.size == zones.size
  proved require every i, zone in zones { is_seen(outlines[i], zone.outline, line) }
  claim is_job_for(result, entry, zones, line)
  claim every zone in result.zones { outlines.has(zone.outline) }

  product = Product { name: entry.name, max_rate: entry.max_rate, bag_kg: entry.bag_kg }
  var job = Job { product, rate_step: entry.rate_step, zones: [] }
  for index, zone in zones {
    rate = zone.rates.get(entry.name) else continue
    job.zones.push(Zone { outline: outlines[index], rate })
  }

  job
}

// The list, the index and the name are for a refusal, so that no label is made unless it's needed.
fn read_outline(corners: Corners, list: Str, index: Int, name: Text?) -> Outline {
  claim if succeeds { is_drawn(result, corners) }

  Outline(corners.map(corner => nearest_point(corner))) catch problem {
    fail BadPlan { message: "{label(list, index, name)}: {problem.message}" }
  }
}
