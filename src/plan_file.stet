// Reads and checks the farmer's plan, which is JSON.
part plan_meaning, strip_guarantees, proofs/strip_guarantees

import json
import ./advice { Zone }
import ./exclusion { Drawing, Spot }
import ./frame { Frame, Strip }
import ./geometry { Edge, Outline }
import ./grid { Grid }
import ./hiding
import ./numeral { Ratio, Rounded }
import ./plan_entry {
  Corners, Measure, PlanEntry, Position, ProductEntry, StripEntry, TramlineEntry, ZoneEntry,
  is_rounded, label, nearest_point, rounded,
}
import ./planner { Job, Plan }
import ./rate_map { Product, RateMap }
import ./tramline { Site, Tramline }

// A plan, and what looks wrong in it but doesn't stop it from being used.
pub data Reading { plan: Plan, warnings: List<Text> }

pub data BadPlan { message: Text }

pub fn read(source: [u8]) -> Reading fails BadPlan {
  claim if succeeds { says(source, result.plan) }

  entry = json.decode_strict<PlanEntry>(source) catch e { fail BadPlan { message: explain(e) } }
  check_products(entry.products)
  var warnings = List<Text>()
  line = entry.tramline.map(points => Tramline { a: site(points[0]), b: site(points[1]) })
  drawn = read_zones(entry.zones, entry.products, edit warnings)
  outlines = drawn.map(outline => tramline.view(outline, line))
  area = Grid.covering(outlines, entry.cell_size.units, line) else fail BadPlan {
    message: "the zones are more than {grid.max_cells_across} cells across, which is the most that the file holds",
  }

  strips = read_strips(entry.excluded, area)
  warnings.append(idle_strip_warnings(entry.excluded, strips, area.frame()))
  warn_of_hidden_zones(entry, drawn, edit warnings)
  turned_to: ProofOnly<Tramline?> = proof_only(line)
  jobs = entry.products.map(product => job_for(product, entry.zones, outlines, turned_to))
  Reading { plan: Plan { grid: area, rate_count: entry.rate_count, strips, jobs }, warnings }
}

// The library reads a Numeral as text, so for `true` or `[1]` it would ask the farmer for a string.
fn explain(error: json.Error) -> Text {
  field = error.path.cut('.').1 else ""
  is_coordinate =
    field.starts_with("outline[") and (field.ends_with("][0]") or field.ends_with("][1]"))
  if is_coordinate and error.cause != :not_json and not error.has_own_message() {
    return "{json.quote(error.path)}: must be a number"
  }

  "{error}"
}

fn site(point: (Position, Position)) -> Site { Site { east: point.0.units, north: point.1.units } }

fn check_products(products: [ProductEntry]) {
  if not (1 <= products.size <= rate_map.max_products) {
    fail BadPlan { message: "products: there have to be 1 to {rate_map.max_products}" }
  }

  for index, product in products {
    if products[..index].any(earlier => earlier.name == product.name) {
      fail BadPlan { message: "products: {json.quote(product.name)} is listed twice" }
    }
  }
}

// Returns each zone's outline, and checks its rates.
fn read_zones(
  zones: [ZoneEntry],
  products: [ProductEntry],
  edit warnings: List<Text>,
) -> List<Outline> {
  claim if succeeds {
    result.size == zones.size and every i, zone in zones { is_drawn(result[i], zone.outline) }
  }

  if zones.is_empty() {
    fail BadPlan { message: "zones: there has to be at least one" }
  }

  var outlines = List<Outline>()
  for index, zone in zones {
    place = label("zones", index, zone.name)
    outlines.push(read_outline(zone.outline, place))
    for name, rate in zone.rates {
      product = products.first_where(product => product.name == name)
        else fail BadPlan { message: "{place}: {json.quote(name)} isn't among the products" }
      if rate > product.max_rate {
        warnings.push("{place}: {rate} kg/ha of {name} is capped at {product.max_rate}")
      }
    }
  }

  outlines
}

fn read_strips(strips: [StripEntry], area: Grid) -> List<Strip> {
  claim if succeeds {
    result.size == strips.size
      and every i, strip in strips { is_strip_for(result[i], strip.outline, area) }
  }

  var found = List<Strip>()
  for index, strip in strips {
    place = label("excluded", index, strip.name)
    outline = tramline.view(read_outline(strip.outline, place), area.tramline())
    found.push(Strip { outline, margin: area.margin(is_rounded(strip.outline)) })
  }

  found
}

fn idle_strip_warnings(entries: [StripEntry], strips: [Strip], frame: Frame) -> List<Text> {
  require entries.size == strips.size

  // There's a line for each strip that excludes no cell, in order, and for no other.
  spec idle = range_list(0, strips.size).filter(i => exclusion.is_idle(strips[i], frame))
  claim result.size == idle.size
  claim every at, index in idle { result[at] == idle_strip_warning(index, entries[index].name) }

  var found = List<Size>()
  for index, strip in strips {
    invariant found == range_list(0, index).filter(i => exclusion.is_idle(strips[i], frame))

    if not exclusion.blocks_a_cell(strip, frame) { found.push(index) }
  }

  found.map(index => idle_strip_warning(index, entries[index].name))
}

fn idle_strip_warning(index: Int, name: Text?) -> Text {
  "{label("excluded", index, name)}: it's outside the grid, so it protects nothing"
}

fn warn_of_hidden_zones(entry: PlanEntry, outlines: [Outline], edit warnings: List<Text>) {
  // Going zone by zone only fetches each one's rates from memory once.
  var zones_rating = entry.products.map(_ => List<Int>())
  for index, zone in entry.zones {
    for at, product in entry.products {
      if zone.rates.has(product.name) { zones_rating[at].push(index) }
    }
  }

  // Products that the same zones rate, as they often do, share one sweep.
  var sweeps = Map<List<Int>, List<Bool>>(), hidden = Set<(Int, Text)>()
  for at, product in entry.products {
    rated = zones_rating[at]
    found = sweeps.get_or_insert_by(rated, () => hiding.find_hidden(rated.map(i => outlines[i])))
    for i, index in rated {
      if found[i] { _ = hidden.add((index, product.name)) }
    }
  }

  for index, zone in entry.zones {
    for name, _ in zone.rates {
      if hidden.has((index, name)) {
        warnings.push("{label("zones", index, zone.name)}: later zones hide its rate for {name}")
      }
    }
  }
}

fn job_for(
  entry: ProductEntry,
  zones: [ZoneEntry],
  outlines: [Outline],
  line: ProofOnly<Tramline?>,
) -> Job {
  require outlines.size == zones.size
  proved require every i, zone in zones { is_seen(outlines[i], zone.outline, line) }
  claim is_job_for(result, entry, zones, line)
  claim every zone in result.zones { outlines.has(zone.outline) }

  product = Product { name: entry.name, max_rate: entry.max_rate, bag_kg: entry.bag_kg }
  var job = Job { product, rate_step: entry.rate_step, zones: [] }
  for index, zone in zones {
    rate = zone.rates.get(entry.name) else continue
    job.zones.push(Zone { outline: outlines[index], rate })
  }

  job
}

fn read_outline(corners: Corners, place: Str) -> Outline {
  claim if succeeds { is_drawn(result, corners) }

  Outline(corners.map(corner => nearest_point(corner))) catch problem {
    fail BadPlan { message: "{place}: {problem.message}" }
  }
}
