// Reads and checks the farmer's plan, which is JSON. README.md describes its fields.
part proofs/plan_file

import json { Json }
import ./advice { Rate, Zone }
import ./exclusion { Drawing, Spot }
import ./frame { Frame, Strip }
import ./geometry { Edge, Metres, Outline, Point }
import ./grid { Grid }
import ./hiding
import ./numeral { Numeral, Ratio, Rounded }
import ./planner { Job, Plan }
import ./rate_map { BagSize, Product, ProductName, RateMap }
import ./rate_table { RateCount, RateStep }
import ./tramline { Site, Tramline }

type Position = Metres
  where -20_000_000 <= it <= 20_000_000, "must be within 20,000,000 metres of zero"

type CellSide = Metres where 0.01 <= it <= 655.35, "must be 0.01 to 655.35 metres"

// An outline's coordinates are kept as they're written, since they may have any number of decimals.
type Measure = Numeral
  where numeral.round(it) is not none, "must be within 20,000,000 metres of zero"

type Corners = List<(Measure, Measure)>

type TramlineEntry = List<(Position, Position)>
  where it.size == 2 and it[0] != it[1], "must be two different points"

// `excluded` has no default, so that a plan can't leave its strips out by accident.
data PlanEntry {
  cell_size: CellSide,
  rate_count: RateCount,
  tramline: TramlineEntry?,
  products: List<ProductEntry>,
  zones: List<ZoneEntry>,
  excluded: List<StripEntry>,
}

PlanEntry is Json { null_is_none = false }

data ProductEntry {
  name: ProductName,
  max_rate: Rate,
  rate_step: RateStep = 1,
  bag_kg: BagSize = 1,
}

data ZoneEntry { name: Text?, rates: Map<Text, Rate>, outline: Corners }
data StripEntry { name: Text?, outline: Corners }

// A plan, and what looks wrong in it but doesn't stop it from being used.
pub data Reading { plan: Plan, warnings: List<Text> }

pub data BadPlan { message: Text }

// The plan has all that the JSON says: the tramline, every strip, every limit, and every zone's
// rates, in order.
pub spec fn says(source: [u8], plan: Plan) -> Bool {
  any entry: PlanEntry {
    json.means_strictly(json.unmarked(source), entry) and is_faithful(plan, entry)
  }
}

spec fn is_faithful(plan: Plan, entry: PlanEntry) -> Bool {
  line = plan.grid.tramline()
  plan.grid.cell_size == entry.cell_size.units
    and is_given(line, entry.tramline)
    and plan.rate_count == entry.rate_count
    and plan.strips.size == entry.excluded.size
    and (every i, strip in entry.excluded {
      is_strip_for(plan.strips[i], strip.outline, plan.grid)
    })
    and plan.jobs.size == entry.products.size
    and (every i, product in entry.products {
      is_job_for(plan.jobs[i], product, entry.zones, line)
    })
    and (every job in plan.jobs {
      every zone in job.zones { plan.grid.frame().covers(zone.outline) }
    })
}

spec fn is_given(found: Tramline?, entry: TramlineEntry?) -> Bool {
  points = entry else return found is none
  found is some(line)
    and (line.a.east, line.a.north) == (points[0].0.units, points[0].1.units)
    and (line.b.east, line.b.north) == (points[1].0.units, points[1].1.units)
}

spec fn is_job_for(job: Job, product: ProductEntry, zones: [ZoneEntry], line: Tramline?) -> Bool {
  rated = zones.filter(zone => zone.rates.has(product.name))
  job.product.name == product.name
    and job.product.max_rate == product.max_rate
    and job.product.bag_kg == product.bag_kg
    and job.rate_step == product.rate_step
    and job.zones.size == rated.size
    and every i, zone in rated {
      zone.rates.get(product.name) == job.zones[i].rate
        and is_seen(job.zones[i].outline, zone.outline, line)
    }
}

spec fn is_strip_for(strip: Strip, corners: [(Measure, Measure)], area: Grid) -> Bool {
  is_seen(strip.outline, corners, area.tramline())
    and strip.margin == area.margin(any corner in corners { not is_whole(corner) })
}

spec fn is_whole(corner: (Measure, Measure)) -> Bool {
  rounded(corner.0).is_exact and rounded(corner.1).is_exact
}

spec fn is_seen(outline: Outline, corners: [(Measure, Measure)], line: Tramline?) -> Bool {
  tramline.is_view(outline.edges, drawn_edges(corners), line)
}

spec fn is_drawn(outline: Outline, corners: [(Measure, Measure)]) -> Bool {
  outline.edges == drawn_edges(corners)
}

spec fn drawn_edges(corners: [(Measure, Measure)]) -> [Edge] {
  geometry.edges_of(corners.map(corner => nearest_point(corner)))
}

// The spots are just where the JSON's digits put the corners, as fractions with this scale.
spec fn are_written(spots: [Spot], corners: [(Measure, Measure)], scale: Int) -> Bool {
  scale > 0 and spots.size == corners.size and every i, spot in spots {
    spot.scale == scale
      and is_length(spot.x, scale, corners[i].0)
      and is_length(spot.y, scale, corners[i].1)
  }
}

spec fn is_length(n: Int, scale: Int, measure: Measure) -> Bool {
  numeral.length_of(measure) is some(length) and n * length.bottom == length.top * scale
}

// The harm, from one end to the other: fertilizer on a cell of the map that shares some ground with
// a strip as the JSON writes it, or has a point of its outline inside.
pub proof fn strips_get_nothing(
  entry: PlanEntry,
  plan: Plan,
  map: RateMap,
  index: Size,
  strip: [Spot],
  spot: Spot,
  column: Size,
  row: Size,
) {
  require is_faithful(plan, entry), planner.is_safe(map, plan)
  require index < entry.excluded.size, are_written(strip, entry.excluded[index].outline, spot.scale)
  require column < map.grid.columns, row < map.grid.rows
  require exclusion.is_crossed(strip, map.grid, column, row, 0)
    or (exclusion.is_wound_around(spot, strip)
      and exclusion.lies_in(spot, map.grid, column, row, 0))
  claim every layer in map.layers { layer.rates[layer.rows[row][column]] == 0 }

  spec corners = entry.excluded[index].outline
  spec drawn = drawing(strip, corners, spot.scale)
  strip_is_seen(plan.strips[index], strip, corners, spot.scale, map.grid)
  if exclusion.is_crossed(strip, map.grid, column, row, 0) {
    exclusion.no_drawn_sliver_is_missed(plan.strips[index], drawn, map.grid, column, row)
  } else {
    exclusion.no_drawn_ground_is_missed(plan.strips[index], drawn, spot, map.grid, column, row)
  }
}

// The opposite harm: a strip excludes a cell that's far from where the JSON writes it. Only a strip
// that has a coordinate between two centimetres gets the wider allowance.
pub proof fn strips_cost_no_clear_cell(
  entry: PlanEntry,
  plan: Plan,
  index: Size,
  strip: [Spot],
  spot: Spot,
  column: Size,
  row: Size,
) {
  require is_faithful(plan, entry)
  require index < entry.excluded.size, are_written(strip, entry.excluded[index].outline, spot.scale)
  require column < plan.grid.columns, row < plan.grid.rows
  require exclusion.overlaps(plan.strips[index], plan.grid.frame(), column, row)
  require exclusion.lies_in(spot, plan.grid, column, row, 0)
  claim exclusion.is_wound_around(spot, strip)
    or exclusion.is_crossed(
      strip,
      plan.grid,
      column,
      row,
      exclusion.allowance(plan.grid, is_fine(strip)),
    )

  spec corners = entry.excluded[index].outline
  spec drawn = drawing(strip, corners, spot.scale)
  strip_is_seen(plan.strips[index], strip, corners, spot.scale, plan.grid)
  exclusion.no_clear_cell_is_lost(plan.strips[index], drawn, spot, plan.grid, column, row)
}

spec fn is_fine(strip: [Spot]) -> Bool {
  any spot in strip {
    spot.scale > 0 and (spot.x % spot.scale != 0 or spot.y % spot.scale != 0)
  }
}

pub fn read(source: [u8]) -> Reading fails BadPlan {
  claim if succeeds { says(source, result.plan) }

  entry = json.decode_strict<PlanEntry>(source) catch e { fail BadPlan { message: explain(e) } }
  check_products(entry.products)
  var warnings = List<Text>()
  line = entry.tramline.map(points => Tramline { a: site(points[0]), b: site(points[1]) })
  drawn = read_zones(entry.zones, entry.products, edit warnings)
  outlines = drawn.map(outline => tramline.view(outline, line))
  area = Grid.covering(outlines, entry.cell_size.units, line) else fail BadPlan {
    message: "the zones are more than {grid.max_cells_across} cells across, which is the most that the file holds",
  }

  strips = read_strips(entry.excluded, area)
  warnings.append(idle_strip_warnings(entry.excluded, strips, area.frame()))
  warn_of_hidden_zones(entry, drawn, edit warnings)
  turned_to: ProofOnly<Tramline?> = proof_only(line)
  jobs = entry.products.map(product => job_for(product, entry.zones, outlines, turned_to))
  Reading { plan: Plan { grid: area, rate_count: entry.rate_count, strips, jobs }, warnings }
}

// The library reads a Numeral as text, so for `true` or `[1]` it would ask the farmer for a string.
fn explain(error: json.Error) -> Text {
  field = error.path.cut('.').1 else ""
  is_coordinate =
    field.starts_with("outline[") and (field.ends_with("][0]") or field.ends_with("][1]"))
  if is_coordinate and error.cause != :not_json and not error.has_own_message() {
    return "{json.quote(error.path)}: must be a number"
  }

  "{error}"
}

fn site(point: (Position, Position)) -> Site { Site { east: point.0.units, north: point.1.units } }

fn check_products(products: [ProductEntry]) {
  if not (1 <= products.size <= rate_map.max_products) {
    fail BadPlan { message: "products: there have to be 1 to {rate_map.max_products}" }
  }

  for index, product in products {
    if products[..index].any(earlier => earlier.name == product.name) {
      fail BadPlan { message: "products: {json.quote(product.name)} is listed twice" }
    }
  }
}

// Returns each zone's outline, and checks its rates.
fn read_zones(
  zones: [ZoneEntry],
  products: [ProductEntry],
  edit warnings: List<Text>,
) -> List<Outline> {
  claim if succeeds {
    result.size == zones.size and every i, zone in zones { is_drawn(result[i], zone.outline) }
  }

  if zones.is_empty() {
    fail BadPlan { message: "zones: there has to be at least one" }
  }

  var outlines = List<Outline>()
  for index, zone in zones {
    place = label("zones", index, zone.name)
    outlines.push(read_outline(zone.outline, place))
    for name, rate in zone.rates {
      product = products.first_where(product => product.name == name)
        else fail BadPlan { message: "{place}: {json.quote(name)} isn't among the products" }
      if rate > product.max_rate {
        warnings.push("{place}: {rate} kg/ha of {name} is capped at {product.max_rate}")
      }
    }
  }

  outlines
}

fn read_strips(strips: [StripEntry], area: Grid) -> List<Strip> {
  claim if succeeds {
    result.size == strips.size
      and every i, strip in strips { is_strip_for(result[i], strip.outline, area) }
  }

  var found = List<Strip>()
  for index, strip in strips {
    place = label("excluded", index, strip.name)
    outline = tramline.view(read_outline(strip.outline, place), area.tramline())
    found.push(Strip { outline, margin: area.margin(is_rounded(strip.outline)) })
  }

  found
}

fn idle_strip_warnings(entries: [StripEntry], strips: [Strip], frame: Frame) -> List<Text> {
  require entries.size == strips.size

  // There's a line for each strip that excludes no cell, in order, and for no other.
  spec idle = range_list(0, strips.size).filter(i => exclusion.is_idle(strips[i], frame))
  claim result.size == idle.size
  claim every at, index in idle { result[at] == idle_strip_warning(index, entries[index].name) }

  var found = List<Size>()
  for index, strip in strips {
    invariant found == range_list(0, index).filter(i => exclusion.is_idle(strips[i], frame))

    if not exclusion.blocks_a_cell(strip, frame) { found.push(index) }
  }

  found.map(index => idle_strip_warning(index, entries[index].name))
}

fn idle_strip_warning(index: Int, name: Text?) -> Text {
  "{label("excluded", index, name)}: it's outside the grid, so it protects nothing"
}

fn warn_of_hidden_zones(entry: PlanEntry, outlines: [Outline], edit warnings: List<Text>) {
  // Going zone by zone only fetches each one's rates from memory once.
  var zones_rating = entry.products.map(_ => List<Int>())
  for index, zone in entry.zones {
    for at, product in entry.products {
      if zone.rates.has(product.name) { zones_rating[at].push(index) }
    }
  }

  // Products that the same zones rate, as they often do, share one sweep.
  var sweeps = Map<List<Int>, List<Bool>>(), hidden = Set<(Int, Text)>()
  for at, product in entry.products {
    rated = zones_rating[at]
    found = sweeps.get_or_insert_by(rated, () => hiding.find_hidden(rated.map(i => outlines[i])))
    for i, index in rated {
      if found[i] { _ = hidden.add((index, product.name)) }
    }
  }

  for index, zone in entry.zones {
    for name, _ in zone.rates {
      if hidden.has((index, name)) {
        warnings.push("{label("zones", index, zone.name)}: later zones hide its rate for {name}")
      }
    }
  }
}

fn job_for(
  entry: ProductEntry,
  zones: [ZoneEntry],
  outlines: [Outline],
  line: ProofOnly<Tramline?>,
) -> Job {
  require outlines.size == zones.size
  proved require every i, zone in zones { is_seen(outlines[i], zone.outline, line) }
  claim is_job_for(result, entry, zones, line)
  claim every zone in result.zones { outlines.has(zone.outline) }

  product = Product { name: entry.name, max_rate: entry.max_rate, bag_kg: entry.bag_kg }
  var job = Job { product, rate_step: entry.rate_step, zones: [] }
  for index, zone in zones {
    rate = zone.rates.get(entry.name) else continue
    job.zones.push(Zone { outline: outlines[index], rate })
  }

  job
}

fn read_outline(corners: Corners, place: Str) -> Outline {
  claim if succeeds { is_drawn(result, corners) }

  Outline(corners.map(corner => nearest_point(corner))) catch problem {
    fail BadPlan { message: "{place}: {problem.message}" }
  }
}

fn nearest_point(corner: (Measure, Measure)) -> Point {
  Point { x: rounded(corner.0).cm, y: rounded(corner.1).cm }
}

fn is_rounded(corners: [(Measure, Measure)]) -> Bool {
  corners.any(((x, y)) => not rounded(x).is_exact or not rounded(y).is_exact)
}

fn rounded(measure: Measure) -> Rounded { numeral.round(measure) else panic("its type says so") }

fn label(list: Str, index: Int, name: Text?) -> Text {
  if name is some(given) { "{list}[{index}] {json.quote(given)}" } else { "{list}[{index}]" }
}
