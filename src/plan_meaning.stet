// What a plan's JSON means. `read` is proved to return a plan that it `says`.
part of plan_file

// The plan has all that the JSON says: the tramline, every strip, every limit, and every zone's
// rates, in order.
pub spec fn says(source: [u8], plan: Plan) -> Bool {
  any entry: PlanEntry {
    json.means_strictly(json.unmarked(source), entry) and is_faithful(plan, entry)
  }
}

spec fn is_faithful(plan: Plan, entry: PlanEntry) -> Bool {
  line = plan.grid.tramline()
  plan.grid.cell_size == entry.cell_size.units
    and is_given(line, entry.tramline)
    and plan.rate_count == entry.rate_count
    and plan.strips.size == entry.excluded.size
    and (every i, strip in entry.excluded {
      is_strip_for(plan.strips[i], strip.outline, plan.grid)
    })
    and plan.jobs.size == entry.products.size
    and (every i, product in entry.products {
      is_job_for(plan.jobs[i], product, entry.zones, line)
    })
    and (every job in plan.jobs {
      every zone in job.zones { plan.grid.frame().covers(zone.outline) }
    })
}

spec fn is_given(found: Tramline?, entry: TramlineEntry?) -> Bool {
  points = entry else return found is none
  found is some(line)
    and (line.a.east, line.a.north) == (points[0].0.units, points[0].1.units)
    and (line.b.east, line.b.north) == (points[1].0.units, points[1].1.units)
}

spec fn is_job_for(job: Job, product: ProductEntry, zones: [ZoneEntry], line: Tramline?) -> Bool {
  rated = zones.filter(zone => zone.rates.has(product.name))
  job.product.name == product.name
    and job.product.max_rate == product.max_rate
    and job.product.bag_kg == product.bag_kg
    and job.rate_step == product.rate_step
    and job.zones.size == rated.size
    and every i, zone in rated {
      zone.rates.get(product.name) == job.zones[i].rate
        and is_seen(job.zones[i].outline, zone.outline, line)
    }
}

spec fn is_strip_for(strip: Strip, corners: [(Measure, Measure)], grid: Grid) -> Bool {
  is_seen(strip.outline, corners, grid.tramline())
    and strip.margin == grid.margin(any corner in corners { not is_whole(corner) })
}

spec fn is_whole(corner: (Measure, Measure)) -> Bool {
  rounded(corner.0).is_exact and rounded(corner.1).is_exact
}

spec fn is_seen(outline: Outline, corners: [(Measure, Measure)], line: Tramline?) -> Bool {
  tramline.is_view(outline.edges, drawn_edges(corners), line)
}

spec fn is_drawn(outline: Outline, corners: [(Measure, Measure)]) -> Bool {
  outline.edges == drawn_edges(corners)
}

spec fn drawn_edges(corners: [(Measure, Measure)]) -> [Edge] {
  geometry.edges_of(corners.map(corner => nearest_point(corner)))
}
