// What the farmer is guaranteed about a strip, from the digits of her JSON to the cells of the map.
// These two theorems are the ones to rely on, and on_ground.stet defines their terms. Main claims
// that they apply to every map that's saved, since it `is_safe` for a plan that the JSON `says`.
//
// The rest are steps. From the top down:
// - proofs/strip_guarantees.stet takes a strip from its digits to a `Drawing`.
// - proofs/drawing.stet proves the guarantees of a `Drawing`.
// - proofs/tracing.stet and proofs/on_ground.stet show that the margin makes up for rounding.
// - proofs/exclusion.stet shows that a cell which no edge enters is wholly in or wholly out.
//
// in_frame.stet's theorems aren't steps. They add exactly which cells a strip's margin excludes.
part of plan_file

// The harm, from one end to the other: fertilizer on a cell of the map that shares some ground with
// a strip as the JSON writes it, or has a point of its outline inside.
pub proof fn strips_get_nothing(
  entry: PlanEntry,
  plan: Plan,
  map: RateMap,
  index: Size,
  strip: [Spot],
  spot: Spot,
  column: Size,
  row: Size,
) {
  require is_faithful(plan, entry), planner.is_safe(map, plan)
  require index < entry.excluded.size, are_written(strip, entry.excluded[index].outline, spot.scale)
  require column < map.grid.columns, row < map.grid.rows
  require exclusion.is_crossed(strip, map.grid, column, row, 0)
    or (exclusion.is_wound_around(spot, strip)
      and exclusion.lies_in(spot, map.grid, column, row, 0))
  claim every layer in map.layers { layer.rates[layer.rows[row][column]] == 0 }

  spec corners = entry.excluded[index].outline
  spec drawn = drawing(strip, corners, spot.scale)
  strip_is_seen(plan.strips[index], strip, corners, spot.scale, map.grid)
  if exclusion.is_crossed(strip, map.grid, column, row, 0) {
    exclusion.no_drawn_sliver_is_missed(plan.strips[index], drawn, map.grid, column, row)
  } else {
    exclusion.no_drawn_ground_is_missed(plan.strips[index], drawn, spot, map.grid, column, row)
  }
}

// The opposite harm: a strip excludes a cell that's far from where the JSON writes it. Only a strip
// that has a coordinate between two centimetres gets the wider allowance.
pub proof fn strips_cost_no_clear_cell(
  entry: PlanEntry,
  plan: Plan,
  index: Size,
  strip: [Spot],
  spot: Spot,
  column: Size,
  row: Size,
) {
  require is_faithful(plan, entry)
  require index < entry.excluded.size, are_written(strip, entry.excluded[index].outline, spot.scale)
  require column < plan.grid.columns, row < plan.grid.rows
  require exclusion.overlaps(plan.strips[index], plan.grid.frame(), column, row)
  require exclusion.lies_in(spot, plan.grid, column, row, 0)
  claim exclusion.is_wound_around(spot, strip)
    or exclusion.is_crossed(
      strip,
      plan.grid,
      column,
      row,
      exclusion.allowance(plan.grid, exclusion.is_rounded(strip)),
    )

  spec corners = entry.excluded[index].outline
  spec drawn = drawing(strip, corners, spot.scale)
  strip_is_seen(plan.strips[index], strip, corners, spot.scale, plan.grid)
  exclusion.no_clear_cell_is_lost(plan.strips[index], drawn, spot, plan.grid, column, row)
}

// The spots are just where the JSON's digits put the corners, as fractions with this scale.
spec fn are_written(spots: [Spot], corners: [(Measure, Measure)], scale: Int) -> Bool {
  scale > 0 and spots.size == corners.size and every i, spot in spots {
    spot.scale == scale
      and is_length(spot.x, scale, corners[i].0)
      and is_length(spot.y, scale, corners[i].1)
  }
}

spec fn is_length(n: Int, scale: Int, measure: Measure) -> Bool {
  numeral.length_of(measure) is some(length) and n * length.bottom == length.top * scale
}
