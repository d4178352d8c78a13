import ./shapes { rectangle }

// Plans one row of 100 cm cells, from zones and strips that are given by their west and east sides.
fn spread(
  zones: [(Int, Int, Int)],
  strips: [(Int, Int)] = [],
  rate_count: RateCount = 4,
) -> List<Rate> {
  job = Job {
    product: Product { name: "urea", max_rate: 200, bag_kg: 1 },
    rate_step: 5,
    zones: zones.map(((west, east, rate)) => {
      Zone { outline: rectangle(west, 0, east, 100), rate: Rate(rate) }
    }),
  }

  map = make_map(Plan {
    grid: Grid.covering(job.zones.map(zone => zone.outline), 100) else panic("the zones fit"),
    rate_count,
    strips: strips.map(((west, east)) => rectangle(west, 0, east, 100)),
    jobs: [job],
  })

  layer = map.layers[0]
  layer.rows[0].map(level => layer.rates[level])
}

test "each cell gets the nearest rate in the table" {
  zones = [(0, 225, 80), (225, 500, 160)]
  expect spread(zones) == [80, 80, 140, 160, 160]
  expect spread(zones, rate_count: 3) == [80, 80, 160, 160, 160]
}

test "a strip wins over every zone" {
  expect spread([(0, 400, 120)], [(199, 201)]) == [120, 0, 0, 120]
  expect spread([(0, 200, 120)], [(0, 200)]) == [0, 0]
}

test "blocked cells don't take a place in the table" {
  expect spread([(0, 300, 180), (300, 400, 60)], [(0, 300)], rate_count: 2) == [0, 0, 0, 60]
}

test "advice above the maximum is capped before it's averaged" {
  expect spread([(0, 150, 900), (150, 300, 100)]) == [200, 150, 100]
}

test "a cell that was advised nothing gets nothing" {
  expect spread([(0, 100, 5), (200, 300, 0), (300, 400, 5)]) == [5, 0, 0, 5]
}
