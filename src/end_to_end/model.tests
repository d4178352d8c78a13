// Compares both commands with a plain model, which has rectangles of whole metres, and looks at
// each square metre in turn.
import server/scenarios { read_file_bytes, run_command, write_file }
import ../grid { Grid }
import ../main { with_tool }
import ../map_file
import ../rate_table
import ../shapes { upright }

type Offset = Int where 0 <= it <= 11
type Length = Int where 1 <= it <= 9
type Step = Int where 1 <= it <= 25
data Patch { x: Offset, y: Offset, width: Length, height: Length, rate: u8 }

fn Patch.has(self, x: Int, y: Int) -> Bool { @x <= x < @x + @width and @y <= y < @y + @height }

fn Patch.outline_json(self) -> Text {
  (east, north) = (@x + @width, @y + @height)
  `"outline": ` + "[[{@x}, {@y}], [{east}, {@y}], [{east}, {north}], [{@x}, {north}]]"
}

fn plan_json(zones: [Patch], strips: [Patch], max_rate: u8, step: Step, count: Int) -> Text {
  zone_list = zones.map(zone => `{"rates": {"N": ` + "{zone.rate}}, {zone.outline_json()}}")
  strip_list = strips.map(strip => "\{{strip.outline_json()}}")
  """
    \{"cell_size": 4, "rate_count": {count},
     "products": [\{"name": "N", "max_rate": {max_rate}, "rate_step": {step}}],
     "zones": [{zone_list.join(",")}], "excluded": [{strip_list.join(",")}]}
    """
}

// Returns the advice for the 4 m cell with this south-west corner, or none if it's excluded.
fn plain_advice(zones: [Patch], strips: [Patch], max_rate: u8, west: Int, south: Int) -> Int? {
  var total = 0
  for y in south..south + 4 {
    for x in west..west + 4 {
      if strips.any(strip => strip.has(x, y)) { return none }
      if zones.last_where(zone => zone.has(x, y)) is some(top) { total += min(top.rate, max_rate) }
    }
  }

  (total + 8) / 16
}

// A patch is at most 81 square metres, so it's over 99% covered only if all of it is.
fn Patch.is_under(self, later: [Patch]) -> Bool {
  for y in @y..@y + @height {
    for x in @x..@x + @width {
      if not later.any(zone => zone.has(x, y)) { return false }
    }
  }

  true
}

test "the saved map, the order and the warnings match a plain model" (
  first: Patch,
  others: List<Patch>,
  patches: List<Patch>,
  max_rate: u8,
  step: Step,
  count: rate_table.RateCount,
) with scenarios {
  zones = [first][..] + others.first_items(5)
  strips = patches.first_items(2)
  west = zones.map(zone => Int(zone.x)).min() else panic("there's a zone")
  south = zones.map(zone => Int(zone.y)).min() else panic("there's a zone")
  east = zones.map(zone => zone.x + zone.width).max() else panic("there's a zone")
  north = zones.map(zone => zone.y + zone.height).max() else panic("there's a zone")
  with_tool(() => {
    write_file("plan", plan_json(zones, strips, max_rate, step, count))
    run = run_command("write plan map")
    map = map_file.decode(read_file_bytes("map") else panic("{run.stderr}"))
    (columns, rows) = ((east - west + 3) / 4, (north - south + 3) / 4)
    expect map.grid
      == Grid { place: upright(100 * west, 100 * south), cell_size: 400, columns, rows }
    lines = run_command("show map").stdout.lines().map(line => copy line)
    layer = map.layers[0]
    expect layer.rates.size <= count
    expect layer.rates.all(rate => rate <= max_rate and Int(rate) % step == 0)

    var rate_sum = 0
    for row, levels in layer.rows {
      for column, level in levels {
        advised = plain_advice(zones, strips, max_rate, west + 4 * column, south + 4 * row) else 0
        expect layer.rates[level] == layer.rates.min_by(rate => ((Int(rate) - advised).abs(), rate))
        rate_sum += layer.rates[level]

        // The farmer finds the cell in the text map, and looks up its symbol.
        key = "  {Char(lines[2 + rows - row][column])} = {layer.rates[level]} kg/ha on "
        expect lines.any(line => line.starts_with(key))
      }
    }

    expect run.stdout == "Order\n  N: {(rate_sum * 16).ceil_div(10_000)} kg\n"
    expect lines.last_items(2) == run.stdout.lines().map(line => copy line)

    var warnings = List<Text>()
    for i, zone in zones {
      if zone.rate > max_rate {
        warnings.push("zones[{i}]: {zone.rate} kg/ha of N is capped at {max_rate}")
      }
    }

    for i, strip in strips {
      if strip.x + strip.width <= west
          or strip.x >= west + 4 * columns
          or strip.y + strip.height <= south
          or strip.y >= south + 4 * rows {
        warnings.push("excluded[{i}]: it's outside the grid, so it protects nothing")
      }
    }

    for i, zone in zones {
      if zone.is_under(zones[i + 1..]) {
        warnings.push("zones[{i}]: later zones hide its rate for N")
      }
    }

    if rate_sum == 0 { warnings.push("N gets nothing on any cell") }
    expect run.stderr == warnings.map(warning => "ratemap: warning: {warning}\n").join("")
  })
}
