// These tests run the real main on a simulated machine.
import sim
import server/scenarios {
  CommandResult, check_all_or_nothing, check_concurrent, read_file, read_file_bytes, run_command,
  start_command, write_file,
}

import ./grid { Grid }
import ./rate_table
import ./shapes { upright }

const wheat: Str = embed "../examples/wheat.json"
const shown: Str = embed "../examples/wheat.txt"
const tramline_plan: Str = embed "../examples/tramline.json"
const tramline_shown: Str = embed "../examples/tramline.txt"
const small: Str = embed "../test/small.json"

fn with_tool(scene: fn()) {
  scenarios.run(main, autostart: false, files: [("wheat", wheat), ("small", small)], scene)
}

fn failure(exit_code: u8, message: Str) -> CommandResult {
  CommandResult { exit_code, stderr: "ratemap: {message}\n" }
}

test "the README's example" with scenarios {
  // Urea: (47 × 90 + 135 × 150 + 43 × 200) kg/ha on 0.0144 ha is 476.352 kg.
  // Potash: (176 × 60 + 6 × 86 + 43 × 110) kg/ha on 0.0144 ha is 227.6064 kg.
  order = "Order\n  urea: 20 bags of 25 kg (500 kg)\n  potash: 228 kg\n"
  with_tool(() => {
    expect run_command("write wheat map") == CommandResult {
      stdout: order,
      stderr: "ratemap: warning: zones[2] \"deep loam\": 220 kg/ha of urea is capped at 200\n",
    }

    expect run_command("show map") == CommandResult { stdout: shown } and shown.ends_with(order)
  })
}

test "a table may have more than ten rates, and each product has its own" with scenarios {
  urea = [50, 50, 50, 75, 100, 100, 100, 100, 150, 150, 220, 220]
  zones = List.filled_by(12, i => {
    (west, east) = (20 * i, 20 * i + 20)
    corners = "[[{west}, 0], [{east}, 0], [{east}, 40], [{west}, 40]]"
    `{"rates": ` + "\{\"urea\": {urea[i]}, \"lime\": {1000 * (i + 1)}}, \"outline\": {corners}}"
  })

  plan = """
    \{"cell_size": 20, "rate_count": 16,
     "products": [\{"name": "urea", "max_rate": 180, "rate_step": 50, "bag_kg": 600},
                  \{"name": "lime", "max_rate": 12000, "rate_step": 1000}],
     "zones": [{zones.join(",")}],
     "excluded": [\{"name": "well", "outline": [[22, 22], [24, 22], [24, 24], [22, 24]]}]}
    """

  with_tool(() => {
    expect write_plan(plan) == warned("  urea: 1 bag of 600 kg (600 kg)\n  lime: 6,160 kg\n", [
      "zones[10]: 220 kg/ha of urea is capped at 180",
      "zones[11]: 220 kg/ha of urea is capped at 180",
    ])
    expect run_command("show map").stdout == """
      12 x 2 cells of 20 m, north at the top, south-west corner at (0, 0)

      urea, at most 180 kg/ha
      1.1122223333
      111122223333
        . = 0 kg/ha on 1 cell
        1 = 50 kg/ha on 7 cells
        2 = 100 kg/ha on 8 cells
        3 = 150 kg/ha on 8 cells

      lime, at most 12000 kg/ha
      1.3456789ABC
      123456789ABC
        . = 0 kg/ha on 1 cell
        1 = 1000 kg/ha on 2 cells
        2 = 2000 kg/ha on 1 cell
        3 = 3000 kg/ha on 2 cells
        4 = 4000 kg/ha on 2 cells
        5 = 5000 kg/ha on 2 cells
        6 = 6000 kg/ha on 2 cells
        7 = 7000 kg/ha on 2 cells
        8 = 8000 kg/ha on 2 cells
        9 = 9000 kg/ha on 2 cells
        A = 10000 kg/ha on 2 cells
        B = 11000 kg/ha on 2 cells
        C = 12000 kg/ha on 2 cells

      Order
        urea: 1 bag of 600 kg (600 kg)
        lime: 6,160 kg

      """
  })
}

test "a cell over the field's edge may get the full rate" with scenarios {
  plan = """
    \{"cell_size": 24, "rate_count": 2, "products": [\{"name": "urea", "max_rate": 200}],
     "zones": [\{"rates": \{"urea": 100},
                "outline": [["0", "0"], ["96.0", "0"], ["96", "61.004"], ["0", "6.1e1"]]}],
     "excluded": []}
    """

  with_tool(() => {
    expect write_plan(plan) == warned("  urea: 70 kg\n", [])
    expect run_command("show map").stdout.contains("\n1111\n1111\n1111\n  . = 0 kg/ha on 0 cells")
    expect run_command("write plan /dev/null") == warned("  urea: 70 kg\n", [])
  })
}

test "a product's unknown field is refused" with scenarios {
  plan = field_plan([whole_field], products: `{"name": "urea", "max_rate": 200, "bag": 25}`)
  reason = "line 1: the name at column 83 isn't allowed here. Did you mean bag_kg?"
  with_tool(() => {
    expect write_plan(plan) == failure(1, "plan: \"products[0]\": {reason}")
  })
}

test "a plan that's refused leaves the old map alone" with scenarios {
  with_tool(() => {
    write_file("map", "old")
    write_file("bad", small.replace("[1, 2]", "[2, 1]"))
    expect run_command("write bad map")
      == failure(1, `bad: excluded[0] "ditch": the outline has no area`)
    expect read_file("map") == "old"
  })
}

test "a strip that goes around and back again is refused" with scenarios {
  with_tool(() => {
    write_file(
      "plan",
      """
        \{"cell_size": 10, "rate_count": 2, "products": [\{"name": "N", "max_rate": 100}],
         "zones": [\{"rates": \{"N": 100}, "outline": [[0,0],[40,0],[40,20],[0,20]]}],
         "excluded": [\{"outline": [[0,0],[40,0],[40,20],[0,20],[0,0],[0,20],[40,20],[40,0]]}]}
        """,
    )
    reason = "the outline goes around some ground and back again, which leaves that ground out"
    expect run_command("write plan map") == failure(1, "plan: excluded[0]: {reason}")
    expect read_file("map") is none
  })
}

test "a ring that's 3 mm wide goes around and back again, once it's rounded" with scenarios {
  drain = """
    \{"name": "drain", "outline":
      [[5, 5], [35, 5], [35, 25], [5, 25], [5, 5],
       [5.003, 5.003], [5.003, 24.997], [34.997, 24.997], [34.997, 5.003], [5.003, 5.003]]}
    """

  reason = "the outline goes around some ground and back again, which leaves that ground out"
  with_tool(() => {
    expect write_plan(field_plan([whole_field], [drain]))
      == failure(1, "plan: excluded[0] \"drain\": {reason}")
  })
}

// The plan for a field of 40 by 30 m, in 10 m cells.
fn field_plan(
  zones: [Str],
  strips: [Str] = [],
  products: Str = `{"name": "urea", "max_rate": 200}`,
) -> Text {
  """
    \{"cell_size": 10, "rate_count": 4, "products": [{products}],
     "zones": [{zones.join(",")}], "excluded": [{strips.join(",")}]}
    """
}

const whole_field =
  `{"name": "field", "rates": {"urea": 100}, "outline": [[0,0],[40,0],[40,30],[0,30]]}`

fn write_plan(plan: Str) -> CommandResult {
  write_file("plan", plan)
  run_command("write plan map")
}

test "a bow tie that crosses at a corner is refused, as a strip or as a zone" with scenarios {
  reason = "the outline crosses itself, so check the order of its corners"
  brook = `{"name": "brook", "outline": [[0,0],[40,0],[20,15],[0,30],[40,30]]}`
  zone = `{"rates": {"urea": 100}, "outline": [[0,0],[40,0],[20,15],[0,30],[40,30],[20,15]]}`
  with_tool(() => {
    expect write_plan(field_plan([whole_field], [brook]))
      == failure(1, "plan: excluded[0] \"brook\": {reason}")
    expect write_plan(field_plan([zone])) == failure(1, "plan: zones[0]: {reason}")
    expect read_file("map") is none
  })
}

test "parts that touch and go the same way are accepted, and so is a keyhole" with scenarios {
  ponds = `{"outline": [[0,0],[40,0],[20,15],[40,30],[0,30],[20,15]]}`
  margin =
    `{"outline": [[0,0],[40,0],[40,30],[0,30],[0,0],[10,10],[10,20],[30,20],[30,10],[10,10]]}`
  with_tool(() => {
    expect write_plan(field_plan([whole_field], [ponds]))
      == CommandResult { stdout: "Order\n  urea: 2 kg\n" }
    expect write_plan(field_plan([whole_field.replace("100", "150")], [margin]))
      == CommandResult { stdout: "Order\n  urea: 3 kg\n" }
  })
}

const wet_hollow =
  `{"name": "wet hollow", "rates": {"urea": 0}, "outline": [[10,10],[30,10],[30,20],[10,20]]}`

const urea_and_potash = `{"name": "urea", "max_rate": 200}, {"name": "potash", "max_rate": 200}`

fn warned(order: Str, warnings: [Str]) -> CommandResult {
  CommandResult {
    stdout: "Order\n{order}",
    stderr: warnings.map(warning => "ratemap: warning: {warning}\n").join(""),
  }
}

test "a hidden zone gets a warning, and the later zone still wins" with scenarios {
  with_tool(() => {
    expect write_plan(field_plan([whole_field])) == warned("  urea: 12 kg\n", [])
    plain = read_file_bytes("map")
    expect write_plan(field_plan([wet_hollow, whole_field]))
      == warned("  urea: 12 kg\n", [`zones[0] "wet hollow": later zones hide its rate for urea`])
    expect read_file_bytes("map") == plain and run_command("show map").stderr == ""
  })
}

test "a zone is only hidden for the products that the later zones rate" with scenarios {
  zones = [
    `{"name": "knoll", "rates": {"urea": 60, "potash": 50}, "outline": [[10,10],[30,10],[30,20],[10,20]]}`,
    `{"name": "west", "rates": {"potash": 100}, "outline": [[0,0],[20,0],[20,30],[0,30]]}`,
    `{"name": "east", "rates": {"potash": 200}, "outline": [[20,0],[40,0],[40,30],[20,30]]}`,
  ]

  with_tool(() => {
    expect write_plan(field_plan(zones, products: urea_and_potash))
      == warned("  urea: 2 kg\n  potash: 18 kg\n", [
        `zones[0] "knoll": later zones hide its rate for potash`,
      ])
  })
}

test "a zone isn't hidden by being tiny, or by a strip" with scenarios {
  speck = `{"rates": {"urea": 0}, "outline": [[5,5],[5.01,5],[5,5.01]]}`
  strip = `{"outline": [[10,10],[30,10],[30,20],[10,20]]}`
  with_tool(() => {
    expect write_plan(field_plan([whole_field, speck, wet_hollow], [strip]))
      == warned("  urea: 10 kg\n", [])
  })
}

test "a product that no zone rates gets a warning from write, and none from show" with scenarios {
  with_tool(() => {
    expect write_plan(field_plan([whole_field], products: urea_and_potash))
      == warned("  urea: 12 kg\n  potash: 0 kg\n", ["potash gets nothing on any cell"])
    shown_map = run_command("show map")
    expect shown_map.exit_code == 0 and shown_map.stderr == ""
  })
}

test "a product that gets nothing gets one warning, whatever the cause" with scenarios {
  plan = each(
    field_plan([whole_field], products: `{"name": "urea", "max_rate": 200, "rate_step": 250}`),
    field_plan([whole_field.replace("100", "0")]),
    field_plan([whole_field], [`{"outline": [[0,0],[40,0],[40,30],[0,30]]}`]),
    field_plan([`{"rates": {"urea": 100}, "outline": [[5,5],[5.01,5],[5,5.01]]}`]),
  )

  with_tool(() => {
    expect write_plan(plan) == warned("  urea: 0 kg\n", ["urea gets nothing on any cell"])
  })
}

test "the old warnings come first, then hidden zones, and then products" with scenarios {
  zones = [wet_hollow.replace(": 0", ": 250"), whole_field.replace("100", "0")]
  strip = `{"outline": [[50,0],[60,0],[60,10]]}`
  with_tool(() => {
    expect write_plan(field_plan(zones.map(zone => zone[..]), [strip], urea_and_potash))
      == warned("  urea: 0 kg\n  potash: 0 kg\n", [
        `zones[0] "wet hollow": 250 kg/ha of urea is capped at 200`,
        "excluded[0]: it's outside the grid, so it protects nothing",
        `zones[0] "wet hollow": later zones hide its rate for urea`,
        "urea gets nothing on any cell",
        "potash gets nothing on any cell",
      ])
  })
}

const protects_nothing = "it's outside the grid, so it protects nothing"

test "a strip that misses the grid gets a warning, even if it's not wholly to one side"
    with scenarios {
  brook = `{"name": "brook", "outline": [[30,100],[100,20],[100,100]]}`
  with_tool(() => {
    expect write_plan(field_plan([whole_field], [brook]))
      == warned("  urea: 12 kg\n", ["excluded[0] \"brook\": {protects_nothing}"])
    expect run_command("show map").stdout.contains("\n1111\n1111\n1111\n")
  })
}

test "a strip that has the grid in its hole gets a warning, whatever the others exclude"
    with scenarios {
  well = `{"name": "well", "outline": [[2,2],[4,2],[4,4],[2,4]]}`
  ditch = """
    \{"name": "ditch", "outline": [[-20,-20],[60,-20],[60,50],[-20,50],[-20,-20],
                                  [-10,-10],[-10,40],[50,40],[50,-10],[-10,-10]]}
    """

  with_tool(() => {
    expect write_plan(field_plan([whole_field], [well, ditch, well]))
      == warned("  urea: 11 kg\n", ["excluded[1] \"ditch\": {protects_nothing}"])
  })
}

test "a strip that misses a turned grid gets a warning" with scenarios {
  plan = """
    \{"cell_size": 10, "rate_count": 2, "tramline": [[0,0],[40,30]],
     "products": [\{"name": "urea", "max_rate": 200}],
     "zones": [\{"rates": \{"urea": 100}, "outline": [[3.1,-3.3],[34.3,20.1],[16.9,43.3],[-14.3,19.9]]}],
     "excluded": [\{"name": "pond", "outline": [[-36.0,98.0],[71.0,72.0],[20.0,140.0]]}]}
    """

  with_tool(() => {
    expect write_plan(plan)
      == warned("  urea: 12 kg\n", ["excluded[0] \"pond\": {protects_nothing}"])
  })
}

test "a spike protects the cells that it enters, and none that it only runs between"
    with scenarios {
  between = `{"outline": [[50,0],[60,0],[50,10],[5,10],[50,10]]}`
  with_tool(() => {
    expect write_plan(field_plan([whole_field], [between]))
      == warned("  urea: 12 kg\n", ["excluded[0]: {protects_nothing}"])
    expect write_plan(field_plan([whole_field], [between.replace("[5,10]", "[35,9]")]))
      == warned("  urea: 11 kg\n", [])
    expect write_plan(field_plan([whole_field], [between.replace("[60,0]", "[60.001,0]")]))
      == warned("  urea: 4 kg\n", [])
  })
}

const beside_brook = """
  \{"cell_size": 24, "rate_count": 4, "tramline": [[0,18],[96,18]],
   "products": [\{"name": "urea", "max_rate": 200, "rate_step": 10}],
   "zones": [\{"rates": \{"urea": 150}, "outline": [[0,0],[96,0],[96,54],[0,54]]}],
   "excluded": [\{"name": "brook", "outline": [[-5,-4],[101,-4],[101,6],[-5,6]]}]}
  """

test "a tramline is the middle of a row, which is spread if it only touches a strip"
    with scenarios {
  with_tool(() => {
    expect write_plan(beside_brook) == warned("  urea: 70 kg\n", [])
    expect run_command("show map").stdout == """
      4 x 3 cells of 24 m, tramline from (0, 18) to (96, 18) running left to right, bottom left corner at (0, -18)

      urea, at most 200 kg/ha
      1111
      1111
      ....
        . = 0 kg/ha on 4 cells
        1 = 150 kg/ha on 8 cells

      Order
        urea: 70 kg

      """
  })
}

test "the README's example of a tramline" with scenarios {
  with_tool(() => {
    expect write_plan(tramline_plan)
      == warned("  urea: 4 bags of 25 kg (100 kg)\n  potash: 34 kg\n", [
        "zones[1]: 220 kg/ha of urea is capped at 180",
      ])
    expect run_command("show map") == CommandResult { stdout: tramline_shown }
  })
}

test "a tramline may run south-west, from far outside the field" with scenarios {
  plan = """
    \{"cell_size": 12, "rate_count": 3, "tramline": [[512300,5712150],[512100,5712050]],
     "products": [\{"name": "N", "max_rate": 200, "rate_step": 50}],
     "zones": [
       \{"rates": \{"N": 100}, "outline": [[512018.23,5712042.6],[511964.66,5712015.81],
                                         [511980.71,5711983.7],[512034.29,5712010.49]]},
       \{"rates": \{"N": 200}, "outline": [[512028.94,5712021.18],[512007.52,5712010.47],
                                         [512012.87,5711999.78],[512034.29,5712010.49]]}],
     "excluded": [\{"name": "ditch", "outline":
       [[511982.46,5712031.48],[511980.67,5712030.59],[511989.62,5712014.93]]}]}
    """

  with_tool(() => {
    expect write_plan(plan) == warned("  N: 22 kg\n", [])
    expect run_command("show map").stdout == """
      5 x 3 cells of 12 m, tramline from (512300, 5712150) to (512100, 5712050) running left to right, bottom left corner at (512018.26, 5712042.67)

      N, at most 200 kg/ha
      22111
      111.1
      111.1
        . = 0 kg/ha on 2 cells
        1 = 100 kg/ha on 11 cells
        2 = 200 kg/ha on 2 cells

      Order
        N: 22 kg

      """
  })
}

test "a tramline needs two different points, and its grid has to fit the file" with scenarios {
  diagonal = """
    \{"cell_size": 1, "rate_count": 2, "tramline": [[0,0],[100,100]],
     "products": [\{"name": "N", "max_rate": 100}], "excluded": [],
     "zones": [\{"rates": \{"N": 100}, "outline": [[0,0],[3000,0],[3000,3000],[0,3000]]}]}
    """

  with_tool(() => {
    expect write_plan(beside_brook.replace("[96,18]", "[0,18]"))
      == failure(1, `plan: "tramline": must be two different points`)
    expect write_plan(diagonal) == failure(
      1,
      "plan: the zones are more than 4096 cells across, which is the most that the file holds",
    )
    expect read_file("map") is none
  })
}

test "either kind of map replaces either" with scenarios {
  (plan, magic, text) = each((wheat, "FRM1", shown), (tramline_plan, "FRM2", tramline_shown))
  with_tool(() => {
    expect write_plan(each(wheat, tramline_plan)).exit_code == 0
    expect write_plan(plan).exit_code == 0
    expect read_file_bytes("map")?.starts_with(magic) == true
    expect run_command("show map").stdout == text
  })
}

// Saves the plan's map with no warning, and checks all that both commands print.
fn expect_map(plan: Str, picture: Str, order: Str) {
  with_tool(() => {
    expect write_plan(plan) == warned(order, [])
    expect run_command("show map") == CommandResult { stdout: "{picture}\n\nOrder\n{order}" }
  })
}

test "outlines are taken as a mapping program exports them" with scenarios {
  plan = """
    \{"cell_size": 20, "rate_count": 3,
     "products": [\{"name": "urea", "max_rate": 180, "rate_step": 10, "bag_kg": 25}],
     "zones": [
       \{"name": "field", "rates": \{"urea": 120}, "outline":
         [[512040.318274, 5712003.90615], [512140.316902, 5712003.912488],
          [512140.321577, 5712063.907731], [512040.3199999999, 5712063.9100000001],
          [512040.318274, 5712003.90615]]},
       \{"name": "rise", "rates": \{"urea": 170}, "outline":
         [[512100.324, 5712023.908], [512140.317, 5712023.913],
          [512140.319, 5712063.906], [512100.316, 5712063.911]]}],
     "excluded": [\{"name": "ditch", "outline":
       [[512066.104738, 5712000.55219], [512071.893306, 5712000.48127],
        [512074.660915, 5712035.27754], [512068.402281, 5712035.90013]]}]}
    """

  picture = """
    5 x 3 cells of 20 m, north at the top, south-west corner at (512040.32, 5712003.91)

    urea, at most 180 kg/ha
    11122
    1.122
    1.111
      . = 0 kg/ha on 2 cells
      1 = 120 kg/ha on 9 cells
      2 = 170 kg/ha on 4 cells
    """

  expect_map(plan, picture, "  urea: 3 bags of 25 kg (75 kg)\n")
}

const halves = """
  \{"cell_size": 20, "rate_count": 2,
   "products": [\{"name": "potash", "max_rate": 200, "rate_step": 1}],
   "zones": [\{"rates": \{"potash": 150}, "outline":
     [[-0.005, 1.005], [1.42e-14, 1.005], [39.99499999999999999999, 1.005],
      [39.99, 41.0149], [39.9901, 41.0102], [-0.005, 4.1005e1]]}],
   "excluded": []}
  """

test "the grid goes by each corner's nearest centimetre" with scenarios {
  picture = """
    2 x 2 cells of 20 m, north at the top, south-west corner at (-0.01, 1.01)

    potash, at most 200 kg/ha
    11
    11
      . = 0 kg/ha on 0 cells
      1 = 150 kg/ha on 4 cells
    """

  expect_map(halves, picture, "  potash: 24 kg\n")
}

const turned_export = """
  \{"cell_size": 20, "rate_count": 3, "tramline": [[100, 200], [140, 230]],
   "products": [\{"name": "urea", "max_rate": 180, "rate_step": 10}],
   "zones": [\{"rates": \{"urea": 140}, "outline":
     [[106.0192, 192.0648], [153.9417, 228.0062], [130.0049, 259.9351], [82.0561, 223.9807]]}],
   "excluded": [\{"name": "well", "outline": [[110.73318, 229.20475], [114.10529, 229.66102],
                                             [113.58841, 233.09377], [110.29066, 232.51948]]}]}
  """

test "outlines with many decimals work with a tramline" with scenarios {
  picture = """
    3 x 2 cells of 20 m, tramline from (100, 200) to (140, 230) running left to right, bottom left corner at (106, 192)

    urea, at most 180 kg/ha
    1.1
    111
      . = 0 kg/ha on 1 cell
      1 = 140 kg/ha on 5 cells
    """

  expect_map(turned_export, picture, "  urea: 28 kg\n")
}

test "a satellite's pixels work with a slanting tramline" with scenarios {
  zones = List.filled_by(36, n => {
    (x, y) = (3 * (n % 6), 3 * (n / 6))
    corners = "[[{x},{y}],[{x + 3},{y}],[{x + 3},{y + 3}],[{x},{y + 3}]]"
    `{"rates": {"urea": ` + "{100 + 10 * (n % 6 + n / 6)}}, \"outline\": {corners}}"
  })

  plan = """
    \{"cell_size": 6, "rate_count": 3, "tramline": [[0, 0], [371.13, 160.77]], "excluded": [],
     "products": [\{"name": "urea", "max_rate": 200, "rate_step": 10}], "zones": [{zones.join(",")}]}
    """

  picture = """
    4 x 5 cells of 6 m, tramline from (0, 0) to (371.13, 160.77) running left to right, bottom left corner at (3.58, -8.26)

    urea, at most 200 kg/ha
    ....
    .221
    1222
    1221
    ..1.
      . = 0 kg/ha on 8 cells
      1 = 70 kg/ha on 5 cells
      2 = 140 kg/ha on 7 cells
    """

  expect_map(plan, picture, "  urea: 5 kg\n")
}

test "a yield monitor's patches may overlap by a few centimetres" with scenarios {
  plan = """
    \{"cell_size": 6, "rate_count": 3, "excluded": [],
     "products": [\{"name": "urea", "max_rate": 200, "rate_step": 10}],
     "zones": [
       \{"rates": \{"urea": 100}, "outline": [[-0.036564,0.034743],[1.866377,0.755507],[-2.840456,11.814949],[-4.664841,11.068872]]},
       \{"rates": \{"urea": 105}, "outline": [[1.799386,0.732835],[3.713577,1.553277],[-0.973772,12.550211],[-2.845461,11.842154]]},
       \{"rates": \{"urea": 110}, "outline": [[3.652876,1.604527],[5.560143,2.293059],[0.792545,13.384141],[-0.956085,12.58812]]},
       \{"rates": \{"urea": 115}, "outline": [[5.49166,2.332212],[7.312904,3.092169],[2.673789,14.159581],[0.813308,13.353087]]},
       \{"rates": \{"urea": 120}, "outline": [[7.331878,3.11596],[9.178978,3.852149],[4.553758,14.945645],[2.694229,14.128591]]},
       \{"rates": \{"urea": 125}, "outline": [[9.249254,3.935995],[11.002089,4.66327],[6.382148,15.741119],[4.563644,14.932211]]},
       \{"rates": \{"urea": 130}, "outline": [[11.073004,4.697031],[12.860337,5.468758],[8.238248,16.53462],[6.360528,15.7289]]},
       \{"rates": \{"urea": 135}, "outline": [[12.833453,5.434274],[14.74974,6.231431],[10.007301,17.28488],[8.220304,16.517449]]},
       \{"rates": \{"urea": 140}, "outline": [[14.70747,6.233896],[16.560843,7.047844],[11.882094,18.049326],[10.038969,17.232957]]},
       \{"rates": \{"urea": 145}, "outline": [[16.514349,7.040338],[18.448319,7.809318],[13.70936,18.807035],[11.880224,18.108208]]},
       \{"rates": \{"urea": 150}, "outline": [[18.427052,7.803962],[20.276029,8.553218],[15.561377,19.665247],[13.727779,18.835913]]},
       \{"rates": \{"urea": 155}, "outline": [[20.216928,8.5848],[22.125712,9.310571],[17.428366,20.432049],[15.598618,19.64405]]},
       \{"rates": \{"urea": 130}, "outline": [[-4.649086,11.041868],[-2.833864,11.812609],[-7.564388,22.897001],[-9.353,22.049984]]},
       \{"rates": \{"urea": 135}, "outline": [[-2.839528,11.818493],[-1.014321,12.584608],[-5.676152,23.652349],[-7.508755,22.855815]]},
       \{"rates": \{"urea": 140}, "outline": [[-1.047203,12.572961],[0.807721,13.388446],[-3.803899,24.449844],[-5.65029,23.671644]]},
       \{"rates": \{"urea": 145}, "outline": [[0.815529,13.414174],[2.697311,14.118323],[-2.048331,25.151456],[-3.814441,24.394956]]},
       \{"rates": \{"urea": 150}, "outline": [[2.640949,14.17248],[4.504442,14.896952],[-0.194037,25.982738],[-2.033186,25.177291]]},
       \{"rates": \{"urea": 155}, "outline": [[4.541159,14.93547],[6.3422,15.717377],[1.632363,26.748656],[-0.167908,25.948804]]},
       \{"rates": \{"urea": 160}, "outline": [[6.320876,15.759982],[8.201012,16.470909],[3.530565,27.571704],[1.632082,26.711786]]},
       \{"rates": \{"urea": 165}, "outline": [[8.164646,16.521884],[10.006023,17.300461],[5.377818,28.32447],[3.49206,27.587559]]},
       \{"rates": \{"urea": 170}, "outline": [[10.069781,17.28166],[11.85232,18.074851],[7.18949,29.107585],[5.342125,28.333095]]},
       \{"rates": \{"urea": 175}, "outline": [[11.835879,18.039861],[13.76679,18.877553],[9.020639,29.915851],[7.181036,29.143929]]},
       \{"rates": \{"urea": 180}, "outline": [[13.744384,18.831617],[15.535236,19.570848],[10.917872,30.613792],[9.071941,29.92622]]},
       \{"rates": \{"urea": 185}, "outline": [[15.567028,19.587152],[17.436778,20.447378],[12.740402,31.440887],[10.867797,30.644693]]}]}
    """

  picture = """
    6 x 6 cells of 6 m, north at the top, south-west corner at (-9.35, 0.03)

    urea, at most 200 kg/ha
    ......
    .122..
    22221.
    12222.
    .2222.
    .11...
      . = 0 kg/ha on 17 cells
      1 = 70 kg/ha on 5 cells
      2 = 130 kg/ha on 14 cells
    """

  expect_map(plan, picture, "  urea: 8 kg\n")
}

test "a tramline between centimetres is refused, and so is a zone that's rounded to nothing"
    with scenarios {
  scrap = """
    \{"name": "scrap", "rates": \{"potash": 90},
     "outline": [[5, 10.001], [30, 10.001], [30, 10.004], [5, 10.004]]}
    """

  with_tool(() => {
    expect write_plan(turned_export.replace("[140, 230]", "[140.004, 230]"))
      == failure(1, `plan: "tramline[1][0]": must have at most 2 digits after the point`)
    expect write_plan(halves.replace("e1]]}", "e1]]}, {scrap}"))
      == failure(1, `plan: zones[1] "scrap": the outline has no area`)
    expect read_file("map") is none
  })
}

test "a strip that's rounded out of a cell still protects it, and a whole one may touch"
    with scenarios {
  rounded = `{"outline": [[2,2],[10.00000000000000000000000000001,5],[2,8]]}`
  whole = `{"outline": [[30.000,20],[40,20],[40,30],[30,30]]}`
  with_tool(() => {
    expect write_plan(field_plan([whole_field], [rounded, whole])) == warned("  urea: 9 kg\n", [])
    expect run_command("show map").stdout.contains("\n111.\n1111\n..11\n")
  })
}

test "the plan is never overwritten" with scenarios {
  with_tool(() => {
    expect run_command("write small ./small") == failure(2, "the map would overwrite the plan")
    expect read_file("small") == small
  })
}

test "a second plan in the map's place isn't overwritten, as with `write *.json`" with scenarios {
  with_tool(() => {
    expect run_command("write small wheat")
      == failure(2, "wheat: this isn't a rate map, so it won't be replaced")
    expect read_file("wheat") == wheat
  })
}

test "a file is replaced exactly if it's empty or starts as a map does, however damaged" (
  rest: List<u8>,
) with scenarios {
  was = concat([each("", "FRM", "FRM1", "FRM2", "FRM3"), rest])
  with_tool(() => {
    expect run_command("write small fresh").exit_code == 0
    write_file("map", was)
    run = run_command("write small map")
    if was.is_empty() or was.starts_with("FRM1") or was.starts_with("FRM2") {
      expect run.exit_code == 0 and read_file_bytes("map") == read_file_bytes("fresh")
    } else {
      expect run == failure(2, "map: this isn't a rate map, so it won't be replaced")
      expect read_file_bytes("map") == was
    }
  })
}

test "a file that only starts as a map isn't shown, but is replaced" with scenarios {
  with_tool(() => {
    write_file("map", "FRM1 and no more of it")
    expect run_command("show map")
      == failure(1, "map: the file is damaged or incomplete, since its checksum is wrong")
    expect write_plan(field_plan([whole_field])) == warned("  urea: 12 kg\n", [])
  })
}

test "a bad plan is refused after a path that leads to it, and before any other" with scenarios {
  with_tool(() => {
    write_file("bad", small.replace("[1, 2]", "[2, 1]"))
    expect run_command("write bad bad") == failure(2, "the map would overwrite the plan")
    expect run_command("write bad small")
      == failure(1, `bad: excluded[0] "ditch": the outline has no area`)
  })
}

type Arrival = refused | overwritten | after_the_save

// Runs `write`, and saves a file at the map's path just before this one of its file operations.
// Returns none if it has fewer.
fn arrive_during_write(path: Str, contents: [u8], operation: Int) -> Arrival? {
  (run, arrival) = sim.pause_at_file_operation(
    operation,
    1m,
    () => run_command("write small {path}"),
    _ => write_file(path, contents),
  )

  if arrival is none { return none }
  is_kept = read_file_bytes(path) == copy contents
  if run.exit_code == 0 {
    return if is_kept { :after_the_save } else { :overwritten }
  }

  expect is_kept and run == failure(2, "{path}: this isn't a rate map, so it won't be replaced")
  :refused
}

test "a file that arrives during a run is kept, unless an old map is just being renamed over"
    with scenarios {
  had = each(none, some(""), some("FRM1 and the rest"))
  contents = each(wheat, "FRM3 and the rest")
  with_tool(() => {
    var arrivals = List<Arrival>()
    loop {
      path = "map{arrivals.size}"
      if had is some(text) { write_file(path, text) }
      arrivals.push(arrive_during_write(path, contents, arrivals.size + 1) else break)
    }

    // No system can replace a file only if it's unchanged. Stet's last look at it comes after the
    // sync, and is followed by these few operations, which end with the rename.
    unguarded = List.filled(if had is none { 0 } else { 5 }, Arrival.overwritten)
    start = arrivals.count(arrival => arrival == :refused)
    expect start > 0 and arrivals[start..].starts_with(unguarded)
    expect arrivals[start + unguarded.size..].all(arrival => arrival == :after_the_save)
  })
}

test "a damaged map gives no order" with scenarios {
  with_tool(() => {
    expect run_command("show small") == failure(1, "small: this isn't a rate map")
    expect run_command("write small map").exit_code == 0
    file = read_file_bytes("map") else panic("it was written")
    write_file("map", file[..file.size - 1])
    expect run_command("show map")
      == failure(1, "map: the file is damaged or incomplete, since its checksum is wrong")
  })
}

test "a missing file or a wrong command line gives 2" with scenarios {
  with_tool(() => {
    expect run_command(each("show x", "write x map")) == failure(2, `"x": no such file or folder`)
    expect run_command("write small").exit_code == 2
    expect run_command("--help").stdout.contains("usage")
  })
}

test "a reader that goes away ends the tool with 141" with scenarios {
  with_tool(() => {
    expect run_command("write small map").exit_code == 0
    process = start_command("show map")
    process.close_output()
    expect process.wait_for_exit(1m) == 141
  })
}

test "whatever fails, the map is the old one or the new one" with scenarios {
  with_tool(() => {
    expect run_command("write wheat map").exit_code == 0
    check_all_or_nothing("write small map", reads: ["show map"])
  })
}

table Concurrent | arguments: Str {
  write_wheat    | "write wheat map"
  write_small    | "write small map"
  show           | "show map"
}

test "two commands at once act as if one ran after the other" (
  first: Concurrent,
  second: Concurrent,
) with scenarios {
  with_tool(() => check_concurrent(first.arguments, second.arguments))
}

// The model has rectangles of whole metres, and looks at each square metre in turn.
type Offset = Int where 0 <= it <= 11
type Length = Int where 1 <= it <= 9
type Step = Int where 1 <= it <= 25
data Patch { x: Offset, y: Offset, width: Length, height: Length, rate: u8 }

fn Patch.has(self, x: Int, y: Int) -> Bool { @x <= x < @x + @width and @y <= y < @y + @height }

fn Patch.outline_json(self) -> Text {
  (east, north) = (@x + @width, @y + @height)
  `"outline": ` + "[[{@x}, {@y}], [{east}, {@y}], [{east}, {north}], [{@x}, {north}]]"
}

fn plan_json(zones: [Patch], strips: [Patch], max_rate: u8, step: Step, count: Int) -> Text {
  zone_list = zones.map(zone => `{"rates": {"N": ` + "{zone.rate}}, {zone.outline_json()}}")
  strip_list = strips.map(strip => "\{{strip.outline_json()}}")
  """
    \{"cell_size": 4, "rate_count": {count},
     "products": [\{"name": "N", "max_rate": {max_rate}, "rate_step": {step}}],
     "zones": [{zone_list.join(",")}], "excluded": [{strip_list.join(",")}]}
    """
}

// Returns the advice for the 4 m cell with this south-west corner, or none if it's excluded.
fn plain_advice(zones: [Patch], strips: [Patch], max_rate: u8, west: Int, south: Int) -> Int? {
  var total = 0
  for y in south..south + 4 {
    for x in west..west + 4 {
      if strips.any(strip => strip.has(x, y)) { return none }
      if zones.last_where(zone => zone.has(x, y)) is some(top) { total += min(top.rate, max_rate) }
    }
  }

  (total + 8) / 16
}

// A patch is at most 81 square metres, so it's over 99% covered only if all of it is.
fn Patch.is_under(self, later: [Patch]) -> Bool {
  for y in @y..@y + @height {
    for x in @x..@x + @width {
      if not later.any(zone => zone.has(x, y)) { return false }
    }
  }

  true
}

test "the saved map, the order and the warnings match a plain model" (
  first: Patch,
  others: List<Patch>,
  patches: List<Patch>,
  max_rate: u8,
  step: Step,
  count: rate_table.RateCount,
) with scenarios {
  zones = [first][..] + others.first_items(5)
  strips = patches.first_items(2)
  west = zones.map(zone => Int(zone.x)).min() else panic("there's a zone")
  south = zones.map(zone => Int(zone.y)).min() else panic("there's a zone")
  east = zones.map(zone => zone.x + zone.width).max() else panic("there's a zone")
  north = zones.map(zone => zone.y + zone.height).max() else panic("there's a zone")
  with_tool(() => {
    write_file("plan", plan_json(zones, strips, max_rate, step, count))
    run = run_command("write plan map")
    map = map_file.decode(read_file_bytes("map") else panic("{run.stderr}"))
    (columns, rows) = ((east - west + 3) / 4, (north - south + 3) / 4)
    expect map.grid
      == Grid { place: upright(100 * west, 100 * south), cell_size: 400, columns, rows }
    lines = run_command("show map").stdout.lines().map(line => copy line)
    layer = map.layers[0]
    expect layer.rates.size <= count
    expect layer.rates.all(rate => rate <= max_rate and Int(rate) % step == 0)

    var rate_sum = 0
    for row, levels in layer.rows {
      for column, level in levels {
        advised = plain_advice(zones, strips, max_rate, west + 4 * column, south + 4 * row) else 0
        expect layer.rates[level] == layer.rates.min_by(rate => ((Int(rate) - advised).abs(), rate))
        rate_sum += layer.rates[level]

        // The farmer finds the cell in the text map, and looks up its symbol.
        key = "  {Char(lines[2 + rows - row][column])} = {layer.rates[level]} kg/ha on "
        expect lines.any(line => line.starts_with(key))
      }
    }

    expect run.stdout == "Order\n  N: {(rate_sum * 16).ceil_div(10_000)} kg\n"
    expect lines.last_items(2) == run.stdout.lines().map(line => copy line)

    var warnings = List<Text>()
    for i, zone in zones {
      if zone.rate > max_rate {
        warnings.push("zones[{i}]: {zone.rate} kg/ha of N is capped at {max_rate}")
      }
    }

    for i, strip in strips {
      if strip.x + strip.width <= west
          or strip.x >= west + 4 * columns
          or strip.y + strip.height <= south
          or strip.y >= south + 4 * rows {
        warnings.push("excluded[{i}]: it's outside the grid, so it protects nothing")
      }
    }

    for i, zone in zones {
      if zone.is_under(zones[i + 1..]) {
        warnings.push("zones[{i}]: later zones hide its rate for N")
      }
    }

    if rate_sum == 0 { warnings.push("N gets nothing on any cell") }
    expect run.stderr == warnings.map(warning => "ratemap: warning: {warning}\n").join("")
  })
}
