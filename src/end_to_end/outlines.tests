// Which outlines are accepted, and how they're taken as other programs export them.
import server/scenarios { CommandResult, read_file, run_command, write_file }
import ../main { expect_map, failure, field_plan, warned, whole_field, with_tool, write_plan }

test "a strip that goes around and back again is refused" with scenarios {
  with_tool(() => {
    write_file(
      "plan",
      """
        \{"cell_size": 10, "rate_count": 2, "products": [\{"name": "N", "max_rate": 100}],
         "zones": [\{"rates": \{"N": 100}, "outline": [[0,0],[40,0],[40,20],[0,20]]}],
         "excluded": [\{"outline": [[0,0],[40,0],[40,20],[0,20],[0,0],[0,20],[40,20],[40,0]]}]}
        """,
    )
    reason = "the outline goes around some ground and back again, which leaves that ground out"
    expect run_command("write plan map") == failure(1, "plan: excluded[0]: {reason}")
    expect read_file("map") is none
  })
}

test "a ring that's 3 mm wide goes around and back again, once it's rounded" with scenarios {
  drain = """
    \{"name": "drain", "outline":
      [[5, 5], [35, 5], [35, 25], [5, 25], [5, 5],
       [5.003, 5.003], [5.003, 24.997], [34.997, 24.997], [34.997, 5.003], [5.003, 5.003]]}
    """

  reason = "the outline goes around some ground and back again, which leaves that ground out"
  with_tool(() => {
    expect write_plan(field_plan([whole_field], [drain]))
      == failure(1, "plan: excluded[0] \"drain\": {reason}")
  })
}

test "a bow tie that crosses at a corner is refused, as a strip or as a zone" with scenarios {
  reason = "the outline crosses itself, so check the order of its corners"
  brook = `{"name": "brook", "outline": [[0,0],[40,0],[20,15],[0,30],[40,30]]}`
  zone = `{"rates": {"urea": 100}, "outline": [[0,0],[40,0],[20,15],[0,30],[40,30],[20,15]]}`
  with_tool(() => {
    expect write_plan(field_plan([whole_field], [brook]))
      == failure(1, "plan: excluded[0] \"brook\": {reason}")
    expect write_plan(field_plan([zone])) == failure(1, "plan: zones[0]: {reason}")
    expect read_file("map") is none
  })
}

test "parts that touch and go the same way are accepted, and so is a keyhole" with scenarios {
  ponds = `{"outline": [[0,0],[40,0],[20,15],[40,30],[0,30],[20,15]]}`
  margin =
    `{"outline": [[0,0],[40,0],[40,30],[0,30],[0,0],[10,10],[10,20],[30,20],[30,10],[10,10]]}`
  with_tool(() => {
    expect write_plan(field_plan([whole_field], [ponds]))
      == CommandResult { stdout: "Order\n  urea: 2 kg\n" }
    expect write_plan(field_plan([whole_field.replace("100", "150")], [margin]))
      == CommandResult { stdout: "Order\n  urea: 3 kg\n" }
  })
}

test "outlines are taken as a mapping program exports them" with scenarios {
  plan = """
    \{"cell_size": 20, "rate_count": 3,
     "products": [\{"name": "urea", "max_rate": 180, "rate_step": 10, "bag_kg": 25}],
     "zones": [
       \{"name": "field", "rates": \{"urea": 120}, "outline":
         [[512040.318274, 5712003.90615], [512140.316902, 5712003.912488],
          [512140.321577, 5712063.907731], [512040.3199999999, 5712063.9100000001],
          [512040.318274, 5712003.90615]]},
       \{"name": "rise", "rates": \{"urea": 170}, "outline":
         [[512100.324, 5712023.908], [512140.317, 5712023.913],
          [512140.319, 5712063.906], [512100.316, 5712063.911]]}],
     "excluded": [\{"name": "ditch", "outline":
       [[512066.104738, 5712000.55219], [512071.893306, 5712000.48127],
        [512074.660915, 5712035.27754], [512068.402281, 5712035.90013]]}]}
    """

  picture = """
    5 x 3 cells of 20 m, north at the top, south-west corner at (512040.32, 5712003.91)

    urea, at most 180 kg/ha
    11122
    1.122
    1.111
      . = 0 kg/ha on 2 cells
      1 = 120 kg/ha on 9 cells
      2 = 170 kg/ha on 4 cells
    """

  expect_map(plan, picture, "  urea: 3 bags of 25 kg (75 kg)\n")
}

const halves = """
  \{"cell_size": 20, "rate_count": 2,
   "products": [\{"name": "potash", "max_rate": 200, "rate_step": 1}],
   "zones": [\{"rates": \{"potash": 150}, "outline":
     [[-0.005, 1.005], [1.42e-14, 1.005], [39.99499999999999999999, 1.005],
      [39.99, 41.0149], [39.9901, 41.0102], [-0.005, 4.1005e1]]}],
   "excluded": []}
  """

test "the grid goes by each corner's nearest centimetre" with scenarios {
  picture = """
    2 x 2 cells of 20 m, north at the top, south-west corner at (-0.01, 1.01)

    potash, at most 200 kg/ha
    11
    11
      . = 0 kg/ha on 0 cells
      1 = 150 kg/ha on 4 cells
    """

  expect_map(halves, picture, "  potash: 24 kg\n")
}

const turned_export = """
  \{"cell_size": 20, "rate_count": 3, "tramline": [[100, 200], [140, 230]],
   "products": [\{"name": "urea", "max_rate": 180, "rate_step": 10}],
   "zones": [\{"rates": \{"urea": 140}, "outline":
     [[106.0192, 192.0648], [153.9417, 228.0062], [130.0049, 259.9351], [82.0561, 223.9807]]}],
   "excluded": [\{"name": "well", "outline": [[110.73318, 229.20475], [114.10529, 229.66102],
                                             [113.58841, 233.09377], [110.29066, 232.51948]]}]}
  """

test "outlines with many decimals work with a tramline" with scenarios {
  picture = """
    3 x 2 cells of 20 m, tramline from (100, 200) to (140, 230) running left to right, bottom left corner at (106, 192)

    urea, at most 180 kg/ha
    1.1
    111
      . = 0 kg/ha on 1 cell
      1 = 140 kg/ha on 5 cells
    """

  expect_map(turned_export, picture, "  urea: 28 kg\n")
}

test "a satellite's pixels work with a slanting tramline" with scenarios {
  zones = List.filled_by(36, n => {
    (x, y) = (3 * (n % 6), 3 * (n / 6))
    corners = "[[{x},{y}],[{x + 3},{y}],[{x + 3},{y + 3}],[{x},{y + 3}]]"
    `{"rates": {"urea": ` + "{100 + 10 * (n % 6 + n / 6)}}, \"outline\": {corners}}"
  })

  plan = """
    \{"cell_size": 6, "rate_count": 3, "tramline": [[0, 0], [371.13, 160.77]], "excluded": [],
     "products": [\{"name": "urea", "max_rate": 200, "rate_step": 10}], "zones": [{zones.join(",")}]}
    """

  picture = """
    4 x 5 cells of 6 m, tramline from (0, 0) to (371.13, 160.77) running left to right, bottom left corner at (3.58, -8.26)

    urea, at most 200 kg/ha
    ....
    .221
    1222
    1221
    ..1.
      . = 0 kg/ha on 8 cells
      1 = 70 kg/ha on 5 cells
      2 = 140 kg/ha on 7 cells
    """

  expect_map(plan, picture, "  urea: 5 kg\n")
}

// Two passes of twelve slanting patches, with each coordinate up to 5 cm out.
const patches: Str = embed "../../test/patches.json"

test "a yield monitor's patches may overlap by a few centimetres" with scenarios {
  picture = """
    6 x 6 cells of 6 m, north at the top, south-west corner at (-9.35, 0.03)

    urea, at most 200 kg/ha
    ......
    .122..
    22221.
    12222.
    .2222.
    .11...
      . = 0 kg/ha on 17 cells
      1 = 70 kg/ha on 5 cells
      2 = 130 kg/ha on 14 cells
    """

  expect_map(patches, picture, "  urea: 8 kg\n")
}

test "a tramline between centimetres is refused, and so is a zone that's rounded to nothing"
    with scenarios {
  scrap = """
    \{"name": "scrap", "rates": \{"potash": 90},
     "outline": [[5, 10.001], [30, 10.001], [30, 10.004], [5, 10.004]]}
    """

  with_tool(() => {
    expect write_plan(turned_export.replace("[140, 230]", "[140.004, 230]"))
      == failure(1, `plan: "tramline[1][0]": must have at most 2 digits after the point`)
    expect write_plan(halves.replace("e1]]}", "e1]]}, {scrap}"))
      == failure(1, `plan: zones[1] "scrap": the outline has no area`)
    expect read_file("map") is none
  })
}

test "a strip that's rounded out of a cell still protects it, and a whole one may touch"
    with scenarios {
  rounded = `{"outline": [[2,2],[10.00000000000000000000000000001,5],[2,8]]}`
  whole = `{"outline": [[30.000,20],[40,20],[40,30],[30,30]]}`
  with_tool(() => {
    expect write_plan(field_plan([whole_field], [rounded, whole])) == warned("  urea: 9 kg\n", [])
    expect run_command("show map").stdout.contains("\n111.\n1111\n..11\n")
  })
}
