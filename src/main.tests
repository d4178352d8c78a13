// These tests run the real main on a simulated machine. Here are the two commands' plain cases, and
// the helpers for the tests in end_to_end/, which have a file for each subject.
import server/scenarios { CommandResult, read_file_bytes, run_command, start_command, write_file }

pub const wheat: Str = embed "../examples/wheat.json"
pub const shown: Str = embed "../examples/wheat.txt"
pub const tramline_plan: Str = embed "../examples/tramline.json"
pub const tramline_shown: Str = embed "../examples/tramline.txt"
pub const small: Str = embed "../test/small.json"

// Runs the scene on a machine that has the tool, and the plans `wheat` and `small`.
pub fn with_tool(scene: fn()) {
  scenarios.run(main, autostart: false, files: [("wheat", wheat), ("small", small)], scene)
}

pub fn write_plan(plan: Str) -> CommandResult {
  write_file("plan", plan)
  run_command("write plan map")
}

pub fn failure(exit_code: u8, message: Str) -> CommandResult {
  CommandResult { exit_code, stderr: "ratemap: {message}\n" }
}

pub fn warned(order: Str, warnings: [Str]) -> CommandResult {
  CommandResult {
    stdout: "Order\n{order}",
    stderr: warnings.map(warning => "ratemap: warning: {warning}\n").join(""),
  }
}

// Saves the plan's map with no warning, and checks all that both commands print.
pub fn expect_map(plan: Str, picture: Str, order: Str) {
  with_tool(() => {
    expect write_plan(plan) == warned(order, [])
    expect run_command("show map") == CommandResult { stdout: "{picture}\n\nOrder\n{order}" }
  })
}

// The plan for a field of 40 by 30 m, in 10 m cells.
pub fn field_plan(
  zones: [Str],
  strips: [Str] = [],
  products: Str = `{"name": "urea", "max_rate": 200}`,
) -> Text {
  """
    \{"cell_size": 10, "rate_count": 4, "products": [{products}],
     "zones": [{zones.join(",")}], "excluded": [{strips.join(",")}]}
    """
}

pub const whole_field =
  `{"name": "field", "rates": {"urea": 100}, "outline": [[0,0],[40,0],[40,30],[0,30]]}`

const readme: Str = embed "../README.md"
const paddock: Str = embed "../examples/paddock.json"

fn is_in_readme(text: Str) -> Bool {
  block = text.lines().map(line => if line.is_empty() { "\n" } else { "    {line}\n" }).join("")
  readme.contains("\n\n{block}\n")
}

test "the README's first map runs as it's shown" with scenarios {
  expect is_in_readme(paddock)
  with_tool(() => {
    write_file("examples/paddock.json", paddock)
    write_file("tmp/main", "")
    for command in ["write examples/paddock.json tmp/paddock.frm", "show tmp/paddock.frm"] {
      run = run_command(command)
      expect run.exit_code == 0 and is_in_readme("$ tmp/main {command}\n{run.stderr}{run.stdout}")
    }
  })
}

test "the wheat example" with scenarios {
  // Urea: (47 × 90 + 135 × 150 + 43 × 200) kg/ha on 0.0144 ha is 476.352 kg.
  // Potash: (176 × 60 + 6 × 86 + 43 × 110) kg/ha on 0.0144 ha is 227.6064 kg.
  order = "Order\n  urea: 20 bags of 25 kg (500 kg)\n  potash: 228 kg\n"
  with_tool(() => {
    expect run_command("write wheat map") == CommandResult {
      stdout: order,
      stderr: "ratemap: warning: zones[2] \"deep loam\": 220 kg/ha of urea is capped at 200\n",
    }

    expect run_command("show map") == CommandResult { stdout: shown } and shown.ends_with(order)
  })
}

test "a table may have more than ten rates, and each product has its own" with scenarios {
  urea = [50, 50, 50, 75, 100, 100, 100, 100, 150, 150, 220, 220]
  zones = List.filled_by(12, i => {
    (west, east) = (20 * i, 20 * i + 20)
    corners = "[[{west}, 0], [{east}, 0], [{east}, 40], [{west}, 40]]"
    `{"rates": ` + "\{\"urea\": {urea[i]}, \"lime\": {1000 * (i + 1)}}, \"outline\": {corners}}"
  })

  plan = """
    \{"cell_size": 20, "rate_count": 16,
     "products": [\{"name": "urea", "max_rate": 180, "rate_step": 50, "bag_kg": 600},
                  \{"name": "lime", "max_rate": 12000, "rate_step": 1000}],
     "zones": [{zones.join(",")}],
     "excluded": [\{"name": "well", "outline": [[22, 22], [24, 22], [24, 24], [22, 24]]}]}
    """

  with_tool(() => {
    expect write_plan(plan) == warned("  urea: 1 bag of 600 kg (600 kg)\n  lime: 6,160 kg\n", [
      "zones[10]: 220 kg/ha of urea is capped at 180",
      "zones[11]: 220 kg/ha of urea is capped at 180",
    ])
    expect run_command("show map").stdout == """
      12 x 2 cells of 20 m, north at the top, south-west corner at (0, 0)

      urea, at most 180 kg/ha
      1.1122223333
      111122223333
        . = 0 kg/ha on 1 cell
        1 = 50 kg/ha on 7 cells
        2 = 100 kg/ha on 8 cells
        3 = 150 kg/ha on 8 cells

      lime, at most 12000 kg/ha
      1.3456789ABC
      123456789ABC
        . = 0 kg/ha on 1 cell
        1 = 1000 kg/ha on 2 cells
        2 = 2000 kg/ha on 1 cell
        3 = 3000 kg/ha on 2 cells
        4 = 4000 kg/ha on 2 cells
        5 = 5000 kg/ha on 2 cells
        6 = 6000 kg/ha on 2 cells
        7 = 7000 kg/ha on 2 cells
        8 = 8000 kg/ha on 2 cells
        9 = 9000 kg/ha on 2 cells
        A = 10000 kg/ha on 2 cells
        B = 11000 kg/ha on 2 cells
        C = 12000 kg/ha on 2 cells

      Order
        urea: 1 bag of 600 kg (600 kg)
        lime: 6,160 kg

      """
  })
}

test "a cell over the field's edge may get the full rate" with scenarios {
  plan = """
    \{"cell_size": 24, "rate_count": 2, "products": [\{"name": "urea", "max_rate": 200}],
     "zones": [\{"rates": \{"urea": 100},
                "outline": [["0", "0"], ["96.0", "0"], ["96", "61.004"], ["0", "6.1e1"]]}],
     "excluded": []}
    """

  with_tool(() => {
    expect write_plan(plan) == warned("  urea: 70 kg\n", [])
    expect run_command("show map").stdout.contains("\n1111\n1111\n1111\n  . = 0 kg/ha on 0 cells")
    expect run_command("write plan /dev/null") == warned("  urea: 70 kg\n", [])
  })
}

test "a product's unknown field is refused" with scenarios {
  plan = field_plan([whole_field], products: `{"name": "urea", "max_rate": 200, "bag": 25}`)
  reason = "line 1: the name at column 83 isn't allowed here. Did you mean bag_kg?"
  with_tool(() => {
    expect write_plan(plan) == failure(1, "plan: \"products[0]\": {reason}")
  })
}

test "a damaged map gives no order" with scenarios {
  with_tool(() => {
    expect run_command("show small") == failure(1, "small: this isn't a rate map")
    expect run_command("write small map").exit_code == 0
    file = read_file_bytes("map") else panic("it was written")
    write_file("map", file[..file.size - 1])
    expect run_command("show map")
      == failure(1, "map: the file is damaged or incomplete, since its checksum is wrong")
  })
}

test "a missing file or a wrong command line gives 2" with scenarios {
  with_tool(() => {
    expect run_command(each("show x", "write x map")) == failure(2, `"x": no such file or folder`)
    expect run_command("write small").exit_code == 2
    expect run_command("--help").stdout.contains("usage")
  })
}

test "a reader that goes away ends the tool with 141" with scenarios {
  with_tool(() => {
    expect run_command("write small map").exit_code == 0
    process = start_command("show map")
    process.close_output()
    expect process.wait_for_exit(1m) == 141
  })
}
