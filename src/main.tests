// These tests run the real main on a simulated machine.
import server/scenarios {
  CommandResult, check_all_or_nothing, check_concurrent, read_file, read_file_bytes, run_command,
  write_file,
}

const wheat: Str = embed "../examples/wheat.json"
const shown: Str = embed "../examples/wheat.txt"
const small: Str = embed "../test/small.json"

fn with_tool(scene: fn()) {
  scenarios.run(main, autostart: false, files: [("wheat", wheat), ("small", small)], scene)
}

fn failure(exit_code: u8, message: Str) -> CommandResult {
  CommandResult { exit_code, stderr: "ratemap: {message}\n" }
}

test "the README's example" with scenarios {
  // Urea: (47 × 90 + 135 × 150 + 43 × 200) kg/ha on 0.0144 ha is 476.352 kg.
  // Potash: (176 × 60 + 6 × 86 + 43 × 110) kg/ha on 0.0144 ha is 227.6064 kg.
  order = "Order\n  urea: 20 bags of 25 kg (500 kg)\n  potash: 228 kg\n"
  with_tool(() => {
    expect run_command("write wheat map") == CommandResult {
      stdout: order,
      stderr: "ratemap: warning: zones[2] \"deep loam\": 220 kg/ha of urea is capped at 200\n",
    }

    expect run_command("show map") == CommandResult { stdout: shown } and shown.ends_with(order)
  })
}

test "a plan that's refused leaves the old map alone" with scenarios {
  with_tool(() => {
    write_file("map", "old")
    write_file("bad", small.replace("[1, 2]", "[2, 1]"))
    expect run_command("write bad map")
      == failure(1, `bad: excluded[0] "ditch": the outline has no area`)
    expect read_file("map") == "old"
  })
}

test "the plan is never overwritten" with scenarios {
  with_tool(() => {
    expect run_command("write small ./small") == failure(2, "the map would overwrite the plan")
    expect read_file("small") == small
  })
}

test "a damaged map gives no order" with scenarios {
  with_tool(() => {
    expect run_command("show small") == failure(1, "small: this isn't a rate map")
    expect run_command("write small map").exit_code == 0
    file = read_file_bytes("map") else panic("it was written")
    write_file("map", file[..file.size - 1])
    expect run_command("show map")
      == failure(1, "map: the file is damaged or incomplete, since its checksum is wrong")
  })
}

test "a missing file or a wrong command line gives 2" with scenarios {
  with_tool(() => {
    expect run_command(each("show x", "write x map")) == failure(2, `"x": no such file or folder`)
    expect run_command("write small").exit_code == 2
    expect run_command("--help").stdout.contains("usage")
  })
}

test "whatever fails, the map is the old one or the new one" with scenarios {
  with_tool(() => {
    expect run_command("write wheat map").exit_code == 0
    check_all_or_nothing("write small map", reads: ["show map"])
  })
}

table Concurrent | arguments: Str {
  write_wheat    | "write wheat map"
  write_small    | "write small map"
  show           | "show map"
}

test "two commands at once act as if one ran after the other" (
  first: Concurrent,
  second: Concurrent,
) with scenarios {
  with_tool(() => check_concurrent(first.arguments, second.arguments))
}
