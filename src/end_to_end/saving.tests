// What `write` may replace at the map's path, and what's left there if it fails.
import sim
import server/scenarios {
  check_all_or_nothing, check_concurrent, read_file, read_file_bytes, run_command, write_file,
}
import ../main {
  failure, field_plan, shown, small, tramline_plan, tramline_shown, warned, wheat, whole_field,
  with_tool, write_plan,
}

test "a plan that's refused leaves the old map alone" with scenarios {
  with_tool(() => {
    write_file("map", "old")
    write_file("bad", small.replace("[1, 2]", "[2, 1]"))
    expect run_command("write bad map")
      == failure(1, `bad: excluded[0] "ditch": the outline has no area`)
    expect read_file("map") == "old"
  })
}

test "the plan is never overwritten" with scenarios {
  with_tool(() => {
    expect run_command("write small ./small") == failure(2, "the map would overwrite the plan")
    expect read_file("small") == small
  })
}

test "a second plan in the map's place isn't overwritten, as with `write *.json`" with scenarios {
  with_tool(() => {
    expect run_command("write small wheat")
      == failure(2, "wheat: this isn't a rate map, so it won't be replaced")
    expect read_file("wheat") == wheat
  })
}

test "a bad plan is refused after a path that leads to it, and before any other" with scenarios {
  with_tool(() => {
    write_file("bad", small.replace("[1, 2]", "[2, 1]"))
    expect run_command("write bad bad") == failure(2, "the map would overwrite the plan")
    expect run_command("write bad small")
      == failure(1, `bad: excluded[0] "ditch": the outline has no area`)
  })
}

test "either kind of map replaces either" with scenarios {
  (plan, magic, text) = each((wheat, "FRM1", shown), (tramline_plan, "FRM2", tramline_shown))
  with_tool(() => {
    expect write_plan(each(wheat, tramline_plan)).exit_code == 0
    expect write_plan(plan).exit_code == 0
    expect read_file_bytes("map")?.starts_with(magic) == true
    expect run_command("show map").stdout == text
  })
}

test "a file is replaced exactly if it's empty or starts as a map does, however damaged" (
  rest: List<u8>,
) with scenarios {
  was = concat([each("", "FRM", "FRM1", "FRM2", "FRM3"), rest])
  with_tool(() => {
    expect run_command("write small fresh").exit_code == 0
    write_file("map", was)
    run = run_command("write small map")
    if was.is_empty() or was.starts_with("FRM1") or was.starts_with("FRM2") {
      expect run.exit_code == 0 and read_file_bytes("map") == read_file_bytes("fresh")
    } else {
      expect run == failure(2, "map: this isn't a rate map, so it won't be replaced")
      expect read_file_bytes("map") == was
    }
  })
}

test "a file that only starts as a map isn't shown, but is replaced" with scenarios {
  with_tool(() => {
    write_file("map", "FRM1 and no more of it")
    expect run_command("show map")
      == failure(1, "map: the file is damaged or incomplete, since its checksum is wrong")
    expect write_plan(field_plan([whole_field])) == warned("  urea: 12 kg\n", [])
  })
}

type Arrival = refused | overwritten | after_the_save

// Runs `write`, and saves a file at the map's path just before this one of its file operations.
// Returns none if it has fewer.
fn arrive_during_write(path: Str, contents: [u8], operation: Int) -> Arrival? {
  (run, arrival) = sim.pause_at_file_operation(
    operation,
    1m,
    () => run_command("write small {path}"),
    _ => write_file(path, contents),
  )

  if arrival is none { return none }
  is_kept = read_file_bytes(path) == copy contents
  if run.exit_code == 0 {
    return if is_kept { :after_the_save } else { :overwritten }
  }

  expect is_kept and run == failure(2, "{path}: this isn't a rate map, so it won't be replaced")
  :refused
}

test "a file that arrives during a run is kept, unless an old map is just being renamed over"
    with scenarios {
  had = each(none, some(""), some("FRM1 and the rest"))
  contents = each(wheat, "FRM3 and the rest")
  with_tool(() => {
    var arrivals = List<Arrival>()
    loop {
      path = "map{arrivals.size}"
      if had is some(text) { write_file(path, text) }
      arrivals.push(arrive_during_write(path, contents, arrivals.size + 1) else break)
    }

    // No system can replace a file only if it's unchanged. Stet's last look at it comes after the
    // sync, and is followed by these few operations, which end with the rename.
    unguarded = List.filled(if had is none { 0 } else { 5 }, Arrival.overwritten)
    start = arrivals.count(arrival => arrival == :refused)
    expect start > 0 and arrivals[start..].starts_with(unguarded)
    expect arrivals[start + unguarded.size..].all(arrival => arrival == :after_the_save)
  })
}

test "whatever fails, the map is the old one or the new one" with scenarios {
  with_tool(() => {
    expect run_command("write wheat map").exit_code == 0
    check_all_or_nothing("write small map", reads: ["show map"])
  })
}

table Concurrent | arguments: Str {
  write_wheat    | "write wheat map"
  write_small    | "write small map"
  show           | "show map"
}

test "two commands at once act as if one ran after the other" (
  first: Concurrent,
  second: Concurrent,
) with scenarios {
  with_tool(() => check_concurrent(first.arguments, second.arguments))
}
