// ratemap write PLAN MAP
// ratemap show MAP
import cli
import file_changes { Snapshot }
import io
import system
import ./map_file
import ./plan_file
import ./planner { Plan }
import ./rate_map { RateMap }
import ./report

// All that's ever saved is a file that reads back as a safe map for the plan in the farmer's JSON,
// and follows its advice.
claim before save_file(_, saved) {
  any plan_file.read(source) returned reading {
    (any io.read(_, _) returned contents { contents == source })
      and plan_file.says(source, reading.plan)
      and any map_file.decode(_) returned map {
        map_file.holds(saved, map)
          and planner.is_safe(map, reading.plan)
          and planner.follows_advice(map, reading.plan)
      }
  }
}

// Nothing is saved until the file system has said that it isn't a file that was read.
claim before save_file(path, _) {
  every io.read(input, _) returned _ { io.is_same_file(input, path) returned false }
}

// Nothing is saved over a file until it's been seen to be empty, or to start as a rate map does.
claim before save_file(path, _) {
  any io.stat(checked) returned found { checked == path and (found?.size else 0) == 0 }
    or any io.open(opened) returned old_file {
      opened == path and any io.File.read_exact(file, at, _) returned start {
        file.name == old_file.name
          and at == 0
          and start is some(bytes)
          and (bytes == "FRM1".bytes or bytes == "FRM2".bytes)
      }
    }
}

// A file is only replaced if it still has the bytes that were seen, which are none or a map's.
claim before Snapshot.replace_if_unchanged(seen, _, _, _) {
  if seen.bytes is some(bytes) {
    bytes.is_empty() or bytes.starts_with("FRM1") or bytes.starts_with("FRM2")
  }
}

// Only a path in /dev, such as /dev/null, can't be guarded against a change, and is just written.
claim before io.save(path, _, _) {
  (any io.save_new(tried, _, _) failed io.Error(error) {
    tried == path and error.reason == :invalid
  })
    or any Snapshot.replace_if_unchanged(_, tried, _, _) failed io.Error(error) {
      tried == path and error.reason == :invalid
    }
}

claim never uses files except [files.read, save_file]

// Turns an adviser's zones into a fertilizer spreader's rate map.
data Options { command: Command }

type Command =
  | write(plan: cli.File, map: cli.File)  // make a rate map from a JSON plan, and print the order
  | show(map: cli.File)                   // print a rate map as text, with the order

Options is cli.Cli { command as "COMMAND" }

// An input that was read but can't be used.
data Refusal { message: Text }

// A reason not to save the map where the command line asks.
data WrongPlace { message: Text }

fn write(plan_path: Path, map_path: Path) {
  // It saves the map, and all that it prints is the order for the cells in that file.
  claim if succeeds {
    any save_file(path, file) returned _ {
      any map_file.decode(_) returned map {
        path == map_path and map_file.holds(file, map) and io.printed() == report.order_text(map)
      }
    }
  }

  // Its last warnings are for just the products that get nothing in that file.
  claim if succeeds {
    any save_file(_, file) returned _ {
      any map_file.decode(_) returned map {
        map_file.holds(file, map)
          and last warn(lines) returned _
          and report.are_warnings_for(lines, map)
      }
    }
  }

  source = io.read(plan_path)
  check_is_not_the_plan(map_path, plan_path)
  reading = plan_file.read(source) catch e {
    fail Refusal { message: "{plan_path.display()}: {e.message}" }
  }

  check_is_free(map_path)
  warn(reading.warnings)
  written = save_map(reading.plan, map_path, plan_path)
  warn(report.warnings(written))
  io.with_stdout(print => print(report.order(written)))
}

fn warn(warnings: [Text]) {
  for warning in warnings { io.print_error("ratemap: warning: {warning}") }
}

fn check_is_not_the_plan(path: Path, plan_path: Path) {
  if io.is_same_file(plan_path, path) {
    fail WrongPlace { message: "the map would overwrite the plan" }
  }
}

fn check_is_free(path: Path) {
  if is_printed_to(path) {
    fail WrongPlace { message: "the map would be mixed up with what's printed" }
  }

  if not is_replaceable(path) { fail not_a_map(path) }
}

fn not_a_map(path: Path) -> WrongPlace {
  WrongPlace { message: "{path.display()}: this isn't a rate map, so it won't be replaced" }
}

// A device such as /dev/null keeps nothing, so sharing one does no harm, unless it's a terminal.
fn is_printed_to(path: Path) -> Bool {
  found = io.stat(path) else return false
  if found.kind == :char_device {
    return (Terminal.is_terminal(:output) or Terminal.is_terminal(:error)) and is_our_terminal(path)
  }

  io.is_same_file(path, "/dev/stdout") or io.is_same_file(path, "/dev/stderr")
}

// /dev/tty is a file of its own that leads to the terminal. The output may have been opened by that
// name, and then only the input still has the terminal's real one.
fn is_our_terminal(path: Path) -> Bool {
  io.is_same_file(path, "/dev/tty")
    or (Terminal.is_terminal(:output) and io.is_same_file(path, "/dev/stdout"))
    or (Terminal.is_terminal(:error) and io.is_same_file(path, "/dev/stderr"))
    or (Terminal.is_terminal(:input) and io.is_same_file(path, "/dev/stdin"))
}

// A map can be made again, even a damaged one, but any other file may be the farmer's only copy.
fn is_replaceable(path: Path) -> Bool {
  found = io.stat(path) else return true
  found.size == 0
    or (io.open(path).read_exact(0, map_file.magic_size) is some(start)
      and map_file.starts_as_map(start))
}

// Returns the map as it reads back from the saved bytes, so the order counts just what was written.
fn save_map(plan: Plan, path: Path, plan_path: Path) -> RateMap {
  claim if succeeds {
    any save_file(to, saved) returned _ {
      any map_file.decode(bytes) returned map {
        to == path and bytes == saved and map == result and map_file.holds(saved, map)
      }
    }
  }

  planned = planner.make_map(plan)
  file = map_file.encode(planned)

  // These checks are proved to pass. They're cheap, and a wrong file would be spread on a field.
  written = map_file.decode(file) catch e { panic("the new file can't be read: {e.message}") }
  if written != planned { panic("the new file doesn't read back as it was planned") }

  // Planning takes a while, and something else may have been put at the path meanwhile.
  check_is_not_the_plan(path, plan_path)
  check_is_free(path)
  save_file(path, file)
  written
}

// Writing and syncing take a while too, so if the path changes meanwhile, it's looked at again.
fn save_file(path: Path, file: [u8]) {
  claim never uses files except [files.read, io.save, io.save_new, Snapshot.replace_if_unchanged]
  claim before io.save(to, bytes, _) { to == path and bytes == file }
  claim before io.save_new(to, bytes, _) { to == path and bytes == file }
  claim before Snapshot.replace_if_unchanged(_, to, bytes, _) { to == path and bytes == file }
  claim if succeeds {
    io.save returned _ or io.save_new returned _ or Snapshot.replace_if_unchanged returned _
  }

  loop {
    try_to_save(path, file) catch io.Error(error) {
      if error.reason is :exists | :changed { continue }
      fail error
    }

    return
  }
}

fn try_to_save(path: Path, file: [u8]) {
  if io.stat_no_follow(path) is none {
    io.save_new(path, file) catch io.Error { reason: :invalid, .. } { io.save(path, file) }
    return
  }

  is_file = io.stat(path)?.kind == :file  // Reading a pipe or a device might never end.
  seen = if is_file { file_changes.snapshot(path) } else { Snapshot { bytes: none } }
  if seen.bytes is some(bytes) and not bytes.is_empty() and not map_file.starts_as_map(bytes) {
    fail not_a_map(path)
  }

  seen.replace_if_unchanged(path, file) catch io.Error { reason: :invalid, .. } {
    io.save(path, file)
  }
}

fn show(path: Path) {
  // What it prints ends with the order for the cells in the file that it read.
  claim if succeeds {
    any io.read(from, _) returned file {
      any map_file.decode(_) returned map {
        from == path
          and map_file.holds(file, map)
          and io.printed() is some(text)
          and text.ends_with("\n".bytes + report.order_text(map))
      }
    }
  }

  // It only refuses a file that holds no map, and then it prints no order.
  claim if fails Refusal(_) {
    io.printed() == [] and any io.read(_, _) returned file {
      every map: RateMap { not map_file.holds(file, map) }
    }
  }

  map = map_file.decode(io.read(path)) catch map_file.Damage(damage) {
    fail Refusal { message: "{path.display()}: {damage.message}" }
  }

  io.with_stdout(print => print(report.full(map)))
}

fn run(command: Command) {
  match command {
    :write(plan, map) => write(plan.path(), map.path())
    :show(map) => show(map.path())
  }
}

fn main() -> u8 {
  options = cli.read<Options>("ratemap") catch e { return cli.report(e) }
  run(options.command) catch e {
    return match e {
      Refusal(refusal) => io.report(1, "ratemap: {system.unquoted_line(refusal.message)}")
      WrongPlace(place) => io.report(2, "ratemap: {system.unquoted_line(place.message)}")
      io.Error(error) => io.report(2, "ratemap: {error}")
    }
  }

  0
}
