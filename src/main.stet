// ratemap write PLAN MAP
// ratemap show MAP
import cli
import io
import system
import ./map_file
import ./plan_file
import ./planner { Plan }
import ./rate_map { RateMap }
import ./report
import ./saving { WrongPlace }

// All that's ever saved is a file that reads back as a safe map for the plan in the farmer's JSON,
// and follows its advice.
claim before saving.save_file(_, saved) {
  any plan_file.read(source) returned reading {
    (any io.read(_, _) returned contents { contents == source })
      and plan_file.says(source, reading.plan)
      and any map_file.decode(_) returned map {
        map_file.holds(saved, map)
          and planner.is_safe(map, reading.plan)
          and planner.follows_advice(map, reading.plan)
      }
  }
}

// Nothing is saved until the file system has said that it isn't a file that was read.
claim before saving.save_file(path, _) {
  every io.read(input, _) returned _ { io.is_same_file(input, path) returned false }
}

claim never uses files except [files.read, saving.save]

// Turns an adviser's zones into a fertilizer spreader's rate map.
data Options { command: Command }

type Command =
  | write(plan: cli.File, map: cli.File)  // make a rate map from a JSON plan, and print the order
  | show(map: cli.File)                   // print a rate map as text, with the order

Options is cli.Cli { command as "COMMAND" }

// An input that was read but can't be used.
data Refusal { message: Text }

fn write(plan_path: Path, map_path: Path) {
  // It saves the map, and all that it prints is the order for the cells in that file.
  claim if succeeds {
    any saving.save_file(path, file) returned _ {
      any map_file.decode(_) returned map {
        path == map_path and map_file.holds(file, map) and io.printed() == report.order_text(map)
      }
    }
  }

  // Its last warnings are for just the products that get nothing in that file.
  claim if succeeds {
    any saving.save_file(_, file) returned _ {
      any map_file.decode(_) returned map {
        map_file.holds(file, map)
          and last warn(lines) returned _
          and report.are_warnings_for(lines, map)
      }
    }
  }

  source = io.read(plan_path)
  saving.check_is_not_the_plan(map_path, plan_path)
  reading = plan_file.read(source) catch e {
    fail Refusal { message: "{plan_path.display()}: {e.message}" }
  }

  saving.check_is_free(map_path)
  warn(reading.warnings)
  (file, written) = make_file(reading.plan)
  saving.save(map_path, file, plan_path)
  warn(report.warnings(written))
  io.with_stdout(print => print(report.order(written)))
}

fn warn(warnings: [Text]) {
  for warning in warnings { io.print_error("ratemap: warning: {warning}") }
}

// Returns the file for the plan, and the map as it reads back from those bytes, so that the order
// counts just what's written.
fn make_file(plan: Plan) -> (List<u8>, RateMap) {
  claim any map_file.decode(bytes) returned map {
    bytes == result.0 and map == result.1 and map_file.holds(result.0, map)
  }

  planned = planner.make_map(plan)
  file = map_file.encode(planned)

  // These checks are proved to pass. They're cheap, and a wrong file would be spread on a field.
  written = map_file.decode(file) catch e { panic("the new file can't be read: {e.message}") }
  if written != planned { panic("the new file doesn't read back as it was planned") }
  (file, written)
}

fn show(path: Path) {
  // What it prints ends with the order for the cells in the file that it read.
  claim if succeeds {
    any io.read(from, _) returned file {
      any map_file.decode(_) returned map {
        from == path
          and map_file.holds(file, map)
          and io.printed() is some(text)
          and text.ends_with("\n".bytes + report.order_text(map))
      }
    }
  }

  // It only refuses a file that holds no map, and then it prints no order.
  claim if fails Refusal(_) {
    io.printed() == [] and any io.read(_, _) returned file {
      every map: RateMap { not map_file.holds(file, map) }
    }
  }

  map = map_file.decode(io.read(path)) catch map_file.Damage(damage) {
    fail Refusal { message: "{path.display()}: {damage.message}" }
  }

  io.with_stdout(print => print(report.full(map)))
}

fn run(command: Command) {
  match command {
    :write(plan, map) => write(plan.path(), map.path())
    :show(map) => show(map.path())
  }
}

fn main() -> u8 {
  options = cli.read<Options>("ratemap") catch e { return cli.report(e) }
  run(options.command) catch e {
    return match e {
      Refusal(refusal) => io.report(1, "ratemap: {system.unquoted_line(refusal.message)}")
      WrongPlace(place) => io.report(2, "ratemap: {system.unquoted_line(place.message)}")
      io.Error(error) => io.report(2, "ratemap: {error}")
    }
  }

  0
}
