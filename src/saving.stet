// Saves a map without harming what's at its path. A run looks at that path four times:
//
// 1. `check_is_not_the_plan`, before the plan is parsed. This slip is reported even if the plan has
//    a mistake too.
// 2. `check_is_free`, before the planning, so that a wrong path doesn't cost the farmer a wait.
// 3. `save` makes both checks again, since planning takes a while and the path may have changed.
// 4. Writing and syncing take a while too. So `try_to_save` only takes a name that's still free, or
//    replaces a file that's still as it saw it.
//
// The first two only make a refusal come sooner. The last two are what keep the farmer's files.
import file_changes { Snapshot }
import io
import ./map_file

// A reason not to save the map where the command line asks.
pub data WrongPlace { message: Text }

pub fn check_is_not_the_plan(path: Path, plan_path: Path) {
  if io.is_same_file(plan_path, path) {
    fail WrongPlace { message: "the map would overwrite the plan" }
  }
}

pub fn check_is_free(path: Path) {
  if is_printed_to(path) {
    fail WrongPlace { message: "the map would be mixed up with what's printed" }
  }

  if not is_replaceable(first_bytes(path)) { fail not_a_map(path) }
}

pub fn save(path: Path, file: [u8], plan_path: Path) {
  // It writes just what it's given, and reads no input of its own. Main's claims rely on both.
  claim never uses files except [files.read, save_file]
  claim before save_file(to, bytes) { to == path and bytes == file and io.read never called }

  // Nothing is saved over a file until it's been seen to be empty, or to start as a rate map does.
  claim before save_file(target, _) {
    any io.stat(checked) returned found { checked == target and (found?.size else 0) == 0 }
      or any io.open(opened) returned old_file {
        opened == target and any io.File.read_exact(source, at, _) returned start {
          source.name == old_file.name
            and at == 0
            and start is some(bytes)
            and (bytes == "FRM1".bytes or bytes == "FRM2".bytes)
        }
      }
  }

  check_is_not_the_plan(path, plan_path)
  check_is_free(path)
  save_file(path, file)
}

// Starts again whenever the path has changed under it.
fn save_file(path: Path, file: [u8]) {
  claim never uses files except [files.read, io.save, io.save_new, Snapshot.replace_if_unchanged]
  claim before io.save(to, bytes, _) { to == path and bytes == file }
  claim before io.save_new(to, bytes, _) { to == path and bytes == file }
  claim before Snapshot.replace_if_unchanged(_, to, bytes, _) { to == path and bytes == file }
  claim if succeeds {
    io.save returned _ or io.save_new returned _ or Snapshot.replace_if_unchanged returned _
  }

  // A file is only replaced if it still has the bytes that were seen, which are none or a map's.
  claim before Snapshot.replace_if_unchanged(seen, _, _, _) {
    if seen.bytes is some(bytes) {
      bytes.is_empty() or bytes.starts_with("FRM1") or bytes.starts_with("FRM2")
    }
  }

  // Only a path in /dev, such as /dev/null, can't be guarded against a change, and is just written.
  claim before io.save(to, _, _) {
    (any io.save_new(tried, _, _) failed io.Error(error) {
      tried == to and error.reason == :invalid
    })
      or any Snapshot.replace_if_unchanged(_, tried, _, _) failed io.Error(error) {
        tried == to and error.reason == :invalid
      }
  }

  loop {
    try_to_save(path, file) catch io.Error(error) {
      if error.reason is :exists | :changed { continue }
      fail error
    }

    return
  }
}

fn try_to_save(path: Path, file: [u8]) {
  if io.stat_no_follow(path) is none {
    io.save_new(path, file) catch io.Error { reason: :invalid, .. } { io.save(path, file) }
    return
  }

  is_file = io.stat(path)?.kind == :file  // Reading a pipe or a device might never end.
  seen = if is_file { file_changes.snapshot(path) } else { Snapshot { bytes: none } }
  if seen.bytes is some(bytes) and not is_replaceable(bytes) { fail not_a_map(path) }
  seen.replace_if_unchanged(path, file) catch io.Error { reason: :invalid, .. } {
    io.save(path, file)
  }
}

// A map can be made again, even a damaged one, but any other file may be the farmer's only copy.
// `start` is the file's first bytes, or all of them.
fn is_replaceable(start: [u8]) -> Bool { start.is_empty() or map_file.starts_as_map(start) }

// Returns as many bytes as it takes to know a map, and refuses a file that has some but not enough.
// A pipe or a device has no size, so it isn't opened.
fn first_bytes(path: Path) -> List<u8> {
  if (io.stat(path)?.size else 0) == 0 { return [] }
  io.open(path).read_exact(0, map_file.magic_size) else fail not_a_map(path)
}

fn not_a_map(path: Path) -> WrongPlace {
  WrongPlace { message: "{path.display()}: this isn't a rate map, so it won't be replaced" }
}

// A device such as /dev/null keeps nothing, so sharing one does no harm, unless it's a terminal.
fn is_printed_to(path: Path) -> Bool {
  found = io.stat(path) else return false
  if found.kind == :char_device {
    return (Terminal.is_terminal(:output) or Terminal.is_terminal(:error)) and is_our_terminal(path)
  }

  io.is_same_file(path, "/dev/stdout") or io.is_same_file(path, "/dev/stderr")
}

// /dev/tty is a file of its own that leads to the terminal. The output may have been opened by that
// name, and then only the input still has the terminal's real one.
fn is_our_terminal(path: Path) -> Bool {
  io.is_same_file(path, "/dev/tty")
    or (Terminal.is_terminal(:output) and io.is_same_file(path, "/dev/stdout"))
    or (Terminal.is_terminal(:error) and io.is_same_file(path, "/dev/stderr"))
    or (Terminal.is_terminal(:input) and io.is_same_file(path, "/dev/stdin"))
}
