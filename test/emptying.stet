// Times the natural way to empty a directory: list it, remove the first name, and repeat.

import unionfs { Layer, Union }
import unix { Process }

const file_count = 100_000

// A run takes a few tenths of a second. If its time grew with the square, it would take minutes.
const time_limit = 5s

fn cpu_time() -> Duration {
  :ok(user, system, _) = Process.resource_usage() else panic("can't read the CPU time")
  Duration.from_ms((user + system) / 1000)
}

fn name_of(file: Int) -> Text { "f{file.zero_pad(6)}" }

// Deals the files out over this many layers.
fn dealt(layer_count: Size) -> Union {
  var layers = List<Layer>()
  for level in 0..layer_count {
    var image = Union()
    image.make_directory("/d")
    for file in level..file_count by layer_count { image.write("/d/{name_of(file)}", "x") }
    layers.push(image.seal())
  }

  Union(layers)
}

fn first_name(union: Union) -> Text? { copy (try union.list("/d").first()).name }

// Removes the first name as many times as there are `names`, which are those that should come.
fn remove_first(edit union: Union, what: Str, names: [Text]) {
  start = cpu_time()
  for turn, name in names {
    if first_name(union) != name { panic("failed: {what} doesn't start with {name}") }
    union.remove("/d/{name}")
    if turn % 100 == 0 and cpu_time() - start > time_limit {
      panic("failed: {what} took over {time_limit} for its first {turn} names")
    }
  }

  Console.print("ok: {what} took {cpu_time() - start}")
}

fn empty(take union: Union, what: Str, names: [Text]) {
  remove_first(edit union, what, names)
  if first_name(union) is some(name) { panic("failed: {what} still lists {name}") }
  union.remove("/d")
}

fn verify_start(union: Union, names: [Str], count: Size) {
  listed = union.list("/d").map(item => item.name)
  if listed.first_items(names.size) != names or listed.size != count {
    panic("failed: {count} names should start with {names}")
  }
}

fn check_names_that_return() {
  var union = dealt(1)
  remove_first(edit union, "half a directory", List.filled_by(50_000, name_of))
  union.write("/d/f000010", "x")
  verify_start(union, ["f000010", "f050000"], 50_001)
  if union.trim() != 1 { panic("failed: the file wasn't trimmed") }
  verify_start(union, ["f000010", "f050000"], 50_001)
  union.remove("/d/f000010")
  verify_start(union, ["f050000"], 50_000)
  union.rename("/d/f099999", "/d/a")
  verify_start(union, ["a", "f050000"], 50_000)
}

// However many scratch files there are, they mustn't fall into step with the bookmark's moves.
fn check_scratch_files(scratch_count: Size) {
  var union = dealt(1)
  start = cpu_time()
  for file in 0..file_count / 2 {
    scratch = List.filled_by(scratch_count, at => "/d/!{name_of(file)}.{at}")
    for path in scratch { union.write(path, "") }
    union.remove("/d/{name_of(file)}")
    for path in scratch { union.remove(path) }
    if first_name(union) != name_of(file + 1) { panic("failed: a scratch file hid a name") }
    if file % 100 == 0 and cpu_time() - start > time_limit {
      panic("failed: {scratch_count} scratch files took over {time_limit}")
    }
  }

  Console.print("ok: {scratch_count} scratch files at a time took {cpu_time() - start}")
}

fn main() {
  names = List.filled_by(file_count, name_of)
  empty(dealt(1), "one layer", names)
  empty(dealt(10), "ten layers", names)

  var union = dealt(1)
  for file in 0..file_count by 100 { union.write("/d/{name_of(file)}", "new") }
  union.write("/d/zz", "")
  empty(union, "some names of its own", names + ["zz"])

  check_names_that_return()
  for scratch_count in [1, 3, 15] { check_scratch_files(scratch_count) }
}
