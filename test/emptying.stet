// Times the natural way to empty a directory: list it, remove the first name, and repeat.

import unionfs { Union }
import ./tools/checks { report_failure, time_loop }
import ./tools/wide_directory { dealt, file_count, first_name, name_of, path_of }

fn full_union(layer_count: Size) -> Union { Union(dealt(layer_count, "x")) }

// Removes the first name as many times as there are `names`, which are those that should come.
fn remove_first(edit union: Union, what: Str, names: [Text]) {
  time_loop(what, names.size, turn => {
    name = names[turn]
    if first_name(union) != name { report_failure("{what} doesn't start with {name}") }
    union.remove("/d/{name}")
  })
}

fn empty(take union: Union, what: Str, names: [Text]) {
  remove_first(edit union, what, names)
  if first_name(union) is some(name) { report_failure("{what} still lists {name}") }
  union.remove("/d")
}

fn require_start(union: Union, names: [Str], count: Size) {
  listed = union.list("/d").map(item => item.name)
  if listed.first_items(names.size) != names or listed.size != count {
    report_failure("{count} names should start with {names}")
  }
}

fn check_names_that_return() {
  var union = full_union(1)
  remove_first(edit union, "half a directory", List.filled_by(50_000, name_of))
  union.write("/d/f000010", "x")
  require_start(union, ["f000010", "f050000"], 50_001)
  if union.trim() != 1 { report_failure("the file wasn't trimmed") }
  require_start(union, ["f000010", "f050000"], 50_001)
  union.remove("/d/f000010")
  require_start(union, ["f050000"], 50_000)
  union.rename("/d/f099999", "/d/a")
  require_start(union, ["a", "f050000"], 50_000)
}

// However many scratch files there are, they mustn't fall into step with the bookmark's moves.
fn check_scratch_files(scratch_count: Size) {
  var union = full_union(1)
  time_loop("{scratch_count} scratch files at a time", file_count / 2, file => {
    scratch = List.filled_by(scratch_count, at => "/d/!{name_of(file)}.{at}")
    for path in scratch { union.write(path, "") }
    union.remove(path_of(file))
    for path in scratch { union.remove(path) }
    if first_name(union) != name_of(file + 1) { report_failure("a scratch file hid a name") }
  })
}

fn main() {
  names = List.filled_by(file_count, name_of)
  empty(full_union(1), "one layer", names)
  empty(full_union(10), "ten layers", names)

  var union = full_union(1)
  for file in 0..file_count by 100 { union.write(path_of(file), "new") }
  union.write("/d/zz", "")
  empty(union, "some names of its own", names + ["zz"])

  check_names_that_return()
  for scratch_count in [1, 3, 15] { check_scratch_files(scratch_count) }
}
