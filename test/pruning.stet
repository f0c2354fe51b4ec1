// Times what an uninstaller does: it deletes each file, and then tries to remove its directory.
// If that's refused, it looks at the first name that's left.

import random
import unionfs { Error, Layer, Union }
import ./tools/checks { report_failure, time_loop }
import ./tools/wide_directory { dealt, file_count, first_name, name_of, path_of }

type Order = rising | falling | both_ends | evens_first | shuffled

fn files_in(order: Order, edit rng: random.Rng) -> List<Int> {
  var files = List.filled_by(file_count, file => file)
  match order {
    :rising => {}
    :falling => files.reverse()
    :both_ends => files.sort_by(file => min(file, file_count - 1 - file))
    :evens_first => files.sort_by(file => file % 2)
    :shuffled => rng.shuffle(edit files)
  }

  files
}

// Where the directory's files are.
type Setup =
  | one_layer
  | ten_layers
  | repeated_layer
  | redirected
  | rewritten         // They're in the writable volume, after as many whiteouts.
  | sealed_whiteouts  // A layer that was made over another base has that many whiteouts.
  | trimmed           // They were deleted and written again, and a trim has dropped those records.
  | restored          // The same, with no trim.
  | mixed             // Each is the sandbox's own or a layer's at random, among sealed whiteouts.

fn full_layer() -> Layer { dealt(1, "")[0] }

// Returns a union whose d is empty, but for many whiteouts that come before any file's name.
fn emptied_union() -> Union {
  var image = Union()
  image.make_directory("d")
  for file in 0..file_count { image.write("d/-{file}", "") }
  var union = Union([image.seal()])
  for file in 0..file_count { union.remove("d/-{file}") }
  union
}

fn union_for(setup: Setup, edit rng: random.Rng) -> Union {
  match setup {
    :one_layer => Union([full_layer()])
    :ten_layers => Union(dealt(10, ""))
    :repeated_layer => Union(List.filled(3, full_layer()))
    :redirected => {
      var union = Union([full_layer()])
      union.rename("d", "e")
      var next = Union(union.layers + [union.seal()])
      next.rename("e", "d")
      next
    }
    :rewritten => {
      var union = emptied_union()
      for file in 0..file_count { union.write(path_of(file), "") }
      union
    }
    :sealed_whiteouts => Union([full_layer(), emptied_union().seal()])
    :trimmed | :restored => {
      var union = Union([full_layer()])
      union.set_attributes("d", mode: 0o700)
      for file in 0..file_count { union.remove(path_of(file)) }
      for file in 0..file_count { union.write(path_of(file), "") }
      if setup is :trimmed { _ = union.trim() }
      union
    }
    :mixed => {
      var image = Union([full_layer()])
      own = files_in(:rising, edit rng).filter(_ => rng.below(2) == 0)
      for file in own { image.remove(path_of(file)) }
      var union = Union(image.layers + [image.seal()])
      for file in own { union.write(path_of(file), "") }
      union
    }
  }
}

// How the uninstaller gets rid of a file, and then of the directory.
type Habit = removes | renames | edits_first | uses_scratch_files

fn uninstall(edit union: Union, path: Str, habit: Habit) {
  match habit {
    :removes => union.remove(path)
    :renames => union.rename(path, "trash")
    :edits_first => {
      union.set_attributes(path, mode: 0o600)
      union.remove_all(path)
    }
    :uses_scratch_files => {
      // These come before and after every other name.
      for scratch in ["d/!", "d/~"] { union.write(scratch, "") }
      for doomed in ["d/~", path, "d/!"] { union.remove(doomed) }
    }
  }

  if habit is :renames { union.rename("spare", "d") } else { union.remove("d") }
}

data Run { setup: Setup, order: Order, habit: Habit }

fn prune(run: Run, edit rng: random.Rng) {
  var union = union_for(run.setup, edit rng), refusals = 0
  var is_gone = List.filled(file_count, false), least = 0
  union.make_directory("spare")
  files = files_in(run.order, edit rng)
  time_loop("{run}", files.size, turn => {
    file = files[turn]
    is_gone[file] = true
    uninstall(edit union, path_of(file), run.habit) catch Error { reason: :not_empty, .. } {
      refusals += 1
      while is_gone[least] { least += 1 }
      if first_name(union) != name_of(least) {
        report_failure("{run} doesn't list {name_of(least)} first")
      }
    }
  })

  if refusals != file_count - 1 { report_failure("{run} was refused {refusals} times") }
}

// With no removals, no bookmark skips the layer's whiteouts. Only the count of the sandbox's own
// names keeps each refusal from stepping over them all.
fn check_own_name_after_whiteouts() {
  var union = Union([emptied_union().seal()])
  union.write(path_of(0), "")
  time_loop("refusing to remove a directory with a name of its own", file_count, _ => {
    union.remove("d") catch Error { reason: :not_empty, .. } { return }
    report_failure("a directory was removed with a file in it")
  })
}

fn main() {
  var runs = Order.all.map(order => Run { setup: :one_layer, order, habit: :removes })

  // The habits take turns, so that each meets every setup and every order.
  for setup in Setup.all {
    for order in Order.all {
      runs.push(Run {
        setup,
        order,
        habit: Habit.all[(Int(setup) + Int(order) + 1) % Habit.all.size],
      })
    }
  }

  var rng = random.new(1)
  for run in runs { prune(run, edit rng) }
  check_own_name_after_whiteouts()
}
