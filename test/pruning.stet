// Times what an uninstaller does: it deletes each file, and then tries to remove its directory.

import unionfs { Error, Union }
import unix { Process }

const file_count = 100_000

// A run takes a few tenths of a second. If its time grew with the square, it would take minutes.
const time_limit = 5s

// A busy machine doesn't add to this, as it does to the clock's time.
fn cpu_time() -> Duration {
  :ok(user, system, _) = Process.resource_usage() else panic("can't read the CPU time")
  Duration.from_ms((user + system) / 1000)
}

fn path_of(file: Int) -> Text { "d/{file.zero_pad(6)}" }

type Order = rising | falling | both_ends

fn files_in(order: Order) -> List<Int> {
  List.filled_by(file_count, turn => match order {
    :rising => turn
    :falling => file_count - 1 - turn
    :both_ends => if turn % 2 == 0 { turn / 2 } else { file_count - 1 - turn / 2 }
  })
}

// Returns false if it ran out of time.
fn prune(order: Order) -> Bool {
  var image = Union()
  image.make_directory("d")
  for file in 0..file_count { image.write(path_of(file), "") }

  var union = Union([image.seal()]), refusals = 0
  start = cpu_time()
  for turn, file in files_in(order) {
    union.remove(path_of(file))
    union.remove("d") catch Error { reason: :not_empty, .. } { refusals += 1 }
    if turn % 100 == 0 and cpu_time() - start > time_limit {
      Console.print("failed: {order} took over {time_limit} for its first {turn} files")
      return false
    }
  }

  if refusals != file_count - 1 { panic("{order} was refused {refusals} times") }
  Console.print("ok: {order} took {cpu_time() - start}")
  true
}

fn main() -> u8 {
  var have_passed = true
  for order in Order.all {
    if not prune(order) { have_passed = false }
  }

  if have_passed { 0 } else { 1 }
}
