// Checks that memory is given back. Each check does the same work many times, and leaves little
// behind, so the peak only grows if what was dropped is still held.

import unionfs { Union }
import unix { Process }

const mib = 1 << 20

fn peak_memory() -> Int {
  :ok(_, _, bytes) = Process.resource_usage() else panic("can't read the peak memory")
  bytes
}

// All the checks share one union, so what one of them leaks can't become room for the next.
data Checks { union: Union = Union(), have_passed: Bool = true }

// Gives `work` a new path in each round.
fn Checks.run<E>(edit self, what: Str, rounds: Size, work: fn(edit Union, Str) fails E) fails E {
  before = peak_memory()
  for round in 0..rounds { work(edit @union, "{what} {round}") }
  growth = peak_memory() - before
  is_small = growth < 8 * mib
  Console.print("{if is_small { "ok" } else { "failed" }}: {what} take {growth / mib} MiB")
  if not is_small { @have_passed = false }
}

fn main() -> u8 {
  var checks = Checks {}
  bytes = List.filled(16_000, u8(1))
  checks.run("files that are cut to one byte", 3000, (union, path) => {
    union.write(path, bytes)
    union.resize(path, 1)
  })

  if checks.have_passed { 0 } else { 1 }
}
