// Times what a host does to hold a sandbox to a quota: it asks for the stored bytes after each
// call.

import unionfs { Union }
import unix { Process }

// A loop takes a few tenths of a second. If its time grew with the square, it would take minutes.
const time_limit = 5s

fn cpu_time() -> Duration {
  :ok(user, system, _) = Process.resource_usage() else panic("can't read the CPU time")
  Duration.from_ms((user + system) / 1000)
}

fn verify<E>(what: Str, turns: Size, holds: fn(Int) -> Bool fails E) fails E {
  start = cpu_time()
  for turn in 0..turns {
    if not holds(turn) { panic("failed: {what}, with a wrong total at turn {turn}") }
    if turn % 100 == 0 and cpu_time() - start > time_limit {
      panic("failed: {what} took over {time_limit} for its first {turn} turns")
    }
  }

  Console.print("ok: {what} took {cpu_time() - start}")
}

const file_count = 300_000

fn main() {
  var union = Union()
  verify("writing 300,000 files", file_count, file => {
    union.write("f{file}", "x")
    union.stored_bytes() == file + 1
  })

  verify("removing them", file_count, file => {
    union.remove("f{file}")
    union.stored_bytes() == file_count - file - 1
  })

  chunk = List.filled(4096, u8(1))
  verify("appending 256 MiB", 65_536, turn => {
    union.append("large", chunk)
    union.stored_bytes() == (turn + 1) * 4096
  })

  layer = union.seal()
  verify("asking the layer", 100_000, _ => layer.stored_bytes() == 268_435_456)
}
