// How the scripts in test/ measure and report. A check that fails panics, which ends its script.

import unix { Process }

pub const mib = 1 << 20

// The peak only shows growth while nothing large has been freed.
pub fn peak_memory() -> Int {
  :ok(_, _, bytes) = Process.resource_usage() else panic("can't read the peak memory")
  bytes
}

// A busy machine doesn't add to this, as it does to the clock's time.
fn cpu_time() -> Duration {
  :ok(user, system, _) = Process.resource_usage() else panic("can't read the CPU time")
  Duration.from_ms((user + system) / 1000)
}

// A built program leaves the values out of a panic's message, so this prints its own.
pub fn report_failure(what: Str) -> never {
  Console.print("failed: {what}")
  panic("a check failed")
}

pub fn verify(what: Str, holds: Bool) {
  if not holds { report_failure(what) }
  Console.print("ok: {what}")
}

// Checks something that has to be worked out within a limit on its CPU time.
pub fn verify_within<E>(limit: Duration, what: Str, holds: fn() -> Bool fails E) fails E {
  start = cpu_time()
  if not holds() { report_failure(what) }
  taken = cpu_time() - start
  verify("{what} (in {taken}, of at most {limit})", taken <= limit)
}

// A loop takes a few tenths of a second. If its time grew with the square, it would take minutes.
const loop_time_limit = 5s

// Calls `work` with the number of each turn, and stops soon after the time has run out.
pub fn time_loop<E>(what: Str, turns: Size, work: fn(Size) fails E) fails E {
  start = cpu_time()
  for turn in 0..turns {
    work(turn)
    if turn % 100 == 0 and cpu_time() - start > loop_time_limit {
      report_failure("{what} took over {loop_time_limit} for its first {turn} turns")
    }
  }

  Console.print("ok: {what} took {cpu_time() - start}")
}
