// Checks that a trim's time depends on the sandbox and not on the base, and that it frees memory.

import unionfs { Layer, Union }
import ./tools/checks { mib, peak_memory, verify_within }

// Each check takes under a second. If its time grew with the base, or with the square of the
// records, it would take minutes.
const time_limit = 10s

fn install(edit union: Union, bytes: [u8]) {
  for file in 0..64 { union.write("file{file}", bytes) }
}

// The peak only shows growth while nothing large has been freed, so this comes first.
fn check_memory() {
  var image = Union(), sandboxes = List<Union>()
  bytes = List.filled(mib, u8(1))
  install(edit image, bytes)
  base = image.seal()
  before = peak_memory()
  verify_within(time_limit, "10 sandboxes each rewrite and trim 64 MiB, in under 96 MiB", () => {
    for _ in 0..10 {
      var sandbox = Union([base])
      install(edit sandbox, bytes)
      if sandbox.trim() != 64 * mib or not sandbox.changes().is_empty() { return false }
      sandboxes.push(sandbox)
    }

    peak_memory() - before < 96 * mib
  })

  verify_within(
    time_limit,
    "they store nothing",
    () => sandboxes.all(sandbox => sandbox.stored_bytes() == 0),
  )
}

const wide_size = 500_000

fn fill(edit union: Union) {
  union.make_directories("d")
  for file in 0..wide_size { union.write("d/{file}", "x") }
}

fn check_wide_directory() {
  var image = Union()
  fill(edit image)
  base = image.seal()

  for is_remade in [false, true] {
    var union = Union([base])
    if is_remade { union.remove_all("d") }
    fill(edit union)
    verify_within(
      time_limit,
      "500,000 rewritten files are trimmed",
      () => union.trim() == wide_size,
    )
    if is_remade {
      verify_within(time_limit, "in a remade directory they stay listed, and store nothing", () => {
        union.trim() == 0 and union.changes().size == wide_size + 1 and union.stored_bytes() == 0
      })
    } else {
      verify_within(time_limit, "they leave no record, and no work for later trims", () => {
        for _ in 0..100_000 { _ = union.trim() }
        union.changes().is_empty()
      })
    }
  }

  var emptied = Union([base])
  for file in 1..wide_size { emptied.remove("d/{file}") }
  stacks: List<List<Layer>> = [[base], [base, emptied.seal()]]
  for layers in stacks {
    verify_within(time_limit, "10,000 small sandboxes on that base are trimmed", () => {
      for _ in 0..10_000 {
        var union = Union(copy layers)
        union.remove_all("d")
        union.make_directory("d")
        union.write("d/0", "x")
        if union.trim() != 1 { return false }
      }

      true
    })
  }
}

fn check_deep_tree() {
  path = "d/".repeat(200_000)
  var image = Union()
  image.make_directories(path)
  image.write("{path}file", "deep")
  base = image.seal()

  for is_remade in [false, true] {
    var union = Union([base])
    if is_remade { union.remove_all("d") }
    union.make_directories(path)
    union.write("{path}file", "deep")
    verify_within(time_limit, "a file 200,000 directories down is trimmed", () => {
      // A remade tree stays listed, and its paths would take too much room to spell out.
      union.trim() == 4 and (is_remade or union.changes().is_empty()) and union.stored_bytes() == 0
    })
  }
}

fn check_tall_stack() {
  var layers = List<Layer>()
  for level in 0..2000 {
    var union = Union(copy layers)
    if level == 0 { union.make_directory("d0") } else { union.rename("d{level - 1}", "d{level}") }
    union.write("d{level}/file{level}", "x")
    layers.push(union.seal())
  }

  var union = Union(layers)
  for level in 0..2000 { union.write("d1999/file{level}", "x") }
  verify_within(time_limit, "files from 2,000 layers of redirects are trimmed", () => {
    union.trim() == 2000 and union.changes().is_empty()
  })
}

fn main() {
  check_memory()
  check_wide_directory()
  check_deep_tree()
  check_tall_stack()
}
