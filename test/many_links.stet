// Checks links at full size: a million in one directory, and very long targets.

import unionfs { Union }
import ./tools/checks { mib, peak_memory, verify }

const depth = 200_000

// This comes first, since the peak only shows growth while nothing large has been freed.
fn check_wide_directory() {
  var image = Union()
  image.make_directories("usr/lib")
  image.write("usr/file", "F")
  image.make_link("lib", "usr/lib")
  for link in 0..1_000_000 { image.make_link("lib/link{link}", "../file") }
  var union = Union([image.seal()])

  before = peak_memory()
  var count = 0
  for item in union.list("lib") {
    if item.status.kind is :link and union.read("lib/{item.name}") == "F".bytes { count += 1 }
  }

  verify("a million links are listed and followed", count == 1_000_000)
  verify("that takes under 1 MiB", peak_memory() - before < mib)
  union.remove_all("usr/lib")
  verify("removing them keeps their file", union.read("usr/file") == "F".bytes)
}

// Each of these would take minutes if every step cost a lookup of the whole path.
fn check_long_targets() {
  down = "d/".repeat(depth)
  var image = Union()
  image.make_directories(down)
  image.make_link("down", down)
  image.make_link("down/up", "../".repeat(depth))
  image.make_link("zigzag", "d/../".repeat(depth))
  var union = Union([image.seal()])

  path = "{"down/up/".repeat(20)}file"
  union.write(path, "F")
  verify("40 targets of 200,000 steps are followed", union.real_path(path) == "/file")
  verify("a target leaves 200,000 directories one by one", union.read("zigzag/file") == "F".bytes)

  union.make_directories("down/a/b")
  union.rename("file", "down/a/b/file")
  union.append("down/a/b/file", "!")
  verify("changes are made 200,000 directories down", union.read("{down}a/b/file") == "F!".bytes)
}

fn main() {
  check_wide_directory()
  check_long_targets()
}
