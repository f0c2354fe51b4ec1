// Checks what only shows at full size: the memory that's used, and very deep or tall stacks.

import unionfs { Layer, Union }
import ./tools/checks { mib, peak_memory, report_failure, verify }

// The peak only shows growth while nothing large has been freed, so this builds its data first and
// keeps it to the end.
fn check_memory() {
  var layers = List<Layer>()
  for level in 0..4 {
    var image = Union(layers)
    for file in 0..250_000 { image.write("file{file * 4 + level}", "") }
    image.write("file0", "in every layer")
    layers.push(image.seal())
  }

  var image = Union(layers), chunk = List.filled(mib, u8(1))
  image.make_directory("data")
  for _ in 0..256 { image.append("data/large", chunk) }
  layers.push(image.seal())
  before = peak_memory()

  union = Union(layers)
  var count = 0, last: Str = ""
  for item in union.list("/") {
    if item.name <= last { report_failure("{item.name} came after {last}") }
    last = item.name
    count += 1
  }

  verify("a million names are each listed once", count == 1_000_001)
  verify("listing them takes under 1 MiB", peak_memory() - before < mib)

  var sandboxes = List<Union>()
  for _ in 0..1000 {
    var sandbox = Union(copy layers)
    sandbox.set_attributes("data/large", mode: 0o600)
    sandbox.rename("data", "moved")
    sandbox.rename("moved/large", "large")
    sandboxes.push(sandbox)
  }

  verify(
    "1,000 sandboxes change the mode and name of a 256 MiB file in under 16 MiB",
    peak_memory() - before < 16 * mib,
  )

  sandboxes[0].write_at("large", 0, "!")
  verify("one write does copy the file", peak_memory() - before > 200 * mib)
  verify("the layers are still there", union.status("data/large")?.size == 256 * mib)
}

fn check_deep_tree() {
  path = "d/".repeat(200_000)
  var image = Union()
  image.make_directories(path)
  image.write("{path}file", "deep")

  var union = Union([image.seal()])
  union.append("{path}file", "er")
  union.rename("d", "e")
  verify(
    "a file 200,000 directories down is copied up",
    union.read("e/{path[2..]}file") == "deeper".bytes,
  )
  union.remove_all("e")
  verify("that tree is removed", union.list("/").count() == 0 and union.stored_bytes() == 0)
}

fn check_tall_stack() {
  var image = Union()
  image.make_directory("d0")
  var layers: List<Layer> = [image.seal()]
  for level in 1..=2000 {
    var union = Union(copy layers)
    union.rename("d{level - 1}", "d{level}")
    union.write("d{level}/file{level}", "")
    layers.push(union.seal())
  }

  union = Union(layers)
  verify("2,000 layers of redirects are merged", union.list("d2000").count() == 2000)
  verify("their old names are gone", union.list("/").count() == 1)
}

fn check_large_reads() {
  var union = Union()
  union.write("f", "A")
  union.resize("f", 1 << 30)
  verify("a file of 2^30 bytes is read with no max_size", union.read("f").size == 1 << 30)

  size = (1 << 30) + 1
  union.resize("f", size)
  verify("a larger max_size reads a larger one", union.read("f", max_size: 1 << 31).size == size)
}

fn main() {
  check_memory()
  check_deep_tree()
  check_tall_stack()
  check_large_reads()
}
