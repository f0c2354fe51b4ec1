import unionfs { Layer, Union }
import ./helpers { layer_with, text_of }

fn system() -> Layer {
  var image = Union()
  for directory in ["/usr/bin", "/etc", "/data", "/var/tmp"] { image.make_directories(directory) }
  image.write("/usr/bin/cc", "CC")
  image.set_attributes("/usr/bin/cc", mode: 0o755)
  image.write("/etc/conf", "C")
  image.write("/data/zeros", List.filled(40_000, u8(0)))
  image.write("/data/huge", "")
  image.resize("/data/huge", 1 << 50)
  image.make_link("/bin", "usr/bin")
  image.seal()
}

fn changed_paths(union: Union) -> Text { union.changes().map(change => change.path).join(" ") }

fn records(union: Union) -> List<Text> {
  union.changes().map(change => "{change.path} {change.record}")
}

test "a file that's written again with the same bytes is trimmed" {
  var union = Union([system()])
  union.write("/bin/cc", "CC")
  expect union.stored_bytes() == 2 and changed_paths(union) == "/usr /usr/bin /usr/bin/cc"
  expect union.trim() == 2
  expect union.stored_bytes() == 0
  expect text_of(union, "/bin/cc") == "CC" and union.status("/bin/cc")?.attributes.mode == 0o755
  expect union.trim() == 0

  union.append("/bin/cc", "!")
  expect text_of(union, "/bin/cc") == "CC!" and text_of(Union(union.layers), "/bin/cc") == "CC"
}

test "a file with other attributes stops storing its bytes, and stays listed" {
  var union = Union([system()])
  union.write("/etc/conf", "C")
  union.set_attributes("/etc/conf", mode: 0o600)
  expect union.trim() == 1
  expect union.stored_bytes() == 0
  expect records(union) == ["/etc directory", "/etc/conf file_with_lower_data"]
  expect text_of(union, "/etc/conf") == "C" and union.status("/etc/conf")?.attributes.mode == 0o600
}

test "other bytes stay, and so do equal bytes at another path" {
  var union = Union([system()])
  union.write("/usr/bin/cc", "CX")
  union.write("/etc/conf", "C")
  union.write("/etc/new", "C")
  expect union.trim() == 1
  expect union.stored_bytes() == 3
}

test "a file is compared with what the highest layer shows" {
  var union = Union([system(), layer_with([("etc/conf", "C2")], over: [system()])])
  union.write("/etc/conf", "C")
  expect union.trim() == 0
  expect text_of(union, "/etc/conf") == "C"

  union.write("/etc/conf", "C2")
  expect union.trim() == 2
}

test "a trim follows the layers' redirects" {
  var moved = Union([system()])
  moved.rename("/usr", "/opt")
  var union = Union([system(), moved.seal()])
  union.write("/opt/bin/cc", "CC")
  union.make_directories("/usr/bin")
  union.write("/usr/bin/cc", "CC")
  expect union.trim() == 2
  expect records(union).has("/usr/bin/cc file") and text_of(union, "/opt/bin/cc") == "CC"
}

test "a trim follows no links" {
  var union = Union([system()])
  union.remove("/bin")
  union.make_directory("/bin")
  union.write("/bin/cc", "CC")
  expect union.trim() == 0
  expect records(union) == ["/bin opaque_directory", "/bin/cc file"]
}
