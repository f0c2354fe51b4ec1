import unionfs { Layer, Union }
import ./helpers { layer_with, names_in, restacked, text_of }

// A base system with a compiler, a link, and two files that are all zeros.
fn compiler_base() -> Layer {
  var image = Union()
  for directory in ["/usr/bin", "/etc", "/data", "/var/tmp"] { image.make_directories(directory) }
  image.write("/usr/bin/cc", "CC")
  image.set_attributes("/usr/bin/cc", mode: 0o755)
  image.write("/etc/conf", "C")
  image.write("/data/zeros", List.filled(40_000, u8(0)))
  image.write("/data/huge", "")
  image.resize("/data/huge", 1 << 50)
  image.make_link("/bin", "usr/bin")
  image.seal()
}

fn changed_paths(union: Union) -> Text { union.changes().map(change => change.path).join(" ") }

fn records(union: Union) -> List<Text> {
  union.changes().map(change => "{change.path} {change.record}")
}

test "a file that's written again with the same bytes is trimmed" {
  var union = Union([compiler_base()])
  union.write("/bin/cc", "CC")
  expect union.stored_bytes() == 2 and changed_paths(union) == "/usr /usr/bin /usr/bin/cc"
  expect union.trim() == 2
  expect union.stored_bytes() == 0 and union.changes().is_empty()
  expect text_of(union, "/bin/cc") == "CC" and union.status("/bin/cc")?.attributes.mode == 0o755
  expect union.trim() == 0

  union.append("/bin/cc", "!")
  expect text_of(union, "/bin/cc") == "CC!" and text_of(Union(union.layers), "/bin/cc") == "CC"
}

test "a file with other attributes stops storing its bytes, and stays listed" {
  var union = Union([compiler_base()])
  union.write("/etc/conf", "C")
  union.set_attributes("/etc/conf", mode: 0o600)
  expect union.trim() == 1
  expect union.stored_bytes() == 0
  expect records(union) == ["/etc directory", "/etc/conf file_with_lower_data"]
  expect text_of(union, "/etc/conf") == "C" and union.status("/etc/conf")?.attributes.mode == 0o600

  union.set_attributes("/etc/conf", mode: 0o644)
  expect union.trim() == 0
  expect union.changes().is_empty()
}

test "other bytes stay, and so do equal bytes at another path" {
  var union = Union([compiler_base()])
  union.write("/usr/bin/cc", "CX")
  union.write("/etc/conf", "C")
  union.write("/etc/new", "C")
  expect union.trim() == 1
  expect union.stored_bytes() == 3
  expect changed_paths(union) == "/etc /etc/new /usr /usr/bin /usr/bin/cc"
}

test "a file is compared with what the highest layer shows" {
  var union = Union([compiler_base(), layer_with([("etc/conf", "C2")], over: [compiler_base()])])
  union.write("/etc/conf", "C")
  expect union.trim() == 0
  expect text_of(union, "/etc/conf") == "C"

  union.write("/etc/conf", "C2")
  expect union.trim() == 2
  expect union.changes().is_empty()
}

test "a trim follows the layers' redirects" {
  var moved = Union([compiler_base()])
  moved.rename("/usr", "/opt")
  var union = restacked(moved)
  union.write("/opt/bin/cc", "CC")
  union.make_directories("/usr/bin")
  union.write("/usr/bin/cc", "CC")
  expect union.trim() == 2
  expect changed_paths(union) == "/usr /usr/bin /usr/bin/cc"
    and text_of(union, "/opt/bin/cc") == "CC"
}

test "a trim follows no links" {
  var union = Union([compiler_base()])
  union.remove("/bin")
  union.make_directory("/bin")
  union.write("/bin/cc", "CC")
  expect union.trim() == 0
  expect records(union) == ["/bin opaque_directory", "/bin/cc file"]
}

test "links and directories leave the list unless they differ" {
  var union = Union([compiler_base()])
  union.write("/var/tmp/t", "T")
  union.remove("/var/tmp/t")
  union.remove("/bin")
  union.make_link("/bin", "usr/bin")
  expect union.trim() == 0
  expect union.changes().is_empty()

  union.remove("/bin")
  union.make_link("/bin", "usr/bin/")
  union.set_attributes("/var/tmp", owner: 7)
  expect union.trim() == 0
  expect changed_paths(union) == "/bin /var /var/tmp"
}

test "any one attribute keeps a record" {
  path = each("/bin", "/etc", "/etc/conf")
  var union = Union([compiler_base()])
  match each(0..4) {
    0 => union.set_attributes(path, mode: 0o700, follow_link: false)
    1 => union.set_attributes(path, owner: 1, follow_link: false)
    2 => union.set_attributes(path, group: 1, follow_link: false)
    else => union.set_attributes(path, modified: Moment.from_ms(1), follow_link: false)
  }

  before = union.changes()
  expect union.trim() == 0
  expect union.changes() == before
}

test "a hole is trimmed as zeros are, however large it is" {
  var union = Union([compiler_base()])
  union.resize("/data/zeros", 0)
  union.resize("/data/zeros", 40_000)
  union.write_at("/data/huge", 1 << 49, [0])
  expect union.trim() == 1
  expect union.changes().is_empty()

  union.write_at("/data/zeros", 39_999, "x")
  expect union.trim() == 0
  expect changed_paths(union) == "/data /data/zeros"
}

test "a layer that's sealed after a trim lacks the dropped records" {
  var union = Union([compiler_base()])
  union.write("/etc/conf", "C")
  union.write("/etc/new", "N")
  expect union.trim() == 1
  layer = union.seal()
  expect layer.stored_bytes() == 1 and text_of(Union([compiler_base(), layer]), "/etc/conf") == "C"

  elsewhere = Union([layer_with([("etc/conf", "other")]), layer])
  expect text_of(elsewhere, "/etc/conf") == "other" and text_of(elsewhere, "/etc/new") == "N"
}

test "what was deleted stays deleted" {
  var union = Union([compiler_base()])
  union.remove("/etc/conf")
  union.remove_all("/usr")
  union.make_directories("/usr/bin")
  before = union.changes()
  expect union.trim() == 0
  expect union.changes() == before
  expect names_in(union, "/etc") == "" and names_in(union, "/usr/bin") == ""
}

test "an equal file in a remade directory stops storing its bytes, and isn't lost" {
  var union = Union([layer_with([("lib/a", "A"), ("lib/b", "B")])])
  union.remove_all("/lib")
  union.make_directory("/lib")
  union.write("/lib/a", "A")
  expect union.trim() == 1
  expect records(union) == ["/lib opaque_directory", "/lib/a file_with_lower_data"]
  expect names_in(union, "/lib") == "a" and text_of(union, "/lib/a") == "A"
}

test "in a renamed directory, a record leaves only if it equals the files at both paths" {
  new_files = [("new/both", "1"), ("new/here", "x"), ("new/there", "3")]
  old_files = [("lib/both", "1"), ("lib/here", "2"), ("lib/there", "x")]
  var union = Union([layer_with(new_files), layer_with(old_files)])
  union.remove_all("/lib")
  union.rename("/new", "/lib")
  for (name, text) in [("both", "1"), ("here", "2"), ("there", "3")] {
    union.write("/lib/{name}", text)
  }

  expect union.trim() == 2
  expect records(union) == [
    `/lib redirect("/new")`,
    "/lib/here file_with_lower_data",
    "/lib/there file",
    "/new whiteout",
  ]
  expect union.list("/lib").map(item => text_of(union, "/lib/{item.name}")) == ["1", "2", "3"]
}

test "what was renamed away and back leaves no record" {
  path = each("/usr", "/usr/bin/cc", "/bin")
  var union = Union([compiler_base()])
  union.rename(path, "/away")
  union.rename("/away", path)
  union.write("/bin/cc", "CC")
  expect union.trim() == 2
  expect union.changes().is_empty()
}

// Removes /usr, and installs it again as it was.
fn reinstalled() -> Union {
  var union = Union([compiler_base()])
  union.remove_all("/usr")
  union.make_directories("/usr/bin")
  union.write("/usr/bin/cc", "CC")
  union.set_attributes("/usr/bin/cc", mode: 0o755)
  union
}

test "a tree that's remade just as it was stores nothing, and keeps its records" {
  var union = reinstalled()
  union.remove("/var/tmp")
  union.make_directory("/var/tmp")
  expect union.trim() == 2
  expect changed_paths(union) == "/usr /usr/bin /usr/bin/cc /var /var/tmp"
  expect union.stored_bytes() == 0 and text_of(union, "/bin/cc") == "CC"
}

test "a remade tree with one difference keeps all its records" {
  var union = reinstalled()
  match each(0..4) {
    0 => union.write("/usr/bin/new", "")
    1 => union.make_directory("/usr/a")
    2 => union.set_attributes("/usr/bin", group: 1)
    else => union.set_attributes("/usr/bin/cc", group: 1)
  }

  before = changed_paths(union)
  expect union.trim() == 2
  expect changed_paths(union) == before and records(union).has("/usr opaque_directory")
}

test "a remade directory stays if a layer has deleted a name in it" {
  var emptied = Union([compiler_base()])
  emptied.remove("/etc/conf")
  var union = restacked(emptied)
  union.remove("/etc")
  union.make_directory("/etc")
  expect union.trim() == 0
  expect records(union) == ["/etc opaque_directory"]
}

test "a directory that's renamed onto an empty one stays, even if it's empty too" {
  var union = Union([compiler_base()])
  union.rename("/etc", "/var/tmp")
  expect union.trim() == 0
  expect names_in(union, "/var/tmp") == "conf"

  union = Union([compiler_base()])
  union.make_directory("/spare")
  union = restacked(union)
  union.rename("/spare", "/var/tmp")
  expect union.trim() == 0
  expect records(union) == ["/spare whiteout", "/var directory", `/var/tmp redirect("/spare")`]
}

test "a directory that's back at its own path stays, if it replaced another there" {
  var union = Union([layer_with([("a/d/file", ""), ("b/d/file", "")])])
  union.rename("/a/d", "/away")
  union.remove("/a")
  union.rename("/b", "/a")
  union.remove_all("/a/d")
  union.rename("/away", "/a/d")
  expect union.trim() == 0
  expect records(union) == [`/a redirect("/b")`, `/a/d redirect("/a/d")`, "/b whiteout"]
}

test "a directory that's renamed away and back inside a renamed one leaves no record" {
  var union = Union([layer_with([("a/d/file", ""), ("b/d/file", "")])])
  union.remove_all("/a")
  union.rename("/b", "/a")
  union.rename("/a/d", "/away")
  union.rename("/away", "/a/d")
  expect union.trim() == 0
  expect records(union) == [`/a redirect("/b")`, "/b whiteout"]
}

test "a directory that was cleared stays cleared on another base" {
  var image = Union()
  for directory in ["/cache", "/spare"] { image.make_directory(directory) }
  var union = Union([image.seal()])
  union.remove("/cache")
  var expected: List<Text> = ["/cache opaque_directory"]
  if each(false, true) {
    union.rename("/spare", "/cache")
    expected = [`/cache redirect("/spare")`, "/spare whiteout"]
  } else {
    union.make_directory("/cache")
  }

  expect union.trim() == 0
  expect records(union) == expected

  image.write("/cache/stale", "")
  expect names_in(Union([image.seal(), union.seal()]), "/cache") == ""
}

test "a reinstalled tree stays listed, and hides what another base has in it" {
  base = layer_with([("pkg/a", "AA"), ("pkg/sub/b", "B")])
  var union = Union([base])
  union.remove_all("/pkg")
  union.make_directories("/pkg/sub")
  union.write("/pkg/a", "AA")
  union.write("/pkg/sub/b", "B")
  for freed in [3, 0] {
    expect union.trim() == freed
    expect union.stored_bytes() == 0
    expect records(union) == [
      "/pkg opaque_directory",
      "/pkg/a file_with_lower_data",
      "/pkg/sub directory",
      "/pkg/sub/b file_with_lower_data",
    ]
  }

  stack = Union([base, layer_with([("pkg/old", ""), ("pkg/sub/old", "")]), union.seal()])
  expect names_in(stack, "/pkg") == "a sub" and names_in(stack, "/pkg/sub") == "b"

  union = Union([base])
  union.rename("/pkg", "/t")
  union.rename("/t", "/pkg")
  expect union.trim() == 0
  expect union.changes().is_empty()
}

test "a directory that was renamed away and back keeps its redirect while it has a change" {
  var union = Union([layer_with([("d/x", "")])])
  union.rename("/d", "/t")
  union.rename("/t", "/d")
  union.write("/d/new", "N")
  expect union.trim() == 0
  expect records(union) == [`/d redirect("/d")`, "/d/new file"]
  expect names_in(union, "/d") == "new x"

  union.remove("/d/new")
  expect union.trim() == 0
  expect union.changes().is_empty()
}
