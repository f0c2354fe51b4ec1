// Links themselves, in calls that don't follow them.

import unionfs { Attributes, Change, Error, Status, Union }
import ./helpers { layer_with, linked_base, maybe_seal, names_in, restacked, text_of }

test "a link keeps its target exactly, and stores no bytes" {
  var union = Union()
  target = each("none", "/", "..", "a//./b/../", "é\"\n")
  union.make_link("link", target)
  expect union.changes() == [Change { path: "/link", record: :link(target) }]
  expect union.stored_bytes() == 0

  status = Status { kind: :link, size: target.size, attributes: Attributes { mode: 0o777 } }
  for view in [copy union, restacked(union)] {
    expect view.read_link("link") == target
    expect view.list("/").map(item => item.status) == [status]
  }
}

test "a link's record is printed with its target in quotes" {
  var union = Union()
  union.make_link("link", "a\"\n")
  expect "{union.changes()[0]}" == `Change { path: "/link", record: link("a\"\n") }`
}

test "a link is made only where a file could be created" {
  var union = Union([linked_base()])
  union.make_link("/dangling", "none")
  changes = union.changes()

  expect union.make_link("/bin", each("", "a\0b")) fails Error {
    path: "/bin",
    reason: :invalid_path,
  }

  for path in [
    "/", "/etc", "/etc/conf", "/etc/conf/", "/bin", "/bin/", "/dangling", "/dangling/.",
  ] {
    expect union.make_link(path, "x") fails Error { path, reason: :exists }
  }

  expect union.make_link("/etc/../x", "x") fails Error { path: "/etc/../x", reason: :invalid_path }
  expect union.make_link("/none/x", "x") fails Error { path: "/none/x", reason: :missing }
  for path in ["/new/", "/new/.", "/etc/conf/x"] {
    expect union.make_link(path, "x") fails Error { path, reason: :not_a_directory }
  }

  expect union.changes() == changes
}

test "only a link has a target" {
  union = Union([linked_base()])
  path = each("/", "/etc", "/etc/conf")
  expect union.read_link(path) fails Error { path, reason: :not_a_link }
  expect union.read_link("/none") fails Error { path: "/none", reason: :missing }
  expect union.read_link("/etc/conf/") fails Error { path: "/etc/conf/", reason: :not_a_directory }
}

test "a link is removed, renamed and replaced as a file is" {
  var union = Union([linked_base()])
  expect union.rename("/bin", "/etc") fails Error { path: "/etc", reason: :is_a_directory }
  for path in ["/lib/", "/new/"] {
    expect union.rename("/bin", path) fails Error { path, reason: :not_a_directory }
  }

  expect union.rename("/bin/", "/x") fails Error { path: "/bin/", reason: :not_a_directory }
  expect union.remove("/bin/") fails Error { path: "/bin/", reason: :not_a_directory }

  union.rename("/bin", "/lib")
  union.rename("/usr/bin/z", "/etc/conf")
  union.remove("/usr/bin/sh")
  for view in [copy union, restacked(union)] {
    expect names_in(view, "/") == "etc lib usr" and names_in(view, "/usr/bin") == "dash"
    expect view.read_link("/lib") == "usr/bin" and view.read_link("/etc/conf") == "../lib/libz.so"
    expect names_in(view, "/usr/lib") == "libz.so libz.so.1"
    expect text_of(view, "/usr/bin/dash") == "D"
  }
}

test "a directory that holds only a link isn't empty" {
  var union = Union()
  union.make_directory("d")
  union.make_link("d/link", "none")
  maybe_seal(edit union)
  expect union.remove("d") fails Error { path: "d", reason: :not_empty }
  union.remove("d/link")
  union.remove("d")
}

test "a link between two directories keeps them from merging" {
  var union = Union([layer_with([("lib/low", "")]), linked_base(), layer_with([("lib/high", "")])])
  expect names_in(union, "/lib") == "high" and union.status("/lib/low") is none
  union.remove_all("/lib")
  expect names_in(union, "/") == "bin etc usr"
}
