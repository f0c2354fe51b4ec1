// Reading through links.

import unionfs { Attributes, Error, Status, Union }
import ./helpers { layer_with, linked_base, names_in, restacked, text_of }

test "links are followed from layer to layer, and nothing is copied up" {
  union = Union([linked_base()])
  expect text_of(union, "/bin/sh") == "D" and union.real_path("/bin/sh") == "/usr/bin/dash"
  expect text_of(union, "/bin/z") == "Z" and union.real_path("/bin/z") == "/usr/lib/libz.so.1"
  expect union.status("/bin")?.kind == :directory
  expect union.status("/bin", follow_link: false)
    == Status { kind: :link, size: 7, attributes: Attributes { mode: 0o777 } }
  expect union.read_link("/bin/z") == "../lib/libz.so"
  for path in ["/etc/conf", "/bin/"] {
    expect union.read_link(path) fails Error { path, reason: :not_a_link }
  }

  expect union.list("/bin").map(item => "{item.name} {item.status.kind}")
    == ["dash file", "sh link", "z link"]
  expect union.changes().is_empty()
}

test "a real path starts at the root, and has no dots or spare slashes" {
  var union = Union([linked_base()])
  union.make_link("/top", "usr/..//./..")
  union.make_link("/out", "etc/new")
  expect union.real_path(each("/", ".", "top", "top/top/.")) == "/"
  expect union.real_path("top//./bin/") == "/usr/bin" and union.real_path("etc/conf") == "/etc/conf"
  expect union.real_path("/out") fails Error { path: "/out", reason: :missing }
  expect union.real_path("/bin/sh/") fails Error { path: "/bin/sh/", reason: :not_a_directory }
  expect union.real_path("/bin/..") fails Error { path: "/bin/..", reason: :invalid_path }
}

test "\"..\" leads out of the directory that was really reached, which has to exist" {
  var union = Union([linked_base()])
  union.make_link("/r", "../../bin/../lib/libz.so")
  union.make_link("/q", "none/../etc/conf")
  union.make_link("/f", "bin/sh/../dash")
  union.make_link("/up", "bin/../../etc")
  expect text_of(union, "/r") == "Z" and union.real_path("/up/conf") == "/etc/conf"
  expect union.read("/q") fails Error { path: "/q", reason: :missing }
  expect union.read("/f") fails Error { path: "/f", reason: :not_a_directory }
  expect union.status(each("/q", "/f", "/q/x")) is none
}

test "a path or a target that's spelled as a directory can only name one" {
  var union = Union([linked_base()])
  ending = each("/", "/.", "/./")
  union.make_link("/file", "bin/sh{ending}")
  union.make_link("/directory", "bin{ending}")
  union.make_link("/chain", "file")
  for path in ["/file", "/chain", "/bin/sh{ending}"] {
    expect union.status(path) is none
    expect union.read(path) fails Error { path, reason: :not_a_directory }
  }

  path = "/bin/sh{ending}"
  expect union.read_link(path) fails Error { path, reason: :not_a_directory }
  expect union.status(path, follow_link: false) is none
  expect union.status("/bin{ending}", follow_link: false)?.kind == :directory
  expect text_of(union, "/directory/sh") == "D"
}

test "one path follows 40 links in all" {
  var union = Union([linked_base()])
  union.make_link("/loop", "loop")
  union.make_link("/s", ".")
  union.make_link("/c1", "etc/conf")
  for n in 2..=41 { union.make_link("/c{n}", "c{n - 1}") }

  for path in ["/c40", "{"/s".repeat(40)}/etc/conf", "/s/s/c38"] {
    expect text_of(union, path) == "C"
  }

  for path in ["/loop", "/loop/x", "/c41", "{"/s".repeat(41)}/etc/conf", "/s/s/c39"] {
    refusal = Error { path, reason: :too_many_links }
    expect union.status(path) fails refusal
    expect union.read(path) fails refusal
    expect union.real_path(path) fails refusal
  }

  expect union.read_link("{"/s".repeat(40)}/loop") == "loop"
}

test "a relative target starts where its link now is" {
  var union = Union([linked_base()])
  union.make_directory("/opt")
  union.rename("/usr/bin", "/opt/bin")
  for view in [copy union, restacked(union)] {
    expect view.read("/opt/bin/z") fails Error { path: "/opt/bin/z", reason: :missing }
  }

  union.make_link("/opt/lib", "/lib")
  for view in [copy union, restacked(union)] {
    expect text_of(view, "/opt/bin/sh") == "D" and text_of(view, "/opt/bin/z") == "Z"
    expect view.read("/bin/sh") fails Error { path: "/bin/sh", reason: :missing }
  }
}

test "a directory and a link of one name never merge" {
  own = layer_with([("lib/own", "")])
  above = Union([linked_base(), own])
  expect above.status("/lib", follow_link: false)?.kind == :directory
  expect names_in(above, "/lib") == "own" and above.status("/lib/libz.so.1") is none

  beneath = Union([own, linked_base()])
  expect beneath.read_link("/lib") == "/usr/lib"
    and names_in(beneath, "/lib") == "libz.so libz.so.1"
  expect beneath.status("/lib/own") is none
}

test "a redirect follows no links" {
  old_path = each("/bin", "/s/usr/bin")
  var mover = Union([layer_with([("{old_path}/dash", "")])])
  mover.rename(old_path, "/tools")
  var base = Union([linked_base()])
  base.make_link("/s", ".")

  union = Union(restacked(base).layers + [mover.seal()])
  expect names_in(union, "/tools") == "" and union.status("/tools/dash") is none
  expect union.status(old_path, follow_link: false) is none
}
