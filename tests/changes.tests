import unionfs { Change, Union }
import ./helpers { base, layer_with }

test "each kind of change leaves its own record" {
  var union = Union([base()])
  union.append("usr/lib/libc", "!")
  union.set_attributes("usr/lib/libm", mode: 0o755)
  union.rename("usr/lib", "lib")
  union.remove_all("etc")
  union.make_directory("etc")
  expected = [
    Change { path: "/etc", record: :opaque_directory },
    Change { path: "/lib", record: :redirect("/usr/lib") },
    Change { path: "/lib/libc", record: :file },
    Change { path: "/lib/libm", record: :file_with_lower_data },
    Change { path: "/usr", record: :directory },
    Change { path: "/usr/lib", record: :whiteout },
  ]

  expect union.changes() == expected and union.seal().changes() == expected
}

test "temporary files leave no record" {
  var union = Union([base()])
  union.make_directories("tmp/a")
  union.write("tmp/a/b", "")
  union.rename("tmp/a", "a")
  union.remove_all("a")
  union.remove("tmp")
  expect union.changes().is_empty()
}

test "a name that's printed can't end its quotes or its line" {
  var union = Union([layer_with([("a\"\n/file", "")])])
  union.rename("a\"\n", "b\"\n")
  expect "{union.changes()[1]}" == `Change { path: "/b\"\n", record: redirect("/a\"\n") }`
  item = union.list("/").first() else panic("nothing is listed")
  expect "{item}" == `Item { name: "b\"\n", status: ` + "{item.status} }"
}
