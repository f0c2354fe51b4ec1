import unionfs { Error, Union }
import ./helpers { base, layer_with, maybe_seal, names_in, text_of }

test "a renamed lower directory keeps all that's in it, and copies none of it" {
  var union = Union([base()])
  union.rename("usr", "opt")
  maybe_seal(edit union)
  expect names_in(union, "/") == "etc opt" and text_of(union, "opt/lib/libc") == "printf"

  union.rename("opt/lib", "etc/lib")
  maybe_seal(edit union)
  expect names_in(union, "opt") == "" and names_in(union, "etc/lib") == "libc libm"
  expect union.stored_bytes() == 0 and union.layers[1..].all(layer => layer.stored_bytes() == 0)
}

test "a renamed lower file keeps its bytes where they are" {
  var union = Union([base()])
  union.rename("usr/lib/libc", "etc/hosts")
  expect text_of(union, "etc/hosts") == "printf" and names_in(union, "usr/lib") == "libm"
  expect union.stored_bytes() == 0
}

test "two lower directories can trade places" {
  var union = Union([base()])
  for (old_path, new_path) in [("usr", "tmp"), ("etc", "usr"), ("tmp", "etc")] {
    union.rename(old_path, new_path)
    maybe_seal(edit union)
  }

  expect names_in(union, "/") == "etc usr"
  expect names_in(union, "usr") == "hosts" and names_in(union, "etc") == "lib"
}

test "a directory can be moved into a new one that took its old parent's name" {
  var union = Union([base()])
  union.rename("usr/lib", "lib")
  union.remove("usr")
  maybe_seal(edit union)
  union.make_directory("usr")
  union.rename("lib", "usr/lib64")
  maybe_seal(edit union)
  expect names_in(union, "usr") == "lib64" and names_in(union, "usr/lib64") == "libc libm"
}

test "a new directory that replaces a deleted or emptied one shows nothing of it" {
  var union = Union([base()])
  union.remove_all(each("etc", "etc/hosts"))
  maybe_seal(edit union)
  union.make_directory("new")
  union.write("new/motd", "")
  union.rename("new", "etc")
  expect names_in(union, "etc") == "motd" and names_in(union, "/") == "etc usr"
}

test "a redirect that leads nowhere on another base shows only its own names" {
  var union = Union([base()])
  union.rename("usr/lib", "lib")
  union.write("lib/libz", "")
  other = layer_with([(each("usr", "usr/lib", "var"), "")])
  expect names_in(Union([other, union.seal()]), "lib") == "libz"
}

test "a rename that would lose something is refused" {
  var union = Union([base()])
  expect union.rename("usr", "usr/lib/usr") fails Error { reason: :into_itself, .. }
  expect union.rename("usr/lib", "usr") fails Error { path: "usr", reason: :not_empty }
  expect union.rename("usr", "etc/hosts") fails Error { reason: :not_a_directory, .. }
  expect union.rename("etc/hosts", "usr") fails Error { reason: :is_a_directory, .. }
  expect union.rename("var", "var") fails Error { reason: :missing, .. }
  expect union.rename("usr", "/") fails Error { reason: :is_root, .. }
  expect union.rename("usr", "/usr/") succeeds
  expect names_in(union, "usr/lib") == "libc libm"
}
