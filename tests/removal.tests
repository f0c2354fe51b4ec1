import unionfs { Error, Union }
import ./helpers { base, layer_with, maybe_seal, names_in, text_of }

test "a deleted file stays deleted, even if it was copied up or made again" {
  var union = Union([base()])
  match each("untouched", "copied up", "made again") {
    "copied up" => union.append("usr/lib/libc", "!")
    "made again" => {
      union.remove("usr/lib/libc")
      union.append("usr/lib/libc", "new")
      expect text_of(union, "usr/lib/libc") == "new"
    }
    else => {}
  }

  union.remove("usr/lib/libc")
  expect union.status("usr/lib/libc") is none and names_in(union, "usr/lib") == "libm"
  expect union.stored_bytes() == 0 and names_in(Union(union.layers), "usr/lib") == "libc libm"
}

test "a directory that's deleted and made again starts empty" {
  var union = Union([base(), layer_with([("usr/lib/libz", "")])])
  union.remove_all("usr")
  maybe_seal(edit union)
  if each(false, true) {
    union.write("usr", "a file in between")
    union.remove("usr")
  }

  union.make_directories("usr/lib")
  maybe_seal(edit union)
  expect names_in(union, "usr") == "lib" and names_in(union, "usr/lib") == ""
  expect union.status("usr/lib/libc") is none and union.status("usr/lib/libz") is none
}

test "a directory is empty once all that the layers show in it is deleted" {
  var union = Union([base()])
  union.remove("usr/lib/libc")
  expect union.remove("usr/lib") fails Error { reason: :not_empty, .. }
  union.remove("usr/lib/libm")
  union.remove("usr/lib")
  expect names_in(union, "usr") == ""
}

test "a name that's written again keeps its directory from being removed" {
  var union = Union([layer_with([("d/a", ""), ("d/b", ""), ("d/c", "")])])
  not_empty = Error { path: "d", reason: :not_empty }
  union.remove("d/a")
  union.remove("d/b")
  expect union.remove("d") fails not_empty

  union.write("d/a", "")
  union.remove("d/c")
  expect union.remove("d") fails not_empty
  expect names_in(union, "d") == "a"

  union.remove("d/a")
  expect union.remove("d") succeeds
}

test "a directory that was emptied on one base needn't be empty on another" {
  own_base = layer_with([("d/b", ""), ("d/c", "")])
  var union = Union([own_base])
  union.remove("d/b")
  union.remove("d/c")
  emptied = union.seal()

  union = Union([own_base, emptied])
  expect union.remove("d") succeeds

  union = Union([layer_with([("d/a", ""), ("d/b", ""), ("d/c", "")]), emptied])
  expect names_in(union, "d") == "a"
  expect union.remove("d") fails Error { path: "d", reason: :not_empty }
}

test "the root and what's missing can't be removed" {
  var union = Union([base()])
  expect union.remove_all("/") fails Error { reason: :is_root, .. }
  expect union.remove_all("var") fails Error { reason: :missing, .. }
  expect union.remove("etc/hosts/x") fails Error { reason: :not_a_directory, .. }
}
