import unionfs { Error, Union }
import ./helpers { base, layer_with, names_in }

test "a listing has each name once, from the highest layer" {
  var union = Union([
    layer_with([("d/a", "1"), ("d/b", "1"), ("d/c", "1")]),
    layer_with([("other", "")]),
    layer_with([("d/b", "22"), ("d/c", "22"), ("d/e/f", "")]),
  ])
  union.write("d/c", "333")
  expect union.list("d").map(item => (item.name, item.status.size))
    == [("a", 1), ("b", 2), ("c", 3), ("e", 0)]
  expect names_in(union, "/") == "d other"
}

test "names are in byte order" {
  union =
    Union([layer_with([("é", ""), ("a.b", ""), ("Z", "")]), layer_with([("a/x", ""), ("ab", "")])])
  expect names_in(union, "/") == "Z a a.b ab é"
}

test "a listing resumes after a name, while its files are copied up" {
  var union = Union([base()]), last = "", seen = List<Text>()
  while union.list("usr/lib", after: last).first() is some(item) {
    last = item.name
    seen.push(last)
    union.append("usr/lib/{last}", "!")
  }

  expect seen == ["libc", "libm"]
  expect union.list("usr/lib", after: "libd").map(item => item.name) == ["libm"]
}

test "only a directory can be listed" {
  union = Union([base()])
  expect union.list("etc/hosts") fails Error { reason: :not_a_directory, .. }
  expect union.list("var") fails Error { reason: :missing, .. }
  expect names_in(Union(), "/") == ""
}

test "a name that comes back is listed, after its directory was mostly emptied and renamed" {
  names = List.filled_by(50, file => "f{file.zero_pad(2)}")
  var image = Union()
  image.make_directory("/d")
  for name in names { image.write("/d/{name}", "") }
  var union = Union([image.seal()])
  for name in names[..40] { union.remove("/d/{name}") }
  union.rename("/d", "/e")
  union.write("/e/f05", "")
  rest = names[40..].join(" ")
  expect names_in(union, "/e") == "f05 {rest}"
  expect union.list("/e", after: "f05").map(item => item.name).join(" ") == rest

  image.write("/d/a", "")
  elsewhere = Union([image.seal(), union.seal()])
  expect names_in(elsewhere, "/e") == "a f05 {rest}"
  expect elsewhere.status("/d") is none
}
