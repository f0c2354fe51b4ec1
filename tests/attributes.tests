import unionfs { Attributes, Layer, Union }
import ./helpers { base, layer_with, names_in, text_of }

test "changing attributes copies no data, and the first write then does" {
  var union = Union([base()])
  union.set_attributes("etc/hosts", mode: 0o600, modified: Moment.from_seconds(5))
  union.set_attributes("etc/hosts", owner: 7, group: 8)
  expected = Attributes { mode: 0o600, owner: 7, group: 8, modified: Moment.from_seconds(5) }
  expect union.status("etc/hosts")?.attributes == expected and union.status("etc/hosts")?.size == 9
  expect text_of(union, "etc/hosts") == "localhost" and union.stored_bytes() == 0

  union.append("etc/hosts", "!")
  expect text_of(union, "etc/hosts") == "localhost!" and union.stored_bytes() == 10
  expect union.status("etc/hosts")?.attributes == expected
  expect Union(union.layers).status("etc/hosts")?.attributes == Attributes { mode: 0o644 }
}

test "many layers of attributes share one copy of the bytes" {
  var layers: List<Layer> = [base()]
  for owner in 1..=3 {
    var union = Union(layers)
    union.set_attributes("etc/hosts", owner: u32(owner))
    layers.push(union.seal())
  }

  expect layers.map(layer => layer.stored_bytes()) == [18, 0, 0, 0]
  expect text_of(Union(layers), "etc/hosts") == "localhost"
}

test "a layer of attributes keeps its file's bytes on another base" {
  var union = Union([base()])
  union.set_attributes("etc/hosts", mode: 0o400)
  expect text_of(Union([layer_with([("etc/hosts", "other")]), union.seal()]), "etc/hosts")
    == "localhost"
}

test "a directory keeps its attributes and its names when it's copied up" {
  var first = Union([base()])
  first.set_attributes("/", owner: 1)
  first.set_attributes("usr", owner: 2)
  first.set_attributes("usr/lib", owner: 3)
  var union = Union(first.layers + [first.seal()])
  union.write("usr/lib/libz", "")
  expect ["/", "usr", "usr/lib"].map(
    path => (union.status(path) else panic("lost")).attributes.owner
  ) == [1, 2, 3]
  expect names_in(union, "usr/lib") == "libc libm libz"
}
