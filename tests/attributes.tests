import unionfs { Attributes, Change, Layer, Mode, Union }
import ./helpers { base, layer_with, names_in, restacked, text_of }

test "changing attributes copies no data, and the first write then does" {
  var union = Union([base()])
  union.set_attributes("etc/hosts", mode: 0o600, modified: Moment.from_seconds(5))
  union.set_attributes("etc/hosts", owner: 7, group: 8)
  expected = Attributes { mode: 0o600, owner: 7, group: 8, modified: Moment.from_seconds(5) }
  expect union.status("etc/hosts")?.attributes == expected and union.status("etc/hosts")?.size == 9
  expect text_of(union, "etc/hosts") == "localhost" and union.stored_bytes() == 0

  union.append("etc/hosts", "!")
  expect text_of(union, "etc/hosts") == "localhost!" and union.stored_bytes() == 10
  expect union.status("etc/hosts")?.attributes == expected
  expect Union(union.layers).status("etc/hosts")?.attributes == Attributes { mode: 0o644 }
}

test "many layers of attributes share one copy of the bytes" {
  var layers: List<Layer> = [base()]
  for owner in 1..=3 {
    var union = Union(layers)
    union.set_attributes("etc/hosts", owner: u32(owner))
    layers.push(union.seal())
  }

  expect layers.map(layer => layer.stored_bytes()) == [18, 0, 0, 0]
  expect text_of(Union(layers), "etc/hosts") == "localhost"
}

test "a layer of attributes keeps its file's bytes on another base" {
  var union = Union([base()])
  union.set_attributes("etc/hosts", mode: 0o400)
  expect text_of(Union([layer_with([("etc/hosts", "other")]), union.seal()]), "etc/hosts")
    == "localhost"
}

test "a directory keeps its attributes and its names when it's copied up" {
  var first = Union([base()])
  first.set_attributes("/", owner: 1)
  first.set_attributes("usr", owner: 2)
  first.set_attributes("usr/lib", owner: 3)
  var union = restacked(first)
  union.write("usr/lib/libz", "")
  expect ["/", "usr", "usr/lib"].map(
    path => (union.status(path) else panic("lost")).attributes.owner
  ) == [1, 2, 3]
  expect names_in(union, "usr/lib") == "libc libm libz"
}

fn root_of(union: Union) -> Attributes { (union.status("/") else panic("lost")).attributes }

fn layer_with_root(mode: Mode, owner: u32? = none) -> Layer {
  var image = Union()
  image.set_attributes("/", mode, owner)
  image.seal()
}

const root_change = Change { path: "/", record: :directory }

test "the root has the attributes of the highest layer that set them" {
  private = layer_with_root(0o700, owner: 5)
  untouched = Union().seal()
  wrote = layer_with([("f", "")])
  opened = layer_with_root(0o711)
  expect root_of(Union([private, untouched, wrote])) == Attributes { mode: 0o700, owner: 5 }
  expect root_of(Union([private, untouched, opened, wrote])) == Attributes { mode: 0o711 }
  expect root_of(Union([untouched])) == Attributes { mode: 0o755 }
  expect opened.changes() == [root_change] and untouched.changes().is_empty()
}

test "the root is listed first once it's set, until a trim finds it the same" {
  var union = Union([layer_with_root(0o700, owner: 5)])
  union.set_attributes("/", mode: 0o750)
  union.write("/f", "")
  file_change = Change { path: "/f", record: :file }
  expect union.changes() == [root_change, file_change]
  expect union.trim() == 0
  expect union.changes() == [root_change, file_change]

  other_base = layer_with_root(0o555)
  expect root_of(Union([other_base, union.seal()])) == Attributes { mode: 0o750, owner: 5 }

  union.set_attributes("/", mode: 0o700)
  expect union.trim() == 0
  expect union.changes() == [file_change]
  expect root_of(union) == Attributes { mode: 0o700, owner: 5 }
  expect root_of(Union([other_base, union.seal()])) == Attributes { mode: 0o555 }
}

test "the root is recorded through a link, even if no attribute is given" {
  private = layer_with_root(0o700, owner: 5)
  link_change = Change { path: "/top", record: :link("/") }
  var union = Union([private])
  union.make_link("/top", "/")
  union.set_attributes("/top")
  expect union.changes() == [root_change, link_change]
  expect root_of(Union([union.seal()])) == Attributes { mode: 0o700, owner: 5 }

  union = Union([private])
  union.make_link("/top", "/")
  union.set_attributes("/top", mode: 0o700, follow_link: false)
  expect union.changes() == [link_change]
  expect union.status("/top", follow_link: false)?.attributes.mode == 0o700
}
