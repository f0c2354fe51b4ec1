// Makes a layer with these paths. One that ends in a slash is a directory, and any other is a file
// of the given size. A directory's mode is that size too, to tell which layer it's from.
fn layer_of(paths: [Str], size: Mode) -> Layer {
  var made = Volume(volume.new_directory_attributes)
  made.set_attributes(made.root, Attributes { mode: size })
  for path in paths {
    var parent = made.root
    names = path.split('/').list()
    for name in names[..names.size - 1] {
      parent = match made.entry(parent, name) {
        some(:directory(id)) => id
        else => made.add_directory(parent, name, Attributes { mode: size })
      }
    }

    if path.ends_with("/") { continue }
    id = made.store(Contents().resized_copy(size))
    file = File { attributes: Attributes { mode: 0 }, source: :own(id) }
    _ = made.put(parent, names[names.size - 1], :file(file))
  }

  made.seal()
}

test "the highest layer that has a name hides the others" {
  union = Union([layer_of(["etc/a", "etc/b"], 1), layer_of(["etc/b"], 2), layer_of(["usr/"], 3)])
  expect union.status("etc/a")?.size == 1 and union.status("etc/b")?.size == 2
  expect union.status("etc")?.attributes.mode == 2 and union.status("/")?.attributes.mode == 3
  expect union.status("etc/c") is none
}

test "a file between two directories keeps them from merging" {
  union = Union([layer_of(["a/low"], 1), layer_of(["a"], 2), layer_of(["a/high"], 3)])
  expect union.status("a/high")?.size == 3
  expect union.find(["a", "low"]) is :missing(1) and union.find(["a", "low", "x"]) is :missing(2)
  expect union.find(["a", "high", "x"]) is :under_file
}

test "removing a tree frees all that was in it" {
  var union = Union()
  union.make_directories("a/b/c")
  union.write("a/b/file", "bytes")
  union.remove_all("a")
  expect union.upper.directories.size() == 1 and union.upper.contents.size() == 0
  expect union.upper.entry(union.upper.root, "a") is none
}

test "a rename frees what it replaces" {
  var union = Union([layer_of(["full/lower"], 1)])
  union.remove("full/lower")
  union.make_directory("new")
  union.write("new/a", "kept")
  union.write("new/b", "replaced")
  union.rename("new/a", "new/b")
  union.rename("new", "full")
  expect union.upper.directories.size() == 2 and union.upper.contents.size() == 1
}

// Their claims only cover calls that return.
test "the calls in rules.stet return" {
  var union = Union([layer_of(["d/a", "d/b"], 1), layer_of(["d/b", "d/c"], 2)])
  union.remove("d/c")
  expect whole_listing(restacked(union), "d", "").map(item => (item.name, item.status.size))
    == [("a", 1), ("b", 2)]
  expect read_by_default(union, "d/b").size == 2
  expect is_removed_just_when_empty(union, "d")
  expect remade_directory_is_empty(union, "d")
  expect with_and_without(Union().seal(), union.layers, []).0.status("d/c") is not none

  union.make_link("link", "d")
  expect link_is_removed_alone(union, "link", each(true, false)).status("d/a") is not none
  expect link_is_renamed_alone(union, "link", "other").status("other/a") is not none
  expect rename_loses_nothing(union, "link/a", "a").status("a") is not none
}
