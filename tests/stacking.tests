// The limits of stacking a layer on another base, and the ways around them that README.md gives.

import unionfs { Layer, Union }
import ./helpers { layer_with, names_in, text_of }

fn ssl_base() -> Layer { layer_with([("usr/lib/ssl", "old")]) }

// Renames /usr/lib to /lib, and writes a file there.
fn merged_lib(name: Str) -> Layer {
  var union = Union([ssl_base()])
  union.rename("/usr/lib", "/lib")
  union.write("/lib/{name}", "")
  union.seal()
}

test "two layers that make the same rename hide what the directory had" {
  stack = Union([ssl_base(), merged_lib("one"), merged_lib("two")])
  expect names_in(stack, "/lib") == "two" and names_in(stack, "/usr") == ""
  expect names_in(Union([ssl_base(), merged_lib("one"), merged_lib("one")]), "/lib") == "one"
}

test "a layer that's made on the first one's rename hides nothing" {
  first: List<Layer> = [ssl_base(), merged_lib("one")]
  second = layer_with([("lib/two", "")], over: first)
  expect names_in(Union(first + [second]), "/lib") == "one ssl two"
}

test "a layer undoes a patch to what it recorded, unless it's made again or goes beneath" {
  var patching = Union([ssl_base()])
  patching.write("/usr/lib/ssl", "new")
  patching.set_attributes("/usr/lib", mode: 0o700)
  patch = patching.seal()

  var stale = Union([ssl_base()]), fresh = Union([ssl_base(), patch])
  stale.set_attributes("/usr/lib/ssl", mode: 0o400)
  fresh.set_attributes("/usr/lib/ssl", mode: 0o400)

  undone = Union([ssl_base(), patch, stale.seal()])
  expect text_of(undone, "/usr/lib/ssl") == "old"
  expect undone.status("/usr/lib")?.attributes.mode == 0o755

  for kept in [fresh, Union([ssl_base(), stale.seal(), patch])] {
    expect text_of(kept, "/usr/lib/ssl") == "new"
    expect kept.status("/usr/lib")?.attributes.mode == 0o700
  }
}

test "what a deletion hides on another base depends on the record that it left" {
  first = layer_with([("cache/old", "")])
  second = layer_with([("cache/old", ""), ("cache/keep", "")])

  var whole = Union([first])
  whole.remove_all("/cache")
  expect Union([second, whole.seal()]).status("/cache") is none

  var one_file = Union([first])
  one_file.remove("/cache/old")
  expect names_in(Union([second, one_file.seal()]), "/cache") == "keep"

  var over_nothing = Union()
  over_nothing.make_directory("/cache")
  over_nothing.remove("/cache")
  over_nothing.make_directory("/cache")
  expect names_in(Union([second, over_nothing.seal()]), "/cache") == "keep old"
}
