import unionfs { Layer, Union }

// Returns a layer that adds these files, and the directories that they're in, to other layers.
pub fn layer_with(files: [(Str, Str)], over: List<Layer> = []) -> Layer {
  var union = Union(over)
  for (path, text) in files {
    (directory, _) = "/{path}".cut_last('/')
    union.make_directories("{directory}/")
    union.write(path, text)
  }

  union.seal()
}

pub fn base() -> Layer {
  layer_with([("etc/hosts", "localhost"), ("usr/lib/libc", "printf"), ("usr/lib/libm", "sin")])
}

pub fn text_of(union: Union, path: Str) -> Text { union.read(path).utf8_lossy() }

// Returns a directory's names, with a space between each two.
pub fn names_in(union: Union, path: Str) -> Text {
  union.list(path).map(item => item.name).join(" ")
}

// A base system with a merged /usr.
pub fn linked_base() -> Layer {
  var image = Union()
  for directory in ["/usr/bin", "/usr/lib", "/etc"] { image.make_directories(directory) }
  image.write("/usr/bin/dash", "D")
  image.write("/usr/lib/libz.so.1", "Z")
  image.write("/etc/conf", "C")
  image.make_link("/bin", "usr/bin")
  image.make_link("/lib", "/usr/lib")
  image.make_link("/usr/bin/sh", "dash")
  image.make_link("/usr/lib/libz.so", "libz.so.1")
  image.make_link("/usr/bin/z", "../lib/libz.so")
  image.seal()
}

// Returns a new sandbox, on this one's layers and its own changes.
pub fn restacked(take union: Union) -> Union { Union(union.layers + [(copy union).seal()]) }

// Tries a test both with its changes so far in the upper volume, and with them in a layer.
pub fn maybe_seal(edit union: Union) {
  if each(false, true) { union = restacked(union) }
}
