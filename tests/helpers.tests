import unionfs { Layer, Union }

// Returns a layer that adds these files, and the directories that they're in, to other layers.
pub fn layer_with(files: [(Str, Str)], over: List<Layer> = []) -> Layer {
  var union = Union(over)
  for (path, text) in files {
    (directory, _) = "/{path}".cut_last('/')
    union.make_directories("{directory}/")
    union.write(path, text)
  }

  union.seal()
}

pub fn base() -> Layer {
  layer_with([("etc/hosts", "localhost"), ("usr/lib/libc", "printf"), ("usr/lib/libm", "sin")])
}

pub fn text_of(union: Union, path: Str) -> Text { union.read(path).utf8_lossy() }

// Returns a directory's names, with a space between each two.
pub fn names_in(union: Union, path: Str) -> Text {
  union.list(path).map(item => item.name).join(" ")
}
