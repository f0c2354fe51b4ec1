// A directory, /d, with many files whose names are in the order of their numbers.

import unionfs { Layer, Union }

pub const file_count = 100_000

pub fn name_of(file: Int) -> Text { "f{file.zero_pad(6)}" }
pub fn path_of(file: Int) -> Text { "/d/{name_of(file)}" }

// Deals the files out over this many layers. Each file holds `text`.
pub fn dealt(layer_count: Size, text: Str) -> List<Layer> {
  var layers = List<Layer>()
  for level in 0..layer_count {
    var image = Union()
    image.make_directory("/d")
    for file in level..file_count by layer_count { image.write(path_of(file), text) }
    layers.push(image.seal())
  }

  layers
}

pub fn first_name(union: Union) -> Text? { copy (try union.list("/d").first()).name }
