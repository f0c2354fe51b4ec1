// Why walking down the layers' parts finds what the layers show.

part of unionfs

// The directories that the lowest `count` layers merge at a path.
spec fn parts_of(layers: [Layer], count: Int, path: [Str]?) -> [Part] {
  decreases count

  if count <= 0 or count > layers.size or count > Size.max_items() { return [] }
  names = path else return []
  top = layers[count - 1].volume.value
  rest = parts_of(layers, count - 1, path_beneath(top, names))
  some(:directory(id)) = entry_at(top, names) else return rest
  [Part { level: count - 1, id }] + rest
}

spec fn parts_within(layers: [Layer], parts: [Part], name: Str) -> [Part] {
  decreases parts.size

  part = parts.first() else return []
  layer = layers.get(part.level) else return []
  rest = parts_within(layers, parts[1..], name)
  entry = layer.volume.value.entry_in(part.id, name) else return rest
  :directory(id) = entry else return []
  lower: [Part] = match layer.volume.value.beneath_of(id) {
    :same_name => rest
    :opaque => []
    :redirect(target) => parts_of(layers, part.level, target)
  }

  [Part { level: part.level, id }] + lower
}

// What the highest part that has a name says of it.
spec fn node_within(layers: [Layer], parts: [Part], name: Str) -> Node? {
  decreases parts.size

  part = try parts.first()
  holder = (try layers.get(part.level)).volume.value
  entry = holder.entry_in(part.id, name) else return node_within(layers, parts[1..], name)
  node_of(holder, entry)
}

// A directory's parts say what's under each of its names.
proof fn steps_inside(layers: [Layer], count: Int, path: [Str]?, name: Str) {
  spec parts = parts_of(layers, count, path)

  require count <= Size.max_items()
  decreases count

  claim parts_within(layers, parts, name) == parts_of(layers, count, joined(path, [name]))
  claim identical(node_within(layers, parts, name), shown_by(layers, count, joined(path, [name])))

  if 0 < count <= layers.size and path is some(names) {
    spec top = layers[count - 1].volume.value
    steps_inside(layers, count - 1, path_beneath(top, names), name)
  }
}

// The highest part is the directory that's shown.
proof fn first_part_is_shown(layers: [Layer], count: Int, path: [Str]?) {
  decreases count
  claim if parts_of(layers, count, path).first() is some(part) {
    layers.get(part.level) is some(layer)
      and identical(
        shown_by(layers, count, path),
        some(:directory(layer.volume.value.attributes_of(part.id))),
      )
  }

  if 0 < count <= layers.size and path is some(names) {
    first_part_is_shown(layers, count - 1, path_beneath(layers[count - 1].volume.value, names))
  }
}

// Two paths that have the same parts show the same inside.
proof fn same_parts_show_the_same(layers: [Layer], a: [Str]?, b: [Str]?, rest: [Str]) {
  spec count = layers.size

  require count <= Size.max_items(), parts_of(layers, count, a) == parts_of(layers, count, b)
  decreases rest.size

  claim parts_of(layers, count, joined(a, rest)) == parts_of(layers, count, joined(b, rest))
  claim rest.is_empty()
    or identical(shown_by(layers, count, joined(a, rest)), shown_by(layers, count, joined(b, rest)))

  if not rest.is_empty() {
    same_parts_show_the_same(layers, a, b, ancestor(rest, 1))
    steps_inside(layers, count, joined(a, ancestor(rest, 1)), rest[rest.size - 1])
    steps_inside(layers, count, joined(b, ancestor(rest, 1)), rest[rest.size - 1])
  }
}
