// Walks down what the layers alone show, one name at a time. A lookup starts from the root, so one
// for each record would take time that grows with the square of a tree's depth.

part of unionfs

// One of the layers' directories that are merged at a path. A list of them starts with the highest,
// and is empty unless the layers show a directory there.
data Part { level: Int, id: Id<Directory> }

// Returns the parts of what the layers below `top` show at a path.
fn Union.parts_at(self, names: [Text], top: Size) -> List<Part> {
  proved require top <= @layers.size
  claim result == parts_of(@layers, top, names)

  var parts = List<Part>(), route = Route(borrow_each(names))
  for level in reverse 0..top {
    invariant parts + parts_of(@layers, level, route.ancestor(0)) == parts_of(@layers, top, names)

    if route.is_closed { break }
    if directory_at(@volume(level), route.names) is some(id) { parts.push(Part { level, id }) }
    _ = route.cross(@volume(level))
  }

  parts
}

fn Union.directory_of(self, part: Part) -> read Directory {
  layer = @layers.get(part.level) else panic("a part is in one of the layers")
  layer.volume.value.directory(part.id)
}

// Returns the parts of what a directory has under a name.
fn Union.parts_inside(self, parts: [Part], name: Str) -> List<Part> {
  claim result == parts_within(@layers, parts, name)

  var inside = List<Part>()
  for at, part in parts {
    invariant inside + parts_within(@layers, parts[at..], name)
      == parts_within(@layers, parts, name)

    entry = @directory_of(part).entries.get(name) else continue
    :directory(id) = entry else break
    child = Part { level: part.level, id }
    inside.push(child)
    match @directory_of(child).beneath {
      :same_name => {}
      :opaque => break
      :redirect(target) => return inside + @parts_at(target, part.level)
    }
  }

  inside
}

// Returns the file or link that a directory shows under a name, as the upper volume would refer to
// it.
inline fn Union.leaf_inside(self, parts: [Part], name: Str) -> Entry? {
  claim if result is some(leaf) {
    identical(node_of(@upper, leaf), node_within(@layers, parts, name))
  }

  claim if result is some(:file(file)) { file.source is :lower(_, _) }

  for at, part in parts {
    invariant identical(node_within(@layers, parts[at..], name), node_within(@layers, parts, name))

    entry = @directory_of(part).entries.get(name) else continue
    return match entry {
      :file(file) => :file(@refer_to(FoundFile { level: part.level, file }))
      :link(link) => :link(link)
      :directory(_) | :whiteout => none
    }
  }

  none
}
