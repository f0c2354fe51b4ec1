// Brings what's about to change into the upper volume. Nothing here fails, so a call that has
// checked its paths first either makes its whole change or none of it.

part of unionfs

// Makes sure that the upper volume has a directory that the union shows, and all of its ancestors.
// Only their attributes are copied.
fn Union.copy_up_directory(edit self, names: [Str]) -> Id<Directory> {
  var id = @upper.root, present = 0
  while present < names.size and @upper.entry(id, names[present]) is some(:directory(child)) {
    id = child
    present += 1
  }

  if present == names.size { return id }

  var route = Route(names)
  route.keeps_trail = true
  _ = route.search(self, @layers.size + 1)
  for at in present..names.size { id = @upper.add_directory(id, names[at], route.trail[at]) }
  id
}

// Returns a file as the upper volume would refer to it, with its bytes left where they are.
fn Union.refer_to(self, found: FoundFile) -> File {
  if found.level < @layers.size and found.file.source is :own(id) {
    File { attributes: found.file.attributes, source: :lower(@layers[found.level], id) }
  } else {
    found.file
  }
}

// Returns the file's bytes, in the upper volume and resized to `size`. Of a lower file, only the
// bytes before `size` are copied.
fn Union.copy_up_contents(edit self, location: Location, file: File, size: Size) -> Id<Contents> {
  if file.source is :own(id) {
    @upper.resize(id, size)
    return id
  }

  @add_file(location, file.attributes, @upper.contents_of(file).resized_copy(size))
}

fn Union.add_file(
  edit self,
  location: Location,
  attributes: Attributes,
  take contents: Contents,
) -> Id<Contents> {
  parent = @copy_up_directory(location.parent())
  @upper.add_file(parent, location.name(), attributes, contents)
}
