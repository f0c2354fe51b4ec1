// Brings what's about to change into the upper volume. Nothing here fails, so a call that has
// checked its paths first either makes its whole change or none of it.

part of unionfs

// Makes sure that the upper volume has the directory that a location's first `depth` names lead to,
// and all of its ancestors. Only their attributes are copied.
fn Union.copy_up_directory(edit self, location: Location, depth: Size) -> Id<Directory> {
  spec names = location.names()[..depth]

  proved require depth <= location.depth() and @shown(names) is some(:directory(_))
  claim entry_at(@upper, names) is some(:directory(id)) and id == result
  claim @is_copy_up_of(old self) and identical(@upper.contents, old @upper.contents)
  claim @upper.keeps_spare_bytes(old @upper)

  var id = @upper.root, present = 0
  while present < depth and @upper.entry(id, location.name_at(present)) is some(:directory(child)) {
    invariant entry_at(@upper, names[..present]) is some(:directory(reached)) and reached == id

    id = child
    present += 1
  }

  if present == depth { return id }

  trail = @attributes_along(location.first_names(depth))
  for at in present..depth {
    // Each new directory has the attributes that were shown, so no path shows anything new.
    invariant @is_copy_up_of(old self) and identical(@upper.contents, old @upper.contents)
    invariant @upper.keeps_spare_bytes(old @upper)
    invariant entry_at(@upper, names[..at]) is some(:directory(reached)) and reached == id
    invariant at == depth or @upper.entry_in(id, names[at]) is not some(:directory(_))

    spec before = self
    spec parent = id
    id = @upper.add_directory(id, location.name_at(at), trail[at])
    proof entry_keeps_bookmarks(before, @upper, names[..at + 1], parent)
    proof directory_copied_up(old self, before, self, names[..at + 1], parent)
  }

  id
}

fn Union.copy_up_parent(edit self, location: Location) -> Id<Directory> {
  proved require not location.is_root()
    and @shown(ancestor(location.names(), 1)) is some(:directory(_))

  @copy_up_directory(location, location.depth() - 1)
}

// Returns the attributes of each directory that a path names, after the root.
fn Union.attributes_along(self, take names: List<Str>) -> List<Attributes> {
  spec path = old names

  proved require @shown(names) is some(:directory(_))
  claim result.size == path.size
  claim every at in 0..path.size {
    identical(@shown(path[..at + 1]), some(:directory(result[at])))
  } by {
    prove ancestor(path, path.size - 1 - at) == path[..at + 1]
  }

  var route = Route(names)
  route.keeps_trail = true
  _ = route.search(self, @layers.size + 1)
  route.trail
}

// Returns a file as the upper volume would refer to it, with its bytes left where they are.
fn Union.refer_to(self, found: FoundFile) -> File {
  claim result.attributes == found.file.attributes
  claim identical(@upper.bytes_of(result), @volume_at(found.level).bytes_of(found.file))
  claim if found.level < @layers.size {
    result.source is :lower(_, _)
  } else {
    identical(result, found.file)
  }

  if found.level < @layers.size and found.file.source is :own(id) {
    File { attributes: found.file.attributes, source: :lower(@layers[found.level], id) }
  } else {
    found.file
  }
}

// Returns the file's bytes, in the upper volume and resized to `size`. Of a lower file, only the
// bytes before `size` are copied.
fn Union.copy_up_contents(edit self, location: Location, file: File, size: Size) -> Id<Contents> {
  spec path = location.names()

  proved require @stands_for(path, file)
  claim @owns_bytes(path, result) and @edits_file(old self, path)
  claim @bytes_at(path).is_resized((old self).bytes_at(path), size)

  if file.source is :own(id) {
    @upper.resize(id, size)
    proof bytes_changed(old self, self, path, id)
    return id
  }

  @add_file(location, file.attributes, @upper.contents_of(file).resized_copy(size))
}

// Puts a file whose bytes the upper volume holds.
fn Union.add_file(
  edit self,
  location: Location,
  attributes: Attributes,
  take contents: Contents,
) -> Id<Contents> {
  spec path = location.names()

  proved require @shows_file(path) or @is_vacant(path)
  claim @owns_bytes(path, result) and @differs_only_at(old self, path)
  claim identical(@shown(path), some(:file(attributes, contents)))

  id = @upper.store(contents)
  proof bytes_stored(old self, @upper, id)
  @put_leaf(location, :file(File { attributes, source: :own(id) }))
  id
}

// Puts a file or a link at a free name, or in place of another. This frees nothing, so a file whose
// bytes are in the upper volume may only be replaced by one that keeps them.
inline fn Union.put_leaf(edit self, location: Location, take leaf: Entry) {
  spec path = location.names()

  proved require @shows_leaf(path) or @is_vacant(path)
  proved require leaf is :link(_) or (leaf is :file(file) and @may_put(path, file))
  claim identical(entry_at(@upper, path), some(leaf))
  claim identical(@shown(path), node_of(old @upper, leaf))
  claim @differs_only_at(old self, path) and identical(@upper.contents, old @upper.contents)

  proof parent_is_directory(self, path)
  parent = @copy_up_parent(location)
  spec before = self
  proof if leaf is :file(file) { may_be_put(self, path, parent, file) }
  _ = @upper.put(parent, location.name(), leaf)
  proof entry_keeps_bookmarks(before, @upper, path, parent)
  proof leaf_put(before, self, path, parent)
}
