// What each edit of the upper volume does to what a union shows.

part of unionfs

// Whether two volumes have the same thing at a path, with the same path beneath it.
spec fn agree_at(holder: Volume, before: Volume, path: [Str]) -> Bool {
  identical(entry_at(holder, path), entry_at(before, path))
    and identical(node_at(holder, path), node_at(before, path))
    and path_beneath(holder, path) == path_beneath(before, path)
}

// Whether this is `before`, with some of the directories that it showed now in the upper volume.
spec fn Union.is_copy_up_of(self, before: Union) -> Bool {
  identical(@layers, before.layers) and every other: AnyPath { @is_copy_up_at(before, other.names) }
}

spec fn Union.is_copy_up_at(self, before: Union, path: [Str]) -> Bool {
  identical(@shown(path), before.shown(path))
    and path_beneath(@upper, path) == path_beneath(before.upper, path)
    and (identical(entry_at(@upper, path), entry_at(before.upper, path))
      or (entry_at(before.upper, path) is none and entry_at(@upper, path) is some(:directory(_))))
}

// Whether this is `before`, with one entry of the upper volume put or removed.
spec fn Union.changes_entry(self, before: Union, path: [Str], parent: Id<Directory>) -> Bool {
  identical(@layers, before.layers) and differs_in_entry(@upper, before.upper, path, parent)
}

spec fn differs_in_entry(
  holder: Volume,
  before: Volume,
  path: [Str],
  parent: Id<Directory>,
) -> Bool {
  not path.is_empty()
    and identical(entry_at(before, ancestor(path, 1)), some(:directory(parent)))
    and holder.keeps_all_but(before, parent, path[path.size - 1])
}

// Whether a file's bytes are in a layer, or else are those that the upper volume has at this path.
spec fn Union.may_refer_to(self, path: [Str], file: File) -> Bool {
  file.source is :lower(_, _) or shares_storage(:file(file), entry_at(@upper, path))
}

spec fn Union.may_put(self, path: [Str], file: File) -> Bool {
  @may_refer_to(path, file) or (file.source is :own(id) and @upper.is_spare(id))
}

// Whether `file` is the one that's shown at a path, as the upper volume would refer to it.
spec fn Union.stands_for(self, path: [Str], file: File) -> Bool {
  @may_refer_to(path, file)
    and identical(@shown(path), some(:file(file.attributes, @upper.bytes_of(file))))
}

// Whether the upper volume holds the bytes of the file at a path, under this id.
spec fn Union.owns_bytes(self, path: [Str], id: Id<Contents>) -> Bool {
  entry_at(@upper, path) is some(:file(File { source: :own(own), .. })) and own == id
}

// A change to one entry doesn't reach any path that doesn't pass through it.
proof fn agrees_outside(
  before: Volume,
  after: Volume,
  path: [Str],
  parent: Id<Directory>,
  other: [Str],
) {
  require differs_in_entry(after, before, path, parent)
  decreases other.size
  claim path.is_prefix_of(other) or agree_at(after, before, other)

  is_stored_at(before, other)
  if not other.is_empty() and not path.is_prefix_of(other) {
    agrees_outside(before, after, path, parent, ancestor(other, 1))
    has_one_path(before, ancestor(path, 1), ancestor(other, 1))
  }
}

// The path of an entry that has changed leads to the new one.
proof fn entry_changed(before: Volume, after: Volume, path: [Str], parent: Id<Directory>) {
  require differs_in_entry(after, before, path, parent)
  claim identical(entry_at(before, path), before.entry_in(parent, path[path.size - 1]))
  claim identical(entry_at(after, path), after.entry_in(parent, path[path.size - 1]))
  claim inherited_path(after, path) == inherited_path(before, path)

  agrees_outside(before, after, path, parent, ancestor(path, 1))
}

// All that's inside a path is left to the layers, if the volume has no names there.
proof fn has_nothing_inside(holder: Volume, path: [Str], other: [Str]) {
  require is_inside(other, path)
  require entry_at(holder, other[..path.size + 1]) is none
  claim entry_at(holder, other) is none
  claim path_beneath(holder, other) == joined(path_beneath(holder, path), other[path.size..])
}

// Whether this is `before`, with a new directory that has no entries.
spec fn Union.adds_directory(self, before: Union, path: [Str], parent: Id<Directory>) -> Bool {
  @changes_entry(before, path, parent)
    and @upper.entry_in(parent, path[path.size - 1]) is some(:directory(id))
    and before.upper.directories.get(id) is none
    and @upper.beneath_of(id)
      == if before.upper.entry_in(parent, path[path.size - 1]) is some(:whiteout) {
        :opaque
      } else {
        :same_name
      }
}

proof fn new_directory_is_bare(
  before: Union,
  after: Union,
  path: [Str],
  parent: Id<Directory>,
  name: Str,
) {
  require after.adds_directory(before, path, parent)
  claim entry_at(after.upper, path + [name]) is none

  entry_changed(before.upper, after.upper, path, parent)
  is_stored_at(before.upper, ancestor(path, 1))
}

proof fn directory_copied_up(
  start: Union,
  before: Union,
  after: Union,
  path: [Str],
  parent: Id<Directory>,
) {
  require before.is_copy_up_of(start), after.adds_directory(before, path, parent)
  require before.upper.entry_in(parent, path[path.size - 1]) is not some(:directory(_))
  require identical(
    start.shown(path),
    node_of(after.upper, after.upper.entry_in(parent, path[path.size - 1])),
  )
  claim after.is_copy_up_of(start)
  claim identical(entry_at(after.upper, path), after.upper.entry_in(parent, path[path.size - 1]))

  entry_changed(before.upper, after.upper, path, parent)
  prove every other: AnyPath { after.is_copy_up_at(before, other.names) } by {
    agrees_outside(before.upper, after.upper, path, parent, other.names)
    if is_inside(other.names, path) {
      new_directory_is_bare(before, after, path, parent, other.names[path.size])
      has_nothing_inside(after.upper, path, other.names)
      has_nothing_inside(before.upper, path, other.names)
    }
  }
}

proof fn may_be_put(union: Union, path: [Str], parent: Id<Directory>, file: File) {
  require not path.is_empty(), union.may_put(path, file)
  require identical(entry_at(union.upper, ancestor(path, 1)), some(:directory(parent)))
  claim union.upper.can_put(parent, path[path.size - 1], :file(file))
}

proof fn leaf_put(before: Union, after: Union, path: [Str], parent: Id<Directory>) {
  require after.changes_entry(before, path, parent)
  require after.upper.entry_in(parent, path[path.size - 1]) is some(:file(_) | :link(_))
  require before.shown(path) is not some(:directory(_))
  claim identical(entry_at(after.upper, path), after.upper.entry_in(parent, path[path.size - 1]))
  claim after.differs_only_at(before, path)

  entry_changed(before.upper, after.upper, path, parent)
  prove every other: AnyPath {
    other.names == path or identical(after.shown(other.names), before.shown(other.names))
  } by {
    agrees_outside(before.upper, after.upper, path, parent, other.names)
    nothing_is_inside(before, path, other.names)
    nothing_is_inside(after, path, other.names)
  }
}

proof fn has_same_entries(before: Volume, after: Volume, path: [Str]) {
  require after.has_same_records(before)
  decreases path.size
  claim identical(entry_at(after, path), entry_at(before, path))
  claim path_beneath(after, path) == path_beneath(before, path)

  if not path.is_empty() { has_same_entries(before, after, ancestor(path, 1)) }
}

proof fn attributes_set(before: Union, after: Union, path: [Str], id: Id<Directory>) {
  require identical(after.layers, before.layers), after.upper.has_same_records(before.upper)
  require identical(after.upper.contents, before.upper.contents)
  require identical(entry_at(before.upper, path), some(:directory(id)))
  require every other: Id<Directory> {
    other == id or after.upper.attributes_of(other) == before.upper.attributes_of(other)
  }

  claim identical(after.shown(path), some(:directory(after.upper.attributes_of(id))))
  claim after.differs_only_at(before, path)

  has_same_entries(before.upper, after.upper, path)
  prove every other: AnyPath {
    other.names == path or identical(after.shown(other.names), before.shown(other.names))
  } by {
    has_same_entries(before.upper, after.upper, other.names)
    has_one_path(before.upper, path, other.names)
  }
}

// Bytes that no file refers to show nowhere.
proof fn bytes_stored(before: Union, after: Volume, id: Id<Contents>) {
  require after.keeps_all_but_bytes(before.upper, id), before.upper.contents.get(id) is none
  claim has_true_bookmarks(before.layers, after)
  claim every other: AnyPath { agree_at(after, before.upper, other.names) } by {
    is_stored_at(before.upper, other.names)
  }
}

proof fn bytes_changed(before: Union, after: Union, path: [Str], id: Id<Contents>) {
  require identical(after.layers, before.layers), after.upper.keeps_all_but_bytes(before.upper, id)
  require before.owns_bytes(path, id)
  claim after.owns_bytes(path, id) and after.edits_file(before, path)
  claim identical(before.bytes_at(path), before.upper.contents.get(id) else Contents())
  claim identical(after.bytes_at(path), after.upper.contents.get(id) else Contents())

  prove every other: AnyPath {
    other.names == path or identical(after.shown(other.names), before.shown(other.names))
  } by {
    has_one_path(before.upper, path, other.names)
  }
}

// Whether a path has a whiteout, or else no entry and nothing beneath it.
spec fn Union.is_cleared(self, path: [Str], entry: Entry?) -> Bool {
  entry is some(:whiteout)
    or (entry is none and lower_node(@layers, inherited_path(@upper, path)) is none)
}

proof fn entry_detached(before: Union, after: Union, path: [Str], parent: Id<Directory>) {
  require after.changes_entry(before, path, parent)
  require before.is_cleared(path, after.upper.entry_in(parent, path[path.size - 1]))
  claim after.deletes(before, path)

  entry_changed(before.upper, after.upper, path, parent)
  prove every other: AnyPath {
    identical(
      after.shown(other.names),
      if path.is_prefix_of(other.names) { none } else { before.shown(other.names) },
    )
  } by {
    agrees_outside(before.upper, after.upper, path, parent, other.names)
    nothing_is_inside(after, path, other.names)
  }
}

// What's left of a volume is still a tree, so no path led to what was freed.
proof fn agrees_when_pruned(before: Volume, after: Volume, path: [Str]) {
  require after.is_pruned_from(before)
  decreases path.size
  claim agree_at(after, before, path)

  is_stored_at(after, path)
  if not path.is_empty() {
    agrees_when_pruned(before, after, ancestor(path, 1))
    is_stored_at(after, ancestor(path, 1))
  }
}

// A new directory is opaque if a whiteout was hiding something, and otherwise has nothing beneath
// it.
proof fn new_directory_is_empty(
  before: Union,
  after: Union,
  path: [Str],
  parent: Id<Directory>,
  other: [Str],
) {
  require after.adds_directory(before, path, parent), before.shown(path) is none
  require is_inside(other, path)
  claim after.shown(other) is none

  entry_changed(before.upper, after.upper, path, parent)
  new_directory_is_bare(before, after, path, parent, other[path.size])
  has_nothing_inside(after.upper, path, other)
  if path_beneath(after.upper, path) is some(lower) {
    nothing_is_inside_lower(after.layers, lower, other[path.size..])
  }
}

proof fn directory_made(
  start: Union,
  before: Union,
  after: Union,
  path: [Str],
  parent: Id<Directory>,
) {
  require after.adds_directory(before, path, parent), start.shown(path) is none
  require before.makes_directories(start, ancestor(path, 1))
  require identical(
    node_of(after.upper, after.upper.entry_in(parent, path[path.size - 1])),
    some(:directory(volume.new_directory_attributes)),
  )
  claim after.makes_directories(start, path)
  claim identical(entry_at(after.upper, path), after.upper.entry_in(parent, path[path.size - 1]))

  entry_changed(before.upper, after.upper, path, parent)
  prove every other: AnyPath {
    other.names == path or identical(after.shown(other.names), before.shown(other.names))
  } by {
    agrees_outside(before.upper, after.upper, path, parent, other.names)
    nothing_is_inside(before, path, other.names)
    if is_inside(other.names, path) {
      new_directory_is_empty(before, after, path, parent, other.names)
    }
  }
}
