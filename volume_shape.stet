// The words in which volume.stet claims that a volume is a tree, and says what each edit leaves
// alone. None of this is compiled.

part of volume

// No entry refers to what has been freed, or to the root, and no two refer to the same thing. So a
// change at one path can't show at another.
spec fn is_tree(
  root: Id<Directory>,
  directories: Pool<Directory>,
  contents: Pool<Contents>,
) -> Bool {
  opaque

  directories.get(root) is not none and every parent: Id<Directory> {
    every name: Text {
      if entry_among(directories, parent, name) is some(entry) {
        is_stored(entry, root, directories, contents)
          and is_only_at(entry, directories, parent, name)
      }
    }
  }
}

spec fn is_stored(
  entry: Entry,
  root: Id<Directory>,
  directories: Pool<Directory>,
  contents: Pool<Contents>,
) -> Bool {
  match entry {
    :directory(id) => id != root and directories.get(id) is not none
    :file(File { source: :own(id), .. }) => contents.get(id) is not none
    else => true
  }
}

spec fn is_only_at(
  entry: Entry,
  directories: Pool<Directory>,
  parent: Id<Directory>,
  name: Str,
) -> Bool {
  every other_parent: Id<Directory> {
    every other_name: Text {
      if shares_storage(entry, entry_among(directories, other_parent, other_name)) {
        other_parent == parent and other_name == name
      }
    }
  }
}

spec fn entry_among(directories: Pool<Directory>, parent: Id<Directory>, name: Str) -> Entry? {
  (try directories.get(parent)).entries.value(name)
}

// Whether two entries of one volume refer to the same directory, or the same bytes of its own.
internal spec fn shares_storage(entry: Entry, other: Entry?) -> Bool {
  match entry {
    :directory(id) => other is some(:directory(other_id)) and other_id == id
    :file(File { source: :own(id), .. }) =>
      other is some(:file(File { source: :own(other_id), .. })) and other_id == id
    else => false
  }
}

// Whether a volume records nothing.
internal spec fn Volume.is_blank(self) -> Bool {
  not @carries_root and every name: Text { @entry_in(@root, name) is none }
}

// Whether an entry may be put under this name, without breaking the tree.
internal spec fn Volume.can_put(self, parent: Id<Directory>, name: Str, entry: Entry) -> Bool {
  is_stored(entry, @root, @directories, @contents) and is_only_at(entry, @directories, parent, name)
}

// Whether an entry is in no directory.
internal spec fn Volume.is_detached(self, entry: Entry) -> Bool {
  not shares_storage(entry, :directory(@root)) and every parent: Id<Directory> {
    every name: Text { not shares_storage(entry, @entry_in(parent, name)) }
  }
}

// Whether bytes have been stored under an id, and no file refers to them yet.
internal spec fn Volume.is_spare(self, id: Id<Contents>) -> Bool {
  @contents.get(id) is not none
    and @is_detached(:file(File { attributes: new_file_attributes, source: :own(id) }))
}

internal spec fn Volume.keeps_spare_bytes(self, before: Volume) -> Bool {
  every id: Id<Contents> { not before.is_spare(id) or @is_spare(id) }
}

// Whether this volume has all that `before` had, but for one entry.
internal spec fn Volume.keeps_all_but(
  self,
  before: Volume,
  parent: Id<Directory>,
  name: Str,
) -> Bool {
  @root == before.root
    and @keeps_bookmarks(before)
    and (every id: Id<Contents> {
      before.contents.get(id) is none or identical(@contents.get(id), before.contents.get(id))
    })
    and (every id: Id<Directory> {
      if before.directories.get(id) is not none {
        @directories.get(id) is not none
          and @attributes_of(id) == before.attributes_of(id)
          and @beneath_of(id) == before.beneath_of(id)
      }
    })
    and every id: Id<Directory> {
      every other: Text {
        (id == parent and other == name)
          or identical(@entry_in(id, other), before.entry_in(id, other))
      }
    }
}

// Whether no bookmark has moved. A new directory's is at the start.
internal spec fn Volume.keeps_bookmarks(self, before: Volume) -> Bool {
  every id: Id<Directory> { @bookmark_of(id) == before.bookmark_of(id) }
}

// Whether this volume has the entries and markers of `before`.
internal spec fn Volume.has_same_records(self, before: Volume) -> Bool {
  @keeps_entries(before) and every id: Id<Directory> { @beneath_of(id) == before.beneath_of(id) }
}

// Whether this volume is `before`, but for its bookmarks.
internal spec fn Volume.keeps_all_but_bookmarks(self, before: Volume) -> Bool {
  @has_same_records(before)
    and identical(@contents, before.contents)
    and every id: Id<Directory> { @attributes_of(id) == before.attributes_of(id) }
}

// Whether this volume is `before`, but for the bytes of one file.
internal spec fn Volume.keeps_all_but_bytes(self, before: Volume, id: Id<Contents>) -> Bool {
  @root == before.root
    and identical(@directories, before.directories)
    and every other: Id<Contents> {
      other == id or identical(@contents.get(other), before.contents.get(other))
    }
}

// Whether this volume has the same entries as `before`, in each of its directories.
internal spec fn Volume.keeps_entries(self, before: Volume) -> Bool {
  @root == before.root and every id: Id<Directory> {
    identical(@directories.get(id)?.entries, before.directories.get(id)?.entries)
  }
}

// Whether this volume has the same entries as `before`, but for two.
internal spec fn Volume.keeps_entries_but(
  self,
  before: Volume,
  parent: Id<Directory>,
  name: Str,
  other_parent: Id<Directory>,
  other_name: Str,
) -> Bool {
  every id: Id<Directory> {
    every kept: Text {
      (id == parent and kept == name)
        or (id == other_parent and kept == other_name)
        or identical(@entry_in(id, kept), before.entry_in(id, kept))
    }
  }
}

// Whether all the file data in this volume was in `before`, just as it is now.
internal spec fn Volume.adds_no_data(self, before: Volume) -> Bool {
  every id: Id<Contents> {
    @contents.get(id) is none or identical(@contents.get(id), before.contents.get(id))
  }
}

// Whether this volume is `before`, with some things freed and none added or changed.
internal spec fn Volume.is_pruned_from(self, before: Volume) -> Bool {
  @root == before.root and @adds_no_data(before) and every id: Id<Directory> {
    @directories.get(id) is none or identical(@directories.get(id), before.directories.get(id))
  }
}
