// One simulated volume: a tree of directories, files and links in memory.
//
// A volume knows nothing of the others in its stack. lookup.stet works out what they show together.

part volume_shape

import ./bookmark { Bookmark }
import ./changes { Change, changes_in }
import ./contents { Contents }
import ./name_table { NameTable }
import ./pool { Id, Pool }

// Permission bits, with set-user-ID, set-group-ID and sticky.
pub type Mode = u16 where it <= 0o7777

pub data Attributes {
  mode: Mode,
  owner: u32 = 0,
  group: u32 = 0,
  modified: Moment = Moment.epoch(),
}

internal const new_file_attributes = Attributes { mode: 0o644 }
internal const new_directory_attributes = Attributes { mode: 0o755 }
internal const new_link_attributes = Attributes { mode: 0o777 }

// A whiteout hides whatever lower volumes have under its name. It's a kind of entry and not a
// special name, so no name is reserved.
internal type Entry = file(File) | directory(Id<Directory>) | link(Link) | whiteout

internal data File { attributes: Attributes, source: Source }

// The target is behind a pointer, so that a link takes no more room in a directory than a file.
internal data Link { attributes: Attributes, target: Frozen<Text> }

// Which volume holds a file's bytes.
internal type Source = own(Id<Contents>) | lower(Layer, Id<Contents>)

// Which directory of the lower volumes a directory is merged with.
internal type Beneath =
  | same_name             // The one with its name, in whatever its parent is merged with.
  | opaque                // None.
  | redirect(List<Text>)  // The one that the lower volumes, taken together, show at this path.

internal type Directory {
  internal readonly attributes: Attributes,
  internal readonly beneath: Beneath = :same_name,
  internal readonly entries: NameTable<Entry> = NameTable.new(),
  internal readonly bookmark: Bookmark = Bookmark(),
  // How many of the entries aren't whiteouts, and which they are. See Union.is_empty_directory.
  internal readonly own_count: Size = 0,
  own_names: ProofOnly<SpecSet<Text>> = proof_only(SpecSet<Text>()),
}
  claim @own_count == @own_names.size() and @entries.value("") is none
  claim every name: Text {
    @own_names.has(name) == (@entries.value(name) is some(:file(_) | :directory(_) | :link(_)))
  }

  claim every name: Text { not (@own_names.has(name) and @bookmark.skips(name)) }

// One of the names that `own_count` counts, if there are any.
internal spec fn Directory.an_own_name(self) -> Text {
  claim if @own_count > 0 { @own_names.has(result) }

  @own_names.keys().first() else ""
}

// Puts an entry under a name, or takes the name out. Returns the entry that was there.
fn Directory.set(edit self, name: Str, take entry: Entry?) -> Entry? {
  proved require not name.is_empty()
  claim every other: Text {
    identical(
      @entries.value(other),
      if other == name { old entry } else { (old @entries).value(other) },
    )
  }

  proof name_table.limits_names(@entries, @own_names)
  adds_name = is_own(entry)
  replaced = match take entry {
    some(new) => @entries.put(name, new)
    none => @entries.remove(name)
  }

  @bookmark.note_name(name, adds_name)
  @own_names =
    proof_only(if adds_name { @own_names.with_key(name) } else { @own_names.without(name) })
  @own_count += Int(adds_name) - Int(is_own(replaced))
  replaced
}

fn is_own(entry: Entry?) -> Bool { entry is not none and entry is not some(:whiteout) }

// Directories refer to each other by id, so that copying or dropping a deep tree doesn't recurse.
internal type Volume {
  internal readonly root: Id<Directory>,
  internal readonly directories: Pool<Directory>,
  internal readonly contents: Pool<Contents>,
  internal readonly stored_bytes: Int = 0,
  // Whether the root's attributes were set here. If not, they only repeat those beneath.
  internal readonly carries_root: Bool = false,
}
  claim is_tree(@root, @directories, @contents)
  claim @stored_bytes == bytes_in(@contents)

internal spec fn bytes_in(files: Pool<Contents>) -> Int {
  files.sum(contents => contents.stored_bytes)
}

// Returns a volume's total, once one of its files has gone from storing `before` bytes to `after`.
fn new_total(total: Int, before: Int, after: Int) -> Int {
  proved require before >= 0 and after >= 0

  total.checked_add(after - before) else panic("what's stored fits in memory")
}

// Claims read a volume through these, which have an answer even for an id that isn't in use.

internal spec fn Volume.entry_in(self, parent: Id<Directory>, name: Str) -> Entry? {
  entry_among(@directories, parent, name)
}

internal spec fn Volume.attributes_of(self, id: Id<Directory>) -> Attributes {
  @directories.get(id)?.attributes else new_directory_attributes
}

internal spec fn Volume.beneath_of(self, id: Id<Directory>) -> Beneath {
  @directories.get(id)?.beneath else :opaque
}

internal spec fn Volume.bookmark_of(self, id: Id<Directory>) -> Str {
  @directories.get(id)?.bookmark.first else ""
}

internal spec fn Volume.bytes_of(self, file: File) -> Contents {
  match file.source {
    :own(id) => @contents.get(id) else Contents()
    :lower(layer, id) => layer.volume.contents.get(id) else Contents()
  }
}

internal fn Volume.new(root_attributes: Attributes) -> Volume {
  var directories = Pool<Directory>.new()
  root = directories.add(Directory { attributes: root_attributes })
  Volume { root, directories, contents: Pool.new() }
}

internal fn Volume.directory(self, id: Id<Directory>) -> read Directory { @directories.at(id) }

internal fn Volume.entry(self, parent: Id<Directory>, name: Str) -> read Entry? {
  @directories.at(parent).entries.get(name)
}

internal fn Volume.contents_of(self, file: File) -> read Contents {
  match file.source {
    :own(id) => @contents.at(id)
    :lower(layer, id) => layer.volume.contents.at(id)
  }
}

// Returns the entry that this one replaces, if there was one.
internal fn Volume.put(edit self, parent: Id<Directory>, name: Str, take entry: Entry) -> Entry? {
  proved require not name.is_empty() and @can_put(parent, name, entry)
  claim identical(result, (old self).entry_in(parent, name))
  claim identical(@entry_in(parent, name), some(entry)) and @keeps_all_but(old self, parent, name)
  claim identical(@contents, old @contents)
  claim if result is some(replaced) { shares_storage(replaced, entry) or @is_detached(replaced) }

  @directories.at(parent).set(name, entry)
}

// Adds an empty directory, under a name that's unused or whited out.
internal fn Volume.add_directory(
  edit self,
  parent: Id<Directory>,
  name: Str,
  attributes: Attributes,
) -> Id<Directory> {
  proved require not name.is_empty()
  claim @entry_in(parent, name) is some(:directory(id)) and id == result
  claim @attributes_of(result) == attributes and @keeps_all_but(old self, parent, name)
  claim (old self).directories.get(result) is none
  claim @beneath_of(result)
    == if (old self).entry_in(parent, name) is some(:whiteout) { :opaque } else { :same_name }
  claim identical(@contents, old @contents)

  // What the whiteout hid has to stay hidden.
  beneath: Beneath = if @entry(parent, name) is some(:whiteout) { :opaque } else { :same_name }
  id = @directories.add(Directory { attributes, beneath })
  _ = @put(parent, name, :directory(id))
  id
}

// Stores the bytes of a file that's about to be put in a directory.
internal fn Volume.store(edit self, take contents: Contents) -> Id<Contents> {
  claim (old @contents).get(result) is none and identical(@contents.get(result), some(contents))
  claim @keeps_all_but_bytes(old self, result) and @is_spare(result)

  @stored_bytes = new_total(@stored_bytes, 0, contents.stored_bytes)
  @contents.add(contents)
}

internal fn Volume.set_attributes(edit self, id: Id<Directory>, attributes: Attributes) {
  claim @has_same_records(old self) and identical(@contents, old @contents)
  claim @keeps_bookmarks(old self)
  claim every other: Id<Directory> {
    @attributes_of(other) == if other == id { attributes } else { (old self).attributes_of(other) }
  }

  claim @carries_root == (old @carries_root or id == @root)

  @directories.at(id).attributes = attributes
  if id == @root { @carries_root = true }
}

internal fn Volume.root_attributes(self) -> Attributes { @directories.at(@root).attributes }

// Leaves the root's attributes to whatever this volume is stacked on.
internal fn Volume.drop_root_record(edit self) { @carries_root = false }

internal fn Volume.set_beneath(edit self, id: Id<Directory>, take beneath: Beneath) {
  claim @keeps_entries(old self) and identical(@contents, old @contents)
  claim @keeps_bookmarks(old self)
  claim every other: Id<Directory> {
    @beneath_of(other) == (if other == id { beneath } else { (old self).beneath_of(other) })
      and @attributes_of(other) == (old self).attributes_of(other)
  }

  @directories.at(id).beneath = beneath
}

// Counts a removal from a directory, and returns true if it's time to move its bookmark.
internal fn Volume.count_removal(edit self, id: Id<Directory>) -> Bool {
  claim @keeps_all_but_bookmarks(old self) and @keeps_bookmarks(old self)

  edit directory = @directories.at(id)
  directory.bookmark.count_removal(name => is_own(directory.entries.get(name)))
}

internal fn Volume.move_bookmark(
  edit self,
  id: Id<Directory>,
  take first: Text,
  take held_by: Text? = none,
) {
  proved require every name: Text {
    if @bookmark_of(id) <= name < first { not is_own(@entry_in(id, name)) }
  }

  claim @keeps_all_but_bookmarks(old self)
  claim every other: Id<Directory> {
    @bookmark_of(other) == if other == id { old first } else { (old self).bookmark_of(other) }
  }

  @directories.at(id).bookmark.move_to(first, held_by)
}

internal fn Volume.write_at(edit self, id: Id<Contents>, offset: Size, bytes: [u8]) {
  proved require offset + bytes.size <= 1 << 56
  claim @keeps_all_but_bytes(old self, id)
  claim (old @contents).get(id) is some(before)
    and @contents.get(id) is some(after)
    and after.is_written(before, offset, bytes)

  edit contents = @contents.at(id)
  stored = contents.stored_bytes
  contents.write_at(offset, bytes)
  @stored_bytes = new_total(@stored_bytes, stored, contents.stored_bytes)
}

internal fn Volume.resize(edit self, id: Id<Contents>, size: Size) {
  claim @keeps_all_but_bytes(old self, id)
  claim (old @contents).get(id) is some(before)
    and @contents.get(id) is some(after)
    and after.is_resized(before, size)

  edit contents = @contents.at(id)
  stored = contents.stored_bytes
  contents.resize(size)
  @stored_bytes = new_total(@stored_bytes, stored, contents.stored_bytes)
}

// Takes a name out of a directory, and returns its entry for the caller to place or discard.
internal fn Volume.detach(
  edit self,
  parent: Id<Directory>,
  name: Str,
  needs_whiteout: Bool,
) -> Entry? {
  proved require not name.is_empty()
  claim identical(result, (old self).entry_in(parent, name))
  claim if result is some(entry) { @is_detached(entry) }
  claim identical(@entry_in(parent, name), if needs_whiteout { some(:whiteout) } else { none })
  claim @keeps_all_but(old self, parent, name) and identical(@contents, old @contents)

  @directories.at(parent).set(name, if needs_whiteout { some(:whiteout) } else { none })
}

// Takes one name out of a directory, and puts `entry` under another. Returns what that replaces.
internal fn Volume.move(
  edit self,
  old_parent: Id<Directory>,
  old_name: Str,
  needs_whiteout: Bool,
  new_parent: Id<Directory>,
  new_name: Str,
  take entry: Entry,
) -> Entry? {
  proved require not old_name.is_empty() and not new_name.is_empty()
  proved require @can_put(old_parent, old_name, entry)
  proved require old_parent != new_parent or old_name != new_name
  claim if result is some(replaced) { @is_detached(replaced) }
  claim identical(
    @entry_in(old_parent, old_name),
    if needs_whiteout { some(:whiteout) } else { none },
  )
  claim identical(@entry_in(new_parent, new_name), some(entry))
  claim @root == old @root and identical(@contents, old @contents) and @keeps_bookmarks(old self)
  claim every id: Id<Directory> {
    if (old @directories).get(id) is not none {
      @attributes_of(id) == (old self).attributes_of(id)
        and @beneath_of(id) == (old self).beneath_of(id)
    }
  }

  claim @keeps_entries_but(old self, old_parent, old_name, new_parent, new_name)

  _ = @detach(old_parent, old_name, needs_whiteout)
  @put(new_parent, new_name, entry)
}

// Frees all that a detached entry holds.
internal fn Volume.discard(edit self, take entry: Entry) {
  proved require @is_detached(entry)
  claim @is_pruned_from(old self)

  var pending: List<Entry> = [entry]
  while pending.pop() is some(next) {
    decreases (@directories.count(), pending.size)
    invariant is_tree(@root, @directories, @contents) and @is_pruned_from(old self)
    invariant @stored_bytes == bytes_in(@contents)
    invariant every other in pending { @is_detached(other) }

    match next {
      :file(file) => if file.source is :own(id) {
        @stored_bytes = new_total(@stored_bytes, @contents.remove(id).stored_bytes, 0)
      }
      :directory(id) => {
        directory = @directories.remove(id)
        pending.append(directory.entries.values())
      }
      :link(_) | :whiteout => {}
    }
  }
}

// A volume that can never change again. Copying a Layer shares the volume.
pub type Layer { internal readonly volume: Frozen<Volume> }

// How many bytes of file data the layer holds itself, counted as Union.stored_bytes does.
pub fn Layer.stored_bytes(self) -> Int {
  claim result == bytes_in(@volume.contents)

  @volume.value.stored_bytes
}

// What the layer records, with its markers. Each directory is followed by its entries.
pub fn Layer.changes(self) -> List<Change> { changes_in(@volume.value) }

internal fn Volume.seal(take self) -> Layer { Layer { volume: Frozen.of(self) } }
