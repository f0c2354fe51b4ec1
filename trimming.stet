// Dropping what the upper volume holds to no effect.
//
// A record is compared with what the layers alone show at its path. In a directory that was remade
// or renamed, that isn't what would show without it, so there it has to equal both. Or
// else it leaves with the whole directory, if that's just what the layers show.

part of unionfs

// A directory of the upper volume that's being trimmed.
data Visit {
  id: Id<Directory>,
  lower: List<Part>,     // What the layers alone have at its path.
  beneath: List<Part>,   // What it's merged with.
  name: Text = "",       // The entry that has been reached.
  previous: Text = "",   // The one before that.
  is_same: Bool = true,  // Each entry so far shows just what the layers do.
}

// Stops storing the files whose bytes are those that the layers show at the same path, and drops
// the records that add nothing. Returns how many stored bytes that freed.
pub fn Union.trim(edit self) -> Int {
  root = @parts_at([], @layers.size)
  var visit = Visit { id: @upper.root, lower: root, beneath: root }
  var ancestors = List<Visit>(), freed = 0
  loop {
    match @advance(edit visit) {
      some(:directory(id)) => match @enter(visit, id) {
        some(child) => ancestors.push(replace(edit visit, child))
        none => visit.is_same = false
      }
      some(leaf) => {
        bytes = @trim_leaf(edit visit, leaf)
        freed = freed.checked_add(bytes) else panic("what was stored fit in memory")
      }
      none => {
        parent = ancestors.pop() else return freed
        child = replace(edit visit, parent)
        @trim_directory(edit visit, child)
      }
    }
  }
}

// Moves on to the directory's next entry, in order of name.
fn Union.advance(self, edit visit: Visit) -> Entry? {
  cursor = try @upper.directory(visit.id).entries.first_after(visit.name)
  visit.previous = replace(edit visit.name, cursor.name)
  cursor.value()
}

// Returns none if the layers have no directory to compare this one with, so that all of it is new.
fn Union.enter(self, parent: Visit, id: Id<Directory>) -> Visit? {
  lower = @parts_inside(parent.lower, parent.name)
  if lower.is_empty() { return none }
  beneath: List<Part> = match @upper.directory(id).beneath {
    :same_name => @parts_inside(parent.beneath, parent.name)
    :opaque => []
    :redirect(target) => @parts_at(target, @layers.size)
  }

  Visit { id, lower, beneath }
}

// Trims an entry that isn't a directory, and returns how many bytes that freed.
fn Union.trim_leaf(edit self, edit visit: Visit, leaf: Entry) -> Int {
  twin = @leaf_inside(visit.lower, visit.name)
  is_same = @is_same_leaf(leaf, twin)
  is_redundant = is_same
    and (visit.beneath == visit.lower
      or @is_same_leaf(leaf, @leaf_inside(visit.beneath, visit.name)))

  var freed = 0
  if leaf is :file(file) and file.source is :own(_) and twin is some(:file(lower)) {
    // If the attributes are the same, the bytes have been compared already.
    if is_same or (file.attributes != lower.attributes and @has_same_bytes(file, lower)) {
      freed = @share_bytes(visit, file, lower)
    }
  }

  if is_redundant { @drop_record(visit) }
  if not is_same { visit.is_same = false }
  freed
}

fn Union.is_same_leaf(self, leaf: Entry, other: Entry?) -> Bool {
  match leaf {
    :file(file) => other is some(:file(twin))
      and file.attributes == twin.attributes
      and @has_same_bytes(file, twin)
    :link(link) => other is some(:link(twin))
      and link.attributes == twin.attributes
      and link.target.value == twin.target.value
    :directory(_) | :whiteout => false
  }
}

fn Union.has_same_bytes(self, file: File, other: File) -> Bool {
  @upper.contents_of(file).has_same_bytes(@upper.contents_of(other))
}

// Has a file refer to a lower one's bytes, and returns how many it stored itself.
fn Union.share_bytes(edit self, visit: Visit, file: File, lower: File) -> Int {
  freed = @upper.contents_of(file).stored_bytes()
  shared = File { attributes: file.attributes, source: lower.source }
  if @upper.put(visit.id, visit.name, :file(shared)) is some(replaced) { @discard(replaced) }
  freed
}

// Drops a directory's record if it adds nothing, now that its entries have been trimmed.
fn Union.trim_directory(edit self, edit parent: Visit, child: Visit) {
  directory = @upper.directory(child.id)
  is_same = child.is_same
    and @has_attributes(child.lower, directory.attributes)
    and (child.beneath == child.lower
      or (@covers(directory, child.lower) and @covers(directory, child.beneath)))

  // This is what would show without the record.
  inherited = @parts_inside(parent.beneath, parent.name)
  is_redundant = if inherited == child.lower {
    is_same
  } else {
    directory.entries.is_empty()
      and child.beneath == inherited
      and @has_attributes(child.lower, directory.attributes)
      and @has_attributes(inherited, directory.attributes)
  }

  if is_redundant { @drop_record(parent) }
  if not is_same { parent.is_same = false }
}

// Whether a directory has an entry for each name in the parts. Even a whiteout's name counts, since
// stepping over those would take time that depends on the size of the base.
fn Union.covers(self, directory: Directory, parts: [Part]) -> Bool {
  parts.all(part => directory.entries.has_names_of(@directory_of(part).entries))
}

fn Union.has_attributes(self, parts: [Part], attributes: Attributes) -> Bool {
  parts.first() is some(highest) and @directory_of(highest).attributes == attributes
}

// Drops the entry that has been reached, and leaves no whiteout.
fn Union.drop_record(edit self, visit: Visit) {
  if @upper.detach(visit.id, visit.name, needs_whiteout: false) is some(entry) { @discard(entry) }

  // A lower name shows again, so the bookmark mustn't be past it.
  if @upper.directory(visit.id).bookmark.after >= visit.name {
    @upper.set_bookmark(visit.id, Bookmark { after: visit.previous })
  }
}
