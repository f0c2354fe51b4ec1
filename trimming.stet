// Dropping what the upper volume holds to no effect.

part of unionfs

// A directory of the upper volume that's being trimmed.
data Visit {
  id: Id<Directory>,
  lower: List<Part>,  // What the layers alone have at its path.
  name: Text = "",    // The entry that has been reached.
}

// Stops storing the files whose bytes are those that the layers show at the same path. Returns how
// many stored bytes that freed.
pub fn Union.trim(edit self) -> Int {
  var visit = Visit { id: @upper.root, lower: @parts_at([], @layers.size) }
  var ancestors = List<Visit>(), freed = 0
  loop {
    match @advance(edit visit) {
      some(:directory(id)) => {
        lower = @parts_inside(visit.lower, visit.name)

        // With no directory to compare it with, all that's inside is new.
        if not lower.is_empty() { ancestors.push(replace(edit visit, Visit { id, lower })) }
      }
      some(leaf) => {
        bytes = @trim_leaf(visit, leaf)
        freed = freed.checked_add(bytes) else panic("what was stored fit in memory")
      }
      none => visit = ancestors.pop() else return freed
    }
  }
}

// Moves on to the directory's next entry, in order of name.
fn Union.advance(self, edit visit: Visit) -> Entry? {
  cursor = try @upper.directory(visit.id).entries.first_after(visit.name)
  visit.name = cursor.name
  cursor.value()
}

// Trims an entry that isn't a directory, and returns how many bytes that freed.
fn Union.trim_leaf(edit self, visit: Visit, leaf: Entry) -> Int {
  twin = @leaf_inside(visit.lower, visit.name)
  if leaf is :file(file)
      and file.source is :own(_)
      and twin is some(:file(lower))
      and @has_same_bytes(file, lower) {
    return @share_bytes(visit, file, lower)
  }

  0
}

fn Union.has_same_bytes(self, file: File, other: File) -> Bool {
  @upper.contents_of(file).has_same_bytes(@upper.contents_of(other))
}

// Has a file refer to a lower one's bytes, and returns how many it stored itself.
fn Union.share_bytes(edit self, visit: Visit, file: File, lower: File) -> Int {
  freed = @upper.contents_of(file).stored_bytes()
  shared = File { attributes: file.attributes, source: lower.source }
  if @upper.put(visit.id, visit.name, :file(shared)) is some(replaced) { @discard(replaced) }
  freed
}
