// Dropping what the upper volume holds to no effect.
//
// A record is compared with what the layers alone show at its path. In a directory that was remade
// or renamed, that isn't what would show without it. So there it has to equal both, or else leave
// with the whole directory, if that's just what the layers show.

part of unionfs

// A directory of the upper volume that's being trimmed.
data Visit {
  id: Id<Directory>,
  path: ProofOnly<List<Text>>,
  lower: List<Part>,     // What the layers alone have at its path.
  beneath: List<Part>,   // What it's merged with.
  name: Text = "",       // The entry that has been reached.
  previous: Text = "",   // The one before that.
  is_same: Bool = true,  // Each entry so far shows just what the layers do.
}

// Stops storing the files whose bytes are those that the layers show at the same path, and drops
// the records that add nothing. Returns how many stored bytes that freed.
pub fn Union.trim(edit self) -> Int {
  // Each path shows the same kind, attributes, bytes and target as before, or still shows nothing.
  claim @looks_like(old self)
  claim @upper.adds_no_data(old @upper)

  // What was deleted stays hidden on any base, and what was renamed stays so.
  claim hides_the_same(@upper, old @upper)

  root = @parts_at([], @layers.size)
  var visit = Visit { id: @upper.root, path: proof_only([]), lower: root, beneath: root }
  var ancestors = List<Visit>(), freed = 0
  loop {
    // No step changes what's shown.
    invariant @looks_like(old self) and @upper.adds_no_data(old @upper)

    // Nor does it outdate what's known of this directory, or of those above it.
    invariant @is_visiting(visit)
      and @has_compared(visit, visit.name)
      and @leads_to(ancestors, visit.path)

    spec before = self
    match @advance(edit visit) {
      some(:directory(id)) => match @enter(visit, id) {
        some(child) => ancestors.push(replace(edit visit, child))
        none => visit.is_same = false
      }
      some(leaf) => {
        bytes = @trim_leaf(edit visit, leaf)
        proof trim_goes_on(old self, before, self, ancestors, visit)
        freed = freed.checked_add(bytes) else panic("what was stored fit in memory")
      }
      none => {
        parent = ancestors.pop() else return freed
        child = replace(edit visit, parent)
        @trim_directory(edit visit, child)
        proof trim_goes_on(old self, before, self, ancestors, visit)
      }
    }
  }
}

// Moves on to the directory's next entry, in order of name.
fn Union.advance(self, edit visit: Visit) -> Entry? {
  proved require @is_visiting(visit) and @has_compared(visit, visit.name)
  claim visit.path == old visit.path and @is_visiting(visit)
  claim if result is none { @has_compared_all(visit) } else { @has_reached(visit, result) }

  cursor = try @upper.directory(visit.id).entries.first_after(visit.name)
  visit.previous = replace(edit visit.name, cursor.name)
  cursor.value()
}

// Returns none if the layers have no directory to compare this one with, so that all of it is new.
fn Union.enter(self, parent: Visit, id: Id<Directory>) -> Visit? {
  proved require @is_visiting(parent) and @has_reached(parent, :directory(id))
  claim if result is some(child) {
    child.path == parent.entry_path() and child.name.is_empty() and @is_visiting(child)
  }

  proof parts_of_entry(self, parent)
  lower = @parts_inside(parent.lower, parent.name)
  if lower.is_empty() { return none }
  beneath: List<Part> = match @upper.directory(id).beneath {
    :same_name => @parts_inside(parent.beneath, parent.name)
    :opaque => []
    :redirect(target) => @parts_at(target, @layers.size)
  }

  Visit { id, path: proof_only(parent.path + [parent.name]), lower, beneath }
}

// Trims an entry that isn't a directory, and returns how many bytes that freed.
fn Union.trim_leaf(edit self, edit visit: Visit, leaf: Entry) -> Int {
  proved require @is_visiting(visit) and @has_reached(visit, leaf) and leaf is not :directory(_)
  claim visit.path == old visit.path and visit.name == old visit.name
  claim @trims(old self, visit.entry_path())
  claim @is_visiting(visit) and @has_compared(visit, visit.name)

  proof parts_of_entry(self, visit)
  twin = @leaf_inside(visit.lower, visit.name)
  is_same = @is_same_leaf(leaf, twin)
  is_redundant = is_same
    and (visit.beneath == visit.lower
      or @is_same_leaf(leaf, @leaf_inside(visit.beneath, visit.name)))

  proof if is_same { leaf_repeats(self, visit.entry_path(), visit.entry_path()) }
  proof if is_redundant {
    leaf_repeats(self, visit.entry_path(), inherited_path(@upper, visit.entry_path()))
  }

  var freed = 0
  if leaf is :file(file) and file.source is :own(_) and twin is some(:file(lower)) {
    // If the attributes are the same, the bytes have been compared already.
    if is_same or (file.attributes != lower.attributes and @has_same_bytes(file, lower)) {
      freed = @share_bytes(visit, file, lower)
    }
  }

  proof still_repeats(old self, self, visit)
  if is_redundant { @drop_record(visit) }
  proof still_visiting(old self, self, visit, visit.entry_path())
  if not is_same { visit.is_same = false }
  freed
}

fn Union.is_same_leaf(self, leaf: Entry, other: Entry?) -> Bool {
  claim if result {
    leaf is :file(_) | :link(_) and are_alike(node_of(@upper, leaf), node_of(@upper, other))
  }

  match leaf {
    :file(file) => other is some(:file(twin))
      and file.attributes == twin.attributes
      and @has_same_bytes(file, twin)
    :link(link) => other is some(:link(twin))
      and link.attributes == twin.attributes
      and link.target.value == twin.target.value
    :directory(_) | :whiteout => false
  }
}

fn Union.has_same_bytes(self, file: File, other: File) -> Bool {
  claim if result { @upper.bytes_of(file).reads_as(@upper.bytes_of(other)) }

  @upper.contents_of(file).has_same_bytes(@upper.contents_of(other))
}

// Has a file refer to a lower one's bytes, and returns how many it stored itself.
fn Union.share_bytes(edit self, visit: Visit, file: File, lower: File) -> Int {
  proved require @has_reached(visit, :file(file)) and lower.source is :lower(_, _)
  proved require @upper.bytes_of(file).reads_as(@upper.bytes_of(lower))
  claim @trims(old self, visit.entry_path())

  freed = @upper.contents_of(file).stored_bytes()
  shared = File { attributes: file.attributes, source: lower.source }
  replaced = @upper.put(visit.id, visit.name, :file(shared))
  spec put = self
  proof bytes_shared(old self, self, visit.entry_path(), visit.id)
  if replaced is some(entry) { @discard(entry) }
  proof tidied(old self, put, self, visit.entry_path())
  freed
}

// Drops a directory's record if it adds nothing, now that its entries have been trimmed.
fn Union.trim_directory(edit self, edit parent: Visit, child: Visit) {
  proved require @is_visiting(parent) and not parent.name.is_empty()
  proved require child.path == parent.entry_path()
    and @is_visiting(child)
    and @has_compared_all(child)
  claim parent.path == old parent.path and parent.name == old parent.name
  claim @trims(old self, parent.entry_path())
  claim @is_visiting(parent) and @has_compared(parent, parent.name)

  proof parts_of_entry(self, parent)
  proof first_part_is_shown(@layers, @layers.size, child.path)
  proof first_part_is_shown(@layers, @layers.size, inherited_path(@upper, child.path))
  directory = @upper.directory(child.id)
  is_same = child.is_same
    and @has_attributes(child.lower, directory.attributes)
    and (child.beneath == child.lower
      or (@covers(directory, child.lower) and @covers(directory, child.beneath)))

  // This is what would show without the record.
  inherited = @parts_inside(parent.beneath, parent.name)
  is_redundant = if inherited == child.lower {
    is_same
  } else {
    directory.entries.is_empty()
      and child.beneath == inherited
      and @has_attributes(child.lower, directory.attributes)
      and @has_attributes(inherited, directory.attributes)
  }

  proof if is_same { directory_repeats(self, child) }
  proof if is_redundant and inherited == child.lower { repeats_through_parts(self, child.path) }
  proof if is_redundant and inherited != child.lower { bare_directory_repeats(self, child) }
  if is_redundant { @drop_record(parent) }
  proof still_visiting(old self, self, parent, parent.entry_path())
  if not is_same { parent.is_same = false }
}

// Whether a directory has an entry for each name in the parts. Even a whiteout's name counts, since
// stepping over those would take time that depends on the size of the base.
fn Union.covers(self, directory: Directory, parts: [Part]) -> Bool {
  claim if result { covers(@layers, directory.entries, parts) }

  parts.all(part => directory.entries.has_names_of(@directory_of(part).entries))
}

fn Union.has_attributes(self, parts: [Part], attributes: Attributes) -> Bool {
  parts.first() is some(highest) and @directory_of(highest).attributes == attributes
}

// Drops the entry that has been reached, and leaves no whiteout.
fn Union.drop_record(edit self, visit: Visit) {
  spec path = visit.entry_path()

  proved require @is_at(visit) and @repeats(path, inherited_path(@upper, path))
  claim @trims(old self, path)

  detached = @upper.detach(visit.id, visit.name, needs_whiteout: false)
  spec dropped = self
  proof record_dropped(old self, self, path, visit.id)
  if detached is some(entry) { @discard(entry) }
  proof tidied(old self, dropped, self, path)

  // A lower name shows again, so the bookmark mustn't be past it.
  if @upper.directory(visit.id).bookmark.after >= visit.name {
    spec freed = self
    @upper.set_bookmark(visit.id, Bookmark { after: visit.previous })
    proof bookmark_set(old self, freed, self, path)
  }
}
