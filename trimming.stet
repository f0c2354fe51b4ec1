// Dropping what the upper volume holds to no effect.
//
// A record is compared with what the layers alone show at its path. In a directory that was remade
// or renamed, that isn't what would show without it. So there it has to equal both. That
// directory's own marker stays, as a whiteout does, since it may hide something on another base.

part of unionfs

// A directory of the upper volume that's being trimmed.
data Visit {
  id: Id<Directory>,
  path: ProofOnly<List<Text>>,
  lower: List<Part>,    // What the layers alone have at its path.
  beneath: List<Part>,  // What it's merged with.
  name: Text = "",      // The entry that has been reached.
}

// Stops storing the files whose bytes are those that the layers show at the same path, and drops
// the records that add nothing. Returns how many stored bytes that freed.
pub fn Union.trim(edit self) -> Int {
  // Each path shows the same kind, attributes, bytes and target as before, or still shows nothing.
  claim @looks_like(old self)
  claim @upper.adds_no_data(old @upper)

  // What was deleted stays hidden on any base, and what was renamed stays so.
  claim hides_the_same(@upper, old @upper)

  if @upper.root_attributes() == root_attributes_of(@layers) { @upper.drop_root_record() }

  root = @parts_at([], @layers.size)
  var visit = Visit { id: @upper.root, path: proof_only([]), lower: root, beneath: root }
  var ancestors = List<Visit>(), freed = 0
  loop {
    // No step changes what's shown.
    invariant @looks_like(old self) and @upper.adds_no_data(old @upper)

    // Nor what the markers would hide on another base.
    invariant keeps_markers(@upper, old @upper)

    // Nor does it outdate what's known of this directory, or of those above it.
    invariant @is_visiting(visit) and @leads_to(ancestors, visit.path)

    spec before = self
    match @advance(edit visit) {
      some(:directory(id)) => if @enter(visit, id) is some(child) {
        ancestors.push(replace(edit visit, child))
      }
      some(leaf) => {
        bytes = @trim_leaf(visit, leaf)
        proof trim_goes_on(old self, before, self, ancestors, visit)
        freed = freed.checked_add(bytes) else panic("what was stored fit in memory")
      }
      none => {
        if ancestors.is_empty() { return freed }
        is_redundant = @is_redundant_directory(ancestors, visit)
        visit = ancestors.remove(ancestors.size - 1)
        if is_redundant {
          @drop_record(visit)
          proof trim_goes_on(old self, before, self, ancestors, visit)
        }
      }
    }
  }
}

// Moves on to the directory's next entry, in order of name.
fn Union.advance(self, edit visit: Visit) -> Entry? {
  proved require @is_visiting(visit)
  claim visit.path == old visit.path and @is_visiting(visit)
  claim result is none or @has_reached(visit, result)

  cursor = try @upper.directory(visit.id).entries.first_after(visit.name)
  visit.name = cursor.name
  cursor.value()
}

// Returns none if the layers have no directory to compare this one with, so that all of it is new.
fn Union.enter(self, parent: Visit, id: Id<Directory>) -> Visit? {
  proved require @is_visiting(parent) and @has_reached(parent, :directory(id))
  claim if result is some(child) { child.path == parent.entry_path() and @is_visiting(child) }

  proof parts_of_entry(self, parent)
  lower = @parts_inside(parent.lower, parent.name)
  if lower.is_empty() { return none }
  beneath: List<Part> = match @upper.directory(id).beneath {
    :same_name => @parts_inside(parent.beneath, parent.name)
    :opaque => []
    :redirect(target) => @parts_at(target, @layers.size)
  }

  Visit { id, path: proof_only(parent.path + [parent.name]), lower, beneath }
}

// Trims an entry that isn't a directory, and returns how many bytes that freed.
fn Union.trim_leaf(edit self, visit: Visit, leaf: Entry) -> Int {
  proved require @is_visiting(visit) and @has_reached(visit, leaf) and leaf is not :directory(_)
  claim @trims(old self, visit.entry_path())

  proof parts_of_entry(self, visit)
  twin = @leaf_inside(visit.lower, visit.name) else return 0
  stores_bytes = leaf is :file(File { source: :own(_), .. })
  keeps_attributes = has_same_attributes(leaf, twin)

  // Comparing bytes may take long, so it's skipped if it could free nothing and drop no record.
  if not (stores_bytes or keeps_attributes) or not @has_same_data(leaf, twin) { return 0 }

  is_redundant =
    keeps_attributes and (visit.beneath == visit.lower or @repeats_beneath(visit, leaf))
  proof if is_redundant {
    leaf_repeats(self, visit.entry_path(), inherited_path(@upper, visit.entry_path()))
  }

  var freed = 0
  if stores_bytes and leaf is :file(file) and twin is :file(lower) {
    freed = @share_bytes(visit, file, lower)
  }

  proof still_repeats(old self, self, visit)
  if is_redundant { @drop_record(visit) }
  freed
}

// Whether the entry that has been reached equals what its directory is merged with under that name.
fn Union.repeats_beneath(self, visit: Visit, leaf: Entry) -> Bool {
  claim if result {
    are_alike(node_of(@upper, leaf), node_within(@layers, visit.beneath, visit.name))
  }

  other = @leaf_inside(visit.beneath, visit.name) else return false
  has_same_attributes(leaf, other) and @has_same_data(leaf, other)
}

// Whether these are two files, or two links, with the same attributes.
fn has_same_attributes(leaf: Entry, other: Entry) -> Bool {
  match leaf {
    :file(file) => other is :file(twin) and file.attributes == twin.attributes
    :link(link) => other is :link(twin) and link.attributes == twin.attributes
    :directory(_) | :whiteout => false
  }
}

// Whether these are two files with the same bytes, or two links with the same target.
fn Union.has_same_data(self, leaf: Entry, other: Entry) -> Bool {
  claim if result and has_same_attributes(leaf, other) {
    are_alike(node_of(@upper, leaf), node_of(@upper, other))
  }

  claim if result and leaf is :file(file) {
    other is :file(twin) and @upper.bytes_of(file).reads_as(@upper.bytes_of(twin))
  }

  match leaf {
    :file(file) =>
      other is :file(twin) and @upper.contents_of(file).has_same_bytes(@upper.contents_of(twin))
    :link(link) => other is :link(twin) and link.target.value == twin.target.value
    :directory(_) | :whiteout => false
  }
}

// Has a file refer to a lower one's bytes, and returns how many it stored itself.
fn Union.share_bytes(edit self, visit: Visit, file: File, lower: File) -> Int {
  proved require @has_reached(visit, :file(file)) and lower.source is :lower(_, _)
  proved require @upper.bytes_of(file).reads_as(@upper.bytes_of(lower))
  claim @trims(old self, visit.entry_path()) and has_leaf_at(@upper, visit.entry_path())

  freed = @upper.contents_of(file).stored_bytes
  shared = File { attributes: file.attributes, source: lower.source }
  replaced = @upper.put(visit.id, visit.name, :file(shared))
  proof entry_keeps_bookmarks(old self, @upper, visit.entry_path(), visit.id)
  spec put = self
  proof bytes_shared(old self, self, visit.entry_path(), visit.id)
  if replaced is some(entry) { @discard(entry) }
  proof still_trims_after_discard(old self, put, self, visit.entry_path())
  proof entry_changed(old @upper, put.upper, visit.entry_path(), visit.id)
  freed
}

// Whether a directory's record adds nothing, now that its entries have been trimmed.
fn Union.is_redundant_directory(self, ancestors: [Visit], visit: Visit) -> Bool {
  proved require @is_visiting(visit)
    and @leads_to(ancestors, visit.path)
    and not ancestors.is_empty()
  claim if result { @may_drop(visit.path) }

  directory = @upper.directory(visit.id)
  is_redundant = directory.entries.is_empty()
    and @has_attributes(visit.lower, directory.attributes)
    and @has_attributes(visit.beneath, directory.attributes)
    and match directory.beneath {
      :same_name => true
      :opaque => false
      :redirect(target) => @is_inherited(ancestors, target)  // It was renamed away and back.
    }

  proof first_part_is_shown(@layers, @layers.size, path_beneath(@upper, visit.path))
  proof if is_redundant { bare_directory_repeats(self, visit) }
  is_redundant
}

// Whether `target` would lie beneath the entry that the visits lead to, if that had no marker.
fn Union.is_inherited(self, visits: [Visit], target: [Text]) -> Bool {
  spec path = visits[visits.size - 1].entry_path()

  proved require not visits.is_empty() and @leads_to(visits, path)
  claim if result {
    inherited_path(@upper, path) is some(names) and names == target
  }

  var rest = target
  for depth, visit in reverse visits {
    invariant target == rest + path[depth..]
    invariant inherited_path(@upper, path)
      == joined(inherited_path(@upper, path[..depth]), path[depth..])

    prove visit.path == path[..depth] and visit.name == path[depth] and @is_at(visit)
    proof child_step(@upper, visit.path, visit.name)
    if rest.last() != visit.name { return false }
    rest = rest[..rest.size - 1]
    if depth == 0 { break }  // This is the root.
    match @upper.directory(visit.id).beneath {
      :same_name => {}
      :opaque => return false
      :redirect(start) => return start == rest
    }
  }

  rest.is_empty()
}

fn Union.has_attributes(self, parts: [Part], attributes: Attributes) -> Bool {
  parts.first() is some(highest) and @directory_of(highest).attributes == attributes
}

// Drops the entry that has been reached, and leaves no whiteout.
fn Union.drop_record(edit self, visit: Visit) {
  spec path = visit.entry_path()

  proved require @is_at(visit) and not visit.name.is_empty() and @may_drop(path)
  claim @trims(old self, path)

  @rewind_bookmark(visit.id, visit.name)
  proof bookmark_rewound(old self, self, path)

  spec before = self
  detached = @upper.detach(visit.id, visit.name, needs_whiteout: false)
  proof entry_keeps_bookmarks(before, @upper, path, visit.id)
  spec dropped = self
  proof record_dropped(before, self, path, visit.id)
  if detached is some(entry) { @discard(entry) }
  proof still_trims_after_discard(before, dropped, self, path)
}
