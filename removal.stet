// Deleting files, directories and links.

part of unionfs

// Removes a file, a link or an empty directory.
pub fn Union.remove(edit self, path: Str) fails Error {
  spec real = (old self).destination(path, false)
  spec names = real.names

  claim terminates
  claim succeeds
    == ((old self).names_movable(path)
      and ((old self).shows_leaf(names) or (old self).shows_no_names_in(names)))
  claim if succeeds { @deletes(old self, names) }
  claim if succeeds { @respects_spelling(old self, real) }
  claim @upper.adds_no_data(old @upper)

  var location = Location.parse_movable(path)
  if @find_movable(edit location) is :directory(_) and not @is_empty_directory(location) {
    fail location.error(:not_empty)
  }

  @delete(location)
}

// Removes a file, a link, or a directory and all that's in it. One whiteout hides a lower tree of
// any size. A link in the tree is removed, and not followed.
pub fn Union.remove_all(edit self, path: Str) fails Error {
  spec real = (old self).destination(path, false)

  claim terminates
  claim succeeds == (old self).names_movable(path)
  claim if succeeds { @deletes(old self, real.names) }
  claim if succeeds { @respects_spelling(old self, real) }
  claim @upper.adds_no_data(old @upper)

  var location = Location.parse_movable(path)
  _ = @find_movable(edit location)
  @delete(location)
}

spec fn Union.is_movable(self, path: [Str]) -> Bool {
  not path.is_empty() and @shown(path) is not none
}

// Whether a path, as it's spelled, names something that can be removed or renamed.
spec fn Union.names_movable(self, path: Str) -> Bool {
  real = @destination(path, false)
  is_movable_path(path) and not real.names.is_empty() and @reached_at(real) is not none
}

// Moves a location to its real path, and returns what's there, if that can be taken out of its
// parent.
fn Union.find_movable(self, edit location: Location) -> Occupant {
  from self
  spec real = @destination_of(old location, false)

  claim succeeds == (not real.names.is_empty() and @reached_at(real) is not none)
  claim if succeeds {
    real.is_at(location) and @ends_at(real.names, result.as_found(), false)
  }

  occupant = @find_existing(edit location, follows_last: false)
  if location.is_root() { fail location.error(:is_root) }
  occupant
}

// A listing alone would give the same answer, but may have many whiteouts to step over first, and a
// refused call can't move the bookmark past them. So the count of the upper volume's own names is
// asked first.
fn Union.is_empty_directory(self, location: Location) -> Bool {
  spec names = location.names()

  claim result == @shows_no_names_in(names)

  path = location.all_names()
  if directory_at(@upper, path) is some(id) {
    directory = @upper.directory(id)
    proof own_name_is_shown(self, names, directory)
    if directory.own_count > 0 { return false }
  }

  var listing = @listing(path, "")
  is_empty = listing.next() is none
  proof shown_name_counts(self, names, listing.last)
  is_empty
}

// A whiteout is left only where it hides something, so a build's temporary files leave no trace.
fn Union.delete(edit self, location: Location) {
  spec path = location.names()

  proved require @is_movable(path)
  claim @deletes(old self, path) and @upper.adds_no_data(old @upper)

  proof parent_is_directory(self, path)
  needs_whiteout = @has_beneath(location)
  parent = @copy_up_parent(location)
  spec before = self
  detached = @upper.detach(parent, location.name(), needs_whiteout)
  proof entry_keeps_bookmarks(before, @upper, path, parent)
  proof entry_detached(before, self, path, parent)
  proof agrees_outside(before.upper, @upper, path, parent, ancestor(path, 1))
  if detached is some(entry) { @discard(entry) }
  @advance_bookmark(parent, location)
}

fn Union.discard(edit self, take entry: Entry) {
  proved require @upper.is_detached(entry)
  claim @upper.is_pruned_from(old @upper)
  claim every other: AnyPath {
    identical(@shown(other.names), (old self).shown(other.names))
      and identical(entry_at(@upper, other.names), entry_at(old @upper, other.names))
  } by {
    agrees_when_pruned(old @upper, @upper, other.names)
  }

  @upper.discard(entry)
  proof pruning_keeps_bookmarks(old self, @upper)
}
