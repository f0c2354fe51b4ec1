// Deleting files and directories.

part of unionfs

// Removes a file or an empty directory.
pub fn Union.remove(edit self, path: Str) fails Error {
  location = Location.parse(path)
  if @require_movable(location) is :directory and not @is_empty_directory(location.names) {
    fail location.error(:not_empty)
  }

  @delete(location)
}

// Removes a file, or a directory and all that's in it. One whiteout hides a lower tree of any size.
pub fn Union.remove_all(edit self, path: Str) fails Error {
  location = Location.parse(path)
  _ = @require_movable(location)
  @delete(location)
}

// Fails unless there's something at the location that can be taken out of its parent.
fn Union.require_movable(self, location: Location) -> Kind {
  if location.names.is_empty() { fail location.error(:is_root) }

  match @find(location.names) {
    :file(_) => :file
    :directory(_) => :directory
    :missing(_) => fail location.error(:missing)
    :under_file => fail location.error(:not_a_directory)
  }
}

fn Union.delete(edit self, location: Location) {
  if @detach(location) is some(entry) { @upper.discard(entry) }
}

// Makes a name disappear, and returns the upper volume's entry for it if there was one. A whiteout
// is left only where it hides something, so a build's temporary files leave no trace.
fn Union.detach(edit self, location: Location) -> Entry? {
  needs_whiteout = @has_beneath(location)
  parent = @copy_up_directory(location.parent())
  @upper.detach(parent, location.name(), needs_whiteout)
}
