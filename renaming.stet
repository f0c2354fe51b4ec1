// Renaming files and directories.

part of unionfs

// Moves a file or a directory, as rename(2) does. A file may replace a file, and a directory may
// replace an empty directory. Nothing inside a directory is copied up, and nor are a file's bytes.
pub fn Union.rename(edit self, old_path: Str, new_path: Str) fails Error {
  source = Location.parse(old_path)
  target = Location.parse(new_path)
  kind = @require_movable(source)
  if source.names == target.names { return }
  @check_target(target, source, kind)

  entry: Entry = match kind {
    :file => :file(@refer_to(@require_file(source)))
    :directory => :directory(@prepare_to_move(source, target))
  }

  _ = @detach(source)
  parent = @copy_up_directory(target.parent())
  if @upper.put(parent, target.name(), entry) is some(replaced) { @upper.discard(replaced) }
}

fn Union.check_target(self, target: Location, source: Location, kind: Kind) {
  if target.names.is_empty() { fail target.error(:is_root) }
  if kind is :directory and target.is_within(source) { fail target.error(:into_itself) }

  match @find(target.names) {
    :missing(1) => {}
    :missing(_) => fail target.error(:missing)
    :under_file => fail target.error(:not_a_directory)
    :file(_) => if kind is :directory { fail target.error(:not_a_directory) }
    :directory(_) => {
      if kind is :file { fail target.error(:is_a_directory) }
      if not @is_empty_directory(target.names) { fail target.error(:not_empty) }
    }
  }
}

// Copies a directory up, and marks it so that it will show the same names at the target.
fn Union.prepare_to_move(edit self, source: Location, target: Location) -> Id<Directory> {
  id = @copy_up_directory(source.names)

  // The other kinds mean the same wherever the directory is.
  if @upper.directory(id).beneath is :same_name {
    @upper.set_beneath(id, @beneath_after_move(source, target))
  }

  id
}

fn Union.beneath_after_move(self, source: Location, target: Location) -> Beneath {
  var route = @route_beneath(source)
  lower_path = route.names.map(name => copy name)
  if route.search(self, @layers.size) is :directory(_) {
    :redirect(lower_path)
  } else if @has_beneath(target) {
    :opaque
  } else {
    :same_name
  }
}
