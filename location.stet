// Paths, split into the names that lead from the root.

import ./errors { Error, Reason }

// Where a call acts. It starts as the caller spelled it, and following.stet moves it to the real
// path.
internal type Location {
  internal readonly path: Str,  // As the caller spelled it, for errors.
  stored_names: StoredNames,
  // How many names at the end the caller spelled, after the last link that was followed.
  internal readonly spelled_count: Size,
  // These keep what the path's ending says, which the names leave out.
  internal readonly must_be_directory: Bool,
  internal readonly last_name_is_dot: Bool,
}
  claim are_names(@names())

// Names from a link are copied, so that the union that holds it can be changed. Copying the
// caller's too would slow every call down.
type StoredNames = borrowed(List<Str>) | copied(List<Text>)

internal spec fn Location.names(self) -> [Str] {
  match @stored_names {
    :borrowed(names) => names
    :copied(names) => names
  }
}

internal spec fn are_names(names: [Str]) -> Bool {
  every name in names { not name.is_empty() and name != "." and name != ".." }
}

// A step is a name or "..".
internal spec fn are_steps(steps: [Str]) -> Bool {
  every step in steps { not step.is_empty() and step != "." }
}

internal spec fn is_valid_path(path: Str) -> Bool {
  not path.is_empty() and not path.has(0) and not path.parts('/').has("..")
}

// Such a path can only name a directory.
internal spec fn is_directory_path(path: Str) -> Bool {
  path.ends_with("/") or path.ends_with("/.")
}

// Whether a path may be given to a call that removes or renames.
internal spec fn is_movable_path(path: Str) -> Bool {
  is_valid_path(path) and path.parts('/').filter(name => not name.is_empty()).last() != "."
}

internal spec fn names_of(path: Str) -> [Str] {
  if Location.parse(path) returns location { location.names() } else { [] }
}

// Every path starts at the root, with or without a slash. Doubled slashes and "." are skipped.
internal fn Location.parse(path: Str) -> Location {
  claim succeeds == is_valid_path(path)
  claim if succeeds {
    result.names().map(name => name.bytes)
      == path.parts('/').filter(name => not name.is_empty() and name != ".")
  }

  claim if succeeds {
    result.must_be_directory == is_directory_path(path)
      and result.last_name_is_dot == not is_movable_path(path)
      and result.spelled_count == result.names().size
  }

  // An empty path is usually an unset variable, and a name with a NUL would be cut short on a real
  // disk. A ".." would lead out of a directory that the caller has checked by its prefix.
  if path.is_empty() or path.has(0) { fail Error { path, reason: :invalid_path } }

  var names = List<Str>(), last_name_is_dot = false
  for name in path.split('/') {
    if name == ".." { fail Error { path, reason: :invalid_path } }
    if name.is_empty() { continue }
    last_name_is_dot = name == "."
    if not last_name_is_dot { names.push(name) }
  }

  Location {
    path,
    spelled_count: names.size,
    stored_names: :borrowed(names),
    must_be_directory: ends_as_directory(path),
    last_name_is_dot,
  }
}

internal fn ends_as_directory(path: Str) -> Bool { path.ends_with("/") or path.ends_with("/.") }

// Splits a link's target, which may hold "..".
internal fn steps_in(target: Str) -> List<Str> {
  claim are_steps(result)
  claim result.map(step => step.bytes)
    == target.parts('/').filter(step => not step.is_empty() and step != ".")

  target.split('/').filter(step => not step.is_empty() and step != ".")
}

// Parses a path that's to be removed, renamed or replaced. Whoever writes "d/." doesn't expect to
// lose d itself. The root is left for the caller to refuse, however it's spelled.
internal fn Location.parse_movable(path: Str) -> Location {
  location = Location.parse(path)
  if location.last_name_is_dot and not location.is_root() { fail location.error(:invalid_path) }

  location
}

// Moves to the real path that links have led to.
internal fn Location.move_to(
  edit self,
  take names: List<Text>,
  must_be_directory: Bool,
  spelled_count: Size,
) {
  proved require are_names(names)
  claim @names() == old names and @must_be_directory == must_be_directory
  claim @spelled_count == spelled_count

  @stored_names = :copied(names)
  @must_be_directory = must_be_directory
  @spelled_count = spelled_count
}

// How many names lead here from the root.
internal fn Location.depth(self) -> Size {
  claim result == @names().size

  match @stored_names {
    :borrowed(names) => names.size
    :copied(names) => names.size
  }
}

internal fn Location.is_root(self) -> Bool { @depth() == 0 }

internal fn Location.name_at(self, at: Size) -> Str {
  proved require at < @depth()
  claim result == @names()[at]

  match @stored_names {
    :borrowed(names) => names[at]
    :copied(names) => names[at]
  }
}

internal fn Location.first_names(self, count: Size) -> List<Str> {
  proved require count <= @depth()
  claim result == @names()[..count]

  match @stored_names {
    :borrowed(names) => copy names[..count]
    :copied(names) => borrow_each(names[..count])
  }
}

internal fn borrow_each(names: [Text]) -> List<Str> {
  claim result == names

  var borrowed = List<Str>()
  for name in names { borrowed.push(name) }
  borrowed
}

internal fn Location.all_names(self) -> List<Str> { @first_names(@depth()) }

// The root has no name and no parent.
internal fn Location.name(self) -> Str {
  proved require not @is_root()

  @name_at(@depth() - 1)
}

internal fn Location.parent(self) -> List<Str> {
  proved require not @is_root()

  @first_names(@depth() - 1)
}

internal fn Location.is_within(self, other: Location) -> Bool {
  claim result == other.names().is_prefix_of(@names())

  if other.depth() > @depth() { return false }
  for at in 0..other.depth() {
    if @name_at(at) != other.name_at(at) { return false }
  }

  true
}

internal fn Location.is_same_as(self, other: Location) -> Bool {
  claim result == (@names() == other.names())

  @depth() == other.depth() and @is_within(other)
}

// Spells the path from the root, with no dots or spare slashes.
internal fn Location.plain_path(self) -> Text {
  claim result.bytes == "/".bytes + @names().join("/").bytes

  match @stored_names {
    :borrowed(names) => "/{names.join("/")}"
    :copied(names) => "/{names.join("/")}"
  }
}

// Fails if a file or a link can't be here, because of how the path or a link's target ends.
internal fn Location.require_leaf_allowed(self) {
  if @must_be_directory { fail @error(:not_a_directory) }
}

internal fn Location.error(self, reason: Reason) -> Error { Error { path: @path, reason } }
