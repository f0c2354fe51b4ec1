// Paths, split into the names that lead from the root.

import ./errors { Error, Reason }

internal type Location {
  internal readonly path: Str,
  internal readonly names: List<Str>,
  // These keep what the path's ending says, which `names` leaves out.
  internal readonly must_be_directory: Bool,
  internal readonly last_name_is_dot: Bool,
}
  claim are_names(@names)

// The real path that links have led a location to. It owns its names, so that the union that holds
// those links can be changed.
internal type Detour {
  internal readonly names: List<Text>,
  internal readonly must_be_directory: Bool,
  // How many names at the end the caller spelled, after the last link that was followed.
  internal readonly spelled_count: Size,
}
  claim are_names(@names)

internal fn Detour.new(names: [Str], must_be_directory: Bool, spelled_count: Size) -> Detour {
  proved require are_names(names)
  claim result.names == names and result.must_be_directory == must_be_directory
  claim result.spelled_count == spelled_count

  Detour { names: names.map(name => copy name), must_be_directory, spelled_count }
}

internal spec fn are_names(names: [Str]) -> Bool {
  every name in names { not name.is_empty() and name != "." and name != ".." }
}

// A step is a name or "..".
internal spec fn are_steps(steps: [Str]) -> Bool {
  every step in steps { not step.is_empty() and step != "." }
}

internal spec fn is_valid_path(path: Str) -> Bool {
  not path.is_empty() and not path.has(0) and not path.parts('/').has("..")
}

// Such a path can only name a directory.
internal spec fn is_directory_path(path: Str) -> Bool {
  path.ends_with("/") or path.ends_with("/.")
}

// Whether a path may be given to a call that removes or renames.
internal spec fn is_movable_path(path: Str) -> Bool {
  is_valid_path(path) and path.parts('/').filter(name => not name.is_empty()).last() != "."
}

internal spec fn names_of(path: Str) -> [Str] {
  if Location.parse(path) returns location { location.names } else { [] }
}

// Every path starts at the root, with or without a slash. Doubled slashes and "." are skipped.
internal fn Location.parse(path: Str) -> Location {
  claim succeeds == is_valid_path(path)
  claim if succeeds {
    result.names.map(name => name.bytes)
      == path.parts('/').filter(name => not name.is_empty() and name != ".")
  }

  claim if succeeds {
    result.must_be_directory == is_directory_path(path)
      and result.last_name_is_dot == not is_movable_path(path)
  }

  // An empty path is usually an unset variable, and a name with a NUL would be cut short on a real
  // disk. A ".." would lead out of a directory that the caller has checked by its prefix.
  if path.is_empty() or path.has(0) { fail Error { path, reason: :invalid_path } }

  var names = List<Str>(), last_name_is_dot = false
  for name in path.split('/') {
    if name == ".." { fail Error { path, reason: :invalid_path } }
    if name.is_empty() { continue }
    last_name_is_dot = name == "."
    if not last_name_is_dot { names.push(name) }
  }

  Location { path, names, must_be_directory: ends_as_directory(path), last_name_is_dot }
}

internal fn ends_as_directory(path: Str) -> Bool { path.ends_with("/") or path.ends_with("/.") }

// Splits a link's target, which may hold "..".
internal fn steps_in(target: Str) -> List<Str> {
  claim are_steps(result)
  claim result.map(step => step.bytes)
    == target.parts('/').filter(step => not step.is_empty() and step != ".")

  target.split('/').filter(step => not step.is_empty() and step != ".")
}

// Parses a path that's to be removed, renamed or replaced. Whoever writes "d/." doesn't expect to
// lose d itself. The root is left for the caller to refuse, however it's spelled.
internal fn Location.parse_movable(path: Str) -> Location {
  location = Location.parse(path)
  if location.last_name_is_dot and not location.names.is_empty() {
    fail location.error(:invalid_path)
  }

  location
}

// Returns the real location, which still has the caller's spelling for its errors.
internal fn Location.after(take self, detour: Detour?) -> Location {
  claim if detour is some(real) {
    result.names == real.names and result.must_be_directory == real.must_be_directory
  } else {
    result.names == old @names and result.must_be_directory == old @must_be_directory
  }

  real = detour else return self
  var names = List<Str>()
  for name in real.names { names.push(name) }
  Location { ..self, names, must_be_directory: real.must_be_directory }
}

// The root has no name and no parent.
internal fn Location.name(self) -> Str {
  proved require not @names.is_empty()

  @names[@names.size - 1]
}

internal fn Location.parent(self) -> [Str] {
  proved require not @names.is_empty()

  @names[..@names.size - 1]
}

internal fn Location.is_within(self, other: Location) -> Bool {
  @names.first_items(other.names.size) == other.names
}

internal fn Location.error(self, reason: Reason) -> Error { Error { path: @path, reason } }
