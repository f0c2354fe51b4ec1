// Paths, split into the names that lead from the root.

import ./errors { Error, Reason }

internal data Location { path: Str, names: List<Str> }

internal spec fn is_valid_path(path: Str) -> Bool {
  not path.is_empty() and not path.has(0) and not path.parts('/').has("..")
}

// Such a path can only name a directory.
internal spec fn is_directory_path(path: Str) -> Bool {
  path.ends_with("/") or path.ends_with("/.")
}

// Whether a path may be given to a call that removes or renames.
internal spec fn is_movable_path(path: Str) -> Bool {
  is_valid_path(path) and path.parts('/').filter(name => not name.is_empty()).last() != "."
}

internal spec fn names_of(path: Str) -> [Str] {
  if Location.parse(path) returns location { location.names } else { [] }
}

// Every path starts at the root, with or without a slash. Doubled slashes and "." are skipped.
internal fn Location.parse(path: Str) -> Location {
  claim succeeds == is_valid_path(path)
  claim if succeeds {
    every name in result.names { not name.is_empty() }
  }

  claim if succeeds {
    result.names.map(name => name.bytes)
      == path.parts('/').filter(name => not name.is_empty() and name != ".")
  }

  // An empty path is usually an unset variable, and a name with a NUL would be cut short on a real
  // disk. A ".." would lead out of a directory that the caller has checked by its prefix.
  if path.is_empty() or path.has(0) { fail Error { path, reason: :invalid_path } }

  var names = List<Str>()
  for name in path.split('/') {
    if name == ".." { fail Error { path, reason: :invalid_path } }
    if not name.is_empty() and name != "." { names.push(name) }
  }

  Location { path, names }
}

// The root has no name and no parent.
internal fn Location.name(self) -> Str {
  proved require not @names.is_empty()

  @names[@names.size - 1]
}

internal fn Location.parent(self) -> [Str] {
  proved require not @names.is_empty()

  @names[..@names.size - 1]
}

internal fn Location.is_within(self, other: Location) -> Bool {
  @names.first_items(other.names.size) == other.names
}

internal fn Location.error(self, reason: Reason) -> Error { Error { path: @path, reason } }
