// Paths, split into the names that lead from the root.

import ./errors { Error, Reason }

internal data Location { path: Str, names: List<Str> }

// Every path starts at the root, with or without a slash. Doubled slashes and "." are skipped.
internal fn Location.parse(path: Str) -> Location {
  // An empty path is usually an unset variable, and a name with a NUL would be cut short on a real
  // disk. A ".." would lead out of a directory that the caller has checked by its prefix.
  if path.is_empty() or path.has(0) { fail Error { path, reason: :invalid_path } }

  var names = List<Str>()
  for name in path.split('/') {
    if name == ".." { fail Error { path, reason: :invalid_path } }
    if not name.is_empty() and name != "." { names.push(name) }
  }

  Location { path, names }
}

// The root has no name and no parent.
internal fn Location.name(self) -> Str { @names[@names.size - 1] }
internal fn Location.parent(self) -> [Str] { @names[..@names.size - 1] }

internal fn Location.is_within(self, other: Location) -> Bool {
  @names.first_items(other.names.size) == other.names
}

internal fn Location.error(self, reason: Reason) -> Error { Error { path: @path, reason } }
