// Lemmas about the definitions in meaning.stet.

part of unionfs

// Once a path has left a volume's directories, the rest of it passes through to the next volume.
proof fn passes_through(holder: Volume, path: [Str], inside: Int, end: Int) {
  require 0 <= inside <= end <= path.size
  require entry_at(holder, path[..inside]) is not some(:directory(_))
  decreases end
  claim end == inside or entry_at(holder, path[..end]) is none
  claim path_beneath(holder, path[..end])
    == joined(path_beneath(holder, path[..inside]), path[inside..end])

  if end > inside { passes_through(holder, path, inside, end - 1) }
}

// What a volume has for the next name of a path, when `left` more come after that one.
proof fn crossing_step(holder: Volume, path: [Str], left: Int, directory: Directory) {
  require 0 <= left < path.size, is_directory_at(holder, ancestor(path, left + 1), directory)

  spec here = ancestor(path, left)
  spec name = path[path.size - 1 - left]

  claim identical(entry_at(holder, here), directory.entries.value(name))
  claim inherited_path(holder, here)
    == joined(path_beneath(holder, ancestor(path, left + 1)), [name])
  claim if entry_at(holder, here) is not some(:directory(_)) {
    path_beneath(holder, path) == joined(path_beneath(holder, here), path[here.size..])
  } by {
    passes_through(holder, path, here.size, path.size)
  }

  claim every count in 0..left {
    if entry_at(holder, here) is not some(:directory(_)) {
      entry_at(holder, ancestor(path, count)) is none
        and path_beneath(holder, ancestor(path, count))
          == joined(path_beneath(holder, here), path[here.size..path.size - count])
    }
  } by {
    passes_through(holder, path, here.size, path.size - count)
  }
}

// What a volume has for a name in a directory, and what it leaves to the volumes beneath.
proof fn child_step(holder: Volume, path: [Str], name: Str) {
  claim identical(
    entry_at(holder, path + [name]),
    if entry_at(holder, path) is some(:directory(id)) { holder.entry_in(id, name) } else { none },
  )
  claim inherited_path(holder, path + [name]) == joined(path_beneath(holder, path), [name])
  claim match entry_at(holder, path + [name]) {
    none => path_beneath(holder, path + [name]) == joined(path_beneath(holder, path), [name])
    some(:directory(_)) => true
    else => path_beneath(holder, path + [name]) is none
  }
}
