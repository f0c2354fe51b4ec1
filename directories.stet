// Making directories.

part of unionfs

// Makes an empty directory, in one that exists.
pub fn Union.make_directory(edit self, path: Str) fails Error {
  spec names = names_of(path)

  claim terminates
  claim succeeds == (is_valid_path(path) and (old self).is_vacant(names))
  claim if succeeds { @makes_directories(old self, names) }
  claim identical(@upper.contents, old @upper.contents)

  // It starts empty, whatever lies beneath it.
  claim if succeeds { @shows_nothing_inside(names) }

  location = Location.parse(path)
  match @find(location.names) {
    :file(_) | :directory(_) | :link(_, 0) => fail location.error(:exists)
    :missing(1) => @create_directories(location.names, 1)
    :missing(_) => fail location.error(:missing)
    :link(_, _) | :under_file => fail location.error(:not_a_directory)
  }
}

// Makes a directory and any ancestors that are missing. It's fine if the directory exists already.
pub fn Union.make_directories(edit self, path: Str) fails Error {
  spec names = names_of(path)

  claim terminates
  claim succeeds
    == (is_valid_path(path)
      and not (old self).shows_leaf(names)
      and not (old self).is_under_file(names))
  claim if succeeds { @makes_directories(old self, names) }
  claim identical(@upper.contents, old @upper.contents)
  claim if succeeds and (old self).shown(names) is none { @shows_nothing_inside(names) }

  location = Location.parse(path)
  proof ancestors_are_directories(self, names)
  match @find(location.names) {
    :file(_) | :link(_, 0) => fail location.error(:exists)
    :directory(_) => {}
    :missing(count) => @create_directories(location.names, count)
    :link(_, _) | :under_file => fail location.error(:not_a_directory)
  }
}

// Creates the last `count` of the names.
fn Union.create_directories(edit self, names: [Str], count: Size) {
  proved require are_names(names)
  proved require 1 <= count <= names.size and @shown(ancestor(names, count)) is some(:directory(_))
  proved require every fewer in 0..count { @shown(ancestor(names, fewer)) is none }
  claim @makes_directories(old self, names) and @shows_nothing_inside(names)
  claim identical(@upper.contents, old @upper.contents)

  first = names.size - count
  proof ancestors_are_directories(self, names[..first])
  var id = @copy_up_directory(names[..first])
  for at in first..names.size {
    invariant @makes_directories(old self, names[..at])
    invariant entry_at(@upper, names[..at]) is some(:directory(reached)) and reached == id

    prove (old self).shown(ancestor(names, names.size - 1 - at)) is none
    spec before = self
    spec parent = id
    id = @upper.add_directory(id, names[at], volume.new_directory_attributes)
    proof directory_made(old self, before, self, names[..at + 1], parent)
  }

  prove ancestor(names, 0) == names and names[..names.size] == names
  proof made_directory_is_empty(old self, self, names)
}
