// Making directories.

part of unionfs

// Makes an empty directory, in one that exists.
pub fn Union.make_directory(edit self, path: Str) fails Error {
  location = Location.parse(path)
  match @find(location.names) {
    :file(_) | :directory(_) => fail location.error(:exists)
    :missing(1) => @create_directories(location.names, 1)
    :missing(_) => fail location.error(:missing)
    :under_file => fail location.error(:not_a_directory)
  }
}

// Makes a directory and any ancestors that are missing. It's fine if the directory exists already.
pub fn Union.make_directories(edit self, path: Str) fails Error {
  location = Location.parse(path)
  match @find(location.names) {
    :file(_) => fail location.error(:exists)
    :directory(_) => {}
    :missing(count) => @create_directories(location.names, count)
    :under_file => fail location.error(:not_a_directory)
  }
}

// Creates the last `count` of the names.
fn Union.create_directories(edit self, names: [Str], count: Size) {
  var id = @copy_up_directory(names[..names.size - count])
  for name in names[names.size - count..] {
    id = @upper.add_directory(id, name, volume.new_directory_attributes)
  }
}
