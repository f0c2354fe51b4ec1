// Reading and writing files.

part of unionfs

// A file with holes can be far larger than memory, and running out would end the whole program.
const default_max_size = 1 << 30

// Returns a whole file. One that's larger than `max_size`, which is 2^30 bytes unless you give it,
// fails with :too_large.
pub fn Union.read(self, path: Str, max_size: Size = default_max_size) -> List<u8> fails Error {
  spec node = @reached_at(@destination(path, true))

  claim terminates
  claim succeeds == (node is some(:file(_, shown)) and shown.size <= max_size)
  claim if succeeds and node is some(:file(_, shown)) {
    result.size == shown.size and every at in 0..result.size { result[at] == shown.byte(at) }
  }

  var location = Location.parse(path)
  contents = @contents_of(@find_file(edit location))
  if contents.size > max_size { fail Error { path, reason: :too_large } }

  var bytes = List.filled(contents.size, u8(0))
  _ = contents.read_at(0, edit bytes)
  bytes
}

// Fills the buffer, or as much of it as the file has left, and returns how many bytes that took.
pub fn Union.read_at(self, path: Str, offset: Size, edit buffer: [u8]) -> Size fails Error {
  spec node = @reached_at(@destination(path, true))

  claim terminates
  claim succeeds == (node is some(:file(_, _)))
  claim if succeeds and node is some(:file(_, shown)) {
    result == min(buffer.size, max(shown.size - offset, 0))
      and every at in 0..result { buffer[at] == shown.byte(offset + at) }
  }

  claim every at in (if succeeds { result } else { 0 })..buffer.size {
    buffer[at] == (old buffer)[at]
  }

  var location = Location.parse(path)
  @contents_of(@find_file(edit location)).read_at(offset, edit buffer)
}

// Creates a file, or replaces the bytes of one and keeps its attributes.
pub fn Union.write(edit self, path: Str, bytes: [u8]) fails Error {
  spec real = (old self).destination(path, true)
  spec names = real.names

  claim terminates
  claim succeeds
    == (real.admits_leaf() and ((old self).shows_file(names) or (old self).is_vacant(names)))
  claim if succeeds {
    @edits_file(old self, names) and @bytes_at(names).is_written(Contents(), 0, bytes)
  }

  var location = Location.parse(path)
  match @find_file_or_vacancy(edit location) {
    some(file) => {
      id = @copy_up_contents(location, file, 0)
      @write_own(proof_only(names), id, 0, bytes)
    }
    none => @create_file(location, bytes)
  }
}

// Adds to the end of a file, and creates it if it's missing.
pub fn Union.append(edit self, path: Str, bytes: [u8]) fails Error {
  spec real = (old self).destination(path, true)
  spec names = real.names
  spec before = (old self).bytes_at(names)

  claim terminates
  claim succeeds
    == (real.admits_leaf()
      and ((old self).shows_file(names) or (old self).is_vacant(names))
      and before.size + bytes.size <= 1 << 56)
  claim if succeeds {
    @edits_file(old self, names) and @bytes_at(names).is_written(before, before.size, bytes)
  }

  var location = Location.parse(path)
  match @find_file_or_vacancy(edit location) {
    some(file) => @write_into(location, file, @upper.contents_of(file).size, bytes)
    none => @create_file(location, bytes)
  }
}

// Overwrites part of a file that exists. Writing past its end leaves a hole, which reads as zeros.
pub fn Union.write_at(edit self, path: Str, offset: Size, bytes: [u8]) fails Error {
  spec real = (old self).destination(path, true)
  spec names = real.names

  claim terminates
  claim succeeds
    == (real.admits_leaf() and (old self).shows_file(names) and offset + bytes.size <= 1 << 56)
  claim if succeeds {
    @edits_file(old self, names)
      and @bytes_at(names).is_written((old self).bytes_at(names), offset, bytes)
  }

  var location = Location.parse(path)
  file = @refer_to(@find_file(edit location))
  @write_into(location, file, offset, bytes)
}

// Cuts a file short, or extends it with a hole.
pub fn Union.resize(edit self, path: Str, size: Size) fails Error {
  spec real = (old self).destination(path, true)
  spec names = real.names

  claim terminates
  claim succeeds == (real.admits_leaf() and (old self).shows_file(names))
  claim if succeeds {
    @edits_file(old self, names) and @bytes_at(names).is_resized((old self).bytes_at(names), size)
  }

  var location = Location.parse(path)
  file = @refer_to(@find_file(edit location))
  if size != @upper.contents_of(file).size { _ = @copy_up_contents(location, file, size) }
}

// Moves a location to its real path, and returns the file that's there.
fn Union.find_file(self, edit location: Location) -> FoundFile {
  from self
  spec real = @destination_of(old location, true)

  claim succeeds == (real.admits_leaf() and @shows_file(real.names))
  claim if succeeds { real.is_at(location) and @is_file_at(real.names, result) }

  // A last link is followed, so only a directory can be there instead.
  :file(file) =
    @find_existing(edit location, follows_last: true) else fail location.error(:is_a_directory)
  file
}

// The same, for a call that may create the file. Returns none if it could.
inline fn Union.find_file_or_vacancy(self, edit location: Location) -> File? {
  spec real = @destination_of(old location, true)

  claim succeeds == (real.admits_leaf() and (@shows_file(real.names) or @is_vacant(real.names)))
  claim if succeeds {
    real.is_at(location)
      and if result is some(file) { @stands_for(real.names, file) } else { @is_vacant(real.names) }
  }

  occupant = @follow_links(edit location, follows_last: true).occupant(location)
  if occupant is some(:directory(_)) { fail location.error(:is_a_directory) }
  location.require_leaf_allowed()
  if occupant is some(:file(file)) { @refer_to(file) } else { none }
}

fn Union.create_file(edit self, location: Location, bytes: [u8]) {
  spec path = location.names()

  proved require @is_vacant(path)
  claim @edits_file(old self, path) and @bytes_at(path).is_written(Contents(), 0, bytes)

  id = @add_file(location, volume.new_file_attributes, Contents())
  @write_own(proof_only(path), id, 0, bytes)
}

fn Union.write_into(edit self, location: Location, file: File, offset: Size, bytes: [u8]) {
  spec path = location.names()

  proved require @stands_for(path, file)
  claim succeeds == (offset + bytes.size <= 1 << 56)
  claim if succeeds {
    @edits_file(old self, path)
      and @bytes_at(path).is_written((old self).bytes_at(path), offset, bytes)
  } else {
    identical(self, old self)
  }

  if Size.of(offset + bytes.size) is none { fail location.error(:too_large) }
  if bytes.is_empty() { return }
  id = @copy_up_contents(location, file, @upper.contents_of(file).size)
  @write_own(proof_only(path), id, offset, bytes)
}

// Writes to a file whose bytes are in the upper volume.
fn Union.write_own(
  edit self,
  path: ProofOnly<List<Str>>,
  id: Id<Contents>,
  offset: Size,
  bytes: [u8],
) {
  proved require @owns_bytes(path, id) and offset + bytes.size <= 1 << 56
  claim @edits_file(old self, path)
  claim @bytes_at(path).is_written((old self).bytes_at(path), offset, bytes)

  @upper.write_at(id, offset, bytes)
  proof bytes_changed(old self, self, path, id)
}
