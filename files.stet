// Reading and writing files.

part of unionfs

// A file with holes can be far larger than memory, and running out would end the whole program.
const default_max_size = 1 << 30

// Returns a whole file. One that's larger than `max_size`, which is 2^30 bytes unless you give it,
// fails with :too_large.
pub fn Union.read(self, path: Str, max_size: Size = default_max_size) -> List<u8> fails Error {
  spec node = @reached_at(@destination(path, true))

  claim terminates
  claim succeeds == (node is some(:file(_, shown)) and shown.size <= max_size)
  claim if succeeds and node is some(:file(_, shown)) {
    result.size == shown.size and every at in 0..result.size { result[at] == shown.byte(at) }
  }

  var location = Location.parse(path)
  found = @resolve(edit location, follows_last: true)
  contents = @contents_of(found.require_file(path))
  if contents.size > max_size { fail Error { path, reason: :too_large } }

  var bytes = List.filled(contents.size, u8(0))
  _ = contents.read_at(0, edit bytes)
  bytes
}

// Fills the buffer, or as much of it as the file has left, and returns how many bytes that took.
pub fn Union.read_at(self, path: Str, offset: Size, edit buffer: [u8]) -> Size fails Error {
  spec node = @reached_at(@destination(path, true))

  claim terminates
  claim succeeds == (node is some(:file(_, _)))
  claim if succeeds and node is some(:file(_, shown)) {
    result == min(buffer.size, max(shown.size - offset, 0))
      and every at in 0..result { buffer[at] == shown.byte(offset + at) }
  }

  claim every at in (if succeeds { result } else { 0 })..buffer.size {
    buffer[at] == (old buffer)[at]
  }

  var location = Location.parse(path)
  found = @resolve(edit location, follows_last: true)
  @contents_of(found.require_file(path)).read_at(offset, edit buffer)
}

// Creates a file, or replaces the bytes of one and keeps its attributes.
pub fn Union.write(edit self, path: Str, bytes: [u8]) fails Error {
  spec real = (old self).destination(path, true)
  spec names = real.names

  claim terminates
  claim succeeds
    == (real.admits_leaf() and ((old self).shows_file(names) or (old self).is_vacant(names)))
  claim if succeeds {
    @edits_file(old self, names) and @bytes_at(names).is_written(Contents(), 0, bytes)
  }

  var location = Location.parse(path)
  found = @resolve(edit location, follows_last: true)
  match @file_or_vacancy(location, found) {
    some(file) => {
      id = @copy_up_contents(location, file, 0)
      @write_own(proof_only(names), id, 0, bytes)
    }
    none => @create_file(location, bytes)
  }
}

// Adds to the end of a file, and creates it if it's missing.
pub fn Union.append(edit self, path: Str, bytes: [u8]) fails Error {
  spec real = (old self).destination(path, true)
  spec names = real.names
  spec before = (old self).bytes_at(names)

  claim terminates
  claim succeeds
    == (real.admits_leaf()
      and ((old self).shows_file(names) or (old self).is_vacant(names))
      and before.size + bytes.size <= 1 << 56)
  claim if succeeds {
    @edits_file(old self, names) and @bytes_at(names).is_written(before, before.size, bytes)
  }

  var location = Location.parse(path)
  found = @resolve(edit location, follows_last: true)
  match @file_or_vacancy(location, found) {
    some(file) => @write_into(location, file, @upper.contents_of(file).size, bytes)
    none => @create_file(location, bytes)
  }
}

// Overwrites part of a file that exists. Writing past its end leaves a hole, which reads as zeros.
pub fn Union.write_at(edit self, path: Str, offset: Size, bytes: [u8]) fails Error {
  spec real = (old self).destination(path, true)
  spec names = real.names

  claim terminates
  claim succeeds
    == (real.admits_leaf() and (old self).shows_file(names) and offset + bytes.size <= 1 << 56)
  claim if succeeds {
    @edits_file(old self, names)
      and @bytes_at(names).is_written((old self).bytes_at(names), offset, bytes)
  }

  var location = Location.parse(path)
  found = @resolve(edit location, follows_last: true)
  @write_into(location, @refer_to(found.require_file(path)), offset, bytes)
}

// Cuts a file short, or extends it with a hole.
pub fn Union.resize(edit self, path: Str, size: Size) fails Error {
  spec real = (old self).destination(path, true)
  spec names = real.names

  claim terminates
  claim succeeds == (real.admits_leaf() and (old self).shows_file(names))
  claim if succeeds {
    @edits_file(old self, names) and @bytes_at(names).is_resized((old self).bytes_at(names), size)
  }

  var location = Location.parse(path)
  found = @resolve(edit location, follows_last: true)
  file = @refer_to(found.require_file(path))
  if size != @upper.contents_of(file).size { _ = @copy_up_contents(location, file, size) }
}

// Returns the file at a location, or none if one could be created there.
fn Union.file_or_vacancy(self, location: Location, found: Found) -> File? {
  spec path = location.names()

  proved require @resolves_to(path, location.must_be_directory, found) and found is not :link(_, _)
  claim succeeds == (not location.must_be_directory and (@shows_file(path) or @is_vacant(path)))
  claim if succeeds {
    if result is some(file) { @stands_for(path, file) } else { @is_vacant(path) }
  }

  match found {
    :file(file) => @refer_to(file)
    :directory(_) => fail location.error(:is_a_directory)
    :missing(1) if location.must_be_directory => fail location.error(:not_a_directory)
    :missing(1) => none
    :missing(_) => fail location.error(:missing)
    :link(_, _) | :under_file => fail location.error(:not_a_directory)
  }
}

fn Union.create_file(edit self, location: Location, bytes: [u8]) {
  spec path = location.names()

  proved require @is_vacant(path)
  claim @edits_file(old self, path) and @bytes_at(path).is_written(Contents(), 0, bytes)

  id = @add_file(location, volume.new_file_attributes, Contents())
  @write_own(proof_only(path), id, 0, bytes)
}

fn Union.write_into(edit self, location: Location, file: File, offset: Size, bytes: [u8]) {
  spec path = location.names()

  proved require @stands_for(path, file)
  claim succeeds == (offset + bytes.size <= 1 << 56)
  claim if succeeds {
    @edits_file(old self, path)
      and @bytes_at(path).is_written((old self).bytes_at(path), offset, bytes)
  } else {
    identical(self, old self)
  }

  if Size.of(offset + bytes.size) is none { fail location.error(:too_large) }
  if bytes.is_empty() { return }
  id = @copy_up_contents(location, file, @upper.contents_of(file).size)
  @write_own(proof_only(path), id, offset, bytes)
}

// Writes to a file whose bytes are in the upper volume.
fn Union.write_own(
  edit self,
  path: ProofOnly<List<Str>>,
  id: Id<Contents>,
  offset: Size,
  bytes: [u8],
) {
  proved require @owns_bytes(path, id) and offset + bytes.size <= 1 << 56
  claim @edits_file(old self, path)
  claim @bytes_at(path).is_written((old self).bytes_at(path), offset, bytes)

  @upper.write_at(id, offset, bytes)
  proof bytes_changed(old self, self, path, id)
}
