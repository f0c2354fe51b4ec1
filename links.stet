// Making and reading symbolic links. following.stet follows them.

part of unionfs

// Makes a link at `path`. Its target is kept exactly, and needn't exist.
pub fn Union.make_link(edit self, path: Str, target: Str) fails Error {
  spec real = (old self).destination(path, false)
  spec names = real.names

  claim terminates
  claim succeeds
    == (real.admits_leaf()
      and not target.is_empty()
      and not target.has(0)
      and (old self).is_vacant(names))
  claim if succeeds {
    @shown(names) is some(:link(link))
      and link.target.value == target
      and link.attributes == Attributes { mode: 0o777 }
  }

  claim @differs_only_at(old self, names) and identical(@upper.contents, old @upper.contents)

  if target.is_empty() or target.has(0) { fail Error { path, reason: :invalid_path } }

  var location = Location.parse(path)
  @find_vacancy(edit location)
  location.require_leaf_allowed()
  link = Link { attributes: volume.new_link_attributes, target: Frozen.of(target) }
  @put_leaf(location, :link(link))
}

// Returns a link's target, as it was written.
pub fn Union.read_link(self, path: Str) -> Text fails Error {
  spec node = @reached_at(@destination(path, is_directory_path(path)))

  claim terminates
  claim succeeds == (node is some(:link(_)))
  claim if succeeds and node is some(:link(link)) { result == link.target.value }

  var location = Location.parse(path)
  occupant = @find_existing(edit location, follows_last: location.must_be_directory)
  :link(link) = occupant else fail location.error(:not_a_link)
  link.target.value
}

// Returns the path from the root to something that exists, with no links, dots or spare slashes.
pub fn Union.real_path(self, path: Str) -> Text fails Error {
  spec real = @destination(path, true)

  claim terminates
  claim succeeds == (@reached_at(real) is not none)
  claim if succeeds { result.bytes == "/".bytes + real.names.join("/").bytes }

  var location = Location.parse(path)
  _ = @find_existing(edit location, follows_last: true)
  location.plain_path()
}
