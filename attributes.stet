// Changing attributes.

part of unionfs

// Sets those attributes of a file, a directory or a link that are given. A lower file's bytes stay
// in their layer until they're changed. With `follow_link: false`, a last link is changed itself,
// unless it's spelled as a directory.
pub fn Union.set_attributes(
  edit self,
  path: Str,
  mode: Mode? = none,
  owner: u32? = none,
  group: u32? = none,
  modified: Moment? = none,
  follow_link: Bool = true,
) fails Error {
  spec real = (old self).destination(path, follow_link or is_directory_path(path))
  spec names = real.names

  claim terminates

  // It has the attributes that were given, and keeps its others and its bytes. Nothing else
  // changes.
  claim if succeeds {
    match ((old self).shown(names), @shown(names)) {
      (some(:file(before, old_bytes)), some(:file(after, bytes))) =>
        is_changed(before, after, mode, owner, group, modified) and identical(bytes, old_bytes)
      (some(:directory(before)), some(:directory(after))) =>
        is_changed(before, after, mode, owner, group, modified)
      (some(:link(before)), some(:link(after))) => is_changed(
        before.attributes, after.attributes, mode, owner, group, modified,
      ) and after.target.value == before.target.value
      else => false
    }
  }

  claim @differs_only_at(old self, names)

  // The writable volume holds exactly the file data that it held before.
  claim identical(@upper.contents, old @upper.contents)

  // Whatever the union shows can have its attributes changed.
  claim succeeds == ((old self).reached_at(real) is not none)
  claim if succeeds { @respects_spelling(old self, real) }

  var location = Location.parse(path)
  match @find_existing(edit location, follows_last: follow_link or location.must_be_directory) {
    :file(shown) => {
      var file = @refer_to(shown)
      file.attributes = changed(file.attributes, mode, owner, group, modified)
      @put_leaf(location, :file(file))
    }
    :directory(_) => {
      id = @copy_up_directory(location, location.depth())
      attributes = changed(@upper.directory(id).attributes, mode, owner, group, modified)
      spec before = self
      @upper.set_attributes(id, attributes)
      proof records_keep_bookmarks(before, @upper)
      proof attributes_set(before, self, location.names(), id)
    }
    :link(link) => {
      attributes = changed(link.attributes, mode, owner, group, modified)
      @put_leaf(location, :link(Link { attributes, target: link.target }))
    }
  }
}

spec fn is_changed(
  before: Attributes,
  after: Attributes,
  mode: Mode?,
  owner: u32?,
  group: u32?,
  modified: Moment?,
) -> Bool {
  (if mode is some(given) { after.mode == given } else { after.mode == before.mode })
    and (if owner is some(given) { after.owner == given } else { after.owner == before.owner })
    and (if group is some(given) { after.group == given } else { after.group == before.group })
    and if modified is some(given) {
      after.modified == given
    } else {
      after.modified == before.modified
    }
}

fn changed(
  before: Attributes,
  mode: Mode?,
  owner: u32?,
  group: u32?,
  modified: Moment?,
) -> Attributes {
  Attributes {
    mode: mode else before.mode,
    owner: owner else before.owner,
    group: group else before.group,
    modified: modified else before.modified,
  }
}
