// Changing attributes.

part of unionfs

// Sets those attributes of a file or a directory that are given. A lower file's bytes stay in their
// layer until they're changed.
pub fn Union.set_attributes(
  edit self,
  path: Str,
  mode: Mode? = none,
  owner: u32? = none,
  group: u32? = none,
  modified: Moment? = none,
) fails Error {
  // The writable volume holds exactly the file data that it held before.
  claim identical(@upper.contents, old @upper.contents)
  claim @stored_bytes() == (old self).stored_bytes()

  // Whatever the union shows can have its attributes changed.
  claim if (old self).status(path) returns found { succeeds == (found is not none) }

  location = Location.parse(path)
  match @find(location.names) {
    :file(found) => {
      var file = @refer_to(found)
      file.attributes = changed(file.attributes, mode, owner, group, modified)
      parent = @copy_up_directory(location.parent())
      _ = @upper.put(parent, location.name(), :file(file))
    }
    :directory(_) => {
      id = @copy_up_directory(location.names)
      attributes = changed(@upper.directory(id).attributes, mode, owner, group, modified)
      @upper.set_attributes(id, attributes)
    }
    :missing(_) => fail location.error(:missing)
    :under_file => fail location.error(:not_a_directory)
  }
}

fn changed(
  before: Attributes,
  mode: Mode?,
  owner: u32?,
  group: u32?,
  modified: Moment?,
) -> Attributes {
  Attributes {
    mode: mode else before.mode,
    owner: owner else before.owner,
    group: group else before.group,
    modified: modified else before.modified,
  }
}
