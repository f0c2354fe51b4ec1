// The rules that one call's own claims can't state.
//
// Each ordinary function makes the calls that a user would, and its claims say what they see. Only
// a test calls those. The two lemmas at the end make no calls: they say where a path leads.

part of unionfs

// A listing shows each visible name exactly once, from the highest layer that has it.
fn whole_listing(union: Union, path: Str, after: Str) -> List<Item> {
  from union
  spec place = Place { union, path: union.destination(path, true).names }

  claim if succeeds {
    every later in 0..result.size {
      every earlier in 0..later { result[earlier].name < result[later].name }
    }
  }

  claim if succeeds {
    every item in result { item.name > after and place.status(item.name) == item.status }
  }

  claim if succeeds {
    every name: Text {
      if name > after and place.status(name) is not none {
        any item in result { item.name == name }
      }
    }
  }

  var listing = union.list(path, after), items = List<Item>()
  while listing.next() is some(item) {
    invariant identical(listing.place, place) and listing.last >= after
    invariant every seen in items {
      after < seen.name <= listing.last and place.status(seen.name) == seen.status
    }

    invariant every name: Text {
      if after < name <= listing.last and place.status(name) is not none {
        any seen in items { seen.name == name }
      }
    }

    items.push(item)
  }

  items
}

// A directory that's deleted can be made again, and then lists nothing, whatever lies beneath it.
fn remade_directory_is_empty(take union: Union, path: Str) -> Bool {
  spec names = names_of(path)

  // A path with links in it may lead elsewhere afterward, if a target passed through what's
  // deleted.
  claim if (old union).names_movable(path) and (old union).has_no_link_above(names) {
    succeeds and result
  }

  proof parent_is_directory(union, names)
  proof plain_path_leads_to_itself(union, path, false)
  union.remove_all(path)
  proof plain_path_leads_to_itself(union, path, false)
  union.make_directory(path)
  proof plain_path_leads_to_itself(union, path, true)
  var listing = union.list(path)
  listing.next() is none
}

// A directory can be removed just when its listing is empty, the root and refused spellings apart.
fn is_removed_just_when_empty(take union: Union, path: Str) -> Bool {
  spec names = (old union).destination(path, false).names

  claim if (old union).names_movable(path) and not (old union).shows_leaf(names) {
    succeeds and result
  }

  proof has_one_destination(union, path)
  var listing = union.list(path)
  is_empty = listing.next() is none
  proof shown_name_counts(union, names, listing.last)
  prove union.shows_link(names) or is_empty == union.shows_no_names_in(names)
  union.remove(path) catch _ { return not is_empty }
  is_empty
}

// Sealing a union, and stacking that layer on its layers, changes nothing that it shows. So what
// was deleted stays deleted, and what was written or renamed stays so.
fn restacked(union: Union) -> Union {
  claim every path: AnyPath { identical(result.shown(path.names), union.shown(path.names)) } by {
    ignores_higher_layers(
      union.layers,
      result.layers,
      union.layers.size,
      path_beneath(union.upper, path.names),
    )
  }

  var layers = copy union.layers
  layers.push((copy union).seal())
  Union(layers)
}

// A layer that lists no changes changes nothing that's shown, wherever it's stacked.
fn with_and_without(layer: Layer, below: List<Layer>, above: List<Layer>) -> (Union, Union) {
  claim every path: AnyPath {
    if layer.changes() returns listed and listed.is_empty() {
      identical(result.0.shown(path.names), result.1.shown(path.names))
    }
  } by {
    if layer.volume.value.is_blank() {
      blank_layer_keeps_root(layer, below, above)
      blank_layer_is_ignored(layer, below, above, above.size, path.names)
    }
  }

  (Union(below + [layer] + above), Union(below + above))
}

// Removing a link changes nothing else, wherever the link points.
fn link_is_removed_alone(take union: Union, path: Str, as_tree: Bool) -> Union {
  spec place = (old union).destination(path, false).names

  claim if succeeds and (old union).shows_link(place) { result.differs_only_at(old union, place) }

  proof leaf_has_nothing_inside(union, place)
  if as_tree { union.remove_all(path) } else { union.remove(path) }
  union
}

// Renaming a link, or renaming onto one, changes just the two paths that were named.
fn link_is_renamed_alone(take union: Union, old_path: Str, new_path: Str) -> Union {
  spec source = (old union).destination(old_path, false).names
  spec target = (old union).destination(new_path, false).names

  claim if succeeds and ((old union).shows_link(source) or (old union).shows_link(target)) {
    source == target or every other: AnyPath {
      other.names == source
        or other.names == target
        or identical(result.shown(other.names), (old union).shown(other.names))
    }
  }

  spec before = union
  union.rename(old_path, new_path)
  proof leaf_moves_alone(before, union, source, target)
  union
}

// No rename cuts a directory off from the root, or loses what was in it.
fn rename_loses_nothing(take union: Union, old_path: Str, new_path: Str) -> Union {
  spec source = (old union).destination(old_path, false).names
  spec target = (old union).destination(new_path, false).names

  claim if succeeds { result.loses_nothing(old union, source, target) }

  spec before = union
  union.rename(old_path, new_path)
  proof nothing_is_lost(before, union, source, target)
  union
}

// With no `max_size`, a read returns any file of up to 2^30 bytes, and never more than that.
fn read_by_default(union: Union, path: Str) -> List<u8> {
  claim if succeeds { result.size <= 1 << 30 }
  claim if union.status(path) returns some(status) and status.kind is :file {
    succeeds == (status.size <= 1 << 30)
  }

  union.read(path)
}

// A path that meets no link leads where it says, so each call's claims hold of it as it's spelled.
pub proof fn plain_path_leads_to_itself(union: Union, path: Str, follows_last: Bool) {
  spec names = names_of(path)
  spec real = union.destination(path, follows_last)

  claim if is_valid_path(path)
      and union.has_no_link_above(names)
      and not (follows_last and union.shows_link(names)) {
    real.is_reached() and real.names == names and real.must_be_directory == is_directory_path(path)
  }

  if Location.parse(path) returns location and union.passes(location.names(), [], follows_last) {
    leads_to_itself(union, location, follows_last)
  }
}

// No link makes a path's ending count for less. If a last link isn't followed, the call acts on the
// name that the caller gave.
pub proof fn links_keep_the_spelling(union: Union, path: Str, follows_last: Bool) {
  spec names = names_of(path)
  spec real = union.destination(path, follows_last)

  claim if real.is_reached() and is_directory_path(path) { real.must_be_directory }
  claim if real.is_reached() and not follows_last and not names.is_empty() {
    real.names.last() == names.last() and real.must_be_directory == is_directory_path(path)
  }

  if Location.parse(path) returns location {
    keeps_its_end(union, start_of(location), location.names(), 40, follows_last)
  }
}
