// What a stack of volumes shows at each path. The package's claims are written in these terms, and
// none of this is compiled.

part of unionfs

spec type Node = file(Attributes, Contents) | directory(Attributes) | link(Link)

// What the upper volume has, or else what the layers show beneath it. This follows no links.
spec fn Union.shown(self, path: [Str]) -> Node? { shown_over(@layers, @upper, path) }

spec fn shown_over(layers: [Layer], upper: Volume, path: [Str]) -> Node? {
  node_at(upper, path) else lower_node(layers, path_beneath(upper, path))
}

// Where a path leads, once its links have been followed. The names needn't exist.
spec data Destination {
  names: [Str],
  must_be_directory: Bool,
  // How many names the caller spelled after the last link that was followed.
  spelled_count: Int,
  end: End = :reached,
}

// At a dead end, ".." was to lead out of something that isn't a directory.
spec type End = reached | invalid_path | dead_end | too_many_links

spec fn Destination.is_reached(self) -> Bool { @end is :reached }

// Whether a file or a link may be there, as the path and the targets are spelled.
spec fn Destination.admits_leaf(self) -> Bool { @is_reached() and not @must_be_directory }

spec fn Destination.is_at(self, location: Location) -> Bool {
  @names == location.names()
    and @must_be_directory == location.must_be_directory
    and @spelled_count == location.spelled_count
}

spec fn Union.destination(self, path: Str, follows_last: Bool) -> Destination {
  if Location.parse(path) returns location {
    @destination_of(location, follows_last)
  } else {
    Destination { names: [], must_be_directory: false, spelled_count: 0, end: :invalid_path }
  }
}

spec fn Union.destination_of(self, location: Location, follows_last: Bool) -> Destination {
  @walk(start_of(location), location.names(), 40, follows_last)
}

spec fn start_of(location: Location) -> Destination {
  Destination {
    names: [],
    must_be_directory: location.must_be_directory,
    spelled_count: location.spelled_count,
  }
}

// Takes the steps one at a time, from a real path.
spec fn Union.walk(
  self,
  here: Destination,
  steps: [Str],
  links_left: Int,
  follows_last: Bool,
) -> Destination {
  decreases (links_left, steps.size)

  if steps.is_empty() { return here }
  rest = steps[1..]
  if steps[0] == ".." {
    if @shown(here.names) is not some(:directory(_)) {
      return Destination { ..here, end: :dead_end }
    }

    parent = if here.names.is_empty() { here.names } else { ancestor(here.names, 1) }
    return @walk(Destination { ..here, names: parent }, rest, links_left, follows_last)
  }

  child = here.names + [steps[0]]
  if @shown(child) is some(:link(link)) and (follows_last or not rest.is_empty()) {
    if links_left <= 0 { return Destination { ..here, end: :too_many_links } }
    target = link.target.value
    start = Destination {
      names: if target.starts_with("/") { [] } else { here.names },
      must_be_directory: here.must_be_directory or (rest.is_empty() and is_directory_path(target)),
      spelled_count: min(here.spelled_count, rest.size),
    }

    return @walk(start, steps_in(target) + rest, links_left - 1, follows_last)
  }

  @walk(Destination { ..here, names: child }, rest, links_left, follows_last)
}

// What a caller reaches at a destination, as the path and the targets are spelled.
spec fn Union.reached_at(self, real: Destination) -> Node? {
  if not real.is_reached() or (real.must_be_directory and @shows_leaf(real.names)) {
    none
  } else {
    @shown(real.names)
  }
}

// If a destination is spelled as a directory, no leaf was there `before`, and none is there now.
spec fn Union.respects_spelling(self, before: Union, real: Destination) -> Bool {
  not real.must_be_directory or not (before.shows_leaf(real.names) or @shows_leaf(real.names))
}

// The same as `volume`, with an answer for any level.
spec fn Union.volume_at(self, level: Int) -> Volume { @layers.get(level)?.volume.value else @upper }

// What the volumes below level `top` show.
spec fn Union.shown_below(self, top: Int, path: [Str]?) -> Node? {
  if top > @layers.size { @shown(try path) } else { shown_by(@layers, top, path) }
}

// The root's attributes are those of the highest layer that carries them, or a new directory's.
spec fn root_shown_by(layers: [Layer]) -> Attributes {
  decreases layers.size

  top = layers.last()?.volume.value else return volume.new_directory_attributes
  if top.carries_root {
    top.attributes_of(top.root)
  } else {
    root_shown_by(layers[..layers.size - 1])
  }
}

// What the layers alone show, at a path other than the root.
spec fn lower_node(layers: [Layer], path: [Str]?) -> Node? { shown_by(layers, layers.size, path) }

// What the lowest `count` layers show, at a path other than the root.
spec fn shown_by(layers: [Layer], count: Int, path: [Str]?) -> Node? {
  decreases count

  if count <= 0 or count > layers.size { return none }
  names = try path
  top = layers[count - 1].volume.value
  node_at(top, names) else shown_by(layers, count - 1, path_beneath(top, names))
}

// The file, directory or link that one volume has itself.
spec fn node_at(holder: Volume, path: [Str]) -> Node? { node_of(holder, entry_at(holder, path)) }

spec fn node_of(holder: Volume, entry: Entry?) -> Node? {
  match try entry {
    :file(file) => :file(file.attributes, holder.bytes_of(file))
    :directory(id) => :directory(holder.attributes_of(id))
    :link(link) => :link(link)
    :whiteout => none
  }
}

spec fn entry_at(holder: Volume, path: [Str]) -> Entry? {
  decreases path.size

  if path.is_empty() { return :directory(holder.root) }
  some(:directory(parent)) = entry_at(holder, path[..path.size - 1]) else return none
  holder.entry_in(parent, path[path.size - 1])
}

// The path in the lower volumes that lies beneath this one, or none if they're hidden there.
spec fn path_beneath(holder: Volume, path: [Str]) -> [Str]? {
  decreases path.size

  if path.is_empty() { return path }
  inherited = joined(path_beneath(holder, path[..path.size - 1]), [path[path.size - 1]])
  entry = entry_at(holder, path) else return inherited
  match entry {
    :file(_) | :link(_) | :whiteout => none
    :directory(id) => match holder.beneath_of(id) {
      :same_name => inherited
      :opaque => none
      :redirect(target) => target
    }
  }
}

// What would lie beneath a path if the volume had no entry for it.
spec fn inherited_path(holder: Volume, path: [Str]) -> [Str]? {
  if path.is_empty() { return path }
  joined(path_beneath(holder, ancestor(path, 1)), [path[path.size - 1]])
}

spec fn is_directory_at(holder: Volume, path: [Str], directory: Directory) -> Bool {
  entry_at(holder, path) is some(:directory(id))
    and identical(holder.directories.get(id), some(directory))
}

// The path that's left when the last `count` names are dropped.
spec fn ancestor(path: [Str], count: Int) -> [Str] {
  require 0 <= count <= path.size

  path[..path.size - count]
}

spec fn is_inside(path: [Str], outer: [Str]) -> Bool {
  path.size > outer.size and outer.is_prefix_of(path)
}

spec fn joined(path: [Str]?, rest: [Str]) -> [Str]? { (try path) + rest }

spec fn status_of(node: Node?) -> Status? {
  match try node {
    :file(attributes, contents) => Status { kind: :file, size: contents.size, attributes }
    :directory(attributes) => Status { kind: :directory, size: 0, attributes }
    :link(link) => Status { kind: :link, size: link.target.value.size, attributes: link.attributes }
  }
}

// A path in a union.
spec data Place { union: Union, path: [Str] }

// What the union shows for a name in the directory that's at this place.
spec fn Place.status(self, name: Str) -> Status? { status_of(@union.shown(@path + [name])) }

// No path has an empty name.
spec fn Union.shows_no_names_in(self, path: [Str]) -> Bool {
  every name: Text { name.is_empty() or @shown(path + [name]) is none }
}

// This lets a claim range over paths of any length.
spec data AnyPath { names: [Str] }

spec fn Union.differs_only_at(self, before: Union, path: [Str]) -> Bool {
  every other: AnyPath {
    other.names == path or identical(@shown(other.names), before.shown(other.names))
  }
}

// Whether no call that reads can tell two nodes apart.
spec fn are_alike(node: Node?, other: Node?) -> Bool {
  match node {
    some(:file(attributes, bytes)) => other is some(:file(other_attributes, other_bytes))
      and attributes == other_attributes
      and bytes.reads_as(other_bytes)
    some(:link(link)) => other is some(:link(other_link))
      and link.attributes == other_link.attributes
      and link.target.value == other_link.target.value
    else => identical(node, other)
  }
}

spec fn Union.looks_like(self, before: Union) -> Bool {
  every other: AnyPath {
    if could_be_given(other.names) { are_alike(@shown(other.names), before.shown(other.names)) }
  }
}

// Whether two volumes have the same path beneath each of theirs, whatever they're stacked on. This
// leaves out the files and links of `before`, whose records a trim may drop.
spec fn hides_the_same(holder: Volume, before: Volume) -> Bool {
  every other: AnyPath {
    path_beneath(holder, other.names) == path_beneath(before, other.names)
      or any size in 1..=other.names.size { has_leaf_at(before, other.names[..size]) }
  }
}

spec fn has_leaf_at(holder: Volume, path: [Str]) -> Bool {
  entry_at(holder, path) is some(:file(_) | :link(_))
}

// Whether a path is free, in a directory that exists.
spec fn Union.is_vacant(self, path: [Str]) -> Bool {
  not path.is_empty() and @shown(path) is none and @shown(ancestor(path, 1)) is some(:directory(_))
}

spec fn Union.shows_file(self, path: [Str]) -> Bool { @shown(path) is some(:file(_, _)) }

spec fn Union.shows_link(self, path: [Str]) -> Bool { @shown(path) is some(:link(_)) }

// A leaf is a file or a link. Nothing is shown inside one.
spec fn Union.shows_leaf(self, path: [Str]) -> Bool { @shows_file(path) or @shows_link(path) }

spec fn Union.has_no_link_above(self, path: [Str]) -> Bool {
  every size in 1..path.size { not @shows_link(path[..size]) }
}

spec fn Union.is_under_file(self, path: [Str]) -> Bool {
  any count in 1..path.size { @shows_file(ancestor(path, count)) }
}

// The bytes of the file at a path. They're empty if there's no file.
spec fn Union.bytes_at(self, path: [Str]) -> Contents {
  if @shown(path) is some(:file(_, contents)) { contents } else { Contents() }
}

// Whether this is `before`, with no change but to one file's bytes. That file may be new.
spec fn Union.edits_file(self, before: Union, path: [Str]) -> Bool {
  @differs_only_at(before, path)
    and @shown(path) is some(:file(attributes, _))
    and attributes
      == if before.shown(path) is some(:file(kept, _)) { kept } else { volume.new_file_attributes }
}

// Whether this is `before`, without what was at a path or inside it.
spec fn Union.deletes(self, before: Union, path: [Str]) -> Bool {
  every other: AnyPath {
    identical(
      @shown(other.names),
      if path.is_prefix_of(other.names) { none } else { before.shown(other.names) },
    )
  }
}

// Whether this is `before`, with a new directory wherever a path or an ancestor of it was missing.
spec fn Union.makes_directories(self, before: Union, path: [Str]) -> Bool {
  every other: AnyPath {
    identical(
      @shown(other.names),
      if other.names.is_prefix_of(path) and before.shown(other.names) is none {
        some(:directory(volume.new_directory_attributes))
      } else {
        before.shown(other.names)
      },
    )
  }
}

spec fn Union.shows_nothing_inside(self, path: [Str]) -> Bool {
  every other: AnyPath {
    not is_inside(other.names, path) or @shown(other.names) is none
  }
}

// Whether this is `before`, with what was at or inside `source` now at or inside `target`.
spec fn Union.moves(self, before: Union, source: [Str], target: [Str]) -> Bool {
  every other: AnyPath {
    identical(@shown(other.names), before.shown_after_move(source, target, other.names))
  }
}

// Whether all that `before` showed is still reached from the root, apart from the target itself.
spec fn Union.loses_nothing(self, before: Union, source: [Str], target: [Str]) -> Bool {
  every other: AnyPath {
    if could_be_given(other.names)
        and other.names != target
        and before.shown(other.names) is not none {
      identical(@shown(moved(other.names, source, target)), before.shown(other.names))
    }
  }
}

// A proof's names may be empty, or longer than any text.
spec fn could_be_given(path: [Str]) -> Bool {
  every name in path { 0 < name.size <= Size.max_items() }
}

spec fn moved(path: [Str], source: [Str], target: [Str]) -> [Str] {
  if source.is_prefix_of(path) { target + path[source.size..] } else { path }
}

spec fn Union.shown_after_move(self, source: [Str], target: [Str], path: [Str]) -> Node? {
  if target.is_prefix_of(path) { return @shown(source + path[target.size..]) }
  if source.is_prefix_of(path) { none } else { @shown(path) }
}
