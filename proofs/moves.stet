// Why a rename takes a whole tree along, though it only moves one entry.

part of unionfs

// Whether there's something at the source, and the target is in a directory outside it.
spec fn Union.has_room_to_move(self, source: [Str], target: [Str]) -> Bool {
  not source.is_prefix_of(target)
    and not target.is_prefix_of(source)
    and @shown(ancestor(source, 1)) is some(:directory(_))
    and @shown(ancestor(target, 1)) is some(:directory(_))
}

// Whether `entry` stands for what's shown at a path.
spec fn Union.has_entry_for(self, path: [Str], entry: Entry) -> Bool {
  match entry {
    :file(file) => @stands_for(path, file)
    :directory(_) => identical(entry_at(@upper, path), some(entry))
    :link(link) => identical(@shown(path), some(:link(link)))
    :whiteout => false
  }
}

spec fn Union.has_lower_directory(self, path: [Str]?) -> Bool {
  lower_node(@layers, path) is some(:directory(_))
}

// Whether the layers have the same things inside two paths, since they're one path or both are
// bare.
spec fn Union.are_alike_beneath(self, path: [Str]?, other: [Str]?) -> Bool {
  path == other or not (@has_lower_directory(path) or @has_lower_directory(other))
}

// Whether this marker, at the target, merges a directory with what its name led to at the source.
spec fn Union.carries_names(self, beneath: Beneath, source: [Str], target: [Str]) -> Bool {
  match beneath {
    :same_name => not @has_lower_directory(inherited_path(@upper, source))
      and not @has_lower_directory(inherited_path(@upper, target))
    :opaque => not @has_lower_directory(inherited_path(@upper, source))
    :redirect(names) => inherited_path(@upper, source) is some(lower) and lower == names
  }
}

// A move that's about to be made, with both parents in the upper volume.
spec data Move {
  before: Union,
  source: [Str],
  target: [Str],
  old_parent: Id<Directory>,
  new_parent: Id<Directory>,
  entry: Entry,
}

spec fn Move.is_ready(self) -> Bool {
  @before.has_room_to_move(@source, @target)
    and @before.has_entry_for(@source, @entry)
    and identical(entry_at(@before.upper, ancestor(@source, 1)), some(:directory(@old_parent)))
    and identical(entry_at(@before.upper, ancestor(@target, 1)), some(:directory(@new_parent)))
}

// Whether each directory has its attributes, and a marker that's right for after the move.
spec fn Move.keeps_beneath(self, holder: Volume) -> Bool {
  every id: Id<Directory> {
    if @before.upper.directories.get(id) is not none {
      holder.attributes_of(id) == @before.upper.attributes_of(id)
        and if shares_storage(@entry, :directory(id))
            and @before.upper.beneath_of(id) is :same_name {
              @before.carries_names(holder.beneath_of(id), @source, @target)
            } else {
              holder.beneath_of(id) == @before.upper.beneath_of(id)
            }
    }
  }
}

// Whether this is the upper volume that the move leaves.
spec fn Move.leads_to(self, after: Volume) -> Bool {
  if not @is_ready() { return false }
  old_name = @source[@source.size - 1]
  new_name = @target[@target.size - 1]
  after.root == @before.upper.root
    and identical(after.contents, @before.upper.contents)
    and @keeps_beneath(after)
    and after.keeps_bookmarks(@before.upper)
    and after.keeps_entries_but(@before.upper, @old_parent, old_name, @new_parent, new_name)
    and @before.is_cleared(@source, after.entry_in(@old_parent, old_name))
    and identical(after.entry_in(@new_parent, new_name), some(@entry))
}

// A good target is neither inside the source nor around it.
proof fn ends_are_apart(union: Union, location: Location, target: [Str]) {
  spec source = location.names()

  require union.is_movable(source), union.is_good_target(target, source), source != target

  claim union.has_room_to_move(source, target)

  parent_is_directory(union, source)
  nothing_is_inside(union, source, ancestor(target, 1))
  nothing_is_inside(union, target, source)
  if is_inside(source, target) {
    prove not source[target.size].is_empty()
    prove union.shown(target + [source[target.size]]) is none
    nothing_is_inside(union, target + [source[target.size]], source)
  }
}

proof fn moves_after_copy_up(
  start: Union,
  before: Union,
  after: Union,
  source: [Str],
  target: [Str],
) {
  require before.is_copy_up_of(start), after.moves(before, source, target)
  claim after.moves(start, source, target)
}

proof fn entry_is_free_to_move(move: Move) {
  require move.is_ready()

  spec old_name = move.source[move.source.size - 1]

  claim move.before.upper.can_put(move.old_parent, old_name, move.entry)
  claim move.old_parent != move.new_parent or old_name != move.target[move.target.size - 1]

  has_one_path(move.before.upper, ancestor(move.source, 1), ancestor(move.target, 1))
}

// A move keeps each entry but the two at its ends.
proof fn keeps_entry(move: Move, after: Volume, path: [Str], name: Str) {
  require move.leads_to(after), path + [name] != move.source, path + [name] != move.target
  claim if entry_at(move.before.upper, path) is some(:directory(id)) {
    identical(after.entry_in(id, name), move.before.upper.entry_in(id, name))
  }

  claim if entry_at(move.before.upper, path + [name]) is some(:directory(id)) {
    after.beneath_of(id) == move.before.upper.beneath_of(id)
  }

  claim identical(
    node_of(after, entry_at(move.before.upper, path + [name])),
    node_at(move.before.upper, path + [name]),
  )

  has_one_path(move.before.upper, path, ancestor(move.source, 1))
  has_one_path(move.before.upper, path, ancestor(move.target, 1))
  has_one_path(move.before.upper, move.source, path + [name])
  is_stored_at(move.before.upper, path + [name])
}

proof fn agrees_outside_move(move: Move, after: Volume, path: [Str]) {
  require move.leads_to(after)
  require not move.source.is_prefix_of(path), not move.target.is_prefix_of(path)
  decreases path.size
  claim agree_at(after, move.before.upper, path)

  if not path.is_empty() {
    agrees_outside_move(move, after, ancestor(path, 1))
    keeps_entry(move, after, ancestor(path, 1), path[path.size - 1])
  }
}

proof fn ends_of_move(move: Move, after: Volume) {
  require move.leads_to(after)
  claim shown_over(move.before.layers, after, move.source) is none
  claim identical(entry_at(after, move.target), some(move.entry))
  claim identical(
    shown_over(move.before.layers, after, move.target),
    move.before.shown(move.source),
  )
  claim move.entry is :file(_) | :link(_)
    or move.before.are_alike_beneath(
      path_beneath(after, move.target),
      path_beneath(move.before.upper, move.source),
    )

  agrees_outside_move(move, after, ancestor(move.source, 1))
  agrees_outside_move(move, after, ancestor(move.target, 1))
  is_stored_at(move.before.upper, move.source)
}

// Whether `after` has at `path` what `before` had at `old_path`, with the same things beneath it.
spec fn has_arrived(before: Union, old_path: [Str], after: Volume, path: [Str]) -> Bool {
  identical(shown_over(before.layers, after, path), before.shown(old_path))
    and identical(entry_at(after, path), entry_at(before.upper, old_path))
    and before.are_alike_beneath(path_beneath(after, path), path_beneath(before.upper, old_path))
}

proof fn child_arrives(move: Move, after: Volume, rest: [Str], name: Str) {
  spec old_path = move.source + rest
  spec path = move.target + rest

  require move.leads_to(after), has_arrived(move.before, old_path, after, path)

  claim has_arrived(move.before, old_path + [name], after, path + [name])

  keeps_entry(move, after, old_path, name)

  // The child's own entry has gone along with its directory.
  prove identical(entry_at(after, path + [name]), entry_at(move.before.upper, old_path + [name]))
  if path_beneath(after, path) is some(lower) {
    lower_parent_is_directory(move.before.layers, move.before.layers.size, lower, name)
  }

  if path_beneath(move.before.upper, old_path) is some(lower) {
    lower_parent_is_directory(move.before.layers, move.before.layers.size, lower, name)
  }
}

proof fn tree_arrives(move: Move, after: Volume, rest: [Str]) {
  require move.leads_to(after), move.entry is :directory(_)
  decreases rest.size
  claim has_arrived(move.before, move.source + rest, after, move.target + rest)

  if rest.is_empty() {
    ends_of_move(move, after)
  } else {
    spec inner = ancestor(rest, 1)
    spec name = rest[rest.size - 1]
    tree_arrives(move, after, inner)
    child_arrives(move, after, inner, name)
  }
}

proof fn path_after_move(move: Move, after: Union, path: [Str]) {
  require move.leads_to(after.upper), identical(after.layers, move.before.layers)
  claim identical(after.shown(path), move.before.shown_after_move(move.source, move.target, path))

  ends_of_move(move, after.upper)
  if move.target.is_prefix_of(path) {
    spec rest = path[move.target.size..]
    if move.entry is :directory(_) {
      tree_arrives(move, after.upper, rest)
    } else if not rest.is_empty() {
      nothing_is_inside(after, move.target, path)
      nothing_is_inside(move.before, move.source, move.source + rest)
    }
  } else if move.source.is_prefix_of(path) {
    nothing_is_inside(after, move.source, path)
  } else {
    agrees_outside_move(move, after.upper, path)
  }
}

proof fn entry_moved(move: Move, after: Union) {
  require move.leads_to(after.upper), identical(after.layers, move.before.layers)
  claim after.moves(move.before, move.source, move.target)

  prove every other: AnyPath {
    identical(
      after.shown(other.names),
      move.before.shown_after_move(move.source, move.target, other.names),
    )
  } by {
    path_after_move(move, after, other.names)
  }
}

proof fn leaf_moves_alone(before: Union, after: Union, source: [Str], target: [Str]) {
  require after.moves(before, source, target)
  require source == target or before.is_good_target(target, source)
  claim every other: AnyPath {
    if source != target and (before.shows_link(source) or before.shows_link(target)) {
      other.names == source
        or other.names == target
        or identical(after.shown(other.names), before.shown(other.names))
    }
  } by {
    nothing_is_inside(before, source, other.names)
    nothing_is_inside(before, target, other.names)
    if is_inside(other.names, target) {
      nothing_is_inside(before, source, source + other.names[target.size..])
    }
  }
}

proof fn path_is_kept(before: Union, after: Union, source: [Str], target: [Str], other: AnyPath) {
  spec path = other.names
  spec new_path = moved(path, source, target)

  require after.moves(before, source, target)
  require source == target or before.is_good_target(target, source)

  claim if could_be_given(path) and path != target and before.shown(path) is not none {
    identical(after.shown(new_path), before.shown(path))
  }

  // A good target has nothing inside it to be replaced.
  if source != target and could_be_given(path) and is_inside(path, target) {
    nothing_is_inside(before, target, path)
    shown_name_counts(before, target, path[target.size])
    nothing_is_inside(before, target + [path[target.size]], path)
    prove before.shown(path) is none
  }
}

proof fn nothing_is_lost(before: Union, after: Union, source: [Str], target: [Str]) {
  require after.moves(before, source, target)
  require source == target or before.is_good_target(target, source)
  claim after.loses_nothing(before, source, target)

  prove every other: AnyPath {
    if could_be_given(other.names)
        and other.names != target
        and before.shown(other.names) is not none {
      identical(after.shown(moved(other.names, source, target)), before.shown(other.names))
    }
  } by {
    path_is_kept(before, after, source, target, other)
  }
}
