// Why no bookmark skips a name that's shown.
//
// A union has to meet that claim before it's passed to anything, so these lemmas take the upper
// volume that an edit leaves, and not the union.

part of unionfs

// Whether the layers show no name before a bookmark, unless the upper volume has an entry for it.
spec fn has_true_bookmarks(layers: [Layer], upper: Volume) -> Bool {
  opaque

  every path: AnyPath { has_true_bookmark(layers, upper, path.names) }
}

spec fn has_true_bookmark(layers: [Layer], upper: Volume, path: [Str]) -> Bool {
  every name: Text {
    if entry_at(upper, path) is some(:directory(id))
        and "" < name < upper.bookmark_of(id)
        and upper.entry_in(id, name) is none {
      lower_node(layers, joined(path_beneath(upper, path), [name])) is none
    }
  }
}

proof fn bookmark_is_true(union: Union, path: [Str]) {
  claim has_true_bookmark(union.layers, union.upper, path)
}

// Nothing is shown between `after` and where a listing of the later names starts.
proof fn start_skips_nothing(union: Union, path: [Str], id: Id<Directory>, after: Str, start: Str) {
  require identical(entry_at(union.upper, path), some(:directory(id)))
  require start <= union.upper.bookmark_of(id)
  require every name: Text {
    if after < name < start {
      union.upper.entry_in(id, name) is none or union.upper.entry_in(id, name) is some(:whiteout)
    }
  }

  claim every name: Text {
    if after < name < start { union.shown(path + [name]) is none }
  } by {
    bookmark_is_true(union, path)
  }
}

// Whether an entry may stand at a path, in a directory with this bookmark. A directory is new.
spec fn Union.suits_bookmark(self, path: [Str], bookmark: Str, entry: Entry?) -> Bool {
  match entry {
    none => path.last() is some(name) and name >= bookmark
      or lower_node(@layers, inherited_path(@upper, path)) is none
    some(:directory(id)) => @upper.directories.get(id) is none
    else => true
  }
}

proof fn entry_keeps_bookmarks(before: Union, after: Volume, path: [Str], parent: Id<Directory>) {
  require differs_in_entry(after, before.upper, path, parent)
  require before.suits_bookmark(
    path,
    before.upper.bookmark_of(parent),
    after.entry_in(parent, path[path.size - 1]),
  )
  claim has_true_bookmarks(before.layers, after)

  entry_changed(before.upper, after, path, parent)
  is_stored_at(before.upper, ancestor(path, 1))
  prove every other: AnyPath { has_true_bookmark(before.layers, after, other.names) } by {
    bookmark_is_true(before, other.names)
    agrees_outside(before.upper, after, path, parent, other.names)
    has_one_path(before.upper, ancestor(path, 1), other.names)
    if is_inside(other.names, path) {
      child_step(after, path, other.names[path.size])
      has_nothing_inside(after, path, other.names)
    }
  }
}

proof fn records_keep_bookmarks(before: Union, after: Volume) {
  require after.has_same_records(before.upper)
  require every id: Id<Directory> { after.bookmark_of(id) <= before.upper.bookmark_of(id) }
  claim has_true_bookmarks(before.layers, after)

  prove every other: AnyPath { has_true_bookmark(before.layers, after, other.names) } by {
    has_same_entries(before.upper, after, other.names)
  }
}

// Whether a directory's bookmark would pass only hidden names on its way to `first`.
spec fn Union.may_move_bookmark(self, path: [Str], id: Id<Directory>, first: Str) -> Bool {
  identical(entry_at(@upper, path), some(:directory(id))) and every name: Text {
    if not name.is_empty() and @upper.bookmark_of(id) <= name < first {
      @shown(path + [name]) is none
    }
  }
}

proof fn passes_no_own_name(union: Union, path: [Str], id: Id<Directory>, first: Str) {
  require union.may_move_bookmark(path, id, first)
  claim every name: Text {
    if union.upper.bookmark_of(id) <= name < first {
      union.upper.entry_in(id, name) is none or union.upper.entry_in(id, name) is some(:whiteout)
    }
  }
}

proof fn bookmark_moved(before: Union, after: Volume, path: [Str], id: Id<Directory>) {
  require after.has_same_records(before.upper),
    before.may_move_bookmark(path, id, after.bookmark_of(id))
  require every other: Id<Directory> {
    other == id or after.bookmark_of(other) == before.upper.bookmark_of(other)
  }

  claim has_true_bookmarks(before.layers, after)

  prove every other: AnyPath { has_true_bookmark(before.layers, after, other.names) } by {
    bookmark_is_true(before, other.names)
    has_same_entries(before.upper, after, other.names)
    has_one_path(before.upper, path, other.names)
  }
}

proof fn pruning_keeps_bookmarks(before: Union, after: Volume) {
  require after.is_pruned_from(before.upper)
  claim has_true_bookmarks(before.layers, after)

  prove every other: AnyPath { has_true_bookmark(before.layers, after, other.names) } by {
    agrees_when_pruned(before.upper, after, other.names)
  }
}

// A directory that's moved takes its bookmark along, and has the same names beneath it.
proof fn bookmark_arrives(move: Move, after: Volume, rest: [Str]) {
  spec layers = move.before.layers
  spec old_path = move.source + rest
  spec path = move.target + rest

  require move.leads_to(after), move.entry is :directory(_)

  claim has_true_bookmark(layers, after, path)

  tree_arrives(move, after, rest)
  bookmark_is_true(move.before, old_path)
  prove every name: Text {
    if entry_at(after, path) is some(:directory(id))
        and "" < name < after.bookmark_of(id)
        and after.entry_in(id, name) is none {
      lower_node(layers, joined(path_beneath(after, path), [name])) is none
    }
  } by {
    keeps_entry(move, after, old_path, name)
    if path_beneath(after, path) is some(lower) {
      lower_parent_is_directory(layers, layers.size, lower, name)
    }
  }
}

proof fn bookmark_stays(move: Move, after: Volume, path: [Str]) {
  require move.leads_to(after)
  require not move.source.is_prefix_of(path), not move.target.is_prefix_of(path)
  claim has_true_bookmark(move.before.layers, after, path)

  agrees_outside_move(move, after, path)
  has_one_path(move.before.upper, path, ancestor(move.source, 1))
}

proof fn move_keeps_bookmarks(move: Move, after: Volume) {
  require move.leads_to(after)
  claim has_true_bookmarks(move.before.layers, after)

  ends_of_move(move, after)
  prove every other: AnyPath { has_true_bookmark(move.before.layers, after, other.names) } by {
    if move.target.is_prefix_of(other.names) and move.entry is :directory(_) {
      bookmark_arrives(move, after, other.names[move.target.size..])
    } else if move.target.is_prefix_of(other.names) {
      passes_through(after, other.names, move.target.size, other.names.size)
    } else if move.source.is_prefix_of(other.names) {
      passes_through(after, other.names, move.source.size, other.names.size)
    } else {
      bookmark_stays(move, after, other.names)
    }
  }
}
