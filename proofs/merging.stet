// Why merging one cursor from each volume gives the names that a union shows.

part of unionfs

// The path in the volume at `level` that's merged into this place, or none if that one is hidden.
spec fn Place.path_in(self, level: Int) -> [Str]? {
  decreases @union.layers.size - level

  if level >= @union.layers.size { return @path }
  path_beneath(@union.volume_at(level + 1), try @path_in(level + 1))
}

// The names that the volume at `level` has for this place.
spec fn Place.entries_in(self, level: Int) -> NameTable<Entry>? {
  if level < 0 or level > @union.layers.size { return none }
  holder = @union.volume_at(level)
  some(:directory(id)) = entry_at(holder, try @path_in(level)) else return none
  holder.directories.get(id)?.entries
}

spec fn Place.entry_in(self, level: Int, name: Str) -> Entry? {
  (try @entries_in(level)).value(name)
}

spec fn Place.has_head(self, head: Head) -> Bool {
  identical(@entries_in(head.level), some(head.cursor.table))
    and identical(head.volume, @union.volume_at(head.level))
}

// Whether a head has yet to pass each name of one volume that's greater than `after`.
spec fn Place.is_reached(self, heads: [Head], level: Int, after: Str) -> Bool {
  every name: Text {
    if name > after and @entry_in(level, name) is not none {
      any head in heads { head.level == level and head.cursor.name <= name }
    }
  }
}

// Whether the heads lead to all of this place's names that are greater than `after`.
spec fn Place.is_covered_by(self, heads: [Head], after: Str) -> Bool {
  (every head in heads { @has_head(head) })
    and every level in 0..@union.layers.size + 1 { @is_reached(heads, level, after) }
}

spec fn is_heap(heads: [Head]) -> Bool {
  every child in 1..heads.size { not comes_before(heads[child], heads[(child - 1) / 2]) }
}

// Whether it would be a heap, if the head at `late` didn't come after its children.
spec fn is_heap_except(heads: [Head], late: Int) -> Bool {
  every child in 1..heads.size {
    if (child - 1) / 2 != late {
      not comes_before(heads[child], heads[(child - 1) / 2])
    } else {
      late == 0 or not comes_before(heads[child], heads[(late - 1) / 2])
    }
  }
}

proof fn first_is_least(heads: [Head]) {
  require is_heap(heads)
  claim every at in 0..heads.size { not comes_before(heads[at], heads[0]) } by {
    is_not_before_first(heads, at)
  }
}

proof fn is_not_before_first(heads: [Head], at: Int) {
  require is_heap(heads), 0 <= at < heads.size
  decreases at
  claim not comes_before(heads[at], heads[0])

  if at > 0 { is_not_before_first(heads, (at - 1) / 2) }
}

proof fn order_is_ignored(place: Place, before: [Head], heads: [Head], after: Str) {
  require place.is_covered_by(before, after), is_permutation(heads, before)
  claim place.is_covered_by(heads, after)
}

proof fn stays_hidden(place: Place, level: Int) {
  require level >= 0, place.path_in(level) is none
  decreases level
  claim every lower in 0..level + 1 { place.path_in(lower) is none }

  if level > 0 { stays_hidden(place, level - 1) }
}

// A name that the volumes from `top` up have no entry for is left to those below.
proof fn falls_through(place: Place, name: Str, top: Int) {
  require 0 <= top <= place.union.layers.size + 1
  require every level in top..place.union.layers.size + 1 { place.entry_in(level, name) is none }
  decreases place.union.layers.size + 1 - top
  claim identical(
    place.union.shown(place.path + [name]),
    place.union.shown_below(top, joined(place.path_in(top - 1), [name])),
  )

  if top <= place.union.layers.size {
    falls_through(place, name, top + 1)
    if place.path_in(top) is some(path) { child_step(place.union.volume_at(top), path, name) }
  }
}

// The first head has the next name, and the entry that the union shows for it.
proof fn least_head_is_next(place: Place, heads: [Head], after: Str) {
  require is_heap(heads), place.is_covered_by(heads, after)
  require every head in heads { head.cursor.name > after }
  claim every name: Text {
    if name > after and (heads.is_empty() or name < heads[0].cursor.name) {
      place.status(name) is none
    }
  } by {
    first_is_least(heads)
    falls_through(place, name, 0)
  }

  claim if heads.first() is some(head) {
    place.status(head.cursor.name)
      == status_of(node_of(head.volume, head.cursor.table.value(head.cursor.name)))
  } by {
    first_is_least(heads)
    falls_through(place, heads[0].cursor.name, heads[0].level + 1)
    if place.path_in(heads[0].level) is some(path) {
      child_step(heads[0].volume, path, heads[0].cursor.name)
    }
  }
}

proof fn own_name_is_shown(union: Union, path: [Str], directory: Directory) {
  require is_directory_at(union.upper, path, directory)
  claim directory.own_count == 0 or not union.shows_no_names_in(path)

  child_step(union.upper, path, directory.an_own_name())
}

proof fn shown_name_counts(union: Union, path: [Str], name: Str) {
  claim if 0 < name.size <= Size.max_items() and union.shown(path + [name]) is not none {
    not union.shows_no_names_in(path)
  }
}
