// The names in one directory of one volume.
//
// A lookup asks each layer for each name in a path, so it needs a hash table. A listing merges the
// layers as it goes, so it needs their names in order. This table keeps both, and stores each name
// only once.

import ./peak { Peak }

// An insertion shifts at most this many positions.
const max_run_size = 512

internal type NameTable<V: Owned> {
  by_name: Map<Text, V>,
  // Each position in `by_name`, in the order of its name, cut into runs that are never empty.
  runs: List<List<u32>>,
  peak: Peak = Peak(),
}
  claim are_positions(@runs, @by_name.size)
  claim are_in_order(@runs, @by_name)
  claim every position in 0..@by_name.size { is_listed(@runs, position) }

spec fn are_positions(runs: [List<u32>], size: Int) -> Bool {
  every run in 0..runs.size {
    runs[run].size > 0 and every at in 0..runs[run].size { runs[run][at] < size }
  }
}

spec fn are_in_order<V: Owned>(runs: [List<u32>], by_name: Map<Text, V>) -> Bool {
  require are_positions(runs, by_name.size)

  every run in 0..runs.size {
    every at in 0..runs[run].size {
      every later_run in run..runs.size {
        every later_at in 0..runs[later_run].size {
          if run < later_run or at < later_at {
            by_name.key_at(runs[run][at]) < by_name.key_at(runs[later_run][later_at])
          }
        }
      }
    }
  }
}

spec fn is_listed(runs: [List<u32>], position: Int) -> Bool {
  any run in 0..runs.size {
    any at in 0..runs[run].size { runs[run][at] == position }
  }
}

// An index into a table's runs. The end of the table is the start of the run after the last.
data Rank { run: Size, at: Size }

// The same as `get`, for a proof's names, which may be of any length.
internal spec fn NameTable.value(self, name: Str) -> V? { @by_name.get(name) }

// So a count of some of a table's names can't overflow.
internal proof fn limits_names<V: Owned>(table: NameTable<V>, names: SpecSet<Text>) {
  require every name: Text { not names.has(name) or table.value(name) is not none }
  claim names.size() < 1 << 56

  pigeonhole_in_range(
    names.keys(),
    name => table.by_name.position(name) else 0,
    0,
    table.by_name.size,
  )
}

internal fn NameTable.new() -> NameTable<V> { NameTable { by_name: Map(), runs: [] } }

internal fn NameTable.get(self, name: Str) -> edit V? { @by_name.get(name) }

internal fn NameTable.is_empty(self) -> Bool {
  claim if result {
    every name: Text { @value(name) is none }
  }

  @by_name.is_empty()
}

// In no particular order.
internal fn NameTable.values<V: Owned + Copy>(self) -> List<V> { @by_name.values() }

// Returns the value that this one replaces, if there was one.
internal fn NameTable.put(edit self, name: Str, take value: V) -> V? {
  claim identical(result, (old self).get(name))
  claim identical(@get(name), some(value))
  claim every other: Text {
    other == name or identical(@get(other), (old self).get(other))
  }

  if edit @by_name.get(name) is some(stored) { return replace(edit stored, value) }

  insert_position(edit @runs, @rank_of(name), u32(@by_name.size))
  @by_name[name] = value
  none
}

internal fn NameTable.remove(edit self, name: Str) -> V? {
  claim identical(result, (old self).get(name))
  claim @get(name) is none
  claim every other: Text {
    other == name or identical(@get(other), (old self).get(other))
  }

  value = try @take_out(name)
  if @peak.note_removal(@by_name.size + 1, @by_name.size) { @shrink_to_fit() }
  value
}

fn NameTable.take_out(edit self, name: Str) -> V? {
  claim identical(result, (old self).get(name))
  claim @get(name) is none
  claim every other: Text {
    other == name or identical(@get(other), (old self).get(other))
  }

  position = try @by_name.position(name)

  // The Map fills the gap with its last entry.
  moved = @rank_of(@by_name.key_at(@by_name.size - 1))
  removed = @rank_of(name)
  prove @runs[moved.run][moved.at] == @by_name.size - 1
    and @runs[removed.run][removed.at] == position
  @runs[moved.run][moved.at] = u32(position)
  spec relabeled = @runs
  _ = @runs[removed.run].remove(removed.at)
  if @runs[removed.run].is_empty() { _ = @runs.remove(removed.run) }
  prove every run in 0..relabeled.size {
    every at in 0..relabeled[run].size {
      if run != removed.run or at != removed.at { is_listed(@runs, relabeled[run][at]) }
    }
  }

  prove every other in 0..@by_name.size - 1 { is_listed(@runs, other) } by {
    cases other == position
  }

  @by_name.swap_remove(name)
}

fn NameTable.shrink_to_fit(edit self) {
  claim every name: Text { identical(@get(name), (old self).get(name)) }

  @by_name.shrink_to_fit()
  shrink_runs(edit @runs)
}

fn shrink_runs(edit runs: List<List<u32>>) {
  claim identical(runs, old runs)

  runs.shrink_to_fit()
  for edit run in runs { run.shrink_to_fit() }
}

fn insert_position(edit runs: List<List<u32>>, rank: Rank, position: u32) {
  proved require rank.run == runs.size or (rank.run < runs.size and rank.at < runs[rank.run].size)

  if rank.run == runs.size {
    // Names that arrive in order, as from an archive, leave each run full.
    if edit runs.last() is some(run) and run.size < max_run_size {
      run.push(position)
    } else {
      runs.push([position])
    }

    return
  }

  edit run = runs[rank.run]
  run.insert(rank.at, position)
  if run.size > max_run_size {
    second_half = run.split_off(max_run_size / 2)
    runs.insert(rank.run + 1, second_half)
  }
}

// Returns the rank of the first name that isn't less than this one.
fn NameTable.rank_of(self, name: Str) -> Rank {
  claim if result.run < @runs.size {
    result.at < @runs[result.run].size
  } else {
    result.run == @runs.size and result.at == 0
  }

  claim every run in 0..@runs.size {
    every at in 0..@runs[run].size {
      (@by_name.key_at(@runs[run][at]) < name)
        == (run < result.run or (run == result.run and at < result.at))
    }
  }

  run = @runs.partition_point(positions => @by_name.key_at(positions[positions.size - 1]) < name)
  if run == @runs.size { return Rank { run, at: 0 } }
  Rank { run, at: @runs[run].partition_point(position => @by_name.key_at(position) < name) }
}

// One of a table's names, from which the later ones can be reached in order.
internal type Cursor<V: Owned> {
  internal readonly table: read NameTable<V>,
  rank: Rank,
  internal readonly name: Str,
}
  claim @rank.run < @table.runs.size
    and @rank.at < @table.runs[@rank.run].size
    and @name == @table.by_name.key_at(@table.runs[@rank.run][@rank.at])

// Whether a cursor is at the table's least name that's greater than `after`, or is none for want of
// one.
internal spec fn NameTable.is_first_after(self, after: Str, found: Cursor<V>?) -> Bool {
  (if found is some(cursor) {
    identical(cursor.table, self) and cursor.name > after and @get(cursor.name) is not none
  })
    and every name: Text {
      if name > after and @get(name) is not none { found is some(cursor) and cursor.name <= name }
    }
}

// Returns a cursor at the first name that's greater than `after`. No name is empty, so "" gives the
// first of all.
internal fn NameTable.first_after(self, after: Str) -> Cursor<V>? {
  from self
  claim @is_first_after(after, result)

  cursor = try @cursor_at(@rank_of(after))
  if cursor.name == after { cursor.next() } else { cursor }
}

// The greatest name that's less than `first`, or else "".
internal spec fn NameTable.last_before(self, first: Str) -> Str {
  claim result.is_empty() or result < first
  claim every name: Text {
    if name < first and @get(name) is not none { name <= result }
  }

  @by_name.keys().filter(name => name < first).max() else ""
}

// Returns a cursor at the first name that isn't less than `first`.
internal fn NameTable.first_from(self, first: Str) -> Cursor<V>? {
  from self
  claim if result is some(cursor) { identical(cursor.table, self) and cursor.name >= first }
  claim every name: Text {
    if name >= first and @get(name) is not none { result is some(cursor) and cursor.name <= name }
  }

  @cursor_at(@rank_of(first))
}

fn NameTable.cursor_at(self, rank: Rank) -> Cursor<V>? {
  proved require rank.run >= @runs.size or rank.at < @runs[rank.run].size

  positions = try @runs.get(rank.run)
  Cursor { table: self, rank, name: @by_name.key_at(positions[rank.at]) }
}

internal fn Cursor.value(self) -> read V {
  claim identical(some(result), @table.get(@name))

  @table.by_name.value_at(@table.runs[@rank.run][@rank.at])
}

// How many names are left, with this one.
internal spec fn Cursor.names_left(self) -> Int {
  claim result >= 1

  @table.runs[@rank.run].size - @rank.at + @table.runs[@rank.run + 1..].sum(run => run.size)
}

internal fn Cursor.next(take self) -> Cursor<V>? {
  claim @table.is_first_after(@name, result)
  claim if result is some(next) { next.names_left() < @names_left() }

  Rank { run, at } = @rank
  is_last_of_run = at + 1 == @table.runs[run].size
  prove if run + 1 < @table.runs.size {
    @table.runs[run + 1..] == [@table.runs[run + 1]] + @table.runs[run + 2..]
  }

  @table.cursor_at(
    if is_last_of_run { Rank { run: run + 1, at: 0 } } else { Rank { run, at: at + 1 } }
  )
}
