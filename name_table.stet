// The names in one directory of one volume.
//
// A lookup asks each layer for each name in a path, so it needs a hash table. A listing merges the
// layers as it goes, so it needs their names in order. This table keeps both, and stores each name
// only once.

// An insertion shifts at most this many positions.
const max_run_size = 512

internal type NameTable<V: Owned> {
  by_name: Map<Text, V>,
  // Each position in `by_name`, in the order of its name, cut into runs that are never empty.
  runs: List<List<u32>>,
}

// An index into a table's runs. The end of the table is the start of the run after the last.
data Rank { run: Size, at: Size }

internal fn NameTable.new() -> NameTable<V> { NameTable { by_name: Map(), runs: [] } }

internal fn NameTable.get(self, name: Str) -> edit V? { @by_name.get(name) }

// In no particular order.
internal fn NameTable.values<V: Owned + Copy>(self) -> List<V> { @by_name.values() }

// Returns the value that this one replaces, if there was one.
internal fn NameTable.put(edit self, name: Str, take value: V) -> V? {
  if edit @by_name.get(name) is some(stored) { return replace(edit stored, value) }

  @insert_position(@rank_of(name), u32(@by_name.size))
  @by_name[name] = value
  none
}

internal fn NameTable.remove(edit self, name: Str) -> V? {
  position = try @by_name.position(name)

  // The Map fills the gap with its last entry.
  moved = @rank_of(@by_name.key_at(@by_name.size - 1))
  removed = @rank_of(name)
  @runs[moved.run][moved.at] = u32(position)
  _ = @runs[removed.run].remove(removed.at)
  if @runs[removed.run].is_empty() { _ = @runs.remove(removed.run) }
  @by_name.swap_remove(name)
}

fn NameTable.insert_position(edit self, rank: Rank, position: u32) {
  if rank.run == @runs.size {
    // Names that arrive in order, as from an archive, leave each run full.
    if edit @runs.last() is some(run) and run.size < max_run_size {
      run.push(position)
    } else {
      @runs.push([position])
    }

    return
  }

  edit run = @runs[rank.run]
  run.insert(rank.at, position)
  if run.size > max_run_size {
    second_half = run.split_off(max_run_size / 2)
    @runs.insert(rank.run + 1, second_half)
  }
}

// Returns the rank of the first name that isn't less than this one.
fn NameTable.rank_of(self, name: Str) -> Rank {
  run = @runs.partition_point(positions => @by_name.key_at(positions[positions.size - 1]) < name)
  if run == @runs.size { return Rank { run, at: 0 } }
  Rank { run, at: @runs[run].partition_point(position => @by_name.key_at(position) < name) }
}

// One of a table's names, from which the later ones can be reached in order.
internal type Cursor<V: Owned> { table: read NameTable<V>, rank: Rank, internal readonly name: Str }

// Returns a cursor at the first name that's greater than `after`. No name is empty, so "" gives the
// first of all.
internal fn NameTable.first_after(self, after: Str) -> Cursor<V>? {
  from self

  cursor = try @cursor_at(@rank_of(after))
  if cursor.name == after { cursor.next() } else { cursor }
}

fn NameTable.cursor_at(self, rank: Rank) -> Cursor<V>? {
  positions = try @runs.get(rank.run)
  Cursor { table: self, rank, name: @by_name.key_at(positions[rank.at]) }
}

internal fn Cursor.value(self) -> read V {
  @table.by_name.value_at(@table.runs[@rank.run][@rank.at])
}

internal fn Cursor.next(take self) -> Cursor<V>? {
  Rank { run, at } = @rank
  is_last_of_run = at + 1 == @table.runs[run].size
  @table.cursor_at(
    if is_last_of_run { Rank { run: run + 1, at: 0 } } else { Rank { run, at: at + 1 } }
  )
}
