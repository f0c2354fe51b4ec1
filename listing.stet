// Lists a directory by merging its names from each volume that has it.

part of unionfs

// The name is borrowed from the union.
pub data Item { name: Str, status: Status }

Item is Shown {
  fn text(self) -> Text { "Item \{ name: {json.quote(@name)}, status: {@status} }" }
}

// An iterator over a directory, in the byte order of its names. It holds one cursor for each
// volume, however many names there are, and allocates nothing as it goes.
pub type Listing {
  heads: List<Head>,        // A binary heap, in the order of comes_before.
  place: ProofOnly<Place>,  // The directory that's being listed.
  last: ProofOnly<Text>,    // Only names that are greater than this are still to come.
}
  claim is_heap(@heads) and @place.is_covered_by(@heads, @last)
  claim every head in @heads { head.cursor.name > @last }

// The next name in one volume's part of the directory.
data Head { cursor: Cursor<Entry>, level: Size, volume: read Volume }

spec fn names_left(heads: [Head]) -> Int {
  claim result >= 0

  heads.sum(head => head.cursor.names_left())
}

fn comes_before(a: Head, b: Head) -> Bool {
  if a.cursor.name == b.cursor.name { a.level > b.level } else { a.cursor.name < b.cursor.name }
}

// Lists the names that are greater than `after`. A listing borrows the union, so to change the
// union partway, drop the listing and ask for a new one after the last name that you saw.
pub fn Union.list(self, path: Str, after: Str = "") -> Listing fails Error {
  from self
  spec real = @destination(path, true)

  claim terminates
  claim succeeds == (@reached_at(real) is some(:directory(_)))
  claim if succeeds { result.starts_after(self, real.names, after) }
  claim if succeeds { result.heads.size <= @layers.size + 1 }

  var location = Location.parse(path)
  occupant = @find_existing(edit location, follows_last: true)
  if occupant is not :directory(_) { fail location.error(:not_a_directory) }
  @listing(location.all_names(), after)
}

// Whether the names that are still to come are just those that are shown and greater than `after`.
spec fn Listing.starts_after(self, union: Union, path: [Str], after: Str) -> Bool {
  identical(@place, Place { union, path }) and @last >= after and every name: Text {
    if after < name <= @last { @place.status(name) is none }
  }
}

// Lists the names in a directory that are greater than `after`.
fn Union.listing(self, take names: List<Str>, after: Str) -> Listing {
  from self
  claim result.starts_after(self, old names, after) and result.heads.size <= @layers.size + 1

  first = @bookmarked_start(names, after) else return @merge(names, :after(after))
  listing = @merge(names, :at(first))
  Listing { ..listing, last: proof_only(if listing.last < after { after } else { listing.last }) }
}

// Where a listing starts in each volume.
type Start = after(Str) | at(Str)

// Whether a name is too early to be listed. No name is empty.
spec fn Start.skips(self, name: Str) -> Bool {
  match self {
    :after(last) => name <= last
    :at(first) => name < first or name.is_empty()
  }
}

fn Union.merge(self, take names: List<Str>, start: Start) -> Listing {
  from self
  spec place = Place { union: self, path: old names }

  claim identical(result.place, place) and result.heads.size <= @layers.size + 1
  claim start.skips(result.last)
    and every head in result.heads { not start.skips(head.cursor.name) }
  claim if start is :after(name) { result.last == name }

  // No volume has a name that's skipped and is greater than this.
  spec var last = if start is :after(name) { name } else { "" }
  var heads = List<Head>(), route = Route(names)
  for level in reverse 0..@layers.size + 1 {
    invariant route.ancestor(0) == place.path_in(level - 1)
    invariant heads.size <= @layers.size + 1 - level
    invariant start.skips(last) and if start is :after(name) { last == name }
    invariant every head in heads { place.has_head(head) and not start.skips(head.cursor.name) }
    invariant every higher in level..@layers.size + 1 { place.is_reached(heads, higher, last) }

    if route.is_closed {
      proof stays_hidden(place, level)
      break
    }

    :directory(directory) = route.cross(@volume(level)) else continue
    entries = directory.entries
    spec last = if start is :at(first) and entries.last_before(first) > last {
      entries.last_before(first)
    } else {
      last
    }

    next = match start {
      :after(name) => entries.first_after(name)
      :at(name) => entries.first_from(name)
    }

    cursor = next else continue
    heads.push(Head { cursor, level, volume: @volume(level) })
  }

  heads.sort_with(comes_before)  // A sorted list is a heap.
  Listing { heads, place: proof_only(place), last: proof_only(last) }
}

pub Listing is Iterator {
  fn next(edit self) -> Item? {
    claim never allocates
    claim terminates
    claim identical(@place, old @place)

    // Names only go up, so none comes twice. Each has the status that the union shows for it.
    claim if result is some(item) {
      old @last < item.name and @last == item.name and @place.status(item.name) == item.status
    }

    // No name that the union shows is passed over.
    claim every name: Text {
      if name > old @last and @place.status(name) is not none {
        result is some(item) and item.name <= name
      }
    }

    // Once it has ended, it stays ended.
    claim @last >= old @last

    while @pop_name() is some(highest) {
      decreases names_left(@heads)
      invariant identical(@place, old @place) and @last >= old @last
      invariant every name: Text {
        if old @last < name <= @last { @place.status(name) is none }
      }

      status = match highest.cursor.value() {
        :file(file) => file_status(highest.volume, file)
        :directory(id) => directory_status(highest.volume.directory(id))
        :link(link) => link_status(link)
        :whiteout => continue
      }

      return Item { name: highest.cursor.name, status }
    }

    none
  }
}

// Moves every volume past the least name, and returns the highest one's entry for it.
fn Listing.pop_name(edit self) -> Head? {
  claim identical(@place, old @place)
  claim if result is some(head) {
    old @last < @last
      and names_left(@heads) < names_left(old @heads)
      and @last == head.cursor.name
      and @place.status(@last) == status_of(node_of(head.volume, head.cursor.table.value(@last)))
  } else {
    @last == old @last
  }

  claim every name: Text {
    if name > old @last and @place.status(name) is not none { result is not none and @last <= name }
  }

  proof least_head_is_next(@place, @heads, @last)
  if @heads.is_empty() { return none }
  @last = proof_only(@heads[0].cursor.name)
  highest = pop_head(edit @heads, @place)
  while not @heads.is_empty() and @heads[0].cursor.name == highest.cursor.name {
    decreases names_left(@heads)

    // Only the lower volumes' copies of this name are dropped.
    invariant is_heap(@heads) and @place.is_covered_by(@heads, highest.cursor.name)
    invariant every head in @heads { head.cursor.name >= highest.cursor.name }

    _ = pop_head(edit @heads, @place)
  }

  proof first_is_least(@heads)
  highest
}

// Moves the first head to its volume's next name, and returns it as it was.
fn pop_head(edit heads: List<Head>, place: ProofOnly<Place>) -> Head {
  proved require not heads.is_empty() and is_heap(heads)
  proved require place.is_covered_by(heads, heads[0].cursor.name)
  claim identical(result, (old heads)[0]) and names_left(heads) < names_left(old heads)
  claim is_heap(heads) and place.is_covered_by(heads, result.cursor.name)
  claim every other in heads { other.cursor.name >= result.cursor.name }

  proof first_is_least(heads)
  head = copy heads[0]
  match head.cursor.next() {
    some(cursor) => heads[0].cursor = cursor
    none => _ = heads.swap_remove(0)
  }

  spec unsorted = heads
  sift_down(edit heads)
  proof order_is_ignored(place, unsorted, heads, head.cursor.name)
  head
}

// Mends a binary heap whose first item has changed.
fn sift_down(edit heads: [Head]) {
  proved require is_heap_except(heads, 0)
  claim is_heap(heads) and is_permutation(heads, old heads)

  var parent = 0
  while 2 * parent + 1 < heads.size {
    invariant parent >= 0 and is_heap_except(heads, parent) and is_permutation(heads, old heads)

    var child = 2 * parent + 1
    if child + 1 < heads.size and comes_before(heads[child + 1], heads[child]) { child += 1 }
    if comes_before(heads[parent], heads[child]) { return }
    heads.swap(parent, child)
    parent = child
  }
}
