// Lists a directory by merging its names from each volume that has it.

part of unionfs

// The name is borrowed from the union.
pub data Item { name: Str, status: Status }

// An iterator over a directory, in the byte order of its names. It holds one cursor for each
// volume, however many names there are, and allocates nothing as it goes.
pub type Listing {
  heads: List<Head>,  // A binary heap, in the order of comes_before.
}

// The next name in one volume's part of the directory.
data Head { cursor: Cursor<Entry>, level: Size, volume: read Volume }

fn comes_before(a: Head, b: Head) -> Bool {
  if a.cursor.name == b.cursor.name { a.level > b.level } else { a.cursor.name < b.cursor.name }
}

// Lists the names that are greater than `after`. A listing borrows the union, so to change the
// union partway, drop the listing and ask for a new one after the last name that you saw.
pub fn Union.list(self, path: Str, after: Str = "") -> Listing fails Error {
  from self

  location = Location.parse(path)
  match @find(location.names) {
    :directory(_) => @merge(location.names, after)
    :missing(_) => fail location.error(:missing)
    :file(_) | :under_file => fail location.error(:not_a_directory)
  }
}

fn Union.merge(self, names: [Str], after: Str) -> Listing {
  from self

  var heads = List<Head>(), route = Route(names)
  for level in reverse 0..@layers.size + 1 {
    if route.is_closed { break }
    :directory(directory) = route.cross(@volume(level)) else continue
    cursor = directory.entries.first_after(after) else continue
    heads.push(Head { cursor, level, volume: @volume(level) })
  }

  heads.sort_with(comes_before)  // A sorted list is a heap.
  Listing { heads }
}

fn Union.is_empty_directory(self, names: [Str]) -> Bool { @merge(names, "").first() is none }

pub Listing is Iterator {
  fn next(edit self) -> Item? {
    claim never allocates

    while @pop_name() is some(highest) {
      status = match highest.cursor.value() {
        :file(file) => file_status(highest.volume, file)
        :directory(id) => directory_status(highest.volume.directory(id))
        :whiteout => continue
      }

      return Item { name: highest.cursor.name, status }
    }

    none
  }
}

// Moves every volume past the least name, and returns the highest one's entry for it.
fn Listing.pop_name(edit self) -> Head? {
  if @heads.is_empty() { return none }
  highest = @pop_head()
  while not @heads.is_empty() and @heads[0].cursor.name == highest.cursor.name { _ = @pop_head() }
  highest
}

fn Listing.pop_head(edit self) -> Head {
  head = copy @heads[0]
  match head.cursor.next() {
    some(cursor) => @heads[0].cursor = cursor
    none => _ = @heads.swap_remove(0)
  }

  sift_down(edit @heads)
  head
}

// Mends a binary heap whose first item has changed.
fn sift_down(edit heads: [Head]) {
  var parent = 0
  while 2 * parent + 1 < heads.size {
    var child = 2 * parent + 1
    if child + 1 < heads.size and comes_before(heads[child + 1], heads[child]) { child += 1 }
    if comes_before(heads[parent], heads[child]) { return }
    heads.swap(parent, child)
    parent = child
  }
}
