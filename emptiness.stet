// Finds the first name that's left in a directory, without stepping over the same whiteouts each
// time.
//
// A lower name that's hidden stays hidden, so a listing starts at a bookmark in the upper volume,
// or at a name of that volume's own which has been put before it since. Removals move the bookmark
// forward, since a listing or a refused call can't change anything. Only a trim uncovers a name,
// and it moves the bookmark back.

part of unionfs

// Moving a bookmark takes a search in every layer, which would slow each removal down. Waiting for
// this many means that listings may step over each whiteout as many times.
const removals_per_move = 16

fn Union.is_empty_directory(self, location: Location) -> Bool {
  spec names = location.names()

  claim result == @shows_no_names_in(names)

  var route = Route(location.all_names())
  if route.cross(@upper) is :directory(directory) {
    proof own_name_is_shown(self, names, directory)
    if directory.own_count > 0 { return false }
  }

  var listing = @listing(location.all_names(), "")
  is_empty = listing.next() is none
  proof shown_name_counts(self, names, listing.last)
  is_empty
}

// Keeps a directory's bookmark up to date, after the name at a location was taken out of it.
fn Union.note_removal(edit self, location: Location, id: Id<Directory>) {
  spec names = ancestor(location.names(), 1)

  proved require not location.is_root() and identical(entry_at(@upper, names), some(:directory(id)))
  claim identical(@upper.contents, old @upper.contents)
  claim every other: AnyPath {
    identical(@shown(other.names), (old self).shown(other.names))
  } by {
    has_same_entries(old @upper, @upper, other.names)
  }

  directory = @upper.directory(id)
  if directory.has_own(directory.bookmark.held_by) { return }

  Bookmark { first, removals_since, .. } = directory.bookmark
  bookmark = if removals_since + 1 < removals_per_move {
    Bookmark { first, removals_since: removals_since + 1 }
  } else {
    @skip_whiteouts(location.parent(), first)
  }

  proof passes_no_own_name(self, names, id, bookmark.first)
  @upper.set_bookmark(id, bookmark)
  proof bookmark_moved(old self, @upper, names, id)
}

// Returns a bookmark at the last of the whiteouts that start at `first`, or there if none do.
fn Union.skip_whiteouts(self, names: [Str], first: Str) -> Bookmark {
  claim every name: Text {
    if not name.is_empty() and first <= name < result.first { @shown(names + [name]) is none }
  }

  var listing = @merge(names, "", first), last = first
  while listing.pop_name() is some(highest) {
    decreases names_left(listing.heads)
    invariant every name: Text {
      if not name.is_empty() and first <= name <= listing.last {
        listing.place.status(name) is none
      }
    }

    if highest.cursor.value() is not :whiteout {
      if highest.level < @layers.size { break }

      // The next move comes as soon as these names have gone. If it came after a fixed number of
      // removals, a scratch file could be back in its way each time.
      held_by = listing.skip_own_names(highest)
      return Bookmark { first: last, removals_since: removals_per_move, held_by }
    }

    last = highest.cursor.name
  }

  Bookmark { first: last }
}

// Returns the last of the names that one volume shows in a row from `start`, up to one move's
// worth.
fn Listing.skip_own_names(edit self, start: Head) -> Text {
  var last = start.cursor.name
  for _ in 1..removals_per_move {
    next = @pop_name() else break
    if next.level != start.level or next.cursor.value() is :whiteout { break }
    last = next.cursor.name
  }

  last
}
