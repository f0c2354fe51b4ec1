// Tells whether a directory is empty, without stepping over the same whiteouts each time.
//
// The upper volume counts its own names in a directory. The layers' names can't be counted without
// merging them all, but one that's hidden stays hidden. So the search for one that's left starts at
// a bookmark. Removals move it forward, since a refused call can't change anything. Only a trim
// uncovers a name, and it moves the bookmark back.

part of unionfs

// Moving a bookmark takes a search in every layer, which would slow each removal down. Waiting for
// this many means that pruning may step over each whiteout as many times.
const removals_per_move = 16

fn Union.is_empty_directory(self, names: [Str]) -> Bool {
  claim result == @shows_no_names_in(names)

  var route = Route(names)
  if route.cross(@upper) is :directory(directory) {
    proof own_name_is_shown(self, names, directory)
    if directory.own_count > 0 { return false }
    if @has_name_after(names, directory.bookmark.after) { return false }
  }

  // The bookmark is only a hint, so every name is looked at before the directory is given up.
  not @has_name_after(names, "")
}

fn Union.has_name_after(self, names: [Str], after: Str) -> Bool {
  claim result == any name: Text { name > after and @shown(names + [name]) is not none }

  var listing = @merge(names, after)
  listing.next() is not none
}

// Keeps a directory's bookmark up to date, after a name was taken out of it.
fn Union.note_removal(edit self, names: [Str], id: Id<Directory>) {
  claim identical(@upper.contents, old @upper.contents)
  claim every other: AnyPath {
    identical(@shown(other.names), (old self).shown(other.names))
  } by {
    has_same_entries(old @upper, @upper, other.names)
  }

  directory = @upper.directory(id)

  // The bookmark isn't needed yet, and one of these names could hold it back.
  if directory.own_count > 0 { return }

  Bookmark { after, removals_since } = directory.bookmark
  bookmark = if removals_since + 1 < removals_per_move {
    Bookmark { after, removals_since: removals_since + 1 }
  } else {
    Bookmark { after: @skip_whiteouts(names, after) }
  }

  @upper.set_bookmark(id, bookmark)
}

// Returns the last name in the run of whiteouts that follows `after`, or `after` if there's none.
fn Union.skip_whiteouts(self, names: [Str], after: Str) -> Text {
  var listing = @merge(names, after), last = after
  while listing.pop_name() is some(highest) and highest.cursor.value() is :whiteout {
    decreases names_left(listing.heads)

    last = highest.cursor.name
  }

  last
}
