// Finds what a stack of volumes shows at a path.
//
// A lookup crosses one whole volume at a time, from the top down, and stops at the first that has
// an answer. So it needs no cache, and a file in the upper volume is found without touching a
// layer.

part of unionfs

// A file, and the level of the volume that has it.
data FoundFile { level: Size, file: read File }

type Found =
  | file(FoundFile)
  | directory(read Directory)
  | link(read Link, Size)  // The path has this many more names after the link's.
  | missing(Size)          // This many names at the end of the path don't exist.
  | under_file

// The path to look for in the next volume down.
type Route {
  names: List<Str>,
  // How many names at the end haven't been found in a higher volume.
  unsettled: Size,
  // Something on the way hides all lower volumes.
  is_closed: Bool = false,
  // If it's asked for, the attributes of each directory that has been found on the way.
  keeps_trail: Bool = false,
  trail: List<Attributes> = [],
}
  claim @unsettled <= @names.size

// Where the route leads without its last `count` names, or none if it's closed.
spec fn Route.ancestor(self, count: Int) -> [Str]? {
  require 0 <= count <= @names.size

  if @is_closed { none } else { ancestor(@names, count) }
}

// Whether a node is the directory that was found `count` names before the end of the route.
spec fn Route.has_passed(self, count: Int, node: Node?) -> Bool {
  node is some(:directory(attributes))
    and (not @keeps_trail or @trail.get(@trail.size + @unsettled - 1 - count) == attributes)
}

// Whether this route is `earlier`, with more of its names settled.
spec fn Route.continues(self, earlier: Route) -> Bool {
  @unsettled <= earlier.unsettled
    and @keeps_trail == earlier.keeps_trail
    and earlier.trail.is_prefix_of(@trail)
    and (not @keeps_trail or @trail.size + @unsettled == earlier.trail.size + earlier.unsettled)
}

fn Route.new(take names: List<Str>) -> Route { Route { unsettled: names.size, names } }

// What one volume has at the end of a route.
type Stop = file(read File) | directory(read Directory) | link(read Link) | under_file | nothing

// Follows the route through a volume, and leaves it ready for the next.
fn Route.cross(edit self, take volume: read Volume) -> Stop {
  from volume
  spec path = old @names

  proved require not @is_closed
  claim @continues(old self) and @ancestor(0) == path_beneath(volume, path)
  claim every count in @unsettled..old @unsettled {
    @has_passed(count, node_at(volume, ancestor(path, count)))
  }

  claim match result {
    :file(file) => @unsettled == 1 and identical(entry_at(volume, path), some(:file(file)))
    :directory(directory) => @unsettled == 0 and is_directory_at(volume, path, directory)
    :link(link) => @unsettled > 0
      and identical(entry_at(volume, ancestor(path, @unsettled - 1)), some(:link(link)))
    :under_file =>
      @unsettled > 1 and entry_at(volume, ancestor(path, @unsettled - 1)) is some(:file(_))
    :nothing =>
      entry_at(volume, path) is not some(:directory(_)) and (@unsettled > 0 or old @unsettled == 0)
  }

  // The names that are still unsettled are left to the next volume.
  claim every count in 0..@unsettled {
    @ancestor(count) == path_beneath(volume, ancestor(path, count))
      and (node_at(volume, ancestor(path, count)) is none
        or (count == @unsettled - 1 and result is not :nothing))
  }

  // This counts the names that are left, since a redirect replaces those that have been followed.
  var directory: read Directory = volume.directory(volume.root)
  for left in reverse 0..@names.size {
    invariant left <= @names.size and @names[@names.size - left..] == path[path.size - left..]
    invariant @continues(old self) and @unsettled == min(old @unsettled, left)
    invariant is_directory_at(volume, ancestor(path, left), directory)
    invariant @ancestor(left) == path_beneath(volume, ancestor(path, left))
    invariant every count in @unsettled..old @unsettled {
      @has_passed(count, node_at(volume, ancestor(path, count)))
    }

    proof crossing_step(volume, path, left, directory)
    prove @names[@names.size - 1 - left] == path[path.size - 1 - left]
    prove @ancestor(0)
      == joined(inherited_path(volume, ancestor(path, left)), path[path.size - left..])
    entry = directory.entries.get(@names[@names.size - 1 - left]) else return :nothing
    is_highest = left < @unsettled
    match entry {
      :whiteout => {
        @is_closed = true
        return :nothing
      }
      :file(file) => {
        @is_closed = true
        return if not is_highest { :nothing } else if left == 0 { :file(file) } else { :under_file }
      }
      :link(link) => {
        @is_closed = true
        return if is_highest { :link(link) } else { :nothing }
      }
      :directory(id) => {
        directory = volume.directory(id)
        if is_highest {
          @unsettled = left
          if @keeps_trail { @trail.push(directory.attributes) }
        }

        match directory.beneath {
          :same_name => {}
          :opaque => @is_closed = true
          :redirect(target) => @redirect(target, left)
        }
      }
    }
  }

  :directory(directory)
}

// Replaces all but the last `left` names. A redirect starts from the root, so it holds even inside
// an opaque directory.
fn Route.redirect(edit self, target: [Text], left: Size) {
  from target
  proved require @unsettled <= left <= @names.size
  claim @names == target + (old @names)[old @names.size - left..] and not @is_closed
  claim @unsettled == old @unsettled and @keeps_trail == old @keeps_trail and @trail == old @trail

  var names = borrow_each(target)
  names.extend(@names.last_items(left))
  @names = names
  @is_closed = false
}

// Returns the directory that one volume has at a path, whatever its markers say.
fn directory_at(holder: Volume, names: [Str]) -> Id<Directory>? {
  claim result == if entry_at(holder, names) is some(:directory(id)) { some(id) } else { none }

  var id = holder.root
  for at, name in names {
    invariant entry_at(holder, names[..at]) is some(:directory(reached)) and reached == id

    proof if entry_at(holder, names[..at + 1]) is not some(:directory(_)) {
      passes_through(holder, names, at + 1, names.size)
    }

    some(:directory(child)) = holder.entry(id, name) else return none
    id = child
  }

  id
}

// The lowest layer is at level 0, and the upper volume is one above the highest.
fn Union.volume(self, level: Size) -> read Volume {
  proved require level <= @layers.size

  if level == @layers.size { @upper } else { @layers[level].volume.value }
}

// This follows no links, and stops at the first that it meets.
fn Union.find(self, take names: List<Str>) -> Found {
  from self
  claim @is_answer_for(old names, result)

  var route = Route(names)
  route.search(self, @layers.size + 1)
}

// Whether `found` says what's at a path, or what stands in its way.
spec fn Union.is_answer_for(self, path: [Str], found: Found) -> Bool {
  @is_found(found, @shown(path)) and match found {
    :file(file) => @is_file_at(path, file)
    :directory(_) => true
    :link(link, count) =>
      count < path.size and identical(@shown(ancestor(path, count)), some(:link(link)))
    :missing(count) => 1 <= count <= path.size
      and @shown(ancestor(path, count)) is some(:directory(_))
      and every fewer in 0..count { @shown(ancestor(path, fewer)) is none }
    :under_file => @is_under_file(path) and @shown(ancestor(path, 1)) is not some(:directory(_))
  }
}

// Whether a search's answer stands for this node.
spec fn Union.is_found(self, found: Found, node: Node?) -> Bool {
  match found {
    :file(FoundFile { level, file }) => level <= @layers.size
      and identical(node, some(:file(file.attributes, @volume_at(level).bytes_of(file))))
    :directory(directory) => identical(node, some(:directory(directory.attributes)))
    :link(link, 0) => identical(node, some(:link(link)))
    :link(_, _) | :missing(_) | :under_file => node is none
  }
}

// Whether this is the file that the union shows at a path.
spec fn Union.is_file_at(self, path: [Str], found: FoundFile) -> Bool {
  @is_found(:file(found), @shown(path))
    and if found.level == @layers.size {
      identical(entry_at(@upper, path), some(:file(found.file)))
    } else {
      node_at(@upper, path) is none
    }
}

// Searches the volumes below `top`.
fn Route.search(edit self, take union: read Union, top: Size) -> Found {
  from union
  spec start = old self

  proved require top <= union.layers.size + 1
  proved require @unsettled > 0 or (@names.is_empty() and not @is_closed and top > 0)
  claim union.is_found(result, union.shown_below(top, start.ancestor(0)))
  claim @continues(start)
  claim every count in @unsettled..start.unsettled {
    @has_passed(count, union.shown_below(top, start.ancestor(count)))
  }

  claim match result {
    :file(found) => found.level < top
      and (top <= union.layers.size
        or if found.level == union.layers.size {
          identical(entry_at(union.upper, start.names), some(:file(found.file)))
        } else {
          node_at(union.upper, start.names) is none
        })
    :directory(_) => @unsettled == 0
    :link(link, count) => count == @unsettled - 1
      and identical(union.shown_below(top, start.ancestor(count)), some(:link(link)))
    :missing(count) => count == @unsettled
      and count > 0
      and every fewer in 0..count { union.shown_below(top, start.ancestor(fewer)) is none }
    :under_file => @unsettled > 1
      and union.shown_below(top, start.ancestor(@unsettled - 1)) is some(:file(_, _))
      and union.shown_below(top, start.ancestor(1)) is not some(:directory(_))
  }

  for level in reverse 0..top {
    invariant @continues(start)
    invariant if level == top { identical(self, start) } else { @unsettled > 0 }
    invariant if level < top and top > union.layers.size {
      node_at(union.upper, start.names) is none
    }

    invariant every count in @unsettled..start.unsettled {
      @has_passed(count, union.shown_below(top, start.ancestor(count)))
    }

    invariant every count in 0..@unsettled {
      identical(
        union.shown_below(top, start.ancestor(count)),
        union.shown_below(level, @ancestor(count)),
      )
    }

    if @is_closed { break }
    match @cross(union.volume(level)) {
      :file(file) => return :file(FoundFile { level, file })
      :directory(directory) => return :directory(directory)
      :link(link) => return :link(link, @unsettled - 1)
      :under_file => return :under_file
      :nothing => {}
    }
  }

  :missing(@unsettled)
}

// Returns the route to what the layers would show at a location, if the upper volume had no entry
// for it. Its parent has to be a directory.
fn Union.route_beneath(self, location: Location) -> Route {
  proved require not location.is_root()
  claim result.unsettled > 0
  claim result.ancestor(0) == inherited_path(@upper, location.names())

  var route = Route(location.parent())
  _ = route.cross(@upper)
  route.names.push(location.name())
  route.unsettled += 1
  route
}

// Whether the layers have something at a location, which would show if nothing covered it.
fn Union.has_beneath(self, location: Location) -> Bool {
  proved require not location.is_root()
  claim result == (lower_node(@layers, inherited_path(@upper, location.names())) is not none)

  var route = @route_beneath(location)
  route.search(self, @layers.size) is :file(_) | :directory(_) | :link(_, 0)
}

fn Union.contents_of(self, found: FoundFile) -> read Contents {
  proved require found.level <= @layers.size

  @volume(found.level).contents_of(found.file)
}
