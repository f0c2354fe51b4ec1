// Finds what a stack of volumes shows at a path.
//
// A lookup crosses one whole volume at a time, from the top down, and stops at the first that has
// an answer. So it needs no cache, and a file in the upper volume is found without touching a
// layer.

part of unionfs

// A file, and the level of the volume that has it.
data FoundFile { level: Size, file: read File }

type Found =
  | file(FoundFile)
  | directory(read Directory)
  | missing(Size)  // This many names at the end of the path don't exist.
  | under_file

// The path to look for in the next volume down.
type Route {
  names: List<Str>,
  // How many names at the end haven't been found in a higher volume.
  unsettled: Size,
  // Something on the way hides all lower volumes.
  is_closed: Bool = false,
}

fn Route.new(names: [Str]) -> Route { Route { names: copy names, unsettled: names.size } }

// What one volume has at the end of a route.
type Stop = file(read File) | directory(read Directory) | under_file | nothing

// Follows the route through a volume, and leaves it ready for the next. It calls `visit` with each
// directory on the way that no higher volume has.
fn Route.cross(edit self, take volume: read Volume, visit: fn(Directory)) -> Stop {
  from volume

  // This counts the names that are left, since a redirect replaces those that have been followed.
  var directory: read Directory = volume.directory(volume.root)
  for left in reverse 0..@names.size {
    entry = directory.entries.get(@names[@names.size - 1 - left]) else return :nothing
    is_highest = left < @unsettled
    match entry {
      :whiteout => {
        @is_closed = true
        return :nothing
      }
      :file(file) => {
        @is_closed = true
        return if not is_highest { :nothing } else if left == 0 { :file(file) } else { :under_file }
      }
      :directory(id) => {
        directory = volume.directory(id)
        if is_highest {
          @unsettled = left
          visit(directory)
        }

        match directory.beneath {
          :same_name => {}
          :opaque => @is_closed = true
          :redirect(target) => @redirect(target, left)
        }
      }
    }
  }

  :directory(directory)
}

// Replaces all but the last `left` names. A redirect starts from the root, so it holds even inside
// an opaque directory.
fn Route.redirect(edit self, target: [Text], left: Size) {
  from target

  var names = List<Str>()
  for name in target { names.push(name) }
  names.extend(@names.last_items(left))
  @names = names
  @is_closed = false
}

// The lowest layer is at level 0, and the upper volume is one above the highest.
fn Union.volume(self, level: Size) -> read Volume {
  if level == @layers.size { @upper } else { @layers[level].volume.value }
}

fn Union.find(self, names: [Str]) -> Found {
  from self

  @search(Route(names), @layers.size + 1, _ => {})
}

// Searches the volumes below `top`, and calls `visit` with each directory on the way.
fn Union.search(self, take route: Route, top: Size, visit: fn(Directory)) -> Found {
  from self

  for level in reverse 0..top {
    if route.is_closed { break }
    match route.cross(@volume(level), visit) {
      :file(file) => return :file(FoundFile { level, file })
      :directory(directory) => return :directory(directory)
      :under_file => return :under_file
      :nothing => {}
    }
  }

  :missing(route.unsettled)
}

// Returns the route to what the layers would show at a location, if the upper volume had no entry
// for it. Its parent has to be a directory.
fn Union.route_beneath(self, location: Location) -> Route {
  var route = Route(location.parent())
  _ = route.cross(@upper, _ => {})
  route.names.push(location.name())
  route.unsettled += 1
  route
}

// Whether the layers have something at a location, which would show if nothing covered it.
fn Union.has_beneath(self, location: Location) -> Bool {
  @search(@route_beneath(location), @layers.size, _ => {}) is :file(_) | :directory(_)
}

fn Union.require_file(self, location: Location) -> FoundFile {
  from self

  match @find(location.names) {
    :file(found) => found
    :directory(_) => fail location.error(:is_a_directory)
    :missing(_) => fail location.error(:missing)
    :under_file => fail location.error(:not_a_directory)
  }
}

fn Union.contents_of(self, found: FoundFile) -> read Contents {
  @volume(found.level).contents_of(found.file)
}
