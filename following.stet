// Follows the links in a path, to find the real path that a call then acts on.
//
// The whole path is looked up at once, as if it had no links. Only if that meets one is the path
// rewritten and looked up again, so a path without links costs one lookup.

part of unionfs

const max_links = 40

// Returns what a location really leads to. A link in `found` is the last name, and wasn't followed.
// The detour is none if no link was followed.
fn Union.follow(self, location: Location, follows_last: Bool) -> (Found, Detour?) {
  from self
  spec real = @destination_of(location, follows_last)

  claim succeeds == real.is_reached()
  claim if fails Error(error) {
    (error.reason is :too_many_links) == (real.end is :too_many_links)
  }

  claim if succeeds {
    real.is_after(location, result.1) and @ends_at(real.names, result.0, follows_last)
  }

  found = @find(location.names)
  if found is :link(_, names_after) and (names_after > 0 or follows_last) {
    (real_found, detour) = @take_detour(location, follows_last, found)
    return (real_found, detour)
  }

  (found, none)
}

// The same, as the path is spelled. "a/" leads under the file a, just as "a/b" does.
fn Union.resolve(self, location: Location, follows_last: Bool) -> (Found, Detour?) {
  from self

  (found, detour) = @follow(location, follows_last)
  must_be_directory = detour?.must_be_directory else location.must_be_directory
  (if found is :file(_) | :link(_, _) and must_be_directory { :under_file } else { found }, detour)
}

// Whether `found` is the answer for a path, and has no link that's still to be followed.
spec fn Union.ends_at(self, path: [Str], found: Found, follows_last: Bool) -> Bool {
  @is_answer_for(path, found)
    and if found is :link(_, names_after) { names_after == 0 and not follows_last } else { true }
}

// Whether `found` is what `resolve` gives for a real location.
spec fn Union.resolves_to(self, location: Location, found: Found) -> Bool {
  if location.must_be_directory and @shows_leaf(location.names) {
    found is :under_file
  } else {
    @ends_at(location.names, found, false)
  }
}

// Goes on from `first`, which is what a lookup of the location found.
fn Union.take_detour(
  self,
  location: Location,
  follows_last: Bool,
  take first: Found,
) -> (Found, Detour) {
  from self, first

  var walk = Walk(location), found = first
  loop {
    decreases (walk.links_left, walk.steps.size - walk.next)

    has_steps = walk.next < walk.steps.size
    match found {
      :link(link, names_after) if names_after > 0 or has_steps or follows_last => {
        if walk.links_left == 0 { fail location.error(:too_many_links) }
        walk.enter(link.target.value, names_after)
      }
      _ if not has_steps => break

      // The next step is "..", which only leads out of a directory.
      :directory(_) => walk.go_up()
      :missing(_) => fail location.error(:missing)
      :file(_) | :link(_, _) | :under_file => fail location.error(:not_a_directory)
    }

    walk.go_down()
    found = @find(walk.names)
  }

  (found, Detour(walk.names, walk.must_be_directory, walk.spelled_count))
}

// A path that's being rewritten. It's `names`, and then the steps from `next` on.
type Walk {
  names: List<Str>,  // From the root, with no "..".
  steps: List<Str> = [],
  next: Size = 0,
  links_left: Size = max_links,
  must_be_directory: Bool,
  spelled_count: Size,
}
  claim are_names(@names) and are_steps(@steps) and @next <= @steps.size

fn Walk.new(location: Location) -> Walk {
  Walk {
    names: copy location.names,
    must_be_directory: location.must_be_directory,
    spelled_count: location.names.size,
  }
}

// Puts a target in place of its link, which has `names_after` more names after it.
fn Walk.enter(edit self, target: Str, names_after: Size) {
  from target
  proved require names_after < @names.size and @links_left > 0

  rest_size = names_after + @steps.size - @next
  @spelled_count = min(@spelled_count, rest_size)

  // If anything comes after the target, that already needs it to be a directory.
  if rest_size == 0 and ends_as_directory(target) { @must_be_directory = true }

  var steps = steps_in(target)
  steps.extend(@names[@names.size - names_after..])
  steps.extend(@steps[@next..])
  @names.truncate(if target.starts_with("/") { 0 } else { @names.size - names_after - 1 })
  @steps = steps
  @next = 0
  @links_left -= 1
}

// Takes a whole run of "..". The parent of a directory is one too, so none needs its own lookup.
fn Walk.go_up(edit self) {
  while @next < @steps.size and @steps[@next] == ".." {
    _ = @names.pop()
    @next += 1
  }
}

// Takes the steps before the next "..".
fn Walk.go_down(edit self) {
  while @next < @steps.size and @steps[@next] != ".." {
    @names.push(@steps[@next])
    @next += 1
  }
}
