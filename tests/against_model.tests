// Runs the same calls on a union and on a plain tree, while sealing and restacking the union's
// layers.

import random
import unionfs { Change, Error, Layer, Mode, Union }
import ./model { Call, Endings, Given, Node, Tree, in_tree, is_marker, is_within, spelled }

fn apply(edit union: Union, call: Call, endings: Endings) {
  path = spelled(call.first_path(), endings.first)
  match call {
    :write(_, bytes) => union.write(path, bytes)
    :append(_, bytes) => union.append(path, bytes)
    :write_at(_, offset, bytes) => union.write_at(path, offset, bytes)
    :resize(_, size) => union.resize(path, size)
    :make_directory(_) => union.make_directory(path)
    :make_directories(_) => union.make_directories(path)
    :make_link(_, target) => union.make_link(path, target)
    :set_attributes(_, given) => {
      union.set_attributes(
        path, given.mode, given.owner, given.group, given.modified, given.follow_link,
      )
    }
    :remove(_) => union.remove(path)
    :remove_all(_) => union.remove_all(path)
    :rename(_, new_path) => union.rename(path, spelled(new_path, endings.second))
  }
}

const directory_endings = ["/", "//", "/.", "/./"]

// With so few, a new name has often been used before.
const names = ["a", "b", "c"]

fn expect_same(union: Union, tree: Tree) {
  for path, node in tree.nodes {
    status = union.status("/{path}", follow_link: false) else panic("{path} is missing")
    expect status.attributes == node.attributes
    if node.bytes is some(bytes) {
      expect status.kind is :file and status.size == bytes.size and union.read(path) == bytes
      expect union.status("{path}/") is none
      continue
    }

    if node.target is some(target) {
      expect status.kind is :link and status.size == target.size and union.read_link(path) == target
      continue
    }

    children = tree.children(path)
    expect status.kind is :directory
    expect union.list("/{path}").map(item => "{path}/{item.name}") == children
    expect union.list("/{path}")
      .all(item => union.status("{path}/{item.name}", follow_link: false) == item.status)
    for name in names {
      child = "{path}/{name}"
      expect (union.status(child, follow_link: false) is not none) == children.has(child)
      rest = union.list("/{path}", after: name).map(item => "{path}/{item.name}")
      expect rest == children.filter(other => other > child)
    }
  }
}

// A layer, with the stack that it was sealed on and what that showed.
data Sealed { layer: Layer, stack: List<Layer>, tree: Tree }

data World {
  union: Union = Union(),
  tree: Tree = Tree(),
  sealed: List<Sealed> = [],
  has_set_root: Bool = false,  // In this sandbox, and no trim has found it the same since.
}

fn World.call(edit self, call: Call, endings: Endings = Endings {}) {
  changes = @union.changes()
  stored = @union.stored_bytes()

  var refusal: Error? = none, expected: Error? = none
  apply(edit @union, call, endings) catch e { refusal = e }
  @tree.call(call, endings) catch e { expected = e }
  expect refusal == expected

  if refusal is none and call is :set_attributes(path, given) {
    follows_last = given.follow_link or endings.first != ""
    if @tree.look_up(spelled(path, endings.first), follows_last) == "" { @has_set_root = true }
  }

  expect (@union.changes().first() == Change { path: "/", record: :directory }) == @has_set_root
  if refusal is not none { expect @union.changes() == changes }
  if refusal is not none or call is :set_attributes(_, _) { expect @union.stored_bytes() == stored }
  if call is :rename(_, _) { expect @union.stored_bytes() <= stored }

  // The writable volume keeps no data for a file that has gone.
  own_files = @union.changes().filter(change => change.record is :file)
  expect @union.stored_bytes() <= own_files.sum(file => @tree.nodes[file.path].bytes?.size else 0)
}

// Checks the total against what each file holds, which is what removing that file frees.
fn World.audit(self) {
  var union = copy @union
  for file in union.changes().filter(change => change.record is :file) {
    bytes = union.read(file.path)
    stored = union.stored_bytes()
    union.remove(file.path)

    // A hole reads as zeros, and no call here writes a zero.
    expect bytes.count(byte => byte != 0) <= stored - union.stored_bytes() <= bytes.size
  }

  expect union.stored_bytes() == 0
}

fn World.seal(edit self) {
  @audit()
  layer = @union.seal()
  expect layer.stored_bytes() == @union.stored_bytes()
  stack = @union.layers + [layer]
  @sealed.push(Sealed { layer, stack, tree: @tree })
  @union = Union(stack)
  @has_set_root = false
}

// Stacks some of the layers in any order, even twice, so that their markers meet other bases.
fn World.restack(edit self, edit rng: random.Rng) {
  var stack = List<Layer>()
  @tree = Tree()
  for _ in 0..rng.below(9) {
    chosen = rng.choice(@sealed) else break
    stack.push(chosen.layer)
    @tree = @tree.beneath(in_tree(chosen.layer.changes()), chosen.tree)
  }

  @union = Union(stack)
}

// Returns a path that exists, with up to `most_added` more names after it.
fn pick_path(tree: Tree, edit rng: random.Rng, most_added: Size) -> Text {
  var path = copy tree.nodes.key_at(rng.below(tree.nodes.size))
  for _ in 0..rng.below(most_added + 1) { path.add("/{names[rng.below(names.size)]}") }
  path
}

// Gives any of the attributes, or none of them.
fn pick_attributes(edit rng: random.Rng) -> Given {
  Given {
    mode: if rng.below(2) == 0 { Mode(rng.below(0o10000)) } else { none },
    owner: if rng.below(2) == 0 { u32(rng.below(1000)) } else { none },
    group: if rng.below(2) == 0 { u32(rng.below(1000)) } else { none },
    modified: if rng.below(2) == 0 { Moment.from_seconds(rng.below(1000)) } else { none },
  }
}

fn pick_ending(edit rng: random.Rng) -> Text {
  if rng.below(6) > 0 { return "" }
  directory_endings[rng.below(directory_endings.size)]
}

fn pick_call(tree: Tree, edit rng: random.Rng) -> Call {
  path = pick_path(tree, edit rng, Size(Int(rng.below(4) == 0)))
  new_path = pick_path(tree, edit rng, 2)
  bytes = List.filled(rng.below(4), u8(1 + rng.below(255)))
  match rng.below(16) {
    0 => :write(new_path, bytes)
    1 => :append(new_path, bytes)
    2 => :write_at(path, rng.below(6), bytes)
    3 => :resize(path, rng.below(6))
    4 => :make_directory(new_path)
    5..=7 => :make_directories(new_path)
    8 => :set_attributes(path, pick_attributes(edit rng))
    9 => :remove(path)
    10 => :remove_all(path)
    else => :rename(path, new_path)
  }
}

test "a union can't be told from a plain tree" (seed: u32, restacks: Bool) {
  set_time_limit(120s)
  var rng = random.new(seed), world = World {}
  calls_per_layer = 2 + rng.below(30)
  for _ in 0..150 {
    endings = Endings { first: pick_ending(edit rng), second: pick_ending(edit rng) }
    world.call(pick_call(world.tree, edit rng), endings)
    expect_same(world.union, world.tree)
    if rng.below(calls_per_layer) == 0 {
      world.seal()
      if restacks and rng.below(3) == 0 { world.restack(edit rng) }
      expect_same(world.union, world.tree)
    }
  }

  // Nothing that was done above a layer has changed it.
  for sealed in world.sealed { expect_same(Union(sealed.stack), sealed.tree) }
}

// Returns a target that may be absolute or relative, hold dots, dangle or loop.
fn pick_target(tree: Tree, edit rng: random.Rng) -> Text {
  var steps = List<Text>()
  if rng.below(2) == 0 { steps.push("/{pick_path(tree, edit rng, 0)}") }
  while steps.is_empty() or rng.below(3) == 0 {
    steps.push(["a", "b", "c", "..", "..", "."][rng.below(6)])
  }

  "{steps.join("/")}{pick_ending(edit rng)}"
}

// Returns a way to spell a path, which often starts with a link and goes on inside its directory.
fn pick_linked_path(tree: Tree, edit rng: random.Rng) -> Text {
  var path = pick_path(tree, edit rng, 0)
  for _ in 0..rng.below(4) {
    real = tree.look_up("/{path}", true) catch _ { break }
    child = rng.choice(tree.children(real)) else break
    path.add(child[real.size..])
  }

  while rng.below(3) == 0 { path.add("/{names[rng.below(names.size)]}") }
  path
}

fn pick_linked_call(tree: Tree, edit rng: random.Rng) -> Call {
  path = pick_linked_path(tree, edit rng)
  new_path = "{pick_linked_path(tree, edit rng)}/{names[rng.below(names.size)]}"
  match rng.below(16) {
    0..=3 => :make_link(new_path, pick_target(tree, edit rng))
    4 => :write(path, [1])
    5 => :append(path, [2])
    6 => if rng.below(2) == 0 { :write_at(path, 1, [3]) } else { :resize(path, 1) }
    7 => :make_directories(path)
    8 => :set_attributes(path, Given {
      ..pick_attributes(edit rng),
      follow_link: rng.below(2) == 0,
    })
    9 => if rng.below(2) == 0 { :remove(path) } else { :remove_all(path) }
    10 => :rename(path, new_path)
    11 => :rename(path, pick_linked_path(tree, edit rng))
    else => pick_call(tree, edit rng)
  }
}

// Checks that each call that reads gives for a path what it gives for the real one.
fn expect_same_through_links(union: Union, tree: Tree, path: Str, follow_link: Bool) {
  follows_last = follow_link or directory_endings.any(ending => path.ends_with(ending))
  real = tree.look_up(path, follows_last) catch refusal {
    if refusal.reason is :too_many_links {
      expect union.status(path, follow_link) fails refusal
    } else {
      expect union.status(path, follow_link) is none
    }

    if follow_link {
      expect union.real_path(path) fails refusal
      expect union.read(path) fails refusal
      expect union.list(path) fails refusal
    } else {
      expect union.read_link(path) fails refusal
    }

    return
  }

  node = tree.nodes[real]
  expect union.status(path, follow_link) == union.status("/{real}", follow_link: false)
  if node.target is some(target) {
    expect union.read_link(path) == target
    return
  }

  expect union.real_path(path) == if real == "" { "/" } else { real }
  if not follow_link {
    expect union.read_link(path) fails Error { path, reason: :not_a_link }
  }

  if node.bytes is some(bytes) {
    expect union.read(path) == bytes
  } else {
    expect union.list(path).map(item => "{real}/{item.name}") == tree.children(real)
  }
}

test "a union with links can't be told from a plain tree" (seed: u32, restacks: Bool) {
  set_time_limit(120s)
  var rng = random.new(seed), world = World {}
  calls_per_layer = 2 + rng.below(30)
  for _ in 0..150 {
    endings = Endings { first: pick_ending(edit rng), second: pick_ending(edit rng) }
    world.call(pick_linked_call(world.tree, edit rng), endings)
    if rng.below(calls_per_layer) == 0 {
      expect_same(world.union, world.tree)
      world.seal()
      if restacks and rng.below(3) == 0 { world.restack(edit rng) }
    }

    expect_same(world.union, world.tree)
    for follow_link in [true, false] {
      path = spelled(pick_linked_path(world.tree, edit rng), pick_ending(edit rng))
      expect_same_through_links(world.union, world.tree, path, follow_link)
    }
  }

  for sealed in world.sealed { expect_same(Union(sealed.stack), sealed.tree) }
}

const wide_size = 24

fn pick_wide_path(edit rng: random.Rng) -> Text { "/a/{rng.below(wide_size)}" }

// Mostly takes one of these paths out of its directory, and sometimes adds or changes one.
fn pick_pruning_call(paths: [Text], edit rng: random.Rng) -> Call {
  path = paths[if rng.below(2) == 0 { 0 } else { rng.below(paths.size) }]
  match rng.below(12) {
    0 => :write(pick_wide_path(edit rng), [])
    1 => :make_directory(pick_wide_path(edit rng))
    2 => :set_attributes(path, pick_attributes(edit rng))
    3 => :rename(path, pick_wide_path(edit rng))
    4 | 5 => :rename(path, "/b")
    else => :remove(path)
  }
}

test "a wide directory can be removed as soon as it's empty, and no sooner" (seed: u32) {
  set_time_limit(120s)
  var rng = random.new(seed), world = World {}
  world.call(:make_directory("/a"))
  for _ in 0..3 {
    for _ in 0..wide_size / 2 { world.call(:write(pick_wide_path(edit rng), [])) }
    world.seal()
  }

  for _ in 0..100 {
    if not world.tree.is_directory("/a") { break }
    world.call(pick_pruning_call(world.tree.children("/a"), edit rng))
    if rng.below(40) == 0 {
      world.seal()
      if rng.below(2) == 0 { world.restack(edit rng) }
    }

    world.call(:remove("/a"))
  }

  expect_same(world.union, world.tree)
}

// The package stores a file in blocks of this size.
const block_size = 16_384

// No block of this is like another, and it has no zeros, so a lost or misplaced block shows.
const pattern = List.filled_by(4 * block_size, i => u8(1 + i % 251))

// Returns a number that's at or beside the edge of one of the first few blocks.
fn pick_edge(edit rng: random.Rng) -> Size { max(rng.below(4) * block_size + rng.below(5) - 2, 0) }

fn pick_large_call(edit rng: random.Rng) -> Call {
  path = "/{names[rng.below(2)]}"
  bytes = copy pattern[rng.below(251)..].first_items(pick_edge(edit rng))
  match rng.below(8) {
    0 => :write(path, bytes)
    1 => :append(path, bytes)
    2 | 3 => :write_at(path, pick_edge(edit rng), bytes)
    4 | 5 => :resize(path, pick_edge(edit rng))
    6 => :set_attributes(path, pick_attributes(edit rng))
    else => :rename(path, "/{names[rng.below(2)]}")
  }
}

test "files of several blocks, with holes, are copied up whole" (seed: u32) {
  set_time_limit(120s)
  var rng = random.new(seed), world = World {}
  for name in names[..2] { world.call(:write("/{name}", copy pattern)) }
  for _ in 0..20 {
    if rng.below(2) == 0 { world.seal() }
    world.call(pick_large_call(edit rng))
    expect_same(world.union, world.tree)

    for path, node in world.tree.nodes {
      bytes = node.bytes else continue
      offset = pick_edge(edit rng)
      var buffer = List.filled(pick_edge(edit rng), u8(0xff))
      expected = bytes[min(offset, bytes.size)..].first_items(buffer.size)
      buffer.truncate(world.union.read_at(path, offset, edit buffer))
      expect buffer == expected
    }
  }

  for sealed in world.sealed { expect_same(Union(sealed.stack), sealed.tree) }
}

// Stacks the union's changes on a base that has one more file in each directory of `lower`, which
// holds that directory's path. Returns which of those each directory then shows, if any.
fn World.strays_shown(self, lower: Tree) -> List<List<u8>?> {
  var other_base = Union(@union.layers)
  for path, _ in lower.nodes {
    if lower.is_directory(path) { other_base.write("{path}/stray", path) }
  }

  stack = Union(@union.layers + [other_base.seal(), @union.seal()])
  directories = @tree.nodes.keys().filter(path => @tree.is_directory(path))
  directories.map(path => if stack.status("{path}/stray") is none {
    none
  } else {
    some(stack.read("{path}/stray"))
  })
}

// Trims the union, whose layers show `lower`, and checks which records are left.
fn World.trim(edit self, lower: Tree) {
  before = in_tree(@union.changes())
  stored = @union.stored_bytes()
  strays = @strays_shown(lower)
  freed = @union.trim()
  expect @strays_shown(lower) == strays
  after = in_tree(@union.changes())
  expect freed >= 0 and @union.stored_bytes() == stored - freed
  expect_same(@union, @tree)
  @audit()
  expect @union.trim() == 0
  expect in_tree(@union.changes()) == after and @union.stored_bytes() == stored - freed

  // A record either leaves, or stays as it was but for the bytes that it no longer stores.
  var kept = List<Change>()
  for Change { path, record } in before {
    if path == "" {
      @has_set_root = @tree.nodes[""] != lower.nodes[""]
      if @has_set_root { kept.push(Change { path, record }) }
    } else if not after.any(change => change.path == path) {
      expect @tree.repeats(lower, before, path) and not is_marker(before, Change { path, record })
    } else if record is :file and lower.nodes.get(path)?.bytes == @tree.nodes[path].bytes {
      kept.push(Change { path, record: :file_with_lower_data })
    } else {
      kept.push(Change { path, record })
    }
  }

  expect after == kept
  for Change { path, .. } in after {
    if @tree.repeats(lower, after, path) and @tree.can_do_without(lower, after, path) {
      expect after.any(change => is_within(change.path, path) and is_marker(after, change))
    }
  }
}

// Makes a node again, with the attributes that it had.
fn World.reinstall(edit self, path: Text, node: Node) {
  if node.bytes is some(bytes) {
    @call(:write(path, bytes))
  } else if node.target is some(target) {
    @call(:remove(path))
    @call(:make_link(path, target))
  } else {
    @call(:make_directories(path))
  }

  had = node.attributes
  @call(:set_attributes(path, Given {
    mode: had.mode,
    owner: had.owner,
    group: had.group,
    modified: had.modified,
    follow_link: false,
  }))
}

// Makes most of a lower tree again, in place or after removing it.
fn World.reinstall_tree(edit self, lower: Tree, edit rng: random.Rng) {
  top = pick_path(lower, edit rng, 0)
  if rng.below(2) == 0 { @call(:remove_all(top)) }
  for path in lower.nodes.keys().sorted() {
    if is_within(path, top) and rng.below(10) > 0 { @reinstall(path, lower.nodes[path]) }
  }
}

test "a trim drops what adds nothing, and no difference" (seed: u32, restacks: Bool) {
  set_time_limit(120s)
  var rng = random.new(seed), world = World {}
  for _ in 0..30 { world.call(pick_linked_call(world.tree, edit rng)) }
  for _ in 0..6 {
    world.seal()
    if restacks and rng.below(3) == 0 { world.restack(edit rng) }
    lower = copy world.tree
    for _ in 0..16 {
      match rng.below(8) {
        0 | 1 => world.call(pick_call(world.tree, edit rng))
        2 => world.call(pick_linked_call(world.tree, edit rng))
        3 => {
          path = pick_path(world.tree, edit rng, 0)
          world.call(:rename(path, "/away"))
          if rng.below(2) == 0 { world.reinstall_tree(lower, edit rng) }
          world.call(
            :rename("/away", if rng.below(2) == 0 { path } else { pick_path(lower, edit rng, 0) })
          )
        }
        4 | 5 => world.reinstall_tree(lower, edit rng)
        else => world.trim(lower)
      }
    }

    world.trim(lower)
  }

  for sealed in world.sealed { expect_same(Union(sealed.stack), sealed.tree) }
}

test "a wide directory lists what's left, while its names go and come back" (seed: u32) {
  set_time_limit(120s)
  var rng = random.new(seed), world = World {}
  world.call(:make_directory("/a"))
  for _ in 0..3 {
    for _ in 0..wide_size { world.call(:write(pick_wide_path(edit rng), [])) }
    world.seal()
  }

  var lower = copy world.tree
  for _ in 0..100 {
    paths = world.tree.children("/a")
    match rng.below(40) {
      0 => {
        world.seal()
        lower = world.tree
      }
      1 | 2 => world.trim(lower)
      3 => for call in [Call.rename("/a", "/c"), Call.rename("/c", "/a")] { world.call(call) }
      4..=12 => world.call(:write(pick_wide_path(edit rng), []))
      else => if not paths.is_empty() { world.call(pick_pruning_call(paths, edit rng)) }
    }

    after = if rng.below(2) == 0 { "/a/" } else { pick_wide_path(edit rng) }
    expect world.union.list("/a", after: after[3..]).map(item => "/a/{item.name}")
      == world.tree.children("/a").filter(path => path > after)
  }
}
