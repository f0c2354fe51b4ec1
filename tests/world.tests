// Keeps a union and the model's tree side by side, and checks that they agree.

import random
import unionfs { Change, Error, Layer, Union }
import ./helpers { restacked }
import ./model { Call, Endings, Tree, in_tree, spelled }
import ./picking { directory_endings, names }

fn apply(edit union: Union, call: Call, endings: Endings) {
  path = spelled(call.first_path(), endings.first)
  match call {
    :write(_, bytes) => union.write(path, bytes)
    :append(_, bytes) => union.append(path, bytes)
    :write_at(_, offset, bytes) => union.write_at(path, offset, bytes)
    :resize(_, size) => union.resize(path, size)
    :make_directory(_) => union.make_directory(path)
    :make_directories(_) => union.make_directories(path)
    :make_link(_, target) => union.make_link(path, target)
    :set_attributes(_, given) => {
      union.set_attributes(
        path, given.mode, given.owner, given.group, given.modified, given.follow_link,
      )
    }
    :remove(_) => union.remove(path)
    :remove_all(_) => union.remove_all(path)
    :rename(_, new_path) => union.rename(path, spelled(new_path, endings.second))
  }
}

pub fn expect_same(union: Union, tree: Tree) {
  for path, node in tree.nodes {
    status = union.status("/{path}", follow_link: false) else panic("{path} is missing")
    expect status.attributes == node.attributes
    if node.bytes is some(bytes) {
      expect status.kind is :file and status.size == bytes.size and union.read(path) == bytes
      expect union.status("{path}/") is none
      continue
    }

    if node.target is some(target) {
      expect status.kind is :link and status.size == target.size and union.read_link(path) == target
      continue
    }

    children = tree.children(path)
    expect status.kind is :directory
    expect union.list("/{path}").map(item => "{path}/{item.name}") == children
    expect union.list("/{path}")
      .all(item => union.status("{path}/{item.name}", follow_link: false) == item.status)
    for name in names {
      child = "{path}/{name}"
      expect (union.status(child, follow_link: false) is not none) == children.has(child)
      rest = union.list("/{path}", after: name).map(item => "{path}/{item.name}")
      expect rest == children.filter(other => other > child)
    }
  }
}

// Checks that each call that reads gives for a path what it gives for the real one.
pub fn expect_same_through_links(union: Union, tree: Tree, path: Str, follow_link: Bool) {
  follows_last = follow_link or directory_endings.any(ending => path.ends_with(ending))
  real = tree.look_up(path, follows_last) catch refusal {
    if refusal.reason is :too_many_links {
      expect union.status(path, follow_link) fails refusal
    } else {
      expect union.status(path, follow_link) is none
    }

    if follow_link {
      expect union.real_path(path) fails refusal
      expect union.read(path) fails refusal
      expect union.list(path) fails refusal
    } else {
      expect union.read_link(path) fails refusal
    }

    return
  }

  node = tree.nodes[real]
  expect union.status(path, follow_link) == union.status("/{real}", follow_link: false)
  if node.target is some(target) {
    expect union.read_link(path) == target
    return
  }

  expect union.real_path(path) == if real == "" { "/" } else { real }
  if not follow_link {
    expect union.read_link(path) fails Error { path, reason: :not_a_link }
  }

  if node.bytes is some(bytes) {
    expect union.read(path) == bytes
  } else {
    expect union.list(path).map(item => "{real}/{item.name}") == tree.children(real)
  }
}

// A layer, with the stack that it was sealed on and what that showed.
pub data Sealed { layer: Layer, stack: List<Layer>, tree: Tree }

pub data World {
  union: Union = Union(),
  tree: Tree = Tree(),
  sealed: List<Sealed> = [],
  has_set_root: Bool = false,  // In this sandbox, and no trim has found it the same since.
}

pub fn World.call(edit self, call: Call, endings: Endings = Endings {}) {
  changes = @union.changes()
  stored = @union.stored_bytes()

  var refusal: Error? = none, expected: Error? = none
  apply(edit @union, call, endings) catch e { refusal = e }
  @tree.call(call, endings) catch e { expected = e }
  expect refusal == expected

  if refusal is none and call is :set_attributes(path, given) {
    follows_last = given.follow_link or endings.first != ""
    if @tree.look_up(spelled(path, endings.first), follows_last) == "" { @has_set_root = true }
  }

  expect (@union.changes().first() == Change { path: "/", record: :directory }) == @has_set_root
  if refusal is not none { expect @union.changes() == changes }
  if refusal is not none or call is :set_attributes(_, _) { expect @union.stored_bytes() == stored }
  if call is :rename(_, _) { expect @union.stored_bytes() <= stored }

  // The writable volume keeps no data for a file that has gone.
  own_files = @union.changes().filter(change => change.record is :file)
  expect @union.stored_bytes() <= own_files.sum(file => @tree.nodes[file.path].bytes?.size else 0)
}

// Checks the total against what each file holds, which is what removing that file frees.
pub fn World.audit(self) {
  var union = copy @union
  for file in union.changes().filter(change => change.record is :file) {
    bytes = union.read(file.path)
    stored = union.stored_bytes()
    union.remove(file.path)

    // A hole reads as zeros, and no call here writes a zero.
    expect bytes.count(byte => byte != 0) <= stored - union.stored_bytes() <= bytes.size
  }

  expect union.stored_bytes() == 0
}

pub fn World.seal(edit self) {
  @audit()
  stored = @union.stored_bytes()
  @union = restacked(@union)
  layer = @union.layers[@union.layers.size - 1]
  expect layer.stored_bytes() == stored
  @sealed.push(Sealed { layer, stack: @union.layers, tree: @tree })
  @has_set_root = false
}

// Stacks some of the layers in any order, even twice, so that their markers meet other bases.
pub fn World.restack(edit self, edit rng: random.Rng) {
  var stack = List<Layer>()
  @tree = Tree()
  for _ in 0..rng.below(9) {
    chosen = rng.choice(@sealed) else break
    stack.push(chosen.layer)
    @tree = @tree.beneath(in_tree(chosen.layer.changes()), chosen.tree)
  }

  @union = Union(stack)
}

// Checks that nothing that was done above a layer has changed it.
pub fn World.check_sealed(self) {
  for sealed in @sealed { expect_same(Union(sealed.stack), sealed.tree) }
}
