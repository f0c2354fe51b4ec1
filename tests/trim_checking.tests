// Checks a trim against the model, and makes the changes that give it something to drop.

import random
import unionfs { Change, Union }
import ./model { Given, Node, Tree, in_tree, is_marker, is_within }
import ./picking { pick_path }
import ./world { World, expect_same }

// Stacks the union's changes on a base that has one more file in each directory of `lower`, which
// holds that directory's path. Returns which of those each directory then shows, if any.
fn strays_shown(world: World, lower: Tree) -> List<List<u8>?> {
  var other_base = Union(world.union.layers)
  for path, _ in lower.nodes {
    if lower.is_directory(path) { other_base.write("{path}/stray", path) }
  }

  stack = Union(world.union.layers + [other_base.seal(), world.union.seal()])
  directories = world.tree.nodes.keys().filter(path => world.tree.is_directory(path))
  directories.map(path => if stack.status("{path}/stray") is none {
    none
  } else {
    some(stack.read("{path}/stray"))
  })
}

// Trims the union, whose layers show `lower`, and checks which records are left.
pub fn check_trim(edit world: World, lower: Tree) {
  before = in_tree(world.union.changes())
  stored = world.union.stored_bytes()
  strays = strays_shown(world, lower)
  freed = world.union.trim()
  expect strays_shown(world, lower) == strays
  after = in_tree(world.union.changes())
  expect freed >= 0 and world.union.stored_bytes() == stored - freed
  expect_same(world.union, world.tree)
  world.audit()
  expect world.union.trim() == 0
  expect in_tree(world.union.changes()) == after and world.union.stored_bytes() == stored - freed

  // A record either leaves, or stays as it was but for the bytes that it no longer stores.
  var kept = List<Change>()
  for Change { path, record } in before {
    if path == "" {
      world.has_set_root = world.tree.nodes[""] != lower.nodes[""]
      if world.has_set_root { kept.push(Change { path, record }) }
    } else if not after.any(change => change.path == path) {
      expect world.tree.repeats(lower, before, path)
        and not is_marker(before, Change { path, record })
    } else if record is :file and lower.nodes.get(path)?.bytes == world.tree.nodes[path].bytes {
      kept.push(Change { path, record: :file_with_lower_data })
    } else {
      kept.push(Change { path, record })
    }
  }

  expect after == kept
  for Change { path, .. } in after {
    if world.tree.repeats(lower, after, path) and world.tree.can_do_without(lower, after, path) {
      expect after.any(change => is_within(change.path, path) and is_marker(after, change))
    }
  }
}

// Makes a node again, with the attributes that it had.
fn reinstall(edit world: World, path: Text, node: Node) {
  if node.bytes is some(bytes) {
    world.call(:write(path, bytes))
  } else if node.target is some(target) {
    world.call(:remove(path))
    world.call(:make_link(path, target))
  } else {
    world.call(:make_directories(path))
  }

  had = node.attributes
  world.call(:set_attributes(path, Given {
    mode: had.mode,
    owner: had.owner,
    group: had.group,
    modified: had.modified,
    follow_link: false,
  }))
}

// Makes most of a lower tree again, in place or after removing it.
pub fn reinstall_tree(edit world: World, lower: Tree, edit rng: random.Rng) {
  top = pick_path(lower, edit rng, 0)
  if rng.below(2) == 0 { world.call(:remove_all(top)) }
  for path in lower.nodes.keys().sorted() {
    if is_within(path, top) and rng.below(10) > 0 { reinstall(edit world, path, lower.nodes[path]) }
  }
}
