// Runs the same calls on a union and on a plain tree, while sealing and restacking the union's
// layers.

import random
import ./model { Call, Endings, Tree, spelled }
import ./picking {
  names, pattern, pick_call, pick_edge, pick_ending, pick_large_call, pick_linked_call,
  pick_linked_path, pick_path, pick_pruning_call, pick_wide_path, wide_size,
}
import ./trim_checking { check_trim, reinstall_tree }
import ./world { World, expect_same, expect_same_through_links }

// Makes the calls that `pick` chooses, and compares all that's shown after each call and each seal.
fn compare_calls(seed: u32, restacks: Bool, pick: fn(Tree, edit random.Rng) -> Call) {
  var rng = random.new(seed), world = World {}
  calls_per_layer = 2 + rng.below(30)
  for _ in 0..150 {
    endings = Endings { first: pick_ending(edit rng), second: pick_ending(edit rng) }
    world.call(pick(world.tree, edit rng), endings)
    expect_same(world.union, world.tree)
    if rng.below(calls_per_layer) == 0 {
      world.seal()
      if restacks and rng.below(3) == 0 { world.restack(edit rng) }
      expect_same(world.union, world.tree)
    }

    for follow_link in [true, false] {
      path = spelled(pick_linked_path(world.tree, edit rng), pick_ending(edit rng))
      expect_same_through_links(world.union, world.tree, path, follow_link)
    }
  }

  world.check_sealed()
}

test "a union can't be told from a plain tree" (seed: u32, restacks: Bool) {
  set_time_limit(120s)
  compare_calls(seed, restacks, pick_call)
}

test "a union with links can't be told from a plain tree" (seed: u32, restacks: Bool) {
  set_time_limit(120s)
  compare_calls(seed, restacks, pick_linked_call)
}

test "a wide directory can be removed as soon as it's empty, and no sooner" (seed: u32) {
  set_time_limit(120s)
  var rng = random.new(seed), world = World {}
  world.call(:make_directory("/a"))
  for _ in 0..3 {
    for _ in 0..wide_size / 2 { world.call(:write(pick_wide_path(edit rng), [])) }
    world.seal()
  }

  for _ in 0..100 {
    if not world.tree.is_directory("/a") { break }
    world.call(pick_pruning_call(world.tree.children("/a"), edit rng))
    if rng.below(40) == 0 {
      world.seal()
      if rng.below(2) == 0 { world.restack(edit rng) }
    }

    world.call(:remove("/a"))
  }

  expect_same(world.union, world.tree)
}

test "files of several blocks, with holes, are copied up whole" (seed: u32) {
  set_time_limit(120s)
  var rng = random.new(seed), world = World {}
  for name in names[..2] { world.call(:write("/{name}", copy pattern)) }
  for _ in 0..20 {
    if rng.below(2) == 0 { world.seal() }
    world.call(pick_large_call(edit rng))
    expect_same(world.union, world.tree)

    for path, node in world.tree.nodes {
      bytes = node.bytes else continue
      offset = pick_edge(edit rng)
      var buffer = List.filled(pick_edge(edit rng), u8(0xff))
      expected = bytes[min(offset, bytes.size)..].first_items(buffer.size)
      buffer.truncate(world.union.read_at(path, offset, edit buffer))
      expect buffer == expected
    }
  }

  world.check_sealed()
}

test "a trim drops what adds nothing, and no difference" (seed: u32, restacks: Bool) {
  set_time_limit(120s)
  var rng = random.new(seed), world = World {}
  for _ in 0..30 { world.call(pick_linked_call(world.tree, edit rng)) }
  for _ in 0..6 {
    world.seal()
    if restacks and rng.below(3) == 0 { world.restack(edit rng) }
    lower = copy world.tree
    for _ in 0..16 {
      match rng.below(8) {
        0 | 1 => world.call(pick_call(world.tree, edit rng))
        2 => world.call(pick_linked_call(world.tree, edit rng))
        3 => {
          path = pick_path(world.tree, edit rng, 0)
          world.call(:rename(path, "/away"))
          if rng.below(2) == 0 { reinstall_tree(edit world, lower, edit rng) }
          world.call(
            :rename("/away", if rng.below(2) == 0 { path } else { pick_path(lower, edit rng, 0) })
          )
        }
        4 | 5 => reinstall_tree(edit world, lower, edit rng)
        else => check_trim(edit world, lower)
      }
    }

    check_trim(edit world, lower)
  }

  world.check_sealed()
}

test "a wide directory lists what's left, while its names go and come back" (seed: u32) {
  set_time_limit(120s)
  var rng = random.new(seed), world = World {}
  world.call(:make_directory("/a"))
  for _ in 0..3 {
    for _ in 0..wide_size { world.call(:write(pick_wide_path(edit rng), [])) }
    world.seal()
  }

  var lower = copy world.tree
  for _ in 0..100 {
    paths = world.tree.children("/a")
    match rng.below(40) {
      0 => {
        world.seal()
        lower = world.tree
      }
      1 | 2 => check_trim(edit world, lower)
      3 => for call in [Call.rename("/a", "/c"), Call.rename("/c", "/a")] { world.call(call) }
      4..=12 => world.call(:write(pick_wide_path(edit rng), []))
      else => if not paths.is_empty() { world.call(pick_pruning_call(paths, edit rng)) }
    }

    after = if rng.below(2) == 0 { "/a/" } else { pick_wide_path(edit rng) }
    expect world.union.list("/a", after: after[3..]).map(item => "/a/{item.name}")
      == world.tree.children("/a").filter(path => path > after)
  }
}
