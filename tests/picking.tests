// Picks the random calls that are made on a union and on the model: plain ones, ones through links,
// ones that prune a wide directory, and ones on files of several blocks.

import random
import unionfs { Mode }
import ./model { Call, Given, Tree }

pub const directory_endings = ["/", "//", "/.", "/./"]

// With so few, a new name has often been used before.
pub const names = ["a", "b", "c"]

// Returns a path that exists, with up to `most_added` more names after it.
pub fn pick_path(tree: Tree, edit rng: random.Rng, most_added: Size) -> Text {
  var path = copy tree.nodes.key_at(rng.below(tree.nodes.size))
  for _ in 0..rng.below(most_added + 1) { path.add("/{names[rng.below(names.size)]}") }
  path
}

// Gives any of the attributes, or none of them.
fn pick_attributes(edit rng: random.Rng) -> Given {
  Given {
    mode: if rng.below(2) == 0 { Mode(rng.below(0o10000)) } else { none },
    owner: if rng.below(2) == 0 { u32(rng.below(1000)) } else { none },
    group: if rng.below(2) == 0 { u32(rng.below(1000)) } else { none },
    modified: if rng.below(2) == 0 { Moment.from_seconds(rng.below(1000)) } else { none },
  }
}

pub fn pick_ending(edit rng: random.Rng) -> Text {
  if rng.below(6) > 0 { return "" }
  directory_endings[rng.below(directory_endings.size)]
}

pub fn pick_call(tree: Tree, edit rng: random.Rng) -> Call {
  path = pick_path(tree, edit rng, Size(Int(rng.below(4) == 0)))
  new_path = pick_path(tree, edit rng, 2)
  bytes = List.filled(rng.below(4), u8(1 + rng.below(255)))
  match rng.below(16) {
    0 => :write(new_path, bytes)
    1 => :append(new_path, bytes)
    2 => :write_at(path, rng.below(6), bytes)
    3 => :resize(path, rng.below(6))
    4 => :make_directory(new_path)
    5..=7 => :make_directories(new_path)
    8 => :set_attributes(path, pick_attributes(edit rng))
    9 => :remove(path)
    10 => :remove_all(path)
    else => :rename(path, new_path)
  }
}

// Returns a target that may be absolute or relative, hold dots, dangle or loop.
fn pick_target(tree: Tree, edit rng: random.Rng) -> Text {
  var steps = List<Text>()
  if rng.below(2) == 0 { steps.push("/{pick_path(tree, edit rng, 0)}") }
  while steps.is_empty() or rng.below(3) == 0 {
    steps.push(["a", "b", "c", "..", "..", "."][rng.below(6)])
  }

  "{steps.join("/")}{pick_ending(edit rng)}"
}

// Returns a way to spell a path, which often starts with a link and goes on inside its directory.
pub fn pick_linked_path(tree: Tree, edit rng: random.Rng) -> Text {
  var path = pick_path(tree, edit rng, 0)
  for _ in 0..rng.below(4) {
    real = tree.look_up("/{path}", true) catch _ { break }
    child = rng.choice(tree.children(real)) else break
    path.add(child[real.size..])
  }

  while rng.below(3) == 0 { path.add("/{names[rng.below(names.size)]}") }
  path
}

pub fn pick_linked_call(tree: Tree, edit rng: random.Rng) -> Call {
  path = pick_linked_path(tree, edit rng)
  new_path = "{pick_linked_path(tree, edit rng)}/{names[rng.below(names.size)]}"
  match rng.below(16) {
    0..=3 => :make_link(new_path, pick_target(tree, edit rng))
    4 => :write(path, [1])
    5 => :append(path, [2])
    6 => if rng.below(2) == 0 { :write_at(path, 1, [3]) } else { :resize(path, 1) }
    7 => :make_directories(path)
    8 => :set_attributes(path, Given {
      ..pick_attributes(edit rng),
      follow_link: rng.below(2) == 0,
    })
    9 => if rng.below(2) == 0 { :remove(path) } else { :remove_all(path) }
    10 => :rename(path, new_path)
    11 => :rename(path, pick_linked_path(tree, edit rng))
    else => pick_call(tree, edit rng)
  }
}

pub const wide_size = 24

pub fn pick_wide_path(edit rng: random.Rng) -> Text { "/a/{rng.below(wide_size)}" }

// Mostly takes one of these paths out of its directory, and sometimes adds or changes one.
pub fn pick_pruning_call(paths: [Text], edit rng: random.Rng) -> Call {
  path = paths[if rng.below(2) == 0 { 0 } else { rng.below(paths.size) }]
  match rng.below(12) {
    0 => :write(pick_wide_path(edit rng), [])
    1 => :make_directory(pick_wide_path(edit rng))
    2 => :set_attributes(path, pick_attributes(edit rng))
    3 => :rename(path, pick_wide_path(edit rng))
    4 | 5 => :rename(path, "/b")
    else => :remove(path)
  }
}

// The package stores a file in blocks of this size.
const block_size = 16_384

// No block of this is like another, and it has no zeros, so a lost or misplaced block shows.
pub const pattern = List.filled_by(4 * block_size, i => u8(1 + i % 251))

// Returns a number that's at or beside the edge of one of the first few blocks.
pub fn pick_edge(edit rng: random.Rng) -> Size {
  max(rng.below(4) * block_size + rng.below(5) - 2, 0)
}

pub fn pick_large_call(edit rng: random.Rng) -> Call {
  path = "/{names[rng.below(2)]}"
  bytes = copy pattern[rng.below(251)..].first_items(pick_edge(edit rng))
  match rng.below(8) {
    0 => :write(path, bytes)
    1 => :append(path, bytes)
    2 | 3 => :write_at(path, pick_edge(edit rng), bytes)
    4 | 5 => :resize(path, pick_edge(edit rng))
    6 => :set_attributes(path, pick_attributes(edit rng))
    else => :rename(path, "/{names[rng.below(2)]}")
  }
}
