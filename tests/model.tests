// A plain file system with no layers, which a union has to be indistinguishable from. It keeps one
// Map from whole paths, and shares no code with the package.

import unionfs { Attributes, Change, Error, Mode, Reason }

// A directory has no bytes.
pub data Node { attributes: Attributes, bytes: List<u8>? }

// The root's path is "", and every other is its parent's, a slash and a name.
pub data Tree { nodes: Map<Text, Node> }

// The attributes that a call gives.
pub data Given { mode: Mode?, owner: u32?, group: u32?, modified: Moment? }

pub type Call =
  | write(Text, List<u8>)
  | append(Text, List<u8>)
  | write_at(Text, Size, List<u8>)
  | resize(Text, Size)
  | make_directory(Text)
  | make_directories(Text)
  | set_attributes(Text, Given)
  | remove(Text)
  | remove_all(Text)
  | rename(Text, Text)

// What's written after a call's path, such as "/" or "/.". Only a rename has a second.
pub data Endings { first: Text = "", second: Text = "" }

pub fn Call.first_path(self) -> Text {
  match self {
    :write(path, _) | :append(path, _) | :write_at(path, _, _) | :resize(path, _) => path
    :make_directory(path) | :make_directories(path) | :set_attributes(path, _) => path
    :remove(path) | :remove_all(path) | :rename(path, _) => path
  }
}

pub fn spelled(path: Str, ending: Str) -> Text { "/{path}{ending}" }

fn new_directory() -> Node { Node { attributes: Attributes { mode: 0o755 }, bytes: none } }

pub fn Tree.new() -> Tree { Tree { nodes: Map.of_pairs([("", new_directory())]) } }

fn parent_of(path: Str) -> Str { path.cut_last('/').0 }
fn is_inside(path: Str, ancestor: Str) -> Bool { path.starts_with("{ancestor}/") }

pub fn Tree.is_directory(self, path: Str) -> Bool {
  @nodes.get(path) is some(node) and node.bytes is none
}

fn Tree.is_file(self, path: Str) -> Bool { @nodes.has(path) and not @is_directory(path) }

pub fn Tree.children(self, path: Str) -> List<Text> {
  @nodes.keys().filter(other => other != "" and parent_of(other) == path).sorted()
}

fn Tree.is_under_file(self, path: Str) -> Bool {
  @nodes.any((other, node) => node.bytes is not none and is_inside(path, other))
}

fn Tree.must_exist(self, path: Str) {
  if @is_under_file(path) { fail Reason.not_a_directory }
  if not @nodes.has(path) { fail Reason.missing }
}

fn Tree.must_have_parent(self, path: Str) {
  if @is_under_file(path) { fail Reason.not_a_directory }
  if not @nodes.has(parent_of(path)) { fail Reason.missing }
}

fn Tree.bytes(edit self, path: Str, creates: Bool) -> edit List<u8> fails Reason {
  if creates { @must_have_parent(path) } else { @must_exist(path) }
  edit node = @nodes.get_or_insert(path, Node { attributes: Attributes { mode: 0o644 }, bytes: [] })
  edit bytes = node.bytes else fail Reason.is_a_directory
  bytes
}

fn Tree.erase(edit self, path: Str) {
  @nodes.retain((other, _) => other != path and not is_inside(other, path))
}

fn Tree.copy_inside(edit self, source: Tree, old_path: Str, new_path: Str) {
  for path, node in source.nodes {
    if is_inside(path, old_path) { @nodes["{new_path}{path[old_path.size..]}"] = node }
  }
}

fn Tree.apply(edit self, call: Call) {
  match call {
    :write(path, bytes) => {
      edit stored = @bytes(path, true)
      stored = bytes
    }
    :append(path, bytes) => @bytes(path, true).extend(bytes)
    :write_at(path, offset, bytes) => {
      edit stored = @bytes(path, false)
      if bytes.is_empty() { return }
      stored.grow_to(offset + bytes.size, 0)
      stored[offset..offset + bytes.size].copy_from(bytes)
    }
    :resize(path, size) => {
      edit stored = @bytes(path, false)
      stored.truncate(size)
      stored.grow_to(size, 0)
    }
    :make_directory(path) => {
      if @nodes.has(path) { fail Reason.exists }
      @must_have_parent(path)
      @nodes[path] = new_directory()
    }
    :make_directories(path) => {
      if @is_under_file(path) { fail Reason.not_a_directory }
      if @is_directory(path) { return }
      if not @nodes.has(path) { @apply(:make_directories(parent_of(path))) }
      @apply(:make_directory(path))
    }
    :set_attributes(path, given) => {
      @must_exist(path)
      edit attributes = @nodes[path].attributes
      if given.mode is some(mode) { attributes.mode = mode }
      if given.owner is some(owner) { attributes.owner = owner }
      if given.group is some(group) { attributes.group = group }
      if given.modified is some(modified) { attributes.modified = modified }
    }
    :remove(path) => {
      if path != "" and not @children(path).is_empty() { fail Reason.not_empty }
      @apply(:remove_all(path))
    }
    :remove_all(path) => {
      if path == "" { fail Reason.is_root }
      @must_exist(path)
      @erase(path)
    }
    :rename(old_path, new_path) => @rename(old_path, new_path)
  }
}

// Makes the call as if its paths had no endings, unless one of those rules it out.
pub fn Tree.call(edit self, call: Call, endings: Endings) {
  var paths: List<(Text, Text)> = [(call.first_path(), endings.first)]
  if call is :rename(_, new_path) { paths.push((new_path, endings.second)) }

  for (path, ending) in paths {
    if call is :remove(_) | :remove_all(_) | :rename(_, _) and path != "" and ending.has('.') {
      fail Error { path: spelled(path, ending), reason: :invalid_path }
    }
  }

  // A rename only comes to its target if it has something to move.
  if call.first_path() == "" or not @nodes.has(call.first_path()) { paths.truncate(1) }

  var after = copy self, refusal: Reason? = none
  after.apply(call) catch reason { refusal = reason }
  for (path, ending) in paths {
    if ending != "" and (@is_file(path) or after.is_file(path)) and refusal is not some(:exists) {
      fail Error { path: spelled(path, ending), reason: :not_a_directory }
    }
  }

  if refusal is some(reason) {
    (path, ending) = paths[paths.size - 1]
    fail Error { path: spelled(path, ending), reason }
  }

  self = after
}

fn Tree.rename(edit self, old_path: Str, new_path: Str) {
  @must_exist(old_path)
  if old_path == "" or new_path == "" { fail Reason.is_root }
  if old_path == new_path { return }
  if @is_directory(old_path) and is_inside(new_path, old_path) { fail Reason.into_itself }
  @must_have_parent(new_path)
  if @nodes.has(new_path) {
    if @is_directory(old_path) and not @is_directory(new_path) { fail Reason.not_a_directory }
    if @is_directory(new_path) and not @is_directory(old_path) { fail Reason.is_a_directory }
    if not @children(new_path).is_empty() { fail Reason.not_empty }
  }

  before = copy self
  @erase(old_path)
  @nodes[new_path] = before.nodes[old_path]
  @copy_inside(before, old_path, new_path)
}

// Returns this tree with a layer unpacked over it. The layer's files and attributes are taken from
// `sealed`, which is what its union showed when it was sealed.
pub fn Tree.beneath(self, changes: [Change], sealed: Tree) -> Tree {
  var merged = copy self
  merged.nodes[""] = sealed.nodes[""]
  for change in changes {
    if not (change.record is :directory and merged.is_directory(change.path)) {
      merged.erase(change.path)
    }

    if change.record is not :whiteout { merged.nodes[change.path] = sealed.nodes[change.path] }
    if change.record is :redirect(target) { merged.copy_inside(self, target, change.path) }
  }

  merged
}
