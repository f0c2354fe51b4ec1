// A plain file system with no layers, which a union has to be indistinguishable from. It keeps one
// Map from whole paths, and shares no code with the package.

import unionfs { Attributes, Change, Error, Mode, Reason }

// Only a file has bytes, and only a link has a target.
pub data Node { attributes: Attributes, bytes: List<u8>?, target: Text? = none }

// The root's path is "", and every other is its parent's, a slash and a name.
pub data Tree { nodes: Map<Text, Node> }

// The attributes that a call gives, and whether they're for what a last link leads to.
pub data Given {
  mode: Mode?,
  owner: u32?,
  group: u32?,
  modified: Moment?,
  follow_link: Bool = true,
}

pub type Call =
  | write(Text, List<u8>)
  | append(Text, List<u8>)
  | write_at(Text, Size, List<u8>)
  | resize(Text, Size)
  | make_directory(Text)
  | make_directories(Text)
  | make_link(Text, Text)
  | set_attributes(Text, Given)
  | remove(Text)
  | remove_all(Text)
  | rename(Text, Text)

// What's written after a call's path, such as "/" or "/.". Only a rename has a second.
pub data Endings { first: Text = "", second: Text = "" }

pub fn Call.first_path(self) -> Text {
  match self {
    :write(path, _) | :append(path, _) | :write_at(path, _, _) | :resize(path, _) => path
    :make_directory(path) | :make_directories(path) | :set_attributes(path, _) => path
    :remove(path) | :remove_all(path) | :rename(path, _) | :make_link(path, _) => path
  }
}

fn Call.follows_last(self, ending: Str) -> Bool {
  match self {
    :write(_, _) | :append(_, _) | :write_at(_, _, _) | :resize(_, _) => true
    :set_attributes(_, given) => given.follow_link or ending != ""
    :make_directory(_) | :make_directories(_) | :make_link(_, _) => false
    :remove(_) | :remove_all(_) | :rename(_, _) => false
  }
}

pub fn spelled(path: Str, ending: Str) -> Text { "/{path}{ending}" }

fn new_directory() -> Node { Node { attributes: Attributes { mode: 0o755 }, bytes: none } }

pub fn Tree.new() -> Tree { Tree { nodes: Map.of_pairs([("", new_directory())]) } }

fn parent_of(path: Str) -> Str { path.cut_last('/').0 }
fn is_inside(path: Str, ancestor: Str) -> Bool { path.starts_with("{ancestor}/") }

pub fn Tree.is_directory(self, path: Str) -> Bool {
  @nodes.get(path) is some(node) and node.bytes is none and node.target is none
}

// A leaf is a file or a link.
fn Tree.is_leaf(self, path: Str) -> Bool { @nodes.has(path) and not @is_directory(path) }

pub fn Tree.children(self, path: Str) -> List<Text> {
  @nodes.keys().filter(other => other != "" and parent_of(other) == path).sorted()
}

fn Tree.is_under_leaf(self, path: Str) -> Bool {
  @nodes.any((other, _) => @is_leaf(other) and is_inside(path, other))
}

fn Tree.must_exist(self, path: Str) {
  if @is_under_leaf(path) { fail Reason.not_a_directory }
  if not @nodes.has(path) { fail Reason.missing }
}

fn Tree.must_have_parent(self, path: Str) {
  if @is_under_leaf(path) { fail Reason.not_a_directory }
  if not @nodes.has(parent_of(path)) { fail Reason.missing }
}

// A path with no links before its last name, and whether it can only name a directory.
pub data Real { path: Text, is_directory: Bool }

// Follows the links in a path as a kernel does, with a call of its own for each target.
// allow(may-not-terminate): each call uses up one of the 40 links.
fn Tree.walk(self, start: Str, path: Str, follows_last: Bool, edit links: Int) -> Real
    fails Reason {
  var here: Text = if path.starts_with("/") { "" } else { start }
  var is_directory = path.cut_last('/').1 is some("" | ".")
  names = path.split('/').filter(name => name != "" and name != ".")
  for at, name in names {
    is_last = at == names.size - 1
    if name == ".." {
      @must_exist(here)
      if @is_leaf(here) { fail Reason.not_a_directory }
      here = copy parent_of(here)
    } else if @nodes.get("{here}/{name}")?.target is some(target)
        and (follows_last or not is_last) {
      links += 1
      if links > 40 { fail Reason.too_many_links }
      reached = @walk(here, target, true, edit links)
      here = reached.path
      if is_last and reached.is_directory { is_directory = true }
    } else {
      here.add("/{name}")
    }
  }

  Real { path: here, is_directory }
}

fn Tree.real(self, path: Str, follows_last: Bool) -> Real {
  var links = 0
  @walk("", path, follows_last, edit links) catch reason { fail Error { path, reason } }
}

// Returns the real path of something that exists.
pub fn Tree.look_up(self, path: Str, follows_last: Bool) -> Text {
  real = @real(path, follows_last)
  @must_exist(real.path) catch reason { fail Error { path, reason } }
  if real.is_directory and @is_leaf(real.path) { fail Error { path, reason: :not_a_directory } }
  real.path
}

fn Tree.is_link(self, path: Str) -> Bool { @nodes.get(path)?.target is not none }

// Returns why the links in a path keep its directories from being made, if they do.
fn Tree.refusal_by_links(self, path: Str) -> Reason? {
  names = path.split('/').filter(name => name != "")
  for count in 1..=names.size {
    prefix = "/{names[..count].join("/")}"
    if not @is_link(@real(prefix, false).path) { continue }
    _ = @look_up("{prefix}/", true) catch e {
      return if count == names.size { :exists } else { e.reason }
    }
  }

  none
}

fn Tree.bytes(edit self, path: Str, creates: Bool) -> edit List<u8> fails Reason {
  if creates { @must_have_parent(path) } else { @must_exist(path) }
  edit node = @nodes.get_or_insert(path, Node { attributes: Attributes { mode: 0o644 }, bytes: [] })
  edit bytes = node.bytes else fail Reason.is_a_directory
  bytes
}

fn Tree.erase(edit self, path: Str) {
  @nodes.retain((other, _) => other != path and not is_inside(other, path))
}

fn Tree.copy_inside(edit self, source: Tree, old_path: Str, new_path: Str) {
  for path, node in source.nodes {
    if is_inside(path, old_path) { @nodes["{new_path}{path[old_path.size..]}"] = node }
  }
}

// Makes a call at real paths, in place of its own.
fn Tree.apply(edit self, call: Call, path: Str, new_path: Str = "") {
  match call {
    :write(_, bytes) => {
      edit stored = @bytes(path, true)
      stored = bytes
    }
    :append(_, bytes) => @bytes(path, true).extend(bytes)
    :write_at(_, offset, bytes) => {
      edit stored = @bytes(path, false)
      if bytes.is_empty() { return }
      stored.grow_to(offset + bytes.size, 0)
      stored[offset..offset + bytes.size].copy_from(bytes)
    }
    :resize(_, size) => {
      edit stored = @bytes(path, false)
      stored.truncate(size)
      stored.grow_to(size, 0)
    }
    :make_directory(_) => {
      if @nodes.has(path) { fail Reason.exists }
      @must_have_parent(path)
      @nodes[path] = new_directory()
    }
    :make_directories(_) => {
      if @is_under_leaf(path) { fail Reason.not_a_directory }
      if @is_directory(path) or @is_link(path) { return }
      if not @nodes.has(path) { @apply(call, parent_of(path)) }
      @apply(:make_directory(path), path)
    }
    :make_link(_, target) => {
      if @nodes.has(path) { fail Reason.exists }
      @must_have_parent(path)
      @nodes[path] = Node { attributes: Attributes { mode: 0o777 }, bytes: none, target }
    }
    :set_attributes(_, given) => {
      @must_exist(path)
      edit attributes = @nodes[path].attributes
      if given.mode is some(mode) { attributes.mode = mode }
      if given.owner is some(owner) { attributes.owner = owner }
      if given.group is some(group) { attributes.group = group }
      if given.modified is some(modified) { attributes.modified = modified }
    }
    :remove(_) => {
      if path != "" and not @children(path).is_empty() { fail Reason.not_empty }
      @apply(:remove_all(path), path)
    }
    :remove_all(_) => {
      if path == "" { fail Reason.is_root }
      @must_exist(path)
      @erase(path)
    }
    :rename(_, _) => @rename(path, new_path)
  }
}

// Makes the call at its real paths as if they had no endings, unless one of those rules it out.
pub fn Tree.call(edit self, call: Call, endings: Endings) {
  var paths: List<(Text, Text)> = [(call.first_path(), endings.first)]
  if call is :rename(_, new_path) { paths.push((new_path, endings.second)) }

  for (path, ending) in paths {
    if call is :remove(_) | :remove_all(_) | :rename(_, _) and path != "" and ending.has('.') {
      fail Error { path: spelled(path, ending), reason: :invalid_path }
    }
  }

  first = spelled(call.first_path(), endings.first)
  real = @real(first, call.follows_last(endings.first))
  var places: List<(Text, Real)> = [(first, real)]
  if call is :rename(_, new_path) {
    // A rename only comes to its target if it has something to move.
    if @look_up(first, false) == "" { fail Error { path: first, reason: :is_root } }
    second = spelled(new_path, endings.second)
    places.push((second, @real(second, false)))
  }

  if call is :make_directories(path) and @refusal_by_links(path) is some(reason) {
    fail Error { path: first, reason }
  }

  (last, last_real) = places[places.size - 1]
  var after = copy self, refusal: Reason? = none
  after.apply(call, real.path, last_real.path) catch reason { refusal = reason }
  for (path, place) in places {
    is_leaf = @is_leaf(place.path) or after.is_leaf(place.path)
    if place.is_directory
        and is_leaf
        and call is not :make_directories(_)
        and refusal is not some(:exists) {
      fail Error { path, reason: :not_a_directory }
    }
  }

  if refusal is some(reason) { fail Error { path: last, reason } }

  self = after
}

fn Tree.rename(edit self, old_path: Str, new_path: Str) {
  @must_exist(old_path)
  if old_path == "" or new_path == "" { fail Reason.is_root }
  if old_path == new_path { return }
  if @is_directory(old_path) and is_inside(new_path, old_path) { fail Reason.into_itself }
  @must_have_parent(new_path)
  if @nodes.has(new_path) {
    if @is_directory(old_path) and not @is_directory(new_path) { fail Reason.not_a_directory }
    if @is_directory(new_path) and not @is_directory(old_path) { fail Reason.is_a_directory }
    if not @children(new_path).is_empty() { fail Reason.not_empty }
  }

  before = copy self
  @erase(old_path)
  @nodes[new_path] = before.nodes[old_path]
  @copy_inside(before, old_path, new_path)
}

// Spells the root as a tree does.
pub fn in_tree(changes: [Change]) -> List<Change> {
  changes.map(change => Change { ..change, path: change.path.trim_suffix("/") })
}

// Returns this tree with a layer unpacked over it. The layer's files and attributes are taken from
// `sealed`, which is what its union showed when it was sealed.
pub fn Tree.beneath(self, changes: [Change], sealed: Tree) -> Tree {
  var merged = copy self
  for change in changes {
    if not (change.record is :directory and merged.is_directory(change.path)) {
      merged.erase(change.path)
    }

    if change.record is not :whiteout { merged.nodes[change.path] = sealed.nodes[change.path] }
    if change.record is :redirect(target) { merged.copy_inside(self, target, change.path) }
  }

  merged
}

// Whether a record, and each one inside it, equals what's at its path in `lower`.
pub fn Tree.repeats(self, lower: Tree, changes: [Change], path: Str) -> Bool {
  changes.filter(change => is_within(change.path, path)).all(change => {
    change.record is not :whiteout and lower.nodes.get(change.path) == @nodes[change.path]
  })
}

// Whether this tree would still show over `lower`, without the records at a path or inside it.
pub fn Tree.can_do_without(self, lower: Tree, changes: [Change], path: Str) -> Bool {
  lower.beneath(changes.filter(change => not is_within(change.path, path)), self) == self
}

// Whether a change says that its directory was made again, or renamed from somewhere else. One that
// was renamed away and back has a redirect to where its parent would lead anyway.
pub fn is_marker(changes: [Change], change: Change) -> Bool {
  :redirect(origin) = change.record else return change.record is :opaque_directory
  var inherited: Text? = change.path
  for Change { path, record } in changes {
    if not is_inside(change.path, path) { continue }
    if record is :opaque_directory { inherited = none }
    if record is :redirect(start) { inherited = "{start}{change.path[path.size..]}" }
  }

  inherited != origin
}

pub fn is_within(path: Str, outer: Str) -> Bool { path == outer or is_inside(path, outer) }
