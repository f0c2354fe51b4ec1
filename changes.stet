// Shows what one volume records, with the markers that a union hides.

import json
import ./name_table { Cursor }
import ./volume { Entry, Volume }

pub type Record =
  | file
  // A file whose bytes are in a layer. Either only its attributes or its name changed, or a trim
  // found that a layer has the same bytes.
  | file_with_lower_data
  | directory         // It's merged with any directory beneath it.
  | opaque_directory  // It hides whatever is beneath it.
  // A directory that's merged with the one that the layers beneath show at this path.
  | redirect(Text)
  | whiteout
  | link(Text)  // A symbolic link, with its target.

// A project that has added the package can print a type that holds a string only if it is Shown.
Record is Shown {
  fn text(self) -> Text {
    match self {
      :file => "file"
      :file_with_lower_data => "file_with_lower_data"
      :directory => "directory"
      :opaque_directory => "opaque_directory"
      :redirect(path) => "redirect({json.quote(path)})"
      :whiteout => "whiteout"
      :link(target) => "link({json.quote(target)})"
    }
  }
}

pub data Change { path: Text, record: Record }

Change is Shown {
  fn text(self) -> Text { "Change \{ path: {json.quote(@path)}, record: {@record} }" }
}

// The root comes first, if the volume carries its attributes. Each directory is followed by its
// entries, in order of name.
internal fn changes_in(holder: Volume) -> List<Change> {
  claim if result.is_empty() { holder.is_blank() }

  var changes = List<Change>()
  if holder.carries_root { changes.push(Change { path: "/", record: :directory }) }

  // For each directory that's being walked, its path and its next name.
  var pending = List<(Text, Cursor<Entry>)>()
  if holder.directory(holder.root).entries.first_after("") is some(first) {
    pending.push(("", first))
  }

  while pending.pop() is some((parent, cursor)) {
    invariant holder.is_blank() or not changes.is_empty() or not pending.is_empty()

    path = "{parent}/{cursor.name}"
    changes.push(Change { path, record: record_of(holder, cursor.value()) })
    if cursor.next() is some(sibling) { pending.push((parent, sibling)) }
    :directory(id) = cursor.value() else continue
    if holder.directory(id).entries.first_after("") is some(child) { pending.push((path, child)) }
  }

  changes
}

fn record_of(holder: Volume, entry: Entry) -> Record {
  match entry {
    :file(file) => if file.source is :own(_) { :file } else { :file_with_lower_data }
    :directory(id) => match holder.directory(id).beneath {
      :same_name => :directory
      :opaque => :opaque_directory
      :redirect(names) => :redirect("/{names.join("/")}")
    }
    :link(link) => :link(link.target.value)
    :whiteout => :whiteout
  }
}
