// A union file system in memory. It shows read-only layers and one writable volume as a single
// tree.

pub module

must only panic explicitly

part lookup, following, occupants, copy_up, files, directories, links, listing, bookmarking
part removal, attributes, renaming, layer_parts, trimming
part meaning, rules, proofs/paths, proofs/merging, proofs/edits, proofs/moves, proofs/walks
part proofs/parts, proofs/trims, proofs/bookmarks

import json
import ./bookmark { removals_per_move }
import ./changes
import ./contents { Contents }
import ./errors
import ./location {
  Location, are_names, are_steps, borrow_each, ends_as_directory, is_directory_path,
  is_movable_path, is_valid_path, names_of, steps_in,
}
import ./name_table { Cursor, NameTable }
import ./pool { Id }
import ./volume { Beneath, Directory, Entry, File, Link, Volume, shares_storage }

pub type Attributes = volume.Attributes
pub type Change = changes.Change
pub type Error = errors.Error
pub type Layer = volume.Layer
pub type Mode = volume.Mode
pub type Reason = errors.Reason
pub type Record = changes.Record

pub type Kind = file | directory | link

// A directory's size is 0, and a link's is the length of its target in bytes.
pub data Status { kind: Kind, size: Size, attributes: Attributes }

pub type Union { pub readonly layers: List<Layer>, upper: Volume }
  // Until its attributes are set, the root has those that the layers show.
  claim @upper.carries_root or @upper.attributes_of(@upper.root) == root_shown_by(@layers)
  // No bookmark skips a name that the layers show.
  claim has_true_bookmarks(@layers, @upper)
  // The layers are never written.
  claim every pub method { identical(@layers, old @layers) }
  // A call that fails changes nothing.
  claim every pub method {
    if fails { identical(self, old self) }
  }

// Puts an empty writable volume on top of the layers, which are given lowest first.
pub fn Union.new(take layers: List<Layer> = []) -> Union {
  claim identical(result.layers, old layers)

  // It shows just what its layers show. With none, that's an empty root.
  claim identical(result.shown([]), some(:directory(root_shown_by(layers))))
  claim every path: AnyPath {
    path.names.is_empty() or identical(result.shown(path.names), lower_node(layers, path.names))
  } by {
    shows_its_layers(result, path.names)
  }

  upper = Volume(root_attributes_of(layers))
  Union { layers, upper }
}

fn root_attributes_of(layers: [Layer]) -> Attributes {
  claim result == root_shown_by(layers)

  for layer in reverse layers {
    if layer.volume.carries_root { return layer.volume.value.root_attributes() }
  }

  volume.new_directory_attributes
}

// Makes the writable volume a layer, which can be stacked on this union's layers. No data is
// copied, unless the union is used again afterward.
pub fn Union.seal(take self) -> Layer {
  claim identical(result.volume.value, old @upper)

  @upper.seal()
}

// How many bytes of file data the writable volume holds. The layers don't count, and nor does a
// hole, except where it comes before other bytes in the same 16 KiB block, or did until the file
// was cut short.
pub fn Union.stored_bytes(self) -> Int {
  claim result == volume.bytes_in(@upper.contents)

  @upper.stored_bytes
}

// What the writable volume records, with its markers. Each directory is followed by its entries.
pub fn Union.changes(self) -> List<Change> { changes.changes_in(@upper) }

// Returns none if there's nothing at the path, or if it's spelled as a directory and a file is
// there. With `follow_link: false`, a last link gives its own status, unless it's spelled as a
// directory.
pub fn Union.status(self, path: Str, follow_link: Bool = true) -> Status? fails Error {
  spec real = @destination(path, follow_link or is_directory_path(path))

  claim terminates
  claim succeeds == (is_valid_path(path) and real.end is not :too_many_links)
  claim if succeeds { result == status_of(@reached_at(real)) }

  var location = Location.parse(path)
  found = @follow_links(edit location, follow_link or location.must_be_directory) catch error {
    if error.reason is :too_many_links { fail error }
    return none  // A target had a ".." with no directory to leave.
  }

  match found {
    :directory(directory) => directory_status(directory)
    :file(_) | :link(_, _) if location.must_be_directory => none
    :file(file) => file_status(@volume(file.level), file.file)
    :link(link, _) => link_status(link)
    :missing(_) | :under_file => none
  }
}

fn file_status(holder: Volume, file: File) -> Status {
  Status { kind: :file, size: holder.contents_of(file).size, attributes: file.attributes }
}

fn directory_status(directory: Directory) -> Status {
  Status { kind: :directory, size: 0, attributes: directory.attributes }
}

fn link_status(link: Link) -> Status {
  Status { kind: :link, size: link.target.value.size, attributes: link.attributes }
}
