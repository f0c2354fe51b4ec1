# unionfs
A union file system in memory, as a Stet package. It shows read-only layers beneath one writable
volume as a single tree, so that many build sandboxes can share one base system.

Editing a lower file copies it up. Deleting one leaves a *whiteout*, and renaming a lower directory
leaves a *redirect*. Changing a file's attributes or its name copies none of its data.

Add it to your project with `stet add PATH/TO/THIS/FOLDER local/unionfs`. It uses no ports, so it
needs no grants.

```stet
import local/unionfs { Union }

fn main() {
  // To make a layer, fill a union and seal it.
  var image = Union()
  image.make_directories("/usr/lib")
  image.write("/usr/lib/libc.a", "printf")
  image.write("/usr/lib/libm.a", "sin")
  base = image.seal()

  // Layers are given lowest first. They're shared, and not copied.
  var sandbox = Union([base])
  sandbox.set_attributes("/usr/lib/libc.a", mode: 0o444)
  sandbox.append("/usr/lib/libm.a", " cos")
  sandbox.rename("/usr/lib", "/lib")

  // This prints "libc.a 6", "libm.a 7" and "7 bytes stored".
  for item in sandbox.list("/lib") { Console.print("{item.name} {item.status.size}") }
  Console.print("{sandbox.stored_bytes()} bytes stored")
}
```
demo/main.stet is a longer example. Build it with `stet build demo/main.stet -o tmp/demo`.

## Calls
| Call | What it does |
|-|-|
| `Union(layers)` | Puts an empty writable volume on the layers. |
| `seal()` | Turns the writable volume into a `Layer`, to stack on `union.layers`. |
| `status(path)` | Returns the kind, size and attributes, or none if nothing is there. |
| `list(path, after: name)` | Iterates over a directory in byte order. To change the union partway, list again `after` the last name. |
| `read(path, max_size: n)` | Returns a whole file. Holes can make a file larger than memory, so give `max_size` if you don't trust its writer. |
| `read_at(path, offset, edit buffer)` | Reads part of a file, and returns how many bytes it got. |
| `write(path, bytes)`, `append(path, bytes)` | Replace or extend a file, and create it if it's missing. |
| `write_at(path, offset, bytes)`, `resize(path, size)` | Change a file that exists. A hole reads as zeros, and isn't stored. |
| `set_attributes(path, mode:, owner:, group:, modified:)` | Sets those that are given. They're stored, and not enforced. |
| `make_directory(path)`, `make_directories(path)` | Make a directory. The second also makes its ancestors, and accepts one that exists. |
| `remove(path)`, `remove_all(path)` | Remove a file or an empty directory, or a whole tree. |
| `rename(old_path, new_path)` | Moves a file or a directory. It may replace a file, or an empty directory. |
| `changes()`, `stored_bytes()` | Show the records and the data that the writable volume holds. A `Layer` has these too. |

A call that's refused fails with `Error { path, reason }`. Paths start at the root, and can't be
empty or contain `..` or a NUL. There are no symbolic or hard links.

## What's proved
- No call changes a union's layers.
- A call that fails leaves the union exactly as it was.
- Changing attributes leaves the file data in the writable volume exactly as it was. With a valid
  path, it succeeds just when `status` finds something there.
- In a native build, a listing allocates no memory once it has started.

## What's only tested
What a union *shows* is only tested: that a listing has each name once and from the highest layer,
that a directory made again starts empty, and that edits and renames lose nothing. Random calls are
compared with a plain tree that has no layers, while the union's layers are sealed and restacked
(tests/against_model.tests). Three sandboxes are also run at once on one base.

test/full_size.stet measures memory. Listing a million names takes under 1 MiB, and 1,000 sandboxes
change the mode and name of a 256 MiB file in under 16 MiB. It also tries 200,000 nested directories
and 2,000 layers. Indexes and arithmetic that aren't proved safe are checked at run time.

## Speed
bench/main.stet times a million files, which are spread over ten layers that all have the same
directories. These are from one core of one machine.

| Call | Time |
|-|-|
| Starting a sandbox | Under 0.1 µs |
| `status` of a lower file | 0.3 µs in order, and 4 µs at random |
| `list` | 0.1 µs for each name |
| Creating, deleting, copying up or setting the mode of a small file | 0.5 to 0.8 µs |
| Creating or deleting at random, in one directory of a million names | 2 to 3 µs |
| Renaming a tree of a million files | 20 µs |
| Copying up a large file | 1 ms for each MiB |
