# unionfs
This Stet package is a union file system in memory. It lets many build sandboxes share one base
system while each makes its own changes, without copying the base or touching a real disk.

## How it fits together
- A *volume* is one tree of files, directories and symbolic links.
- A *layer* is a volume that has been sealed. It never changes again, so it can be shared.
- A *sandbox* is a `Union`, which is one writable volume on top of a stack of layers. Those layers
  are its *base*. It shows them all as a single tree, where directories merge and a higher name
  hides a lower one. Every change goes into the writable volume, and sealing that makes a new layer.
- A *record* is what a volume holds for one path, and `changes()` lists them. Editing a lower file
  *copies it up*, which gives it a record in the writable volume. Changing only its attributes or
  its name gives it a record too, but copies none of its data.
- A *marker* is a record that says what to show of the volumes beneath. Deleting a lower name leaves
  a *whiteout*, which hides it. A directory that's made in its place is *opaque*, so it starts
  empty. Renaming a lower directory leaves a *redirect* to its old path, so nothing in it is copied.

## Running an example
Make a project, and add the package to it. The package uses no ports, so it needs no grants.

```sh
stet new hello tool empty
cd hello
stet add PATH/TO/THIS/FOLDER local/unionfs
```

Put this in src/main.stet. It makes a base, and changes it in a sandbox.

```stet
import local/unionfs { Union }

fn main() {
  // To make a layer, fill a union and seal it.
  var image = Union()
  image.make_directories("/usr/lib")
  image.write("/usr/lib/libc.a", "printf")
  image.write("/usr/lib/libm.a", "sin")
  base = image.seal()

  // Layers are given lowest first. They're shared, and not copied.
  var sandbox = Union([base])
  sandbox.set_attributes("/usr/lib/libc.a", mode: 0o444)
  sandbox.append("/usr/lib/libm.a", " cos")
  sandbox.rename("/usr/lib", "/lib")

  for item in sandbox.list("/lib") { Console.print("{item.name} {item.status.size}") }
  Console.print("{sandbox.stored_bytes()} bytes stored")
}
```

`stet run` then prints these lines. Only the file that was appended to has had its data copied.

```text
libc.a 6
libm.a 7
7 bytes stored
```

There's a longer example in this folder, which `stet run demo/main.stet` runs.

## Calls
| Call | What it does |
|-|-|
| `Union(layers)` | Puts an empty writable volume on the layers. |
| `seal()` | Turns the writable volume into a `Layer`, to stack on `union.layers`. |
| `status(path, follow_link:)` | Returns the kind, size and attributes, or none if nothing is there. |
| `list(path, after: name)` | Iterates over a directory in byte order. To change the union partway, list again `after` the last name. |
| `read(path, max_size: n)` | Returns a whole file, or fails with `too_large` if it's over `max_size`. The default is 2^30 bytes (1 GiB). You may give more, if you have the memory. |
| `read_at(path, offset, edit buffer)` | Reads part of a file, and returns how many bytes it got. |
| `write(path, bytes)`, `append(path, bytes)` | Replace or extend a file, and create it if it's missing. |
| `write_at(path, offset, bytes)`, `resize(path, size)` | Change a file that exists. A hole reads as zeros. |
| `set_attributes(path, mode:, owner:, group:, modified:, follow_link:)` | Sets those that are given. They're stored, and not enforced. |
| `make_directory(path)`, `make_directories(path)` | Make a directory. The second also makes its ancestors, and accepts one that exists. |
| `make_link(path, target)` | Makes a symbolic link at `path`. The target is kept exactly, and needn't exist. |
| `read_link(path)` | Returns a link's target. A file or a directory fails with `not_a_link`. |
| `real_path(path)` | Returns the path from the root to something that exists, with no links, dots or spare slashes. |
| `remove(path)`, `remove_all(path)` | Remove a file, a link or an empty directory, or a whole tree. |
| `rename(old_path, new_path)` | Moves a file, a link or a directory. It may replace a file or a link, or an empty directory. |
| `trim()` | Drops the data and the records that only repeat the layers, and returns how many stored bytes that freed. |
| `changes()`, `stored_bytes()` | Show the records and the data that the writable volume holds. A `Layer` has these too. `stored_bytes()` reads a running total, so you can ask after every call. |

A call that's refused fails with `Error { path, reason }`. Paths start at the root, and can't be
empty or contain `..` or a NUL. There are no hard links, devices or open handles. A new file has
mode 644, and a new directory 755.

Doubled slashes, and a `.` before the last name, are ignored. A path's ending does count:
- One that ends in `/` or `/.` can only name a directory. If a file is there, `status` returns none,
  `make_directory` and `make_directories` fail with `exists`, and other calls with
  `not_a_directory`. Creating a file at such a path, or renaming one to it, fails with
  `not_a_directory` too.
- `remove`, `remove_all` and `rename` refuse a last name of `.`, as in `d/.` or `d/./`, with
  `invalid_path`. They refuse the root with `is_root`, however it's spelled.

A sandbox or a layer carries the root's attributes only if they were set in that sandbox. It then
carries all four, and lists `/` first among its changes, as a directory. The root shows those of the
highest volume that carries them, or else a new directory's.

## Symbolic links
After `make_link("/bin", "usr/bin")`, a call on `/bin/sh` does just what it would do on
`/usr/bin/sh`, and doesn't copy the link up. Its errors still name `/bin/sh`.

A link has the kind `link` and starts with mode 777. Its size is its target's length in bytes, but
it adds no stored bytes. A listing shows the link itself, and `changes()` shows it as
`link(target)`. `make_link` fails with `invalid_path` if the target is empty or has a NUL, and with
`exists` if anything is at the path, even a dangling link.

**Where a link leads.** It's followed in what the union shows now, whichever layer holds it. An
absolute target starts at the union's root, and a relative one at the directory where the link now
is. A target may hold `..`, which leads to the parent of the directory that was really reached.
That directory has to exist, and the root is its own parent. So a link can lead anywhere in the
union, and a path's prefix doesn't tell you where it ends up: ask `real_path`. One path may follow
40 links in all. If it needs more, even `status` fails with `too_many_links`.

**Which links are followed.** Those before the last name always are.

| Call | A last link | A last link with `/` or `/.` after it |
|-|-|-|
| `status` and `set_attributes` with `follow_link: false`, and `read_link` | Is acted on itself | Is followed |
| `remove`, `remove_all`, and both paths of `rename` | Is acted on itself | `not_a_directory`, or `invalid_path` for a last `.` |
| `make_link`, `make_directory` | `exists` | `exists` |
| `make_directories` | Is accepted if it leads to a directory, and otherwise `exists` | The same |
| All others | Is followed | Is followed |

- A target that ends in `/` or `/.` can only name a directory, as such a path can.
- Through a dangling link, `status` is none. `write` and `append` create the file that it names, if
  its directory exists. `make_directories` fails with `missing` if it comes before the last name.
- `remove_all` removes the links in a tree, and never follows them.
- A link is renamed and replaced as a file is, and its target stays as written.
- `rename` finds both real places first. If they're the same, nothing changes. Moving a directory
  inside itself fails with `into_itself`, whatever links lead there.

**In layers,** a link hides what's beneath it as a file does. A higher directory hides a lower link,
and never merges with where it leads. A redirect follows no links.

## Trimming
A build often writes a file again with the same bytes, or leaves a temporary file's directories in
`changes()`. Call `trim()` before you seal, and the layer won't carry those. It can't fail, changes
nothing that the union shows, and never happens by itself.

It compares each of the writable volume's files, links and directories with the one of the same kind
that the layers alone show at the same path. It follows no links, and equal bytes at another path
don't count.

| What's the same | What a trim does |
|-|-|
| A file's bytes, where a hole equals zeros | Stops storing them, so that it's a `file_with_lower_data` |
| A file's bytes and attributes | Drops its record too |
| A link's target and attributes | Drops its record |
| A directory's attributes, with no changes left inside it | Drops its record |
| The root's attributes, whatever else has changed | Drops its record |

Other records stay as they are. A trim keeps every whiteout, and the marker of each directory that
was deleted and made again, or renamed into place, so what you deleted stays deleted on any base.
Inside such a directory, equal files stop storing their bytes, but a record leaves only if the same
shows without it. So a reinstalled tree stays listed. A directory that was renamed away and back is
trimmed like one that never moved.

**A layer that's sealed afterward lacks the dropped records,** which matters on another base, as the
next section says.

A trim's time depends on the records, the stored bytes that it compares and the number of layers,
and not on how many files the base has or how large a hole is.

## Stacking a layer on another base
A layer can be stacked on any layers, but it holds only its records, and can't tell what you meant
by them. **On other layers than those that it was made over, it can hide files or undo a patch, with
no warning.** That includes stacking two layers that were each made on the same base.

To avoid all of these limits, make each layer in a sandbox on just the layers that it will be
stacked on, and make it again when one of those changes. Otherwise, read its `changes()` first.

| Limit | Example | Another way to avoid it |
|-|-|-|
| A renamed directory shows what the layers beneath now have at its old path, which may be nothing, and hides what they have at its new one. | Two sandboxes on one base each rename `/usr/lib` to `/lib`. With both layers stacked, `/usr/lib/ssl` is at neither path, and the first layer's files in `/lib` are hidden too. Stacking one of them twice hides `ssl` as well. | Rename in one layer, and make the others on top of it. |
| A file's record brings the bytes that the file had, even if they weren't copied. | A layer that only set a file's mode brings back the old bytes on a patched base. | Stack the patch above the layer, where its file replaces the layer's, mode and all. |
| A directory's record brings all four of its attributes. Each directory on the way to a change has one, apart from the root. | A layer that wrote `/private/log` makes `/private` 755 again, on a base that has since made it 700. | Set the attributes in a layer above. |
| A whiteout or a remade directory hides all that's beneath it, and not just what was deleted. | A layer that removed `/cache` also hides a `/cache/keep` that the base has gained. | Remove just the files that you mean. |
| A directory merges with the base's, unless its own layers had something there that it replaced. | A `/cache` that was made over nothing shows a base's `/cache/stale`, even if it was removed and made again. | Make the layer over one that has the directory, and remove it and make it again there. |
| A name hides one of another kind beneath it. | A layer that's made over nothing, with `/lib/own`, hides a base's link `/lib`. | Write at the real path, such as `/usr/lib/own`. |
| A trimmed layer lacks the records that repeated its own base. | A file that was written again with the same bytes shows the other base's bytes, or is missing. | Don't trim a layer that has to bring its own copies. |

## What's proved
meaning.stet defines what a stack of volumes *shows* at each path: the highest volume's file,
directory or link, after whiteouts, opaque directories and redirects. It also defines the real path
that a caller's path *leads to*, by following its links one name at a time. The claims are written
in those terms, and `stet prove` checks them. Below, a call's path means that real one.

The rules hold for a union on any layers, in any order. They don't promise that its changes look the
same once they're sealed and stacked on *another* base. The section above gives those limits.

**Layers and failures**
- No call changes a union's layers.
- A call that fails leaves the union exactly as it was.
- Each call that takes a path succeeds just when it should, so none of this holds by refusing.
- A new union shows what its layers show. Sealing a union, and stacking that layer on its layers,
  changes nothing that's shown.
- Unless a sandbox carries the root's attributes, its root has those of the highest layer that does,
  or else a new directory's.
- A layer that lists no changes changes nothing that's shown, wherever it's stacked.

**Spelling**
- A path that ends in `/` or `/.` never reads, changes, creates or removes a file or a link at the
  path that it leads to.
- Nothing is removed, renamed or replaced by a path whose last name is `.`.

**Links**
- Each call acts at the real path, however the links loop. `real_path` returns it, and it has no
  links or dots. A path that meets no link leads where it says.
- `status` fails for a valid path just when that needs more than 40 links.
- `make_link` leaves a link with the given target and mode 777, and adds no file data. `read_link`
  returns the target that's shown.
- Removing a link changes nothing else. Renaming one, or renaming onto one, changes only the two
  places that were named. Removing and renaming never follow a last link.

**Reading**
- `status`, `read` and `read_at` return what's shown.
- With no `max_size`, `read` returns a file of up to 2^30 bytes, and refuses a larger one.
- A listing has each visible name exactly once, in byte order, with the status from the highest
  layer that has it. With `after`, it has just the greater names. The bookmark that it starts from,
  to save stepping over whiteouts, never skips a name that's shown.
- A listing holds at most one position in each volume, however many names there are, and allocates
  no memory as it goes. The compiler checks for allocation in this package's own native builds, and
  not in yours.

**Changing**
- A call changes only what it names, what's inside that, and the ancestors that `make_directories`
  adds. Every other path shows what it did before.
- `write`, `append`, `write_at` and `resize` leave the bytes that were asked for. A file keeps its
  attributes and every byte that wasn't touched, whether or not it's copied up.
- `set_attributes` sets those that are given, and keeps the others, a file's bytes and a link's
  target. The file data in the writable volume stays exactly as it was.
- `remove` and `remove_all` leave nothing at the path or inside it.
- `remove` accepts a directory just when its listing is empty, the root and refused spellings apart.
- Removing something, or making a directory, adds no file data to the writable volume.
- A new directory starts empty, whatever lies beneath it. One that's deleted by a path with no
  link before its last name can be made again by that path, and then lists nothing.
- `rename` shows at the new path just what was at or inside the old one, and leaves nothing there.
  It adds no file data to the writable volume. All that was shown can still be reached from the
  root, apart from the one file, link or empty directory that it replaces.

**Trimming**
- After a trim, each path shows the same kind, attributes, bytes and target as before, or still
  shows nothing.
- On any base, a trim changes nothing about which of that base's directories are hidden, merged or
  moved, except at or under a file or a link of the sandbox's own. So a directory that was deleted,
  or deleted and made again, stays so.
- A trim adds no file data to the writable volume.

**Stored bytes**
- `stored_bytes()` is the total of the blocks that a sandbox or a layer holds, after any calls.

**Hangs and crashes**
- Each call that takes a path comes to an end, and so does each step of a listing.
- No call panics on an index, a sum or a conversion, except at the three checks that are listed in
  the next section.

The other proofs cover calls that return. None limits how long a call takes, or shows that there's
enough memory for it.

## What's only tested
These rules are tested, and not proved.
- The definitions in meaning.stet are those that a user expects, above all for a layer that's
  stacked on another base than its own, and for where a link leads.
- A new file has mode 644, and a new directory 755.
- Each refusal gives the right reason and path.
- `changes()` ends, and lists the right records. A sandbox carries the root's attributes only once
  they've been set.
- A trim ends, frees the bytes and drops the records that it should, and returns the right count. A
  second one straight after it changes nothing.
- No more is stored than is needed. Each block that `stored_bytes()` counts belongs to a file that's
  still there, so what's deleted, cut off or replaced is freed. A block that was never written takes
  no room, a write of no bytes copies nothing, and a write copies up no other file. A link that's
  followed isn't copied up, and nor are a renamed directory's names.

Three more things aren't proved, but are checked on every call that relies on them, which would
panic if one were false.
- Each file, directory or layer that the package refers to internally still exists.
- A volume has at most 2^32 files, and as many directories.
- The totals that `stored_bytes()` and `trim()` return fit in an Int.

`stet test --scripts` runs the tests, and the scripts in test/.

Random calls are compared with a plain tree that has no layers, while the union's layers are sealed
and restacked (tests/against_model.tests). That covers every attribute, files of several blocks,
trims, and links that dangle, loop or hold "..". Three sandboxes are also run at once on one
base.

slow/as_dependency.sh adds the package to a new project, runs the example above and the demo there,
and checks that it can print what calls return. The gate doesn't run it, so run it from this folder.

test/full_size.stet measures memory. Listing a million names takes under 1 MiB, and 1,000 sandboxes
change the mode and name of a 256 MiB file in under 16 MiB. It also tries 200,000 nested directories
and 2,000 layers. test/freeing.stet measures what's still held after files and directories shrink.
test/many_links.stet lists and follows a million links in under 1 MiB, and follows targets of
200,000 steps. test/large_trims.stet checks that a trim gives memory back, and times it on 500,000
files, 200,000 nested directories, 2,000 layers, and small sandboxes over a large base.

test/pruning.stet deletes 100,000 files, and after each tries to remove their directory and lists
its first name. It checks that this takes under 5 s of CPU time, in five orders and on nine kinds of
stack. test/emptying.stet does so for removing the first name until none is left, and
test/quota.stet asks for the stored bytes after each of 300,000 writes.

## What costs more than you might expect
The package isn't meant to stand up to a hostile sandbox, which could exploit these.
- A file whose data wasn't copied keeps its whole layer in memory, and all that that layer keeps,
  even when no stack has them. A trim can leave such files, and so keep more memory than it frees.
- A file is stored in blocks of 16 KiB, each from its start to the last byte written in it. So one
  byte after a hole can add 16 KiB to `stored_bytes()`, and a block may take twice its size in
  memory. A file that's cut short inside a hole may still count that block's part of the hole.
- A volume keeps the slot of each deleted file or directory, and uses it for the next one.
- `changes()` spells out every path, so its size grows with the square of a tree's depth.
- Each link that's followed, and each run of `..` in a target, costs another lookup from the root.
  So a target that goes 2,000 directories down, and then has `d/../` 2,000 times, takes 50 ms.
- A listing steps over whiteouts, and so does the check that a directory is empty, in `remove` and
  `rename`. But both start from a bookmark that skips those before the first name. About every 16th
  removal from the directory moves it, and pays a step for each one that it passes. A new sandbox
  has no bookmarks, so until then each listing steps over the layers' whiteouts.
- A name that's put before its directory's bookmark is kept twice, and takes up to twice as long to
  create and to delete.
- A trim reads both files even when one only refers to the other's bytes, if their attributes match.
- Cutting a sparse file short takes a step for each block that's cut off, counting holes, or for
  each one that's stored if that's fewer.

## Speed
bench/main.stet times a million files, which are spread over ten layers that all have the same
directories. These are from one core of one machine.

| Call | Time |
|-|-|
| Starting a sandbox | Under 0.1 µs |
| `status` of a lower file | 0.3 µs in order, and 4 µs at random |
| Following a link on the way | Half as much again as that `status` in order |
| `list` | 0.1 µs for each name |
| Creating, deleting, copying up or setting the mode of a small file | 0.5 to 1 µs |
| Deleting one of 100,000 lower files, in any order, and trying to remove their directory | 1 to 4 µs |
| Creating or deleting at random, in one directory of a million names | 2 to 3 µs |
| Renaming a tree of a million files | 20 µs |
| Copying up a large file | 1 ms for each MiB |
| Trimming a rewritten file | 1 µs, and 0.2 ms for each MiB |
