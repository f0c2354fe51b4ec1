# Notes

## Open questions
- The spec names files, directories and attributes, and no other kind of object. So there are no
  symbolic links, hard links, devices or open file handles. Does a base system need links?
- The spec doesn't say which attributes there are, or that they're enforced. They are a mode, an
  owner, a group and a modification time, which are stored and never acted on. The package reads no
  clock, so a write leaves the time as it was.
- Should a remade directory stay empty on any base? It does on the layers that it was made over. If
  those had nothing there, it has no marker, and merges with what another base has. Marking it would
  mean keeping a whiteout for every temporary directory.
- Should a file whose data wasn't copied keep just that data in memory? It keeps its whole layer,
  and all that that layer keeps, even when no stack has them. The alternative is to share each
  file's bytes separately, which sealing would pay for with a step for each file.
- Must the package stand up to a hostile sandbox? It assumes not, and README.md lists the costs that
  one could exploit. Removing them would take extents in place of blocks, a `changes()` that
  streams, and a count of each directory's visible names.

## Rules that must always hold
1. Nothing that I do in my sandbox changes a lower layer, or shows up in another sandbox.
2. A listing shows each visible name exactly once, from the highest layer that has it, and needs no
   more memory for a million names than for ten.
3. What I delete stays deleted, and a directory that I delete and make again starts empty, whatever
   lies beneath it.
4. Changing only a file's attributes copies none of its data.
5. I never lose data to the layering. A file that I edit keeps the bytes that I didn't touch, and a
   directory that I rename keeps all that was in it.
6. A call that fails changes nothing.
7. A path that I spell as a directory never reads, changes, creates or removes a file at that path.
8. I can `remove` a directory just when its listing is empty, the root and refused spellings apart.

## Other rules
- A new file has mode 644 and a new directory 755, with owner and group 0 and the time 1970.
  Copying up keeps attributes, and a union's root starts with those of its highest layer.
- No name is reserved.
- If both of a rename's paths are at fault, an `invalid_path` comes first, and then what's wrong with
  the old path. So `rename("none", "b/")` fails with `missing`, even if b is a file.
- A file or a whiteout hides every directory of that name beneath it, even from a directory above it.
- A `write_at` or `append` of no bytes, or a `resize` to the same size, copies nothing up. `write`
  copies none of the old bytes, and `resize` only those that it keeps.
- A file can be up to 2^56 bytes long. A write past that fails with `too_large`.
- Deleting a name that no layer has leaves no record, and a directory made there isn't opaque.
- The root can't be removed, renamed or replaced. `remove_all` fails if the path is missing.
- A layer may be stacked on other layers than those it was made over. Its markers then apply to
  those, and a redirect that finds no directory shows only the layer's own names.
- A file whose data wasn't copied keeps that data on any base, and so keeps its layer in memory.
