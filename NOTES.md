# Notes

## Rules that must always hold
1. Nothing that I do in my sandbox changes a lower layer, or shows up in another sandbox.
2. A listing shows each visible name exactly once, from the highest layer that has it, and needs no
   more memory for a million names than for ten.
3. What I delete stays deleted, and a directory that I delete and make again starts empty, whatever
   lies beneath it. A trim never undoes that, on whatever base the layer is later stacked.
4. Changing only a file's attributes copies none of its data.
5. I never lose data to the layering. A file that I edit keeps the bytes that I didn't touch, and no
   rename cuts a directory off from the root, or loses what was in it.
6. A call that fails changes nothing.
7. A path that I spell as a directory never reads, changes, creates or removes a file or a link at
   the path that it leads to.
8. I can `remove` a directory just when its listing is empty, the root and refused spellings apart.
9. A call through links does just what it would do at the real path, and always ends, however the
   links loop.
10. Removing, renaming or replacing a link never changes what it points to.
11. A trim never drops a difference, even of one byte or one attribute. It never stores more than
    before, and a second one straight after it changes nothing.
12. A layer that lists no changes changes nothing that's shown, wherever it's stacked.
13. The stored bytes that are reported are what the volume's files hold, after any calls.

## Other rules
- A new file, directory or link has owner and group 0, and the time 1970. No clock is read, so a
  write doesn't change a file's time.
- Any `set_attributes` on a directory records all four of its attributes, even if it gives none or
  the same ones. That goes for the root too.
- No name is reserved.
- Each of a rename's paths may follow 40 links. If both are at fault, an `invalid_path` comes first,
  and then what's wrong with the old path. So `rename("none", "b/")` fails with `missing`, even if b
  is a file.
- `make_directories` gives `exists` for a last link that loops, or that needs over 40 links. An
  earlier link gives `too_many_links`.
- A link may be renamed onto the very file that it points to, and that file is then gone. Rule 10 is
  about what a call reaches through the link.
- `make_link` checks its target first, and a bad one's error names the link's path.
- A target that leads under a file, as "file/x" and "file/.." do, gives `not_a_directory` and not
  `missing`. Its status is none.
- A file, a link or a whiteout hides every directory of that name beneath it, even from a directory
  above it.
- A `write_at` or `append` of no bytes, or a `resize` to the same size, copies nothing up. `write`
  copies none of the old bytes, and `resize` only those that it keeps.
- A file can be up to 2^56 bytes long. A write past that fails with `too_large`.
- Deleting a name that no layer has leaves no record, and a directory made there isn't opaque.
- `remove_all` fails if the path is missing.
- A redirect that finds no directory shows only its layer's own names.
- A directory counts as renamed away and back if its redirect leads where its name would anyway, as
  it does inside a parent that was renamed too. If a trim keeps it, it keeps its redirect.
