# Reviews

## 2027-01-07, after trimming was added
**No bug found.**

### What was tried
All of it was run from another project that had added the package.
- 1.2 million random calls, with links, renames, reinstalled trees and seals, were compared with
  the same calls on a real Linux directory. The same calls succeeded, and the trees were the same.
  Only the reason for some refused renames differed, as when both paths were at fault.
- 240,000 trims among those calls were checked against the ticket. None changed what's shown, dropped
  a difference, kept equal bytes, miscounted, or left work for a second trim. A record that equaled
  the layers' stayed only in a remade or renamed directory, as NOTES.md says.
- Trims of 100,000 files on 100 layers, of 20,000 on 2,000 layers, and of a file with 100,000 bytes
  that are 4 GiB apart each took under 2 s. Emptying a directory after a trim stayed fast.
- A million layers, each of which refers to the last one's data, were freed without a crash.
- slow/as_dependency.sh passes.

### For the owner to decide
These are gaps that README.md or NOTES.md names. Each was seen, and could hurt a user. The worst
come first.

1. **A remade directory can show another base's files.** On a base with an empty /cache, remove
   /cache, make it again and seal. On a base with /cache/stale, it lists nothing. With a trim before
   the seal, it lists `stale`. So it does without a trim, if the first base had no /cache. The ticket
   allows the first, but SPEC.md says that such a directory starts empty "whatever lies beneath it".
2. **Emptying a directory by its first name takes minutes.** List a lower directory, remove the
   first name, and repeat. That took 7 s for 20,000 files, and 173 s for 100,000. README.md gives two
   ways around it, but it's a natural loop, since a union can't be changed during a listing.
3. **A trim can keep far more memory than it frees.** On a base with a 64 MiB file and a 1-byte
   /conf, write the same byte to /conf, change its mode, seal, and keep only that layer. Ten such
   layers, from ten bases, peak at 130 MiB. With a trim before each seal they report 0 stored bytes,
   and peak at 711 MiB, since each keeps its whole base.
4. **A layer with no changes still sets the root's attributes.** Seal an untouched sandbox, trimmed
   or not, and stack it on a base whose root has mode 700. The root then has mode 755. Nor does
   `changes()` show a change to the root's attributes.
5. **A layer that's made over nothing hides a base's link.** One with /lib/own, on a base where /lib
   links to usr/lib, leaves only `own` in /lib, with no warning.
6. **A trim leaves most of a reinstalled tree listed** (NOTES.md's two open questions). Remove a tree
   of 100,000 directories with a file in each, and install it again without a few other files that
   it had. The bytes are freed, but all 200,001 records stay. An empty /var/tmp that's removed and
   made again also stays, if a layer once deleted a file in it.
7. **A hostile sandbox can use up time or memory.** Cutting a file short 100,000 times, past one
   byte and a 4 GiB hole each time, took 34 s. `changes()` took 900 MiB for 30,000 nested
   directories. Reading a hole of 2^50 bytes, with that `max_size`, ends the program.

## 2027-01-07, a second look
**One bug, of speed alone.** No lost data or panic was found.

### The bug
1. **Checking `stored_bytes()` after each write takes minutes.** A host would do that to hold a
   sandbox to a quota, since the package has no limit of its own.
   - Input: in a new `Union()`, for each i in `0..300_000`, call `write("f{i}", "x")` and then
     `stored_bytes()`.
   - Right: the same totals, in seconds at most. The writes alone take 0.3 s, README.md speaks of a
     million files, and its list of costs doesn't mention this call.
   - Seen: the totals were right, but it took 242 s, and 22 s for 100,000 files. With all 300,000
     removed again, each call still took 0.8 ms. Appending 2 GiB to one file, with a check after
     each 4 KiB, took 40 s.

   No page promises this call's speed. If it's only meant for an occasional report, README.md should
   say so.

### What was tried
All of it was run from other projects that had added the package.
- 11 million random calls, reads included, were compared with a new model of README.md and NOTES.md,
  down to each refusal's reason and path. They covered 130,000 stacks of shuffled and repeated
  layers, and 520,000 trims among them. Names were odd but allowed, and writes fell at the edges of
  blocks and of 2^56 bytes. Nothing differed, and the model did catch a fault planted in a copy.
- 420,000 such calls also matched when the caller was built as JavaScript. README.md's example
  passes `stet release` in a project of its own.
- 64 jobs on four cores rewrote, trimmed, renamed and sealed over one base, and none saw another's.
- These each took about 2 s or less: creating, replacing or renaming 2 million names in one
  directory, writing 1 GiB backward, removing a million names by listing `after` the last, and
  trimming 100,000 directories that were renamed away and back on 100 layers. A trim of 4 GiB that
  only referred to the base's bytes took 5 ms.
- Changing a union while a listing or an item is still in use doesn't compile.
- One slip is too small to count. Write a byte at 0 and one at 16,000, and resize to 15,000:
  `stored_bytes()` is 15,000, though all but one of those bytes is a hole.

### For the owner to decide
These are more gaps that README.md or NOTES.md names. Each was seen, and the worst come first.

1. **Two layers that make the same rename hide the directory's files.** On a base with /usr/lib/ssl,
   two sandboxes each rename /usr/lib to /lib and are sealed. With both stacked on that base, ssl is
   at neither path, with no warning. Stacking one of them twice does the same.
2. **A layer can undo a patch to its base.** Set only the mode of /usr/lib/ssl, write /private/log,
   trim and seal. Stack that on a new base, where ssl has been patched and /private has gone from
   755 to 700. ssl reads as the old bytes, and /private is 755 again.
3. **Pruning is still slow if each step is sealed.** Delete 100,000 lower files in order, in 1,000
   layers of 100, and try to remove their directory after each file. That took 82 s, and 8 s without
   the tries. In 100 layers it took 5 s.
4. **One link can hold up a call for seconds.** With a target that goes 20,000 directories down and
   then has `d/../` 20,000 times, one `status` took 5 s. A target's length has no limit.
