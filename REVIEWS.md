# Reviews

## 2027-01-07, after trimming was added
**No bug found.**

### What was tried
All of it was run from another project that had added the package.
- 1.2 million random calls, with links, renames, reinstalled trees and seals, were compared with
  the same calls on a real Linux directory. The same calls succeeded, and the trees were the same.
  Only the reason for some refused renames differed, as when both paths were at fault.
- 240,000 trims among those calls were checked against the ticket. None changed what's shown, dropped
  a difference, kept equal bytes, miscounted, or left work for a second trim. A record that equaled
  the layers' stayed only in a remade or renamed directory, as NOTES.md says.
- Trims of 100,000 files on 100 layers, of 20,000 on 2,000 layers, and of a file with 100,000 bytes
  that are 4 GiB apart each took under 2 s. Emptying a directory after a trim stayed fast.
- A million layers, each of which refers to the last one's data, were freed without a crash.
- slow/as_dependency.sh passes.

### For the owner to decide
These are gaps that README.md or NOTES.md names. Each was seen, and could hurt a user. The worst
come first.

1. **A remade directory can show another base's files.** On a base with an empty /cache, remove
   /cache, make it again and seal. On a base with /cache/stale, it lists nothing. With a trim before
   the seal, it lists `stale`. So it does without a trim, if the first base had no /cache. The ticket
   allows the first, but SPEC.md says that such a directory starts empty "whatever lies beneath it".
2. **Emptying a directory by its first name takes minutes.** List a lower directory, remove the
   first name, and repeat. That took 7 s for 20,000 files, and 173 s for 100,000. README.md gives two
   ways around it, but it's a natural loop, since a union can't be changed during a listing.
3. **A trim can keep far more memory than it frees.** On a base with a 64 MiB file and a 1-byte
   /conf, write the same byte to /conf, change its mode, seal, and keep only that layer. Ten such
   layers, from ten bases, peak at 130 MiB. With a trim before each seal they report 0 stored bytes,
   and peak at 711 MiB, since each keeps its whole base.
4. **A layer with no changes still sets the root's attributes.** Seal an untouched sandbox, trimmed
   or not, and stack it on a base whose root has mode 700. The root then has mode 755. Nor does
   `changes()` show a change to the root's attributes.
5. **A layer that's made over nothing hides a base's link.** One with /lib/own, on a base where /lib
   links to usr/lib, leaves only `own` in /lib, with no warning.
6. **A trim leaves most of a reinstalled tree listed** (NOTES.md's two open questions). Remove a tree
   of 100,000 directories with a file in each, and install it again without a few other files that
   it had. The bytes are freed, but all 200,001 records stay. An empty /var/tmp that's removed and
   made again also stays, if a layer once deleted a file in it.
7. **A hostile sandbox can use up time or memory.** Cutting a file short 100,000 times, past one
   byte and a 4 GiB hole each time, took 34 s. `changes()` took 900 MiB for 30,000 nested
   directories. Reading a hole of 2^50 bytes, with that `max_size`, ends the program.
