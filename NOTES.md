# Notes

## Open questions
- The spec names files, directories and attributes, and no other kind of object. So there are no
  symbolic links, hard links, devices or open file handles. Does a base system need links?
- The spec doesn't say which attributes there are, or that they're enforced. They are a mode, an
  owner, a group and a modification time, which are stored and never acted on. The package reads no
  clock, so a write leaves the time as it was.

## Rules that must always hold
1. Nothing that I do in my sandbox changes a lower layer, or shows up in another sandbox.
2. A listing shows each visible name exactly once, from the highest layer that has it, and needs no
   more memory for a million names than for ten.
3. What I delete stays deleted, and a directory that I delete and make again starts empty, whatever
   lies beneath it.
4. Changing only a file's attributes copies none of its data.
5. I never lose data to the layering. A file that I edit keeps the bytes that I didn't touch, and a
   directory that I rename keeps all that was in it.
6. A call that fails changes nothing.
