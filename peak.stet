// Decides when a table should give back its spare room, which a Map or a List never does by itself.

// The most entries that a table has had since it last did.
internal type Peak { size: Size = 0 }

internal fn Peak.new() -> Peak { Peak {} }

// Notes that entries were removed, and returns true if it's time to shrink the table. That costs as
// much as the entries that are left, so it waits until more than that many have gone.
internal fn Peak.note_removal(edit self, size_before: Size, size_after: Size) -> Bool {
  @size = max(@size, size_before)
  if size_after >= @size / 2 { return false }
  @size = size_after
  true
}
