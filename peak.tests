test "a table shrinks each time that it halves, and not while it hovers" {
  var peak = Peak(), shrunk_at = List<Int>()
  for size in reverse 0..100 {
    if peak.note_removal(size + 1, size) { shrunk_at.push(size) }

    // One entry is added, and removed again.
    expect not peak.note_removal(size + 1, size)
  }

  expect shrunk_at == [49, 24, 11, 5, 2, 0]
}
