import system { FakeLog, FakeStdout }

test "the builder's changes show above its layer, and not beside it" {
  var stdout = FakeStdout.new()
  code = with Console = edit stdout, Log = FakeLog.new() { main() }
  output = stdout.out.utf8_lossy()
  (builder, neighbor) = output.cut_text("The neighbor")
  expect code == 0 and builder.starts_with("The builder stores 17 bytes")
  expect builder.contains("localhost builder") and not builder.contains("old.o")
  expect neighbor is some(tree) and tree.contains("hosts: localhost\n") and tree.contains("old.o")
}
