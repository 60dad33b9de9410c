import system { FakeStdout }

test "the demo names the field that it refuses, and shows Lou overtaking Kai" {
  var stdout = FakeStdout.new()
  _ = with Console = edit stdout { main() }
  printed = stdout.out.utf8_lossy()
  lines = printed.lines()
  expect lines.has("Refused Cy's report on Kai: TryoutForm.grit has no declared range")
  expect lines.has("  Kai  pace 0.75 -> 0.66  passing 0.67 -> 0.58")
  expect lines.has("  Lou  pace 0.67 -> 0.74  passing 0.61 -> 0.69")
}
