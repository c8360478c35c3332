import system { FakeLog, FakeStdout }

test "the demo turns and pastes a crop, and finds the reshape that needs a copy" {
  var stdout = FakeStdout.new()
  code = with Console = edit stdout, Log = FakeLog.new() { main() }
  printed = stdout.out.utf8_lossy()
  expect code == 0
  expect printed.contains("Cropped and turned: (4,2):(1,-6)+13\n  nh\n  oi\n  pj\n  qk\n")
  expect printed.contains("  ......\n  ......\n  .hijk.\n  .nopq.\nThat took these moves:\n")
  expect printed.contains("moves:\n  1 from offset 7 to 13\n  2 from offset 8 to 16\n")
  expect printed.ends_with("needs a copy:\n  4 from offset 7 to 0\n  4 from offset 13 to 4\n")
}
