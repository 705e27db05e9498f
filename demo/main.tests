import system { FakeLog, FakeStdout }

test "the demo finds a safe, an unsafe and an invalid translation" {
  var stdout = FakeStdout.new()
  code = with Console = edit stdout, Log = FakeLog.new() { main() }
  expect code == 0
  printed = stdout.out.utf8_lossy()
  expect printed.contains(`  safe` + "\n" + `  in brace style: {:s} copied {:d} files`)
  expect printed.count("  unsafe: ") == 2
  expect printed.contains(`  invalid: "%-*s" at byte 6 mixes numbered`)
  expect printed.contains(`  "%p" at byte 8 can't be translated`)
}
