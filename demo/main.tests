import system { FakeLog, FakeStdout }

test "the demo shows the culprits and the savings" {
  var stdout = FakeStdout.new()
  code = with Console = edit stdout, Log = FakeLog.new() { main() }
  expect code == 0

  lines = stdout.out.utf8_lossy().lines().map(line => copy line)
  expect lines.has("  ʻ (U+02BB) is in 8,715")
  expect lines.has("As written: 25,815 segments, 9,572 wide notices")
  expect lines.has("And doubled vowels: 10,000 segments, 0 wide notices")
  expect lines.has("  saves 15,815 by changing 9,572 notices")
}
