import system { FakeLog, FakeStdout }

const readme: [u8] = embed "../README.md"
const source: [u8] = embed "bulk_notice.stet"

test "README.md shows this example, and just what it prints" {
  var stdout = FakeStdout.new()
  code = with Console = edit stdout, Log = FakeLog.new() { main() }
  expect code == 0

  as_imported = source.utf8_lossy().replace("import smsplan", "import carrier/smsplan")
  expect readme.contains("```stet\n{as_imported}```")
  expect readme.contains("```text\n{stdout.out.utf8_lossy()}```")
}
