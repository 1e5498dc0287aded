import system { FakeLog, FakeStdout }

test "the sheet has a closed path for each stroke" {
  var stdout = FakeStdout.new()
  code = with Console = edit stdout, Log = FakeLog.new() { main() }
  sheet = stdout.out.utf8_lossy()
  expect code == 0 and sheet.starts_with("<svg ")
  expect sheet.count("<path d='M") == 5 and sheet.count("Z'") == 5
}
