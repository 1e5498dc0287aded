import system { FakeLog, FakeStdout }

test "the sheet has a closed path for each stroke, and one that's a line for each border" {
  var stdout = FakeStdout.new()
  code = with Console = edit stdout, Log = FakeLog.new() { main() }
  sheet = stdout.out.utf8_lossy()
  expect code == 0 and sheet.starts_with("<svg ")

  (ink, rest) = sheet.cut_text("<g ")
  lines = rest else panic("the borders are in a group")
  expect ink.count("<path d='M") == 5 and ink.count("Z'") == 5
  expect lines.contains("fill=\"none\"")
    and lines.count("<path d='M") == 4
    and lines.count("Z'") == 4
}
