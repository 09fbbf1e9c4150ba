import system { FakeLog, FakeStdout }

test "the sheet is an SVG that uses every tone of every family" {
  var stdout = FakeStdout.new()
  code = with Console = edit stdout, Log = FakeLog.new() { main() }
  sheet = stdout.out.utf8_lossy()
  expect code == 0 and sheet.starts_with("<svg") and sheet.ends_with("</svg>\n")
  for tones in [green, blue, red, gold, violet] { expect tones.all(tone => sheet.contains(tone)) }
}
