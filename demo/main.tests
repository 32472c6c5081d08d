import system { FakeLog, FakeStdout }

test "the picture has loops, chains and junctions" {
  var stdout = FakeStdout.new()
  code = with Console = edit stdout, Log = FakeLog.new() { main() }
  picture = stdout.out.utf8_lossy()
  expect code == 0 and picture.starts_with("<svg") and picture.ends_with("</svg>\n")
  expect picture.contains("<polygon")
    and picture.contains("<polyline")
    and picture.contains("r='6'")
}
