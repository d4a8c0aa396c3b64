import system { FakeLog, FakeStdout }

test "the demo keeps the soft drinks apart, and gives the unbeaten tea no number" {
  var stdout = FakeStdout.new()
  code = with Console = edit stdout, Log = FakeLog.new() { main() }
  printed = stdout.out.utf8_lossy()
  expect code == 0
  expect printed.contains("1. Oolong                  won 3, lost 0, tied 0")
  expect printed.contains("1. Assam      0.68 ± 0.19  won 48, lost 21, tied 14")
  expect printed.contains("Assam against Cola: nothing links them.")
}
