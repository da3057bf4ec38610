import system { FakeStdout }

test "the lasso lights up both charts, and the zoom keeps its trips" {
  var stdout = FakeStdout.new()
  code = with Console = edit stdout { main() }
  expect code == 0
  printed = stdout.out.utf8_lossy()
  expect printed.contains("fare by distance: 94 highlighted, 22 can't be shown")
  expect printed.contains("distance by time: 94 highlighted, 0 can't be shown")
  expect printed.contains("0 entered, 56 left\nZoomed in, with the same 38 trips highlighted")
}
