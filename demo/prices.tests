import system { FakeLog, FakeStdout }

test "the example prints what README.md shows" {
  var stdout = FakeStdout.new()
  code = with Console = edit stdout, Log = FakeLog.new() { main() }
  expect code == 0
  expect stdout.out.utf8_lossy().lines() == [
    `{"price":4}`,
    `  overflow price: unfamiliar`,
    `{"price":6}`,
    `  change price: add(int32)`,
    `  cell price: 6`,
    `{"price":2.5}`,
    `  overflow price: too_wide`,
    `{"price":0.5}`,
    `  change price: widen(float64)`,
    `  cell price: 0.5`,
    `{"price":"free"}`,
    `  overflow price: conflict`,
  ]
}
