import system { FakeLog, FakeStdout }

test "the demo adds, widens, diverts, rejects and opens objects" {
  var stdout = FakeStdout.new()
  code = with Console = edit stdout, Log = FakeLog.new() { main() }
  expect code == 0
  expect stdout.out.utf8_lossy()
    .lines()
    .has(
      each(
        "  add column price as int32",
        "  divert price: too_wide",
        "  widen column price to float64",
        `  insert (item="pie") with overflow {"price":"free"} and opened []`,
        "  divert u3: over_quota",
        "  divert session_5f3a9c0e7b21: long_name",
        "  rejected: 5 of the record's fields would overflow, and max_overflow is 4",
        "  add column ctx.os.name as text",
        "  add column ctx.flags as json",
        "  warn that ctx.os wasn't opened",
        `  insert (item="jam", ctx.os.name="iOS", ctx.flags={"f2":true}) with overflow {"ctx.ip":null} and opened ["ctx","ctx.os"]`,
      )
    )
}
