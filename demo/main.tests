import system { FakeLog, FakeStdout }

test "the demo archives all but the newest invoices and the strays" {
  var stdout = FakeStdout.new()
  with Console = edit stdout, Log = FakeLog.new() { main() }
  expect stdout.out.utf8_lossy().lines() == [
    "10002 invoices, and the array covers 2027008 to 2043583",
    "Archived 9998, which leaves:",
    "  -7: Test account owes 1",
    "  2036998: Customer 98 owes 1500",
    "  2036999: Customer 99 owes 1000",
    "  9000000000: Imported Ltd owes 4200",
    "4 invoices, and the array covers nothing",
  ]
}
