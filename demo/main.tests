import system { FakeLog, FakeStdout }

test "the functions are accepted, and the warehouse's rules aren't" {
  var stdout = FakeStdout.new()
  code = with Console = edit stdout, Log = FakeLog.new() { main() }
  expect code == 0
  expect stdout.out.utf8_lossy().lines() == [
    "Ackermann: terminates",
    "Interleave: terminates",
    "Warehouse: nothing has to shrink when these calls repeat",
    "  restock -> ship at delivery",
    "  ship -> restock at low stock",
  ]
}
