import system { FakeLog, FakeStdout }

test "the server notices both lost trucks, and crosses once a tick" {
  var stdout = FakeStdout.new()
  code = with Console = edit stdout, Log = FakeLog.new() { main() }
  expect code == 0
  expect stdout.out.utf8_lossy().lines() == [
    "by 140ms, truck 7 had gone silent",
    "by 310ms, truck 42 had hung up",
    "4940 reports were journaled and acknowledged",
    "15221 requests, 14826 parked, 15221 completed",
    "51 crossings, which saved 15170",
  ]
}
