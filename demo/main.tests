import system { FakeLog, FakeStdout }

test "opening Ada's door exposes nothing of Bo's" {
  var stdout = FakeStdout.new()
  code = with Console = edit stdout, Log = FakeLog.new() { main() }
  expect code == 0
  expect stdout.out.utf8_lossy().lines() == [
    "Locked pages: 2",
    "No passport scan: the allowance of locked pages has no room for the value",
    "Locked pages after Ada leaves: 1",
    "Bo's code is in a crash dump: false",
    "Ada's door code   exposed 20 ms in 4 openings, 2 of them its own",
    "Ada's password    exposed 20 ms in 4 openings, 1 of them its own",
    "Bo's door code    exposed 0 ms in 2 openings, 1 of them its own",
  ]
}
