import system { FakeLog, FakeStdout }

test "the robot turns down the wrong marker, and finds itself by the right one" {
  var stdout = FakeStdout.new()
  code = with Console = edit stdout, Log = FakeLog.new() { main() }
  expect code == 0
  expect stdout.out.utf8_lossy().lines() == [
    "corner 1 is at (40.00, 0.00), to within 0.12 by 0.05 m",
    "corner 2 is at (40.00, 25.00), to within 1.08 by 0.13 m",
    "corner 3 is at (10.00, 25.00), to within 1.99 by 0.71 m",
    "the pallet is at (11.00, 19.00), to within 1.82 by 0.79 m",
    "the marker on the left is off by 12.4 sigmas, so it's some other marker",
    "the marker on the right is off by 0.8 sigmas, so it's used",
    "corner 3 is at (10.33, 25.40), to within 0.12 by 0.10 m",
    "the pallet is at (11.27, 19.39), to within 0.13 by 0.12 m",
  ]
}
