import system { FakeLog, FakeStdout }

test "the demo serves five machines with two more visits, and names the sixth" {
  var stdout = FakeStdout.new()
  code = with Console = edit stdout, Log = FakeLog.new() { main() }
  expect code == 0
  expect stdout.out.utf8_lossy().lines() == [
    "2027-03-03 (booked): boiler, fire alarm",
    "2027-03-12 (as early as 2027-03-08): lift, chiller",
    "2027-03-26 (as early as 2027-03-22): lift, generator",
    "2 visits to book",
    "Can't serve the roof fan: its window has 0 available days",
  ]
}
