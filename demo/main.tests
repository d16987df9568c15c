import system { FakeLog, FakeStdout }

test "the demo shows each policy, and nothing fires twice on the trip" {
  var stdout = FakeStdout.new()
  code = with Console = edit stdout, Log = FakeLog.new() { main() }
  expect code == 0
  expect stdout.out.utf8_lossy().lines() == [
    "An alarm for 02:30, when 02:00 becomes 03:00",
    "  skip     doesn't fire",
    "  at_jump  03:00 UTC+2",
    "  shifted  03:30 UTC+2",
    "An alarm for 02:30, when 03:00 becomes 02:00",
    "  first    02:30 UTC+2",
    "  second   02:30 UTC+1",
    "  both     02:30 UTC+2 and 02:30 UTC+1",
    "In London",
    "  2027-01-06 07:00 UTC+0  pill (daily, traveling)",
    "  2027-01-06 07:00 UTC+0  taxi (once, traveling)",
    "In New York, after landing at 06:30 UTC-5",
    "  2027-01-06 10:00 UTC-5  call (15:00 in London)",
    "  2027-01-07 07:00 UTC-5  pill (daily, traveling)",
    "  2027-01-07 10:00 UTC-5  call (15:00 in London)",
  ]
}
