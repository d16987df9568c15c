import ./helpers { berlin, utc }

fn daily(hour: Int, minute: Int, gap: Gap = :at_jump, repeat: Repeat = :first) -> Schedule {
  Schedule { pattern: Pattern([hour], [minute]), gap, repeat }
}

// Fires all that's due, and returns the instants.
fn Alarm.run_until(edit self, now: Str) -> List<Moment> {
  var instants = List<Moment>()
  while @fire(utc(now)) is some(firing) { instants.push(firing.at) }
  instants
}

test "an alarm fires when it's due, and not before or again" {
  var alarm = Alarm(daily(7, 0), berlin(), utc("2027-01-06 00:00"))
  due = utc("2027-01-06 06:00")
  expect alarm.next()?.at == due
  expect alarm.fire(due - 1us) is none
  expect alarm.fire(due)?.at == due
  expect alarm.fire(due) is none
  expect alarm.last?.at == due and alarm.next()?.at == due + 24h
}

test "an alarm doesn't fire at the instant that it's set" {
  expect Alarm(daily(7, 0), berlin(), utc("2027-01-06 06:00")).next()?.at == utc("2027-01-07 06:00")
}

test "a caller that has fallen behind gets each firing in turn" {
  var alarm = Alarm(daily(2, 30), berlin(), utc("2027-03-27 00:00"))
  expect alarm.run_until("2027-03-29 12:00")
    == [utc("2027-03-27 01:30"), utc("2027-03-28 01:00"), utc("2027-03-29 00:30")]
}

test "setting the caller's clock back repeats nothing" {
  var alarm = Alarm(daily(7, 0), berlin(), utc("2027-01-06 00:00"))
  expect alarm.run_until("2027-01-06 06:01").size == 1
  expect alarm.run_until("2027-01-06 05:59").is_empty()
  expect alarm.run_until("2027-01-06 06:01").is_empty()
}

test "a once-only alarm fires once, even if it's set for both occurrences" {
  var alarm = Alarm(daily(2, 30, repeat: :both), berlin(), utc("2027-10-30 12:00"), :once)
  expect not alarm.is_finished()
  expect alarm.run_until("2028-01-01 00:00") == [utc("2027-10-31 00:30")]
  expect alarm.is_finished() and alarm.next() is none
}
