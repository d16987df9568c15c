import ./helpers { berlin, change, first_instant, last_instant, utc, wall }

fn half_past_two(gap: Gap, repeat: Repeat) -> Schedule {
  Schedule { pattern: Pattern([2], [30]), gap, repeat }
}

fn instants(gap: Gap, repeat: Repeat, zone: Zone, local: Str) -> List<Moment> {
  half_past_two(gap, repeat).instants_for(zone, wall(local))
}

test "the policies make no difference on an ordinary night" {
  expect instants(each(Gap.all), each(Repeat.all), berlin(), "2027-07-01 02:30")
    == [utc("2027-07-01 00:30")]
}

test "a skipped time goes by the gap policy" {
  repeat = each(Repeat.all)
  expect instants(:skip, repeat, berlin(), "2027-03-28 02:30").is_empty()
  expect instants(:at_jump, repeat, berlin(), "2027-03-28 02:30") == [utc("2027-03-28 01:00")]
  expect instants(:shifted, repeat, berlin(), "2027-03-28 02:30") == [utc("2027-03-28 01:30")]
}

test "a repeated time goes by the repeat policy" {
  gap = each(Gap.all)
  (summer, winter) = (utc("2027-10-31 00:30"), utc("2027-10-31 01:30"))
  expect instants(gap, :first, berlin(), "2027-10-31 02:30") == [summer]
  expect instants(gap, :second, berlin(), "2027-10-31 02:30") == [winter]
  expect instants(gap, :both, berlin(), "2027-10-31 02:30") == [summer, winter]
}

test "of three occurrences, the second means the last and both means all" {
  zone = Zone(0h, [change("2027-01-01 03:00", -1h), change("2027-01-01 04:00", -2h)])
  all = [utc("2027-01-01 02:30"), utc("2027-01-01 03:30"), utc("2027-01-01 04:30")]
  expect instants(:skip, :first, zone, "2027-01-01 02:30") == [all[0]]
  expect instants(:skip, :second, zone, "2027-01-01 02:30") == [all[2]]
  expect instants(:skip, :both, zone, "2027-01-01 02:30") == all
}

test "a time that's jumped over twice is due at the first jump" {
  changes = [
    change("2027-01-01 02:00", 1h),
    change("2027-01-01 02:05", 0h),
    change("2027-01-01 02:10", 1h),
  ]
  expect instants(:at_jump, :both, Zone(0h, changes), "2027-01-01 02:30")
    == [utc("2027-01-01 02:00")]
}

// Lists the firings that follow an instant, each as "UTC time for local time".
fn upcoming(schedule: Schedule, zone: Zone, after: Str, count: Size) -> List<Text> {
  var lines = List<Text>(), at = utc(after)
  for _ in 0..count {
    firing = schedule.next(zone, at) else break
    expect schedule.previous(zone, firing.at + 1us) == firing
    lines.push("{"{firing.at}"[5..16]} for {"{firing.local()}"[5..16]}")
    at = firing.at
  }

  lines
}

test "a search passes over a skipped time, in either direction" {
  schedule = half_past_two(:skip, :first)
  expect schedule.next(berlin(), utc("2027-03-27 01:30"))?.at == utc("2027-03-29 00:30")
  expect schedule.previous(berlin(), utc("2027-03-29 00:30"))?.at == utc("2027-03-27 01:30")
}

test "a search from between two occurrences knows which is which" {
  between = utc("2027-10-31 01:00")
  expect half_past_two(:skip, :first).next(berlin(), between)?.at == utc("2027-11-01 01:30")
  expect half_past_two(:skip, :second).previous(berlin(), between)?.at == utc("2027-10-30 00:30")
}

test "local times that are due at one instant make one firing" {
  schedule = Schedule { pattern: Pattern([2, 3], [0, 30]), gap: :at_jump, repeat: :first }
  expect upcoming(schedule, berlin(), "2027-03-28 00:00", 2)
    == ["03-28T01:00 for 03-28T02:00", "03-28T01:30 for 03-28T03:30"]
}

test "a shifted time can fire after a later one" {
  // These clocks skip from 02:00 to 02:30.
  zone = Zone(0h, [change("2027-01-01 02:00", 30m)])
  schedule = Schedule { pattern: Pattern([2], [20, 40]), gap: :shifted, repeat: :first }
  expect upcoming(schedule, zone, "2027-01-01 00:00", 2)
    == ["01-01T02:10 for 01-01T02:40", "01-01T02:20 for 01-01T02:20"]
}

test "firing at both occurrences goes through the hour twice" {
  schedule = Schedule { pattern: Pattern([2], [0, 30]), gap: :skip, repeat: :both }
  expect upcoming(schedule, berlin(), "2027-10-30 12:00", 4) == [
    "10-31T00:00 for 10-31T02:00",
    "10-31T00:30 for 10-31T02:30",
    "10-31T01:00 for 10-31T02:00",
    "10-31T01:30 for 10-31T02:30",
  ]
}

test "a search can start from any instant" {
  schedule = half_past_two(:skip, :first)
  expect schedule.next(berlin(), first_instant)?.at == utc("0000-01-01 01:30")
  expect schedule.previous(berlin(), last_instant)?.at == utc("9999-12-31 01:30")
  expect schedule.previous(berlin(), first_instant) is none
  expect schedule.next(berlin(), last_instant) is none
}
