import ./helpers { berlin, change, utc, wall }

fn half_past_two(gap: Gap, repeat: Repeat) -> Schedule {
  Schedule { pattern: Pattern([2], [30]), gap, repeat }
}

fn instants(gap: Gap, repeat: Repeat, zone: Zone, local: Str) -> List<Moment> {
  half_past_two(gap, repeat).instants_for(zone, wall(local))
}

test "the policies make no difference on an ordinary night" {
  expect instants(each(Gap.all), each(Repeat.all), berlin(), "2027-07-01 02:30")
    == [utc("2027-07-01 00:30")]
}

test "a skipped time goes by the gap policy" {
  repeat = each(Repeat.all)
  expect instants(:skip, repeat, berlin(), "2027-03-28 02:30").is_empty()
  expect instants(:at_jump, repeat, berlin(), "2027-03-28 02:30") == [utc("2027-03-28 01:00")]
  expect instants(:shifted, repeat, berlin(), "2027-03-28 02:30") == [utc("2027-03-28 01:30")]
}

test "a repeated time goes by the repeat policy" {
  gap = each(Gap.all)
  (summer, winter) = (utc("2027-10-31 00:30"), utc("2027-10-31 01:30"))
  expect instants(gap, :first, berlin(), "2027-10-31 02:30") == [summer]
  expect instants(gap, :second, berlin(), "2027-10-31 02:30") == [winter]
  expect instants(gap, :both, berlin(), "2027-10-31 02:30") == [summer, winter]
}

test "of three occurrences, the second means the last and both means all" {
  zone = Zone(0h, [change("2027-01-01 03:00", -1h), change("2027-01-01 04:00", -2h)])
  all = [utc("2027-01-01 02:30"), utc("2027-01-01 03:30"), utc("2027-01-01 04:30")]
  expect instants(:skip, :first, zone, "2027-01-01 02:30") == [all[0]]
  expect instants(:skip, :second, zone, "2027-01-01 02:30") == [all[2]]
  expect instants(:skip, :both, zone, "2027-01-01 02:30") == all
}

test "a time that's jumped over twice is due at the first jump" {
  changes = [
    change("2027-01-01 02:00", 1h),
    change("2027-01-01 02:05", 0h),
    change("2027-01-01 02:10", 1h),
  ]
  expect instants(:at_jump, :both, Zone(0h, changes), "2027-01-01 02:30")
    == [utc("2027-01-01 02:00")]
}
