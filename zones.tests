import ./helpers { berlin, change, utc, wall }

test "an offset applies from the very instant of its change" {
  expect berlin().offset_at(utc("1900-01-01 00:00")) == 1h
  expect berlin().offset_at(utc("2027-03-28 01:00") - 1us) == 1h
  expect berlin().offset_at(utc("2027-03-28 01:00")) == 2h
  expect berlin().offset_at(utc("9000-07-01 00:00")) == 1h
}

test "changes can be listed in any order" {
  expect Zone(1h, berlin().changes.reversed()) == berlin()
}

test "a table that makes no sense is refused" {
  expect Zone(26h, [change("2027-01-01 00:00", -26h)]) succeeds
  expect Zone(26h + 1us) fails :offset_too_large(_)
  expect Zone(0h, [change("2027-01-01 00:00", -27h)]) fails :offset_too_large(_)

  tied = [
    change("2027-01-01 00:00", 1h),
    change("2028-01-01 00:00", 0h),
    change("2027-01-01 00:00", 2h),
  ]
  expect Zone(0h, tied) fails ZoneError.two_changes_at(utc("2027-01-01 00:00"))
}

test "a gap includes its first minute, and not its end" {
  expect berlin().showings(wall("2027-03-28 01:59")) == [utc("2027-03-28 00:59")]
  expect berlin().showings(wall("2027-03-28 03:00")) == [utc("2027-03-28 01:00")]

  skipped = wall(each("2027-03-28 02:00", "2027-03-28 02:59"))
  expect berlin().showings(skipped).is_empty()
  expect berlin().jump_over(skipped) == utc("2027-03-28 01:00")
}

test "a repeat includes its first minute, and not its end" {
  expect berlin().showings(wall("2027-10-31 01:59")) == [utc("2027-10-30 23:59")]
  expect berlin().showings(wall("2027-10-31 02:00"))
    == [utc("2027-10-31 00:00"), utc("2027-10-31 01:00")]
  expect berlin().showings(wall("2027-10-31 03:00")) == [utc("2027-10-31 02:00")]
}

test "a time that's jumped over isn't skipped if the clocks come back to it" {
  there_and_back = Zone(0h, [change("2027-01-01 02:00", 1h), change("2027-01-01 02:10", 0h)])
  expect there_and_back.showings(wall("2027-01-01 02:05")).is_empty()
  expect there_and_back.showings(wall("2027-01-01 02:30")) == [utc("2027-01-01 02:30")]
}

test "a journey keeps each zone's changes for as long as it's there" {
  journey = berlin().then(Zone(9h), utc("2027-06-01 00:00")).then(berlin(), utc("2027-09-01 00:00"))
  expect journey.changes.map(change => change.offset) == [2h, 9h, 2h, 1h]
}

test "a move at the instant of a change takes the destination's new offset" {
  at = utc("2027-03-28 01:00")
  expect berlin().then(Zone(9h), at) == Zone(1h, [Change { at, offset: 9h }])
  expect Zone(1h).then(berlin(), at) == berlin()
}

test "a saved table is checked as it's read" {
  expect Zone.from_stand_in(berlin().stand_in()) == berlin()
  expect Zone.from_stand_in(Table {
    first_micros: each(27h.micros(), Int.min_value()),
    changes: [],
  }) is none
}

test "a saved table is refused if its guesses are out of order" {
  (first, second) = (utc("2028-01-06 00:00"), utc("2028-09-01 00:00"))
  table = berlin().stand_in()
  expect Zone.from_stand_in(Table { ..table, guesses: [first, second] }) is not none
  expect Zone.from_stand_in(Table { ..table, guesses: [each(first, second), first] }) is none
}

test "errors say what's wrong" {
  expect "{ZoneError.offset_too_large(27h)}" == "an offset of 97200s is over 26 hours from UTC"
}
