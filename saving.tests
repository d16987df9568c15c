// Saving an alarm and reading it back, refusing one that's damaged, and reading what earlier
// versions saved.

import bytes
import codec
import zone as tz
import ./helpers { change, day, new_york, tokyo, utc, wall }
import ./tests/phones { Phone, january, scheduled }

fn restored(saved: [u8]) -> Alarm? { bytes.try_decode<Alarm>(saved) }

test "a once-only alarm stays finished after a restart and a move" {
  var alarm = in_london(schedule_at(7, 0, repeat: :both), :once)
  expect alarm.run_until("2027-01-06 08:00").size == 1

  var again = restored(bytes.encode(alarm)) else panic("it was just saved")
  again.travel(new_york(), utc("2027-01-06 09:00"))
  expect again.is_finished() and again.next() is none
}

// An alarm that has fired at 15:00 in Tokyo, and still owes 07:00.
fn well_traveled() -> Alarm {
  var alarm = in_london(Schedule { pattern: Pattern([7, 15], [0]), gap: :at_jump, repeat: :first })
  alarm.travel(tokyo(), utc("2027-01-06 05:00"))
  alarm.travel(new_york(), utc("2027-01-06 10:00"))
  expect alarm.run_until("2027-01-06 08:00").size == 1
  alarm.travel(tokyo(), utc("2027-01-06 08:00"))
  expect alarm.plan.fired.size == 1 and alarm.plan.owed.size == 1
  alarm
}

test "a saved alarm keeps its plans and its memory" {
  alarm = well_traveled()
  saved = bytes.encode(alarm)
  expect restored(saved) == alarm
  expect restored(saved[..saved.size - 1]) is none
}

test "a new alarm with a damaged byte is refused, or is one that could have been set" {
  saved = bytes.encode(in_london(schedule_at(7, 0)))
  for at in 0..saved.size {
    for byte in 0..256 {
      var damaged = copy saved
      damaged[at] = u8(byte)
      found = restored(damaged) else continue
      expect found
        == Alarm(found.schedule, found.zone, found.set_at, found.recurrence, found.anchor)
      expect found.next() is not none
    }
  }
}

fn is_refused(alarm: Alarm, damage: fn(edit SavedAlarm)) -> Bool {
  var saved = alarm.stand_in()
  damage(edit saved)
  Alarm.from_stand_in(saved) is none
}

test "a saved alarm is refused if its last firing couldn't have happened" {
  var alarm = in_london(schedule_at(7, 0))
  expect alarm.run_until("2027-01-06 08:00").size == 1
  last = alarm.last else panic("it has fired")
  expect not is_refused(alarm, _ => {})

  expect is_refused(alarm, saved => { saved.last = Firing { ..last, at: last.at + 1us } })
  expect is_refused(alarm, saved => {
    saved.last = Firing { at: last.at + 1h, wall: last.wall + 60 }
  })

  expect is_refused(alarm, saved => {
    saved.last = Firing { at: last.at - 24h, wall: wall("2027-01-05 07:00") }
  })

  expect is_refused(alarm, saved => { saved.planned_at = last.at + 1us })
  expect is_refused(alarm, saved => { saved.planned_at = saved.set_at - 1us })
}

test "a saved alarm is refused if its memory would silence a firing, or make one up" {
  alarm = well_traveled()
  (seven, at) = (wall("2027-01-06 07:00"), utc("2027-01-06 08:00"))
  expect not is_refused(alarm, _ => {})

  expect is_refused(alarm, saved => { saved.fired.add(wall("2027-01-07 15:00")) })
  expect is_refused(alarm, saved => { saved.fired.add(seven) })
  expect is_refused(alarm, saved => { saved.fired = Set() })
  expect is_refused(alarm, saved => { saved.owed[wall("2027-01-06 08:00")] = at })
  expect is_refused(alarm, saved => { saved.owed[wall("2027-01-07 07:00")] = at })
  expect is_refused(alarm, saved => { saved.owed[seven] = saved.planned_at })
  expect is_refused(alarm, saved => { saved.owed[seven] = at + 52h })
}

test "a late move can leave tomorrow's time as fired, with no trace of why" {
  // These clocks jump to tomorrow's 07:00, and come back for just long enough to show today's.
  mistaken = Zone(25h, [change("2027-01-06 07:00", 0h), change("2027-01-06 08:00", 25h)])
  var alarm = in_london(well_traveled().schedule)
  alarm.travel(mistaken, utc("2027-01-06 06:00"))
  expect alarm.run_until("2027-01-06 06:00").size == 1
  alarm.travel(tokyo().then(new_york(), utc("2027-01-06 10:00")), utc("2027-01-06 05:00"))
  alarm.travel(tokyo(), utc("2027-01-06 08:00"))

  var saved = well_traveled().stand_in()
  saved.fired.add(wall("2027-01-07 07:00"))
  expect Alarm.from_stand_in(saved) == alarm
}

fn each_minute() -> Schedule {
  Schedule { pattern: Pattern(every_hour, every_minute), gap: :at_jump, repeat: :first }
}

test "a saved alarm may have fired for a time that's 26 hours ahead, and no more" {
  var alarm = Alarm(each_minute(), Zone(26h), utc("2027-01-06 00:00"))
  expect alarm.fire(utc("2027-01-06 00:01"))?.wall == wall("2027-01-07 02:01")
  alarm.change_zone(Zone(-26h), utc("2027-01-01 00:00"))
  expect restored(bytes.encode(alarm)) == alarm
  expect is_refused(alarm, saved => { saved.fired.add(wall("2027-01-07 02:02")) })
}

test "a saved alarm may have let go of a time that's 26 hours back, and no less" {
  var alarm = Alarm(each_minute(), Zone(0h), utc("2027-01-06 00:00"))
  expect alarm.run_until("2027-01-06 00:02").size == 2
  alarm.change_zone(Zone(-26h + 1m), utc("2027-01-01 00:00"))

  // 22:02 and 22:03 have both come due since it was set.
  expect alarm.plan.owed.keys() == [wall("2027-01-04 22:03")]
  expect restored(bytes.encode(alarm)) == alarm
  expect is_refused(alarm, saved => { saved.owed = Map() })
  expect is_refused(alarm, saved => {
    saved.owed[wall("2027-01-04 22:02")] = saved.planned_at + 1us
  })
}

test "a saved alarm is refused if it has forgotten a local time" {
  expect is_refused(well_traveled(), saved => { saved.owed = Map() })

  // Without its memory of 07:00, a trip west would make this one fire for it again.
  var alarm = in_london(Schedule { pattern: Pattern([7, 8], [0]), gap: :at_jump, repeat: :second })
  expect alarm.run_until("2027-01-06 09:00").size == 2
  alarm.travel(Zone(0h), utc("2027-01-06 09:00"))
  expect not is_refused(alarm, _ => {})
  expect is_refused(alarm, saved => { saved.fired = Set.of([wall("2027-01-06 08:00")]) })
}

test "a saved alarm is refused if its snooze follows no firing" {
  var alarm = in_london(schedule_at(7, 0))
  seven = utc("2027-01-06 07:00")
  expect is_refused(alarm, saved => { saved.snoozed_until = seven })
  expect alarm.fire(seven) is not none
  expect is_refused(alarm, saved => { saved.snoozed_until = seven })

  alarm.snooze(seven, 1us)
  snooze = alarm.fire(seven + 1us) else panic("it's due")
  expect not is_refused(alarm, _ => {})
  expect is_refused(alarm, saved => { saved.last = Firing { ..snooze, at: seven } })
  expect is_refused(alarm, saved => { saved.last = Firing { ..snooze, is_snooze: false } })
  expect is_refused(alarm, saved => {
    saved.last = Firing { ..snooze, wall: wall("2027-01-07 07:00") }
  })
}

test "a saved alarm is refused if its silences don't fit its memory" {
  (today, tomorrow) = (wall("2027-01-06 07:00"), wall("2027-01-07 07:00"))
  expect is_refused(well_traveled(), saved => saved.lasting.set(today, today, true))

  var alarm = in_london(schedule_at(7, 0))
  alarm.pause(calendar.date_of(today), calendar.date_of(today))
  expect alarm.run_until("2027-01-07 08:00").size == 1
  expect is_refused(alarm, saved => saved.lasting.set(tomorrow, tomorrow, true))
  expect is_refused(alarm, saved => {
    if edit saved.skipped is some(skipped) { skipped.set(tomorrow, tomorrow, true) }
  })

  // The paused time has gone by without firing, and only its silence says why.
  alarm.travel(Zone(0h), utc("2027-01-07 08:00"))
  expect not is_refused(alarm, _ => {})
  expect is_refused(alarm, saved => { saved.lasting = Spans() })
}

test "a saved alarm is refused if its edit doesn't fit its memory" {
  var alarm = in_london(schedule_at(7, 0))
  expect alarm.run_until("2027-01-06 08:00").size == 1
  alarm.edit(utc("2027-01-06 12:00"), Pattern([10], [0]))
  expect not is_refused(alarm, _ => {})

  expect is_refused(alarm, saved => { saved.edited_at = none })
  expect is_refused(alarm, saved => { saved.edited_at = saved.planned_at + each(-1us, 1us) })
  expect is_refused(alarm, saved => { saved.last = none })
  expect is_refused(alarm, saved => {
    saved.last = Firing { at: utc("2027-01-06 07:00"), wall: wall("2027-01-01 07:00") }
  })

  expect is_refused(alarm, saved => { saved.fired = Set() })
  expect is_refused(alarm, saved => { saved.fired.add(wall("2027-01-07 10:00")) })
  expect is_refused(in_london(schedule_at(7, 0)), saved => { saved.edited_at = saved.set_at - 1us })

  // Only an edit can explain a firing that the pattern doesn't allow.
  expect is_refused(well_traveled(), saved => { saved.fired.add(wall("2027-01-06 06:00")) })
}

// The rest are real saves, from the versions that changed the format.

fn restored_from_hex(hex: Str) -> Alarm {
  restored(codec.from_hex(hex) else panic("that isn't hex")) else panic("it was really saved")
}

test "an alarm that the first version saved is still read" {
  hex = "895522743dea65ee6833735988d39ff8bbd7df621ba490c9011e0020061c6264061e00d8de6e60640683d869b1"
    + "711486c0b080c0c09085cb051b24da33ba5a5268811b8d198080811b8d1bfeffffff811b8d19fe1f811b8d18fe"
    + "811b8d011e000069675b6406c0a3a3c0e259611b8492c90182ad42338a1e00d8de6e6064061b8492c901827c72"
    + "63ec0062621e00344b985f64061c00c4308b07621e0020061c6264061c00c4308b07"

  // That version put every move in the table, even one that changed nothing.
  changes = [change("2027-01-06 05:00", 9h), change("2027-01-06 08:00", 9h)]
  alarm = Alarm { ..well_traveled(), zone: Zone(0h, changes) }
  expect restored_from_hex(hex) == alarm
}

test "an alarm that the first version with snoozes and silences saved is still read" {
  hex = "8bd6025522743dea65ee6833735988d39ff8bbd7dfebfd81cbb1ea02e09fc901a089bbfb621ba490c9011e0020"
    + "061c6264061e005f727260640683d869b1711486c0b080c0c09085cb051b24da33ba5a5268811b8d198080811b"
    + "8d1bfeffffff811b8d19fe1f811b8d18fe811b8d011e000069675b6406c0a3a3c0e259611b8492c90183ad4233"
    + "8afbe31e005f72726064061b8492c90101827c7263ec0061621e00344b985f64061c00c4308b071e00e6057660"
    + "6406"
  var alarm = well_traveled()
  alarm.snooze(utc("2027-01-06 06:00"), 1m)
  expect alarm.run_until("2027-01-06 06:01").size == 1
  alarm.snooze(utc("2027-01-06 06:01"), 1m)
  alarm.pause(day(9))
  expect restored_from_hex(hex) == alarm
}

// The version that kept skips and pauses together saved this alarm for 07:00, after a skip of
// January 6, a pause of the 7th and the 8th, and a skip of the 9th.
fn saved_with_mixed_silences() -> Alarm {
  hex = "8bd6025522743dea65ee6833735988d39ff8bbd7dfebfd81cbb1ea04058bc901a590c901a094c90185a1c90160"
    + "1e000069675b640683d869b1711486c0b080c0c09085cb051b24da33ba5a5268811b8d1880811b8d1bfeffffff"
    + "811b8d19fe1f811b8d18fe811b8d011e000069675b6406c0a3a3c0e25960e0827c7263ec0060e0"
  restored_from_hex(hex)
}

test "an alarm that was saved with its skips and pauses together keeps both" {
  var alarm = saved_with_mixed_silences()
  expect alarm.next()?.at == utc("2027-01-10 07:00")

  alarm.edit(utc("2027-01-06 01:00"), Pattern([6, 7, 8], [0]))
  expect alarm.run_until("2027-01-10 00:00")
    == ["06 06:00", "06 08:00", "09 06:00", "09 08:00"].map(at => utc("2027-01-{at}"))
}

test "the dates that an old save has read as paused are listed, and can be resumed" {
  // The version before edits saved this alarm for 07:00 on the 1st of each month, after one skip.
  hex = "8bd6025522743dea65ee6833735988d39ff8bbd7dfebfd81cbb1ea02e988c901e522ca01601e000069675b6406"
    + "83d869b1711486c0b080c0c09085cb051b24da33ba5a5268811b8d1880811b8d02811b8d19fe1f811b8d18fe81"
    + "1b8d011e000069675b6406c0a3a3c0e25960e0827c7263ec0060e0"
  var phone = Phone(restored_from_hex(hex))
  phone.edit(january(6, "12:00"), Pattern([7], [0]))
  expect phone.alarm.pauses() == [Pause { first: day(5), last: day(31) }]
  expect phone.alarm.next()?.at == january(31, "07:00") + 48h

  phone.resume(january(6, "12:00"), day(5), day(31))
  expect phone.ring() == scheduled(7, "07:00")
}

test "an alarm that the first version with edits saved is still read" {
  hex = "8dd6025522fc26743dea65ee6833735988d39ff8bb99cbd7dfebfd81cbb1ea02e09fc901a089bbfb601e007c72"
    + "456164061e007c724561640683d869b1711486c0b080c0c09085cb051b24da33ba5a5268811b8d1840811b8d1b"
    + "feffffff811b8d19fe1f811b8d18fe811b8d1b000000401e000069675b6406c0a3a3c0e259611b8492c90183ad"
    + "42338afbe31e00d8de6e6064061b8492c9010081cbb1ea028790c9012796c901827c7263ec0061621e00344b98"
    + "5f64061c00c4308b071e005f7272606406"
  var alarm = well_traveled()
  alarm.snooze(utc("2027-01-06 06:00"), 1m)
  alarm.pause(day(9))
  alarm.edit(utc("2027-01-06 07:00"), Pattern([6], [30]))
  expect alarm.skip() is not none
  expect restored_from_hex(hex) == alarm
}

test "an alarm is saved just as the first version with guesses saved it" {
  hex = "8dd6025522fc26743dea65ee6833735988d39ff8bb99cbd7dfebfd81cbb1ea02e09fc901a089bbfb601e007c72"
    + "456164061e007c724561640683d869b1711486c0b080c0c09085cb051b24da33ba5a5268811b8d1840811b8d1b"
    + "feffffff811b8d19fe1f811b8d18fe811b8d1b000000401e000069675b6406c0a3a3c0e259611b8492c90183ad"
    + "42338afbe31e00d8de6e6064061b8492c9010081cbb1ea028790c9012796c901837c729fb363ec00eb0101e07c"
    + "f30981060062621e00344b985f64061c00c4308b07621e00c0486f666606001e005f7272606406"
  var alarm = well_traveled()
  alarm.snooze(utc("2027-01-06 06:00"), 1m)
  alarm.pause(day(9))
  alarm.edit(utc("2027-01-06 07:00"), Pattern([6], [30]))
  expect alarm.skip() is not none
  alarm.travel(Zone.from_tz(tz.Zone.new_utc(), utc("2028-01-06 00:00")), utc("2027-02-01 00:00"))
  expect codec.hex(bytes.encode(alarm)) == hex
  expect restored_from_hex(hex) == alarm
}

// Each span runs from one time in January through another.
fn spans(all: [(Str, Str)]) -> Spans {
  var set = Spans()
  for (first, last) in all {
    set.set(wall("2027-01-{first}"), wall("2027-01-{last}"), true)
  }

  set
}

fn seven() -> Pattern { Pattern([7], [0]) }

fn split(first: Str, last: Str) -> Silences {
  separate_skips(spans([(first, last)]), seven(), wall("2027-01-04 22:00"))
}

test "an earlier version's skip isn't taken for a pause, and nor is what a resume left of one" {
  last = each("07 07:00", "06 23:59")
  expect split("06 07:01", last) == Silences { skipped: spans([("06 07:01", last)]) }
}

test "an earlier version's pause is kept, even if it's partly forgotten or resumed" {
  (first, last) = (each("04 22:01", "06 00:00"), each("06 10:00", "06 23:59", "20 23:59"))
  expect split(first, last) == Silences { lasting: spans([(first, last)]) }
}

test "an earlier version's pause is told from the skips on each side of it" {
  silences = split("05 07:01", "09 07:00")
  expect silences.lasting == spans([("06 00:00", "08 23:59")])
  expect silences.skipped == spans([("05 07:01", "05 23:59"), ("09 00:00", "09 07:00")])
}
