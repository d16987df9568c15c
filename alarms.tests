import bytes
import ./helpers { berlin, new_york, tokyo, utc }

fn schedule_at(hour: Int, minute: Int, gap: Gap = :at_jump, repeat: Repeat = :first) -> Schedule {
  Schedule { pattern: Pattern([hour], [minute]), gap, repeat }
}

// Fires all that's due, and returns the instants.
fn Alarm.run_until(edit self, now: Str) -> List<Moment> {
  var instants = List<Moment>()
  while @fire(utc(now)) is some(firing) { instants.push(firing.at) }
  instants
}

test "an alarm fires when it's due, and not before or again" {
  var alarm = Alarm(schedule_at(7, 0), berlin(), utc("2027-01-06 00:00"))
  due = utc("2027-01-06 06:00")
  expect alarm.next()?.at == due
  expect alarm.fire(due - 1us) is none
  expect alarm.fire(due)?.at == due
  expect alarm.fire(due) is none
  expect alarm.last?.at == due and alarm.next()?.at == due + 24h
}

test "an alarm doesn't fire at the instant that it's set" {
  expect Alarm(schedule_at(7, 0), berlin(), utc("2027-01-06 06:00")).next()?.at
    == utc("2027-01-07 06:00")
}

test "a caller that has fallen behind gets each firing in turn" {
  var alarm = Alarm(schedule_at(2, 30), berlin(), utc("2027-03-27 00:00"))
  expect alarm.run_until("2027-03-29 12:00")
    == [utc("2027-03-27 01:30"), utc("2027-03-28 01:00"), utc("2027-03-29 00:30")]
}

test "setting the caller's clock back repeats nothing" {
  var alarm = Alarm(schedule_at(7, 0), berlin(), utc("2027-01-06 00:00"))
  expect alarm.run_until("2027-01-06 06:01").size == 1
  expect alarm.run_until("2027-01-06 05:59").is_empty()
  expect alarm.run_until("2027-01-06 06:01").is_empty()
}

test "a once-only alarm fires once, even if it's set for both occurrences" {
  var alarm = Alarm(schedule_at(2, 30, repeat: :both), berlin(), utc("2027-10-30 12:00"), :once)
  expect not alarm.is_finished()
  expect alarm.run_until("2028-01-01 00:00") == [utc("2027-10-31 00:30")]
  expect alarm.is_finished() and alarm.next() is none
}

test "a once-only alarm for both occurrences fires the next time that the clock shows its time" {
  // It's set between the two, and the one that has gone still counts as the first.
  (repeat, due) = each((Repeat.both, "2027-10-31 01:30"), (Repeat.first, "2027-11-01 01:30"))
  var alarm = Alarm(schedule_at(2, 30, repeat: repeat), berlin(), utc("2027-10-31 00:45"), :once)
  expect alarm.run_until("2028-01-01 00:00") == [utc(due)]
}

// Sets an alarm in London, at midnight on January 6.
fn in_london(
  schedule: Schedule,
  recurrence: Recurrence = :recurring,
  anchor: Anchor = :traveling,
) -> Alarm {
  Alarm(schedule, Zone(0h), utc("2027-01-06 00:00"), recurrence, anchor)
}

test "a tied alarm stays behind, and a traveling one comes along" {
  var tied = in_london(schedule_at(20, 0), anchor: :tied), traveling = in_london(schedule_at(20, 0))
  tied.travel(new_york(), utc("2027-01-06 10:00"))
  traveling.travel(new_york(), utc("2027-01-06 10:00"))
  expect tied.next()?.at == utc("2027-01-06 20:00")
  expect traveling.next()?.at == utc("2027-01-07 01:00")
}

test "a tied alarm can be given a revised table" {
  var alarm = in_london(schedule_at(20, 0), anchor: :tied)
  alarm.change_zone(Zone(1h), utc("2027-01-06 10:00"))
  expect alarm.next()?.at == utc("2027-01-06 19:00")
}

test "going east over the alarm's time is a gap" {
  (gap, due) = each(
    (Gap.skip, "2027-01-06 22:00"),
    (Gap.at_jump, "2027-01-06 05:00"),
    (Gap.shifted, "2027-01-06 07:00"),
  )
  var alarm = in_london(schedule_at(7, 0, gap))
  alarm.travel(tokyo(), utc("2027-01-06 05:00"))
  expect alarm.next()?.at == utc(due)
}

test "a planned trip west over the alarm's time is a repeat" {
  repeat = each(Repeat.all)
  var alarm = in_london(schedule_at(7, 0, repeat: repeat))
  alarm.travel(new_york(), utc("2027-01-06 09:00"))
  (here, there) = (utc("2027-01-06 07:00"), utc("2027-01-06 12:00"))
  expected: List<Moment> = match repeat {
    :first => [here]
    :second => [there]
    :both => [here, there]
  }

  expect alarm.run_until("2027-01-07 00:00") == expected
}

test "a once-only alarm that has fired doesn't fire again in another zone" {
  var alarm = in_london(schedule_at(7, 0, repeat: each(Repeat.all)), :once)
  expect alarm.run_until("2027-01-06 08:00") == [utc("2027-01-06 07:00")]
  alarm.travel(new_york(), utc(each("2027-01-06 09:00", "2027-01-05 00:00")))
  expect alarm.run_until("2028-01-01 00:00").is_empty()
}

test "a move that's reported late doesn't make an alarm fire out of order" {
  var alarm = in_london(Schedule { pattern: Pattern([7, 8], [0]), gap: :at_jump, repeat: :first })
  expect alarm.run_until("2027-01-06 07:30") == [utc("2027-01-06 07:00")]
  alarm.travel(tokyo(), utc("2027-01-06 05:00"))
  expect alarm.run_until("2027-01-06 07:30") == [utc("2027-01-06 07:00") + 1us]
}

test "an alarm that was set after a flight west goes by the clocks there, once it's told" {
  // It's 03:00 in New York, so this morning's 07:00 is still to come.
  var alarm = Alarm(schedule_at(7, 0), Zone(0h), utc("2027-01-06 08:00"), :once, :traveling)
  alarm.travel(new_york(), utc("2027-01-06 06:00"))
  expect alarm.run_until("2027-01-08 00:00") == [utc("2027-01-06 12:00")]
}

test "an alarm that was set after a flight east doesn't ring for that flight's gap" {
  // It's 09:00 in Tokyo, so this morning's 07:00 had gone when the alarm was set.
  var alarm = in_london(schedule_at(7, 0, each(Gap.all)), :once)
  alarm.travel(tokyo(), utc("2027-01-01 00:00"))
  expect alarm.run_until("2027-01-08 00:00") == [utc("2027-01-06 22:00")]
}

test "a move replaces those that were planned after it" {
  var alarm = in_london(schedule_at(20, 0))
  alarm.travel(new_york(), utc("2027-01-06 10:00"))
  alarm.travel(Zone(0h), utc("2027-01-06 09:00"))
  expect alarm.next()?.at == utc("2027-01-06 20:00")
}

test "an unplanned trip west only repeats an alarm that's set for both occurrences" {
  repeat = each(Repeat.all)
  var alarm = in_london(schedule_at(7, 0, repeat: repeat))
  expect alarm.run_until("2027-01-06 09:00") == [utc("2027-01-06 07:00")]
  alarm.travel(new_york(), utc("2027-01-06 09:00"))
  expect alarm.next()?.at
    == utc(if repeat is :both { "2027-01-06 12:00" } else { "2027-01-07 12:00" })
}

test "times that fired at a jump east don't fire again on the way back" {
  var alarm = in_london(Schedule {
    pattern: Pattern([7, 8], [0]),
    gap: :at_jump,
    repeat: each(Repeat.first, :second),
  })

  alarm.travel(tokyo(), utc("2027-01-06 05:00"))
  expect alarm.run_until("2027-01-06 06:00") == [utc("2027-01-06 05:00")]
  alarm.travel(new_york(), utc("2027-01-06 06:00"))
  alarm.travel(Zone(0h), utc("2027-01-06 06:30"))
  expect alarm.next()?.at == utc("2027-01-07 07:00")
}

test "a firing is remembered across the widest possible move" {
  var alarm = Alarm(
    schedule_at(7, 0, repeat: :second),
    Zone(26h),
    utc("2027-01-05 00:00"),
    anchor: :traveling,
  )
  expect alarm.run_until("2027-01-07 06:00").size == 3
  alarm.travel(Zone(-26h), utc("2027-01-07 06:00"))
  expect "{alarm.next()?.local() else panic("it recurs")}" == "2027-01-09T07:00:00"
}

test "an alarm forgets the firings that no move could bring back" {
  var alarm = in_london(schedule_at(7, 0))
  for days in 0..100 {
    now = utc("2027-01-06 12:00") + 24h * days
    expect alarm.fire(now) is not none
    alarm.travel(Zone(0h), now)
    expect alarm.plan.fired.size <= 2
  }
}

test "an alarm forgets the silences that no move could get around" {
  var alarm = in_london(schedule_at(7, 0))
  for _ in 0..100 {
    expect alarm.skip() is not none
    expect alarm.fire(utc("2028-01-01 00:00")) is not none
    expect bytes.encode(alarm.silences.skipped).size <= 24 and alarm.silences.lasting == Spans()
  }
}

test "an alarm doesn't grow when it's told again and again where its owner still is" {
  var alarm = Alarm(schedule_at(7, 0), berlin(), utc("2027-01-06 00:00"), anchor: :traveling)
  for days in 0..365 {
    now = utc("2027-01-06 12:00") + 24h * days
    expect alarm.fire(now) is not none
    alarm.travel(berlin(), now)
  }

  expect alarm.zone.changes.size == berlin().changes.size
}

test "a time that waited for a trip west still fires if the trip is called off" {
  var alarm = in_london(schedule_at(7, 0, :skip, :second))
  alarm.travel(new_york(), utc("2027-01-06 09:00"))
  expect alarm.run_until("2027-01-06 08:00").is_empty()
  alarm.travel(Zone(0h), utc("2027-01-06 08:00"))
  expect alarm.run_until("2027-01-06 08:00") == [utc("2027-01-06 07:00")]
}

test "calling a trip off doesn't bring back a time from before the alarm was set" {
  seven = schedule_at(7, 0, repeat: each(Repeat.second, :both))
  var alarm = Alarm(seven, Zone(0h), utc("2027-01-06 08:00"), :once, :traveling)
  alarm.travel(new_york(), utc("2027-01-06 09:00"))
  expect alarm.next()?.at == utc("2027-01-06 12:00")

  alarm.travel(Zone(0h), utc("2027-01-06 08:30"))
  expect alarm.run_until("2027-01-08 00:00") == [utc("2027-01-07 07:00")]
}

test "a time that waited for a trip back fires at the move, if a later one has overtaken it" {
  var alarm = in_london(Schedule { pattern: Pattern([7, 15], [0]), gap: :at_jump, repeat: :first })
  alarm.travel(tokyo(), utc("2027-01-06 05:00"))
  alarm.travel(new_york(), utc("2027-01-06 10:00"))
  expect alarm.run_until("2027-01-06 08:00") == [utc("2027-01-06 06:00")]  // That's 15:00 in Tokyo.
  expect alarm.next()?.at == utc("2027-01-06 12:00")  // That's 07:00 in New York.

  // The owner stays in Tokyo after all. A later plan doesn't put the firing off.
  alarm.travel(tokyo(), utc("2027-01-06 08:00"))
  alarm.travel(new_york(), utc("2027-06-01 00:00"))
  expect alarm.run_until("2027-01-06 21:00") == [utc("2027-01-06 08:00")]
  expect "{alarm.last?.local() else panic("it has fired")}" == "2027-01-06T07:00:00"
}

type Call = fire | skip | travel | edit

fn Alarm.make(edit self, call: Call, now: Moment) -> Firing? {
  match call {
    :fire => return @fire(now + 1us)
    :skip => return @skip()
    :travel => @travel(new_york(), now)
    :edit => @edit(now + 1us, Pattern([2, 7], [0]))
  }

  none
}

test "equal alarms behave alike, whatever order their memories are in" {
  hourly = Schedule { pattern: Pattern(every_hour, [0]), gap: :at_jump, repeat: each(Repeat.all) }
  var alarm = in_london(hourly)
  expect alarm.run_until("2027-01-06 03:00").size == 3
  alarm.travel(tokyo(), utc("2027-01-06 02:30"))
  expect alarm.plan.fired.size > 1 and alarm.plan.owed.size > 1

  reversed = Plan {
    ..alarm.plan,
    fired: Set.of(alarm.plan.fired.keys().reversed()),
    owed: Map.of_pairs(alarm.plan.owed.map((time, at) => (time, at)).reversed()),
  }

  var other = Alarm { ..alarm, plan: reversed }
  expect other == alarm and bytes.encode(other) != bytes.encode(alarm)
  now = utc("2027-01-06 03:00")
  for _ in 0..2 {
    call = each(Call.all)
    expect alarm.make(call, now) == other.make(call, now)
    expect other == alarm
  }

  expect alarm.run_until("2027-01-08 00:00") == other.run_until("2027-01-08 00:00")
}
