// Skipping, pausing and resuming, with and without a restart after every call.

import alarms { DatesOutOfOrder, Gap, Recurrence, Repeat, every_hour, every_minute }
import bytes
import time { Date }
import ../helpers { day, first_instant, last_instant, london, new_york, tokyo }
import ./phones { Phone, daily, january, scheduled, snoozed }

fn paused_twice() -> Phone {
  var phone = daily([7])
  phone.pause(day(7), day(10))
  phone.pause(day(9), day(12))
  expect phone.ring() == scheduled(6, "07:00")
  phone
}

test "pauses add up" {
  var phone = paused_twice()
  expect phone.ring() == scheduled(13, "07:00")
}

test "a last date before the first is refused, and changes nothing" {
  var phone = paused_twice()
  before = phone.alarm
  expect phone.pause(day(10), day(9)) fails DatesOutOfOrder { .. }
  expect phone.resume(january(6, "08:00"), day(10), day(9)) fails DatesOutOfOrder { .. }
  expect phone.alarm == before
  expect "{DatesOutOfOrder { first: day(10), last: day(9) }}"
    == "the last date, 2027-01-09, is before the first, 2027-01-10"
}

// Its next firing, as it lands, stands for the 6th's 23:00 and the 7th's 01:00.
fn on_night_flight() -> Phone {
  var phone = daily([1, 23], home: new_york(), set_at: "12:00")
  phone.report(london(), january(7, "03:00"))
  phone
}

test "a pause goes by a local time's own date, and a firing names its earliest unsilenced time" {
  (paused, named, following) = each(
    (6, january(7, "01:00"), scheduled(7, "23:00")),
    (7, january(6, "23:00"), scheduled(8, "01:00")),
  )
  var phone = on_night_flight()
  phone.pause(day(paused), day(paused))
  expect phone.ring() == phones.Rang { at: january(7, "03:00"), local: named }
  expect phone.ring() == following
}

test "a pause silences a time that's owed, or that a late move would make owed" {
  var phone = daily([9, 12], home: new_york())
  expect phone.ring()?.at == january(6, "14:00")
  if each(false, true) { phone.report(london(), january(6, "06:00")) }
  phone.pause(day(6), day(6))
  phone.report(london(), january(6, "06:00"))
  expect phone.ring() == scheduled(7, "09:00")
}

test "a paused time doesn't finish a once-only alarm" {
  var phone = daily([7], repeat: each(Repeat.all), recurrence: :once)
  phone.pause(day(6), day(7))
  expect phone.ring() == scheduled(8, "07:00")
  expect phone.alarm.is_finished()
}

test "a pause leaves a snooze alone, and a paused time doesn't cancel it" {
  var phone = daily([7], [0, 30])
  expect phone.ring() == scheduled(6, "07:00")
  phone.snooze(january(6, "07:00"), 45m)
  phone.pause(day(6), none)
  expect phone.ring() == snoozed(6, "07:45").naming(6, "07:00")
  expect phone.ring() is none
}

test "a pause of a century, or without end, is saved in as few bytes as one of a week" {
  var week = daily(every_hour, every_minute).alarm, longer = copy week
  week.pause(day(6), day(12))
  longer.pause(day(6), each(some(Date { year: 2127, month: 1, day: 6 }), none))
  expect bytes.encode(longer).size == bytes.encode(week).size
}

test "a skip passes over a snooze, and lets it ring" {
  var phone = daily([7], [0, 30])
  expect phone.ring() == scheduled(6, "07:00")
  (length, due) = each((45m, "07:45"), (10m, "07:10"))
  phone.snooze(january(6, "07:00"), length)
  expect phone.skip() == scheduled(6, "07:30")
  expect phone.ring() == snoozed(6, due).naming(6, "07:00")
  expect phone.ring() == scheduled(7, "07:00")
}

test "nothing is owed after a skip just before a late report, or just after it" {
  var phone = daily([9, 12], home: new_york())
  expect phone.ring()?.at == january(6, "14:00")
  phone.snooze(january(6, "14:00"), 10m)
  expect phone.ring()?.at == january(6, "14:10")
  if each(false, true) {
    expect phone.skip() == scheduled(6, "17:00").naming(6, "12:00")
    phone.report(london(), january(6, "06:00"))
  } else {
    phone.report(london(), january(6, "06:00"))
    expect phone.skip() == scheduled(6, "14:10").naming(6, "12:00").just_after()
  }

  expect phone.ring() == scheduled(7, "09:00")
}

fn skipped_and_flown_west(repeat: Repeat) -> Phone {
  var phone = daily([7], repeat: repeat, recurrence: each(Recurrence.all))
  expect phone.skip() == scheduled(6, "07:00")
  phone.report(new_york(), january(6, "11:00"))
  phone
}

test "a skipped time is silent at every occurrence" {
  var phone = skipped_and_flown_west(each(Repeat.all))
  expect phone.ring() == scheduled(7, "12:00").naming(7, "07:00")
}

test "a skip silences all that its firing stands for, even if the trip is called off" {
  var phone = on_night_flight()
  expect phone.skip() == scheduled(7, "03:00").naming(6, "23:00")
  phone.report(new_york(), january(7, "03:00"))
  expect phone.ring() == scheduled(8, "04:00").naming(7, "23:00")
}

test "skipping again skips the following firing, and takes no more space" {
  var phone = daily([7])
  expect phone.skip() == scheduled(6, "07:00")
  size = bytes.encode(phone.alarm).size
  for number in 7..31 { expect phone.skip() == scheduled(number, "07:00") }
  expect bytes.encode(phone.alarm).size == size
  expect phone.ring() == scheduled(31, "07:00")
}

test "a once-only alarm that has fired has nothing to skip" {
  var phone = daily([7], recurrence: :once)
  expect phone.ring() == scheduled(6, "07:00")
  phone.snooze(january(6, "07:00"), 10m)
  expect phone.skip() is none
  expect phone.ring() == snoozed(6, "07:10").naming(6, "07:00")
}

test "a time that's been due even once isn't resumed" {
  repeat = each(Repeat.all)
  var phone = skipped_and_flown_west(repeat)
  phone.resume(january(6, "11:30"), day(6), day(6))
  number = if repeat is :second { 6 } else { 7 }
  expect phone.ring() == scheduled(number, "12:00").naming(number, "07:00")
}

test "a resume lifts its own dates alone, and only what's still to come" {
  now = each("06:59", "07:00")
  var phone = paused_twice()
  phone.resume(january(10, now), day(7), day(11))
  if now == "06:59" { expect phone.ring() == scheduled(10, "07:00") }
  expect phone.ring() == scheduled(11, "07:00")
  expect phone.ring() == scheduled(13, "07:00")
}

test "a second resume lifts a time that a move has since put in the future" {
  var phone = daily([7])
  phone.pause(day(6), day(6))
  phone.resume(january(6, "08:00"), day(6), day(6))
  phone.report(new_york(), january(6, "06:00"))
  expect phone.alarm.next()?.at == january(7, "12:00")
  phone.resume(january(6, "08:00"), day(6), day(6))
  expect phone.ring() == scheduled(6, "12:00").naming(6, "07:00")
}

test "a time that's been resumed fires even if a later report puts it before the resume" {
  var phone = daily([7], home: new_york())
  phone.pause(day(6), day(6))
  phone.resume(january(6, "08:00"), day(6), day(6))
  expect phone.alarm.next()?.at == january(6, "12:00")
  phone.report(london(), january(6, "06:00"))
  expect phone.ring() == scheduled(6, "07:00")
}

test "a pause without end is resumed a century later" {
  var phone = daily(every_hour, every_minute)
  phone.pause(day(6), none)
  expect phone.ring() is none
  expect not phone.alarm.is_finished()
  expect phone.skip() is none

  noon = Date { year: 2127, month: 1, day: 6 }.start_of_day() + 12h
  phone.resume(noon, day(6), none)
  expect phone.ring()?.at == noon + 1m
}

test "a resume goes by the last firing, if the caller's clock is behind it" {
  var phone = daily([7], [0, 30], repeat: :both)
  expect phone.ring() == scheduled(6, "07:00")
  phone.snooze(january(6, "07:00"), 45m)
  expect phone.skip() == scheduled(6, "07:30")
  expect phone.ring()?.at == january(6, "07:45")
  phone.report(new_york(), january(6, "11:00"))
  phone.resume(january(6, "07:10"), day(6), day(6))
  expect phone.ring() == scheduled(6, "12:00").naming(6, "07:00")
  expect phone.ring() == scheduled(7, "12:00").naming(7, "07:00")
}

test "a time in a gap is only resumed if it had yet to be due or dropped" {
  (gap, now) = (each(Gap.all), each("04:59", "05:00"))
  var phone = daily([7], gap: gap)
  phone.pause(day(6), day(6))
  phone.report(tokyo(), january(6, "05:00"))
  phone.resume(january(6, now), day(6), day(6))
  phone.report(london(), january(6, "05:00"))
  expect phone.ring() == scheduled(if now == "04:59" or gap is :shifted { 6 } else { 7 }, "07:00")
}

test "a pause and a resume don't make an alarm forget what has fired" {
  var phone = daily([7])
  expect phone.ring() == scheduled(6, "07:00")
  phone.pause(day(6), day(6))
  phone.report(new_york(), january(6, "06:00"))
  phone.resume(january(6, "08:00"), day(6), day(6))
  expect phone.ring() == scheduled(7, "12:00").naming(7, "07:00")
}

test "a skipped time isn't taken for one that has fired" {
  var phone = daily([7, 8])
  expect phone.skip() == scheduled(6, "07:00")
  expect phone.ring() == scheduled(6, "08:00")
  phone.report(new_york(), january(6, "06:00"))
  phone.resume(january(6, "08:00"), day(6), day(6))
  expect phone.ring() == scheduled(6, "12:00").naming(6, "07:00")
}

test "the whole calendar can be paused, and resumed at any instant" {
  (first, last) = (Date { year: 0, month: 1, day: 1 }, Date { year: 9999, month: 12, day: 31 })
  var phone = daily([7])
  phone.pause(first, last)
  phone.resume(last_instant, first, last)
  expect phone.ring() is none
  phone.resume(first_instant, first, last)
  expect phone.ring() == scheduled(6, "07:00")
}
