// Listing an alarm's paused dates, with and without a restart after every call.

import alarms { Pattern, Pause, every_hour, every_minute }
import time { Date }
import ../helpers { day, new_york, utc }
import ./phones { Phone, daily, january, scheduled }

fn days(first: Int, last: Int?) -> Pause { Pause { first: day(first), last: last.map(day) } }

test "pauses are listed in order and joined where they touch, and skips aren't" {
  var phone = daily([7])
  expect phone.alarm.pauses().is_empty()
  expect phone.skip() == scheduled(6, "07:00")
  expect phone.alarm.pauses().is_empty()
  phone.edit(january(6, "01:00"), Pattern([8], [0]))
  expect phone.alarm.pauses().is_empty()

  phone.pause(day(9), day(10))
  phone.pause(day(11), day(12))
  phone.pause(day(20), none)
  expect phone.alarm.pauses() == [days(9, 12), days(20, none)]
  phone.resume(january(6, "02:00"), day(10), day(10))
  expect phone.alarm.pauses() == [days(9, 9), days(11, 12), days(20, none)]
}

test "the dates that a skip passes over aren't listed" {
  var phone = daily([7])
  phone.edit(january(6, "01:00"), Pattern([7], [0], days: [31]))
  expect phone.skip() == scheduled(31, "07:00")
  expect phone.alarm.pauses().is_empty()
}

test "a resume takes a date off the list, unless all of it has gone by" {
  var phone = daily([7])
  phone.pause(day(7), day(13))
  phone.resume(january(9, "12:00"), day(7), day(13))
  expect phone.alarm.pauses() == [days(7, 8)]
}

test "a finished alarm can be paused and resumed, and stays finished" {
  var phone = daily([7], recurrence: :once)
  expect phone.ring() == scheduled(6, "07:00")
  phone.pause(day(7), none)
  expect phone.alarm.pauses() == [days(7, none)]
  phone.resume(january(6, "08:00"), day(7), none)
  expect phone.alarm.pauses().is_empty()
  expect phone.alarm.is_finished() and phone.alarm.next() is none
}

test "a date whose every minute was skipped is listed after an edit" {
  var alarm = daily(every_hour, every_minute, set_at: "23:59").alarm
  for _ in 0..24 * 60 { expect alarm.skip() is not none }
  expect alarm.pauses().is_empty()
  alarm.edit(january(6, "23:59"), Pattern([7], [0]))
  expect alarm.pauses() == [days(7, 7)]
}

test "a pause to the end of the calendar is listed as endless" {
  var phone = daily([7])
  phone.pause(day(9), Date { year: 9999, month: 12, day: 30 })
  expect phone.alarm.pauses()[0].last == Date { year: 9999, month: 12, day: 30 }
  phone.pause(day(9), Date { year: 9999, month: 12, day: 31 })
  expect phone.alarm.pauses() == [days(9, none)]
}

// Each of these makes an alarm forget its old silences.
fn tidy(edit phone: Phone) {
  match each(0..3) {
    0 => expect phone.skip() is not none
    1 => phone.pause(day(20), day(20))
    else => phone.resume(january(6, "01:00"), day(20), day(20))
  }
}

test "a date is still listed while some of it is to come" {
  var phone = daily([22], home: new_york())
  expect phone.ring() == scheduled(6, "03:00").naming(5, "22:00")
  expect phone.ring() == scheduled(7, "03:00").naming(6, "22:00")

  // It's 22:00 on the 6th in New York.
  phone.pause(day(6), day(6))
  tidy(edit phone)
  expect phone.alarm.pauses().first() == days(6, 6)
}

test "an edit by a clock that's years ahead doesn't let a pause be forgotten" {
  var phone = daily([7])
  if each(false, true) { expect phone.ring() == scheduled(6, "07:00") }
  phone.pause(day(9), day(10))
  phone.edit(utc("2037-01-06 00:00"), Pattern([8], [0]))
  tidy(edit phone)
  expect phone.alarm.pauses().first() == days(9, 10)
}

test "a date is forgotten once all of it is past the 26-hour limit" {
  (hour, minute, first) = each((1, 58, 7), (1, 59, 8))
  var phone = daily([hour], [minute], set_at: "12:00")
  phone.pause(day(7), day(8))
  expect phone.ring()?.at == january(9, "00:00") + 1h * hour + 1m * minute
  expect phone.alarm.pauses() == [days(7, 8)]
  tidy(edit phone)
  expect phone.alarm.pauses().first() == days(first, 8)
}
