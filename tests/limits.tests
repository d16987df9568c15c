// The ways around two limits that README.md gives, with and without a restart after every call.

import alarms { Alarm, Pattern, Pause, Zone }
import ../helpers { day, new_york, utc }
import ./phones { Phone, daily, january, scheduled }

fn bound_for_new_york() -> Phone {
  var phone = daily([7])
  phone.travel(new_york(), january(8, "00:00"))
  phone
}

test "a revised table cancels a planned trip" {
  var phone = bound_for_new_york()
  phone.report(Zone(1h), january(6, "01:00"))
  for date in [6, 7, 8] {
    expect phone.ring() == scheduled(date, "06:00").naming(date, "07:00")
  }
}

test "a revised table that's joined to the journey keeps the trip" {
  var phone = bound_for_new_york()
  phone.report(Zone(1h).then(phone.alarm.zone, january(8, "00:00")), january(6, "01:00"))
  for date in [6, 7] {
    expect phone.ring() == scheduled(date, "06:00").naming(date, "07:00")
  }

  expect phone.ring() == scheduled(8, "12:00").naming(8, "07:00")
}

test "a new alarm takes over from one whose clock was years ahead" {
  var wrong = bound_for_new_york()
  wrong.pause(day(9), day(10))
  wrong.edit(utc("2037-01-06 00:00"), Pattern([8], [0]))
  if each(false, true) { expect wrong.ring()?.at == utc("2037-01-06 13:00") }
  stuck = wrong.alarm
  expect stuck.pauses() == [Pause { first: day(9), last: day(10) }]

  now = january(6, "01:00")
  var phone = Phone(Alarm(stuck.schedule, stuck.zone, now, stuck.recurrence, stuck.anchor))
  for pause in stuck.pauses() { phone.pause(pause.first, pause.last) }
  for date in [6, 7] { expect phone.ring() == scheduled(date, "08:00") }
  for date in [8, 11] {
    expect phone.ring() == scheduled(date, "13:00").naming(date, "08:00")
  }
}
