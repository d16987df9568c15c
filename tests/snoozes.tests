// Snoozing and dismissing, with and without a restart after every call.

import alarms { Recurrence, SnoozeError }
import ../helpers { last_instant, london, new_york }
import ./phones { Phone, daily, january, scheduled, snoozed }

// An alarm for 07:00 that has given one snooze, and has another waiting for 07:17.
fn snoozed_twice(recurrence: Recurrence) -> Phone {
  var phone = daily([7], recurrence: recurrence)
  expect phone.ring() == scheduled(6, "07:00")
  phone.snooze(january(6, "07:01"), 9m)
  expect phone.ring() == snoozed(6, "07:10").naming(6, "07:00")
  phone.snooze(january(6, "07:11"), 30m)
  phone.snooze(january(6, "07:12"), 5m)
  phone.report(new_york(), january(6, "07:15"))
  phone
}

test "a snooze replaces the one that's waiting, and ignores a move" {
  var phone = snoozed_twice(:recurring)
  expect phone.ring() == snoozed(6, "07:17").naming(6, "07:00")
  expect phone.ring() == scheduled(7, "12:00").naming(7, "07:00")
}

test "a snooze that's dismissed is silent" {
  var phone = snoozed_twice(:recurring)
  phone.dismiss()
  expect phone.ring() == scheduled(7, "12:00").naming(7, "07:00")
}

test "a once-only alarm isn't finished while a snooze waits" {
  var phone = snoozed_twice(:once)
  expect not phone.alarm.is_finished()
  if each(false, true) {
    phone.dismiss()
  } else {
    expect phone.ring() == snoozed(6, "07:17").naming(6, "07:00")
  }

  expect phone.alarm.is_finished()
  expect phone.ring() is none
}

test "a snooze that's refused says why, and changes nothing" {
  var phone = daily([7])
  expect phone.snooze(january(6, "07:01"), 9m) fails :never_fired
  expect phone.ring() == scheduled(6, "07:00")

  phone.snooze(january(6, "07:00"), 9m)
  before = phone.alarm
  expect phone.snooze(january(6, "06:59"), 9m) fails :before_last_firing(_)
  for length in [0h, -1us, 24h + 1us] {
    expect phone.snooze(january(6, "07:01"), length) fails :bad_length(_)
  }

  expect phone.alarm == before
  expect "{SnoozeError.bad_length(-5m)}"
    == "a snooze must be over zero and at most 24 hours, not -300s"
}

test "a snooze that's refused for several reasons gives the first" {
  var phone = daily([7])
  expect phone.snooze(january(6, "06:00"), 0h) fails :never_fired
  expect phone.ring() == scheduled(6, "07:00")
  expect phone.snooze(january(6, "06:00"), 0h) fails :before_last_firing(_)
  expect phone.snooze(january(6, "07:00"), 0h) fails :bad_length(_)
}

test "a snooze can last a microsecond or 24 hours, and end at the last instant of all" {
  length = each(1us, 24h)
  var phone = daily([7], recurrence: :once)
  expect phone.ring() == scheduled(6, "07:00")
  expect phone.snooze(last_instant - length + 1us, length) fails :no_such_instant
  phone.snooze(last_instant - length, length)
  expect phone.ring()?.at == last_instant
  phone.report(new_york(), last_instant)
  expect phone.ring() is none
}

test "a snooze isn't given before it's due" {
  var alarm = snoozed_twice(:recurring).alarm
  due = january(6, "07:17")
  expect alarm.fire(due - 1us) is none
  expect alarm.fire(due)?.at == due
  expect alarm.last?.is_snooze == true
}

test "a scheduled firing cancels a snooze, even in a tie" {
  var phone = daily([7], [0, 30])
  expect phone.ring() == scheduled(6, "07:00")
  phone.snooze(january(6, "07:00"), each(30m, 45m))
  expect phone.ring() == scheduled(6, "07:30")
  expect phone.ring() == scheduled(7, "07:00")
}

test "a scheduled firing that's due but not yet taken cancels a new snooze" {
  var phone = daily([7], [0, 30])
  expect phone.ring() == scheduled(6, "07:00")
  phone.snooze(january(6, "07:40"), 10m)
  expect phone.ring() == scheduled(6, "07:30")
  expect phone.ring() == scheduled(7, "07:00")
}

test "a firing that's owed cancels a snooze" {
  var phone = daily([9, 12], home: new_york())
  expect phone.ring() == scheduled(6, "14:00").naming(6, "09:00")
  phone.snooze(january(6, "14:00"), each(1us, 10m))
  phone.report(london(), january(6, "06:00"))
  expect phone.ring() == scheduled(6, "14:00").naming(6, "12:00").just_after()
  expect phone.ring() == scheduled(7, "09:00")
}

test "a snooze that's been taken is the last firing for a late move" {
  var phone = daily([9, 12], home: new_york())
  expect phone.ring() == scheduled(6, "14:00").naming(6, "09:00")
  phone.snooze(january(6, "14:00"), 10m)
  expect phone.ring() == snoozed(6, "14:10").naming(6, "09:00")
  phone.report(london(), january(6, "06:00"))
  expect phone.ring() == scheduled(6, "14:10").naming(6, "12:00").just_after()
  expect phone.ring() == scheduled(7, "09:00")
}
