// Editing an alarm's pattern, with and without a restart after every call.

import alarms { Alarm, Anchor, EditError, Pattern, Recurrence, Repeat, Schedule, Weekday, Zone }
import ../helpers { berlin, day, last_instant, london, new_york, utc }
import ./phones { Phone, daily, january, scheduled, snoozed }

fn seven() -> Schedule {
  Schedule { pattern: Pattern([7], [0]), gap: :at_jump, repeat: :first }
}

test "an edited alarm goes by its new pattern" {
  recurrence = each(Recurrence.all)
  var phone = daily([7], recurrence: recurrence)
  phone.edit(january(6, "05:00"), Pattern([6], [30]))
  expect phone.ring() == scheduled(6, "06:30")
  expect phone.alarm.is_finished() == (recurrence is :once)
  expect phone.ring() == if recurrence is :once { none } else { some(scheduled(7, "06:30")) }
}

test "an edit at or after its new time waits for the next day" {
  var phone = daily([7])
  phone.edit(january(6, each("06:30", "06:45")), Pattern([6], [30]))
  expect phone.ring() == scheduled(7, "06:30")
}

test "an edit that's refused says why, and changes nothing" {
  eight = Pattern([8], [0])
  var phone = daily([7]), before = phone.alarm
  expect phone.edit(january(6, "00:00") - 1us, eight) fails :before_set(_)
  expect phone.alarm == before

  expect phone.ring() == scheduled(6, "07:00")
  before = phone.alarm
  expect phone.edit(january(6, "06:59"), eight) fails :before_last_firing(_)
  expect phone.alarm == before and phone.alarm.next()?.at == january(7, "07:00")

  phone.edit(january(6, "07:10"), eight)
  before = phone.alarm
  expect phone.edit(january(each(5, 6), "07:05"), Pattern([9], [0])) fails :before_last_edit(_)
  expect phone.alarm == before
  expect phone.ring() == scheduled(6, "08:00")
  expect phone.edit(january(6, "07:05"), eight) fails :before_last_firing(_)
  expect phone.ring() == scheduled(7, "08:00")
  expect "{EditError.before_last_edit(january(6, "07:10"))}"
    == "that's before the alarm's last edit, at 2027-01-06T07:10:00.000Z"
}

test "an edit can come at the very instant of the last firing or edit" {
  var phone = daily([7])
  expect phone.ring() == scheduled(6, "07:00")
  phone.edit(january(6, "07:00"), Pattern([8], [0]))
  phone.edit(january(6, "07:00"), Pattern([7, 9], [0]))
  expect phone.ring() == scheduled(6, "09:00")
}

test "an edit drops the firings that haven't been taken" {
  var phone = daily([7])
  phone.edit(january(8, "12:00"), Pattern([7, 19], [0]))
  expect phone.ring() == scheduled(8, "19:00")
  expect phone.ring() == scheduled(9, "07:00")
}

test "an edit drops a firing that's owed, whenever the move is reported" {
  var phone = daily([9, 12], home: new_york())
  expect phone.ring() == scheduled(6, "14:00").naming(6, "09:00")
  is_known = each(false, true)
  if is_known { phone.report(london(), january(6, "06:00")) }
  phone.edit(january(6, "14:00"), Pattern([9, 12], [0]))
  if not is_known { phone.report(london(), january(6, "06:00")) }
  expect phone.ring() == scheduled(7, "09:00")
}

test "an edit keeps the planned moves and the pauses" {
  (anchor, abroad) = each((Anchor.traveling, "13:00"), (Anchor.tied, "08:00"))
  var phone = Phone(Alarm(seven(), london(), january(6, "00:00"), :recurring, anchor))
  phone.travel(new_york(), january(8, "00:00"))
  phone.pause(day(9), day(10))
  phone.edit(january(6, "01:00"), Pattern([8], [0]))
  for date in [6, 7] { expect phone.ring() == scheduled(date, "08:00") }
  for date in [8, 11] {
    expect phone.ring() == scheduled(date, abroad).naming(date, "08:00")
  }
}

// An alarm that has fired at 07:00, and is snoozed until 07:30.
fn dozing(recurrence: Recurrence = :recurring) -> Phone {
  var phone = daily([7], recurrence: recurrence)
  expect phone.ring() == scheduled(6, "07:00")
  phone.snooze(january(6, "07:00"), 30m)
  phone
}

test "an edit keeps a waiting snooze" {
  var phone = dozing()
  phone.edit(january(6, "07:05"), Pattern([9], [0]))
  expect phone.ring() == snoozed(6, "07:30").naming(6, "07:00")
  expect phone.ring() == scheduled(6, "09:00")
}

test "a firing of the new pattern cancels a snooze" {
  var phone = dozing()
  phone.edit(january(6, "07:05"), Pattern([7], [20]))
  expect phone.ring() == scheduled(6, "07:20")
  expect phone.ring() == scheduled(7, "07:20")
}

test "a firing that's dropped by an edit to the same pattern cancels no snooze" {
  var phone = daily([7], [0, 30])
  expect phone.ring() == scheduled(6, "07:00")
  phone.snooze(january(6, "07:00"), 45m)
  phone.edit(january(6, "07:35"), Pattern([7], [0, 30]))
  expect phone.ring() == snoozed(6, "07:45").naming(6, "07:00")
  expect phone.ring() == scheduled(7, "07:00")
}

test "a snooze that was due before an edit still rings, and lets nothing else from then in" {
  date = each(6, 20)
  var phone = dozing()
  phone.edit(january(date, "08:30"), Pattern([7, 8, 9], [20]))
  expect phone.ring() == snoozed(6, "07:30").naming(6, "07:00")
  phone.report(london(), january(6, "00:00"))
  expect phone.ring() == scheduled(date, "09:20")
}

test "an edit doesn't revive a once-only alarm" {
  var phone = dozing(:once)
  phone.edit(january(6, "07:05"), Pattern([7], [20]))
  expect phone.ring() == snoozed(6, "07:30").naming(6, "07:00")
  phone.edit(january(6, "08:00"), Pattern([9], [0]))
  expect phone.alarm.is_finished()
  expect phone.ring() is none
}

fn edited_in_new_york() -> Phone {
  var phone = daily([7], home: new_york(), set_at: "13:00")
  phone.edit(january(6, "14:00"), Pattern([12], [0]))
  expect phone.alarm.next()?.at == january(6, "17:00")
  phone
}

test "a time doesn't fire if a later report puts it at or before the edit" {
  var phone = edited_in_new_york()
  phone.report(london(), january(6, each("13:30", "14:00")))
  expect phone.ring() == scheduled(7, "12:00")
}

test "a time fires if a move after the edit jumps over it" {
  var phone = edited_in_new_york()
  phone.report(london(), january(6, "14:30"))
  expect phone.ring() == scheduled(6, "14:30").naming(6, "12:00")
}

test "a time that an edit dropped fires if a later report puts it after the edit" {
  var phone = daily([7])
  phone.edit(january(6, "08:00"), Pattern([7, 19], [0]))
  phone.report(new_york(), january(6, "06:00"))
  expect phone.ring() == scheduled(6, "12:00").naming(6, "07:00")
}

test "a new time isn't taken to have fired because the old pattern fired after it" {
  var phone = daily([7])
  expect phone.ring() == scheduled(6, "07:00")
  phone.edit(january(6, "08:00"), Pattern([6], [30]))
  phone.report(new_york(), january(6, "06:00"))
  expect phone.ring() == scheduled(6, "11:30").naming(6, "06:30")
}

test "a time that has fired isn't repeated, even if it's edited away and back" {
  repeat = each(Repeat.all)
  var phone = daily([7], repeat: repeat)
  expect phone.ring() == scheduled(6, "07:00")
  phone.edit(january(6, "07:10"), Pattern([20], [0]))
  phone.report(new_york(), january(6, each("06:00", "07:15")))
  phone.pause(day(20), none)
  phone.edit(january(6, "07:20"), Pattern([7], [0]))
  date = if repeat is :both { 6 } else { 7 }
  expect phone.ring() == scheduled(date, "12:00").naming(date, "07:00")
}

test "an edit keeps the gap policy" {
  now = utc("2027-03-27 12:00")
  var phone =
    Phone(Alarm(Schedule { ..seven(), gap: :shifted }, berlin(), now, :recurring, :traveling))
  phone.edit(now, Pattern([2], [30], [:sunday]))
  expect phone.ring()?.at == utc("2027-03-28 01:30")
  expect phone.ring()?.at == utc("2027-04-04 00:30")
}

test "a skip stays with its own time through any edits, and silences no new one" {
  var phone = daily([7])
  for date in 6..9 { expect phone.skip() == scheduled(date, "07:00") }
  if each(false, true) { phone.edit(january(6, "01:00"), Pattern([20], [0])) }
  phone.edit(january(6, "02:00"), Pattern([6, 7, 8], [0]))
  for date in 6..9 {
    for time in ["06:00", "08:00"] { expect phone.ring() == scheduled(date, time) }
  }
}

test "a pause between two skips is kept by an edit" {
  var phone = daily([7])
  phone.pause(day(7), day(7))
  for date in [6, 8] { expect phone.skip() == scheduled(date, "07:00") }
  phone.edit(january(6, "01:00"), Pattern([6], [30]))
  for date in [6, 8] { expect phone.ring() == scheduled(date, "06:30") }
}

test "a skip of Monday doesn't silence a Saturday that's added" {
  var phone = daily([7])
  phone.edit(january(6, "01:00"), Pattern([7], [0], [:monday]))
  expect phone.skip() == scheduled(11, "07:00")
  phone.edit(january(6, "02:00"), Pattern([7], [0], [Weekday.monday, :saturday]))
  for date in [9, 16, 18] { expect phone.ring() == scheduled(date, "07:00") }
}

test "skips and pauses from before an edit can be resumed" {
  var phone = daily([7])
  expect phone.skip() == scheduled(6, "07:00")
  phone.pause(day(7), none)
  phone.edit(january(6, "01:00"), Pattern([7], [0], days: [6, 7]))
  phone.resume(january(6, "02:00"), day(6), none)
  for date in [6, 7] { expect phone.ring() == scheduled(date, "07:00") }
}

test "an alarm can be edited at the last instant of all" {
  var phone = dozing()
  phone.edit(last_instant, Pattern([8], [0]))
  phone.report(Zone(-26h), last_instant)
  expect phone.ring() == snoozed(6, "07:30").naming(6, "07:00")
  expect phone.ring() is none
}
