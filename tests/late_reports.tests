// Moves that an alarm only hears of once it has fired by the old clocks. Each test runs twice, and
// the second time the alarm is saved and read back after every call.

import alarms { Alarm, Gap, Pattern, Recurrence, Repeat, Schedule, Zone }
import ../helpers { london, new_york, tokyo }
import ./phones { Phone, Rang, daily, january, scheduled }

// An alarm for 07:00 and 09:00 that was set at 08:00 in London, and has fired at 09:00.
fn fired_in_london(repeat: Repeat = :first, recurrence: Recurrence = :recurring) -> Phone {
  schedule = Schedule { pattern: Pattern([7, 9], [0]), gap: :at_jump, repeat }
  var phone = Phone(Alarm(schedule, london(), january(6, "08:00"), recurrence, :traveling))
  expect phone.ring() == Rang { at: january(6, "09:00"), local: january(6, "09:00") }
  phone
}

// An alarm that was set at 00:00 in New York, and has fired at 14:00 for 09:00.
fn fired_in_new_york(hours: [Int] = [9, 12], gap: Gap = :skip) -> Phone {
  schedule = Schedule { pattern: Pattern(hours, [0]), gap, repeat: :first }
  var phone = Phone(Alarm(schedule, new_york(), january(6, "00:00"), anchor: :traveling))
  expect phone.ring() == Rang { at: january(6, "14:00"), local: january(6, "09:00") }
  phone
}

test "after a late report of a flight west, a time that's still to come fires" {
  repeat = each(Repeat.all)
  var phone = fired_in_london(repeat)
  phone.report(new_york(), january(6, "06:00"))
  expect phone.ring() == Rang { at: january(6, "12:00"), local: january(6, "07:00") }
  if repeat is :both {
    expect phone.ring() == Rang { at: january(6, "14:00"), local: january(6, "09:00") }
  }

  expect phone.ring() == Rang { at: january(7, "12:00"), local: january(7, "07:00") }
  expect phone.ring() == Rang { at: january(7, "14:00"), local: january(7, "09:00") }
}

test "a late report doesn't revive a once-only alarm" {
  var phone = fired_in_london(each(Repeat.all), :once)

  // New York has 07:00 still to come, and the other zone had it before the firing.
  phone.report(each(new_york(), Zone(-90m)), january(6, "06:00"))
  expect phone.ring() is none
}

test "after a late report of a flight east, a time that was missed fires at once" {
  var phone = fired_in_new_york()
  phone.report(london(), january(6, "06:00"))
  expect phone.ring() == Rang { at: january(6, "14:00") + 1us, local: january(6, "12:00") }
  expect phone.ring() == Rang { at: january(7, "09:00"), local: january(7, "09:00") }
}

test "several times that are owed make one firing, and a skipped one goes by its policy" {
  (gap, earliest) = each((Gap.skip, "12:00"), (Gap.at_jump, "11:00"), (Gap.shifted, "12:00"))
  var phone = fired_in_new_york([9, 11, 12, 13], gap)
  phone.report(london(), january(6, "11:30"))
  expect phone.ring() == Rang { at: january(6, "14:00") + 1us, local: january(6, earliest) }
  if gap is :shifted {
    expect phone.ring() == Rang { at: january(6, "16:00"), local: january(6, "11:00") }
  }

  expect phone.ring() == Rang { at: january(7, "09:00"), local: january(7, "09:00") }
}

test "a time that fired for a gap only fires again, once the clocks show it, if it's set for both" {
  (repeat, date) = each((Repeat.both, 6), (Repeat.first, 7))
  var phone = daily([7], repeat: repeat)
  phone.report(tokyo(), january(6, "05:00"))
  expect phone.ring() == scheduled(6, "05:00").naming(6, "07:00")
  phone.report(london(), january(6, "06:00"))
  expect phone.ring() == scheduled(date, "07:00")
}

test "a move that's dated at the very instant of the last firing takes effect then" {
  var phone = fired_in_new_york([9, 14])
  phone.report(london(), january(6, "14:00"))
  expect phone.ring() == Rang { at: january(6, "14:00") + 1us, local: january(6, "14:00") }
}

test "nothing is owed if the report is corrected in time" {
  var phone = fired_in_new_york()
  phone.report(london(), january(6, "06:00"))
  phone.report(new_york(), january(6, "06:00"))
  expect phone.ring() == Rang { at: january(6, "17:00"), local: january(6, "12:00") }
}

test "an owed time that has fired stays silent when the report is corrected" {
  var phone = fired_in_new_york()
  phone.report(london(), january(6, "06:00"))
  expect phone.ring() == Rang { at: january(6, "14:00") + 1us, local: january(6, "12:00") }
  phone.report(new_york(), january(6, "06:00"))
  expect phone.ring() == Rang { at: january(7, "14:00"), local: january(7, "09:00") }
}

test "a further move doesn't put off a time that's owed" {
  var phone = fired_in_new_york()
  phone.report(london(), january(6, "06:00"))
  phone.report(new_york(), january(20, "00:00"))
  expect phone.ring() == Rang { at: january(6, "14:00") + 1us, local: january(6, "12:00") }
}

test "a time that's 24 hours before the last firing is still owed" {
  var phone = fired_in_london()
  expect phone.ring()?.at == january(7, "07:00")
  phone.report(new_york(), january(6, "06:00"))
  expect phone.ring() == Rang { at: january(7, "07:00") + 1us, local: january(6, "07:00") }
  expect phone.ring() == Rang { at: january(7, "14:00"), local: january(7, "09:00") }
}

test "a time that's exactly 26 hours before the last firing isn't owed" {
  var phone = fired_in_london()
  expect phone.ring()?.at == january(7, "07:00")
  expect phone.ring()?.at == january(7, "09:00")
  phone.report(new_york(), january(6, "06:00"))
  expect phone.ring() == Rang { at: january(8, "12:00"), local: january(8, "07:00") }
}

test "a time that's a microsecond inside the 26 hours is owed" {
  schedule = Schedule { pattern: Pattern([7, 9], [0]), gap: :at_jump, repeat: :first }
  var phone = Phone(Alarm(schedule, Zone(1us), january(6, "08:00"), anchor: :traveling))
  for due in [january(6, "09:00"), january(7, "07:00"), january(7, "09:00")] {
    expect phone.ring()?.at == due - 1us
  }

  phone.report(new_york(), january(6, "06:00"))
  expect phone.ring() == Rang { at: january(7, "09:00"), local: january(6, "07:00") }
}
