// Comparing alarms and patterns, with and without a restart after every call.

import alarms { Alarm, Pattern, Schedule, SnoozeError, Weekday }
import ../helpers { london }
import ./phones { Phone, daily, january }

test "an alarm equals its earlier copy until a call changes it" {
  var phone = daily([7])
  earlier = phone.alarm
  expect phone.fire(january(6, "06:00")) is none
  expect phone.alarm == earlier
  expect phone.snooze(january(6, "06:00"), 10m) fails SnoozeError.never_fired
  expect phone.alarm == earlier

  firing = phone.fire(january(6, "07:00"))
  expect phone.alarm != earlier
  expect firing is not none and firing == earlier.next()
}

test "an alarm's pattern equals the one that's made from its lists, until Saturday is added" {
  var phone = daily([7])
  phone.edit(january(6, "00:00"), Pattern([19, 7, 7], [30], [:sunday, :monday]))
  pattern = phone.alarm.schedule.pattern
  (hours, minutes, weekdays) = (pattern.hours(), pattern.minutes(), pattern.weekdays())
  expect Pattern(hours, minutes, weekdays, pattern.days(), pattern.months()) == pattern
  expect Pattern(hours, minutes, weekdays + [:saturday], pattern.days(), pattern.months())
    != pattern
}

test "an alarm's pattern gives back its days and months in order, and equals what they make" {
  given = Pattern([7], [0], days: [31, 1, 1], months: [12, 3])
  schedule = Schedule { pattern: given, gap: :at_jump, repeat: :first }
  pattern = Phone(Alarm(schedule, london(), january(6, "00:00"))).alarm.schedule.pattern
  expect pattern.days() == [1, 31] and pattern.months() == [3, 12]
  expect pattern.weekdays()
    == [Weekday.monday, :tuesday, :wednesday, :thursday, :friday, :saturday, :sunday]
  (hours, minutes, weekdays) = (pattern.hours(), pattern.minutes(), pattern.weekdays())
  expect Pattern(hours, minutes, weekdays, pattern.days(), pattern.months()) == given
}
