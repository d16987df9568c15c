// Telling whether a call changed an alarm, with and without a restart after every call.

import alarms { SnoozeError }
import ./phones { daily, january }

test "an alarm equals its earlier copy until a call changes it" {
  var phone = daily([7])
  earlier = phone.alarm
  expect phone.fire(january(6, "06:00")) is none
  expect phone.alarm == earlier
  expect phone.snooze(january(6, "06:00"), 10m) fails SnoozeError.never_fired
  expect phone.alarm == earlier

  firing = phone.fire(january(6, "07:00"))
  expect phone.alarm != earlier
  expect firing is not none and firing == earlier.next()
}
