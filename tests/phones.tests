// An alarm as an app would hold it. A test that makes a Phone runs twice, and the second time the
// alarm is saved and read back after every call.

import alarms { Alarm, Firing, Gap, Pattern, Recurrence, Repeat, Schedule, Zone }
import bytes
import time { Date }
import ../helpers { last_instant, london, utc }

pub fn january(day: Int, time: Str) -> Moment { utc("2027-01-{day.zero_pad(2)} {time}") }

pub data Rang { at: Moment, local: Moment, is_snooze: Bool = false }

fn rang(firing: Firing) -> Rang {
  Rang {
    at: firing.at,
    local: firing.local().date.at(firing.local().time),
    is_snooze: firing.is_snooze,
  }
}

// A firing at this time in UTC, for the same local time.
pub fn scheduled(day: Int, time: Str) -> Rang {
  Rang { at: january(day, time), local: january(day, time) }
}

pub fn snoozed(day: Int, time: Str) -> Rang { Rang { ..scheduled(day, time), is_snooze: true } }
pub fn Rang.naming(self, day: Int, time: Str) -> Rang { Rang { ..self, local: january(day, time) } }
pub fn Rang.just_after(self) -> Rang { Rang { ..self, at: @at + 1us } }

pub type Phone { pub readonly alarm: Alarm, restarts: Bool }

pub fn Phone.new(take alarm: Alarm) -> Phone {
  var phone = Phone { alarm, restarts: each(false, true) }
  phone.after_call()
  phone
}

// A traveling alarm that's set on January 6.
pub fn daily(
  hours: [Int],
  minutes: [Int] = [0],
  home: Zone? = none,
  set_at: Str = "00:00",
  gap: Gap = :at_jump,
  repeat: Repeat = :first,
  recurrence: Recurrence = :recurring,
) -> Phone {
  schedule = Schedule { pattern: Pattern(hours, minutes), gap, repeat }
  Phone(Alarm(schedule, home else london(), january(6, set_at), recurrence, :traveling))
}

fn Phone.after_call(edit self) {
  if @restarts {
    @alarm = bytes.try_decode<Alarm>(bytes.encode(@alarm)) else panic("it was just saved")
  }
}

pub fn Phone.report(edit self, destination: Zone, since: Moment) {
  if each(false, true) {
    @alarm.change_zone(destination, since)
  } else {
    @alarm.travel(destination, since)
  }

  @after_call()
}

pub fn Phone.travel(edit self, destination: Zone, since: Moment) {
  @alarm.travel(destination, since)
  @after_call()
}

pub fn Phone.fire(edit self, now: Moment) -> Firing? {
  firing = @alarm.fire(now)
  @after_call()
  firing
}

// Takes the next firing, however far off it is.
pub fn Phone.ring(edit self) -> Rang? {
  announced = @alarm.next()
  firing = @fire(last_instant)
  expect firing == announced
  firing.map(rang)
}

pub fn Phone.snooze(edit self, now: Moment, length: Duration) {
  @alarm.snooze(now, length)
  @after_call()
}

pub fn Phone.dismiss(edit self) {
  @alarm.dismiss()
  @after_call()
}

pub fn Phone.pause(edit self, first: Date, last: Date?) {
  @alarm.pause(first, last)
  @after_call()
}

pub fn Phone.skip(edit self) -> Rang? {
  firing = @alarm.skip()
  @after_call()
  firing.map(rang)
}

pub fn Phone.resume(edit self, now: Moment, first: Date, last: Date?) {
  @alarm.resume(now, first, last)
  @after_call()
}

pub fn Phone.edit(edit self, now: Moment, pattern: Pattern) {
  @alarm.edit(now, pattern)
  @after_call()
}
