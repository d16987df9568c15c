// An alarm as an app would hold it. A test that makes a Phone runs twice, and the second time the
// alarm is saved and read back after every call.

import alarms { Alarm, Zone }
import bytes
import ../helpers { utc }

pub fn london() -> Zone { Zone(0h) }
pub fn new_york() -> Zone { Zone(-5h) }

pub fn january(day: Int, time: Str) -> Moment { utc("2027-01-{day.zero_pad(2)} {time}") }

pub data Rang { at: Moment, local: Moment }

pub type Phone { pub readonly alarm: Alarm, restarts: Bool }

pub fn Phone.new(take alarm: Alarm) -> Phone {
  var phone = Phone { alarm, restarts: each(false, true) }
  phone.after_call()
  phone
}

fn Phone.after_call(edit self) {
  if @restarts {
    @alarm = bytes.try_decode<Alarm>(bytes.encode(@alarm)) else panic("it was just saved")
  }
}

pub fn Phone.report(edit self, destination: Zone, since: Moment) {
  if each(false, true) {
    @alarm.change_zone(destination, since)
  } else {
    @alarm.travel(destination, since)
  }

  @after_call()
}

// Takes the next firing, however far off it is.
pub fn Phone.ring(edit self) -> Rang? {
  firing = @alarm.fire(january(31, "00:00"))
  @after_call()
  firing.map(given => Rang { at: given.at, local: given.local().date.at(given.local().time) })
}
