// The local times that an alarm is set for. Nothing here knows about zones.

import time
import ./calendar { WallTime, Weekday, date_of, hour_of, minute_of }

pub table Field | first: Int | last: Int {
  minute        | 0          | 59
  hour          | 0          | 23
  day           | 1          | 31
  month         | 1          | 12
  weekday       | 1          | 7
}

pub type PatternError = empty(Field) | out_of_range(Field, Int) | no_such_date

pub PatternError is Shown {
  fn text(self) -> Text {
    match self {
      :empty(field) => "no {field.name} is allowed, so the alarm would never fire"
      :out_of_range(field, value) => "{field.name} {value} isn't from {field.first} to {field.last}"
      :no_such_date => "none of those months has one of those days, so the alarm would never fire"
    }
  }
}

// The values that one field allows, with a bit for each.
type Allowed { bits: u64 }

fn Allowed.has(self, value: Int) -> Bool { 0 <= value < 64 and (@bits >> value) & 1 == 1 }

fn Allowed.new(field: Field, values: [Int]) -> Allowed fails PatternError {
  claim if succeeds {
    every value in 0..64 { result.has(value) == values.has(value) }
  }

  if values.is_empty() { fail :empty(field) }
  var allowed = Allowed { bits: 0 }
  for at, value in values {
    invariant every other in 0..64 { allowed.has(other) == values[..at].has(other) }

    if not (field.first <= value <= field.last) { fail :out_of_range(field, value) }
    allowed.bits |= u64(1) << value
  }

  allowed
}

pub const every_minute = List.filled_by(60, i => i)
pub const every_hour = List.filled_by(24, i => i)
const every_day = List.filled_by(31, i => i + 1)
const every_month = List.filled_by(12, i => i + 1)

// A local time matches a pattern if all five of its fields are allowed.
pub type Pattern {
  minutes: Allowed,
  hours: Allowed,
  days: Allowed,
  months: Allowed,
  weekdays: Allowed,
}

// The lists can be in any order. A pattern that could never match, such as February 30, is refused.
pub fn Pattern.new(
  hours: [Int],
  minutes: [Int],
  weekdays: [Weekday] = Weekday.all,
  days: [Int] = every_day,
  months: [Int] = every_month,
) -> Pattern fails PatternError {
  claim if succeeds {
    every wall: WallTime {
      result.matches(wall)
        == (minutes.has(minute_of(wall))
          and hours.has(hour_of(wall))
          and days.has(date_of(wall).day)
          and months.has(date_of(wall).month)
          and weekdays.any(weekday => Int(weekday) + 1 == date_of(wall).weekday()))
    }
  }

  pattern = Pattern {
    minutes: Allowed(:minute, minutes),
    hours: Allowed(:hour, hours),
    days: Allowed(:day, days),
    months: Allowed(:month, months),
    weekdays: Allowed(:weekday, weekdays.map(weekday => Int(weekday) + 1)),
  }

  // Every date falls on each weekday in some year, so the weekdays can't rule one out.
  leap_year = 2000
  if not months.any(month => days.any(day => time.Date.of(leap_year, month, day) is not none)) {
    fail :no_such_date
  }

  pattern
}

internal fn Pattern.matches(self, wall: WallTime) -> Bool {
  date = date_of(wall)
  @minutes.has(minute_of(wall))
    and @hours.has(hour_of(wall))
    and @days.has(date.day)
    and @months.has(date.month)
    and @weekdays.has(date.weekday())
}
