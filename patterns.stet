// The local times that an alarm is set for. Nothing here knows about zones.

import bytes { Bytes }
import time
import ./calendar { Direction, WallTime, Weekday, date_of, hour_of, minute_of, minutes_per_day }

pub table Field | first: Int | last: Int {
  minute        | 0          | 59
  hour          | 0          | 23
  day           | 1          | 31
  month         | 1          | 12
  weekday       | 1          | 7
}

pub type PatternError = empty(Field) | out_of_range(Field, Int) | no_such_date

pub PatternError is Shown {
  fn text(self) -> Text {
    match self {
      :empty(field) => "no {field.name} is allowed, so the alarm would never fire"
      :out_of_range(field, value) => "{field.name} {value} isn't from {field.first} to {field.last}"
      :no_such_date => "none of those months has one of those days, so the alarm would never fire"
    }
  }
}

// The values that one field allows, with a bit for each.
data Allowed { bits: u64 }

fn Allowed.has(self, value: Int) -> Bool { 0 <= value < 64 and (@bits >> value) & 1 == 1 }

fn Allowed.list(self) -> List<Int> {
  claim every value: Int { result.has(value) == @has(value) }
  claim is_rising(result)

  var values = List<Int>()
  for value in 0..64 {
    invariant every other: Int { values.has(other) == (other < value and @has(other)) }

    if @has(value) { values.push(value) }
  }

  values
}

internal spec fn is_rising(values: [Int]) -> Bool {
  every j in 0..values.size {
    every i in 0..j { values[i] < values[j] }
  }
}

proof fn Allowed.is_its_values(self, other: Allowed) {
  claim if every value in 0..64 { @has(value) == other.has(value) } { self == other }
}

// Whether it allows some value, and none that's outside the field.
fn Allowed.suits(self, field: Field) -> Bool {
  (any value in 0..64 { @has(value) })
    and every value in 0..64 { not @has(value) or field.first <= value <= field.last }
}

fn Allowed.new(field: Field, values: [Int]) -> Allowed fails PatternError {
  claim succeeds == are_within(values, field.first, field.last)
  claim if succeeds { result.suits(field) }
  claim if succeeds {
    every value in 0..64 { result.has(value) == values.has(value) }
  }

  if values.is_empty() { fail :empty(field) }
  var allowed = Allowed { bits: 0 }
  for value in values {
    if not (field.first <= value <= field.last) { fail :out_of_range(field, value) }
    allowed.bits |= u64(1) << value
  }

  prove allowed.has(values[0])
  allowed
}

spec fn are_within(values: [Int], first: Int, last: Int) -> Bool {
  not values.is_empty() and every value in values { first <= value <= last }
}

// Counts the steps from this value to the nearest one that's allowed, or else to just outside the
// range from first to last.
fn Allowed.steps_from(self, value: Int, direction: Direction, first: Int, last: Int) -> Int {
  require 0 <= first <= value <= last < 64
  claim (result == 0) == @has(value)
  claim 0 <= result <= 1 + if direction is :forward { last - value } else { value - first }
  claim every other in 0..64 {
    if direction is :forward and value <= other < value + result { not @has(other) }
  }

  claim every other in 0..64 {
    if direction is :backward and value - result < other <= value { not @has(other) }
  }

  match direction {
    :forward => min((@bits >> value).trailing_zeros(), last - value + 1)
    :backward => min((@bits <<% (63 - value)).leading_zeros(), value - first + 1)
  }
}

pub const every_minute = List.filled_by(60, i => i)
pub const every_hour = List.filled_by(24, i => i)
const every_day = List.filled_by(31, i => i + 1)
const every_month = List.filled_by(12, i => i + 1)

// A local time matches a pattern if all five of its fields are allowed.
pub type Pattern {
  minutes: Allowed,
  hours: Allowed,
  days: Allowed,
  months: Allowed,
  weekdays: Allowed,
}
  // A saved pattern is tested against these as it's read, so it's one that `Pattern.new` accepts.
  claim @minutes.suits(:minute) and @hours.suits(:hour) and @weekdays.suits(:weekday)
  claim @days.suits(:day) and @months.suits(:month) and has_a_date(@days, @months)

// Every date falls on each weekday in some year, so the weekdays can't rule one out.
fn has_a_date(days: Allowed, months: Allowed) -> Bool {
  leap_year = 2000
  any month in 1..13 {
    months.has(month) and any day in 1..32 {
      days.has(day) and time.Date.of(leap_year, month, day) is not none
    }
  }
}

pub Pattern is Bytes
Pattern is Equal

// The lists can be in any order. A pattern that could never match, such as February 30, is refused.
pub fn Pattern.new(
  hours: [Int],
  minutes: [Int],
  weekdays: [Weekday] = Weekday.all,
  days: [Int] = every_day,
  months: [Int] = every_month,
) -> Pattern fails PatternError {
  claim succeeds
    == (are_within(minutes, 0, 59)
      and are_within(hours, 0, 23)
      and are_within(days, 1, 31)
      and are_within(months, 1, 12)
      and not weekdays.is_empty()
      and months.any(month => days.any(day => day <= time.month_length(2028, month))))

  claim if succeeds {
    every wall: WallTime {
      result.matches(wall)
        == (minutes.has(minute_of(wall))
          and hours.has(hour_of(wall))
          and days.has(date_of(wall).day)
          and months.has(date_of(wall).month)
          and weekdays.has(calendar.weekday_of(wall)))
    }
  }

  claim if succeeds { result.has_lists(hours, minutes, weekdays, days, months) }

  (minute_set, hour_set) = (Allowed(:minute, minutes), Allowed(:hour, hours))
  (day_set, month_set) = (Allowed(:day, days), Allowed(:month, months))
  weekday_set = Allowed(:weekday, weekdays.map(weekday => Int(weekday) + 1))
  prove months.all(month => month_set.has(month)) and days.all(day => day_set.has(day))
  if not has_a_date(day_set, month_set) { fail :no_such_date }

  prove every wall: WallTime {
    weekday_set.has(date_of(wall).weekday()) == weekdays.has(calendar.weekday_of(wall))
  } by {
    prove Int(calendar.weekday_of(wall)) + 1 == date_of(wall).weekday()
  }

  Pattern {
    minutes: minute_set,
    hours: hour_set,
    days: day_set,
    months: month_set,
    weekdays: weekday_set,
  }
}

// Each list is in rising order with no duplicates, and the weekdays begin with Monday.
pub fn Pattern.hours(self) -> List<Int> { @hours.list() }
pub fn Pattern.minutes(self) -> List<Int> { @minutes.list() }
pub fn Pattern.days(self) -> List<Int> { @days.list() }
pub fn Pattern.months(self) -> List<Int> { @months.list() }

pub fn Pattern.weekdays(self) -> List<Weekday> {
  claim every weekday: Weekday { result.has(weekday) == @weekdays.has(Int(weekday) + 1) }
  claim is_rising(result.map(weekday => Int(weekday)))

  @weekdays.list().map(number => Weekday.all[number - 1])
}

// Whether each field allows just the values in its list.
internal spec fn Pattern.has_lists(
  self,
  hours: [Int],
  minutes: [Int],
  weekdays: [Weekday],
  days: [Int],
  months: [Int],
) -> Bool {
  (every weekday: Weekday { @weekdays.has(Int(weekday) + 1) == weekdays.has(weekday) })
    and every value: Int {
      @hours.has(value) == hours.has(value)
        and @minutes.has(value) == minutes.has(value)
        and @days.has(value) == days.has(value)
        and @months.has(value) == months.has(value)
    }
}

// There's nothing more to a pattern than its lists.
internal proof fn Pattern.is_its_lists(self, other: Pattern) {
  claim if other.has_lists(@hours(), @minutes(), @weekdays(), @days(), @months()) { self == other }

  @hours.is_its_values(other.hours)
  @minutes.is_its_values(other.minutes)
  @days.is_its_values(other.days)
  @months.is_its_values(other.months)
  @weekdays.is_its_values(other.weekdays)
}

internal fn Pattern.matches(self, wall: WallTime) -> Bool {
  date = date_of(wall)
  @minutes.has(minute_of(wall))
    and @hours.has(hour_of(wall))
    and @days.has(date.day)
    and @months.has(date.month)
    and @weekdays.has(date.weekday())
}

// Returns the matching time that's nearest to start, from there through limit.
internal fn Pattern.seek(self, start: Int, limit: Int, direction: Direction) -> WallTime? {
  claim if result is some(found) {
    @matches(found)
      and not direction.precedes(found, start)
      and not direction.precedes(limit, found)
  }

  claim every wall: WallTime {
    if @matches(wall)
        and not direction.precedes(wall, start)
        and not direction.precedes(limit, wall) {
      result is some(found) and not direction.precedes(wall, found)
    }
  }

  var at = match direction {
    :forward => max(start, calendar.first_minute)
    :backward => min(start, calendar.last_minute)
  }

  while not direction.precedes(limit, at) {
    // Nothing that matches has been jumped over.
    invariant every wall: WallTime {
      if @matches(wall) and not direction.precedes(wall, start) { not direction.precedes(wall, at) }
    }

    decreases if direction is :forward { limit - at } else { at - limit }

    here = try WallTime.of(at)
    at = @jump(here, direction)
    if at == here { return here }
  }

  none
}

// Finds the largest field that rules this time out, and jumps to where that field is next allowed.
// A time that matches stays where it is.
fn Pattern.jump(self, from: WallTime, direction: Direction) -> Int {
  claim (result == from) == @matches(from)
  claim not direction.precedes(result, from)
  claim every wall: WallTime {
    if not direction.precedes(wall, from) and direction.precedes(wall, result) {
      not @matches(wall)
    }
  }

  date = date_of(from)
  month_length = time.days_in_month(date.year, date.month)
  proof calendar.days_of_one_month(from)

  // Months differ in length, so they're passed one at a time.
  if not @months.has(date.month) {
    days_left = if direction is :forward { month_length - date.day + 1 } else { date.day }
    return step(from, direction, days_left, minutes_per_day)
  }

  days = @days.steps_from(date.day, direction, 1, month_length)
  if days > 0 { return step(from, direction, days, minutes_per_day) }

  weekdays = @weekdays.steps_from(date.weekday(), direction, 1, 7)
  if weekdays > 0 { return step(from, direction, weekdays, minutes_per_day) }

  hours = @hours.steps_from(hour_of(from), direction, 0, 23)
  if hours > 0 { return step(from, direction, hours, 60) }

  step(from, direction, @minutes.steps_from(minute_of(from), direction, 0, 59), 1)
}

// Moves by some days, hours or minutes. It lands on the first minute of that unit if it's going
// forward, and on the last if it's going backward, so that the smaller fields start afresh.
inline fn step(from: WallTime, direction: Direction, count: Int, unit: Int) -> Int {
  start = from - from.floor_mod(unit)
  match direction {
    :forward => start + count * unit
    :backward => start + unit - 1 - count * unit
  }
}
