import bytes
import ./calendar { local_time }
import ./helpers { wall }

test "a time has to match in every field" {
  friday_13th = Pattern([9], [30], weekdays: [:friday], days: [13], months: [8, 9])
  expect friday_13th.matches(wall("2027-08-13 09:30"))
  expect not friday_13th.matches(wall("2027-08-13 09:31"))
  expect not friday_13th.matches(wall("2027-08-13 10:30"))
  expect not friday_13th.matches(wall("2027-08-20 09:30"))  // A Friday, but not the 13th.
  expect not friday_13th.matches(wall("2027-09-13 09:30"))  // The 13th, but a Monday.
  expect not friday_13th.matches(wall("2028-10-13 09:30"))  // Both, but in October.
}

test "a time before 1970 has the right fields" {
  expect Pattern([23], [59], weekdays: [:wednesday]).matches(wall("1969-12-31 23:59"))
  expect "{local_time(-1)}" == "1969-12-31T23:59:00"
}

test "the ready-made lists and the defaults match every minute of a leap year" {
  always = Pattern(every_hour, every_minute)
  for minute in wall("2028-01-01 00:00")..wall("2029-01-01 00:00") { expect always.matches(minute) }
}

test "values may be repeated and in any order" {
  expect Pattern(hours: [9, 7, 9], minutes: [59, 0]) == Pattern([7, 9], [0, 59])
}

test "a pattern gives its lists in order, with Monday first and no duplicates" {
  pattern = Pattern([19, 7, 7], [30], [:sunday, :monday])
  expect pattern.hours() == [7, 19] and pattern.minutes() == [30]
  expect pattern.weekdays() == [Weekday.monday, :sunday]
  expect pattern.days() == List.filled_by(31, i => i + 1)
  expect pattern.months() == List.filled_by(12, i => i + 1)
}

test "a value outside its field is refused" {
  expect Pattern([24], [0]) fails :out_of_range(:hour, 24)
  expect Pattern([0], [60]) fails :out_of_range(:minute, 60)
  expect Pattern([0], [-1]) fails :out_of_range(:minute, -1)
  expect Pattern([0], [0], days: [0]) fails :out_of_range(:day, 0)
  expect Pattern([0], [0], days: [32]) fails :out_of_range(:day, 32)
  expect Pattern([0], [0], months: [1, 13]) fails :out_of_range(:month, 13)
  expect "{PatternError.out_of_range(:hour, 24)}" == "hour 24 isn't from 0 to 23"
}

test "a pattern that could never match is refused" {
  expect Pattern([], [0]) fails :empty(:hour)
  expect Pattern([0], [0], weekdays: []) fails :empty(:weekday)
  expect Pattern([0], [0], days: [30, 31], months: [2]) fails :no_such_date
  expect Pattern([0], [0], days: [31], months: [4, 6]) fails :no_such_date
  expect Pattern([0], [0], days: [29], months: [2]) succeeds
  expect Pattern([0], [0], days: [31], months: [2, 3]) succeeds
}

fn nearest(pattern: Pattern, start: Str, direction: Direction) -> WallTime? {
  limit = if direction is :forward { calendar.last_minute } else { calendar.first_minute }
  pattern.seek(wall(start), limit, direction)
}

test "each weekday matches its own dates, and no others" {
  week = [
    (Weekday.monday, "2027-01-04"),
    (Weekday.tuesday, "2027-01-05"),
    (Weekday.wednesday, "2027-01-06"),
    (Weekday.thursday, "2027-01-07"),
    (Weekday.friday, "2027-01-08"),
    (Weekday.saturday, "2027-01-09"),
    (Weekday.sunday, "2027-01-10"),
  ]

  for (weekday, date) in week {
    pattern = Pattern([7], [0], weekdays: [weekday])
    expect nearest(pattern, "2027-01-04 00:00", :forward) == wall("{date} 07:00")
    expect nearest(pattern, "2027-01-10 23:59", :backward) == wall("{date} 07:00")
  }
}

test "a search carries from one field into the next" {
  pattern = Pattern([6, 18], [15, 45], days: [1, 31])
  expect nearest(pattern, "2027-01-31 18:45", :forward) == wall("2027-01-31 18:45")
  expect nearest(pattern, "2027-01-31 18:46", :forward) == wall("2027-02-01 06:15")
  expect nearest(pattern, "2027-02-01 18:46", :forward) == wall("2027-03-01 06:15")
  expect nearest(pattern, "2027-03-01 06:14", :backward) == wall("2027-02-01 18:45")
  expect nearest(pattern, "2027-01-01 06:14", :backward) == wall("2026-12-31 18:45")
}

test "a Monday that's February 29 can be forty years away" {
  pattern = Pattern([12], [0], weekdays: [:monday], days: [29], months: [2])
  expect nearest(pattern, "2072-03-01 00:00", :forward) == wall("2112-02-29 12:00")
  expect nearest(pattern, "2112-02-29 11:59", :backward) == wall("2072-02-29 12:00")
}

test "a search ends with the calendar" {
  noon = Pattern([12], [0])
  expect nearest(noon, "9999-12-31 12:01", :forward) is none
  expect nearest(noon, "0000-01-01 11:59", :backward) is none
  expect noon.seek(Int.min_value(), Int.max_value(), :forward) == wall("0000-01-01 12:00")
  expect noon.seek(Int.max_value(), Int.min_value(), :backward) == wall("9999-12-31 12:00")
}

test "every date falls on each weekday, so a pattern that's accepted matches some time" {
  for date in time.Date { year: 2028, month: 1, day: 1 }.through(time.Date {
    year: 2028,
    month: 12,
    day: 31,
  }) {
    for weekday in Weekday.all {
      pattern = Pattern([0], [0], [weekday], [date.day], [date.month])
      expect nearest(pattern, "2027-01-01 00:00", :forward) is not none
    }
  }
}

fn Allowed.values(self) -> List<Int> { List.filled_by(64, i => i).filter(value => @has(value)) }

test "a saved pattern with a damaged byte is refused, or is one that could have been made" {
  pattern = each(Pattern([7], [0]), Pattern([2], [1], [:monday], days: [30], months: [1]))
  saved = bytes.encode(pattern)
  expect bytes.try_decode<Pattern>(saved) == pattern

  for at in 0..saved.size {
    for byte in 0..256 {
      var damaged = copy saved
      damaged[at] = u8(byte)
      found = bytes.try_decode<Pattern>(damaged) else continue
      weekdays = found.weekdays.values().map(number => Weekday.all[number - 1])
      expect found == Pattern(
        found.hours.values(),
        found.minutes.values(),
        weekdays,
        found.days.values(),
        found.months.values(),
      )
    }
  }
}

// It's saved as a Pattern is, but can hold any bits.
data Forged is Bytes {
  minutes: Allowed,
  hours: Allowed,
  days: Allowed,
  months: Allowed,
  weekdays: Allowed,
}

// Whether a saved pattern is read if this field has these bits, and the others allow only 1.
fn is_read(field: Field, bits: u64) -> Bool {
  sets = Field.all.map(other => Allowed { bits: if other == field { bits } else { 0b10 } })
  forged = Forged {
    minutes: sets[0],
    hours: sets[1],
    days: sets[2],
    months: sets[3],
    weekdays: sets[4],
  }

  bytes.try_decode<Pattern>(bytes.encode(forged)) is not none
}

test "a saved pattern is only read if each field has a value, and none that's out of range" {
  (field, first, last) = each(
    (Field.minute, 0, 59),
    (Field.hour, 0, 23),
    (Field.day, 1, 31),
    (Field.month, 1, 12),
    (Field.weekday, 1, 7),
  )
  expect not is_read(field, 0)
  for value in 0..64 {
    expect is_read(field, (u64(1) << value) | 0b10) == (first <= value <= last)
  }
}
