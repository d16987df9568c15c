import ./calendar { local_time }
import ./helpers { wall }

test "a time has to match in every field" {
  friday_13th = Pattern([9], [30], weekdays: [:friday], days: [13], months: [8, 9])
  expect friday_13th.matches(wall("2027-08-13 09:30"))
  expect not friday_13th.matches(wall("2027-08-13 09:31"))
  expect not friday_13th.matches(wall("2027-08-13 10:30"))
  expect not friday_13th.matches(wall("2027-08-20 09:30"))  // A Friday, but not the 13th.
  expect not friday_13th.matches(wall("2027-09-13 09:30"))  // The 13th, but a Monday.
  expect not friday_13th.matches(wall("2028-10-13 09:30"))  // Both, but in October.
}

test "a time before 1970 has the right fields" {
  expect Pattern([23], [59], weekdays: [:wednesday]).matches(wall("1969-12-31 23:59"))
  expect "{local_time(-1)}" == "1969-12-31T23:59:00"
}

test "values may be repeated and in any order" {
  expect Pattern(hours: [9, 7, 9], minutes: [59, 0]) == Pattern([7, 9], [0, 59])
}

test "a value outside its field is refused" {
  expect Pattern([24], [0]) fails :out_of_range(:hour, 24)
  expect Pattern([0], [60]) fails :out_of_range(:minute, 60)
  expect Pattern([0], [-1]) fails :out_of_range(:minute, -1)
  expect Pattern([0], [0], days: [0]) fails :out_of_range(:day, 0)
  expect Pattern([0], [0], days: [32]) fails :out_of_range(:day, 32)
  expect Pattern([0], [0], months: [1, 13]) fails :out_of_range(:month, 13)
  expect "{PatternError.out_of_range(:hour, 24)}" == "hour 24 isn't from 0 to 23"
}

test "a pattern that could never match is refused" {
  expect Pattern([], [0]) fails :empty(:hour)
  expect Pattern([0], [0], weekdays: []) fails :empty(:weekday)
  expect Pattern([0], [0], days: [30, 31], months: [2]) fails :no_such_date
  expect Pattern([0], [0], days: [31], months: [4, 6]) fails :no_such_date
  expect Pattern([0], [0], days: [29], months: [2]) succeeds
  expect Pattern([0], [0], days: [31], months: [2, 3]) succeeds
}
