// Laws about patterns and their lists.

part of proved

// The ready-made lists and the defaults leave nothing out.
pub fn defaults_match_any_time(wall: WallTime) -> Bool {
  claim succeeds and result

  Pattern(every_hour, every_minute).matches(wall)
}

// A pattern gives back just the values that it was given, in rising order.
pub fn pattern_gives_back_its_lists(
  hours: [Int],
  minutes: [Int],
  weekdays: [Weekday],
  days: [Int],
  months: [Int],
) -> ([List<Int>; 4], List<Weekday>) {
  claim every i, given in [hours, minutes, days, months] {
    if succeeds {
      is_rising(result.0[i]) and every value: Int { result.0[i].has(value) == given.has(value) }
    }
  }

  claim every weekday: Weekday {
    if succeeds { result.1.has(weekday) == weekdays.has(weekday) }
  }

  pattern = Pattern(hours, minutes, weekdays, days, months)
  ([pattern.hours(), pattern.minutes(), pattern.days(), pattern.months()], pattern.weekdays())
}

// A pattern that's made from another's lists equals it. So two with the same lists are equal.
pub fn pattern_equals_its_remake(pattern: Pattern) -> Pattern {
  claim succeeds and result == pattern

  again = Pattern(
    pattern.hours(),
    pattern.minutes(),
    pattern.weekdays(),
    pattern.days(),
    pattern.months(),
  )
  proof pattern.is_its_lists(again)
  again
}
