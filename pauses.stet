// The dates that an alarm shows as paused. They're worked out from its silences, so the two can't
// disagree.

import time { Date, DayNumber }
import ./calendar { minutes_per_day }
import ./spans { Spans }

// Both dates are included, and with no last date the pause has no end.
pub data Pause { first: Date, last: Date? = none }

internal spec fn Pause.has(self, day: DayNumber) -> Bool {
  @first.day_number() <= day and (@last is not some(last) or day <= last.day_number())
}

// Whether each has some date, and they're in order with a date between each one and the next.
internal spec fn are_apart(pauses: [Pause]) -> Bool {
  every j in 0..pauses.size {
    pauses[j].has(pauses[j].first.day_number()) and every i in 0..j {
      pauses[i].last is some(last) and last.day_number() + 1 < pauses[j].first.day_number()
    }
  }
}

// Lists the dates that are wholly in a set of local times.
internal fn pauses_in(times: Spans) -> List<Pause> {
  claim terminates
  claim are_apart(result)
  claim every day: DayNumber { result.any(pause => pause.has(day)) == times.has_day(day) }

  var pauses = List<Pause>(), start = calendar.first_minute
  while times.days_from(start) is some((first, last)) {
    invariant every pause in pauses {
      start > calendar.last_minute
        or pause.last is some(date) and (date.day_number() + 1) * minutes_per_day < start
    }

    invariant every day: DayNumber {
      pauses.any(pause => pause.has(day)) == (day * minutes_per_day < start and times.has_day(day))
    }

    decreases calendar.last_minute - start

    is_endless = DayNumber.of(last + 1) is none
    pauses.push(Pause {
      first: Date.from_day_number(first),
      last: if is_endless { none } else { Date.from_day_number(last) },
    })

    start = (last + 2) * minutes_per_day
  }

  pauses
}
