// Local times, counted in minutes so that they're easy to compare and to step through.

import time { Date, TimeOfDay }
import zone { LocalTime }

pub const minutes_per_day = 24 * 60

// The calendar runs from the start of the year 0 to the end of 9999, as a Date does.
pub const first_minute = -719_528 * minutes_per_day
pub const last_minute = 2_932_897 * minutes_per_day - 1

// Every other claim is only about the local times between those two, so they leave no date out.
claim every date: Date {
  first_minute * 60 <= date.start_of_day().seconds()
    and date.start_of_day().seconds() + 86_340 <= last_minute * 60
}

// A time on a wall clock, in minutes since it read 1970-01-01 00:00. Only a zone makes it an
// instant.
pub type WallTime = Int where first_minute <= it <= last_minute

pub type Weekday = monday | tuesday | wednesday | thursday | friday | saturday | sunday

// The weekday of a local time, by name, so that no claim depends on the order of the cases above.
// January 1, 1970 was a Thursday.
pub spec fn weekday_of(wall: WallTime) -> Weekday {
  match wall.floor_div(minutes_per_day).floor_mod(7) {
    0 => :thursday
    1 => :friday
    2 => :saturday
    3 => :sunday
    4 => :monday
    5 => :tuesday
    else => :wednesday
  }
}

// Which way a search goes through time.
pub type Direction = forward | backward

pub fn Direction.opposite(self) -> Direction {
  if self is :forward { :backward } else { :forward }
}

// Whether a search in this direction meets a before b.
pub fn Direction.precedes<T: Ordered>(self, a: T, b: T) -> Bool {
  match self {
    :forward => a < b
    :backward => b < a
  }
}

pub fn date_of(wall: WallTime) -> Date { Date.from_day_number(wall.floor_div(minutes_per_day)) }
pub fn hour_of(wall: WallTime) -> time.Hour { wall.floor_mod(minutes_per_day) / 60 }
pub fn minute_of(wall: WallTime) -> time.MinuteOrSecond { wall.floor_mod(60) }

pub fn local_time(wall: WallTime) -> LocalTime {
  // The fields that a pattern is matched against add up to the time again, by std's own calendar.
  claim result.date.at(result.time).micros() == wall * 60_000_000
  claim result.date == date_of(wall)
  claim result.time.hour == hour_of(wall) and result.time.minute == minute_of(wall)

  LocalTime {
    date: date_of(wall),
    time: TimeOfDay { hour: hour_of(wall), minute: minute_of(wall), second: 0, ms: 0 },
  }
}

// Within a month, moving by some days only changes the day, by that much.
pub proof fn days_of_one_month(from: WallTime) {
  spec date = date_of(from)

  claim every wall: WallTime {
    day = date.day + wall.floor_div(minutes_per_day) - from.floor_div(minutes_per_day)
    if 1 <= day <= time.month_length(date.year, date.month) {
      date_of(wall).month == date.month and date_of(wall).day == day
    }
  } by {
    day = date.day + wall.floor_div(minutes_per_day) - from.floor_div(minutes_per_day)
    if 1 <= day <= time.month_length(date.year, date.month) {
      time.epoch_day_round_trip(Date { year: date.year, month: date.month, day })
    }
  }
}

// The instant at which a clock with this offset from UTC reads this time.
pub fn instant_of(wall: WallTime, offset: Duration) -> Moment {
  // The claims about zones all go by this, so it's tied to what an offset means.
  claim if -26h <= offset <= 26h { result.micros() + offset.micros() == wall * 60_000_000 }

  Moment.from_seconds(wall * 60) - offset
}

// The minute that a clock with this offset reads at this instant. It may be outside the calendar.
pub fn reading_at(at: Moment, offset: Duration) -> Int {
  (at.micros() + offset.micros()).floor_div(60_000_000)
}
