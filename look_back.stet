// The 26-hour limit. No zone is further than that from UTC, so a local time can only be due within
// 26 hours of itself, and an alarm needn't remember one for longer.
//
// The limit is counted from one of three instants, and the differences are meant.
// - What can still fire counts from `done_through`, since nothing scheduled fires by then.
// - Which paused dates are listed counts from the last firing. That's earlier only after the alarm
//   is set or edited, and an edit by a clock that's years ahead mustn't drop the real pauses.
// - What a resume lifts counts from its `now`, or the last firing if that's later, since it brings
//   nothing back from the past.
//
// The claims elsewhere mostly work these bounds out for themselves, so that they'd catch a slip
// here.

import ./calendar { WallTime, instant_of, reading_at }
import ./patterns { Pattern }
import ./zones { max_offset }

// The minute that the slowest clocks read at this instant. It has begun in every zone, so neither
// it nor an earlier one can be due afterward.
pub fn last_past_limit(at: Moment) -> Int { reading_at(at, -max_offset) }

pub fn first_within_limit(at: Moment) -> Int { last_past_limit(at) + 1 }

// The minute that the fastest clocks read at this instant. No later one can have been due by then.
pub fn last_reached(at: Moment) -> Int { reading_at(at, max_offset) }

// The last instant at which any zone could make this local time due.
pub fn last_chance(wall: WallTime) -> Moment { instant_of(wall, -max_offset) }

// Whether it's one of the pattern's local times, and some zone could make it due after this
// instant. Nothing older is owed, since an alarm soon forgets whether those have fired.
pub fn can_still_fire(pattern: Pattern, wall: WallTime, after: Moment) -> Bool {
  claim result == (pattern.matches(wall) and instant_of(wall, 0h) + 26h > after)

  pattern.matches(wall) and wall >= first_within_limit(after)
}

// Whether a firing for this local time is kept on record at this instant. That's one minute more
// than can still fire, so that it includes a firing at this very instant in the slowest zone. Saved
// alarms have that minute, and the reader expects it.
pub fn is_recent(wall: WallTime, at: Moment) -> Bool {
  claim result == (instant_of(wall, 0h) + 26h + 1m > at)

  wall >= last_past_limit(at)
}
