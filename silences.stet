// The set of local times that an alarm has been told to stay silent for. The calls that change an
// alarm's set are in skipping_and_pausing.stet.

import ./calendar { Direction, WallTime }
import ./patterns { Pattern }
import ./spans { Spans }

pub data Silences {
  // These are silent whatever the pattern is, as are a pause's times and those that were skipped
  // before an edit.
  lasting: Spans = Spans(),

  // A skip takes in the unused minutes before its time, so that any number of skips in a row make
  // one span. Only the pattern's own times here were really skipped.
  skipped: Spans = Spans(),
}

// Whether a local time is skipped or paused, even one that only a later pattern may allow.
pub spec fn Silences.is_silent(self, pattern: Pattern, wall: WallTime) -> Bool {
  @lasting.has(wall) or pattern.matches(wall) and @skipped.has(wall)
}

// The quick form of `is_silent`, for a time that the pattern is known to allow. It's also true of
// the unused minutes that a skip takes in.
pub fn Silences.has_pattern_time(self, wall: WallTime) -> Bool {
  @lasting.has(wall) or @skipped.has(wall)
}

// Returns a minute in this direction, such that all those from this time up to it are silent.
pub fn Silences.exit(self, from: WallTime, direction: Direction) -> Int {
  proved require @has_pattern_time(from)
  claim direction.precedes(from, result)
  claim calendar.first_minute - 1 <= result <= calendar.last_minute + 1
  claim every wall: WallTime {
    if not direction.precedes(wall, from) and direction.precedes(wall, result) {
      @has_pattern_time(wall)
    }
  }

  if @lasting.has(from) { @lasting.exit(from, direction) } else { @skipped.exit(from, direction) }
}

pub fn Silences.pause(edit self, first: WallTime, last: WallTime) {
  @lasting.set(first, last, true)
}

pub fn Silences.skip(edit self, pattern: Pattern, wall: WallTime) {
  claim every other: WallTime {
    if pattern.matches(wall) {
      @is_silent(pattern, other) == (other == wall or (old self).is_silent(pattern, other))
    }
  }

  previous = pattern.seek(wall - 1, calendar.first_minute, :backward)
  @skipped.set((previous else (wall - 1)) + 1, wall, true)
}

pub fn Silences.lift(edit self, first: WallTime, last: WallTime) {
  @lasting.set(first, last, false)
  @skipped.set(first, last, false)
}

// Returns the same silences, with each skip of this pattern narrowed to its own minute.
pub fn Silences.for_any_pattern(self, pattern: Pattern) -> Silences {
  claim terminates
  claim every wall: WallTime {
    result.lasting.has(wall) == @is_silent(pattern, wall) and not result.skipped.has(wall)
  }

  var lasting = @lasting, start = calendar.first_minute
  while @skipped.first_from(start) is some(from)
      and pattern.seek(from, calendar.last_minute, :forward) is some(wall) {
    invariant every other: WallTime {
      lasting.has(other)
        == if other < start { @is_silent(pattern, other) } else { @lasting.has(other) }
    }

    decreases calendar.last_minute - start

    if @skipped.has(wall) { lasting.set(wall, wall, true) }
    start = wall + 1
  }

  Silences { lasting }
}
