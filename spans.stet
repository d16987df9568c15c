// A set of local times that's kept as unbroken spans, so that a century costs no more than a week.

import bytes { Bytes }
import time { DayNumber }
import ./calendar { Direction, WallTime, minutes_per_day }

// The start of a minute, or the end of the calendar.
type Edge = Int where calendar.first_minute <= it <= calendar.last_minute + 1

// The edges take turns to begin a span and to end it.
pub type Spans { edges: List<Edge> }
  claim @edges.is_sorted() and @edges.size % 2 == 0

pub Spans is Bytes
Spans is Equal

pub fn Spans.new() -> Spans { Spans { edges: [] } }

pub fn Spans.has(self, wall: WallTime) -> Bool { @edges_through(wall) % 2 == 1 }

fn Spans.edges_through(self, minute: Int) -> Size {
  claim result <= @edges.size
  claim every i in 0..@edges.size { (i < result) == (@edges[i] <= minute) }

  @edges.partition_point(edge => edge <= minute)
}

// Puts all the times from first through last in the set, or takes them all out.
pub fn Spans.set(edit self, first: WallTime, last: WallTime, is_in: Bool) {
  claim every wall: WallTime {
    @has(wall) == if first <= wall <= last { is_in } else { (old self).has(wall) }
  }

  claim @edges.size <= old @edges.size + 2

  if last < first { return }
  (before, after) = (@edges_through(first - 1), @edges_through(last + 1))
  start: List<Edge> = if (before % 2 == 1) == is_in { [] } else { [first] }
  end: List<Edge> = if (after % 2 == 1) == is_in { [] } else { [last + 1] }

  // The earlier edges stay in place, so a set that's built in order is never copied.
  rest = start + end + @edges[after..]
  @edges.truncate(before)
  @edges.append(rest)
}

// Returns the earliest time in the set that isn't before this minute.
pub fn Spans.first_from(self, minute: Int) -> WallTime? {
  claim if result is some(first) { first >= minute and @has(first) }
  claim every wall: WallTime {
    if wall >= minute and @has(wall) { result is some(first) and first <= wall }
  }

  count = @edges_through(minute)
  if count % 2 == 1 { return WallTime.of(minute) }

  // A saved set may have empty spans.
  for i in count..@edges.size {
    invariant every wall: WallTime {
      not (wall >= minute and @has(wall) and @edges_through(wall) <= i)
    }

    if WallTime.of(@edges[i]) is some(first) and @has(first) { return first }
  }

  none
}

// Returns the first minute in this direction that's outside the span that has this time.
pub fn Spans.exit(self, from: WallTime, direction: Direction) -> Int {
  proved require @has(from)
  claim direction.precedes(from, result)
  claim calendar.first_minute - 1 <= result <= calendar.last_minute + 1
  claim every wall: WallTime {
    if not direction.precedes(wall, from) and direction.precedes(wall, result) { @has(wall) }
  }

  end = @edges_through(from)
  if direction is :forward { @edges[end] } else { @edges[end - 1] - 1 }
}

// Returns the first minute after this time that's outside the set.
fn Spans.end_after(self, from: WallTime) -> Edge {
  proved require @has(from)
  claim terminates
  claim from < result and (WallTime.of(result) is not some(end) or not @has(end))
  claim every wall: WallTime {
    if from <= wall < result { @has(wall) }
  }

  // A saved set may have spans that touch.
  var end = @exit(from, :forward)
  while WallTime.of(end) is some(next) and @has(next) {
    decreases calendar.last_minute - end

    end = @exit(next, :forward)
  }

  end
}

// Whether the set has every minute of this day.
pub spec fn Spans.has_day(self, day: DayNumber) -> Bool {
  every wall: WallTime {
    if wall.floor_div(minutes_per_day) == day { @has(wall) }
  }
}

// Returns the first day that's wholly in the set and doesn't begin before this minute, and the last
// of those that follow it without a break. It needn't look for one that begins after `limit`.
pub fn Spans.days_from(
  self,
  minute: Int,
  limit: Int = calendar.last_minute,
) -> (DayNumber, DayNumber)? {
  claim terminates
  claim if result is some((first, last)) { minute <= first * minutes_per_day and first <= last }
  claim every day: DayNumber {
    if minute <= day * minutes_per_day {
      if result is some((first, last)) {
        day > last + 1 or @has_day(day) == (first <= day <= last)
      } else {
        day * minutes_per_day > limit or not @has_day(day)
      }
    }
  }

  var start = minute
  while @first_from(start) is some(from) and from <= limit {
    invariant start >= minute
    invariant every day: DayNumber {
      if minute <= day * minutes_per_day < start { not @has_day(day) }
    }

    decreases calendar.last_minute - start

    prove every day: DayNumber {
      if start <= day * minutes_per_day < from { not @has_day(day) }
    } by {
      prove not @has(day * minutes_per_day)
    }

    start = @end_after(from)
    (first, last) = (from.ceil_div(minutes_per_day), start.floor_div(minutes_per_day) - 1)
    if first <= last { return (first, last) }
  }

  prove every day: DayNumber {
    if start <= day * minutes_per_day <= limit { not @has_day(day) }
  } by {
    prove not @has(day * minutes_per_day)
  }

  none
}
