// A plain model, which watches a wall clock tick by quarter hours and notes what it reads. It calls
// none of the package's searches. Instants, offsets and readings are all counted in ticks.

import alarms { Change, Gap, Pattern, Repeat, Schedule, Weekday, Zone }
import time

pub const tick = 15m

// The clock is watched for this long on each side of tick 0. That's long enough to see all that
// happens to any reading that could be due within `reach` of it.
const watched = 540
pub const reach = 320

// Tick 0 is at midnight between a leap day and March.
pub fn instant(ticks: Int) -> Moment {
  time.Date { year: 2028, month: 3, day: 1 }.start_of_day() + tick * ticks
}

pub type Tick = Int where -40 <= it <= 40

// Small offsets make changes that overlap, and large ones skip or repeat whole days.
pub type Offset = small(SmallOffset) | large(LargeOffset)
type SmallOffset = Int where -8 <= it <= 8
type LargeOffset = Int where -104 <= it <= 104

pub fn Offset.ticks(self) -> Int {
  match self {
    :small(ticks) => ticks
    :large(ticks) => ticks
  }
}

pub data Table { first: Offset, changes: Changes }
type Changes = Map<Tick, Offset> where it.size <= 6

pub fn Table.zone(self) -> Zone {
  Zone(tick * @first.ticks(), @changes.map((at, offset) => Change {
    at: instant(at),
    offset: tick * offset.ticks(),
  }))
}

// The offset at each tick that's watched.
pub data Timeline { offsets: List<Int> }

pub fn Table.timeline(self) -> Timeline {
  var offsets = List<Int>(), offset = @first
  for at in -watched..watched {
    if Tick.of(at) is some(key) and @changes.get(key) is some(changed) { offset = changed }
    offsets.push(offset.ticks())
  }

  Timeline { offsets }
}

pub fn Timeline.then(self, destination: Timeline, at: Int) -> Timeline {
  Timeline { offsets: @offsets[..at + watched] + destination.offsets[at + watched..] }
}

// Each mask has a bit for each value that's left out, so that small numbers make busy alarms.
pub data Setting { quarters: Quarters, hours: Hours, days: Days, gap: Gap, repeat: Repeat }
type Quarters = Int where 0 <= it < 15
type Hours = Int where 0 <= it < 0xff_ffff
pub type Days = daily | wednesdays | leap_day | in_march

fn allowed(mask: Int, count: Size) -> List<Int> {
  List.filled_by(count, i => i).filter(i => (mask >> i) & 1 == 0)
}

// The alarm can be set for some minutes past each of its quarter hours.
pub fn Setting.schedule(self, past: Int = 0) -> Schedule {
  hours = allowed(@hours, 24)
  minutes = allowed(@quarters, 4).map(quarter => quarter * 15 + past)
  pattern = match @days {
    :daily => Pattern(hours, minutes)
    :wednesdays => Pattern(hours, minutes, weekdays: [Weekday.wednesday])
    :leap_day => Pattern(hours, minutes, days: [29], months: [2])
    :in_march => Pattern(hours, minutes, months: [3])
  }

  Schedule { pattern, gap: @gap, repeat: @repeat }
}

pub fn Setting.is_set_for(self, reading: Int) -> Bool {
  day = reading.floor_div(96)  // Day 0 is Wednesday, March 1.
  (@quarters >> reading.floor_mod(4)) & 1 == 0
    and (@hours >> (reading.floor_mod(96) / 4)) & 1 == 0
    and match @days {
      :daily => true
      :wednesdays => day == 0
      :leap_day => day == -1
      :in_march => day >= 0
    }
}

pub data Due { at: Int, reading: Int }

// Lists when each reading is due, by instant and then by reading.
pub fn Setting.all_due(self, timeline: Timeline) -> List<Due> {
  var shown = Map<Int, List<Int>>(), jumped = Map<Int, (Int, Int)>()
  for i in 1..timeline.offsets.size {
    (at, before, now) = (i - watched, timeline.offsets[i - 1], timeline.offsets[i])
    shown.get_or_insert(at + now, []).push(at)
    for reading in at + before..at + now {
      _ = jumped.get_or_insert(reading, (at, reading - before))
    }
  }

  var due = List<Due>()
  for reading, instants in shown {
    for i, at in instants {
      is_chosen = match @repeat {
        :first => i == 0
        :second => i == instants.size - 1
        :both => true
      }

      if is_chosen { due.push(Due { at, reading }) }
    }
  }

  for reading, (jump, unjumped) in jumped {
    if shown.has(reading) { continue }
    match @gap {
      :skip => {}
      :at_jump => due.push(Due { at: jump, reading })
      :shifted => due.push(Due { at: unjumped, reading })
    }
  }

  due
    .filter(one => @is_set_for(one.reading) and one.at.abs() <= reach)
    .sorted_by(one => (one.at, one.reading))
}

// What's due at one instant is one firing.
pub fn Setting.firings(self, timeline: Timeline) -> List<Due> {
  var firings = @all_due(timeline)
  firings.dedup_by(one => one.at)
  firings
}

// Puts one of the package's firings in the model's terms.
pub fn in_ticks(firing: alarms.Firing) -> Due {
  local = firing.local()
  due = Due {
    at: (firing.at - instant(0)) / tick,
    reading: (local.date.at(local.time) - instant(0)) / tick,
  }

  expect instant(due.at) == firing.at and instant(due.reading) == local.date.at(local.time)
  due
}

// The same in microseconds, for a firing that may come between ticks.
pub fn in_micros(firing: alarms.Firing) -> Due {
  local = firing.local()
  Due {
    at: (firing.at - instant(0)).micros(),
    reading: (local.date.at(local.time) - instant(0)).micros(),
  }
}
