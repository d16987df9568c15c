// Alarms set by local time fields that fire correctly through skipped hours, repeated hours and
// changes of time zone.

pub module

import ./calendar { WallTime, reading_at }
import ./patterns
import ./schedules
import ./zones { max_offset }

pub type Weekday = calendar.Weekday
pub type Pattern = patterns.Pattern
pub type Field = patterns.Field
pub type PatternError = patterns.PatternError
pub const every_hour: List<Int> = patterns.every_hour
pub const every_minute: List<Int> = patterns.every_minute

pub type Zone = zones.Zone
pub type Change = zones.Change
pub type ZoneError = zones.ZoneError

pub type Schedule = schedules.Schedule
pub type Gap = schedules.Gap
pub type Repeat = schedules.Repeat
pub type Firing = schedules.Firing

pub type Recurrence = recurring | once

// Whether an alarm stays with its zone or follows its owner.
pub type Anchor = tied | traveling

// An alarm that's been set, and remembers how far it has got. It never reads a clock or waits: ask
// `next` when to wake up, and then call `fire`.
pub type Alarm {
  pub readonly schedule: Schedule,
  pub readonly zone: Zone,
  pub readonly recurrence: Recurrence,
  pub readonly anchor: Anchor,
  pub readonly set_at: Moment,
  pub readonly last: Firing?,

  // A move can change when a local time is due, so the zone only accounts for the firings since
  // this instant. `fired` has the local times of the earlier ones, if a move could bring them back.
  planned_at: Moment,
  fired: Set<WallTime> = Set(),

  // Local times that were waiting for a later occurrence when a move took it away. The zone has
  // them due in the past, so they fire at these instants instead.
  overdue: Map<WallTime, Moment> = Map(),
}

// Sets an alarm, which fires at the schedule's instants that are later than `now`.
pub fn Alarm.new(
  take schedule: Schedule,
  take zone: Zone,
  now: Moment,
  recurrence: Recurrence = :recurring,
  anchor: Anchor = :tied,
) -> Alarm {
  claim result.schedule == schedule and result.zone == zone and result.recurrence == recurrence
  claim result.anchor == anchor and result.set_at == now and result.last is none

  Alarm { schedule, zone, recurrence, anchor, set_at: now, last: none, planned_at: now }
}

// Whether it's a once-only alarm that has fired.
pub fn Alarm.is_finished(self) -> Bool { @recurrence is :once and @last is not none }

// The alarm has no firings left at this instant or before it.
internal fn Alarm.done_through(self) -> Moment { @last?.at else @set_at }

// Returns the firing that `fire` will give next. It's in the past if the caller has fallen behind.
pub fn Alarm.next(self) -> Firing? {
  claim if result is some(firing) { not @is_finished() and firing.at > @done_through() }

  if @is_finished() { return none }
  done = @done_through()
  var best = match @schedule.repeat {
    :first | :second => @schedule.search(@zone, done, :forward, @fired)
    :both => @schedule.next(@zone, done)
  }

  for wall, at in @overdue {
    invariant if best is some(firing) { firing.at > done }

    firing = Firing { at, wall }
    if at > done and firing.is_better_than(best, :forward) { best = firing }
  }

  best
}

// Returns the next firing if it's due by `now`, and records that it has happened. If several are
// due, each call gives the oldest.
pub fn Alarm.fire(edit self, now: Moment) -> Firing? {
  claim result
    == if (old self).next() is some(firing) and firing.at <= now { some(firing) } else { none }
  claim self == Alarm { ..old self, last: result else old @last }

  firing = try @next()
  if firing.at > now { return none }
  @last = firing
  firing
}

// Tells the alarm that its owner is in another zone from this instant on. A tied alarm ignores it,
// so a caller can tell all of its alarms.
pub fn Alarm.travel(edit self, destination: Zone, at: Moment) {
  claim if @anchor is :tied { self == old self } else { @has_moved(old self, destination, at) }

  if @anchor is :traveling { @change_zone(destination, at) }
}

// Puts any alarm in another zone from this instant on, as when a zone's table is revised. The
// instant may be in the future, and the call replaces any moves that were planned from then on.
// What has happened stays as it was, so the change comes no sooner than just after the last firing.
pub fn Alarm.change_zone(edit self, destination: Zone, at: Moment) {
  claim @has_moved(old self, destination, at)

  done = @done_through()
  start = max(at, done + 1us)
  zone = @zone.then(destination, start)

  var fired = Set<WallTime>(), overdue = Map<WallTime, Moment>()
  for wall in @local_times_near(done) {
    planned = @instants_for(wall)
    if @fired.has(wall) or planned.any(instant => @planned_at < instant <= done) {
      fired.add(wall)
    } else if planned.last() is some(promised)
        and promised > done
        and @schedule.instants_for(zone, wall).last() is some(latest)
        and latest <= done {
      overdue[wall] = min(promised, start)
    }
  }

  @zone = zone
  @planned_at = done
  @fired = fired
  @overdue = overdue
}

// Lists the pattern's local times that one zone could put before this instant, and another after
// it.
fn Alarm.local_times_near(self, at: Moment) -> List<WallTime> {
  var near = List<WallTime>()
  for minute in reading_at(at, -max_offset)..reading_at(at, max_offset) + 1 {
    if WallTime.of(minute) is some(wall) and @schedule.pattern.matches(wall) { near.push(wall) }
  }

  near
}

fn Alarm.instants_for(self, wall: WallTime) -> List<Moment> {
  if @overdue.get(wall) is some(at) { [at] } else { @schedule.instants_for(@zone, wall) }
}

// A move changes the alarm's offsets from then on, and none of its settings or its record.
internal spec fn Alarm.has_moved(self, before: Alarm, destination: Zone, at: Moment) -> Bool {
  start = max(at, before.done_through() + 1us)
  (@schedule, @recurrence, @anchor) == (before.schedule, before.recurrence, before.anchor)
    and (@set_at, @last) == (before.set_at, before.last)
    and every instant: Moment {
      @zone.offset_at(instant)
        == if instant < start {
          before.zone.offset_at(instant)
        } else {
          destination.offset_at(instant)
        }
    }
}
