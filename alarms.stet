// Alarms set by local time fields that fire correctly through skipped hours, repeated hours and
// changes of time zone.

pub module

part firing, moving, snoozing, skipping_and_pausing, editing, planning, saving
part proofs/definitions, proofs/memory

// Tables and instants come from the caller, so no index or sum may fail on any of them.
must only panic explicitly

import bytes { Bytes }
import time { Date, DayNumber }
import ./calendar { WallTime, instant_of, minutes_per_day, reading_at }
import ./look_back {
  can_still_fire, first_within_limit, is_recent, last_chance, last_past_limit, last_reached,
}
import ./patterns
import ./pauses { are_apart, pauses_in }
import ./schedules
import ./silences { Silences }
import ./spans { Spans }
import ./zones { max_offset }

pub type Weekday = calendar.Weekday
pub type Pattern = patterns.Pattern
pub type Field = patterns.Field
pub type PatternError = patterns.PatternError
pub const every_hour: List<Int> = patterns.every_hour
pub const every_minute: List<Int> = patterns.every_minute

pub type Zone = zones.Zone
pub type Change = zones.Change
pub type ZoneError = zones.ZoneError

pub type Schedule = schedules.Schedule
pub type Gap = schedules.Gap
pub type Repeat = schedules.Repeat
pub type Firing = schedules.Firing

pub type Pause = pauses.Pause

pub type Recurrence = recurring | once

// Whether an alarm stays with its zone or follows its owner.
pub type Anchor = tied | traveling

// An alarm that's been set, and remembers how far it has got. It never reads a clock or waits: ask
// `next` when to wake up, and then call `fire`.
pub type Alarm {
  pub readonly schedule: Schedule,
  pub readonly zone: Zone,
  pub readonly recurrence: Recurrence,
  pub readonly anchor: Anchor,
  pub readonly set_at: Moment,
  pub readonly edited_at: Moment? = none,
  pub readonly last: Firing?,
  plan: Plan,

  // When the snooze that's waiting will fire, unless a scheduled firing cancels it.
  pub readonly snoozed_until: Moment? = none,

  // Local times that are skipped or paused. It makes no difference whether this has those that are
  // too old to fire.
  internal readonly silences: Silences = Silences {},
}
  // Every call keeps these true, and saving.stet refuses a saved alarm that breaks one.
  claim @set_at <= (@edited_at else @set_at) <= @plan.made_at
  claim @plan.made_at <= max(@last?.at else @set_at, @edited_at else @set_at)
  claim if @snoozed_until is some(until) { @last is some(firing) and firing.at < until }

  claim if @last is some(firing) {
    firing.at > @set_at
      and (@edited_at is not none or @schedule.pattern.matches(firing.wall))
      and (firing.is_snooze or is_recent(firing.wall, firing.at))
  }

  // The last firing was one that the alarm was waiting for, or a snooze of one that had fired.
  claim if @last is some(firing) {
    is_on_record = not is_recent(firing.wall, @plan.made_at) or @plan.fired.has(firing.wall)
    if firing.at <= @plan.made_at {
      is_on_record
    } else if firing.is_snooze {
      is_on_record
        or if @plan.owed.get(firing.wall) is some(at) {
          at < firing.at
        } else {
          @schedule.pattern.matches(firing.wall)
            and not @silences.has_pattern_time(firing.wall)
            and any at: Moment {
              @plan.made_at < at < firing.at and @schedule.is_due_for(@zone, firing.wall, at)
            }
        }
    } else if @plan.owed.get(firing.wall) is some(at) {
      firing.at == at
    } else {
      @schedule.fires(@zone, firing.wall, firing.at)
        and (@schedule.repeat is :both or not @plan.fired.has(firing.wall))
        and not @silences.has_pattern_time(firing.wall)
    }
  }

  // No local time is marked as fired before it could have been, which would silence it. A late
  // move may have replaced the clocks that it fired by, so this allows for any offset.
  claim every wall in @plan.fired {
    @plan.made_at > @set_at
      and (@edited_at is not none or @schedule.pattern.matches(wall))
      and is_recent(wall, @plan.made_at)
      and @last is some(firing)
      and wall <= reading_at(min(@plan.made_at, firing.at), max_offset)
  }

  claim every wall, at in @plan.owed {
    not @plan.fired.has(wall)
      and not @silences.has_pattern_time(wall)
      and can_be_owed_at(@schedule, @zone, wall, at, @plan.made_at)
  }

  // No local time has been forgotten, which would lose it or let it fire twice.
  claim every wall: WallTime {
    not @plan.has_forgotten(@schedule, @zone, @silences, @edited_at else @set_at, wall)
  }

// Alarms are equal if their settings and their memories are, so equal ones behave alike.
Alarm is Equal

// Sets an alarm, which fires at the schedule's instants that are later than `now`.
pub fn Alarm.new(
  take schedule: Schedule,
  take zone: Zone,
  now: Moment,
  recurrence: Recurrence = :recurring,
  anchor: Anchor = :tied,
) -> Alarm {
  claim result.schedule == schedule and result.zone == zone and result.recurrence == recurrence
  claim result.anchor == anchor and result.set_at == now and result.last is none
  claim every wall: WallTime {
    every at: Moment {
      result.awaits(wall, at) == (at > now and schedule.fires(zone, wall, at))
    }
  }

  claim every wall: WallTime { result.accounts_for(wall, false) }

  Alarm { schedule, zone, recurrence, anchor, set_at: now, last: none, plan: Plan { made_at: now } }
}

// Whether it's a once-only alarm that has fired, and has no snooze waiting.
pub fn Alarm.is_finished(self) -> Bool { @is_schedule_over() and @snoozed_until is none }

internal fn Alarm.is_schedule_over(self) -> Bool { @recurrence is :once and @last is not none }

// When the alarm was set or last edited. Only what's due after this counts.
internal fn Alarm.begins_at(self) -> Moment { @edited_at else @set_at }

// The alarm has no scheduled firings left at this instant or before it.
internal fn Alarm.done_through(self) -> Moment { max(@last?.at else @set_at, @begins_at()) }
