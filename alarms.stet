// Alarms set by local time fields that fire correctly through skipped hours, repeated hours and
// changes of time zone.

pub module

part snoozing, skipping_and_pausing, editing, saving, proofs/memory

// Tables and instants come from the caller, so no index or sum may fail on any of them.
must only panic explicitly

import bytes { Bytes }
import time { Date, DayNumber }
import ./calendar { WallTime, instant_of, minutes_per_day, reading_at }
import ./patterns
import ./pauses { are_apart, pauses_in }
import ./schedules
import ./silences { Silences }
import ./spans { Spans }
import ./zones { max_offset }

pub type Weekday = calendar.Weekday
pub type Pattern = patterns.Pattern
pub type Field = patterns.Field
pub type PatternError = patterns.PatternError
pub const every_hour: List<Int> = patterns.every_hour
pub const every_minute: List<Int> = patterns.every_minute

pub type Zone = zones.Zone
pub type Change = zones.Change
pub type ZoneError = zones.ZoneError

pub type Schedule = schedules.Schedule
pub type Gap = schedules.Gap
pub type Repeat = schedules.Repeat
pub type Firing = schedules.Firing

pub type Pause = pauses.Pause

pub type Recurrence = recurring | once

// Whether an alarm stays with its zone or follows its owner.
pub type Anchor = tied | traveling

// An alarm that's been set, and remembers how far it has got. It never reads a clock or waits: ask
// `next` when to wake up, and then call `fire`.
pub type Alarm {
  pub readonly schedule: Schedule,
  pub readonly zone: Zone,
  pub readonly recurrence: Recurrence,
  pub readonly anchor: Anchor,
  pub readonly set_at: Moment,
  pub readonly edited_at: Moment? = none,
  pub readonly last: Firing?,

  // A move, a silence or an edit can change when a local time fires, so the plan only accounts for
  // the firings since this instant. `fired` has the local times of the earlier ones, by any
  // pattern, if a move could bring them back.
  planned_at: Moment,
  fired: Set<WallTime> = Set(),

  // A local time is owed if it hadn't fired when a move left it behind. The zone has it due in the
  // past, so it fires at this instant instead.
  owed: Map<WallTime, Moment> = Map(),

  // When the snooze that's waiting will fire, unless a scheduled firing cancels it.
  pub readonly snoozed_until: Moment? = none,

  // Local times that are skipped or paused. It makes no difference whether this has those that are
  // too old to fire.
  internal readonly silences: Silences = Silences {},
}
  // Every call keeps these true, and saving.stet refuses a saved alarm that breaks one.
  claim @set_at <= (@edited_at else @set_at) <= @planned_at
  claim @planned_at <= max(@last?.at else @set_at, @edited_at else @set_at)
  claim if @snoozed_until is some(until) { @last is some(firing) and firing.at < until }

  claim if @last is some(firing) {
    firing.at > @set_at
      and (@edited_at is not none or @schedule.pattern.matches(firing.wall))
      and (firing.is_snooze or is_recent(firing.wall, firing.at))
  }

  // The last firing was one that the alarm was waiting for, or a snooze of one that had fired.
  claim if @last is some(firing) {
    is_on_record = not is_recent(firing.wall, @planned_at) or @fired.has(firing.wall)
    if firing.at <= @planned_at {
      is_on_record
    } else if firing.is_snooze {
      is_on_record
        or if @owed.get(firing.wall) is some(at) {
          at < firing.at
        } else {
          @schedule.pattern.matches(firing.wall)
            and not @silences.has_pattern_time(firing.wall)
            and any at: Moment {
              @planned_at < at < firing.at and @schedule.is_due_for(@zone, firing.wall, at)
            }
        }
    } else if @owed.get(firing.wall) is some(at) {
      firing.at == at
    } else {
      @schedule.fires(@zone, firing.wall, firing.at)
        and (@schedule.repeat is :both or not @fired.has(firing.wall))
        and not @silences.has_pattern_time(firing.wall)
    }
  }

  // No local time is marked as fired before it could have been, which would silence it. A late
  // move may have replaced the clocks that it fired by, so this allows for any offset.
  claim every wall in @fired {
    @planned_at > @set_at
      and (@edited_at is not none or @schedule.pattern.matches(wall))
      and is_recent(wall, @planned_at)
      and @last is some(firing)
      and wall <= reading_at(min(@planned_at, firing.at), max_offset)
  }

  claim every wall, at in @owed {
    not @fired.has(wall)
      and not @silences.has_pattern_time(wall)
      and can_be_owed_at(@schedule, @zone, wall, at, @planned_at)
  }

  // No local time has been forgotten, which would lose it or let it fire twice.
  claim every wall: WallTime {
    if can_still_fire(@schedule, wall, @planned_at)
        and has_passed(@schedule, @zone, wall, @edited_at else @set_at, @planned_at) {
      @fired.has(wall) or @owed.has(wall) or @silences.has_pattern_time(wall)
    }
  }

// Alarms are equal if their settings and their memories are, so equal ones behave alike.
Alarm is Equal

// Sets an alarm, which fires at the schedule's instants that are later than `now`.
pub fn Alarm.new(
  take schedule: Schedule,
  take zone: Zone,
  now: Moment,
  recurrence: Recurrence = :recurring,
  anchor: Anchor = :tied,
) -> Alarm {
  claim result.schedule == schedule and result.zone == zone and result.recurrence == recurrence
  claim result.anchor == anchor and result.set_at == now and result.last is none
  claim every wall: WallTime {
    every at: Moment {
      result.awaits(wall, at) == (at > now and schedule.fires(zone, wall, at))
    }
  }

  claim every wall: WallTime { result.accounts_for(wall, false) }

  Alarm { schedule, zone, recurrence, anchor, set_at: now, last: none, planned_at: now }
}

// Whether it's a once-only alarm that has fired, and has no snooze waiting.
pub fn Alarm.is_finished(self) -> Bool { @is_schedule_over() and @snoozed_until is none }

internal fn Alarm.is_schedule_over(self) -> Bool { @recurrence is :once and @last is not none }

// When the alarm was set or last edited. Only what's due after this counts.
internal fn Alarm.begins_at(self) -> Moment { @edited_at else @set_at }

// The alarm has no scheduled firings left at this instant or before it.
internal fn Alarm.done_through(self) -> Moment { max(@last?.at else @set_at, @begins_at()) }

// Returns the firing that `fire` will give next. It's in the past if the caller has fallen behind.
pub fn Alarm.next(self) -> Firing? {
  claim if result is some(firing) {
    if firing.is_snooze {
      @snoozed_until == firing.at and @last?.wall == firing.wall
    } else {
      @awaits(firing.wall, firing.at)
    }
  }

  claim if @snoozed_until is some(until) { result is some(firing) and firing.at <= until }
  claim every wall: WallTime {
    every at: Moment {
      if @awaits(wall, at) { is_no_later(result, wall, at) }
    }
  }

  scheduled = @next_scheduled()
  if @snoozed_until is some(at)
      and @last is some(last)
      and (scheduled is not some(rival) or at < rival.at) {
    return Firing { at, wall: last.wall, is_snooze: true }
  }

  scheduled
}

internal fn Alarm.next_scheduled(self) -> Firing? {
  claim if result is some(firing) { @awaits(firing.wall, firing.at) and not firing.is_snooze }
  claim every wall: WallTime {
    every at: Moment {
      if @awaits(wall, at) { is_no_later(result, wall, at) }
    }
  }

  if @is_schedule_over() { return none }
  done = @done_through()
  var best = match @schedule.repeat {
    :first | :second => @schedule.search(@zone, done, :forward, @fired, @silences)
    :both => @schedule.search(@zone, done, :forward, Set(), @silences)
  }

  for wall, at in @owed {
    invariant every other: WallTime {
      every due: Moment {
        if @awaits(other, due) and not (_rest.has(other) and @owed.get(other) == due) {
          is_no_later(best, other, due)
        }
      }
    }

    firing = Firing { at, wall }
    if at > done and firing.is_better_than(best, :forward) { best = firing }
  }

  best
}

// Returns the next firing if it's due by `now`, and records that it has happened. If several are
// due, each call gives the oldest. No snooze is left waiting after a firing of either kind.
pub fn Alarm.fire(edit self, now: Moment) -> Firing? {
  claim result
    == if (old self).next() is some(firing) and firing.at <= now { some(firing) } else { none }
  claim identical(
    self,
    if result is none { old self } else { Alarm { ..old self, last: result, snoozed_until: none } },
  )
  claim every wall: WallTime { @keeps_account(old self, wall, result) } by {
    @firing_keeps_account(old self, wall, result)
  }

  claim @remembers(old self)

  // A firing leaves a recurring alarm waiting for all the later ones, and for nothing new.
  claim every wall: WallTime {
    every at: Moment {
      if result is some(firing) {
        @awaits(wall, at)
          == (@recurrence is :recurring and at > firing.at and (old self).awaits(wall, at))
      }
    }
  }

  // Each scheduled firing uses up its local time.
  claim if @schedule.repeat is not :both and result is some(firing) and not firing.is_snooze {
    not (old self).is_spent(firing.wall) and @is_spent(firing.wall)
  }

  firing = try @next()
  if firing.at > now { return none }
  proof @schedule.due_near_its_time(@zone, firing.wall)
  @last = firing
  @snoozed_until = none
  firing
}

// Tells the alarm that its owner is in another zone from this instant on. A tied alarm ignores it,
// so a caller can tell all of its alarms.
pub fn Alarm.travel(edit self, destination: Zone, at: Moment) {
  claim if @anchor is :tied {
    identical(self, old self)
  } else {
    @has_moved(old self, destination, at)
  }

  claim if @anchor is :traveling and @last is none {
    fresh = Alarm(@schedule, (old @zone).then(destination, at), @begins_at(), @recurrence, @anchor)
    self == Alarm { ..fresh, set_at: @set_at, edited_at: @edited_at, silences: @silences }
  }

  claim @remembers(old self)
  claim every wall: WallTime {
    @keeps_account(old self, wall, none) or @anchor is :traveling and @is_too_late_for(wall, at)
  }

  claim every wall: WallTime {
    if @anchor is :traveling {
      @keeps_promise(old self, wall) and @is_replanned(old self, wall, at)
    }
  }

  if @anchor is :traveling { @change_zone(destination, at) }
}

// Puts any alarm in another zone from this instant on, as when a zone's table is revised. The
// instant may be in the future, and the call replaces any moves that were planned from then on.
// It may be in the past too, even before the last firing. What has fired stays as it was, and a
// local time that turns out to have been missed fires at once, if it's later than the last firing's
// UTC date and time less 26 hours.
pub fn Alarm.change_zone(edit self, destination: Zone, at: Moment) {
  // Until it has fired, it makes no difference when an alarm hears of a move, or what was planned
  // and called off. It's just as if it had been set with the whole journey known.
  claim if @last is none {
    fresh = Alarm(@schedule, (old @zone).then(destination, at), @begins_at(), @recurrence, @anchor)
    self == Alarm { ..fresh, set_at: @set_at, edited_at: @edited_at, silences: @silences }
  }

  claim @has_moved(old self, destination, at)
  claim @remembers(old self)
  claim every wall: WallTime {
    @keeps_promise(old self, wall)
      and @is_replanned(old self, wall, at)
      and (@keeps_account(old self, wall, none) or @is_too_late_for(wall, at))
  } by {
    @move_is_exact(old self, destination, at, wall)
  }

  done = @done_through()
  soonest = max(at, done + 1us)
  zone = @zone.then(destination, at)

  var fired = @fired_by_earlier_patterns(), owed = Map<WallTime, Moment>()
  near = local_times_near(@schedule, done)
  for i, wall in near {
    invariant @last is not none or owed.is_empty()
    invariant every other: WallTime {
      fired.has(other)
        == (@fired_by_earlier_patterns().has(other)
          or near[..i].has(other) and @has_fired_for(other))
    }

    invariant every other: WallTime {
      owed.has(other) == (near[..i].has(other) and @is_owed_in(zone, other))
    }

    invariant every other, instant in owed {
      done < instant <= instant_of(other, -max_offset)
        and instant == min(@owed.get(other) else soonest, soonest)
    }

    proof @schedule.due_near_its_time(@zone, wall)
    if @recalls(wall) {
      prove @has_fired_for(wall) and not @is_owed_in(zone, wall)
      fired.add(wall)
    } else if can_still_fire(@schedule, wall, done)
        and not @silences.has_pattern_time(wall)
        and @schedule.instants_for(zone, wall).last() is some(latest)
        and @begins_at() < latest <= done {
      prove not @has_fired_for(wall)
      prove @schedule.is_due_for(zone, wall, latest)
      prove @schedule.is_only_due_by(zone, wall, done)
      prove @is_owed_in(zone, wall)
      proof if at > done {
        @is_not_forgotten(wall)
        @was_due_already(zone, wall)
        @nothing_promised_before(zone, at, wall)
      }

      prove @owed.has(wall) or soonest <= instant_of(wall, -max_offset)
      owed[wall] = min(@owed.get(wall) else soonest, soonest)
    } else {
      prove not @has_fired_for(wall)
      prove not @is_owed_in(zone, wall)
    }
  }

  prove every wall: WallTime {
    if can_still_fire(@schedule, wall, done)
        and has_passed(@schedule, zone, wall, @begins_at(), done) {
      fired.has(wall) or owed.has(wall) or @silences.has_pattern_time(wall)
    }
  } by {
    @schedule.due_near_its_time(zone, wall)
    prove near.has(wall)
    prove @has_fired_for(wall) or @is_owed_in(zone, wall)
  }

  proof @last_has_fired()
  @zone = zone
  @planned_at = done
  @fired = fired
  @owed = owed
}

// Lists the pattern's local times that one zone could put before this instant, and another after
// it.
fn local_times_near(schedule: Schedule, at: Moment) -> List<WallTime> {
  claim every wall: WallTime {
    result.has(wall)
      == (schedule.pattern.matches(wall)
        and reading_at(at, -max_offset) <= wall <= reading_at(at, max_offset))
  }

  var near = List<WallTime>()
  for minute in reading_at(at, -max_offset)..reading_at(at, max_offset) + 1 {
    if WallTime.of(minute) is some(wall) and schedule.pattern.matches(wall) { near.push(wall) }
  }

  near
}

// The recent local times that have fired, and that an edit has since taken out of the pattern.
fn Alarm.fired_by_earlier_patterns(self) -> Set<WallTime> {
  @fired.filter(wall => is_recent(wall, @done_through()) and not @schedule.pattern.matches(wall))
}

// Whether the alarm knows that this time of its pattern has fired.
fn Alarm.recalls(self, wall: WallTime) -> Bool {
  claim if @schedule.pattern.matches(wall) { result == @has_fired_for(wall) }

  @fired.has(wall) or @instants_for(wall).any(at => @planned_at < at <= @done_through())
}

fn Alarm.instants_for(self, wall: WallTime) -> List<Moment> {
  claim result.is_sorted() and every at: Moment { result.has(at) == @plans(wall, at) }

  if @silences.has_pattern_time(wall) { return [] }
  if @owed.get(wall) is some(at) { [at] } else { @schedule.instants_for(@zone, wall) }
}

// The claims above are written in terms of these definitions, which are never compiled.

// Firings go by their instants, and a tie goes to the earlier local time, but never to a snooze.
spec fn is_no_later(firing: Firing?, wall: WallTime, at: Moment) -> Bool {
  firing is some(first)
    and (first.at < at or first.at == at and first.wall <= wall and not first.is_snooze)
}

// A move changes the alarm's offsets and guesses from then on, and none of its settings or its
// record.
internal spec fn Alarm.has_moved(self, before: Alarm, destination: Zone, at: Moment) -> Bool {
  (@schedule, @recurrence, @anchor) == (before.schedule, before.recurrence, before.anchor)
    and (@set_at, @last, @snoozed_until) == (before.set_at, before.last, before.snoozed_until)
    and @edited_at == before.edited_at
    and identical(@silences, before.silences)
    and every instant: Moment {
      @zone.offset_at(instant)
        == if instant < at {
          before.zone.offset_at(instant)
        } else {
          destination.offset_at(instant)
        }
    }
    and every instant: Moment {
      @zone.is_guess(instant)
        == if instant < at { before.zone.is_guess(instant) } else { destination.is_guess(instant) }
    }
}

// Whether the alarm has yet to fire for this local time, and will at this instant unless it moves.
internal spec fn Alarm.awaits(self, wall: WallTime, at: Moment) -> Bool {
  not @silences.has_pattern_time(wall) and @would_await(wall, at)
}

// The same, if nothing were silenced.
internal spec fn Alarm.would_await(self, wall: WallTime, at: Moment) -> Bool {
  is_on_schedule =
    @schedule.fires(@zone, wall, at) and (@schedule.repeat is :both or not @fired.has(wall))
  not @is_schedule_over() and at > @done_through() and (is_on_schedule or @owed.get(wall) == at)
}

// Exactly when a local time fires after a move. It goes by the whole journey, as if that had been
// known all along, with two exceptions. One that has fired stays silent, unless it's set for both.
// And one that has never fired, but is now only due in the past, is owed, unless it was due before
// the alarm was set or last edited, or is past the limit. It fires at the move or just after the
// last firing, whichever is later, and no later than it was already going to. A silenced time never
// fires.
internal spec fn Alarm.is_replanned(self, before: Alarm, wall: WallTime, moved_at: Moment) -> Bool {
  opaque

  done = before.done_through()
  soonest = max(moved_at, done + 1us)
  has_fired = before.has_fired_for(wall)
  every at: Moment {
    goes_by_journey =
      @schedule.fires(@zone, wall, at) and (@schedule.repeat is :both or not has_fired)
    is_owed = not has_fired
      and @schedule.is_only_due_by(@zone, wall, done)
      and @schedule.is_due_after(@zone, wall, @begins_at())
      and @schedule.pattern.matches(wall)
      and instant_of(wall, 0h) + 26h > done
      and at <= soonest
      and (at == soonest or before.awaits(wall, at))
      and every promised: Moment {
        if before.awaits(wall, promised) { at <= promised }
      }

    @awaits(wall, at)
      == (not before.is_schedule_over()
        and not before.silences.has_pattern_time(wall)
        and at > done
        and (goes_by_journey or is_owed))
  }
}

// If this local time had yet to fire, it still will, unless the gap policy now skips it or the
// journey only has it due before the alarm was set or last edited.
internal spec fn Alarm.keeps_promise(self, before: Alarm, wall: WallTime) -> Bool {
  opaque

  every promised: Moment {
    if before.awaits(wall, promised)
        and not before.is_spent(wall)
        and @schedule.is_due_after(@zone, wall, @begins_at()) {
      any at: Moment { @awaits(wall, at) }
    }
  }
}

// Whether this local time is due at this instant, by the latest plan.
spec fn Alarm.plans(self, wall: WallTime, at: Moment) -> Bool {
  not @silences.has_pattern_time(wall)
    and if @owed.get(wall) is some(instant) {
      at == instant
    } else {
      @schedule.is_due_for(@zone, wall, at)
    }
}

internal spec fn Alarm.has_fired_for(self, wall: WallTime) -> Bool {
  @fired.has(wall)
    or @schedule.pattern.matches(wall)
      and any at: Moment { @planned_at < at <= @done_through() and @plans(wall, at) }
}

// Whether the alarm's memory of a local time agrees with what has really happened to it.
internal spec fn Alarm.accounts_for(self, wall: WallTime, has_fired: Bool) -> Bool {
  if @has_outlived_schedule() { return true }
  done = @done_through()
  is_owed = @owed.get(wall) is some(at) and at > done
  (not is_recent(wall, done) or @has_fired_for(wall) == has_fired)
    and (not is_owed or @schedule.is_due_after(@zone, wall, @begins_at()))
    and if @schedule.pattern.matches(wall)
        and has_passed(@schedule, @zone, wall, @begins_at(), done) {
          has_fired or is_owed or @silences.has_pattern_time(wall)
        }
}

// A once-only alarm's snoozes can take it past local times that it will never fire for.
internal spec fn Alarm.has_outlived_schedule(self) -> Bool {
  @recurrence is :once and @last is some(firing) and firing.is_snooze
}

// A firing is for every local time that the alarm was waiting for at its instant.
internal spec fn Alarm.keeps_account(self, before: Alarm, wall: WallTime, firing: Firing?) -> Bool {
  opaque

  fires_now = firing is some(given) and before.awaits(wall, given.at)
  (not before.accounts_for(wall, false) or @accounts_for(wall, fires_now))
    and (not before.accounts_for(wall, true) or @accounts_for(wall, true))
}

// Whether a move with this date rewrites the past, when this local time is too old to be owed.
internal spec fn Alarm.is_too_late_for(self, wall: WallTime, moved_at: Moment) -> Bool {
  @last is some(firing) and moved_at <= firing.at and instant_of(wall, -max_offset) <= firing.at
}

// Whether this local time has fired, or is so old that no zone could make it due again.
internal spec fn Alarm.is_spent(self, wall: WallTime) -> Bool {
  wall <= reading_at(@done_through(), max_offset)
    and (wall < reading_at(@done_through(), -max_offset) or @has_fired_for(wall))
}

internal spec fn Alarm.remembers(self, before: Alarm) -> Bool {
  every wall: WallTime {
    if before.is_spent(wall) { @is_spent(wall) }
  }
}

// Whether a local time is no earlier than the minute that the slowest clocks read at this instant.
fn is_recent(wall: WallTime, at: Moment) -> Bool { wall >= reading_at(at, -max_offset) }

// Whether it's one of the pattern's local times, and some zone could make it due after this
// instant. Nothing older is owed, since an alarm soon forgets whether those have fired.
fn can_still_fire(schedule: Schedule, wall: WallTime, after: Moment) -> Bool {
  schedule.pattern.matches(wall) and wall > reading_at(after, -max_offset)
}

// Whether the last instant at which this local time is due came between these two.
spec fn has_passed(
  schedule: Schedule,
  zone: Zone,
  wall: WallTime,
  after: Moment,
  through: Moment,
) -> Bool {
  opaque

  schedule.is_only_due_by(zone, wall, through)
    and any at: Moment { at > after and schedule.is_due_for(zone, wall, at) }
}

// What's true of each entry in `owed`: the zone has the local time due, but only in the past.
spec fn can_be_owed_at(
  schedule: Schedule,
  zone: Zone,
  wall: WallTime,
  at: Moment,
  planned_at: Moment,
) -> Bool {
  schedule.pattern.matches(wall)
    and wall <= reading_at(planned_at, max_offset)
    and planned_at < at <= instant_of(wall, -max_offset)
    and schedule.is_only_due_by(zone, wall, planned_at)
}
