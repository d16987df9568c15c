// A move changes an alarm's zone from any instant on, however early or late it's reported.

part of alarms

// Tells the alarm that its owner is in another zone from this instant on. A tied alarm ignores it,
// so a caller can tell all of its alarms.
pub fn Alarm.travel(edit self, destination: Zone, at: Moment) {
  claim if @anchor is :tied {
    identical(self, old self)
  } else {
    @has_moved(old self, destination, at)
  }

  claim if @anchor is :traveling and @last is none {
    fresh = Alarm(@schedule, (old @zone).then(destination, at), @begins_at(), @recurrence, @anchor)
    self == Alarm { ..fresh, set_at: @set_at, edited_at: @edited_at, silences: @silences }
  }

  claim @remembers(old self)
  claim every wall: WallTime {
    @keeps_account(old self, wall, none) or @anchor is :traveling and @move_may_lose(wall, at)
  }

  claim every wall: WallTime {
    if @anchor is :traveling { @is_replanned(old self, wall, at) }
  }

  if @anchor is :traveling { @change_zone(destination, at) }
}

// Puts any alarm in another zone from this instant on, as when a zone's table is revised. The
// instant may be in the future, and the call replaces any moves that were planned from then on.
// It may be in the past too, even before the last firing. What has fired stays as it was, and a
// local time that turns out to have been missed fires at once, if it's later than the last firing's
// UTC date and time less 26 hours.
pub fn Alarm.change_zone(edit self, destination: Zone, at: Moment) {
  // Until it has fired, it makes no difference when an alarm hears of a move, or what was planned
  // and called off. It's just as if it had been set with the whole journey known.
  claim if @last is none {
    fresh = Alarm(@schedule, (old @zone).then(destination, at), @begins_at(), @recurrence, @anchor)
    self == Alarm { ..fresh, set_at: @set_at, edited_at: @edited_at, silences: @silences }
  }

  claim @has_moved(old self, destination, at)
  claim @remembers(old self)
  claim every wall: WallTime {
    @is_replanned(old self, wall, at)
      and (@keeps_account(old self, wall, none) or @move_may_lose(wall, at))
  } by {
    @move_is_exact(old self, destination, at, wall)
  }

  zone = @zone.then(destination, at)
  plan = @new_plan(@done_through(), Move { journey: zone, at })
  prove every wall, instant in plan.owed {
    can_be_owed_at(@schedule, zone, wall, instant, plan.made_at)
  } by {
    @owed_in_time(zone, at, wall)
  }

  prove every wall: WallTime {
    not plan.has_forgotten(@schedule, zone, @silences, @begins_at(), wall)
  } by {
    @schedule.due_near_its_time(zone, wall)
    prove if needs_a_record(@schedule, zone, wall, @begins_at(), plan.made_at) {
      @has_fired_for(wall) or @is_owed_in(zone, wall) or @silences.has_pattern_time(wall)
    }
  }

  proof @last_has_fired()
  @zone = zone
  @plan = plan
}

// The whole journey once a move has been joined to it, and the move's date.
data Move { journey: read Zone, at: Moment }

// When a local time that hasn't fired will fire, if the move leaves it owed.
fn Alarm.owed_after(self, move: Move, wall: WallTime) -> Moment? {
  claim @has_fired_for(wall) or result == @owed_entry(move, wall)

  done = @done_through()
  if not can_still_fire(@schedule.pattern, wall, done) or @silences.has_pattern_time(wall) {
    return none
  }

  latest = try @schedule.instants_for(move.journey, wall).last()
  if not (@begins_at() < latest <= done) { return none }

  // A move can bring an owed firing forward, but never puts it off.
  soonest = max(move.at, done + 1us)
  min(@plan.owed.get(wall) else soonest, soonest)
}

// A move changes the alarm's offsets and guesses from then on, and none of its settings or its
// record.
internal spec fn Alarm.has_moved(self, before: Alarm, destination: Zone, at: Moment) -> Bool {
  (@schedule, @recurrence, @anchor) == (before.schedule, before.recurrence, before.anchor)
    and (@set_at, @last, @snoozed_until) == (before.set_at, before.last, before.snoozed_until)
    and @edited_at == before.edited_at
    and identical(@silences, before.silences)
    and every instant: Moment {
      @zone.offset_at(instant)
        == if instant < at {
          before.zone.offset_at(instant)
        } else {
          destination.offset_at(instant)
        }
    }
    and every instant: Moment {
      @zone.is_guess(instant)
        == if instant < at { before.zone.is_guess(instant) } else { destination.is_guess(instant) }
    }
}

// Exactly when a local time fires after a move. It goes by the whole journey, as if that had been
// known all along, with two exceptions. One that has fired stays silent, unless it's set for both.
// And one that has never fired, but is now only due in the past, is owed, unless it was due before
// the alarm was set or last edited, or is past the limit. It fires at the move or just after the
// last firing, whichever is later, and no later than it was already going to. A silenced time never
// fires.
internal spec fn Alarm.is_replanned(self, before: Alarm, wall: WallTime, moved_at: Moment) -> Bool {
  opaque

  done = before.done_through()
  soonest = max(moved_at, done + 1us)
  has_fired = before.has_fired_for(wall)
  every at: Moment {
    goes_by_journey =
      @schedule.fires(@zone, wall, at) and (@schedule.repeat is :both or not has_fired)
    is_owed = not has_fired
      and @schedule.is_only_due_by(@zone, wall, done)
      and @schedule.is_due_after(@zone, wall, @begins_at())
      and @schedule.pattern.matches(wall)
      and instant_of(wall, 0h) + 26h > done
      and at <= soonest
      and (at == soonest or before.awaits(wall, at))
      and every promised: Moment {
        if before.awaits(wall, promised) { at <= promised }
      }

    @awaits(wall, at)
      == (not before.is_schedule_over()
        and not before.silences.has_pattern_time(wall)
        and at > done
        and (goes_by_journey or is_owed))
  }
}

// Whether a move with this date rewrites the past, when this local time is too old to be owed. It
// counts from the last firing, since a move can leave nothing behind that's due after that.
internal spec fn Alarm.move_may_lose(self, wall: WallTime, moved_at: Moment) -> Bool {
  @last is some(firing) and moved_at <= firing.at and instant_of(wall, -max_offset) <= firing.at
}
