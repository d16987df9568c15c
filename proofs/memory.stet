// Lemmas about an alarm's memory of what has fired, and what a move does to it.

part of alarms

// Whether this local time has never fired and still can, and the new zone only has it due in the
// past, but since the alarm was set or last edited.
spec fn Alarm.is_owed_in(self, zone: Zone, wall: WallTime) -> Bool {
  opaque

  not @has_fired_for(wall)
    and not @silences.has_pattern_time(wall)
    and can_still_fire(@schedule.pattern, wall, @done_through())
    and @schedule.is_only_due_by(zone, wall, @done_through())
    and @schedule.is_due_after(zone, wall, @begins_at())
}

// The entry that a new plan has for this local time among those that it owes.
spec fn Alarm.owed_entry(self, move: Move?, wall: WallTime) -> Moment? {
  made = move else return none
  soonest = max(made.at, @done_through() + 1us)
  if @is_owed_in(made.journey, wall) {
    min(@plan.owed.get(wall) else soonest, soonest)
  } else {
    none
  }
}

// A move can only take away an occurrence that doesn't come before it.
proof fn Alarm.nothing_promised_before(self, zone: Zone, start: Moment, wall: WallTime) {
  require every at: Moment {
    if at < start { zone.offset_at(at) == @zone.offset_at(at) }
  }

  claim every promised: Moment {
    if @schedule.is_only_due_by(zone, wall, @done_through())
        and @done_through() < promised < start {
      not @schedule.is_due_for(@zone, wall, promised)
    }
  } by {
    // The zones agree up to then, so the new one would have it due then or later.
    if @schedule.is_due_for(@zone, wall, promised) {
      @schedule.stays_due(@zone, zone, wall, promised)
    }
  }
}

// A move that leaves the past alone can't make a local time due in it that wasn't due at all.
proof fn Alarm.was_due_already(self, zone: Zone, wall: WallTime) {
  require zone.agrees_with(@zone, @done_through())
  claim every at: Moment {
    if @begins_at() < at <= @done_through() and @schedule.is_due_for(zone, wall, at) {
      @schedule.is_due_after(@zone, wall, @begins_at())
    }
  } by {
    @schedule.stays_due(zone, @zone, wall, at)
  }
}

// A time that a move leaves owed fires before it's past the limit. If the move is too far off for
// that, the time was owed already.
proof fn Alarm.owed_in_time(self, zone: Zone, moved_at: Moment, wall: WallTime) {
  spec done = @done_through()

  require every at: Moment {
    if at < moved_at { zone.offset_at(at) == @zone.offset_at(at) }
  }

  claim if @is_owed_in(zone, wall) {
    soonest = max(moved_at, done + 1us)
    done < min(@plan.owed.get(wall) else soonest, soonest) <= instant_of(wall, -max_offset)
  }

  @schedule.due_near_its_time(@zone, wall)
  if moved_at > done {
    @was_due_already(zone, wall)
    @nothing_promised_before(zone, moved_at, wall)
  }
}

// From the memory that `change_zone` builds to what it claims.
proof fn Alarm.move_is_exact(self, before: Alarm, destination: Zone, at: Moment, wall: WallTime) {
  spec done = before.done_through()
  spec soonest = max(at, done + 1us)

  require @has_moved(before, destination, at), @plan.made_at == done
  require @plan.fired.has(wall) == (is_recent(wall, done) and before.has_fired_for(wall))
  require @plan.owed.has(wall) == before.is_owed_in(@zone, wall)
  require if @plan.owed.get(wall) is some(instant) {
    instant == min(before.plan.owed.get(wall) else soonest, soonest)
  }

  claim @is_replanned(before, wall, at)
  claim @keeps_account(before, wall, none) or @move_may_lose(wall, at)

  @schedule.due_near_its_time(before.zone, wall)
  @schedule.due_near_its_time(@zone, wall)
  before.nothing_promised_before(@zone, at, wall)
  if at > done { before.was_due_already(@zone, wall) }
  prove @has_fired_for(wall) == @plan.fired.has(wall)
  prove every promised: Moment {
    if before.awaits(wall, promised) { before.plans(wall, promised) and is_recent(wall, done) }
  }

  prove if @schedule.is_only_due_by(@zone, wall, done) { wall <= reading_at(done, max_offset) }
  prove if @plan.owed.has(wall) { @schedule.is_due_after(@zone, wall, @begins_at()) }
  prove @plan.owed.has(wall) == (@schedule.pattern.matches(wall) and before.is_owed_in(@zone, wall))
}

// The harm that `is_replanned` has to rule out. If a local time had yet to fire, it still will,
// unless the gap policy now skips it or the journey only has it due before the alarm was set or
// last edited.
internal proof fn Alarm.replanning_keeps_promises(
  self,
  before: Alarm,
  destination: Zone,
  moved_at: Moment,
  wall: WallTime,
  promised: Moment,
) {
  spec done = before.done_through()

  require @has_moved(before, destination, moved_at), @is_replanned(before, wall, moved_at)
  require before.awaits(wall, promised), not before.is_spent(wall)
  require @schedule.is_due_after(@zone, wall, @begins_at())

  claim any at: Moment { @awaits(wall, at) }

  decreases promised.micros() - done.micros()

  // If it's owed, it goes by the earliest instant that it was promised for.
  prove every earlier: Moment {
    if earlier < promised and before.awaits(wall, earlier) {
      any at: Moment { @awaits(wall, at) }
    }
  } by {
    @replanning_keeps_promises(before, destination, moved_at, wall, earlier)
  }

  @schedule.due_near_its_time(before.zone, wall)
  prove not before.has_fired_for(wall)
  prove instant_of(wall, 0h) + 26h > done
  prove if @schedule.is_only_due_by(@zone, wall, done)
      and not (any earlier: Moment { earlier < promised and before.awaits(wall, earlier) }) {
    @awaits(wall, min(promised, max(moved_at, done + 1us)))
  }
}

// What the type claims as of the latest plan is still true as of the last firing.
proof fn Alarm.is_not_forgotten(self, wall: WallTime) {
  spec done = @done_through()

  claim if needs_a_record(@schedule, @zone, wall, @begins_at(), done) {
    wall <= reading_at(done, max_offset)
      and (@has_fired_for(wall)
        or @silences.has_pattern_time(wall)
        or @plan.owed.get(wall) is some(at) and at > done)
  }
}

// The type's claims about one local time, for proofs that can't see its private fields.
internal proof fn Alarm.owes_only_the_past(self, wall: WallTime) {
  claim every at: Moment {
    if @awaits(wall, at) and not @schedule.fires(@zone, wall, at) {
      @schedule.pattern.matches(wall)
        and at <= instant_of(wall, -max_offset)
        and not @has_fired_for(wall)
        and @schedule.is_only_due_by(@zone, wall, @done_through())
    }
  }
}

// Only a snooze or an edit can leave the last firing's local time too old to be remembered.
proof fn Alarm.last_has_fired(self) {
  claim if @last is some(firing) { firing.is_snooze or is_recent(firing.wall, firing.at) }

  claim if @last is some(firing) and is_recent(firing.wall, @done_through()) {
    firing.wall <= reading_at(firing.at, max_offset) and @has_fired_for(firing.wall)
  }

  if @last is some(firing) { @schedule.due_near_its_time(@zone, firing.wall) }
}

// From the memory that `replan_with_silences` builds to what it claims.
proof fn Alarm.silencing_is_exact(self, before: Alarm, wall: WallTime, is_silent: Bool) {
  spec done = before.done_through()

  require @has_same_course(before), @plan.made_at == done
  require @plan.fired.has(wall) == (is_recent(wall, done) and before.has_fired_for(wall))
  require @plan.owed.get(wall)
    == if not is_silent and before.plan.owed.get(wall) is some(at) and at > done {
      some(at)
    } else {
      none
    }

  require @is_silent(wall) == is_silent or is_silent and wall <= reading_at(done, -max_offset)
  require if @schedule.pattern.matches(wall)
      and before.silences.has_pattern_time(wall)
      and has_passed(@schedule, @zone, wall, @begins_at(), done) {
    is_silent
  }

  claim @is_resilenced(before, wall, is_silent)

  @schedule.due_near_its_time(@zone, wall)

  prove every at: Moment {
    @awaits(wall, at) == (not is_silent and before.would_await(wall, at))
  }
}

proof fn Alarm.firing_keeps_account(self, before: Alarm, wall: WallTime, firing: Firing?) {
  require identical(
    self,
    if firing is none { before } else { Alarm { ..before, last: firing, snoozed_until: none } },
  )
  require if firing is some(given) {
    given.at > before.done_through()
      and (given.is_snooze or not before.is_schedule_over())
      and every at: Moment {
        if before.awaits(wall, at) { given.at <= at }
      }
  }

  claim @keeps_account(before, wall, firing)

  @schedule.due_near_its_time(@zone, wall)
}

// Two alarms that are `==` may hold their memories in different orders, which makes no difference.
internal proof fn Alarm.acts_like(self, other: Alarm) {
  require self == other
  claim @remembers(other)
  claim every wall: WallTime {
    every at: Moment { @awaits(wall, at) == other.awaits(wall, at) }
  }

  claim every wall: WallTime { @keeps_account(other, wall, none) }

  // Without these, the search takes far longer.
  prove identical((@schedule, @zone, @last), (other.schedule, other.zone, other.last))
  prove identical(@silences, other.silences)
  prove every wall: WallTime { @plan.owed.get(wall) == other.plan.owed.get(wall) }
  prove every wall: WallTime { @has_fired_for(wall) == other.has_fired_for(wall) }
}
