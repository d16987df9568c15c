// Lemmas about an alarm's memory of what has fired, and what a move does to it.

part of alarms

// Whether this local time had yet to fire, and the new zone only has it due in the past, but since
// the alarm was set.
spec fn Alarm.is_stranded(self, zone: Zone, wall: WallTime) -> Bool {
  opaque

  not @has_fired_for(wall)
    and (any promised: Moment { promised > @done_through() and @plans(wall, promised) })
    and @schedule.is_only_due_by(zone, wall, @done_through())
    and @schedule.is_due_after(zone, wall, @set_at)
}

proof fn Alarm.fired_in_the_past(self, wall: WallTime) {
  claim if @has_fired_for(wall) {
    @done_through() > @set_at and @zone.reaches(wall, @done_through())
  }

  @schedule.never_due_early(@zone, wall)
}

// A move can only take away an occurrence that doesn't come before it.
proof fn Alarm.stranded_from(self, zone: Zone, start: Moment, wall: WallTime) {
  require every at: Moment {
    if at < start { zone.offset_at(at) == @zone.offset_at(at) }
  }

  claim every promised: Moment {
    if @schedule.is_only_due_by(zone, wall, @done_through())
        and @done_through() < promised < start {
      not @schedule.is_due_for(@zone, wall, promised)
    }
  } by {
    // The zones agree up to then, so the new one would have it due then or later.
    if @schedule.is_due_for(@zone, wall, promised) {
      @schedule.stays_due(@zone, zone, wall, promised)
    }
  }
}

proof fn Alarm.fired_or_stranded(self, zone: Zone, wall: WallTime) {
  require zone.agrees_with(@zone, @done_through())
  claim if is_recent(@schedule, wall, @done_through())
      and has_passed(@schedule, zone, wall, @set_at, @done_through()) {
    @has_fired_for(wall) or @is_stranded(zone, wall)
  }

  prove every at: Moment {
    if @set_at < at <= @done_through() and @schedule.is_due_for(zone, wall, at) {
      any later: Moment { later > @set_at and @schedule.is_due_for(@zone, wall, later) }
    }
  } by {
    @schedule.stays_due(zone, @zone, wall, at)
  }
}

// From the memory that `change_zone` builds to what it claims.
proof fn Alarm.move_is_exact(self, before: Alarm, destination: Zone, at: Moment, wall: WallTime) {
  spec done = before.done_through()
  spec start = max(at, done + 1us)
  spec is_near = is_recent(@schedule, wall, done) and wall <= reading_at(done, max_offset)

  require @has_moved(before, destination, at), @planned_at == done
  require @fired.has(wall) == (is_near and before.has_fired_for(wall))
  require @overdue.has(wall) == (is_near and before.is_stranded(@zone, wall))
  require if @overdue.get(wall) is some(instant) {
    instant == min(before.overdue.get(wall) else start, start)
  }

  claim @keeps_promise(before, wall)
  claim @is_replanned(before, wall, at)
  claim @keeps_account(before, wall, none)

  @schedule.due_near_its_time(before.zone, wall)
  @schedule.due_near_its_time(@zone, wall)
  if before.last is not none { before.stranded_from(@zone, start, wall) }
  prove every due: Moment {
    if @set_at < due <= done and @schedule.is_due_for(@zone, wall, due) {
      any later: Moment {
        later > @set_at and @schedule.is_due_for(before.zone, wall, later)
      }
    }
  } by {
    @schedule.stays_due(@zone, before.zone, wall, due)
  }

  prove @has_fired_for(wall) == @fired.has(wall)
  prove every promised: Moment {
    if before.awaits(wall, promised) {
      before.plans(wall, promised) and is_recent(@schedule, wall, done)
    }
  }

  prove if @schedule.is_only_due_by(@zone, wall, done) { wall <= reading_at(done, max_offset) }
  prove if before.has_fired_for(wall) { wall <= reading_at(done, max_offset) }
  prove if @overdue.has(wall) { @schedule.is_due_after(@zone, wall, @set_at) }
  prove @overdue.has(wall) == (@schedule.pattern.matches(wall) and before.is_stranded(@zone, wall))
}

proof fn Alarm.firing_keeps_account(self, before: Alarm, wall: WallTime, firing: Firing?) {
  require identical(self, Alarm { ..before, last: firing else before.last })
  require if firing is some(given) {
    before.awaits(given.wall, given.at) and every at: Moment {
      if before.awaits(wall, at) { given.at <= at }
    }
  }

  claim @keeps_account(before, wall, firing)

  @schedule.due_near_its_time(@zone, wall)
}

// Two alarms that are `==` may hold their memories in different orders, which makes no difference.
internal proof fn Alarm.acts_like(self, other: Alarm) {
  require self == other
  claim @remembers(other)
  claim every wall: WallTime { @keeps_account(other, wall, none) }

  // Without these, the search takes far longer.
  prove identical((@schedule, @zone, @last), (other.schedule, other.zone, other.last))
  prove every wall: WallTime { @overdue.get(wall) == other.overdue.get(wall) }
  prove every wall: WallTime { @has_fired_for(wall) == other.has_fired_for(wall) }
}
