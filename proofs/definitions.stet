// The terms that the claims of several calls share. None of them is compiled.

part of alarms

// Whether the alarm has yet to fire for this local time, and will at this instant unless it moves.
internal spec fn Alarm.awaits(self, wall: WallTime, at: Moment) -> Bool {
  not @silences.has_pattern_time(wall) and @would_await(wall, at)
}

// The same, if nothing were silenced.
internal spec fn Alarm.would_await(self, wall: WallTime, at: Moment) -> Bool {
  is_on_schedule =
    @schedule.fires(@zone, wall, at) and (@schedule.repeat is :both or not @plan.fired.has(wall))
  not @is_schedule_over()
    and at > @done_through()
    and (is_on_schedule or @plan.owed.get(wall) == at)
}

// Whether this local time is due at this instant, by the latest plan.
spec fn Alarm.plans(self, wall: WallTime, at: Moment) -> Bool {
  not @silences.has_pattern_time(wall)
    and if @plan.owed.get(wall) is some(instant) {
      at == instant
    } else {
      @schedule.is_due_for(@zone, wall, at)
    }
}

internal spec fn Alarm.has_fired_for(self, wall: WallTime) -> Bool {
  @plan.fired.has(wall)
    or @schedule.pattern.matches(wall)
      and any at: Moment { @plan.made_at < at <= @done_through() and @plans(wall, at) }
}

// Whether the alarm's memory of a local time agrees with what has really happened to it.
internal spec fn Alarm.accounts_for(self, wall: WallTime, has_fired: Bool) -> Bool {
  if @has_outlived_schedule() { return true }
  done = @done_through()
  is_owed = @plan.owed.get(wall) is some(at) and at > done
  (not is_recent(wall, done) or @has_fired_for(wall) == has_fired)
    and (not is_owed or @schedule.is_due_after(@zone, wall, @begins_at()))
    and if @schedule.pattern.matches(wall)
        and has_passed(@schedule, @zone, wall, @begins_at(), done) {
          has_fired or is_owed or @silences.has_pattern_time(wall)
        }
}

// A once-only alarm's snoozes can take it past local times that it will never fire for.
internal spec fn Alarm.has_outlived_schedule(self) -> Bool {
  @recurrence is :once and @last is some(firing) and firing.is_snooze
}

// A firing is for every local time that the alarm was waiting for at its instant.
internal spec fn Alarm.keeps_account(self, before: Alarm, wall: WallTime, firing: Firing?) -> Bool {
  opaque

  fires_now = firing is some(given) and before.awaits(wall, given.at)
  (not before.accounts_for(wall, false) or @accounts_for(wall, fires_now))
    and (not before.accounts_for(wall, true) or @accounts_for(wall, true))
}

// Whether this local time has fired, or is so old that no zone could make it due again.
internal spec fn Alarm.is_spent(self, wall: WallTime) -> Bool {
  wall <= reading_at(@done_through(), max_offset)
    and (wall < reading_at(@done_through(), -max_offset) or @has_fired_for(wall))
}

internal spec fn Alarm.remembers(self, before: Alarm) -> Bool {
  every wall: WallTime {
    if before.is_spent(wall) { @is_spent(wall) }
  }
}

// Whether a plan has lost track of a local time, so that it would never fire, or could fire twice.
spec fn Plan.has_forgotten(
  self,
  schedule: Schedule,
  zone: Zone,
  silences: Silences,
  begins_at: Moment,
  wall: WallTime,
) -> Bool {
  needs_a_record(schedule, zone, wall, begins_at, @made_at)
    and not (@fired.has(wall) or @owed.has(wall) or silences.has_pattern_time(wall))
}

// Whether this local time has passed between these instants, and a move could still bring it back.
spec fn needs_a_record(
  schedule: Schedule,
  zone: Zone,
  wall: WallTime,
  after: Moment,
  through: Moment,
) -> Bool {
  can_still_fire(schedule.pattern, wall, through)
    and has_passed(schedule, zone, wall, after, through)
}

// Whether the last instant at which this local time is due came between these two.
spec fn has_passed(
  schedule: Schedule,
  zone: Zone,
  wall: WallTime,
  after: Moment,
  through: Moment,
) -> Bool {
  opaque

  schedule.is_only_due_by(zone, wall, through)
    and any at: Moment { at > after and schedule.is_due_for(zone, wall, at) }
}

// What's true of each entry in `owed`: the zone has the local time due, but only in the past.
spec fn can_be_owed_at(
  schedule: Schedule,
  zone: Zone,
  wall: WallTime,
  at: Moment,
  planned_at: Moment,
) -> Bool {
  schedule.pattern.matches(wall)
    and wall <= reading_at(planned_at, max_offset)
    and planned_at < at <= instant_of(wall, -max_offset)
    and schedule.is_only_due_by(zone, wall, planned_at)
}
