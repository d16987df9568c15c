// An alarm's memory has to outlive the program, or a restart would repeat a once-only alarm. A
// reader can't run Alarm's claims, so it reads the same fields and tests them here.

part of alarms

pub Alarm is Bytes

internal data SavedAlarm {
  schedule: Schedule,
  zone: Zone,
  recurrence: Recurrence,
  anchor: Anchor,
  set_at: Moment,
  last: Firing?,
  planned_at: Moment,
  fired: Set<WallTime> = Set(),
  owed: Map<WallTime, Moment> = Map(),
  snoozed_until: Moment? = none,
  lasting: Spans = Spans(),

  // Earlier versions have none, and kept their skips in `lasting`.
  skipped: Spans? = none,
  edited_at: Moment? = none,
}

// The bytes keep the names that these fields were first saved under.
SavedAlarm is Bytes {
  owed as "overdue"
  lasting as "silenced"
}

pub Alarm is StandIn {
  fn stand_in(self) -> SavedAlarm {
    SavedAlarm {
      schedule: @schedule,
      zone: @zone,
      recurrence: @recurrence,
      anchor: @anchor,
      set_at: @set_at,
      edited_at: @edited_at,
      last: @last,
      planned_at: @plan.made_at,
      fired: @plan.fired,
      owed: @plan.owed,
      snoozed_until: @snoozed_until,
      lasting: @silences.lasting,
      skipped: @silences.skipped,
    }
  }

  is_lossless = true
  rejection = "must have a memory that fits its schedule and its zone"

  fn from_stand_in(take saved: SavedAlarm) -> Alarm? {
    claim every alarm: Alarm {
      if alarm.stand_in() == old saved { result == alarm }
    }

    saved.separate_skips()
    if not saved.is_consistent() { return none }
    SavedAlarm {
      schedule,
      zone,
      recurrence,
      anchor,
      set_at,
      edited_at,
      last,
      planned_at,
      fired,
      owed,
      snoozed_until,
      lasting,
      skipped,
    } = take saved

    Alarm {
      schedule,
      zone,
      recurrence,
      anchor,
      set_at,
      edited_at,
      last,
      plan: Plan { made_at: planned_at, fired, owed },
      snoozed_until,
      silences: Silences { lasting: lasting, skipped: skipped else Spans() },
    }
  }
}

fn SavedAlarm.separate_skips(edit self) {
  if @skipped is not none { return }
  silences = Silences.from_mixed(@lasting, @schedule.pattern, reading_at(@planned_at, -max_offset))
  @lasting = silences.lasting
  @skipped = silences.skipped
}

fn SavedAlarm.begins_at(self) -> Moment { @edited_at else @set_at }

// An alarm keeps no record of its earlier patterns.
fn SavedAlarm.could_have_matched(self, wall: WallTime) -> Bool {
  @edited_at is not none or @schedule.pattern.matches(wall)
}

fn SavedAlarm.is_silenced(self, wall: WallTime) -> Bool {
  @lasting.has(wall) or @skipped is some(skipped) and skipped.has(wall)
}

fn SavedAlarm.is_consistent(self) -> Bool {
  // No alarm that was really saved is refused.
  claim every alarm: Alarm {
    if alarm.stand_in() == self { result }
  } by {
    // Without these, the search takes far longer.
    prove identical(alarm.schedule, @schedule) and identical(alarm.zone, @zone)
    prove every wall: WallTime { alarm.plan.fired.has(wall) == @fired.has(wall) }
    prove every wall: WallTime { alarm.plan.owed.get(wall) == @owed.get(wall) }
    prove every wall in @fired { @could_have_fired(wall) }
    prove every wall, at in @owed {
      not @fired.has(wall)
        and not @is_silenced(wall)
        and can_be_owed_at(@schedule, @zone, wall, at, @planned_at)
    }
  }

  @set_at <= @begins_at() <= @planned_at <= max(@last?.at else @set_at, @begins_at())
    and (@snoozed_until is not some(until) or (@last?.at else until) < until)
    and (@last is not some(firing) or @could_be_last(firing))
    and @fired.all(wall => @could_have_fired(wall))
    and @owed.all((wall, at) => @could_be_owed(wall, at))
    and @forgets_nothing()
}

fn SavedAlarm.could_be_last(self, firing: Firing) -> Bool {
  if firing.at <= @set_at or not @could_have_matched(firing.wall) { return false }
  if not firing.is_snooze and not is_recent(firing.wall, firing.at) { return false }
  is_on_record = not is_recent(firing.wall, @planned_at) or @fired.has(firing.wall)
  if firing.at <= @planned_at { return is_on_record }
  if firing.is_snooze { return is_on_record or @had_fired_before(firing) }
  if @owed.get(firing.wall) is some(at) { return firing.at == at }
  @schedule.pattern.matches(firing.wall)
    and @schedule.instants_for(@zone, firing.wall).has(firing.at)
    and (@schedule.repeat is :both or not @fired.has(firing.wall))
    and not @is_silenced(firing.wall)
}

fn SavedAlarm.had_fired_before(self, snooze: Firing) -> Bool {
  if @owed.get(snooze.wall) is some(at) { return at < snooze.at }
  @schedule.pattern.matches(snooze.wall)
    and not @is_silenced(snooze.wall)
    and @schedule.instants_for(@zone, snooze.wall).any(at => @planned_at < at < snooze.at)
}

fn SavedAlarm.could_have_fired(self, wall: WallTime) -> Bool {
  @planned_at > @set_at
    and @could_have_matched(wall)
    and is_recent(wall, @planned_at)
    and @last is some(firing)
    and wall <= reading_at(min(@planned_at, firing.at), max_offset)
}

fn SavedAlarm.could_be_owed(self, wall: WallTime, at: Moment) -> Bool {
  claim result
    == (not @fired.has(wall)
      and not @is_silenced(wall)
      and can_be_owed_at(@schedule, @zone, wall, at, @planned_at))

  @schedule.pattern.matches(wall)
    and not @fired.has(wall)
    and not @is_silenced(wall)
    and @planned_at < at <= instant_of(wall, -max_offset)
    and @schedule.instants_for(@zone, wall).last() is some(latest)
    and latest <= @planned_at
}

fn SavedAlarm.forgets_nothing(self) -> Bool {
  claim result == every wall: WallTime {
    if can_still_fire(@schedule, wall, @planned_at)
        and has_passed(@schedule, @zone, wall, @begins_at(), @planned_at) {
      @fired.has(wall) or @owed.has(wall) or @is_silenced(wall)
    }
  }

  // Most alarms have never moved, and this saves them the search.
  if @planned_at == @begins_at() { return true }

  near = local_times_near(@schedule, @planned_at)
  for i, wall in near {
    invariant every other in near[..i] {
      @fired.has(other)
        or @owed.has(other)
        or @is_silenced(other)
        or not can_still_fire(@schedule, other, @planned_at)
        or not has_passed(@schedule, @zone, other, @begins_at(), @planned_at)
    }

    if @fired.has(wall) or @owed.has(wall) or @is_silenced(wall) { continue }
    if not can_still_fire(@schedule, wall, @planned_at) { continue }
    if @schedule.instants_for(@zone, wall).last() is some(latest)
        and @begins_at() < latest <= @planned_at {
      return false
    }

    prove not has_passed(@schedule, @zone, wall, @begins_at(), @planned_at)
  }

  prove every wall: WallTime {
    if can_still_fire(@schedule, wall, @planned_at)
        and has_passed(@schedule, @zone, wall, @begins_at(), @planned_at) {
      near.has(wall)
    }
  } by {
    @schedule.due_near_its_time(@zone, wall)
  }

  true
}
