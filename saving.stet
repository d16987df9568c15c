// An alarm's memory has to outlive the program, or a restart would repeat a once-only alarm. A
// reader can't run Alarm's claims, so it reads the same fields and tests them here.

part of alarms

pub Alarm is Bytes

// The saved form, which has to go on reading what every earlier version wrote.
internal data SavedAlarm {
  schedule: Schedule,
  zone: Zone,
  recurrence: Recurrence,
  anchor: Anchor,
  set_at: Moment,
  last: Firing?,
  planned_at: Moment,
  fired: Set<WallTime> = Set(),
  owed: Map<WallTime, Moment> = Map(),
  snoozed_until: Moment? = none,
  lasting: Spans = Spans(),

  // The versions before edits have none, and kept their skips in `lasting`.
  skipped: Spans? = none,
  edited_at: Moment? = none,
}

// The bytes keep the names that these fields were first saved under.
SavedAlarm is Bytes {
  owed as "overdue"
  lasting as "silenced"
}

pub Alarm is StandIn {
  fn stand_in(self) -> SavedAlarm {
    SavedAlarm {
      schedule: @schedule,
      zone: @zone,
      recurrence: @recurrence,
      anchor: @anchor,
      set_at: @set_at,
      edited_at: @edited_at,
      last: @last,
      planned_at: @plan.made_at,
      fired: @plan.fired,
      owed: @plan.owed,
      snoozed_until: @snoozed_until,
      lasting: @silences.lasting,
      skipped: @silences.skipped,
    }
  }

  is_lossless = true
  rejection = "must have a memory that fits its schedule and its zone"

  fn from_stand_in(take saved: SavedAlarm) -> Alarm? {
    claim every alarm: Alarm {
      if alarm.stand_in() == old saved { result == alarm }
    }

    found = saved.into_unchecked()
    if not found.is_consistent() { return none }
    Alarm {
      schedule: found.schedule,
      zone: found.zone,
      recurrence: found.recurrence,
      anchor: found.anchor,
      set_at: found.set_at,
      edited_at: found.edited_at,
      last: found.last,
      plan: found.plan,
      snoozed_until: found.snoozed_until,
      silences: found.silences,
    }
  }
}

// An Alarm's fields, before they're known to keep its claims.
data Unchecked {
  schedule: Schedule,
  zone: Zone,
  recurrence: Recurrence,
  anchor: Anchor,
  set_at: Moment,
  edited_at: Moment?,
  last: Firing?,
  plan: Plan,
  snoozed_until: Moment?,
  silences: Silences,
}

// Nothing after this needs to know which version saved the alarm.
fn SavedAlarm.into_unchecked(take self) -> Unchecked {
  silences = match take @skipped {
    some(skipped) => Silences { lasting: @lasting, skipped }
    none => separate_skips(@lasting, @schedule.pattern, last_past_limit(@planned_at))
  }

  Unchecked {
    schedule: @schedule,
    zone: @zone,
    recurrence: @recurrence,
    anchor: @anchor,
    set_at: @set_at,
    edited_at: @edited_at,
    last: @last,
    plan: Plan { made_at: @planned_at, fired: @fired, owed: @owed },
    snoozed_until: @snoozed_until,
    silences,
  }
}

// Earlier versions saved skips and pauses in one set, and may have dropped its times through
// `forgotten`. Some such sets could have come from either, so this takes all that it can as paused.
fn separate_skips(mixed: Spans, pattern: Pattern, forgotten: Int) -> Silences {
  claim terminates
  claim every wall: WallTime { result.has_pattern_time(wall) == mixed.has(wall) }

  var silences = Silences {}, start = calendar.first_minute
  while mixed.first_from(start) is some(first) {
    invariant every wall: WallTime {
      silences.has_pattern_time(wall) == (wall < start and mixed.has(wall))
    }

    decreases calendar.last_minute - start

    start = mixed.exit(first, :forward)
    last = start - 1

    // A pause begins at midnight. A skip ends at one of the pattern's times, and a resume can end a
    // pause at any other.
    paused_from = if first - 1 <= forgotten {
      first
    } else {
      start_of_day(first + minutes_per_day - 1)
    }

    paused_until = if pattern.matches(last) { start_of_day(start) } else { start }
    silences.skipped.set(first, last, true)
    if paused_from < paused_until {
      silences.lift(paused_from, paused_until - 1)
      silences.pause(paused_from, paused_until - 1)
    }
  }

  silences
}

inline fn start_of_day(minute: Int) -> Int { minute - minute.floor_mod(minutes_per_day) }

fn Unchecked.begins_at(self) -> Moment { @edited_at else @set_at }

// An alarm keeps no record of its earlier patterns.
fn Unchecked.could_have_matched(self, wall: WallTime) -> Bool {
  @edited_at is not none or @schedule.pattern.matches(wall)
}

fn Unchecked.is_consistent(self) -> Bool {
  // No alarm that was really saved is refused.
  claim every alarm: Alarm {
    if @has_fields_of(alarm) { result }
  } by {
    // Without these, the search takes far longer.
    prove identical(alarm.schedule, @schedule) and identical(alarm.zone, @zone)
    prove every wall: WallTime { alarm.plan.fired.has(wall) == @plan.fired.has(wall) }
    prove every wall: WallTime { alarm.plan.owed.get(wall) == @plan.owed.get(wall) }
    prove every wall in @plan.fired { @could_have_fired(wall) }
    prove every wall, at in @plan.owed {
      not @plan.fired.has(wall)
        and not @silences.has_pattern_time(wall)
        and can_be_owed_at(@schedule, @zone, wall, at, @plan.made_at)
    }
  }

  @set_at <= @begins_at() <= @plan.made_at <= max(@last?.at else @set_at, @begins_at())
    and (@snoozed_until is not some(until) or (@last?.at else until) < until)
    and (@last is not some(firing) or @could_be_last(firing))
    and @plan.fired.all(wall => @could_have_fired(wall))
    and @plan.owed.all((wall, at) => @could_be_owed(wall, at))
    and @forgets_nothing()
}

fn Unchecked.could_be_last(self, firing: Firing) -> Bool {
  if firing.at <= @set_at or not @could_have_matched(firing.wall) { return false }
  if not firing.is_snooze and not is_recent(firing.wall, firing.at) { return false }
  is_on_record = not is_recent(firing.wall, @plan.made_at) or @plan.fired.has(firing.wall)
  if firing.at <= @plan.made_at { return is_on_record }
  if firing.is_snooze { return is_on_record or @had_fired_before(firing) }
  if @plan.owed.get(firing.wall) is some(at) { return firing.at == at }
  @schedule.pattern.matches(firing.wall)
    and @schedule.instants_for(@zone, firing.wall).has(firing.at)
    and (@schedule.repeat is :both or not @plan.fired.has(firing.wall))
    and not @silences.has_pattern_time(firing.wall)
}

fn Unchecked.had_fired_before(self, snooze: Firing) -> Bool {
  if @plan.owed.get(snooze.wall) is some(at) { return at < snooze.at }
  @schedule.pattern.matches(snooze.wall)
    and not @silences.has_pattern_time(snooze.wall)
    and @schedule.instants_for(@zone, snooze.wall).any(at => @plan.made_at < at < snooze.at)
}

fn Unchecked.could_have_fired(self, wall: WallTime) -> Bool {
  @plan.made_at > @set_at
    and @could_have_matched(wall)
    and is_recent(wall, @plan.made_at)
    and @last is some(firing)
    and wall <= last_reached(min(@plan.made_at, firing.at))
}

fn Unchecked.could_be_owed(self, wall: WallTime, at: Moment) -> Bool {
  claim result
    == (not @plan.fired.has(wall)
      and not @silences.has_pattern_time(wall)
      and can_be_owed_at(@schedule, @zone, wall, at, @plan.made_at))

  @schedule.pattern.matches(wall)
    and not @plan.fired.has(wall)
    and not @silences.has_pattern_time(wall)
    and @plan.made_at < at <= last_chance(wall)
    and @schedule.instants_for(@zone, wall).last() is some(latest)
    and latest <= @plan.made_at
}

fn Unchecked.forgets_nothing(self) -> Bool {
  claim result == every wall: WallTime {
    not @plan.has_forgotten(@schedule, @zone, @silences, @begins_at(), wall)
  }

  // Most alarms have never moved, and this saves them the search.
  if @plan.made_at == @begins_at() { return true }

  near = local_times_near(@schedule, @plan.made_at)
  for i, wall in near {
    invariant every other in near[..i] {
      not @plan.has_forgotten(@schedule, @zone, @silences, @begins_at(), other)
    }

    if @plan.fired.has(wall) or @plan.owed.has(wall) or @silences.has_pattern_time(wall) {
      continue
    }

    if not can_still_fire(@schedule.pattern, wall, @plan.made_at) { continue }
    if @schedule.instants_for(@zone, wall).last() is some(latest)
        and @begins_at() < latest <= @plan.made_at {
      return false
    }

    prove not has_passed(@schedule, @zone, wall, @begins_at(), @plan.made_at)
  }

  prove every wall: WallTime {
    if needs_a_record(@schedule, @zone, wall, @begins_at(), @plan.made_at) { near.has(wall) }
  } by {
    @schedule.due_near_its_time(@zone, wall)
  }

  true
}

spec fn Unchecked.has_fields_of(self, alarm: Alarm) -> Bool {
  (@schedule, @zone, @set_at, @edited_at)
      == (alarm.schedule, alarm.zone, alarm.set_at, alarm.edited_at)
    and (@last, @plan, @snoozed_until) == (alarm.last, alarm.plan, alarm.snoozed_until)
    and @silences == alarm.silences
}
