// The calls that skip, pause and resume. Their silences belong to local dates and times, and not to
// instants, so no move can get around one.

part of alarms

pub data DatesOutOfOrder { first: Date, last: Date }

pub DatesOutOfOrder is Shown {
  fn text(self) -> Text { "the last date, {@last}, is before the first, {@first}" }
}

// Silences every local time that the next scheduled firing stands for, and returns that firing.
pub fn Alarm.skip(edit self) -> Firing? {
  claim result == (old self).next_scheduled()
  claim @has_same_course(old self) and @remembers(old self)
  claim if result is none { identical(self, old self) }
  claim every day: DayNumber {
    if (old self).is_paused(day) { @is_paused(day) or @is_day_past_limit(day) }
  }

  claim every wall: WallTime {
    (old self).is_next_for(wall) == (result is some(firing) and (old self).awaits(wall, firing.at))
  }

  claim every wall: WallTime {
    if result is not none {
      @is_resilenced(old self, wall, (old self).is_silent(wall) or (old self).is_next_for(wall))
    }
  }

  firing = try @next_scheduled()

  // Without this, the search takes far longer.
  prove every wall: WallTime { @is_next_for(wall) == @awaits(wall, firing.at) }

  @replan_with_silences(@silences_with_firing(firing.at))
  firing
}

// Adds the local times that are due at this instant to those that are silenced.
fn Alarm.silences_with_firing(self, at: Moment) -> Silences {
  claim every wall: WallTime {
    result.is_silent(@schedule.pattern, wall) == (@is_silent(wall) or @awaits(wall, at))
  } by {
    @schedule.due_near_its_time(@zone, wall)
  }

  var silences = @silences
  near = local_times_near(@schedule, at)
  for i, wall in near {
    invariant every other: WallTime {
      silences.is_silent(@schedule.pattern, other)
        == (@is_silent(other) or near[..i].has(other) and @awaits(other, at))
    }

    if @is_waiting_for(wall, at) { silences.skip(@schedule.pattern, wall) }
  }

  silences
}

fn Alarm.is_waiting_for(self, wall: WallTime, at: Moment) -> Bool {
  claim result == @awaits(wall, at)

  not @is_schedule_over()
    and at > @done_through()
    and @schedule.pattern.matches(wall)
    and (@schedule.repeat is :both or not @plan.fired.has(wall))
    and @instants_for(wall).has(at)
}

// Silences every local time on these dates, even one that's due and hasn't been taken. Both dates
// are included, and with no last date the pause has no end.
pub fn Alarm.pause(edit self, first: Date, last: Date? = none) fails DatesOutOfOrder {
  claim fails == (last is some(date) and date < first)
  claim if fails { identical(self, old self) }
  claim @has_same_course(old self) and @remembers(old self)
  claim every wall: WallTime {
    if succeeds {
      @is_resilenced(old self, wall, (old self).is_silent(wall) or is_on_dates(wall, first, last))
    }
  }

  claim every day: DayNumber {
    if (old self).is_paused(day) or succeeds and Pause { first, last }.has(day) {
      @is_paused(day) or @is_day_past_limit(day)
    }
  }

  (start, end) = local_times_on(first, last)
  var silences = @silences
  silences.pause(start, end)
  @replan_with_silences(silences)
}

// Lists the dates that are silent all day whatever the pattern, in order and joined where they
// touch.
pub fn Alarm.pauses(self) -> List<Pause> {
  claim are_apart(result)
  claim every day: DayNumber { result.any(pause => pause.has(day)) == @is_paused(day) }
  claim every wall: WallTime {
    if result.any(pause => is_on_dates(wall, pause.first, pause.last)) { @is_silent(wall) }
  }

  pauses_in(@silences.lasting)
}

// Lifts the skips and pauses on these dates. A local time stays silent if it has been due, or been
// dropped in a gap, by `now` or the last firing, whichever is later.
pub fn Alarm.resume(edit self, now: Moment, first: Date, last: Date? = none) fails DatesOutOfOrder {
  claim fails == (last is some(date) and date < first)
  claim if fails { identical(self, old self) }
  claim @has_same_course(old self) and @remembers(old self)
  claim every wall: WallTime {
    if succeeds {
      is_lifted = is_on_dates(wall, first, last) and not (old self).is_too_late_to_resume(wall, now)
      @is_resilenced(old self, wall, (old self).is_silent(wall) and not is_lifted)
    }
  }

  claim every day: DayNumber {
    if (old self).is_paused(day) and not Pause { first, last }.has(day) {
      @is_paused(day) or @is_day_past_limit(day)
    }
  }

  // Nothing comes back from the past, and nothing that was waiting is lost.
  claim every wall: WallTime {
    every at: Moment {
      if @awaits(wall, at) != (old self).awaits(wall, at) { @awaits(wall, at) and at > now }
    }
  }

  (start, end) = local_times_on(first, last)
  @replan_with_silences(@silences_without(start, end, max(now, @last?.at else now)))
}

// Takes the local times from start through end out of those that are silenced, unless they've gone
// by.
fn Alarm.silences_without(self, start: WallTime, end: WallTime, now: Moment) -> Silences {
  claim every wall: WallTime {
    result.is_silent(@schedule.pattern, wall)
      == (@is_silent(wall)
        and (not (start <= wall <= end) or @schedule.is_gone_by(@zone, wall, now)))
  } by {
    @schedule.goes_near_its_time(@zone, wall, now)
  }

  claim every wall: WallTime {
    if not (start <= wall <= end) { result.lasting.has(wall) == @silences.lasting.has(wall) }
  }

  // In any zone, the times before `near` have gone by, and those from `far` on are still to come.
  near = max(start, first_within_limit(now))
  far = max(start, last_reached(now) + 1)
  var silences = @silences
  for wall in near..min(far, end + 1) {
    invariant every other: WallTime {
      silences.is_silent(@schedule.pattern, other)
        == (@is_silent(other)
          and (not (near <= other < wall) or @schedule.is_gone_by(@zone, other, now)))
    }

    // This lifts a skip's unused minutes too, so that they don't take up space.
    if silences.has_pattern_time(wall) and @schedule.goes_by_at(@zone, wall) > now {
      silences.lift(wall, wall)
    }
  }

  if far <= end { silences.lift(far, end) }
  silences
}

// Returns the first local time on these dates, and the last.
fn local_times_on(first: Date, last: Date?) -> (WallTime, WallTime) fails DatesOutOfOrder {
  claim fails == (last is some(date) and date < first)
  claim every wall: WallTime {
    if succeeds {
      (result.0 <= wall <= result.1) == is_on_dates(wall, first, last)
    }
  }

  start = first.day_number() * minutes_per_day
  date = last else return (start, calendar.last_minute)
  if date < first { fail DatesOutOfOrder { first, last: date } }
  (start, (date.day_number() + 1) * minutes_per_day - 1)
}

// Replaces the silences, apart from those that are too old to matter, and starts a new plan.
fn Alarm.replan_with_silences(edit self, take silences: Silences) {
  // A time that has passed in silence stays silent, or else it would be lost.
  proved require every wall: WallTime {
    if @schedule.pattern.matches(wall)
        and @silences.has_pattern_time(wall)
        and has_passed(@schedule, @zone, wall, @begins_at(), @done_through()) {
      silences.has_pattern_time(wall)
    }
  }

  claim @has_same_course(old self) and @remembers(old self)
  claim every wall: WallTime {
    @is_resilenced(old self, wall, (old silences).is_silent(@schedule.pattern, wall))
  } by {
    @silencing_is_exact(old self, wall, (old silences).is_silent(@schedule.pattern, wall))
  }

  claim every day: DayNumber {
    if (old silences).lasting.has_day(day) { @is_paused(day) or @is_day_past_limit(day) }
  }

  done = @done_through()
  var plan = @new_plan(done)
  plan.owed = @plan.owed.filter((wall, at) => at > done and not silences.has_pattern_time(wall))

  if WallTime.of(@last_to_forget(silences)) is some(too_old) {
    silences.lift(calendar.first_minute, too_old)
  }

  prove every wall: WallTime {
    not plan.has_forgotten(@schedule, @zone, silences, @begins_at(), wall)
  } by {
    @is_not_forgotten(wall)
  }

  proof @last_has_fired()
  @plan = plan
  @silences = silences
}

// No move can bring back a time that's this old, so its silence needn't take up space. It stops
// short of any paused date that has yet to pass the 26-hour limit, since that has to be listed.
fn Alarm.last_to_forget(self, silences: Silences) -> Int {
  claim result <= reading_at(@done_through(), -max_offset)
  claim every day: DayNumber {
    if silences.lasting.has_day(day) and not @is_day_past_limit(day) {
      result < day * minutes_per_day
    }
  }

  too_old = last_past_limit(@done_through())
  listed_from = @last.map(firing => first_within_limit(firing.at)) else calendar.first_minute
  midnight = listed_from.floor_div(minutes_per_day) * minutes_per_day
  (first, _) = silences.lasting.days_from(midnight, too_old) else return too_old
  min(too_old, first * minutes_per_day - 1)
}

internal spec fn Alarm.is_silent(self, wall: WallTime) -> Bool {
  @silences.is_silent(@schedule.pattern, wall)
}

internal spec fn Alarm.is_paused(self, day: DayNumber) -> Bool { @silences.lasting.has_day(day) }

// Whether even the last minute of this day is 26 hours or more before the last firing.
internal spec fn Alarm.is_day_past_limit(self, day: DayNumber) -> Bool {
  @last is some(firing) and instant_of(day * 1440 + 1439, 0h) + 26h <= firing.at
}

internal spec fn is_on_dates(wall: WallTime, first: Date, last: Date?) -> Bool {
  day = calendar.date_of(wall).day_number()
  first.day_number() <= day and (last is not some(date) or day <= date.day_number())
}

// Whether the next scheduled firing stands for this local time.
internal spec fn Alarm.is_next_for(self, wall: WallTime) -> Bool {
  opaque

  any at: Moment {
    @awaits(wall, at) and every other: WallTime {
      every due: Moment {
        if @awaits(other, due) { at <= due }
      }
    }
  }
}

internal spec fn Alarm.is_too_late_to_resume(self, wall: WallTime, now: Moment) -> Bool {
  @schedule.is_gone_by(
    @zone,
    wall,
    if @last is some(firing) and firing.at > now { firing.at } else { now },
  )
}

// Whether the alarm has the same settings, journey, last firing and snooze.
internal spec fn Alarm.has_same_course(self, before: Alarm) -> Bool {
  identical(
    (@schedule, @zone, @recurrence, @anchor),
    (before.schedule, before.zone, before.recurrence, before.anchor),
  )
    and identical(
      (@set_at, @edited_at, @last, @snoozed_until),
      (before.set_at, before.edited_at, before.last, before.snoozed_until),
    )
}

// Exactly what a change of silences does to one local time. If it's silent it doesn't fire, and
// that's kept for as long as any zone could make it due. Otherwise it fires whenever it would have
// without any silences.
internal spec fn Alarm.is_resilenced(self, before: Alarm, wall: WallTime, is_silent: Bool) -> Bool {
  opaque

  (every at: Moment {
    @awaits(wall, at) == (not is_silent and before.would_await(wall, at))
  })
    and if wall > reading_at(@done_through(), -max_offset) {
      @is_silent(wall) == is_silent and @keeps_account(before, wall, none)
    } else {
      is_silent or not @is_silent(wall) and @keeps_account(before, wall, none)
    }
}
