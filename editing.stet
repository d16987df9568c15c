// An edit starts the schedule afresh, but the alarm still knows where it's been and what has fired.

part of alarms

pub type EditError = before_set(Moment) | before_last_edit(Moment) | before_last_firing(Moment)

pub EditError is Shown {
  fn text(self) -> Text {
    match self {
      :before_set(at) => "that's before the alarm was set, at {at}"
      :before_last_edit(at) => "that's before the alarm's last edit, at {at}"
      :before_last_firing(at) => "that's before the alarm's last firing, at {at}"
    }
  }
}

// Replaces the pattern after `now`. Nothing that's due by then gives a scheduled firing, even if
// it's owed or hasn't been taken. The journey, the silences and any waiting snooze are kept.
pub fn Alarm.edit(edit self, now: Moment, pattern: Pattern) fails EditError {
  claim succeeds
    == (now >= @set_at and now >= (old @edited_at else now) and now >= (@last?.at else now))
  claim if fails { identical(self, old self) }
  claim if succeeds {
    @edited_at == now and @schedule == Schedule { ..old @schedule, pattern }
  }

  // It waits for just what the new pattern has due from now on, unless that would be a repeat.
  claim every wall: WallTime {
    every at: Moment {
      if succeeds {
        @awaits(wall, at)
          == (at > now
            and @schedule.fires(@zone, wall, at)
            and not (old self).is_schedule_over()
            and not (old self).is_silent(wall)
            and (@schedule.repeat is :both or not (old self).has_fired_for(wall)))
      }
    }
  } by {
    @schedule.due_near_its_time(@zone, wall)
  }

  // No trip, pause, skip or snooze is lost, and nothing else is silenced.
  claim identical(
    (@zone, @recurrence, @anchor, @set_at, @last, @snoozed_until),
    old (@zone, @recurrence, @anchor, @set_at, @last, @snoozed_until),
  )
  claim every wall: WallTime { @is_silent(wall) == (old self).is_silent(wall) }
  claim every day: DayNumber {
    if (old self).is_paused(day) { @is_paused(day) }
  }

  claim @remembers(old self)
  claim every wall: WallTime { @keeps_account(old self, wall, none) }

  if @last is some(firing) and firing.at > max(now, @begins_at()) {
    fail :before_last_firing(firing.at)
  }

  if @edited_at is some(at) and now < at { fail :before_last_edit(at) }
  if now < @set_at { fail :before_set(@set_at) }

  proof @last_has_fired()
  plan = @new_plan(now)
  silences = @silences.for_any_pattern(@schedule.pattern)
  @schedule.pattern = pattern
  @edited_at = now
  @plan = plan
  @silences = silences
}
