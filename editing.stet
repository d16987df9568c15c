// An edit starts the schedule afresh, but the alarm still knows where it's been and what has fired.

part of alarms

pub type EditError = before_set(Moment) | before_last_edit(Moment) | before_last_firing(Moment)

pub EditError is Shown {
  fn text(self) -> Text {
    match self {
      :before_set(at) => "that's before the alarm was set, at {at}"
      :before_last_edit(at) => "that's before the alarm's last edit, at {at}"
      :before_last_firing(at) => "that's before the alarm's last firing, at {at}"
    }
  }
}

// Replaces the pattern after `now`. Nothing that's due by then gives a scheduled firing, even if
// it's owed or hasn't been taken. The journey, the silences and any waiting snooze are kept.
pub fn Alarm.edit(edit self, now: Moment, pattern: Pattern) fails EditError {
  if @last is some(firing) and firing.at > max(now, @begins_at()) {
    fail :before_last_firing(firing.at)
  }

  if @edited_at is some(at) and now < at { fail :before_last_edit(at) }
  if now < @set_at { fail :before_set(@set_at) }

  // A later edit could bring back a time that has fired, so it's kept even if this pattern lacks
  // it.
  fired = @recent_firings().filter(wall => is_recent(wall, now))
  silenced = @silenced.for_any_pattern(@schedule.pattern)
  @schedule.pattern = pattern
  @edited_at = now
  @planned_at = now
  @fired = fired
  @overdue = Map()
  @silenced = silenced
}
