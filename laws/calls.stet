// What the laws in lives.stet are made of: an alarm's calls, and what its owner expects of each.

part of proved

// Every call that can change an alarm. The instants can be any at all, in any order.
pub type Call =
  | fire(Moment)
  | travel(Zone, Moment)
  | change_zone(Zone, Moment)
  | snooze(Moment, Duration)
  | dismiss
  | skip
  | pause(Date, Date?)
  | resume(Moment, Date, Date?)
  | edit(Moment, Pattern)
  | restart

// Where a call says that the alarm is, and since when. A tied alarm doesn't travel.
spec fn Call.move(self, anchor: Anchor) -> (Zone, Moment)? {
  match self {
    :travel(destination, at) if anchor is :traveling => (destination, at)
    :change_zone(destination, at) => (destination, at)
    else => none
  }
}

// The journey as its owner reported it, with no regard to firings. An instant's zone comes from the
// latest report that's dated then or earlier.
spec fn reported_zone(home: Zone, anchor: Anchor, calls: [Call], instant: Moment) -> Zone {
  latest = calls.last() else return home
  if latest.move(anchor) is some((destination, since)) and since <= instant {
    destination
  } else {
    reported_zone(home, anchor, calls[..calls.size - 1], instant)
  }
}

// Whether this call is a move that's dated at or before the last firing, when that firing is
// already 26 hours or more past this local time. It's `Alarm.move_may_lose` in the owner's terms,
// and is written apart so that the law doesn't take its limit from the code.
spec fn Call.may_lose(self, alarm: Alarm, wall: WallTime) -> Bool {
  @move(alarm.anchor) is some((_, since))
    and alarm.last is some(firing)
    and since <= firing.at
    and instant_of(wall, 0h) + 26h <= firing.at
}

// Whether this local time is silenced after the call, by what its owner has asked for.
spec fn Call.leaves_silent(self, alarm: Alarm, wall: WallTime, was_silent: Bool) -> Bool {
  match self {
    :skip => was_silent or alarm.is_next_for(wall)
    :pause(first, last) => was_silent or is_on_dates(wall, first, last)
    :resume(now, first, last) =>
      was_silent and (not is_on_dates(wall, first, last) or alarm.is_too_late_to_resume(wall, now))
    else => was_silent
  }
}

// Whether its owner has paused this day, and not resumed it since.
spec fn Call.leaves_paused(self, day: DayNumber, was_paused: Bool) -> Bool {
  match self {
    :pause(first, last) => was_paused or Pause { first, last }.has(day)
    :resume(_, first, last) => was_paused and not Pause { first, last }.has(day)
    else => was_paused
  }
}

// When its owner expects a snooze after this call, if it gives no firing.
spec fn Call.leaves_snooze(self, last: Firing?, asked_for: Moment?) -> Moment? {
  match self {
    :snooze(now, length)
      if last is some(firing)
        and now >= firing.at
        and 0h < length <= 24h
        and (now + length) - now == length => now + length
    :dismiss => none
    else => asked_for
  }
}

// The pattern that its owner expects after this call, and the instant after which it counts.
spec fn Call.leaves_pattern(
  self,
  last: Firing?,
  asked_for: (Pattern, Moment),
) -> (Pattern, Moment) {
  match self {
    :edit(now, pattern) if now >= asked_for.1 and now >= (last?.at else now) => (pattern, now)
    else => asked_for
  }
}

// Whether the alarm's memory of a local time agrees with whether it has fired and is silenced.
spec fn is_tracked(alarm: Alarm, wall: WallTime, has_fired: Bool, is_silent: Bool) -> Bool {
  if instant_of(wall, -26h) <= alarm.begins_at() { return true }

  if instant_of(wall, -26h) > alarm.done_through() {
    alarm.is_silent(wall) == is_silent and alarm.accounts_for(wall, has_fired)
  } else {
    is_silent or not alarm.is_silent(wall) and alarm.accounts_for(wall, has_fired)
  }
}

// A call keeps a local time's silence and its record straight, unless it's silent and long gone.
spec fn Call.keeps_track(
  self,
  before: Alarm,
  after: Alarm,
  wall: WallTime,
  firing: Firing?,
) -> Bool {
  opaque

  is_silent = @leaves_silent(before, wall, before.is_silent(wall))
  is_silent and instant_of(wall, -26h) <= before.done_through()
    or after.is_silent(wall) == is_silent and after.keeps_account(before, wall, firing)
}

proof fn Call.stays_tracked(
  self,
  before: Alarm,
  after: Alarm,
  wall: WallTime,
  firing: Firing?,
  has_fired: Bool,
  is_silent: Bool,
) {
  spec fires_now = firing is some(given) and before.awaits(wall, given.at)

  require after.begins_at() >= before.begins_at()
  require after.done_through() >= before.done_through()

  claim if is_tracked(before, wall, has_fired, is_silent)
      and @keeps_track(before, after, wall, firing) {
    is_tracked(after, wall, has_fired or fires_now, @leaves_silent(before, wall, is_silent))
  }

  if self is :resume(now, _, _) {
    before.schedule.goes_near_its_time(before.zone, wall, before.done_through())
  }
}

// Makes one call, and returns the firing that it gave, if any.
fn make(edit alarm: Alarm, call: Call) -> Firing? {
  claim every wall: WallTime {
    call.keeps_track(old alarm, alarm, wall, result) or call.may_lose(old alarm, wall)
  }

  claim every day: DayNumber {
    if call.leaves_paused(day, (old alarm).is_paused(day)) {
      alarm.is_paused(day) or alarm.is_day_past_limit(day)
    }
  }

  claim alarm.snoozed_until
    == if result is none {
      call.leaves_snooze((old alarm).last, (old alarm).snoozed_until)
    } else {
      none
    }

  claim alarm.last == (result else (old alarm).last) and alarm.remembers(old alarm)
  claim (alarm.schedule.gap, alarm.schedule.repeat, alarm.set_at, alarm.recurrence, alarm.anchor)
    == old (alarm.schedule.gap, alarm.schedule.repeat, alarm.set_at, alarm.recurrence, alarm.anchor)
  claim (alarm.schedule.pattern, alarm.begins_at()) == call.leaves_pattern(
    (old alarm).last,
    ((old alarm).schedule.pattern, (old alarm).begins_at()),
  )
  claim if result is some(firing) {
    firing.at > ((old alarm).last?.at else alarm.set_at)
      and (firing.is_snooze or firing.at > alarm.begins_at() and not (old alarm).is_schedule_over())
  }

  claim if alarm.schedule.repeat is not :both and result is some(firing) and not firing.is_snooze {
    not (old alarm).is_spent(firing.wall) and alarm.is_spent(firing.wall)
  }

  // A call that's refused is part of a life too.
  match call {
    :fire(now) => return alarm.fire(now)
    :travel(destination, at) => alarm.travel(destination, at)
    :change_zone(destination, at) => alarm.change_zone(destination, at)
    :snooze(now, length) => alarm.snooze(now, length) catch _ {}
    :dismiss => alarm.dismiss()
    :skip => _ = alarm.skip()
    :pause(first, last) => alarm.pause(first, last) catch _ {}
    :resume(now, first, last) => alarm.resume(now, first, last) catch _ {}
    :edit(now, pattern) => alarm.edit(now, pattern) catch _ {}
    :restart => {
      again = saving_changes_nothing(alarm) else panic("it's proved to read back")
      proof again.acts_like(alarm)
      alarm = again
    }
  }

  none
}
