// Laws that span several calls, up to an alarm's whole life. This file is only here for its proofs,
// and can't be imported by the package's users.

import bytes
import time { Date, DayNumber }
import ./alarms {
  Alarm, Anchor, Firing, Pattern, Pause, Recurrence, Schedule, Weekday, Zone, every_hour,
  every_minute, is_on_dates,
}
import ./calendar { WallTime, instant_of }
import ./patterns { is_rising }

// The ready-made lists and the defaults leave nothing out.
pub fn matches_any_time(wall: WallTime) -> Bool {
  claim succeeds and result

  Pattern(every_hour, every_minute).matches(wall)
}

// A pattern gives back just the values that it was given, in rising order.
pub fn lists_of(
  hours: [Int],
  minutes: [Int],
  weekdays: [Weekday],
  days: [Int],
  months: [Int],
) -> ([List<Int>; 4], List<Weekday>) {
  claim every i, given in [hours, minutes, days, months] {
    if succeeds {
      is_rising(result.0[i]) and every value: Int { result.0[i].has(value) == given.has(value) }
    }
  }

  claim every weekday: Weekday {
    if succeeds { result.1.has(weekday) == weekdays.has(weekday) }
  }

  pattern = Pattern(hours, minutes, weekdays, days, months)
  ([pattern.hours(), pattern.minutes(), pattern.days(), pattern.months()], pattern.weekdays())
}

// A pattern that's made from another's lists equals it. So two with the same lists are equal.
pub fn remade(pattern: Pattern) -> Pattern {
  claim succeeds and result == pattern

  again = Pattern(
    pattern.hours(),
    pattern.minutes(),
    pattern.weekdays(),
    pattern.days(),
    pattern.months(),
  )
  proof pattern.is_its_lists(again)
  again
}

// Every call that can change an alarm. The instants can be any at all, in any order.
pub type Call =
  | fire(Moment)
  | travel(Zone, Moment)
  | change_zone(Zone, Moment)
  | snooze(Moment, Duration)
  | dismiss
  | skip
  | pause(Date, Date?)
  | resume(Moment, Date, Date?)
  | edit(Moment, Pattern)
  | restart

// Where a call says that the alarm is, and since when. A tied alarm doesn't travel.
spec fn Call.move(self, anchor: Anchor) -> (Zone, Moment)? {
  match self {
    :travel(destination, at) if anchor is :traveling => (destination, at)
    :change_zone(destination, at) => (destination, at)
    else => none
  }
}

// The journey as its owner reported it, with no regard to firings. An instant's zone comes from the
// latest report that's dated then or earlier.
spec fn reported_zone(home: Zone, anchor: Anchor, calls: [Call], instant: Moment) -> Zone {
  latest = calls.last() else return home
  if latest.move(anchor) is some((destination, since)) and since <= instant {
    destination
  } else {
    reported_zone(home, anchor, calls[..calls.size - 1], instant)
  }
}

// Whether this call is a move that's dated at or before the last firing, when that firing is
// already 26 hours or more past this local time. It's `Alarm.move_may_lose` in the owner's terms,
// and is written apart so that the law doesn't take its limit from the code.
spec fn Call.may_lose(self, alarm: Alarm, wall: WallTime) -> Bool {
  @move(alarm.anchor) is some((_, since))
    and alarm.last is some(firing)
    and since <= firing.at
    and instant_of(wall, 0h) + 26h <= firing.at
}

// Whether this local time is silenced after the call, by what its owner has asked for.
spec fn Call.leaves_silent(self, alarm: Alarm, wall: WallTime, was_silent: Bool) -> Bool {
  match self {
    :skip => was_silent or alarm.is_next_for(wall)
    :pause(first, last) => was_silent or is_on_dates(wall, first, last)
    :resume(now, first, last) =>
      was_silent and (not is_on_dates(wall, first, last) or alarm.is_too_late_to_resume(wall, now))
    else => was_silent
  }
}

// Whether its owner has paused this day, and not resumed it since.
spec fn Call.leaves_paused(self, day: DayNumber, was_paused: Bool) -> Bool {
  match self {
    :pause(first, last) => was_paused or Pause { first, last }.has(day)
    :resume(_, first, last) => was_paused and not Pause { first, last }.has(day)
    else => was_paused
  }
}

// When its owner expects a snooze after this call, if it gives no firing.
spec fn Call.leaves_snooze(self, last: Firing?, asked_for: Moment?) -> Moment? {
  match self {
    :snooze(now, length)
      if last is some(firing)
        and now >= firing.at
        and 0h < length <= 24h
        and (now + length) - now == length => now + length
    :dismiss => none
    else => asked_for
  }
}

// The pattern that its owner expects after this call, and the instant after which it counts.
spec fn Call.leaves_pattern(
  self,
  last: Firing?,
  asked_for: (Pattern, Moment),
) -> (Pattern, Moment) {
  match self {
    :edit(now, pattern) if now >= asked_for.1 and now >= (last?.at else now) => (pattern, now)
    else => asked_for
  }
}

// Whether the alarm's memory of a local time agrees with whether it has fired and is silenced.
spec fn is_tracked(alarm: Alarm, wall: WallTime, has_fired: Bool, is_silent: Bool) -> Bool {
  if instant_of(wall, -26h) <= alarm.begins_at() { return true }

  if instant_of(wall, -26h) > alarm.done_through() {
    alarm.is_silent(wall) == is_silent and alarm.accounts_for(wall, has_fired)
  } else {
    is_silent or not alarm.is_silent(wall) and alarm.accounts_for(wall, has_fired)
  }
}

// A call keeps a local time's silence and its record straight, unless it's silent and long gone.
spec fn Call.keeps_track(
  self,
  before: Alarm,
  after: Alarm,
  wall: WallTime,
  firing: Firing?,
) -> Bool {
  opaque

  is_silent = @leaves_silent(before, wall, before.is_silent(wall))
  is_silent and instant_of(wall, -26h) <= before.done_through()
    or after.is_silent(wall) == is_silent and after.keeps_account(before, wall, firing)
}

proof fn Call.stays_tracked(
  self,
  before: Alarm,
  after: Alarm,
  wall: WallTime,
  firing: Firing?,
  has_fired: Bool,
  is_silent: Bool,
) {
  spec fires_now = firing is some(given) and before.awaits(wall, given.at)

  require after.begins_at() >= before.begins_at()
  require after.done_through() >= before.done_through()

  claim if is_tracked(before, wall, has_fired, is_silent)
      and @keeps_track(before, after, wall, firing) {
    is_tracked(after, wall, has_fired or fires_now, @leaves_silent(before, wall, is_silent))
  }

  if self is :resume(now, _, _) {
    before.schedule.goes_near_its_time(before.zone, wall, before.done_through())
  }
}

// Saves an alarm and reads it back, as a program does when it's restarted.
pub fn restarted(alarm: Alarm) -> Alarm? {
  claim result == alarm

  bytes.try_decode<Alarm>(bytes.encode(alarm))
}

// Equal alarms may hold their memories in different orders, but they have the same firing next.
pub fn next_of_equals(alarm: Alarm, other: Alarm) -> (Firing?, Firing?) {
  require alarm == other
  claim result.0 == result.1

  proof alarm.acts_like(other)
  (alarm.next(), other.next())
}

// Makes one call, and returns the firing that it gave, if any.
fn make(edit alarm: Alarm, call: Call) -> Firing? {
  claim every wall: WallTime {
    call.keeps_track(old alarm, alarm, wall, result) or call.may_lose(old alarm, wall)
  }

  claim every day: DayNumber {
    if call.leaves_paused(day, (old alarm).is_paused(day)) {
      alarm.is_paused(day) or alarm.is_day_past_limit(day)
    }
  }

  claim alarm.snoozed_until
    == if result is none {
      call.leaves_snooze((old alarm).last, (old alarm).snoozed_until)
    } else {
      none
    }

  claim alarm.last == (result else (old alarm).last) and alarm.remembers(old alarm)
  claim (alarm.schedule.gap, alarm.schedule.repeat, alarm.set_at, alarm.recurrence, alarm.anchor)
    == old (alarm.schedule.gap, alarm.schedule.repeat, alarm.set_at, alarm.recurrence, alarm.anchor)
  claim (alarm.schedule.pattern, alarm.begins_at()) == call.leaves_pattern(
    (old alarm).last,
    ((old alarm).schedule.pattern, (old alarm).begins_at()),
  )
  claim if result is some(firing) {
    firing.at > ((old alarm).last?.at else alarm.set_at)
      and (firing.is_snooze or firing.at > alarm.begins_at() and not (old alarm).is_schedule_over())
  }

  claim if alarm.schedule.repeat is not :both and result is some(firing) and not firing.is_snooze {
    not (old alarm).is_spent(firing.wall) and alarm.is_spent(firing.wall)
  }

  // A call that's refused is part of a life too.
  match call {
    :fire(now) => return alarm.fire(now)
    :travel(destination, at) => alarm.travel(destination, at)
    :change_zone(destination, at) => alarm.change_zone(destination, at)
    :snooze(now, length) => alarm.snooze(now, length) catch _ {}
    :dismiss => alarm.dismiss()
    :skip => _ = alarm.skip()
    :pause(first, last) => alarm.pause(first, last) catch _ {}
    :resume(now, first, last) => alarm.resume(now, first, last) catch _ {}
    :edit(now, pattern) => alarm.edit(now, pattern) catch _ {}
    :restart => {
      again = restarted(alarm) else panic("it's proved to read back")
      proof again.acts_like(alarm)
      alarm = again
    }
  }

  none
}

// Makes the calls, and returns the firings that they gave.
pub fn live(edit alarm: Alarm, calls: [Call]) -> List<Firing> {
  spec start = (old alarm).last?.at else (old alarm).set_at

  // The instants increase strictly, and go on from where the alarm was. Only a snooze can be from
  // before its last edit.
  claim every j in 0..result.size {
    every i in 0..j { result[i].at < result[j].at }
  }

  claim every firing in result {
    firing.at > start and (firing.is_snooze or firing.at > (old alarm).begins_at())
  }

  // After its very first firing, a once-only alarm only gives snoozes.
  claim every i, firing in result {
    if (old alarm).recurrence is :once and not firing.is_snooze {
      i == 0 and (old alarm).last is none
    }
  }

  var fired = List<Firing>()
  for call in calls {
    invariant every firing in fired {
      start < firing.at <= (alarm.last?.at else alarm.set_at)
        and (firing.is_snooze or firing.at > (old alarm).begins_at())
    }

    invariant (alarm.last?.at else alarm.set_at) >= start
    invariant alarm.begins_at() >= (old alarm).begins_at()
    invariant (alarm.last is none) == ((old alarm).last is none and fired.is_empty())
    invariant alarm.recurrence == (old alarm).recurrence

    if make(edit alarm, call) is some(firing) { fired.push(firing) }
  }

  fired
}

// Makes the calls. Returns the firing that's next, and when its owner expects a snooze, which is
// worked out from the calls and the firings.
pub fn next_after(edit alarm: Alarm, calls: [Call]) -> (Firing?, ProofOnly<Moment?>) {
  spec next = result.0
  spec expected = result.1

  // The snooze rings, unless a scheduled firing comes no later.
  claim if expected is some(until) { next is some(firing) and firing.at <= until }

  // None rings at another instant, or a second time, or without being asked for.
  claim if next is some(firing) and firing.is_snooze { expected == firing.at }

  spec var asked_for = alarm.snoozed_until
  for call in calls {
    invariant alarm.snoozed_until == asked_for

    spec last = alarm.last
    firing = make(edit alarm, call)
    spec asked_for = if firing is none { call.leaves_snooze(last, asked_for) } else { none }
  }

  (alarm.next(), proof_only(asked_for))
}

// Makes the calls. Returns the firing that's next, and the pattern and the instant of the last
// edit, which are worked out from the calls and the firings.
pub fn next_after_edits(
  edit alarm: Alarm,
  calls: [Call],
) -> (Firing?, ProofOnly<Pattern>, ProofOnly<Moment>) {
  spec next = result.0
  spec pattern = result.1
  spec edited_at = result.2

  claim alarm.schedule.pattern == pattern and alarm.begins_at() == edited_at

  // Nobody is woken for an old time, or for one that had gone when they made the edit.
  claim if next is some(firing) and not firing.is_snooze {
    firing.at > edited_at and pattern.matches(firing.wall)
  }

  spec var asked_for = (alarm.schedule.pattern, alarm.edited_at else alarm.set_at)
  for call in calls {
    invariant (alarm.schedule.pattern, alarm.begins_at()) == asked_for

    spec asked_for = call.leaves_pattern(alarm.last, asked_for)
    _ = make(edit alarm, call)
  }

  (alarm.next(), proof_only(asked_for.0), proof_only(asked_for.1))
}

// Makes the calls. Returns the list of pauses, and whether this day has been listed at the start or
// paused by a call, and not resumed since.
pub fn pauses_after(
  edit alarm: Alarm,
  calls: [Call],
  day: DayNumber,
) -> (List<Pause>, ProofOnly<Bool>) {
  spec is_paused = result.1

  // No pause is left off the list until all of it is past the limit.
  claim if is_paused {
    result.0.any(pause => pause.has(day)) or alarm.is_day_past_limit(day)
  }

  // Nobody is woken for that day.
  claim every wall: WallTime {
    every at: Moment {
      if is_paused and calendar.date_of(wall).day_number() == day { not alarm.awaits(wall, at) }
    }
  } by {
    alarm.owes_only_the_past(wall)
    alarm.schedule.due_near_its_time(alarm.zone, wall)
  }

  spec var was_paused = alarm.pauses().any(pause => pause.has(day))
  for call in calls {
    // A day is either still silent all through, or too old to fire in any zone.
    invariant if was_paused { alarm.is_paused(day) or alarm.is_day_past_limit(day) }

    _ = make(edit alarm, call)
    spec was_paused = call.leaves_paused(day, was_paused)
  }

  (alarm.pauses(), proof_only(was_paused))
}

// Makes the calls. Returns the offset that the alarm then has for this instant, and whether it
// calls that a guess.
pub fn offset_after(edit alarm: Alarm, calls: [Call], instant: Moment) -> (Duration, Bool) {
  spec reported = reported_zone((old alarm).zone, (old alarm).anchor, calls, instant)

  // The alarm's journey is its owner's, however late each move was reported.
  claim result == (reported.offset_at(instant), reported.is_guess(instant))

  for i, call in calls {
    invariant alarm.anchor == (old alarm).anchor
    invariant alarm.zone.offset_at(instant)
      == reported_zone((old alarm).zone, alarm.anchor, calls[..i], instant).offset_at(instant)
    invariant alarm.zone.is_guess(instant)
      == reported_zone((old alarm).zone, alarm.anchor, calls[..i], instant).is_guess(instant)

    _ = make(edit alarm, call)
  }

  (alarm.zone.offset_at(instant), alarm.zone.first_guess(instant) == instant)
}

// Sets an alarm and makes the calls. Returns the local times that its scheduled firings named.
pub fn local_times_of_a_life(
  take schedule: Schedule,
  take zone: Zone,
  now: Moment,
  anchor: Anchor,
  calls: [Call],
) -> List<WallTime> {
  // No move makes a local time fire twice, unless the alarm is set for both occurrences.
  claim if (old schedule).repeat is not :both {
    every j in 0..result.size {
      every i in 0..j { result[i] != result[j] }
    }
  }

  var alarm = Alarm(schedule, zone, now, :recurring, anchor), fired = List<WallTime>()
  for call in calls {
    invariant if alarm.schedule.repeat is not :both {
      fired.all(wall => alarm.is_spent(wall)) and every j in 0..fired.size {
        every i in 0..j { fired[i] != fired[j] }
      }
    }

    if make(edit alarm, call) is some(firing) and not firing.is_snooze { fired.push(firing.wall) }
  }

  fired
}

// Sets an alarm and makes the calls. Returns the alarm, whether any firing that it gave was for
// this local time, whether any move came too late for it, and whether it's silenced. Those are
// worked out from the calls and the firings, and not from the local times that the alarm remembers.
pub fn one_local_time(
  take schedule: Schedule,
  take zone: Zone,
  now: Moment,
  recurrence: Recurrence,
  anchor: Anchor,
  calls: [Call],
  wall: WallTime,
) -> (Alarm, ProofOnly<Bool>, ProofOnly<Bool>, ProofOnly<Bool>) {
  spec alarm = result.0
  spec has_fired = result.1
  spec is_past_limit = result.2
  spec is_silent = result.3
  spec is_both = alarm.schedule.repeat is :both

  // `next_after_edits` says what its pattern is, and when it begins.
  claim (alarm.schedule.gap, alarm.schedule.repeat) == old (schedule.gap, schedule.repeat)
  claim (alarm.set_at, alarm.recurrence) == (now, recurrence)

  // If it's silenced, it doesn't fire, whatever moves have been reported.
  claim every at: Moment { not (is_silent and alarm.awaits(wall, at)) }

  // Otherwise it fires wherever the journey has it due from now on, unless that would be a repeat.
  claim every at: Moment {
    if alarm.schedule.fires(alarm.zone, wall, at)
        and at > alarm.done_through()
        and not alarm.is_schedule_over()
        and not is_silent {
      alarm.awaits(wall, at) == (is_both or not has_fired)
    }
  }

  // It fires at no other instant, unless it has never fired and the journey has left it behind.
  claim every at: Moment {
    if alarm.awaits(wall, at) and not alarm.schedule.fires(alarm.zone, wall, at) {
      not has_fired and alarm.schedule.is_only_due_by(alarm.zone, wall, alarm.done_through())
    }
  }

  // It only fires if the journey has it due at some time since the alarm was set or last edited.
  claim every at: Moment {
    if alarm.awaits(wall, at) {
      alarm.schedule.is_due_after(alarm.zone, wall, alarm.begins_at())
    }
  }

  // If the journey has it due at any time since the alarm was set or last edited, it has fired or
  // it's going to, unless it's silenced, or a late move was reported when it was already past the
  // limit.
  claim every due: Moment {
    if alarm.schedule.fires(alarm.zone, wall, due)
        and due > alarm.begins_at()
        and not alarm.is_schedule_over()
        and not is_silent {
      has_fired or is_past_limit or any at: Moment { alarm.awaits(wall, at) }
    }
  }

  // So the `has_fired_for` that a move goes by is the truth, for as long as it can matter.
  claim if alarm.schedule.pattern.matches(wall)
      and instant_of(wall, -26h) > alarm.done_through()
      and not alarm.has_outlived_schedule() {
    alarm.has_fired_for(wall) == has_fired
  }

  var living = Alarm(schedule, zone, now, recurrence, anchor)
  spec var was_given = false
  spec var was_too_late = false
  spec var was_silenced = false
  for call in calls {
    invariant if was_too_late {
      instant_of(wall, -26h) <= living.done_through()
    } else {
      is_tracked(living, wall, was_given, was_silenced)
    }

    spec before = living
    firing = make(edit living, call)
    proof call.stays_tracked(before, living, wall, firing, was_given, was_silenced)
    spec was_given = was_given or firing is some(given) and before.awaits(wall, given.at)
    spec was_too_late = was_too_late or call.may_lose(before, wall)
    spec was_silenced = call.leaves_silent(before, wall, was_silenced)
  }

  proof living.owes_only_the_past(wall)
  proof living.schedule.due_near_its_time(living.zone, wall)
  (living, proof_only(was_given), proof_only(was_too_late), proof_only(was_silenced))
}
