// Laws about an alarm's whole life, which is any calls and restarts in any order.

part of proved

// Makes the calls, and returns the firings that they gave.
pub fn firings_increase_and_once_means_once(edit alarm: Alarm, calls: [Call]) -> List<Firing> {
  spec start = (old alarm).last?.at else (old alarm).set_at

  // The instants increase strictly, and go on from where the alarm was. Only a snooze can be from
  // before its last edit.
  claim every j in 0..result.size {
    every i in 0..j { result[i].at < result[j].at }
  }

  claim every firing in result {
    firing.at > start and (firing.is_snooze or firing.at > (old alarm).begins_at())
  }

  // After its very first firing, a once-only alarm only gives snoozes.
  claim every i, firing in result {
    if (old alarm).recurrence is :once and not firing.is_snooze {
      i == 0 and (old alarm).last is none
    }
  }

  var fired = List<Firing>()
  for call in calls {
    invariant every firing in fired {
      start < firing.at <= (alarm.last?.at else alarm.set_at)
        and (firing.is_snooze or firing.at > (old alarm).begins_at())
    }

    invariant (alarm.last?.at else alarm.set_at) >= start
    invariant alarm.begins_at() >= (old alarm).begins_at()
    invariant (alarm.last is none) == ((old alarm).last is none and fired.is_empty())
    invariant alarm.recurrence == (old alarm).recurrence

    if make(edit alarm, call) is some(firing) { fired.push(firing) }
  }

  fired
}

// Makes the calls. Returns the firing that's next, and when its owner expects a snooze, which is
// worked out from the calls and the firings.
pub fn snooze_rings_as_asked(edit alarm: Alarm, calls: [Call]) -> (Firing?, ProofOnly<Moment?>) {
  spec next = result.0
  spec expected = result.1

  // The snooze rings, unless a scheduled firing comes no later.
  claim if expected is some(until) { next is some(firing) and firing.at <= until }

  // None rings at another instant, or a second time, or without being asked for.
  claim if next is some(firing) and firing.is_snooze { expected == firing.at }

  spec var asked_for = alarm.snoozed_until
  for call in calls {
    invariant alarm.snoozed_until == asked_for

    spec last = alarm.last
    firing = make(edit alarm, call)
    spec asked_for = if firing is none { call.leaves_snooze(last, asked_for) } else { none }
  }

  (alarm.next(), proof_only(asked_for))
}

// Makes the calls. Returns the firing that's next, and the pattern and the instant of the last
// edit, which are worked out from the calls and the firings.
pub fn firings_follow_the_last_edit(
  edit alarm: Alarm,
  calls: [Call],
) -> (Firing?, ProofOnly<Pattern>, ProofOnly<Moment>) {
  spec next = result.0
  spec pattern = result.1
  spec edited_at = result.2

  claim alarm.schedule.pattern == pattern and alarm.begins_at() == edited_at

  // Nobody is woken for an old time, or for one that had gone when they made the edit.
  claim if next is some(firing) and not firing.is_snooze {
    firing.at > edited_at and pattern.matches(firing.wall)
  }

  spec var asked_for = (alarm.schedule.pattern, alarm.edited_at else alarm.set_at)
  for call in calls {
    invariant (alarm.schedule.pattern, alarm.begins_at()) == asked_for

    spec asked_for = call.leaves_pattern(alarm.last, asked_for)
    _ = make(edit alarm, call)
  }

  (alarm.next(), proof_only(asked_for.0), proof_only(asked_for.1))
}

// Makes the calls. Returns the list of pauses, and whether this day has been listed at the start or
// paused by a call, and not resumed since.
pub fn paused_date_stays_listed_and_silent(
  edit alarm: Alarm,
  calls: [Call],
  day: DayNumber,
) -> (List<Pause>, ProofOnly<Bool>) {
  spec is_paused = result.1

  // No pause is left off the list until all of it is past the limit.
  claim if is_paused {
    result.0.any(pause => pause.has(day)) or alarm.is_day_past_limit(day)
  }

  // Nobody is woken for that day.
  claim every wall: WallTime {
    every at: Moment {
      if is_paused and calendar.date_of(wall).day_number() == day { not alarm.awaits(wall, at) }
    }
  } by {
    alarm.owes_only_the_past(wall)
    alarm.schedule.due_near_its_time(alarm.zone, wall)
  }

  spec var was_paused = alarm.pauses().any(pause => pause.has(day))
  for call in calls {
    // A day is either still silent all through, or too old to fire in any zone.
    invariant if was_paused { alarm.is_paused(day) or alarm.is_day_past_limit(day) }

    _ = make(edit alarm, call)
    spec was_paused = call.leaves_paused(day, was_paused)
  }

  (alarm.pauses(), proof_only(was_paused))
}

// Makes the calls. Returns the offset that the alarm then has for this instant, and whether it
// calls that a guess.
pub fn journey_is_as_reported(
  edit alarm: Alarm,
  calls: [Call],
  instant: Moment,
) -> (Duration, Bool) {
  spec reported = reported_zone((old alarm).zone, (old alarm).anchor, calls, instant)

  // The alarm's journey is its owner's, however late each move was reported.
  claim result == (reported.offset_at(instant), reported.is_guess(instant))

  for i, call in calls {
    invariant alarm.anchor == (old alarm).anchor
    invariant alarm.zone.offset_at(instant)
      == reported_zone((old alarm).zone, alarm.anchor, calls[..i], instant).offset_at(instant)
    invariant alarm.zone.is_guess(instant)
      == reported_zone((old alarm).zone, alarm.anchor, calls[..i], instant).is_guess(instant)

    _ = make(edit alarm, call)
  }

  (alarm.zone.offset_at(instant), alarm.zone.first_guess(instant) == instant)
}

// Sets an alarm and makes the calls. Returns the local times that its scheduled firings named.
pub fn no_local_time_fires_twice(
  take schedule: Schedule,
  take zone: Zone,
  now: Moment,
  anchor: Anchor,
  calls: [Call],
) -> List<WallTime> {
  // No move makes a local time fire twice, unless the alarm is set for both occurrences.
  claim if (old schedule).repeat is not :both {
    every j in 0..result.size {
      every i in 0..j { result[i] != result[j] }
    }
  }

  var alarm = Alarm(schedule, zone, now, :recurring, anchor), fired = List<WallTime>()
  for call in calls {
    invariant if alarm.schedule.repeat is not :both {
      fired.all(wall => alarm.is_spent(wall)) and every j in 0..fired.size {
        every i in 0..j { fired[i] != fired[j] }
      }
    }

    if make(edit alarm, call) is some(firing) and not firing.is_snooze { fired.push(firing.wall) }
  }

  fired
}

// Sets an alarm and makes the calls. Returns the alarm, whether any firing that it gave was for
// this local time, whether any move came too late for it, and whether it's silenced. Those are
// worked out from the calls and the firings, and not from the local times that the alarm remembers.
pub fn no_local_time_is_lost_or_made_up(
  take schedule: Schedule,
  take zone: Zone,
  now: Moment,
  recurrence: Recurrence,
  anchor: Anchor,
  calls: [Call],
  wall: WallTime,
) -> (Alarm, ProofOnly<Bool>, ProofOnly<Bool>, ProofOnly<Bool>) {
  spec alarm = result.0
  spec has_fired = result.1
  spec is_past_limit = result.2
  spec is_silent = result.3
  spec is_both = alarm.schedule.repeat is :both

  // `firings_follow_the_last_edit` says what its pattern is, and when it begins.
  claim (alarm.schedule.gap, alarm.schedule.repeat) == old (schedule.gap, schedule.repeat)
  claim (alarm.set_at, alarm.recurrence) == (now, recurrence)

  // If it's silenced, it doesn't fire, whatever moves have been reported.
  claim every at: Moment { not (is_silent and alarm.awaits(wall, at)) }

  // Otherwise it fires wherever the journey has it due from now on, unless that would be a repeat.
  claim every at: Moment {
    if alarm.schedule.fires(alarm.zone, wall, at)
        and at > alarm.done_through()
        and not alarm.is_schedule_over()
        and not is_silent {
      alarm.awaits(wall, at) == (is_both or not has_fired)
    }
  }

  // It fires at no other instant, unless it has never fired and the journey has left it behind.
  claim every at: Moment {
    if alarm.awaits(wall, at) and not alarm.schedule.fires(alarm.zone, wall, at) {
      not has_fired and alarm.schedule.is_only_due_by(alarm.zone, wall, alarm.done_through())
    }
  }

  // It only fires if the journey has it due at some time since the alarm was set or last edited.
  claim every at: Moment {
    if alarm.awaits(wall, at) {
      alarm.schedule.is_due_after(alarm.zone, wall, alarm.begins_at())
    }
  }

  // If the journey has it due at any time since the alarm was set or last edited, it has fired or
  // it's going to, unless it's silenced, or a late move was reported when it was already past the
  // limit.
  claim every due: Moment {
    if alarm.schedule.fires(alarm.zone, wall, due)
        and due > alarm.begins_at()
        and not alarm.is_schedule_over()
        and not is_silent {
      has_fired or is_past_limit or any at: Moment { alarm.awaits(wall, at) }
    }
  }

  // So the `has_fired_for` that a move goes by is the truth, for as long as it can matter.
  claim if alarm.schedule.pattern.matches(wall)
      and instant_of(wall, -26h) > alarm.done_through()
      and not alarm.has_outlived_schedule() {
    alarm.has_fired_for(wall) == has_fired
  }

  var living = Alarm(schedule, zone, now, recurrence, anchor)
  spec var was_given = false
  spec var was_too_late = false
  spec var was_silenced = false
  for call in calls {
    invariant if was_too_late {
      instant_of(wall, -26h) <= living.done_through()
    } else {
      is_tracked(living, wall, was_given, was_silenced)
    }

    spec before = living
    firing = make(edit living, call)
    proof call.stays_tracked(before, living, wall, firing, was_given, was_silenced)
    spec was_given = was_given or firing is some(given) and before.awaits(wall, given.at)
    spec was_too_late = was_too_late or call.may_lose(before, wall)
    spec was_silenced = call.leaves_silent(before, wall, was_silenced)
  }

  proof living.owes_only_the_past(wall)
  proof living.schedule.due_near_its_time(living.zone, wall)
  (living, proof_only(was_given), proof_only(was_too_late), proof_only(was_silenced))
}
