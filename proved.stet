// Laws that span several calls, up to an alarm's whole life. This file is only here for its proofs,
// and can't be imported by the package's users.

import bytes
import ./alarms {
  Alarm, Anchor, Firing, Pattern, Recurrence, Schedule, Zone, every_hour, every_minute,
}
import ./calendar { WallTime, instant_of }

// The ready-made lists and the defaults leave nothing out.
pub fn matches_any_time(wall: WallTime) -> Bool {
  claim succeeds and result

  Pattern(every_hour, every_minute).matches(wall)
}

// Every call that can change an alarm. The instants can be any at all, in any order.
pub type Call = fire(Moment) | travel(Zone, Moment) | change_zone(Zone, Moment) | restart

// Where a call says that the alarm is, and since when. A tied alarm doesn't travel.
spec fn Call.move(self, anchor: Anchor) -> (Zone, Moment)? {
  match self {
    :travel(destination, at) if anchor is :traveling => (destination, at)
    :change_zone(destination, at) => (destination, at)
    else => none
  }
}

// The journey as its owner reported it, with no regard to firings. An instant's offset comes from
// the latest report that's dated then or earlier.
spec fn reported_offset(home: Zone, anchor: Anchor, calls: [Call], instant: Moment) -> Duration {
  latest = calls.last() else return home.offset_at(instant)
  if latest.move(anchor) is some((destination, since)) and since <= instant {
    destination.offset_at(instant)
  } else {
    reported_offset(home, anchor, calls[..calls.size - 1], instant)
  }
}

// Whether this call is a move that's dated at or before the last firing, when that firing is
// already 26 hours or more past this local time.
spec fn Call.comes_too_late(self, alarm: Alarm, wall: WallTime) -> Bool {
  @move(alarm.anchor) is some((_, since))
    and alarm.last is some(firing)
    and since <= firing.at
    and instant_of(wall, 0h) + 26h <= firing.at
}

// Saves an alarm and reads it back, as a program does when it's restarted.
pub fn restarted(alarm: Alarm) -> Alarm? {
  claim result == alarm

  bytes.try_decode<Alarm>(bytes.encode(alarm))
}

// Makes one call, and returns the firing that it gave, if any.
fn make(edit alarm: Alarm, call: Call) -> Firing? {
  claim every wall: WallTime {
    alarm.keeps_account(old alarm, wall, result) or call.comes_too_late(old alarm, wall)
  }

  match call {
    :fire(now) => return alarm.fire(now)
    :travel(destination, at) => alarm.travel(destination, at)
    :change_zone(destination, at) => alarm.change_zone(destination, at)
    :restart => {
      again = restarted(alarm) else panic("it's proved to read back")
      proof again.acts_like(alarm)
      alarm = again
    }
  }

  none
}

// Makes the calls, and returns the instants at which the alarm fired.
pub fn live(edit alarm: Alarm, calls: [Call]) -> List<Moment> {
  // The instants increase strictly, and go on from where the alarm was.
  claim every j in 0..result.size {
    every i in 0..j { result[i] < result[j] }
  }

  claim every at in result { at > (old alarm).done_through() }

  // A once-only alarm fires at most once, and never if it has already fired.
  claim if (old alarm).recurrence is :once {
    result.size <= if (old alarm).last is none { 1 } else { 0 }
  }

  var fired = List<Moment>()
  for call in calls {
    invariant every at in fired { (old alarm).done_through() < at <= alarm.done_through() }
    invariant alarm.done_through() >= (old alarm).done_through()
    invariant (alarm.last is none) == ((old alarm).last is none and fired.is_empty())

    if make(edit alarm, call) is some(firing) { fired.push(firing.at) }
  }

  fired
}

// Makes the calls, and returns the offset that the alarm then has for this instant.
pub fn offset_after(edit alarm: Alarm, calls: [Call], instant: Moment) -> Duration {
  // The alarm's journey is its owner's, however late each move was reported.
  claim result == reported_offset((old alarm).zone, (old alarm).anchor, calls, instant)

  for i, call in calls {
    invariant alarm.anchor == (old alarm).anchor
    invariant alarm.zone.offset_at(instant)
      == reported_offset((old alarm).zone, alarm.anchor, calls[..i], instant)

    _ = make(edit alarm, call)
  }

  alarm.zone.offset_at(instant)
}

// Sets an alarm and makes the calls. Returns the local times that its firings named.
pub fn local_times_of_a_life(
  take schedule: Schedule,
  take zone: Zone,
  now: Moment,
  anchor: Anchor,
  calls: [Call],
) -> List<WallTime> {
  // No move makes a local time fire twice, unless the alarm is set for both occurrences.
  claim if (old schedule).repeat is not :both {
    every j in 0..result.size {
      every i in 0..j { result[i] != result[j] }
    }
  }

  var alarm = Alarm(schedule, zone, now, :recurring, anchor), fired = List<WallTime>()
  for call in calls {
    invariant if alarm.schedule.repeat is not :both {
      fired.all(wall => alarm.is_spent(wall)) and every j in 0..fired.size {
        every i in 0..j { fired[i] != fired[j] }
      }
    }

    if make(edit alarm, call) is some(firing) { fired.push(firing.wall) }
  }

  fired
}

// Sets an alarm and makes the calls. Returns the alarm, whether any firing that it gave was for
// this local time, and whether any move came too late for it. Those are worked out from the calls
// and the firings, and not from the local times that the alarm remembers.
pub fn one_local_time(
  take schedule: Schedule,
  take zone: Zone,
  now: Moment,
  recurrence: Recurrence,
  anchor: Anchor,
  calls: [Call],
  wall: WallTime,
) -> (Alarm, ProofOnly<Bool>, ProofOnly<Bool>) {
  spec alarm = result.0
  spec has_fired = result.1
  spec is_past_limit = result.2
  spec is_both = alarm.schedule.repeat is :both

  claim (alarm.schedule, alarm.set_at, alarm.recurrence) == (old schedule, now, recurrence)

  // Wherever the journey has it due from now on, it fires, unless that would be a repeat.
  claim every at: Moment {
    if alarm.schedule.fires(alarm.zone, wall, at)
        and at > alarm.done_through()
        and not alarm.is_finished() {
      alarm.awaits(wall, at) == (is_both or not has_fired)
    }
  }

  // It fires at no other instant, unless it has never fired and the journey has left it behind.
  claim every at: Moment {
    if alarm.awaits(wall, at) and not alarm.schedule.fires(alarm.zone, wall, at) {
      not has_fired and alarm.schedule.is_only_due_by(alarm.zone, wall, alarm.done_through())
    }
  }

  // It only fires if the journey has it due at some time since the alarm was set.
  claim every at: Moment {
    if alarm.awaits(wall, at) { alarm.schedule.is_due_after(alarm.zone, wall, now) }
  }

  // If the journey has it due at any time since the alarm was set, it has fired or it's going to,
  // unless a late move was reported when it was already past the limit.
  claim every due: Moment {
    if alarm.schedule.fires(alarm.zone, wall, due) and due > now and not alarm.is_finished() {
      has_fired or is_past_limit or any at: Moment { alarm.awaits(wall, at) }
    }
  }

  // So the `has_fired_for` that a move goes by is the truth, for as long as it can matter.
  claim if alarm.schedule.pattern.matches(wall) and instant_of(wall, -26h) > alarm.done_through() {
    alarm.has_fired_for(wall) == has_fired
  }

  var living = Alarm(schedule, zone, now, recurrence, anchor)
  spec var was_given = false
  spec var was_too_late = false
  for call in calls {
    invariant if was_too_late {
      instant_of(wall, -26h) <= living.done_through()
    } else {
      living.accounts_for(wall, was_given)
    }

    spec before = living
    firing = make(edit living, call)
    spec was_given = was_given or firing is some(given) and before.awaits(wall, given.at)
    spec was_too_late = was_too_late or call.comes_too_late(before, wall)
  }

  proof living.schedule.due_near_its_time(living.zone, wall)
  (living, proof_only(was_given), proof_only(was_too_late))
}
