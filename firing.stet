// Finding an alarm's next firing, and recording that it has happened.

part of alarms

// Returns the firing that `fire` will give next. It's in the past if the caller has fallen behind.
pub fn Alarm.next(self) -> Firing? {
  claim if result is some(firing) {
    if firing.is_snooze {
      @snoozed_until == firing.at and @last?.wall == firing.wall
    } else {
      @awaits(firing.wall, firing.at)
    }
  }

  claim if @snoozed_until is some(until) { result is some(firing) and firing.at <= until }
  claim every wall: WallTime {
    every at: Moment {
      if @awaits(wall, at) { is_no_later(result, wall, at) }
    }
  }

  scheduled = @next_scheduled()
  if @snoozed_until is some(at)
      and @last is some(last)
      and (scheduled is not some(rival) or at < rival.at) {
    return Firing { at, wall: last.wall, is_snooze: true }
  }

  scheduled
}

internal fn Alarm.next_scheduled(self) -> Firing? {
  claim if result is some(firing) { @awaits(firing.wall, firing.at) and not firing.is_snooze }
  claim every wall: WallTime {
    every at: Moment {
      if @awaits(wall, at) { is_no_later(result, wall, at) }
    }
  }

  if @is_schedule_over() { return none }
  done = @done_through()
  var best = match @schedule.repeat {
    :first | :second => @schedule.search(@zone, done, :forward, @plan.fired, @silences)
    :both => @schedule.search(@zone, done, :forward, Set(), @silences)
  }

  for wall, at in @plan.owed {
    invariant every other: WallTime {
      every due: Moment {
        if @awaits(other, due) and not (_rest.has(other) and @plan.owed.get(other) == due) {
          is_no_later(best, other, due)
        }
      }
    }

    firing = Firing { at, wall }
    if at > done and firing.is_better_than(best, :forward) { best = firing }
  }

  best
}

// Returns the next firing if it's due by `now`, and records that it has happened. If several are
// due, each call gives the oldest. No snooze is left waiting after a firing of either kind.
pub fn Alarm.fire(edit self, now: Moment) -> Firing? {
  claim result
    == if (old self).next() is some(firing) and firing.at <= now { some(firing) } else { none }
  claim identical(
    self,
    if result is none { old self } else { Alarm { ..old self, last: result, snoozed_until: none } },
  )
  claim every wall: WallTime { @keeps_account(old self, wall, result) } by {
    @firing_keeps_account(old self, wall, result)
  }

  claim @remembers(old self)

  // A firing leaves a recurring alarm waiting for all the later ones, and for nothing new.
  claim every wall: WallTime {
    every at: Moment {
      if result is some(firing) {
        @awaits(wall, at)
          == (@recurrence is :recurring and at > firing.at and (old self).awaits(wall, at))
      }
    }
  }

  // Each scheduled firing uses up its local time.
  claim if @schedule.repeat is not :both and result is some(firing) and not firing.is_snooze {
    not (old self).is_spent(firing.wall) and @is_spent(firing.wall)
  }

  firing = try @next()
  if firing.at > now { return none }
  proof @schedule.due_near_its_time(@zone, firing.wall)
  @last = firing
  @snoozed_until = none
  firing
}

// Firings go by their instants, and a tie goes to the earlier local time, but never to a snooze.
spec fn is_no_later(firing: Firing?, wall: WallTime, at: Moment) -> Bool {
  firing is some(first)
    and (first.at < at or first.at == at and first.wall <= wall and not first.is_snooze)
}
