// What an alarm has to write down before a move, a silence or an edit changes when its times fire.

part of alarms

// An alarm doesn't record each firing. It works out what has fired from its schedule, its zone and
// its silences, so it starts a new plan whenever one of those changes.
data Plan {
  made_at: Moment,

  // The local times that fired before the plan was made, by any pattern, if they're recent.
  fired: Set<WallTime> = Set(),

  // A local time is owed if it hadn't fired when a move left it behind. The zone has it due in the
  // past, so it fires at this instant instead.
  owed: Map<WallTime, Moment> = Map(),
}

// Returns a plan that has what has fired so far, and owes just what the move leaves behind, if
// there is one. Call this before changing the schedule, the zone or the silences.
fn Alarm.new_plan(self, made_at: Moment, move: Move? = none) -> Plan {
  proved require made_at >= @done_through()
  claim result.made_at == made_at
  claim every wall: WallTime {
    result.fired.has(wall) == (is_recent(wall, made_at) and @has_fired_for(wall))
  } by {
    @schedule.due_near_its_time(@zone, wall)
  }

  claim every wall: WallTime { result.owed.get(wall) == @owed_entry(move, wall) } by {
    if move is some(made) { @schedule.due_near_its_time(made.journey, wall) }
  }

  claim if @last is none { result.fired.is_empty() and result.owed.is_empty() }
  claim every wall in result.fired {
    @last is some(firing) and wall <= reading_at(firing.at, max_offset)
  }

  // A later edit could bring back a time that has fired, so it's kept even if the pattern lacks it.
  var fired =
    @plan.fired.filter(wall => is_recent(wall, made_at) and not @schedule.pattern.matches(wall))
  var owed = Map<WallTime, Moment>()
  near = local_times_near(@schedule, @done_through())
  for i, wall in near {
    invariant every other: WallTime {
      fired.has(other)
        == (is_recent(other, made_at)
          and @has_fired_for(other)
          and (near[..i].has(other) or not @schedule.pattern.matches(other)))
    }

    invariant every other: WallTime {
      owed.get(other) == if near[..i].has(other) { @owed_entry(move, other) } else { none }
    }

    if @recalls(wall) {
      if is_recent(wall, made_at) { fired.add(wall) }
    } else if move is some(made) and @owed_after(made, wall) is some(at) {
      owed[wall] = at
    }
  }

  Plan { made_at, fired, owed }
}

// Lists the pattern's local times that are recent at this instant, and that some zone has reached.
fn local_times_near(schedule: Schedule, at: Moment) -> List<WallTime> {
  claim every wall: WallTime {
    result.has(wall)
      == (schedule.pattern.matches(wall)
        and reading_at(at, -max_offset) <= wall <= reading_at(at, max_offset))
  }

  var near = List<WallTime>()
  first = max(last_past_limit(at), calendar.first_minute)
  last = min(last_reached(at), calendar.last_minute)
  for wall in first..last + 1 {
    if schedule.pattern.matches(wall) { near.push(wall) }
  }

  near
}

// Whether the alarm knows that this time of its pattern has fired.
fn Alarm.recalls(self, wall: WallTime) -> Bool {
  claim if @schedule.pattern.matches(wall) { result == @has_fired_for(wall) }

  @plan.fired.has(wall) or @instants_for(wall).any(at => @plan.made_at < at <= @done_through())
}

// Lists the instants at which the plan has this local time due.
fn Alarm.instants_for(self, wall: WallTime) -> List<Moment> {
  claim result.is_sorted() and every at: Moment { result.has(at) == @plans(wall, at) }

  if @silences.has_pattern_time(wall) { return [] }
  if @plan.owed.get(wall) is some(at) { [at] } else { @schedule.instants_for(@zone, wall) }
}
