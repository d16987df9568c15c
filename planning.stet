// What an alarm has to write down before a move, a silence or an edit changes when its times fire.

part of alarms

fn Alarm.recent_firings(self) -> Set<WallTime> {
  claim every wall: WallTime {
    result.has(wall)
      == (is_recent(wall, @done_through())
        and wall <= reading_at(@done_through(), max_offset)
        and @has_fired_for(wall))
  }

  var fired = @fired_by_earlier_patterns()
  fired.extend(local_times_near(@schedule, @done_through()).filter(wall => @recalls(wall)))
  fired
}

// Lists the pattern's local times that one zone could put before this instant, and another after
// it.
fn local_times_near(schedule: Schedule, at: Moment) -> List<WallTime> {
  claim every wall: WallTime {
    result.has(wall)
      == (schedule.pattern.matches(wall)
        and reading_at(at, -max_offset) <= wall <= reading_at(at, max_offset))
  }

  var near = List<WallTime>()
  for minute in reading_at(at, -max_offset)..reading_at(at, max_offset) + 1 {
    if WallTime.of(minute) is some(wall) and schedule.pattern.matches(wall) { near.push(wall) }
  }

  near
}

// The recent local times that have fired, and that an edit has since taken out of the pattern.
fn Alarm.fired_by_earlier_patterns(self) -> Set<WallTime> {
  @fired.filter(wall => is_recent(wall, @done_through()) and not @schedule.pattern.matches(wall))
}

// Whether the alarm knows that this time of its pattern has fired.
fn Alarm.recalls(self, wall: WallTime) -> Bool {
  claim if @schedule.pattern.matches(wall) { result == @has_fired_for(wall) }

  @fired.has(wall) or @instants_for(wall).any(at => @planned_at < at <= @done_through())
}

fn Alarm.instants_for(self, wall: WallTime) -> List<Moment> {
  claim result.is_sorted() and every at: Moment { result.has(at) == @plans(wall, at) }

  if @silences.has_pattern_time(wall) { return [] }
  if @owed.get(wall) is some(at) { [at] } else { @schedule.instants_for(@zone, wall) }
}

// Whether a local time is no earlier than the minute that the slowest clocks read at this instant.
fn is_recent(wall: WallTime, at: Moment) -> Bool { wall >= reading_at(at, -max_offset) }

// Whether it's one of the pattern's local times, and some zone could make it due after this
// instant. Nothing older is owed, since an alarm soon forgets whether those have fired.
fn can_still_fire(schedule: Schedule, wall: WallTime, after: Moment) -> Bool {
  schedule.pattern.matches(wall) and wall > reading_at(after, -max_offset)
}
