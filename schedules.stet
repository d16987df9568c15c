// Turns a pattern's local times into instants, by a zone and the policies for gaps and repeats.

import bytes { Bytes }
import zone { LocalTime }
import ./calendar { Direction, WallTime, instant_of, reading_at }
import ./patterns { Pattern }
import ./silences { Silences }
import ./zones { Zone, max_offset }

// What to do about a local time that the clocks jump over, such as 02:30 when 02:00 becomes 03:00.
pub type Gap =
  | skip     // Don't fire.
  | at_jump  // Fire as the clocks jump, at 03:00.
  | shifted  // Fire when it would have been that time without the jump, at 03:30.

// When to fire for a local time that the clocks show twice. If they show it more often than that,
// `second` is the last time, and `both` is every time.
pub type Repeat = first | second | both

pub data Schedule { pattern: Pattern, gap: Gap, repeat: Repeat }

// An instant at which an alarm fires, and the local time that it fires for. A snooze names the
// local time of the firing before it.
pub type Firing { pub at: Moment, internal wall: WallTime, pub is_snooze: Bool = false }

pub Firing is Bytes
Firing is Equal

// Returns the local time that the alarm was set for, which the clocks may have skipped. If several
// are due at one instant, they make one firing, and this is the earliest of them.
pub fn Firing.local(self) -> LocalTime {
  claim result.date.at(result.time) == instant_of(@wall, 0h)

  calendar.local_time(@wall)
}

// The rule itself: whether an alarm that's set for this local time is due at this instant.
internal spec fn Schedule.is_due_for(self, zone: Zone, wall: WallTime, at: Moment) -> Bool {
  opaque

  if any shown: Moment { zone.shows(wall, shown) } {
    zone.shows(wall, at) and match @repeat {
      :first => every other: Moment {
        if zone.shows(wall, other) { at <= other }
      }
      :second => every other: Moment {
        if zone.shows(wall, other) { other <= at }
      }
      :both => true
    }
  } else {
    match @gap {
      :skip => false
      :at_jump => zone.first_passes(wall, at)
      :shifted => any jump: Moment {
        zone.first_passes(wall, jump) and at == instant_of(wall, zone.offset_at(jump - 1us))
      }
    }
  }
}

// Whether this local time is due at some instant, and at none that's later than this one.
internal spec fn Schedule.is_only_due_by(
  self,
  zone: Zone,
  wall: WallTime,
  through: Moment,
) -> Bool {
  (any at: Moment { @is_due_for(zone, wall, at) }) and every at: Moment {
    if @is_due_for(zone, wall, at) { at <= through }
  }
}

// Whether this local time is due at some instant that's later than this one.
internal spec fn Schedule.is_due_after(self, zone: Zone, wall: WallTime, after: Moment) -> Bool {
  any at: Moment { at > after and @is_due_for(zone, wall, at) }
}

// Lists the instants at which an alarm that's set for this local time is due, in order.
internal fn Schedule.instants_for(self, zone: Zone, wall: WallTime) -> List<Moment> {
  claim every at: Moment { result.has(at) == @is_due_for(zone, wall, at) }
  claim result.is_sorted()

  // Nobody is woken twice, or not at all, unless that's what they chose.
  claim if @repeat is not :both { result.size <= 1 }
  claim if @gap is not :skip { result.size >= 1 }

  showings = zone.showings(wall)
  if showings.is_empty() {
    jump = zone.jump_over(wall)
    return match @gap {
      :skip => []
      :at_jump => [jump]
      :shifted => [instant_of(wall, zone.offset_at(jump - 1us))]
    }
  }

  match @repeat {
    :first => [showings[0]]
    :second => [showings[showings.size - 1]]
    :both => showings
  }
}

// Whether this local time has been due by this instant, even once, or been dropped in a gap.
internal spec fn Schedule.is_gone_by(self, zone: Zone, wall: WallTime, now: Moment) -> Bool {
  opaque

  is_dropped = @gap is :skip and not (any shown: Moment { zone.shows(wall, shown) })
  any at: Moment {
    at <= now and (@is_due_for(zone, wall, at) or is_dropped and zone.first_passes(wall, at))
  }
}

// Returns the first instant at which this local time is due, or else the jump that drops it.
internal fn Schedule.goes_by_at(self, zone: Zone, wall: WallTime) -> Moment {
  claim every now: Moment { (result <= now) == @is_gone_by(zone, wall, now) }

  @instants_for(zone, wall).first() else zone.jump_over(wall)
}

// In any zone, a local time goes by within the largest offset of itself.
internal proof fn Schedule.goes_near_its_time(self, zone: Zone, wall: WallTime, now: Moment) {
  claim if now >= instant_of(wall, -max_offset) { @is_gone_by(zone, wall, now) }
  claim if now < instant_of(wall, max_offset) { not @is_gone_by(zone, wall, now) }

  prove every shown: Moment {
    if zone.shows(wall, shown) {
      any due: Moment { @is_due_for(zone, wall, due) }
    }
  } by {
    @due_if_shown(zone, wall, shown)
  }

  if not (any shown: Moment { zone.shows(wall, shown) }) {
    jump = zone.jump_over(wall)
    prove @gap is :skip
      or @is_due_for(zone, wall, jump)
      or @is_due_for(zone, wall, instant_of(wall, zone.offset_at(jump - 1us)))
  }
}

// A skipped time lies between what the clocks read just before its jump and just after it.
proof fn Schedule.due_by_its_jump(self, zone: Zone, wall: WallTime, at: Moment) {
  claim if @is_due_for(zone, wall, at) and not (any shown: Moment { zone.shows(wall, shown) }) {
    jump = zone.jump_over(wall)
    zone.is_past(wall, jump)
      and not zone.is_past(wall, jump - 1us)
      and (at == jump or at == instant_of(wall, zone.offset_at(jump - 1us)))
  }
}

// A local time is due within the largest offset of itself, and only once unless it's set for both.
internal proof fn Schedule.due_near_its_time(self, zone: Zone, wall: WallTime) {
  claim every at: Moment {
    if @is_due_for(zone, wall, at) {
      instant_of(wall, max_offset) <= at <= instant_of(wall, -max_offset)
    }
  } by {
    // A skipped time has no offset of its own, so it goes by those on either side of its jump.
    @due_by_its_jump(zone, wall, at)
  }

  claim every a: Moment {
    every b: Moment {
      if @repeat is not :both and @is_due_for(zone, wall, a) and @is_due_for(zone, wall, b) {
        a == b
      }
    }
  }
}

// No policy makes a local time due before the clocks have got to it.
internal proof fn Schedule.never_due_early(self, zone: Zone, wall: WallTime) {
  claim every at: Moment {
    if @is_due_for(zone, wall, at) { zone.reaches(wall, at) }
  }
}

// If the clocks show a local time, there's a first time that they do, and a last.
proof fn Schedule.due_if_shown(self, zone: Zone, wall: WallTime, at: Moment) {
  require zone.shows(wall, at)
  claim any due: Moment {
    @is_due_for(zone, wall, due) and zone.shows(wall, due) and (@repeat is :first or due >= at)
  }

  decreases max_offset.micros()
    + if @repeat is :first { -zone.offset_at(at).micros() } else { zone.offset_at(at).micros() }

  prove every other: Moment {
    if zone.shows(wall, other) and if @repeat is :first { other < at } else { other > at } {
      any due: Moment {
        @is_due_for(zone, wall, due) and zone.shows(wall, due) and (@repeat is :first or due >= at)
      }
    }
  } by {
    @due_if_shown(zone, wall, other)
  }
}

// What comes after an instant can put off a local time that's due by then, but can't cancel it.
internal proof fn Schedule.stays_due(self, zone: Zone, other: Zone, wall: WallTime, at: Moment) {
  require zone.agrees_with(other, at), @is_due_for(zone, wall, at)
  claim any later: Moment { later >= at and @is_due_for(other, wall, later) }

  if zone.shows(wall, at) {
    @due_if_shown(other, wall, at)
  } else {
    prove every shown: Moment {
      if other.shows(wall, shown) {
        any later: Moment { later >= at and @is_due_for(other, wall, later) }
      }
    } by {
      @due_if_shown(other, wall, shown)
    }
  }
}

// Whether this local time matches the pattern, and is due at this instant.
internal spec fn Schedule.fires(self, zone: Zone, wall: WallTime, at: Moment) -> Bool {
  @pattern.matches(wall) and @is_due_for(zone, wall, at)
}

// Whether no earlier local time is due at this firing's instant.
internal spec fn Schedule.names_earliest(self, zone: Zone, firing: Firing) -> Bool {
  every wall: WallTime {
    if @fires(zone, wall, firing.at) { firing.wall <= wall }
  }
}

// Returns the first firing that's later than `after`, or none if there's none by the end of 9999.
pub fn Schedule.next(self, zone: Zone, after: Moment) -> Firing? {
  claim if result is some(firing) { firing.at > after and @fires(zone, firing.wall, firing.at) }
  claim every wall: WallTime {
    every at: Moment {
      if at > after and @fires(zone, wall, at) { result is some(firing) and firing.at <= at }
    }
  }

  claim if result is some(firing) { @names_earliest(zone, firing) }

  @search(zone, after, :forward, Set(), Silences {})
}

// Returns the last firing that's earlier than `before`, or none if there's none since the year 0.
pub fn Schedule.previous(self, zone: Zone, before: Moment) -> Firing? {
  claim if result is some(firing) { firing.at < before and @fires(zone, firing.wall, firing.at) }
  claim every wall: WallTime {
    every at: Moment {
      if at < before and @fires(zone, wall, at) { result is some(firing) and firing.at >= at }
    }
  }

  claim if result is some(firing) { @names_earliest(zone, firing) }

  @search(zone, before, :backward, Set(), Silences {})
}

// Lists the firings that are later than `after` and no later than `through`, in order.
pub fn Schedule.between(self, zone: Zone, after: Moment, through: Moment) -> List<Firing> {
  claim terminates
  claim every j in 0..result.size {
    every i in 0..j { result[i].at < result[j].at }
  }

  claim every firing in result {
    after < firing.at <= through and @fires(zone, firing.wall, firing.at)
  }

  claim every firing in result { @names_earliest(zone, firing) }
  claim @all_are_listed(zone, after, through, result)

  var firings = List<Firing>(), at = after
  while @next(zone, at) is some(firing) and firing.at <= through {
    invariant at >= after
    invariant every listed in firings {
      after < listed.at <= min(at, through) and @fires(zone, listed.wall, listed.at)
    }

    invariant @all_are_listed(zone, after, at, firings)
    decreases through.micros() - at.micros()

    firings.push(firing)
    at = firing.at
  }

  firings
}

spec fn Schedule.all_are_listed(
  self,
  zone: Zone,
  after: Moment,
  through: Moment,
  firings: [Firing],
) -> Bool {
  every wall: WallTime {
    every at: Moment {
      if after < at <= through and @fires(zone, wall, at) {
        any firing in firings { firing.at == at }
      }
    }
  }
}

// Finds the nearest firing for any local time but those in `except` or `silences`.
//
// Around a change of offset, local times aren't due in their own order. So the search goes on past
// its first find, until no other local time could be due sooner. Away from a change, that's at
// once.
internal fn Schedule.search(
  self,
  zone: Zone,
  from: Moment,
  direction: Direction,
  except: Set<WallTime>,
  silences: Silences,
) -> Firing? {
  claim terminates
  claim if result is some(firing) {
    direction.precedes(from, firing.at)
      and @fires(zone, firing.wall, firing.at)
      and not except.has(firing.wall)
      and not silences.has_pattern_time(firing.wall)
      and not firing.is_snooze
  }

  claim every wall: WallTime {
    every at: Moment {
      if direction.precedes(from, at)
          and @fires(zone, wall, at)
          and not except.has(wall)
          and not silences.has_pattern_time(wall) {
        is_as_near(result, wall, at, direction)
      }
    }
  }

  var best: Firing? = none
  var start = @farthest_local_time(zone, from, direction.opposite())
  var limit = if direction is :forward { calendar.last_minute } else { calendar.first_minute }
  while @pattern.seek(start, limit, direction) is some(wall) {
    invariant every other: WallTime {
      every at: Moment {
        if direction.precedes(from, at)
            and @fires(zone, other, at)
            and not except.has(other)
            and not silences.has_pattern_time(other)
            and (direction.precedes(other, start) or direction.precedes(limit, other)) {
          is_as_near(best, other, at, direction)
        }
      }
    }

    decreases if direction is :forward {
      calendar.last_minute - start
    } else {
      start - calendar.first_minute
    }

    if silences.has_pattern_time(wall) {
      start = silences.exit(wall, direction)
      continue
    }

    if not except.has(wall) and @nearest_instant(zone, wall, from, direction) is some(at) {
      firing = Firing { at, wall }
      if firing.is_better_than(best, direction) {
        best = firing
        limit = @farthest_local_time(zone, at, direction)
      }
    }

    start = if direction is :forward { wall + 1 } else { wall - 1 }
  }

  best
}

spec fn is_as_near(best: Firing?, wall: WallTime, at: Moment, direction: Direction) -> Bool {
  best is some(firing)
    and not direction.precedes(at, firing.at)
    and if firing.at == at { firing.wall <= wall }
}

// A tie goes to the earlier local time, so that a firing is the same from either direction.
internal fn Firing.is_better_than(self, best: Firing?, direction: Direction) -> Bool {
  other = best else return true
  direction.precedes(@at, other.at) or @at == other.at and @wall < other.wall
}

fn Schedule.nearest_instant(
  self,
  zone: Zone,
  wall: WallTime,
  from: Moment,
  direction: Direction,
) -> Moment? {
  claim if result is some(found) {
    direction.precedes(from, found) and @is_due_for(zone, wall, found)
  }

  claim every at: Moment {
    if direction.precedes(from, at) and @is_due_for(zone, wall, at) {
      result is some(found) and not direction.precedes(at, found)
    }
  }

  instants = @instants_for(zone, wall)
  match direction {
    :forward => instants.first_where(at => at > from)
    :backward => instants.last_where(at => at < from)
  }
}

// Going forward, no local time after the result is due by this instant. Going backward, no local
// time before the result is due from this instant on.
fn Schedule.farthest_local_time(self, zone: Zone, edge: Moment, direction: Direction) -> Int {
  claim every wall: WallTime {
    every at: Moment {
      if @is_due_for(zone, wall, at) and not direction.precedes(edge, at) {
        not direction.precedes(result, wall)
      }
    }
  }

  (least, greatest) = zone.offsets_near(edge)
  prove every wall: WallTime {
    every at: Moment {
      if @is_due_for(zone, wall, at) {
        (at < edge or instant_of(wall, least) >= edge)
          and (at > edge or instant_of(wall, greatest) <= edge)
      }
    }
  } by {
    @due_by_its_jump(zone, wall, at)
  }

  reading_at(edge, if direction is :forward { greatest } else { least })
}
