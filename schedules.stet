// Turns a pattern's local times into instants, by a zone and the policies for gaps and repeats.

import ./calendar { WallTime, instant_of }
import ./patterns { Pattern }
import ./zones { Zone }

// What to do about a local time that the clocks jump over, such as 02:30 when 02:00 becomes 03:00.
pub type Gap =
  | skip     // Don't fire.
  | at_jump  // Fire as the clocks jump, at 03:00.
  | shifted  // Fire when it would have been that time without the jump, at 03:30.

// When to fire for a local time that the clocks show twice. If they show it more often than that,
// `second` is the last time, and `both` is every time.
pub type Repeat = first | second | both

pub data Schedule { pattern: Pattern, gap: Gap, repeat: Repeat }

// The rule itself: whether an alarm that's set for this local time is due at this instant.
internal spec fn Schedule.is_due_for(self, zone: Zone, wall: WallTime, at: Moment) -> Bool {
  if any shown: Moment { zone.shows(wall, shown) } {
    zone.shows(wall, at) and match @repeat {
      :first => every other: Moment {
        if zone.shows(wall, other) { at <= other }
      }
      :second => every other: Moment {
        if zone.shows(wall, other) { other <= at }
      }
      :both => true
    }
  } else {
    match @gap {
      :skip => false
      :at_jump => zone.first_passes(wall, at)
      :shifted => any jump: Moment {
        zone.first_passes(wall, jump) and at == instant_of(wall, zone.offset_at(jump - 1us))
      }
    }
  }
}

// Lists the instants at which an alarm that's set for this local time is due, in order.
internal fn Schedule.instants_for(self, zone: Zone, wall: WallTime) -> List<Moment> {
  claim every at: Moment { result.has(at) == @is_due_for(zone, wall, at) }

  // Nobody is woken twice, or not at all, unless that's what they chose.
  claim if @repeat is not :both { result.size <= 1 }
  claim if @gap is not :skip { result.size >= 1 }

  showings = zone.showings(wall)
  if showings.is_empty() {
    jump = zone.jump_over(wall)
    return match @gap {
      :skip => []
      :at_jump => [jump]
      :shifted => [instant_of(wall, zone.offset_at(jump - 1us))]
    }
  }

  match @repeat {
    :first => [showings[0]]
    :second => [showings[showings.size - 1]]
    :both => showings
  }
}
