// Tables of offset changes, and what they do to a local time: show it once, repeat it or skip it.

import zone as tz
import ./calendar { WallTime, instant_of }
import ./guesses { Guesses }

// The most that a zone can be ahead of UTC or behind it. It covers all that RFC 8536 recommends for
// real zones, and it limits how far from an instant a search has to look.
pub const max_offset = 26h

// From this instant on, the local time is UTC plus this offset.
pub data Change { at: Moment, offset: Duration }

pub type ZoneError = offset_too_large(Duration) | two_changes_at(Moment)

pub ZoneError is Shown {
  fn text(self) -> Text {
    match self {
      :offset_too_large(offset) => "an offset of {offset} is over {max_offset / 1h} hours from UTC"
      :two_changes_at(at) => "there are two changes at {at}"
    }
  }
}

fn is_offset(offset: Duration) -> Bool { -max_offset <= offset <= max_offset }

// The changes cut time into periods, which are numbered from 0 for the one before the first change.
// They're frozen so that any number of alarms can share one table.
pub type Zone {
  pub readonly first: Duration,
  pub readonly changes: Frozen<List<Change>>,
  guesses: Guesses,
}
  claim is_offset(@first) and @changes.all(change => is_offset(change.offset))
  claim every j in 0..@changes.size {
    every i in 0..j { @changes[i].at < @changes[j].at }
  }

Zone is Equal

// A saved table is read through `Zone.new`, since testing the claims above would compare every pair
// of changes.
pub data Table { first_micros: Int, changes: List<(Moment, Int)>, guesses: List<Moment> = [] }

pub Zone is StandIn {
  fn stand_in(self) -> Table {
    Table {
      first_micros: @first.micros(),
      changes: @changes.map(change => (change.at, change.offset.micros())),
      guesses: @guesses.edges,
    }
  }

  is_lossless = true
  rejection = "must be a valid table of offsets"

  fn from_stand_in(take table: Table) -> Zone? {
    claim every zone: Zone {
      if identical(zone.stand_in(), old table) { identical(result, some(zone)) }
    }

    changes = table.changes.map(((at, micros)) => Change { at, offset: micros * 1us })
    zone = Zone(table.first_micros * 1us, changes) catch _ { return none }
    Zone { ..zone, guesses: try Guesses.from_edges(table.guesses) }
  }
}

// The first offset applies until the earliest change, and the latest change lasts forever. The
// changes can be in any order.
pub fn Zone.new(first: Duration, changes: [Change] = []) -> Zone fails ZoneError {
  claim succeeds
    == (-26h <= first <= 26h
      and changes.all(change => -26h <= change.offset <= 26h)
      and every j in 0..changes.size {
        every i in 0..j { changes[i].at != changes[j].at }
      })

  claim if succeeds {
    result.first == first and is_permutation(result.changes.value, changes)
  }

  claim every at: Moment {
    if succeeds { not result.is_guess(at) }
  }

  if not is_offset(first) { fail :offset_too_large(first) }
  in_order = changes.sorted_by(change => change.at)
  for i, change in in_order {
    if not is_offset(change.offset) { fail :offset_too_large(change.offset) }
    if i > 0 and in_order[i - 1].at == change.at { fail :two_changes_at(change.at) }
  }

  Zone { first, changes: Frozen.of(in_order), guesses: Guesses() }
}

// Makes a table from one of the library's zones, such as `tzdata.load("Europe/Berlin")` returns. By
// default it has every change through the year 9999, which is about 16,000 for a zone with summer
// time. If you give `through`, the offset at that instant lasts forever, but only as a guess, so an
// alarm can ring at the wrong hour. Ask `first_guess` when that begins, and renew the table before
// then with `Alarm.change_zone`.
pub fn Zone.from_tz(source: tz.Zone, through: Moment? = none) -> Zone fails ZoneError {
  claim terminates
  claim every instant: Moment {
    if succeeds {
      result.is_guess(instant) == (through is some(cut) and instant > cut)
    }
  }

  start = instant_of(calendar.first_minute, max_offset)
  var changes = List<Change>(), at = start
  while source.next_change(at) is some(next) and next <= (through else next) {
    decreases (1 << 59) - at.micros()  // No Moment is later than that.

    changes.push(Change { at: next, offset: Duration.from_seconds(source.offset_at(next).seconds) })
    at = next
  }

  zone = Zone(Duration.from_seconds(source.offset_at(start).seconds), changes)
  if through is some(cut) { Zone { ..zone, guesses: Guesses.after(cut) } } else { zone }
}

// Returns the time that's kept by someone who leaves this zone for another at this instant. Going
// east makes a gap and going west makes a repeat, just as a change within one zone does.
pub fn Zone.then(self, destination: Zone, at: Moment) -> Zone {
  claim every instant: Moment {
    result.offset_at(instant)
      == if instant < at { @offset_at(instant) } else { destination.offset_at(instant) }
  }

  claim every instant: Moment {
    result.is_guess(instant)
      == if instant < at { @is_guess(instant) } else { destination.is_guess(instant) }
  }

  // The table only gains a change of its own where the clocks really do change.
  claim every change in result.changes.value {
    @changes.has(change)
      or destination.changes.has(change)
      or change.offset != @offset_at(change.at - 1us)
  }

  kept = @changes.partition_point(change => change.at < at)
  offset = destination.offset_at(at)
  arrival: List<Change> = if offset == @offset_in(kept) { [] } else { [Change { at, offset }] }
  changes = @changes[..kept] + arrival + destination.changes[destination.period_at(at)..]
  Zone {
    first: @first,
    changes: Frozen.of(changes),
    guesses: @guesses.then(destination.guesses, at),
  }
}

fn Zone.period_at(self, at: Moment) -> Size {
  claim result <= @changes.size
  claim every i in 0..@changes.size { (i < result) == (@changes[i].at <= at) }

  @changes.partition_point(change => change.at <= at)
}

fn Zone.offset_in(self, period: Size) -> Duration {
  require period <= @changes.size

  if period == 0 { @first } else { @changes[period - 1].offset }
}

// Returns the offset of the latest change that isn't after this instant.
pub fn Zone.offset_at(self, at: Moment) -> Duration {
  claim is_offset(result)
  claim if @changes.all(change => change.at > at) { result == @first }
  claim every i, change in @changes.value {
    if change.at <= at and (i + 1 == @changes.size or at < @changes[i + 1].at) {
      result == change.offset
    }
  }

  @offset_in(@period_at(at))
}

// Returns the first instant, from this one on, whose offset is a guess because it's from past a
// table's cut.
pub fn Zone.first_guess(self, from: Moment) -> Moment? {
  claim if result is some(first) { first >= from and @is_guess(first) }
  claim every at: Moment {
    if at >= from and @is_guess(at) { result is some(first) and first <= at }
  }

  @guesses.first_from(from)
}

internal spec fn Zone.is_guess(self, at: Moment) -> Bool { @guesses.has(at) }

// Returns the least and the greatest offset that are in force around this instant. It looks as far
// each way as two offsets can differ.
internal fn Zone.offsets_near(self, at: Moment) -> (Duration, Duration) {
  claim is_offset(result.0) and is_offset(result.1)
  claim every near: Moment {
    if at - max_offset * 2 <= near <= at + max_offset * 2 {
      result.0 <= @offset_at(near) <= result.1
    }
  }

  start = @period_at(at - max_offset * 2)
  var least = @offset_in(start), greatest = least
  for period in start..@period_at(at + max_offset * 2) + 1 {
    invariant is_offset(least) and is_offset(greatest)
    invariant every seen in start..period { least <= @offset_in(seen) <= greatest }

    least = min(least, @offset_in(period))
    greatest = max(greatest, @offset_in(period))
  }

  (least, greatest)
}

// Whether the zone's clocks turn to this local time at this instant.
internal spec fn Zone.shows(self, wall: WallTime, at: Moment) -> Bool {
  at == instant_of(wall, @offset_at(at))
}

// Whether the zone's clocks read later than this local time at this instant.
internal spec fn Zone.is_past(self, wall: WallTime, at: Moment) -> Bool {
  at > instant_of(wall, @offset_at(at))
}

// Whether this is the first instant at which the zone's clocks read later than this local time.
internal spec fn Zone.first_passes(self, wall: WallTime, at: Moment) -> Bool {
  @is_past(wall, at) and every earlier: Moment {
    if earlier < at { not @is_past(wall, earlier) }
  }
}

// Whether the zone's clocks have read this local time, or a later one, by this instant.
internal spec fn Zone.reaches(self, wall: WallTime, through: Moment) -> Bool {
  any at: Moment { at <= through and (@shows(wall, at) or @is_past(wall, at)) }
}

// Whether two zones have the same offsets up to this instant, and at it.
internal spec fn Zone.agrees_with(self, other: Zone, through: Moment) -> Bool {
  every at: Moment {
    if at <= through { @offset_at(at) == other.offset_at(at) }
  }
}

// Lists the instants at which the clocks turn to this local time, in order. There are none if it's
// skipped, and several if it's repeated.
internal fn Zone.showings(self, wall: WallTime) -> List<Moment> {
  claim every at: Moment { result.has(at) == @shows(wall, at) }
  claim every j in 0..result.size {
    every i in 0..j { result[i] < result[j] }
  }

  var found = List<Moment>()
  for period in @period_at(instant_of(wall, max_offset))
      ..@period_at(instant_of(wall, -max_offset)) + 1 {
    invariant every at: Moment {
      found.has(at) == (@shows(wall, at) and @period_at(at) < period)
    }

    // Each period shows the time at most once, and the periods are in order.
    invariant every j in 0..found.size {
      every i in 0..j { found[i] < found[j] }
    }

    at = instant_of(wall, @offset_in(period))
    has_begun = period == 0 or @changes[period - 1].at <= at
    has_ended = period < @changes.size and @changes[period].at <= at
    if has_begun and not has_ended { found.push(at) }
  }

  found
}

// Returns the instant at which the clocks first jump over a local time that they never show.
internal fn Zone.jump_over(self, wall: WallTime) -> Moment {
  proved require every at: Moment { not @shows(wall, at) }
  claim @first_passes(wall, result)

  var at = instant_of(wall, max_offset), period = @period_at(at)
  while at <= instant_of(wall, @offset_in(period)) {
    invariant period == @period_at(at)
    decreases @changes.size - period

    // There's another change to come, or else the clocks would go on to show the time.
    prove not @shows(wall, instant_of(wall, @offset_in(period)))
    at = @changes[period].at
    period += 1
  }

  at
}
