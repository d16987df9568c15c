// A plain model of an alarm, which keeps a list of what it still has to fire and never forgets what
// it has fired. It's told when each reading is due, and counts time in microseconds from tick 0.

import alarms { Firing, Recurrence, Repeat }
import ./model { Due, in_micros }

pub data Ring { due: Due, is_snooze: Bool = false }

pub fn ring_of(firing: Firing) -> Ring {
  Ring { due: in_micros(firing), is_snooze: firing.is_snooze }
}

pub type Memory {
  repeat: Repeat,
  recurrence: Recurrence,
  begins_at: Int,  // When it was set or last edited.
  pub readonly done: Int,
  waiting: List<Due>,
  fired: Set<Int> = Set(),
  pub readonly last: Due? = none,
  snoozed: Due? = none,
  pub readonly silent: Set<Int> = Set(),
}

pub fn Memory.new(repeat: Repeat, recurrence: Recurrence, now: Int, all: [Due]) -> Memory {
  Memory { repeat, recurrence, begins_at: now, done: now, waiting: all.filter(due => due.at > now) }
}

fn Memory.has_had_its_turn(self) -> Bool { @recurrence is :once and not @fired.is_empty() }

pub fn Memory.is_finished(self) -> Bool { @has_had_its_turn() and @snoozed is none }

// The next scheduled firing.
pub fn Memory.next(self) -> Due? {
  if @has_had_its_turn() { none } else { @waiting.first() }
}

pub fn Memory.fire(edit self, now: Int) -> Ring? {
  var rings = List<Ring>()
  if @next() is some(due) { rings.push(Ring { due }) }
  if @snoozed is some(due) { rings.push(Ring { due, is_snooze: true }) }
  first = try rings.min_by(ring => (ring.due.at, ring.is_snooze))
  if first.due.at > now { return none }
  for due in @waiting {
    if due.at == first.due.at and not first.is_snooze { @fired.add(due.reading) }
  }

  @waiting.retain(due => due.at > first.due.at)
  @done = max(@done, first.due.at)
  @last = first.due
  @snoozed = none
  first
}

// Returns false if it's refused.
pub fn Memory.snooze(edit self, now: Int, length: Int) -> Bool {
  last = @last else return false
  if now < last.at or length <= 0 or length > 24h.micros() { return false }
  @snoozed = Due { ..last, at: now + length }
  true
}

pub fn Memory.dismiss(edit self) { @snoozed = none }

pub fn Memory.silence(edit self, readings: [Int]) {
  @silent.extend(readings)
  @waiting = @waiting.filter(due => not @silent.has(due.reading))
}

pub fn Memory.skip(edit self) -> Ring? {
  first = try @next()
  @silence(@waiting.filter(due => due.at == first.at).map(due => due.reading))
  Ring { due: first }
}

// `all` is what's due on the journey.
pub fn Memory.lift(edit self, all: [Due], readings: [Int]) {
  lifted = @silent.intersection(Set.of(readings))
  @silent = @silent.difference(lifted)
  back = all.filter(
    due => lifted.has(due.reading)
      and due.at > @done
      and (@repeat is :both or not @fired.has(due.reading))
  )
  @waiting = (@waiting + back).sorted_by(due => (due.at, due.reading))
}

// `all` is what's due on the journey, once it has a move at this instant.
pub fn Memory.move(edit self, all: [Due], at: Int) {
  var waiting =
    all.filter(due => due.at > @done and (@repeat is :both or not @fired.has(due.reading)))

  // Nothing that was waiting is dropped, unless it has fired or the journey no longer has it due
  // since the alarm was set or last edited.
  kept = Set.of(waiting.map(due => due.reading))
  since_set = Set.of(all.filter(due => due.at > @begins_at).map(due => due.reading))
  missed = since_set.difference(kept).difference(@fired)
  soonest = max(at, @done + 1)
  for due in @waiting {
    if missed.has(due.reading) { waiting.push(Due { ..due, at: min(due.at, soonest) }) }
  }

  // What wasn't waiting is owed too, unless it's 26 hours or more before the last firing.
  was_waiting = Set.of(@waiting.map(due => due.reading))
  for reading in missed.difference(was_waiting) {
    if reading > @done - 26h.micros() { waiting.push(Due { at: soonest, reading }) }
  }

  waiting.retain(due => not @silent.has(due.reading))
  @waiting = waiting.sorted_by(due => (due.at, due.reading))
}

// `all` is what the new pattern has due on the journey. Returns false if it's refused.
pub fn Memory.edit(edit self, all: [Due], now: Int) -> Bool {
  if now < @begins_at or now < (@last?.at else now) { return false }
  @begins_at = now
  @done = now
  @waiting = all.filter(
    due => due.at > now
      and not @silent.has(due.reading)
      and (@repeat is :both or not @fired.has(due.reading))
  )
  true
}
