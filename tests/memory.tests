// A plain model of an alarm, which keeps a list of what it still has to fire and never forgets what
// it has fired. It's told when each reading is due, in whatever unit the test counts time.

import alarms { Recurrence, Repeat }
import ./model { Due }

pub type Memory {
  repeat: Repeat,
  recurrence: Recurrence,
  set_at: Int,
  pub readonly done: Int,
  waiting: List<Due>,
  fired: Set<Int> = Set(),
}

pub fn Memory.new(repeat: Repeat, recurrence: Recurrence, now: Int, all: [Due]) -> Memory {
  Memory { repeat, recurrence, set_at: now, done: now, waiting: all.filter(due => due.at > now) }
}

pub fn Memory.is_finished(self) -> Bool { @recurrence is :once and not @fired.is_empty() }

// A move takes effect at its date, unless something has fired since then.
pub fn Memory.start_of_move(self, at: Int) -> Int {
  if @fired.is_empty() or at > @done { at } else { @done + 1 }
}

pub fn Memory.next(self) -> Due? {
  if @is_finished() { none } else { @waiting.first() }
}

pub fn Memory.fire(edit self, now: Int) -> Due? {
  first = try @next()
  if first.at > now { return none }
  for due in @waiting {
    if due.at == first.at { @fired.add(due.reading) }
  }

  @waiting.retain(due => due.at > first.at)
  @done = first.at
  first
}

// `all` is what's due on the journey, once it has a move at this instant.
pub fn Memory.move(edit self, all: [Due], at: Int) {
  var waiting =
    all.filter(due => due.at > @done and (@repeat is :both or not @fired.has(due.reading)))

  // Nothing that was waiting is dropped, unless it has fired or the journey no longer has it due
  // since the alarm was set.
  kept = Set.of(waiting.map(due => due.reading))
  owed = Set.of(all.filter(due => due.at > @set_at).map(due => due.reading))
  for due in @waiting {
    if owed.has(due.reading) and not kept.has(due.reading) and not @fired.has(due.reading) {
      waiting.push(Due { at: min(due.at, at), reading: due.reading })
    }
  }

  @waiting = waiting.sorted_by(due => (due.at, due.reading))
}
