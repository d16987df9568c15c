// Gives an alarm and its model the same calls, and expects the same answers. Each test that uses it
// has its own way of finding what's due, and passes that in. Instants are in microseconds from
// tick 0.

import alarms { Alarm, Anchor, Recurrence, Schedule, Zone }
import bytes
import ./memory { Memory, ring_of }
import ./model { Due, instant, tick }

// The alarm is set at the first tick, and isn't followed past the last.
pub const first_tick = -40
pub const last_tick = 100
pub const start = micros_of(first_tick)
pub const end = micros_of(last_tick)

pub fn micros_of(ticks: Int) -> Int { tick.micros() * ticks }
pub fn moment(at: Int) -> Moment { instant(0) + at * 1us }

pub type Ticks = Int where 0 <= it <= 60
pub type Way = travel | change_zone

pub type Pair { pub alarm: Alarm, pub model: Memory, pub readonly now: Int }

// A test that makes a Pair runs for every kind of alarm. `all` is what's due at home.
pub fn Pair.new(schedule: Schedule, home: Zone, all: [Due]) -> Pair {
  (recurrence, anchor) = (each(Recurrence.all), each(Anchor.all))
  Pair {
    alarm: Alarm(schedule, home, moment(start), recurrence, anchor),
    model: Memory(schedule.repeat, recurrence, start, all),
    now: start,
  }
}

// Lets some time pass, and takes all that's due.
pub fn Pair.wait(edit self, ticks: Ticks) {
  @now = min(@now + micros_of(ticks), end)
  loop {
    expected = @model.fire(@now)
    expect @alarm.fire(moment(@now)).map(ring_of) == expected
    if expected is none { break }
  }
}

pub fn Pair.fire_one(edit self) {
  expect @alarm.fire(moment(end)).map(ring_of) == @model.fire(end)
  @now = max(@now, @model.done)
}

// Whether a move that's reported in this way should change the journey.
pub fn Pair.follows(self, way: Way) -> Bool { way is :change_zone or @alarm.anchor is :traveling }

// `all` is what's due on the journey afterward.
pub fn Pair.move(edit self, way: Way, destination: Zone, at: Int, all: [Due]) {
  match way {
    :travel => @alarm.travel(destination, moment(at))
    :change_zone => @alarm.change_zone(destination, moment(at))
  }

  if @follows(way) { @model.move(all, at) }
}

pub fn Pair.restart(edit self) {
  @alarm = bytes.try_decode<Alarm>(bytes.encode(@alarm)) else panic("it was just saved")
}

pub fn Pair.check_is_finished(self) { expect @alarm.is_finished() == @model.is_finished() }
