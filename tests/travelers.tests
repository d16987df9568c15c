// Takes an alarm on journeys that are planned, changed and reported late, beside a model of it that
// watches a wall clock tick.

import alarms { Alarm, Anchor, Recurrence }
import bytes
import ./memory { Memory, ring_of }
import ./model { Due, Setting, Table, Timeline, instant, tick }

// A move is some ticks from now, so it's planned if that's positive, and reported late if it's not.
type Step = wait(Ticks) | move(Way, Notice, Table) | restart
type Way = travel | change_zone
type Ticks = Int where 0 <= it <= 60
type Notice = short(ShortNotice) | long_after(LongDelay)
type ShortNotice = Int where -8 <= it <= 30
type LongDelay = Int where 8 < it <= 150
type Steps = List<Step> where it.size <= 12

// The model only knows what's due within its reach, which is two days and more beyond `last_tick`.
const first_tick = -40
const last_tick = 100

// A time that's owed fires a microsecond after the last firing, so the memory can't count in ticks.
fn micros(ticks: Int) -> Int { tick.micros() * ticks }

fn all_due(setting: Setting, timeline: Timeline) -> List<Due> {
  setting.all_due(timeline).map(due => Due { at: micros(due.at), reading: micros(due.reading) })
}

test "an alarm agrees with the model, on any journey" (
  setting: Setting,
  home: Table,
  steps: Steps,
) {
  set_time_limit(120s)
  (recurrence, anchor) = (each(Recurrence.all), each(Anchor.all))
  var alarm = Alarm(setting.schedule(), home.zone(), instant(first_tick), recurrence, anchor)
  var timeline = home.timeline(), now = first_tick
  var model = Memory(setting.repeat, recurrence, micros(now), all_due(setting, timeline))
  for step in steps + [Step.wait(60), :wait(60), :wait(60)] {
    match step {
      :wait(ticks) => {
        now = min(now + ticks, last_tick)
        loop {
          expected = model.fire(micros(now))
          expect alarm.fire(instant(now)).map(ring_of) == expected
          if expected is none { break }
        }
      }
      :move(way, notice, destination) => {
        at = match notice {
          :short(ticks) => now + ticks
          :long_after(ticks) => now - ticks
        }

        match way {
          :travel => alarm.travel(destination.zone(), instant(at))
          :change_zone => alarm.change_zone(destination.zone(), instant(at))
        }

        if way is :change_zone or anchor is :traveling {
          timeline = timeline.then(destination.timeline(), at)
          model.move(all_due(setting, timeline), micros(at))
        }
      }
      :restart =>
        alarm = bytes.try_decode<Alarm>(bytes.encode(alarm)) else panic("it was just saved")
    }

    expect alarm.is_finished() == model.is_finished()
  }
}
