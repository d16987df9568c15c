// Takes an alarm on journeys that are planned, changed and reported late, beside a model of it.
// What's due is found by watching a wall clock tick by quarter hours.

import ./model { Due, Setting, Table, Timeline }
import ./pairs { Pair, Ticks, Way, micros_of }

// A move is some ticks from now, so it's planned if that's positive, and reported late if it's not.
type Step = wait(Ticks) | move(Way, Notice, Table) | restart
type Notice = short(ShortNotice) | long_after(LongDelay)
type ShortNotice = Int where -8 <= it <= 30
type LongDelay = Int where 8 < it <= 150
type Steps = List<Step> where it.size <= 12

// The clock only shows what's due within its reach, which is two days and more beyond the last
// tick. A time that's owed fires a microsecond after the last firing, so the memory can't count in
// ticks.
fn all_due(setting: Setting, timeline: Timeline) -> List<Due> {
  setting.all_due(timeline)
    .map(due => Due { at: micros_of(due.at), reading: micros_of(due.reading) })
}

test "an alarm agrees with the model, on any journey" (
  setting: Setting,
  home: Table,
  steps: Steps,
) {
  set_time_limit(120s)
  var timeline = home.timeline()
  var pair = Pair(setting.schedule(), home.zone(), all_due(setting, timeline))
  for step in steps + [Step.wait(60), :wait(60), :wait(60)] {
    match step {
      :wait(ticks) => pair.wait(ticks)
      :move(way, notice, destination) => {
        now = pair.now / micros_of(1)
        at = match notice {
          :short(ticks) => now + ticks
          :long_after(ticks) => now - ticks
        }

        if pair.follows(way) { timeline = timeline.then(destination.timeline(), at) }
        pair.move(way, destination.zone(), micros_of(at), all_due(setting, timeline))
      }
      :restart => pair.restart()
    }

    pair.check_is_finished()
  }
}
