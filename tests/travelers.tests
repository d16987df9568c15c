// Takes an alarm on journeys that are planned, changed and reported late, beside a model that keeps
// a list of what it still has to fire and never forgets what it has fired.

import alarms { Alarm }
import bytes
import ./model { Due, Setting, Table, Timeline, in_ticks, instant }

// A move is some ticks from now, so it's planned if that's positive, and reported late if it's not.
type Step = wait(Ticks) | move(Notice, Table) | restart
type Ticks = Int where 0 <= it <= 60
type Notice = Int where -8 <= it <= 30
type Steps = List<Step> where it.size <= 12

// The model only knows what's due within its reach, which is two days and more beyond `last_tick`.
const first_tick = -40
const last_tick = 100

data Model {
  setting: Setting,
  timeline: Timeline,
  done: Int,
  waiting: List<Due>,
  fired: Set<Int> = Set(),
}

fn Model.new(setting: Setting, timeline: Timeline) -> Model {
  waiting = setting.all_due(timeline).filter(due => due.at > first_tick)
  Model { setting, timeline, done: first_tick, waiting }
}

fn Model.fire(edit self, now: Int) -> Due? {
  first = copy try @waiting.first()
  if first.at > now { return none }
  for due in @waiting {
    if due.at == first.at { @fired.add(due.reading) }
  }

  @waiting.retain(due => due.at > first.at)
  @done = first.at
  first
}

fn Model.move(edit self, destination: Timeline, at: Int) {
  @timeline = @timeline.then(destination, at)
  all = @setting.all_due(@timeline)
  var waiting =
    all.filter(due => due.at > @done and (@setting.repeat is :both or not @fired.has(due.reading)))

  // Nothing that was waiting is dropped, unless it has fired or the gap policy skips it.
  (kept, unskipped) = (Set.of(waiting.map(due => due.reading)), Set.of(all.map(due => due.reading)))
  for due in @waiting {
    if unskipped.has(due.reading) and not kept.has(due.reading) and not @fired.has(due.reading) {
      waiting.push(Due { at: min(due.at, at), reading: due.reading })
    }
  }

  @waiting = waiting.sorted_by(due => (due.at, due.reading))
}

test "a traveling alarm agrees with the model" (setting: Setting, home: Table, steps: Steps) {
  set_time_limit(120s)
  var alarm = Alarm(setting.schedule(), home.zone(), instant(first_tick), anchor: :traveling)
  var model = Model(setting, home.timeline()), now = first_tick
  for step in steps + [Step.wait(60), :wait(60), :wait(60)] {
    match step {
      :wait(ticks) => {
        now = min(now + ticks, last_tick)
        loop {
          expected = model.fire(now)
          expect alarm.fire(instant(now)).map(in_ticks) == expected
          if expected is none { break }
        }
      }
      :move(notice, destination) => {
        // An earlier move would take effect a microsecond after `done`, which isn't on a tick.
        at = max(now + notice, model.done + 1)
        alarm.travel(destination.zone(), instant(at))
        model.move(destination.timeline(), at)
      }
      :restart =>
        alarm = bytes.try_decode<Alarm>(bytes.encode(alarm)) else panic("it was just saved")
    }
  }
}
