// Takes an alarm through moves, snoozes, silences and edits, beside a model of it. What's due is
// found by trying each reading in every period of the journey, so that alarms can be set for any
// minute, and offsets and changes can be a microsecond off. Calls are dated around the setting, the
// last firing and the next. Instants, offsets and readings are all counted in microseconds from
// tick 0.

import alarms { Change, Zone }
import time
import ./memory { ring_of }
import ./model { Due, Offset, Setting, Tick, instant, tick }
import ./pairs { Pair, Ticks, Way, end, first_tick, last_tick, micros_of, moment, start }

table Skew      | micros: Int {
  exact         | 0
  just_after    | 1
  just_before   | -1
  seconds_after | 30_000_000
  seven_minutes | 420_000_000
}

// Some ticks, and then a little more or less.
fn micros(ticks: Int, skew: Skew) -> Int { micros_of(ticks) + skew.micros }

data Place { first: (Offset, Skew), changes: Changes }
type Changes = Map<(Tick, Skew), (Offset, Skew)> where it.size <= 3

// A stretch of time that has one offset. It lasts until the next one begins.
data Period { from: Int, offset: Int }

fn offset_micros(offset: (Offset, Skew)) -> Int {
  micros(offset.0.ticks(), offset.1).clamp((-26h).micros(), 26h.micros())
}

fn Place.periods(self) -> List<Period> {
  changes =
    @changes.map((at, offset) => Period { from: micros(at.0, at.1), offset: offset_micros(offset) })
  [Period { from: Int.min_value(), offset: offset_micros(@first) }]
    + changes.sorted_by(period => period.from)
}

fn Place.zone(self) -> Zone {
  periods = @periods()
  Zone(periods[0].offset * 1us, periods[1..].map(period => Change {
    at: moment(period.from),
    offset: period.offset * 1us,
  }))
}

fn joined(journey: [Period], destination: [Period], at: Int) -> List<Period> {
  arrival = destination.last_where(period => period.from <= at) else panic("one has no beginning")
  journey.filter(period => period.from < at)
    + [Period { from: at, offset: arrival.offset }]
    + destination.filter(period => period.from > at)
}

// When one reading is due, by trying it in every period.
fn instants(setting: Setting, journey: [Period], reading: Int) -> List<Int> {
  var shown = List<Int>()
  for i, period in journey {
    until = journey.get(i + 1)?.from else Int.max_value()
    if period.from <= reading - period.offset < until { shown.push(reading - period.offset) }
  }

  if not shown.is_empty() {
    return match setting.repeat {
      :first => shown.first_items(1)
      :second => shown.last_items(1)
      :both => shown
    }
  }

  for i in 1..journey.size {
    (jump, before, after) = (journey[i].from, journey[i - 1].offset, journey[i].offset)
    if jump + before <= reading < jump + after {
      return match setting.gap {
        :skip => []
        :at_jump => [jump]
        :shifted => [reading - before]
      }
    }
  }

  panic("a reading is either shown or jumped over")
}

// These readings include all that any offset could make due from the first tick through the last.
fn readings(setting: Setting, past: Int) -> List<Int> {
  var all = List<Int>()
  for quarter in first_tick - 110..last_tick + 110 {
    if setting.is_set_for(quarter) { all.push((tick * quarter + 1m * past).micros()) }
  }

  all
}

fn all_due(setting: Setting, past: Int, journey: [Period]) -> List<Due> {
  var all = List<Due>()
  for reading in readings(setting, past) {
    for at in instants(setting, journey, reading) { all.push(Due { at, reading }) }
  }

  all.sorted_by(due => (due.at, due.reading))
}

// `fire_one` is a caller that moves or restarts before it has caught up.
type Step = wait(Ticks) | fire_one | move(Way, Dated, Place) | restart
type Steps = List<Step> where it.size <= 12
type Past = Int where 0 <= it < 15

data Dated { near: Landmark, ticks: Notice, skew: Skew }
type Landmark = set | last_firing | next_firing | now
type Notice = Int where -30 <= it <= 30

// An alarm and its model, with what it takes to work out what's due.
type Life {
  pair: Pair,
  setting: Setting,
  past: Past,
  journey: List<Period>,
  paused: Set<Day> = Set(),
}

fn Life.new(setting: Setting, past: Past, home: Place) -> Life {
  journey = home.periods()
  pair = Pair(setting.schedule(past), home.zone(), all_due(setting, past, journey))
  Life { pair, setting, past, journey }
}

fn Life.date(self, dated: Dated) -> Int {
  micros(dated.ticks, dated.skew) + match dated.near {
    :set => start
    :last_firing => @pair.model.done
    :next_firing => @pair.model.next()?.at else @pair.now
    :now => @pair.now
  }
}

fn Life.step(edit self, step: Step) {
  match step {
    :wait(ticks) => @pair.wait(ticks)
    :fire_one => @pair.fire_one()
    :move(way, dated, destination) => {
      at = @date(dated)
      if @pair.follows(way) { @journey = joined(@journey, destination.periods(), at) }
      @pair.move(way, destination.zone(), at, all_due(@setting, @past, @journey))
    }
    :restart => @pair.restart()
  }

  @pair.check_is_finished()
  @check_pauses()
}

// A paused day is listed while any of it is within the limit, and a listed day is silent
// throughout.
fn Life.check_pauses(self) {
  pauses = @pair.alarm.pauses()
  for day in -2..=2 {
    date = date_of(day)
    if pauses.any(pause => pause.first <= date <= (pause.last else date)) {
      expect @pair.model.silent.has_all(Set.of(@readings_on(Days { first: day, last: day })))
    } else if @paused.has(day) {
      expect @pair.model.last is some(last) and (24h * (day + 1) - 1m + 26h).micros() <= last.at
    }
  }
}

test "an alarm agrees with the model to the microsecond, however late a move is reported" (
  setting: Setting,
  past: Past,
  home: Place,
  steps: Steps,
) {
  set_time_limit(120s)
  var life = Life(setting, past, home)
  for step in steps + [Step.wait(60), :wait(60), :wait(60)] { life.step(step) }
}

type PutOff =
  | snooze(Dated, Length, Skew)
  | snooze_now(Length, Skew)
  | dismiss
  | skip
  | pause(Days)
  | resume(Dated, Days)

type Length = Int where -1 <= it <= 96
type PutOffs = List<PutOff> where it.size <= 3
type Turns = List<(PutOffs, Step)> where it.size <= 12

// Day 0 begins at tick 0.
data Days { first: Day, last: Day? }
type Day = Int where -2 <= it <= 2

fn date_of(day: Day) -> time.Date { time.date(instant(0) + 24h * day) }

fn Days.are_in_order(self) -> Bool { @first <= (@last else @first) }

fn Days.all(self) -> Set<Day> {
  var days = Set<Day>()
  for day in @first..=(@last else 2) { days.add(day) }
  days
}

// This has all that any pattern could allow, since an edit may bring them into use.
fn Life.readings_on(self, days: Days) -> List<Int> {
  readings(Setting { ..@setting, quarters: 0, hours: 0, days: :daily }, @past).filter(reading => {
    day = reading.floor_div(24h.micros())
    days.first <= day <= (days.last else day)
  })
}

fn Life.put_off(edit self, call: PutOff) {
  match call {
    :snooze(dated, ticks, skew) => @snooze(@date(dated), micros(ticks, skew))
    :snooze_now(ticks, skew) => @snooze(@pair.now, micros(ticks, skew))
    :dismiss => {
      @pair.alarm.dismiss()
      @pair.model.dismiss()
    }
    :skip => {
      // The model doesn't know all that's due after the end.
      if @pair.model.next() is some(due) and due.at <= end {
        expect @pair.alarm.skip().map(ring_of) == @pair.model.skip()
      }
    }
    :pause(days) => {
      var is_accepted = true
      @pair.alarm.pause(date_of(days.first), days.last.map(date_of)) catch _ { is_accepted = false }
      expect is_accepted == days.are_in_order()
      @pair.model.silence(@readings_on(days))
      @paused.add_all(days.all())
    }
    :resume(dated, days) => @resume(@date(dated), days)
  }
}

fn Life.resume(edit self, now: Int, days: Days) {
  var is_accepted = true
  @pair.alarm.resume(moment(now), date_of(days.first), days.last.map(date_of)) catch _ {
    is_accepted = false
  }

  expect is_accepted == days.are_in_order()

  // A reading is dropped when it would have fired at the jump.
  judge = Setting { ..@setting, gap: if @setting.gap is :skip { :at_jump } else { @setting.gap } }
  cutoff = max(now, @pair.model.last?.at else now)
  to_come =
    @readings_on(days).filter(reading => instants(judge, @journey, reading).all(at => at > cutoff))
  @paused = @paused.difference(days.all())
  @pair.model.lift(all_due(@setting, @past, @journey), to_come)
}

fn Life.snooze(edit self, now: Int, length: Int) {
  var is_accepted = true
  @pair.alarm.snooze(moment(now), length * 1us) catch _ { is_accepted = false }
  expect is_accepted == @pair.model.snooze(now, length)
}

test "an alarm agrees with the model, however it's put off" (
  setting: Setting,
  past: Past,
  home: Place,
  turns: Turns,
) {
  set_time_limit(120s)
  var life = Life(setting, past, home)
  for (calls, step) in turns {
    for call in calls { life.put_off(call) }
    life.step(step)
  }

  for step in [Step.restart, :wait(60), :wait(60), :wait(60), :restart] { life.step(step) }
}

// Only the setting's pattern is used. Most dates would be refused, so an edit needn't have one.
data Edit { dated: Dated?, setting: Setting }
type TurnsWithEdits = List<(PutOffs, Edit?, Step)> where it.size <= 12

fn Life.edit(edit self, call: Edit) {
  now = call.dated.map(dated => @date(dated)) else @pair.now
  setting = Setting { ..call.setting, gap: @setting.gap, repeat: @setting.repeat }

  // The model doesn't know all that's due after the end.
  if now > end { return }
  var is_accepted = true
  pattern = setting.schedule(@past).pattern
  @pair.alarm.edit(moment(now), pattern) catch _ { is_accepted = false }
  expect is_accepted == @pair.model.edit(all_due(setting, @past, @journey), now)
  if is_accepted { @setting = setting }
}

test "an alarm agrees with the model, however it's edited" (
  setting: Setting,
  past: Past,
  home: Place,
  turns: TurnsWithEdits,
) {
  set_time_limit(120s)
  var life = Life(setting, past, home)
  for (calls, change, step) in turns {
    for call in calls { life.put_off(call) }
    if change is some(call) { life.edit(call) }
    life.step(step)
  }

  for step in [Step.restart, :wait(60), :wait(60), :wait(60), :restart] { life.step(step) }
}
