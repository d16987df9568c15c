// Shows each policy on the nights that Berlin's clocks change, and then takes three alarms on a
// trip.

import alarms { Alarm, Change, Gap, Pattern, Repeat, Schedule, Zone }
import time
import tzdata

fn instant(text: Str) -> Moment { time.parse(text) else panic("{text} isn't a timestamp") }

fn real_zone(name: Str) -> Zone {
  Zone.from_tz(tzdata.load(name) else panic("{name} isn't a zone"))
}

// Writes an instant as the clocks in a zone show it, such as "03:30 UTC+2".
fn clock_text(zone: Zone, at: Moment) -> Text {
  offset = zone.offset_at(at)
  local = time.time_of_day(at + offset)
  "{local.hour.zero_pad(2)}:{local.minute.zero_pad(2)} UTC{if offset < 0h { "" } else { "+" }}{offset / 1h}"
}

fn print_night(label: Str, schedule: Schedule, zone: Zone, evening: Moment) {
  times = schedule.between(zone, evening, evening + 12h).map(firing => clock_text(zone, firing.at))
  Console.print(
    "  {label.pad_end(9)}{if times.is_empty() { "doesn't fire" } else { times.join(" and ") }}"
  )
}

fn show_clock_changes() {
  (spring, autumn) = (instant("2027-03-28T01:00:00Z"), instant("2027-10-31T01:00:00Z"))
  berlin = Zone(1h, [Change { at: spring, offset: 2h }, Change { at: autumn, offset: 1h }])
  pattern = Pattern(hours: [2], minutes: [30])

  Console.print("An alarm for 02:30, when 02:00 becomes 03:00")
  for gap in Gap.all {
    print_night(gap.name, Schedule { pattern, gap, repeat: :first }, berlin, spring - 6h)
  }

  Console.print("An alarm for 02:30, when 03:00 becomes 02:00")
  for repeat in Repeat.all {
    print_night(repeat.name, Schedule { pattern, gap: :at_jump, repeat }, berlin, autumn - 6h)
  }
}

// Fires all that's due by now, and prints it in order of time. A program that waits would sleep
// until the earliest `next()` of its alarms, and then call this.
fn fire_due(edit named: Map<Text, Alarm>, here: Zone, now: Moment) {
  var fired = List<(Moment, Text)>()
  for name, edit alarm in named {
    while alarm.fire(now) is some(firing) { fired.push((firing.at, name)) }
  }

  for (at, name) in fired.sorted() {
    Console.print("  {time.date(at + here.offset_at(at))} {clock_text(here, at)}  {name}")
  }
}

fn show_trip() {
  (london, new_york) = (real_zone("Europe/London"), real_zone("America/New_York"))
  now = instant("2027-01-06T00:00:00Z")
  seven = Schedule { pattern: Pattern(hours: [7], minutes: [0]), gap: :at_jump, repeat: :first }
  weekdays = Pattern(hours: [15], minutes: [0], weekdays: [
    :monday,
    :tuesday,
    :wednesday,
    :thursday,
    :friday,
  ])

  var named = Map<Text, Alarm>()
  named["taxi (once, traveling)"] = Alarm(seven, london, now, :once, :traveling)
  named["pill (daily, traveling)"] = Alarm(seven, london, now, :recurring, :traveling)
  named["call (15:00 in London)"] = Alarm(Schedule { ..seven, pattern: weekdays }, london, now)

  Console.print("In London")
  landing = instant("2027-01-06T11:30:00Z")
  fire_due(edit named, london, landing)

  Console.print("In New York, after landing at {clock_text(new_york, landing)}")
  for _, edit alarm in named { alarm.travel(new_york, landing) }
  fire_due(edit named, new_york, landing + 36h)
}

fn main() {
  show_clock_changes()
  show_trip()
}
