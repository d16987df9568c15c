// Times the searches on the largest real table, and on a made-up one that's as awkward as can be.

import alarms { Alarm, Change, Pattern, Schedule, Zone, every_hour, every_minute }
import time
import tzdata

fn time_it(label: Str, work: fn() -> Int) {
  start = Clock.monotonic()
  count = work()
  elapsed = Clock.monotonic() - start
  Console.print("{label}: {count} in {elapsed}, {elapsed.micros() * 1000 / count} ns each")
}

fn main() {
  now = time.Date { year: 2027, month: 1, day: 1 }.start_of_day()
  year = 24h * 365
  berlin = Zone.from_tz(tzdata.load("Europe/Berlin") else panic("tzdata has Berlin"))
  daily = Schedule { pattern: Pattern([2], [30]), gap: :shifted, repeat: :both }
  busy = Schedule { ..daily, pattern: Pattern(every_hour, every_minute) }
  rare = Schedule { ..daily, pattern: Pattern([2], [30], [:monday], days: [29], months: [2]) }

  time_it("Daily, through 9999", () => daily.between(berlin, now, now + year * 8000).size)
  time_it("Every minute, for a year", () => busy.between(berlin, now, now + year).size)
  time_it("Leap Mondays, through 9999", () => rare.between(berlin, now, now + year * 8000).size)

  time_it("Moves", () => {
    var alarm = Alarm(daily, berlin, now, anchor: :traveling)
    for day in 0..1000 { alarm.travel(berlin, now + 24h * day) }
    1000
  })

  today = time.date(now)
  for (label, last) in [("a week", today.plus_days(6)), ("a century", today.plus_months(1200))] {
    time_it("Pausing for {label}, and finding the next firing", () => {
      var alarm = Alarm(busy, berlin, now), found = 0
      for _ in 0..1000 {
        alarm.pause(today, last) catch _ { panic("the dates are in order") }
        if alarm.next() is not none { found += 1 }
      }

      found
    })
  }

  // Each minute, this zone swings between the largest offset and the smallest.
  swings = List.filled_by(1_000_000, i => Change {
    at: now + 1m * i,
    offset: if i % 2 == 0 { 26h } else { -26h },
  })

  wild = Zone(0h, swings) catch _ { panic("the table is valid") }
  time_it(
    "Every minute, in a wild zone",
    () => busy.between(wild, now + year, now + year + 1h).size,
  )
}
