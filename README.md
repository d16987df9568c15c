# alarms

A Stet package for alarms that are set by local time, and fire correctly through skipped hours,
repeated hours and changes of time zone. It never reads a clock or waits: you pass it the time.

Add it to your project with `stet add PATH/TO/THIS/FOLDER local/alarms`.

## When does it fire?

```stet
import time
import local/alarms { Change, Pattern, Schedule, Zone }

fn utc(text: Str) -> Moment { time.parse(text) else panic("that isn't a timestamp") }

fn main() {
  // A zone is a first offset from UTC and a table of changes. This is Berlin in 2027.
  spring = Change { at: utc("2027-03-28T01:00:00Z"), offset: 2h }
  autumn = Change { at: utc("2027-10-31T01:00:00Z"), offset: 1h }
  berlin = Zone(1h, [spring, autumn])

  schedule = Schedule { pattern: Pattern(hours: [2], minutes: [30]), gap: :at_jump, repeat: :first }
  if schedule.next(berlin, utc("2027-03-27T12:00:00Z")) is some(firing) {
    Console.print("{firing.local()} fires at {firing.at}")
  }
}
```
```text
2027-03-28T02:30:00 fires at 2027-03-28T01:00:00.000Z
```

| Policy | An alarm for 02:30 fires |
|-|-|
| `gap: :skip` | not at all, when 02:00 becomes 03:00 |
| `gap: :at_jump` | at 03:00, as the clocks jump |
| `gap: :shifted` | at 03:30, when it would have been 02:30 |
| `repeat: :first` | at the first 02:30, when 03:00 becomes 02:00 |
| `repeat: :second` | at the second |
| `repeat: :both` | at both |

| Call | What it does |
|-|-|
| `Pattern(hours, minutes, weekdays, days, months)` | Lists what each field allows. A time has to match all five, and the last three allow anything by default. `every_hour` and `every_minute` are ready-made lists. |
| `Zone(first, changes)` | Makes a zone from your own table. |
| `Zone.from_tz(zone, through)` | Makes one from `tzdata.load` or `zone.local`. The table runs to the year 9999, unless you end it sooner with `through`. |
| `zone.then(destination, at)` | Joins two zones into a journey, which is itself a zone. |
| `schedule.next(zone, after)` | Finds the first firing that's later than an instant. |
| `schedule.previous(zone, before)` | Finds the last firing that's earlier than an instant. |
| `schedule.between(zone, after, through)` | Lists the firings in a span. |

## Alarms that remember, and travel

An `Alarm` keeps track of what has fired. It's `:recurring` or `:once`, and either `:tied` to its
zone or `:traveling` with its owner. The defaults are `:recurring` and `:tied`.

```stet
import time
import tzdata
import local/alarms { Alarm, Pattern, Schedule, Zone }

fn real(name: Str) -> Zone { Zone.from_tz(tzdata.load(name) else panic("there's no such zone")) }

fn main() {
  midnight = time.Date { year: 2027, month: 1, day: 6 }.start_of_day()
  seven = Schedule { pattern: Pattern(hours: [7], minutes: [0]), gap: :at_jump, repeat: :first }
  var alarm = Alarm(seven, real("Europe/London"), midnight, :recurring, :traveling)

  while alarm.fire(midnight + 11h) is some(firing) { Console.print("Fired at {firing.at}") }

  // It's 06:00 in New York, but this morning's 07:00 has already fired.
  alarm.travel(real("America/New_York"), midnight + 11h)
  if alarm.next() is some(firing) { Console.print("Next at {firing.at}") }
}
```
```text
Fired at 2027-01-06T07:00:00.000Z
Next at 2027-01-07T12:00:00.000Z
```

| Call | What it does |
|-|-|
| `alarm.next()` | Returns the coming firing, so that you know how long to sleep. |
| `alarm.fire(now)` | Returns the oldest firing that's due, and records it. Call it until it returns none. |
| `alarm.travel(destination, at)` | Moves a traveling alarm, now or ahead of time. A tied alarm ignores it. |
| `alarm.change_zone(destination, at)` | Moves any alarm, as when its zone's table is revised. |
| `alarm.last`, `alarm.is_finished()` | Give its latest firing, and whether it's a once-only alarm that has fired. |

Going east makes a gap and going west makes a repeat, and the alarm's policies apply to those too.
For `:second` to wait for the destination's occurrence, announce the move before the first one fires.

To keep an alarm across restarts, save `bytes.encode(alarm)` whenever it fires or moves, and read it
with `bytes.try_decode<Alarm>`. That includes its zone's table, so `through` makes it much smaller.

demo/main.stet shows every policy and a trip. By bench/main.stet, finding a daily alarm's next firing
in a real zone takes about half a microsecond. NOTES.md has the finer rules.

## What's proved

These hold for every pattern, table and instant.

- A local time that occurs more than once is due at the first, the last or all of its occurrences, as
  chosen. One that never occurs is due when its gap policy says, and is only dropped by `:skip`.
- A schedule's `next` and `previous` return the nearest instant at which a matching local time is due,
  and none only if there isn't one. `between` lists all of those in its span, strictly in order. These
  searches always end.
- A journey has the first zone's offsets until the move, and the destination's from then on. So does
  an alarm that moves. Traveling leaves a tied alarm just as it was.
- Whatever calls are made, with whatever zones and instants, an alarm's firing instants increase
  strictly, and a once-only alarm fires at most once.
- Unless an alarm is set for `:both`, no two of its firings name the same local date and time.
- A new alarm waits for exactly its schedule's later firings, and `fire` gives the earliest that it's
  waiting for. After a move, it's still waiting for each local time that had yet to fire, unless
  `:skip` now drops it.
- No index or arithmetic in the package can fail.

## What's only tested

- Splitting a local time into its date, hour and minute, and which local time a firing names when
  several are due at once.
- Exactly when each local time fires after an unplanned move. Generated journeys are compared with a
  model that watches a wall clock tick, as are the searches in generated zones.
- Copying a real zone's table, which is compared with the `zone` library in ten awkward zones.
- Which patterns and tables are refused.
- Saving and restoring an alarm.
