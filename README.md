# alarms

A Stet package for alarms that are set by local time, and fire correctly through skipped hours,
repeated hours and changes of time zone. It never reads a clock or waits: you pass it the time.

Add it to your project with `stet add PATH/TO/THIS/FOLDER local/alarms`.

## When does it fire?

```stet
import time
import local/alarms { Change, Pattern, Schedule, Zone }

fn utc(text: Str) -> Moment { time.parse(text) else panic("that isn't a timestamp") }

fn main() {
  // A zone is a first offset from UTC and a table of changes. This is Berlin in 2027.
  spring = Change { at: utc("2027-03-28T01:00:00Z"), offset: 2h }
  autumn = Change { at: utc("2027-10-31T01:00:00Z"), offset: 1h }
  berlin = Zone(1h, [spring, autumn])

  schedule = Schedule { pattern: Pattern(hours: [2], minutes: [30]), gap: :at_jump, repeat: :first }
  if schedule.next(berlin, utc("2027-03-27T12:00:00Z")) is some(firing) {
    Console.print("{firing.local()} fires at {firing.at}")
  }
}
```
```text
2027-03-28T02:30:00 fires at 2027-03-28T01:00:00.000Z
```

| Policy | An alarm for 02:30 fires |
|-|-|
| `gap: :skip` | not at all, when 02:00 becomes 03:00 |
| `gap: :at_jump` | at 03:00, as the clocks jump |
| `gap: :shifted` | at 03:30, when it would have been 02:30 |
| `repeat: :first` | at the first 02:30, when 03:00 becomes 02:00 |
| `repeat: :second` | at the second |
| `repeat: :both` | at both |

| Call | What it does |
|-|-|
| `Pattern(hours, minutes, weekdays, days, months)` | Lists what each field allows. A time has to match all five, and the last three allow anything by default. `every_hour` and `every_minute` are ready-made lists. |
| `Zone(first, changes)` | Makes a zone from your own table. |
| `Zone.from_tz(zone, through)` | Makes one from `tzdata.load` or `zone.local`. The table runs to the year 9999, unless you end it sooner with `through`. |
| `zone.then(destination, at)` | Joins two zones into a journey, which is itself a zone. |
| `schedule.next(zone, after)` | Finds the first firing that's later than an instant. |
| `schedule.previous(zone, before)` | Finds the last firing that's earlier than an instant. |
| `schedule.between(zone, after, through)` | Lists the firings in a span. |

## Alarms that remember, and travel

An `Alarm` keeps track of what has fired. It's `:recurring` or `:once`, and either `:tied` to its
zone or `:traveling` with its owner. The defaults are `:recurring` and `:tied`.

```stet
import time
import tzdata
import local/alarms { Alarm, Pattern, Schedule, Zone }

fn real(name: Str) -> Zone { Zone.from_tz(tzdata.load(name) else panic("there's no such zone")) }

fn main() {
  midnight = time.Date { year: 2027, month: 1, day: 6 }.start_of_day()
  seven = Schedule { pattern: Pattern(hours: [7], minutes: [0]), gap: :at_jump, repeat: :first }
  var alarm = Alarm(seven, real("Europe/London"), midnight, :recurring, :traveling)

  while alarm.fire(midnight + 11h) is some(firing) { Console.print("Fired at {firing.at}") }

  // It's 06:00 in New York, but this morning's 07:00 has already fired.
  alarm.travel(real("America/New_York"), midnight + 11h)
  if alarm.next() is some(firing) { Console.print("Next at {firing.at}") }
}
```
```text
Fired at 2027-01-06T07:00:00.000Z
Next at 2027-01-07T12:00:00.000Z
```

| Call | What it does |
|-|-|
| `alarm.next()` | Returns the coming firing, so that you know how long to sleep. |
| `alarm.fire(now)` | Returns the oldest firing that's due, and records it. Call it until it returns none. |
| `alarm.travel(destination, at)` | Moves a traveling alarm, as of any instant, past or future. A tied alarm ignores it. |
| `alarm.change_zone(destination, at)` | Moves any alarm, as when its zone's table is revised. |
| `alarm.last`, `alarm.is_finished()` | Give its latest firing, and whether it's a once-only alarm that has fired. |

Going east makes a gap and going west makes a repeat, and the alarm's policies apply to those too.
For `:second` to wait for the destination's occurrence, announce the move before the first one fires.

To ask for "the next time that the clock shows this", use a `:once` alarm with `repeat: :both`. With
`:first`, an occurrence from before the alarm was set counts as the first, so its repeat is passed over.

A move takes effect at its date, however late it's reported. What has fired stays as it was, and only
`:both` fires for that local time again. A local time is *owed* if it has never fired, and the corrected
journey has it last due after the alarm was set but no later than its last firing. It fires at the move
or a microsecond after the last firing, whichever is later. Several make one firing, which names the
earliest.

**An alarm only looks back 26 hours.** A local time is only owed if its date and time is later than the
last firing's UTC date and time less 26 hours. Older ones never fire. So after a firing at 09:00 UTC on
7 January, 07:01 on the 6th can be owed, in any zone, and 07:00 can't.

To keep an alarm across restarts, save `bytes.encode(alarm)` whenever it fires or moves, and read it
with `bytes.try_decode<Alarm>`. That includes its zone's table, so `through` makes it much smaller.
The reader returns none if the alarm's pattern, table or memory makes no sense. There's no checksum,
so it can't notice damage that leaves another sensible alarm, such as one for a different minute.

demo/main.stet shows every policy and a trip. By bench/main.stet, finding a daily alarm's next firing
in a real zone takes about half a microsecond. NOTES.md has the finer rules.

## What's proved

These hold for every pattern, table and instant, and every local time from the year 0 to 9999. They
rely on std's calendar and its binary format, and assume that memory doesn't run out.

**Patterns and zones**
- A pattern matches just the dates and times that its lists allow, with each weekday on its real
  dates. `every_hour`, `every_minute` and the defaults leave nothing out.
- A pattern is refused only if a list is empty, a value is out of range or there's no such date, and
  a table only if an offset is over 26 hours or two changes share an instant. Those always are.
- A journey has the first zone's offsets until the move, and the destination's from then on. The
  move itself only adds to the table if it changes the offset.

**Schedules**
- A local time that occurs more than once is due at the first, the last or all of its occurrences, as
  chosen. One that never occurs is due when its gap policy says, and is only dropped by `:skip`. None
  is due before the clocks have got to it.
- `next` and `previous` return the nearest instant at which a matching local time is due, and none
  only if there isn't one. `between` lists all of those in its span, strictly in order. Each firing
  names the earliest local time that's due at its instant. These searches always end.

**Each call of an alarm**
- A new alarm waits for exactly its schedule's later firings. `fire` gives the earliest that it's
  waiting for once that's due, and a recurring alarm goes on waiting for all the later ones.
- A move joins the destination to the alarm's journey at its date, whatever has fired since.
  Traveling leaves a tied alarm just as it was.
- Until an alarm has fired, a move leaves it just as if it had been set with the whole journey known.
- After a move, whether it's announced, sudden or reported late, each local time fires exactly when
  the whole journey has it due, with two exceptions. One that has fired stays silent, unless it's set
  for `:both`. One that's owed, within the 26 hours, fires at the move or a microsecond after the last
  firing, whichever is later, unless it was already going to fire sooner.
- An alarm that's saved is read back equal to what it was.

**An alarm's whole life,** which is any firings, moves and restarts, in any order (proved.stet)
- Its journey is the one that was reported. Each instant has the offset of the latest report that's
  dated then or earlier.
- Its firing instants increase strictly, and a once-only alarm fires at most once.
- Unless it's set for `:both`, no local date and time fires twice.
- No local time is lost. If the journey has one due since the alarm was set, it has fired or the alarm
  is waiting for it, unless a once-only alarm has finished, or the time was already past the 26-hour
  limit when a move came that was dated at or before the last firing.
- None is made up. An alarm only waits for a local time that the journey has due since it was set.

**Whatever bytes are read,** an alarm that comes of them keeps the rules above for each call, its
instants increase strictly from its last firing, and if it's once-only it fires at most once. Its
pattern and its table are valid, and its memory fits them. The reader checks that on every read. It
isn't proved that some real history led to that alarm, since it keeps no record of earlier plans.
So the reader believes that a local time has fired if any zone's clocks could have got to it.

No index or arithmetic in the package can fail.

## What's only tested

- Copying a real zone's table, which is compared with the `zone` library in ten awkward zones.
- That a pattern which is accepted matches some time, since every date falls on each weekday.
- That the reader's test of a pattern is as strict as `Pattern`'s own, which is tried on every bit.
- That alarms which the first version saved are still read, which is tried on one.
- Which error a refusal gives, and that an alarm is `:recurring` and `:tied` by default.

The claims could share a mistake with the code, so tests/ also compares the code with plain models. One
watches a wall clock tick in generated zones. Another takes every kind of alarm on generated journeys
to the microsecond, with restarts, and with moves that are dated before, at and after the last firing.
