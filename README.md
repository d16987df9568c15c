# alarms

This is a Stet package for alarms that are set by local time, such as 07:00 on weekdays. It works out
when they fire, even on the nights that the clocks skip or repeat an hour, and when their owner changes
time zone. It never reads a clock or waits. Your app passes it the time, and does the ringing.

Add it to your project with `stet add PATH/TO/THIS/FOLDER local/alarms`.

## Set an alarm, take its firings and save it

```stet
import bytes
import time { Date }
import tzdata
import local/alarms { Alarm, Pattern, Schedule, Zone }

fn main() {
  // Set an alarm for 07:00 each day in Berlin. A real app would get `now` from its clock.
  berlin = Zone.from_tz(tzdata.load("Europe/Berlin") else panic("there's no such zone"))
  seven = Schedule { pattern: Pattern(hours: [7], minutes: [0]), gap: :at_jump, repeat: :first }
  var now = Date { year: 2027, month: 3, day: 27 }.start_of_day()
  var alarm = Alarm(seven, berlin, now)

  // Two days later, take each firing that's due. The clocks went forward on the 28th.
  now += 48h
  while alarm.fire(now) is some(firing) { Console.print("{firing.local()} fired at {firing.at}") }

  // Keep these bytes in your app's storage, and read them back after a restart.
  saved = bytes.encode(alarm)
  restored = bytes.try_decode<Alarm>(saved) else panic("the saved alarm is damaged")
  if restored.next() is some(firing) { Console.print("Sleep until {firing.at}") }
}
```
```text
2027-03-27T07:00:00 fired at 2027-03-27T06:00:00.000Z
2027-03-28T07:00:00 fired at 2027-03-28T05:00:00.000Z
Sleep until 2027-03-29T05:00:00.000Z
```

| Call | What it does |
|-|-|
| `Alarm(schedule, zone, now, recurrence, anchor)` | Sets an alarm, which only fires later than `now`. It's `:recurring` or `:once`, and either `:tied` to its zone or `:traveling` with its owner. The defaults are `:recurring` and `:tied`. |
| `alarm.next()` | Returns the coming firing, so that you know how long to sleep. |
| `alarm.fire(now)` | Returns the oldest firing that's due, and records it. Call it until it returns none. |
| `alarm.last` | Gives its latest firing. |
| `alarm.is_finished()` | Says whether it's a once-only alarm that has fired and has no snooze waiting. |

Save the alarm whenever a call changes it, or a restart will repeat its firings. To tell whether a call
did, keep a copy from before, and save if `alarm != before`. Equal alarms behave alike, though two that
behave alike needn't be equal. Patterns, schedules, zones and firings can be compared too. The reader
returns none if a saved alarm's pattern, table or memory makes no sense.

The next sections describe the other calls. Read [the limits](#limits) before you ship, and see
[what's proved](#whats-proved) for what you can rely on. NOTES.md has the finer rules.

## Patterns, zones and schedules

A *pattern* says which local times an alarm is for, and a *zone* is a table of offsets from UTC. A
*schedule* is a pattern with two policies, for the times that the clocks skip and those that they repeat.

| Policy | An alarm for 02:30 fires |
|-|-|
| `gap: :skip` | not at all, when 02:00 becomes 03:00 |
| `gap: :at_jump` | at 03:00, as the clocks jump |
| `gap: :shifted` | at 03:30, when it would have been 02:30 |
| `repeat: :first` | at the first 02:30, when 03:00 becomes 02:00 |
| `repeat: :second` | at the second |
| `repeat: :both` | at both |

You can ask a schedule when it fires without setting an alarm. Local times that are due at the same
instant make one firing, which names the earliest of them.

```stet
import time
import local/alarms { Change, Pattern, Schedule, Zone }

fn utc(text: Str) -> Moment { time.parse(text) else panic("that isn't a timestamp") }

fn main() {
  // A zone is a first offset from UTC and a table of changes. This is Berlin in 2027.
  spring = Change { at: utc("2027-03-28T01:00:00Z"), offset: 2h }
  autumn = Change { at: utc("2027-10-31T01:00:00Z"), offset: 1h }
  berlin = Zone(1h, [spring, autumn])

  schedule = Schedule { pattern: Pattern(hours: [2], minutes: [30]), gap: :at_jump, repeat: :first }
  if schedule.next(berlin, utc("2027-03-27T12:00:00Z")) is some(firing) {
    Console.print("{firing.local()} fires at {firing.at}")
  }
}
```
```text
2027-03-28T02:30:00 fires at 2027-03-28T01:00:00.000Z
```

| Call | What it does |
|-|-|
| `Pattern(hours, minutes, weekdays, days, months)` | Lists what each field allows. A time has to match all five, and the last three allow anything by default. `every_hour` and `every_minute` are ready-made lists. |
| `pattern.hours()`, `.minutes()`, `.weekdays()`, `.days()`, `.months()` | Give those lists back, in rising order with no duplicates, and with Monday first. |
| `Zone(first, changes)` | Makes a zone from your own table. Its offsets have to be within 26 hours of UTC. |
| `Zone.from_tz(zone, through)` | Makes one from `tzdata.load` or `zone.local`. The table runs to the year 9999, unless you [cut it](#a-table-thats-cut-has-to-be-renewed) with `through`. |
| `zone.first_guess(from)` | Finds the first instant from then on whose offset is from past a cut. |
| `zone.then(destination, at)` | Joins two zones into a *journey*, which is itself a zone. |
| `schedule.next(zone, after)` | Finds the first firing that's later than an instant. |
| `schedule.previous(zone, before)` | Finds the last firing that's earlier than an instant. |
| `schedule.between(zone, after, through)` | Lists the firings in a span. |

With `:first`, an occurrence from before the alarm was set counts as the first, so its repeat is passed
over. To ask for the next time that the clock shows some time, use a `:once` alarm with `repeat: :both`.

demo/main.stet shows every policy and a trip. By bench/main.stet, finding a daily alarm's next firing
in a real zone takes about half a microsecond.

## Traveling

```stet
import time
import tzdata
import local/alarms { Alarm, Pattern, Schedule, Zone }

fn real(name: Str) -> Zone { Zone.from_tz(tzdata.load(name) else panic("there's no such zone")) }

fn main() {
  midnight = time.Date { year: 2027, month: 1, day: 6 }.start_of_day()
  seven = Schedule { pattern: Pattern(hours: [7], minutes: [0]), gap: :at_jump, repeat: :first }
  var alarm = Alarm(seven, real("Europe/London"), midnight, :recurring, :traveling)

  while alarm.fire(midnight + 11h) is some(firing) { Console.print("Fired at {firing.at}") }

  // It's 06:00 in New York, but this morning's 07:00 has already fired.
  alarm.travel(real("America/New_York"), midnight + 11h)
  if alarm.next() is some(firing) { Console.print("Next at {firing.at}") }
}
```
```text
Fired at 2027-01-06T07:00:00.000Z
Next at 2027-01-07T12:00:00.000Z
```

| Call | What it does |
|-|-|
| `alarm.travel(destination, at)` | Moves a traveling alarm, as of any instant, past or future. A tied alarm ignores it. |
| `alarm.change_zone(destination, at)` | Moves any alarm, as when its zone's table is revised. |

Going east makes a gap and going west makes a repeat, and the alarm's policies apply to those too.
For `:second` to wait for the destination's occurrence, announce the move before the first one fires.

A move takes effect at its date, however late it's reported, and even if that's before the alarm was set.
What has fired stays as it was, and only `:both` fires for that local time again.

A local time is *owed* if it has never fired, and the corrected journey has it last due after the alarm
was set or last edited, but no later than its last firing. If it's within
[the 26-hour limit](#an-alarm-only-looks-back-26-hours), it fires at the move or a microsecond after the
last firing, whichever is later.

## Snoozing, skipping, pausing and editing

```stet
import time { Date }
import local/alarms { Alarm, Pattern, Schedule, Zone }

fn january(day: Int) -> Date { Date { year: 2027, month: 1, day } }

fn ring(edit alarm: Alarm, now: Moment) {
  while alarm.fire(now) is some(firing) {
    Console.print("{if firing.is_snooze { "Snooze" } else { "Alarm" }} at {firing.at}")
  }
}

fn main() {
  midnight = january(6).start_of_day()
  seven = Schedule { pattern: Pattern(hours: [7], minutes: [0]), gap: :at_jump, repeat: :first }
  var alarm = Alarm(seven, Zone(0h), midnight)

  // Take ten more minutes.
  ring(edit alarm, midnight + 7h)
  alarm.snooze(midnight + 7h, 10m)
  ring(edit alarm, midnight + 7h + 10m)

  // Take a week off.
  alarm.pause(january(7), january(13))
  if alarm.next() is some(firing) { Console.print("Next at {firing.at}") }

  // Get up earlier when it's over.
  alarm.edit(midnight + 8h, Pattern(hours: [6], minutes: [30]))
  if alarm.next() is some(firing) { Console.print("Now at {firing.at}") }
}
```
```text
Alarm at 2027-01-06T07:00:00.000Z
Snooze at 2027-01-06T07:10:00.000Z
Next at 2027-01-14T07:00:00.000Z
Now at 2027-01-14T06:30:00.000Z
```

| Call | What it does | When it fails, and changes nothing |
|-|-|-|
| `alarm.snooze(now, length)` | Fires again exactly that much later, in place of any waiting snooze. `alarm.snoozed_until` says when. | It gives a `SnoozeError` if the alarm has never fired, `now` is before the last firing, the length is zero, negative or over 24 hours, or no instant is that late. |
| `alarm.dismiss()` | Cancels any waiting snooze. | |
| `alarm.skip()` | Silences every local time that the next scheduled firing stands for, and returns that firing, if there is one. | |
| `alarm.pause(first, last)` | Silences every local time on those dates, both included. Without `last`, it has no end. Pauses add up. | It gives `DatesOutOfOrder` if the last date is before the first. |
| `alarm.resume(now, first, last)` | Lifts the skips and pauses on those dates, for the times that are still to come. | It fails as `pause` does. |
| `alarm.pauses()` | Lists the paused dates in order, joined where they touch. Each `Pause` has a `first` and a `last`, which is none if it has no end. | |
| `alarm.edit(now, pattern)` | Replaces the pattern after `now`. `alarm.edited_at` says when that was last done. | It gives an `EditError` if `now` is before the alarm was set, was last edited or last fired. |

**A snooze** comes from `next` and `fire` like any firing. It has `is_snooze` set, and names the local
time of the firing before it. A scheduled firing that comes no later cancels it.

**A silenced local date and time** gives no scheduled firing at any occurrence, in any zone, and is never
owed. A pause goes by the local time's own date, and not the date on which it would ring. It costs the
same however long it is. Silences leave a waiting snooze alone.

**A resume** leaves a time silent if it has been due, even once, or been dropped in a gap. It judges that
at `now` or the last firing, whichever is later, by the journey as then known. A time that it lifts is
like any other, so it still fires or is owed if a later report shows that it was due before the resume.

**The list of pauses** only has a date if all of it is silent whatever the pattern, so it has neither a
skip nor a date that's partly resumed. A date that's resumed when all of it has gone by stays listed. So
if you pause the 7th to the 13th, and resume them all at noon on the 9th, it still has the 7th and the 8th.

**An edit** drops every scheduled firing that's due at or before `now`, by either pattern, even one that's
owed, hasn't been taken, or is put there by a later report. So call `fire` first if you want those. The
alarm keeps its other settings, its journey with any planned moves, its pauses and any waiting snooze. A
skip stays with its own local date and time, and silences no other. What has fired stays fired, so an edit
doesn't revive a once-only alarm, and only `:both` repeats a local time.

## Limits

### An alarm only looks back 26 hours

A local time is only owed if its date and time is later than the last firing's UTC date and time less
26 hours. Older ones never fire. So after a firing at 09:00 UTC on 7 January, 07:01 on the 6th can be
owed, in any zone, and 07:00 can't. To lose none, report a move before you take the firings that follow it.

When all of a paused date is past this limit, any skip, pause or resume may drop it from the list.

### A move cancels the moves that are planned after it

`travel` and `change_zone` cancel any move that's planned for their instant or later, since nothing tells a
revised table from a trip that's called off. To keep a trip, join the revised table to the alarm's own
journey at the instant that you leave.

```stet
import time { Date }
import local/alarms { Alarm, Pattern, Schedule, Zone }

fn main() {
  midnight = Date { year: 2027, month: 1, day: 6 }.start_of_day()
  seven = Schedule { pattern: Pattern(hours: [7], minutes: [0]), gap: :at_jump, repeat: :first }
  var alarm = Alarm(seven, Zone(0h), midnight, :recurring, :traveling)
  departure = midnight + 48h
  alarm.travel(Zone(-5h), departure)

  // Home is revised to UTC+1. On its own, that table would call off the trip.
  revised = Zone(1h)
  alarm.change_zone(revised.then(alarm.zone, departure), midnight + 1h)
  while alarm.fire(midnight + 72h) is some(firing) { Console.print("Fired at {firing.at}") }
}
```
```text
Fired at 2027-01-06T06:00:00.000Z
Fired at 2027-01-07T06:00:00.000Z
Fired at 2027-01-08T12:00:00.000Z
```

Your app has to remember the departure, since a journey only has offsets. Everything from then on stays
as it was, so if a trip home is planned too, report it again with the revised table.

### Each saved alarm has its own table

A saved alarm includes its zone's table, which is about 245 KB for all of Berlin. Alarms that are set with
one `Zone` share it in memory, but each alarm that's read back holds its own copy, so 10,000 of those take
about 2.4 GB. To make that much smaller, cut the table with `through`.

### A table that's cut has to be renewed

The offset at a table's cut lasts forever, so past the cut an alarm can ring at the wrong hour. With Berlin
cut in January, 07:00 rings at 08:00 local time in July.

Each offset after the cut is a *guess*, which `first_guess` tells you of. So ask whenever your app wakes,
and renew the table before the guesses begin, with `change_zone` and a later cut. That's a move, so
[keep any planned trip](#a-move-cancels-the-moves-that-are-planned-after-it).

```stet
import time { Date }
import tzdata
import local/alarms { Alarm, Pattern, Schedule, Zone }

fn berlin_for_a_year(now: Moment) -> Zone {
  source = tzdata.load("Europe/Berlin") else panic("there's no such zone")
  Zone.from_tz(source, through: now + 24h * 365)
}

fn main() {
  midnight = Date { year: 2027, month: 1, day: 6 }.start_of_day()
  seven = Schedule { pattern: Pattern(hours: [7], minutes: [0]), gap: :at_jump, repeat: :first }
  var alarm = Alarm(seven, berlin_for_a_year(midnight), midnight)

  now = Date { year: 2027, month: 12, day: 20 }.start_of_day()
  if alarm.zone.first_guess(now) is some(guess) and guess < now + 24h * 30 {
    Console.print("Guessing from {guess}")
    alarm.change_zone(berlin_for_a_year(now), now)
  }

  if alarm.zone.first_guess(now) is some(guess) { Console.print("Renewed until {guess}") }
}
```
```text
Guessing from 2028-01-06T00:00:00.000001Z
Renewed until 2028-12-19T00:00:00.000001Z
```

If your app sleeps until the next firing, wake it before the first guess too, since that firing may rest
on one. A journey has the first zone's guesses before the move, and the destination's from then on, and
saving keeps them. A table that wasn't cut has none.

### A clock that's years ahead silences an alarm

An alarm's instants only increase. So after an edit or a firing that's dated 2037, it's silent until
2037, and an edit at the true time is refused. No call undoes that. You can tell by an `edited_at` or a
`last` that's later than the true time, and the way out is a new alarm.

```stet
import time { Date }
import local/alarms { Alarm, Pattern, Schedule, Zone }

fn january(day: Int) -> Date { Date { year: 2027, month: 1, day } }

fn set_again(stuck: Alarm, now: Moment) -> Alarm {
  var alarm = Alarm(stuck.schedule, stuck.zone, now, stuck.recurrence, stuck.anchor)
  for pause in stuck.pauses() { alarm.pause(pause.first, pause.last) }
  alarm
}

fn main() {
  midnight = january(6).start_of_day()
  seven = Schedule { pattern: Pattern(hours: [7], minutes: [0]), gap: :at_jump, repeat: :first }
  var alarm = Alarm(seven, Zone(0h), midnight, :recurring, :traveling)
  alarm.travel(Zone(-5h), january(8).start_of_day())
  alarm.pause(january(9), january(10))
  alarm.edit(Date { year: 2037, month: 1, day: 6 }.start_of_day(), Pattern(hours: [8], minutes: [0]))

  alarm = set_again(alarm, midnight + 1h)
  while alarm.fire(midnight + 24h * 6) is some(firing) { Console.print("Fired at {firing.at}") }
}
```
```text
Fired at 2027-01-06T08:00:00.000Z
Fired at 2027-01-07T08:00:00.000Z
Fired at 2027-01-08T13:00:00.000Z
Fired at 2027-01-11T13:00:00.000Z
```

The new alarm has the old one's schedule, journey, settings and paused dates, but it loses the rest.
- It doesn't know what has fired. A once-only alarm that has fired will fire again, and so may a local
  time that a move west repeats. There's no last firing to snooze.
- It has no skips, and nothing that a resume left silent of a date.
- It has no waiting snooze, and no firing that was owed, or due by `now` and not taken.
- It lacks any pauses that have been dropped. A firing in 2037 puts the earlier ones past the 26-hour
  limit, so copy them before any skip, pause or resume.

### A saved alarm has no checksum

The reader can't notice damage that leaves another sensible alarm, such as one for a different minute. So
keep alarms in storage that detects damage.

### An upgrade needs some care

Alarms that earlier versions saved are still read, but there are four things to know.

- **An app that has recorded its saved types doesn't compile until it vouches for them.** It gets
  `old-bytes` errors whenever this package's reader has changed. Run the `stet accept` command that they
  give with `Alarm:same`. Coming from ceb12c3 or earlier, it's asked for `Zone:same` too, and both go in one
  command. Don't choose `:lost`, which declares that your saved alarms needn't be read.
- **Versions from before `edit` kept skips and pauses together,** so the two can be mistaken for each other.
  A date that their skips passed right over is read as paused. That only silences a firing after an edit,
  but one old skip of a monthly alarm can then silence every date up to the skipped one. `pauses` lists
  those dates, and `resume` lifts them.
- **Versions from before `first_guess` didn't record a table's cut.** A table that they saved has no
  guesses even if it was cut, so renew those once.
- **Those versions can't read what this one saves,** so keep their saves if you may have to go back.

## What's proved

These hold for every pattern, table and instant, and every local time from the year 0 to 9999. They
rely on std's calendar and its binary format, and assume that memory doesn't run out.

**Patterns and zones**
- A pattern matches just the dates and times that its lists allow, with each weekday on its real
  dates. `every_hour`, `every_minute` and the defaults leave nothing out.
- A pattern is refused only if a list is empty, a value is out of range or there's no such date, and
  a table only if an offset is over 26 hours or two changes share an instant. Those always are.
- A pattern gives back just the values that it was given, in rising order with no duplicates. One that's
  made from those five lists equals it, so patterns are equal just when their lists are.
- A journey has the first zone's offsets and guesses until the move, and the destination's from then
  on. The move itself only adds a change to the table if it changes the offset.
- A new table's guesses are just the instants after its cut, and it has none if it wasn't cut.
  `first_guess` returns the earliest from the instant that it's given, and none only if there isn't one.

**Schedules**
- A local time that occurs more than once is due at the first, the last or all of its occurrences, as
  chosen. One that never occurs is due when its gap policy says, and is only dropped by `:skip`. None
  is due before the clocks have got to it.
- `next` and `previous` return the nearest instant at which a matching local time is due, and none
  only if there isn't one. `between` lists all of those in its span, strictly in order. Each firing
  names the earliest local time that's due at its instant. These searches always end.

**Each call of an alarm**
- A new alarm waits for just the firings that its schedule has after it's set. `fire` gives the earliest
  once that's due, and a recurring alarm goes on waiting for all the later scheduled ones. If a snooze
  and a scheduled firing are due at the same instant, it gives the scheduled one.
- A move joins the destination to the alarm's journey at its date, whatever has fired since.
  Traveling leaves a tied alarm just as it was.
- Until an alarm has fired, a move leaves it just as if it had been set or last edited with the whole
  journey known, and with the same times silenced.
- After a move, however late it's reported, each unsilenced local time that's still to come fires
  exactly when the whole journey has it due. One that has fired doesn't again, unless it's set for `:both`.
- A time that a move leaves owed fires at the move or a microsecond after the last firing, whichever is
  later, unless it was already going to fire sooner. One that's past the 26-hour limit never fires.
- `snooze`, `pause` and `resume` are refused in just the cases above, and then change nothing. `snooze`
  and `dismiss` change only the waiting snooze.
- `skip` silences the local times of the next scheduled firing, `pause` silences those on its dates, and
  `resume` lifts those on its dates that are still to come. They leave all other times, the journey, the
  last firing and a waiting snooze as they were.
- Any firing that a resume brings back is later than both `now` and the last firing. A move that's
  reported afterward treats that time like any other, and so can put it in the past.
- `edit` is refused in just the cases above, and then changes nothing.
- After an edit, the alarm waits for exactly what the new pattern has due from then on, apart from what's
  silenced or would be a repeat. A once-only alarm that has fired isn't revived.
- An edit keeps the other settings, the journey, the last firing and a waiting snooze. Just the same
  local times are skipped or paused.
- `pauses` lists its ranges in order, with a date between each one and the next. Every local time on a
  listed date is silenced, whether or not the pattern allows it.
- An alarm that this version saves is read back equal to what it was. Equal alarms have the same next
  firing.

**An alarm's whole life,** which is any of its calls and any restarts, in any order (laws/lives.stet)
- Its journey is the one that was reported, in the order that the reports were made. Each one replaces
  the journey from its date on, so it cancels any move that's already known for that date or later.
  Its offset at an instant is a guess just when the zone that was reported for that instant says so.
- Each scheduled firing is later than the last edit, and is for a time that that edit's pattern allows.
- Its firing instants increase strictly, and after its first firing a once-only alarm gives only snoozes.
- Unless it's set for `:both`, no local date and time is named by two scheduled firings.
- A local time that's been skipped or paused gives no scheduled firing until a resume lifts it,
  whatever moves are reported and edits are made.
- A date that's been paused or listed gives no scheduled firing until it's resumed. It's listed until
  then too, unless all of it is past the 26-hour limit.
- A snooze rings once, at the instant that was asked for, unless it's replaced or dismissed or a
  scheduled firing comes no later. No other snooze rings.
- No local time is lost. If the journey has one due since the alarm was set or last edited, it has fired
  or the alarm is waiting for it, unless it's silenced or a once-only alarm has fired. The one other
  exception is a move that's dated at or before the last firing, which can lose a time that's already
  past the 26-hour limit.
- None is made up. An alarm only waits for a local time that the journey has due since it was set or last
  edited.

**Whatever bytes are read,** an alarm that comes of them keeps the rules above for each call, its
instants increase strictly from its last firing, and if it's once-only it gives at most one scheduled
firing. Its pattern and its table are valid, and its memory fits them. The reader checks that on every
read. It isn't proved that some real history led to that alarm, since it keeps no record of earlier
plans or patterns. So damaged bytes can mark a local time as fired when it hasn't, and the reader
believes them if any zone's clocks could have got to that time.

No index or arithmetic in the package can fail.

## What's only tested

- A real zone's table is copied correctly. It's compared with the `zone` library in ten awkward zones.
- A pattern that's accepted matches some time, since every date falls on each weekday.
- The reader's test of a pattern is as strict as `Pattern`'s own, which is tried on every bit.
- Alarms that earlier versions saved are still read, within [the limits above](#an-upgrade-needs-some-care).
  That's tried on five real saves, and a sixth shows that this version writes the same bytes as the last.
- Equal alarms stay equal after the same call.
- Another package can compare them, and the examples above print what they show. Run slow/app.sh and
  slow/readme.sh from this folder for those, since the gate doesn't.
- The weekdays are listed from Monday, an endless pause is listed with no last date, and neither a skip nor
  a date that's partly resumed is listed.
- A long pause takes no more saved space than a short one, and old silences don't pile up.
  bench/main.stet times both lengths.
- Each refusal gives the right error, `is_finished` gives the right answer, and an alarm is `:recurring`
  and `:tied` by default.

The claims could share a mistake with the code, so tests/ also compares the code with plain models. One
watches a wall clock tick in generated zones. Another takes every kind of alarm on generated journeys
to the microsecond, with restarts, and with moves that are dated before, at and after the last firing.
It does that again with snoozes, skips, pauses and resumes among them, and again with edits too.

## Where the code is

| Files | What they have |
|-|-|
| alarms.stet | It has the public names, the `Alarm` type and what's always true of it. |
| firing.stet, moving.stet, snoozing.stet, skipping_and_pausing.stet, editing.stet, saving.stet | They have an alarm's calls. |
| planning.stet, look_back.stet | They say what an alarm remembers, and for how long. |
| calendar.stet, patterns.stet, zones.stet, guesses.stet, schedules.stet | They turn local times into instants. |
| spans.stet, silences.stet, pauses.stet | They hold the silenced times, and list the paused dates. |
| proofs/, proved.stet, laws/ | They have the claims' definitions and lemmas, and the laws that span several calls. |
