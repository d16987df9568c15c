# Notes

## Open questions about the spec

- Should a date stay listed as paused if it's resumed when all of it has gone by? Today it does, since
  the resume lifts none of it, and a late move west would still find it silent. So if I pause the 7th to
  the 13th, and resume them all at noon on the 9th, the 7th and the 8th are still listed.

## Rules that must always hold

1. Each time that my alarm fires, by its schedule or for a snooze, is strictly later than the last.
2. When a local time occurs twice, my alarm fires at the first, the second or both, as I chose.
3. When the clocks skip my alarm's time, it does what I chose, and it's only dropped if I chose that.
4. A once-only alarm that has fired never gives another scheduled firing, wherever I go and however I
   edit it.
5. The next firing really is the next, and the previous one the previous. None is missed or made up,
   apart from what I've silenced, what was due by my last edit, and what's past the limit in rule 8.
6. An alarm that's tied to a zone ignores my travels, and one that follows me goes by the local time
   where I am.
7. Saving my alarm and reading it back changes nothing. A saved alarm is refused if its pattern or
   its table is one that I couldn't have given, or if its memory doesn't fit them.
8. However late I report a move, each time that my reported journey has due since I set or last edited
   the alarm has fired or will fire, unless I've silenced it, it's past the 26-hour limit or a once-only
   alarm has fired.
9. A late report never makes my alarm fire out of order, revives a once-only alarm, or repeats a local
   time unless I chose `both`. A snooze doesn't count as a repeat.
10. A time that I've silenced never gives a scheduled firing unless I resume it, however I travel or
    report it, and silencing it loses no other time.
11. A snooze rings once, exactly when I asked, unless I replace or dismiss it or a scheduled firing
    comes no later. None rings that I didn't ask for.
12. Resuming never brings back a firing from the past, by the journey as then known.
13. A call that's refused says why, and changes nothing.
14. After an edit, each scheduled firing is later than the edit, and is for a time that my new pattern
    allows.
15. An edit loses none of my trips or pauses.
16. My alarm's zone calls an offset a guess just when it's from past a table's cut, however I travel or
    restart.
17. A date that my alarm lists as paused gives no scheduled firing until I resume it, and no pause that's
    still to come is left off the list.
18. A pattern that I make from another's five lists equals it.

## Other rules

- An alarm's local times run from the year 0 to 9999. Past those there's no next or previous firing.
- A zone's offsets are within 26 hours of UTC. Its changes can come in any order, but two at the same
  instant are refused.
- A table that's given `through` has been cut, even if its zone has no later changes.
- A local time only counts as skipped if the zone's clocks never show it. One that's jumped over, and
  then shown once the clocks go back, fires when it's shown.
- If the clocks jump over a local time more than once, the gap policy goes by the first jump.
- Local times that are due at the same instant make one firing, which names the earliest of them.
- An alarm doesn't fire at the very instant that it's set or edited, except for a snooze.
- An occurrence from before the alarm was set or edited counts as the first. So an alarm for 07:00 with
  `first` that's set at 08:00 in London, just before a flight west, waits until the next day.
- With `second`, a second occurrence that's announced after the first has fired stays silent.
- Of three or more occurrences, `second` is the last and `both` is all of them.
- A once-only alarm with `both` fires once.
- A date's day, weekday and month must all match, unlike in cron, where the day or the weekday will do.
- Firings never expire. A caller that asks late gets each one in turn, with its original instant.
- A move takes effect at its date even if that's before the alarm was set.
- A move replaces any that were planned or reported for the same instant or later.
- Unless it's set for `both`, no local date and time gives two scheduled firings, however it moves, and
  even if it's edited to another time and back.
- With `both`, a skipped time that has fired will fire again if a later move makes the clocks show it.
- If a local time is waiting for a later occurrence, and a move takes that occurrence away, it still
  fires, unless its earlier instant isn't after the alarm was set or last edited. It's due at that
  instant, or is owed if the alarm has fired since then.
- A further move treats an owed time like any other that's waiting. If the journey has it due after
  the last firing again, it fires then, and if it's no longer due since the alarm was set or last
  edited, it's dropped. If it's still owed, the move can bring its firing forward, but never puts it off.
- A scheduled firing that's due but not yet taken when I snooze still comes first, and cancels the
  snooze.
- If a snooze is refused for several reasons, it gives the first of: never fired, before the last
  firing, a bad length, no such instant.
- Skip, pause, resume and edit are accepted by a finished alarm, and don't revive it.
- A skip doesn't follow an edit. If I skip tomorrow's 07:00 and add Saturdays, it's still skipped. If I
  move the alarm to 06:30, it rings tomorrow.
- An edit to the same pattern is an edit like any other, and drops what's due.
- A firing that an edit drops hasn't fired. It cancels no snooze, and if the new pattern allows its time
  and a later report puts that after the edit, it fires then.
- A snooze that's due but not yet taken when I edit still rings, with its own instant.
- An edit that's too early names the latest of the setting, the last edit and the last firing.
- For resume, a time that was due before the alarm was set has been due. With `second` only the last
  occurrence counts, and with `shifted` the shifted instant does, and not the jump.
- Each resume judges afresh. A time that one left silent is lifted by a later one, if a move has since
  put it in the future.
- A time that's been resumed is like any other. If a later report shows that it was due before the
  resume, it fires or is owed, since I asked to have it back.
- A pause that ends on 31 December 9999 is listed as endless.
- A date whose every minute has been skipped is listed as paused once the alarm is edited.
- In an alarm that was saved before edits existed, a wholly silent date is read as paused, even if a skip
  only passed over it.
- In an alarm that was saved before edits existed, what a resume left silent at the start of a date is
  read as skipped if it ends at one of the pattern's times, and otherwise as paused.
- A saved alarm has no checksum. Damage that leaves another sensible alarm is for the storage to catch.
  So is damage that erases a once-only alarm's firing, marks a time as fired while it's waiting, or
  changes a snooze or a silence that's still to come.
