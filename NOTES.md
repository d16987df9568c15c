# Notes

There are no open questions about the spec.

## Rules that must always hold

1. Each time that my alarm fires, by its schedule or for a snooze, is strictly later than the last,
   however late I report a move.
2. When a local time occurs twice, my alarm fires at the first, the second or both, as I chose.
3. When the clocks skip my alarm's time, it does what I chose, and it's only dropped if I chose that.
4. However I travel, report it or edit my alarm, a once-only alarm that has fired never gives another
   scheduled firing, and no local date and time gives two unless I chose `both`. A snooze doesn't count.
5. The next firing really is the next, and the previous one the previous. None is made up or missed.
   However late I report a move, each time that my reported journey has due since I set or last edited
   the alarm has fired or will fire, unless I've silenced it, it's past the 26-hour limit or a once-only
   alarm has fired.
6. An alarm that's tied to a zone ignores my travels, and one that follows me goes by the local time
   where I am.
7. Saving my alarm and reading it back changes nothing. A saved alarm is refused if its pattern or
   its table is one that I couldn't have given, or if its memory doesn't fit them.
8. A time that I've silenced, or a date that my alarm lists as paused, never gives a scheduled firing
   unless I resume it, however I travel or report it. Silencing it loses no other time, and no pause
   that's still to come is left off the list.
9. A snooze rings once, exactly when I asked, unless I replace or dismiss it or a scheduled firing
   comes no later. None rings that I didn't ask for.
10. Resuming never brings back a firing from the past, by the journey as then known.
11. A call that's refused says why, and changes nothing.
12. After an edit, each scheduled firing is later than the edit, and is for a time that my new pattern
    allows. The edit loses none of my trips or pauses.
13. My alarm's zone calls an offset a guess just when it's from past a table's cut, however I travel or
    restart.
14. A pattern that I make from another's five lists equals it.

## Other rules

These are the ones that neither SPEC.md nor README.md gives.

**Zones and schedules**
- There's no next or previous firing for a local time outside the years 0 to 9999.
- A table's changes can come in any order.
- A table that's given `through` has been cut, even if its zone has no later changes.
- A local time is only in a gap if the zone's clocks never show it. One that's jumped over, and then
  shown once the clocks go back, fires when it's shown.
- If the clocks jump over a local time more than once, the gap policy goes by the first jump.
- Of three or more occurrences, `second` is the last and `both` is all of them.

**Firings and moves**
- Firings never expire. A caller that asks late gets each one in turn, with its original instant.
- With `both`, a time that has fired for a gap will fire again if a later move makes the clocks show it.
- If a local time is waiting for a later occurrence, and a move takes that occurrence away, it still
  fires, unless its earlier instant isn't after the alarm was set or last edited. It's due at that
  instant, or is owed if the alarm has fired since then.
- A further move treats an owed time like any other that's waiting. If the journey has it due after
  the last firing again, it fires then, and if it's no longer due since the alarm was set or last
  edited, it's dropped. If it's still owed, the move can bring its firing forward, but never puts it off.

**Snoozes**
- A scheduled firing that's due but not yet taken when I snooze still comes first, and cancels the
  snooze.
- If a snooze is refused for several reasons, it gives the first of: never fired, before the last
  firing, a bad length, no such instant.

**Skips and pauses**
- Skip, pause, resume and edit are accepted by a finished alarm, and don't revive it.
- For resume, a time that was due before the alarm was set has been due. With `second` only the last
  occurrence counts, and with `shifted` the shifted instant does, and not the jump.
- Each resume judges afresh. A time that one left silent is lifted by a later one, if a move has since
  put it in the future.
- A pause that ends on 31 December 9999 is listed as endless.
- A date whose every minute has been skipped is listed as paused once the alarm is edited.

**Edits**
- An occurrence from before an edit counts as the first. So an alarm with `first` that's edited to 07:00
  at 08:00 in London, just before a flight west, waits until the next day.
- An edit drops what's due even if its pattern is the same. A snooze that's due but not yet taken still
  rings, with its own instant.
- A firing that an edit drops hasn't fired. It cancels no snooze, and if the new pattern allows its time
  and a later report puts that after the edit, it fires then.
- An edit that's too early names the latest of the setting, the last edit and the last firing.

**Saved alarms**
- In an alarm that was saved before edits existed, what a resume left silent at the start of a date is
  read as skipped if it ends at one of the pattern's times, and otherwise as paused. What it left silent
  in the middle of a date is read as skipped.
- The reader doesn't notice damage that erases a once-only alarm's firing, marks a time as fired while
  it's waiting, or changes a snooze or a silence that's still to come.
