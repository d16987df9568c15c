# Reviews

## 7 January 2027, at 9509d04

**No bug found.** There are some known gaps for the owner to decide, below.

### What I tried

All of it went through a separate program that added the package with `stet add`.

- 18,000 random lives of 25 steps, against a model in Python that keeps every fired and silenced time.
  They mixed every policy, made-up zones, late and planned moves, edits, skips, pauses, resumes and
  snoozes, with a restart after each step. Times were on the hour, to make many ties. All agreed.
- 597 real zones in 1995, 2011, 2027 and 2400, against Python's `zoneinfo` on the same zone files. All
  agreed. Seven POSIX rule strings gave the right summer and winter times too.
- 6,000 alarms saved by each of five earlier versions. All were read, and gave the same next six firings.
  Two old alarms inside an app's own saved record were read too.
- One saved alarm cut at every length, which was always refused, and with each byte set to every value,
  which never panicked.
- The first and last instants that there are, and README.md's four examples.
- Large inputs. A year of firings every minute took 0.5 s, and 10,000 skips of that alarm and an edit
  took 5.5 s. With 2,600 paused weekends, 5,000 skips and an edit took 1.6 s.

### For the owner to decide, worst first

I saw each of these happen. Unless it says otherwise, the alarm is for 07:00 daily, traveling, with
`first`, and is set in London on 6 January 2027 at 00:00. Instants are in UTC.

1. **A skip in an old save can silence an edited alarm for weeks or a year, with no warning.** This is
   NOTES.md's second question, whose example loses only one Saturday. Here the version before edits
   (6fc4214) makes the skip and saves the alarm, and today's reads it and makes the edit.

   | The alarm, with one skip | Edited to | Fires next | If today's version made the skip |
   |-|-|-|-|
   | On the 1st of each month | Daily | 2 February | 7 January |
   | The same, with the skip undone by resuming 1 February | Daily | 1 February | 7 January |
   | On 25 December | 20 December | 20 December 2028 | 20 December 2027 |
   | Daily at 05:00, set at 21:30 local time in UTC-10 | 22:00, five minutes later | Tomorrow night | Tonight |

   The first three edits are on 6 January at 12:00. The last row goes beyond what README.md and NOTES.md
   say, since that skip didn't pass over a whole date. For the first row and the last, I checked that a
   real pause saves the very same bytes, so it's a choice between ringing during a pause and not ringing
   at all. A `resume` lifts the silence, but nothing tells the app that it needs one.

   The opposite loss is much rarer. Pause the 6th, resume it at exactly 07:00, and save with the old
   version. After an edit to 06:30 and "New York since 05:00", it rings at 11:30 for a time that was
   left paused.
2. **A move silently cancels any that are dated later.** Report "New York from the 8th", and then "Paris
   since the 6th at 01:00". On the 8th it rings at 06:00, which is 01:00 in New York. Using `change_zone`
   to revise London's table, as README.md suggests, cancels the planned trip in the same way.
3. **One edit with a wrong clock silences the alarm until that date.** After an edit dated 2037, it next
   fires in 2037, and an edit at the true time is refused. The ticket asks for that refusal, so the only
   way out is a new alarm, without its trips and pauses.
4. **With `first`, an edit before a flight west can pass over that day.** An alarm for 09:00 is edited at
   08:00 to 07:00, and moves to New York at 09:00. It rings neither for 09:00 nor for 07:00 there that day.
5. **A skip doesn't follow an edit.** Skip today's 07:00, edit to 06:30, and it rings today. This is
   NOTES.md's first question.
6. **A saved alarm has no checksum.** Of the 1,128 ways to flip one bit of a small one, 94 were read, and
   13 of those changed its next firing.
7. **An app that saves alarms doesn't compile after it upgrades from 6fc4214,** if it has recorded its
   saved types with `stet accept`. It gets `old-bytes` errors until it vouches for the format with
   `Alarm:same`, and then its data is read correctly. README.md doesn't mention that step, and the error
   also offers `:lost`, which declares that the old data needn't be read.

## 7 January 2027, at 51e58e6

**No bug found.** This review looked where the one above didn't, and has five more gaps for the owner.

### What I tried

- 86,000 random lives that began in one of the five earlier versions, and went on in today's with late
  moves, silences, snoozes and edits. They had offsets of up to 26 hours, and instants a microsecond
  either side of a firing. Every save was read and kept its next firing. No instant came out of order,
  and no local time was repeated without `both`.
- The same lives wholly in today's version, to compare the answers. I left out edits after an old skip,
  which are gap 1 above. From the last two versions, 37,995 of 38,000 agreed, and the other five lost
  part of a resumed pause (gap 5 below). The first three versions dated some moves differently, so about
  a tenth of their lives differed. The four that I read were explained by that, or by their mended bugs.
- `Zone.from_tz` on 18 awkward POSIX rules, such as summer time all year and changes that cross New Year,
  and on two lists of changes. It agreed with the `zone` library at every half hour of 21 years between
  0 and 9999.
- `previous` against `between`, around every change of every real zone through 2028, with every policy.
  All 7 million pairs agreed.
- What an app can reach. Four ways to change an alarm without its calls didn't compile. Every error's
  text was right, even at the first and last instants.
- The tests as JavaScript and as Wasm, and `stet release`, which all passed. The release says that
  alarms.tests:36 may not end for the year 3027, but that's only 365,000 firings, and it does end.
- A phone on a border that changes zone every minute, 2,000 times, with an alarm for every minute, which
  took 6 ms a move. Ten years of daily pauses and resumes, or of skips and edits, took under 2 s and
  saved under 250 bytes.

### For the owner to decide, worst first

I saw each of these happen. The alarm is the same as above, unless it says otherwise.

1. **Past `through`, an alarm rings at the wrong hour with no warning.** Make Berlin's table through
   6 January 2028. On 1 July 2028, the schedule for 07:00 fires at 08:00 local time. README.md recommends
   `through` for smaller saves, but only the comment on `from_tz` says that the last offset lasts forever.
   The table doesn't record where it was cut, so an app has to remember to renew it.
2. **Without `through`, each alarm that's read back holds its own 250 KB table.** A Berlin alarm saves as
   244,593 bytes, or 1,911 with a year's table. Reading 10,000 of them took 2.8 s and 2.4 GB, so a server
   is pushed toward gap 1.
3. **Calling `fire` while the clock is years ahead silences the alarm until then.** README.md's loop, run
   once at 6 January 2037, gives 3,653 firings. With the clock put right, the next is still in 2037, an
   edit is refused, and neither a resume nor a move helps. The rule that instants increase requires it.
   It's like gap 3 above, but the user needn't do anything, since an app calls `fire` by itself.
4. **An app can't show an alarm's pattern or its pauses, or compare two alarms, patterns or firings.** So
   to "add Saturdays", as the ticket has it, or to show a week off, it has to keep its own copy.
   README.md says to save "whenever a call changes it", but `==` on alarms doesn't compile. Nor does
   `bytes.encode` of a bare `Zone` or `Schedule`, though both compile inside an app's own record.
5. **Two more ways that a save can be lost between versions.**
   - If an app is rolled back to 6fc4214, it refuses an alarm that today's version saved, even one that
     was never edited or skipped. The reader returns none, as it does for damage.
   - What a resume left silent in the middle of a date is lost from an old save, once it's edited.
     NOTES.md only covers the start of a date. With 6fc4214, set an alarm with `shifted` in Berlin, pause
     28 March 2027, resume it at 01:15 that day, and save. With today's version, edit it at 01:20 to 03:10,
     and report "London since 00:30". It rings at 02:10, where one that began in today's version waits
     until the 29th. That's very rare, and README.md warns that old silences can be misread.
