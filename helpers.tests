// Times, dates and zones that several files of tests use.

import time { Date }
import ./calendar { WallTime }
import ./zones { Change, Zone }

// The instant at which UTC reads a time such as "2027-03-28 01:00".
pub fn utc(text: Str) -> Moment {
  time.parse("{text.replace(" ", "T")}:00Z") else panic("a test has a malformed time")
}

pub fn wall(text: Str) -> WallTime { utc(text).seconds() / 60 }

// A date in January 2027.
pub fn day(number: Int) -> Date { Date { year: 2027, month: 1, day: number } }

// Arithmetic on a Moment stops at the ends of its range, which are nearer to 1970 than this.
const beyond_all_instants = 200_000_000h
pub const first_instant = Moment.epoch() - beyond_all_instants
pub const last_instant = Moment.epoch() + beyond_all_instants

// These three have their winter offsets all year.
pub fn london() -> Zone { Zone(0h) }
pub fn new_york() -> Zone { Zone(-5h) }
pub fn tokyo() -> Zone { Zone(9h) }

// Central European Time in 2027. It skips 02:00 to 03:00 on March 28, and repeats it on October 31.
pub fn berlin() -> Zone {
  Zone(1h, [change("2027-03-28 01:00", 2h), change("2027-10-31 01:00", 1h)])
}

pub fn change(at: Str, offset: Duration) -> Change { Change { at: utc(at), offset } }
