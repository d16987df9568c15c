// Lets the tests write times as text.

import time
import ./calendar { WallTime }
import ./zones { Change, Zone }

// The instant at which UTC reads a time such as "2027-03-28 01:00".
pub fn utc(text: Str) -> Moment {
  time.parse("{text.replace(" ", "T")}:00Z") else panic("a test has a malformed time")
}

pub fn wall(text: Str) -> WallTime { utc(text).seconds() / 60 }

// Central European Time in 2027. It skips 02:00 to 03:00 on March 28, and repeats it on October 31.
pub fn berlin() -> Zone {
  Zone(1h, [change("2027-03-28 01:00", 2h), change("2027-10-31 01:00", 1h)])
}

pub fn change(at: Str, offset: Duration) -> Change { Change { at: utc(at), offset } }
