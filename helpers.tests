// Lets the tests write times as text.

import time
import ./calendar { WallTime }

// The instant at which UTC reads a time such as "2027-03-28 01:00".
pub fn utc(text: Str) -> Moment {
  time.parse("{text.replace(" ", "T")}:00Z") else panic("a test has a malformed time")
}

pub fn wall(text: Str) -> WallTime { utc(text).seconds() / 60 }
