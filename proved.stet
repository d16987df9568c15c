// Laws that span several calls. Each is a function that makes the real calls, and is named for what
// it claims. They're only here for their proofs, and can't be imported by the package's users.

part laws/patterns, laws/equality, laws/lives, laws/calls

import bytes
import time { Date, DayNumber }
import ./alarms {
  Alarm, Anchor, Firing, Pattern, Pause, Recurrence, Schedule, Weekday, Zone, every_hour,
  every_minute, is_on_dates,
}
import ./calendar { WallTime, instant_of }
import ./patterns { is_rising }
