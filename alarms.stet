// Alarms set by local time fields that fire correctly through skipped hours, repeated hours and
// changes of time zone.

pub module

import ./calendar
import ./patterns
import ./schedules
import ./zones

pub type Weekday = calendar.Weekday
pub type Pattern = patterns.Pattern
pub type Field = patterns.Field
pub type PatternError = patterns.PatternError
pub const every_hour: List<Int> = patterns.every_hour
pub const every_minute: List<Int> = patterns.every_minute

pub type Zone = zones.Zone
pub type Change = zones.Change
pub type ZoneError = zones.ZoneError

pub type Schedule = schedules.Schedule
pub type Gap = schedules.Gap
pub type Repeat = schedules.Repeat
pub type Firing = schedules.Firing
