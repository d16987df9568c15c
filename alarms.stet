// Alarms set by local time fields that fire correctly through skipped hours, repeated hours and
// changes of time zone.

pub module
