# alarms

Alarms set by local time fields that fire correctly through skipped hours, repeated hours and changes
of time zone. SPEC.md has the brief, and NOTES.md the rules.
