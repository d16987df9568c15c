// Laws about alarms that are equal, as one is after a restart.

part of proved

// Saves an alarm and reads it back, as a program does when it's restarted.
pub fn saving_changes_nothing(alarm: Alarm) -> Alarm? {
  claim result == alarm

  bytes.try_decode<Alarm>(bytes.encode(alarm))
}

// Equal alarms may hold their memories in different orders, but they have the same firing next.
pub fn equal_alarms_fire_alike(alarm: Alarm, other: Alarm) -> (Firing?, Firing?) {
  require alarm == other
  claim result.0 == result.1

  proof alarm.acts_like(other)
  (alarm.next(), other.next())
}
