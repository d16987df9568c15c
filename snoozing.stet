// A snooze is one more firing at a fixed instant, which no zone or move has a say in.

part of alarms

pub const max_snooze = 24h

pub type SnoozeError =
  | never_fired
  | before_last_firing(Moment)
  | bad_length(Duration)
  | no_such_instant

pub SnoozeError is Shown {
  fn text(self) -> Text {
    match self {
      :never_fired => "the alarm has never fired, so there's nothing to snooze"
      :before_last_firing(at) => "that's before the alarm's last firing, at {at}"
      :bad_length(length) =>
        "a snooze must be over zero and at most {max_snooze / 1h} hours, not {length}"
      :no_such_instant => "the snooze would end after the last instant that there is"
    }
  }
}

// Makes the alarm fire again exactly this long after `now`, in place of any snooze that's waiting.
// A scheduled firing that comes no later cancels it.
pub fn Alarm.snooze(edit self, now: Moment, length: Duration) fails SnoozeError {
  claim succeeds
    == (@last is some(firing)
      and now >= firing.at
      and 0h < length <= 24h
      and now.micros() + length.micros() <= 1 << 59)

  claim if succeeds { @snoozed_until?.micros() == now.micros() + length.micros() }
  claim identical(
    self,
    if succeeds { Alarm { ..old self, snoozed_until: now + length } } else { old self },
  )

  last = @last else fail :never_fired
  if now < last.at { fail :before_last_firing(last.at) }
  if not (0h < length <= max_snooze) { fail :bad_length(length) }

  // Adding to a Moment would stop at the last one, and make the snooze short.
  until = Moment.checked_from_micros(now.micros() + length.micros()) else fail :no_such_instant
  @snoozed_until = until
}

// Cancels any snooze that's waiting.
pub fn Alarm.dismiss(edit self) {
  claim identical(self, Alarm { ..old self, snoozed_until: none })

  @snoozed_until = none
}
