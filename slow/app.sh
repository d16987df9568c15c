#!/bin/sh
# Only another package shows what an app may do, since this one can compare its own private fields.
set -eu
package=$PWD
app=$(mktemp -d)
trap 'rm -rf "$app"' EXIT
cd "$app"
stet new . tool empty >/dev/null
stet add "$package" local/alarms >/dev/null

cat >src/main.stet <<'END'
import bytes
import local/alarms { Alarm, Pattern, Schedule, Zone }

fn main() {
  seven = Schedule { pattern: Pattern([7], [0]), gap: :at_jump, repeat: :first }
  before = Alarm(seven, Zone(0h), Moment.epoch())
  var alarm = copy before
  firing = alarm.fire(Moment.epoch() + 7h)

  same = [
    seven.pattern == Pattern([7, 7], [0]),
    alarm.schedule == seven,
    alarm.zone == Zone(0h),
    firing == before.next(),
    bytes.try_decode<Alarm>(bytes.encode(alarm)) == alarm,
  ]

  different = [
    seven.pattern != Pattern([8], [0]),
    seven != Schedule { ..seven, gap: :skip },
    alarm.zone != Zone(1h),
    firing != alarm.next(),
    alarm != before,
  ]

  if (same[..] + different).has(false) { panic("a comparison is wrong: {same} {different}") }
}
END

stet build src/main.stet --dev -o app
./app
