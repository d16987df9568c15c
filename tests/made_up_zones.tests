import ./model { Due, Setting, Table, in_ticks, instant, reach }

test "going forward finds what a watched clock shows" (setting: Setting, table: Table) {
  found = setting.schedule().between(table.zone(), instant(-reach - 1), instant(reach))
  expect found.map(in_ticks) == setting.firings(table.timeline())
}

test "going backward finds the same" (setting: Setting, table: Table) {
  (schedule, zone) = (setting.schedule(), table.zone())
  var found = List<Due>(), at = instant(reach + 1)
  while schedule.previous(zone, at) is some(firing) and firing.at >= instant(-reach) {
    found.push(in_ticks(firing))
    at = firing.at
  }

  expect found.reversed() == setting.firings(table.timeline())
}
