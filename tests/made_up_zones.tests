import ./model { Due, Setting, Table, Tick, in_ticks, instant, reach }

test "going forward finds what a watched clock shows" (setting: Setting, table: Table) {
  found = setting.schedule().between(table.zone(), instant(-reach - 1), instant(reach))
  expect found.map(in_ticks) == setting.firings(table.timeline())
}

test "going backward finds the same" (setting: Setting, table: Table) {
  (schedule, zone) = (setting.schedule(), table.zone())
  var found = List<Due>(), at = instant(reach + 1)
  while schedule.previous(zone, at) is some(firing) and firing.at >= instant(-reach) {
    found.push(in_ticks(firing))
    at = firing.at
  }

  expect found.reversed() == setting.firings(table.timeline())
}

type Legs = List<(Tick, Table)> where it.size <= 4

test "a journey fires as the traveler's own clock does" (
  setting: Setting,
  home: Table,
  legs: Legs,
) {
  var zone = home.zone(), timeline = home.timeline()
  for (at, destination) in legs {
    zone = zone.then(destination.zone(), instant(at))
    timeline = timeline.then(destination.timeline(), at)
  }

  found = setting.schedule().between(zone, instant(-reach - 1), instant(reach))
  expect found.map(in_ticks) == setting.firings(timeline)
}
