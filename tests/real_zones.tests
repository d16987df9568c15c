import alarms { Gap, Pattern, Repeat, Schedule, Zone, every_hour }
import tzdata
import zone as tz
import ../helpers { utc }

fn source(name: Str) -> tz.Zone { tzdata.load(name) else panic("a test names an unknown zone") }

fn instants(schedule: Schedule, name: Str, after: Str, through: Str) -> List<Moment> {
  schedule.between(Zone.from_tz(source(name)), utc(after), utc(through)).map(firing => firing.at)
}

test "Samoa skipped all of December 30, 2011" {
  pattern = Pattern([7], [0], days: [30])
  gap = each(Gap.all)
  expected: List<Moment> = match gap {
    :skip => []
    :at_jump => [utc("2011-12-30 10:00")]
    :shifted => [utc("2011-12-30 17:00")]
  }

  schedule = Schedule { pattern, gap, repeat: :first }
  expect instants(schedule, "Pacific/Apia", "2011-12-15 00:00", "2012-01-15 00:00") == expected
}

test "Lord Howe Island repeats half an hour" {
  schedule = Schedule { pattern: Pattern([1], [15, 45]), gap: :skip, repeat: :both }
  expect instants(schedule, "Australia/Lord_Howe", "2027-04-03 00:00", "2027-04-04 00:00")
    == [utc("2027-04-03 14:15"), utc("2027-04-03 14:45"), utc("2027-04-03 15:15")]
}

test "Liberia's offset wasn't a whole number of minutes" {
  schedule = Schedule { pattern: Pattern([7], [0]), gap: :skip, repeat: :first }
  expect instants(schedule, "Africa/Monrovia", "1971-06-01 00:00", "1971-06-02 00:00")
    == [utc("1971-06-01 07:44") + 30s]
}

test "a table lasts as long as the calendar, unless it's cut short" {
  expect Zone.from_tz(source("Europe/Berlin")).offset_at(utc("9999-07-01 00:00")) == 2h

  short = Zone.from_tz(source("Europe/Berlin"), through: utc("2030-03-31 01:00"))
  expect short.offset_at(utc("2030-01-01 00:00")) == 1h
  expect short.offset_at(utc("2031-01-01 00:00")) == 2h
}

test "an alarm whose time is skipped every year never fires, and the search for it ends" {
  last_sunday_of_march =
    Pattern([2], [30], [:sunday], days: [25, 26, 27, 28, 29, 30, 31], months: [3])
  schedule = Schedule { pattern: last_sunday_of_march, gap: :skip, repeat: :first }
  expect schedule.next(Zone.from_tz(source("Europe/Berlin")), utc("2027-01-01 00:00")) is none
}

// When lib/zone says that a local time is due.
fn reference(source: tz.Zone, local: tz.LocalTime, gap: Gap, repeat: Repeat) -> List<Moment> {
  match source.to_moment(local) {
    :unique(at) => [at]
    :ambiguous(first, second) => match repeat {
      :first => [first]
      :second => [second]
      :both => [first, second]
    }
    :skipped(earlier, later) => match gap {
      :skip => []
      :at_jump => [source.next_change(earlier) else panic("a gap has a change")]
      :shifted => [later]
    }
  }
}

test "every change of some awkward zones agrees with lib/zone" {
  set_time_limit(120s)
  name = each(
    "America/New_York",
    "America/Juneau",
    "America/Sao_Paulo",
    "Africa/Casablanca",
    "Antarctica/Troll",
    "Asia/Manila",
    "Australia/Lord_Howe",
    "Europe/Dublin",
    "Pacific/Apia",
    "Pacific/Kwajalein",
  )
  (gap, repeat) =
    each((Gap.skip, Repeat.first), (Gap.at_jump, Repeat.second), (Gap.shifted, Repeat.both))

  library_zone = source(name)
  table = Zone.from_tz(library_zone, through: utc("2040-01-01 00:00"))
  schedule = Schedule { pattern: Pattern(every_hour, [0, 30]), gap, repeat }
  for change in table.changes.value {
    (after, through) = (change.at - 26h, change.at + 26h)
    var expected = List<Moment>()
    for step in -84..=84 {
      local = tz.Zone.new_utc().to_local(change.at.round_down(30m) + 30m * step)
      expected.extend(
        reference(library_zone, local, gap, repeat).filter(at => after < at <= through)
      )
    }

    expected.sort()
    expected.dedup()
    expect schedule.between(table, after, through).map(firing => firing.at) == expected
  }
}
