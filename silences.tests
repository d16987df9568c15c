import ./helpers { wall }

// Each span runs from one time in January through another.
fn spans(all: [(Str, Str)]) -> Spans {
  var set = Spans()
  for (first, last) in all {
    set.set(wall("2027-01-{first}"), wall("2027-01-{last}"), true)
  }

  set
}

fn seven() -> Pattern { Pattern([7], [0]) }

fn split(first: Str, last: Str) -> Silences {
  Silences.from_mixed(spans([(first, last)]), seven(), wall("2027-01-04 22:00"))
}

test "an earlier version's skip isn't taken for a pause, and nor is what a resume left of one" {
  last = each("07 07:00", "06 23:59")
  expect split("06 07:01", last) == Silences { skipped: spans([("06 07:01", last)]) }
}

test "an earlier version's pause is kept, even if it's partly forgotten or resumed" {
  (first, last) = (each("04 22:01", "06 00:00"), each("06 10:00", "06 23:59", "20 23:59"))
  expect split(first, last) == Silences { lasting: spans([(first, last)]) }
}

test "an earlier version's pause is told from the skips on each side of it" {
  silences = split("05 07:01", "09 07:00")
  expect silences.lasting == spans([("06 00:00", "08 23:59")])
  expect silences.skipped == spans([("05 07:01", "05 23:59"), ("09 00:00", "09 07:00")])
}
