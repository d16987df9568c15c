import bytes

type Minute = Int where 0 <= it < 12

test "spans agree with a plain set, and keep no edge that they don't need" (
  edits: List<(Minute, Minute, Bool)>,
) {
  var spans = Spans(), plain = Set<Int>()
  for (first, last, is_in) in edits {
    spans.set(first, last, is_in)
    for wall in first..last + 1 {
      if is_in { plain.add(wall) } else { _ = plain.swap_remove(wall) }
    }
  }

  for wall in -1..14 {
    expect spans.has(wall) == plain.has(wall)
    expect spans.first_from(wall) == plain.keys().filter(other => other >= wall).min()
    expect spans.edges.count(edge => edge == wall)
      == if plain.has(wall) == plain.has(wall - 1) { 0 } else { 1 }
  }
}

test "a span is left in one step, even if it's the whole calendar" {
  var spans = Spans()
  spans.set(calendar.first_minute, calendar.last_minute, true)
  expect spans.exit(0, :forward) == calendar.last_minute + 1
  expect spans.exit(0, :backward) == calendar.first_minute - 1
}

data AnyEdges is Bytes { edges: List<Int> }

fn is_read(edges: [Int]) -> Bool {
  bytes.try_decode<Spans>(bytes.encode(AnyEdges { edges })) is not none
}

test "saved spans are refused if they're out of order, unfinished or outside the calendar" {
  expect is_read([1, 2, 5, 9])
  expect not is_read([5, 9, 1, 2])
  expect not is_read([1, 2, 5])
  expect not is_read([1, calendar.last_minute + 2])
}

test "a saved span that's empty is passed over" {
  spans = bytes.try_decode<Spans>(bytes.encode(AnyEdges { edges: [1, 1, 5, 9] }))
  expect spans?.first_from(0) == 5
}

test "a day is found even if it's saved as two spans that touch" {
  spans = bytes.try_decode<Spans>(bytes.encode(AnyEdges { edges: [0, 700, 700, 2880, 2880, 4320] }))
  expect spans?.days_from(0) == (0, 2)
}
