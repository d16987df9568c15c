type Instant = Int where 0 <= it < 8

fn moment(at: Int) -> Moment { Moment.epoch() + at * 1us }

// Each leg is a move's date, and the destination's cut if it has one.
test "a journey's guesses agree with a plain list, and keep no edge that they don't need" (
  legs: List<(Instant, Instant?)>,
) {
  var guesses = Guesses(), plain = List.filled(10, false)
  for (since, cut) in legs {
    guesses = guesses.then(cut.map(at => Guesses.after(moment(at))) else Guesses(), moment(since))
    for at in since..10 { plain[at] = at > (cut else at) }
  }

  for at in 0..10 {
    expect guesses.first_from(moment(at)) == plain[at..].find(true).map(i => moment(at + i))
    expect guesses.edges.has(moment(at)) == (plain[at] != (at > 0 and plain[at - 1]))
  }
}
