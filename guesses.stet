// The instants whose offsets a zone only guesses, because they're from past a table's cut.

// The edges take turns to begin a run of guesses and to end it. The last run may have no end.
pub type Guesses { pub readonly edges: List<Moment> }
  claim are_rising(@edges)

fn are_rising(edges: [Moment]) -> Bool {
  edges.is_sorted() and every i in 1..edges.size { edges[i - 1] != edges[i] }
}

pub fn Guesses.new() -> Guesses { Guesses { edges: [] } }

pub fn Guesses.from_edges(take edges: List<Moment>) -> Guesses? {
  if are_rising(edges) { Guesses { edges } } else { none }
}

pub fn Guesses.after(cut: Moment) -> Guesses {
  claim every at: Moment { result.has(at) == (at > cut) }

  // Adding to a Moment would stop at the last one, and make the cut itself a guess.
  first = Moment.checked_from_micros(cut.micros() + 1) else return Guesses()
  Guesses { edges: [first] }
}

pub fn Guesses.has(self, at: Moment) -> Bool { @edges_through(at) % 2 == 1 }

fn Guesses.edges_through(self, at: Moment) -> Size {
  claim result <= @edges.size
  claim every i in 0..@edges.size { (i < result) == (@edges[i] <= at) }

  @edges.partition_point(edge => edge <= at)
}

pub fn Guesses.first_from(self, from: Moment) -> Moment? {
  claim if result is some(first) { first >= from and @has(first) }
  claim every at: Moment {
    if at >= from and @has(at) { result is some(first) and first <= at }
  }

  if @has(from) { from } else { @edges.get(@edges_through(from)) }
}

// Returns these guesses before an instant, and the others from then on.
pub fn Guesses.then(self, others: Guesses, at: Moment) -> Guesses {
  claim every instant: Moment {
    result.has(instant) == if instant < at { @has(instant) } else { others.has(instant) }
  }

  kept = @edges.partition_point(edge => edge < at)
  arrival: List<Moment> = if (kept % 2 == 1) == others.has(at) { [] } else { [at] }
  Guesses { edges: @edges[..kept] + arrival + others.edges[others.edges_through(at)..] }
}
