// The lemmas that the ledger's proofs use.
part of ledger

proof fn has_one_state(stretches: [Stretch]) {
  require are_in_order(stretches)
  claim every stretch in stretches {
    every n: Integer, state: State {
      if stretch.span.covers(n) { is_in(stretches, n, state) == (stretch.state == state) }
    }
  }
}

proof fn tally_of_stretch(stretches: [Stretch], state: State, from: Int, at: Int, until: Int) {
  require are_in_order(stretches) and 0 <= at < stretches.size

  spec first = stretches[at].span.first.value()

  require from <= first <= until <= stretches[at].span.last.value() + 1
  decreases until - first

  claim tally(stretches, state, from, until)
    == tally(stretches, state, from, first)
      + if stretches[at].state == state { until - first } else { 0 }

  if first < until { tally_of_stretch(stretches, state, from, at, until - 1) }
}

proof fn tallies_add_up(stretches: [Stretch], from: Int, size: Int) {
  require are_in_order(stretches) and run_on_from(stretches, from) and 0 <= size <= stretches.size

  spec until = end_of(stretches[..size], from)
  claim tally(stretches, :searched, from, until)
      + tally(stretches, :given_up, from, until)
      + tally(stretches, :to_do, from, until)
    == until - from

  if size > 0 {
    tallies_add_up(stretches, from, size - 1)
    tally_of_stretch(stretches, :searched, from, size - 1, until)
    tally_of_stretch(stretches, :given_up, from, size - 1, until)
    tally_of_stretch(stretches, :to_do, from, size - 1, until)
  }
}
