import ./helpers { between, number, report, small, summary }

test "late and repeated reports leave the gap, and the finding, as they were" {
  var ledger = Ledger.new(between(1, 100))
  ledger.add_report(report(1, 40, [(7, "first")]))
  ledger.add_report(report(42, 100))
  ledger.add_report(report(1, 40, [(7, "again")]))
  ledger.add_report(report(5, 30, [(7, "and again")]))

  expect summary(ledger) == "1 to 40 searched, 41 to_do, 42 to 100 searched"
  expect ledger.findings.values() == ["first"]
}

type Small = Int where -8 <= it <= 8
type Change = search(Small, Small) | give_up(Small, Small) | reopen

test "agrees with a plain list that has a state for each number" (changes: List<Change>) {
  var ledger = Ledger.new(between(-6, 6)), model = List.filled(13, State.to_do)
  for change in changes {
    (a, b, state) = match change {
      :search(a, b) => (a, b, State.searched)
      :give_up(a, b) => (a, b, State.given_up)
      :reopen => (-6, 6, State.to_do)
    }

    (first, last) = (min(a, b), max(a, b))
    match state {
      :searched => ledger.add_report(report(first, last))
      :given_up => ledger.give_up(between(first, last))
      :to_do => ledger.reopen()
    }

    for n in max(first, -6)..=min(last, 6) {
      if model[n + 6] is not :searched { model[n + 6] = state }
    }

    listed = ledger.stretches.flat_map(each => List.filled(small(each.span.size()), each.state))
    expect listed == model
    expect ledger.stretches.size == model.chunks_by(each => each).size
    expect ledger.count(state) == number(model.count(each => each == state))
  }
}
