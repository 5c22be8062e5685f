import ./helpers { between, notes, number, report, small, summary }

test "late and repeated reports leave the gap, and the finding, as they were" {
  var ledger = Ledger.new(between(1, 100))
  ledger.add_report(report(1, 40, [(7, "first")]))
  ledger.add_report(report(42, 100))
  ledger.add_report(report(1, 40, [(7, "again")]))
  ledger.add_report(report(5, 30, [(7, "and again")]))

  expect summary(ledger) == "1 to 40 searched, 41 to_do, 42 to 100 searched"
  expect ledger.findings.values() == ["first"]
}

test "a number stays with the version that first searched it, unless a later one finds it" {
  var ledger = Ledger.new(between(1, 100))
  ledger.add_report(report(1, 40, [(7, "first")]))
  ledger.add_report(report(1, 50, [(7, "again"), (9, "missed")], version: 2))

  expect summary(ledger)
    == "1 to 8 searched, 9 searched by 2, 10 to 40 searched, 41 to 50 searched by 2, 51 to 100 to_do"
  expect ledger.findings == notes([(7, "first"), (9, "missed")])
  expect ledger.searched_from_start() == between(1, 50)
}

test "a revoked finding is unconfirmed, with its own note, until there's a new answer" {
  var ledger = Ledger.new(between(1, 100))
  ledger.add_unconfirmed(notes([(33, "early"), (36, "ghost"), (70, "still open")]))
  ledger.add_report(report(1, 40, [(7, "seven"), (33, "false"), (40, "lucky")]))
  ledger.add_report(report(41, 50, [(45, "sound")], version: 2))
  ledger.revoke(1, between(30, 1000))
  expect summary(ledger)
    == "1 to 29 searched, 30 to 40 to_do, 41 to 50 searched by 2, 51 to 100 to_do"
  expect ledger.listed_unconfirmed() == notes([(33, "false"), (40, "lucky"), (70, "still open")])

  ledger.add_report(report(30, 40, [(40, "checked")]))
  expect ledger.findings == notes([(7, "seven"), (40, "checked"), (45, "sound")])
  expect ledger.listed_unconfirmed() == notes([(70, "still open")])
}

test "the end can't move below the first number, or below one that's searched" {
  var ledger = Ledger.new(between(1, 100))
  expect ledger.move_end(number(0)) fails :below_first(_)

  ledger.add_report(report(60, 70))
  expect ledger.move_end(number(each(1, 59, 60, 69))) fails :below_searched(_)
  ledger.move_end(number(70))
  expect summary(ledger) == "1 to 59 to_do, 60 to 70 searched"
}

test "a number that joins the range again is to do, with its unconfirmed finding" {
  var ledger = Ledger.new(between(1, 100))
  ledger.give_up(between(40, 60))
  ledger.add_unconfirmed(notes([(50, "stays"), (51, "returns"), (90, "waits")]))
  ledger.move_end(number(50))
  expect ledger.listed_unconfirmed() == notes([(50, "stays")])

  ledger.move_end(number(80))
  expect summary(ledger) == "1 to 39 to_do, 40 to 50 given_up, 51 to 80 to_do"
  expect ledger.listed_unconfirmed() == notes([(50, "stays"), (51, "returns")])
  expect ledger.unconfirmed_past_end() == notes([(90, "waits")])
}

type Small = Int where -8 <= it <= 8
type Early = Int where 1 <= it <= 3

type Change =
  | search(Small, Small, Early, found: Set<Small>)
  | give_up(Small, Small)
  | reopen
  | leave_unconfirmed(Small)
  | revoke(Small, Small, Early)
  | move_end(Small)

// What the model knows about one number.
data Entry { n: Int, standing: Standing = :to_do, finding: Text? = none, unconfirmed: Text? = none }

fn is_between(n: Int, a: Int, b: Int) -> Bool { min(a, b) <= n <= max(a, b) }

fn Entry.follow(edit self, change: Change, note: Str) {
  match change {
    :search(a, b, version, found) => if is_between(@n, a, b) {
      is_new_finding = found.any(n => n == @n) and @finding is none
      if is_new_finding { @finding = note }
      @unconfirmed = none
      if is_new_finding or @standing is not :searched_by(_) { @standing = :searched_by(version) }
    }
    :give_up(a, b) => if is_between(@n, a, b) and @standing is :to_do { @standing = :given_up }
    :reopen => if @standing is :given_up { @standing = :to_do }
    :leave_unconfirmed(n) => if n == @n
        and @standing is not :searched_by(_)
        and @unconfirmed is none {
      @unconfirmed = note
    }
    :revoke(a, b, version) => if is_between(@n, a, b) and @standing == :searched_by(version) {
      @standing = :to_do
      @unconfirmed = @finding.take()
    }
    :move_end(last) => if @n > last { @standing = :to_do }
  }
}

fn follow(edit ledger: Ledger, change: Change, note: Str) {
  match change {
    :search(a, b, version, found) => {
      var searched = report(min(a, b), max(a, b), version: version)
      for n in found {
        if is_between(n, a, b) and ledger.range.has(number(n)) {
          searched.findings[number(n)] = note
        }
      }

      ledger.add_report(searched)
    }
    :give_up(a, b) => ledger.give_up(between(min(a, b), max(a, b)))
    :reopen => ledger.reopen()
    :leave_unconfirmed(n) => if ledger.range.has(number(n)) {
      ledger.add_unconfirmed(notes([(n, note)]))
    }
    :revoke(a, b, version) => ledger.revoke(version, between(min(a, b), max(a, b)))
    :move_end(last) => ledger.move_end(number(last))
  }
}

test "agrees with a plain list that has an entry for each number" (changes: List<Change>) {
  var ledger = Ledger.new(between(-6, 6))
  var entries = List.filled_by(15, i => Entry { n: i - 6 }), end = 6
  for at, change in changes {
    if change is :move_end(last)
        and (last < -6
          or entries.any(entry => entry.n > last and entry.standing is :searched_by(_))) {
      expect follow(edit ledger, change, "") fails _
    } else {
      follow(edit ledger, change, "note {at}")
      for edit entry in entries {
        if entry.n <= end { entry.follow(change, "note {at}") }
      }

      if change is :move_end(last) { end = last }
    }

    expect ledger.range == between(-6, end)
    past_end = ledger.unconfirmed_past_end()
    for entry in entries {
      expect past_end.get(number(entry.n)) == if entry.n > end { entry.unconfirmed } else { none }
    }

    model = entries.filter(entry => entry.n <= end)
    listed = ledger.stretches.flat_map(each => List.filled(small(each.span.size()), each.standing))
    expect listed == model.map(entry => entry.standing)
    expect ledger.stretches.size == model.chunks_by(entry => entry.standing).size
    for state in State.all {
      expect ledger.count(state) == number(model.count(entry => entry.standing.state() == state))
    }

    for entry in model {
      expect ledger.findings.get(number(entry.n)) == entry.finding
      expect ledger.listed_unconfirmed().get(number(entry.n)) == entry.unconfirmed
    }

    gap = model.first_where(entry => entry.standing is not :searched_by(_))?.n else (end + 1)
    expect ledger.searched_from_start() == Span.of(number(-6), number(gap - 1))
  }
}
