import ./helpers { between, notes, number, report, summary }

fn three_versions() -> Versions {
  Versions {
    workers: [
      Worker { command: ["./hunt", "a b"], folder: "/home" },
      Worker { command: ["./mended"], folder: "/new", note: "no overflow" },
      Worker { command: ["./mended"], folder: "/newer" },
    ],
  }
}

fn empty_journal(range: Span) -> Text { snapshot(three_versions(), Ledger.new(range)) }

// Its first two lines are those of an empty journal.
fn sample_journal() -> Text {
  empty_journal(between(1, 100))
    + line_for([:searched(report(1, 10, [(7, "seven")])), :given_up(between(11, 11))])
    + line_for([:searched(report(12, 50, [(12, ""), (50, "fifty")]))])
}

test "a line is what the README shows" {
  expect line_for([:searched(report(1, 10, [(7, "seven")])), :given_up(between(11, 11))])[9..]
    == `{"changes":[{"searched":{"span":{"first":"1","last":"10"},"found":{"7":"seven"}}},`
      + `{"given_up":{"first":"11","last":"11"}}]}`
      + "\n"
  expect line_for([:unconfirmed(notes([(41, "a counterexample")]))])[9..]
    == `{"changes":[{"unconfirmed":{"41":"a counterexample"}}]}` + "\n"
}

test "versions are written as the README shows, and a search with one doesn't mention them" {
  var versions = Versions { workers: [Worker { command: ["./old"], folder: "/a" }] }
  ledger = Ledger.new(between(1, 9))
  start = `{"search":{"range":{"first":"1","last":"9"},"command":["./old"],"folder":"/a"`
  expect snapshot(versions, ledger).lines()[0][9..] == start + `}}`

  versions.workers.push(Worker { command: ["./new"], folder: "/b", note: "mended" })
  expect snapshot(versions, ledger).lines()[0][9..]
    == start + `,"revisions":[{"command":["./new"],"folder":"/b","note":"mended"}]}}`
  expect line_for([:searched(report(1, 9, version: 2))])[9..]
    == `{"changes":[{"searched":{"span":{"first":"1","last":"9"},"found":{},"version":2}}]}` + "\n"
}

type Small = Int where -20 <= it <= 20
data Step { a: Small, b: Small, note: Text?, kind: Kind, version: Early }
type Early = Int where 1 <= it <= 3
type Kind = searched | given_up | unconfirmed

test "a journal and its compacted form both read back as the ledger" (steps: List<Step>) {
  range = between(-20, 20)
  var ledger = Ledger.new(range), journal = empty_journal(range)
  for step in steps {
    (first, last) = (min(step.a, step.b), max(step.a, step.b))
    var searched = report(first, last, version: step.version)
    if step.note is some(note) { searched.findings[number(step.a)] = note }
    change: Change = match step.kind {
      :searched => :searched(searched)
      :given_up => :given_up(searched.span)
      :unconfirmed => :unconfirmed(searched.findings)
    }

    apply(edit ledger, change)
    journal.add(line_for([change]))
  }

  for text in [journal, snapshot(three_versions(), ledger)] {
    contents = read(text)
    expect contents.versions == three_versions() and contents.ledger.range == range
    expect contents.ledger.stretches == ledger.stretches
    expect contents.ledger.findings == ledger.findings
    expect contents.ledger.listed_unconfirmed() == ledger.listed_unconfirmed()
    expect contents.damaged_lines == [] and not contents.is_torn
  }
}

test "numbers can be longer than the JSON library allows" {
  range = Span.of(number(-10).pow(6001), number(10).pow(6000)) else panic("it isn't empty")
  expect read(empty_journal(range)).ledger.range == range
}

test "wherever the last write is cut, it's dropped whole" {
  journal = sample_journal()
  last_line_at = (journal[..journal.size - 1].find_last('\n') else panic("it has lines")) + 1
  for size in last_line_at + 1..journal.size {
    for leftovers in ["", "\0\0\0", "older\n", "older\nbytes\n"] {
      contents = read(journal[..size] + leftovers)
      expect summary(contents.ledger) == "1 to 10 searched, 11 given_up, 12 to 100 to_do"
      expect contents.ledger.findings.size == 1

      // Leftovers that look like a second line can't be told from damage to the first.
      expect contents.is_torn
      expect contents.damaged_lines == if leftovers.count("\n") > 1 { [4] } else { [] }
    }
  }
}

test "a damaged line is named, and its numbers don't count as searched" {
  contents = read(sample_journal().replace("seven", "sever"))
  expect contents.damaged_lines == [3]
  expect summary(contents.ledger) == "1 to 11 to_do, 12 to 50 searched, 51 to 100 to_do"
  expect read(sample_journal().replace("hunt", "punt")) fails NotAJournal {}
}

test "damage to a compacted journal's last stretch isn't taken for a torn end" {
  contents = read(sample_journal())
  compacted = snapshot(contents.versions, contents.ledger)
  expect read(compacted.replace("fifty", "nifty")).damaged_lines == [4]
}

test "two damaged lines at the end aren't taken for one torn write" {
  contents = read(sample_journal().replace("seven", "sever").replace("fifty", "nifty"))
  expect contents.damaged_lines == [3] and contents.is_torn
}

// Each line has a stretch of its own, so the loss of any line shows.
fn stretch_line(index: Int) -> Text { line_for([:searched(report(2 * index, 2 * index))]) }

type LineCount = Int where 0 <= it <= 4

fn compacted_journal(stretches: LineCount) -> Text {
  contents = read(empty_journal(between(0, 99)) + List.filled_by(stretches, stretch_line).join(""))
  snapshot(contents.versions, contents.ledger)
}

test "a snapshot is never torn, so a line of it that's cut or wiped is damage" (
  stretches: LineCount,
  is_wiped: Bool,
) {
  journal = compacted_journal(stretches)
  for size in journal.lines()[0].size + 1..journal.size {
    // Whole lines may be deleted.
    if not is_wiped and journal[size - 1] == '\n' { continue }

    zeros = "\0".repeat(if is_wiped { journal.size - size } else { 0 })
    expect read(journal[..size] + zeros).damaged_lines == [journal[..size].count("\n") + 1]
  }
}

test "whichever lines are changed, each is named unless a crash could have torn it" (
  stretches: LineCount,
  added: LineCount,
  changed: Set<LineCount>,
) {
  journal = compacted_journal(stretches) + List.filled_by(added, i => stretch_line(9 + i)).join("")
  var lines = journal.lines().map(line => "{line}\n"), expected = List<Int>()

  // Only a line that's known to come after the snapshot can have been torn.
  may_be_torn = added > 0 and not changed.has(added)
  for index in 1..lines.size {
    from_end = lines.size - 1 - index
    if changed.any(chosen => chosen == from_end) {
      lines[index] = lines[index].replace("s", "z")
      if from_end > 0 or not may_be_torn { expected.push(index + 1) }
    }
  }

  expect read(lines.join("")).damaged_lines == expected
}

// What has become of a line that was added to the snapshot.
type Fate = intact | changed(at: u8, to: u8) | cut(size: u8) | replaced(List<u8>)

fn Fate.apply(self, line: [u8]) -> List<u8> {
  var left = copy line
  match self {
    :intact => {}
    :changed(at, to) => left[at % line.size] = to
    :cut(size) => left.truncate(size % line.size)
    :replaced(bytes) => left = bytes
  }

  left
}

test "whatever becomes of the added lines, each but the very last either counts or is named" (
  fates: List<Fate>,
) {
  range = between(0, 2 * fates.size)
  var added = List<u8>(), written = List<Text>()
  for index, fate in fates {
    added.append(fate.apply(stretch_line(index)))
    written.push(stretch_line(index))
  }

  // Damage can split a line or join two, so these are the lines as they now stand.
  var lines = added.split('\n').map(line => concat([line, "\n"]))
  unended = lines.pop() else panic("a split has a last part")
  if unended.size > 1 { lines.push(unended[..unended.size - 1]) }

  var unreadable = List<Int>()
  for index, line in lines {
    if not written.any(whole => whole.bytes == line) { unreadable.push(index + 3) }
  }

  last = lines.size + 2
  contents = read(concat([empty_journal(range), added]))
  expect contents.damaged_lines == unreadable.filter(line => line != last)
  expect contents.is_torn == unreadable.has(last)
  expect contents.ledger.count(:searched) == number(lines.size - unreadable.size)
}

test "a record that makes no sense is damage, even with a good checksum" {
  for nonsense in [report(90, 101), report(60, 70, [(71, "")]), report(60, 70, version: 4)] {
    expect read(sample_journal() + line_for([:searched(nonsense)])).damaged_lines == [5]
  }

  expect read(sample_journal() + line_for([:given_up(between(90, 101))])).damaged_lines == [5]
  expect read(sample_journal() + line_for([:unconfirmed(notes([(101, "")]))])).damaged_lines == [5]
}

test "unconfirmed findings past the end have a line of their own, and aren't listed" {
  var ledger = Ledger.new(between(1, 40))
  ledger.add_unconfirmed(notes([(41, "a counterexample")]))
  journal = snapshot(three_versions(), ledger)
  expect journal.lines()[1][9..] == `{"unconfirmed_past_end":{"41":"a counterexample"}}`

  contents = read(journal)
  expect contents.versions == three_versions() and contents.ledger.range == ledger.range
  expect contents.damaged_lines == []
  expect contents.ledger.unconfirmed == ledger.unconfirmed
  expect contents.ledger.listed_unconfirmed().is_empty()
}

test "a line of findings past the end is damage if any of them isn't" {
  found = Map<Text, Text>.of_pairs([("101", ""), (each("100", "0", "many"), "")])
  contents = read(sample_journal() + encode(:unconfirmed_past_end(found)))
  expect contents.damaged_lines == [5] and contents.ledger.unconfirmed.is_empty()
}
