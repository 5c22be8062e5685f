// Revising, revoking and moving the range's end, by the real main on a simulated machine.
import exec { Script }
import server/scenarios {
  CommandResult, check_all_or_nothing, check_concurrent, power_loss, run_command, start_command,
  wait, write_file,
}
import ./helpers { between, notes, number, report, small }
import ./scenes { add_to_journal, audit_lines, journal_text, refusal, with_machine }

with scenarios

fn audit_text() -> Text { run_command("audit hunt").stdout }

// Version 1 has searched up to 60, apart from 41, which is given up.
fn begin_search() {
  _ = run_command("init hunt 1 100 faulty")
  add_to_journal(records.line_for([
    :unconfirmed(notes([(33, "early"), (36, "ghost"), (41, "deadly")])),
    :searched(report(1, 40, [(7, "seven"), (33, "false")])),
    :given_up(between(41, 41)),
    :searched(report(42, 60, [(50, "fifty")])),
  ]))
}

test "revise adds a version, and alters nothing that's searched, found or given up" {
  with_machine(() => {
    begin_search()
    before = audit_text()
    expect run_command("revise hunt --note 'overflow mended' -- new --note x")
      == CommandResult { stdout: "version: 2\n" }
    expect run_command("revise hunt --note '' -- faulty")
      == CommandResult { stdout: "version: 3\n" }

    listed = "version 1: faulty\nversion 2: new --note x (overflow mended)\nversion 3: faulty"
    expect audit_text()
      == before.replace("worker: faulty", listed).replace("searched: ", "searched by version 1: ")
  })
}

test "a run uses the latest version, and `with no gaps` runs on across versions" {
  with_machine(() => {
    begin_search()
    for worker in ["cursed", "steady"] { _ = run_command("revise hunt {worker}") }
    expect run_command("run hunt").stdout.ends_with("searched 1 to 40 with no gaps, but not 41.\n")
    expect run_command("run hunt --retry").stdout.ends_with("searched 1 to 100 with no gaps.\n")
    expect audit_lines("searched by version ")
      == ["1: 1 to 40", "3: 41", "1: 42 to 60", "3: 61 to 100"]
    expect run_command("audit hunt").exit_code == 0
  })
}

// Version 2 dies at 41 before it has searched anything, so it's tried on 1, where it prints `trial`
// before its `done`.
fn run_trial(trial: Str) {
  Exec.register("cursed", Script { steps: [:stdout("{trial}done 1\n")] }, ["1", "1"])
  _ = run_command("revise hunt cursed")
  options = "--retry --workers 1 --patience 5s --grace 1s --piece-time 2s"
  expect start_command("run hunt {options}").wait_for_exit(5m) == 3
}

test "a trial leaves a number with its version, unless it confirms a new finding" {
  with_machine(() => {
    begin_search()
    (trial, stretches) = each(("", "1: 1 to 40"), ("found 1 missed\n", "2: 1, 1: 2 to 40"))
    run_trial(trial)
    expect audit_lines("searched by version ").join(", ").starts_with("{stretches}, 1: 42 to 60")
    expect audit_lines("found: ").has("1 missed") == not trial.is_empty()
  })
}

// Returns each searched number, with its version and any finding.
fn credits_in(text: Str) -> List<(Int, Version, Text?)> {
  read = records.read(text).ledger
  var credits = List<(Int, Version, Text?)>()
  for stretch in read.stretches {
    :searched_by(version) = stretch.standing else continue
    for n in small(stretch.span.first)..=small(stretch.span.last) {
      credits.push((n, version, copy read.findings.get(number(n))))
    }
  }

  credits
}

// Whichever line is lost or damaged, a number that still counts has the same version and finding.
fn expect_no_line_matters() {
  whole = credits_in(journal_text())
  lines = journal_text().lines().map(line => "{line}\n")
  for at in 1..lines.size {
    for damaged in ["", lines[at].replace("s", "z")] {
      rest = lines[..at].join("") + damaged + lines[at + 1..].join("")
      expect credits_in(rest).filter(credit => not whole.has(credit)) == []
    }
  }
}

test "after a trial, no lost or damaged line gives its number to the other version" {
  with_machine(() => {
    begin_search()
    run_trial(each("", "found 1 missed\n"))
    expect_no_line_matters()
  })
}

test "a version's note or command can't forge a line of the audit" {
  with_machine(() => {
    begin_search()
    forged = each("\n", "\r", "\u{1b}") + "found: 8"
    expect run_command("revise hunt --note '{forged}' -- '{forged}'").exit_code == 0
    expect not audit_text().contains(forged)
  })
}

fn each_command() -> Text {
  each("revise hunt steady", "revoke hunt 1", "until hunt 200", "until hunt 100")
}

test "a search isn't changed under a coordinator, even a paused one" {
  with_machine(() => {
    _ = run_command("init hunt 1 100 worker")
    Exec.register("worker", Script { steps: [:sleep(1h)] })
    _ = start_command("run hunt")
    wait(1s)
    if each(false, true) { _ = run_command("pause hunt") }
    command = each_command()
    expect refusal(command).contains("coordinator is working")

    _ = run_command("stop hunt")
    expect run_command(command).exit_code == 0
  })
}

test "a damaged journal isn't changed" {
  with_machine(() => {
    begin_search()
    write_file("hunt/journal", journal_text().replace(each("faulty", "snapshot"), "scribble"))
    expect refusal(each_command()).contains("damaged")
  })
}

test "revise needs a command" {
  with_machine(() => {
    begin_search()
    expect refusal(each("revise hunt", "revise hunt --note mended --"), code: 2).contains("WORKER")
  })
}

test "whatever fails, revise is wholly done or not done at all" {
  with_machine(() => {
    begin_search()
    (original, before) = (journal_text(), audit_text())
    _ = run_command("revise hunt steady")
    after = audit_text()
    write_file("hunt/journal", original)
    expect audit_text() == before

    result = simulate(() => run_command("revise hunt steady"))
    power_loss()
    expect audit_text() == after or (audit_text() == before and result.exit_code != 0)
  })
}

test "of two revisions at once, neither is lost" {
  with_machine(() => {
    begin_search()
    check_concurrent("revise hunt a", "revise hunt b", reads: ["audit hunt"], busy: ["coordinator"])
  })
}

fn expect_revoked(arguments: Str, numbers: Int, findings: Int) {
  expect run_command("revoke hunt {arguments}")
    == CommandResult { stdout: "numbers revoked: {numbers}\nfindings revoked: {findings}\n" }
}

test "revoke's bounds are inclusive, default to the range's ends, and may lie outside it" {
  with_machine(() => {
    begin_search()
    vast = "1" + "0".repeat(30)
    (bounds, numbers, findings, left) = each(
      ("", 59, 3, ""),
      ("--from -{vast} --to {vast}", 59, 3, ""),
      ("--from 33", 27, 2, "1 to 32"),
      ("--to 7", 7, 1, "8 to 40, 42 to 60"),
      ("--from 50 --to 50", 1, 1, "1 to 40, 42 to 49, 51 to 60"),
      ("--from 41 --to 41", 0, 0, "1 to 40, 42 to 60"),
      ("--from 101", 0, 0, "1 to 40, 42 to 60"),
      ("--to 0", 0, 0, "1 to 40, 42 to 60"),
    )

    expect_revoked("1 {bounds}", numbers, findings)
    expect audit_lines("searched: ").join(", ") == left
    expect audit_lines("UNSEARCHED (kept killing workers): ") == ["41"]
    expect_revoked("1 {bounds}", 0, 0)
  })
}

test "revoke takes one version's work, even the latest's, and only the new answers then count" {
  with_machine(() => {
    begin_search()
    _ = run_command("revise hunt steady")
    _ = run_command("run hunt")
    expect_revoked("1 --from 30", 30, 2)
    expect_revoked("2 --to 70", 10, 1)
    expect audit_lines("searched by version ") == ["1: 1 to 29", "2: 71 to 100"]
    expect audit_lines("unconfirmed: ") == ["33 false", "41 deadly", "50 fifty", "70 round"]
    expect_no_line_matters()

    expect run_command("run hunt").exit_code == 3
    expect audit_lines("searched by version ") == ["1: 1 to 29", "2: 30 to 40", "2: 42 to 100"]
    expect audit_lines("found: ") == ["7 seven"] + List.filled_by(8, i => "{30 + 10 * i} round")
    expect audit_lines("unconfirmed: ") == ["41 deadly"]
    expect_no_line_matters()
  })
}

test "a number that a trial took over outlasts its first version" {
  with_machine(() => {
    begin_search()
    run_trial("found 1 missed\n")
    expect_revoked("1", 58, 3)
    expect audit_lines("found: ")[0] == "1 missed"
  })
}

test "once all is revoked, a broken worker fails the run and gets nothing more given up" {
  with_machine(() => {
    begin_search()
    expect_revoked("1", 59, 3)
    Exec.register("faulty", Script { code: 2 })
    result = run_command("run hunt")
    expect result.exit_code == 1 and result.stderr.contains("no worker has confirmed a number")
    expect audit_lines("numbers: ") == ["100 = 0 searched + 1 given up + 99 to do"]
  })
}

test "revoke refuses a version that doesn't exist, and bounds that cross" {
  with_machine(() => {
    begin_search()
    for version in ["2", "0", "-1", "9".repeat(30)] {
      expect refusal("revoke hunt {version}").contains("there's no version {version}")
    }

    expect refusal("revoke hunt one", code: 2).contains("has to be an integer")
    expect refusal("revoke hunt 1 --from 6 --to 5", code: 2).contains("--from is above --to")
  })
}

test "whatever fails, revoke is wholly done or not done at all" {
  with_machine(() => {
    begin_search()
    check_all_or_nothing("revoke hunt 1 --from 30", reads: ["audit hunt"])
  })
}

test "a revocation isn't undone by another command at the same time" {
  with_machine(() => {
    begin_search()
    other = each("revise hunt steady", "revoke hunt 1 --to 35")
    check_concurrent(other, "revoke hunt 1 --from 30", reads: ["audit hunt"], busy: ["coordinator"])
  })
}

fn expect_moved(last: Int) {
  expect run_command("until hunt {last}") == CommandResult { stdout: "range: 1 to {last}\n" }
}

test "until alters nothing but the end, and how much is to do" {
  with_machine(() => {
    begin_search()
    _ = run_command("revise hunt steady")
    (before, last) = (audit_text(), each(70, 200))
    expect_moved(last)
    expect audit_text() == before.replace("100", "{last}").replace("40 to do", "{last - 60} to do")
  })
}

test "a run finishes at a lower end, and the latest version then searches on to a higher one" {
  with_machine(() => {
    _ = run_command("init hunt 1 100 steady")
    expect_moved(25)
    expect run_command("run hunt").stdout.ends_with("Complete: searched 1 to 25 with no gaps.\n")

    expect_moved(40)
    expect run_command("audit hunt").exit_code == 3
    _ = run_command("revise hunt echoing")
    expect run_command("run hunt").stdout.ends_with("Complete: searched 1 to 40 with no gaps.\n")
    expect audit_lines("searched by version ") == ["1: 1 to 25", "2: 26 to 40"]
    expect audit_lines("found: ") == ["10 round", "20 round", "30 round", "40 round"]
    expect_no_line_matters()
  })
}

test "revoke's bounds default to the new range's ends" {
  with_machine(() => {
    _ = run_command("init hunt 1 5 steady")
    expect_moved(20)
    _ = run_command("run hunt")
    expect_revoked("1", 20, 2)
  })
}

test "a pause and the worker count outlast until, and status counts by the new range" {
  with_machine(() => {
    _ = run_command("init hunt 1 100 worker")
    Exec.register("worker", Script { steps: [:sleep(1h)] })
    _ = start_command("run hunt --workers 3")
    wait(1s)
    for command in ["pause", "stop"] { _ = run_command("{command} hunt") }

    expect_moved(200)
    _ = start_command("run hunt")
    wait(1s)
    status = run_command("status hunt").stdout
    expect status.starts_with("state: paused\nrange: 1 to 200\n")
    expect status.contains("workers: 0 of 3\n") and status.contains("+ 200 to do\n")
  })
}

test "naming the present last number doesn't touch the journal" {
  with_machine(() => {
    begin_search()
    before = journal_text()
    expect_moved(100)
    expect journal_text() == before
  })
}

test "until needs an integer that isn't below the first number" {
  with_machine(() => {
    _ = run_command("init hunt 5 90 steady")
    expect refusal("until hunt 4").contains("its first number, which is 5")
    expect refusal("until hunt", code: 2).contains("LAST")
    expect refusal("until hunt {each("1e3", "7.5", "''")}", code: 2)
      .contains("has to be an integer")
  })
}

test "until takes back nothing that's searched, so a lower end needs a revoke first" {
  with_machine(() => {
    begin_search()
    for last in [1, 41, 59] {
      expect refusal("until hunt {last}").contains("can't end below 60, which is searched")
    }

    expect_moved(60)
    expect_revoked("1 --from 41", 19, 1)
    expect_moved(40)
    expect audit_lines("Complete: ") == ["searched 1 to 40 with no gaps."]
  })
}

test "unconfirmed findings past the end outlast other commands, and return with their numbers" {
  with_machine(() => {
    begin_search()
    expect_revoked("1 --from 41", 19, 1)
    expect_moved(40)
    for command in ["run hunt --retry", "revise hunt steady", "revoke hunt 2"] {
      expect run_command(command).exit_code == 0
    }

    expect audit_lines("unconfirmed: ") == []
    expect_moved(45)
    expect audit_lines("unconfirmed: ") == ["41 deadly"]
    expect_moved(100)
    expect audit_lines("unconfirmed: ") == ["41 deadly", "50 fifty"]
    expect audit_lines("UNSEARCHED (still to do): ") == ["41 to 100"]
  })
}

test "until writes the unconfirmed findings that were past the end before the others" {
  with_machine(() => {
    _ = run_command("init hunt 1 100 worker")
    add_to_journal(records.line_for([:unconfirmed(notes([(20, ""), (90, ""), (10, "")]))]))
    expect_moved(50)
    (last, kind) = each((5, "unconfirmed_past_end"), (100, "unconfirmed"))
    expect_moved(last)
    expect journal_text().contains(`"` + kind + `":{"90":"","20":"","10":""}`)
  })
}

test "a higher end doesn't make a line count that spoke of numbers outside the range" {
  with_machine(() => {
    begin_search()
    (sound, stray) = (journal_text(), records.line_for([:searched(report(101, 150))]))
    write_file("hunt/journal", sound + stray)
    expect refusal("until hunt 200").contains("damaged")

    write_file("hunt/journal", sound + stray.trim_end())
    expect_moved(200)
    expect audit_lines("UNSEARCHED (still to do): ") == ["61 to 200"]
  })
}

test "whatever fails, the search has its old end or its new one" {
  with_machine(() => {
    begin_search()
    check_all_or_nothing("until hunt {each(70, 200)}", reads: ["audit hunt"])
  })
}

test "a move of the end and another command at the same time don't undo each other" {
  with_machine(() => {
    begin_search()
    other = each("until hunt 70", "revoke hunt 1 --to 35")
    check_concurrent(other, "until hunt 200", reads: ["audit hunt"], busy: ["coordinator"])
  })
}
