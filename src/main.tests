// These tests run the real main on a simulated machine.
import server/scenarios {
  CommandResult, check_all_or_nothing, check_concurrent, run_command, write_file,
}
import ./helpers { between, notes, report }
import ./scenes { add_to_journal, journal_text, refusal, with_machine }

test "the audit accounts for the entire range" with scenarios {
  with_machine(() => {
    expect run_command("init hunt -5 100 -- ./worker --fast") == CommandResult {}
    add_to_journal(records.line_for([
      :searched(report(50, 60, [(55, "")])),
      :given_up(between(41, 41)),
    ]))
    add_to_journal(records.line_for([:searched(report(-5, 40, [(9, "nine"), (-1, "minus one")]))]))
    expect run_command("audit hunt") == CommandResult {
      exit_code: 3,
      stdout: """
        range: -5 to 100
        worker: ./worker --fast

        searched: -5 to 40
        UNSEARCHED (kept killing workers): 41
        UNSEARCHED (still to do): 42 to 49
        searched: 50 to 60
        UNSEARCHED (still to do): 61 to 100

        found: -1 minus one
        found: 9 nine
        found: 55
        findings: 3
        numbers: 106 = 57 searched + 1 given up + 48 to do
        Incomplete: searched -5 to 40 with no gaps, but not 41.

        """,
    }
  })
}

test "an unconfirmed finding is listed, with its first note, until its number is searched"
    with scenarios {
  with_machine(() => {
    _ = run_command("init hunt 1 100 worker")
    add_to_journal(records.line_for([
      :unconfirmed(notes([(41, "first"), (9, ""), (7, "a guess"), (8, "another")])),
      :searched(report(1, 8, [(7, "seven")])),
      :given_up(between(41, 41)),
      :unconfirmed(notes([(41, "second"), (1, "too late")])),
    ]))
    expect run_command("audit hunt").stdout
      .contains("\n\nfound: 7 seven\nunconfirmed: 9\nunconfirmed: 41 first\nfindings: 1\n")
  })
}

test "the audit succeeds only if all is searched and the journal is sound" with scenarios {
  with_machine(() => {
    _ = run_command("init hunt 1 9 worker")
    expect run_command("audit hunt").stdout.ends_with("Incomplete: 1 isn't searched.\n")

    line = records.line_for([:searched(report(1, 9))])
    add_to_journal(line)
    complete = run_command("audit hunt")
    expect complete.exit_code == 0
    expect complete.stdout.ends_with("Complete: searched 1 to 9 with no gaps.\n")

    add_to_journal("scribble\n" + line)
    damaged = run_command("audit hunt")
    expect damaged.exit_code == 1 and damaged.stdout.contains("DAMAGED: line 4")
  })
}

test "the audit mentions an unfinished write, which is no error" with scenarios {
  with_machine(() => {
    _ = run_command("init hunt 1 9 worker")
    add_to_journal(records.line_for([:searched(report(1, 9))]).trim_end())
    torn = run_command("audit hunt")
    expect torn.exit_code == 3
    expect torn.stdout.ends_with(
      "unfinished write, which counts for nothing.\nIncomplete: 1 isn't searched.\n"
    )
  })
}

fn finding_line(n: Int) -> Text { records.line_for([:searched(report(n, n, [(n, "x")]))]) }

test "only the last of several unreadable lines passes for an unfinished write" with scenarios {
  with_machine(() => {
    spoiled = [2, 3, 4, 5].map(n => "x" + finding_line(n)[1..]).join("")
    (ending, damaged) =
      each((spoiled, "4 5 6"), (finding_line(2).replace(`"x"`, `"y"`) + "2c877", "4"))

    _ = run_command("init hunt 1 5 sh w.sh")
    add_to_journal(finding_line(1) + ending)
    named = damaged.words()
      .map(line => "DAMAGED: line {line} of the journal can't be read, and counts for nothing.\n")

    expect run_command("audit hunt") == CommandResult {
      exit_code: 1,
      stdout: """
        range: 1 to 5
        worker: sh w.sh

        searched: 1
        UNSEARCHED (still to do): 2 to 5

        found: 1 x
        findings: 1
        numbers: 5 = 1 searched + 0 given up + 4 to do
        {named.join("")}The journal ends in an unfinished write, which counts for nothing.
        Incomplete: searched 1 with no gaps, but not 2.

        """,
    }

    command = each("until hunt 2", "revise hunt new", "revoke hunt 1", "run hunt")
    expect refusal(command).contains("damaged")
  })
}

test "a compacted journal that's cut short is named as damaged, and left as it is" with scenarios {
  with_machine(() => {
    _ = run_command("init hunt 1 9 worker")
    add_to_journal(records.line_for([:searched(report(1, 9, [(7, "seven")]))]))
    expect run_command("run hunt").exit_code == 0
    whole = journal_text()
    cut = whole.first_bytes(whole.size - 30)
    write_file("hunt/journal", cut)

    audited = run_command("audit hunt")
    expect audited.exit_code == 1 and audited.stdout.contains("DAMAGED: line 2")
    expect refusal("run hunt").contains("damaged") and journal_text() == cut
  })
}

test "a note can't forge or overwrite a line of the audit" with scenarios {
  with_machine(() => {
    _ = run_command("init hunt 1 9 worker")
    control = each("\n", "\r", "\u{1b}")
    forged = report(1, 1, [(1, "{control}searched: 2 to 9")])
    add_to_journal(records.line_for([each(:searched(forged), :unconfirmed(forged.findings))]))
    expect not run_command("audit hunt").stdout.contains("{control}searched: 2 to 9")
  })
}

test "init refuses a bad range, and never replaces a search" with scenarios {
  with_machine(() => {
    for bad in ["2 1 worker", "1 1e9 worker", "1 2"] {
      expect run_command("init hunt {bad}").exit_code == 2
    }

    expect run_command("audit hunt").exit_code == 1
    expect run_command("init hunt 1 2 worker").exit_code == 0
    expect run_command("init hunt 3 4 worker")
      == CommandResult { exit_code: 1, stderr: "nogaps: \"hunt\" already has a search\n" }
  })
}

test "a search is set up whole or not at all" with scenarios {
  with_machine(() => check_all_or_nothing("init hunt 1 9 worker", reads: ["audit hunt"]))
}

test "of two inits at once, one wins" with scenarios {
  with_machine(() => check_concurrent("init hunt 1 9 worker", "init hunt 2 8 worker"))
}

test "the sample worker reports its findings, and then that it's done" with scenarios {
  with_machine(() => {
    expect run_command("sample --steps 131 -10 1000")
      == CommandResult { stdout: "found 703 stays up for 131 steps\ndone 1000\n" }
  })
}
