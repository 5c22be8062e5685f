// Whole searches, by the real main, on a simulated machine.
import exec { Script }
import server/scenarios { write_file, power_loss, run_command, set_disk_fault, start_command, wait }
import ./helpers { report }
import ./records
import ./scenes {
  Worker, add_to_journal, audit_lines, expect_sound_audit, init, journal_text, remove, with_machine,
}

test "the whole range is searched, by workers of low priority" with scenarios {
  with_machine(() => {
    init("-20 60", each(Worker.steady, :echoing, :frail, :quiet, :garbling))
    result = run_command("run hunt --workers 3 --piece-time 1s")
    expect result.exit_code == 0
    expect result.stdout.ends_with("Complete: searched -20 to 60 with no gaps.\n")
    expect_sound_audit()
    expect Exec.start_settings.all(start => start.priority == 19)
  })
}

test "a worker that can't be started ends the run, and nothing is given up" with scenarios {
  with_machine(() => {
    Exec.only_scripts = true
    init("1 9", :steady)
    result = run_command("run hunt")
    expect result.exit_code == 1 and result.stderr.contains("can't start the worker")
    expect audit_lines("UNSEARCHED ") == ["(still to do): 1 to 9"]
  })
}

test "if no worker confirms a number, the run fails and a plain run carries on" with scenarios {
  with_machine(() => {
    range = each("7 7", "1 30")
    init(range, :steady)
    Exec.register("steady", Script { steps: [:stderr("syntax error\n")], code: 2 })
    result = run_command("run hunt --workers {each(1, 3)}")
    expect result.exit_code == 1 and result.stdout == ""
    expect result.stderr.contains("nogaps: no worker has confirmed a number")
    expect audit_lines("UNSEARCHED (kept killing workers)") == []

    Exec.scripts.clear()
    expect run_command("run hunt").stdout.contains("Complete")
    expect_sound_audit()
  })
}

test "whatever fails, the audit is sound and the next run finishes the search" with scenarios {
  with_machine(() => {
    init("1 30", :steady)
    _ = simulate(() => run_command("run hunt --workers 2 --piece-time 2s"))
    expect_sound_audit()

    // What the audit has counted has to outlast a power cut.
    counted = audit_lines("searched: ")
    power_loss()
    expect audit_lines("searched: ") == counted

    expect run_command("run hunt --retry").exit_code == 0
    expect audit_lines("searched: ") == ["1 to 30"]
    expect_sound_audit()
  })
}

test "a full disk ends the run with an error, and loses nothing that had counted" with scenarios {
  with_machine(() => {
    init("1 200", :steady)
    coordinator = start_command("run hunt --workers 2")
    wait(3s)
    set_disk_fault(:full)
    expect coordinator.wait_for_exit(5s) == 1

    set_disk_fault(:ok)
    expect audit_lines("searched: ") != []
    expect run_command("run hunt").exit_code == 0
    expect_sound_audit()
  })
}

test "a journal that's removed during a pause is written again" with scenarios {
  with_machine(() => {
    init("1 1000", :steady)
    _ = start_command("run hunt --workers 1")
    wait(3s)
    _ = run_command("pause hunt")
    wait(1s)
    counted = audit_lines("searched: ")

    remove("hunt/journal")
    expect run_command("stop hunt").exit_code == 0
    expect counted != [] and audit_lines("searched: ") == counted
  })
}

test "whenever the journal is removed or replaced, a run that ends well has left all that it says"
    with scenarios {
  with_machine(() => {
    init("1 1000", :steady)
    backup = journal_text()
    coordinator = start_command("run hunt --workers 1 --piece-time 2s")
    wait(3s)
    match each("searching", "paused", "stuck") {
      "paused" => _ = run_command("pause hunt")
      "stuck" => Exec.register("steady", Script { steps: [:sleep(1h)] })
      else => {}
    }

    wait(5s)
    is_removed = each(true, false)
    if is_removed { remove("hunt/journal") } else { write_file("hunt/journal", backup) }

    // Once it has had time to notice, even a kill loses nothing.
    if each(false, true) {
      wait(3s)
      expect (audit_lines("searched: ") != []) == is_removed
    }

    coordinator.signal(:term)
    expect coordinator.wait_for_exit(1m) == if is_removed { 0 } else { 1 }
    if is_removed {
      expect run_command("audit hunt").stdout.ends_with(coordinator.stdout())
    } else {
      expect coordinator.stderr().contains("something else has changed the journal")
      expect journal_text() == backup
    }
  })
}

test "at SIGTERM, workers report their progress and it's saved" with scenarios {
  with_machine(() => {
    init("1 1000", :quiet)
    coordinator = start_command("run hunt --workers 1")
    wait(5s)
    expect audit_lines("searched: ") == ["1 to 17"]

    coordinator.signal(each(:term, :int, :hup))
    expect coordinator.wait_for_exit(1s) == 0
    expect audit_lines("searched: ") == ["1 to 48"]
    expect_sound_audit()
  })
}

test "a straggler that ignores the signal is killed, and others finish its piece" with scenarios {
  with_machine(() => {
    init("80 140", :deaf)
    result = run_command("run hunt --workers 2 --piece-time 2s --grace 1s")
    expect result.stderr.contains("ignored SIGTERM and was killed, leaving")
    expect audit_lines("searched: ") == ["80 to 140"]
    expect_sound_audit()
  })
}

test "numbers that crash or hang workers are reported, and all the rest is searched"
    with scenarios {
  with_machine(() => {
    init("1 100", :cursed)
    result = run_command("run hunt --workers 3 --piece-time 2s --patience 5s --grace 1s")
    expect result.exit_code == 3 and result.stderr.contains("gave up on 13")
    expect audit_lines("searched: ") == ["1 to 12", "14 to 40", "58 to 76", "78 to 100"]
    expect audit_lines("UNSEARCHED (kept killing workers): ") == ["13", "41 to 57", "77"]
    expect_sound_audit()

    // She mends the worker, and asks for another try.
    Exec.register("cursed", Script { steps: [:stdout("done 13\n")] }, ["13"])
    expect run_command("run hunt").exit_code == 3 and audit_lines("searched: ")[0] == "1 to 12"
    _ = run_command("run hunt --retry --piece-time 2s --patience 5s --grace 1s")
    expect audit_lines("UNSEARCHED (kept killing workers): ") == ["41 to 57", "77"]
  })
}

test "a slow number is searched if it takes less than the patience" with scenarios {
  with_machine(() => {
    Exec.register("worker", Script { steps: [:sleep(9m), :stdout("done 7\n")] })
    _ = run_command("init hunt 7 7 worker")
    (options, code) = each(("", 0), ("--patience 8m", 1))
    expect start_command("run hunt {options}").wait_for_exit(2h) == code
  })
}

test "a deadly number is given up, though one end of what's searched now fails" with scenarios {
  with_machine(() => {
    init("1 20", :cursed)
    add_to_journal(records.line_for([:searched(report(1, 12))]))
    end = each("1", "12")
    Exec.register("cursed", Script { steps: [:sleep(each(0s, 1h))], code: 1 }, [end])

    expect start_command("run hunt --workers 1 --patience 5s").wait_for_exit(1m) == 3
    expect audit_lines("searched: ") == ["1 to 12", "14 to 20"]
  })
}

test "a worker that goes missing for a while is waited for" with scenarios {
  with_machine(() => {
    init("1 100", :steady)
    coordinator = start_command("run hunt --workers 2 --piece-time 1s")
    wait(1s)
    Exec.only_scripts = true
    wait(10s)
    expect coordinator.stderr().contains("can't start the worker")
    expect coordinator.stderr().count("can't start the worker") <= 10  // Once a piece time.

    Exec.only_scripts = false
    expect coordinator.wait_for_exit(1m) == 0
    expect audit_lines("searched: ") == ["1 to 100"]
  })
}

test "while the worker is broken, the search waits and says so, and gives nothing up"
    with scenarios {
  with_machine(() => {
    init("1 1000", :steady)
    coordinator = start_command("run hunt --workers 2 --piece-time 2s")
    wait(1s)
    Exec.register("steady", Script { code: 127 })
    wait(30s)
    expect run_command("status hunt").stdout.starts_with("state: waiting")
    expect coordinator.stderr().contains("so the search is waiting")
    expect audit_lines("UNSEARCHED (kept killing workers)") == []
  })
}
