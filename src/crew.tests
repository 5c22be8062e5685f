// What the coordinator makes of a worker's output, by the real main on a simulated machine.
import exec { Script, ScriptStep }
import server/scenarios { run_command, start_command, wait }
import ./scenes { audit_lines, with_machine }

with scenarios

// Searches the number 7, and returns the log. The first worker plays `first`, and any that comes
// after it finds 7 and says that it's done.
fn search_seven(first: Script) -> Text {
  Exec.register_once("worker", first)
  Exec.register("worker", Script { steps: [:stdout("found 7 by another\ndone 7\n")] })
  expect run_command("init hunt 7 7 worker").exit_code == 0
  result = run_command("run hunt --workers 1")
  expect result.stdout.ends_with("Complete: searched 7 with no gaps.\n")
  result.stderr
}

test "after a breach, a worker isn't believed, even if it ignores SIGTERM" {
  with_machine(() => {
    (line, breach) = each(
      ("fuond 7\n", Breach.unreadable),
      ("found 8\n", Breach.outside_piece),
      ("done 8\n", Breach.outside_piece),
    )

    // Without a pause, the `done` is read along with the breach.
    pause = each(0s, 200ms)
    steps: List<ScriptStep> = [:stdout(line), :sleep(pause), :stdout("found 7 later\ndone 7\n")]
    log = search_seven(Script { steps, ignores_signals: true })
    expect log.contains("the worker for 7 {breach.message}")
    expect audit_lines("found: ") == ["7 by another"]
  })
}

test "a worker that breaches is stopped, without waiting out its patience" {
  with_machine(() => {
    started_at = Clock.monotonic()
    _ = search_seven(Script { steps: [:stdout("fuond 7\n"), :sleep(1h)] })
    expect Clock.monotonic() - started_at < 5s
  })
}

test "what a worker confirmed before its breach still counts" {
  with_machine(() => {
    _ = search_seven(Script { steps: [:stdout("found 7 first\ndone 7\nbye\n")] })
    expect audit_lines("found: ") == ["7 first"]
  })
}

test "a finding that no `done` covers is logged, and isn't recorded" {
  with_machine(() => {
    // A `done` with no newline may be the start of a longer one.
    log = search_seven(Script { steps: [:stdout("found 7 first\n" + each("", "done 7"))] })
    expect log.contains("the worker for 7 found 7, but didn't confirm it")
    expect audit_lines("found: ") == ["7 by another"]
  })
}

test "a `done` counts whatever the exit code, and its finding is logged once" {
  with_machine(() => {
    log = search_seven(Script { steps: [:stdout("found 7 first\ndone 7\n")], code: each(0, 1) })
    expect log.count("found 7") == 1 and log.contains("found 7 first")
    expect audit_lines("found: ") == ["7 first"]
  })
}

test "a finding that comes after its `done` is recorded, with a warning" {
  with_machine(() => {
    // After the longer pause, the `done` has already been saved.
    pause = each(0s, 3s)
    steps: List<ScriptStep> = [:stdout("done 7\n"), :sleep(pause), :stdout("found 7 late\n")]
    expect search_seven(Script { steps }).contains("printed `found 7` after its `done`")
    expect audit_lines("found: ") == ["7 late"]
  })
}

test "a `done` is saved within two seconds, while its worker is still running" {
  with_machine(() => {
    Exec.register("worker", Script { steps: [:stdout("found 7\ndone 7\n"), :sleep(1h)] })
    _ = run_command("init hunt 7 7 worker")
    _ = start_command("run hunt")
    wait(2s)
    expect run_command("status hunt").stdout.contains("workers: 1 of")
    expect audit_lines("searched: ") == ["7"] and audit_lines("found: ") == ["7"]
  })
}
