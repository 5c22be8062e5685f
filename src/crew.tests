// What the coordinator makes of a worker's output, by the real main on a simulated machine.
import exec { Script, ScriptStep }
import server/scenarios { run_command, start_command, wait }
import ./scenes { audit_lines, with_machine }

with scenarios

// Searches the number 7, and returns the log. The first worker plays `first`, and any that comes
// after it finds 7 and says that it's done.
fn search_seven(first: Script) -> Text {
  Exec.register_once("worker", first)
  Exec.register("worker", Script { steps: [:stdout("found 7 by another\ndone 7\n")] })
  expect run_command("init hunt 7 7 worker").exit_code == 0
  result = run_command("run hunt --workers 1")
  expect result.stdout.ends_with("Complete: searched 7 with no gaps.\n")
  result.stderr
}

test "after a breach, a worker isn't believed, even if it ignores SIGTERM" {
  with_machine(() => {
    (line, breach) = each(
      ("fuond 7\n", Breach.unreadable),
      ("found 8\n", Breach.outside_piece),
      ("done 8\n", Breach.outside_piece),
    )

    // Without a pause, the `done` is read along with the breach.
    pause = each(0s, 200ms)
    steps: List<ScriptStep> = [:stdout(line), :sleep(pause), :stdout("found 7 later\ndone 7\n")]
    log = search_seven(Script { steps, ignores_signals: true })
    expect log.contains("the worker for 7 {breach.message}")
    expect audit_lines("found: ") == ["7 by another"]
  })
}

test "a worker that breaches is stopped, without waiting out its patience" {
  with_machine(() => {
    started_at = Clock.monotonic()
    _ = search_seven(Script { steps: [:stdout("fuond 7\n"), :sleep(1h)] })
    expect Clock.monotonic() - started_at < 5s
  })
}

test "a worker that breaches during its grace gets no second SIGTERM, and no more time" {
  with_machine(() => {
    steps: List<ScriptStep> = [:sleep(8s), :stdout("fuond 7\n"), :sleep(1h)]
    Exec.register("worker", Script { steps, ignores_signals: true })
    _ = run_command("init hunt 7 7 worker")
    coordinator = start_command("run hunt --grace 10s")
    wait(1s)
    coordinator.signal(:term)
    expect coordinator.wait_for_exit(11s) == 0
    expect Exec.signals.count(signal => signal is :term) == 1
  })
}

test "the log says whether a recalled worker exited or had to be killed" {
  with_machine(() => {
    (ignores_signals, how) = each((false, "was recalled"), (true, "ignored SIGTERM and was killed"))
    Exec.register("worker", Script { steps: [:sleep(1h)], ignores_signals })
    _ = run_command("init hunt 7 7 worker")
    coordinator = start_command("run hunt")
    wait(1s)
    _ = run_command("stop hunt")
    expect coordinator.stderr().contains("the worker for 7 {how}, leaving 7")
  })
}

test "what a worker confirmed before its breach still counts" {
  with_machine(() => {
    _ = search_seven(Script { steps: [:stdout("found 7 first\ndone 7\nbye\n")] })
    expect audit_lines("found: ") == ["7 first"]
  })
}

test "a finding that no `done` covers is logged, and doesn't count" {
  with_machine(() => {
    // A `done` with no newline may be the start of a longer one.
    log = search_seven(Script { steps: [:stdout("found 7 first\n" + each("", "done 7"))] })
    expect log.contains("the worker for 7 found 7, but didn't confirm it")
    expect audit_lines("found: ") == ["7 by another"]
  })
}

test "a `done` counts whatever the exit code, and its finding is logged once" {
  with_machine(() => {
    log = search_seven(Script { steps: [:stdout("found 7 first\ndone 7\n")], code: each(0, 1) })
    expect log.count("found 7") == 1 and log.contains("found 7 first")
    expect audit_lines("found: ") == ["7 first"]
  })
}

test "a finding that comes after its `done` is recorded, with a warning" {
  with_machine(() => {
    // After the longer pause, the `done` has already been saved.
    pause = each(0s, 3s)
    steps: List<ScriptStep> = [:stdout("done 7\n"), :sleep(pause), :stdout("found 7 late\n")]
    expect search_seven(Script { steps }).contains("printed `found 7` after its `done`")
    expect audit_lines("found: ") == ["7 late"]
  })
}

test "a `done` is saved within two seconds, while its worker is still running" {
  with_machine(() => {
    Exec.register("worker", Script { steps: [:stdout("found 7\ndone 7\n"), :sleep(1h)] })
    _ = run_command("init hunt 7 7 worker")
    _ = start_command("run hunt")
    wait(2s)
    expect run_command("status hunt").stdout.contains("workers: 1 of")
    expect audit_lines("searched: ") == ["7"] and audit_lines("found: ") == ["7"]
  })
}

// One run, in which a worker prints these lines and then ends in this way.
data Visit { lines: List<Said>, ending: Ending, retries: Bool }
type Said = found(Number, has_note: Bool) | done(Number) | garbled
type Ending = dies | obeys_sigterm | ignores_sigterm
type Number = Int where 1 <= it <= 12
type Visits = List<Visit> where it.size <= 3

// What the audit should say, worked out from the workers' lines alone.
type Model {
  searched_through: Int = 0,
  found: Map<Int, Text> = Map(),
  unconfirmed: Map<Int, Text> = Map(),
}

// Returns what a worker prints whose piece begins after `searched_through`.
fn Model.play(edit self, lines: [Said], name: Str) -> Text {
  var output = "", notes = Map<Int, Text>(), is_believed = true
  for at, said in lines {
    match said {
      :found(n, has_note) => if n > @searched_through {
        note = if has_note { " line {at} of {name}" } else { "" }
        output.add("found {n}{note}\n")
        if is_believed and not notes.has(n) { notes[n] = note }
      }
      :done(n) => if n > @searched_through {
        output.add("done {n}\n")
        if is_believed { @searched_through = n }
      }
      :garbled => {
        output.add("fuond\n")
        is_believed = false
      }
    }
  }

  for n, note in notes {
    if n <= @searched_through {
      @found[n] = note
    } else if not @unconfirmed.has(n) {
      @unconfirmed[n] = note
    }
  }

  output
}

fn Model.finding_lines(self) -> Text {
  unsearched = @unconfirmed.keys().filter(n => n > @searched_through)
  @found.keys().sorted().map(n => "found: {n}{@found[n]}\n").join("")
    + unsearched.sorted().map(n => "unconfirmed: {n}{@unconfirmed[n]}\n").join("")
    + "findings: {@found.size}\n"
}

test "whatever workers print and however they end, the audit has just the findings it should" (
  visits: Visits,
) {
  with_machine(() => {
    var model = Model {}
    Exec.register("worker", Script { steps: [:sleep(1h)] })
    _ = run_command("init hunt 1 100 worker")
    for at, visit in visits {
      // A run's first piece is one number. If that's quick, the second has the next sixteen.
      model.searched_through += 1
      Exec.register_once("worker", Script { steps: [:stdout("done {model.searched_through}\n")] })
      output = model.play(visit.lines, "run {at}")
      steps: List<ScriptStep> = [
        :stdout(output),
        :sleep(if visit.ending is :dies { 0s } else { 1h }),
      ]
      ignores_signals = visit.ending is :ignores_sigterm
      Exec.register_once("worker", Script { steps, code: 1, ignores_signals })

      _ = start_command(
        "run hunt --workers 1 --grace 1s {if visit.retries { "--retry" } else { "" }}"
      )
      wait(500ms)
      expect run_command("stop hunt").exit_code == 0
      expect audit_lines("numbers: 100 = {model.searched_through} searched").size == 1
      expect run_command("audit hunt").stdout.contains("\n\n{model.finding_lines()}")
    }
  })
}
