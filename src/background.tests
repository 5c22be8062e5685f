// How long `start` waits, and what it learns, from the real main on a simulated machine.
import exec { Script }
import server/scenarios { main_host, run_command, start_command, wait, write_file }
import ./scenes { with_machine }

with scenarios

fn expect_wait(time: Duration, outlook: Outlook) {
  began_at = Clock.monotonic()
  expect main_host().run_function(() => await_confirmation("hunt", () => false)) == outlook
  expect time - 100ms <= Clock.monotonic() - began_at <= time + 100ms
}

test "start waits two seconds at most for a confirmed number, even one that isn't saved yet" {
  with_machine(() => {
    (dies_at, confirms_at) = (each(300ms, 1800ms, 2200ms), each(200ms, 1800ms, 2200ms))
    Exec.register("worker", Script { steps: [:sleep(1h)] })
    Exec.register_once("worker", Script { steps: [:sleep(dies_at)] })
    Exec.register_once("worker", Script {
      steps: [:sleep(confirms_at), :stdout("done 2\n"), :sleep(1h)],
    })

    _ = run_command("init hunt 1 100 worker")
    _ = start_command("run hunt --workers 2")
    if confirms_at < 2s { return expect_wait(confirms_at, :confirmed) }
    expect_wait(2s, if dies_at < 2s { :doubtful } else { :unknown })
  })
}

test "start doesn't wait for a search that's paused" {
  with_machine(() => {
    _ = run_command("init hunt 1 100 steady")
    write_file("hunt/controls.json", `{"is_paused":true}`)
    _ = start_command("run hunt")
    expect_wait(0s, :paused)
  })
}

test "start doesn't wait once an earlier run has searched a number" {
  with_machine(() => {
    _ = run_command("init hunt 1 100000 steady")
    _ = start_command("run hunt")
    wait(1s)
    _ = run_command("stop hunt")

    Exec.register("steady", Script { steps: [:sleep(1s)], code: 2 })
    _ = start_command("run hunt")
    expect_wait(0s, :confirmed)
  })
}

test "after a revision, start waits for a number of the new version's own" {
  with_machine(() => {
    Exec.register("worker", Script { steps: [:sleep(1h)] })
    Exec.register_once("worker", Script { steps: [:stdout("done 1\n")] })
    _ = run_command("init hunt 1 100 worker")
    _ = start_command("run hunt --workers 1")
    wait(1s)
    _ = run_command("stop hunt")

    // It survives only its trial on 1, which is version 1's. That worker may still be running.
    (finding, lingers) = (each("", "found 1\n"), each(0s, 1h))
    Exec.register("new", Script { steps: [:sleep(100ms)], code: 1 })
    Exec.register("new", Script { steps: [:stdout("{finding}done 1\n"), :sleep(lingers)] }, ["1"])
    _ = run_command("revise hunt new")
    _ = start_command("run hunt")

    // The trial comes after a piece and six samples, which each take a little over 100 ms.
    if finding.is_empty() { expect_wait(2s, :doubtful) } else { expect_wait(800ms, :confirmed) }
  })
}

test "start warns if the daemon doubts its worker, on its socket or in the log that it leaves" {
  (idle, failed) = ("{idle_version_news}\n", "nogaps: {NothingConfirmed {}}\n")
  (outcome, warns) = each(
    (Outcome.started(7, :doubtful, none), true),
    (Outcome.started(7, :unknown, none), false),
    (Outcome.started(7, :unknown, idle), true),
    (Outcome.started(7, :confirmed, "found 9\n"), false),
    (Outcome.ended(3, idle), true),
    (Outcome.ended(1, failed), true),
    (Outcome.ended(1, "nogaps: can't start the worker\n"), false),
  )

  expect outcome.calls_for_warning() == warns
}

test "lowering a session is tried again while it's refused, and never fails or waits long" {
  with_machine(() => {
    Exec.only_scripts = true
    refusals = each(0, 3, 100)
    has_shell = each(true, false)
    if has_shell {
      for _ in 0..refusals { Exec.register_once("/bin/sh", Script { code: 1 }) }
      Exec.register("/bin/sh", Script {})
    }

    began_at = Clock.monotonic()
    main_host().run_function(() => lower_session(77))
    expect Clock.monotonic() - began_at < 3s
    if has_shell { expect Exec.calls.size == min(refusals + 1, 20) }
  })
}
