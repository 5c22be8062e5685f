// The control socket, between real mains on a simulated machine.
import exec { Script }
import tasks
import server/scenarios { CommandResult, main_host, run_command, start_command, wait, write_file }
import ./scenes { audit_lines, expect_sound_audit, stranger_id, with_machine }

fn status_has(text: Str) -> Bool { run_command("status hunt").stdout.contains(text) }

test "a request reads back from its line" (request: Request) {
  expect parse(request.line()) == request
}

test "any other line is refused" {
  expect parse(each("", "dance", "workers", "workers 0", "workers -1", "stop now")) is none
}

test "she can watch, resize, pause, resume and stop a search" with scenarios {
  with_machine(() => {
    _ = run_command("init hunt 1 100000 quiet")
    coordinator = start_command("run hunt --workers 2")
    wait(1s)
    expect status_has("state: running\n") and status_has("workers: 2 of 2\n")

    for count in [5, 1] {
      expect run_command("workers hunt {count}") == CommandResult { stdout: "workers: {count}\n" }
      wait(1s)
      expect status_has("workers: {count} of {count}\n")
    }

    expect run_command("pause hunt") == CommandResult { stdout: "paused\n" }
    wait(1s)
    at_pause = audit_lines("searched: ")
    wait(1m)
    expect status_has("state: paused\n") and status_has("workers: 0 of 1\n")
    expect audit_lines("searched: ") == at_pause

    expect run_command("resume hunt") == CommandResult { stdout: "resumed\n" }
    wait(1s)
    expect run_command("stop hunt") == CommandResult { stdout: "stopped\n" }
    expect coordinator.wait_for_exit(1s) == 0
    expect audit_lines("searched: ") != at_pause
    expect_sound_audit()

    after = run_command("status hunt")
    expect after.exit_code == 1 and after.stderr.contains("no coordinator")
  })
}

test "a pause and a worker count outlast a kill" with scenarios {
  with_machine(() => {
    _ = run_command("init hunt 1 100000 steady")
    coordinator = start_command("run hunt")
    wait(1s)
    _ = run_command("workers hunt 7")
    _ = run_command("pause hunt")
    coordinator.signal(:kill)

    _ = start_command("run hunt")
    wait(1s)
    expect status_has("state: paused\n") and status_has("workers: 0 of 7\n")
  })
}

test "a worker count from the command line is remembered too" with scenarios {
  with_machine(() => {
    _ = run_command("init hunt 1 100000 steady")
    _ = start_command("run hunt --workers 7")
    wait(1s)
    _ = run_command("stop hunt")

    _ = start_command("run hunt")
    wait(1s)
    expect status_has("workers: 7 of 7\n")
  })
}

test "a run doesn't guess whether she had paused, if that can't be read" with scenarios {
  with_machine(() => {
    _ = run_command("init hunt 1 9 steady")
    write_file("hunt/controls.json", `{"is_paused":tr`)
    result = run_command("run hunt")
    expect result.exit_code == 1 and result.stderr.contains("controls.json is damaged")
  })
}

test "a stop is answered once the grace is over, and another run can then start" with scenarios {
  with_machine(() => {
    Exec.register("worker", Script { steps: [:sleep(1h)], ignores_signals: true })
    _ = run_command("init hunt 1 9 worker")
    _ = start_command("run hunt --grace 5s")
    wait(1s)
    asked_at = Clock.monotonic()
    expect run_command("stop hunt") == CommandResult { stdout: "stopped\n" }
    expect 5s <= Clock.monotonic() - asked_at < 6s

    _ = start_command("run hunt")
    wait(1s)
    expect status_has("state: running\n")
  })
}

test "a stop is answered even if it takes a long grace" with scenarios {
  with_machine(() => {
    _ = run_command("init hunt 101 100000 deaf")
    _ = start_command("run hunt --workers 1 --grace 50s --piece-time 10m")
    wait(1m)
    expect run_command("stop hunt") == CommandResult { stdout: "stopped\n" }
  })
}

test "a coordinator neither answers nor obeys another user" with scenarios {
  with_machine(() => {
    main_host().edit_disk((edit disk) => disk.user = stranger_id)
    _ = run_command("init hunt 1 100 steady")
    coordinator = start_command("run hunt --workers 1", program: "stranger")
    wait(1s)
    result = run_command(each("status hunt", "pause hunt", "stop hunt"))
    expect result.exit_code == 1 and result.stdout == ""

    expect coordinator.wait_for_exit(1m) == 0
    expect audit_lines("searched: ") == ["1 to 100"]
  })
}

test "a client neither asks nor believes another user's coordinator" with scenarios {
  with_machine(() => {
    _ = run_command("init hunt 1 100000 steady")
    _ = start_command("run hunt")
    wait(1s)
    expect run_command("pause hunt", program: "stranger")
      == CommandResult { exit_code: 1, stderr: "nogaps: the coordinator is another user's\n" }
    expect status_has("state: running\n")
  })
}

test "clients and audits at the same time all get their answers" with scenarios {
  with_machine(() => {
    _ = run_command("init hunt 1 100 steady")
    coordinator = start_command("run hunt --workers 2")
    wait(500ms)
    _ = run_command("pause hunt")

    commands = ["status hunt", "workers hunt 3", "pause hunt", "audit hunt"]
    results = simulate(only: [], () => tasks.map(commands, command => run_command(command)))
    expect results.map(result => result.exit_code) == [0, 0, 0, 3]
    expect status_has("workers: 0 of 3\n")

    _ = run_command("resume hunt")
    expect coordinator.wait_for_exit(1m) == 0
    expect_sound_audit()
  })
}
