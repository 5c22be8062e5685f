// A simulated machine with the real main on it, and workers that misbehave in various ways.
import io
import sockets
import tasks
import unix { Process }
import server/scenarios { main_host, read_file, run_command, write_file }
import ./main

// A worker's name chooses how it behaves. Each takes 100 ms a number, and finds the multiples
// of 10.
pub table Worker {
  steady
  // It says everything twice.
  echoing
  // It dies after five numbers, with a finding unconfirmed and a line unfinished.
  frail
  // It says how far it has got only when it's signaled or finished.
  quiet
  // It ignores signals, and the numbers above 100 take it twenty times as long.
  deaf
  // It crashes at 13 and from 41 to 57, and hangs at 77.
  cursed
  // It garbles a finding if its piece has more than three numbers, and then claims the whole piece.
  garbling
}

pub fn with_machine(scene: fn()) {
  scenarios.run(main.main, autostart: false, other_programs: run_program, scene)
}

// The program `stranger` is main, as it would be if another user ran it.
fn run_program(name: Str) -> u8 {
  if name == "stranger" {
    with Process = Stranger {} { main.main() }
  } else {
    run_worker(name)
  }
}

pub const stranger_id = 1000

// Each socket's peer is root on this machine, so to the stranger it's always another user.
type Stranger {}

Stranger is Process {
  fn user(self) -> Int { stranger_id }

  forward pid, group, identity, groups, is_alive, resource_limit, priority, host_name, program_name
  forward program_path, system, uname, cpu_count, cpus, resource_usage, read_clock
}

fn run_worker(name: Str) -> u8 {
  worker = Worker.from_name(name) else panic("no such worker")
  [first, last] = Env.args().filter_map(word => word.to_int()) else panic("it's given two numbers")
  sockets.receive_signals([:term], signals => work(worker, first, last, signals)) catch _ {
    return 1
  }

  0
}

fn work(worker: Worker, first: Int, last: Int, signals: sockets.SignalQueue) {
  if worker is :garbling and last - first >= 3 {
    return io.write_stdout("fuond {first}\ndone {last}\n")
  }

  for n in first..=last {
    if worker is :deaf {
      _ = tasks.sleep(if n > 100 { 2s } else { 100ms })
    } else if signals.next(wait: 100ms) is not none {
      return io.write_stdout("done {n - 1}\n")
    }

    if worker is :cursed and (n == 13 or 41 <= n <= 57) { tasks.quit(70) }
    if worker is :cursed and n == 77 { _ = tasks.sleep(forever) }
    if worker is :frail and n == first + 5 {
      return io.write_stdout("found {n} unconfirmed\ndone {last}")
    }

    var lines = if n % 10 == 0 { "found {n} round\n" } else { "" }
    if worker is not :quiet or n == last { lines.add("done {n}\n") }
    io.write_stdout(if worker is :echoing { lines + lines } else { lines })
  }
}

pub fn init(range: Str, worker: Worker) {
  expect run_command("init hunt {range} {worker.name}").exit_code == 0
}

pub fn remove(path: Path) { main_host().run_function(() => io.remove(path)) }

pub fn journal_text() -> Text { read_file("hunt/journal") else panic("there's a search") }

pub fn add_to_journal(lines: Str) { write_file("hunt/journal", journal_text() + lines) }

// Runs a command that has to fail and leave the journal as it was, and returns its message.
pub fn refusal(command: Str, code: Int = 1) -> Text {
  before = journal_text()
  result = run_command(command)
  expect result.exit_code == code and result.stdout == ""
  expect journal_text() == before
  result.stderr
}

pub fn audit_lines(prefix: Str) -> List<Text> {
  run_command("audit hunt").stdout.lines().filter_map(line => copy line.strip_prefix(prefix))
}

// The findings are exactly the multiples of 10 among the numbers that count as searched.
pub fn expect_sound_audit() {
  var expected = List<Text>()
  for stretch in audit_lines("searched: ") {
    ends = stretch.words().filter_map(word => word.to_int())
    for n in ends[0]..=ends[ends.size - 1] {
      if n % 10 == 0 { expected.push("{n} round") }
    }
  }

  expect audit_lines("found: ") == expected
  expect audit_lines("DAMAGED") == []
}
