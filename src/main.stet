// nogaps COMMAND FOLDER ...
//
// Divides an integer search among worker processes, and records exactly what was searched.
import big { Integer }
import cli
import error
import io
import sockets
import ./amend
import ./audit
import ./background
import ./controls { Workers }
import ./coordinator
import ./exit_codes { exit_failed, exit_incomplete, exit_ok }
import ./guard
import ./journal
import ./ledger { Ledger }
import ./records { Worker }
import ./remote
import ./sample
import ./schedule
import ./span { Span }

// Divides an integer search among worker processes, and records exactly what was searched.
type Nogaps =
  // set up a search of FIRST to LAST, inclusive. Put -- before the worker's command
  | init(folder: cli.File, first: Number, last: Number, worker: records.CommandLine)
  // search until the range is done, carrying on from where any earlier run got to
  | run(folder: cli.File, Run)
  // run in the background, with the log in FOLDER/log
  | start(folder: cli.File, Run)
  // show the coordinator's progress
  | status(folder: cli.File)
  // have the workers report and exit, and start no more
  | pause(folder: cli.File)
  // carry on after a pause
  | resume(folder: cli.File)
  // change the number of workers
  | workers(folder: cli.File, count: Workers)
  // save the workers' progress, and end the coordinator
  | stop(folder: cli.File)
  // record the next version of the worker, which runs then use. Put -- before its command
  | revise(folder: cli.File, worker: records.CommandLine, Revise)
  // put the numbers that a version of the worker searched back to do
  | revoke(folder: cli.File, version: Number, Revoke)
  // make LAST the range's last number. It can't be below a number that's searched
  | until(folder: cli.File, last: Number)
  // account for the entire range, from the journal alone
  | audit(folder: cli.File)
  // be a worker that hunts for a counterexample to the Collatz conjecture
  | sample(first: Number, last: Number, Sample)

data Run {
  // how many workers to run. It's remembered, and at first it's one for each CPU
  workers: Workers?,
  piece_time: Interval = 30s,  // how long a piece should take
  grace: Interval = 10s,       // how long a worker has to answer SIGTERM before it's killed
  patience: Interval = 10m,    // how long a single number may take before its worker is stopped
  retry: Bool,                 // try again what was given up
}

type Interval = Duration where it >= 1ms, "has to be at least 1ms"

data Revise {
  note: Text = "",  // what has changed, for the audit to show
}

data Revoke {
  from: Number?,  // the lowest number to revoke
  to: Number?,    // the highest number to revoke
}

data Sample {
  steps: Size = 500,  // find the numbers that haven't fallen below themselves after this many steps
}

Nogaps is cli.Cli
Run is cli.Cli
Revise is cli.Cli { note as "--note TEXT" }
Revoke is cli.Cli { from as "--from N", to as "--to N" }
Sample is cli.Cli

// An integer on the command line. An Integer by itself would be limited to 5,000 digits.
type Number { value: Integer }

Number is Shown {
  fn text(self) -> Text { "{@value}" }
}

Number is FromText {
  misfit = "has to be an integer"
  fn read(text: Str) -> Number? { Number { value: try span.parse_number(text) } }
}

fn init(folder: Path, range: Span, command: records.CommandLine) -> u8 {
  io.make_private_folders(folder)
  worker = Worker { command, folder: io.real_path(".") }
  journal.create(folder, range, worker) catch io.Error { reason: :exists, .. } {
    fail error.other("{folder.display()} already has a search")
  }

  exit_ok
}

fn require_search(folder: Path) {
  if not journal.exists(folder) {
    fail error.other("{folder.display()} has no search. Set one up with `nogaps init`")
  }
}

fn require_own_search(folder: Path) {
  require_search(folder)
  guard.require_own(folder, journal.path_in(folder))
}

fn run_search(folder: Path, flags: Run) -> u8 {
  require_own_search(folder)

  options = coordinator.Options {
    workers: flags.workers,
    timing: schedule.Timing { piece_time: flags.piece_time, patience: flags.patience },
    grace: flags.grace,
    retries: flags.retry,
  }

  ledger = sockets.receive_signals([:term, :int, :hup], signals => {
    coordinator.run(folder, options, signals)
  })

  io.write_stdout("{audit.totals(ledger)}{audit.verdict(ledger)}\n")

  // Being asked to stop is no failure, but running out of work with numbers unsearched is.
  if ledger.is_complete() or ledger.has_any(:to_do) { exit_ok } else { exit_incomplete }
}

fn start_search(folder: Path) -> u8 {
  require_own_search(folder)

  // The daemon gets this command line, with `run` in place of `start`.
  var arguments = Env.args().map(argument => "{argument}")
  arguments[arguments.find("start") else panic("this is the start command")] = "run"
  outcome = background.start(folder, arguments)
  code = match outcome {
    :started(pid, _, _) => {
      io.write_stdout("started as process {pid}\n")
      exit_ok
    }
    :ended(its_code, log) => {
      if its_code == exit_failed { io.print_error(log.trim_end()) } else { io.write_stdout(log) }
      its_code
    }
  }

  if outcome.calls_for_warning() {
    log = background.log_in(folder)
    Log.line(
      "nogaps: warning: a worker has ended, and none has confirmed a number. See {log.display()}"
    )
  }

  code
}

fn revise(folder: Path, command: records.CommandLine, note: Str) -> u8 {
  require_own_search(folder)
  version = amend.revise(folder, Worker { command, folder: io.real_path("."), note })
  io.write_stdout("version: {version}\n")
  exit_ok
}

fn revoke(folder: Path, version: Number, bounds: Revoke) -> u8 {
  if bounds.from is some(low) and bounds.to is some(high) and span.is_below(high.value, low.value) {
    fail cli.invalid("nogaps", "--from is above --to")
  }

  require_own_search(folder)
  revoked = amend.revoke(folder, version.value, bounds.from?.value, bounds.to?.value)
  io.write_stdout("numbers revoked: {revoked.numbers}\nfindings revoked: {revoked.findings}\n")
  exit_ok
}

fn move_end(folder: Path, last: Number) -> u8 {
  require_own_search(folder)
  range = amend.move_end(folder, last.value)
  io.write_stdout("range: {range}\n")
  exit_ok
}

fn ask(folder: Path, request: remote.Request) -> u8 {
  io.write_stdout(remote.ask(folder, request).text)
  exit_ok
}

fn print_audit(folder: Path) -> u8 {
  // It prints the report on what it read, and exits with 0 only for a sound journal with no gap.
  claim if succeeds {
    any journal.read(from) returned contents {
      from == folder
        and io.printed() == audit.report(contents).bytes
        and (result == exit_ok)
          == (contents.ledger.has_no_gap() and contents.damaged_lines.is_empty())
    }
  }

  require_search(folder)
  contents = journal.read(folder)
  io.write_stdout(audit.report(contents))
  if not contents.damaged_lines.is_empty() { return exit_failed }
  if contents.ledger.is_complete() { exit_ok } else { exit_incomplete }
}

fn run_sample(piece: Span, options: Sample) -> u8 {
  sockets.receive_signals([:term], signals => sample.work(piece, options.steps, signals))
  exit_ok
}

fn span_between(first: Number, last: Number) -> Span {
  Span.of(first.value, last.value) else fail cli.invalid("nogaps", "FIRST is above LAST")
}

fn run_command_line() -> u8 {
  claim never uses Ledger.revoke except [revoke]
  claim never uses Ledger.move_end except [move_end]
  claim never uses journal.rewrite except [amend.revise, amend.revoke, amend.move_end]

  match cli.read<Nogaps>("nogaps") {
    :init(folder, first, last, worker) => init(folder.path(), span_between(first, last), worker)
    :run(folder, flags) => run_search(folder.path(), flags)
    :start(folder, _) => start_search(folder.path())
    :status(folder) => ask(folder.path(), :status)
    :pause(folder) => ask(folder.path(), :pause)
    :resume(folder) => ask(folder.path(), :resume)
    :workers(folder, count) => ask(folder.path(), :workers(count))
    :stop(folder) => ask(folder.path(), :stop)
    :revise(folder, worker, options) => revise(folder.path(), worker, options.note)
    :revoke(folder, version, bounds) => revoke(folder.path(), version, bounds)
    :until(folder, last) => move_end(folder.path(), last)
    :audit(folder) => print_audit(folder.path())
    :sample(first, last, options) => run_sample(span_between(first, last), options)
  }
}

fn main() -> u8 {
  run_command_line() catch e {
    if e is cli.Error(usage) { cli.report(usage) } else { io.report(exit_failed, "nogaps: {e}") }
  }
}
