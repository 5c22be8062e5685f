// nogaps COMMAND FOLDER ...
//
// Divides an integer search among worker processes, and records exactly what was searched.
import big { Integer }
import cli
import error
import io
import sockets
import ./audit
import ./journal
import ./records { Search }
import ./sample
import ./span { Span }

// Divides an integer search among worker processes, and records exactly what was searched.
type Nogaps =
  // set up a search of FIRST to LAST, inclusive. Put -- before the worker's command
  | init(folder: cli.File, first: Number, last: Number, worker: records.CommandLine)
  // account for the entire range, from the journal alone
  | audit(folder: cli.File)
  // be a worker that hunts for a counterexample to the Collatz conjecture
  | sample(first: Number, last: Number, Sample)

data Sample {
  steps: Size = 500,  // find the numbers that haven't fallen below themselves after this many steps
}

Nogaps is cli.Cli
Sample is cli.Cli

// An integer on the command line. An Integer by itself would be limited to 5,000 digits.
type Number { value: Integer }

Number is Shown {
  fn text(self) -> Text { "{@value}" }
}

Number is FromText {
  misfit = "has to be an integer"
  fn read(text: Str) -> Number? { Number { value: try span.parse_number(text) } }
}

table Exit   | code: u8 {
  ok         | 0
  failed     | 1
  incomplete | 3
}

fn init(folder: Path, range: Span, command: records.CommandLine) -> Exit {
  io.make_private_folders(folder)
  search = Search { range, command, folder: io.real_path(".") }
  journal.create(folder, search) catch io.Error { reason: :exists, .. } {
    fail error.other("{folder.display()} already has a search")
  }

  :ok
}

fn print_audit(folder: Path) -> Exit {
  contents = journal.read(folder)
  io.write_stdout(audit.report(contents))
  if not contents.damaged_lines.is_empty() { return :failed }
  if contents.ledger.is_complete() { :ok } else { :incomplete }
}

fn run_sample(piece: Span, options: Sample) -> Exit {
  sockets.receive_signals([:term], signals => sample.work(piece, options.steps, signals))
  :ok
}

fn span_between(first: Number, last: Number) -> Span {
  Span.of(first.value, last.value) else fail cli.invalid("nogaps", "FIRST is above LAST")
}

fn run_command_line() -> Exit {
  match cli.read<Nogaps>("nogaps") {
    :init(folder, first, last, worker) => init(folder.path(), span_between(first, last), worker)
    :audit(folder) => print_audit(folder.path())
    :sample(first, last, options) => run_sample(span_between(first, last), options)
  }
}

fn main() -> u8 {
  exit = run_command_line() catch e {
    return if e is cli.Error(usage) {
      cli.report(usage)
    } else {
      io.report(Exit.failed.code, "nogaps: {e}")
    }
  }

  exit.code
}
