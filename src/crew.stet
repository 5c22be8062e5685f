// The worker processes: starting them, and turning their output into messages.
import children
import exec
import streams
import system
import ./protocol { Breach, Message }
import ./records { Worker }
import ./schedule { JobId }
import ./span { Span }

pub type Event = breached(JobId, Breach) | ended(JobId, how: Text)

pub data CannotStart { program: Text, reason: LogLine }

pub CannotStart is Shown {
  fn text(self) -> LogLine { "can't start the worker {@program}: {@reason}" }
}

pub type Crew {
  worker: Worker,
  // How long a worker has to report and exit, between SIGTERM and SIGKILL.
  grace: Duration,
  workers: children.Children<JobId>,
  // A reader for each worker that's still believed.
  readers: Map<JobId, streams.LineReader> = Map(),
}

const lowest_priority = 19

pub fn Crew.new(worker: Worker, grace: Duration) -> Crew {
  // Workers get no input, so they need no room to queue it.
  Crew { worker, grace, workers: children.Children<JobId>.new(0) }
}

pub fn Crew.start(edit self, id: JobId, piece: Span) {
  program = @worker.command[0]
  arguments = @worker.command[1..] + ["{piece.first}", "{piece.last}"]
  options = exec.Start {
    output: :pipe,
    error: :inherit,
    folder: system.any_path(@worker.folder),
    priority: lowest_priority,
    // Whatever the worker starts ends with it, and all of them end with this program.
    group: :tree(0s),
  }

  started = exec.start(exec.any_program(program, arguments), options)
  if started is :not_runnable { fail CannotStart { program, reason: "it isn't a program" } }
  if started is :failed(cause) { fail CannotStart { program, reason: "{cause}" } }

  if not @workers.add(id, started, forever, exec.StopOptions { grace: @grace }) {
    panic("a job's id is never used twice")
  }

  @readers[id] = streams.LineReader.new_fail_fast(protocol.max_line_bytes)
}

// Sends SIGTERM, and SIGKILL if the worker is still there when its grace is over.
pub fn Crew.recall(edit self, id: JobId) { @workers.stop(id) }

// Recalls the worker, and ignores all that it says from now on.
fn Crew.disbelieve(edit self, id: JobId) {
  _ = @readers.swap_remove(id)
  @recall(id)
}

// Waits for something to happen. Canceling this loses nothing.
pub fn Crew.wait(edit self) { @workers.wait() }

// Passes on what the workers have said, and how they've ended. If `hear` fails, that's a breach
// too.
pub fn Crew.take_events(edit self, hear: fn(JobId, Message) fails Breach) -> List<Event> {
  var events = List<Event>()
  while @workers.next() is some(event) {
    match take event {
      :output(id, bytes) => {
        edit reader = @readers.get(id) else continue
        read_messages(edit reader, bytes, message => hear(id, message)) catch breach {
          @disbelieve(id)
          events.push(:breached(id, breach))
        }
      }
      :exited(id, result) => {
        // A last line with no newline is dropped, since `done 12` may be the start of `done 125`.
        _ = @readers.swap_remove(id)
        events.push(:ended(id, describe(result)))
      }
      :error(_, _) | :writable(_) => panic("only a worker's output is a pipe")
    }
  }

  events
}

fn read_messages(
  edit reader: streams.LineReader,
  take bytes: List<u8>,
  hear: fn(Message) fails Breach,
) {
  while (reader.next_from_buffer(edit bytes, false) catch _ { fail Breach.too_long }) {
    hear(protocol.parse(reader.line()))
  }
}

fn describe(result: exec.RunResult) -> Text {
  match result.status {
    :exited(code) => "exited with code {code}"
    :killed(signal) => "died of signal {signal}"
    :canceled if result.stop_result is some(:killed(9)) => "ignored SIGTERM and was killed"
    :canceled => "was recalled"
    :needs_terminal => "tried to use the terminal"
    :failed(cause) => "was lost ({cause})"
    :not_runnable | :timed_out | :too_large => panic("it started, and it has no limits")
  }
}
