// The worker processes: starting them, ending them, and turning their output into messages.
//
// A worker is ended in two steps. `begin_grace` sends it SIGTERM by hand, and gives it a time
// limit. When that runs out, std/children stops it as `Crew.start` chose, which is by SIGKILL.
import children
import exec
import streams
import system
import ./protocol { Breach, Message }
import ./records { Worker }
import ./schedule { JobId }
import ./span { Span }

pub type Event = breached(JobId, Breach) | ended(JobId, how: Text)

pub data CannotStart { program: Text, reason: LogLine }

pub CannotStart is Shown {
  fn text(self) -> LogLine { "can't start the worker {@program}: {@reason}" }
}

pub type Crew {
  worker: Worker,
  // How long a worker has to report and exit, between SIGTERM and SIGKILL.
  grace: Duration,
  workers: children.Children<JobId>,
  // A reader for each worker that's still believed.
  readers: Map<JobId, streams.LineReader> = Map(),
  // The workers that have had SIGTERM. One that breaches the protocol gets it without the schedule
  // asking, so it's here though its `Job.recall` is none.
  in_grace: Set<JobId> = Set(),
}

pub const lowest_priority = 19

pub fn Crew.new(worker: Worker, grace: Duration) -> Crew {
  // Workers get no input, so they need no room to queue it.
  Crew { worker, grace, workers: children.Children<JobId>.new(0) }
}

pub fn Crew.start(edit self, id: JobId, piece: Span) {
  program = @worker.command[0]
  arguments = @worker.command[1..] + ["{piece.first}", "{piece.last}"]
  options = exec.Start {
    output: :pipe,
    error: :inherit,
    folder: system.any_path(@worker.folder),
    priority: lowest_priority,
    // Whatever the worker starts ends with it, and all of them end with this program.
    group: :tree(0s),
  }

  started = exec.start(exec.any_program(program, arguments), options)
  if started is :not_runnable { fail CannotStart { program, reason: "it isn't a program" } }
  if started is :failed(cause) { fail CannotStart { program, reason: "{cause}" } }

  // It has no time limit until `begin_grace` sets one, so the grace is over when this stop comes.
  // The stop can't be SIGTERM with a grace of its own, as that goes to the worker's programs too.
  kill_at_once = exec.StopOptions { signal: :kill, grace: 0s }
  if not @workers.add(id, started, timeout: forever, stop: kill_at_once) {
    panic("a job's id is never used twice")
  }

  @readers[id] = streams.LineReader.new_fail_fast(protocol.max_line_bytes)
}

// Sends SIGTERM to the worker alone, since it could take the death of a program that it's running
// for an answer. They're all killed together, when it exits or its grace is over.
pub fn Crew.begin_grace(edit self, id: JobId) {
  if @in_grace.has(id) { return }
  worker = @workers.child(id) else return
  @in_grace.add(id)
  @workers.set_time_limit(id, @grace)  // When it runs out, it sets off `kill_at_once`.

  // A worker that's suspended needs SIGCONT to answer. If a signal fails, the time limit ends it.
  _ = Exec.signal(worker, :term, group: false)
  _ = Exec.signal(worker, :cont, group: false)
}

// Asks the worker to end, and ignores all that it says from now on.
fn Crew.disbelieve(edit self, id: JobId) {
  _ = @readers.swap_remove(id)
  @begin_grace(id)
}

// Waits for something to happen. Canceling this loses nothing.
pub fn Crew.wait(edit self) { @workers.wait() }

// Passes on what the workers have said, and how they've ended. If `hear` fails, that's a breach
// too.
pub fn Crew.take_events(edit self, hear: fn(JobId, Message) fails Breach) -> List<Event> {
  var events = List<Event>()
  while @workers.next() is some(event) {
    match take event {
      :output(id, bytes) => {
        edit reader = @readers.get(id) else continue
        read_messages(edit reader, bytes, message => hear(id, message)) catch breach {
          @disbelieve(id)
          events.push(:breached(id, breach))
        }
      }
      :exited(id, result) => {
        // A last line with no newline is dropped, since `done 12` may be the start of `done 125`.
        _ = @readers.swap_remove(id)
        events.push(:ended(id, describe(result.status, @in_grace.has(id))))
        _ = @in_grace.swap_remove(id)
      }
      :error(_, _) | :writable(_) => panic("only a worker's output is a pipe")
    }
  }

  events
}

fn read_messages(
  edit reader: streams.LineReader,
  take bytes: List<u8>,
  hear: fn(Message) fails Breach,
) {
  while (reader.next_from_buffer(edit bytes, false) catch _ { fail Breach.too_long }) {
    hear(protocol.parse(reader.line()))
  }
}

fn describe(status: exec.ExitStatus, was_in_grace: Bool) -> Text {
  match status {
    :exited(_) | :killed(_) if was_in_grace => "was recalled"
    :exited(code) => "exited with code {code}"
    :killed(signal) => "died of signal {signal}"
    :timed_out => "ignored SIGTERM and was killed"
    :needs_terminal => "tried to use the terminal"
    :failed(cause) => "was lost ({cause})"
    :not_runnable | :canceled | :too_large => panic("it started, and only a time limit stops it")
  }
}
