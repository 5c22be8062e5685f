// Starts the coordinator as a daemon: another copy of this program, in a session of its own.
import error
import exec
import io
import sockets { Signals, Sockets }
import tasks
import unix { Process }
import ./coordinator { NothingConfirmed, idle_version_news }
import ./crew { lowest_priority }
import ./exit_codes { exit_failed }
import ./guard
import ./remote { Outlook }

// All that `start` learned of how the daemon fared. A `log` is just this run's part of the log.
pub type Outcome =
  // It answered, and hasn't failed. Its log is read only if it has ended since.
  | started(pid: Int, outlook: Outlook, log: Text?)
  // It has failed, or the search was so short that it ended before it answered.
  | ended(code: u8, log: Text)

// Whether a worker has ended while the latest version still has no number. A daemon that's running
// says so on its socket. One that ends may never be asked, so it says so in its log.
pub fn Outcome.calls_for_warning(self) -> Bool {
  match self {
    :started(_, :doubtful, _) => true
    :started(_, _, none) => false
    :started(_, _, some(log)) => log.contains(idle_version_news)
    :ended(_, log) => log.contains(idle_version_news) or log.contains("{NothingConfirmed {}}")
  }
}

// How long to wait for a search's first confirmed number.
const confirmation_wait = 2s

const poll_interval = 20ms

// Linux refuses to change a session's priority this soon after it last changed any.
const lowering_interval = 100ms
const lowering_attempts = 20

pub fn log_in(folder: Path) -> Path { "{folder}/log" }

// Runs this program with `arguments`, and waits until it answers in `folder`. If no number
// belongs to the worker's latest version yet, it waits a little longer to see whether that works.
pub fn start(folder: Path, arguments: [Text]) -> Outcome {
  // The process that it names is one that was found listening.
  claim if succeeds and result is :started(named, _, _) {
    any Sockets.peer_credentials(_) returned :known(peer) { peer.process == named }
  }

  if answering_pid(folder) is not none { fail guard.occupied(folder) }

  // The daemon gives way only once the wait is over, or on a busy machine it would tell nothing in
  // time. But it runs on however the wait ends, so it has to give way even after Ctrl-C.
  log_start = io.stat(log_in(folder))?.size else 0
  (outcome, signal) = sockets.until_signal([:int, :term, :hup], 5s, () => {
    daemon = launch(folder, arguments)
    awaited = await_daemon(folder, daemon, log_start) catch e {
      give_way(daemon)
      fail e
    }

    give_way(daemon)
    awaited
  })

  if signal is some(received) { Signals.exit_with_signal(received) }
  outcome
}

fn launch(folder: Path, arguments: [Text]) -> exec.ChildId {
  log = log_in(folder)
  :ok(program) = Process.program_path() else fail error.other("can't find this program's file")
  options = exec.Start {
    output: :file(log, :append),
    error: :file(log, :append),
    group: :new_session,
  }

  :started(daemon) = exec.start_detached(exec.any_program(program, arguments), options)
    else fail error.other("can't start {program} with its output in {log.display()}")

  daemon
}

fn await_daemon(folder: Path, daemon: exec.Child, log_start: Size) -> Outcome {
  log = log_in(folder)

  // The socket opens once the journal has been read, which takes longer the more it holds. If
  // another coordinator answers, it won a race for the lock, and this one is about to end.
  pid = Exec.pid(daemon)
  while answering_pid(folder) != pid {
    if Exec.has_ended(daemon) { return :ended(exit_code(daemon), read_from(log, log_start)) }
    if tasks.sleep(poll_interval) is not :woke { fail NoAnswer {} }
  }

  outlook = await_confirmation(folder, () => Exec.has_ended(daemon))
  if not Exec.has_ended(daemon) { return :started(pid, outlook, none) }

  logged = read_from(log, log_start)
  if exit_code(daemon) == exit_failed { return :ended(exit_failed, logged) }
  :started(pid, outlook, logged)
}

fn give_way(daemon: exec.Child) {
  // Once it has ended, its process ID may be another's.
  if not Exec.has_ended(daemon) { as_cleanup(() => lower_session(Exec.pid(daemon))) }
}

// Linux may share a CPU equally between sessions, whatever their processes' niceness, so this
// lowers the priority of a whole session. If the system won't have it, the search runs as it is.
fn lower_session(leader: Int) {
  // Stet's own calls don't write in /proc. The shell fails only if it can open the file.
  script = `true > "$1" || exit 0; echo "$2" > "$1"`
  arguments: List<Text> = ["-c", script, "sh", "/proc/{leader}/autogroup", "{lowest_priority}"]
  for _ in 0..lowering_attempts {
    result = exec.run(exec.any_program("/bin/sh", arguments)) catch _ { return }
    if result.status is :exited(0) or tasks.sleep(lowering_interval) is not :woke { return }
  }
}

fn exit_code(daemon: exec.Child) -> u8 {
  :exited(code) = exec.wait_for_end(daemon) else fail error.other("the coordinator was killed")
  u8(code)
}

fn read_from(log: Path, start: Size) -> Text {
  var written = List<u8>()
  io.open(log).read_with(at: start, chunk => written.extend(chunk))
  written.utf8_lossy()
}

// Returns the last outlook that the coordinator gave.
fn await_confirmation(folder: Path, has_ended: fn() -> Bool) -> Outlook {
  var outlook = Outlook.unknown
  tasks.limit_waits(
    confirmation_wait,
    () => while not has_ended() {
      // A coordinator that's about to end doesn't answer.
      if ask_outlook(folder) is some(latest) { outlook = latest }
      if outlook is :confirmed | :paused or tasks.sleep(poll_interval) is not :woke { break }
    },
  )

  outlook
}

fn ask_outlook(folder: Path) -> Outlook? {
  reply = remote.ask(folder, :outlook) catch _ { return none }
  Outlook.from_name(reply.text.trim_end())
}

fn answering_pid(folder: Path) -> Int? {
  reply = remote.ask(folder, :status) catch _ { return none }
  reply.pid
}
