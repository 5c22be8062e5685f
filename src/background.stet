// Starts the coordinator as a daemon: another copy of this program, in a session of its own.
import error
import exec
import io
import sockets { Sockets }
import tasks
import unix { Process }
import ./coordinator { idle_version_news }
import ./main { exit_failed }
import ./remote { Outlook }

pub type Outcome =
  | running(pid: Int, outlook: Outlook)
  // It has failed, or the search was so short that it ended before it answered.
  | ended(code: u8, log: Text)

// How long to wait for a search's first confirmed number.
const confirmation_wait = 2s

const poll_interval = 20ms

pub fn log_in(folder: Path) -> Path { "{folder}/log" }

// Runs this program with `arguments`, and waits until it answers in `folder`. If no number
// belongs to the worker's latest version yet, it waits a little longer to see whether that works.
pub fn start(folder: Path, arguments: [Text]) -> Outcome {
  // The process that it names is one that was found listening.
  claim if succeeds and result is :running(named, _) {
    any Sockets.peer_credentials(_) returned :known(peer) { peer.process == named }
  }

  if answering_pid(folder) is not none {
    fail error.other("another coordinator is working in {folder.display()}")
  }

  log = log_in(folder)
  log_start = io.stat(log)?.size else 0
  :ok(program) = Process.program_path() else fail error.other("can't find this program's file")
  options = exec.Start {
    output: :file(log, :append),
    error: :file(log, :append),
    group: :new_session,
  }

  :started(daemon) = exec.start_detached(exec.any_program(program, arguments), options)
    else fail error.other("can't start {program} with its output in {log.display()}")

  // The socket opens once the journal has been read, which takes longer the more it holds. If
  // another coordinator answers, it won a race for the lock, and this one is about to end.
  pid = Exec.pid(daemon)
  while answering_pid(folder) != pid {
    if Exec.has_ended(daemon) { return :ended(exit_code(daemon), read_from(log, log_start)) }
    if tasks.sleep(poll_interval) is not :woke { fail NoAnswer {} }
  }

  outlook = await_confirmation(folder, () => Exec.has_ended(daemon))
  if Exec.has_ended(daemon) {
    logged = read_from(log, log_start)
    if exit_code(daemon) == exit_failed { return :ended(exit_failed, logged) }
    if logged.contains(idle_version_news) { return :running(pid, :doubtful) }
  }

  :running(pid, outlook)
}

fn exit_code(daemon: exec.Child) -> u8 {
  :exited(code) = exec.wait_for_end(daemon) else fail error.other("the coordinator was killed")
  u8(code)
}

fn read_from(log: Path, start: Size) -> Text {
  var written = List<u8>()
  io.open(log).read_with(at: start, chunk => written.extend(chunk))
  written.utf8_lossy()
}

// Returns the last outlook that the coordinator gave.
fn await_confirmation(folder: Path, has_ended: fn() -> Bool) -> Outlook {
  var outlook = Outlook.unknown
  tasks.limit_waits(
    confirmation_wait,
    () => while not has_ended() {
      // A coordinator that's about to end doesn't answer.
      if ask_outlook(folder) is some(latest) { outlook = latest }
      if outlook is :confirmed | :paused or tasks.sleep(poll_interval) is not :woke { break }
    },
  )

  outlook
}

fn ask_outlook(folder: Path) -> Outlook? {
  reply = remote.ask(folder, :outlook) catch _ { return none }
  Outlook.from_name(reply.text.trim_end())
}

fn answering_pid(folder: Path) -> Int? {
  reply = remote.ask(folder, :status) catch _ { return none }
  reply.pid
}
