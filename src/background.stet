// Starts the coordinator as a daemon: another copy of this program, in a session of its own.
import error
import exec
import io
import sockets { Sockets }
import tasks
import unix { Process }
import ./remote

pub type Outcome =
  | running(pid: Int)
  // It ended before it answered, because it failed or because the search was short.
  | ended(code: u8, log: Text)

// Runs this program with `arguments`, and waits until it answers in `folder`.
pub fn start(folder: Path, arguments: [Text]) -> Outcome {
  // The process that it names is one that was found listening.
  claim if succeeds and result is :running(named) {
    any Sockets.peer_credentials(_) returned :known(peer) { peer.process == named }
  }

  if answering_pid(folder) is not none {
    fail error.other("another coordinator is working in {folder.display()}")
  }

  log: Path = "{folder}/log"
  log_start = io.stat(log)?.size else 0
  :ok(program) = Process.program_path() else fail error.other("can't find this program's file")
  options = exec.Start {
    output: :file(log, :append),
    error: :file(log, :append),
    group: :new_session,
  }

  :started(daemon) = exec.start_detached(exec.any_program(program, arguments), options)
    else fail error.other("can't start {program} with its output in {log.display()}")

  // The socket opens once the journal has been read, which takes longer the more it holds. If
  // another coordinator answers, it won a race for the lock, and this one is about to end.
  pid = Exec.pid(daemon)
  while answering_pid(folder) != pid {
    if Exec.has_ended(daemon) {
      var written = List<u8>()
      io.open(log).read_with(at: log_start, chunk => written.extend(chunk))
      :exited(code) = exec.wait_for_end(daemon) else fail error.other("the coordinator was killed")
      return :ended(u8(code), written.utf8_lossy())
    }

    if tasks.sleep(20ms) is not :woke { fail NoAnswer {} }
  }

  :running(pid)
}

fn answering_pid(folder: Path) -> Int? {
  reply = remote.ask(folder, :status) catch _ { return none }
  reply.pid
}
