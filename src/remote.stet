// Both ends of the control socket. A client sends one line, such as `workers 8`, and reads the
// reply until the connection closes.
import conns
import error
import net
import sockets { Sockets }
import streams
import tasks
import unix { Process }
import ./controls { Workers }

pub type Request = status | pause | resume | workers(Workers) | stop | outlook

// The reply to `outlook`, which `start` asks for to learn whether the worker works.
pub type Outlook =
  // A number belongs to the latest version, or will once what's just been confirmed is saved.
  | confirmed
  | paused
  // The latest version has no number, and no worker has ended yet.
  | unknown
  // The latest version has no number, though a worker has ended.
  | doubtful

pub type ClientId = Int

fn Request.line(self) -> Text {
  match self {
    :status => "status"
    :pause => "pause"
    :resume => "resume"
    :workers(count) => "workers {count}"
    :stop => "stop"
    :outlook => "outlook"
  }
}

fn parse(line: [u8]) -> Request? {
  match line.utf8_lossy().words().list() {
    ["status"] => :status
    ["pause"] => :pause
    ["resume"] => :resume
    ["workers", count] => :workers(try Workers.of(try count.to_int()))
    ["stop"] => :stop
    ["outlook"] => :outlook
    else => none
  }
}

fn socket_in(folder: Path) -> Path { "{folder}/socket" }

// Returns the process at the other end, unless it's another user's.
fn own_peer(connection: net.Conn) -> Int? {
  :known(peer) = Sockets.peer_credentials(connection) else return none
  if peer.user == Process.user() { peer.process } else { none }
}

// What a coordinator said, and which process it is.
pub data Reply { text: Text, pid: Int }

// Sends a request to the coordinator that's working in `folder`, and returns its reply.
pub fn ask(folder: Path, request: Request) -> Reply {
  connection = net.connect_at(socket_in(folder)) catch e {
    fail error.other("no coordinator answers in {folder.display()}: {e}")
  }

  pid = own_peer(connection) else fail error.other("the coordinator is another user's")
  connection.add("{request.line()}\n")

  var reply = List<u8>()
  while connection.next() is some(chunk) { reply.append(chunk) }
  if not reply.ends_with("\n") { fail error.other("the coordinator ended without answering") }
  Reply { text: reply.utf8_lossy(), pid }
}

pub type Server {
  listener: net.Conn,
  clients: conns.Conns<ClientId>,
  // A reader for each client that hasn't yet sent a whole request.
  readers: Map<ClientId, streams.LineReader> = Map(),
  last_id: ClientId = 0,
}

const max_request_bytes = 256

const limits = conns.Limits {
  max_unsent_bytes: 1 << 20,
  max_connections: 64,
  idle_timeout: 30s,
  write_timeout: 30s,
}

// The caller has to hold the folder's lock.
pub fn Server.listen(folder: Path) -> Server {
  Server { listener: net.listen_at(socket_in(folder)), clients: conns.Conns<ClientId>.new(limits) }
}

// Waits for something to happen. Canceling this loses nothing.
pub fn Server.wait(edit self) { @clients.wait_and_accept([@listener.id()]) }

// Returns the requests that have come. Each one's client waits until it's given a `reply`.
pub fn Server.take_requests(edit self) -> List<(ClientId, Request)> {
  var requests = List<(ClientId, Request)>()
  while @clients.next() is some(event) {
    match take event {
      :accepted(connection, _) => @admit(connection)
      :data(id, bytes) => if @read(id, bytes) is some(request) { requests.push((id, request)) }
      :read_closed(id) => if @readers.has(id) { @refuse(id) }
      :closed(id, _) => _ = @readers.swap_remove(id)
      :writable(_) => {}
    }
  }

  requests
}

fn Server.admit(edit self, take connection: net.Conn) {
  if own_peer(connection) is none { return }
  @last_id += 1
  if @clients.add(@last_id, connection) {
    @readers[@last_id] = streams.LineReader.new_fail_fast(max_request_bytes)
  }
}

fn Server.read(edit self, id: ClientId, take bytes: List<u8>) -> Request? {
  edit reader = @readers.get(id) else return none
  has_line = reader.next_from_buffer(edit bytes, false) catch _ {
    @refuse(id)
    return none
  }

  if not has_line { return none }
  request = parse(reader.line()) else {
    @refuse(id)
    return none
  }

  _ = @readers.swap_remove(id)
  @clients.pause(id, true)  // So it doesn't time out while it waits for a slow stop.
  request
}

fn Server.refuse(edit self, id: ClientId) {
  _ = @readers.swap_remove(id)
  @reply(id, "error: expected a line with status, pause, resume, workers N or stop\n")
}

pub fn Server.reply(edit self, id: ClientId, text: Str) {
  _ = @clients.send(id, text)  // This fails only if the client has gone.
  @clients.pause(id, false)
  @clients.close(id)
}

// Gives the last replies a moment to be sent.
pub fn Server.finish(take self) {
  Server { listener, clients, .. } = take self
  _ = take listener
  var open = clients
  tasks.limit_waits(
    1s,
    () => while not open.is_empty() and not tasks.is_canceled() {
      open.wait()
      while open.next() is not none {}
    },
  )
}
