// The daemon's loop, which owns the journal, the schedule, the workers and the control socket.
import big { Integer }
import sockets
import system { unquoted_line }
import tasks
import unix { Process }
import ./controls { Controls, Workers }
import ./crew { Crew }
import ./guard
import ./journal { Journal }
import ./ledger { Ledger }
import ./protocol
import ./records { Change }
import ./remote { ClientId, Request }
import ./schedule { JobId, Schedule, Timing }
import ./status

pub data Options { workers: Workers?, timing: Timing, grace: Duration, retries: Bool }

pub data NothingConfirmed {}

pub NothingConfirmed is Shown {
  fn text(self) -> LogLine {
    "no worker has confirmed a number anywhere in the range, so it's still to do. Check the worker, and run again"
  }
}

// A run may end so soon that `start` can learn this only from its log.
pub const idle_version_news = "the worker's latest version has searched no number of its own"

type Coordinator {
  folder: Path,
  timing: Timing,
  controls: Controls,
  journal: Journal,
  schedule: Schedule,
  crew: Crew,
  server: remote.Server,
  saved_at: MonotonicTime,
  has_started_a_worker: Bool = false,
  has_a_worker_ended: Bool = false,
  is_stopping: Bool = false,
  // The clients that asked for a stop, and are waiting to hear that it's over.
  stoppers: List<ClientId> = [],
  // What the journal said when this run began.
  inherited: ProofOnly<Ledger>,
}
  claim @schedule.range == @journal.ledger.range
  // What had counted still does, with the same notes.
  claim @journal.ledger.keeps(@inherited)
  // Any other number counts as searched only if a worker that was given it said that it was done.
  claim every n: Integer {
    if @journal.ledger.says(n, :searched) {
      @inherited.says(n, :searched) or @schedule.heard.confirms(n)
    }
  }
  // Any other finding is one that a worker printed, with that note, and confirmed itself.
  claim every n: Integer {
    if @journal.ledger.findings.get(n) is some(note) {
      @inherited.findings.get(n) == note or @schedule.heard.confirms_note(n, note)
    }
  }
  // What this run has searched or found is the latest version's, and nothing else has changed
  // hands.
  claim @schedule.version == @journal.versions.latest()
  claim @journal.ledger.credits_news_to(@schedule.version, @inherited)
  // No number is newly given up while none is searched.
  claim every n: Integer {
    if @journal.ledger.says(n, :given_up) {
      @inherited.says(n, :given_up) or @journal.ledger.has_searched_some()
    }
  }
  claim if @schedule.is_giving_up() { @journal.ledger.has_searched_some() }
  claim every method { identical(@inherited, old @inherited) }
  // Unless the run fails, nothing that a worker has confirmed is dropped on its way to the journal.
  claim every method {
    if succeeds and (old self).has_lost_nothing() { @has_lost_nothing() }
  }

spec fn Coordinator.has_saved_all(self) -> Bool {
  (every n: Integer {
    if @schedule.heard.confirms(n) { @journal.ledger.says(n, :searched) }
  })
    and every n: Integer {
      if @schedule.heard.confirms_finding(n) { @journal.ledger.findings.has(n) }
    }
}

spec fn Coordinator.has_lost_nothing(self) -> Bool {
  (every n: Integer {
    if @schedule.heard.confirms(n) { @journal.ledger.says(n, :searched) or @schedule.owes(n) }
  })
    and every n: Integer {
      if @schedule.heard.confirms_finding(n) {
        @journal.ledger.findings.has(n) or @schedule.owes_finding(n)
      }
    }
}

// A crash loses about this much of the progress that workers have reported.
const save_interval = 1s

// Searches until nothing is left to do, or until it's told to stop.
pub fn run(folder: Path, options: Options, signals: sockets.SignalQueue) -> Ledger {
  claim never uses Schedule.hear except [Coordinator.hear_workers]

  locks = guard.lock_folder(folder)
  var coordinator = Coordinator.open(folder, options)
  while not coordinator.is_finished() {
    coordinator.direct_workers()
    coordinator.wait(signals)
    coordinator.hear_workers()
    for (client, request) in coordinator.server.take_requests() {
      coordinator.obey(client, request)
    }
  }

  // The ledger is about to go, so this is the last chance to write a removed journal again.
  coordinator.journal.check()
  has_tried_all = coordinator.has_tried_all()
  if coordinator.schedule.version > 1 and coordinator.outlook() is :doubtful {
    Log.line(unquoted_line(idle_version_news))
  }

  // Whoever hears that it has stopped can start another at once.
  _ = take locks
  for client in coordinator.stoppers { coordinator.server.reply(client, "stopped\n") }
  coordinator.server.finish()
  if has_tried_all { fail NothingConfirmed {} }
  coordinator.journal.ledger
}

fn Coordinator.open(folder: Path, options: Options) -> Coordinator {
  claim if succeeds { result.has_lost_nothing() }
  claim if succeeds {
    result.schedule.heard.lines.is_empty()
      and any Journal.open(from) returned read {
        from == folder and identical(result.inherited, read.ledger)
      }
  }

  opened = Journal.open(folder, reopens: options.retries)
  var chosen = controls.load(folder)
  if options.workers is some(count) {
    chosen.workers = count
    chosen.save(folder)
  }

  if chosen.is_paused {
    Log.line("the search is still paused, until `nogaps resume`")
  }

  Coordinator {
    folder,
    timing: options.timing,
    controls: chosen,
    crew: Crew.new(opened.versions.latest_worker(), options.grace),
    schedule: Schedule.new(opened.ledger.range, opened.versions.latest(), options.timing),
    inherited: proof_only(opened.ledger),
    journal: opened,
    server: remote.Server.listen(folder),
    saved_at: Clock.monotonic(),
  }
}

fn Coordinator.is_finished(self) -> Bool {
  @schedule.jobs.is_empty()
    and (@is_stopping or not @journal.ledger.has_any(:to_do) or @has_tried_all())
}

fn Coordinator.has_tried_all(self) -> Bool { @schedule.narrowing.has_tried_all(@journal.ledger) }

fn Coordinator.worker_count(self) -> Int { @controls.workers else Process.cpu_count() }

fn Coordinator.wanted_workers(self) -> Int {
  if @is_stopping or @controls.is_paused { 0 } else { @worker_count() }
}

fn Coordinator.direct_workers(edit self) {
  now = Clock.monotonic()
  while @schedule.jobs.size < @wanted_workers() {
    (id, piece) = @schedule.assign(@journal.ledger, now) else break
    @crew.start(id, piece) catch e {
      // At first it's likely to be a mistake, and later a passing fault that's worth waiting out.
      if not @has_started_a_worker { fail e }
      Log.line("{e}")
      @schedule.withdraw(id, now)
      break
    }

    @has_started_a_worker = true
  }

  for id in @schedule.take_recalls(@wanted_workers(), now) { @crew.begin_grace(id) }
}

fn Coordinator.wait(edit self, signals: sockets.SignalQueue) {
  tick = min(save_interval, @timing.piece_time / 4)
  (_, signal) = tasks.race(
    () => tasks.cancel_when_with(edit @crew, () => @server.wait(), (edit crew) => crew.wait()),
    () => signals.next(wait: tick),
  )
  if signal is not none { @is_stopping = true }
}

fn Coordinator.obey(edit self, client: ClientId, request: Request) {
  match request {
    :status => @server.reply(client, @status())
    :pause => @adjust(client, Controls { ..@controls, is_paused: true }, "paused")
    :resume => @adjust(client, Controls { ..@controls, is_paused: false }, "resumed")
    :workers(count) => @adjust(client, Controls { ..@controls, workers: count }, "workers: {count}")
    :stop => {
      @is_stopping = true
      @stoppers.push(client)
    }
    :outlook => @server.reply(client, "{@outlook().name}\n")
  }
}

fn Coordinator.adjust(edit self, client: ClientId, chosen: Controls, news: Str) {
  chosen.save(@folder)
  @controls = chosen
  Log.line(unquoted_line(news))
  @server.reply(client, "{news}\n")
}

fn Coordinator.status(self) -> Text {
  now = Clock.monotonic()
  activity: status.Activity = if @is_stopping {
    :stopping
  } else if @controls.is_paused {
    :paused
  } else if @schedule.narrowing.is_waiting(now) {
    :waiting
  } else {
    :running
  }

  status.report(activity, @worker_count(), @schedule, @journal.ledger, now)
}

fn Coordinator.outlook(self) -> remote.Outlook {
  if @journal.ledger.has_work_by(@schedule.version) { return :confirmed }

  // What a running worker has confirmed may not be saved for another second or two.
  for _, job in @schedule.jobs {
    if not job.progress.confirmed_count().is_zero()
        and not @journal.ledger.is_repeat(job.progress.piece, job.progress.unconfirmed) {
      return :confirmed
    }
  }

  if @controls.is_paused { :paused } else if @has_a_worker_ended { :doubtful } else { :unknown }
}

fn Coordinator.hear_workers(edit self) {
  proved require @has_lost_nothing()

  // The schedule hears only what was read from a worker's output.
  claim before Schedule.hear(message: heard) { last protocol.parse returned read and read == heard }

  now = Clock.monotonic()
  events = @crew.take_events((id, message) => {
    // This is written out because it makes the proof much quicker.
    invariant @has_lost_nothing()

    if message is :found(number, _) and @schedule.jobs[id].progress.has_confirmed(number) {
      Log.line("a worker printed `found {number}` after its `done`, so a crash could lose findings")
    }

    @schedule.hear(id, message, now)
  })

  for event in events {
    match event {
      :breached(id, breach) => @log_worker(id, breach.message)
      :ended(id, how) => @finish(id, how, now)
    }
  }

  if not events.is_empty() or now - @saved_at >= save_interval { @save(now) }
}

fn Coordinator.finish(edit self, id: JobId, how: Str, now: MonotonicTime) {
  @has_a_worker_ended = true
  progress = @schedule.jobs[id].progress
  if progress.remainder() is some(rest) { @log_worker(id, "{how}, leaving {rest}") }

  for number, _ in progress.unconfirmed {
    if not progress.has_confirmed(number) {
      @log_worker(id, "found {number}, but didn't confirm it")
    }
  }

  was_waiting = @schedule.narrowing.is_waiting(now)
  @schedule.finish(id, @journal.ledger, now)
  if @schedule.narrowing.is_waiting(now) and not was_waiting {
    Log.line("workers fail even on a number that was searched before, so the search is waiting")
  }
}

fn Coordinator.log_worker(self, id: JobId, news: Str) {
  Log.line(unquoted_line("the worker for {@schedule.jobs[id].progress.piece} {news}"))
}

fn Coordinator.save(edit self, now: MonotonicTime) {
  proved require @has_lost_nothing()

  // After a save, the journal has every number and every finding that a worker has confirmed.
  claim if succeeds { @has_saved_all() }

  @saved_at = now

  // Most trials add nothing. If one is on another version's number, saving it takes a compaction.
  var changes = @schedule.take_changes()
  changes.retain(change => not change.is_repeat(@journal.ledger))
  if changes.is_empty() { return @journal.check() }

  news = changes.flat_map(change => @news_in(change))
  @journal.record(changes)
  for line in news { Log.line(unquoted_line(line)) }
}

fn Coordinator.news_in(self, change: Change) -> List<Text> {
  match change {
    :given_up(span) => ["gave up on {span}, which keeps killing workers"]
    :unconfirmed(_) => []  // `finish` logs these, along with whose they were.
    :searched(report) => report.findings.filter_map((number, note) => {
      if @journal.ledger.findings.has(number) { none } else { "found {number} {note}" }
    })
  }
}
