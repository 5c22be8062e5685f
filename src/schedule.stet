// Decides who searches what. None of this is saved: whatever the ledger has to do, and no worker
// has, is free. So a mistake here can waste time, but it can't leave a gap unnoticed.
import big { Integer }
import ./ledger { Ledger, Stretch, Version }
import ./narrowing { Narrowing, Suspect }
import ./protocol { Message, Progress }
import ./records { Change }
import ./span { Span, greater, is_below }
import ./transcript { Line, Transcript }

pub data Timing {
  // How long a piece is meant to take.
  piece_time: Duration,
  // How long a single number may take. It can't be split, so it gets longer than a piece does.
  patience: Duration,
}

pub type JobId = Int

// A piece that's in a worker's hands.
pub data Job {
  progress: Progress,
  started_at: MonotonicTime,
  // When it last confirmed a number, or else when it started.
  advanced_at: MonotonicTime,
  // Why the schedule has asked for the piece back, if it has. The signals are the crew's to track.
  recall: Recall? = none,
  // If there is one, the piece is a single number that puts it to the test.
  suspect: Suspect?,
}

// Why a worker was told to report and surrender the rest of its piece.
pub type Recall = overdue | not_wanted

pub type Schedule {
  // The version of every worker in this run.
  pub readonly version: Version,
  timing: Timing,
  pub readonly jobs: Map<JobId, Job> = Map(),
  last_id: JobId = 0,
  pub readonly piece_size: Integer,
  // No piece goes past one of these numbers, which is how a remainder is split in two.
  cuts: List<Integer> = [],
  pub readonly narrowing: Narrowing,
  // What has ended since `take_changes` was last called.
  changes: List<Change> = [],
  pub readonly range: ProofOnly<Span>,
  pub readonly heard: ProofOnly<Transcript> = proof_only(Transcript {}),
}
  // Nothing outside the range is handed out or reported.
  claim every _, job in @jobs { job.is_within(@range) }
  claim @narrowing.range == @range
  claim every change in @changes { change.fits(@range) }
  claim every method { @range == old @range }
  // All that's reported is credited to this run's version.
  claim every change in @changes { change.credits_only(@version) }
  claim every method { @version == old @version }
  // Nothing is confirmed, found or reported that a worker didn't say.
  claim every id, job in @jobs { job.is_supported_by(@heard, id) }
  claim every change in @changes { @heard.supports(change) }
  claim every method except [hear] { @heard == old @heard }
  // Each job has all that its own worker has said. No id is used twice.
  claim every id, job in @jobs { id <= @last_id and job.has_heard(@heard, id) }
  claim every line in @heard.lines { line.id <= @last_id }
  // What a worker confirms is owed to the journal, until `take_changes` hands it over.
  claim every method except [take_changes] { @owes_all_since(old self) }
  // Only a worker's end gives anything up, and `finish` says when.
  claim every method except [finish, end_trial] {
    if @is_giving_up() { (old self).is_giving_up() }
  }

// A piece may be this many times as large as the one that it was measured from.
const max_growth = 16

// A worker is a straggler once it has taken this many piece times, or just one if others are idle.
const straggler_factor = 3

pub fn Schedule.new(range: Span, version: Version, timing: Timing) -> Schedule {
  Schedule {
    range: proof_only(range),
    version,
    timing,
    piece_size: Integer.from_int(1),
    narrowing: Narrowing.new(range, timing.piece_time),
  }
}

// Hands out a suspect's next trial, or else the lowest piece that's free. Record `take_changes`
// first, or work may be repeated.
pub fn Schedule.assign(edit self, ledger: Ledger, now: MonotonicTime) -> (JobId, Span)? {
  proved require ledger.range == @range
  claim if result is some((id, _)) { @is_untouched(id) }

  if @narrowing.is_waiting(now) { return none }

  suspect = @narrowing.take_suspect(ledger)
  piece = if suspect is some(tried) {
    Span.single(tried.next_trial(ledger))
  } else {
    free = try @free_piece(@narrowing.draft else ledger)
    @cuts.retain(cut => not is_below(cut, free.first))
    free
  }

  @last_id += 1
  @jobs[@last_id] = Job {
    progress: Progress.new(piece),
    started_at: now,
    advanced_at: now,
    suspect,
  }

  (@last_id, piece)
}

fn Schedule.free_piece(self, ledger: Ledger) -> Span? {
  require @narrowing.suspects.is_empty()  // Their spans would have to count as taken.
  claim if result is some(piece) { piece.is_within(ledger.range) }

  taken = @jobs.map((_, job) => copy (job.suspect?.span else job.progress.piece))
  for at, stretch in ledger.stretches {
    if stretch.state() is :to_do and first_untaken(stretch.span, taken) is some(free) {
      // Pieces keep doubling inside a deadly run, so that even a vast one is soon crossed.
      size = greater(@piece_size, given_up_at_end(ledger.stretches[..at]))
      return up_to_cut(free.take_first(size), @cuts)
    }
  }

  none
}

// Returns how many numbers are given up after the last that's searched.
fn given_up_at_end(stretches: [Stretch]) -> Integer {
  var count = Integer.from_int(0)
  for stretch in reverse stretches {
    match stretch.state() {
      :searched => break
      :given_up => count = count.add(stretch.span.size())
      :to_do => {}
    }
  }

  count
}

fn up_to_cut(span: Span, cuts: [Integer]) -> Span {
  claim result.is_within(span)

  var piece = span
  for cut in cuts {
    if piece.below(cut.add_int(1)) is some(part) { piece = part }
  }

  piece
}

// Returns the lowest unbroken part of `span` that's outside all of `taken`.
fn first_untaken(span: Span, taken: [Span]) -> Span? {
  claim if result is some(part) { part.is_within(span) }

  var free = span
  while taken.first_where(other => other.has(free.first)) is some(other) {
    free = try free.above(other.last)
  }

  for other in taken {
    if free.below(other.first) is some(part) { free = part }
  }

  free
}

pub fn Schedule.hear(edit self, id: JobId, message: Message, now: MonotonicTime) {
  claim if fails { @heard == old @heard }
  claim if succeeds {
    (old @jobs).get(id) is some(had)
      and @heard.lines == old @heard.lines + [Line { id, piece: had.progress.piece, message }]
  }

  claim every n: Integer, note: Text {
    if (old @heard).confirms_note(n, note) { @heard.confirms_note(n, note) }
  }

  edit job = @jobs[id]
  if message is :done(last)
      and job.progress.piece.has(last)
      and not job.progress.has_confirmed(last) {
    job.advanced_at = now
  }

  job.progress.hear(message)
  @heard = proof_only(
    Transcript { lines: @heard.lines + [Line { id, piece: @jobs[id].progress.piece, message }] }
  )
}

// Returns the jobs whose workers should be told to surrender now, given how many are wanted. Call
// it after assigning all that can be, so that any shortage of jobs means that there are idle
// workers.
pub fn Schedule.take_recalls(edit self, wanted: Int, now: MonotonicTime) -> List<JobId> {
  var working = @jobs.filter_map((id, job) => if job.recall is none { id } else { none })
  working.sort()

  // Split one piece at a time for idle workers, and the oldest first, since one may be enough.
  var has_idle =
    @jobs.size < wanted and working.size == @jobs.size and not @narrowing.is_waiting(now)
  var recalled = List<JobId>()
  for rank, id in working {
    edit job = @jobs[id]
    if rank >= wanted {
      job.recall = :not_wanted
    } else if job.is_overdue(@timing, has_idle, now) {
      job.recall = :overdue
      has_idle = false
    } else {
      continue
    }

    recalled.push(id)
  }

  recalled
}

fn Job.is_overdue(self, timing: Timing, has_idle: Bool, now: MonotonicTime) -> Bool {
  // A worker that has finished only has to exit.
  rest = @progress.remainder() else return now - @advanced_at >= timing.piece_time
  if rest.is_single() { return now - @advanced_at >= timing.patience }
  now - @started_at
    >= if has_idle { timing.piece_time } else { timing.piece_time * straggler_factor }
}

// The job's worker is gone. What it didn't confirm is free again, unless it's under suspicion.
pub fn Schedule.finish(edit self, id: JobId, ledger: Ledger, now: MonotonicTime) {
  proved require ledger.range == @range

  // Nothing is given up while no number is searched.
  claim if @is_giving_up() { (old self).is_giving_up() or ledger.has_searched_some() }

  // Each finding that the worker printed and didn't confirm is on its way to the journal.
  claim every n: Integer {
    if @heard.job_finds(id, n) and not @heard.job_confirms(id, n) {
      any change in @changes { change.unconfirmed_note(n) is not none }
    }
  }

  @note_progress()
  var job = @jobs.swap_remove(id) else panic("a job finishes only once")
  if job.progress.take_report(@version) is some(report) { @changes.push(:searched(report)) }
  if not job.progress.unconfirmed.is_empty() {
    @changes.push(:unconfirmed(job.progress.unconfirmed))
  }

  searched = job.progress.confirmed_count()
  is_excused = job.recall is some(:not_wanted)
  if job.suspect is some(suspect) {
    if is_excused and searched.is_zero() { return @narrowing.add(suspect) }
    return @end_trial(suspect, not searched.is_zero(), ledger, now)
  }

  @piece_size = resized(@piece_size, searched, now - job.started_at, @timing.piece_time)
  if job.progress.remainder() is some(rest) and not is_excused {
    if searched.is_zero() { @narrowing.add(Suspect.new(rest)) } else { @split(rest) }
  }
}

fn Schedule.note_progress(edit self) {
  for _, job in @jobs { @narrowing.note_progress(job.progress, job.suspect) }
}

pub spec fn Schedule.is_untouched(self, id: JobId) -> Bool {
  @jobs.get(id) is some(job) and every n: Integer { not job.progress.owes(n) }
}

// The job's worker couldn't be started, which is no fault of its piece.
pub fn Schedule.withdraw(edit self, id: JobId, now: MonotonicTime) {
  proved require @is_untouched(id)

  job = @jobs.swap_remove(id) else panic("a job finishes only once")
  if job.suspect is some(suspect) { @narrowing.add(suspect) }
  @narrowing.wait(now)
}

fn Schedule.end_trial(
  edit self,
  suspect: Suspect,
  survived: Bool,
  ledger: Ledger,
  now: MonotonicTime,
) {
  proved require suspect.is_within(@range) and ledger.range == @range

  match @narrowing.judge(suspect, survived, ledger, now) {
    some(:split) => @split(suspect.span)
    some(:give_up) => @changes.push(:given_up(suspect.span))
    none => {}
  }
}

fn Schedule.split(edit self, span: Span) { @cuts.push(span.quartile(2)) }

// Returns what the journal should record, which includes the progress of the running jobs.
pub fn Schedule.take_changes(edit self) -> List<Change> {
  claim every change in result { change.fits(@range) and @heard.supports(change) }
  claim every change in result { change.credits_only(@version) }
  claim every change in result {
    if change is :given_up(_) { (old self).is_giving_up() }
  }

  claim every n: Integer {
    if (old self).owes(n) {
      any change in result { change.searches(n) }
    }
  }

  claim every n: Integer {
    if (old self).owes_finding(n) {
      any change in result { change.note_for(n) is not none }
    }
  }

  for _, edit job in @jobs {
    invariant every n: Integer {
      if (old self).owes_finding(n) { @owes_finding(n) }
    }

    if job.progress.take_report(@version) is some(report) { @changes.push(:searched(report)) }
  }

  prove every _, job in @jobs {
    every n: Integer { not job.progress.owes(n) }
  }

  replace(edit @changes, [])
}

// Returns the size for later pieces, given that a worker searched so many numbers in `elapsed`.
fn resized(size: Integer, searched: Integer, elapsed: Duration, piece_time: Duration) -> Integer {
  micros = max(elapsed.micros(), piece_time.micros() / max_growth)
  division = searched.mul_int(piece_time.micros()).div_rem_floor(Integer.from_int(micros))
    else panic("the piece time is at least 1ms")

  // A short run is mostly the worker starting up, so it's no sign that the work has got slower.
  greater(division.quotient, if elapsed < piece_time { size } else { Integer.from_int(1) })
}

spec fn Job.is_within(self, range: Span) -> Bool {
  @progress.piece.is_within(range) and if @suspect is some(suspect) { suspect.is_within(range) }
}

spec fn Job.is_supported_by(self, heard: Transcript, id: JobId) -> Bool {
  (every n: Integer {
    if @progress.has_confirmed(n) { heard.confirms(n) }
  })
    and every n: Integer {
      if @progress.unconfirmed.get(n) is some(note) { heard.job_has_note(id, n, note) }
    }
}

// A finding is kept at least until it's confirmed, so a `done` can't be reported without it.
spec fn Job.has_heard(self, heard: Transcript, id: JobId) -> Bool {
  (every n: Integer { @progress.has_confirmed(n) == heard.job_confirms(id, n) })
    and every n: Integer {
      if heard.job_finds(id, n) { @progress.unconfirmed.has(n) or @progress.has_confirmed(n) }
    }
}

// Whether the next `take_changes` will give up on a span.
pub spec fn Schedule.is_giving_up(self) -> Bool {
  any change in @changes { change is :given_up(_) }
}

// Whether the next `take_changes` will report `n` as searched.
pub spec fn Schedule.owes(self, n: Integer) -> Bool {
  (any change in @changes { change.searches(n) }) or any _, job in @jobs { job.progress.owes(n) }
}

pub spec fn Schedule.owes_finding(self, n: Integer) -> Bool {
  (any change in @changes { change.note_for(n) is not none })
    or any _, job in @jobs { job.progress.owes(n) and job.progress.unconfirmed.has(n) }
}

// Whether it owes all that `earlier` did, and all that workers have confirmed since.
pub spec fn Schedule.owes_all_since(self, earlier: Schedule) -> Bool {
  (every n: Integer {
    if earlier.owes(n) or (@heard.confirms(n) and not earlier.heard.confirms(n)) { @owes(n) }
  })
    and every n: Integer {
      if earlier.owes_finding(n)
          or (@heard.confirms_finding(n) and not earlier.heard.confirms_finding(n)) {
        @owes_finding(n)
      }
    }
}
