import random
import ./helpers { between, number, report, small, summary }

// A schedule with a ledger for its journal, and a clock that only the test moves.
type Desk { schedule: Schedule, ledger: Ledger, now: MonotonicTime }

fn Desk.new(range: Span) -> Desk {
  timing = Timing { piece_time: 16s, patience: 10m }
  Desk {
    schedule: Schedule.new(range, 1, timing),
    ledger: Ledger.new(range),
    now: Clock.monotonic(),
  }
}

fn Desk.save(edit self) {
  for change in @schedule.take_changes() { records.apply(edit @ledger, change) }

  // Until a number is searched, a broken worker can't be told from a deadly range.
  expect @ledger.has_any(:searched) or not @ledger.has_any(:given_up)
}

fn Desk.assign(edit self) -> (JobId, Span) {
  @schedule.assign(@ledger, @now) else panic("the test expects a free piece")
}

// The job's worker confirms its piece through `last`, and exits.
fn Desk.finish_at(edit self, id: JobId, last: Integer) {
  @schedule.hear(id, :done(last), @now)
  @schedule.finish(id, @ledger, @now)
  @save()
}

fn Desk.search_a_piece(edit self, time: Duration) -> Span {
  (id, piece) = @assign()
  @now += time
  @finish_at(id, piece.last)
  piece
}

test "pieces start small, and then follow the measured speed" {
  var desk = Desk.new(between(1, 1_000_000))
  sizes = [1ms, 1ms, 8s, 64s, 16s].map(time => desk.search_a_piece(time).size())
  expect sizes == [1, 16, 256, 512, 128].map(n => number(n))
}

test "a piece is never empty, however slow the work" {
  var desk = Desk.new(between(1, 9))
  expect [1h, 1h].map(time => desk.search_a_piece(time)) == [between(1, 1), between(2, 2)]
}

test "what a worker didn't confirm is handed out again, and what others have is not" {
  var desk = Desk.new(between(1, 33))
  _ = desk.search_a_piece(1ms)
  (dying, _) = desk.assign()
  expect desk.assign().1 == between(18, 33)
  expect desk.schedule.assign(desk.ledger, desk.now) is none

  desk.finish_at(dying, number(16))
  expect summary(desk.ledger) == "1 to 16 searched, 17 to 33 to_do"
  expect desk.assign().1 == between(17, 17)
}

fn Desk.recalls_after(edit self, time: Duration, wanted: Size) -> List<JobId> {
  @now += time
  @schedule.take_recalls(wanted, @now)
}

test "a straggler is recalled once, and its remainder is split" {
  var desk = Desk.new(between(1, 17))
  _ = desk.search_a_piece(1ms)
  (id, _) = desk.assign()
  expect desk.recalls_after(47s, wanted: 1) == []
  expect desk.recalls_after(1s, wanted: 1) == [id]
  expect desk.recalls_after(1s, wanted: 1) == []

  desk.finish_at(id, number(13))
  expect [desk.assign().1, desk.assign().1] == [between(14, 15), between(16, 17)]
}

test "when workers are idle, the oldest piece is split sooner" {
  var desk = Desk.new(between(1, 33))
  _ = desk.search_a_piece(1ms)
  (oldest, _) = desk.assign()
  _ = desk.assign()
  expect desk.recalls_after(15s, wanted: 4) == []
  expect desk.recalls_after(1s, wanted: 4) == [oldest]
  expect desk.recalls_after(1s, wanted: 4) == []
}

test "a single number gets all the patience, and stale reports don't earn it more" {
  var desk = Desk.new(between(1, 9))
  (id, _) = desk.assign()
  expect desk.recalls_after(9m, wanted: 4) == []
  desk.schedule.hear(id, :done(number(0)), desk.now)
  expect desk.recalls_after(1m, wanted: 4) == [id]
}

test "a worker that finishes but doesn't exit is recalled" {
  var desk = Desk.new(between(1, 9))
  (id, piece) = desk.assign()
  desk.schedule.hear(id, :done(piece.last), desk.now)
  expect desk.recalls_after(16s, wanted: 1) == [id]
}

test "the newest workers go when fewer are wanted" {
  var desk = Desk.new(between(1, 9))
  ids = List.filled_by(3, _ => desk.assign().0)
  expect desk.recalls_after(0s, wanted: 1) == ids[1..]
  expect desk.recalls_after(0s, wanted: 0) == ids[..1]
}

// A passing fault of the machine. It begins once `after` workers have ended, and kills `victims`.
data Fault { after: u8, victims: u8 }

// Runs the search with workers that die at the first number of `deadly` that they reach, and
// returns how many it took. They end in an order that `seed` chooses, and only some report before
// they die. During `fault`, they die whatever they're given, unless it's one number of `spared`.
fn Desk.search_all(
  edit self,
  deadly: [Span],
  workers: Size,
  seed: u64,
  fault: Fault? = none,
  spared: [Span] = [],
) -> Int {
  var rng = random.new(seed), count = 0, ended = 0
  while @ledger.has_any(:to_do) and not @schedule.narrowing.has_tried_all(@ledger) {
    if @schedule.jobs.is_empty() and @schedule.narrowing.is_waiting(@now) { @now += 16s }
    while @schedule.jobs.size < workers and @schedule.assign(@ledger, @now) is some((_, piece)) {
      expect @schedule.jobs.count(
        (_, job) => job.progress.piece.overlap(piece) is not none and job.suspect is none
      ) <= 1
      count += 1
    }

    id = copy (rng.choice(@schedule.jobs.keys()) else panic("with work left, someone has a job"))
    piece = @schedule.jobs[id].progress.piece
    var last = piece.last
    for hit in deadly.filter_map(run => run.overlap(piece)) {
      last = span.lesser(last, hit.first.add_int(-1))
    }

    if last != piece.last and rng.below(2) == 0 { last = piece.first.add_int(-1) }
    is_spared = piece.is_single() and spared.any(span => span.has_all(piece))
    if fault is some(passing) and 0 <= ended - passing.after < passing.victims and not is_spared {
      last = piece.first.add_int(-1)
    }

    @finish_at(id, last)
    ended += 1
  }

  count
}

fn Desk.given_up(self) -> List<Span> {
  @ledger.stretches.filter(stretch => stretch.state() is :given_up).map(stretch => stretch.span)
}

type Position = Int where 0 <= it <= 3000
type Workers = Int where 1 <= it <= 6

test "an unbroken run of deadly numbers is given up exactly" (
  a: Position,
  b: Position,
  workers: Workers,
  seed: u64,
) {
  var desk = Desk.new(between(0, 3000))
  deadly = between(min(a, b), max(a, b))
  _ = desk.search_all([deadly], workers, seed)
  expect desk.given_up() == if deadly == desk.ledger.range { [] } else { [deadly] }
}

test "whenever a fault of the machine begins and ends, only deadly numbers are given up" (
  run: (Position, Position)?,
  fault: Fault,
  workers: Workers,
  seed: u64,
) {
  var desk = Desk.new(between(-1, 3000))
  _ = desk.search_a_piece(1ms)
  deadly: List<Span> = if run is some((a, b)) { [between(min(a, b), max(a, b))] } else { [] }
  _ = desk.search_all(deadly, workers, seed, fault)
  expect desk.given_up() == deadly
}

test "a fault that reaches the run's highest new number gets only deadly numbers given up" (
  run: (Position, Position)?,
  fault: Fault,
  workers: Workers,
  seed: u64,
  earlier: Set<Earlier>,
  spares: Set<Spared>,
) {
  var desk = Desk.new(between(-30, 3010))
  if earlier.has(:below) { desk.ledger.add_report(report(-30, -21)) }
  if earlier.has(:above) { desk.ledger.add_report(report(3001, 3010)) }
  lowest_new = desk.search_a_piece(1ms)
  latest = desk.search_a_piece(1ms)
  spared = spares.keys().filter_map(part => match part {
    :lowest => between(-30, -30)
    :highest => if earlier.has(:above) { between(3010, 3010) } else { none }
    :lowest_new => lowest_new
    :nearly_all_new => latest.below(latest.last)
  })

  deadly: List<Span> = if run is some((a, b)) { [between(min(a, b), max(a, b))] } else { [] }
  _ = desk.search_all(deadly, workers, seed, fault, spared)
  expect desk.given_up() == deadly
}

// Where an earlier run searched, and which searched numbers a fault spares.
type Earlier = below | above
type Spared = lowest | highest | lowest_new | nearly_all_new

test "however long a fault lasts at the very start, only deadly numbers are given up" (
  run: (Position, Position)?,
  victims: u8,
  workers: Workers,
  seed: u64,
) {
  // The range is too long for the fault to see all of it tried.
  var desk = Desk.new(between(0, 1 << 50))
  deadly: List<Span> = if run is some((a, b)) { [between(min(a, b), max(a, b))] } else { [] }
  _ = desk.search_all(deadly, workers, seed, Fault { after: 0, victims })
  expect desk.given_up() == deadly
}

test "no deadly number counts as searched, and what's given up begins and ends with one" (
  positions: List<u8>,
  workers: Workers,
  seed: u64,
) {
  var desk = Desk.new(between(0, 255))
  _ = desk.search_all(positions.map(n => between(n, n)), workers, seed)

  // If every sample was deadly, that can't be told from a broken worker.
  if not desk.ledger.has_any(:searched) {
    expect [0, 255].all(end => positions.has(u8(end)))
    expect summary(desk.ledger) == "0 to 255 to_do"
    return
  }

  given_up = desk.given_up()
  expect positions.all(n => given_up.any(run => run.has(number(n))))
  expect given_up.all(run => [run.first, run.last].all(end => positions.any(n => number(n) == end)))
}

test "if every even number is deadly, every odd one is searched" {
  var desk = Desk.new(between(1, 200))
  evens = List.filled_by(100, i => between(2 * i + 2, 2 * i + 2))
  _ = desk.search_all(evens, 4, seed: 1)
  expect desk.given_up() == evens
}

test "a vast deadly run takes few workers to cross" {
  power = number(10).pow(30)
  range = Span.of(number(0), power.mul_int(5)) else panic("it isn't empty")
  deadly = Span.of(number(each(0, 1000)), power) else panic("it isn't empty")
  var desk = Desk.new(range)
  expect desk.search_all([deadly], each(1, 4), seed: 1) < 3000
  expect desk.given_up() == [deadly]
}

test "a vast range that's all deadly is soon tried, and stays to do" {
  var desk = Desk.new(Span.of(number(1), number(10).pow(24)) else panic("it isn't empty"))
  expect desk.search_all([copy desk.ledger.range], each(1, 4), seed: 1) < 3000
  expect summary(desk.ledger) == "{desk.ledger.range} to_do"
}

test "while every worker dies, whatever it's given, nothing is given up" {
  var desk = Desk.new(between(1, 1000))
  _ = desk.search_a_piece(1ms)
  for _ in 0..100 {
    if desk.schedule.assign(desk.ledger, desk.now) is some((id, piece)) {
      desk.finish_at(id, piece.first.add_int(-1))
    } else {
      desk.now += 16s
    }
  }

  desk.now += 16s
  _ = desk.search_all([], 2, seed: 1)
  expect summary(desk.ledger) == "1 to 1000 searched"
}

type Small = Int where 1 <= it <= 12

test "whichever searched numbers now kill, the search waits only if the lowest and highest do" (
  searched: Set<Small>,
  now_deadly: Set<Small>,
  workers: Workers,
) {
  var desk = Desk.new(between(1, 30))
  for n in searched { desk.ledger.add_report(report(n, n)) }
  (some(lowest), some(highest)) = (searched.keys().min(), searched.keys().max()) else return

  // Nothing new can be searched, so those two stay the lowest and the highest.
  var has_waited = false
  for _ in 0..500 {
    while desk.schedule.jobs.size < workers
      and desk.schedule.assign(desk.ledger, desk.now) is not none {}
    id = desk.schedule.jobs.keys().min() else break
    piece = desk.schedule.jobs[id].progress.piece
    survives = searched.any(n => number(n) == piece.first and not now_deadly.has(n))
    desk.finish_at(id, if survives { piece.last } else { piece.first.add_int(-1) })
    has_waited = has_waited or desk.schedule.narrowing.is_waiting(desk.now)
  }

  expect has_waited == (now_deadly.has(lowest) and now_deadly.has(highest))
  expect desk.ledger.has_any(:to_do) == has_waited
  expect desk.ledger.has_any(:given_up) == not has_waited
}

test "a search that's waiting carries on once either end of what's searched survives" {
  var desk = Desk.new(between(1, 100))
  desk.ledger.add_report(report(1, 10))
  while desk.schedule.assign(desk.ledger, desk.now) is some((id, piece)) {
    desk.finish_at(id, piece.first.add_int(-1))
  }

  end = each(1, 10)
  expect desk.schedule.narrowing.is_waiting(desk.now)
  _ = desk.search_all([between(end, end)], 1, seed: 1)
  expect summary(desk.ledger) == "1 to 100 searched"
}

// Returns the number of the next trial, and has its worker survive or die.
fn Desk.try_one(edit self, survives: Bool) -> Int {
  (id, piece) = @assign()
  @finish_at(id, if survives { piece.last } else { piece.first.add_int(-1) })
  small(piece.first)
}

// The next piece dies, and then its six samples.
fn Desk.kill_samples(edit self) {
  for _ in 0..7 { _ = @try_one(survives: false) }
}

test "while the worker fails on the run's highest new number, the search waits and tries just that" {
  var desk = Desk.new(between(1, 100))
  desk.ledger.add_report(report(90, 100))
  for _ in 0..2 { _ = desk.search_a_piece(1ms) }
  desk.kill_samples()
  for _ in 0..5 {
    expect desk.try_one(survives: false) == 17 and desk.schedule.narrowing.is_waiting(desk.now)
    desk.now += 16s
  }

  _ = desk.search_all([between(41, 41)], 1, seed: 1)
  expect desk.given_up() == [between(41, 41)]
}

test "surviving a reference isn't searching a new number" {
  var desk = Desk.new(between(1, 100))
  desk.ledger.add_report(report(1, 10))
  desk.kill_samples()
  expect [false, true, false].map(survives => desk.try_one(survives)) == [1, 10, 11]

  desk.kill_samples()
  expect desk.try_one(survives: true) == 1
}

test "if a running worker gets further during the trials, its number is the reference, once" {
  var desk = Desk.new(between(1, 33))
  desk.ledger.add_report(report(1, 1))
  if each(false, true) { _ = desk.search_a_piece(1h) } else { desk.ledger.add_report(report(2, 2)) }

  desk.schedule.piece_size = number(16)
  (running, _) = desk.assign()
  desk.kill_samples()
  _ = desk.try_one(survives: true)
  desk.schedule.hear(running, :done(number(5)), desk.now)
  expect [false, false].map(survives => desk.try_one(survives)) == [19, 33]

  manages = each(false, true)
  expect desk.try_one(survives: manages) == 5 and desk.given_up() == []
  expect desk.schedule.narrowing.is_waiting(desk.now) == not manages
  if not manages { return }

  desk.schedule.hear(running, :done(number(6)), desk.now)
  expect [false, false].map(survives => desk.try_one(survives)) == [19, 33]
  expect desk.given_up() == [between(19, 33)]
}

test "a piece isn't blamed if the worker is mended just after its last sample died" {
  var desk = Desk.new(between(1, 17))
  _ = desk.search_a_piece(1ms)
  desk.kill_samples()
  _ = desk.search_all([], 1, seed: 1)
  expect summary(desk.ledger) == "1 to 17 searched"
}

test "a piece isn't blamed for one deadly end, whichever of its trials a fault kills" {
  var desk = Desk.new(between(1, 17))
  _ = desk.search_a_piece(1ms)

  // The piece is 2 to 17. It can take nine trials: six samples, a reference and both ends.
  end = each(2, 17)
  fault = Fault { after: u8(each(0..3)), victims: u8(each(0..12)) }
  _ = desk.search_all([between(end, end)], 1, seed: 1, fault: fault)
  expect desk.given_up() == [between(end, end)]
}

test "a piece whose worker was sent away is handed out again whole" {
  var desk = Desk.new(between(1, 17))
  _ = desk.search_a_piece(1ms)
  (id, piece) = desk.assign()
  expect desk.recalls_after(0s, wanted: 0) == [id]
  desk.finish_at(id, number(1))
  expect desk.assign().1 == piece
}

test "workers that are sent away don't count against their pieces" {
  var desk = Desk.new(between(1, 9))
  (first, _) = desk.assign()
  desk.finish_at(first, number(0))
  for _ in 0..20 {
    (id, _) = desk.assign()
    expect desk.recalls_after(0s, wanted: 0) == [id]
    desk.finish_at(id, number(0))
  }

  expect summary(desk.ledger) == "1 to 9 to_do"
}
