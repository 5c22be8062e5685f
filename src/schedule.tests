import ./helpers { between, number, summary }

// A schedule with a ledger for its journal, and a clock that only the test moves.
type Desk { schedule: Schedule, ledger: Ledger, now: MonotonicTime }

fn Desk.new(range: Span) -> Desk {
  timing = Timing { piece_time: 16s, patience: 10m }
  Desk { schedule: Schedule.new(timing), ledger: Ledger.new(range), now: Clock.monotonic() }
}

fn Desk.save(edit self) {
  for change in @schedule.take_changes() { records.apply(edit @ledger, change) }
}

fn Desk.assign(edit self) -> (JobId, Span) {
  @schedule.assign(@ledger, @now) else panic("the test expects a free piece")
}

// The job's worker confirms its piece through `last`, and exits.
fn Desk.finish_at(edit self, id: JobId, last: Integer) {
  @schedule.hear(id, :done(last), @now)
  @schedule.finish(id, @now)
  @save()
}

fn Desk.search_a_piece(edit self, time: Duration) -> Span {
  (id, piece) = @assign()
  @now += time
  @finish_at(id, piece.last)
  piece
}

test "pieces start small, and then follow the measured speed" {
  var desk = Desk.new(between(1, 1_000_000))
  sizes = [1ms, 1ms, 8s, 64s, 16s].map(time => desk.search_a_piece(time).size())
  expect sizes == [1, 16, 256, 512, 128].map(n => number(n))
}

test "a piece is never empty, however slow the work" {
  var desk = Desk.new(between(1, 9))
  expect [1h, 1h].map(time => desk.search_a_piece(time)) == [between(1, 1), between(2, 2)]
}

test "what a worker didn't confirm is handed out again, and what others have is not" {
  var desk = Desk.new(between(1, 33))
  _ = desk.search_a_piece(1ms)
  (dying, _) = desk.assign()
  expect desk.assign().1 == between(18, 33)
  expect desk.schedule.assign(desk.ledger, desk.now) is none

  desk.finish_at(dying, number(16))
  expect summary(desk.ledger) == "1 to 16 searched, 17 to 33 to_do"
  expect desk.assign().1 == between(17, 17)
}

fn Desk.recalls_after(edit self, time: Duration, wanted: Size) -> List<JobId> {
  @now += time
  @schedule.take_recalls(wanted, @now)
}

test "a straggler is recalled once, and its remainder is split" {
  var desk = Desk.new(between(1, 17))
  _ = desk.search_a_piece(1ms)
  (id, _) = desk.assign()
  expect desk.recalls_after(47s, wanted: 1) == []
  expect desk.recalls_after(1s, wanted: 1) == [id]
  expect desk.recalls_after(1s, wanted: 1) == []

  desk.finish_at(id, number(13))
  expect [desk.assign().1, desk.assign().1] == [between(14, 15), between(16, 17)]
}

test "when workers are idle, the oldest piece is split sooner" {
  var desk = Desk.new(between(1, 33))
  _ = desk.search_a_piece(1ms)
  (oldest, _) = desk.assign()
  _ = desk.assign()
  expect desk.recalls_after(15s, wanted: 4) == []
  expect desk.recalls_after(1s, wanted: 4) == [oldest]
  expect desk.recalls_after(1s, wanted: 4) == []
}

test "a single number gets all the patience, and stale reports don't earn it more" {
  var desk = Desk.new(between(1, 9))
  (id, _) = desk.assign()
  expect desk.recalls_after(9m, wanted: 4) == []
  desk.schedule.hear(id, :done(number(0)), desk.now)
  expect desk.recalls_after(1m, wanted: 4) == [id]
}

test "a worker that finishes but doesn't exit is recalled" {
  var desk = Desk.new(between(1, 9))
  (id, piece) = desk.assign()
  desk.schedule.hear(id, :done(piece.last), desk.now)
  expect desk.recalls_after(16s, wanted: 1) == [id]
}

test "the newest workers go when fewer are wanted" {
  var desk = Desk.new(between(1, 9))
  ids = List.filled_by(3, _ => desk.assign().0)
  expect desk.recalls_after(0s, wanted: 1) == ids[1..]
  expect desk.recalls_after(0s, wanted: 0) == ids[..1]
}
