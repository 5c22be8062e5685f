import ./helpers { between, number, summary }

// A schedule with a ledger for its journal, and a clock that only the test moves.
type Desk { schedule: Schedule, ledger: Ledger, now: MonotonicTime }

fn Desk.new(range: Span) -> Desk {
  timing = Timing { piece_time: 16s }
  Desk { schedule: Schedule.new(timing), ledger: Ledger.new(range), now: Clock.monotonic() }
}

fn Desk.save(edit self) {
  for change in @schedule.take_changes() { records.apply(edit @ledger, change) }
}

fn Desk.assign(edit self) -> (JobId, Span) {
  @schedule.assign(@ledger, @now) else panic("the test expects a free piece")
}

// The job's worker confirms its piece through `last`, and exits.
fn Desk.finish_at(edit self, id: JobId, last: Integer) {
  @schedule.hear(id, :done(last))
  @schedule.finish(id, @now)
  @save()
}

fn Desk.search_a_piece(edit self, time: Duration) -> Span {
  (id, piece) = @assign()
  @now += time
  @finish_at(id, piece.last)
  piece
}

test "pieces start small, and then follow the measured speed" {
  var desk = Desk.new(between(1, 1_000_000))
  sizes = [1ms, 1ms, 8s, 64s, 16s].map(time => desk.search_a_piece(time).size())
  expect sizes == [1, 16, 256, 512, 128].map(n => number(n))
}

test "a piece is never empty, however slow the work" {
  var desk = Desk.new(between(1, 9))
  expect [1h, 1h].map(time => desk.search_a_piece(time)) == [between(1, 1), between(2, 2)]
}

test "what a worker didn't confirm is handed out again, and what others have is not" {
  var desk = Desk.new(between(1, 33))
  _ = desk.search_a_piece(1ms)
  (dying, _) = desk.assign()
  expect desk.assign().1 == between(18, 33)
  expect desk.schedule.assign(desk.ledger, desk.now) is none

  desk.finish_at(dying, number(16))
  expect summary(desk.ledger) == "1 to 16 searched, 17 to 33 to_do"
  expect desk.assign().1 == between(17, 17)
}
