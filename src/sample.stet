// A sample worker, which hunts for a counterexample to the Collatz conjecture. The least one would
// never fall below itself, so this finds each number that stays up for a given count of steps.
import big { Integer }
import io
import sockets
import ./span { Span, is_below }

// How many numbers it searches between looks for a signal.
const batch_size = 4096

const report_interval = 500ms

// Speaks the worker protocol on standard output, until `piece` is searched or a signal comes.
pub fn work(piece: Span, steps: Size, signals: sockets.SignalQueue) {
  var remainder: Span? = piece, reported_at = Clock.monotonic()
  while copy remainder is some(rest) {
    batch = rest.take_first(Integer.from_int(batch_size))
    for number in find_in(batch, steps) {
      io.write_stdout("found {number} stays up for {steps} steps\n")
    }

    remainder = if signals.next(wait: 0s) is none { rest.above(batch.last) } else { none }
    if remainder is none or Clock.monotonic() - reported_at >= report_interval {
      io.write_stdout("done {batch.last}\n")
      reported_at = Clock.monotonic()
    }
  }
}

fn find_in(batch: Span, steps: Size) -> List<Integer> {
  var found = List<Integer>()
  if batch.first.to_int() is some(first) and batch.last.to_int() is some(last) {
    for n in first..=last {
      if small_stays_up(n, steps) { found.push(Integer.from_int(n)) }
    }
  } else {
    var n = copy batch.first
    while batch.has(n) {
      if stays_up(n, steps) { found.push(n) }
      n = n.add_int(1)
    }
  }

  found
}

// The conjecture is about numbers above 1, so no other is a finding.
fn stays_up(start: Integer, steps: Size) -> Bool {
  if is_below(start, Integer.from_int(2)) { return false }
  var n = copy start
  for _ in 0..steps {
    n = if n.magnitude.is_odd() { n.mul_int(3).add_int(1) } else { n.shr(1) }
    if is_below(n, start) { return false }
  }

  true
}

// The same as `stays_up`, in machine arithmetic for as long as that fits.
fn small_stays_up(start: Int, steps: Size) -> Bool {
  if start < 2 { return false }
  var n = start
  for _ in 0..steps {
    if n >= Int.max_value() / 3 { return stays_up(Integer.from_int(start), steps) }
    n = if n % 2 == 1 { 3 * n + 1 } else { n / 2 }
    if n < start { return false }
  }

  true
}
