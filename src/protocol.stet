// What a worker says, and what that confirms. A worker is given the first and last numbers of its
// piece, and prints lines of two kinds:
//
//     found N NOTE    N is a finding. The note is optional.
//     done N          The piece is searched through N, and each finding up to N has been printed.
import big { Integer }
import ./ledger { Findings, Report, Version }
import ./span { Span, is_below, parse_number }

pub type Message = found(Integer, Text) | done(Integer)

pub spec fn Message.note_for(self, n: Integer) -> Text? {
  if self is :found(number, note) and number == n { note } else { none }
}

// Nothing that a worker says after one of these can be trusted, since the line that it garbled may
// have been a finding.
pub table Breach | message: Str {
  unreadable     | "printed a line that isn't `found N` or `done N`"
  outside_piece  | "reported a number outside its piece"
  too_long       | "printed a line of over 1 MiB"
}

// This is for a worker that never ends its line. A command's arguments can't be nearly as long.
pub const max_line_bytes = 1 << 20

pub fn parse(line: [u8]) -> Message {
  text = line.utf8_lossy()
  (word, some(rest)) = text.cut(' ') else fail Breach.unreadable
  (digits, note) = rest.cut(' ')
  number = parse_number(digits) else fail Breach.unreadable
  if word == "found" { return :found(number, note else "") }
  if word == "done" and note is none { return :done(number) }
  fail Breach.unreadable
}

// How far one worker has got with its piece.
pub type Progress {
  pub readonly piece: Span,
  // The first number that the worker hasn't confirmed.
  next: Integer,
  // The first number that `take_report` hasn't handed over.
  untaken: Integer,
  // Each finding waits here until `take_report` hands it over, along with the `done` that covers
  // it.
  pub readonly unconfirmed: Findings,
}
  claim @piece.first.value() <= @untaken.value() <= @next.value() <= @piece.last.value() + 1
  claim every n, _ in @unconfirmed { @untaken.value() <= n.value() <= @piece.last.value() }

pub fn Progress.new(piece: Span) -> Progress {
  claim result.piece == piece and result.unconfirmed.is_empty()
  claim every n: Integer { not result.has_confirmed(n) }

  Progress { piece, next: piece.first, untaken: piece.first, unconfirmed: Map() }
}

pub fn Progress.has_confirmed(self, n: Integer) -> Bool { @piece.has(n) and is_below(n, @next) }

// Whether `n` is confirmed, and the next report will cover it.
pub spec fn Progress.owes(self, n: Integer) -> Bool {
  @untaken.value() <= n.value() < @next.value()
}

pub fn Progress.confirmed_count(self) -> Integer { @next.sub(@piece.first) }

pub fn Progress.last_confirmed(self) -> Integer? { copy @piece.below(@next)?.last }

pub fn Progress.remainder(self) -> Span? {
  claim every n: Integer {
    (result is some(rest) and rest.covers(n)) == (@piece.covers(n) and not @has_confirmed(n))
  }

  Span.of(@next, @piece.last)
}

pub fn Progress.hear(edit self, message: Message) {
  // Only a `done` confirms anything, and only as far as it says.
  claim every n: Integer {
    @has_confirmed(n)
      == ((old self).has_confirmed(n)
        or (succeeds and message is :done(last) and @piece.covers(n) and n.value() <= last.value()))
  }

  // A finding is kept with its note. No other is dropped or changed, and none is made up.
  claim every n: Integer {
    @unconfirmed.get(n)
      == ((old @unconfirmed).get(n) else if succeeds { message.note_for(n) } else { none })
  }

  // What's newly confirmed is owed, and so is a finding that comes after its `done`.
  claim every n: Integer {
    if (old self).owes(n)
        or (@has_confirmed(n)
          and (not (old self).has_confirmed(n) or (succeeds and message.note_for(n) is not none))) {
      @owes(n)
    }
  }

  // Only a number outside the piece is refused, and that changes nothing.
  claim succeeds == match message {
    :found(n, _) => @piece.covers(n)
    :done(last) => @piece.first.value() - 1 <= last.value() <= @piece.last.value()
  }

  claim if fails { identical(self, old self) }
  claim @piece == old @piece

  match message {
    :found(n, note) => {
      if not @piece.has(n) { fail Breach.outside_piece }

      // A finding that comes after its `done` is too precious to drop, so it's reported again from
      // there.
      if is_below(n, @untaken) { @untaken = n }
      if not @unconfirmed.has(n) { @unconfirmed[n] = note }
    }
    :done(last) => {
      // The number before the piece is allowed, and means that nothing is done yet.
      next = last.add_int(1)
      if is_below(next, @piece.first) or is_below(@piece.last, last) { fail Breach.outside_piece }
      if is_below(@next, next) { @next = next }
    }
  }
}

// Hands over what has been confirmed since the last call, as this version's work.
pub fn Progress.take_report(edit self, version: Version) -> Report? {
  // A report covers only confirmed numbers, and has every finding that was printed for them.
  claim if result is some(report) {
    every n: Integer {
      if report.span.covers(n) {
        @has_confirmed(n) and report.findings.get(n) == (old @unconfirmed).get(n)
      } else {
        not report.findings.has(n) and @unconfirmed.get(n) == (old @unconfirmed).get(n)
      }
    }
  }

  claim if result is some(report) { report.fits(@piece) and report.version == version }
  claim every n: Integer {
    (result is some(report) and report.span.covers(n)) == (old self).owes(n) and not @owes(n)
  }

  claim if result is none { identical(self, old self) }
  claim @piece == old @piece and @next == old @next

  span = try Span.of(@untaken, @next.add_int(-1))
  var findings = @unconfirmed
  findings.retain((n, _) => span.has(n))
  @unconfirmed.retain((n, _) => not span.has(n))
  @untaken = @next
  Report { span, findings, version }
}
