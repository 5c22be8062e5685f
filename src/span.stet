// Spans of consecutive integers, of any size.
import big { Integer }
import system

// The integers from `first` to `last`, including both. So a span is never empty.
pub type Span { pub readonly first: Integer, pub readonly last: Integer }
  claim @first.value() <= @last.value()

pub Span is Shown {
  fn text(self) -> Text {
    claim result == in_words(@first.value(), @last.value())

    proof @first.equals_by_value(@last)
    if @is_single() { "{@first}" } else { "{@first} to {@last}" }
  }
}

pub spec fn in_words(first: Int, last: Int) -> [u8] {
  if first == last {
    signed_decimal(first)
  } else {
    signed_decimal(first) + " to " + signed_decimal(last)
  }
}

pub spec fn Span.covers(self, number: Integer) -> Bool {
  @first.value() <= number.value() <= @last.value()
}

pub spec fn Span.is_within(self, other: Span) -> Bool {
  other.first.value() <= @first.value() and @last.value() <= other.last.value()
}

pub fn Span.of(first: Integer, last: Integer) -> Span? {
  claim (result is not none) == (first.value() <= last.value())
  claim if result is some(span) { span.first == first and span.last == last }

  if is_below(last, first) { none } else { Span { first: copy first, last: copy last } }
}

pub fn Span.single(number: Integer) -> Span { Span { first: number, last: number } }

pub fn Span.size(self) -> Integer { @last.sub(@first).add_int(1) }

pub fn Span.is_single(self) -> Bool { @first == @last }

pub fn Span.has(self, number: Integer) -> Bool {
  claim result == @covers(number)

  not is_below(number, @first) and not is_below(@last, number)
}

pub fn Span.has_all(self, other: Span) -> Bool { @has(other.first) and @has(other.last) }

// Returns the part of this span that's less than `number`.
pub fn Span.below(self, number: Integer) -> Span? {
  Span.of(@first, lesser(@last, number.add_int(-1)))
}

// Returns the part of this span that's greater than `number`.
pub fn Span.above(self, number: Integer) -> Span? {
  Span.of(greater(@first, number.add_int(1)), @last)
}

// Returns the first `count` numbers, or all of them if there are fewer.
pub fn Span.take_first(self, count: Integer) -> Span {
  require count.sign() > 0

  Span { first: @first, last: lesser(@last, @first.add(count).add_int(-1)) }
}

// Returns the number that's `parts` quarters of the way from the first to the last, rounded down.
pub fn Span.quartile(self, parts: Int) -> Integer {
  require 0 <= parts <= 4

  @first.add(@last.sub(@first).mul_int(parts).shr(2))
}

pub fn Span.overlap(self, other: Span) -> Span? {
  Span.of(greater(@first, other.first), lesser(@last, other.last))
}

// Returns the two spans as one, if `next` begins right after this one.
pub fn Span.join(self, next: Span) -> Span? {
  if @last.add_int(1).compare(next.first) == 0 { Span.of(@first, next.last) } else { none }
}

pub fn is_below(a: Integer, b: Integer) -> Bool {
  claim result == (a.value() < b.value())

  a.compare(b) < 0
}

pub fn lesser(a: Integer, b: Integer) -> Integer {
  copy if is_below(b, a) { b } else { a }
}

pub fn greater(a: Integer, b: Integer) -> Integer {
  copy if is_below(a, b) { b } else { a }
}

// Reads a decimal integer, however many digits it has.
pub fn parse_number(text: Str) -> Integer? {
  claim every n: Integer {
    if text == signed_decimal(n.value()) { result == n }
  }

  Integer.parse_decimal(text, system.no_limit)
}
