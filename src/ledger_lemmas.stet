// The lemmas that the ledger's proofs use.
part of ledger

// If `n` is outside the span, the stretch that has it has the same standing before and after.
proof fn keeps_standing(
  before: [Stretch],
  was_at: Int,
  after: [Stretch],
  at: Int,
  n: Integer,
  span: Span,
  action: Action,
) {
  require are_in_order(before) and 0 <= was_at < before.size and before[was_at].span.covers(n)
  require 0 <= at < after.size and after[at].span.covers(n)
  require stands(after, n, after[at].standing)
    == ends_up(before, span, action, n, after[at].standing)
  claim span.covers(n) or after[at].standing == before[was_at].standing
}

// Putting `rebuilt` in place of `before[start..end]` keeps the stretches in order.
proof fn splice_runs_on(before: [Stretch], start: Int, end: Int, rebuilt: [Stretch], from: Int) {
  require are_in_order(before) and run_on_from(before, from) and 0 <= start < end <= before.size
  require are_in_order(rebuilt) and not rebuilt.is_empty()
  require run_on_from(rebuilt, before[start].span.first.value())
  require end_of(rebuilt, from) == end_of(before[..end], from)
  require start == 0 or rebuilt[0].standing == before[start].standing
  require end == before.size or rebuilt[rebuilt.size - 1].standing == before[end - 1].standing

  spec after = before[..start] + rebuilt + before[end..]
  claim run_on_from(after, from)
  claim are_in_order(after)
  claim end_of(after, from) == end_of(before, from)

  running_on_is_in_order(after, from, after.size)
}

proof fn running_on_is_in_order(stretches: [Stretch], from: Int, size: Int) {
  require run_on_from(stretches, from) and 0 <= size <= stretches.size
  claim are_in_order(stretches[..size])

  if size > 0 { running_on_is_in_order(stretches, from, size - 1) }
}

// If the span meets no other stretch, marking `before[start..end]` marks the whole list.
proof fn splice_marks(
  before: [Stretch],
  start: Int,
  end: Int,
  rebuilt: [Stretch],
  span: Span,
  action: Action,
) {
  require 0 <= start <= end <= before.size
  require every stretch in before[..start] { stretch.span.last.value() < span.first.value() }
  require every stretch in before[end..] { span.last.value() < stretch.span.first.value() }
  require every n: Integer, standing: Standing {
    stands(rebuilt, n, standing) == ends_up(before[start..end], span, action, n, standing)
  }

  claim every n: Integer, standing: Standing {
    stands(before[..start] + rebuilt + before[end..], n, standing)
      == ends_up(before, span, action, n, standing)
  }
}

proof fn tally_of_stretch(stretches: [Stretch], state: State, from: Int, at: Int, until: Int) {
  require are_in_order(stretches) and 0 <= at < stretches.size

  spec first = stretches[at].span.first.value()

  require from <= first <= until <= stretches[at].span.last.value() + 1
  decreases until - first

  claim tally(stretches, state, from, until)
    == tally(stretches, state, from, first)
      + if stretches[at].state() == state { until - first } else { 0 }

  if first < until { tally_of_stretch(stretches, state, from, at, until - 1) }
}

proof fn tallies_add_up(stretches: [Stretch], from: Int, size: Int) {
  require are_in_order(stretches) and run_on_from(stretches, from) and 0 <= size <= stretches.size

  spec until = end_of(stretches[..size], from)
  claim tally(stretches, :searched, from, until)
      + tally(stretches, :given_up, from, until)
      + tally(stretches, :to_do, from, until)
    == until - from

  if size > 0 {
    tallies_add_up(stretches, from, size - 1)
    tally_of_stretch(stretches, :searched, from, size - 1, until)
    tally_of_stretch(stretches, :given_up, from, size - 1, until)
    tally_of_stretch(stretches, :to_do, from, size - 1, until)
  }
}

pub proof fn credits_add_up(first: Ledger, second: Ledger, third: Ledger, version: Version) {
  require second.keeps(first) and second.credits_news_to(version, first)
  require third.keeps(second) and third.credits_news_to(version, second)
  claim third.credits_news_to(version, first)
}
