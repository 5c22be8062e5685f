// What's known about each number of the range, and what was found.
part ledger_lemmas

import big { Integer }
import ./span { Span, is_below }

pub type State = to_do | searched | given_up

// The versions of the worker are numbered in the order that she gave them.
pub type Version = Int where it >= 1

// A state, along with the version that a searched number belongs to.
pub type Standing = to_do | searched_by(Version) | given_up

pub fn Standing.state(self) -> State {
  match self {
    :to_do => :to_do
    :searched_by(_) => :searched
    :given_up => :given_up
  }
}

pub data Stretch { span: Span, standing: Standing }

pub fn Stretch.state(self) -> State { @standing.state() }

// A note for each number that the search was looking for. A number can't be in it twice.
pub type Findings = Map<Integer, Text>

// A worker's word that it searched a span, along with what it found there.
pub data Report { span: Span, findings: Findings, version: Version }

// Whether the report speaks only of numbers in `range`, and finds only what it has searched.
pub spec fn Report.fits(self, range: Span) -> Bool {
  @span.is_within(range) and every n, _ in @findings { @span.covers(n) }
}

pub type Ledger {
  pub readonly range: Span,
  pub readonly stretches: List<Stretch>,
  pub readonly findings: Findings,
  // The first note for each number that a worker found and didn't confirm, or whose finding was
  // revoked. It stays here if the number leaves the range, in case it joins it again. It also stays
  // once the number is searched, so that a report needn't go through them all.
  pub readonly unconfirmed: Findings,
}
  // Each number of the range is in exactly one stretch, and no other number is in any.
  claim are_in_order(@stretches)
  claim every n: Integer { @range.covers(n) == is_listed(@stretches, n) }
  // Each stretch is as long as it can be.
  claim run_on_from(@stretches, @range.first.value())
  claim end_of(@stretches, @range.first.value()) == @range.last.value() + 1
  // Each finding is on a searched number. Compaction would drop any other.
  claim every n, _ in @findings { is_in(@stretches, n, :searched) }
  claim every n, _ in @unconfirmed { @range.first.value() <= n.value() }

// The number after the last stretch, or `start` if there's none.
spec fn end_of(stretches: [Stretch], start: Int) -> Int {
  if stretches.is_empty() { start } else { stretches[stretches.size - 1].span.last.value() + 1 }
}

// Each stretch begins right after the one before it, and has another standing.
spec fn run_on_from(stretches: [Stretch], start: Int) -> Bool {
  (stretches.is_empty() or stretches[0].span.first.value() == start)
    and every i in 1..stretches.size {
      stretches[i].span.first.value() == stretches[i - 1].span.last.value() + 1
        and stretches[i].standing != stretches[i - 1].standing
    }
}

spec fn are_in_order(stretches: [Stretch]) -> Bool {
  every j in 0..stretches.size {
    every i in 0..j {
      stretches[i].span.last.value() < stretches[j].span.first.value()
    }
  }
}

spec fn stands(stretches: [Stretch], n: Integer, standing: Standing) -> Bool {
  any stretch in stretches { stretch.span.covers(n) and stretch.standing == standing }
}

// The standing of the one stretch that has `n`.
spec fn standing_at(stretches: [Stretch], n: Integer) -> Standing? {
  claim if are_in_order(stretches) {
    every standing: Standing { (result == standing) == stands(stretches, n, standing) }
  }

  claim if are_in_order(stretches) {
    every state: State {
      (result is some(standing) and standing.state() == state) == is_in(stretches, n, state)
    }
  }

  last = stretches.last() else return none
  if last.span.covers(n) { last.standing } else { standing_at(stretches[..stretches.size - 1], n) }
}

spec fn is_in(stretches: [Stretch], n: Integer, state: State) -> Bool {
  is_value_in(stretches, n.value(), state)
}

spec fn is_value_in(stretches: [Stretch], value: Int, state: State) -> Bool {
  any stretch in stretches {
    stretch.span.first.value() <= value <= stretch.span.last.value() and stretch.state() == state
  }
}

// Goes through the numbers in `from..until` one at a time, and counts those in this state.
spec fn tally(stretches: [Stretch], state: State, from: Int, until: Int) -> Int {
  decreases until - from

  if until <= from { return 0 }
  tally(stretches, state, from, until - 1)
    + if is_value_in(stretches, until - 1, state) { 1 } else { 0 }
}

spec fn is_listed(stretches: [Stretch], n: Integer) -> Bool {
  is_in(stretches, n, :to_do) or is_in(stretches, n, :searched) or is_in(stretches, n, :given_up)
}

pub spec fn Ledger.says(self, n: Integer, state: State) -> Bool { is_in(@stretches, n, state) }

pub spec fn Ledger.version_of(self, n: Integer) -> Version? {
  if standing_at(@stretches, n) is some(:searched_by(version)) { version } else { none }
}

// Whether each number that's newly searched or newly found since `earlier` belongs to this version,
// and each other number to the same one as before.
pub spec fn Ledger.credits_news_to(self, version: Version, earlier: Ledger) -> Bool {
  every n: Integer {
    if (@says(n, :searched) and not earlier.says(n, :searched))
        or (@findings.has(n) and not earlier.findings.has(n)) {
      @version_of(n) == version
    } else {
      @version_of(n) == earlier.version_of(n)
    }
  }
}

pub spec fn Ledger.has_same_versions(self, other: Ledger) -> Bool {
  every n: Integer { @version_of(n) == other.version_of(n) }
}

// A number belongs to a version just if it's searched, and no stretch gives it to any other.
pub proof fn Ledger.has_one_version(self, n: Integer) {
  claim (@version_of(n) is not none) == @says(n, :searched)
  claim every stretch in @stretches {
    if stretch.span.covers(n) and stretch.standing is :searched_by(version) {
      @version_of(n) == version
    }
  }
}

pub spec fn Ledger.has_searched_some(self) -> Bool {
  any n: Integer { @says(n, :searched) }
}

// Whether it has all of `earlier`'s searched numbers, findings and unconfirmed findings, with the
// same notes.
pub spec fn Ledger.keeps(self, earlier: Ledger) -> Bool {
  (every n: Integer {
    if earlier.says(n, :searched) { @says(n, :searched) }
  })
    and every n: Integer {
      if earlier.findings.get(n) is some(note) { @findings.get(n) == note }
    }
    and every n: Integer {
      if earlier.unconfirmed.get(n) is some(note) { @unconfirmed.get(n) == note }
    }
}

pub fn Ledger.new(range: Span) -> Ledger {
  claim result.range == range and result.findings.is_empty() and result.unconfirmed.is_empty()
  claim every n: Integer {
    not result.says(n, :searched) and not result.says(n, :given_up)
  }

  Ledger {
    range,
    stretches: [Stretch { span: range, standing: :to_do }],
    findings: Map(),
    unconfirmed: Map(),
  }
}

// Reports may come in any order, overlap and repeat.
pub fn Ledger.add_report(edit self, report: Report) {
  proved require report.fits(@range)

  // Exactly the reported numbers become searched, so a report can't hide a gap.
  claim every n: Integer {
    @says(n, :searched)
      == ((old self).says(n, :searched) or (report.span.covers(n) and @range.covers(n)))
  }

  claim every n: Integer {
    if @says(n, :given_up) { (old self).says(n, :given_up) }
  }

  // No finding is lost or made up, and a number that's found again keeps its first note.
  claim every n: Integer {
    @findings.get(n) == ((old @findings).get(n) else report.findings.get(n))
  }

  claim @credits_news_to(report.version, old self)
  claim @range == old @range and @unconfirmed == old @unconfirmed

  mark(edit @stretches, report.span, :search(report.version))
  for number, note in report.findings {
    invariant every n: Integer {
      @findings.get(n)
        == ((old @findings).get(n) else if _rest.has(n) { none } else { report.findings.get(n) })
    }

    invariant @credits_news_to(report.version, old self)

    prove report.findings.get(number) == note
    if not @findings.has(number) { @add_finding(number, note, report.version) }
  }
}

// A number goes with its finding, so that revoking a version takes just what it found.
fn Ledger.add_finding(edit self, number: Integer, note: Text, version: Version) {
  proved require @says(number, :searched) and not @findings.has(number)
  claim every n: Integer, state: State { @says(n, state) == (old self).says(n, state) }
  claim every n: Integer {
    @findings.get(n) == if n == number { note } else { (old @findings).get(n) }
  }

  claim every n: Integer {
    @version_of(n) == if n == number { version } else { (old self).version_of(n) }
  }

  prove every n: Integer {
    if n.value() == number.value() { n == number }
  } by {
    n.equals_by_value(number)
  }

  @findings[number] = note
  if standing_of(@stretches, number) != :searched_by(version) {
    mark(edit @stretches, Span.single(number), :take_over(version))
  }
}

// Keeps findings that no `done` covered. They count for nothing, and a number keeps its first note.
pub fn Ledger.add_unconfirmed(edit self, unconfirmed: Findings) {
  proved require every n, _ in unconfirmed { @range.first.value() <= n.value() }
  claim every n: Integer {
    @unconfirmed.get(n) == ((old @unconfirmed).get(n) else unconfirmed.get(n))
  }

  claim identical(@stretches, old @stretches)
  claim @range == old @range and @findings == old @findings

  add_missing(edit @unconfirmed, unconfirmed)
}

// Adds the notes of `more` after the others, unless their numbers have one already.
fn add_missing(edit notes: Findings, more: Findings) {
  claim every n: Integer { notes.get(n) == ((old notes).get(n) else more.get(n)) }

  for number, note in more { _ = notes.get_or_insert(number, note) }
}

pub spec fn Ledger.listed_note(self, n: Integer) -> Text? {
  if @range.covers(n) and not @says(n, :searched) { @unconfirmed.get(n) } else { none }
}

// Returns the unconfirmed findings that the audit lists: those on the range's unsearched numbers.
pub fn Ledger.listed_unconfirmed(self) -> Findings {
  claim every n: Integer { result.get(n) == @listed_note(n) }

  // This is quicker than `filter`, which would hash each number again.
  var listed = @unconfirmed
  listed.retain((n, _) => standing_of(@stretches, n) is some(:to_do | :given_up))
  listed
}

pub fn Ledger.unconfirmed_past_end(self) -> Findings {
  claim every n: Integer {
    result.get(n) == if @range.covers(n) { none } else { @unconfirmed.get(n) }
  }

  @unconfirmed.filter((n, _) => is_below(@range.last, n))
}

// Whether `piece` is one searched number, as in a trial, and `findings` has nothing new for it.
pub fn Ledger.is_repeat(self, piece: Span, findings: Findings) -> Bool {
  claim every n: Integer {
    if result and piece.covers(n) {
      @says(n, :searched) and (@findings.has(n) or not findings.has(n))
    }
  } by {
    n.equals_by_value(piece.first)
  }

  piece.is_single()
    and @is_searched(piece.first)
    and (@findings.has(piece.first) or not findings.has(piece.first))
}

// Whether any of the report's numbers belongs to another version.
pub fn Ledger.has_other_version(self, report: Report) -> Bool {
  from = @stretches.partition_point(stretch => is_below(stretch.span.last, report.span.first))
  until = @stretches.partition_point(stretch => not is_below(report.span.last, stretch.span.first))
  @stretches[from..until].any(
    stretch => stretch.standing is :searched_by(by) and by != report.version
  )
}

fn Ledger.is_searched(self, n: Integer) -> Bool {
  claim result == @says(n, :searched)

  standing_of(@stretches, n) is some(:searched_by(_))
}

fn standing_of(stretches: [Stretch], n: Integer) -> Standing? {
  claim if are_in_order(stretches) { result == standing_at(stretches, n) }

  stretch = try stretches.get(stretches.partition_point(each => is_below(each.span.last, n)))
  if stretch.span.has(n) { stretch.standing } else { none }
}

// Gives up on the numbers in `span` that haven't been searched.
pub fn Ledger.give_up(edit self, span: Span) {
  claim every n: Integer { @says(n, :searched) == (old self).says(n, :searched) }
  claim every n: Integer {
    span.covers(n) or @says(n, :given_up) == (old self).says(n, :given_up)
  }

  claim every n: Integer { not (span.covers(n) and @says(n, :to_do)) }
  claim @range == old @range and @findings == old @findings and @unconfirmed == old @unconfirmed
  claim @has_same_versions(old self)

  mark(edit @stretches, span, :give_up)
}

// Puts all that was given up back to be done.
pub fn Ledger.reopen(edit self) {
  claim every n: Integer { @says(n, :searched) == (old self).says(n, :searched) }
  claim every n: Integer { not @says(n, :given_up) }
  claim @range == old @range and @findings == old @findings and @unconfirmed == old @unconfirmed
  claim @has_same_versions(old self)

  mark(edit @stretches, @range, :reopen)
}

// Puts this version's numbers in `span` back to be done, and makes their findings unconfirmed.
pub fn Ledger.revoke(edit self, version: Version, span: Span) {
  claim every n: Integer {
    if span.covers(n) and (old self).version_of(n) == version {
      @has_taken_back(n, old self)
    } else {
      @agrees_on(n, old self)
    }
  }

  claim @range == old @range

  var revoked = copy @findings
  drop_notes(edit @findings, @stretches, version, span)
  revoked.retain((n, _) => not @findings.has(n))
  prove every n: Integer {
    revoked.get(n) == if @findings.has(n) { none } else { (old @findings).get(n) }
  }

  // Being searched has hidden these, and they mustn't come back.
  drop_notes(edit @unconfirmed, @stretches, version, span)
  mark(edit @stretches, span, :revoke(version))
  prove every n, _ in @findings {
    standing_at(@stretches, n) == standing_at(old @stretches, n)
      and standing_at(@stretches, n) is some(:searched_by(_))
  }

  @add_unconfirmed(revoked)
}

pub spec fn Ledger.has_taken_back(self, n: Integer, earlier: Ledger) -> Bool {
  @says(n, :to_do) and not @findings.has(n) and @listed_note(n) == earlier.findings.get(n)
}

pub spec fn Ledger.agrees_on(self, n: Integer, other: Ledger) -> Bool {
  standing_at(@stretches, n) == standing_at(other.stretches, n)
    and @findings.get(n) == other.findings.get(n)
    and @unconfirmed.get(n) == other.unconfirmed.get(n)
}

// Drops the notes on this version's numbers in `span`.
fn drop_notes(edit notes: Findings, stretches: [Stretch], version: Version, span: Span) {
  proved require are_in_order(stretches)
  claim every n: Integer {
    if span.covers(n) and standing_at(stretches, n) == :searched_by(version) {
      not notes.has(n)
    } else {
      notes.get(n) == (old notes).get(n)
    }
  }

  notes.retain((n, _) => not (span.has(n) and standing_of(stretches, n) == :searched_by(version)))
}

// Makes `last` the range's last number. The numbers that join the range are to do.
pub fn Ledger.move_end(edit self, last: Integer) {
  claim succeeds == (old self).may_end_at(last)
  claim if succeeds { @range.first == old @range.first and @range.last == last }
  claim if fails { identical(self, old self) }
  claim @carries_over(old self)

  // Wherever the end goes, no work is made up or taken back, and no unconfirmed finding is lost.
  claim @has_same_work(old self) and @unconfirmed == old @unconfirmed

  range = Span.of(@range.first, last) else fail EndTooLow.below_first(@range.first)
  if @stretches.last_where(stretch => stretch.state() is :searched) is some(highest)
      and is_below(last, highest.span.last) {
    fail EndTooLow.below_searched(highest.span.last)
  }

  prove every n: Integer {
    if @says(n, :searched) { range.covers(n) }
  }

  // This changes only their order in the journal, where those that were past the end come first.
  var reordered = @unconfirmed_past_end()
  if not reordered.is_empty() {
    add_missing(edit reordered, @unconfirmed)
    @unconfirmed = reordered
  }

  @stretches = fitted(@stretches, range)
  @range = range
  prove every n: Integer {
    is_in(@stretches, n, :searched) == is_in(old @stretches, n, :searched)
  }
}

pub spec fn Ledger.may_end_at(self, last: Integer) -> Bool {
  @range.first.value() <= last.value() and every n: Integer {
    if @says(n, :searched) { n.value() <= last.value() }
  }
}

// Whether each number of the range stands as it did in `earlier`, or is to do if it wasn't there.
pub spec fn Ledger.carries_over(self, earlier: Ledger) -> Bool {
  every n: Integer {
    if @range.covers(n) {
      standing_at(@stretches, n) == (standing_at(earlier.stretches, n) else :to_do)
    }
  }
}

// Whether the same numbers are searched, by the same versions and with the same findings.
pub spec fn Ledger.has_same_work(self, other: Ledger) -> Bool {
  @has_same_versions(other)
    and @findings == other.findings
    and every n: Integer { @says(n, :searched) == other.says(n, :searched) }
}

// Each case has the number that the range can't end below.
pub type EndTooLow = below_first(Integer) | below_searched(Integer)

pub EndTooLow is Shown {
  fn text(self) -> LogLine {
    match self {
      :below_first(first) => "the range can't end below its first number, which is {first}"
      :below_searched(highest) => "the range can't end below {highest}, which is searched. Only `nogaps revoke` takes back what's searched"
    }
  }
}

// Returns the parts of the stretches that are in `range`, with any more of it as to do.
fn fitted(before: [Stretch], range: Span) -> List<Stretch> {
  spec from = range.first.value()
  proved require are_in_order(before) and run_on_from(before, from) and not before.is_empty()
  claim are_in_order(result) and run_on_from(result, from)
  claim end_of(result, from) == range.last.value() + 1
  claim every n: Integer, standing: Standing {
    stands(result, n, standing)
      == (range.covers(n)
        and (stands(before, n, standing)
          or (n.value() >= end_of(before, from) and standing is :to_do)))
  }

  var stretches = List<Stretch>()
  for at, stretch in before {
    invariant are_in_order(stretches) and run_on_from(stretches, from)
    invariant end_of(stretches, from) == min(end_of(before[..at], from), range.last.value() + 1)
    invariant every done in stretches { done.span.last.value() < end_of(stretches, from) }
    invariant every n: Integer, standing: Standing {
      stands(stretches, n, standing) == (range.covers(n) and stands(before[..at], n, standing))
    }

    prove stretch.span.first.value() == end_of(before[..at], from)
    if stretch.span.overlap(range) is some(part) { extend(edit stretches, part, stretch.standing) }
  }

  if range.above(before[before.size - 1].span.last) is some(part) {
    extend(edit stretches, part, :to_do)
  }

  stretches
}

pub spec fn Ledger.how_many(self, state: State) -> Int {
  tally(@stretches, state, @range.first.value(), @range.last.value() + 1)
}

// Each number is counted in exactly one state.
pub proof fn Ledger.counts_add_up(self) {
  claim @how_many(:searched) + @how_many(:given_up) + @how_many(:to_do)
    == @range.last.value() - @range.first.value() + 1

  tallies_add_up(@stretches, @range.first.value(), @stretches.size)
}

// Returns how many numbers are in this state.
pub fn Ledger.count(self, state: State) -> Integer {
  claim result.value() == @how_many(state)

  spec from = @range.first.value()
  var total = Integer.from_int(0)
  for at, stretch in @stretches {
    invariant total.value() == tally(@stretches, state, from, end_of(@stretches[..at], from))

    proof tally_of_stretch(@stretches, state, from, at, stretch.span.last.value() + 1)
    if stretch.state() == state { total = total.add(stretch.span.size()) }
  }

  total
}

// Returns how far the search has got without a gap.
pub fn Ledger.searched_from_start(self) -> Span? {
  claim if result is some(reach) {
    reach.first.value() == @range.first.value() and every n: Integer {
      if reach.covers(n) { @says(n, :searched) }
    }
  }

  claim if result is some(reach) { reach.last.value() <= @range.last.value() }

  // It stops only where a number isn't searched, or where the range ends.
  claim (result is not none) == @says(@range.first, :searched)
  claim if result is some(reach) {
    every n: Integer {
      if n.value() == reach.last.value() + 1 { not @says(n, :searched) }
    }
  }

  gap = @stretches.first_where(stretch => stretch.state() is not :searched) else return @range
  @range.below(gap.span.first)
}

pub spec fn Ledger.has_no_gap(self) -> Bool {
  every n: Integer {
    if @range.covers(n) { @says(n, :searched) }
  }
}

// Whether `gap` is the lowest number of the range that isn't searched.
pub spec fn Ledger.has_first_gap(self, gap: Integer) -> Bool {
  @range.covers(gap) and not @says(gap, :searched) and every n: Integer {
    if @range.first.value() <= n.value() < gap.value() { @says(n, :searched) }
  }
}

pub fn Ledger.is_complete(self) -> Bool {
  claim result == @has_no_gap()

  not @has_any(:to_do) and not @has_any(:given_up)
}

pub fn Ledger.has_any(self, state: State) -> Bool {
  claim if result {
    any n: Integer { @says(n, state) }
  }

  prove every stretch in @stretches { @says(stretch.span.first, stretch.state()) }
  @stretches.any(stretch => stretch.state() == state)
}

pub fn Ledger.has_work_by(self, version: Version) -> Bool {
  @stretches.any(stretch => stretch.standing == :searched_by(version))
}

pub spec fn are_found_numbers(numbers: [Integer], findings: Findings) -> Bool {
  numbers.size == findings.size
    and (every n: Integer { numbers.has(n) == findings.has(n) })
    and every j in 0..numbers.size {
      every i in 0..j { numbers[i].value() <= numbers[j].value() }
    }
}

// Returns the numbers that have a finding, from the lowest up.
pub fn found_numbers(findings: Findings) -> List<Integer> {
  claim are_found_numbers(result, findings)

  var numbers = findings.keys()
  numbers.sort_with((a, b) => is_below(a, b))
  numbers
}

type Action = search(Version) | take_over(Version) | give_up | reopen | revoke(Version)

fn Standing.after(self, action: Action) -> Standing {
  match action {
    :take_over(version) => :searched_by(version)
    :search(_) | :give_up | :reopen if self is :searched_by(_) => self
    :search(version) => :searched_by(version)
    :give_up => :given_up
    :reopen => :to_do
    :revoke(version) => if self == :searched_by(version) { :to_do } else { self }
  }
}

// Whether `n` has this standing once the action has been applied to `span`.
spec fn ends_up(
  before: [Stretch],
  span: Span,
  action: Action,
  n: Integer,
  standing: Standing,
) -> Bool {
  if not span.covers(n) { return stands(before, n, standing) }
  any stretch in before {
    stretch.span.covers(n) and stretch.standing.after(action) == standing
  }
}

// Applies the action to the numbers in `span`.
fn mark(edit stretches: List<Stretch>, span: Span, action: Action) {
  proved require are_in_order(stretches) and not stretches.is_empty()
  spec from = (old stretches)[0].span.first.value()
  proved require run_on_from(stretches, from)
  claim are_in_order(stretches) and run_on_from(stretches, from)
  claim end_of(stretches, from) == end_of(old stretches, from)
  claim every n: Integer {
    standing_at(stretches, n) == standing_at(old stretches, n)
      .map(was => if span.covers(n) { was.after(action) } else { was })
  }

  // The list may be long, so this rebuilds only what the span meets, and a neighbor on each side
  // that it may be joined to.
  below = stretches.partition_point(stretch => is_below(stretch.span.last, span.first))
  above = stretches.partition_point(stretch => not is_below(span.last, stretch.span.first))
  (start, end) = (max(below - 1, 0), min(above + 1, stretches.size))
  rebuilt = with_mark(stretches[start..end], span, action)
  proof splice_runs_on(stretches, start, end, rebuilt, from)
  proof splice_marks(stretches, start, end, rebuilt, span, action)
  stretches.replace_range(start, end, rebuilt)
}

fn with_mark(before: [Stretch], span: Span, action: Action) -> List<Stretch> {
  proved require are_in_order(before) and not before.is_empty()
  spec from = before[0].span.first.value()
  proved require run_on_from(before, from)
  claim are_in_order(result) and run_on_from(result, from)
  claim end_of(result, from) == end_of(before, from)
  claim every n: Integer, standing: Standing {
    stands(result, n, standing) == ends_up(before, span, action, n, standing)
  }

  // An end that's outside the span keeps its standing, so it still differs from its neighbor.
  claim not result.is_empty()
  claim if not span.covers(before[0].span.first) { result[0].standing == before[0].standing }
  claim if not span.covers(before[before.size - 1].span.last) {
    result[result.size - 1].standing == before[before.size - 1].standing
  }

  var stretches = List<Stretch>()
  for at, stretch in before {
    invariant are_in_order(stretches) and run_on_from(stretches, from)
    invariant end_of(stretches, from) == end_of(before[..at], from)
    invariant every done in stretches { done.span.last.value() < end_of(before[..at], from) }
    invariant every n: Integer, standing: Standing {
      stands(stretches, n, standing) == ends_up(before[..at], span, action, n, standing)
    }

    prove stretch.span.first.value() == end_of(before[..at], from)
    if stretch.span.below(span.first) is some(part) {
      extend(edit stretches, part, stretch.standing)
    }

    if stretch.span.overlap(span) is some(part) {
      extend(edit stretches, part, stretch.standing.after(action))
    }

    prove every done in stretches {
      done.span.last.value() < max(stretch.span.first.value(), span.last.value() + 1)
    }

    if stretch.span.above(span.last) is some(part) {
      extend(edit stretches, part, stretch.standing)
    }
  }

  proof keeps_standing(before, 0, stretches, 0, before[0].span.first, span, action)
  spec last = before[before.size - 1].span.last
  proof keeps_standing(before, before.size - 1, stretches, stretches.size - 1, last, span, action)
  stretches
}

// Adds a stretch at the end, and joins it to a neighbor that has the same standing.
fn extend(edit stretches: List<Stretch>, span: Span, standing: Standing) {
  proved require are_in_order(stretches)
  proved require every stretch in stretches { stretch.span.last.value() < span.first.value() }
  claim are_in_order(stretches)
  claim every stretch in stretches { stretch.span.last.value() <= span.last.value() }
  spec from = ((old stretches).first()?.span else span).first.value()
  claim if run_on_from(old stretches, from) and end_of(old stretches, from) == span.first.value() {
    run_on_from(stretches, from)
  }

  claim end_of(stretches, from) == span.last.value() + 1
  claim every n: Integer, other: Standing {
    stands(stretches, n, other)
      == (stands(old stretches, n, other) or (span.covers(n) and other == standing))
  }

  if stretches.last() is some(last)
      and last.standing == standing
      and last.span.join(span) is some(both) {
    stretches[stretches.size - 1].span = both
  } else {
    stretches.push(Stretch { span, standing })
  }
}
