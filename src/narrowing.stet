// Finds out whether a span really kills workers, or the worker itself is at fault, by giving them
// one number at a time.
//
// If any sample survives, the span is split and its halves are handed out as usual. A half that
// kills a worker becomes a suspect in turn, and that's how the culprits get narrowed down.
import big { Integer }
import ./ledger { Ledger }
import ./protocol { Progress }
import ./span { Span, greater, lesser }

pub type Narrowing {
  // The suspects that are waiting for a worker.
  pub readonly suspects: List<Suspect> = [],
  // The highest number that this run had newly searched, when a worker last ended.
  highest_new: Integer? = none,
  // Until a number is searched, a deadly span can't be told from a broken worker. So it's given up
  // only in this copy of the ledger, which sends the pieces further along.
  pub readonly draft: Ledger? = none,
  // While workers fail through no fault of their pieces, none is started before this time.
  waits_until: MonotonicTime? = none,
  wait_time: Duration,
  pub readonly range: ProofOnly<Span>,
}
  // No trial or piece is outside the range.
  claim every suspect in @suspects { suspect.is_within(@range) }
  claim if @highest_new is some(number) { @range.covers(number) }
  claim if @draft is some(draft) { draft.range == @range }
  claim every method { @range == old @range }

// What the schedule has to do with a suspect's span, once its trials are over.
pub type Remedy = split | give_up

pub fn Narrowing.new(range: Span, wait_time: Duration) -> Narrowing {
  Narrowing { range: proof_only(range), wait_time }
}

pub fn Narrowing.add(edit self, suspect: Suspect) {
  proved require suspect.is_within(@range)

  @suspects.push(suspect)
}

// Returns a suspect that's waiting for its next trial. Give it back by `judge`, or else by `add`.
pub fn Narrowing.take_suspect(edit self, ledger: Ledger) -> Suspect? {
  proved require ledger.range == @range
  claim if result is some(suspect) { suspect.is_within(@range) } else { @suspects.is_empty() }

  if ledger.has_any(:searched) { @reconsider_draft(ledger) }
  @suspects.pop()
}

// A worker works now, so what only the draft gave up gets a fair trial.
fn Narrowing.reconsider_draft(edit self, ledger: Ledger) {
  draft = @draft.take() else return
  for tried in draft.stretches {
    if tried.state() is not :given_up { continue }
    for open in ledger.stretches {
      if open.state() is :to_do and open.span.overlap(tried.span) is some(span) {
        @suspects.push(Suspect.new(span))
      }
    }
  }
}

// Takes note of how far a worker has got, with a piece or with this suspect's trial.
pub fn Narrowing.note_progress(edit self, progress: Progress, suspect: Suspect?) {
  proved require progress.piece.is_within(@range)

  is_reference = suspect is some(tried) and not tried.span.has_all(progress.piece)
  if progress.last_confirmed() is some(last) and not is_reference {
    @highest_new = greater(last, @highest_new else last)
  }
}

// Acts on the result of the suspect's latest trial.
pub fn Narrowing.judge(
  edit self,
  suspect: Suspect,
  survived: Bool,
  ledger: Ledger,
  now: MonotonicTime,
) -> Remedy? {
  proved require suspect.is_within(@range) and ledger.range == @range
  claim if result is some(:give_up) { ledger.has_searched_some() }

  match suspect.judge(survived, ledger, @highest_new) {
    :undecided(next) => @add(next)
    :worker_is_broken(next) => {
      @add(next)
      @wait(now)
    }
    :split => return :split
    :dismissed => {}
    :deadly if ledger.has_any(:searched) => return :give_up
    :deadly => {
      var draft = @draft.take() else copy ledger
      draft.give_up(suspect.span)
      @draft = draft
    }
  }

  none
}

pub fn Narrowing.wait(edit self, now: MonotonicTime) { @waits_until = now + @wait_time }

pub fn Narrowing.is_waiting(self, now: MonotonicTime) -> Bool {
  @waits_until is some(until) and now < until
}

// Whether all that's to do has been tried, and no worker has confirmed any number.
pub fn Narrowing.has_tried_all(self, ledger: Ledger) -> Bool {
  @draft is some(draft) and not draft.has_any(:to_do) and not ledger.has_any(:searched)
}

// A piece whose worker ended without confirming any of it.
pub type Suspect { pub readonly span: Span, stage: Stage }

// The trials, in the order that they come.
type Stage =
  | sampling(deaths: Int)
  // Every sample died. Before the span is blamed, the worker has to manage a reference, or a
  // passing fault of the machine would get the whole range given up.
  | checking_worker(Reference)
  // It managed this one, but a fault may have ended just before. So both ends have to die again,
  // since no one fault can kill them both times and spare the reference.
  | retrying_first(Reference)
  | retrying_last(Reference)
  // Or else it died on the references too, so the samples showed nothing.
  | awaiting_repair(Reference)

// A number that has been searched, so that a sound worker should manage it.
type Reference =
  // The highest number that this run has newly searched. Once there is one, no other will do, since
  // a fault may well spare an easier number.
  | highest_new(Integer)
  // Until then, either of these will. One alone could have become deadly or slow since an earlier
  // run searched it.
  | lowest_searched
  | highest_searched
  // The run's highest new number, if that changed while the last reference was in use.
  | replacement(Integer)

pub spec fn Suspect.is_within(self, range: Span) -> Bool {
  @span.is_within(range)
    and if @stage is :checking_worker(reference) | :awaiting_repair(reference) {
      if reference is :highest_new(n) | :replacement(n) { range.covers(n) }
    }
}

type Verdict = undecided(Suspect) | worker_is_broken(Suspect) | split | dismissed | deadly

pub fn Suspect.new(span: Span) -> Suspect { Suspect { span, stage: :sampling(0) } }

// Both ends are samples, so an unbroken run of deadly numbers is found exactly. Two are neighbors,
// so that they can't all be even. In a short span, the same numbers come up more than once.
fn samples(span: Span) -> List<Integer> {
  claim every n in result { span.covers(n) }

  middle = span.quartile(2)
  [
    middle,
    span.last,
    span.first,
    lesser(middle.add_int(1), span.last),
    span.quartile(1),
    span.quartile(3),
  ]
}

fn Reference.first(highest_new: Integer?) -> Reference {
  if highest_new is some(number) { :highest_new(number) } else { :lowest_searched }
}

// Returns the reference to try next if the worker dies on this one, unless this was the last.
fn Reference.fallback(self, highest_new: Integer?) -> Reference? {
  if self is not :lowest_searched { return none }
  if highest_new is some(number) { :highest_new(number) } else { :highest_searched }
}

// If other workers have got further since the worker managed this reference, it has to manage their
// number too. But only once, or they could put the verdict off forever.
fn Reference.replaced_by(self, highest_new: Integer?) -> Reference? {
  number = try highest_new
  if self == :highest_new(number) or self is :replacement(_) { none } else { :replacement(number) }
}

fn Reference.number(self, ledger: Ledger) -> Integer? {
  match self {
    :highest_new(number) | :replacement(number) => copy number
    :lowest_searched =>
      copy ledger.stretches.first_where(stretch => stretch.state() is :searched)?.span.first
    :highest_searched =>
      copy ledger.stretches.last_where(stretch => stretch.state() is :searched)?.span.last
  }
}

// Returns the number that a worker should be given next.
pub fn Suspect.next_trial(self, ledger: Ledger) -> Integer {
  claim if @is_within(ledger.range) { ledger.range.covers(result) }

  match @stage {
    :sampling(deaths) => copy samples(@span)[deaths]
    :retrying_first(_) => copy @span.first
    :retrying_last(_) => copy @span.last
    :checking_worker(reference) | :awaiting_repair(reference) =>
      reference.number(ledger) else panic("what's searched stays searched")
  }
}

// `highest_new` is the highest number that this run has newly searched.
fn Suspect.judge(self, survived: Bool, ledger: Ledger, highest_new: Integer?) -> Verdict {
  claim if result is :undecided(next) | :worker_is_broken(next) {
    next.span == @span
      and if @is_within(ledger.range) and (if highest_new is some(n) { ledger.range.covers(n) }) {
        next.is_within(ledger.range)
      }
  }

  if survived { @after_survival() } else { @after_death(ledger, highest_new) }
}

fn Suspect.after_survival(self) -> Verdict {
  match @stage {
    :sampling(_) | :retrying_first(_) | :retrying_last(_) => :split
    :checking_worker(reference) => @go_on(:retrying_first(reference))
    :awaiting_repair(_) => :dismissed
  }
}

fn Suspect.after_death(self, ledger: Ledger, highest_new: Integer?) -> Verdict {
  match @stage {
    :sampling(deaths) if deaths + 1 < samples(@span).size => @go_on(:sampling(deaths + 1))
    :sampling(_) if not ledger.has_any(:searched) => :deadly  // There's no reference yet.
    :sampling(_) => @go_on(:checking_worker(Reference.first(highest_new)))
    :checking_worker(reference) if reference.fallback(highest_new) is some(next) =>
      @go_on(:checking_worker(next))
    :checking_worker(_) => @blame_worker(highest_new)
    :retrying_first(reference) if not @span.is_single() => @go_on(:retrying_last(reference))
    :retrying_first(reference) | :retrying_last(reference) => {
      next = reference.replaced_by(highest_new) else return :deadly
      @go_on(:checking_worker(next))
    }
    :awaiting_repair(reference) if reference.fallback(highest_new) is some(next) =>
      @go_on(:awaiting_repair(next))
    :awaiting_repair(_) => @blame_worker(highest_new)
  }
}

fn Suspect.go_on(self, stage: Stage) -> Verdict { :undecided(Suspect { span: @span, stage }) }

fn Suspect.blame_worker(self, highest_new: Integer?) -> Verdict {
  :worker_is_broken(Suspect { span: @span, stage: :awaiting_repair(Reference.first(highest_new)) })
}

// Once the worker has managed a reference, a span is deadly only after its first and last numbers
// have died.
pub proof fn both_ends_die_again(
  suspect: Suspect,
  ledger: Ledger,
  highest_new: Integer?,
  survived: Bool,
) {
  require suspect.stage is :checking_worker(_)
  claim suspect.judge(survived, ledger, highest_new) is not :deadly
  claim suspect.judge(true, ledger, highest_new) is :undecided(first)
    and first.next_trial(ledger) == suspect.span.first
    and first.judge(true, ledger, highest_new) is :split
    and (suspect.span.is_single()
      or (first.judge(false, ledger, highest_new) is :undecided(last)
        and last.next_trial(ledger) == suspect.span.last
        and last.judge(true, ledger, highest_new) is :split))
}
