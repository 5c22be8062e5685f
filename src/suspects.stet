// Finds out whether a span really kills workers, by giving them one number of it at a time.
//
// If any sample survives, the span is split and its halves are handed out as usual. A half that
// kills a worker becomes a suspect in turn, and that's how the culprits get narrowed down.
import big { Integer }
import ./ledger { Ledger }
import ./span { Span, lesser }

// A piece whose worker ended without confirming any of it.
pub type Suspect {
  pub readonly span: Span,
  stage: Stage,
  // Whether it has gone back to the controls, because the run had searched further meanwhile.
  is_on_second_round: Bool = false,
}

type Stage =
  | sampling(deaths: Int)
  // Every sample died. Before the span is blamed, the worker has to manage a number that it has
  // searched before, or a passing fault of the machine would get the whole range given up.
  | control(Control)
  // The controls died too, so the samples showed nothing.
  | awaiting_repair(Control)
  // This control survived, but a fault may have ended just before it. So both ends have to die
  // again, since no one fault can kill them both times and spare the control.
  | retrying_first(Control)
  | retrying_last(Control)

type Control =
  // The highest number that this run has newly searched. Once there is one, it's the only control,
  // since a fault may well spare an easier number.
  | newest(Integer)
  // Until then, they're the lowest and the highest searched number. One alone could have become
  // deadly or slow since an earlier run searched it.
  | lowest
  | highest

pub spec fn Suspect.is_within(self, range: Span) -> Bool {
  @span.is_within(range)
    and if @stage is :control(:newest(n)) | :awaiting_repair(:newest(n)) { range.covers(n) }
}

pub type Verdict = undecided(Suspect) | worker_is_broken(Suspect) | split | dismissed | deadly

pub fn Suspect.new(span: Span) -> Suspect { Suspect { span, stage: :sampling(0) } }

// Both ends are samples, so an unbroken run of deadly numbers is found exactly. Two are neighbors,
// so that they can't all be even. In a short span, the same numbers come up more than once.
fn samples(span: Span) -> List<Integer> {
  claim every n in result { span.covers(n) }

  middle = span.quartile(2)
  [
    middle,
    span.last,
    span.first,
    lesser(middle.add_int(1), span.last),
    span.quartile(1),
    span.quartile(3),
  ]
}

fn Control.number(self, ledger: Ledger) -> Integer? {
  match self {
    :newest(number) => copy number
    :lowest =>
      copy ledger.stretches.first_where(stretch => stretch.state() is :searched)?.span.first
    :highest => copy ledger.stretches.last_where(stretch => stretch.state() is :searched)?.span.last
  }
}

// Returns the number that a worker should be given next.
pub fn Suspect.next_trial(self, ledger: Ledger) -> Integer {
  claim if @is_within(ledger.range) { ledger.range.covers(result) }

  match @stage {
    :sampling(deaths) => copy samples(@span)[deaths]
    :retrying_first(_) => copy @span.first
    :retrying_last(_) => copy @span.last
    :control(control) | :awaiting_repair(control) =>
      control.number(ledger) else panic("what's searched stays searched")
  }
}

// `newest` is the highest number that this run has newly searched.
pub fn Suspect.judge(self, survived: Bool, ledger: Ledger, newest: Integer?) -> Verdict {
  claim if result is :undecided(next) | :worker_is_broken(next) {
    next.span == @span
      and if @is_within(ledger.range) and (if newest is some(n) { ledger.range.covers(n) }) {
        next.is_within(ledger.range)
      }
  }

  own = newest.map(number => Control.newest(number))
  match @stage {
    :sampling(_) | :retrying_first(_) | :retrying_last(_) if survived => :split
    :sampling(deaths) if deaths + 1 < samples(@span).size => :undecided(@at(:sampling(deaths + 1)))
    :sampling(_) if ledger.has_any(:searched) => :undecided(@at(:control(own else :lowest)))
    :sampling(_) => :deadly
    :control(passed) if survived => :undecided(@at(:retrying_first(passed)))
    :awaiting_repair(_) if survived => :dismissed
    :control(:lowest) => :undecided(@at(:control(own else :highest)))
    :awaiting_repair(:lowest) => :undecided(@at(:awaiting_repair(own else :highest)))
    :control(_) | :awaiting_repair(_) => :worker_is_broken(@at(:awaiting_repair(own else :lowest)))
    :retrying_first(passed) if not @span.is_single() => :undecided(@at(:retrying_last(passed)))
    :retrying_first(passed) | :retrying_last(passed) => @conclude(passed, own else passed)
  }
}

// Both ends have died since the worker managed `passed`. If other workers have got further since,
// it has to manage their number too. But only once, or they could put the verdict off forever.
fn Suspect.conclude(self, passed: Control, current: Control) -> Verdict {
  if passed == current or @is_on_second_round { return :deadly }
  :undecided(Suspect { span: @span, stage: :control(current), is_on_second_round: true })
}

// Once a control has survived, a span is deadly only after its first and last numbers have died.
pub proof fn both_ends_die_again(
  suspect: Suspect,
  ledger: Ledger,
  newest: Integer?,
  survived: Bool,
) {
  require suspect.stage is :control(_)
  claim suspect.judge(survived, ledger, newest) is not :deadly
  claim suspect.judge(true, ledger, newest) is :undecided(first)
    and first.next_trial(ledger) == suspect.span.first
    and first.judge(true, ledger, newest) is :split
    and (suspect.span.is_single()
      or (first.judge(false, ledger, newest) is :undecided(last)
        and last.next_trial(ledger) == suspect.span.last
        and last.judge(true, ledger, newest) is :split))
}

fn Suspect.at(self, stage: Stage) -> Suspect { Suspect { ..self, stage } }
