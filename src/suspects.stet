// Finds out whether a span really kills workers, by giving them one number of it at a time.
//
// If any sample survives, the span is split and its halves are handed out as usual. A half that
// kills a worker becomes a suspect in turn, and that's how the culprits get narrowed down.
import big { Integer }
import ./ledger { Ledger }
import ./span { Span, lesser }

// A piece whose worker ended without confirming any of it.
pub type Suspect { pub readonly span: Span, stage: Stage }

type Stage =
  | sampling(deaths: Int)
  // Every sample died. Before the span is blamed, the worker has to manage a number that it has
  // searched before, or a passing fault of the machine would get the whole range given up.
  | control(End)
  // Both controls died too, so the samples showed nothing.
  | awaiting_repair(End)
  // A control survived, but a fault may have ended just before it. So both ends have to die
  // again, since no one fault can kill them both times and spare the control.
  | retrying_first
  | retrying_last

// The controls are the lowest and the highest searched number. One alone could have become deadly
// or slow since it was searched.
type End = lowest | highest

pub type Verdict = undecided(Suspect) | worker_is_broken(Suspect) | split | dismissed | deadly

pub fn Suspect.new(span: Span) -> Suspect { Suspect { span, stage: :sampling(0) } }

// Both ends are samples, so an unbroken run of deadly numbers is found exactly. Two are neighbors,
// so that they can't all be even. In a short span, the same numbers come up more than once.
fn samples(span: Span) -> List<Integer> {
  claim every n in result { span.covers(n) }

  middle = span.quartile(2)
  [
    middle,
    span.last,
    span.first,
    lesser(middle.add_int(1), span.last),
    span.quartile(1),
    span.quartile(3),
  ]
}

fn control_number(ledger: Ledger, end: End) -> Integer? {
  match end {
    :lowest =>
      copy ledger.stretches.first_where(stretch => stretch.state() is :searched)?.span.first
    :highest => copy ledger.stretches.last_where(stretch => stretch.state() is :searched)?.span.last
  }
}

// Returns the number that a worker should be given next.
pub fn Suspect.next_trial(self, ledger: Ledger) -> Integer {
  claim @span.covers(result) or ledger.range.covers(result)

  match @stage {
    :sampling(deaths) => copy samples(@span)[deaths]
    :retrying_first => copy @span.first
    :retrying_last => copy @span.last
    :control(end) | :awaiting_repair(end) =>
      control_number(ledger, end) else panic("what's searched stays searched")
  }
}

pub fn Suspect.judge(self, survived: Bool, ledger: Ledger) -> Verdict {
  claim if result is :undecided(next) | :worker_is_broken(next) { next.span == @span }

  match @stage {
    :sampling(_) | :retrying_first | :retrying_last if survived => :split
    :sampling(deaths) if deaths + 1 < samples(@span).size => :undecided(@at(:sampling(deaths + 1)))
    :sampling(_) if ledger.has_any(:searched) => :undecided(@at(:control(:lowest)))
    :sampling(_) => :deadly
    :control(_) if survived => :undecided(@at(:retrying_first))
    :awaiting_repair(_) if survived => :dismissed
    :control(:lowest) => :undecided(@at(:control(:highest)))
    :awaiting_repair(:lowest) => :undecided(@at(:awaiting_repair(:highest)))
    :control(:highest) | :awaiting_repair(:highest) =>
      :worker_is_broken(@at(:awaiting_repair(:lowest)))
    :retrying_first => if @span.is_single() { :deadly } else { :undecided(@at(:retrying_last)) }
    :retrying_last => :deadly
  }
}

// Once a control has survived, a span is deadly only after its first and last numbers have died.
pub proof fn both_ends_die_again(suspect: Suspect, ledger: Ledger, survived: Bool) {
  require suspect.stage is :control(_)
  claim suspect.judge(survived, ledger) is not :deadly
  claim suspect.judge(true, ledger) is :undecided(first)
    and first.next_trial(ledger) == suspect.span.first
    and first.judge(true, ledger) is :split
    and (suspect.span.is_single()
      or (first.judge(false, ledger) is :undecided(last)
        and last.next_trial(ledger) == suspect.span.last
        and last.judge(true, ledger) is :split))
}

fn Suspect.at(self, stage: Stage) -> Suspect { Suspect { span: @span, stage } }
