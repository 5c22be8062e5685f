// All that the workers have said during a run. It exists only in proofs, which hold the ledger to
// it.
import big { Integer }
import ./protocol { Message }
import ./records { Change }
import ./schedule { JobId }
import ./span { Span }

pub spec data Transcript { lines: List<Line> = [] }

// A message that was accepted from the worker that had this job and this piece.
pub spec data Line { id: JobId, piece: Span, message: Message }

pub spec fn Line.confirms(self, n: Integer) -> Bool {
  @message is :done(last) and @piece.covers(n) and n.value() <= last.value()
}

// Whether a worker that was given `n` has said that it's done.
pub spec fn Transcript.confirms(self, n: Integer) -> Bool {
  any line in @lines { line.confirms(n) }
}

// Whether a worker has found `n` with this note, and that same worker has said that it's done.
pub spec fn Transcript.confirms_note(self, n: Integer, note: Text) -> Bool {
  any line in @lines {
    line.message.note_for(n) == note and @job_confirms(line.id, n)
  }
}

pub spec fn Transcript.job_has_note(self, id: JobId, n: Integer, note: Text) -> Bool {
  any line in @lines { line.id == id and line.message.note_for(n) == note }
}

pub spec fn Transcript.job_confirms(self, id: JobId, n: Integer) -> Bool {
  any line in @lines { line.id == id and line.confirms(n) }
}

pub spec fn Transcript.job_finds(self, id: JobId, n: Integer) -> Bool {
  any line in @lines { line.id == id and line.message.note_for(n) is not none }
}

// Whether a worker has found `n` and has also said that it's done, in either order.
pub spec fn Transcript.confirms_finding(self, n: Integer) -> Bool {
  any line in @lines { line.confirms(n) and @job_finds(line.id, n) }
}

// Whether the workers have said all that the change says.
pub spec fn Transcript.supports(self, change: Change) -> Bool {
  (every n: Integer {
    if change.searches(n) { @confirms(n) }
  })
    and every n: Integer {
      if change.note_for(n) is some(note) { @confirms_note(n, note) }
    }
}
