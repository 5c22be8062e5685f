// The commands that amend a search between runs: `revise`, `revoke` and `until`. Each replaces the
// whole journal, so a crash leaves it done or not done, and there's no one line whose loss would
// undo it.
import big { Integer }
import error
import ./guard
import ./journal
import ./ledger { Ledger, Version }
import ./records { Worker }
import ./span { Span }

// Records the next version of the worker, and returns its number.
pub fn revise(folder: Path, worker: Worker) -> Version {
  // It writes the ledger that it read, and the same versions with this one after them.
  claim before journal.rewrite(_, versions, ledger) {
    last journal.read_undamaged(folder) returned saved
      and identical(ledger, saved.ledger)
      and versions.workers == saved.versions.workers + [worker]
  }

  claim if succeeds { journal.rewrite(folder, _, _) returned _ }

  _locks = guard.lock_folder(folder)
  var contents = journal.read_undamaged(folder)
  contents.versions.workers.push(worker)
  journal.rewrite(folder, contents.versions, contents.ledger)
  contents.versions.latest()
}

pub data Revoked { numbers: Integer, findings: Int }

// Puts the numbers of the version that she named back to do. A bound may lie outside the range.
pub fn revoke(folder: Path, named: Integer, lowest: Integer?, highest: Integer?) -> Revoked {
  // It writes what it read, less exactly what she named.
  claim before journal.rewrite(_, versions, ledger) {
    last journal.read_undamaged(folder) returned saved
      and identical(versions, saved.versions)
      and ledger.range == saved.ledger.range
      and takes_back(saved.ledger, ledger, named.value(), lowest, highest)
  }

  claim if succeeds { journal.rewrite(folder, _, _) returned _ }

  _locks = guard.lock_folder(folder)
  var contents = journal.read_undamaged(folder)
  latest = contents.versions.latest()
  version = existing_version(named, latest)
    else fail error.other("there's no version {named}. The latest is {latest}")

  revoked = take_back(edit contents.ledger, version, lowest, highest)
  journal.rewrite(folder, contents.versions, contents.ledger)
  revoked
}

spec fn takes_back(
  earlier: Ledger,
  ledger: Ledger,
  version: Int,
  lowest: Integer?,
  highest: Integer?,
) -> Bool {
  every n: Integer {
    if (earlier.version_of(n) is some(owner) and owner == version)
        and (lowest else n).value() <= n.value() <= (highest else n).value() {
      ledger.has_taken_back(n, earlier)
    } else {
      ledger.agrees_on(n, earlier)
    }
  }
}

fn existing_version(named: Integer, latest: Version) -> Version? {
  version = try Version.of(try named.to_int())
  if version <= latest { version } else { none }
}

fn take_back(
  edit ledger: Ledger,
  version: Version,
  lowest: Integer?,
  highest: Integer?,
) -> Revoked {
  claim takes_back(old ledger, ledger, version, lowest, highest)

  (numbers, findings) = (ledger.count(:searched), ledger.findings.size)
  if Span.of(lowest else ledger.range.first, highest else ledger.range.last) is some(span) {
    ledger.revoke(version, span)
  }

  Revoked {
    numbers: numbers.sub(ledger.count(:searched)),
    findings: findings - ledger.findings.size,
  }
}

// Makes `end` the range's last number, and returns the new range.
pub fn move_end(folder: Path, end: Integer) -> Span {
  // It writes the versions, the work and the unconfirmed findings that it read, with the new end.
  claim before journal.rewrite(_, versions, ledger) {
    last journal.read_undamaged(folder) returned saved
      and ledger.range.first == saved.ledger.range.first
      and ledger.range.last == end
      and versions.workers == saved.versions.workers
      and ledger.carries_over(saved.ledger)
      and ledger.has_same_work(saved.ledger)
      and ledger.unconfirmed == saved.ledger.unconfirmed
  }

  // It succeeds without writing just if that's the end already.
  claim if succeeds {
    last journal.read_undamaged(folder) returned saved
      and (journal.rewrite(folder, _, _) returned _) == (end != saved.ledger.range.last)
  }

  _locks = guard.lock_folder(folder)
  var contents = journal.read_undamaged(folder)
  if end != contents.ledger.range.last {
    contents.ledger.move_end(end)
    journal.rewrite(folder, contents.versions, contents.ledger)
  }

  contents.ledger.range
}
