// The commands that change a search between runs. Each replaces the whole journal, so a crash
// leaves it done or not done, and there's no one line whose loss would undo it.
import big { Integer }
import error
import ./coordinator
import ./journal
import ./ledger { Ledger, Version }
import ./records { Worker }
import ./span { Span }

// Records the next version of the worker, and returns its number.
pub fn revise(folder: Path, worker: Worker) -> Version {
  _locks = coordinator.lock_folder(folder)
  var contents = journal.read_undamaged(folder)
  contents.search.workers.push(worker)
  journal.rewrite(folder, contents.search, contents.ledger)
  contents.search.latest_version()
}

pub data Revoked { numbers: Integer, findings: Int }

// Puts the numbers of the version that she named back to do. A bound may lie outside the range.
pub fn revoke(folder: Path, named: Integer, first: Integer?, last: Integer?) -> Revoked {
  _locks = coordinator.lock_folder(folder)
  var contents = journal.read_undamaged(folder)
  latest = contents.search.latest_version()
  version = existing_version(named, latest)
    else fail error.other("there's no version {named}. The latest is {latest}")

  revoked = take_back(edit contents.ledger, version, first, last)
  journal.rewrite(folder, contents.search, contents.ledger)
  revoked
}

fn existing_version(named: Integer, latest: Version) -> Version? {
  version = try Version.of(try named.to_int())
  if version <= latest { version } else { none }
}

fn take_back(edit ledger: Ledger, version: Version, first: Integer?, last: Integer?) -> Revoked {
  (numbers, findings) = (ledger.count(:searched), ledger.findings.size)
  if Span.of(first else ledger.range.first, last else ledger.range.last) is some(span) {
    ledger.revoke(version, span)
  }

  Revoked {
    numbers: numbers.sub(ledger.count(:searched)),
    findings: findings - ledger.findings.size,
  }
}
