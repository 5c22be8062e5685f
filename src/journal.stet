// The journal file. The ledger that's kept here never says more than the disk does.
import big { Integer }
import io
import ./guard
import ./ledger { Ledger, credits_add_up }
import ./records { Change, Contents, Versions, Worker }
import ./span { Span }

pub type Journal {
  pub readonly versions: Versions,
  pub readonly ledger: Ledger,
  path: Path,
  // The journal is compacted once it has doubled, and grown by this many bytes besides.
  slack: Size,
  size: Size = 0,
  compacted_size: Size = 0,
  // Tells whether the file is still the one that was last written here.
  bookmark: io.Bookmark? = none,
}
  claim every method { @ledger.range == old @ledger.range }
  claim every method { identical(@versions, old @versions) }
  claim every method except [record] { identical(@ledger, old @ledger) }

pub data Damaged { lines: List<Int> }

pub Damaged is Shown {
  fn text(self) -> LogLine {
    "these lines of the journal are damaged: {@lines}. Restore them from a backup, or delete them to have their numbers searched again"
  }
}

pub data Replaced {}

pub Replaced is Shown {
  fn text(self) -> LogLine { "something else has changed the journal during this run" }
}

pub fn path_in(folder: Path) -> Path { "{folder}/journal" }

pub fn exists(folder: Path) -> Bool { io.exists(path_in(folder)) }

// Fails with `exists` if the folder already has a search.
pub fn create(folder: Path, range: Span, worker: Worker) {
  snapshot = records.snapshot(Versions { workers: [worker] }, Ledger.new(range))
  guard.save_new(path_in(folder), snapshot)
}

// Reads the journal, even while a coordinator is adding to it.
pub fn read(folder: Path) -> Contents {
  file = io.open(path_in(folder))
  file.lock(shared: true)
  bytes = file.read_all()
  file.unlock()

  // A coordinator that was killed may have written a line, or a new journal, without syncing it.
  file.sync()
  io.sync(folder)
  records.read(bytes)
}

// Writing a damaged journal afresh would hide the damage, so whoever will write it reads it by
// this.
pub fn read_undamaged(folder: Path) -> Contents {
  contents = read(folder)
  if not contents.damaged_lines.is_empty() { fail Damaged { lines: contents.damaged_lines } }
  contents
}

// The caller has to hold the folder's lock. A crash leaves the old journal or the new one.
pub fn rewrite(folder: Path, versions: Versions, ledger: Ledger) {
  guard.save(path_in(folder), records.snapshot(versions, ledger))
}

// The caller has to hold the folder's lock. With `reopens`, what was given up is to do again.
pub fn Journal.open(folder: Path, reopens: Bool = false, slack: Size = 1 << 20) -> Journal {
  // A run starts with exactly what the journal says was searched and found, even with `reopens`.
  claim if succeeds {
    any read(from) returned saved {
      from == folder
        and saved.damaged_lines.is_empty()
        and result.ledger.keeps(saved.ledger)
        and saved.ledger.keeps(result.ledger)
        and result.ledger.has_same_versions(saved.ledger)
        and result.ledger.range == saved.ledger.range
        and identical(result.versions, saved.versions)
    }
  }

  var contents = read_undamaged(folder)
  if reopens { contents.ledger.reopen() }

  var journal = Journal {
    versions: contents.versions,
    ledger: contents.ledger,
    path: path_in(folder),
    slack,
  }

  // A fresh copy has no torn end, and none of the bytes that a failed sync may have left.
  journal.compact()
  journal
}

// Saves the changes, all or none.
pub fn Journal.record(edit self, changes: [Change]) {
  // The journal's reader would take any other change for damage.
  proved require every change in changes { change.fits(@ledger.range) }
  proved require every change in changes { change.credits_only(@versions.latest()) }

  // Nothing counts until the line for these very changes has been added, and then synced.
  claim before records.apply(_, _) {
    any records.line_for(saved) returned line {
      identical(saved, changes) and was_synced(old @path, line)
    }
  }

  claim never uses Ledger.add_report except [records.apply]
  claim never uses Ledger.give_up except [records.apply]
  claim never uses Ledger.add_unconfirmed except [records.apply]

  // Even if this fails, nothing is lost, and nothing is added that the changes don't say.
  claim @ledger.keeps(old @ledger)
  claim adds_only(old @ledger, @ledger, changes)
  claim @ledger.credits_news_to(@versions.latest(), old @ledger)
  claim if succeeds {
    every change in changes { change.is_in(@ledger) }
  }

  // If two lines gave a number to different versions, losing one could change whose it is.
  is_contested =
    changes.any(change => change is :searched(report) and @ledger.has_other_version(report))

  @append(records.line_for(changes))
  for at, change in changes {
    invariant every applied in changes[..at] { applied.is_in(@ledger) }
    invariant @ledger.keeps(old @ledger)
    invariant @ledger.credits_news_to(@versions.latest(), old @ledger)

    spec before = @ledger
    records.apply(edit @ledger, change)
    proof credits_add_up(old @ledger, before, @ledger, @versions.latest())
  }

  if is_contested or @size > 2 * @compacted_size + @slack { @compact() }
}

spec fn adds_only(before: Ledger, after: Ledger, changes: [Change]) -> Bool {
  (every n: Integer {
    if after.says(n, :searched) {
      before.says(n, :searched) or any change in changes { change.searches(n) }
    }
  })
    and every n: Integer {
      if after.findings.get(n) is some(note) {
        before.findings.get(n) == note or any change in changes { change.note_for(n) == note }
      }
    }
    and every n: Integer {
      if after.unconfirmed.has(n) {
        before.unconfirmed.has(n)
          or any change in changes { change.unconfirmed_note(n) is not none }
      }
    }
    and every n: Integer {
      if after.says(n, :given_up) {
        before.says(n, :given_up) or any change in changes { change.gives_up(n) }
      }
    }
}

// Whether a sync of this file has succeeded when `line`, and nothing else, had been added to it.
spec fn was_synced(path: Path, line: [u8]) -> Bool {
  any io.Appender.sync(file) returned _ { file.file.name == path.display() and file.added == line }
}

fn Journal.append(edit self, line: Str) {
  claim if succeeds { was_synced(old @path, line) }

  var file = @take_turn()
  file.add(line)
  file.sync() catch e {
    // If the line couldn't be cut off either, it still reads back, though no sync will save it. So
    // try a fresh copy, unless the file is no longer this run's.
    if e.reason is not :changed {
      @compact() catch _ {}
    }

    fail e
  }

  @size += line.size
  @bookmark = file.into_bookmark()
}

// Writes the journal again if it has been removed, and fails if something else has changed it.
pub fn Journal.check(edit self) { @bookmark = @take_turn().into_bookmark() }

fn Journal.take_turn(edit self) -> io.Appender {
  if not io.exists(@path) {
    Log.line("the journal has been removed, so it's being written afresh")
    @compact()
  }

  // Another file may be another search's, in which these numbers mustn't count as searched.
  file = guard.open_to_add(@path, @bookmark.take())
  if file.change is not :same { fail Replaced {} }
  file
}

// Replaces the journal with a short one that says the same. A crash leaves one or the other.
fn Journal.compact(edit self) {
  snapshot = records.snapshot(@versions, @ledger)
  guard.save(@path, snapshot)
  (@size, @compacted_size) = (snapshot.size, snapshot.size)
  @bookmark = guard.open_to_add(@path).into_bookmark()
}
