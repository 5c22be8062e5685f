import file_details
import system { Disks, FakeDisk, FakeLog }
import tasks
import unix { FakeProcess, ProcessControl }
import ./helpers { between, number, report, small, summary }
import ./ledger { found_numbers }

with Fs, Disk, FileInfo, FileControl, Disks = FakeDisk.new(), Log = FakeLog.new()
with ProcessControl = FakeProcess.new()

fn create_search() {
  io.make_folders("hunt")
  create("hunt", between(1, 1000), Worker { command: ["worker"], folder: "/" })
}

// Each number is a finding, so the findings show whether they were saved with their completion.
fn record_number(edit journal: Journal, n: Int) {
  journal.record([:searched(report(n, n, [(n, "")]))])
}

test "whenever the power fails, what counted is kept, along with its findings" {
  create_search()
  var journal = Journal.open("hunt", slack: 0)
  changes = each(0..70)
  Disk.power_loss_after = changes
  for n in 1..=12 {
    record_number(edit journal, n) catch _ { break }
  }

  counted = small(journal.ledger.count(:searched))
  if changes == 69 { expect counted == 12 }  // So no write was left out.
  Disk.restart(each(0..10))

  ledger = Journal.open("hunt").ledger
  kept = small(ledger.count(:searched))
  expect counted <= kept <= counted + 1
  expect found_numbers(ledger.findings) == List.filled_by(kept, i => number(i + 1))
}

test "a line that a killed run didn't sync outlasts a power cut, once it has been read" {
  create_search()
  io.open_to_write("hunt/journal").add(records.line_for([:searched(report(1, 5))]))
  expect_reading_lasts("1 to 5 searched, 6 to 1000 to_do")
}

test "a new journal whose name wasn't synced outlasts a power cut, once it has been read" {
  create_search()
  newer = io.read_text("hunt/journal") + records.line_for([:searched(report(1, 5))])
  io.save("hunt/newer", newer)
  io.rename("hunt/newer", "hunt/journal", durable: false)
  expect_reading_lasts("1 to 5 searched, 6 to 1000 to_do")
}

fn expect_reading_lasts(stretches: Str) {
  expect summary(read("hunt").ledger) == stretches
  Disk.restart(each(0..10))
  expect summary(read("hunt").ledger) == stretches
}

// Adds a line, and a second later cuts it off, as a failed sync does.
fn add_and_take_back() {
  var turn = io.open_appender("hunt/journal")
  turn.add(records.line_for([:searched(report(1, 5))]))
  _ = tasks.sleep(1s)
  turn.cut_to(turn.synced_size)
}

test "a reader doesn't count a line that its writer may still take back" {
  create_search()
  (_, contents) = tasks.all(
    () => add_and_take_back(),
    () => {
      _ = tasks.sleep(500ms)
      read("hunt")
    },
  )

  expect summary(contents.ledger) == "1 to 1000 to_do"
}

test "a change whose sync fails doesn't count, in this run or the next" {
  create_search()
  var journal = Journal.open("hunt")
  Disk.failing_syncs = 1
  expect record_number(edit journal, 1) fails io.Error { .. }
  expect summary(journal.ledger) == "1 to 1000 to_do"
  expect summary(Journal.open("hunt").ledger) == "1 to 1000 to_do"
}

test "a line whose sync fails isn't read as searched, even if it can't be cut off" {
  create_search()
  var journal = Journal.open("hunt")
  Disk.failing_syncs = 1
  Disk.truncate_and_reopen.answer_next(:failed(:other))
  expect record_number(edit journal, 1) fails io.Error { .. }
  expect_reading_lasts("1 to 1000 to_do")
}

test "whichever two changes to the disk fail, what's read afterward outlasts a power cut" {
  create_search()
  var journal = Journal.open("hunt", slack: 0)
  Disk.failing_changes = [each(0..20), each(0..6)]
  for n in 1..=6 {
    record_number(edit journal, n) catch _ { break }
  }

  Disk.failing_changes = []
  expect_reading_lasts(summary(read("hunt").ledger))
}

test "a run after a torn write adds lines that can be read" {
  create_search()
  io.open_to_write("hunt/journal").add(records.line_for([:searched(report(1, 5))])[..20])
  var journal = Journal.open("hunt")
  for n in 7..=8 { record_number(edit journal, n) }

  contents = read("hunt")
  expect summary(contents.ledger) == "1 to 6 to_do, 7 to 8 searched, 9 to 1000 to_do"
  expect contents.damaged_lines == [] and not contents.is_torn
}

test "a change that can't be saved doesn't count" {
  create_search()
  var journal = Journal.open("hunt")
  Fs.free_bytes = 0
  expect record_number(edit journal, 1) fails io.Error { reason: :full, .. }
  expect summary(journal.ledger) == "1 to 1000 to_do"
}

test "compaction keeps the journal short" {
  create_search()
  var journal = Journal.open("hunt", slack: 500)
  for n in 1..=200 {
    journal.record([:searched(report(n, n))])
    expect Fs.files["hunt/journal"].size < 1200
  }

  expect summary(read("hunt").ledger) == "1 to 200 searched, 201 to 1000 to_do"
}

test "a journal that's removed during a run is written again" {
  create_search()
  var journal = Journal.open("hunt")
  record_number(edit journal, 1)
  io.remove("hunt/journal")
  record_number(edit journal, 2)
  expect found_numbers(read("hunt").ledger.findings) == [number(1), number(2)]
}

// These are all the ways in which a journal gets written, and the way to lose one first.
type Deed = opens | records | checks | rewrites | is_removed

fn perform(edit journal: Journal, deed: Deed) {
  match deed {
    :opens => if exists("hunt") { journal = Journal.open("hunt", slack: 0) }
    :records => record_number(edit journal, 1)
    :checks => journal.check()
    :rewrites => rewrite("hunt", journal.versions, journal.ledger)
    :is_removed => io.remove("hunt/journal")
  }
}

fn expect_no_open_journal() {
  mode = if exists("hunt") { guard.mode_of("hunt/journal") } else { 0 }
  expect (mode & 0o002) == 0
}

type Umask = Int where 0 <= it <= 0o077

test "whatever the umask, and whenever the power fails, no journal is writable by every user" (
  umask: Umask,
  deeds: List<Deed>,
  changes: u8,
  seed: u8,
) {
  Disk.default_umask = umask
  Disk.power_loss_after = changes
  {
    create_search()
    var journal = Journal.open("hunt", slack: 0)
    for deed in deeds {
      expect_no_open_journal()
      perform(edit journal, deed) catch Replaced(_) {}
    }
  } catch io.Error(_) {}

  Disk.restart(seed)
  expect_no_open_journal()
}

test "a new journal gets all else that her umask allows, and the umask is left as it was" {
  (umask, mode) = each((0, 0o664), (0o022, 0o644), (0o060, 0o604), (0o077, 0o600))
  Disk.default_umask = umask
  create_search()
  expect guard.mode_of("hunt/journal") == mode

  var journal = Journal.open("hunt")
  io.remove("hunt/journal")
  record_number(edit journal, 1)
  expect guard.mode_of("hunt/journal") == mode and ProcessControl.umask(0) == umask
}

test "a journal isn't writable by every user, even if the one that it replaces was" {
  create_search()
  file_details.set_metadata(io.open_to_write("hunt/journal"), mode: 0o666)
  _ = Journal.open("hunt")
  expect guard.mode_of("hunt/journal") == 0o664
}

test "a run doesn't write in a new search that has taken its folder" {
  create_search()
  var journal = Journal.open("hunt")
  io.remove_tree("hunt")
  io.make_folders("hunt")
  create("hunt", between(1, 1000), Worker { command: ["differ"], folder: "/" })

  expect record_number(edit journal, 1) fails Replaced {}
  expect summary(read("hunt").ledger) == "1 to 1000 to_do"
}

test "a damaged journal is refused, and left as it is" {
  create_search()
  var journal = Journal.open("hunt")
  for n in 1..=2 { record_number(edit journal, n) }

  damaged = io.read_text("hunt/journal").replace(`{"1":""}`, `{"7":""}`)
  io.save("hunt/journal", damaged)
  expect Journal.open("hunt") fails Damaged { lines: [3] }
  expect io.read_text("hunt/journal") == damaged
}

test "what was given up can be reopened" {
  create_search()
  var journal = Journal.open("hunt")
  journal.record([:searched(report(1, 5)), :given_up(between(6, 9))])
  _ = Journal.open("hunt", reopens: true)
  expect summary(read("hunt").ledger) == "1 to 5 searched, 6 to 1000 to_do"
}
