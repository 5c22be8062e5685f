// The journal's format. Each line is a CRC-32 in hex, a space and one record in JSON. A line holds
// completions together with their findings, so it's safe to lose any line but the first: its
// numbers just go back to being unsearched. For the same reason, the first line has all the
// versions of the worker, and each completion names its own.
import big { Integer }
import crc
import json { Json }
import ./ledger { Findings, Ledger, Report, Version, are_found_numbers, found_numbers }
import ./span { Span, is_below, parse_number }

// Each version of the worker, oldest first.
pub data Versions { workers: OneOrMoreWorkers }

pub type OneOrMoreWorkers = List<Worker> where it.size > 0

// A command line, the folder that it runs in, and her note on it, which may be empty.
pub data Worker { command: CommandLine, folder: Text, note: Text = "" }

pub type CommandLine = List<Text> where it.size > 0

pub fn Versions.latest(self) -> Version { @workers.size }

pub fn Versions.latest_worker(self) -> Worker { copy @workers[@workers.size - 1] }

pub type Change = searched(Report) | given_up(Span) | unconfirmed(Findings)

// Returns the version whose work this is, if it's a report.
spec fn Change.version(self) -> Version? {
  if self is :searched(report) { report.version } else { none }
}

// Whether the version that it names, if any, is one of these.
fn Change.has_version_among(self, versions: Versions) -> Bool {
  if self is :searched(report) { report.version <= versions.latest() } else { true }
}

pub spec fn Change.credits_only(self, version: Version) -> Bool {
  if self is :searched(report) { report.version == version }
}

pub spec fn Change.searches(self, n: Integer) -> Bool {
  self is :searched(report) and report.span.covers(n)
}

pub spec fn Change.gives_up(self, n: Integer) -> Bool { self is :given_up(span) and span.covers(n) }

pub spec fn Change.note_for(self, n: Integer) -> Text? {
  if self is :searched(report) { report.findings.get(n) } else { none }
}

pub spec fn Change.unconfirmed_note(self, n: Integer) -> Text? {
  if self is :unconfirmed(findings) { findings.get(n) } else { none }
}

// Whether the ledger has this change's searched numbers, findings and unconfirmed findings.
pub spec fn Change.is_in(self, ledger: Ledger) -> Bool {
  (every n: Integer {
    if @searches(n) { ledger.says(n, :searched) }
  })
    and every n: Integer {
      if @note_for(n) is not none { ledger.findings.has(n) }
    }
    and every n: Integer {
      if @unconfirmed_note(n) is not none { ledger.unconfirmed.has(n) }
    }
}

// Whether this is the report of a trial that adds nothing to the ledger.
pub fn Change.is_repeat(self, ledger: Ledger) -> Bool {
  claim if result and @fits(ledger.range) { @is_in(ledger) }

  self is :searched(report) and ledger.is_repeat(report.span, report.findings)
}

pub spec fn Change.fits(self, range: Span) -> Bool {
  match self {
    :searched(report) => report.fits(range)
    :given_up(span) => span.is_within(range)
    :unconfirmed(findings) => every n, _ in findings { range.covers(n) }
  }
}

// All that a journal says. `damaged_lines` counts from 1, and those lines were left out. A crash in
// the middle of a write leaves a torn end, which isn't damage, since nothing had counted on it.
pub data Contents { versions: Versions, ledger: Ledger, damaged_lines: List<Int>, is_torn: Bool }

pub data NotAJournal {}

pub NotAJournal is Shown {
  fn text(self) -> LogLine {
    "the journal's first line, which describes the search, is damaged"
  }
}

type Record =
  | search(SavedSearch)
  | changes(List<SavedChange>)
  | end_of_snapshot
  | unconfirmed_past_end(Map<Text, Text>)

type SavedChange = searched(SavedReport) | given_up(SavedSpan) | unconfirmed(Map<Text, Text>)

// Numbers are saved as text, because JSON's readers limit or round long ones.
data SavedSpan { first: Text, last: Text }

// The command and the folder are version 1's, and `revisions` are any later versions.
data SavedSearch { range: SavedSpan, command: CommandLine, folder: Text, revisions: List<Worker>? }

// Version 1 is left out, as it is in journals from before there were versions.
data SavedReport { span: SavedSpan, found: Map<Text, Text>, version: Version? }

Record is Json { is_saved = true }

spec fn SavedSpan.stands_for(self, span: Span) -> Bool {
  @first == signed_decimal(span.first.value()) and @last == signed_decimal(span.last.value())
}

// Whether `found` has the same findings, with each number in decimal.
spec fn spell(found: Map<Text, Text>, findings: Findings) -> Bool {
  (every n, note in findings {
    any digits, saved in found { digits == signed_decimal(n.value()) and saved == note }
  })
    and every digits, saved in found {
      any n, note in findings { digits == signed_decimal(n.value()) and saved == note }
    }
}

spec fn stand_for(saved: [SavedChange], changes: [Change]) -> Bool {
  saved.size == changes.size and every i in 0..saved.size { saved[i].stands_for(changes[i]) }
}

// Whether `payload` is the JSON of a record of these changes.
spec fn encodes(payload: [u8], changes: [Change]) -> Bool {
  any record: Record {
    json.spells(payload, record) and record is :changes(saved) and stand_for(saved, changes)
  }
}

spec fn SavedChange.stands_for(self, change: Change) -> Bool {
  match change {
    :given_up(span) => self is :given_up(saved) and saved.stands_for(span)
    :searched(report) => self is :searched(saved)
      and saved.span.stands_for(report.span)
      and spell(saved.found, report.findings)
      and (saved.version else 1) == report.version
    :unconfirmed(findings) => self is :unconfirmed(saved) and spell(saved, findings)
  }
}

pub fn apply(edit ledger: Ledger, change: Change) {
  proved require change.fits(ledger.range)
  claim ledger.range == old ledger.range

  // Only a report makes numbers searched, or adds findings. No other change does either.
  claim every n: Integer {
    ledger.says(n, :searched) == ((old ledger).says(n, :searched) or change.searches(n))
  }

  claim every n: Integer {
    ledger.findings.get(n) == ((old ledger).findings.get(n) else change.note_for(n))
  }

  claim every n: Integer {
    ledger.unconfirmed.get(n) == ((old ledger).unconfirmed.get(n) else change.unconfirmed_note(n))
  }

  claim every n: Integer {
    if ledger.says(n, :given_up) { (old ledger).says(n, :given_up) or change.gives_up(n) }
  }

  claim every version: Version {
    if change.credits_only(version) { ledger.credits_news_to(version, old ledger) }
  }

  match change {
    :searched(report) => ledger.add_report(report)
    :given_up(span) => ledger.give_up(span)
    :unconfirmed(findings) => ledger.add_unconfirmed(findings)
  }
}

// Returns one line, so that a crash keeps all of the changes or none.
pub fn line_for(changes: [Change]) -> Text { with_checksum(payload_for(changes)) }

fn payload_for(changes: [Change]) -> Text {
  claim encodes(result, changes)

  json.encode(Record.changes(changes.map(saved_change)))
}

// A line's JSON reads back as the changes that it was written for.
pub proof fn changes_read_back(changes: List<Change>, range: Span) {
  require every change in changes { change.fits(range) }
  claim read_entry(payload_for(changes), range) == :changes(changes)
}

// Returns a compacted journal: the search, a line for each compacted change, and one for any
// unconfirmed findings past the range's end.
pub fn snapshot(versions: Versions, ledger: Ledger) -> Text {
  revisions = versions.workers[1..]
  saved = SavedSearch {
    range: saved_span(ledger.range),
    command: versions.workers[0].command,
    folder: versions.workers[0].folder,
    revisions: if revisions.is_empty() { none } else { copy revisions },
  }

  var text = encode(:search(saved))
  for change in compacted(ledger) { text.add(line_for([change])) }
  past_end = ledger.unconfirmed_past_end()
  if not past_end.is_empty() {
    text.add(encode(:unconfirmed_past_end(saved_findings(past_end))))
  }

  // Damage up to this line can't be taken for a torn end.
  text + encode(:end_of_snapshot)
}

// Returns a change for each stretch that isn't to do, and one for any unconfirmed findings.
fn compacted(ledger: Ledger) -> List<Change> {
  // Together they say exactly what the ledger does.
  claim every n: Integer {
    (any change in result { change.searches(n) }) == ledger.says(n, :searched)
  }

  claim every n: Integer {
    (any change in result { change.gives_up(n) }) == ledger.says(n, :given_up)
  }

  claim every n: Integer, note: Text {
    (any change in result { change.unconfirmed_note(n) == note }) == (ledger.listed_note(n) == note)
  }

  // Each finding is in the change that covers its number, so the two are kept or lost together.
  claim every change in result {
    every n: Integer {
      change.note_for(n) == if change.searches(n) { ledger.findings.get(n) } else { none }
    }
  }

  claim every change in result {
    every n: Integer {
      if change.searches(n) { change.version() == ledger.version_of(n) }
    }
  }

  claim every change in result { change.fits(ledger.range) }

  found = found_numbers(ledger.findings)
  var changes = List<Change>()
  for stretch in ledger.stretches {
    invariant every change in changes {
      change is not :unconfirmed(_) and change.fits(ledger.range)
    }

    match stretch.standing {
      :to_do => {}
      :given_up => changes.push(:given_up(stretch.span))
      :searched_by(version) =>
        changes.push(:searched(report_for(stretch.span, version, ledger, found)))
    }
  }

  unconfirmed = ledger.listed_unconfirmed()
  if not unconfirmed.is_empty() { changes.push(:unconfirmed(unconfirmed)) }
  changes
}

// `found` is the ledger's `found_numbers`, which are sorted just once for all the stretches.
fn report_for(span: Span, version: Version, ledger: Ledger, found: [Integer]) -> Report {
  proved require are_found_numbers(found, ledger.findings)
  claim result.span == span and result.version == version
  claim every n: Integer {
    result.findings.get(n) == if span.covers(n) { ledger.findings.get(n) } else { none }
  }

  from = found.partition_point(number => is_below(number, span.first))
  until = found.partition_point(number => not is_below(span.last, number))
  findings = Map.of(found[from..until], number => (number, ledger.findings[number]))
  Report { span, findings, version }
}

// What a line after the first can say.
type Entry = changes(List<Change>) | unconfirmed_past_end(Findings) | end_of_snapshot

pub fn read(journal: [u8]) -> Contents {
  (first_line, some(after_first)) = journal.cut('\n') else fail NotAJournal {}
  (range, versions) = read_search(first_line) else fail NotAJournal {}
  var ledger = Ledger.new(range), damaged_lines = List<Int>(), is_torn = false
  var rest = after_first, line_number = 1, is_past_snapshot = false
  while not rest.is_empty() {
    (line, after) = rest.cut('\n')
    (rest, line_number) = (after else "", line_number + 1)

    payload = (if after is none { none } else { checked_payload(line) }) else {
      // A snapshot is saved whole or not at all, and each line that's added to it is synced before
      // the next is begun. So only the last of those can be torn.
      is_torn = is_past_snapshot and rest.is_empty()
      if not is_torn { damaged_lines.push(line_number) }
      continue
    }

    match read_entry(payload, range) {
      some(:changes(changes)) if changes.all(change => change.has_version_among(versions)) => {
        for change in changes { apply(edit ledger, change) }
      }
      some(:unconfirmed_past_end(findings)) => ledger.add_unconfirmed(findings)
      some(:end_of_snapshot) => is_past_snapshot = true
      some(:changes(_)) | none => damaged_lines.push(line_number)
    }
  }

  Contents { versions, ledger, damaged_lines, is_torn }
}

const checksum_digits = 8

fn checksum(payload: [u8]) -> Text { Int(crc.crc32(0, payload)).hex(checksum_digits) }

fn encode(record: Record) -> Text { with_checksum(json.encode(record)) }

fn with_checksum(payload: Str) -> Text { "{checksum(payload)} {payload}\n" }

fn checked_payload(line: [u8]) -> [u8]? {
  (sum, some(payload)) = line.cut(' ') else return none
  if sum == checksum(payload).bytes { payload } else { none }
}

fn decode(payload: [u8]) -> Record? {
  claim every changes: List<Change> {
    if encodes(payload, changes) {
      result is some(:changes(saved)) and stand_for(saved, changes)
    }
  }

  json.decode_saved<Record>(payload) catch _ { none }
}

fn read_search(line: [u8]) -> (Span, Versions)? {
  :search(saved) = try decode(try checked_payload(line)) else return none
  var workers: List<Worker> = [Worker { command: saved.command, folder: saved.folder }]
  if saved.revisions is some(later) { workers.extend(later) }
  (try read_span(saved.range), Versions { workers })
}

fn read_entry(payload: [u8], range: Span) -> Entry? {
  claim every written: List<Change> {
    if encodes(payload, written) and every change in written { change.fits(range) } {
      result == :changes(written)
    }
  }

  match try decode(payload) {
    :search(_) => none
    :changes(saved) => :changes(try read_changes(saved, range))
    :unconfirmed_past_end(found) => :unconfirmed_past_end(try read_past_end(found, range))
    :end_of_snapshot => :end_of_snapshot
  }
}

fn read_past_end(found: Map<Text, Text>, range: Span) -> Findings? {
  claim if result is some(findings) {
    every n, _ in findings { range.last.value() < n.value() }
  }

  var findings = Map<Integer, Text>()
  for digits, note in found {
    number = try parse_number(digits)
    if not is_below(range.last, number) { return none }
    findings[number] = note
  }

  findings
}

fn read_changes(saved: [SavedChange], range: Span) -> List<Change>? {
  claim every written: List<Change> {
    if stand_for(saved, written) and every change in written { change.fits(range) } {
      result == written
    }
  }

  claim if result is some(changes) {
    every change in changes { change.fits(range) }
  }

  var changes = List<Change>()
  for at, each in saved {
    invariant changes.size == at and every change in changes { change.fits(range) }
    invariant every written: List<Change> {
      if stand_for(saved, written) and every change in written { change.fits(range) } {
        every i in 0..at { changes[i] == written[i] }
      }
    }

    changes.push(try read_change(each, range))
  }

  changes
}

fn read_change(saved: SavedChange, range: Span) -> Change? {
  claim every change: Change {
    if saved.stands_for(change) and change.fits(range) { result == change }
  }

  claim if result is some(change) { change.fits(range) }

  match saved {
    :given_up(span) => :given_up(try read_span_within(span, range))
    :searched(report) => {
      searched = try read_span_within(report.span, range)
      findings = try read_findings(report.found, searched)
      :searched(Report { span: searched, findings, version: report.version else 1 })
    }
    :unconfirmed(found) => :unconfirmed(try read_findings(found, range))
  }
}

fn read_findings(found: Map<Text, Text>, span: Span) -> Findings? {
  claim if result is some(findings) {
    every n, _ in findings { span.covers(n) }
  }

  claim every written: Findings {
    if spell(found, written) and every n, _ in written { span.covers(n) } { result == written }
  }

  var findings = Map<Integer, Text>()
  for digits, note in found {
    invariant every written: Findings {
      if spell(found, written) {
        every n, kept in findings { written.get(n) == kept }
      }
    }

    invariant every done, _ in found {
      _rest.has(done) or every n: Integer {
        if done == signed_decimal(n.value()) { findings.has(n) }
      }
    }

    number = try parse_number(digits)
    if not span.has(number) { return none }
    findings[number] = note
  }

  findings
}

fn read_span_within(saved: SavedSpan, range: Span) -> Span? {
  read = try read_span(saved)
  if range.has_all(read) { read } else { none }
}

fn read_span(saved: SavedSpan) -> Span? {
  claim every span: Span {
    if saved.stands_for(span) { result == span }
  }

  Span.of(try parse_number(saved.first), try parse_number(saved.last))
}

fn saved_change(change: Change) -> SavedChange {
  claim result.stands_for(change)

  match change {
    :given_up(span) => :given_up(saved_span(span))
    :searched(report) => :searched(SavedReport {
      span: saved_span(report.span),
      found: saved_findings(report.findings),
      version: if report.version == 1 { none } else { report.version },
    })
    :unconfirmed(findings) => :unconfirmed(saved_findings(findings))
  }
}

fn saved_findings(findings: Findings) -> Map<Text, Text> {
  claim spell(result, findings)

  prove every a: Integer, b: Integer {
    if signed_decimal(a.value()) == signed_decimal(b.value()) { a == b }
  } by {
    a.equals_by_value(b)
  }

  var found = Map<Text, Text>()
  for number, note in findings {
    invariant every n, kept in findings {
      _rest.has(n)
        or any digits, saved in found { digits == signed_decimal(n.value()) and saved == kept }
    }

    invariant every digits, saved in found {
      any n, kept in findings { digits == signed_decimal(n.value()) and saved == kept }
    }

    found["{number}"] = note
  }

  found
}

fn saved_span(span: Span) -> SavedSpan { SavedSpan { first: "{span.first}", last: "{span.last}" } }
