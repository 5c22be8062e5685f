// The audit's report, which is made from the journal alone.
import big { Integer }
import printf
import ./ledger { Findings, Ledger, Standing, found_numbers }
import ./records { Contents, Versions }
import ./span { in_words }

fn label(standing: Standing, versions: Versions) -> Text {
  match standing {
    :searched_by(_) if versions.workers.size == 1 => "searched"
    :searched_by(version) => "searched by version {version}"
    :given_up => "UNSEARCHED (kept killing workers)"
    :to_do => "UNSEARCHED (still to do)"
  }
}

pub fn report(contents: Contents) -> Text {
  claim result.contains(totals(contents.ledger))
  claim result.ends_with(verdict(contents.ledger) + "\n")

  ledger = contents.ledger
  var text = "range: {ledger.range}\n"
  text.add("{worker_lines(contents.versions)}\n")
  for stretch in ledger.stretches {
    text.add("{label(stretch.standing, contents.versions)}: {stretch.span}\n")
  }

  text.add("\n")
  add_findings(edit text, "found", ledger.findings)
  add_findings(edit text, "unconfirmed", ledger.listed_unconfirmed())
  text.add(totals(ledger))
  for line in contents.damaged_lines {
    text.add("DAMAGED: line {line} of the journal can't be read, and counts for nothing.\n")
  }

  if contents.is_torn {
    text.add("The journal ends in an unfinished write, which counts for nothing.\n")
  }

  text + verdict(ledger) + "\n"
}

fn worker_lines(versions: Versions) -> Text {
  var text = ""
  for at, worker in versions.workers {
    name = if versions.workers.size == 1 { "worker" } else { "version {at + 1}" }
    note = if worker.note.is_empty() { "" } else { " ({worker.note})" }
    text.add("{name}: {printf.replace_control_chars(worker.command.join(" ") + note)}\n")
  }

  text
}

fn add_findings(edit text: Text, kind: Str, findings: Findings) {
  for number in found_numbers(findings) {
    note = printf.replace_control_chars(findings[number])
    text.add(if note.is_empty() { "{kind}: {number}\n" } else { "{kind}: {number} {note}\n" })
  }
}

pub fn totals(ledger: Ledger) -> Text {
  spec size = signed_decimal(ledger.range.last.value() - ledger.range.first.value() + 1)
  claim result
    == "findings: {ledger.findings.size}\nnumbers: "
      + size
      + " = "
      + signed_decimal(ledger.how_many(:searched))
      + " searched + "
      + signed_decimal(ledger.how_many(:given_up))
      + " given up + "
      + signed_decimal(ledger.how_many(:to_do))
      + " to do\n"

  "findings: {ledger.findings.size}\n"
    + "numbers: {ledger.range.size()} = {ledger.count(:searched)} searched"
    + " + {ledger.count(:given_up)} given up + {ledger.count(:to_do)} to do\n"
}

// States how far she has looked.
pub fn verdict(ledger: Ledger) -> Text {
  spec first = ledger.range.first.value()
  claim if ledger.has_no_gap() {
    result == "Complete: searched " + in_words(first, ledger.range.last.value()) + " with no gaps."
  }

  claim every gap: Integer {
    if ledger.has_first_gap(gap) { result == stopping_at(first, gap.value()) }
  }

  reach =
    ledger.searched_from_start() else return "Incomplete: {ledger.range.first} isn't searched."
  if ledger.is_complete() { return "Complete: searched {reach} with no gaps." }
  "Incomplete: searched {reach} with no gaps, but not {reach.last.add_int(1)}."
}

spec fn stopping_at(first: Int, gap: Int) -> [u8] {
  if gap == first {
    return "Incomplete: " + signed_decimal(gap) + " isn't searched."
  }

  "Incomplete: searched "
    + in_words(first, gap - 1)
    + " with no gaps, but not "
    + signed_decimal(gap)
    + "."
}
