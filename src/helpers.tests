// Short ways to write numbers, spans and reports in tests.
import big { Integer }
import ./ledger { Findings, Ledger, Report, Version }
import ./span { Span }

pub fn number(n: Int) -> Integer { Integer.from_int(n) }

pub fn small(n: Integer) -> Int { n.to_int() else panic("the test's numbers are small") }

pub fn between(first: Int, last: Int) -> Span {
  Span.of(number(first), number(last)) else panic("the test's spans aren't empty")
}

pub fn notes(found: [(Int, Str)]) -> Findings {
  var findings = Map<Integer, Text>()
  for (n, note) in found { findings[number(n)] = note }
  findings
}

pub fn report(first: Int, last: Int, found: [(Int, Str)] = [], version: Version = 1) -> Report {
  Report { span: between(first, last), findings: notes(found), version }
}

// It names each version but the first.
pub fn summary(ledger: Ledger) -> Text {
  ledger.stretches
    .map(stretch => match stretch.standing {
      :searched_by(version) if version > 1 => "{stretch.span} searched by {version}"
      else => "{stretch.span} {stretch.state().name}"
    })
    .join(", ")
}
