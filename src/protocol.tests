import ./helpers { between, report }

fn after(lines: [Str]) -> Progress {
  var progress = Progress.new(between(10, 20))
  for line in lines { progress.hear(parse(line)) }
  progress
}

fn report_after(lines: [Str]) -> Report? {
  var progress = after(lines)
  progress.take_report(1)
}

test "a finding is reported with the `done` that covers it, and not before" {
  var progress = after(["found 15 two words", "found 11", "done 12"])
  expect progress.take_report(1) == report(10, 12, [(11, "")])
  expect progress.take_report(1) is none
  expect progress.remainder() == between(13, 20)

  progress.hear(parse("done 20"))
  expect progress.take_report(1) == report(13, 20, [(15, "two words")])
  expect progress.remainder() is none
}

test "repeated and stale lines change nothing" {
  expect report_after(["found 11 a", "found 11 b", "done 15", "done 15", "done 12"])
    == report(10, 15, [(11, "a")])
  expect report_after(["found 11", "done 9"]) is none
}

test "a finding that comes after its `done` is still reported" {
  var progress = after(["done 15"])
  _ = progress.take_report(1)
  progress.hear(parse("found 14 late"))
  expect progress.take_report(1) == report(14, 15, [(14, "late")])
}

test "a worker can't speak for numbers outside its piece" {
  expect after([each("done 21", "done 8", "found 9", "found 21")]) fails Breach.outside_piece
}

test "any other line is a breach" {
  line = each("", "done", "done 1e1", "done 12 maybe", "fuond 12", "found x", " done 12")
  expect parse(line) fails Breach.unreadable
}
