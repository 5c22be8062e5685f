// What `nogaps status` prints. Its totals count only what's on disk.
import ./audit
import ./ledger { Ledger }
import ./schedule { Job, Schedule }

pub table Activity | text: Str {
  running          | "running"
  paused           | "paused"
  waiting          | "waiting, because the worker fails whatever it's given (see the log)"
  stopping         | "stopping"
}

pub fn report(
  activity: Activity,
  workers: Int,
  schedule: Schedule,
  ledger: Ledger,
  now: MonotonicTime,
) -> Text {
  var text = "state: {activity.text}\n"
  text.add("range: {ledger.range}\n")
  text.add("piece size: {schedule.piece_size}\n")
  text.add("workers: {schedule.jobs.size} of {workers}\n")
  for id in schedule.jobs.keys().sorted() { text.add("  {describe(schedule.jobs[id], now)}\n") }

  "{text}{audit.totals(ledger)}{audit.verdict(ledger)}\n"
}

fn describe(job: Job, now: MonotonicTime) -> Text {
  seconds = (now - job.started_at).seconds()
  var text = "{job.progress.piece}: {job.progress.confirmed_count()} confirmed in {seconds}s"
  if job.suspect is some(suspect) { text.add(", to see whether {suspect.span} kills workers") }
  if job.recall is not none { text.add(", told to surrender") }
  text
}
