# Notes

## Rules that must always hold
README.md's limits give the known exceptions.

1. The audit accounts for every number of my range exactly once: searched, given up or still to do.
2. A number counts as searched only if a worker confirmed it, and only once that and its findings
   are on disk together, whenever the crash comes. Neither an unconfirmed finding nor moving the end
   makes one count, and an unconfirmed finding never counts as a finding.
3. What has counted as searched stays searched, with its findings, through restarts and compaction.
   No command but `revoke` takes back either, and it takes exactly what I named.
4. A late or repeated report never hides a gap, and never doubles a finding.
5. Work that a dead, stuck or interrupted worker didn't confirm is handed out again. So stopping,
   pausing or splitting the search never costs me a finding from a worker that keeps the protocol.
6. A range that keeps killing workers is reported as unsearched, and the rest still gets searched.
   But it's given up only if the worker still manages a searched number, which is the run's highest
   new one if it has any. So nothing is given up while none is searched, the search waits while the
   worker fails on that number too, and one passing fault gets nothing harmless given up.
7. Each searched number belongs to exactly one version, which confirmed it and printed any finding
   that it has. No crash, and no lost or damaged line of the journal, credits work to the wrong
   version or makes revoked work count again.
8. A crash leaves `revise`, `revoke` or `until` wholly done or not done at all, and the journal
   sound.
9. Only the journal's very last line can pass for an unfinished write. Any other that can't be read
   is named as damage, and no command erases it.
10. Only one coordinator works in a folder, and no worker outlives it, nor do a worker's programs.
11. No journal that the program makes is writable by every user, whatever the umask.
12. After `start`, my other work gets over nine tenths of a CPU that it shares with the search, where
    the system allows that. The search runs either way, and no other process of mine loses priority.

## Other rules
**Findings**
- A number keeps its first note until it's revoked. So a later version's finding is new only if the
  number has none, whatever the notes say.
- An unconfirmed finding keeps its first note too, even through `--retry`, but a confirmed one has
  its own. It's saved however its worker ends, and is lost if the coordinator is killed before that.

**Workers**
- A worker that prints anything but `found` and `done` lines, a line of over 1 MiB, or a number
  outside its piece is stopped, and nothing more that it says is believed. A last line with no
  newline is ignored, and so is the exit code.
- A worker is asked to surrender only once, and gets SIGCONT too, in case it's suspended.
- If a run's first worker can't be started, the run fails. Later on, it tries again each piece time.
- If other workers search higher during a piece's last trials, those are repeated with the new
  highest number. That's done only once, so that a deadly piece is reported while the search goes on.

**The coordinator**
- Progress is saved about once a second, and whenever a worker ends.
- SIGTERM, SIGINT and SIGHUP stop the coordinator as `stop` does.
- If the pause and the worker count can't be read from controls.json, a run refuses to start.
- If the journal can't be written, or something else changes it, the coordinator exits with an
  error. A journal that's merely removed is written again, even during a pause, with the mode that
  the umask allows, less writing by every user.
- Only the coordinator's own user may use the socket. It takes one line: `status`, `pause`, `resume`,
  `workers N`, `stop`, or `outlook`, which is for `start`. A folder whose relative path is over 90
  bytes has to be named absolutely.
- `start` exits with 0 when it only warns. If the daemon fails while `start` waits, it prints that
  run's log and exits with 1.
- All findings are kept in memory, which peaks at about 450 MB for each million.

**Amending a search**
- `revise`, `revoke` and `until` hold the coordinator's locks, so a run or another of them is refused
  meanwhile. Even a refused one may leave the empty file `lock`.
- `revoke` exits with 1 for any integer that isn't a version, even 0, and with 2 for other text.
- A run after `revise` logs it if, at its end, a worker has ended and the latest version still has no
  number. Surviving a trial on an earlier version's number doesn't give it one.
- If a crash comes just as a trial takes a number over, and that trial's line is lost before the next
  run, it's as if the trial never happened: the number is its first version's, with no finding.
