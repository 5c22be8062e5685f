# Notes

## Rules that must always hold
1. The audit accounts for every number of my range exactly once: searched, given up or still to do.
2. A number counts as searched only if a worker said so, and only once that and its findings are on
   disk together, whenever the crash comes.
3. What has counted as searched stays searched, with its findings, through restarts and compaction.
   No command but `revoke` takes back either, and it takes exactly what I named.
4. A late or repeated report never hides a gap, and never doubles a finding.
5. Work that a dead, stuck or interrupted worker didn't confirm is handed out again.
6. A range that keeps killing workers is reported as unsearched, and the rest still gets searched.
   But while the worker fails its trial on what's searched too (rule 10), the search waits.
7. Only one coordinator works in a folder, and no worker outlives it, nor do a worker's programs.
8. An unconfirmed finding never makes a number searched, and never counts as a finding.
9. No number is newly given up while none is searched. This comes before rule 6.
10. If no number is deadly, one passing fault gets nothing given up, even at the start. Once a run
    has newly searched some numbers, a piece is given up only if the worker still manages the
    highest of them. A fault that spares that number can't be told from deadly numbers. Until the
    run has searched one, nor can a fault that spares the lowest or the highest searched number.
11. Each searched number belongs to exactly one version, which confirmed it and printed any finding
    that it has.
12. No crash, and no lost or damaged line of the journal, makes revoked work count again or credits
    work to the wrong version.
13. A crash leaves `revise`, `revoke` or `until` wholly done or not done at all, and the journal
    sound.
14. Moving the end never makes a number count as searched that no worker confirmed.
15. Stopping, pausing or splitting the search never costs me a finding from a worker that keeps the
    protocol.
16. Only the journal's very last line can pass for an unfinished write. Any other that can't be read
    is named as damage, and no command erases it.
17. No journal that the program makes is writable by every user, whatever the umask.
18. After `start`, my other work gets over nine tenths of a CPU that it shares with the search, where
    the system allows that. The search runs either way, and no other process of mine loses priority.

## Other rules
- A number has one finding, and keeps the first note that was recorded for it, until it's revoked.
  So a later version's finding is new only if the number has none, whatever the notes say.
- An unconfirmed finding keeps its first note too, even through `--retry`, but a confirmed one has
  its own. It's saved however its worker ends, and is lost if the coordinator is killed before that.
- A worker that prints any other line, one of over 1 MiB, or a number outside its piece is stopped,
  and nothing more that it says is believed. A last line with no newline is ignored.
- A worker is asked to surrender only once, and gets SIGCONT too, in case it's suspended.
- If other workers search higher during a piece's last trials, those are repeated with the new highest
  number. That's done only once, so that a deadly piece is reported while the search goes on.
- A worker's exit code doesn't matter. Only its `done` lines do.
- Version 1 runs in the folder where `init` ran. A range's first number can't be changed, and a
  version can't be changed or removed. Runs use the latest version even if all its work is revoked.
- `revoke` exits with 1 for any integer that isn't a version, even 0, and with 2 for other text.
- `revise`, `revoke` and `until` hold the coordinator's locks, so a run or another of them is refused
  meanwhile. Even a refused one may leave the empty file `lock`. None of them reads controls.json.
- `until` with the present last number doesn't write the journal, but is refused where `revise` is.
- A number that leaves the range and later joins it again is to do, even if it had been given up.
  Any unconfirmed finding on it is kept, and is listed only while the number is in the range.
- Surviving a trial on an earlier version's number doesn't end `start`'s wait or stop its warning,
  unless the number becomes the latest version's. A run after `revise` logs it if, at its end, a
  worker has ended and the latest version still has no number.
- If a crash comes just as a trial takes a number over, and that trial's line is lost before the next
  run, it's as if the trial never happened: the number is its first version's, with no finding.
- Progress is saved about once a second, and whenever a worker ends.
- A pause and the worker count outlast a restart. The other options apply to one run.
- If the pause and the worker count can't be read from controls.json, a run refuses to start.
- SIGTERM, SIGINT and SIGHUP stop the coordinator as `stop` does. It also exits when nothing is left
  to do.
- `start` exits with 0 when it only warns. If the daemon fails while `start` waits, it prints that
  run's log and exits with 1.
- If a run's first worker can't be started, the run fails. Later on, it tries again each piece time.
- If the journal can't be written, or something else changes it, the coordinator exits with an
  error. A journal that's merely removed during a run is written again, even during a pause. It
  gets the mode that the umask allows, less writing by every user. Workers get the umask unchanged.
- The journal names the command that runs, so `run` and `start` refuse a folder that's another
  user's, or that any user can write in. They also refuse a journal whose mode lets any user write
  it, whatever the folder's mode.
- Only the coordinator's own user may use the socket. It takes one line: `status`, `pause`, `resume`,
  `workers N`, `stop`, or `outlook`, which is for `start`. A folder whose relative path is over 90
  bytes has to be named absolutely.
- All findings are kept in memory, which peaks at about 450 MB for each million.
