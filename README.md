# nogaps
nogaps is for anyone who hunts through a huge range of integers for a counterexample, and wants to
state exactly how far they looked. You give it a range and a *worker*, which is a command of yours
that searches a piece of that range. Its *coordinator* hands out the pieces, and writes what the
workers confirm to a *journal*. So a search can run for months, through kills and power cuts, and an
*audit* of the journal accounts for every number: searched, given up or still to do.

## Run a search
nogaps runs on Linux. Build it with `stet release -o out/nogaps`, and put out/ on your PATH.

It comes with a sample worker, `nogaps sample`. Here that looks for the numbers up to a million whose
Collatz sequence hasn't fallen below them after 280 steps. `init` sets the search up in the folder
hunt, `run` carries it out, and `audit` reports on it. It all takes less than a second.

```console
$ nogaps init hunt 1 1000000 -- nogaps sample --steps 280
$ nogaps run hunt --workers 1
found 381727 stays up for 280 steps
found 626331 stays up for 280 steps
found 667375 stays up for 280 steps
found 704623 stays up for 280 steps
findings: 4
numbers: 1000000 = 1000000 searched + 0 given up + 0 to do
Complete: searched 1 to 1000000 with no gaps.
$ nogaps audit hunt
range: 1 to 1000000
worker: nogaps sample --steps 280

searched: 1 to 1000000

found: 381727 stays up for 280 steps
found: 626331 stays up for 280 steps
found: 667375 stays up for 280 steps
found: 704623 stays up for 280 steps
findings: 4
numbers: 1000000 = 1000000 searched + 0 given up + 0 to do
Complete: searched 1 to 1000000 with no gaps.
```

The range includes both ends, which may be negative and of any size. For a search of your own,
[write a worker](#writing-a-worker), and for a long one, use `start` in place of `run`.

## What you can rely on
nogaps believes your worker, so nothing here says that its answers are right.

These rules are proved:
- A run counts a number as newly searched only if a worker that was given it said that it was done,
  and only after that has been added to the journal and synced.
- A late or repeated report never hides a gap, and never doubles a finding.
- What's searched stays searched for the whole of a run. `revoke` takes back exactly what you name,
  and `revise` and `until` take back nothing.
- Given what it has read from the journal, the audit counts each number once, and says "Complete"
  exactly when every number is searched.

The steps around those rules are only tested. They include starting workers and reading their
output, reading the journal's file, and what a crash leaves on the disk. So is all that keeps a
search going, such as handing work out again and narrowing down the numbers that kill workers.

The rest of this page has the details, and ends with the known [limits](#limits) and
[exactly what's proved](#exactly-whats-proved).

## Running and watching
| Command | What it does |
|-|-|
| `nogaps run hunt` | Searches in the foreground |
| `nogaps start hunt` | Searches as a daemon, which logs to hunt/log |
| `nogaps status hunt` | Shows the coordinator's progress |
| `nogaps workers hunt 2` | Changes the number of workers |
| `nogaps pause hunt` | Has the workers report and exit, and starts no more |
| `nogaps resume hunt` | Carries on after a pause |
| `nogaps stop hunt` | Saves the workers' progress, and ends the coordinator |

After a stop, a kill or a power cut, `run` or `start` carries on from the journal. A pause and the
worker count outlast a restart, and the other options apply to one run.

| Option | Default | Meaning |
|-|-|-|
| `--workers N` | one for each CPU | How many workers run at once |
| `--piece-time` | 30s | How long a piece should take. Keep it well above your worker's start-up time |
| `--grace` | 10s | How long a worker has to answer SIGTERM before it's killed |
| `--patience` | 10m | How long a single number may take. Raise it if yours can take longer |
| `--retry` | | Try again what was given up, as after mending the worker |

`run` exits with 0 if it finished or was asked to stop, and with 3 if all that's left was given up.
For every command, an error is 1, as is a damaged journal, and a wrong command line is 2.

`start` checks that a new worker works. While no number belongs to the worker's latest version, it
waits up to two seconds for one, unless the search is paused. If a worker has ended by then and
there's still none, it warns you to look at the log.

The search gives way to your other work. Workers run at niceness 19, and before `start` returns, it
lowers the daemon's whole session to 19 too, since Linux may share a CPU between sessions first. So
on a busy machine, the daemon is slower to answer, above all while it replaces a large journal.

The journal names the command that runs, so `run` and `start` refuse a folder that's another user's,
and a folder or a journal that any user can write.

## Reading the audit
The audit needs only the journal, and can run at any time. It exits with 0 if the whole range is
searched, and with 3 if not. For an unfinished search, it looks like this:

    range: 1 to 100
    worker: ./search

    searched: 1 to 40
    UNSEARCHED (kept killing workers): 41
    searched: 42 to 60
    UNSEARCHED (still to do): 61 to 100

    found: 9 an optional note
    unconfirmed: 41 another note
    findings: 1
    numbers: 100 = 59 searched + 1 given up + 40 to do
    Incomplete: searched 1 to 40 with no gaps, but not 41.

An `unconfirmed:` line is a finding that a worker printed and never confirmed, perhaps because that
very number killed it, or one that you revoked. It doesn't count, and it goes once the number is
searched.

## Writing a worker
Your command is started once for each piece, with the piece's first and last numbers as two more
arguments. It prints lines of two kinds, and sends anything else to standard error:

- `found N NOTE` says that N is a finding. The note is optional.
- `done N` says that the piece is searched through N, and every finding up to N has been printed.
  Print it every second or so, and at the end. Nothing counts until a `done` covers it.

On SIGTERM, it should print its last `done` and exit, which surrenders the rest of the piece.

```python
import signal, sys
first, last = map(int, sys.argv[-2:])
signals = []
signal.signal(signal.SIGTERM, lambda *_: signals.append(1))
for n in range(first, last + 1):
    if n > 1 and pow(2, n - 1, n * n) == 1:
        print("found", n, "meets Wieferich's condition")
    if signals or n == last or n % 100_000 == 0:
        print("done", n, flush=True)
        if signals:
            break
```

SIGTERM goes only to the process that your command starts. The programs that it runs go on
undisturbed until it exits or its grace is over, and then all are killed together. So a wrapper that
dies of the signal takes the real worker with it, and what that hadn't confirmed is handed out again.
To avoid that, end the wrapper with `exec`, as in `exec python3 search.py "$@"`, or have it pass
SIGTERM to the worker alone and wait for it. Don't pass it to a whole process group, as `timeout`
does without `--foreground`, since a worker may take a killed test for a "no".

## When a worker is slow or dies
A worker that takes three piece times, or one while others are idle, is sent SIGTERM, and its
remainder is split in two.

If a worker ends without confirming anything, its piece is put through trials of one number each:
1. Six samples from the piece are tried. If any survives, the piece is halved and handed out again.
2. The worker is given the highest number that this run has newly searched. Until there is one, it's
   given the lowest that's searched, and if that fails, the highest. If it doesn't manage, the fault
   isn't the piece's, so the search waits and keeps trying.
3. Both ends of the piece are tried again. If they both die, the piece is given up.

Until some number is searched, nothing is given up, since the worker may simply be broken. The
search tries further and further along, and comes back once a number is confirmed. If the whole
range has been tried and none is, `run` says so and exits with 1, and the range is still to do.

## Amending a search
Three commands amend a search between runs. Each refuses a folder in which a coordinator is working,
even a paused one, and a folder or a journal that `run` would refuse.

    nogaps revise hunt --note "overflow mended" -- sh new.sh
    nogaps revoke hunt 1 --from 30
    nogaps until hunt 200

### `revise` records a new version of the worker
**Edits to the worker's files go unnoticed,** so use `revise` whenever you change it, even if the
command is the same. The command given to `init` is version 1. Runs always use the latest version,
in the folder where its `init` or `revise` ran.

A searched number belongs to the version that first searched it. If a later one is tried on it and
confirms a new finding there, it becomes that version's. The audit shows whose each is:

    range: 1 to 100
    version 1: sh old.sh
    version 2: sh new.sh (overflow mended)

    searched by version 1: 1 to 29
    searched by version 2: 30 to 100

### `revoke` puts a version's numbers back to do
`--from` and `--to` are inclusive, and default to the range's ends. `revoke` says how many numbers
and findings it took. Those findings become unconfirmed, and once a number is searched again, only
the new answer counts. You can revoke the latest version too, and what it searches afterwards
counts. What's given up stays so until `--retry`.

### `until` moves the range's end
Name a new last number, as often as you like, to go further or to finish sooner. `until` prints the
new range, and starts no worker. It refuses to end below the first number or **below a number that's
searched**. So to end at 200 when version 1 has gone past it, first run
`nogaps revoke hunt 1 --from 201`.

Numbers that join the range are to do, even if they were once given up. The audit lists nothing past
the end, but any unconfirmed findings there are kept, and listed again if their numbers rejoin.

## The journal
hunt/journal is text, so you can check it with tools of your own, as test/chaos.py does. Each line
is a CRC-32 in hex, a space and a JSON record.

The first line has the present range, version 1's command and folder, and any later versions in
`revisions`, oldest first:

    {"search":{"range":{"first":"1","last":"99"},"command":["./old"],"folder":"/a","revisions":[{"command":["./new"],"folder":"/b","note":"mended"}]}}

A later line has completions along with their findings, and is synced before it counts. A completion
names its version, unless that's 1. If several cover a number, it belongs to the first that has a
finding for it, or else to the first of all.

    {"changes":[{"searched":{"span":{"first":"1","last":"10"},"found":{"7":"seven"}}}]}
    {"changes":[{"searched":{"span":{"first":"11","last":"40"},"found":{},"version":2}}]}

The other lines have what's given up, the findings that a worker left unconfirmed when it ended, and
the unconfirmed findings that `until` left past the end:

    {"changes":[{"given_up":{"first":"41","last":"41"}}]}
    {"changes":[{"unconfirmed":{"41":"a counterexample"}}]}
    {"unconfirmed_past_end":{"123":"another"}}

At each start, and whenever it has doubled and grown by 1 MiB, the journal is atomically replaced by
a snapshot. That has a line for each stretch, then the unconfirmed findings, and then
`"end_of_snapshot"`. It's also replaced by `revise`, `revoke` and `until`, and just after a trial has
taken a number over. So revoked work is in no completion, and losing a line can't bring it back.

If the very last line was added after the snapshot and can't be read, it's taken for an unfinished
write, and dropped. Any other line that can't be read is damage, which the audit names, and which
stops every command that would write the journal. Whole lines that are missing aren't noticed, so
you can delete any but the first, and its numbers are searched again.

Journals from older builds still open, and work from before there were versions is version 1's. A
build from before `revise` can't read `revisions`, and one from before `until` takes
`unconfirmed_past_end` for damage.

## Limits
**Workers**
- Nothing is searched twice to compare the answers.
- A `found` after its `done` is recorded, with a warning in the log, but a crash or a `stop` between
  the two lines can lose it.
- A copied project still runs the original's worker, since the journal has that one's folder.
- A worker's programs outlive a SIGKILL of both the coordinator and the runtime's helper process.
- The worker count has no limit, but too many for the open files allowed can end a run.

**Giving up.** `--retry` takes up any harmless numbers again.
- Narrowing goes by samples. That's exact for one deadly number and for an unbroken run of them, but
  harmless numbers among deadly ones may be given up too.
- A fault that spares the highest number that the run has newly searched can't be told from deadly
  numbers, so it can get harmless ones given up. Until the run has searched one, so can a fault that
  spares the lowest or the highest searched number.
- If the coordinator's standard error breaks, a worker that logs can get harmless numbers given up.

**Delays**
- If the worker never again manages the run's highest new number, the search may wait for good at
  the next deadly one. `status` says that it's waiting. Stop it and start it again to carry on.
- A worker that fails on both ends of what's searched can stall the search at a deadly number.
- Just after a large given-up stretch, pieces ignore the measured speed, which wastes time.
- If you revoke all that's searched while very many stretches are given up, and the worker then dies
  before it confirms a number, the coordinator can freeze for minutes.
- A shared lock on the journal, such as `flock -s` takes, holds the coordinator up until it's gone.

**The folder and the journal**
- Your group's access only gets a warning, though anyone in the group may then be able to change the
  command, or the record of what was searched.
- A removed socket isn't made again, but SIGTERM still stops the coordinator.
- A `pause` that can't be saved ends the coordinator.
- Lines from another search's journal count in this one, if they fit its range.
- The journal keeps no history of revocations. If you restore it, or any of its lines, from a backup
  made before a `revoke`, you have to revoke again. A restored journal also has the end that it had.
- If `revise`, `revoke` or `until` fails after it has replaced the journal, because the last sync
  fails or it can't print, it exits with 1 though the change may stand. The audit shows whether it
  does.
- If a crash leaves what looks like several lines at the journal's end, all but the last are called
  damage, and you have to delete them to go on. And damage that wipes out the newlines between the
  last lines makes one line of them, which passes for an unfinished write.
- The audit writes nothing, so it can't tell if a line is only in memory. That takes a failed sync,
  after which the coordinator is killed, or can neither cut the line off nor write the journal
  afresh. A power cut then puts that line's numbers back to do.

**Giving way.** With `kernel.sched_autogroup_enabled` at 1, niceness counts only within a session.
- `start` lowers the daemon's by having /bin/sh write to /proc/PID/autogroup, which then shows
  `nice 19`. Where the system won't allow that, or `start` gets SIGKILL first, the search still runs,
  with no warning, and may take as much of a CPU as any other session.
- `run` never lowers its session, which may hold other work of yours. So it gives way only to work in
  its own session: not to another terminal's, and under `setsid` to none. Use `start` for that.
- A program that a worker puts in a session of its own doesn't give way either, and Linux's control
  groups can override all of this.

## Exactly what's proved
`stet prove --list-claims` lists the claims behind these sentences. That each command gets the
numbers and options that you typed is only tested.

**From a worker to the ledger,** which is the coordinator's record of what counts:
- A number becomes searched only if a worker that was given it said `done` for it, and a finding is
  recorded only if a worker printed it, with that note, and that same worker said `done` for it. So
  neither an unconfirmed finding nor giving up makes a number searched, or adds a finding.
- No number is newly given up while none is searched.
- Unless the run fails, each save puts in the ledger all that workers have confirmed so far, along
  with each finding that they've printed for those numbers.
- Nothing new counts until its line has been added to the journal, and a sync has then succeeded.
  A run records nothing new about a number outside the range.
- A run starts with exactly the searched numbers and findings that were read from the journal, even
  with `--retry`. They stay, with the same notes, for the whole run. Unconfirmed findings keep their
  notes too.
- What a run newly searches or finds belongs to the latest version. Every other number stays with
  the version that was read from the journal.

These proofs start from the coordinator's own record of each worker's piece, and of the lines that
it accepted from that worker. So these steps are only tested:
- Starting the latest version's command, with exactly that piece's first and last numbers.
- Reading and parsing every line, telling whose it is, and ignoring a worker after a bad line.
- When saves happen, and that a worker's unconfirmed findings reach the journal when it ends.

**The ledger:**
- Each number of the range is in exactly one stretch, and each finding is on a searched number.
- A worker's report makes exactly its own numbers searched, however late or repeated it is. It loses
  no finding, and a number that's found again keeps its first note. Giving up and retrying never
  change what's searched or found.
- Each searched number belongs to exactly one version: the first to confirm a finding on it, or else
  the first to search it.

**Revising and revoking,** from what they read in the journal to what they give it to write:
- `revise` adds its version after the others, and leaves the ledger as it was.
- `revoke` puts back to do exactly the named version's numbers within the bounds. Their findings
  become unconfirmed, with the same notes, and they have no other unconfirmed finding. Every other
  number keeps its state, its version and its notes. No other command revokes.

Their refusals and the counts that `revoke` prints are only tested.

**Moving the end,** from what `until` reads in the journal to what it gives it to write:
- The range ends at the number that you named, and keeps its first number and its versions.
- Exactly the same numbers are searched, by the same versions and with the same findings. A number
  that stays in the range keeps its state, and one that joins it is to do.
- Each unconfirmed finding is kept with its note, even past the end.
- An end is refused as too low exactly when it's below the first number, or below a searched one.
- If `until` succeeds, it has written the journal, unless you named the end that it already had.

The other refusals and what `until` prints are only tested.

**The journal:**
- When the journal is replaced, its `changes` records say exactly what the ledger does, with each
  finding in the same record as its number and its version. They keep the unconfirmed findings of
  just the range's unsearched numbers.
- The JSON of each `changes` record reads back as what was written.

Joining the records into a file and reading it back are only tested. That includes the first line,
which has the range and the versions, the line of unconfirmed findings past the end, checksums,
unfinished writes and damage. What a crash or a power cut leaves on the disk is only tested too, as
is that a lost line neither brings revoked work back nor gives a number to another version.

**The audit,** given the ledger that it read from the journal:
- Its last line says "Complete" exactly when every number is searched. Otherwise it names the lowest
  number that isn't, and all that it calls searched is.
- Each count in the `numbers:` line is what you'd get by going through the range one number at a
  time, and the three add up to its size.
- It exits with 0 only if every number is searched and no line was found damaged.

Its lists of versions, stretches, findings and unconfirmed findings are only tested.

**Starting:** the process that `start` names is one that it found listening on a socket. That
it's the coordinator which `start` launched for your folder is only tested.

All the rest is only tested too: that unconfirmed work is handed out again and the search ends,
sizing, splitting, narrowing, that a passing fault gets nothing given up, that a surrender leaves a
worker's programs alone, giving way to your other work, `start`'s wait and warning, the lock, who
may use the folder, the journal and the socket, the log and the sample search. The tests run the
real program on a simulated machine with kills, power cuts, failing disks and a second user, and the
scripts in test/ use real processes and signals. `stet test --scripts` runs them all.
