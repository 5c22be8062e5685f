# Reviews
Bugs 1, 2, 3 and 5 have since been mended. Bugs 4 and 6 haven't.

## 2027-01-06, at 0ebe1a5
I found four bugs. None of them makes a number count as searched that no worker confirmed.

### Bugs, worst first
**1. One passing fault gets the whole rest of the range given up, if it spares the first number.**
This worker, f.sh, needs a file for every number but the trivial 1:

    [ $2 -le 1 ] || [ -e table ] || exit 1; sleep 0.05; echo done $1

The file goes missing for three seconds:

    touch table; nogaps init h 1 200 -- sh f.sh
    (sleep 1; rm table; sleep 3; touch table) &
    nogaps run h --workers 1 --piece-time 1s

- Right: the search waits, and then completes. No number is deadly, and NOTES.md's rule 10 says that
  one passing fault then gets nothing given up. The fault shows, too, since the worker now fails on
  2 to 19, which it had just searched. Without `[ $2 -le 1 ] ||`, the run does complete.
- Seen: `200 = 19 searched + 181 given up + 0 to do`, and exit 3. With a range up to 10^24 and a
  longer fault, all but 19 numbers were given up within six seconds, and the coordinator exited. So
  an unattended search stops until she notices. `--retry` recovers it.
- README.md's account of the trials ("If it manages either") allows this, so it and rule 10 disagree.

**2. Under `start`, the workers don't give way to her other work.** This was on Linux with
`kernel.sched_autogroup_enabled` at 1:

    nogaps init h 1 1000000000000000 -- nogaps sample
    taskset -c 0 nogaps start h --workers 1
    time taskset -c 0 timeout 3 sh -c 'while :; do :; done'

- Right: the loop gets nearly all of the CPU, since SPEC.md asks for "low-priority children". With
  `run` in the background of the same shell, it gets 2.96 s of the 3.
- Seen: it gets 1.50 s, so her own work runs at half speed, though `ps` shows the worker at
  niceness 19.

**3. Damage to several lines at the journal's end passes for one unfinished write.**

    nogaps init h 1 5 -- sh -c 'sleep 0.2; echo found $0 x; echo done $0'
    nogaps run h --workers 1
    sed -i '4,$s/^./x/' h/journal    # spoils the first byte of each of the last four lines
    nogaps audit h; nogaps until h 2

- Right: the audit names lines 4 to 6 as damaged and exits with 1, and `until` refuses. README.md
  says that only the last line is taken for an unfinished write, and "Other damage is named by the
  audit".
- Seen: no `DAMAGED` line, exit 3, and "The journal ends in an unfinished write". Four synced
  findings are missing. `until` then succeeds with no warning, and erases the four lines. Their
  numbers do show as to do, so no gap is hidden.
- Zeroing the last 300 bytes gives the same audit, though that may be impossible to tell from a
  torn write.

**4. After a full `revoke`, the coordinator can freeze for minutes.** It takes a large journal. I
generated one for 1 to 1,200,000, with every tenth number given up and the rest searched. Then:

    nogaps revise h -- sh -c '[ $0 = 1 ] && exit 1; echo done $1'
    nogaps revoke h 1
    nogaps run h --workers 1 & sleep 4; time nogaps stop h

- Right: `stop` answers at once. It takes 2 ms if the new worker doesn't die on 1.
- Seen: `stop` took 119 s. With a third as many given-up numbers, it took 12 s.

### Gaps for the owner to decide
I saw each of these. README.md or NOTES.md names them, except where I say otherwise.
- **A `found` after its `done` can be lost while the audit says "Complete".** README.md blames only
  a crash. A plain `stop` between the two lines does it too, with nothing in the log. So does
  deleting the late finding's journal line, whose number is then not searched again.
- **`until` won't end below a searched number,** so a search that has passed her round number can't
  end there. README.md's way round it hides findings: with one at 250, `revoke h 1 --from 201` and
  `until h 200` leave `findings: 0`, and no hint in the audit that the journal still holds one.
- **One deadly number can stall the search for good,** if the worker also fails on the lowest and
  highest searched numbers. Version 1 searched 1 to 40, and version 2 handles only 42 and up. It was
  never given 42 to 100, and `status` said that it "fails whatever it's given". Rule 6 would have the
  rest searched. A cure for bug 1 has to weigh this case.
- **Many harmless numbers can be given up.** Where only one number in ten survives, a run over 1 to
  10,000 listed 334 of the 1,000 harmless ones as "kept killing workers".
- **An unconfirmed finding leaves no trace if the coordinator is killed** while its worker lives,
  even in the log, and even seconds after it was printed.
- **Too many workers end the daemon, and the next one too.** With 256 open files allowed,
  `workers h 400` succeeds, the daemon exits, and a plain `start` fails on the remembered count.
- **Pieces never grow past one number** if the worker takes over half a piece time to start, and
  nothing warns of it. So it is, too, if a worker lingers after its last `done`, which isn't named.
- **A worker's children can outlive the coordinator,** which isn't named. That takes a SIGKILL of
  the runtime's helper process as well, which `pidof` lists if it's given the program's full path.
  The worker's shell died, and the Python that it had started ran on.
- **A restored backup brings revoked work back,** with the old end, and the audit says "Complete".
- **A folder and a journal that her group can write are run,** with only a warning.
- **`until h 99 > /dev/full` exits with 1, though the end has moved.**

### What else I tried, and found right
- 834 random histories of `run`, `--retry`, `revise`, `revoke` and `until`, with negative numbers,
  deadly runs and up to six workers. Each step's audit matched a separate model.
- Cutting a journal at each byte, and flipping a bit in each. Replacing, emptying, editing and
  removing it during a run, and moving or remaking its folder. A linked folder works, and a journal
  that's linked out of its folder is refused.
- 25 kills aimed at `until` on a journal of a million findings, 60 calls of `until` and `revise` at
  once, a second run with the lock file removed, and a kill of a coordinator whose worker had
  detached children.
- A run with a million findings (6 s, 220 MB), workers that print millions of lines a second, numbers
  of 100,000 digits, and a slow surrender through a shell wrapper.
- Odd numbers (`+7`, `007`, `-0`, `1e3`), and odd names: not UTF-8, very long, `start` and `-`.
- The sample search against Python, around 2^63 and at 10^30, and README.md's own worker.

I didn't try power cuts, failing syncs or a second user.

## 2027-01-06, a second review, at 772c7b5
The code is the same as above. I looked where that review didn't, mostly at signals, a worker's
surroundings and failing disks, and found two more bugs. The first loses a finding with no warning.

### Bugs, worst first
**5. Asking a worker to surrender also kills the programs that it's running. So a finding can be lost
while the audit says "Complete".** This worker, w.sh, has another program test each number. On
SIGTERM it finishes its number, prints `done` and exits, as README.md asks:

    trap 'stop=1' TERM
    for n in $(seq $1 $2); do
      if sh check.sh $n; then echo found $n; fi
      echo done $n
      [ -z "$stop" ] || exit
    done

The only counterexample is 41, which takes five seconds to test:

    echo '[ $1 = 41 ] && sleep 5' > check.sh
    nogaps init h 1 100 -- sh w.sh
    nogaps run h --piece-time 1s

- Right: `findings: 1`, as with the default piece time. SPEC.md and README.md say that the worker is
  signaled, and say nothing of its children. Run by hand and sent SIGTERM during 41, this worker
  prints `found 41` and then `done 41`.
- Seen, in four runs of four: `findings: 0`, "Complete: searched 1 to 100 with no gaps" and exit 0.
  check.sh died of SIGTERM, and the worker took that for a "no". There's no `unconfirmed:` line.
- With the default options, a plain `stop` during 41 loses it too. So does `pause`, with README.md's
  Python worker changed to test `subprocess.run(…).returncode == 0`. Running check.sh under `setsid`
  doesn't shield it.
- A slow number is the likeliest to be interrupted, and may well be the counterexample. A worker
  could tell a killed test from a "no", but nothing warns her that the coordinator kills it.
- It also spoils a surrender through a pipeline. In `python3 … | tee -a copy`, Python's last `done`
  met a broken pipe, so none of its piece counted. That only wastes work.
- A cure has to weigh a shell wrapper that doesn't pass the signal on to the real worker.

**6. Just after a large given-up stretch, pieces ignore the measured speed.** This only wastes time.
Version 1 fails above 1000. Version 2 manages about 90 numbers a second, and reports only at the end:

    echo '[ $1 -le 1000 ] && echo done $(($2 < 1000 ? $2 : 1000))' > old.sh
    echo 'n=$1; while [ $n -le $2 ]; do sleep 0.01; n=$((n + 1)); done; echo done $2' > new.sh
    nogaps init h 1 1000000000000 -- sh old.sh; nogaps run h
    nogaps revise h -- sh new.sh; nogaps until h 2000000000000
    timeout 150 nogaps run h --workers 1 --piece-time 1s & sleep 60; nogaps status h

- Right: about 5,300 new numbers in that minute, as in a new folder for just the new numbers. SPEC.md
  has pieces sized "from measured speed", and none of these numbers is deadly.
- Seen: 19. The first piece had nearly 10^12 numbers, and `status` said `piece size: 1` beside one of
  1.9 million. It recovered after about 95 piece times, which would be over 45 minutes at the
  default. With four workers, it lost only about a seventh of the first 20 seconds' work.

### More gaps for the owner to decide
I saw each of these. Neither README.md nor NOTES.md names them, except where I say so.
- **If the coordinator's standard error breaks, harmless numbers are given up.** A worker that logs
  a line at every 50th number dies there, under `run h 2>&1 | head -1` or, in Python, `2>/dev/full`.
  The run carries on, and lists 100, 150 and so on as "kept killing workers". `--retry` recovers
  them. This is another way to bug 1's breach of rule 10.
- **A copied project still runs the original's worker.** After `cp -a a b` and an edit to b/w.sh, a
  run in b used a/w.sh, and said "Complete". NOTES.md has that rule, but the audit shows only
  `worker: sh w.sh`, with no folder.
- **Another search's journal lines count in this one,** if they fit its range. With them appended, a
  search whose worker is `false` was "Complete". The message about damage suggests restoring lines
  from a backup, and the wrong backup wouldn't be noticed.
- **A `pause` that can't be saved ends the coordinator.** I made controls.json a folder. `pause` says
  only that "the coordinator ended without answering".
- **A removed socket isn't made again.** `stop` then says that no coordinator answers, and `start`
  that one is working. SIGTERM still stops it.
- **`start` on a paused search says only "started as process N",** though nothing will be searched.
  The pause is named in the log and by `status`.
- **A shared lock on the journal freezes the coordinator.** Under `flock -s h/journal sleep 8`,
  `stop` waited until the lock was gone.

### What else I tried, and found right
- An I/O error injected into each sync of a short run, once and from several points on, and into the
  journal's rename. Each run that met one exited with 1, every searched number had its finding, and
  the next run completed.
- A journal with a single line of 1.1 GB, and 300,000 findings printed in answer to SIGTERM.
- About 60,000 workers and 2,000 calls of `status` in one run, with no growth in memory or open
  files, while the program's own file was replaced.
- Workers that stop themselves, close their output, run `kill 0`, or die at random on 30% of numbers.
  A missing interpreter, a script with no `#!`, and a relative command run from another folder.
- `nohup`, closed standard streams, suspending the coordinator for longer than the patience, and
  `touch`, `chmod` and `ln` on a live journal. Workers get her environment and no stray open files.
- Notes with NUL, CR, escapes and invalid UTF-8, empty bounds for `revoke`, and times of 1ms to
  100,000 days.
- Garbled, cut-off and abandoned requests on the socket, and a `status` reply of 3.9 MB.

I didn't try real power cuts or a second user, which this machine doesn't allow.
