# Reviews

## 2027-01-06, at 0ebe1a5
I found four bugs. None of them makes a number count as searched that no worker confirmed.

### Bugs, worst first
**1. One passing fault gets the whole rest of the range given up, if it spares the first number.**
This worker, f.sh, needs a file for every number but the trivial 1:

    [ $2 -le 1 ] || [ -e table ] || exit 1; sleep 0.05; echo done $1

The file goes missing for three seconds:

    touch table; nogaps init h 1 200 -- sh f.sh
    (sleep 1; rm table; sleep 3; touch table) &
    nogaps run h --workers 1 --piece-time 1s

- Right: the search waits, and then completes. No number is deadly, and NOTES.md's rule 10 says that
  one passing fault then gets nothing given up. The fault shows, too, since the worker now fails on
  2 to 19, which it had just searched. Without `[ $2 -le 1 ] ||`, the run does complete.
- Seen: `200 = 19 searched + 181 given up + 0 to do`, and exit 3. With a range up to 10^24 and a
  longer fault, all but 19 numbers were given up within six seconds, and the coordinator exited. So
  an unattended search stops until she notices. `--retry` recovers it.
- README.md's account of the trials ("If it manages either") allows this, so it and rule 10 disagree.

**2. Under `start`, the workers don't give way to her other work.** This was on Linux with
`kernel.sched_autogroup_enabled` at 1:

    nogaps init h 1 1000000000000000 -- nogaps sample
    taskset -c 0 nogaps start h --workers 1
    time taskset -c 0 timeout 3 sh -c 'while :; do :; done'

- Right: the loop gets nearly all of the CPU, since SPEC.md asks for "low-priority children". With
  `run` in the background of the same shell, it gets 2.96 s of the 3.
- Seen: it gets 1.50 s, so her own work runs at half speed, though `ps` shows the worker at
  niceness 19.

**3. Damage to several lines at the journal's end passes for one unfinished write.**

    nogaps init h 1 5 -- sh -c 'sleep 0.2; echo found $0 x; echo done $0'
    nogaps run h --workers 1
    sed -i '4,$s/^./x/' h/journal    # spoils the first byte of each of the last four lines
    nogaps audit h; nogaps until h 2

- Right: the audit names lines 4 to 6 as damaged and exits with 1, and `until` refuses. README.md
  says that only the last line is taken for an unfinished write, and "Other damage is named by the
  audit".
- Seen: no `DAMAGED` line, exit 3, and "The journal ends in an unfinished write". Four synced
  findings are missing. `until` then succeeds with no warning, and erases the four lines. Their
  numbers do show as to do, so no gap is hidden.
- Zeroing the last 300 bytes gives the same audit, though that may be impossible to tell from a
  torn write.

**4. After a full `revoke`, the coordinator can freeze for minutes.** It takes a large journal. I
generated one for 1 to 1,200,000, with every tenth number given up and the rest searched. Then:

    nogaps revise h -- sh -c '[ $0 = 1 ] && exit 1; echo done $1'
    nogaps revoke h 1
    nogaps run h --workers 1 & sleep 4; time nogaps stop h

- Right: `stop` answers at once. It takes 2 ms if the new worker doesn't die on 1.
- Seen: `stop` took 119 s. With a third as many given-up numbers, it took 12 s.

### Gaps for the owner to decide
I saw each of these. README.md or NOTES.md names them, except where I say otherwise.
- **A `found` after its `done` can be lost while the audit says "Complete".** README.md blames only
  a crash. A plain `stop` between the two lines does it too, with nothing in the log. So does
  deleting the late finding's journal line, whose number is then not searched again.
- **`until` won't end below a searched number,** so a search that has passed her round number can't
  end there. README.md's way round it hides findings: with one at 250, `revoke h 1 --from 201` and
  `until h 200` leave `findings: 0`, and no hint in the audit that the journal still holds one.
- **One deadly number can stall the search for good,** if the worker also fails on the lowest and
  highest searched numbers. Version 1 searched 1 to 40, and version 2 handles only 42 and up. It was
  never given 42 to 100, and `status` said that it "fails whatever it's given". Rule 6 would have the
  rest searched. A cure for bug 1 has to weigh this case.
- **Many harmless numbers can be given up.** Where only one number in ten survives, a run over 1 to
  10,000 listed 334 of the 1,000 harmless ones as "kept killing workers".
- **An unconfirmed finding leaves no trace if the coordinator is killed** while its worker lives,
  even in the log, and even seconds after it was printed.
- **Too many workers end the daemon, and the next one too.** With 256 open files allowed,
  `workers h 400` succeeds, the daemon exits, and a plain `start` fails on the remembered count.
- **Pieces never grow past one number** if the worker takes over half a piece time to start, and
  nothing warns of it. So it is, too, if a worker lingers after its last `done`, which isn't named.
- **A worker's children can outlive the coordinator,** which isn't named. That takes a SIGKILL of
  the runtime's helper process as well, which `pidof` lists if it's given the program's full path.
  The worker's shell died, and the Python that it had started ran on.
- **A restored backup brings revoked work back,** with the old end, and the audit says "Complete".
- **A folder and a journal that her group can write are run,** with only a warning.
- **`until h 99 > /dev/full` exits with 1, though the end has moved.**

### What else I tried, and found right
- 834 random histories of `run`, `--retry`, `revise`, `revoke` and `until`, with negative numbers,
  deadly runs and up to six workers. Each step's audit matched a separate model.
- Cutting a journal at each byte, and flipping a bit in each. Replacing, emptying, editing and
  removing it during a run, and moving or remaking its folder. A linked folder works, and a journal
  that's linked out of its folder is refused.
- 25 kills aimed at `until` on a journal of a million findings, 60 calls of `until` and `revise` at
  once, a second run with the lock file removed, and a kill of a coordinator whose worker had
  detached children.
- A run with a million findings (6 s, 220 MB), workers that print millions of lines a second, numbers
  of 100,000 digits, and a slow surrender through a shell wrapper.
- Odd numbers (`+7`, `007`, `-0`, `1e3`), and odd names: not UTF-8, very long, `start` and `-`.
- The sample search against Python, around 2^63 and at 10^30, and README.md's own worker.

I didn't try power cuts, failing syncs or a second user.
