# Reviews

The five bugs below have since been fixed. The gaps still stand, except that the owner has settled that
a window that isn't picked still holds a thread back.

## 2027-01-08, at 4b64cfb

Three bugs, all in what's read or measured. None was found in the solver, the plan or `--pick`.

**Tried.** 4,000 random series with picks, marks, cpusets, and isolated and offline processors all
matched a brute-force model written for this review, in exit code, counts, headings, plan and commands.
These also behaved: malformed picks; recordings that were cut short, doubled, linked or piped from
`record`; names with line breaks, escapes, brackets and bad UTF-8; 8,192 processors; 18,000 windows of
500 threads (11 s, 3 GB); a full output disk; and, live, starved threads, a process whose first thread
had ended, and storms of threads, forks and execs. Real cpusets, isolated processors and processors
going offline weren't tried.

### Bugs, worst first

**1. A second `--from` silently drops the first recording, so an overload gets "Fits".**

    echo '{"online":"0-7","threads":[]}' > idle.json
    too-many check --from examples/test-rig.json --from idle.json

- *Right:* judge both, with exit code 1, as `cat` of the two does, or refuse with exit code 2.
  `check --help` says that `--from` will "read one or more recordings", so `--from mon.json --from
  tue.json` is a natural thing to type. NOTES.md lets the later one count only for `--pick`.
- *Seen:* "0 threads on processors 0-7", "Fits" and exit code 0, with nothing on standard error.
  test-rig.json alone is short by 900.

**2. If the tool is paused during a series, a window stretches unannounced and hides a burst.**

Pin a reader that works 6 ms in every 10 to processor 1, and start `check --window 500ms --count 4` on
another. After 0.7 s, stop the tool with SIGSTOP, to stand for Ctrl-Z. Run a busy loop on processor 1 for
one second, wait three more, and let the tool go on.

- *Right:* an overload, or no verdict. NOTES.md says that a window lasts `--window`, or twice the reading
  of the threads, and README.md allows only "a little longer" beyond that.
- *Seen:* "4 windows on processors 0-3: 0 overloaded, 0 in doubt, 4 fitting", "Fits" and exit code 0. One
  window had lasted over 4 s, and nothing says so. Without the pause, two are overloaded, by up to 509.

**3. A worker thread that calls `exec` is charged for work from before the window, which makes up an
overload.**

Pin a process to processor 1. Its first thread only waits. Its second works for 2.5 s, sleeps for 1.5 s
and then execs `sleep 4`. Once the work is over, start the same 60% reader there, and run `check`, so
that the `exec` falls in the window.

- *Right:* "Fits", with a demand of about 600, since that process all but slept through the window. That
  is the answer if the worker sleeps in place of its earlier work.
- *Seen:* `sleep` is listed with RAN 1000, "Demand 1603, capacity 1000, short by 603", a `taskset` command
  for `sleep`, and exit code 1. In two more runs, `record` gave it `"ran":1000` on a processor whose
  `used` was about 600.

### Gaps for the owner to decide

Each was tried, and looks deliberate.

- **A series never mentions uncounted work, or threads that ended.** A 60% reader beside a 200 ms job every
  800 ms lost about a tenth of its running time. One window said "Fits", but warned of the uncounted work
  and of a thread that had ended. `--window 1s --count 4` said just "Fits". So does picking one window with
  1090 uncounted and 40 ended. The tickets give a series that opening, but README.md promised the warning
  in "any report". Should a series warn too?
- **A window that isn't picked can block the whole plan** (the question in NOTES.md). Two threads are on 0-1
  in window 1, and then pinned to 0 with 900 each. `--pick 2-3` says "No added permission can meet the
  remaining 800", though processor 1 is idle. Leaving out a rig's startup is the ticket's first use.
- **In joined recordings, a reused id gets another program's command.** If 2 is an overloaded `logger` on
  Monday, and an idle `brake-ctl` on Tuesday with the same process id and processors, as it could be after
  a reboot, the plan widens `brake-ctl`.
- **A suggestion can be for a processor that's known to be full.** With `"used":[1000,1000,100]`, an overload
  on 0 and only uncounted work on 1, it suggests 1 and not 2, and says that all the demand then fits.
- **Stopping a long `record` loses all of it.** Ctrl-C in the third of five windows writes nothing.
- **A repeated `--pick` drops the earlier list,** while `--fixed` adds up. `--pick 1 --pick 2` says "Fits"
  though window 1 is overloaded. Its first line does say which window was judged.

## 2027-01-08, second review, at d2da625

Two more bugs, both in measuring. The code is the same as in the review above, so its three still stand.

**Tried,** where that review didn't look. Live: threads that take turns on a processor, that change their
processors, that are shut out by a real-time job, or that use SCHED_DEADLINE; processes that end and
aren't reaped; 10,000 threads; and starting the tool by `exec` from an older shell. These behaved:
windows from 1 ns to centuries; odd `--fixed` marks; signals while it measures, reads or plans; closed
input and output; recordings with repeated keys, byte order marks, fractions, empty sets and deep nesting;
a chain of 8,192 overlapping sets (0.1 s); 10,000 windows, each overloaded by a new job (2 s); and 3,000
windows that need 498 threads widened (11 s). Real cpusets, isolated processors and processors going
offline are still untried.

### Bugs, worst first

**1. On a machine with a few hundred threads, two that take turns on a processor are called overloaded.**

Start these three in order, so that their ids rise:

1. `acquire`, pinned to processor 1, which works from 0 to 300 ms of each second on the monotonic clock.
2. A process with 400 threads that only sleep. That made about 550 on the machine, as in README.md.
3. `compress`, pinned to processor 1, which works from 310 to 600 ms of each second.

Then run `taskset -c 3 too-many check --window 200ms --count 20`, a window that README.md recommends.

- *Right:* no overload. The two never want the processor at once, and it's idle 40% of the time. Linux
  counted under 3 ms of waiting for each in 14 s. Two threads can't run for over 1000 of one window on one
  processor. Without the 400 sleepers, the pair was in no group in 60 windows. README.md warns of doubt
  from reading many threads, and of 10 ms steps, but of nothing that grows like this.
- *Seen:* 4 or 5 of the 20 windows overloaded, in each of three runs, as in "Demand 1071, capacity 1000,
  short by 71", with RAN 671 and 400, and WAITED 0 for both. With 2,000 sleepers it was "short by 428",
  with RAN 943 and 485. With 400, and `compress` starting at 300 ms, `record` and `check --from` gave
  "short by 129", a `taskset` command and exit code 1.

**2. The plan widens a process that has ended, if its parent hasn't reaped it yet.**

Pin a reader that works 6 ms in every 10 to processor 1. From a launcher that doesn't wait for its
children, such as Python's `subprocess.Popen`, start `logger` there too. It sleeps for 0.2 s, works for
1 s and exits. Straight after starting it, run `taskset -c 3 too-many check --window 500ms --count 6`.

- *Right:* no suggestion for `logger`, which ended in window 3. Rule 3 in NOTES.md says that a thread
  that's gone by the last window is never widened. If the launcher does wait, the plan widens the reader,
  and says that `logger` "is gone by the last window".
- *Seen:* the only command is `taskset -pc 1-2` for `logger`, whose state is "Z (zombie)", under "all the
  demand fits". That can't help, and the reader is left to meet the next logger on processor 1. With
  `--fixed reader`, it gives the same command, where it should say that no permission can help. A single
  window of 2 s also widens the dead process, and doesn't say that a thread ended.

### Gaps for the owner to decide

Each was tried, and an owner could have wanted it.

- **A thread that changes its processors during a window is judged by its last set alone,** and neither
  README.md nor NOTES.md says so. A logger crowded the 60% reader on processor 1 for 1.75 s of a 2 s
  window, and then widened itself and slept. That got a bare "Fits". One that did its work on processor 2,
  and then moved to 1 and slept, got "short by 469" and a command, though neither thread had waited.
  Should a set that differs at the two ends of a window put it in doubt?
- **SCHED_DEADLINE threads that end each job with `sched_yield` count as a whole processor each.** That's
  the usual way to write one. Linux counts the rest of each period as waiting, and all waiting is demand.
  Five that each ran under 2% of the time, and made every period, overloaded four nearly idle processors
  by 1004. With three, a real overload on processor 1 got "No processor has time to spare" and no plan.
  README.md warns only of control groups' quotas.
- **What happens in windows that aren't picked can overload one that is.** NOTES.md counts a thread as a
  whole processor if it's still shut out a window later. A SCHED_FIFO backup started in the last fifth of
  window 3, of 200 ms, beside a 10% reader. If the backup lasts 0.15 s, `--pick 1-3` says "Fits". If it
  lasts 0.7 s, the reader has WAITED 918 in window 3, which is then "short by 222". Leaving out a backup is
  one of the ticket's uses, and README.md doesn't mention this rule.
