# Reviews

## 2027-01-08, at 4b64cfb

Three bugs, all in what's read or measured. None was found in the solver, the plan or `--pick`.

**Tried.** 4,000 random series with picks, marks, cpusets, and isolated and offline processors all
matched a brute-force model written for this review, in exit code, counts, headings, plan and commands.
These also behaved: malformed picks; recordings that were cut short, doubled, linked or piped from
`record`; names with line breaks, escapes, brackets and bad UTF-8; 8,192 processors; 18,000 windows of
500 threads (11 s, 3 GB); a full output disk; and, live, starved threads, a process whose first thread
had ended, and storms of threads, forks and execs. Real cpusets, isolated processors and processors
going offline weren't tried.

### Bugs, worst first

**1. A second `--from` silently drops the first recording, so an overload gets "Fits".**

    echo '{"online":"0-7","threads":[]}' > idle.json
    too-many check --from examples/test-rig.json --from idle.json

- *Right:* judge both, with exit code 1, as `cat` of the two does, or refuse with exit code 2.
  `check --help` says that `--from` will "read one or more recordings", so `--from mon.json --from
  tue.json` is a natural thing to type. NOTES.md lets the later one count only for `--pick`.
- *Seen:* "0 threads on processors 0-7", "Fits" and exit code 0, with nothing on standard error.
  test-rig.json alone is short by 900.

**2. If the tool is paused during a series, a window stretches unannounced and hides a burst.**

Pin a reader that works 6 ms in every 10 to processor 1, and start `check --window 500ms --count 4` on
another. After 0.7 s, stop the tool with SIGSTOP, to stand for Ctrl-Z. Run a busy loop on processor 1 for
one second, wait three more, and let the tool go on.

- *Right:* an overload, or no verdict. NOTES.md says that a window lasts `--window`, or twice the reading
  of the threads, and README.md allows only "a little longer" beyond that.
- *Seen:* "4 windows on processors 0-3: 0 overloaded, 0 in doubt, 4 fitting", "Fits" and exit code 0. One
  window had lasted over 4 s, and nothing says so. Without the pause, two are overloaded, by up to 509.

**3. A worker thread that calls `exec` is charged for work from before the window, which makes up an
overload.**

Pin a process to processor 1. Its first thread only waits. Its second works for 2.5 s, sleeps for 1.5 s
and then execs `sleep 4`. Once the work is over, start the same 60% reader there, and run `check`, so
that the `exec` falls in the window.

- *Right:* "Fits", with a demand of about 600, since that process all but slept through the window. That
  is the answer if the worker sleeps in place of its earlier work.
- *Seen:* `sleep` is listed with RAN 1000, "Demand 1603, capacity 1000, short by 603", a `taskset` command
  for `sleep`, and exit code 1. In two more runs, `record` gave it `"ran":1000` on a processor whose
  `used` was about 600.

### Gaps for the owner to decide

Each was tried, and looks deliberate.

- **A series never mentions uncounted work, or threads that ended.** A 60% reader beside a 200 ms job every
  800 ms lost about a tenth of its running time. One window said "Fits", but warned of the uncounted work
  and of a thread that had ended. `--window 1s --count 4` said just "Fits". So does picking one window with
  1090 uncounted and 40 ended. The tickets give a series that opening, but README.md promised the warning
  in "any report". Should a series warn too?
- **A window that isn't picked can block the whole plan** (the question in NOTES.md). Two threads are on 0-1
  in window 1, and then pinned to 0 with 900 each. `--pick 2-3` says "No added permission can meet the
  remaining 800", though processor 1 is idle. Leaving out a rig's startup is the ticket's first use.
- **In joined recordings, a reused id gets another program's command.** If 2 is an overloaded `logger` on
  Monday, and an idle `brake-ctl` on Tuesday with the same process id and processors, as it could be after
  a reboot, the plan widens `brake-ctl`.
- **A suggestion can be for a processor that's known to be full.** With `"used":[1000,1000,100]`, an overload
  on 0 and only uncounted work on 1, it suggests 1 and not 2, and says that all the demand then fits.
- **Stopping a long `record` loses all of it.** Ctrl-C in the third of five windows writes nothing.
- **A repeated `--pick` drops the earlier list,** while `--fixed` adds up. `--pick 1 --pick 2` says "Fits"
  though window 1 is overloaded. Its first line does say which window was judged.
