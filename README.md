# Too Many on One Core

Checks whether threads' measured demand can fit the processors they're allowed to use, and names the
overcrowded group when it can't. It reads each thread's processor set and its running and waiting
time from Linux, solves the allocation as a flow problem, and suggests permissions to add. It
changes nothing itself.

## Running it

Build it with `stet release -o out/too-many`. It only reads /proc and /sys, and any recordings
that you name.

    out/too-many check                            # measure this machine for 2 seconds, and report
    out/too-many record --window 10s > rig.json   # keep a measurement, to edit or to check elsewhere
    out/too-many check --from rig.json
    out/too-many check --window 500ms --count 20  # judge each half second of ten

`--fixed` marks threads that must never be widened. It takes the id or the name of a thread or a
process, or the start of a name, as in `'can-*'`, and can be repeated. The exit code is 0 if the
demand fits and nothing is in doubt, 1 for an overload, and 2 if there's no verdict. A recording that
allows a thread more than its `cpuset` is refused, so to try a wider set, widen that too.

    $ out/too-many check --from examples/test-rig.json --fixed sensord
    9 threads on processors 0-7, 7 of them busy.
    Demand is 4830 of 8000, where one processor is 1000.

    Overloaded: 5 threads confined to processors 0-2. Demand 3900, capacity 3000, short by 900.
      THREAD  NAME           PROCESS             RAN  WAITED  DEMAND  ALLOWED
         921  compress       logger (920)        780     170     950  1-2
         811  can-rx         sensord (810)       610     290     900  0-1
         812  strain-gauges  sensord (810)       560     290     850  0-1
         920  logger         logger (920)        520     180     700  1-2
        1004  pto-control    pto-control (1004)  450      50     500  2

    There is 4070 to spare on processors 3-7.

    Suggested permissions. Solved again with all of these, all the demand fits.
      THREAD  NAME      ADD PROCESSOR  SHORT WITHOUT IT
         921  compress              4               900

    To add them, run these, and then measure again:
      taskset -pc 1-2,4 921

A thread's demand is the time that it ran or waited to run, in thousandths of a processor. If one is
still waiting when the window ends, the tool watches it until it runs, for up to another window.

## Hunting a burst

One average hides bursts. A reader that needs 60% of a processor, beside a logger that works for one
second in five, gets "Fits" over 10 seconds and still loses readings. `--count N` measures N windows,
each starting where the last ended, and judges every one.

1. Choose a window no longer than the burst, and enough of them to see it come round a few times.
2. Record the series and check it, or pass `--window` and `--count` straight to `check`.
3. Run the commands, and measure again in the same way.

In this series, the logger was at work at the start and again at the end:

    $ out/too-many check --from examples/logger-bursts.json --fixed reader
    6 windows on processors 0-3: 3 overloaded, 0 in doubt, 3 fitting.

    Window 1 (also 2,6):
    Overloaded: 2 threads confined to processor 1. Demand 1968, capacity 1000, short by 968.
      THREAD  NAME    PROCESS        RAN  WAITED  DEMAND  ALLOWED
        5861  logger  logger (5861)  510     490    1000  1
        5422  reader  reader (5422)  481     487     968  1

    Suggested permissions. Solved again in every window with all of these, all the demand fits.
      THREAD  NAME    ADD PROCESSOR  SHORT WITHOUT IT  IN WINDOW
        5861  logger              0               968          1

    To add them, run these, and then measure again:
      taskset -pc 0-1 5861

The exit code is 1 if any window is overloaded, or else 2 if any is in doubt, and 0 only if all fit.
A group is shown once, from the window where it's worst, and the heading lists the others in which
a group is confined to just those processors. One plan serves all the windows. IN WINDOW is the one
that would lose most without that suggestion.

Threads are matched by id, and a mark that covers one in any window fixes it in all. A thread isn't
widened if it's gone by the last window, or if its process, its processors, its cpuset or its being
bound varies. If the burst comes from a job that starts afresh each time, change what starts it.

To judge several recordings as one series, repeat `--from`, as in `--from mon.json --from tue.json`,
or join them with `cat`. They need the same online and isolated processors. Each file must hold one
or more whole recordings, and `-`, for standard input, can be given once. Put the newest last, since
the commands are for the threads in the last window.

To leave out windows that you don't care about, such as those in which the rig was starting up, list
the others with `--pick`. The list is written like processors, as in `3-20` or `2,5-7`, and it needs
`--from`.

    $ out/too-many check --from examples/logger-bursts.json --pick 3-5
    3 of 6 windows (3-5) on processors 0-3: 0 overloaded, 0 in doubt, 3 fitting.

    Fits: every thread's demand can be met on the processors it may use.

The counts, the groups, doubt, what the plan relieves and the exit code then come from those windows
alone, so "Fits" says nothing of the rest. Windows keep their numbers. The commands still have to be
safe to run after the whole recording, so a thread isn't widened if it's marked in any window, varies
in any, or is gone by the last, whether or not you picked that window.

**How short a window is still useful?** About 100 ms, and prefer 200 ms or more where the burst is
that long. A shorter burst only shows if it overloads the whole window that it falls in.

- Linux counts idle time in steps of 10 ms, and a running thread's time in steps of 1 to 10 ms. In
  100 ms each can be out by up to 100, and one window in doubt is enough for "No verdict". On four
  processors with one 60% reader, windows of 50 ms and more all fitted, while a fifth of those of
  20 ms were in doubt, and half of those of 10 ms.
- Every thread is surveyed just before a window ends, and read in full just after. For 2,150 threads,
  those took 20 ms and 60 ms. That's uncounted work, of 400 in a window of 200 ms, so it can put a
  nearly full processor in doubt. It can also keep a thread waiting, so use `taskset` to start the
  tool on a processor with room.
- A window is drawn out to twice the time of the full reading if it's shorter, and may also be a little
  longer while a thread is shut out. No time is skipped, but the series then takes longer. One that
  lasts over twice `--window` is in doubt.

**Do sleeping threads blur a window?** Hardly. Those at work are read first, as the window ends. Next
come new threads, and then the rest, starting with those that have done most in their lives. What a
thread surely did after the end is then moved to the next window. This error is left:

- Linux's steps still apply. Two threads that take turns with no gap can be over by one step, which
  is 20 in 200 ms if a step is 4 ms, with or without sleepers.
- If a thread both works and sleeps between the survey and its reading, it can't be told just when it
  worked. Work from just after the end may then go in the window that ended, and can overload one that
  was nearly full. The error is no more than that work, nor than the time by which the thread is read
  late, which depends on the thread:
  - One at work is late by about 0.03 ms for each that's busier, unless the tool is kept waiting.
  - One that's new or has been idle is also late by the time to list the threads. That's a few ms for
    2,000 sleepers, or 20 ms if they're separate processes.
  - One that has never done more than the sleepers is read among them, up to 60 ms late for 2,000. So
    its first short burst can be out by up to 300 in a window of 200 ms, or 30 in one of 2 s.

## When it says "No verdict"

If the demand fits but there are signs that work is being dropped anyway, "No verdict" lines take
the place of "Fits", and the exit code is 2. An overload is reported as usual, whatever is in doubt.
The rules are simple, and can guess wrong either way.

    No verdict: the window ran long, and may hide a burst.

A window is in doubt if it lasted over twice `--window`, for any reason and for any thread or
processor. That includes one at whose end it took over `--window` to read the threads. Its recording
has `"overran":true`, and `record` still succeeds. This line comes before the others.

**What to do:** measure again, and don't suspend the tool. If it wasn't suspended, it was kept waiting
or had too many threads to read, so use `taskset` to start it on a processor with room, or choose a
longer `--window`. If only a few windows of a recording ran long, `--pick` can judge the others.

The second kind of line is about work that no thread accounts for:

    No verdict: uncounted work may be crowding processor 1.

The tool also measures how much of the window each online processor wasn't idle, which a recording
keeps as `used`. Waiting for a disk is idle. *Uncounted work* is the sum of `used` less the time that
all the listed threads ran. Once that's 100 or more, a processor is in doubt if its `used` is 900 or
more, and at least 100 more than was run by the threads that have no other online processor. The
report on a single window gives any uncounted work of 100 or more, and how many threads ended. That on
a series gives neither, even with just one window picked.

**What to do:** find out what else runs there. Look for short jobs from scripts, for interrupts in
/proc/interrupts, and for processes that are hidden from the tool, which running it as root on the
host will show. Move that work away from the threads that matter, and measure again.

- Linux counts idle time coarsely, in steps of 10 ms. In a short window that can make up uncounted
  work or hide it: each processor can be out by about 100 in a window of 100 ms, and 5 in one of
  2 s. The errors add up over the processors, so try a longer `--window` first.
- Spare time and suggestions ignore uncounted work, so a suggested processor may be full of it.
- It doesn't know where an unpinned thread ran. A processor that such a thread fills can be blamed
  for uncounted work that was done elsewhere.
- It misses uncounted work that leaves a processor under 900, even if that comes in bursts.
- The tool's own watching of threads that wait is uncounted work, of up to about 100. So is its survey
  of all the threads before a window ends, and in a series, its full reading of them between windows.
- A recording without `used` has no uncounted work. If you take threads out of one, their time
  becomes uncounted.

The third kind is about isolated processors:

    No verdict: thread 811 waited 500, and Linux won't spread it over processors 2-3.

Linux doesn't move threads to, from or among those, so it can leave two on one while another is idle.
A thread is in doubt if it waited 100 or more, and may use two or more online processors of which any
is isolated.

**What to do:** pin the thread to one processor that has room for it, as with `taskset -pc 3 811`, or
allow it only processors that aren't isolated. Then measure again.

- It doesn't know where the thread ran, or why it waited. The cause may be a quota, or threads that
  wake together, even on a processor that isn't isolated.
- It misses a thread that waited less than 100, which can be enough to drop a reading.

## What it can't see

- Waiting makes a crowded thread look hungrier than it is, so fewer permissions than it suggests may
  be enough. Measure again after a change.
- "Fits" means that an allocation exists on average over each window. Linux may not find it, and a
  burst that's shorter than a window can still miss a deadline.
- It doesn't count processes that are hidden from it (in another container, or by `hidepid`), threads
  that end during the window, or processor time that's lost to interrupts or a hypervisor. These
  show only as uncounted work, and are no part of the demand. A thread that has ended is left out
  whether or not it has been reaped. If it was its process's first, the others still count, under the
  process's id and name.
- A thread that calls `exec` takes over the id of its process's first thread, and Linux doesn't say so.
  So if all of a process's other threads end in a window, the first is counted from the highest
  counters that it could have taken over, which can understate it. If its counters went down, or it
  had ended before, it's left out of that window as ended. A process with one thread is counted as
  usual, whether or not it calls `exec`.
- It knows of processors that were isolated at boot, and of cpusets' isolated partitions only where
  Linux lists them in /sys/fs/cgroup/cpuset.cpus.isolated. Older kernels and most containers don't.
- A wait that crosses an end of the window is split to within about a hundredth of the window, or
  less exactly if many threads are waiting at once. If the thread ends as soon as that wait
  does, the wait can be missed.
- A thread that's held back by a control group's quota can look like one that's crowded.

## How long it takes

With nothing to suggest, 20,000 threads on 256 processors take less than half a second. But the
whole allocation is solved about three times for each suggestion, and that takes longer the more
threads there are and the more their sets differ. Nothing is printed until the plan is complete.
slow/timings.py measures these, in which the sets cover half of the processors, except in the last:

| Threads | Processors | Each thread may use | Suggestions | Seconds |
|-:|-:|-|-:|-:|
| 2,000 | 64 | a run of 1 to 4 | 425 | 1 |
| 20,000 | 256 | a run of 1 to 4 | 184 | 4 |
| 20,000 | 256 | a run of 1 to 4 | 3,907 | 90 |
| 20,000 | 256 | any 1 to 4 | 3,874 | 200 |
| 20,000 | 256 | a run of 1 to 64 | 148 | 17 |
| 5,001 | 8,192 | processor 0 | 5,000 | 60 |

These aren't limits. With runs of 1 to 64, a plan of nearly 4,000 suggestions took 11 minutes. To
get the verdict and the groups at once, with no plan, pass `--fixed '*'`.

To judge **600 windows of 500 threads** takes half a second and 200 MB if they all fit. A plan takes
longer the more suggestions it has, and the more windows are overloaded:

| Windows overloaded | Processors | Each thread may use | Suggestions | Seconds |
|-:|-:|-|-:|-:|
| 60 | 16 | a run of 1 to 4 | 115 | 1.5 |
| 600 | 16 | a run of 1 to 4 | 128 | 5 |
| 600 | 64 | any 1 to 4 | 212 | 25 |

## What's proved, and what's tested

The proofs take a measurement as given. **That it's true to the machine is only tested,** and so is
reading the command line and recordings.

Proved, for one window or several. Without `--pick`, every window is picked.
- **Marks.** A `--fixed` mark covers just the threads that it gives by id, by name, by the start of a
  name or by process, even where Linux has cut the name to 15 bytes. The start of a name that was cut
  inside a character is only tested.
- **Who is widened.** A thread is held back exactly when it's fixed in any window, is bound by the
  kernel, has only isolated processors to use, is gone by the last window, or isn't the same in every
  window. Windows that aren't picked count here too. No suggestion is for such a thread, or for a
  processor that's offline, isolated or outside the thread's cpuset.
- **The commands.** Each widened thread gets one `taskset` command, which names just the processors
  that it had and those that the plan adds. No command has the id of a fixed thread.
- **The groups.** A group lists only processors that one of its threads may use. A window's groups
  share no processor, and are ranked worst first. If a group's demand exceeds the processors open to
  it, no allocation can meet it. For each overloaded set of processors, a series shows the worst
  group, or the earliest if there's a tie.
- **The figures.** A group's printed demand and capacity are the sums for its threads and processors,
  and "short by" is their difference. The report on a single window also has the right totals for the
  machine, and the right uncounted work. Its spare time is what the allocation leaves unused on the
  online processors that are in no group.
- **Doubt.** A processor or a thread is in doubt exactly when the rules above say so, and so is a
  window that's marked `overran`. Marking the right windows is only tested. If the demand
  fits, you're told "No verdict" when anything is in doubt, and "Fits" otherwise.
- **Cpusets.** A recording is never accepted or written in which a thread that isn't bound is allowed
  an online processor outside its cpuset. If Linux itself shows such a thread, its cpuset is taken to
  include that processor.
- **A series.** Windows that are judged or recorded together have the same online and isolated
  processors. A measurement has as many windows as you asked for.
- **Picking.** Just the listed windows are judged, in order and each once. The groups, the doubts and
  the verdict are theirs alone. A list with a 0 or a number beyond the last window is never accepted.
- **The exit code.** After a whole report, `check` exits with 1 if some demand is unmet in a picked
  window, or else with 2 if one is in doubt, or else with 0. If it fails, as it does for a mark that
  covers nothing, it exits with 2.
- **Threads that never sleep.** A thread that's runnable at two readings, and didn't sleep between
  them, counts as a whole processor, however little it ran. A new thread that has never slept counts
  for at least its life so far, less 10 ms. The demand of a thread that does sleep, starved or not, is
  only tested.
- **Three steps of measuring.** Two readings of a processor's idle time give the share of the time
  between them that it wasn't idle. When a wait is split at a reading, the part before is never
  overstated, so long as Linux's counters are up to date. When a thread is read late, no more is
  moved to the next window than fits in the delay. If it slept since the survey, all that it had time
  to run before the window's end stays there.
- **Looking changes nothing.** It only reads files, and runs no program.

Checked on every run. If one of these checks fails, the program stops with a panic (exit code 101), so
it's proved that they hold of any answer that it gives. That it always gives one is only tested.
- "Fits" rests on an allocation for each picked window that gives every thread its demand on its own
  processors, with none over full.
- Every overload comes with a group of threads, and each group's whole-number demand exceeds all the
  processors open to it. What a window's groups are short by adds up to all that's unmet there.
- Every picked window is solved again with all the suggestions. Without any one of them, some picked
  window is worse. The plan finds the window that loses most, or the earliest if there's a tie.
- No other permissions, among all that "Who is widened" allows, would leave less demand unmet in any
  picked window. The plan needn't be the shortest.

Only tested:
- **Measuring.** Reading /proc and /sys, finding a thread's name and cpuset, telling that it has ended
  or that two readings are of the same thread, placing a thread's start in the window, and watching one
  until it runs. Also how long a window lasts, that it's the same for every thread, that no thread is
  charged for earlier work, and that no time between windows goes unmeasured.
- **Input.** That good recordings and `--pick` lists are accepted, that every window of every file
  is read, and that `check --from` judges what `record` wrote as `check` would have.
- **Choices.** That groups are split as far as they can be, and which of several good plans is chosen.
- **The rest of the report.** Its tables, headings and window numbers, the counts and lists in its
  sentences, and what it says is left after the plan. Also the order in which groups are printed, that
  none is repeated, and that each doubt of the earliest window in doubt is named.
- **Running the commands.** That `taskset` reads a list as the proof does, and that a thread's name
  can't pass for a command in the report.

The tests compare the solver, the plans, and the printed report and exit code with a brute-force model,
for one window, for several and for a pick of them. They run the program against a simulated /proc,
crowd a real processor and then relieve it with the suggested command, fill one with short jobs, and
catch a real logger's bursts. They also measure threads that take turns, end or call `exec`, and pause
the tool, both for real and on a simulated /proc that takes time to read. Cpusets and isolated
processors are tested on simulated files and recordings alone.
