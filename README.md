# Too Many on One Core

A Linux machine can drop work while half its processors sit idle, because its threads have been
confined to overlapping sets of processors. This tool measures how much processor time each thread
wants, and checks whether that can fit the processors that the thread may use. If it can't, the tool
names the overcrowded group and suggests `taskset` commands to relieve it. It changes nothing itself.

## Your first run

Build the tool, and then run it on the machine while that's doing its usual work. It measures for
2 seconds, which is one *window*, and prints a report.

    stet release -o out/too-many
    out/too-many check

The report has one of three answers, and the exit code says which.

| Answer | Exit code | What it means |
|-|-:|-|
| Fits | 0 | Every thread's demand can be met, and nothing is in doubt. |
| Overloaded | 1 | Some threads want more than all the processors open to them. |
| No verdict | 2 | The demand fits, but work may be getting dropped anyway. |

An error also gives the exit code 2. To see an overload, check the recording that comes with the tool:

    $ out/too-many check --from examples/test-rig.json --fixed sensord
    9 threads on processors 0-7, 7 of them busy.
    Demand is 4830 of 8000, where one processor is 1000.

    Overloaded: 5 threads confined to processors 0-2. Demand 3900, capacity 3000, short by 900.
      THREAD  NAME           PROCESS             RAN  WAITED  DEMAND  ALLOWED
         921  compress       logger (920)        780     170     950  1-2
         811  can-rx         sensord (810)       610     290     900  0-1
         812  strain-gauges  sensord (810)       560     290     850  0-1
         920  logger         logger (920)        520     180     700  1-2
        1004  pto-control    pto-control (1004)  450      50     500  2

    There is 4070 to spare on processors 3-7.

    Suggested permissions. Solved again with all of these, all the demand fits.
      THREAD  NAME      ADD PROCESSOR  SHORT WITHOUT IT
         921  compress              4               900

    To add them, run these, and then measure again:
      taskset -pc 1-2,4 921

A thread's *demand* is the time that it ran or waited to run, in thousandths of a processor. Here five
threads want 3900 of three processors, and letting one of them use processor 4 would be enough.

`--fixed` marks threads that must never be *widened*, which means given more processors. It takes the
id or the name of a thread or a process, or the start of a name, as in `'can-*'`, and you can repeat it.
Nor does the tool widen a thread that the kernel has bound, or that has only isolated processors. It
never suggests a processor that's offline, isolated or outside the thread's cpuset.

The tool reads only /proc, /sys and any recordings that you name.

## When it says "No verdict"

If the demand fits but something is in doubt, one or more of these lines take the place of "Fits", in
this order. An overload is reported as usual, whatever is in doubt.

    No verdict: the window ran long, and may hide a burst.

The window lasted over twice `--window`. Measure again, and don't suspend the tool. If you didn't, it
was kept waiting or had too many threads to read, so use `taskset` to start it on a processor with
room, or choose a longer `--window`.

    No verdict: uncounted work may be crowding processor 1.

*Uncounted work* is processor time that was used, but not by any thread that the tool could measure.
Once the machine has 100 or more of it, a processor is in doubt if 900 or more of its time was used,
and that's at least 100 more than was run by the threads that have no other online processor. Look for
short jobs from scripts, for interrupts in /proc/interrupts, and for hidden processes, which running
the tool as root on the host will show. Move that work away, and measure again.

    No verdict: thread 811 waited 500, and Linux won't spread it over processors 2-3.

Linux doesn't move threads to, from or among isolated processors, so it can leave two on one while
another is idle. A thread is in doubt if it waited 100 or more, and may use two or more online
processors of which any is isolated. Pin it to one processor that has room, or allow it only
processors that aren't isolated. Then measure again.

## Hunting a burst

One average hides bursts. A reader that needs 60% of a processor, beside a logger that works for one
second in five, gets "Fits" over 10 seconds and still loses readings. So measure a *series* of windows,
each starting where the last ended. Make them no longer than the burst, but 200 ms or more if you can,
and take enough of them to see it come round a few times.

    out/too-many check --window 500ms --count 20

In this recorded series, the logger was at work at the start and again at the end:

    $ out/too-many check --from examples/logger-bursts.json --fixed reader
    6 windows on processors 0-3: 3 overloaded, 0 in doubt, 3 fitting.

    Window 1 (also 2,6):
    Overloaded: 2 threads confined to processor 1. Demand 1968, capacity 1000, short by 968.
      THREAD  NAME    PROCESS        RAN  WAITED  DEMAND  ALLOWED
        5861  logger  logger (5861)  510     490    1000  1
        5422  reader  reader (5422)  481     487     968  1

    Suggested permissions. Solved again in every window with all of these, all the demand fits.
      THREAD  NAME    ADD PROCESSOR  SHORT WITHOUT IT  IN WINDOW
        5861  logger              0               968          1

    To add them, run these, and then measure again:
      taskset -pc 0-1 5861

The exit code is 1 if any window is overloaded, or else 2 if any is in doubt, and 0 only if all fit.
A group is shown once, from the window where it's worst, and the heading lists the others in which a
group is confined to just those processors. One plan serves all the windows. IN WINDOW is the one that
would lose most without that suggestion.

To leave out some windows of a recording, such as those in which the machine was starting up, list the
others with `--pick`, as in `3-5` or `2,4-6`. Windows keep their numbers. Only the picked ones are judged
and relieved, so "Fits" says nothing of the rest.

    $ out/too-many check --from examples/logger-bursts.json --pick 3-5
    3 of 6 windows (3-5) on processors 0-3: 0 overloaded, 0 in doubt, 3 fitting.

    Fits: every thread's demand can be met on the processors it may use.

The commands have to be safe to run after the whole series, so here every window counts, picked or not.
A thread isn't widened if it's marked in any window, if it's gone by the last, or if its process id, its
processors, its cpuset or its being bound varies. If a burst comes from a job that starts afresh each
time, change what starts it.

## Recordings

`record` takes the same `--window` and `--count`, and prints the measurement, for you to edit or to
check elsewhere. To judge several recordings as one series, repeat `--from` or join them with `cat`.
Put the newest last, since the commands are for the threads in the last window.

    out/too-many record --window 500ms --count 4 > before.json
    out/too-many record --window 500ms --count 4 > after.json
    out/too-many check --from before.json --from after.json

Each file has to hold whole windows, all with the same online and isolated processors. You can give `-`
once, for standard input. A window is a JSON object with the fields below, and no others. Processors are
listed in a string, as in `"0-3,8"`, and times are whole numbers from 0 to 1000.

| A window's field | What it holds | If it's left out |
|-|-|-|
| `online` | The processors that are switched on. | It's required. |
| `isolated` | Those that Linux doesn't balance load over. | None is isolated. |
| `ended` | How many threads ended in the window. | None ended. |
| `used` | A list of the time that each online processor wasn't idle, lowest processor first. Waiting for a disk is idle. | There's no uncounted work. |
| `overran` | Whether the window ran long, as `true` or `false`. | It didn't. |
| `threads` | A list of objects with the fields below. | It's required. |

| A thread's field | What it holds | If it's left out |
|-|-|-|
| `id`, `name` | Its id, which no other thread in the window may have, and its name. | They're required. |
| `process_id`, `process_name` | Those of its process. | They're required. |
| `ran`, `waited` | The time that it ran, and waited to run. Their sum is at most 1000. | They're required. |
| `allowed` | The processors that it may use. | It's required. |
| `cpuset` | The most processors that its control group lets it have. | It can have any. |
| `is_bound` | Whether the kernel refuses to change its processors, as `true` or `false`. | It isn't bound. |

A recording is refused if a thread that isn't bound is allowed an online processor outside its `cpuset`,
so to try a wider set, widen that too. Uncounted work is the sum of `used` less the sum of `ran`, so if
you take threads out, their time becomes uncounted.

## What's proved, and what's only tested

The proofs take a measurement as given. **That it's true to the machine is only tested,** and so is
reading the command line and recordings. Without `--pick`, every window counts as picked.

These things are proved, for one window or several:
- A `--fixed` mark covers just the threads that it names, even where Linux has cut a name to 15 bytes.
  The start of a name that was cut inside a character is only tested.
- A thread is held back from widening exactly when the rules above say so. No suggestion is for such a
  thread, or for a processor that's offline, isolated or outside the thread's cpuset.
- Each widened thread gets one command, which names just the processors that it had and those that the
  plan adds. No command has the id of a fixed thread.
- A group lists only processors that one of its threads may use. A window's groups share no processor,
  and are ranked worst first. If a group's demand exceeds its processors, no allocation can meet it. For
  each overloaded set of processors, a series shows the worst group, or the earliest if there's a tie.
- A group's printed demand, capacity and shortfall are right. So are the totals, the uncounted work and
  the spare time in the report on a single window.
- A processor or a thread is in doubt exactly when the rules above say so, and so is a window that's
  marked `overran`. If the demand fits, you're told "No verdict" when anything is in doubt, and "Fits"
  otherwise. The exit code after a whole report follows the rules above, and a failure gives 2.
- No recording is accepted or written that goes beyond a cpuset in the way that's described above, or
  whose windows differ in their online or isolated processors. A measurement has as many windows as you
  asked for.
- Just the picked windows are judged, in order and each once, and the groups, the doubts and the verdict
  are theirs alone. A list with a 0 or a number beyond the last window is never accepted.
- A thread that's runnable at two readings, and didn't sleep between them, counts as a whole processor.
  A new one that has never slept counts for at least its life so far, less 10 ms. The demand of a thread
  that does sleep, starved or not, is only tested.
- Two readings of a processor's idle time give the share of the time between them that it wasn't idle.
  When a wait is split at a reading, the part before is never overstated, so long as Linux's counters are
  up to date. When a thread is read late, no more is moved to the next window than fits in the delay.
- The tool only reads files, and runs no program.

These are checked on every run, and the tool stops with the exit code 101 if a check fails. So it's
proved that they hold of any answer that it gives, but that it always gives one is only tested.
- "Fits" rests on an allocation for each picked window that gives every thread its demand on its own
  processors, with none over full.
- Every overload comes with a group whose whole-number demand exceeds all the processors open to it.
  What a window's groups are short by adds up to all that's unmet there.
- Every picked window is solved again with all the suggestions. Without any one of them, some picked
  window is worse, and the plan finds the one that loses most, or the earliest if there's a tie.
- No other permissions that the rules allow would leave less demand unmet in any picked window.

These are only tested:
- The rest of measuring is only tested. That includes reading /proc and /sys, following threads that
  start, end or call `exec`, timing the windows, marking those that ran long, and leaving no time out.
- Tests show that good input is accepted, that every window of every file is read, and that
  `check --from` judges what `record` wrote as `check` would have.
- They show that groups are split as far as they can be, and which of several good plans is chosen.
- They cover the rest of the report, such as its tables, headings, counts and order, and that a thread's
  name can't pass for a command there. They also try a command on the real `taskset`.

The tests compare the solver, the plans and the report with a brute-force model. They measure two
simulations of Linux, and they crowd a real processor and then relieve it. Cpusets and isolated
processors are tested on simulated files and recordings alone. To run the proofs and the tests, use
`stet prove --thorough` and `stet test --thorough --scripts`.

## Limits

### What an answer means
- "Fits" means that an allocation exists on average over each window. Linux may not find it, and a
  burst that's shorter than a window can still miss a deadline.
- All waiting is demand. A crowded thread looks hungrier than it is, and the plan needn't be the
  shortest, so fewer permissions may be enough. A thread that's held back by a control group's quota can
  look crowded, and a SCHED_DEADLINE thread that yields counts as a whole processor.
- A thread is judged by the processors that it has at a window's end.
- Spare time and suggestions ignore uncounted work, so a suggested processor may be full of it. Only the
  report on a single window gives that work, if it's 100 or more, and how many threads ended. The report
  on a series gives neither, even with just one window picked.
- Doubt can be wrong either way. The tool doesn't know where an unpinned thread ran or why it waited, so
  it can blame the wrong processor or thread. It misses uncounted work that leaves a processor under 900,
  and a wait of under 100, though either can be enough to drop a reading.
- Threads are matched by id. So a thread that takes over an id, by reuse or `exec`, can get the command
  that was meant for the earlier one.
- A second `--pick` replaces the first.

### What it can't see
- Hidden processes (in another container, or by `hidepid`), threads that end during the window, and time
  that's lost to interrupts or a hypervisor are no part of the demand. They show only as uncounted work.
- A thread that calls `exec` takes over the id of its process's first thread, and Linux doesn't say so.
  So if all of a process's other threads end in a window, the first one's demand can be understated, or
  it can be left out as ended.
- It knows of processors that were isolated at boot, but of cpusets' isolated partitions only where Linux
  lists them in /sys/fs/cgroup/cpuset.cpus.isolated. Older kernels and most containers don't.

### How exact a measurement is
- The shortest useful window is about 100 ms. Linux counts idle time in steps of 10 ms, and running time
  in steps of 1 to 10 ms, so in such a window each can be out by 100. That can make up uncounted work or
  hide it, and the errors add up over the processors, so try a longer `--window` first.
- The tool's own work is uncounted, and can put a nearly full processor in doubt. Reading 2,150 threads
  took 80 ms for each window, and watching those that wait takes up to a tenth of a processor. It can
  also keep a thread waiting, so start it on a processor with room.
- A thread that's waiting as a window ends is watched until it runs, so measuring can take a window more
  than you asked for. The wait is split to within about a hundredth of the window, or less exactly if
  many threads are waiting. If the thread ends as soon as it runs, the wait can be missed.
- A thread that's still shut out a window later counts as a whole processor in the window where that
  began, even if the later ones aren't picked.
- Threads are read one after another, starting with those at work. If one works and sleeps again just
  before it's read, work from after the window's end can stay in that window, and overload one that was
  nearly full. That's usually a few ms at most. But a thread that has never worked can be read 60 ms late
  among 2,000 sleepers, so its first short burst can be out by 300 in a window of 200 ms.

### How long it takes
Nothing is printed until the measurement and the plan are complete, so a `record` that's stopped writes
nothing. With nothing to suggest, judging 20,000 threads on 256 processors takes under half a second, and
600 windows of 500 threads take half a second and 200 MB. A plan takes longer, since the allocation is
solved about three times for each suggestion. slow/timings.py measures these cases:

| Threads | Processors | Windows overloaded | Each thread may use | Suggestions | Seconds |
|-:|-:|-:|-|-:|-:|
| 2,000 | 64 | 1 | a run of 1 to 4 | 425 | 1 |
| 20,000 | 256 | 1 | a run of 1 to 4 | 184 | 4 |
| 20,000 | 256 | 1 | a run of 1 to 4 | 3,907 | 90 |
| 20,000 | 256 | 1 | any 1 to 4 | 3,874 | 200 |
| 20,000 | 256 | 1 | a run of 1 to 64 | 148 | 17 |
| 5,001 | 8,192 | 1 | processor 0 | 5,000 | 60 |
| 500 | 16 | 60 of 600 | a run of 1 to 4 | 115 | 1.5 |
| 500 | 16 | 600 | a run of 1 to 4 | 128 | 5 |
| 500 | 64 | 600 | any 1 to 4 | 212 | 25 |

It can take longer still. With runs of 1 to 64, a plan of nearly 4,000 suggestions took 11 minutes. To get
the verdict and the groups at once, with no plan, pass `--fixed '*'`.
