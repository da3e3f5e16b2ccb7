# Notes

## Rules that must always hold
1. When I'm told of an overload, I'm shown threads whose whole-number demand really exceeds all the
   processors open to them.
2. When I'm told that the threads fit, there is a way to give every one its demand on the processors
   it may use, with no processor over full.
3. A thread that I marked as fixed is never widened, even if the mark covers it in just one window.
   Nor is one that's gone by the last window, or isn't the same in every window that lists it.
   Here every window of the recording counts, picked or not. A thread that has ended is gone, whether
   or not it has been reaped.
4. Every suggestion was checked by solving the allocation again in every picked window, and without it
   some picked window is worse. Without `--pick`, every window is picked.
5. No other permitted suggestions would leave any picked window less short than the plan does. If it
   leaves some short, I'm told the most that's left.
6. A thread that is starved of processor time isn't mistaken for an idle one.
7. Looking changes nothing on the machine. The program never applies its suggestions.
8. If I run the printed commands, they add just the plan's processors, and take none away.
9. I get "Fits" and the exit code 0 only when the demand fits and no processor or thread is in doubt.
   A series gets them only if every picked window would alone. One that ran long never would.
10. Doubt never hides an overload, or makes one up.
11. Whatever `record` writes, `check --from` accepts, and judges as `check` would have.
12. No time between the windows of a series goes unmeasured, for threads or for processors.
13. A window that I didn't pick never changes the counts, the groups or the verdict.
14. Every recording that I name is judged or refused.
15. Sleeping threads never make up an overload. Where that clashes with rule 12, rule 12 holds: work
    that can't be placed on one side of a window's end goes in the earlier window, and isn't dropped.
16. No thread is charged for work from before a window.

## Other rules
- All waiting is demand, even if threads only wait because they wake together or have a quota.
- An overload is reported however small it is.
- A report is printed whole, once its plan is complete.
- Demand is rounded down to a thousandth, and is at most 1000. A thread with none isn't "busy", and
  is in no group.
- Only the part of a wait that falls in the window is demand. To learn that, a thread that's waiting
  at either end is watched until it runs, so a measurement can take one window more than was
  asked for. One that's still shut out a whole window after the end counts as a whole processor. It's
  acceptable to miss the last wait of a thread that ends as soon as it runs.
- A thread's demand may be split among its processors. All processors count the same, even
  hyperthreads, slow cores and isolated ones.
- Overloads that share no processor are separate groups, worst first.
- A suggestion only adds processors. It prefers the emptiest one, and the thread that can move most.
- A thread outside the overloaded group may be widened, to make room for one inside it.
- A processor is isolated, for every purpose, if it was isolated at boot or Linux lists it as in a
  cpuset's isolated partition.
- A thread that may only use isolated processors is never widened, since Linux wouldn't move it.
  Offline processors in its set don't count here, unless it has no others.
- If a thread's cpuset isn't found under /sys/fs/cgroup, it's taken to have none.
- If Linux shows a thread outside its cpuset, the thread's own set is believed, and its cpuset is
  taken to include it.
- A `--fixed` mark that matches no thread in any window is an error. One that names a process, or the
  id of its first thread, covers all its threads. A name over 15 bytes also matches its first 15, as
  Linux cuts names there.
- A thread that has ended is unlisted, and counts as ended once, in the window where that happened. One
  that ends while the threads are being read may count in the window before. One that starts, ends and
  is reaped between two readings is never seen, so it isn't counted.
- A thread that starts during the window counts, with its time spread over the whole window. If it
  has never slept, all of its life so far is demand. The tool leaves itself out.
- A processor's `used` is the part of the window in which it wasn't idle or waiting for a disk,
  rounded down. If a processor comes online during the measurement, there's no verdict.
- If a listed thread can't be read and hasn't ended, or the kernel keeps no scheduling times, there's
  no verdict. Nor is there if an old thread is only found at the end of the window. Output that can't
  be written also gives the exit code 2.
- A recording with an unknown field, a repeated thread id or a demand over 1000 is refused.
  So is one whose `used` isn't a whole number from 0 to 1000 for each online processor, or in which
  a thread that isn't bound is allowed an online processor outside its cpuset. The message names the
  first such thread. So is one whose `overran` isn't true or false. `isolated`, `ended`, `used`,
  `overran`, `cpuset` and `is_bound` may be left out. `record` always writes `used`, and only writes
  `overran` if it's true.

## Other rules for a series
- `--count` with `--from` is refused, even if it's 1. If any window can't be measured, nothing goes to
  standard output, and the exit code is 2.
- A window after the first includes the tool's reading of the threads at its start, which is uncounted
  work. It lasts `--window` in all, or twice as long as that reading if that's more. For threads, the
  first window has that reading too, on top of its length.
- A series is refused at its first window that's bad, or whose online or isolated processors differ
  from the first's. That goes for a measured series too. The message names the window, as in
  "window 2", unless it's the first, and counts bytes from that window's start. It also names the
  file, and numbers the windows through all the files.
- Groups that are confined to exactly the same processors are shown once, from the window where
  they're short by most. That includes groups with no processor, of which one window can have several.
- Groups come worst first, then by window, then by lowest processor, and one with none comes first.
  Every tie between windows goes to the earliest.
- An overload in any window hides the "No verdict" lines of the others. Without one, only the earliest
  window in doubt has its lines shown.
- Threads are matched by id, so one that takes over an id, by reuse or `exec`, can get the command
  that was meant for the earlier one. A thread isn't the same if its process id, `allowed`, `cpuset` or
  `is_bound` varies. Starting late, missing from a middle window or changing name doesn't count.
- The plan starts with the window that has the most to relieve. IN WINDOW is the one whose shortfall
  rises most without the suggestion, and SHORT WITHOUT IT is that window's whole shortfall then.
  Suggestions go in the last window's order, with its names.
- "No added permission" is given once, for the window that's left shortest, with its names. It calls
  a thread bound or isolated only if it is so in that window.
- Being fixed, bound or on isolated processors is said before "gone" or "not the same", and those are
  said before a cpuset.

## Other rules for `--pick`
- Its list is written like processors, in any order and with repeats, but its numbers can be as high as
  the recording is long. It's refused without `--from`, or if it's empty or malformed, or has a 0 or a
  number beyond the last window. The message names `--pick`, and the exit code is 2.
- If it's given twice, the later list counts.
- The whole recording is read, and a bad window is refused even if it isn't picked. That's said before
  a number that's too high, and after any other fault in the list.
- Picking every window gives the report that no `--pick` would, even for a single recording. Picking
  fewer gives that of a series, even for one. It opens as in "3 of 5 windows (2,4-5)", and its plan is
  "Solved again in every picked window".
- A window that isn't picked still holds a thread back. So one that a startup script pinned during the
  first windows is "not the same in every window". To have it widened, cut those from the file.
- Windows keep their numbers from the recording, and a heading lists only picked ones.
- "The last window" is the recording's, picked or not, so the suggestions' names and order and the
  commands come from it. A `--fixed` mark may match only in windows that aren't picked.
