# Notes

## Rules that must always hold
1. When I'm told of an overload, I'm shown threads whose whole-number demand really exceeds all the
   processors open to them. Doubt never hides an overload, or makes one up.
2. I get "Fits" and the exit code 0 only if, in every picked window, nothing is in doubt and there is a
   way to give every thread its demand on the processors it may use, with no processor over full. A
   window that ran long is always in doubt. Without `--pick`, every window is picked.
3. A window that I didn't pick never changes the counts, the groups or the verdict.
4. A thread is never widened if a mark covers it in any window, if it's gone by the last window, or if
   it isn't the same in every window that lists it. Here every window counts, picked or not. A thread
   that has ended is gone, whether or not it has been reaped.
5. The plan was checked by solving every picked window again. Without any one suggestion, some picked
   window is worse, and no other permitted suggestions would leave any of them less short. If the plan
   leaves some short, I'm told the most that's left.
6. Looking changes nothing on the machine. If I run the printed commands myself, they add just the
   plan's processors, and take none away.
7. Every recording that I name is judged or refused. Whatever `record` writes is accepted, and judged as
   `check` would have judged the machine.
8. A thread that is starved of processor time isn't mistaken for an idle one.
9. No time between the windows of a series goes unmeasured, for threads or for processors, and no thread
   is charged for work from before a window.
10. Sleeping threads never make up an overload, except that work that can't be placed on one side of a
    window's end stays in the earlier window. Dropping it would break rule 9.

## Measuring
- Demand and `used` are rounded down to a thousandth. Only the part of a wait that falls in the window
  is demand. The tool leaves itself out.
- A thread that starts during the window counts, with its time spread over the whole window.
- A thread that has ended is unlisted, and counts as ended once, in the window where that happened. One
  that ends while the threads are being read may count in the window before. One that starts, ends and
  is reaped between two readings is never seen, so it isn't counted. If a process's first thread ends,
  the others still count, under the process's id and name.
- If all of a process's other threads end in a window, the first is counted from the highest counters
  that it could have taken over by `exec`. If its counters went down, or it had ended before, it's left
  out of that window as ended. This doesn't apply to a process with one thread.
- If a thread's cpuset isn't found under /sys/fs/cgroup, it's taken to have none. If Linux shows a
  thread outside its cpuset, the cpuset is taken to include the thread's own set.
- A window lasts `--window`, or twice as long as the reading of the threads at its start if that's more,
  and can be a little longer while a thread is shut out. That reading is part of the window. For the
  first window it comes on top, and is left out of `used`.
- A window ran long if it lasted over twice `--window` for any thread or processor, which includes one
  at whose end it took over `--window` to read the threads. `record` still succeeds. It always writes
  `used`, and only writes `overran` if it's true.
- Measuring fails if a listed thread can't be read and hasn't ended, if an old thread is only found at a
  window's end, if the kernel keeps no scheduling times, if a processor comes online, or if the online
  or isolated processors differ between windows. Nothing then goes to standard output.

## Judging and suggesting
- A thread's demand may be split among its processors. All processors count the same, even
  hyperthreads, slow cores and isolated ones. An overload is reported however small it is.
- A thread with no demand isn't "busy", and is in no group.
- A suggestion prefers the emptiest processor, and the thread that can move most. That may be a thread
  outside the overloaded group, to make room for one inside it. In a series, the plan starts with the
  window that has the most to relieve.
- In deciding whether a thread has only isolated processors, its offline ones don't count, unless it
  has no others.
- A thread is still the same if it starts late, is missing from a middle window or changes its name.
- A `--fixed` mark that names a process, or the id of its first thread, covers all its threads. A name
  over 15 bytes also matches its first 15.

## The report
- Groups come worst first. In a series they then go by window and by lowest processor, and one with no
  processor comes first. Those with no processor are shown once between them, even if one window has
  several. Every tie between windows goes to the earliest.
- Spare time is what the allocation leaves unused on the online processors that are in no group.
- Only the earliest window in doubt has its "No verdict" lines shown, and none does if there's an overload.
- SHORT WITHOUT IT is the whole shortfall of the window that IN WINDOW names. Suggestions have the order
  and the names of the recording's last window, picked or not.
- "No added permission" is given once, for the window that's left shortest, with its names. It calls a
  thread bound or isolated only if it is so in that window. Being fixed, bound or isolated is said before
  "gone" or "not the same", and those are said before a cpuset.
- Picking every window gives the report that no `--pick` would. Picking fewer gives that of a series,
  whose headings list only picked windows, and whose plan is "Solved again in every picked window".

## Errors
- `--window` and `--count` are refused with `--from`, even if the count is 1, and `--pick` is refused
  without it.
- A `--pick` list may be in any order and have repeats, and its numbers can be as high as the recording
  is long. If it's empty or malformed, or has a 0 or a number that's too high, the message names `--pick`.
- A `--fixed` mark is refused if it matches no thread in any window, picked or not.
- A series is refused at its first bad window, even if that isn't picked. That's said before a picked
  number that's too high, and after any other fault in the list. The message names the file and, unless
  it's the first, the window, which is numbered through all the files. It counts bytes from that window's
  start. Of the threads that go beyond their cpusets, it names the first.
- Output that can't be written is an error.
