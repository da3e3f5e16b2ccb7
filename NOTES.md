# Notes

## Open questions about the spec
- **What if Linux itself shows a thread outside its cpuset?** That can happen if the cpuset is
  narrowed during the measurement, or the one that's found isn't the thread's own. A recording like
  that is refused, so `record` mustn't write one. The thread's own set is believed, and its cpuset
  is taken to include it. If the cpuset really is narrower, Linux would drop those processors from a
  suggested command. It could give no verdict instead, but a mismatch that lasts would then make the
  tool useless on that machine.

## Rules that must always hold
1. When I'm told of an overload, I'm shown threads whose whole-number demand really exceeds all the
   processors open to them.
2. When I'm told that the threads fit, there is a way to give every one its demand on the processors
   it may use, with no processor over full.
3. A thread that I marked as fixed is never widened.
4. Every suggestion was checked by solving the allocation again, and the plan is worse without it.
5. If added permissions can relieve an overload, I'm shown some that do. If they can't, I'm told
   how much is left.
6. A thread that is starved of processor time isn't mistaken for an idle one.
7. Looking changes nothing on the machine. The program never applies its suggestions.
8. If I run the printed commands, they add just the plan's processors, and take none away.
9. I get "Fits" and the exit code 0 only when the demand fits and no processor or thread is in doubt.
10. Doubt never hides an overload, or makes one up.
11. Whatever `record` writes, `check --from` accepts, and judges as `check` would have.

## Other rules
- All waiting is demand, even if threads only wait because they wake together or have a quota.
- An overload is reported however small it is.
- A report is printed whole, once its plan is complete.
- Demand is rounded down to a thousandth, and is at most 1000. A thread with none isn't "busy", and
  is in no group.
- Only the part of a wait that falls in the window is demand. To learn that, a thread that's waiting
  at either end is watched until it runs, so a measurement can take up to two windows. One that's
  still shut out a whole window after the end counts as a whole processor. It's acceptable to miss
  the last wait of a thread that ends as soon as it runs.
- A thread's demand may be split among its processors. All processors count the same, even
  hyperthreads, slow cores and isolated ones.
- Overloads that share no processor are separate groups, worst first.
- A suggestion only adds processors. It prefers the emptiest one, and the thread that can move most.
- A thread outside the overloaded group may be widened, to make room for one inside it.
- A processor is isolated, for every purpose, if it was isolated at boot or Linux lists it as in a
  cpuset's isolated partition.
- A thread that may only use isolated processors is never widened, since Linux wouldn't move it.
  Offline processors in its set don't count here, unless it has no others.
- If a thread's cpuset isn't found under /sys/fs/cgroup, it's taken to have none.
- A `--fixed` mark that matches no thread is an error. One that names a process, or the id of its
  first thread, covers all its threads. A name over 15 bytes also matches its first 15, as Linux cuts
  names there.
- A thread that starts during the window counts, with its time spread over the whole window. If it
  has never slept, all of its life so far is demand. The tool leaves itself out.
- A processor's `used` is the part of the window in which it wasn't idle or waiting for a disk,
  rounded down. If a processor comes online during the measurement, there's no verdict.
- If a listed thread can't be read and hasn't ended, or the kernel keeps no scheduling times, there's
  no verdict. Nor is there if an old thread is only found at the end of the window. Output that can't
  be written also gives the exit code 2.
- A recording with an unknown field, a repeated thread id or a demand over 1000 is refused.
  So is one whose `used` isn't a whole number from 0 to 1000 for each online processor, or in which
  a thread that isn't bound is allowed an online processor outside its cpuset. The message names the
  first such thread. `isolated`, `ended`, `used`, `cpuset` and `is_bound` may be left out, but
  `record` always writes `used`.
