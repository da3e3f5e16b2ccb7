# Notes

## Open questions about the spec
- **Does all of a thread's waiting count as demand?** The spec reads running and waiting time, so
  demand is their sum. That overstates the work of a crowded thread: ten threads that each need 15%
  of one shared processor never get to sleep, so each measures as a whole processor. The report
  shows both parts, and says to measure again after a change.
- **Should the tool apply its suggestions?** The spec only says that it shows them, so it prints
  `taskset` commands and changes nothing.

## Rules that must always hold
1. When I'm told of an overload, I'm shown threads whose whole-number demand really exceeds all the
   processors open to them.
2. When I'm told that the threads fit, there is a way to give every one its demand on the processors
   it may use, with no processor over full.
3. A thread that I marked as fixed is never widened.
4. Every suggestion was checked by solving the allocation again, and the plan is worse without it.
5. If added permissions can relieve an overload, I'm shown some that do. If they can't, I'm told
   how much is left.
6. A thread that is starved of processor time isn't mistaken for an idle one.
7. Looking changes nothing on the machine.
