# Notes

## Open questions about the spec
- **Who gets a last tick at a fork?** It can't be divided. The parent keeps it, and the child waits
  in the expired array for the next round, however interactive it is. A shell that forks without
  ever being charged a tick is down to one after seven commands, and beside eight computations each
  later command waits up to 600 ticks. An exiting child could give its ticks back, as in Linux.
- **Can a task starve without having expired?** Yes: while nobody expires, interactive tasks could
  keep a low priority waiting in the active array for ever, and so could a stream of new tasks. The
  spec's limit covers neither. So a wait past the limit in the active array can make a round
  starve too, and a task that's spawned in a starving round starts in the expired array.
- **Does the starvation limit grow with the load,** as Linux's did? The spec has one limit, so it's
  a fixed setting. If a round of computations takes longer than that, an interactive task that uses
  up its slice late in the round waits for the round to end. Typing is never held up by 10
  computations, but now and then stops for 900 ticks with 20, and for 3900 with 50.
- **Should the highest bonus outlast a tick of running?** It doesn't, so a task whose slice ends is
  queued behind those that have just woken with it. If three such tasks fill the processor, an editor
  waits about 250 ticks at the end of a slice. Letting credit rise a little further would avoid that.

## Rules that must always hold
1. Forking divides the parent's remaining slice without creating a single tick.
2. Once an expired task has waited past the starvation limit, no task that uses up its slice rejoins
   the active array. Until some task has waited past it, every interactive one does.
3. Choosing the next task never walks the task list.
4. The task that runs is the most urgent one in the active array, and equals take turns. The
   processor is never idle while a task could run.
5. No task that could run is lost or kept waiting for ever.
6. Sleeping never costs a task its bonus, and a disk wait earns less than another sleep as long.
7. The timeline accounts for every tick once, and every wakeup's delay is reported.

## Other rules that a user would notice
- A task's priority is worked out when it's queued: at its start, its wakeup or the end of its slice.
- Only a strictly more urgent task preempts. The preempted one resumes ahead of its equals.
- One wait is timed against the starvation limit: the first expired task's, or until there is one,
  that of the last active task in line. When that task has a turn, the timing starts again from 0
  with whoever is last then. A round that starves does so until it ends.
- A sleeping task keeps the rest of its slice, and always wakes into the active array, even in a
  starving round.
- A child inherits its parent's nice value and bonus, and the parent keeps the processor.
- A fork with nothing running is refused as `nothing_running`, even if the child's id is bad too.
- What's left of a task's slice when it exits is dropped, and doesn't go back to its parent.
- A task's nice value never changes, and only the current task can exit.
- A scripted task needs the processor to sleep, fork or exit. If its slice ends on the last tick of a
  `run` step, it takes the next step in its next turn.
- Within one tick, a slice ends first, then tasks start and wake in the order of their ids, and then
  the current task takes its steps. Steps that take no time are still taken at `until`.
- A scripted run fails with `EndlessLoop` if a task reaches `repeat` without having taken any time.
