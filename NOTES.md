# Notes

## Rules that must always hold
1. Forking divides the parent's remaining slice. Neither a fork nor an exit creates a single tick, and
   an exit gives ticks to nobody but the task that forked it.
2. Once an expired task has waited past the round's limit, no task that uses up its slice rejoins
   the active array. Until some task has waited past it, every interactive one does.
3. No call walks the task list.
4. The task that runs is the most urgent one in the active array, and equals take turns. The
   processor is never idle while a task could run.
5. No task that could run is lost or kept waiting for ever. Once any task has waited more than two
   limits within a round, that round is starving.
6. Sleeping never costs a task its bonus, and a disk wait earns less than another sleep as long.
7. The timeline accounts for every tick once, and every wakeup's delay is reported.

## Other rules that a user would notice
- A task's priority is worked out when it's queued: at its start, its wakeup or the end of its slice.
- Only a strictly more urgent task preempts. The preempted one resumes ahead of its equals.
- A round's limit is rounded down. An idle tick doesn't set it, and nor does `advance(0)`.
- A task that's spawned in a starving round starts in the expired array.
- A round starves when its first expired task has waited past the round's limit. Until one expires,
  the last active task in line is timed against that limit. When that task has a turn, the timing
  starts again from 0 with whoever is last then. A round that starves does so until it ends.
- An active task that's being timed at the first expiry is timed on until its turn. It starves the
  round if that timing, with the one that it directly followed, comes to more than two limits.
- A sleeping task keeps the rest of its slice, and always wakes into the active array, even in a
  starving round.
- A child inherits its parent's nice value and bonus, and the parent keeps the processor.
- A fork with nothing running is refused as `nothing_running`, even if the child's id is bad too.
- A fork with one tick left starts the child in the expired array, however interactive it is.
- A child's ticks go back to its parent whether or not they're from its first slice. A spawned task's
  are dropped, and so are an orphan's, even if it has a grandparent.
- A task's nice value never changes, and only the current task can exit.
- A scripted task needs the processor to sleep, fork or exit. If its slice ends on the last tick of a
  `run` step, it takes the next step in its next turn.
- Within one tick, a slice ends first, then tasks start and wake in the order of their ids, and then
  the current task takes its steps. Steps that take no time are still taken at `until`.
- A scripted run fails with `EndlessLoop` if a task reaches `repeat` without having taken any time.
