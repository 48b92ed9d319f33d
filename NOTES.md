# Notes

## Open questions about the spec
None.

## Rules that must always hold
1. Forking divides the parent's remaining slice. No fork, exit, kill, stop, resume or renice adds a
   single tick to a round, and a task that ends gives ticks to nobody but the one that forked it.
2. Once an expired task has waited past the round's limit, no task that uses up its slice rejoins
   the active array. Until some task has waited past it, every interactive one does.
3. No call walks the task list.
4. The task that runs is the most urgent one in the active array, and equals take turns. The
   processor is never idle while a task could run.
5. No task that could run is lost or kept waiting for ever. Once any task has waited more than two
   limits within a round, that round is starving. It stays so until it ends.
6. Sleeping never costs a task its bonus, and a disk wait earns less than another sleep as long.
7. The timeline accounts for every tick once, and every wakeup's delay is reported.
8. A stopped task never runs. No kill, stop, resume or renice raises a bonus.
9. A wakeup never shortens a slice, never takes it past the full one, and never adds more ticks than
   the task slept. It changes no other task's slice. A disk wait adds no tick.
10. A fork raises no bonus. It lowers only the parent's, and never to below 0.
11. A task's reported longest wait is its longest unbroken stretch of being able to run without
    getting a tick.
12. All that's proved of the scheduler can be proved again in a project that adds it.

## Other rules that a user would notice
- A task's priority is worked out when it's queued: at its start, its wakeup, the end of its slice, a
  resume or a renice.
- Only a strictly more urgent task preempts. The preempted one resumes ahead of its equals.
- A round's limit is rounded down. An idle tick doesn't set it, and nor does `advance(0)`. Stopped
  tasks don't count toward it.
- A task that's spawned in a starving round starts in the expired array.
- A task's wait begins at the latest of its last tick, its start, its wakeup, its resume and the start
  of the round. A kill ends it, and so does a stop, however short. A renice doesn't, and nor does being
  chosen without a tick.
- **Exactly when a round starves:** at the end of the first tick after which an expired task has waited
  more than the limit, or an active one more than two limits. One limit is enough for an active task too
  if the expired array was empty during that tick. No call but `tick` and `advance` starves a round.
- The arrays swap whenever a call leaves the active one empty. So an expired task that's resumed
  while the processor is idle runs at once.
- A sleeping task keeps the rest of its slice, and wakes into the active array, even in a starving round.
- A wakeup from a sleep for an event adds a tick to the slice for each tick slept, up to the full slice
  for the task's nice value at the wakeup. The rest of the sleep isn't saved for later.
- If the round is starving at the wakeup, it adds none, then or later, even if the task is stopped. It
  makes no difference whether a round starved earlier in the sleep. The bonus is earned either way.
- A stopped task keeps its slice and its bonus, and is resumed behind its equals in the array that it
  left, however many rounds have passed. If that's the expired one, it counts as expired meanwhile.
- Stopping and sleeping are independent. A sleep earns its bonus and its ticks up to its wakeup, stopped
  or not, and a task can run again once it has been both woken and resumed.
- A renice to another value cuts a slice to the new full one, and never raises it. An expired task's next
  slice is for the new value. The task stays in its array, behind its new equals.
- A child inherits its parent's nice value, and the balance that the parent had before the fork. The
  parent keeps the processor, and keeps its priority and its place until it's next queued.
- A fork with nothing running is refused as `nothing_running`, even if the child's id is bad too.
- A kill, stop, resume or renice of an id with no task is refused as `no_such_task`, even if the id is
  beyond the capacity.
- A fork with one tick left starts the child in the expired array, however interactive it is. It
  costs the parent no balance.
- A child's ticks go back to its parent when it exits or is killed, whether or not they're from its
  first slice. A spawned task's are dropped, and so are an orphan's, even if it has a grandparent. An
  expired child has none to give.
- A scripted task needs the processor to take any step, or to exit. If its slice ends on the last tick
  of a `run` step, it takes the next step in its next turn.
- Within one tick, a slice ends first, then tasks start and wake in the order of their ids, and then
  the current task takes its steps. Steps that take no time are still taken at `until`.
- A name in a step means the task with that name that started last, in that order, of those that haven't
  ended. If there's none, the step does nothing.
- A reported wait ends only when the task is charged a tick, sleeps, is stopped or ends, or the run ends.
  Even a sleep of 0 ends it, and a new round doesn't. A wakeup's delay ends when the task is chosen, with
  or without a tick.
- Stopped time is no part of a wait or a wakeup delay. A delay adds up the waits before and after a stop.
  If the task is killed or the run ends first, it's reported as unfinished, even if it's 0.
- A stopped task hasn't ended, so a run that never resumes or kills it lasts until `until`.
- A scripted run fails with `EndlessLoop` if a task reaches `repeat` without having run or slept for
  any time. Time that it was stopped for doesn't count, so a script that only stops itself is refused.
