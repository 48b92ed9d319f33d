# Notes

## Open questions about the spec
None.

## Rules that must always hold
1. No fork, exit, kill, stop, resume or renice adds a single tick to a round. A fork divides the
   parent's remaining slice, and a task that ends gives ticks to nobody but the one that forked it.
2. A wakeup never shortens a slice, never takes it past the full one, and never adds more ticks than
   the task slept. It changes no other task's slice. A disk wait adds no tick.
3. Sleeping never costs a task its bonus, and a disk wait earns less than another sleep as long.
4. No fork, kill, stop, resume or renice raises a bonus. A fork lowers only the parent's, and never to
   below 0.
5. The task that runs is the most urgent one in the active array, and equals take turns. A stopped task
   never runs, and the processor is never idle while a task could run.
6. Once an expired task has waited past the round's limit, no task that uses up its slice rejoins
   the active array. Until some task has waited past it, every interactive one does.
7. No task that could run is lost or kept waiting for ever. Once any task has waited more than two
   limits within a round, that round is starving. It stays so until it ends.
8. No call walks the task list.
9. A scripted run's timeline accounts for every tick once, and every wakeup's delay is reported. A
   task's reported longest wait is its longest unbroken stretch of being able to run without getting
   a tick.
10. All that's proved of the scheduler can be proved again in a project that adds it.

## Other rules that a user would notice
README.md gives the main rules, and these are the finer points that it leaves out.

### Rounds and waits
- A round's limit is rounded down. An idle tick doesn't set it, and nor does `advance(0)`.
- A task's wait begins at the latest of its last tick, its start, its wakeup, its resume and the start
  of the round. Being chosen without a tick doesn't end it.
- **Exactly when a round starves:** at the end of the first tick after which an expired task has waited
  more than the limit, or an active one more than two limits. One limit is enough for an active task too
  if the expired array was empty during that tick. No call but `tick` and `advance` starves a round.
- The arrays swap whenever a call leaves the active one empty. So an expired task that's resumed
  while the processor is idle runs at once.

### Ticks that are given back
- What a sleep gives back is settled at its wakeup, by the task's nice value then and by whether the
  round is starving then. Nothing is saved for later, and the bonus is earned even in a starving round.
- A child's ticks go back to its parent whether or not they're from its first slice. A spawned task's
  are dropped, and so are an orphan's, even if it has a grandparent.

### Refusals
- A fork with nothing running is refused as `nothing_running`, even if the child's id is bad too.
- A kill, stop, resume or renice of an id with no task is refused as `no_such_task`, even if the id is
  beyond the capacity.

### Scripted runs
- A task needs the processor to take any step, or to exit. If its slice ends on the last tick of a
  `run` step, it takes the next step in its next turn.
- Within one tick, a slice ends first, then tasks start and wake in the order of their ids, and then
  the current task takes its steps. That order also says which of two tasks started last. Steps that
  take no time are still taken at `until`.
- A reported wait ends only when the task is charged a tick, sleeps, is stopped or ends, or the run ends.
  Even a sleep of 0 ends it, and a new round doesn't.
- A wakeup's delay adds up the waits before and after a stop. If the task is killed or the run ends
  first, it's reported as unfinished, even if it's 0.
- A stopped task hasn't ended, so a run that never resumes or kills it lasts until `until`.
- A run fails with `EndlessLoop` if a task reaches `repeat` without having run or slept for any time.
  Time that it was stopped for doesn't count, so a script that only stops itself is refused.
