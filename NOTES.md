# Notes

## Open questions about the spec
- **Who gets a last tick at a fork?** It can't be divided. The parent keeps it, and the child waits
  in the expired array for the next round, however interactive it is.
- **Can a task starve without having expired?** Yes: while nobody expires, interactive tasks could
  keep a low priority waiting in the active array for ever, and so could a stream of new tasks. The
  spec's limit covers neither. So a round in which nobody has expired within the limit counts as
  starving too, and a task that's spawned in a starving round starts in the expired array.
- **Does the starvation limit grow with the load,** as Linux's did? The spec has one limit, so it's
  a fixed setting. If a round of computations takes longer than that, an interactive task that uses
  up its slice late in the round waits for the round to end.

## Rules that must always hold
1. Forking divides the parent's remaining slice without creating a single tick.
2. Once an expired task has waited past the starvation limit, no task that uses up its slice rejoins
   the active array.
3. Choosing the next task never walks the task list.
4. The task that runs is the most urgent one in the active array, and equals take turns. The
   processor is never idle while a task could run.
5. No task that could run is lost or kept waiting for ever.
6. Sleeping never costs a task its bonus, and a disk wait earns less than any other sleep.
7. The timeline accounts for every tick once, and every wakeup's delay is reported.
