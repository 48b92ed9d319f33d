# runqueues
A constant-time preemptive scheduler for one processor, after the O(1) scheduler of Linux 2.6. It
keeps typing responsive while long computations run. A kernel can drive it directly, or you can give
it scripted tasks and get back the timeline and each task's wakeup delays.

Add it to a project with `stet add PATH/TO/THIS/FOLDER hobby/runqueues`.

## Running scripted tasks
```stet
import hobby/runqueues/scripted { Script }

fn main() {
  editor = Script { name: "editor", steps: [:sleep(120, :event), :run(3), :repeat] }
  make = Script { name: "make", steps: [:fork("cc", [:run(400)]), :sleep(30, :disk), :run(400)] }
  report = scripted.run([editor, make], until: 500)

  for span in report.timeline {
    name = if span.task is some(id) { report.tasks[id].name } else { "idle" }
    Console.print("{span.start}..{span.end} {name}")
  }

  for task in report.tasks { Console.print("{task.name} waited {task.wakeup_delays}") }
}
```
A script can also have a `nice` value and a `start` time. Each task's report has its longest wait
too, since a task that's expired in the middle of its work is held up without any wakeup. That's
its longest stretch of being able to run without getting a tick. A wakeup's delay ends as soon as the
task is chosen.

The steps `:kill(name)`, `:stop(name)`, `:resume(name)` and `:renice(name, nice)` take no time. They act
on the task with that name that started last, of those that haven't ended, and do nothing if there's
none. A killed task's report has `was_killed` beside `exited_at`. Stopped time is no part of any wait or wakeup delay.

demo/main.stet charts a longer run, with 50 ticks to a column. Build it with
`stet build demo/main.stet -o tmp/demo`, and run `tmp/demo`.

    editor ...+...+..+...+...+..+...+...+..+...+...+..+...+...+..+...+.
    backup +++++++++++++++++++...++++++++++++++++++++++++++++++++++++++
    render .+#+....##....##+...##....+#+###############################
    make   +...........................................................
    cc1    ++.+##...+##+...+##..+##+...+...............................
    cc2    .+...+##+...##+.#..#+...##+.#+..............................

## Driving it from a kernel
Tell the scheduler what happens, and after each call run the task that `current()` returns. You pick
the ids, usually as indexes into your process table. It has no lock, so mask interrupts around a call.
```stet
import hobby/runqueues { Scheduler }

fn main() {
  var scheduler = Scheduler.new(64)  // This has room for the ids 0 to 63.
  scheduler.spawn(0)  // The shell starts,
  scheduler.fork(1)  // forks a computation,
  scheduler.sleep(:event)  // and waits for a key.
  for _ in 0..300 { scheduler.tick() }
  _ = scheduler.wake(0)
  if scheduler.current() == 0 { Console.print("The shell has preempted its child.") }
}
```
| Call | What it does |
|-|-|
| `spawn(id, nice)` | Adds a task. |
| `fork(child)`, `sleep(reason)`, `exit()` | Act for the current task. |
| `wake(id)` | Wakes a task, or returns false if it wasn't asleep. |
| `kill(id)` | Ends any task, as if it had exited. |
| `stop(id)`, `resume(id)` | Keep a task off the processor, and let it back. Each returns false if there's nothing to do. |
| `renice(id, nice)` | Gives any task another nice value. |
| `tick()` | Charges a tick to the current task. |
| `advance(most)` | Charges many at once, stops at the end of the slice, and returns how many passed. |
| `current()`, `has(id)`, `array_of(id)`, `slice_left(id)`, `bonus(id)`, `nice(id)`, `is_stopped(id)`, `is_starving()`, `now` | Read the state. |
| `grow_to(capacity)` | Makes room for more ids. Only this and `new` allocate. |

A bad id, or acting for the current task when there's none, fails with a `Refusal`.

**The package needs a heap,** since `Scheduler.new` and `grow_to` allocate the task table. That rules out
`stet build --lib c --freestanding`, the build for a kernel with no C library, which refuses any library
that makes a scheduler. An ordinary C library builds.

**`stop` and `resume` make a poor throttle, so use `renice` to slow a job down.** A stop ends a task's
wait, however short it is, and an expired task misses any round that begins while it's stopped. Beside
one computation, a job that's stopped for 30 ticks in each 100 can get next to no time.

bench/main.stet times the calls. On one x86-64 core, a tick took 4 ns. A task switch, a sleep with its
wakeup, a fork with an exit, a kill with a spawn, or a stop, a renice and a resume together took 10 to
25 ns, with ten tasks or a million. Cache misses add to that in a large table, which takes about 90
bytes a task.

## How it schedules
The numbers are the defaults, for a tick of 1 ms. `Settings` changes the four that are named here.
- **Priority** is the nice value (-20 to 19) less the bonus (-5 to 5), kept within those 40 levels.
  The most urgent task in the active array runs, and equals take turns.
- **A slice** is 100 ticks at nice 0 (`base_slice`), 200 at nice -20 and 5 at nice 19. A task that
  uses it up moves to the expired array. When the active array is empty, the two swap, and a new
  round begins.
- **The bonus** starts at 0. It rises by one for each 100 ticks of sleep (`ticks_per_bonus`), and
  falls by one for each 100 of running. It's rounded down, so a new task's first tick takes it to -1.
  A disk wait counts half, and can't raise it above 1. The ticks that it comes from are the task's
  *balance*.
- **A sleep for an event gives back a tick of the slice** for each tick slept, up to the full slice, so
  short bursts between longer sleeps don't add up to an expiry. A disk wait gives nothing back. Nor does
  a wakeup in a starving round, or else tasks that sleep in turn could keep the round from ever ending.
- **An interactive task,** one with a bonus of 2 or more, gets its next slice in the active array,
  until the round starves. That happens when an expired task has waited past the round's limit. If
  none is expired, such a wait in the active array counts too. No task waits more than
  two limits in a round without starving it.
- **A round's limit** is 1000 ticks (`starvation_limit`) for up to 5 tasks (`tasks_per_limit`), and
  grows in proportion beyond that, so it's 6400 for 32. It counts the tasks that can run as the round's
  first tick begins. Nothing later in the round changes it, so a load that arrives in the middle of a
  round can still hold up typing in that round.
- **A fork** gives the child half of what's left of the parent's slice, rounded down, and the parent's
  nice value and balance. The parent's balance then falls by the ticks that it gave, but not below 0. One that's 0 or
  less doesn't change.
- **An exit or a kill** gives what's left of a forked task's slice to its parent, up to the parent's full
  slice. It gives back no balance.
- **A stopped task** is in neither array, and isn't waiting. It keeps its slice and its bonus, and is
  resumed in the array that it left, however many rounds have passed. Stopping and sleeping are independent.
- **A renice** cuts what's left of a slice to the new full one, and never raises it. The task goes
  behind its new equals in the same array, and its wait goes on.

NOTES.md has the finer points.

## What can still hold up typing or video
- **An overloaded server that forks less often can freeze typing.** One that forks an 11-tick request
  after each sleep of 10 never holds up an editor. But with a 110-tick request after each sleep of 100,
  its sleeps earn more than its forks cost, and the editor freezes for over 40 seconds. A far heavier
  overload freezes it too, such as a 100-tick request after each sleep of 10.
- **Two video players beside computations** can each freeze for over a second.
- **Computations that have just slept long** have a bonus too, and can hold up typing for a slice each.

## What's proved
These hold of a `Scheduler` after any series of calls. The numbers that its formulas give for a slice, a
bonus or a priority are only tested. To check the proofs, run `stet prove deps` in a project that has
added the package.

A round's ticks are what's left of the slices of all the tasks that haven't expired. That includes
sleeping and stopped tasks, which bring their ticks back to the active array even in a starving round.

Slices:
- **A fork creates no tick.** The parent's and the child's ticks for this round add up to exactly what
  the parent had, and no other task's have changed.
- **An exit or a kill gives ticks only to the task that forked it.** The parent gets what was left, up to
  its full slice, and keeps its place, priority and bonus. An expired task, stopped or not, neither gives
  nor gets any, and a later task with an ended parent's id gets none. Once 2^64 - 1 tasks have been made,
  a newer child's ticks may be dropped instead.
- **Running spends the slice, and sleeping keeps it.** Each tick that a task runs comes out of its
  slice. A task gets a new slice only when it's spawned, when it has used up its last one, or for the
  next round if a fork left it nothing. Otherwise only its own fork or wakeup, a child's end or a renice
  changes what it has left.
- **A wakeup gives back a tick for each tick slept for an event,** up to the task's full slice, even if
  it's stopped. It gives none for a disk wait, or in a starving round. It never shortens a slice or
  changes another task's, and one that returns false changes nothing.

Who runs:
- **The most urgent active task runs, and equals take turns.** A task is queued behind its equals when
  it starts, wakes, gets a new slice, is resumed or is reniced. Its priority is worked out then, and it
  keeps that place. A new, woken or resumed task preempts only a less urgent one, and a child never
  preempts its parent.
- **Nobody is lost.** Every task that's neither asleep nor stopped is in one of the arrays, and the
  processor is idle only if there's no such task.
- **A task's own sleep counts toward its bonus, and its running counts against it.** A sleep never lowers
  a bonus, and counts for at most its length. Nothing is saved up beyond the highest bonus. Until then, a
  disk wait counts for less than an equally long sleep for an event. It never makes a task interactive.
- **A fork counts against the parent's bonus,** by the rule above, and the child starts with the balance
  that the parent had. A fork raises no bonus. It lowers only the parent's, and never to below 0.

Waiting:
- **Each round has one limit,** set by the rule above as its first tick begins. A limit beyond the
  clock's range is never reached.
- **Once an expired task has waited past the limit, any task that uses up its slice expires.** If that
  was the last active task, the arrays swap.
- **A round doesn't starve early.** Until some task has waited past the limit without a tick, an
  interactive task gets its next slice in the active array, and a spawned task starts there.
- **Nor does it starve late.** Once any task has waited more than two limits within a round, that round
  is starving. It starves at exactly the tick that NOTES.md gives, and then gains no ticks and stays
  starving until it ends.
- **Nobody waits for ever, though a wait can be far longer than the limit.** It's at most three limits,
  plus four base slices for each task. Take the largest limit during the wait, and the most tasks that
  exist at once, even if they can't run. A stop ends a wait, so a task that keeps being stopped may never
  run. claims/waiting.stet has the proof.

Job control:
- **No kill, stop, resume or renice adds a tick to a round or changes a bonus.**
- **A stopped task never runs,** and stays stopped until it's resumed or killed, even if it's woken. A
  stop and a resume keep its slice, and its sleep if it's in one. It returns to the array that it left.
- **A renice cuts a slice to the new full one and no further.** The task stays in its array, and its wait
  goes on. An expired task's next slice is for the new value. The same value changes nothing.

Calls:
- **A call is refused only for a bad id, or when nothing is running,** and then it changes nothing.
- **No call but `new` and `grow_to` allocates, loops for ever or panics,** as long as the clock plus all
  the ticks that it asks for is at most 2^63 - 1. A kernel can prove that its own functions don't panic
  with `claim never panics`, as proved.stet does. It can't use `must not panic`, since the calls keep
  their run-time checks.

Of a scripted run that returns a report:
- **The timeline starts at 0, and has no gap or overlap.** It ends at the time given, and can end sooner
  only if every task has ended. Each task's `ran` is the total of its spans.

## What's only tested
- That no call walks the task list. None but `new` and `grow_to` has a loop. Three tests make millions
  of calls, on a million runnable tasks or a million sleeping ones, which a walk couldn't finish in
  time. test/slowest_call.stet times single calls, swaps included, to catch a walk that's rare.
- The formulas' exact numbers: the slice for a nice value, what a sleep earns, and the bonus and the
  priority that come of it. The proofs use the same formulas as the code. Random calls are compared
  with a plain scheduler.
- That typing never stops beside up to 255 computations that start with it, if the editor is listed
  first. Otherwise it waits its turn to take its first step.
- That typing never stops beside a server that forks every 1 to 30 ticks, and is up to half overloaded.
- That a shell's commands run at once beside 8 computations.
- That a video player which runs 15 ticks and sleeps 18 never waits beside 16 computations, when it
  starts 10,050 ticks after them.
- That the proofs can be found again in a new project. test/prove_as_a_user.sh tries it, with no saved
  search or cache.
- The rest of `scripted`: that tasks follow their steps, which task a name means, that each span names
  the task that was chosen, the wakeup delays and longest waits, that a timeline stops just as the last
  task ends, and that a run ends and is refused only for a loop that takes no time. Random scripts are
  compared with a run that's made a tick at a time, and their longest waits with the timeline's gaps.

## What's checked at run time
Taking a `Scheduler`'s clock past 2^63 - 1 ticks panics, as does making a `Nice`, a capacity or a
setting that's out of range. In `scripted`, indexes and sums that aren't proved safe are checked too.
