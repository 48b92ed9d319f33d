# runqueues
A constant-time preemptive scheduler for one processor, after the O(1) scheduler of Linux 2.6. It
keeps typing responsive while long computations run. A kernel can drive it directly, or you can give
it scripted tasks and get back the timeline and each task's wakeup delays.

Add it to a project with `stet add PATH/TO/THIS/FOLDER hobby/runqueues`.

## Running scripted tasks
```stet
import hobby/runqueues/scripted { Script }

fn main() {
  editor = Script { name: "editor", steps: [:sleep(120, :event), :run(3), :repeat] }
  make = Script { name: "make", steps: [:fork("cc", [:run(400)]), :sleep(30, :disk), :run(400)] }
  report = scripted.run([editor, make], until: 500)

  for span in report.timeline {
    name = if span.task is some(id) { report.tasks[id].name } else { "idle" }
    Console.print("{span.start}..{span.end} {name}")
  }

  for task in report.tasks { Console.print("{task.name} waited {task.wakeup_delays}") }
}
```
A script can also have a `nice` value and a `start` time. Each task's report has its longest wait
too, since a task that's expired in the middle of its work is held up without any wakeup.

demo/main.stet charts a longer run, with 50 ticks to a column. Build it with
`stet build demo/main.stet -o tmp/demo`, and run `tmp/demo`.

    editor ...+...+..+...+...+..+...+...+..+...+...+..+...+...+..+...+.
    backup +++++++++++++++++++...++++++++++++++++++++++++++++++++++++++
    render .+#+....##....##+...##....+#+###############################
    make   +...........................................................
    cc1    ++.+##...+##+...+##..+##+...+...............................
    cc2    .+...+##+...##+.#..#+...##+.#+..............................

## Driving it from a kernel
Tell the scheduler what happens, and after each call run the task that `current()` returns. You pick
the ids, usually as indexes into your process table. It has no lock, so mask interrupts around a call.
```stet
import hobby/runqueues { Scheduler }

fn main() {
  var scheduler = Scheduler.new(64)  // This has room for the ids 0 to 63.
  scheduler.spawn(0)  // The shell starts,
  scheduler.fork(1)  // forks a computation,
  scheduler.sleep(:event)  // and waits for a key.
  for _ in 0..300 { scheduler.tick() }
  _ = scheduler.wake(0)
  if scheduler.current() == 0 { Console.print("The shell has preempted its child.") }
}
```
| Call | What it does |
|-|-|
| `spawn(id, nice)` | Adds a task. |
| `fork(child)`, `sleep(reason)`, `exit()` | Act for the current task. |
| `wake(id)` | Wakes a task, or returns false if it wasn't asleep. |
| `tick()` | Charges a tick to the current task. |
| `advance(most)` | Charges many at once, stops at the end of the slice, and returns how many passed. |
| `current()`, `has(id)`, `array_of(id)`, `slice_left(id)`, `bonus(id)`, `is_starving()`, `now` | Read the state. |
| `grow_to(capacity)` | Makes room for more ids. Only this and `new` allocate. |

A bad id, or acting for the current task when there's none, fails with a `Refusal`.

bench/main.stet times the calls. On one x86-64 core, a tick took 3 ns, and a task switch, a sleep with
its wakeup or a fork with an exit took 7 to 15 ns, with ten tasks or with a million.

## How it schedules
The numbers are the defaults, for a tick of 1 ms. `Settings` changes the three that are named here.
- **Priority** is the nice value (-20 to 19) less the bonus (-5 to 5), kept within those 40 levels.
  The most urgent task in the active array runs, and equals take turns.
- **A slice** is 100 ticks at nice 0 (`base_slice`), 200 at nice -20 and 5 at nice 19. A task that
  uses it up moves to the expired array. When the active array is empty, the two swap, and a new
  round begins.
- **The bonus** starts at 0. It rises by one for each 100 ticks of sleep (`ticks_per_bonus`), and
  falls by one for each 100 of running. A disk wait counts half, and can't raise it above 1.
- **An interactive task,** one with a bonus of 2 or more, gets its next slice in the active array,
  until an expired task has waited more than 1000 ticks (`starvation_limit`).
- **A fork** gives the child half of what's left of the parent's slice, rounded down.

NOTES.md has the finer points.

## What's proved
- After a fork, the parent's and the child's ticks for this round add up to exactly what the parent
  had, and no other task's have changed.
- No other call creates a tick unnoticed. Each tick that passes comes out of the running task's slice,
  and a sleep and a wakeup leave a slice as it was. A task gets a new slice only when it's spawned or
  has used up its last, or for the next round if a fork left it nothing. No call changes the slice of
  a task that it isn't about, except that a swap gives each expired task one full slice.
- A call is refused only for a bad id or when nothing is running, and then it changes nothing.
- Once an expired task has waited past the starvation limit, a task that uses up its slice goes to
  the expired array. If it was the last active task, the arrays swap instead.
- No call of a `Scheduler` but `new` and `grow_to` allocates, loops for ever or panics, unless it takes
  the clock past 2^63 - 1 ticks.
- Every task that exists and isn't asleep is in one of the arrays, and the processor is idle only if
  there's no such task. The one that's chosen is the first of the most urgent in the active array.
- Nobody waits for ever, whatever calls are made. A starving round gains no ticks, and a task that
  could run gets a tick, unless it sleeps or exits first, within three times the starvation limit plus
  four base slices for each task. That counts the most tasks, asleep or not, that exist at once.
- A task that starts, wakes or gets a new slice is queued at the priority that it has earned, behind
  its equals, and keeps that place. A new or woken task preempts only a less urgent one, and a child
  never preempts its parent.
- An interactive task gets its next slice in the active array, unless the round is starving.
- A wakeup credits a task for its own sleep's length and reason, and each tick that it runs costs it
  one. A sleep never lowers a bonus, and a disk wait never makes a task interactive. A disk wait earns
  less than another sleep of the same length, unless neither earns anything.
- A scripted run's timeline has every tick once, from 0 until the time given or until all its tasks
  have exited. Each task's `ran` is the total of its spans.

## What's only tested
- That no call walks the task list. None but `new` and `grow_to` has a loop. Two tests make millions
  of calls, on a million runnable tasks and on a million sleeping ones, which a walk couldn't finish
  in time. test/slowest_call.stet times single calls, swaps included, to catch a walk that's rare.
- The formulas' exact numbers: the slice and the priority that a nice value gives, and how much a
  sleep earns. Random calls are compared with a plain scheduler.
- The rest of `scripted`: that tasks follow their steps, that each span names the right task, and the
  wakeup delays and longest waits. Random scripts are compared with a run that's made a tick at a time.

## What's checked at run time
Taking a `Scheduler`'s clock past 2^63 - 1 ticks panics, as does making a `Nice`, a capacity or a
setting that's out of range. `scripted` keeps checks on its indexes and sums, and what's proved of it
is about runs that return a report.
