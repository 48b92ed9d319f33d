# runqueues
This package decides which task runs next on one processor. It's a constant-time preemptive scheduler,
after the O(1) scheduler of Linux 2.6, and it's meant for a hobby kernel that has to keep typing
responsive while long computations run. A kernel can drive it directly. You can also give it scripted
tasks, and get back who ran when and how long each task waited.

## Running scripted tasks
Make a project, and add the package to it:

    stet new app tool empty
    cd app
    stet add PATH/TO/THIS/FOLDER hobby/runqueues

Put this in src/main.stet. It runs an editor beside a build for 300 ticks.
```stet
import hobby/runqueues/scripted { Script }

fn main() {
  editor = Script { name: "editor", steps: [:sleep(120, :event), :run(3), :repeat] }
  make = Script { name: "make", steps: [:fork("cc", [:run(400)]), :sleep(30, :disk), :run(400)] }
  report = scripted.run([editor, make], until: 300)

  for span in report.timeline {
    name = if span.task is some(id) { report.tasks[id].name } else { "idle" }
    Console.print("{span.start}..{span.end} {name}")
  }

  for task in report.tasks {
    Console.print("{task.name}: delays {task.wakeup_delays}, longest wait {task.longest_wait}")
  }
}
```
Then `stet run` prints:

    0..50 cc
    50..100 make
    100..120 cc
    120..123 editor
    123..203 cc
    203..243 make
    243..246 editor
    246..300 make
    editor: delays [0, 0], longest wait 0
    make: delays [20], longest wait 103
    cc: delays [], longest wait 97

The editor has the processor as soon as each key arrives. A wakeup's *delay* lasts until the task is
chosen. A task's *longest wait* is its longest stretch of being able to run without getting a tick, so it
also shows a task that's held up in the middle of its work. Stopped time is no part of either.

A script can also have a `nice` value and a `start` time. The steps `:kill(name)`, `:stop(name)`,
`:resume(name)` and `:renice(name, nice)` take no time. They act on the task with that name that started
last, of those that haven't ended, and do nothing if there's none. A killed task's report has
`was_killed` beside `exited_at`.

For a longer example, run `stet run demo/main.stet` in this package's folder. It begins with this chart,
which has 50 ticks to a column. A `#` means that a task had most of them, and a `+` that it had some.

    editor ...+...+..+...+...+..+...+...+..+...+...+..+...+...+..+...+.
    backup +++++++++++++++++++...++++++++++++++++++++++++++++++++++++++
    render .+#+....##....##+...##....+#+###############################
    make   +...........................................................
    cc1    ++.+##...+##+...+##..+##+...+...............................
    cc2    .+...+##+...##+.#..#+...##+.#+..............................

## Driving it from a kernel
Tell the scheduler what happens, and after each call run the task that `current()` returns. You pick
the ids, usually as indexes into your process table. It has no lock, so mask interrupts around a call.
```stet
import hobby/runqueues { Scheduler }

fn main() {
  var scheduler = Scheduler.new(64)  // This has room for the ids 0 to 63.
  scheduler.spawn(0)  // The shell starts,
  scheduler.fork(1)  // forks a computation,
  scheduler.sleep(:event)  // and waits for a key.
  for _ in 0..300 { scheduler.tick() }
  _ = scheduler.wake(0)
  if scheduler.current() == 0 { Console.print("The shell has preempted its child.") }
}
```
With that in src/main.stet, `stet run` prints:

    The shell has preempted its child.

| Call | What it does |
|-|-|
| `spawn(id, nice)` | Adds a task. |
| `fork(child)`, `sleep(reason)`, `exit()` | Act for the current task. |
| `wake(id)` | Wakes a task, or returns false if it wasn't asleep. |
| `kill(id)` | Ends any task, as if it had exited. |
| `stop(id)`, `resume(id)` | Keep a task off the processor, and let it back. Each returns false if there's nothing to do. |
| `renice(id, nice)` | Gives any task another nice value. |
| `tick()` | Charges a tick to the current task. |
| `advance(most)` | Charges many at once, stops at the end of the slice, and returns how many passed. |
| `current()`, `has(id)`, `array_of(id)`, `slice_left(id)`, `bonus(id)`, `nice(id)`, `is_stopped(id)`, `is_starving()`, `now` | Read the state. |
| `grow_to(capacity)` | Makes room for more ids. |

A bad id, or acting for the current task when there's none, fails with a `Refusal`.

**The package needs a heap,** since `Scheduler.new` and `grow_to` allocate the task table. That rules out
`stet build --lib c --freestanding`, the build for a kernel with no C library, which refuses any library
that makes a scheduler. An ordinary C library builds.

**`stop` and `resume` make a poor throttle, so use `renice` to slow a job down.** A stop ends a task's
wait, however short it is, and an expired task misses any round that begins while it's stopped. Beside
one computation, a job that's stopped for 30 ticks in each 100 can get next to no time.

bench/main.stet times the calls. On one x86-64 core, a tick took 4 ns. A task switch, a sleep with its
wakeup, a fork with an exit, a kill with a spawn, or a stop, a renice and a resume together took 10 to
25 ns, with ten tasks or a million. Cache misses add to that in a large table, which takes about 90
bytes a task.

## How it schedules
Time is counted in *ticks*, and a task runs for a *slice* of them. The tasks that can run are in two
arrays, the *active* one and the *expired* one. A *round* lasts until the active array is empty, and then
the two swap. A task's *priority* comes from its nice value and its *bonus*, and the bonus comes from its
*balance*, which rises as it sleeps and falls as it runs. A task with a bonus of 2 or more is
*interactive*. A round is *starving* once a task has waited too long in it.

Every rule that's listed in this section is proved. NOTES.md has the finer points.

### Who runs
- **The most urgent active task runs, and equals take turns.** A task is queued behind its equals when it
  starts, wakes, gets a new slice, is resumed or is reniced. Its priority is worked out then, and it keeps
  that place, even if it's preempted. A new, woken or resumed task preempts only a less urgent one.
- **Nobody is lost.** Every task that's neither asleep nor stopped is in one of the arrays, and the
  processor is idle only if there's no such task.
- **Running spends the slice.** A spawned task has a full one, and each tick that it runs comes out of
  that. Only the rules below give it another, or change what it has left.
- **A task that uses up its slice expires,** and has a full one in the next round. But an interactive task
  gets its next slice in the active array, unless the round is starving.

### Sleeping and the bonus
- **A spawned task's balance is 0.** Each tick that it runs takes one off, down to the balance for the
  lowest bonus.
- **A sleep never lowers the balance,** and adds at most its length to it. Nothing is saved up beyond
  the highest bonus. Until then, a disk wait earns less than an equally long sleep for an event, and it
  never makes a task interactive.
- **A sleeping task keeps its slice, and wakes into the active array,** even in a starving round.
- **A sleep for an event gives back a tick of the slice for each tick slept,** up to the full slice. A disk
  wait gives none back, and nor does a wakeup in a starving round. A wakeup changes no other task's slice,
  and one that returns false changes nothing.

### Forks, exits and kills
- **A fork creates no tick.** The child gets half of what's left of the parent's slice, rounded down, and
  the parent keeps the rest and the processor. No other task's slice changes. A child whose half is nothing
  starts in the expired array, however interactive it is.
- **A fork counts against the parent's balance.** The child starts with the parent's nice value and
  balance. The parent's balance then falls by the ticks that it gave, but not below 0. One that's 0 or
  less doesn't change.
- **An exit or a kill gives ticks only to the parent.** It gets what was left of the child's slice, up to its
  own full slice, and keeps its place, priority and balance. An expired task, stopped or not, neither gives
  nor gets any, and a later task with an ended parent's id gets none. Once 2^64 - 1 tasks have been made,
  a newer child's ticks may be dropped instead.

### Stops and renices
- **A stopped task never runs.** It's in neither array, and stays stopped until it's resumed or killed. It
  keeps its slice, and returns to the array that it left, however many rounds have passed.
- **Stopping and sleeping are independent.** A stopped task's sleep goes on and earns as usual, and it can
  run again once it has been both woken and resumed.
- **A renice cuts what's left of a slice to the new full one, and never raises it.** The task stays in its
  array, and its wait goes on. An expired task's next slice is for the new value. A renice to the same
  value changes nothing.
- **No kill, stop, resume or renice adds a tick to a round or changes a bonus.** A round's ticks are what's
  left of the slices of all the tasks that haven't expired, even if they're asleep or stopped.

### Starving
- **Each round has one limit,** which counts the tasks that can run as its first tick begins. It's
  `starvation_limit` for up to `tasks_per_limit` tasks, and grows in proportion beyond that. A limit beyond
  the clock's range is never reached.
- **Once an expired task has waited past the limit, the round is starving,** so no task that uses up its
  slice rejoins the active array. A round also starves once any task has waited more than two limits in
  it. It never does before some task has waited past the limit without a tick. The exact tick is the one
  that NOTES.md gives.
- **A starving round gains no ticks, and stays starving until it ends.** A task that's spawned in it starts
  in the expired array. In any other round, it starts in the active one.
- **Nobody waits for ever, though a wait can be far longer than the limit.** It's at most three limits,
  plus four base slices for each task. Take the largest limit during the wait, and the most tasks that
  exist at once, even if they can't run. A stop ends a wait, so a task that keeps being stopped may never
  run.

## The numbers
These are the defaults, which suit a tick of 1 ms. `Settings` changes the four that are named here.
- A priority is the nice value (-20 to 19) less the bonus (-5 to 5), kept within those 40 levels. The
  lowest is the most urgent.
- A full slice is 100 ticks at nice 0 (`base_slice`), 200 at nice -20 and 5 at nice 19.
- The bonus is the balance divided by 100 (`ticks_per_bonus`) and rounded down, so a new task's first tick
  takes it to -1. The balance runs from -500 to 500, and a task is interactive from 200.
- A sleep for an event adds its length to the balance. A disk wait adds half of its length, rounded down,
  and can't raise the balance above 199.
- A round's limit is 1000 ticks (`starvation_limit`) for up to 5 tasks (`tasks_per_limit`), so it's 6400
  for 32.

## What can still hold up typing or video
- **An overloaded server that forks less often can freeze typing.** One that forks an 11-tick request
  after each sleep of 10 never holds up an editor. But with a 110-tick request after each sleep of 100,
  its sleeps earn more than its forks cost, and the editor freezes for over 40 seconds. A far heavier
  overload freezes it too, such as a 100-tick request after each sleep of 10.
- **Two video players beside computations** can each freeze for over a second.
- **Computations that have just slept long** have a bonus too, and can hold up typing for a slice each.
- **A load that arrives in the middle of a round** can hold up typing in that round, since the round's
  limit was set for fewer tasks.

## What's proved
To check the proofs, run `stet prove deps` in a project that has added the package.
- **The rules under "How it schedules"** hold of a `Scheduler` after any series of calls.
- **A call is refused only for a bad id, or when nothing is running,** and then it changes nothing.
- **No call but `new` and `grow_to` allocates, loops for ever or panics,** as long as the clock plus all
  the ticks that it asks for is at most 2^63 - 1. A kernel can prove that its own functions don't panic
  with `claim never panics`, as proved.stet does. It can't use `must not panic`, since the calls keep
  their run-time checks.
- **If a scripted run returns a report, its timeline starts at 0, and has no gap or overlap.** It ends at
  the time given, and can end sooner only if every task has ended. Each task's `ran` is the total of its
  spans.

## What's only tested
- The formulas under "The numbers", since the proofs use the same ones as the code. Random calls are
  compared with a plain scheduler.
- That no call walks the task list. None but `new` and `grow_to` has a loop. Three tests make millions
  of calls, on a million runnable tasks or a million sleeping ones, which a walk couldn't finish in
  time. test/slowest_call.stet times single calls, swaps included, to catch a walk that's rare.
- That typing never stops beside up to 255 computations that start with it, if the editor is listed
  first. Otherwise it waits its turn to take its first step.
- That typing never stops beside a server that forks every 1 to 30 ticks, and is up to half overloaded.
- That a shell's commands run at once beside 8 computations.
- That a video player which runs 15 ticks and sleeps 18 never waits beside 16 computations, when it
  starts 10,050 ticks after them.
- That the proofs can be found again in a new project. test/prove_as_a_user.sh tries it, with no saved
  search or cache.
- The rest of `scripted`: that tasks follow their steps, which task a name means, that each span names
  the task that was chosen, the wakeup delays and longest waits, that a timeline stops just as the last
  task ends, and that a run ends and is refused only for a loop that takes no time. Random scripts are
  compared with a run that's made a tick at a time, and their longest waits with the timeline's gaps.

## What's checked at run time
Taking a `Scheduler`'s clock past 2^63 - 1 ticks panics, as does making a `Nice`, a capacity or a
setting that's out of range. In `scripted`, indexes and sums that aren't proved safe are checked too.

## Changing the package
AGENTS.md says what goes in each file and folder. Before a change lands, `stet prove --thorough` and
`stet test --thorough --scripts` have to pass.
