// Worked examples of the scheduler's rules, by subject. All the helpers come first.

// ---- Helpers that make a scheduler ----

// Slices are short, so that an interactive task stays one through many of them.
const brisk = Settings { base_slice: 10, starvation_limit: 30 }

// The first task runs for longer than any of these tests' limits, while the others wait.
const sluggish = Settings { base_slice: 10_000 }

// A scheduler with one task for each nice value, numbered from 0, and room for at least eight.
fn with_tasks(nices: [Nice], settings: Settings = Settings {}) -> Scheduler {
  var scheduler = Scheduler.new(max(nices.size, 8), settings)
  for id, nice in nices { scheduler.spawn(u32(id), nice) }
  scheduler
}

// Task 0 is asleep, and will wake with the highest bonus.
fn with_rested_task(settings: Settings) -> Scheduler {
  var scheduler = with_tasks([0], settings)
  scheduler.sleep(:event)
  _ = scheduler.advance(5000)
  scheduler
}

// Task 0 has gone to sleep at 60, with 40 ticks left. Task 1 runs, and task 2's wait starves the
// round at 101.
fn with_sleeper_in_a_long_round() -> Scheduler {
  var scheduler = with_tasks([0, 0, 0], Settings { starvation_limit: 100 })
  _ = scheduler.advance(60)
  scheduler.sleep(:event)
  scheduler
}

// Task 0 has forked task 1, and sleeps with 50 ticks left.
fn with_command() -> Scheduler {
  var scheduler = with_tasks([0])
  scheduler.fork(1)
  scheduler.sleep(:event)
  scheduler
}

// Tasks 0, 1 and 2 had slices of 500. The first two have expired, the third was killed, and a new
// task runs.
fn with_two_expired() -> Scheduler {
  var scheduler = with_tasks([19, 19, 19], sluggish)
  expect scheduler.advance(500) == 500 and scheduler.advance(500) == 500
  scheduler.spawn(3)
  scheduler.kill(2)
  scheduler
}

// ---- Helpers that drive one ----

// Runs some slices to their ends, and returns whose they were and how long they lasted.
fn Scheduler.run_slices(edit self, count: Size) -> List<(Int, Int)> {
  var slices = List<(Int, Int)>()
  for _ in 0..count {
    id = @current() else panic("the processor is idle")
    slices.push((Int(id), @advance(1_000_000)))
  }

  slices
}

// Has the current task sleep for a while and wake, as the other tasks run.
fn Scheduler.nap(edit self, ticks: Ticks, reason: Reason) {
  id = @current() else panic("the processor is idle")
  @sleep(reason)
  for _ in 0..ticks { @tick() }
  expect @wake(id)
}

// Makes room for some more tasks at nice 0, and spawns them.
fn Scheduler.spawn_more(edit self, count: Size) {
  first = @tasks.size
  @grow_to(first + count)
  for id in first..first + count { @spawn(u32(id)) }
}

// Returns the time when the round is first starving.
fn Scheduler.tick_until_starving(edit self) -> Ticks {
  while not @is_starving() { @tick() }
  @now
}

// ---- Turns, slices and rounds ----

test "time passes while the processor is idle" {
  var scheduler = with_tasks([])
  scheduler.tick()
  expect scheduler.advance(41) == 41 and scheduler.now == 42 and scheduler.current() is none
}

test "each task has one slice in a round, the most urgent first and equals in turn" {
  var scheduler = with_tasks([19, 0, -20, 0])
  round: List<(Int, Int)> = [(2, 200), (1, 100), (3, 100), (0, 5)]
  expect scheduler.run_slices(8) == round + round
}

test "a task expires on the last tick of its slice" {
  var scheduler = with_tasks([0, 0])
  _ = scheduler.advance(99)
  expect scheduler.current() == 0 and scheduler.slice_left(0) == 1
  scheduler.tick()
  expect scheduler.current() == 1 and scheduler.array_of(0) == :expired
  expect scheduler.slice_left(0) == 0 and scheduler.bonus(0) == -1
}

test "a preempted task keeps its place and the rest of its slice" {
  var scheduler = with_tasks([0, 0])
  _ = scheduler.advance(30)
  scheduler.spawn(2, -1)
  expect scheduler.run_slices(3) == [(2, 105), (0, 70), (1, 100)]
}

test "the last active task's exit starts a new round, and frees its id" {
  var scheduler = with_tasks([0, 0])
  _ = scheduler.run_slices(1)
  scheduler.exit()
  expect scheduler.current() == 0 and scheduler.bonus(1) is none
  scheduler.spawn(1)
  expect scheduler.has(1)
}

test "killing the last active task starts a new round" {
  var scheduler = with_tasks([0, 0])
  _ = scheduler.run_slices(1)
  scheduler.kill(1)
  expect scheduler.run_slices(1) == [(0, 100)]
}

// ---- The bonus, and who preempts ----

test "a new task loses a point of bonus on its first tick, and another 100 ticks later" {
  (ticks, bonus) = each((0, 0), (1, -1), (100, -1), (101, -2))
  var scheduler = with_tasks([-20])
  expect scheduler.advance(ticks) == ticks and scheduler.bonus(0) == bonus
}

test "a task that has earned a bonus preempts on waking, with its slice refilled" {
  var scheduler = with_tasks([0, 0])
  _ = scheduler.advance(10)
  scheduler.nap(250, :event)
  expect scheduler.bonus(0) == 2 and scheduler.current() == 0 and scheduler.slice_left(0) == 100
}

test "a task that wakes at the running task's priority waits its turn" {
  var scheduler = with_tasks([0, 0])
  scheduler.nap(50, :event)
  expect scheduler.current() == 1 and scheduler.array_of(0) == :active
}

test "no bonus makes a task more urgent than the most urgent priority" {
  (rival_nice, runs) = each((-20, 1), (-19, 0))
  var scheduler = with_tasks([-20])
  scheduler.sleep(:event)
  _ = scheduler.advance(500)
  scheduler.spawn(1, rival_nice)
  expect scheduler.wake(0) and scheduler.bonus(0) == 5 and scheduler.current() == u32(runs)
}

test "disk waits earn a smaller bonus, however long they are" {
  var scheduler = with_tasks([0])
  scheduler.nap(199, :disk)
  expect scheduler.bonus(0) == 0
  scheduler.nap(5000, :disk)
  expect scheduler.bonus(0) == 1
}

test "the half that a disk wait earns is rounded down for each wait" {
  var scheduler = with_tasks([0])
  scheduler.tick()
  expect scheduler.bonus(0) == -1
  for _ in 0..2 { scheduler.nap(1, :disk) }
  expect scheduler.bonus(0) == -1
  scheduler.sleep(:disk)
  expect scheduler.advance(2) == 2 and scheduler.wake(0)
  expect scheduler.bonus(0) == 0 and scheduler.slice_left(0) == 99
}

test "an interactive task that computes for long enough is treated like any other" {
  var scheduler = with_rested_task(Settings {})
  scheduler.spawn(1)
  expect scheduler.wake(0)
  expect scheduler.run_slices(5).map(slice => slice.0) == [0, 0, 0, 0, 1]
}

// ---- What a sleep gives back ----

test "only a sleep for an event refills a slice, however many rounds go by" {
  (ticks, refilled) = each((0, 1), (1, 2), (98, 99), (99, 100), (100, 100), (5000, 100))
  reason = each(Reason.all)
  var scheduler = with_tasks([0, 0, 0])
  _ = scheduler.advance(99)
  scheduler.nap(ticks, reason)
  expect scheduler.slice_left(0) == if reason is :event { refilled } else { 1 }
}

test "a sleep gives its ticks back once, and those beyond the full slice aren't saved" {
  var scheduler = with_tasks([0])
  _ = scheduler.advance(30)
  scheduler.nap(10, :event)
  expect scheduler.slice_left(0) == 80 and not scheduler.wake(0) and scheduler.slice_left(0) == 80
  scheduler.nap(500, :event)
  expect scheduler.slice_left(0) == 100 and scheduler.bonus(0) == 4
  _ = scheduler.advance(30)
  scheduler.nap(0, :event)
  expect scheduler.slice_left(0) == 70
}

test "a disk wait gives nothing back, even at the next wakeup" {
  var scheduler = with_tasks([0])
  _ = scheduler.advance(30)
  scheduler.nap(500, :disk)
  expect scheduler.slice_left(0) == 70
  scheduler.nap(0, :event)
  expect scheduler.slice_left(0) == 70
}

test "a sleep refills a slice up to the full one for the nice value at the wakeup" {
  (nice, left) = each((-20, 200), (10, 50))
  var scheduler = with_tasks([0])
  _ = scheduler.advance(30)
  scheduler.sleep(:event)
  scheduler.renice(0, nice)
  _ = scheduler.advance(each(300, Int.max_value() - 30))
  expect scheduler.wake(0) and scheduler.slice_left(0) == left
}

test "a parent's sleep takes nothing from its child" {
  var scheduler = with_tasks([0])
  scheduler.fork(1)
  scheduler.nap(20, :event)
  expect scheduler.slice_left(0) == 70 and scheduler.current() == 1
  expect scheduler.slice_left(1) == 30
  scheduler.exit()
  expect scheduler.current() == 0 and scheduler.slice_left(0) == 100
}

test "a task that gets ticks back still waits its turn, and then runs for them" {
  var scheduler = with_tasks([0, 0])
  _ = scheduler.advance(90)
  scheduler.nap(40, :event)
  expect scheduler.slice_left(0) == 50 and scheduler.bonus(0) == -1
  expect scheduler.current() == 1 and scheduler.slice_left(1) == 60
  expect scheduler.advance(60) == 60 and scheduler.current() == 0 and scheduler.advance(100) == 50
}

// ---- A round's limit ----

test "a round's limit grows with the tasks that begin it, rounded down" {
  (count, settings, time) = each(
    (2, sluggish, 1001),
    (6, sluggish, 1201),
    (10, sluggish, 2001),
    (10, Settings { ..sluggish, tasks_per_limit: 10 }, 1001),
    (7, Settings { ..sluggish, starvation_limit: 11 }, 16),
  )

  var scheduler = with_tasks(List.filled(count, 0), settings)
  expect scheduler.tick_until_starving() == time
}

test "tasks that arrive after a round's first tick don't raise its limit" {
  (ticks, time) = each((0, 2001), (1, 1001))
  var scheduler = with_tasks([0; 5], sluggish)
  _ = scheduler.advance(ticks)
  scheduler.spawn_more(5)
  expect scheduler.tick_until_starving() == time
}

test "sleepers don't count toward a round's limit, but a later sleep doesn't lower it" {
  (ticks, time) = each((0, 1001), (1, 2001))
  var scheduler = with_tasks([0; 10], sluggish)
  _ = scheduler.advance(ticks)
  for _ in 0..5 { scheduler.sleep(:event) }
  expect scheduler.tick_until_starving() == time
}

test "stopped tasks don't count toward a round's limit" {
  var scheduler = with_tasks([0; 10], sluggish)
  for id in 0..4 { expect scheduler.stop(u32(id)) }
  expect scheduler.tick_until_starving() == 1201
}

test "an idle tick doesn't set a round's limit" {
  var scheduler = with_tasks([], sluggish)
  scheduler.tick()
  scheduler.spawn_more(10)
  expect scheduler.tick_until_starving() == 1 + 2001
}

test "a child that expires before a round's first tick counts toward its limit" {
  settings = Settings { base_slice: 1, starvation_limit: 10, tasks_per_limit: 1 }
  var scheduler = with_rested_task(settings)
  expect scheduler.wake(0)
  scheduler.fork(1)
  while scheduler.array_of(1) == :expired { scheduler.tick() }
  expect scheduler.now == 5000 + 21
}

test "a limit that's beyond the clock's range is never reached" {
  var scheduler =
    with_tasks([0; 3], Settings { starvation_limit: Int.max_value(), tasks_per_limit: 1 })
  expect scheduler.run_slices(2) == [(0, 100), (1, 100)] and not scheduler.is_starving()
}

// ---- When a round starves ----

test "by default, a round starves once an expired task has waited more than 1000 ticks" {
  var scheduler = with_tasks([-20; 5])

  // These two keep the round going, but come too late to raise its limit.
  scheduler.tick()
  scheduler.spawn(5, -20)
  scheduler.spawn(6, -20)
  _ = scheduler.run_slices(6)
  expect scheduler.now == 200 + 1000 and not scheduler.is_starving()
  scheduler.tick()
  expect scheduler.is_starving()
}

test "seven tasks starve a round at the same tick, if the limit is meant for seven" {
  var scheduler = with_tasks([-20; 7], Settings { tasks_per_limit: 7 })
  _ = scheduler.run_slices(6)
  expect scheduler.now == 200 + 1000 and not scheduler.is_starving()
  scheduler.tick()
  expect scheduler.is_starving()
}

test "an interactive task stays active until an expired one has waited past the limit" {
  (limit, turns) = each((0, 1), (29, 3), (30, 4), (39, 4), (40, 5))
  var scheduler = with_rested_task(Settings { ..brisk, starvation_limit: limit })
  scheduler.spawn(1)
  scheduler.spawn(2, 19)
  _ = scheduler.advance(10)
  expect scheduler.wake(0)
  expect scheduler.run_slices(turns) == List.filled(turns, (0, 10))
  expect scheduler.is_starving() and scheduler.array_of(0) == :expired
}

test "an interactive task can't starve one that's still in the active array" {
  var scheduler = with_rested_task(brisk)
  scheduler.spawn(1, 19)
  expect scheduler.wake(0)
  expect scheduler.run_slices(5).map(slice => slice.0) == [0, 0, 0, 0, 1]
  expect not scheduler.is_starving()
}

test "a task that arrives behind a waiting one is timed from its own arrival" {
  var scheduler = with_rested_task(brisk)
  scheduler.spawn(1, 10)
  expect scheduler.wake(0)
  _ = scheduler.run_slices(1)
  scheduler.spawn(2, 19)
  _ = scheduler.run_slices(1)

  // Task 1 has a tick, 10 after task 2 arrived, and then task 0 runs until 30 have passed in all.
  scheduler.nap(1, :event)
  expect scheduler.run_slices(1) == [(0, 10)]
  expect scheduler.advance(9) == 9 and not scheduler.is_starving()
  scheduler.tick()
  expect scheduler.is_starving() and scheduler.current() == 1
}

test "a task that joins in the middle of a round starves it within two limits" {
  var scheduler = with_tasks([0, 0], Settings { base_slice: 10, starvation_limit: 10 })
  scheduler.tick()
  scheduler.spawn(2)
  _ = scheduler.advance(8)
  scheduler.exit()

  // Task 2 joined at 1, and nobody has expired, so one limit is enough.
  (ticks, is_starving) = each((2, false), (3, true), (10, true))
  _ = scheduler.advance(ticks)
  expect scheduler.now == 9 + ticks and scheduler.is_starving() == is_starving
}

test "an active task waits two limits while others keep expiring and being killed" {
  var scheduler = with_tasks([19], Settings { ..brisk, base_slice: 1 })
  scheduler.spawn(1)
  scheduler.tick()
  while not scheduler.is_starving() {
    id = u32(1 + scheduler.now % 2)
    if scheduler.has(id) { scheduler.kill(id) }
    scheduler.spawn(id)
    scheduler.tick()
  }

  expect scheduler.now == 61
}

test "an active wait past one limit starves the round on the first tick with nobody expired" {
  var scheduler = with_tasks([-10, 19], Settings { base_slice: 600 })
  expect scheduler.run_slices(1) == [(0, 900)]
  scheduler.spawn(2)
  _ = scheduler.advance(200)
  scheduler.kill(0)
  expect not scheduler.is_starving() and scheduler.tick_until_starving() == 1101
}

test "idle time starves nobody" { expect not with_rested_task(brisk).is_starving() }

test "a task that runs alone starves nobody, so a more urgent one still preempts it" {
  var scheduler = with_tasks([0], Settings { starvation_limit: 50 })
  _ = scheduler.advance(60)
  scheduler.spawn(1, -20)
  expect scheduler.current() == 1 and not scheduler.is_starving()
}

// ---- What ends a task's wait, and what doesn't ----

test "being chosen and then preempted at once doesn't end a task's wait" {
  var scheduler = with_rested_task(brisk)
  scheduler.spawn(1, 19)
  for _ in 0..31 {
    expect scheduler.current() == 1 and scheduler.advance(0) == 0 and scheduler.wake(0)
    scheduler.tick()
    scheduler.sleep(:event)
  }

  expect scheduler.is_starving()
}

test "when the first task to expire is killed, the next one's wait is timed" {
  var scheduler = with_two_expired()
  scheduler.kill(0)
  expect scheduler.tick_until_starving() == 2001
}

test "killing the tasks behind a waiting one doesn't hide its wait" {
  var scheduler = with_tasks([0, 5], sluggish)
  for time in [700, 1400, 2100] {
    scheduler.spawn(2, 19)
    _ = scheduler.advance(700)
    scheduler.kill(2)
    expect scheduler.now == time and scheduler.is_starving() == (time > 700)
  }
}

test "a killed task's wait isn't charged to one that came later" {
  var scheduler = with_tasks([0, 19], sluggish)
  _ = scheduler.advance(900)
  scheduler.spawn(2, 5)
  scheduler.kill(1)
  expect scheduler.tick_until_starving() == 900 + 1001
}

test "a stop ends a task's wait, and a resume begins another" {
  var scheduler = with_two_expired()
  expect scheduler.stop(0)
  if each(false, true) { expect scheduler.advance(300) == 300 and scheduler.resume(0) }
  expect scheduler.tick_until_starving() == 2001
}

test "a reniced task's wait goes on, in either array" {
  var expired = with_two_expired(), active = with_tasks([0, 5], sluggish)
  expired.renice(0, 0)
  expect expired.tick_until_starving() == 1501
  _ = active.advance(900)
  active.renice(1, 19)
  expect active.tick_until_starving() == 1001
}

// ---- In a starving round ----

test "a starving round stays so when the task that waited is killed" {
  var scheduler = with_two_expired()
  expect scheduler.tick_until_starving() == 1501
  scheduler.kill(0)
  scheduler.kill(1)
  scheduler.tick()
  expect scheduler.is_starving()
}

test "in a starving round a child is active, but a spawned task waits for the next round" {
  var scheduler = with_tasks([0, 0], Settings { starvation_limit: 50 })
  expect scheduler.advance(51) == 51 and scheduler.is_starving()
  scheduler.fork(2)
  scheduler.spawn(3, -20)
  expect scheduler.array_of(2) == :active and scheduler.slice_left(2) == 24
  expect scheduler.array_of(3) == :expired
  expect scheduler.current() == 0 and scheduler.slice_left(0) == 25
}

test "a task that wakes in a starving round preempts, but expires however interactive it is" {
  var scheduler = with_tasks([0], Settings { starvation_limit: 50 })
  scheduler.sleep(:event)
  _ = scheduler.advance(500)
  scheduler.spawn(1)
  scheduler.spawn(2)
  expect scheduler.advance(51) == 51 and scheduler.is_starving() and scheduler.current() == 1
  expect scheduler.wake(0) and scheduler.current() == 0
  expect scheduler.advance(1000) == 100
  expect scheduler.array_of(0) == :expired and scheduler.bonus(0) == 4
  expect scheduler.current() == 1 and scheduler.slice_left(1) == 49
}

test "a wakeup in a starving round earns its bonus, but gives no ticks back" {
  (slept, left) = each((40, 80), (41, 40), (70, 40))
  var scheduler = with_sleeper_in_a_long_round()
  if each(false, true) { expect scheduler.stop(0) }
  expect scheduler.advance(slept) == slept and scheduler.is_starving() == (slept > 40)
  expect scheduler.wake(0) and scheduler.slice_left(0) == left
  expect scheduler.bonus(0) == if slept < 60 { -1 } else { 0 }
}

test "a sleep that outlasts a starving round gives ticks back for all of its length" {
  var scheduler = with_sleeper_in_a_long_round()
  expect scheduler.advance(50) == 50 and scheduler.is_starving()
  scheduler.exit()
  scheduler.exit()
  expect scheduler.wake(0) and scheduler.slice_left(0) == 90
}

test "a resumed task goes behind its equals in the active array, even in a starving round" {
  var scheduler = with_tasks([0, 5, 5], sluggish)
  expect scheduler.stop(1) and scheduler.tick_until_starving() == 1001 and scheduler.resume(1)
  expect scheduler.run_slices(3).map(slice => slice.0) == [0, 2, 1]
}

test "a stream of new tasks can't starve an old one" {
  var scheduler = with_tasks([19], brisk)
  for _ in 0..31 {
    scheduler.spawn(1)
    scheduler.tick()
    scheduler.exit()
  }

  scheduler.spawn(1)
  expect scheduler.current() == 0 and scheduler.array_of(1) == :expired
}

test "the longest wait really is about three starvation limits" {
  settings = Settings { base_slice: 1, ticks_per_bonus: 1000, starvation_limit: 100 }
  var scheduler = with_rested_task(settings)
  scheduler.spawn(1, 19)
  scheduler.spawn(2, 19)
  scheduler.tick()
  expired_at = scheduler.now
  expect scheduler.wake(0)

  // Task 0 holds up this round for one limit, and the next for two, since task 3 expires late in
  // it.
  while scheduler.array_of(1) == :expired { scheduler.tick() }
  for _ in 0..98 { scheduler.tick() }
  scheduler.spawn(3, -20)
  while scheduler.current() != 1 { scheduler.tick() }
  expect scheduler.now - expired_at == 303
}

// ---- Forks ----

test "a fork divides what's left of the slice" {
  left = each(1..=100)
  var scheduler = with_tasks([0])
  _ = scheduler.advance(100 - left)
  scheduler.fork(1)
  expect scheduler.current() == 0
  expect scheduler.slice_left(1) == left / 2 and scheduler.slice_left(0) == left - left / 2
  expect scheduler.array_of(1) == if left == 1 { :expired } else { :active }
}

test "a fork bomb runs for no longer than its first task could have" {
  var scheduler = with_tasks([-20, 19])
  scheduler.grow_to(1000)
  var child: TaskId = 2
  while scheduler.current() != 1 {
    scheduler.fork(child)
    child += 1
    scheduler.tick()
  }

  expect scheduler.now == 200
}

test "a child inherits its parent's nice value and bonus" {
  var scheduler = with_tasks([10])
  scheduler.nap(150, :event)
  scheduler.fork(1)
  expect scheduler.bonus(1) == 1
  expect scheduler.run_slices(4) == [(0, 25), (1, 25), (0, 50), (1, 50)]
}

test "a fork counts against the parent's bonus, and a child's end doesn't give that back" {
  var scheduler = with_tasks([0])
  scheduler.nap(500, :event)
  scheduler.fork(1)
  expect scheduler.current() == 0
  expect scheduler.slice_left(0) == 50 and scheduler.bonus(0) == 4
  expect scheduler.slice_left(1) == 50 and scheduler.bonus(1) == 5
  scheduler.fork(2)
  scheduler.kill(1)
  expect scheduler.slice_left(0) == 75 and scheduler.bonus(0) == 4
  expect scheduler.slice_left(2) == 25 and scheduler.bonus(2) == 4
}

test "a fork takes a small balance to 0, and no further" {
  var scheduler = with_tasks([0])
  scheduler.nap(20, :event)
  scheduler.fork(1)
  expect scheduler.bonus(0) == 0
  scheduler.tick()
  expect scheduler.bonus(0) == -1
}

test "a fork doesn't change a balance that's below 0" {
  var scheduler = with_tasks([0])
  _ = scheduler.advance(60)
  scheduler.fork(1)
  expect scheduler.bonus(0) == -1
  scheduler.sleep(:event)
  expect scheduler.advance(20) == 20 and scheduler.advance(40) == 40
  expect scheduler.wake(0) and scheduler.bonus(0) == 0
}

test "a fork with one tick left costs no bonus" {
  var scheduler = with_tasks([0], Settings { base_slice: 1 })
  scheduler.nap(500, :event)
  scheduler.fork(1)
  expect scheduler.bonus(0) == 5 and scheduler.bonus(1) == 5
}

test "a parent keeps its priority and its place after a fork, until it's next queued" {
  var scheduler = with_tasks([0])
  scheduler.nap(500, :event)
  scheduler.fork(1)
  scheduler.spawn(2, -5)
  expect scheduler.bonus(0) == 4 and scheduler.current() == 0
  scheduler.nap(0, :event)
  scheduler.kill(1)
  expect scheduler.current() == 2
}

// ---- Exits and kills ----

test "an exiting child gives what's left of its slice to its sleeping parent" {
  var scheduler = with_command()
  _ = scheduler.advance(5)
  scheduler.exit()
  expect scheduler.slice_left(0) == 95 and scheduler.current() is none
}

test "a later slice goes back too, but only up to the parent's full slice" {
  (ticks, left) = each((10, 100), (70, 80))
  var scheduler = with_command()
  expect scheduler.advance(50) == 50 and scheduler.advance(ticks) == ticks
  scheduler.exit()
  expect scheduler.slice_left(0) == left
}

test "an active parent gets the ticks, and keeps its place in line and its bonus" {
  var scheduler = with_command()
  scheduler.spawn(2)
  expect scheduler.wake(0)
  scheduler.spawn(3)
  _ = scheduler.advance(5)
  scheduler.exit()
  expect scheduler.bonus(0) == 0 and scheduler.run_slices(3) == [(2, 100), (0, 95), (3, 100)]
}

test "an expired parent gets nothing, even if the exit ends the round" {
  var scheduler = with_tasks([0])
  scheduler.fork(1)
  has_rival = each(false, true)
  if has_rival { scheduler.spawn(2) }
  expect scheduler.run_slices(1) == [(0, 50)]
  scheduler.exit()
  if has_rival {
    expect scheduler.slice_left(0) == 0 and scheduler.run_slices(1) == [(2, 100)]
  }

  expect scheduler.run_slices(1) == [(0, 100)]
}

test "a reniced parent gets its child's ticks only up to its new full slice" {
  var scheduler = with_tasks([0])
  scheduler.fork(1)
  scheduler.renice(0, 5)
  expect scheduler.current() == 1 and scheduler.slice_left(0) == 50
  expect scheduler.slice_left(1) == 50
  scheduler.kill(1)
  expect scheduler.slice_left(0) == 75
}

test "a task that has the id of an exited parent gets nothing" {
  var scheduler = with_tasks([])
  scheduler.last_serial = each(0, u64.max_value() - 2, u64.max_value())
  scheduler.spawn(0)
  scheduler.fork(1)
  scheduler.exit()
  scheduler.fork(0)
  scheduler.exit()
  expect scheduler.slice_left(0) == 25
}

test "a spawned task's ticks are dropped, even if a child had its id" {
  var scheduler = with_command()
  _ = scheduler.advance(40)
  scheduler.exit()
  scheduler.spawn(1)
  scheduler.exit()
  expect scheduler.slice_left(0) == 60
}

test "an orphan's ticks don't go to its grandparent" {
  var scheduler = with_command()
  scheduler.fork(2)
  scheduler.exit()
  scheduler.exit()
  expect scheduler.slice_left(0) == 75
}

test "a killed child gives what's left of its slice to its parent, unless it has expired" {
  var scheduler = with_tasks([0])
  scheduler.fork(1)
  scheduler.fork(2)
  scheduler.kill(1)
  expect scheduler.slice_left(0) == 75 and not scheduler.has(1)
  scheduler.sleep(:event)
  scheduler.spawn(3)
  expect scheduler.advance(25) == 25 and scheduler.array_of(2) == :expired
  scheduler.kill(2)
  expect scheduler.slice_left(0) == 75
  expect scheduler.kill(2) fails :no_such_task(2)
}

test "a killed sleeper gives its ticks too, can't be woken, and frees its id" {
  var scheduler = with_command()
  _ = scheduler.advance(10)
  scheduler.sleep(:disk)
  scheduler.kill(1)
  expect scheduler.slice_left(0) == 90 and not scheduler.wake(1) and scheduler.current() is none
  scheduler.spawn(1)
  expect scheduler.current() == 1
}

// ---- Stops and resumes ----

test "a stopped task keeps its slice and its bonus, and may preempt when it's resumed" {
  var scheduler = with_tasks([0, 0])
  _ = scheduler.advance(30)
  expect scheduler.stop(0) and scheduler.current() == 1 and not scheduler.stop(0)
  expect scheduler.has(0) and scheduler.is_stopped(0) and scheduler.array_of(0) is none
  expect scheduler.run_slices(3) == List.filled(3, (1, 100))
  expect scheduler.resume(0) and not scheduler.resume(0) and not scheduler.is_stopped(0)
  expect scheduler.current() == 0 and scheduler.slice_left(0) == 70 and scheduler.bonus(0) == -1
}

test "a task that was expired is resumed as expired, however many rounds have passed" {
  var scheduler = with_tasks([0, 0])
  _ = scheduler.advance(100)
  expect scheduler.stop(0)
  _ = scheduler.run_slices(each(1, 5))
  expect scheduler.slice_left(0) == 0 and scheduler.resume(0)
  expect scheduler.array_of(0) == :expired and scheduler.current() == 1
  expect scheduler.stop(1) and scheduler.current() == 0 and scheduler.slice_left(0) == 100
}

test "an expired task that's resumed while the processor is idle runs at once" {
  var scheduler = with_tasks([0, 0])
  _ = scheduler.advance(100)
  expect scheduler.stop(0) and scheduler.stop(1) and scheduler.current() is none
  expect scheduler.resume(0) and scheduler.run_slices(1) == [(0, 100)]
}

test "a stopped sleeper gets its ticks at its wakeup, and none for being stopped" {
  var scheduler = with_tasks([0])
  _ = scheduler.advance(60)
  scheduler.sleep(:event)
  expect scheduler.stop(0) and scheduler.advance(25) == 25 and scheduler.wake(0)
  expect scheduler.is_stopped(0) and scheduler.slice_left(0) == 65
  expect scheduler.advance(300) == 300 and scheduler.resume(0)
  expect scheduler.current() == 0 and scheduler.slice_left(0) == 65
}

test "a stopped sleeper earns its bonus up to its wakeup, and stays stopped" {
  var scheduler = with_tasks([0])
  scheduler.sleep(:event)
  expect scheduler.stop(0) and scheduler.advance(200) == 200
  expect scheduler.wake(0) and not scheduler.wake(0) and scheduler.current() is none
  expect scheduler.advance(300) == 300 and scheduler.resume(0)
  expect scheduler.current() == 0 and scheduler.slice_left(0) == 100 and scheduler.bonus(0) == 2
}

test "a sleeper that's resumed before its wakeup sleeps on" {
  var scheduler = with_tasks([0])
  scheduler.sleep(:event)
  expect scheduler.stop(0) and scheduler.advance(200) == 200
  expect scheduler.resume(0) and scheduler.current() is none and scheduler.advance(100) == 100
  expect scheduler.wake(0) and scheduler.current() == 0 and scheduler.bonus(0) == 3
}

test "a stopped task gives and gets ticks unless it was expired" {
  var scheduler = with_tasks([0])
  for child in 1..=3 { scheduler.fork(u32(child)) }
  expect scheduler.stop(0) and scheduler.stop(2) and scheduler.run_slices(1) == [(1, 50)]
  expect scheduler.stop(1)
  scheduler.kill(1)
  expect scheduler.slice_left(0) == 13
  scheduler.kill(2)
  expect scheduler.slice_left(0) == 13 + 25

  // The parent expires, and so misses its last child's ticks.
  scheduler.spawn(4, 19)
  expect scheduler.stop(3) and scheduler.resume(0)
  expect scheduler.run_slices(1) == [(0, 38)] and scheduler.stop(0)
  scheduler.kill(3)
  scheduler.exit()
  expect scheduler.slice_left(0) == 0 and scheduler.resume(0) and scheduler.slice_left(0) == 100
}

test "a task that has the id of a killed one isn't stopped" {
  var scheduler = with_tasks([0])
  expect scheduler.stop(0)
  scheduler.kill(0)
  expect not scheduler.is_stopped(0)
  scheduler.spawn(0)
  expect scheduler.current() == 0 and not scheduler.is_stopped(0)
}

// ---- Renices ----

test "a renice cuts a slice but never raises it, and may change the running task" {
  var scheduler = with_tasks([0, 0])
  scheduler.renice(0, 10)
  expect scheduler.current() == 1 and scheduler.slice_left(0) == 50 and scheduler.nice(0) == 10
  scheduler.renice(0, -20)
  expect scheduler.current() == 0 and scheduler.slice_left(0) == 50
  expect scheduler.advance(50) == 50 and scheduler.advance(100) == 100
  expect scheduler.current() == 0 and scheduler.slice_left(0) == 200
}

test "a renice to the same value changes nothing, and one that's undone costs the place in line" {
  var scheduler = with_tasks([0, 0])
  scheduler.renice(0, 0)
  expect scheduler.current() == 0
  scheduler.renice(0, -1)
  scheduler.renice(0, 0)
  expect scheduler.run_slices(2) == [(1, 100), (0, 100)]
}

test "renicing the last active task doesn't end the round" {
  var scheduler = with_tasks([0, 0])
  _ = scheduler.run_slices(1)
  scheduler.renice(1, 19)
  expect scheduler.array_of(0) == :expired and scheduler.run_slices(1) == [(1, 5)]
}

test "an expired task's next slice is for its new nice value, even if it's stopped" {
  (nice, slice) = each((-20, 200), (19, 5))
  var scheduler = with_tasks([0, 0])
  _ = scheduler.run_slices(1)
  if each(false, true) { expect scheduler.stop(0) }
  scheduler.renice(0, nice)
  _ = scheduler.resume(0)
  expect scheduler.slice_left(0) == 0 and scheduler.array_of(0) == :expired
  scheduler.exit()
  expect scheduler.run_slices(1) == [(0, slice)]
}

test "a reniced sleeper sleeps on, and wakes at its new priority" {
  var scheduler = with_command()
  scheduler.renice(0, -5)
  expect scheduler.current() == 1 and scheduler.wake(0) and scheduler.run_slices(1) == [(0, 50)]
}

// ---- Ids and refusals ----

test "a bad id is refused, and so is an exit with nothing running" {
  var scheduler = with_tasks([0])
  expect scheduler.spawn(0) fails :id_in_use(0)
  expect scheduler.spawn(8) fails :id_out_of_range(8)
  scheduler.exit()
  expect scheduler.exit() fails :nothing_running
}

test "a refusal says what was wrong" {
  expect Refusal.id_out_of_range(8).text() == "task 8 is beyond the scheduler's capacity"
  expect Refusal.id_in_use(3).text() == "task 3 already exists"
  expect Refusal.no_such_task(3).text() == "task 3 doesn't exist"
  expect Refusal.nothing_running.text() == "no task is running"
}

test "growing keeps the tasks, and never lowers the capacity" {
  var scheduler = with_tasks([0, 0])
  scheduler.grow_to(9)
  scheduler.grow_to(1)
  scheduler.spawn(8)
  expect scheduler.run_slices(3) == [(0, 100), (1, 100), (8, 100)]
}

test "only a sleeping task can be woken, and only a running one can sleep" {
  var scheduler = with_tasks([0])
  expect not scheduler.wake(each(0, 1, 99))
  scheduler.sleep(:event)
  expect scheduler.sleep(:event) fails :nothing_running
  expect scheduler.spawn(0) fails :id_in_use(0)
  expect scheduler.wake(0) and not scheduler.wake(0)
}

test "a fork that's refused costs the parent nothing" {
  var scheduler = with_tasks([0])
  expect scheduler.fork(0) fails :id_in_use(0)
  expect scheduler.fork(8) fails :id_out_of_range(8)
  expect scheduler.slice_left(0) == 100
  scheduler.exit()
  expect scheduler.fork(each(1, 8)) fails :nothing_running
}

test "job control is refused for an id that has no task" {
  id = u32(each(1, 8))
  var scheduler = with_tasks([0])
  expect scheduler.kill(id) fails :no_such_task(_)
  expect scheduler.stop(id) fails :no_such_task(_)
  expect scheduler.resume(id) fails :no_such_task(_)
  expect scheduler.renice(id, 5) fails :no_such_task(_)
  expect scheduler.nice(id) is none and not scheduler.is_stopped(id)
}

// ---- No call walks the task list ----

// If any of these calls walked the tasks, this would take 10^11 steps or more, and run out of time.
test "no call walks a million tasks" {
  set_time_limit(120s)
  count = 1_000_000
  var scheduler = Scheduler.new(count + 1), spare = u32(count)
  for id in 0..count { scheduler.spawn(u32(id), 19) }
  for id in 0..count {
    expect scheduler.current() == u32(id)
    scheduler.tick()
    expect scheduler.advance(100) == 4
  }

  for _ in 0..count {
    sleeper = scheduler.current() else panic("every task can run")
    scheduler.sleep(:event)
    expect scheduler.wake(sleeper)
    scheduler.fork(spare)
    spare = scheduler.current() else panic("every task can run")
    scheduler.exit()
  }

  expect scheduler.now == 5 * count
}

test "no job control walks a million tasks, in either array" {
  set_time_limit(120s)
  count = 1_000_000
  var scheduler = with_tasks(List.filled(count, 0))
  _ = scheduler.run_slices(count / 2)

  // This stride comes to every id once, and seldom at an end of its queue.
  for step in 0..count {
    id = u32(step * 7919 % count)
    scheduler.renice(id, 1)
    expect scheduler.stop(id) and scheduler.resume(id)
    scheduler.tick()
    scheduler.kill(id)
  }

  expect scheduler.current() is none
}

// The tests above hardly ever swap the arrays, and are never idle. Each pass of this one swaps them
// in every way that there is. Its two tasks are in the middle, so that a search from either end is
// long.
test "no swap or idle tick walks a million sleeping tasks" {
  set_time_limit(120s)
  count = 1_000_000
  passes = 200_000
  (first, second) = (u32(count / 2), u32(count / 2 + 1))
  var scheduler = Scheduler.new(count)
  for id in 0..count {
    if u32(id) == second { continue }
    scheduler.spawn(u32(id), 19)
    scheduler.sleep(:disk)
  }

  for _ in 0..passes {
    expect scheduler.current() is none
    scheduler.tick()
    expect scheduler.advance(2) == 2

    // The first task's slice ends, and then the second's does.
    expect scheduler.wake(first)
    scheduler.spawn(second, 19)
    expect scheduler.run_slices(2) == [(first, 5), (second, 5)]
    expect scheduler.array_of(first) == :active

    // The second exits while the first is expired.
    expect scheduler.run_slices(1) == [(first, 5)]
    scheduler.exit()
    expect scheduler.current() == first

    // The first sleeps, and leaves nothing to run.
    scheduler.sleep(:disk)
  }

  expect scheduler.now == 18 * passes
}
