// Makes long runs of random calls. Slices and limits are a few ticks, so that every rule comes up.

import random
import runqueues { Nice, Reason, Scheduler, Settings, TaskId, Ticks }
import ./plain { PlainScheduler }
import ./settings { random_settings }

const capacity = 6
const calls_in_a_run = 400

// A call advances by up to 7 ticks, so it often ends a slice, and a few of them can starve a round.
const largest_settings = Settings {
  base_slice: 6,
  ticks_per_bonus: 8,
  starvation_limit: 19,
  tasks_per_limit: capacity,
}

// ---- Making a run ----

type Call =
  | spawn(TaskId, Nice)
  | fork(TaskId)
  | exit
  | kill(TaskId)
  | sleep(Reason)
  | wake(TaskId)
  | stop(TaskId)
  | resume(TaskId)
  | renice(TaskId, Nice)
  | advance(Ticks)

// Returns a call that the scheduler won't refuse.
fn random_call(edit rng: random.Rng, scheduler: Scheduler) -> Call {
  id = u32(rng.below(capacity))
  is_busy = scheduler.current() is not none
  nice = if rng.chance(0.5) { 0 } else { rng.below(40) - 20 }
  match rng.below(16) {
    0 if not scheduler.has(id) => :spawn(id, nice)
    1 | 2 if is_busy and not scheduler.has(id) => :fork(id)
    3 if is_busy and rng.chance(0.5) => :exit
    4 | 5 if is_busy => :sleep(if rng.chance(0.7) { :event } else { :disk })
    6..=8 => :wake(id)
    9 if scheduler.has(id) and rng.chance(0.5) => :kill(id)
    10 | 11 if scheduler.has(id) => if rng.chance(0.3) { :stop(id) } else { :resume(id) }
    12 if scheduler.has(id) => :renice(id, nice)
    else => :advance(rng.below(8))
  }
}

fn make(call: Call, edit scheduler: Scheduler) {
  match call {
    :spawn(id, nice) => scheduler.spawn(id, nice)
    :fork(id) => scheduler.fork(id)
    :exit => scheduler.exit()
    :kill(id) => scheduler.kill(id)
    :sleep(reason) => scheduler.sleep(reason)
    :wake(id) => _ = scheduler.wake(id)
    :stop(id) => _ = scheduler.stop(id)
    :resume(id) => _ = scheduler.resume(id)
    :renice(id, nice) => scheduler.renice(id, nice)
    :advance(most) => _ = scheduler.advance(most)
  }
}

fn make_plainly(call: Call, edit model: PlainScheduler) {
  match call {
    :spawn(id, nice) => model.spawn(id, nice)
    :fork(id) => model.fork(id)
    :exit => model.exit()
    :kill(id) => model.kill(id)
    :sleep(reason) => model.sleep(reason)
    :wake(id) => _ = model.wake(id)
    :stop(id) => _ = model.stop(id)
    :resume(id) => _ = model.resume(id)
    :renice(id, nice) => model.renice(id, nice)
    :advance(most) => for _ in 0..most {
      if model.tick() { break }
    }
  }
}

// One call of a run, with the scheduler on each side of it, and the plain one after the same calls.
data Change { call: Call, before: Scheduler, after: Scheduler, model: PlainScheduler }

fn random_run(seed: u32, largest: Settings = largest_settings) -> List<Change> {
  var rng = random.new(seed), changes = List<Change>()
  settings = random_settings(edit rng, largest)
  var scheduler = Scheduler.new(capacity, settings), model = PlainScheduler { settings }
  for _ in 0..calls_in_a_run {
    before = copy scheduler
    call = random_call(edit rng, scheduler)
    make(call, edit scheduler)
    make_plainly(call, edit model)
    changes.push(Change { call, before, after: scheduler, model })
  }

  changes
}

// ---- Reading a run ----

fn all_ids() -> List<TaskId> { List.filled_by(capacity, id => u32(id)) }

fn ticks_left_in_round(scheduler: Scheduler) -> Int {
  all_ids().sum(id => scheduler.slice_left(id))
}

// Brings each task's wait up to date after a call.
fn add_waits(edit waited: [Int; capacity], before: Scheduler, after: Scheduler) {
  passed = after.now - before.now
  for id in all_ids() {
    has_run = before.current() == id and passed > 0
    waited[id] = if has_run or before.array_of(id) is none { 0 } else { waited[id] + passed }
  }
}

// ---- The rules ----

test "the scheduler agrees with a plain one" (seed: u32) {
  for Change { after, model, .. } in random_run(seed) {
    expect after.now == model.now and after.is_starving() == model.is_starving
    expect after.current().map(id => Int(id)) == model.current()
    for id in all_ids() { expect after.has(id) == (model.task(id) is not none) }
    for task in model.tasks {
      id = u32(task.id)
      expect after.bonus(id) == model.bonus(task) and after.nice(id) == task.nice
      expect after.slice_left(id) == if task.is_expired { 0 } else { task.slice }
      expect (after.array_of(id) == :active) == task.is_active()
      expect (after.array_of(id) == :expired) == (task.can_run() and task.is_expired)
      expect after.is_stopped(id) == task.is_stopped
    }
  }
}

test "no call adds ticks to a starving round, and each tick that passes is one of them" (
  seed: u32,
) {
  for Change { before, after, .. } in random_run(seed) {
    if before.is_starving() and after.is_starving() {
      passed = after.now - before.now
      expect ticks_left_in_round(after) <= ticks_left_in_round(before) - passed
    }
  }
}

test "job control adds no tick to a round, changes no bonus and runs no stopped task" (seed: u32) {
  for Change { call, before, after, .. } in random_run(seed) {
    if after.current() is some(id) { expect not after.is_stopped(id) }
    if call is not (:kill(_) | :stop(_) | :resume(_) | :renice(_, _)) { continue }
    ids = all_ids().filter(id => after.has(id))
    for id in ids { expect after.bonus(id) == before.bonus(id) }

    // A new round begins only if none of the tasks that were active is left to run.
    if ids.any(id => before.array_of(id) == :active and not after.is_stopped(id)) {
      expect ticks_left_in_round(after) <= ticks_left_in_round(before)
      expect after.is_starving() == before.is_starving()
    }
  }
}

test "a wakeup only lengthens its own task's slice, by no more than it slept for an event" (
  seed: u32,
) {
  var event_sleeps = Map<TaskId, Ticks>()
  for Change { call, before, after, .. } in random_run(seed) {
    if call is :sleep(:event) and before.current() is some(id) { event_sleeps[id] = before.now }
    if call is :kill(id) { _ = event_sleeps.swap_remove(id) }
    :wake(woken) = call else continue
    slept = after.now - (event_sleeps.swap_remove(woken) else after.now)
    for id in all_ids() {
      gained = after.slice_left(id) - before.slice_left(id)
      expect 0 <= gained <= if id == woken { slept } else { 0 }
    }
  }
}

test "no wait is longer than three limits, plus four base slices for each task" (seed: u32) {
  var waiting_since = [0; capacity]
  for Change { before, after, model, .. } in random_run(seed) {
    settings = model.settings
    largest_limit = settings.starvation_limit * capacity / settings.tasks_per_limit
    longest_wait = 3 * largest_limit + capacity * 4 * settings.base_slice
    for id in all_ids() {
      array = before.array_of(id)
      if array is not none { expect before.current() is not none }
      if array is none or before.current() == id { waiting_since[id] = after.now }
      expect after.now - waiting_since[id] <= longest_wait
    }
  }
}

test "a round begins to starve only when a task has waited past the limit" (seed: u32) {
  var waited = [0; capacity]
  for Change { before, after, model, .. } in random_run(seed) {
    add_waits(edit waited, before, after)
    if after.is_starving() and not before.is_starving() {
      expect model.round_limit is some(limit) and waited.any(ticks => ticks > limit)
    }
  }
}

test "a round is starving once a task has waited more than two limits in it" (seed: u32) {
  // Longer slices put off a round's first expiry, so that waits in the active array matter.
  largest = Settings { ..largest_settings, base_slice: 30 }
  var waited = [0; capacity]
  for Change { before, after, model, .. } in random_run(seed, largest) {
    add_waits(edit waited, before, after)
    expect after.is_starving() == model.is_starving
    if model.round_limit is some(limit) {
      expect after.is_starving() or waited.all(ticks => ticks <= 2 * limit)
    } else {
      waited = [0; capacity]  // The round hasn't had a tick yet.
    }
  }
}
