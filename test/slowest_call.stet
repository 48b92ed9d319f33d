// Times single calls on a million tasks, and fails if one takes a fair part of a walk's time.
//
// The tests only limit the time of many calls together. That misses a walk that's seldom made, such
// as one over the expired tasks at each swap, though it would stall a kernel just as long.

import runqueues { Scheduler, Settings, TaskId }

const count = 1_000_000

// These are in the middle, so that a search from either end is long.
const sleeper: TaskId = 500_000
const unused: TaskId = 500_001
const bystander: TaskId = 500_002

// In a crowd, the first task has waited longest, or else it's running.
const oldest: TaskId = 0

// What the other tasks are doing. `all_expired` leaves one task active, so that it can end the
// round. `all_children` were forked by the current task.
type Crowd = all_asleep | all_active | all_expired | all_children

type Call =
  | read
  | grow_to
  | spawn
  | spawn_refused
  | fork
  | fork_refused
  | exit
  | sleep
  | wake
  | wake_refused
  | kill
  | stop_and_resume
  | renice
  | tick
  | advance

fn make(call: Call, edit scheduler: Scheduler) -> Int fails runqueues.Refusal {
  match call {
    :read => return read_all(scheduler, sleeper) + read_all(scheduler, unused)
    :grow_to => scheduler.grow_to(count)
    :spawn => scheduler.spawn(unused)
    :spawn_refused => scheduler.spawn(sleeper)
    :fork => scheduler.fork(unused)
    :fork_refused => scheduler.fork(sleeper)
    :exit => scheduler.exit()
    :sleep => scheduler.sleep(:disk)
    :wake => _ = scheduler.wake(sleeper)
    :wake_refused => _ = scheduler.wake(unused)
    :kill => for id in targets(scheduler) {
      if scheduler.has(id) { scheduler.kill(id) }
    }
    :stop_and_resume => for id in targets(scheduler) {
      _ = scheduler.stop(id)
      _ = scheduler.resume(id)
    }
    :renice => for id in targets(scheduler) { scheduler.renice(id, 7) }
    :tick => scheduler.tick()
    :advance => _ = scheduler.advance(1000)
  }

  0
}

fn targets(scheduler: Scheduler) -> [TaskId; 4] {
  [bystander, oldest, sleeper, scheduler.current() else sleeper]
}

fn read_all(scheduler: Scheduler, id: TaskId) -> Int {
  flags = [
    scheduler.has(id),
    scheduler.is_stopped(id),
    scheduler.is_starving(),
    scheduler.array_of(id) is none,
  ]
  flags.count(flag => flag)
    + scheduler.slice_left(id)
    + (scheduler.bonus(id) else 0)
    + (scheduler.nice(id) else 0)
    + (scheduler.current() else 0)
}

fn with_crowd(crowd: Crowd, starvation_limit: Int) -> Scheduler {
  var scheduler = Scheduler.new(count, Settings { starvation_limit })
  scheduler.spawn(sleeper)
  scheduler.sleep(:event)
  _ = scheduler.advance(1000)
  for id in 0..count {
    if u32(id) == sleeper or u32(id) == unused { continue }
    if crowd is :all_children and id > 0 {
      scheduler.fork(u32(id))
    } else {
      scheduler.spawn(u32(id))
    }

    if crowd is :all_asleep { scheduler.sleep(:event) }
  }

  if crowd is :all_expired {
    for _ in 0..count - 3 { _ = scheduler.advance(1000) }
  }

  scheduler
}

// The least that it takes to look at every task, on this machine and in this build.
fn time_of_a_walk() -> Duration {
  scheduler = with_crowd(:all_active, 0)
  var least = 1h
  for _ in 0..5 {
    start = Clock.monotonic()
    var found = 0
    for id in 0..count {
      if scheduler.has(u32(id)) { found += 1 }
    }

    least = min(least, Clock.monotonic() - start)
    if found != count - 1 { panic("found {found} tasks") }
  }

  least
}

// A busy machine can slow one try, but a walk slows them all, since each starts from the same
// state.
fn is_quick(call: Call, scheduler: Scheduler, limit: Duration) -> Bool {
  for _ in 0..10 {
    var trial = copy scheduler
    start = Clock.monotonic()
    answer = make(call, edit trial) catch _ { -1 }
    if Clock.monotonic() - start <= limit { return true }

    // Using the results keeps the compiler from dropping the call.
    Log.line("{call} was slow, and gave {answer} and {read_all(trial, sleeper)}")
  }

  false
}

type TooSlow { call: Call, situation: Text }

TooSlow is Shown {
  fn text(self) -> Text { "{@call} seems to walk the tasks, with {@situation}" }
}

fn check_calls(scheduler: Scheduler, situation: Str, limit: Duration) {
  for call in Call.all {
    if not is_quick(call, scheduler, limit) { fail TooSlow { call, situation } }
  }
}

// Checks the start of a slice and its last tick, when a fork's child expires and a tick switches.
fn check_slice(edit scheduler: Scheduler, situation: Str, limit: Duration) {
  check_calls(scheduler, situation, limit)
  id = scheduler.current() else return
  _ = scheduler.advance(scheduler.slice_left(id) - 1)
  check_calls(scheduler, "{situation}, on a last tick", limit)
}

fn main() {
  limit = time_of_a_walk() / 50
  Console.print("a call may take {limit}")
  for crowd in Crowd.all {
    for starvation_limit in [0, Int.max_value()] {
      situation = "{crowd} and a starvation limit of {starvation_limit}"
      var scheduler = with_crowd(crowd, starvation_limit)
      check_slice(edit scheduler, situation, limit)

      // The sleeper has earned the highest bonus, so it takes the processor.
      _ = scheduler.wake(sleeper)
      check_slice(edit scheduler, "{situation}, while an interactive task runs", limit)
    }
  }
}
