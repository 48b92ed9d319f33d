// The scheduler's other claims are about calls that return, and these show that its calls do. They
// are here so that a caller needn't prove `is_valid`, which `new` gives and every call keeps.

import ./runqueues { Nice, Reason, Scheduler, TaskId, Ticks }

pub type Call =
  | spawn(TaskId, Nice)
  | fork(TaskId)
  | exit
  | kill(TaskId)
  | sleep(Reason)
  | wake(TaskId)
  | stop(TaskId)
  | resume(TaskId)
  | renice(TaskId, Nice)
  | tick
  | advance(Ticks)

pub fn no_call_panics(edit scheduler: Scheduler, call: Call) fails runqueues.Refusal {
  proved require scheduler.is_valid() and scheduler.now + most_ticks(call) <= Int.max_value()

  claim never panics
  claim never frees
  claim terminates

  match call {
    :spawn(id, nice) => scheduler.spawn(id, nice)
    :fork(child) => scheduler.fork(child)
    :exit => scheduler.exit()
    :kill(id) => scheduler.kill(id)
    :sleep(reason) => scheduler.sleep(reason)
    :wake(id) => _ = scheduler.wake(id)
    :stop(id) => _ = scheduler.stop(id)
    :resume(id) => _ = scheduler.resume(id)
    :renice(id, nice) => scheduler.renice(id, nice)
    :tick => scheduler.tick()
    :advance(most) => _ = scheduler.advance(most)
  }
}

pub fn no_read_panics(scheduler: Scheduler, id: TaskId) {
  proved require scheduler.is_valid()

  claim never panics
  claim never allocates
  claim terminates

  _ = scheduler.current()
  _ = scheduler.has(id)
  _ = scheduler.array_of(id)
  _ = scheduler.slice_left(id)
  _ = scheduler.bonus(id)
  _ = scheduler.nice(id)
  _ = scheduler.is_stopped(id)
  _ = scheduler.is_starving()
}

spec fn most_ticks(call: Call) -> Int {
  match call {
    :tick => 1
    :advance(most) => most
    else => 0
  }
}
