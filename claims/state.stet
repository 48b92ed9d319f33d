// What holds of a scheduler between calls, and the terms for its tasks that the other files share.

part of runqueues

// `new` gives this, and every call keeps it.
pub spec fn Scheduler.is_valid(self) -> Bool {
  @has_consistent_records()
    and (every id: TaskId { @has_a_slice_in_range(id) })
    and @has_noticed_expired_waits()
    and @has_noticed_every_wait()
}

// The part of `is_valid` that also holds between the steps of a tick.
spec fn Scheduler.has_consistent_records(self) -> Bool {
  @has_queued_the_runnable()
    and @has_no_balance_too_low()
    and @has_priorities_as_earned()
    and @has_nothing_from_the_future()
    and @has_a_consistent_round()
    and @has_waits_in_order()
}

// A task has from one tick to a full slice. An expired one is awake, and has a full one.
spec fn Scheduler.has_a_slice_in_range(self, id: TaskId) -> Bool {
  (if @has(id) { 0 < @task(id).slice <= @full_slice(id) })
    and if @is_expired(id) {
      @task(id).state is :awake and @task(id).slice == @full_slice(id)
    }
}

// The arrays hold exactly the tasks that can run, and `runnable_count` counts them.
spec fn Scheduler.has_queued_the_runnable(self) -> Bool {
  @tasks.size == @arrays.capacity()
    and (every id: TaskId { @is_runnable(id) == (@array_of(id) is not none) })
    and @runnable_count == @tasks.count(task => task.is_runnable())
}

// No task owes more than the lowest bonus stands for.
spec fn Scheduler.has_no_balance_too_low(self) -> Bool {
  every id: TaskId { @task(id).balance >= -5 * @settings.ticks_per_bonus }
}

// A task is at least as urgent as it has earned. It may be more, since running and forking don't
// change its priority until it's next queued.
spec fn Scheduler.has_priorities_as_earned(self) -> Bool {
  every id: TaskId {
    if @is_runnable(id) { @arrays.ticket(id).priority <= @earned_priority(id) }
  }
}

// No task has a time that's still to come, or a serial that's still to be given out.
spec fn Scheduler.has_nothing_from_the_future(self) -> Bool {
  (every id: TaskId { @task(id).slept_at <= @now })
    and (every id: TaskId { @task(id).ready_since <= @now })
    and every id: TaskId { @task(id).serial <= @last_serial }
}

// A round has a limit from its first tick on, and never outlasts its active tasks. No task has been
// in the expired array since before it began.
spec fn Scheduler.has_a_consistent_round(self) -> Bool {
  @round.began_at <= @now
    and (if @round.limit is none { @round.began_at == @now and not @is_starving() })
    and (every id: TaskId {
      if @expired_at(id) is some(since) { @round.began_at <= since }
    })
    and if @arrays.is_empty(:active) { @is_at_start_of_round() }
}

// `waits` has the tasks of each array in the order that their waits began.
spec fn Scheduler.has_waits_in_order(self) -> Bool {
  @waits.capacity() == @tasks.size
    and (every id: TaskId { @waits.array_of(id) == @array_of(id) })
    and every a: TaskId {
      every b: TaskId {
        if @waits.began_before(a, b) { @task(a).ready_since <= @task(b).ready_since }
      }
    }
}

spec fn Scheduler.task(self, id: TaskId) -> Task { @tasks.get(id) else Task {} }

pub spec fn Scheduler.task_count(self) -> Int { @tasks.count(task => task.state is not :unused) }

// Whether a task exists, and is neither asleep nor stopped.
pub spec fn Scheduler.is_runnable(self, id: TaskId) -> Bool { @task(id).is_runnable() }

spec fn Task.is_runnable(self) -> Bool { @state is :awake and @stopped_in is none }

pub spec fn Scheduler.is_asleep(self, id: TaskId) -> Bool { @task(id).state is :asleep(_) }

pub spec fn Scheduler.is_last_active(self, id: TaskId) -> Bool {
  every other: TaskId { other == id or @array_of(other) != :active }
}

// Whether a task is just as it was, with the same ticks and the same place in its queue. The
// exception is that the end of a round makes an expired task active, with one full slice.
pub spec fn Scheduler.has_left_alone(
  self,
  id: TaskId,
  before: Scheduler,
  ends_round: Bool,
) -> Bool {
  identical(@task(id), before.task(id))
    and @arrays.ticket(id) == before.arrays.ticket(id)
    and if ends_round and before.array_of(id) == :expired {
      @array_of(id) == :active and @slice_left(id) == before.full_slice(id)
    } else {
      @array_of(id) == before.array_of(id) and @slice_left(id) == before.slice_left(id)
    }
}

pub spec fn Scheduler.has_changed_only(
  self,
  id: TaskId,
  before: Scheduler,
  ends_round: Bool,
) -> Bool {
  every other: TaskId { other == id or @has_left_alone(other, before, ends_round) }
}
