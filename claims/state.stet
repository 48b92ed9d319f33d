// The terms that describe a task, and what holds of a scheduler between calls.

part of runqueues

pub spec fn Scheduler.is_valid(self) -> Bool {
  @tasks.size == @arrays.capacity()
    and (every id: TaskId { @is_runnable(id) == (@array_of(id) is not none) })
    and (every id: TaskId {
      if @has(id) { 0 < @task(id).slice <= @full_slice(id) }
    })
    and (every id: TaskId {
      if @is_expired(id) {
        @task(id).state is :awake and @task(id).slice == @full_slice(id)
      }
    })
    and (every id: TaskId {
      if @is_runnable(id) { @arrays.ticket(id).priority <= @earned_priority(id) }
    })
    and (every id: TaskId { @task(id).slept_at <= @now })
    and (every id: TaskId { @task(id).ready_since <= @now })
    and (every id: TaskId { @task(id).serial <= @last_serial })
    and @runnable_count == @tasks.count(task => task.is_runnable())
    and @round.began_at <= @now
    and (if @round.limit is none { @round.began_at == @now and not @is_starving() })
    and @has_waits_in_order()
    and (every id: TaskId {
      if @expired_at(id) is some(since) {
        @round.began_at <= since and (@is_starving() or @now - since <= @round_limit())
      }
    })
    and @has_noticed_every_wait()
    and if @arrays.is_empty(:active) { @is_at_start_of_round() }
}

// `waits` has the tasks of each array in the order that their waits began.
spec fn Scheduler.has_waits_in_order(self) -> Bool {
  @waits.capacity() == @tasks.size
    and (every id: TaskId { @waits.array_of(id) == @array_of(id) })
    and (every id: TaskId {
      if @waits.array_of(id) is not none { @waits.ticket(id).priority == 0 }
    })
    and every a: TaskId {
      every b: TaskId {
        if @waits.array_of(a) is not none
            and @waits.array_of(a) == @waits.array_of(b)
            and @waits.is_ahead(a, b) {
          @task(a).ready_since <= @task(b).ready_since
        }
      }
    }
}

spec fn Scheduler.is_at_start_of_round(self) -> Bool {
  @round.limit is none and @arrays.is_empty(:expired)
}

spec fn Scheduler.task(self, id: TaskId) -> Task { @tasks.get(id) else Task {} }

pub spec fn Scheduler.task_count(self) -> Int { @tasks.count(task => task.state is not :unused) }

// Whether a task exists, and is neither asleep nor stopped.
pub spec fn Scheduler.is_runnable(self, id: TaskId) -> Bool { @task(id).is_runnable() }

spec fn Task.is_runnable(self) -> Bool { @state is :awake and @stopped_in is none }

pub spec fn Scheduler.is_asleep(self, id: TaskId) -> Bool { @task(id).state is :asleep(_) }

pub spec fn Scheduler.is_last_active(self, id: TaskId) -> Bool {
  every other: TaskId { other == id or @array_of(other) != :active }
}

// Whether a task is just as it was, with the same ticks and the same place in its queue. The
// exception is that the end of a round makes an expired task active, with one full slice.
pub spec fn Scheduler.has_left_alone(
  self,
  id: TaskId,
  before: Scheduler,
  ends_round: Bool,
) -> Bool {
  identical(@task(id), before.task(id))
    and @arrays.ticket(id) == before.arrays.ticket(id)
    and if ends_round and before.array_of(id) == :expired {
      @array_of(id) == :active and @slice_left(id) == before.full_slice(id)
    } else {
      @array_of(id) == before.array_of(id) and @slice_left(id) == before.slice_left(id)
    }
}

pub spec fn Scheduler.has_changed_only(
  self,
  id: TaskId,
  before: Scheduler,
  ends_round: Bool,
) -> Bool {
  every other: TaskId { other == id or @has_left_alone(other, before, ends_round) }
}
