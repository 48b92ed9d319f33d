// What the steps of a tick do. No caller relies on these. They let `advance` be proved from its
// steps' claims, since a search through all of their code at once is too long to succeed.

part of runqueues

// Whether a task has paid for some ticks and begun a new wait, and no other has changed.
spec fn Scheduler.has_charged(self, id: TaskId, ran: Int, before: Scheduler) -> Bool {
  (was, is_now) = (before.task(id), @task(id))
  is_now.slice == was.slice - ran
    and is_now.balance == max(was.balance - ran, -5 * @settings.ticks_per_bonus)
    and identical(is_now, Task {
      ..was,
      slice: is_now.slice,
      balance: is_now.balance,
      ready_since: @now,
    })
    and @tasks.size == before.tasks.size
    and every other: TaskId { other == id or identical(@task(other), before.task(other)) }
}

// Whether the scheduler is valid, except that a task has just run its slice down to nothing.
spec fn Scheduler.has_just_spent_its_slice(self, id: TaskId) -> Bool {
  @array_of(id) == :active
    and @task(id).slice == 0
    and @task(id).ready_since == @now
    and @round.limit is not none
    and @has_consistent_records()
    and (every other: TaskId { other == id or @has_a_slice_in_range(other) })
    and @has_noticed_expired_waits()
    and @has_noticed_every_wait()
}

// Whether a task has a new slice and is queued again, and the round has ended if it was the last.
spec fn Scheduler.has_renewed(self, id: TaskId, before: Scheduler) -> Bool {
  stays_active = @settings.is_interactive(before.task(id).balance) and not before.is_starving()
  ends_round = not stays_active and before.is_last_active(id)
  @task(id).slice == before.full_slice(id)
    and identical(@task(id), Task { ..before.task(id), slice: @task(id).slice })
    and @is_at_back(id)
    and @array_of(id) == (if stays_active or ends_round { :active } else { :expired })
    and @round == (if ends_round { Round { began_at: @now } } else { before.round })
    and @tasks.size == before.tasks.size
    and @has_changed_only(id, before, ends_round)
}
