// How a round goes on and ends, what its limit is, and how long each task has waited in it.

part of runqueues

// What one call may do to the round, and to the tasks that are waiting in it.
pub spec fn Scheduler.follows(self, before: Scheduler) -> Bool {
  @settings == before.settings
    and @now >= before.now
    and (@has_begun_a_round(before) or @has_continued_the_round(before))
}

// A round ends only when no active task is waiting for its turn, and then the expired ones are
// active.
spec fn Scheduler.has_begun_a_round(self, before: Scheduler) -> Bool {
  running = before.current() else return @is_at_start_of_round()
  @is_at_start_of_round()
    and before.is_last_active(running)
    and @has_served(running, before)
    and @now - before.now <= before.slice_left(running)
    and every id: TaskId {
      if before.array_of(id) == :expired { @array_of(id) == :active }
    }
}

// No call forgets any of a task's wait, so `is_valid` has the round starving within two limits.
spec fn Scheduler.has_continued_the_round(self, before: Scheduler) -> Bool {
  before.current() is not none
    and @round.began_at == before.round.began_at
    and (every id: TaskId {
      if before.is_runnable(id) and not @has_served(id, before) {
        @array_of(id) == before.array_of(id) and @wait_began_at(id) == before.wait_began_at(id)
      }
    })
    and if @is_starving() { @has_gained_no_ticks(before) } else { not before.is_starving() }
}

spec fn Scheduler.is_at_start_of_round(self) -> Bool {
  @round.limit is none and @arrays.is_empty(:expired)
}

// This round's starvation limit. Until its first tick, that's the one that it would get now.
pub spec fn Scheduler.round_limit(self) -> Int {
  @round.limit else @settings.limit_for(@runnable_count)
}

// A round's limit is set as its first tick begins, and stays until the active array is empty.
spec fn Scheduler.has_kept_one_limit(self, before: Scheduler) -> Bool {
  id = before.current() else return @round.limit is none
  expires = @now - before.now == before.slice_left(id) and not @may_stay_active(id, before)
  if before.is_last_active(id) and (expires or not @is_runnable(id)) { return @round.limit is none }
  if @now == before.now { return @round.limit == before.round.limit }
  @round.limit is some(limit) and limit == before.round_limit()
}

// When a task's wait for the processor began, or none if it can't run.
pub spec fn Scheduler.ready_since(self, id: TaskId) -> Int? {
  if @is_runnable(id) { @task(id).ready_since } else { none }
}

// When a task entered the expired array, or none if it isn't there.
pub spec fn Scheduler.expired_at(self, id: TaskId) -> Int? {
  if @array_of(id) == :expired { @ready_since(id) } else { none }
}

// When a runnable task's wait began, leaving out any of it that was in the last round.
pub spec fn Scheduler.wait_began_at(self, id: TaskId) -> Int {
  max(@task(id).ready_since, @round.began_at)
}

// Whether a task ran for a tick or more, or else slept, ended or was stopped. It isn't enough to be
// chosen, and then preempted at once.
pub spec fn Scheduler.has_served(self, id: TaskId, before: Scheduler) -> Bool {
  (before.current() == id and @now > before.now)
    or (before.is_runnable(id) and not @is_runnable(id))
}

// Whether the tasks that have just run or arrived are dated now, and the others have kept their
// dates.
spec fn Scheduler.has_dated_waits(self, before: Scheduler) -> Bool {
  every id: TaskId {
    if @ready_since(id) is some(since) {
      since == if @has_served(id, before) { @now } else { before.ready_since(id) else @now }
    }
  }
}
