// When a round starves. There's one exact rule, and there are three promises.
//
// The promises are what users rely on, and each is weaker than the rule. They're kept apart from it
// on purpose: the rule restates what the code does, so the two could share a mistake. If the rule
// changes, the promises still have to hold, so don't write them in its terms.

part of runqueues

// ---- The exact rule ----

// A round starves at the first tick after which a task is overdue, and stays so until it ends.
spec fn Scheduler.has_starved_on_time(self, before: Scheduler) -> Bool {
  if @round.limit is none { return not @is_starving() }
  @is_starving()
    == (before.is_starving() or (@now > before.now and before.is_anyone_overdue_at(@now)))
}

// Whether a task will be overdue, if the current one keeps the processor until the given time.
spec fn Scheduler.is_anyone_overdue_at(self, time: Int) -> Bool {
  // This is why the rule keeps promise 2.
  claim if @is_valid() and result { @starves_someone_by(time) }

  any id: TaskId { @current() != id and @is_overdue_at(id, time) }
}

// Whether a task that has no tick until the given time will have waited longer than it's allowed
// to. That's one limit, or two for an active task while another is expired.
spec fn Scheduler.is_overdue_at(self, id: TaskId, time: Int) -> Bool {
  allowed = if @array_of(id) == :active and not @arrays.is_empty(:expired) {
    2 * @round_limit()
  } else {
    @round_limit()
  }

  @array_of(id) is not none and time - @wait_began_at(id) > allowed
}

// ---- Promise 1: an expired task that has waited past the limit is heeded ----

// Once an expired task has waited past the limit, the round is starving.
spec fn Scheduler.has_noticed_expired_waits(self) -> Bool {
  every id: TaskId {
    if @expired_at(id) is some(since) { @is_starving() or @now - since <= @round_limit() }
  }
}

// Once an expired task has waited past the limit, a task that uses up its slice expires. If that
// empties the active array, the swap ends the wait.
pub spec fn Scheduler.has_heeded_the_limit(self, before: Scheduler) -> Bool {
  id = before.current() else return true
  if @now - before.now < before.slice_left(id) { return true }
  every waiter: TaskId {
    if before.expired_at(waiter) is some(since) and @now - since > before.round_limit() {
      if before.is_last_active(id) {
        @array_of(waiter) == :active
      } else {
        @array_of(id) == :expired
      }
    }
  }
}

// ---- Promise 2: a round doesn't starve early ----

// No call leaves the round starving unless some task has waited past the limit.
spec fn Scheduler.has_not_starved_early(self, before: Scheduler) -> Bool {
  if not before.starves_someone_by(@now) { not @is_starving() }
}

// Until some task has waited past the limit, an interactive one stays active and the round goes on.
pub spec fn Scheduler.has_waited_for_the_limit(self, before: Scheduler) -> Bool {
  id = before.current() else return true
  if @settings.is_interactive(@task(id).balance) and not before.starves_someone_by(@now) {
    @array_of(id) == :active and @has_changed_only(id, before, ends_round: false)
  }
}

// Whether the round is starving, or some task will have waited past the limit if the current one
// keeps the processor until the given time. A round needs this to starve, but it isn't enough:
// unlike `is_overdue_at`, it counts the whole of a wait, and allows any task just one limit.
pub spec fn Scheduler.starves_someone_by(self, time: Int) -> Bool {
  @is_starving() or any waiter: TaskId {
    @current() != waiter and @ready_since(waiter) is some(since) and time - since > @round_limit()
  }
}

// ---- Promise 3: a round doesn't starve late ----

// Once any task has waited more than two limits within a round, that round is starving.
pub spec fn Scheduler.has_noticed_every_wait(self) -> Bool {
  @is_starving() or every id: TaskId {
    if @is_runnable(id) { @now - @wait_began_at(id) <= 2 * @round_limit() }
  }
}
