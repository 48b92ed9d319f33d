// Whose turn it is: what a task's sleeping and running earn it, and where that puts it in line.

part of runqueues

// The ticks that a task's bonus comes from, as policy.stet's `Balance` describes.
pub spec fn Scheduler.balance(self, id: TaskId) -> Int { @task(id).balance }

// A task's balance gains by the reason that it gave, and by just the time since it went to sleep.
pub spec fn Scheduler.has_credited_the_sleep(self, id: TaskId, before: Scheduler) -> Bool {
  sleeper = before.task(id)
  sleeper.state is :asleep(reason)
    and sleeper.slept_at <= @now
    and @task(id).nice == sleeper.nice
    and @task(id).balance
      == @settings.balance_after_sleep(sleeper.balance, @now - sleeper.slept_at, reason)
}

// The priority that a task would get if it were queued now.
pub spec fn Scheduler.earned_priority(self, id: TaskId) -> Int {
  @settings.priority(@task(id).nice, @task(id).balance)
}

// Whether a task is queued at the priority that it has earned, behind all of its equals.
pub spec fn Scheduler.is_at_back(self, id: TaskId) -> Bool {
  @arrays.is_at_back(id, @earned_priority(id))
}

// A task that starts, wakes or is resumed takes the processor only from a strictly less urgent one.
pub spec fn Scheduler.has_joined_in_turn(self, id: TaskId, before: Scheduler) -> Bool {
  running = before.current() else return @is_at_back(id) and @current() == id
  preempts =
    @array_of(id) == :active and @earned_priority(id) < before.arrays.ticket(running).priority
  @is_at_back(id) and @current() == if preempts { id } else { running }
}

// Running spends the balance. A task keeps its place until its slice ends, and then goes to the
// back.
pub spec fn Scheduler.has_run_in_turn(self, before: Scheduler) -> Bool {
  id = before.current() else return true
  ran = @now - before.now
  @task(id).nice == before.task(id).nice
    and @task(id).balance == max(before.task(id).balance - ran, -5 * @settings.ticks_per_bonus)
    and if ran == before.slice_left(id) {
      @is_at_back(id)
    } else {
      @current() == id and @arrays.ticket(id) == before.arrays.ticket(id)
    }
}
