// Where a slice's ticks go: running spends them, a fork shares them, and a wakeup or a child's end
// gives some back.

part of runqueues

pub spec fn Scheduler.full_slice(self, id: TaskId) -> Int { @settings.full_slice(@task(id).nice) }

// Every tick that passes comes out of the current task's slice, and out of no other. Only a task
// that has used all of its slice gets a new one.
pub spec fn Scheduler.has_charged_the_time(self, before: Scheduler) -> Bool {
  id = before.current()
    else return every other: TaskId { @has_left_alone(other, before, ends_round: false) }
  left = before.slice_left(id) - (@now - before.now)
  if left != 0 {
    return @array_of(id) == :active
      and @slice_left(id) == left
      and @has_changed_only(id, before, ends_round: false)
  }

  stays_active = @may_stay_active(id, before)
  ends_round = not stays_active and before.is_last_active(id)
  @has_changed_only(id, before, ends_round)
    and if stays_active or ends_round {
      @array_of(id) == :active and @slice_left(id) == before.full_slice(id)
    } else {
      @array_of(id) == :expired and @slice_left(id) == 0
    }
}

// Whether a task that has just used up its slice is to have another in the same round.
spec fn Scheduler.may_stay_active(self, id: TaskId, before: Scheduler) -> Bool {
  // A swap ends the starving, so the last active task goes by the wait from before it.
  is_starving = if before.is_last_active(id) {
    before.is_starving() or before.is_anyone_overdue_at(@now)
  } else {
    @is_starving()
  }

  @settings.is_interactive(@task(id).balance) and not is_starving
}

// What a sleeper would have left of its slice, if it were woken now.
pub spec fn Scheduler.slice_on_waking(self, id: TaskId) -> Int {
  if @task(id).state is :asleep(:event) and not @is_starving() {
    min(@slice_left(id) + @now - @task(id).slept_at, @full_slice(id))
  } else {
    @slice_left(id)
  }
}

// Whether a task is gone, and has given what it had left to its parent and to nobody else.
spec fn Scheduler.has_ended(self, id: TaskId, before: Scheduler) -> Bool {
  not @has(id) and every other: TaskId {
    if before.parent_of(id) == other and not before.is_expired(other) {
      @has_given_ticks(other, before.slice_left(id), before)
    } else {
      other == id or @has_left_alone(other, before, ends_round: before.is_last_active(id))
    }
  }
}

// Whether a task has gained some ticks, up to its full slice, and is otherwise just as it was.
spec fn Scheduler.has_given_ticks(self, id: TaskId, ticks: Int, before: Scheduler) -> Bool {
  @slice_left(id) == min(before.slice_left(id) + ticks, before.full_slice(id))
    and identical(@task(id), Task { ..before.task(id), slice: @task(id).slice })
    and @array_of(id) == before.array_of(id)
    and @arrays.ticket(id) == before.arrays.ticket(id)
}

// A task has the same parent until that one ends, and none from then on, whoever gets the id.
spec fn Scheduler.has_kept_the_parents(self, before: Scheduler) -> Bool {
  every id: TaskId {
    if before.has(id) and @has(id) {
      if before.parent_of(id) is some(parent) and @has(parent) {
        @parent_of(id) == parent
      } else {
        @parent_of(id) is none
      }
    }
  }
}

pub spec fn Scheduler.has_gained_no_ticks(self, before: Scheduler) -> Bool {
  any giver: TaskId {
    any receiver: TaskId { @has_shared_ticks(giver, receiver, before) }
  }
}

// Whether one task has paid for the time and for what its child or its parent has gained, and
// nobody else has gained any ticks. If it gave none away, then it's the receiver itself.
spec fn Scheduler.has_shared_ticks(
  self,
  giver: TaskId,
  receiver: TaskId,
  before: Scheduler,
) -> Bool {
  given = if receiver == giver { 0 } else { @slice_left(receiver) - before.slice_left(receiver) }
  @slice_left(giver) + given <= before.slice_left(giver) - (@now - before.now)
    and every id: TaskId { id == receiver or @slice_left(id) <= before.slice_left(id) }
}
