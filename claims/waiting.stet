// Proves that a task that could run does so within a fixed time, whatever calls are made. Nothing
// here is compiled.
//
// While a task waits, the round is starving within two starvation limits, or one if the task has
// expired. From then on the round gains no ticks, so it ends when the slices in it are spent. A
// task runs in this round, or else in the next.

part of runqueues

// Any series of calls makes such a history, since each of them claims `is_valid` and `follows`. The
// longest slice is twice the base slice.
pub proof fn nobody_waits_for_ever(
  history: [Scheduler],
  id: TaskId,
  most_tasks: Size,
  largest_limit: Ticks,
) {
  require history.size > 0
  require every state in history { state.is_valid() and state.task_count() <= most_tasks }
  require every state in history { (state.round.limit else 0) <= largest_limit }
  require every at in 1..history.size { history[at].follows(history[at - 1]) }
  require history[0].is_runnable(id)
  require every at in 1..history.size { not history[at].has_served(id, history[at - 1]) }

  claim history[history.size - 1].now - history[0].now
    <= 3 * largest_limit + 4 * history[0].settings.base_slice * most_tasks

  deadline_holds(history, id, most_tasks, largest_limit, history.size - 1)
  round_has_few_ticks(history[0], most_tasks)
}

pub proof fn a_starving_round_gains_no_ticks(before: Scheduler, after: Scheduler) {
  require before.is_valid(), after.is_valid(), after.follows(before), after.is_starving()

  claim after.ticks_left() <= before.ticks_left() - (after.now - before.now)

  sharing_creates_no_tick(before, after)
}

pub proof fn sharing_creates_no_tick(before: Scheduler, after: Scheduler) {
  require after.now >= before.now, after.has_gained_no_ticks(before)

  claim after.ticks_left() <= before.ticks_left() - (after.now - before.now)

  prove every giver: TaskId {
    every receiver: TaskId {
      if after.has_shared_ticks(giver, receiver, before) {
        after.ticks_left() <= before.ticks_left() - (after.now - before.now)
      }
    }
  } by {
    ticks_add_up(before, after, giver, receiver, 1 << 32)
  }
}

// The latest that the round can go without starving, while a task waits.
spec fn Scheduler.starves_by(self, id: TaskId, limit: Ticks) -> Int {
  @wait_began_at(id) + if @array_of(id) == :expired { limit } else { 2 * limit }
}

// What's left of all the slices in this round, including those of sleeping tasks.
pub spec fn Scheduler.ticks_left(self) -> Int { @ticks_below(1 << 32) }

spec fn Scheduler.ticks_below(self, end: Int) -> Int {
  decreases end

  claim result >= 0
  claim every id: TaskId {
    if id < end <= 1 << 32 { @slice_left(id) <= result }
  }

  if 0 < end <= 1 << 32 { @ticks_below(end - 1) + @slice_left(u32(end - 1)) } else { 0 }
}

// The latest that a runnable task can have the processor, if a round's slices never add up to more
// than most_ticks.
spec fn Scheduler.turn_deadline(self, id: TaskId, most_ticks: Int, largest_limit: Ticks) -> Int {
  this_round = if @is_starving() {
    @now + @ticks_left()
  } else {
    @starves_by(id, largest_limit) + most_ticks
  }

  next_round = if @array_of(id) == :expired { 2 * largest_limit + most_ticks } else { 0 }

  this_round + next_round
}

proof fn deadline_holds(
  history: [Scheduler],
  id: TaskId,
  most_tasks: Size,
  largest_limit: Ticks,
  last: Int,
) {
  require 0 <= last < history.size
  require every state in history { state.is_valid() and state.task_count() <= most_tasks }
  require every state in history { (state.round.limit else 0) <= largest_limit }
  require every at in 1..history.size { history[at].follows(history[at - 1]) }
  require history[0].is_runnable(id)
  require every at in 1..last + 1 { not history[at].has_served(id, history[at - 1]) }
  decreases last

  spec most_ticks = 2 * history[0].settings.base_slice * most_tasks

  claim history[last].is_runnable(id) and history[last].settings == history[0].settings
  claim history[last].turn_deadline(id, most_ticks, largest_limit)
    <= history[0].turn_deadline(id, most_ticks, largest_limit)

  if last > 0 {
    deadline_holds(history, id, most_tasks, largest_limit, last - 1)
    round_has_few_ticks(history[last - 1], most_tasks)
    no_call_puts_off_a_turn(history[last - 1], history[last], id, most_ticks, largest_limit)
  }
}

proof fn no_call_puts_off_a_turn(
  before: Scheduler,
  after: Scheduler,
  id: TaskId,
  most_ticks: Int,
  largest_limit: Ticks,
) {
  require before.is_valid(), after.is_valid(), after.follows(before)
  require before.is_runnable(id),
    not after.has_served(id, before),
    before.ticks_left() <= most_ticks,
    (before.round.limit else 0) <= largest_limit

  claim after.is_runnable(id)
  claim after.turn_deadline(id, most_ticks, largest_limit)
    <= before.turn_deadline(id, most_ticks, largest_limit)

  if after.is_starving() { a_starving_round_gains_no_ticks(before, after) }
}

proof fn ticks_add_up(
  before: Scheduler,
  after: Scheduler,
  giver: TaskId,
  receiver: TaskId,
  end: Int,
) {
  require 0 <= end <= 1 << 32,
    after.now >= before.now,
    after.has_shared_ticks(giver, receiver, before)
  decreases end

  spec given = if receiver == giver {
    0
  } else {
    after.slice_left(receiver) - before.slice_left(receiver)
  }

  claim after.ticks_below(end)
    <= before.ticks_below(end)
      + (if receiver < end { given } else { 0 })
      - (if giver < end { given + after.now - before.now } else { 0 })

  if end > 0 { ticks_add_up(before, after, giver, receiver, end - 1) }
}

proof fn round_has_few_ticks(state: Scheduler, most_tasks: Size) {
  require state.is_valid(), state.task_count() <= most_tasks

  claim state.ticks_left() <= 2 * state.settings.base_slice * most_tasks

  each_task_has_few_ticks(state, 1 << 32)
}

proof fn each_task_has_few_ticks(state: Scheduler, end: Int) {
  require state.is_valid(), 0 <= end <= 1 << 32
  decreases end

  claim state.ticks_below(end)
    <= 2 * state.settings.base_slice
      * state.tasks[..min(end, state.tasks.size)].count(task => task.state is not :unused)

  if end > 0 { each_task_has_few_ticks(state, end - 1) }
}
